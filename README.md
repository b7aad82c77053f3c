# Open Liability by State

An HTTP service that stores gift cards, and serves the totals of their outstanding balances by the
owner's state and by age since the last activity.

## Running it

    stet build
    export FINANCE_TOKEN=$(openssl rand -hex 16) TILL_TOKEN=$(openssl rand -hex 16)
    FINANCE_TOKENS=ann:$FINANCE_TOKEN TILL_TOKENS=shop:$TILL_TOKEN tmp/main &

Both settings are lists of `name:token`, separated by commas. Finance staff read the totals, and
tills, the company's own selling systems, change cards. It listens on `HOST` and `PORT`
(127.0.0.1:8080), and keeps its data in the folder `DATA` (data/).

    till() { curl -H "Authorization: Bearer $TILL_TOKEN" "$@"; }
    finance() { curl -H "Authorization: Bearer $FINANCE_TOKEN" "$@"; }

    till 127.0.0.1:8080/cards --json '{"id":"a1","state":"CA","balance_cents":5000,"last_activity":"2020-05-01"}'
    finance '127.0.0.1:8080/totals?state=CA&bucket=from_5_years'
    till 127.0.0.1:8080/cards/a1/redemptions --json '{"cents":1250}' -H 'Idempotency-Key: sale-1'
    finance '127.0.0.1:8080/totals.csv?state=CA'

| Route | Who | What it does |
|-|-|-|
| `GET /totals` | Finance | Today's total for each state and bucket, and their sum. `state` and `bucket` narrow the view, and may be repeated |
| `GET /totals.csv` | Finance | The same view as a spreadsheet |
| `POST /cards` | Till | Adds a card. `last_activity` is today if it's left out |
| `POST /imports` | Till | Adds `{"cards":[…]}`, up to 1,000 at a time, all or none |
| `POST /cards/ID/redemptions` | Till | Takes `{"cents":N}` off the card |
| `POST /cards/ID/reloads` | Till | Puts `{"cents":N}` on the card |
| `PUT /cards/ID/state` | Till | Records that the owner now lives in `{"state":"NY"}` |
| `GET /cards/ID` | Both | The card |
| `GET /cards/ID/activity` | Both | Its history, newest first. `limit` is up to 200, and `from` takes the last page's `next` |
| `GET /healthz` | Anyone | Whether the server is up |

A write that's repeated within a day under the same `Idempotency-Key` is only done once.

| Bucket | Days since last activity |
|-|-|
| `under_1_year` | 0 to 364 |
| `from_1_to_2_years` | 365 to 729 |
| `from_2_to_3_years` | 730 to 1,094 |
| `from_3_to_4_years` | 1,095 to 1,459 |
| `from_4_to_5_years` | 1,460 to 1,824 |
| `from_5_years` | 1,825 or more |

## The cache
Each total has a revision, and is cached under that and the date. Changing a card raises the
revisions of the totals that it leaves and joins, in the same transaction. A total's `summed_at`
says when it was added up.

With three million cards on four cores, the whole view took 0.2 s from an empty cache and 3 ms from
a full one, and a restart took 7 s. `slow/millions.sh tmp/main` measures that.

## What's checked
**Proved,** trusting the store's own tables:
- Adding up a total gives the sum of the balances of just the cards in its state and bucket.
- Every card is in exactly one bucket on any date, and reaches the next on the days listed above.
- A card's new balance is the old one less the redemption, or plus the reload, and its age is reset.
  A redemption is refused exactly when it's more than the balance, so no balance goes negative.
  Passing the request's amount to that step, and saving its answer, are only tested.
- No route can change a total's sum, for any date, without raising its revision, and no revision
  ever goes down. That the cache then looks a total up by its current revision is only tested.

**Checked on every write:** a card is never removed, and its id is unique. Each change to it is in
its history, which accounts for its balance and is never rewritten.

**Only tested:** who may call each route, what the JSON and the CSV say, that unchanged totals stay
cached, views that overlap a redemption, retries, crashes, power losses and a full disk. The totals
are also compared with a plain model, and with sums worked out apart from the built server.
