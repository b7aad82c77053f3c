# Open Liability by State

An HTTP service that stores gift cards, and serves the totals of their outstanding balances by the
owner's state and by age since the last activity. It also works out what's due to each state, and
records each filing.

## Running it

    stet build
    export FINANCE_TOKEN=$(openssl rand -hex 16) TILL_TOKEN=$(openssl rand -hex 16)
    FINANCE_TOKENS=ann:$FINANCE_TOKEN TILL_TOKENS=shop:$TILL_TOKEN tmp/main &

Both settings are lists of `name:token`, separated by commas. Finance staff read the totals and
report to the states, and tills, the company's own selling systems, change cards. It listens on
`HOST` and `PORT` (127.0.0.1:8080), and keeps its data in the folder `DATA` (data/). After the first
start, set `DATA_THERE=1`, so that it won't start without its data and report totals of zero.

    till() { curl -H "Authorization: Bearer $TILL_TOKEN" "$@"; }
    finance() { curl -H "Authorization: Bearer $FINANCE_TOKEN" "$@"; }

    till 127.0.0.1:8080/cards --json '{"id":"a1","state":"CA","balance_cents":5000,"last_activity":"2020-05-01"}'
    finance '127.0.0.1:8080/totals?state=CA&bucket=from_5_years'
    till 127.0.0.1:8080/cards/a1/redemptions --json '{"cents":1250}' -H 'Idempotency-Key: sale-1'
    finance '127.0.0.1:8080/totals.csv?state=CA'

| Route | Who | What it does |
|-|-|-|
| `GET /totals` | Finance | Today's total for each state and bucket, and their sum. `state` and `bucket` narrow the view, and may be repeated. Any other name, even `State`, gets 400 `unknown_name` with that name in `field` |
| `GET /totals.csv` | Finance | The same view as a spreadsheet |
| `PUT /dormancy/NY` | Finance | Sets the state's period to `{"years":5}`, from 1 to 15 |
| `DELETE /dormancy/NY` | Finance | Leaves it with none, as all states begin |
| `GET /due?cutoff=2026-06-30` | Finance | Each state's `years`, and the `cards` and `cents` that are due, or nulls if it has no period. `state` narrows the view, as for totals |
| `GET /due.csv?cutoff=2026-06-30` | Finance | The same view as a spreadsheet |
| `GET /due/NY/cards.csv?cutoff=2026-06-30` | Finance | The cards that are due, oldest first and then by id, or 409 `no_period` |
| `POST /filings` | Finance | Records that they're handed over, given `{"state":"NY","cutoff":"2026-06-30","cents":4300}` |
| `GET /filings` | Finance | Every filing, oldest first |
| `GET /filings/1/cards.csv` | Finance | What that filing took from each card |
| `POST /cards` | Till | Adds a card that's being sold. `last_activity` is today if it's left out or null |
| `POST /imports` | Till | Adds `{"cards":[…]}`, up to 1,000 at a time, all or none. Each needs its `last_activity`, or else the 400 names the first that lacks it, as in `"field":"cards[1].last_activity"` |
| `POST /cards/ID/redemptions` | Till | Takes `{"cents":N}` off the card |
| `POST /cards/ID/voids` | Till | Undoes the card's latest redemption, given its `{"cents":N}` |
| `POST /cards/ID/reloads` | Till | Puts `{"cents":N}` on the card |
| `PUT /cards/ID/state` | Till | Records that the owner now lives in `{"state":"NY"}` |
| `GET /cards/ID` | Both | The card |
| `GET /cards/ID/activity` | Both | Its history, newest first. `limit` is up to 200, and `from` takes the last page's `next` |
| `GET /healthz` | Anyone | Whether the server is up |

A write that's repeated within a day under the same `Idempotency-Key` is only done once. Each
caller may use ten million keys a day, and gets 429 after that.

| Bucket | Days since last activity |
|-|-|
| `under_1_year` | 0 to 364 |
| `from_1_to_2_years` | 365 to 729 |
| `from_2_to_3_years` | 730 to 1,094 |
| `from_3_to_4_years` | 1,095 to 1,459 |
| `from_4_to_5_years` | 1,460 to 1,824 |
| `from_5_years` | 1,825 or more |

## Voiding a redemption
    till 127.0.0.1:8080/cards/a1/voids --json '{"cents":1250}' -H 'Idempotency-Key: void-1'

Any till can void a card's latest redemption, however long ago it was. The cents go back on the
card, and its history gains an entry of the kind `void`. Its state stays as it is. Its last activity
goes back to what it was before the redemption, **unless the card has been reloaded since,** and
then it keeps the reload's date.

The first of these that applies refuses a void: 409 `nothing_to_void` if the card has had no
redemption or its latest has been voided, 409 `wrong_amount` if `cents` isn't what that took, and
409 `balance_too_large` if the card would pass $1,000,000.

## Reporting to a state
    till 127.0.0.1:8080/cards --json '{"id":"a2","state":"NY","balance_cents":4300,"last_activity":"2021-06-30"}'
    finance -X PUT 127.0.0.1:8080/dormancy/NY --json '{"years":5}'
    finance '127.0.0.1:8080/due/NY/cards.csv?cutoff=2026-06-30'
    finance 127.0.0.1:8080/filings --json '{"state":"NY","cutoff":"2026-06-30","cents":4300}' -H 'Idempotency-Key: ny-2026'

A card is due if its owner lives in the state, its balance is above 0, and its last activity plus
the period, in calendar years, is on or before the cutoff. February 29 becomes March 1 in a year
that lacks it. Cards count as they are now, and a view may look ahead to a future cutoff. What's due
isn't cached. Each answer is for one moment, and shows every change that was saved before it was
asked for.

A filing's `cents` is the sum that staff approved. The first of these that applies refuses it: 400
`future_cutoff`, 409 `no_period`, 409 `nothing_due`, and 409 `due_changed` if that sum isn't what's
due now. Otherwise each due card drops to 0 and gains an entry of the kind `filing`. It keeps its
state and its age, and can still be reloaded or moved. On all of these routes, a missing or bad
value or an unknown name gets 400 with `field`.

**Tills wait about 5 s for a filing of 200,000 cards,** and are then answered as usual. That was
among three million cards on four cores, and it took up to 7 s while staff were reloading views too.
Reads carry on meanwhile. The whole view of what's due took 0.2 s, and so did a list of 200,000
cards, and no till waited for them. `slow/big_filing.sh tmp/main` measures that.

## Limits
- **A bucket's year is 365 days.** Calendar years have leap days, so a card can reach a bucket a day
  or two before its anniversary.
- **Days go by the date in UTC.** Every card gets a day older at midnight UTC, even one that was
  used at 23:59. A view on an American evening is dated tomorrow, and Guam's own date is refused as
  in the future until 10:00 there.
- **The server's clock has to be right.** A card that's used while it's years slow looks dormant
  until it's used again.
- **A caller has one of two roles.** Finance staff can only change a card by a filing, and a till
  can't see totals, what's due or the filings.
- **A card needs one of 56 codes:** a state's, or DC, AS, GU, MP, PR or VI. An owner whose address
  is unknown, abroad or military (such as AE) gets 400.
- **A void can't tell that a mistake was already put right by a reload.** It would pay the cents
  back a second time, so look at the card's history before voiding an old redemption.
- **Other writes wait while a void looks back through its card's history.** That takes about 1 s for
  each million entries since the redemption, which `slow/long_history.sh tmp/main` measures.
- **A filing can't be undone,** and the service only records it. Staff pay the state themselves.
- **A filing has 10 s while tills are waiting.** After that they go first, and it gets 503 and takes
  nothing. So 200,000 cards need a machine that's over half as fast as the one above. Even with no
  tills, a filing has a minute, and its list has to fit in 64 MiB, which is about 800,000 cards with
  the longest ids. File a larger backlog in parts, starting with an earlier cutoff.
- **A list gives ids exactly as they're stored.** A spreadsheet may take `007` for a number or `-a`
  for a formula, so import that column as text.

## The cache
Each total has a revision, and is cached under that and the date. Changing a card raises the
revisions of the totals that it leaves and joins, in the same transaction, and adds the cents to a
running tally for each. A view first gets its totals for one snapshot of the data. It then reads the
data again, and adds how far each tally has moved, which takes no waiting and reads no cards. A
total's `summed_at` says when it was added up, or brought up to date in that way.

So a view or a download shows every change that's saved before it has finished waiting and adding
up. **It can only miss one that's saved in its last few milliseconds,** while the reply is put
together and sent. If midnight UTC passes during a view, and a card in one of its states then
changes, the view starts again for the new date, and can take twice as long.

With three million cards on four cores, the whole view took 0.2 s from an empty cache and 3 ms from
a full one, and a restart took 7 s. With eight tills that never paused, a view took 0.2 s and was
about 5 ms behind when it arrived, and a redemption took 3 ms. `slow/millions.sh tmp/main` measures
that.

## What's checked
**Proved,** trusting the store's own tables, and for data that only this service has written:
- Adding up a total gives the sum of the balances of just the cards in its state and bucket.
- Every card is in exactly one bucket on any date, and reaches the next on the days listed above.
- No route can change a total's sum, for any date, without raising its revision, and no revision
  ever goes down. Where two of a total's tallies can be compared, they differ by just what its sum
  does.
- A view has one line for each state and bucket that was asked for, and no others, and its grand
  total is their sum. A download fetches the same view, and copying its lines to the sheet is only
  tested.
- Each line's total is looked up under its state, its bucket, the view's date and its revision in
  one snapshot of the data, and no two such keys are written alike. If it isn't cached, it's added
  up from the same snapshot.
- A view reads the data again after its last wait. Each line is the total that was looked up, plus
  how far its tally had moved by that one reading. That the cache gives back what was put under a
  key, that a reading has every acknowledged write, that the date is today's, and that a view is
  answered in good time without holding up tills, are only tested.
- A redemption, a reload or a move is made once, with the request's amount or state, to the card
  that it names, and leaves every other card alone. The saved balance is the old one less the
  redemption, or plus the reload, and the card is active on that day. A move changes only the state.
- That step refuses a redemption exactly when it's more than the balance, so no balance goes
  negative. It refuses a reload exactly when it would pass the limit, and any change to an unknown
  card.
- A void is made once, with the request's amount, to the card that it names, and leaves every other
  card alone. That step refuses it exactly when the card is unknown, has had no redemption, or its
  latest has been voided, took another amount or would take it past the limit. Nothing then changes.
  Which refusal it gets is only tested.
- Otherwise the card gains just what that redemption took, keeps its state, and has nothing left to
  void. Its last activity is the one from before the redemption, or stays as it is if the card has
  been reloaded since.
- A new card, or each card of an import, is stored as it was sent, and no other card changes. An
  imported card's age starts from the date that was sent with it. That step refuses them exactly
  when an id is taken or repeated, or a last activity is in the future. That an import without a
  date gets 400, and that a refused import saves none of its cards, are only tested.
- The cards and cents on a state's line of what's due are the count and the sum of just the cards
  that are due, in calendar years, and a state with no period has nulls. Its list has each of those
  cards once, with its balance, and no other. Which states and cutoff they're for, the order of a
  list, and that a period is stored as it was sent, are only tested.
- A filing is made once, with the request's state, cutoff and sum, and the state's period. That step
  refuses it exactly when the cutoff is in the future, there's no period, nothing is due or the sum
  differs, and then changes nothing. Which refusal it gets is only tested.
- Otherwise it empties every card that's due, keeps its state and last activity, and adds one entry
  to its history. No other card or history changes. It gets the next id, its list is the cards that
  were due, and its `cents` is the sum of that list and just what the cards lost in all. Reading a
  filing and its list back is only tested.
- No route fetches a total, what's due or a filing, sets a period or files, unless its caller has
  the role of finance staff. Apart from a filing, none changes a card unless its caller has a
  till's. Getting the role from the token is only tested.
- Nothing is saved except in the name of the caller who asked for it. A till, or someone who files,
  is only told of a success by the reply that their write returned.
- The store is opened with a limit of ten million idempotency keys a day for each till. That it
  honors the limit is only tested, as far as 100,100 keys, by `slow/busy_till.py tmp/main`.

**Proved for every route, and also checked on every write:**
- A card is never removed, and its id is unique.
- Each change to a card is in its history, with its time and its caller, and each entry is applied
  to its card. The history accounts for the balance, and is never rewritten.
- Only a redemption or a reload, of at least a cent, resets a card's age, and each one does. Only a
  move changes its state.
- A void puts back just what the card's latest redemption took, and no redemption is voided twice.
  It undoes that redemption's reset of the age, unless the card has been reloaded since.
- A filing and its list never change. Its `cents` is the sum of its list, and of the entries that
  name it, and each card on its list has gone from that balance to 0.

The proofs about a request start from its inputs once they've been read, and stop before its reply
is written.

**Only tested:** reading requests, refusing a misspelled filter, that a valid request gets through
to the steps above, what the JSON and the CSV say, who may see a card, and that unchanged totals
stay cached. So are views that overlap any change or midnight UTC, and a retry of each kind of
write, with races, crashes, power losses and a full disk. The cards and totals are also compared
with plain models, and with sums worked out apart from the built server, and so are what's due and
the filings. That a filing is whole or absent after a crash, that it and a redemption that race
don't both get the money, that what's due is for one moment and holds up no till, and how long a
filing takes, are only tested too. So is that only one of two voids that race gets through.
