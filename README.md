# Open Liability by State

An HTTP service that stores gift cards, and serves the totals of their outstanding balances by the
owner's state and by age since the last activity. It also works out what's due to each state, and
records each filing.

## Running it

    stet build
    export FINANCE_TOKEN=$(openssl rand -hex 16) TILL_TOKEN=$(openssl rand -hex 16)
    FINANCE_TOKENS=ann:$FINANCE_TOKEN TILL_TOKENS=shop:$TILL_TOKEN tmp/main &

Both settings are lists of `name:token`, separated by commas. Finance staff read the totals and
report to the states, and tills, the company's own selling systems, change cards. It listens on
`HOST` and `PORT` (127.0.0.1:8080), and keeps its data in the folder `DATA` (data/). After the first
start, set `DATA_THERE=1`, so that it won't start without its data and report totals of zero.

    till() { curl -H "Authorization: Bearer $TILL_TOKEN" "$@"; }
    finance() { curl -H "Authorization: Bearer $FINANCE_TOKEN" "$@"; }

    till 127.0.0.1:8080/cards --json '{"id":"a1","state":"CA","balance_cents":5000,"last_activity":"2020-05-01"}'
    finance '127.0.0.1:8080/totals?state=CA&bucket=from_5_years'
    till 127.0.0.1:8080/cards/a1/redemptions --json '{"cents":1250}' -H 'Idempotency-Key: sale-1'
    finance '127.0.0.1:8080/totals.csv?state=CA'

| Route | Who | What it does |
|-|-|-|
| `GET /totals` | Finance | Today's total for each state and bucket, and their sum. `state` and `bucket` narrow the view, and may be repeated. Any other name, even `State`, gets 400 `unknown_name` with that name in `field` |
| `GET /totals.csv` | Finance | The same view as a spreadsheet |
| `PUT /dormancy/NY` | Finance | Sets the state's period to `{"years":5}`, from 1 to 15 |
| `DELETE /dormancy/NY` | Finance | Leaves it with none, as all states begin |
| `GET /due?cutoff=2026-06-30` | Finance | Each state's `years`, and the `cards` and `cents` that are due, or nulls if it has no period. `state` narrows the view, as for totals |
| `GET /due.csv?cutoff=2026-06-30` | Finance | The same view as a spreadsheet |
| `GET /due/NY/cards.csv?cutoff=2026-06-30` | Finance | The cards that are due, oldest first and then by id, or 409 `no_period` |
| `POST /filings` | Finance | Records that they're handed over, given `{"state":"NY","cutoff":"2026-06-30","cents":4300}` |
| `GET /filings` | Finance | Every filing, oldest first |
| `GET /filings/1/cards.csv` | Finance | What that filing took from each card |
| `POST /cards` | Till | Adds a card that's being sold. `last_activity` is today if it's left out or null |
| `POST /imports` | Till | Adds `{"cards":[…]}`, up to 1,000 at a time, all or none. Each needs its `last_activity`, or else the 400 names the first that lacks it, as in `"field":"cards[1].last_activity"` |
| `POST /cards/ID/redemptions` | Till | Takes `{"cents":N}` off the card |
| `POST /cards/ID/voids` | Till | Undoes the card's latest redemption, given its `{"cents":N}` |
| `POST /cards/ID/reloads` | Till | Puts `{"cents":N}` on the card |
| `PUT /cards/ID/state` | Till | Records that the owner now lives in `{"state":"NY"}` |
| `GET /cards/ID` | Both | The card |
| `GET /cards/ID/activity` | Both | Its history, newest first. `limit` is up to 200, and `from` takes the last page's `next` |
| `GET /healthz` | Anyone | Whether the server is up |

| Bucket | Days since last activity |
|-|-|
| `under_1_year` | 0 to 364 |
| `from_1_to_2_years` | 365 to 729 |
| `from_2_to_3_years` | 730 to 1,094 |
| `from_3_to_4_years` | 1,095 to 1,459 |
| `from_4_to_5_years` | 1,460 to 1,824 |
| `from_5_years` | 1,825 or more |

## Retries
A write that's sent again under the same `Idempotency-Key` gets its first reply and changes nothing,
even after a restart. That goes for one that was done, and for one that was refused with 404 or 409,
so use a new key to try a refused write afresh. One that got 400, 503 or 507 is tried afresh under
its own key.

**A key is remembered for a day, under its caller's name, for just the same route and body.** A
retry after that, or after its till has been renamed, is a new write. So is one whose body differs
by a single space, though it gets 409 `key_reused` if the key's write was done. Each caller may use
ten million keys a day, counting those of remembered refusals, and gets 429 after that.

**A refusal might not be remembered,** and its retry is then tried afresh, if:
- A different write has since used its key, which is allowed. If that one was done, the retry gets
  409 `key_reused` and changes nothing. If it was refused too, only its own refusal is remembered.
- The server's memory was half full, or its disk was low on space or failing.
- The caller had already used five million keys within a day.

## Voiding a redemption
    till 127.0.0.1:8080/cards/a1/voids --json '{"cents":1250}' -H 'Idempotency-Key: void-1'

Any till can void a card's latest redemption, however long ago it was. The cents go back on the
card, and its history gains an entry of the kind `void`. Its state stays as it is. Its last activity
goes back to what it was before the redemption, **unless the card has been reloaded since,** and
then it keeps the reload's date.

The first of these that applies refuses a void: 409 `nothing_to_void` if the card has had no
redemption or its latest has been voided, 409 `wrong_amount` if `cents` isn't what that took, and
409 `balance_too_large` if the card would pass $1,000,000.

## Reporting to a state
    till 127.0.0.1:8080/cards --json '{"id":"a2","state":"NY","balance_cents":4300,"last_activity":"2021-06-30"}'
    finance -X PUT 127.0.0.1:8080/dormancy/NY --json '{"years":5}'
    finance '127.0.0.1:8080/due/NY/cards.csv?cutoff=2026-06-30'
    finance 127.0.0.1:8080/filings --json '{"state":"NY","cutoff":"2026-06-30","cents":4300}' -H 'Idempotency-Key: ny-2026'

A card is due if its owner lives in the state, its balance is above 0, and its last activity plus
the period, in calendar years, is on or before the cutoff. February 29 becomes March 1 in a year
that lacks it. Cards count as they are now, and a view may look ahead to a future cutoff. What's due
isn't cached. Each answer is for one moment, and shows every change that was saved before it was
asked for.

A filing's `cents` is the sum that staff approved. The first of these that applies refuses it: 400
`future_cutoff`, 409 `no_period`, 409 `nothing_due`, and 409 `due_changed` if that sum isn't what's
due now. Otherwise each due card drops to 0 and gains an entry of the kind `filing`. It keeps its
state and its age, and can still be reloaded or moved. On all of these routes, a missing or bad
value or an unknown name gets 400 with `field`.

**Tills wait about 5 s for a filing of 200,000 cards,** and are then answered as usual. That was
among three million cards on four cores. The whole view of what's due took 0.2 s, and so did a list
of 200,000 cards, and no till waited for them. `slow/big_filing.sh tmp/main` measures that.

**Filings take turns,** and tills go between them, so a till only waits for one. A filing that goes
through more than 10,000 cards, counting empty ones, also waits for the views and lists that are
running, and new ones wait while it's saved, for up to 10 s of that. A card, its history and
`GET /filings` can be read meanwhile. Eight filings of 200,000 cards that were sent at once were all
saved in 40 s, and no till waited over 6 s. With 36 callers reloading views and lists, one took 5 s,
and no view took over 6 s. `slow/busy_filings.sh tmp/main` measures that.

## Limits
- **A bucket's year is 365 days.** Calendar years have leap days, so a card can reach a bucket a day
  or two before its anniversary.
- **Days go by the date in UTC.** Every card gets a day older at midnight UTC, even one that was
  used at 23:59. A view on an American evening is dated tomorrow, and Guam's own date is refused as
  in the future until 10:00 there.
- **The server's clock has to be right.** A card that's used while it's years slow looks dormant
  until it's used again. One that's used while it's fast falls due late.
- **A caller has one of two roles.** Finance staff can only change a card by a filing, and a till
  can't see totals, what's due or the filings.
- **A card needs one of 56 codes:** a state's, or DC, AS, GU, MP, PR or VI. An owner whose address
  is unknown, abroad or military (such as AE) gets 400. So an owner who moves abroad stays in their
  old state, and their card can be filed there.
- **A new card's last activity is from 1990-01-01 to today.** An earlier one gets 400
  `activity_too_old`, since other systems write dates such as 1970-01-01 for "unknown", and a later
  one gets `future_activity`. An import names its first refused card, as in `"field":"cards[1]"`.
  **A later placeholder, such as 2000-01-01, can't be told from a real date,** and its card can be
  filed for good, so look for those before importing. Cards that are already stored keep their
  dates, however early.
- **A mistaken reload can't be voided, and a new card's wrong date can't be corrected.** Redeeming
  the reload's cents puts the balance right, but not the card's age.
- **A void can't tell that a mistake was already put right by a reload.** It would pay the cents
  back a second time, so look at the card's history before voiding an old redemption.
- **Other writes wait while a void looks back through its card's history.** That takes about 1 s for
  each million entries since the redemption, which `slow/long_history.sh tmp/main` measures.
- **A filing can't be undone,** and the service only records it. Staff pay the state themselves.
- **Only a filing's sum is compared with what was approved.** If the due cards have changed and
  still add up to it, the filing takes those that are due now. So send the state the filing's own
  list, and not one that was downloaded beforehand.
- **A filing has a minute, which includes the wait for its turn.** After that it gets 503, takes
  nothing, and can be sent again.
- **A filing has 10 s while tills are waiting.** After that they go first and it's tried again, but
  after three tries it gets 503 and takes nothing. So 200,000 cards need a machine that's over half
  as fast as the one above. Even with no tills, its list has to fit in 64 MiB, which is about
  800,000 cards with the longest ids. File a larger backlog in parts, starting with an earlier
  cutoff. A backlog whose cards share one date can't be filed in parts.
- **Very many views at once can take over 15 s around a large filing,** since a view may wait for
  those ahead of it as well. With 150 callers who never paused, the longest took 13 s.
- **A list gives ids exactly as they're stored.** A spreadsheet may take `007` for a number or `-a`
  for a formula, so import that column as text.
- **After a crash, a data file that's been cut short still opens,** without what was cut off, and
  only the log says so. Read the log when the server starts after a crash.

## The cache
Each total has a revision, and is cached under that and the date. Changing a card raises the
revisions of the totals that it leaves and joins, in the same transaction, and adds the cents to a
running tally for each. A view first gets its totals for one snapshot of the data. It then reads the
data again, and adds how far each tally has moved, which takes no waiting and reads no cards. A
total's `summed_at` says when it was added up, or brought up to date in that way.

So a view or a download shows every change that's saved before it has finished waiting and adding
up. **It can only miss one that's saved in its last few milliseconds,** while the reply is put
together and sent. If midnight UTC passes during a view, and a card in one of its states then
changes, the view starts again for the new date, and can take twice as long.

With three million cards on four cores, the whole view took 0.2 s from an empty cache and 3 ms from
a full one, and a restart took 7 s. With eight tills that never paused, a view took 0.2 s and was
about 5 ms behind when it arrived, and a redemption took 3 ms. `slow/millions.sh tmp/main` measures
that.

## What's checked
The proofs trust the store's own tables, and are for data that only this service has written. Each
covers one request, from when its inputs have been read until its reply is written. So **that a
retry isn't done twice is only tested.** The refusals below are the service's own, and the store can
also refuse a write that's too large or too slow, or when the disk is full.

### Proved
**Totals**
- Adding up a total gives the sum of the balances of just the cards in its state and bucket.
- Every card is in exactly one bucket on any date, and reaches the next on the days listed above.
- Any change to a total's sum clears it from the cache, by raising its revision. A view only looks a
  total up under its own state, bucket, date and revision, and a revision never goes down.
- After its last wait, a view reads the data again, and corrects each total by just the cents that
  have joined or left it meanwhile.
- A view has one line for each state and bucket that was asked for, and no others. Its grand total
  is their sum, and a download fetches the same view.

That a view is up to date also rests on three things that are only tested: the cache gives back what
was put in it, reading the data shows every acknowledged write, and the view's date is today's.

**Cards**
- A redemption, a void, a reload or a move makes one change, with the amount or state that was sent,
  to the card that it names and no other. It's refused if that card is unknown.
- A redemption takes just its amount off the card, and is refused exactly when that's more than the
  balance. So no balance goes negative.
- A reload adds just its amount, and is refused exactly when the card would pass its limit.
- Both make the card active on that day. A move changes only its state.
- A void puts back just what the card's latest redemption took, and leaves nothing more to void. The
  card keeps its state. Its last activity goes back to the one from before that redemption, or stays
  as it is if the card has been reloaded since.
- A void is refused, and changes nothing, exactly when the card has had no redemption, its latest
  has been voided or took another amount, or the card would pass its limit.
- A new card, or each card of an import, is stored as it was sent, and no other card changes. An
  imported card's age starts from the date that was sent with it. They're refused exactly when an id
  is taken or repeated, or a last activity is before 1990 or in the future.

It's only tested that an import without a date gets 400, and that a refused one saves no cards.

**What's due, and filings**
- A state's line of what's due has the count and the sum of just the cards that are due, in calendar
  years, or nulls if it has no period.
- A list of what's due has each of those cards once, with its balance, and no other.
- A request to file makes one filing, with the state, cutoff and sum that were sent, and the state's
  period. It's refused, and changes nothing, exactly when the cutoff is in the future, there's no
  period, nothing is due or the sum differs.
- A filing empties every card that's due, and adds one entry to its history. The card keeps its
  state and its last activity, and no other card or history changes.
- A filing gets the next id, and its list is the cards that were due. Its `cents` is the sum of that
  list, and just what the cards lost in all.
- A filing is only tried again if the store said that the earlier try saved nothing.
- Every filing, and every view that adds up or lists cards, asks for its turn first. That the turns
  keep them apart is only tested.

It's only tested that a view or a list of what's due is for the states and cutoff that were asked
for, that a list uses its state's period and is in order, that a period is stored as it was sent,
and that a filing and its list are read back as they were saved.

**Callers**
- Only finance staff get totals, what's due or the filings, set a period or file. Apart from a
  filing, only a till changes a card. Getting a caller's role from their token is only tested.
- Every change is saved in the name of the caller who asked for it.
- A till, or someone who files, is only told of a success if the store reported one.
- The store is set to allow each till ten million idempotency keys a day. That it does is only
  tested, as far as 100,100 keys, by `slow/busy_till.py tmp/main`.

### Proved for every route, and also checked on every write
- A card is never removed, and its id is unique.
- No card is added with a last activity before 1990.
- Each change to a card is in its history, with its time and its caller, and each entry is applied
  to its card. The history accounts for the balance, and is never rewritten.
- Only a redemption or a reload, of at least a cent, resets a card's age, and each one does. Only a
  move changes its state.
- A void puts back just what the card's latest redemption took, and no redemption is voided twice.
  It undoes that redemption's reset of the age, unless the card has been reloaded since.
- A filing and its list never change. Its `cents` is the sum of its list, and of the history entries
  that name it. Each card on its list went from the listed amount to 0.

### Only tested
- **Requests and replies:** reading a request, refusing a misspelled filter, that a valid request
  reaches the right step above, which refusal it gets, what the JSON and the CSV say, and who may
  see a card.
- **Retries and failures:** a retry of each kind of write, with races, crashes, power losses and a
  full disk, that a refused write stays refused, and that a filing is whole or absent after a crash.
- **Races:** views that overlap a change or midnight UTC, that what's due is for one moment, that a
  filing and a redemption don't both get the money, and that only one of two voids gets through.
- **Speed:** that unchanged totals stay cached, that views are answered in good time and hold up no
  till, how long a filing takes, and that tills and views are answered in time during filings.

The cards, the totals, what's due and the filings are also compared with plain models, and with sums
worked out apart from the built server.
