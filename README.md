# Open Liability by State

A company that sells gift cards has to hand a card's unspent balance over to the state where its
owner lives, once the card has lain unused for long enough. This HTTP service keeps the cards, and
helps the company's finance staff to do that.

It has two kinds of caller. *Tills* are the company's own selling systems, which add cards and
record what's spent from them or put on them. *Finance staff* read the totals of the outstanding
balances, by the owner's state and by age since the last activity. They also see which cards are due
to a state, and make a *filing*, which records that those balances have been handed over.

## An example
This builds and starts the server, adds three cards, spends from one, reads the totals and files
what's due to New York. Run it in a shell from the project's top, with `curl` and `openssl`
installed. The comments show what comes back, though you'll see your own date and time.

```sh
stet build
FINANCE_TOKEN=$(openssl rand -hex 16)
TILL_TOKEN=$(openssl rand -hex 16)
FINANCE_TOKENS=ann:$FINANCE_TOKEN TILL_TOKENS=shop:$TILL_TOKEN DATA=$(mktemp -d) \
  tmp/main >tmp/server.log 2>&1 &
server=$!
url=http://127.0.0.1:8080
curl -fs -o /dev/null --retry 30 --retry-delay 1 --retry-connrefused $url/healthz  # Wait for it.

till() { curl -s -w '\n' -H "Authorization: Bearer $TILL_TOKEN" "$@"; }
finance() { curl -s -w '\n' -H "Authorization: Bearer $FINANCE_TOKEN" "$@"; }

till $url/imports --json '{"cards":[
  {"id":"a1","state":"NY","balance_cents":4000,"last_activity":"2021-06-30"},
  {"id":"a2","state":"NY","balance_cents":300,"last_activity":"2015-01-01"},
  {"id":"a3","state":"NY","balance_cents":5000,"last_activity":"2020-05-01"}]}'
# {"added":3}

till $url/cards/a3/redemptions --json '{"cents":1250}' -H 'Idempotency-Key: sale-1'
# {"id":"a3","state":"NY","balance_cents":3750,"last_activity":"2027-01-07"}

finance "$url/totals.csv?state=NY&bucket=under_1_year&bucket=from_5_years"
# as_of,state,bucket,from_days,to_days,cents
# 2027-01-07,NY,under_1_year,0,365,3750
# 2027-01-07,NY,from_5_years,1825,,4300

finance -X PUT $url/dormancy/NY --json '{"years":5}'
# {"state":"NY","years":5}

finance "$url/due?cutoff=2026-06-30&state=NY"
# {"cutoff":"2026-06-30","due":[{"state":"NY","years":5,"cards":2,"cents":4300}]}

finance $url/filings --json '{"state":"NY","cutoff":"2026-06-30","cents":4300}' \
  -H 'Idempotency-Key: ny-2026'
# {"id":1,"state":"NY","cutoff":"2026-06-30","years":5,"cards":2,"cents":4300,"at":"2027-01-07T09:00:00.000Z","by":"ann"}

finance $url/filings/1/cards.csv
# id,last_activity,cents
# a2,2015-01-01,300
# a1,2021-06-30,4000

kill $server
```

Spending from `a3` made it active again, so the filing took only the other two cards. They now hold
nothing, and the last reply is the list to send to New York.

## Settings
`FINANCE_TOKENS` and `TILL_TOKENS` say who may call. Each is a list of `name:token`, separated by
commas. The server listens on `HOST` and `PORT`, which are 127.0.0.1 and 8080 unless you set them.
It keeps its data in the folder `DATA`, which is data/ unless you set it. After the first start, set
`DATA_THERE=1`, so that it won't start without its data and report totals of zero.

## Routes
| Route | Who | What it does |
|-|-|-|
| `GET /totals` | Finance | Shows today's total for each state and bucket, even if it's 0, and their sum. `state` and `bucket` narrow the view, and may be repeated. Any other name, even `State`, gets 400 `unknown_name` with that name in `field` |
| `GET /totals.csv` | Finance | Downloads the same view as a spreadsheet |
| `PUT /dormancy/NY` | Finance | Sets the state's dormancy period to `{"years":5}`, from 1 to 15 |
| `DELETE /dormancy/NY` | Finance | Leaves it with none, as all states begin |
| `GET /due?cutoff=2026-06-30` | Finance | Shows each state's `years`, and the `cards` and `cents` that are due, or nulls if it has no period. `state` narrows the view, as for totals |
| `GET /due.csv?cutoff=2026-06-30` | Finance | Downloads the same view as a spreadsheet |
| `GET /due/NY/cards.csv?cutoff=2026-06-30` | Finance | Lists the cards that are due, oldest first and then by id, or gives 409 `no_period` |
| `POST /filings` | Finance | Records that they're handed over, given `{"state":"NY","cutoff":"2026-06-30","cents":4300}` |
| `GET /filings` | Finance | Lists every filing, oldest first |
| `GET /filings/1/cards.csv` | Finance | Lists what that filing took from each card |
| `POST /cards` | Till | Adds a card that's being sold. `last_activity` is today if it's left out or null |
| `POST /imports` | Till | Adds `{"cards":[…]}`, up to 1,000 at a time, all or none. Each needs its `last_activity`, or else the 400 names the first that lacks it, as in `"field":"cards[1].last_activity"` |
| `POST /cards/ID/redemptions` | Till | Takes `{"cents":N}` off the card |
| `POST /cards/ID/voids` | Till | Undoes the card's latest redemption, given its `{"cents":N}` |
| `POST /cards/ID/reloads` | Till | Puts `{"cents":N}` on the card |
| `PUT /cards/ID/state` | Till | Records that the owner now lives in `{"state":"NY"}` |
| `GET /cards/ID` | Both | Shows the card |
| `GET /cards/ID/activity` | Both | Shows its history, newest first. `limit` is up to 200, and `from` takes the last page's `next` |
| `GET /healthz` | Anyone | Says whether the server is up |

## Totals
A card is counted in the bucket for its age.

| Bucket | Days since last activity |
|-|-|
| `under_1_year` | 0 to 364 |
| `from_1_to_2_years` | 365 to 729 |
| `from_2_to_3_years` | 730 to 1,094 |
| `from_3_to_4_years` | 1,095 to 1,459 |
| `from_4_to_5_years` | 1,460 to 1,824 |
| `from_5_years` | 1,825 or more |

Totals are cached, but a view or a download shows every change that's saved before it has finished
waiting and adding up. **It can only miss one that's saved in its last few milliseconds,** while the
reply is put together and sent. A total's `summed_at` says when it was added up or brought up to
date. If midnight UTC passes during a view, and a card in one of its states then changes, the view
starts again for the new date, and can take twice as long.

## Reporting to a state
A card is due if its owner lives in the state, its balance is above 0, and its last activity plus
the period, in calendar years, is on or before the cutoff. February 29 becomes March 1 in a year
that lacks it. Cards count as they are now, and a view may look ahead to a future cutoff. What's due
isn't cached. Each answer is for one moment, and shows every change that was saved before it was
asked for.

A filing's `cents` is the sum that staff approved. The first of these that applies refuses it: 400
`future_cutoff`, 409 `no_period`, 409 `nothing_due`, and 409 `due_changed` if that sum isn't what's
due now. Otherwise each due card drops to 0 and gains an entry of the kind `filing`. It keeps its
state and its age, and can still be reloaded or moved. On the routes for periods, for what's due and
for filings, a missing or bad value or an unknown name gets 400 with `field`.

**Tills wait while a filing is saved,** and are then answered as usual. Filings take turns, and
tills go between them, so a till only waits for one. A filing that goes through more than 10,000
cards, counting empty ones, also waits for the views and lists that are running, and new ones wait
while it's saved, for up to 10 s of that. A card, its history and `GET /filings` can be read
meanwhile.

## Voiding a redemption
Any till can void a card's latest redemption, however long ago it was. The cents go back on the
card, and its history gains an entry of the kind `void`. Its state stays as it is. Its last activity
goes back to what it was before the redemption, **unless the card has been reloaded since,** and
then it keeps the reload's date.

The first of these that applies refuses a void: 409 `nothing_to_void` if the card has had no
redemption or its latest has been voided, 409 `wrong_amount` if `cents` isn't what that took, and
409 `balance_too_large` if the card would pass $1,000,000.

## Retries
A write that's sent again under the same `Idempotency-Key` gets its first reply and changes nothing,
even after a restart, or if its card has changed since. That goes for one that was done, and for one
that was refused with 404 or 409, so use a new key to try a refused write afresh. One that got 400,
503 or 507 is tried afresh under its own key.

**A key is remembered for a day, under its caller's name, for just the same route and body.** A
retry after that, or after its till has been renamed, is a new write. So is one whose body differs
by a single space, though it gets 409 `key_reused` if the key's write was done. Each caller may use
ten million keys a day, counting those of remembered refusals, and gets 429 after that.

**A refusal might not be remembered,** and its retry is then tried afresh, if:
- A different write has since used its key, which is allowed. If that one was done, the retry gets
  409 `key_reused` and changes nothing. If it was refused too, only its own refusal is remembered.
- The server's memory was half full, or its disk was low on space or failing.
- The caller had already used five million keys within a day.

## Limits
- **A bucket's year is 365 days.** Calendar years have leap days, so a card can reach a bucket a day
  or two before its anniversary.
- **Days go by the date in UTC.** Every card gets a day older at midnight UTC, even one that was
  used at 23:59. A view on an American evening is dated tomorrow, and Guam's own date is refused as
  in the future until 10:00 there.
- **The server's clock has to be right.** A card that's used while it's years slow looks dormant
  until it's used again. One that's used while it's fast falls due late.
- **A caller has one of two roles.** Finance staff can only change a card by a filing, and a till
  can't see totals, what's due or the filings.
- **A card needs one of 56 codes:** a state's, or DC, AS, GU, MP, PR or VI. An owner whose address
  is unknown, abroad or military (such as AE) gets 400. So an owner who moves abroad stays in their
  old state, and their card can be filed there.
- **A new card's last activity is from 1990-01-01 to today.** An earlier one gets 400
  `activity_too_old`, since other systems write dates such as 1970-01-01 for "unknown", and a later
  one gets `future_activity`. An import names its first refused card, as in `"field":"cards[1]"`.
  **A later placeholder, such as 2000-01-01, can't be told from a real date,** and its card can be
  filed for good, so look for those before importing. Cards that are already stored keep their
  dates, however early.
- **A mistaken reload can't be voided, and a new card's wrong date can't be corrected.** Redeeming
  the reload's cents puts the balance right, but not the card's age.
- **A void can't tell that a mistake was already put right by a reload.** It would pay the cents
  back a second time, so look at the card's history before voiding an old redemption.
- **Other writes wait while a void looks back through its card's history.** That's only noticeable
  if the card has had very many entries since the redemption.
- **A filing can't be undone,** and the service only records it. Staff pay the state themselves.
- **Only a filing's sum is compared with what was approved.** If the due cards have changed and
  still add up to it, the filing takes those that are due now. So send the state the filing's own
  list, and not one that was downloaded beforehand.
- **A filing has a minute, which includes the wait for its turn.** After that it gets 503, takes
  nothing, and can be sent again.
- **A filing has 10 s while tills are waiting.** After that they go first and it's tried again, but
  after three tries it gets 503 and takes nothing. So 200,000 cards need a machine that's over half
  as fast as the one under [Speed](#speed). Even with no tills, its list has to fit in 64 MiB, which
  is about 800,000 cards with the longest ids.
- **A backlog whose cards share one date can't be filed in parts.** The only way to split one
  that's too large is by date, so file it with an earlier cutoff first.
- **Very many views at once can take over 15 s around a large filing,** since a view may wait for
  those ahead of it as well.
- **A list gives ids exactly as they're stored.** A spreadsheet may take `007` for a number or `-a`
  for a formula, so import that column as text.
- **After a crash, a data file that's been cut short still opens,** without what was cut off, and
  only the log says so. Read the log when the server starts after a crash.

## What's proved, and what's only tested
Stet's compiler proves some statements about the code for every input. Others are only tested, on
chosen and generated cases. In short, the proofs are about adding up, changing a card, making a
filing and which role may do what. Reading requests, writing replies, retries, crashes and speed are
only tested.

The proofs trust the store's own tables, and are for data that only this service has written. Each
covers one request, from when its inputs have been read until its reply is written. So **that a
retry isn't done twice is only tested.** The refusals below are the service's own, and the store can
also refuse a write that's too large or too slow, or when the disk is full.

### Proved
**Totals**
- Adding up a total gives the sum of the balances of just the cards in its state and bucket.
- Every card is in exactly one bucket on any date, and reaches the next on the days listed above.
- Any change to a total's sum clears it from the cache, by raising its revision. A view only looks a
  total up under its own state, bucket, date and revision, and a revision never goes down.
- After its last wait, a view reads the data again, and corrects each total by just the cents that
  have joined or left it meanwhile.
- A view has one line for each state and bucket that was asked for, and no others. Its grand total
  is their sum, and a download fetches the same view.

That a view is up to date also rests on three things that are only tested: the cache gives back what
was put in it, reading the data shows every acknowledged write, and the view's date is today's.

**Cards**
- A redemption, a void, a reload or a move makes one change, with the amount or state that was sent,
  to the card that it names and no other. It's refused if that card is unknown.
- A redemption takes just its amount off the card, and is refused exactly when that's more than the
  balance. So no balance goes negative.
- A reload adds just its amount, and is refused exactly when the card would pass its limit.
- Both make the card active on that day. A move changes only its state.
- A void puts back just what the card's latest redemption took, and leaves nothing more to void. The
  card keeps its state. Its last activity goes back to the one from before that redemption, or stays
  as it is if the card has been reloaded since.
- A void is refused, and changes nothing, exactly when the card has had no redemption, its latest
  has been voided or took another amount, or the card would pass its limit.
- A new card, or each card of an import, is stored as it was sent, and no other card changes. An
  imported card's age starts from the date that was sent with it. They're refused exactly when an id
  is taken or repeated, or a last activity is before 1990 or in the future.

It's only tested that an import without a date gets 400, and that a refused one saves no cards.

**What's due, and filings**
- A state's line of what's due has the count and the sum of just the cards that are due, in calendar
  years, or nulls if it has no period.
- A list of what's due has each of those cards once, with its balance, and no other.
- A request to file makes one filing, with the state, cutoff and sum that were sent, and the state's
  period. It's refused, and changes nothing, exactly when the cutoff is in the future, there's no
  period, nothing is due or the sum differs.
- A filing empties every card that's due, and adds one entry to its history. The card keeps its
  state and its last activity, and no other card or history changes.
- A filing gets the next id, and its list is the cards that were due. Its `cents` is the sum of that
  list, and just what the cards lost in all.
- A filing is only tried again if the store said that the earlier try saved nothing.
- Every filing, and every view that adds up or lists cards, asks for its turn first. That the turns
  keep them apart is only tested.

It's only tested that a view or a list of what's due is for the states and cutoff that were asked
for, that a list uses its state's period and is in order, that a period is stored as it was sent,
and that a filing and its list are read back as they were saved.

**Callers**
- Only finance staff get totals, what's due or the filings, set a period or file. Apart from a
  filing, only a till changes a card. Getting a caller's role from their token is only tested.
- Every change is saved in the name of the caller who asked for it.
- A till, or someone who files, is only told of a success if the store reported one.
- The store is set to allow each till ten million idempotency keys a day. That it does is only
  tested, as far as 100,100 keys, by `slow/busy_till.py tmp/main`.

### Proved for every route, and also checked on every write
- A card is never removed, and its id is unique.
- No card is added with a last activity before 1990.
- Each change to a card is in its history, with its time and its caller, and each entry is applied
  to its card. The history accounts for the balance, and is never rewritten.
- Only a redemption or a reload, of at least a cent, resets a card's age, and each one does. Only a
  move changes its state.
- A void puts back just what the card's latest redemption took, and no redemption is voided twice.
  It undoes that redemption's reset of the age, unless the card has been reloaded since.
- A filing and its list never change. Its `cents` is the sum of its list, and of the history entries
  that name it. Each card on its list went from the listed amount to 0.

### Only tested
- **Requests and replies.** Tests check how a request is read, that a misspelled filter is refused,
  and that a valid request reaches the right step above. They also check which refusal a request
  gets, what the JSON and the CSV say, and who may see a card.
- **Retries and failures.** Each kind of write is retried, with races, crashes, power losses and a
  full disk. Tests check that a refused write stays refused, and that a filing is whole or absent
  after a crash.
- **Races.** Views are made to overlap a change or midnight UTC. Tests check that what's due is for
  one moment, that a filing and a redemption don't both get the money, and that only one of two
  voids gets through.
- **Speed.** Tests check that unchanged totals stay cached, and that views are answered in good time
  and hold up no till. They time a filing, and check that tills and views are answered in time
  during filings.

The cards, the totals, what's due and the filings are also compared with plain models, and with sums
worked out apart from the built server.

## Working on it
`stet prove --thorough` checks the proofs, and `stet test --thorough --scripts` runs the tests.
NOTES.md lists the rules that a change has to keep.

| Where | What's there |
|-|-|
| src/main.stet | It starts the server, and has the claims that cover every route |
| src/*_routes.stet | These have the routes, which save through src/writes.stet |
| src/state.stet, src/state/ | These have the tables, their reads and changes, and the rules for every change |
| src/turns.stet | It has filings take turns with each other, with tills and with views |
| src/scenes/ | These tests run the whole server on a simulated network, disk and clock |
| test/, slow/ | These scripts run the built server, and those in slow/ do so at full size |

### The cache
Each total has a revision, and is cached under that and the date. Changing a card raises the
revisions of the totals that it leaves and joins, in the same transaction, and adds the cents to a
running tally for each. A view first gets its totals for one snapshot of the data. It then reads the
data again, and adds how far each tally has moved, which takes no waiting and reads no cards.

### Speed
These times are for three million cards on four cores, except the void's. To measure them again, run
`stet build`, and then each script with `tmp/main` as its argument.

| Script | What it measured |
|-|-|
| `slow/millions.sh` | The whole view of the totals took 0.2 s from an empty cache and 3 ms from a full one, and a restart took 7 s. With eight tills that never paused, a view took 0.2 s and was about 5 ms behind when it arrived, and a redemption took 3 ms |
| `slow/big_filing.sh` | Tills waited about 5 s for a filing of 200,000 cards. The whole view of what's due took 0.2 s, and so did a list of 200,000 cards, and no till waited for them |
| `slow/busy_filings.sh` | Eight filings of 200,000 cards that were sent at once were all saved in 40 s, and no till waited over 6 s. With 36 callers reloading views and lists, one took 5 s, and no view took over 6 s. In a run with 150 such callers, the longest view took 13 s |
| `slow/long_history.sh` | A void took about 1 s for each million entries since its redemption |
