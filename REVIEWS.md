# Reviews

## 2027-01-07, after voids were added (aa4c645)
One bug was found, which gets tills refused. No total, balance or filing was ever wrong.

### Bug: several large filings at once get tills refused
- **Input.** Import three million cards as test/big_filing.py does, with 64-character ids and 2,500
  cents each. Put 200,000 that were last active from 2005 to 2014 in each of CA, NY, FL, OH, PA, IL,
  GA and NC, and give those states a period of 5 years. While eight tills keep redeeming other
  cards, send `POST /filings` for all eight states at once, each like
  `{"state":"CA","cutoff":"2020-06-30","cents":500000000}`.
- **Right answer.** Every redemption gets 200. Each filing is within rule 15 of NOTES.md, by which
  tills may wait "and are then answered as usual". README.md says that they go first after 10 s.
- **What it did.** All eight filings got 201, in 36 to 40 s. Each till waited 30 s and then got 503
  `unavailable`, and the log said "it ran out of time, so it wasn't saved". That happened in both
  runs on four cores, and with ten states too.
- **Nearby.** Tills got 200, but waited 14 s for three such filings at once, and 27 s for six. They
  waited up to 10 s when the eight were sent in turn, and only 2 s for twenty filings at once of
  100,000 cards with 16-digit ids.

### For the owner to decide
Each of these was seen, and follows from a rule or a limit in README.md or NOTES.md.
1. **A void pays again for a mistake that a reload has cured.** On a card of 4,000, redeeming,
   reloading and voiding 1,500 leaves 5,500. The card also keeps the reload's date, so it still
   isn't due. Until now every mistake was cured that way, and any till can void however late.
2. **A card that's rung up twice can only be half put right.** On a dormant card, redeem 100 twice.
   The first void gets 200 and the second `nothing_to_void`, so the card drops out of what's due for
   a whole period. The ticket asks for that.
3. **A filing can take other cards than staff approved.** Staff download a list with one card of
   4,000. That card is used, and another dormant card of 4,000 moves to the state. The filing gets
   201 and empties the second, so the state could be sent the wrong list. Send the filing's own.
4. **A slow clock can get an active card filed.** A card that was redeemed while the clock was 3,000
   days slow was due once the clock was put right, and was filed, which can't be undone.
5. **A retry can mislead a till once there are voids.** A redemption that's retried after its void
   gets its first 200, though the money is back on the card. A refused void that's retried under its
   key voids a later sale of the same amount.
6. **A backlog with one date can't be filed in parts.** A million cards with 64-character ids and the
   same last activity, as an import might give them, get 413 for one cutoff and `nothing_due` for
   the day before. With 900,000 the filing was saved.
7. **After a crash, a data file that's been cut short still opens.** With state.1 cut in half after
   a kill, the server served half of the money, and only its log said that it had removed a torn
   end. After a clean stop it refused the same damage. That's how the store behaves.

### What else was tried, and held
- Odd dates, amounts, ids, queries, cursors and idempotency keys, and strangers and the wrong role.
- 30,000 random steps against a separate model, with voids, moves, filings, cached totals and kills.
  In scenes, a void across midnight and a bucket's boundary, and with the clock set back.
- 16 callers racing redemptions and voids on four cards, and retrying through ten kills.
- Among three million cards: 100 views at once, views whose neighbors hang up, 700 tills during a
  filing, and a filing of 780,000 cards that was read back after a kill.
- Voiding redemptions in data from the build before voids, a second server on the same data, a
  missing data folder, and one that's reached through a link.

## 2027-01-07, a second look at the same code (893e265)
One small bug was found, which needs heavy load. No total, balance or filing was ever wrong. The bug
and the gaps above are still open.

### Bug: staff who keep reloading what's due get a filing of 200,000 cards refused
- **Input.** Import three million cards as test/big_filing.py does, with 200,000 in CA, and give CA
  and the other states that have cards a period of 5 years. Eight tills keep redeeming other cards,
  and twelve callers repeat `GET /due?cutoff=2020-06-30` without a pause. Send one `POST /filings`
  with `{"state":"CA","cutoff":"2020-06-30","cents":500000000}`.
- **Right answer.** 201, by rule 15 of NOTES.md. README.md gives "up to 7 s while staff were
  reloading views too" on four cores, and only warns of a slower machine or a larger filing.
- **What it did.** On four cores, the filing got 503 `unavailable` after 12 s and took nothing, and
  the tills had waited 10 s. All four tries with 12 or 16 such callers ended that way. So did one of
  two with a single till that made a sale each second.
- **Nearby.** With eight callers it was saved in 9 to 10 s. But in a store with ten million
  redemptions, four callers on `/due` and four on `/totals` got it refused. It took about 5 s with
  12 callers on `/totals` alone, or with 30 on `/due` who paused for a second. With no tills it was
  saved in 12 s.

### For the owner to decide
Each of these was seen, and follows from a rule or a limit in README.md or NOTES.md.
1. **An import's wrong date can't be corrected, and a placeholder is taken as real.** Cards with
   `0001-01-01` and `1970-01-01`, which other systems often write for "unknown", were accepted, were
   due at once, and were filed for good. Importing a card again with the right date gets
   `card_exists`, and no route can give a card an earlier date than it was imported with.
2. **A mistaken reload hides a dormant card, as a mistaken redemption used to.** Reload 1,500 on a
   card that's due. A void gets `nothing_to_void`, and redeeming the 1,500 restores the balance but
   not the date, so the card drops out of what's due for a whole period.
3. **A retry takes the money again after a day, or after its till is renamed.** On a card of 4,000,
   redeeming 1,500 and retrying under the same key 25 hours later left 1,000. So did a retry at once
   with the same token under a new name. README.md gives the day, but rule 6 has no limit. A retry
   whose JSON differs by one space gets `key_reused`, though its sale was made.
4. **An owner who moves abroad is still filed to their old state.** The move to `AE` got 400, and
   the card was then emptied by NY's filing. Nothing can hold one card back from a filing.
5. **A fast clock hides a card too.** A card that was redeemed while the clock was ten years fast
   kept its date in 2037, so six years on it still wouldn't be due. README.md only warns of a slow
   clock.

### What else was tried, and held
- Rule 10 in full: one till used exactly ten million keys, and then got 429 while another got 200.
  After a restart, 999 retries from across that run each got 200 and took nothing. No redemption
  took a second, though 256 were sent at a time, and the totals were right to the cent.
- Among three million cards: six lists of 2.2 million at once, 200 views of what's due at once, and
  a filing of 2.2 million with short ids, which took 49 s with no tills. With tills it got 503, but
  only after 58 s. Of 400 views of the totals at once, one got 503. With `STET_MEMORY=2G`, lists
  and a filing that didn't fit were refused, and the tills carried on.
- Disk writes that failed on and off under racing tills, cached views and kills, or during a filing.
  SIGTERM during a filing, and then its retry.
- A history file that was missing or cut short, a journal that was missing, emptied or had a bit
  flipped, and a data folder that was replaced while in use. Each was refused.
- Empty, repeated and oddly escaped filters, repeated JSON fields, amounts with a point, paging
  through a history as it grows, and a retry after a till's token or role was changed.
