# Reviews

## 2027-01-07, after voids were added (aa4c645)
One bug was found, which gets tills refused. No total, balance or filing was ever wrong.

### Bug: several large filings at once get tills refused
- **Input.** Import three million cards as test/big_filing.py does, with 64-character ids and 2,500
  cents each. Put 200,000 that were last active from 2005 to 2014 in each of CA, NY, FL, OH, PA, IL,
  GA and NC, and give those states a period of 5 years. While eight tills keep redeeming other
  cards, send `POST /filings` for all eight states at once, each like
  `{"state":"CA","cutoff":"2020-06-30","cents":500000000}`.
- **Right answer.** Every redemption gets 200. Each filing is within rule 15 of NOTES.md, by which
  tills may wait "and are then answered as usual". README.md says that they go first after 10 s.
- **What it did.** All eight filings got 201, in 36 to 40 s. Each till waited 30 s and then got 503
  `unavailable`, and the log said "it ran out of time, so it wasn't saved". That happened in both
  runs on four cores, and with ten states too.
- **Nearby.** Tills got 200, but waited 14 s for three such filings at once, and 27 s for six. They
  waited up to 10 s when the eight were sent in turn, and only 2 s for twenty filings at once of
  100,000 cards with 16-digit ids.

### For the owner to decide
Each of these was seen, and follows from a rule or a limit in README.md or NOTES.md.
1. **A void pays again for a mistake that a reload has cured.** On a card of 4,000, redeeming,
   reloading and voiding 1,500 leaves 5,500. The card also keeps the reload's date, so it still
   isn't due. Until now every mistake was cured that way, and any till can void however late.
2. **A card that's rung up twice can only be half put right.** On a dormant card, redeem 100 twice.
   The first void gets 200 and the second `nothing_to_void`, so the card drops out of what's due for
   a whole period. The ticket asks for that.
3. **A filing can take other cards than staff approved.** Staff download a list with one card of
   4,000. That card is used, and another dormant card of 4,000 moves to the state. The filing gets
   201 and empties the second, so the state could be sent the wrong list. Send the filing's own.
4. **A slow clock can get an active card filed.** A card that was redeemed while the clock was 3,000
   days slow was due once the clock was put right, and was filed, which can't be undone.
5. **A retry can mislead a till once there are voids.** A redemption that's retried after its void
   gets its first 200, though the money is back on the card. A refused void that's retried under its
   key voids a later sale of the same amount.
6. **A backlog with one date can't be filed in parts.** A million cards with 64-character ids and the
   same last activity, as an import might give them, get 413 for one cutoff and `nothing_due` for
   the day before. With 900,000 the filing was saved.
7. **After a crash, a data file that's been cut short still opens.** With state.1 cut in half after
   a kill, the server served half of the money, and only its log said that it had removed a torn
   end. After a clean stop it refused the same damage. That's how the store behaves.

### What else was tried, and held
- Odd dates, amounts, ids, queries, cursors and idempotency keys, and strangers and the wrong role.
- 30,000 random steps against a separate model, with voids, moves, filings, cached totals and kills.
  In scenes, a void across midnight and a bucket's boundary, and with the clock set back.
- 16 callers racing redemptions and voids on four cards, and retrying through ten kills.
- Among three million cards: 100 views at once, views whose neighbors hang up, 700 tills during a
  filing, and a filing of 780,000 cards that was read back after a kill.
- Voiding redemptions in data from the build before voids, a second server on the same data, a
  missing data folder, and one that's reached through a link.
