# Notes

## Rules that must always hold
1. Each total is the sum of the balances of the cards in its state and bucket, in cents.
2. Every card is in exactly one bucket. A bucket includes its lower boundary, and not its upper one.
3. No balance is ever negative.
4. Each view of the totals or of what's due is for one moment, and shows every change that was saved
   before it was asked for. A view of the totals is for one date, and also shows every change that's
   saved while it's still waiting or adding up.
5. A view is answered however busy the tills are, and no till waits for one.
6. A new card's last activity is never before 1990, and an imported card's is a date that was sent
   with it.
7. A redemption or a reload moves the balance by just its amount, and resets the card's age.
   Nothing else resets it, not even a filing, and only an owner's move changes a card's state.
8. A void puts back just what the card's latest redemption took, however long ago that was. It
   undoes that redemption's reset of the age, and never a reload's. No redemption is voided twice,
   and an earlier one can't be voided.
9. A card is due to a state for a cutoff exactly if its owner lives there, its balance is above 0,
   and its last activity plus the state's period, in calendar years, is on or before the cutoff.
   February 29 becomes March 1 in a year that lacks it. Cards count as they are now.
10. A filing takes the whole balance of all the cards that are due and no others, or takes nothing,
    even in a crash. No cent is filed twice, or both filed and redeemed. Its `cents` is the sum that
    staff approved, the sum of its list, and just what left its cards. Neither the filing nor its
    list changes afterward.
11. A filing may have 200,000 cards, among three million, even while staff keep reloading views.
    Filings take turns, and none is refused just because another is under way, but one that can't be
    saved within its minute gets 503 and takes nothing. No till is refused because of filings,
    however many are sent together. Tills, views and lists may wait while one is saved, and are then
    answered as usual, within 15 s. Views and lists don't wait otherwise.
12. A write that was acknowledged is never lost. Within the limits that README.md gives, a retry
    under the same key changes nothing, even after a restart, and gets the first reply, whether that
    was a success, a 404 or a 409. Each till may use ten million keys a day.
13. Only finance staff see totals, what's due and filings, and only they set periods and file. A
    filing is their only way to change a card, and every other change to one is a till's.

## Other rules
**Cards**
- A card's id is 1 to 64 letters, digits, `-` or `_`, and case matters. An id that's in use gets 409
  `card_exists`.
- A card holds at most $1,000,000. A redemption, a reload or a void is from a cent to that much.
- A redemption of more than the balance gets 409 `insufficient_balance`, and a reload past the limit
  gets 409 `balance_too_large`. Neither resets the card's age.
- A redemption or a reload takes the server's date, even if that's before the card's last activity.
  If the clock is set back so that a last activity seems to be in the future, the card is 0 days
  old.
- A redemption can be voided after its card has been filed, and the cents that come back can be due
  in a later filing.

**Histories**
- A page has 50 entries, unless `limit` says otherwise. If `from` isn't a `next` from that card's
  history, the first page is given.
- Only an entry of the kind `filing` has the field `filing`. A till can see that entry too, and who
  made it.

**Totals and downloads**
- Every total is added up afresh after midnight UTC or a restart. A state's first change of the day
  clears all six of its totals, and later ones clear only those that the card leaves and joins.
- A spreadsheet's amounts are in cents, and it has no row for the grand total.
- The views are downloaded as `liability-DATE.csv` and `due-CUTOFF.csv`, and begin with a byte order
  mark. The lists of cards are `due-STATE-CUTOFF.csv` and `filing-ID.csv`, and have no such mark.

**Periods and filings**
- A change of period applies at once, to any cutoff. A filing keeps the period that it was made
  with.
- A filing's `cents` may be 0, which gets one of the 409s. A negative one gets 400.
- A filing's retry waits for its turn too, even if it then gets the first reply.

**Settings**
- The server won't start if a name or a token is listed both for a till and for finance staff.
