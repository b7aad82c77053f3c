# Notes

## Open questions about the spec
- **Should a refusal be remembered after a different write has used its key?** The ticket lets
  another write use the key, and the store keeps one write for each key. So if that one is refused
  too, a retry of the first is tried afresh. README.md gives this as a limit. Lifting it would take
  a table of refusals of our own.

## Rules that must always hold
1. Each total is the sum of the balances of the cards in its state and bucket, in cents.
2. Every card is in exactly one bucket. A bucket includes its lower boundary, and not its upper one.
3. No balance is ever negative.
4. Once a redemption, a void, a reload, a move or a filing has been saved, no view of the totals
   that's still waiting or adding up, or that's asked for later, gives that card's totals from
   before it. All of a view's totals are for one moment and one date.
5. A redemption or a reload moves the balance by just its amount, and resets the card's age.
   Nothing else resets it, not even a filing, and only an owner's move changes a card's state. A
   void undoes its own redemption's reset, and never a reload's.
6. A write that was acknowledged is never lost, and a retry under the same key doesn't repeat it,
   within the limits that README.md gives.
7. Only finance staff see totals, what's due and filings, and only they set periods and file. A
   filing is their only way to change a card, and every other change to one is a till's.
8. A view is answered however busy the tills are, and no till waits for its cards to be added up.
9. An imported card's age starts from a date that was sent with it.
10. Each till may use ten million idempotency keys a day.
11. A card is due to a state for a cutoff exactly if its owner lives there, its balance is above 0,
    and its last activity plus the state's period, in calendar years, is on or before the cutoff.
    February 29 becomes March 1 in a year that lacks it. Cards count as they are now.
12. Each answer about what's due is for one moment, shows every change that was saved before it was
    asked for, and holds up no till.
13. A filing takes the whole balance of all the cards that are due and no others, or takes nothing,
    even in a crash. No cent is filed twice, or both filed and redeemed.
14. A filing's `cents` is the sum that staff approved, the sum of its list, and just what left its
    cards. Neither the filing nor its list changes afterward.
15. A filing may have 200,000 cards, among three million. Tills may wait while it's saved, and are
    then answered as usual.
16. A void puts back just what the card's latest redemption took, however long ago that was. No
    redemption is voided twice, and an earlier one can't be voided.
17. No card is added with a last activity before 1990.
18. Within the limits that README.md gives, a retry of a write that got 404 or 409 gets the same
    refusal and changes nothing, even after a restart.
19. No till is refused because of filings. However many are sent together, they take turns, and a
    till is answered within 15 s. None is refused just because another is under way, but one that
    can't be saved within its minute gets 503 and takes nothing.
20. Staff who keep reloading views don't get a filing of 200,000 cards refused. Views and lists may
    wait while it's saved, and are then answered as usual, within 15 s. They don't wait otherwise.

## Other rules
- Buckets are 365 days wide, up to an open-ended one at 1,825 days.
- Days are counted by the date in UTC, whatever the hour of the last activity.
- The server's clock is trusted. A redemption or a reload takes its date, even if that's before the
  card's last activity.
- There are two roles, finance staff and tills. Both can see a card and its history, so a till can
  see that it was filed, and by whom.
- A card needs the code of one of the 50 states, DC or the five inhabited territories.
- A card holds at most $1,000,000, and a redemption or a reload is at least a cent.
- A redemption of more than the balance is refused whole, with 409 `insufficient_balance`. A reload
  past the limit gets 409 `balance_too_large`. Neither resets the card's age.
- A void that would take a card past the limit is refused whole, with 409 `balance_too_large`. That
  comes after `nothing_to_void` and `wrong_amount`.
- A redemption can be voided after its card has been filed. The filing stays as it was, and the
  cents that come back can be due in a later one.
- An owner's move takes the whole balance to the new state, and doesn't reset the card's age.
- A card's id is 1 to 64 letters, digits, `-` or `_`, and case matters. An id that's in use gets 409
  `card_exists`. Cards are never removed, even when they're empty.
- A new card's last activity can't be in the future. If the clock is set back so that one seems to
  be, the card is 0 days old.
- A view lists totals of zero too.
- A spreadsheet's amounts are in cents, and it has no row for the grand total.
- Every total is added up afresh after midnight UTC or a restart. A state's first change of the day
  clears all six of its totals, and later ones clear only those that the card leaves and joins.
- The server won't start if a name or a token is listed both for a till and for finance staff.
- A retry gets the first reply, even if the card has changed since.
- Each till, and each member of the finance staff, has their own idempotency keys.
- If `from` isn't a `next` from that card's history, the first page is given.
- A change of period applies at once, to any cutoff. A filing keeps the period that it was made
  with.
- A filing's `cents` may be 0, which gets one of the 409s. A negative one gets 400.
- Only a filing's sum is compared with what staff approved. If the due cards have changed and still
  add up to it, the filing takes those that are due now.
- A filing that's too large to save in time takes nothing, so that no till is refused for it.
- A filing's retry waits for its turn too, even if it then gets the first reply.
- Only an entry of the kind `filing` has the field `filing`.
- A list of cards gives each id exactly as it's stored, with no mark for a spreadsheet.
