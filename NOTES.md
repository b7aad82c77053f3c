# Notes

## Open questions about the spec
- **Which buckets?** The spec names none. They are 365 days wide, up to an open-ended one at 1,825
  days. The law counts dormancy in calendar years, and three of those can be 1,096 days, so a card
  can reach a bucket a day or two before its legal anniversary.
- **What is a whole day?** Here it's a date in UTC, so every card gets a day older at midnight UTC,
  whatever the hour of its last activity.
- **Which cards are due to a state?** The spec gives no dormancy periods, so the service gives the
  totals and leaves that to finance staff.
- **What about an owner whose address is unknown, or abroad?** Such a card is refused. Each card
  needs one of the 50 states, DC, or one of the five inhabited territories.
- **Who may call?** The spec doesn't say. Finance staff only read, and tills change cards but can't
  see totals.

## Rules that must always hold
1. Each total is the sum of the balances of the cards in its state and bucket, in cents.
2. Every card is in exactly one bucket. A bucket includes its first day, and not its last.
3. No balance is ever negative.
4. Once a card's change has been saved, nobody is given a total that was cached before it and
   includes that card.
5. A redemption or a reload moves the balance by just its amount, and resets the card's age. One
   that was acknowledged is never lost, and a retry under the same key doesn't repeat it.
6. Only finance staff see totals, and only tills change cards.
