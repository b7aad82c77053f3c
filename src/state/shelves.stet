// Putting cards on their shelves, and taking them off. groups.stet says what a shelf is.
part of state

// Cards only enter and leave the table through these two, and only `hand_over` edits one in place.
// Each clears the totals that include the card, and adds to their tallies.
fn State.shelve(edit self, id: Str, row: CardRow, today: Date) {
  claim @clears_changed_totals(old self) and @tallies_changes(old self)

  spec was = @cards.contents()
  key: CardKey = (shelf_of(row.card), id)
  @cards.insert(key, row)
  @clear_totals_of(row.card, row.card.balance, today)
  prove every group: Group, date: Date {
    share_of(@cards.contents(), group, date)
      == share_of(was, group, date) + if group.has(row.card, date) { row.card.balance } else { 0 }
  } by {
    shares_agree(@cards.contents().without(key), was, group, date)
  }
}

fn State.unshelve(edit self, key: CardKey, today: Date) {
  claim @clears_changed_totals(old self) and @tallies_changes(old self)

  spec was = @cards.contents()
  row = @cards.get(key) else panic("the card has just been found")
  @cards.remove(key)
  @clear_totals_of(row.card, -row.card.balance, today)
  prove every group: Group, date: Date {
    share_of(@cards.contents(), group, date)
      == share_of(was, group, date) - if group.has(row.card, date) { row.card.balance } else { 0 }
  } by {
    shares_agree(@cards.contents(), was.without(key), group, date)
  }
}

// ## What the claims mean

spec fn balance_of(rows: SpecMap<CardKey, CardRow>) -> Int {
  rows.entry_list().sum(entry => entry.value.card.balance)
}

spec fn not_empty(rows: SpecMap<CardKey, CardRow>) -> Int {
  rows.entry_list().sum(entry => if entry.value.card.balance > 0 { 1 } else { 0 })
}
