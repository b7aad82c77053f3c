// Putting cards on their shelves, taking them off, and going through a run of shelves. groups.stet
// says what a shelf is.
part of state

// Cards only enter and leave the table through these two, and only `hand_over` edits one in place.
// Each clears the totals that include the card, and adds to their tallies.
fn State.shelve(edit self, id: Str, row: CardRow, today: Date) {
  claim @clears_changed_totals(old self) and @tallies_changes(old self)

  spec was = @cards.contents()
  key: CardKey = (shelf_of(row.card), id)
  @cards.insert(key, row)
  @clear_totals_of(row.card, row.card.balance, today)
  prove every group: Group, date: Date {
    share_of(@cards.contents(), group, date)
      == share_of(was, group, date) + if group.has(row.card, date) { row.card.balance } else { 0 }
  } by {
    shares_agree(@cards.contents().without(key), was, group, date)
  }
}

fn State.unshelve(edit self, key: CardKey, today: Date) {
  claim @clears_changed_totals(old self) and @tallies_changes(old self)

  spec was = @cards.contents()
  row = @cards.get(key) else panic("the card has just been found")
  @cards.remove(key)
  @clear_totals_of(row.card, -row.card.balance, today)
  prove every group: Group, date: Date {
    share_of(@cards.contents(), group, date)
      == share_of(was, group, date) - if group.has(row.card, date) { row.card.balance } else { 0 }
  } by {
    shares_agree(@cards.contents(), was.without(key), group, date)
  }
}

fn key_of(listed: ListedCard, state: UsState) -> CardKey {
  (groups.shelf(state, listed.last_activity), listed.id)
}

// The cards on a run of shelves that hold any money: how many there are, and their sum.
data Stock {
  rows: ProofOnly<SpecMap<CardKey, CardRow>>,  // all that's on those shelves
  cards: Int,
  cents: Int,
  list: List<ListedCard>,
}

// It only fills in `list` if it's asked to, since that's much slower than adding up. The list is
// oldest first, and then by id.
inline fn State.take_stock(self, shelves: Shelves, with_list: Bool) -> Stock {
  claim every key: CardKey {
    result.rows.get(key)
      == if shelves.first <= key.0 < shelves.end { @cards.row(key) } else { none }
  }

  claim result.cards == not_empty(result.rows) and result.cents == balance_of(result.rows)
  claim if with_list {
    result.list.size == result.cards and result.list.sum(listed => listed.cents) == result.cents
  }

  claim if with_list and are_in_state(result.rows, shelves.state) {
    lists_all_but(result.list, result.rows, SpecMap<CardKey, CardRow>(), shelves.state)
  }

  walk = @cards.all().from(shelves.first).before(shelves.end)
  spec rows = walk.rows_left()
  spec var left = rows
  var cards = 0, cents = 0, list = List<ListedCard>()
  for row in take walk {
    invariant every key: CardKey { left.get(key) == _rest.rows_left().get(key) }
    invariant cents + balance_of(left) == balance_of(rows)
    invariant cards + not_empty(left) == not_empty(rows)
    invariant if with_list {
      list.size == cards and list.sum(listed => listed.cents) == cents
    }

    invariant if with_list and are_in_state(rows, shelves.state) {
      lists_all_but(list, rows, left, shelves.state)
    }

    card = row.read(stored => stored.card)
    cents += card.balance
    cards += Int(card.balance > 0)  // A branch is a little slower if many cards are empty.
    if with_list and card.balance > 0 {
      list.push(ListedCard {
        id: row.key().1,
        last_activity: card.last_activity,
        cents: card.balance,
      })
    }

    spec left = left.without(row.key())
  }

  Stock { rows: proof_only(rows), cards, cents, list }
}

// ## What the claims mean

spec fn are_in_state(rows: SpecMap<CardKey, CardRow>, state: UsState) -> Bool {
  every key: CardKey {
    if rows.get(key) is some(row) { key.0 == groups.shelf(state, row.card.last_activity) }
  }
}

// The list has each of the `rows` that isn't empty and isn't `left`, once, and no other.
spec fn lists_all_but(
  list: [ListedCard],
  rows: SpecMap<CardKey, CardRow>,
  left: SpecMap<CardKey, CardRow>,
  state: UsState,
) -> Bool {
  has_no_repeats(list, state)
    and every listed in list {
      rows.get(key_of(listed, state)) is some(row)
        and row.card.last_activity == listed.last_activity
        and row.card.balance == listed.cents
        and listed.cents > 0
        and left.get(key_of(listed, state)) is none
    }
    and every key: CardKey {
      if rows.get(key) is some(row) and row.card.balance > 0 and left.get(key) is none {
        any listed in list { key_of(listed, state) == key }
      }
    }
}

spec fn has_no_repeats(list: [ListedCard], state: UsState) -> Bool {
  every i in 0..list.size, j in 0..i { key_of(list[i], state) != key_of(list[j], state) }
}

spec fn balance_of(rows: SpecMap<CardKey, CardRow>) -> Int {
  rows.entry_list().sum(entry => entry.value.card.balance)
}

spec fn not_empty(rows: SpecMap<CardKey, CardRow>) -> Int {
  rows.entry_list().sum(entry => if entry.value.card.balance > 0 { 1 } else { 0 })
}
