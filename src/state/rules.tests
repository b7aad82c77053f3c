// These tests break each of `State.rules` on purpose, so that it's noticed if one is weakened.
import /src/cards { Amount }

// It's too old to be added now, as a card that's already stored may be.
const card = Card { owner_state: :ohio, balance: 500, last_activity: time.date(Moment.epoch()) }

// The time of each change below, when `card` has been dormant for years.
const now = Moment.epoch() + 24h * 20_000

// Makes a change to a State that holds `card` as "a". Returns the rule that it breaks, or "".
fn broken_rule(change: fn(edit State, Tx)) -> Text {
  broken_after((_, _) => {}, change)
}

// The same, for a change that follows an `earlier` one.
fn broken_after(earlier: fn(edit State, Tx), change: fn(edit State, Tx)) -> Text {
  var before = State {}, tx = saved_state.fake_tx("shop", now)
  before.add_card(tx, "a", card)
  earlier(edit before, tx)
  var after = copy before
  change(edit after, tx)
  saved_state.run_rules(before, after, edit tx)
  tx.broken_rule?.text() else ""
}

test "an ordinary change breaks no rule" {
  new = Card { ..card, last_activity: today }
  expect broken_rule((state, tx) => state.add_card(tx, "b", new)) == ""
  change = each(Change.reload(1), :redemption(500), :move(:utah), :move(:ohio))
  expect broken_rule((state, tx) => { _ = state.change_card(tx, "a", change) }) == ""
}

test "one change may take a card through several steps" {
  steps: List<Change> = [:move(:utah), :redemption(1), :move(:iowa), :reload(1)]
  expect broken_rule((state, tx) => {
    for step in steps { _ = state.change_card(tx, "a", step) }
  }) == ""
}

test "a card can't be removed" {
  expect broken_rule((state, _) => state.cards.remove((shelf_of(card), "a")))
    == "a card is never removed"
}

test "a card can't be changed without an entry" {
  row = CardRow { card: Card { ..card, balance: 1 }, last_entry: each(1, 2) }
  expect broken_rule((state, _) => state.cards.put((shelf_of(card), "a"), row))
    == "each change to a card is in its history"
}

test "an entry can't be removed" {
  expect broken_rule((state, _) => state.history.remove(("a", 1))) == "history is never rewritten"
}

test "an entry has to account for the balance" {
  entry = activity.of_change(:reload(1), Card { ..card, balance: 502 }, "shop", Moment.epoch())
  expect broken_rule((state, _) => state.history.insert(("a", 2), entry))
    == "a balance moves by just the amount in its history"
}

test "an entry can't be added without changing its card" {
  id = each("a", "b")
  entry = if id == "a" {
    activity.of_change(:move(:utah), Card { ..card, owner_state: :utah }, "shop", now)
  } else {
    activity.opening(card, "shop", now)
  }

  expect broken_rule((state, _) => state.history.insert((id, if id == "a" { 2 } else { 1 }), entry))
    == "each entry is applied to its card"
}

// The rule that's broken by giving card "a" this entry, and the values in it.
fn broken_by_entry(entry: Entry) -> Text {
  broken_rule((state, _) => {
    state.cards.remove((shelf_of(card), "a"))
    state.cards.insert((shelf_of(entry.card), "a"), CardRow { card: entry.card, last_entry: 2 })
    state.history.insert(("a", 2), entry)
  })
}

// An entry that takes `card` to this state and last activity, and moves its balance by `cents`.
fn entry_of(kind: activity.Kind, cents: Int, owner_state: UsState, last_activity: Date) -> Entry {
  changed = Card { owner_state, balance: card.balance + cents, last_activity }
  Entry { at: now, by: "shop", kind, cents, card: changed }
}

const today = time.date(now)

test "an entry can't be backdated, or put in another's name" {
  honest = entry_of(:reload, 1, :ohio, today)
  expect broken_by_entry(honest) == ""
  forged = each(Entry { ..honest, at: now - 24h }, Entry { ..honest, by: "other-shop" })
  expect broken_by_entry(forged) == "an entry says when it was made, and by whom"
}

test "an entry can't pass for another kind" {
  entry = each(
    entry_of(:redemption, each(0, 1), :ohio, today),
    entry_of(:reload, each(0, -1), :ohio, today),
    entry_of(:void, each(0, -1), :ohio, card.last_activity),
    entry_of(:move, each(1, -1), :utah, card.last_activity),
    entry_of(:opening, 0, :utah, today),
    entry_of(:filing, each(0, -499, 1), :ohio, card.last_activity),
  )

  expect broken_by_entry(entry) == "an entry's place and amount fit its kind"
}

test "a card's history can't begin with anything but its opening" {
  new = Card { ..card, last_activity: today }
  expect broken_rule((state, _) => {
    state.cards.insert((shelf_of(new), "b"), CardRow { card: new, last_entry: 1 })
    state.history.insert(("b", 1), activity.of_change(:reload(500), new, "shop", now))
  }) == "an entry's place and amount fit its kind"
}

const age_rule = "a card's age is reset by a redemption or a reload alone"

test "a move can't reset a dormant card's age" {
  expect broken_by_entry(entry_of(:move, 0, each(UsState.ohio, :utah), today)) == age_rule
}

test "a redemption or a reload has to make the card active on its own date" {
  date = each(card.last_activity, time.date(now - 24h), time.date(now + 24h))
  expect broken_by_entry(entry_of(:redemption, -1, :ohio, date)) == age_rule
  expect broken_by_entry(entry_of(:reload, 1, :ohio, date)) == age_rule
}

test "a new card can't have been active in the future" {
  early = Card { ..card, last_activity: time.date(now + 24h) }
  expect broken_rule((state, tx) => state.add_card(tx, "b", early)) == age_rule
}

test "a new card can't have been active before 1990" {
  (year, month, day, rule) =
    each((1989, 12, 31, "no card is added with a last activity before 1990"), (1990, 1, 1, ""))

  new = Card { ..card, last_activity: Date { year, month, day } }
  expect broken_rule((state, tx) => state.add_card(tx, "b", new)) == rule
}

test "a redemption or a reload can't take a card to another state" {
  entry = each(entry_of(:redemption, -1, :utah, today), entry_of(:reload, 1, :utah, today))
  expect broken_by_entry(entry) == "a card's state is changed by a move alone"
}

test "a filing can't reset a card's age, or take it to another state" {
  expect broken_by_entry(entry_of(:filing, -500, :ohio, today)) == age_rule
  expect broken_by_entry(entry_of(:filing, -500, :utah, card.last_activity))
    == "a card's state is changed by a move alone"
}

const void_rule = "a void undoes just the latest redemption, once"

// The rule that's broken by voiding `cents` on card "a" unchecked, after the `earlier` changes.
fn broken_by_void(
  earlier: fn(edit State, Tx),
  cents: Amount,
  last_activity: Date,
  owner_state: UsState = :ohio,
) -> Text {
  broken_after(earlier, (state, _) => {
    (key, was) = error.found(state.find_card("a"))
    voided = Card { owner_state, balance: was.card.balance + cents, last_activity }
    last_entry = was.last_entry + 1
    state.cards.remove(key)
    state.cards.insert((shelf_of(voided), "a"), CardRow { card: voided, last_entry })
    state.history.insert(("a", last_entry), activity.of_change(:void(cents), voided, "shop", now))
  })
}

fn redeem(edit state: State, tx: Tx, cents: Amount) {
  _ = state.change_card(tx, "a", :redemption(cents))
}

test "a void breaks no rule, even in the same change as its redemption" {
  expect broken_after(
    (state, tx) => redeem(edit state, tx, 200),
    (state, tx) => { expect state.change_card(tx, "a", :void(200)) == card },
  ) == ""
  expect broken_rule((state, tx) => {
    redeem(edit state, tx, 200)
    expect state.change_card(tx, "a", :void(200)) == card
  }) == ""
}

test "a void has to put back its redemption's cents and date, and leave the state" {
  dormant = card.last_activity
  expect broken_by_void((state, tx) => redeem(edit state, tx, 200), 200, dormant) == ""
  (cents, date) = each((199, dormant), (201, dormant), (200, today), (200, time.date(now - 24h)))
  expect broken_by_void((state, tx) => redeem(edit state, tx, 200), cents, date) == void_rule
  expect broken_by_void((state, tx) => redeem(edit state, tx, 200), 200, dormant, :utah)
    == "a card's state is changed by a move alone"
}

test "a void needs a redemption that's the latest, and hasn't been voided" {
  amounts: List<Amount> = each([], [200], [200, 300])
  date = each(card.last_activity, today)
  expect broken_by_void((state, tx) => {
    for cents in amounts { redeem(edit state, tx, cents) }
    if amounts.last() is some(cents) { _ = state.change_card(tx, "a", :void(cents)) }
  }, 200, date) == void_rule
}

test "a void can't undo a later reload's reset of the age" {
  (date, rule) = each((today, ""), (card.last_activity, void_rule))
  expect broken_by_void((state, tx) => {
    redeem(edit state, tx, 200)
    _ = state.change_card(tx, "a", :reload(1))
  }, 200, date) == rule
}

fn file_card(edit state: State, tx: Tx) {
  state.set_period(:ohio, 5)
  _ = state.file(tx, :ohio, today, 500)
}

fn line(id: Str, cents: Int) -> ListedCard {
  ListedCard { id, last_activity: card.last_activity, cents }
}

test "stored cards from as far back as the year 0 are listed and filed, oldest first" {
  var state = State {}, tx = saved_state.fake_tx("ann", now)
  listed: List<ListedCard> = [
    ListedCard { id: "z", last_activity: Date { year: 0, month: 1, day: 1 }, cents: 500 },
    ListedCard { id: "y", last_activity: Date { year: 1969, month: 12, day: 31 }, cents: 500 },
    line("x", 500),
  ]

  for it in listed.reversed() {
    state.add_card(tx, it.id, Card { ..card, last_activity: it.last_activity })
  }

  state.set_period(:ohio, 5)
  expect state.due_cards(state.terms(:ohio, today)) == listed
  (id, _) = state.file(tx, :ohio, today, 1500)
  expect state.filed_cards(id) == listed
}

test "a filing or its list can't be edited, removed or added to" {
  attempt = each(0..5)
  expect broken_after(
    (state, tx) => file_card(edit state, tx),
    (state, _) => match attempt {
      0 => {
        _ = state.filings.update(1, filing => { filing.by = "eve" })
      }
      1 => state.filings.remove(1)
      2 => state.lists.put(1, [line("a", 499)])
      3 => state.lists.remove(1)
      else => state.lists.put(1, [line("a", 500), line("b", 0)])
    },
  ) == "a filing and its list never change"
}

// The rule that's broken by filing card "a", and then making this edit in the same change.
fn broken_by_filing(falsify: fn(edit State)) -> Text {
  broken_rule((state, tx) => {
    file_card(edit state, tx)
    falsify(edit state)
  })
}

test "a filing has to be the sum of its list" {
  expect broken_by_filing(_ => {}) == ""
  rule = "a filing's cents are the sum of its list"
  expect broken_by_filing(state => state.lists.put(1, [line("a", 499)])) == rule
  expect broken_by_filing(state => state.lists.remove(1)) == rule
}

test "a filing's list has each card that it emptied, and no other" {
  rule = "a filing's list is just what left its cards"
  expect broken_by_entry(entry_of(:filing, -500, :ohio, card.last_activity)) == rule
  expect broken_by_entry(Entry { ..entry_of(:reload, 1, :ohio, today), filing: 1 }) == rule
  expect broken_by_filing(state => state.filings.remove(1)) == rule
  expect broken_by_filing(state => state.lists.put(1, [line("b", 500)])) == rule
  expect broken_by_filing(state => {
    state.lists.put(1, [line("a", 500), line("a", 500)])
    _ = state.filings.update(1, filing => { filing = Filing { ..filing, cards: 2, cents: 1000 } })
  }) == rule
}
