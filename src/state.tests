// These tests break each of `State.rules` on purpose, so that it's noticed if one is weakened.

const card = Card { owner_state: :ohio, balance: 500, last_activity: time.date(Moment.epoch()) }

// Makes a change to a State that holds `card` as "a". Returns the rule that it breaks, or "".
fn broken_rule(change: fn(edit State, Tx)) -> Text {
  var before = State {}, tx = saved_state.fake_tx("shop", Moment.epoch())
  before.add_card(tx, "a", card)
  var after = copy before
  change(edit after, tx)
  saved_state.run_rules(before, after, edit tx)
  tx.broken_rule?.text() else ""
}

test "an ordinary change breaks no rule" {
  expect broken_rule((state, tx) => state.add_card(tx, "b", card)) == ""
  expect broken_rule((state, tx) => { _ = state.change_card(tx, "a", :reload(1)) }) == ""
}

test "a card can't be removed" {
  expect broken_rule((state, _) => state.cards.remove("a")) == "a card is never removed"
}

test "a card can't be changed without an entry" {
  row = CardRow { card: Card { ..card, balance: 1 }, last_entry: each(1, 2) }
  expect broken_rule((state, _) => state.cards.put("a", row))
    == "each change to a card is in its history"
}

test "an entry can't be removed" {
  expect broken_rule((state, _) => state.history.remove(("a", 1))) == "history is never rewritten"
}

test "an entry has to account for the balance" {
  entry = activity.of_change(:reload(1), Card { ..card, balance: 502 }, "shop", Moment.epoch())
  expect broken_rule((state, _) => state.history.insert(("a", 2), entry))
    == "a balance moves by just the amount in its history"
}
