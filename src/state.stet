// The stored data, and the rules that it follows. The tables are private, so that only this module
// can change a card.
import error
import time
import server/saved_state { Tx }
import server/store
import ./activity { Entry }
import ./cards { Card, CardId, Change }

// `last_entry` is the number of the card's latest entry in `State.history`.
data CardRow { card: Card, last_entry: Int }

pub type State {
  cards: store.Table<Text, CardRow> = store.Table(),
  // By card id and entry number. It only grows, so it's kept out of memory.
  history: store.Table<(Text, Int), Entry, store.OnDisk> = store.Table(),
}

pub State is store.Tables { may edit }

pub const database = saved_state.Database<State>.new()

// ## Reading

pub fn State.card(self, id: Str) -> Card { error.found(@cards.get(id)).card }

// The card's entries, newest first.
pub fn State.history_of(self, id: Str, cursor: Str, limit: Int) -> store.Page<Entry> {
  if not @cards.has(id) { fail error.not_found() }
  @history.all().under(id).reversed().page(cursor, limit, (_, entry) => some(copy entry))
}

// ## Changing

pub fn State.add_card(edit self, tx: Tx, id: CardId, card: Card) {
  if @cards.has(id) {
    fail error.conflict("A card already has that id.", code: "card_exists")
  }

  @cards.insert(id, CardRow { card, last_entry: 1 })
  @history.insert((id, 1), activity.opening(card, tx.user_id, tx.now))
}

// Returns the card as it is afterward.
pub fn State.change_card(edit self, tx: Tx, id: Str, change: Change) -> Card {
  was = error.found(@cards.get(id))
  card = was.card.after(change, time.date(tx.now)) catch refusal {
    fail error.conflict(code: "{refusal}")
  }

  last_entry = was.last_entry + 1
  @cards.put(id, CardRow { card, last_entry })
  @history.insert((id, last_entry), activity.of_change(change, card, tx.user_id, tx.now))
  card
}

// ## Rules

pub State is saved_state.Stored {
  fn rules(before: State, after: State, edit tx: Tx) {
    // A new table won't compile until it's listed here.
    State { cards, history } = after

    none_removed = cards.all_changes(before.cards, (_, _, row) => row is not none)
    tx.guard_rule("a card is never removed", none_removed)

    is_recorded = cards.all_changes(before.cards, (id, _, new_row) => {
      row = new_row else return true
      row.last_entry > (before.cards.get(id)?.last_entry else 0)
        and history.get((id, row.last_entry))?.card == row.card
    })

    tx.guard_rule("each change to a card is in its history", is_recorded)
    tx.guard_rule("history is never rewritten", history.all_old_rows(before.history, _ => false))

    adds_up = history.all_changes(before.history, ((id, number), _, new_entry) => {
      entry = new_entry else return true
      previous = if number == 1 { some(0) } else { history.get((id, number - 1))?.card.balance }
      previous == entry.card.balance - entry.cents
    })

    tx.guard_rule("a balance moves by just the amount in its history", adds_up)
  }
}
