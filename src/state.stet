// The stored data, and the rules that it follows. The tables are private, so that only this module
// can change a card.
import error
import time { Date }
import server/saved_state { Tx }
import server/store
import ./cards { Card, CardId, Change }

pub type State { cards: store.Table<Text, Card> = store.Table() }
pub State is store.Tables { may edit }

pub const database = saved_state.Database<State>.new()

pub fn State.card(self, id: Str) -> Card { error.found(@cards.get(id)) }

pub fn State.add_card(edit self, id: CardId, card: Card) {
  if @cards.has(id) {
    fail error.conflict("A card already has that id.", code: "card_exists")
  }

  @cards.insert(id, card)
}

// Returns the card as it is afterward.
pub fn State.change_card(edit self, id: Str, change: Change, today: Date) -> Card {
  was = @card(id)
  card = was.after(change, today) catch refusal { fail error.conflict(code: "{refusal}") }
  @cards.put(id, card)
  card
}

pub State is saved_state.Stored {
  fn rules(before: State, after: State, edit tx: Tx) {
    // A new table won't compile until it's listed here.
    State { cards } = after

    none_removed = cards.all_changes(before.cards, (_, _, card) => card is not none)
    tx.guard_rule("a card is never removed", none_removed)
  }
}
