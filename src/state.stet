// The stored data. The tables are private, so that only this module can change a card. Its parts in
// state/ each have one subject's reads and changes, followed by what their claims mean.
part state/cards, state/changes, state/due, state/filings, state/rules, state/shelves, state/totals

import error
import time { Date }
import server/saved_state { Tx }
import server/store
import ./activity { Entry }
import ./buckets { bucket_of }
import ./card_lists { ListedCard }
import ./cards { Card, CardId, Change, Voidable, max_cents }
import ./dormancy { Due, Filing, Terms, Years }
import ./groups { Group, Shelves, shelf_of }
import ./revisions { Revisions, Tally }
import ./us_states { UsState }

// `last_entry` is the number of the card's latest entry in `State.history`.
data CardRow { card: Card, last_entry: Int }

type CardKey = (Int, Text)  // the card's shelf and its id

data CardIndexes { id: store.Index<Text> }

CardIndexes is store.Indexes<CardKey, CardRow> {
  fn add_keys(edit self, key: CardKey, _row: CardRow) { @id.add_unique(key.1) }
}

pub type State {
  cards: store.Table<CardKey, CardRow, store.InMemory, CardIndexes> = store.Table(),
  // By card id and entry number. It only grows, so it's kept out of memory.
  history: store.Table<(Text, Int), Entry, store.OnDisk> = store.Table(),
  revisions: store.Table<Text, Revisions> = store.Table(),  // by the state's postal code
  periods: store.Table<Text, Years> = store.Table(),        // likewise
  filings: store.Table<Int, Filing> = store.Table(),        // by id, which counts from 1
  // What each filing took from each card. A list is one row, since that's much quicker to save.
  lists: store.Table<Int, List<ListedCard>, store.OnDisk> = store.Table(),
}

pub State is store.Tables { may edit }

pub const database = saved_state.Database<State>.new()

// ## Valid data
// A new store has these, and state/rules.stet has it proved that every change keeps them.

// Each card is on its own shelf.
pub spec fn State.is_in_order(self) -> Bool {
  every key: CardKey {
    if @cards.row(key) is some(row) { key.0 == shelf_of(row.card) }
  }
}

// Each id has one card, which is as its latest entry left it.
pub spec fn State.matches_history(self) -> Bool {
  every key: CardKey {
    if @cards.row(key) is some(row) {
      @holds(key.1, row.card)
        and row.last_entry >= 1
        and @history.row((key.1, row.last_entry))?.card == row.card
    }
  }
}

pub proof fn new_state_is_valid() { claim State {}.is_in_order() and State {}.matches_history() }
