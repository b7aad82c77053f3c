// Finding a card, reading its history, and adding one.
part of state

fn State.find_card(self, id: Str) -> (CardKey, CardRow)? {
  claim if result is some((key, row)) { key.1 == id and @cards.row(key) == row }
  claim every key: CardKey {
    if key.1 == id and @cards.row(key) is some(row) { result == (key, row) }
  }

  @cards.find(it => it.id, id)
}

pub fn State.card(self, id: Str) -> Card {
  claim fails == @lacks(id)
  claim every card: Card {
    if @holds(id, card) { succeeds and result == card }
  }

  error.found(@find_card(id)).1.card
}

// The card's entries, newest first.
pub fn State.history_of(self, id: Str, cursor: Str, limit: Int) -> store.Page<Entry> {
  if @find_card(id) is none { fail error.not_found() }
  @history.all().under(id).reversed().page(cursor, limit, (_, entry) => some(copy entry))
}

pub fn State.add_card(edit self, tx: Tx, id: CardId, card: Card) {
  claim succeeds == (old self).lacks(id)
  claim if succeeds { @holds(id, card) and @keeps_cards_but([id], old self) }
  claim if succeeds {
    @clears_changed_totals(old self) and @tallies_changes(old self)
  }

  claim if succeeds
      and card.last_activity.year >= 1990
      and card.last_activity <= time.date(tx.now) {
    @only_opens_cards(old self, tx)
  }

  claim if succeeds and (old self).matches_history() { @matches_history() }

  if @find_card(id) is not none {
    fail error.conflict("A card already has that id.", code: "card_exists")
  }

  @shelve(id, CardRow { card, last_entry: 1 }, time.date(tx.now))
  @history.insert((id, 1), activity.opening(card, tx.user_id, tx.now))
}

// ## What the claims mean

// This card is stored under the id, and no other is.
pub spec fn State.holds(self, id: Str, card: Card) -> Bool {
  @cards.row((shelf_of(card), id))?.card == card and every key: CardKey {
    if key.1 == id and key.0 != shelf_of(card) { @cards.row(key) is none }
  }
}

pub spec fn State.lacks(self, id: Str) -> Bool {
  every key: CardKey {
    if key.1 == id { @cards.row(key) is none }
  }
}

// No card with another id has been added, changed or removed.
pub spec fn State.keeps_cards_but(self, ids: [Text], before: State) -> Bool {
  every key: CardKey {
    if not ids.has(key.1) { @cards.row(key) == before.cards.row(key) }
  }
}

// Each new entry is the opening of a stored card, which was last active from 1990 to today.
pub spec fn State.only_opens_cards(self, before: State, tx: Tx) -> Bool {
  @history.sum_change(before.history, entry => entry.moved_by_filing()) == 0
    and every key: (Text, Int) {
      @history.row(key) == before.history.row(key)
        or (@history.row(key) is some(entry)
          and before.history.row(key) is none
          and key.1 == 1
          and entry.kind == :opening
          and entry.filing is none
          and entry.cents == entry.card.balance
          and entry.at == tx.now
          and entry.by == tx.user_id
          and entry.card.last_activity.year >= 1990
          and entry.card.last_activity <= time.date(tx.now)
          and @cards.row((shelf_of(entry.card), key.0))?.last_entry == 1)
    }
}
