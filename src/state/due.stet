// Each state's dormancy period, and the cards that are due to it.
part of state

pub fn State.period(self, state: UsState) -> Years? { @periods.get(state.code) }

pub fn State.set_period(edit self, state: UsState, years: Years?) {
  if years is some(period) { @periods.put(state.code, period) } else { @periods.remove(state.code) }
}

pub fn State.terms(self, state: UsState, cutoff: Date) -> Terms {
  years =
    @period(state) else fail error.conflict("That state has no dormancy period.", code: "no_period")

  Terms { state, years, cutoff }
}

pub fn State.due(self, terms: Terms) -> Due {
  claim if @is_in_order() {
    result.cards == @cards_owed(terms) and result.cents == @cents_owed(terms)
  }

  stock = @due_stock(terms, with_list: false)
  Due { cards: stock.cards, cents: stock.cents }
}

// The cards that are due, oldest first, and then by id.
pub fn State.due_cards(self, terms: Terms) -> List<ListedCard> {
  claim if @is_in_order() { @lists_due(result, terms) }
  claim if @is_in_order() {
    result.size == @cards_owed(terms) and result.sum(listed => listed.cents) == @cents_owed(terms)
  }

  @due_stock(terms, with_list: true).list
}

inline fn State.due_stock(self, terms: Terms, with_list: Bool) -> Stock {
  claim if @is_in_order() {
    result.cards == @cards_owed(terms) and result.cents == @cents_owed(terms)
  }

  claim if with_list {
    result.list.size == result.cards and result.list.sum(listed => listed.cents) == result.cents
  }

  claim if with_list and @is_in_order() { @lists_due(result.list, terms) }

  stock = @take_stock(terms.shelves(), with_list)
  prove if @is_in_order() {
    balance_of(stock.rows) == @cents_owed(terms) and not_empty(stock.rows) == @cards_owed(terms)
  } by {
    dues_agree(stock.rows, @cards.contents(), terms)
  }

  stock
}

// Whether a filing would go through more than `limit` cards, counting empty ones.
pub fn State.has_more_dormant_cards(self, state: UsState, cutoff: Date, limit: Size) -> Bool {
  years = @period(state) else return false
  shelves = Terms { state, years, cutoff }.shelves()
  @cards.all().from(shelves.first).before(shelves.end).limit(limit + 1).count() > limit
}

// ## What the claims mean

// What a state has to be told: the count and the sum over every stored card, of those that are due.
pub spec fn State.cards_owed(self, terms: Terms) -> Int { cards_due_in(@cards.contents(), terms) }

pub spec fn State.cents_owed(self, terms: Terms) -> Int { cents_due_in(@cards.contents(), terms) }

spec fn cards_due_in(rows: SpecMap<CardKey, CardRow>, terms: Terms) -> Int {
  rows.entry_list().sum(entry => if terms.is_due(entry.value.card) { 1 } else { 0 })
}

spec fn cents_due_in(rows: SpecMap<CardKey, CardRow>, terms: Terms) -> Int {
  rows.entry_list()
    .sum(entry => if terms.is_due(entry.value.card) { entry.value.card.balance } else { 0 })
}

// The list has each card that's due, once, and no other.
pub spec fn State.lists_due(self, list: [ListedCard], terms: Terms) -> Bool {
  has_no_repeats(list, terms.state)
    and every listed in list { @owes(listed, terms) }
    and every key: CardKey {
      if @cards.row(key) is some(row) and terms.is_due(row.card) {
        any listed in list { key_of(listed, terms.state) == key }
      }
    }
}

// A card with that id, last activity and balance is stored, and is due.
spec fn State.owes(self, listed: ListedCard, terms: Terms) -> Bool {
  @cards.row(key_of(listed, terms.state)) is some(row)
    and terms.is_due(row.card)
    and row.card.last_activity == listed.last_activity
    and row.card.balance == listed.cents
}

// ## Lemmas

proof fn dues_agree(
  some_rows: SpecMap<CardKey, CardRow>,
  rows: SpecMap<CardKey, CardRow>,
  terms: Terms,
) {
  require every key: CardKey {
    some_rows.get(key)
      == if rows.get(key) is some(row) and terms.is_dormant(row.card) {
        rows.get(key)
      } else {
        none
      }
  }

  claim balance_of(some_rows) == cents_due_in(rows, terms)
  claim not_empty(some_rows) == cards_due_in(rows, terms)
  decreases rows.size()

  if rows.size() > 0 {
    key = rows.keys()[0]
    dues_agree(some_rows.without(key), rows.without(key), terms)
  }
}
