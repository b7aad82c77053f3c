// The stored data, and the rules that it follows. The tables are private, so that only this module
// can change a card.
part state/cards, state/changes, state/rules, state/shelves, state/totals

import error
import time { Date }
import server/saved_state { Tx }
import server/store
import ./activity { Entry }
import ./buckets { bucket_of }
import ./card_lists { ListedCard }
import ./cards { Card, CardId, Change, Voidable, max_cents }
import ./dormancy { Due, Filing, Terms, Years }
import ./groups { Group, shelf_of }
import ./revisions { Revisions, Tally }
import ./us_states { UsState }

// `last_entry` is the number of the card's latest entry in `State.history`.
data CardRow { card: Card, last_entry: Int }

type CardKey = (Int, Text)  // the card's shelf and its id

data CardIndexes { id: store.Index<Text> }

CardIndexes is store.Indexes<CardKey, CardRow> {
  fn add_keys(edit self, key: CardKey, _row: CardRow) { @id.add_unique(key.1) }
}

pub type State {
  cards: store.Table<CardKey, CardRow, store.InMemory, CardIndexes> = store.Table(),
  // By card id and entry number. It only grows, so it's kept out of memory.
  history: store.Table<(Text, Int), Entry, store.OnDisk> = store.Table(),
  revisions: store.Table<Text, Revisions> = store.Table(),  // by the state's postal code
  periods: store.Table<Text, Years> = store.Table(),        // likewise
  filings: store.Table<Int, Filing> = store.Table(),        // by id, which counts from 1
  // What each filing took from each card. A list is one row, since that's much quicker to save.
  lists: store.Table<Int, List<ListedCard>, store.OnDisk> = store.Table(),
}

pub State is store.Tables { may edit }

pub const database = saved_state.Database<State>.new()

// ## Reading

pub fn State.period(self, state: UsState) -> Years? { @periods.get(state.code) }

pub fn State.terms(self, state: UsState, cutoff: Date) -> Terms {
  years =
    @period(state) else fail error.conflict("That state has no dormancy period.", code: "no_period")

  Terms { state, years, cutoff }
}

pub fn State.due(self, terms: Terms) -> Due {
  claim if @is_in_order() {
    result.cards == @cards_owed(terms) and result.cents == @cents_owed(terms)
  }

  shelves = terms.shelves()
  walk = @cards.all().from(shelves.first).before(shelves.end)
  spec on_shelves = walk.rows_left()
  spec var left = on_shelves
  var due = Due { cards: 0, cents: 0 }
  for row in take walk {
    invariant every key: CardKey { left.get(key) == _rest.rows_left().get(key) }
    invariant due.cents + balance_of(left) == balance_of(on_shelves)
    invariant due.cards + not_empty(left) == not_empty(on_shelves)

    balance = row.read(stored => stored.card.balance)
    if balance > 0 {
      due = Due { cards: due.cards + 1, cents: due.cents + balance }
    }

    spec left = left.without(row.key())
  }

  prove due.cents == balance_of(on_shelves) and due.cards == not_empty(on_shelves)
  prove every key: CardKey {
    on_shelves.get(key) == if shelves.first <= key.0 < shelves.end { @cards.row(key) } else { none }
  }

  prove if @is_in_order() {
    balance_of(on_shelves) == @cents_owed(terms) and not_empty(on_shelves) == @cards_owed(terms)
  } by {
    dues_agree(on_shelves, @cards.contents(), terms)
  }

  due
}

// The cards that are due, oldest first, and then by id.
pub fn State.due_cards(self, terms: Terms) -> List<ListedCard> {
  claim if @is_in_order() { @lists_due(result, terms) }
  claim if @is_in_order() {
    result.size == @cards_owed(terms) and result.sum(listed => listed.cents) == @cents_owed(terms)
  }

  shelves = terms.shelves()
  walk = @cards.all().from(shelves.first).before(shelves.end)
  spec on_shelves = walk.rows_left()
  spec var left = on_shelves
  prove every key: CardKey {
    on_shelves.get(key) == if shelves.first <= key.0 < shelves.end { @cards.row(key) } else { none }
  }

  var due = List<ListedCard>()
  for row in take walk {
    invariant every key: CardKey { left.get(key) == _rest.rows_left().get(key) }
    invariant due.sum(listed => listed.cents) + balance_of(left) == balance_of(on_shelves)
    invariant due.size + not_empty(left) == not_empty(on_shelves)
    invariant if @is_in_order() {
      every listed in due {
        @owes(listed, terms) and left.get(key_of(listed, terms.state)) is none
      }
    }

    invariant if @is_in_order() { has_no_repeats(due, terms.state) }
    invariant if @is_in_order() {
      every key: CardKey {
        if on_shelves.get(key) is some(stored)
            and stored.card.balance > 0
            and left.get(key) is none {
          any listed in due { key_of(listed, terms.state) == key }
        }
      }
    }

    card = row.read(stored => stored.card)
    if card.balance > 0 {
      due.push(ListedCard {
        id: row.key().1,
        last_activity: card.last_activity,
        cents: card.balance,
      })
    }

    spec left = left.without(row.key())
  }

  prove due.sum(listed => listed.cents) == balance_of(on_shelves)
    and due.size == not_empty(on_shelves)
  prove if @is_in_order() {
    balance_of(on_shelves) == @cents_owed(terms) and not_empty(on_shelves) == @cards_owed(terms)
  } by {
    dues_agree(on_shelves, @cards.contents(), terms)
  }

  due
}

// Whether a filing would go through more than `limit` cards, counting empty ones.
pub fn State.has_more_dormant_cards(self, state: UsState, cutoff: Date, limit: Size) -> Bool {
  years = @period(state) else return false
  shelves = Terms { state, years, cutoff }.shelves()
  @cards.all().from(shelves.first).before(shelves.end).limit(limit + 1).count() > limit
}

// Each filing with its id, oldest first.
pub fn State.all_filings(self) -> List<(Int, Filing)> { @filings.all().to_list() }

pub fn State.filed_cards(self, filing: Int) -> List<ListedCard> { error.found(@lists.get(filing)) }

// ## Changing

pub fn State.set_period(edit self, state: UsState, years: Years?) {
  if years is some(period) { @periods.put(state.code, period) } else { @periods.remove(state.code) }
}

// Hands over the balance of every card that's due, if their sum is the one that staff `approved`.
// Returns the filing with its id.
pub fn State.file(edit self, tx: Tx, state: UsState, cutoff: Date, approved: Int) -> (Int, Filing) {
  // It's refused for just these reasons, and then nothing changes.
  claim if (old self).is_in_order() {
    succeeds
      == (cutoff <= time.date(tx.now)
        and (old self).period(state) is some(years)
        and (old self).cards_owed(Terms { state, years, cutoff }) > 0
        and (old self).cents_owed(Terms { state, years, cutoff }) == approved)
  }

  claim if fails { identical(self, old self) }
  claim if succeeds { @records(old self, result.0, result.1) }
  claim if succeeds {
    result.1.terms.state == state
      and result.1.terms.cutoff == cutoff
      and result.1.terms.years == (old self).period(state)
      and result.1.cents == approved
      and result.1.at == tx.now
      and result.1.by == tx.user_id
  }

  claim if succeeds and (old self).matches_history() {
    @empties_due(old self, result.1.terms, result.0, tx)
  }

  // The cards lose just what the state is given, and their histories say so.
  claim if succeeds and (old self).matches_history() { @loses(old self, approved) }
  claim if (old self).is_in_order() { @is_in_order() }
  claim if succeeds {
    @clears_changed_totals(old self) and @tallies_changes(old self)
  }

  if cutoff > time.date(tx.now) {
    refusal = error.bad_request("can't be in the future", code: "future_cutoff")
    fail error.with_field(refusal, "cutoff")
  }

  terms = @terms(state, cutoff)
  due = @due_cards(terms)
  if due.is_empty() { fail error.conflict("No card is due.", code: "nothing_due") }
  cents = due.sum(listed => listed.cents)
  if cents != approved {
    fail error.conflict("That isn't what's due now.", code: "due_changed")
  }

  id = @filings.size() + 1
  @hand_over_all(tx, due, terms, id)
  filing = Filing { terms, cards: due.size, cents, at: tx.now, by: tx.user_id }
  @filings.insert(id, filing)
  @lists.insert(id, due)
  (id, filing)
}

fn State.hand_over_all(edit self, tx: Tx, due: [ListedCard], terms: Terms, filing: Int) {
  spec is_valid = (old self).matches_history() and (old self).lists_due(due, terms)
  claim @clears_changed_totals(old self) and @tallies_changes(old self)
  claim if (old self).is_in_order() { @is_in_order() }
  claim if is_valid { @empties_due(old self, terms, filing, tx) }
  claim if is_valid { @loses(old self, due.sum(listed => listed.cents)) }

  for index, listed in due {
    invariant if is_valid {
      every i in index..due.size {
        @cards.row(key_of(due[i], terms.state)) == (old self).cards.row(key_of(due[i], terms.state))
      }
    }

    invariant if is_valid {
      every i in 0..index {
        @has_emptied(old self, key_of(due[i], terms.state), filing, tx)
      }
    }

    invariant if is_valid { @only_empties_due(old self, terms, filing, tx) }
    invariant if is_valid { @loses(old self, due[..index].sum(done => done.cents)) }

    @hand_over(tx, key_of(listed, terms.state), filing)
  }
}

fn key_of(listed: ListedCard, state: UsState) -> CardKey {
  (groups.shelf(state, listed.last_activity), listed.id)
}

// The card stays on its shelf. Taking it off and putting it back would edit the index of ids, which
// makes a large filing much slower.
fn State.hand_over(edit self, tx: Tx, key: CardKey, filing: Int) {
  claim @clears_changed_totals(old self) and @tallies_changes(old self)

  spec rows = @cards.contents()
  was = @cards.get(key) else panic("the card has just been listed")
  entry = activity.of_filing(filing, was.card, tx.user_id, tx.now)
  last_entry = was.last_entry + 1
  @cards.put(key, CardRow { card: entry.card, last_entry })
  @clear_totals_of(was.card, entry.cents, time.date(tx.now))
  @history.insert((key.1, last_entry), entry)
  prove every group: Group, date: Date {
    share_of(@cards.contents(), group, date)
      == share_of(rows, group, date) - if group.has(was.card, date) { was.card.balance } else { 0 }
  } by {
    shares_agree(@cards.contents().without(key), rows.without(key), group, date)
  }
}

// ## What the claims mean

// What a state has to be told: the count and the sum over every stored card, of those that are due.
pub spec fn State.cards_owed(self, terms: Terms) -> Int { cards_due_in(@cards.contents(), terms) }

pub spec fn State.cents_owed(self, terms: Terms) -> Int { cents_due_in(@cards.contents(), terms) }

spec fn cards_due_in(rows: SpecMap<CardKey, CardRow>, terms: Terms) -> Int {
  rows.entry_list().sum(entry => if terms.is_due(entry.value.card) { 1 } else { 0 })
}

spec fn cents_due_in(rows: SpecMap<CardKey, CardRow>, terms: Terms) -> Int {
  rows.entry_list()
    .sum(entry => if terms.is_due(entry.value.card) { entry.value.card.balance } else { 0 })
}

// The list has each card that's due, once, and no other.
pub spec fn State.lists_due(self, list: [ListedCard], terms: Terms) -> Bool {
  has_no_repeats(list, terms.state)
    and every listed in list { @owes(listed, terms) }
    and every key: CardKey {
      if @cards.row(key) is some(row) and terms.is_due(row.card) {
        any listed in list { key_of(listed, terms.state) == key }
      }
    }
}

// A card with that id, last activity and balance is stored, and is due.
spec fn State.owes(self, listed: ListedCard, terms: Terms) -> Bool {
  @cards.row(key_of(listed, terms.state)) is some(row)
    and terms.is_due(row.card)
    and row.card.last_activity == listed.last_activity
    and row.card.balance == listed.cents
}

spec fn has_no_repeats(list: [ListedCard], state: UsState) -> Bool {
  every i in 0..list.size, j in 0..i { key_of(list[i], state) != key_of(list[j], state) }
}

// The filing is new, has the next id, and is the only one that differs. Its list is what was due.
pub spec fn State.records(self, before: State, id: Int, filing: Filing) -> Bool {
  id == before.filings.size() + 1
    and before.filings.row(id) is none
    and before.lists.row(id) is none
    and @filings.differs_only_at(before.filings, id)
    and @lists.differs_only_at(before.lists, id)
    and @filings.row(id) == filing
    and @lists.row(id) is some(list)
    and filing.cards == list.size
    and filing.cents == list.sum(listed => listed.cents)
    and if before.is_in_order() { before.lists_due(list, filing.terms) }
}

// The filing has emptied every card that was due, and has changed no other card or history.
pub spec fn State.empties_due(self, before: State, terms: Terms, filing: Int, tx: Tx) -> Bool {
  @only_empties_due(before, terms, filing, tx) and every key: CardKey {
    if before.cards.row(key) is some(was) and terms.is_due(was.card) {
      @has_emptied(before, key, filing, tx)
    }
  }
}

spec fn State.only_empties_due(self, before: State, terms: Terms, filing: Int, tx: Tx) -> Bool {
  every key: CardKey {
    @cards.row(key) == before.cards.row(key)
      or (before.cards.row(key) is some(was)
        and terms.is_due(was.card)
        and @has_emptied(before, key, filing, tx))
  }
    and every key: (Text, Int) {
      @history.row(key) == before.history.row(key)
        or (@history.row(key) is some(entry)
          and before.history.row(key) is none
          and before.cards.row((shelf_of(entry.card), key.0)) is some(was)
          and terms.is_due(was.card)
          and key.1 == was.last_entry + 1
          and @has_emptied(before, (shelf_of(entry.card), key.0), filing, tx))
    }
}

// The card holds 0, has kept its state and last activity, and has one new entry that says so.
spec fn State.has_emptied(self, before: State, key: CardKey, filing: Int, tx: Tx) -> Bool {
  before.cards.row(key) is some(was)
    and @cards.row(key) is some(row)
    and row.card == Card { ..was.card, balance: 0 }
    and row.last_entry == was.last_entry + 1
    and @history.row((key.1, row.last_entry)) is some(entry)
    and entry.kind == :filing
    and entry.filing == filing
    and entry.cents == -was.card.balance
    and entry.card == row.card
    and entry.at == tx.now
    and entry.by == tx.user_id
}

// That much has left the cards in all, and their histories have that much more as filed.
pub spec fn State.loses(self, before: State, cents: Int) -> Bool {
  @cards.sum_change(before.cards, row => row.card.balance) == -cents
    and @history.sum_change(before.history, entry => entry.moved_by_filing()) == -cents
}

// Each card is on its own shelf.
pub spec fn State.is_in_order(self) -> Bool {
  every key: CardKey {
    if @cards.row(key) is some(row) { key.0 == shelf_of(row.card) }
  }
}

// Each id has one card, which is as its latest entry left it.
pub spec fn State.matches_history(self) -> Bool {
  every key: CardKey {
    if @cards.row(key) is some(row) {
      @holds(key.1, row.card)
        and row.last_entry >= 1
        and @history.row((key.1, row.last_entry))?.card == row.card
    }
  }
}

pub proof fn new_state_is_valid() { claim State {}.is_in_order() and State {}.matches_history() }

proof fn dues_agree(
  some_rows: SpecMap<CardKey, CardRow>,
  rows: SpecMap<CardKey, CardRow>,
  terms: Terms,
) {
  require every key: CardKey {
    some_rows.get(key)
      == if rows.get(key) is some(row) and terms.is_dormant(row.card) {
        rows.get(key)
      } else {
        none
      }
  }

  claim balance_of(some_rows) == cents_due_in(rows, terms)
  claim not_empty(some_rows) == cards_due_in(rows, terms)
  decreases rows.size()

  if rows.size() > 0 {
    key = rows.keys()[0]
    dues_agree(some_rows.without(key), rows.without(key), terms)
  }
}
