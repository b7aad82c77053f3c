// Handing the cards that are due over to a state, and the records of that.
part of state

// Each filing with its id, oldest first.
pub fn State.all_filings(self) -> List<(Int, Filing)> { @filings.all().to_list() }

pub fn State.filed_cards(self, filing: Int) -> List<ListedCard> { error.found(@lists.get(filing)) }

// Hands over the balance of every card that's due, if their sum is the one that staff `approved`.
// Returns the filing with its id.
pub fn State.file(edit self, tx: Tx, state: UsState, cutoff: Date, approved: Int) -> (Int, Filing) {
  // It's refused for just these reasons, and then nothing changes.
  claim if (old self).is_in_order() {
    succeeds
      == (cutoff <= time.date(tx.now)
        and (old self).period(state) is some(years)
        and (old self).cards_owed(Terms { state, years, cutoff }) > 0
        and (old self).cents_owed(Terms { state, years, cutoff }) == approved)
  }

  claim if fails { identical(self, old self) }
  claim if succeeds { @records(old self, result.0, result.1) }
  claim if succeeds {
    result.1.terms.state == state
      and result.1.terms.cutoff == cutoff
      and result.1.terms.years == (old self).period(state)
      and result.1.cents == approved
      and result.1.at == tx.now
      and result.1.by == tx.user_id
  }

  claim if succeeds and (old self).matches_history() {
    @empties_due(old self, result.1.terms, result.0, tx)
  }

  // The cards lose just what the state is given, and their histories say so.
  claim if succeeds and (old self).matches_history() { @loses(old self, approved) }
  claim if (old self).is_in_order() { @is_in_order() }
  claim if succeeds {
    @clears_changed_totals(old self) and @tallies_changes(old self)
  }

  if cutoff > time.date(tx.now) {
    refusal = error.bad_request("can't be in the future", code: "future_cutoff")
    fail error.with_field(refusal, "cutoff")
  }

  terms = @terms(state, cutoff)
  due = @due_cards(terms)
  if due.is_empty() { fail error.conflict("No card is due.", code: "nothing_due") }
  cents = due.sum(listed => listed.cents)
  if cents != approved {
    fail error.conflict("That isn't what's due now.", code: "due_changed")
  }

  id = @filings.size() + 1
  @hand_over_all(tx, due, terms, id)
  filing = Filing { terms, cards: due.size, cents, at: tx.now, by: tx.user_id }
  @filings.insert(id, filing)
  @lists.insert(id, due)
  (id, filing)
}

fn State.hand_over_all(edit self, tx: Tx, due: [ListedCard], terms: Terms, filing: Int) {
  spec is_valid = (old self).matches_history() and (old self).lists_due(due, terms)
  claim @clears_changed_totals(old self) and @tallies_changes(old self)
  claim if (old self).is_in_order() { @is_in_order() }
  claim if is_valid { @empties_due(old self, terms, filing, tx) }
  claim if is_valid { @loses(old self, due.sum(listed => listed.cents)) }

  for index, listed in due {
    invariant if is_valid {
      every i in index..due.size {
        @cards.row(key_of(due[i], terms.state)) == (old self).cards.row(key_of(due[i], terms.state))
      }
    }

    invariant if is_valid {
      every i in 0..index {
        @has_emptied(old self, key_of(due[i], terms.state), filing, tx)
      }
    }

    invariant if is_valid { @only_empties_due(old self, terms, filing, tx) }
    invariant if is_valid { @loses(old self, due[..index].sum(done => done.cents)) }

    @hand_over(tx, key_of(listed, terms.state), filing)
  }
}

// The card stays on its shelf. Taking it off and putting it back would edit the index of ids, which
// makes a large filing much slower.
fn State.hand_over(edit self, tx: Tx, key: CardKey, filing: Int) {
  claim @clears_changed_totals(old self) and @tallies_changes(old self)

  spec rows = @cards.contents()
  was = @cards.get(key) else panic("the card has just been listed")
  entry = activity.of_filing(filing, was.card, tx.user_id, tx.now)
  last_entry = was.last_entry + 1
  @cards.put(key, CardRow { card: entry.card, last_entry })
  @clear_totals_of(was.card, entry.cents, time.date(tx.now))
  @history.insert((key.1, last_entry), entry)
  prove every group: Group, date: Date {
    share_of(@cards.contents(), group, date)
      == share_of(rows, group, date) - if group.has(was.card, date) { was.card.balance } else { 0 }
  } by {
    shares_agree(@cards.contents().without(key), rows.without(key), group, date)
  }
}

// ## What the claims mean

// The filing is new, has the next id, and is the only one that differs. Its list is what was due.
pub spec fn State.records(self, before: State, id: Int, filing: Filing) -> Bool {
  id == before.filings.size() + 1
    and before.filings.row(id) is none
    and before.lists.row(id) is none
    and @filings.differs_only_at(before.filings, id)
    and @lists.differs_only_at(before.lists, id)
    and @filings.row(id) == filing
    and @lists.row(id) is some(list)
    and filing.cards == list.size
    and filing.cents == list.sum(listed => listed.cents)
    and if before.is_in_order() { before.lists_due(list, filing.terms) }
}

// The filing has emptied every card that was due, and has changed no other card or history.
pub spec fn State.empties_due(self, before: State, terms: Terms, filing: Int, tx: Tx) -> Bool {
  @only_empties_due(before, terms, filing, tx) and every key: CardKey {
    if before.cards.row(key) is some(was) and terms.is_due(was.card) {
      @has_emptied(before, key, filing, tx)
    }
  }
}

spec fn State.only_empties_due(self, before: State, terms: Terms, filing: Int, tx: Tx) -> Bool {
  every key: CardKey {
    @cards.row(key) == before.cards.row(key)
      or (before.cards.row(key) is some(was)
        and terms.is_due(was.card)
        and @has_emptied(before, key, filing, tx))
  }
    and every key: (Text, Int) {
      @history.row(key) == before.history.row(key)
        or (@history.row(key) is some(entry)
          and before.history.row(key) is none
          and before.cards.row((shelf_of(entry.card), key.0)) is some(was)
          and terms.is_due(was.card)
          and key.1 == was.last_entry + 1
          and @has_emptied(before, (shelf_of(entry.card), key.0), filing, tx))
    }
}

// The card holds 0, has kept its state and last activity, and has one new entry that says so.
spec fn State.has_emptied(self, before: State, key: CardKey, filing: Int, tx: Tx) -> Bool {
  before.cards.row(key) is some(was)
    and @cards.row(key) is some(row)
    and row.card == Card { ..was.card, balance: 0 }
    and row.last_entry == was.last_entry + 1
    and @history.row((key.1, row.last_entry)) is some(entry)
    and entry.kind == :filing
    and entry.filing == filing
    and entry.cents == -was.card.balance
    and entry.card == row.card
    and entry.at == tx.now
    and entry.by == tx.user_id
}

// That much has left the cards in all, and their histories have that much more as filed.
pub spec fn State.loses(self, before: State, cents: Int) -> Bool {
  @cards.sum_change(before.cards, row => row.card.balance) == -cents
    and @history.sum_change(before.history, entry => entry.moved_by_filing()) == -cents
}
