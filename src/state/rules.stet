// The rules that every change to the stored data has to pass.
//
// The store gives up on a change that keeps other writers waiting for 10 s. So for a card that
// stays on its shelf, as each of a filing's does, the rules avoid the index of ids and the disk.
part of state

// The stored data on each side of one change.
type Diff { before: read State, after: read State, skips_proof: Bool }

pub State is saved_state.Stored {
  fn rules(before: State, after: State, edit tx: Tx) {
    // A new table won't compile until it's listed here.
    State { cards: _, history: _, revisions: _, periods: _, filings: _, lists: _ } = after

    diff = Diff { before, after, skips_proof: tx.skips_proof }
    tx.guard_rule("a card is never removed", diff.proved(diff.keeps_every_card()))
    tx.guard_rule("each change to a card is in its history", diff.proved(diff.records_changes()))
    tx.guard_rule("history is never rewritten", diff.proved(diff.keeps_history()))
    tx.guard_rule("a balance moves by just the amount in its history", diff.proved(diff.adds_up()))
    tx.guard_rule("each entry is applied to its card", diff.proved(diff.applies_entries()))
    tx.guard_rule("an entry says when it was made, and by whom", diff.proved(diff.is_signed(tx)))
    tx.guard_rule("an entry's place and amount fit its kind", diff.proved(diff.fits_kinds()))
    tx.guard_rule(
      "a card's age is reset by a redemption or a reload alone",
      diff.proved(diff.ages_fit()),
    )
    tx.guard_rule(
      "no card is added with a last activity before 1990",
      diff.proved(diff.opens_since_1990()),
    )
    tx.guard_rule(
      "a void undoes just the latest redemption, once",
      diff.proved(diff.voids_latest()),
    )
    tx.guard_rule("a card's state is changed by a move alone", diff.proved(diff.states_fit()))
    tx.guard_rule("a filing and its list never change", diff.proved(diff.keeps_filings()))
    tx.guard_rule("a filing's cents are the sum of its list", diff.proved(diff.sums_lists()))
    tx.guard_rule(
      "a filing's list is just what left its cards",
      diff.proved(diff.lists_what_left()),
    )

    // These are about every stored card, so they're proved and never run.
    if not tx.skips_proof {
      proved require if before.is_in_order() { after.is_in_order() }
      proved require after.clears_changed_totals(before)
      proved require after.tallies_changes(before)
      proved require if before.matches_history() { after.matches_history() }
    }
  }
}

// Returns `holds`, and has it proved that no route makes it false. It leaves `guard_rule` to the
// list above, since that's where `stet review` looks for each rule's name.
inline fn Diff.proved(self, holds: Bool) -> Bool {
  if not @skips_proof {
    proved require if @before.matches_history() { holds }
  }

  holds
}

// Whether `test(id, number, entry)` is true of each entry that the change has written.
inline fn Diff.all_new_entries(self, test: fn(Str, Int, Entry) -> Bool) -> Bool {
  @after.history.all_changes(@before.history, ((id, number), _, new_entry) => {
    new_entry is not some(entry) or test(id, number, entry)
  })
}

// The card as the entry before this one left it.
fn Diff.card_before(self, id: Str, number: Int, entry: Entry) -> Card? {
  if @before.cards.get((shelf_of(entry.card), id)) is some(row) and row.last_entry == number - 1 {
    return row.card
  }

  @after.history.get((id, number - 1))?.card
}

// ## Cards

fn Diff.keeps_every_card(self) -> Bool {
  @after.cards.all_changes(@before.cards, ((_, id), _, new_row) => {
    new_row is not none or @after.find_card(id) is not none
  })
}

fn Diff.records_changes(self) -> Bool {
  @after.cards.all_changes(@before.cards, ((_, id), old_row, new_row) => {
    row = new_row else return true
    row.last_entry > (old_row?.last_entry else @before.find_card(id)?.1.last_entry else 0)
      and @after.history.get((id, row.last_entry))?.card == row.card
  })
}

// ## Histories

fn Diff.keeps_history(self) -> Bool { @after.history.all_old_rows(@before.history, _ => false) }

fn Diff.adds_up(self) -> Bool {
  @all_new_entries((id, number, entry) => {
    previous = if number == 1 { some(0) } else { @card_before(id, number, entry)?.balance }
    previous == entry.card.balance - entry.cents
  })
}

fn Diff.applies_entries(self) -> Bool {
  @all_new_entries((id, number, entry) => {
    row = @after.cards.get((shelf_of(entry.card), id)) else @after.find_card(id)?.1
    number <= (row?.last_entry else 0)
  })
}

fn Diff.is_signed(self, tx: Tx) -> Bool {
  @all_new_entries((_, _, entry) => entry.at == tx.now and entry.by == tx.user_id)
}

// Otherwise a redemption of nothing could reset a card's age.
fn Diff.fits_kinds(self) -> Bool {
  @all_new_entries((_, number, entry) => match entry.kind {
    :opening => number == 1
    :redemption => number > 1 and entry.cents < 0
    :reload | :void => number > 1 and entry.cents > 0
    :move => number > 1 and entry.cents == 0
    :filing => number > 1 and entry.cents < 0 and entry.card.balance == 0
  })
}

fn Diff.ages_fit(self) -> Bool {
  @all_new_entries((id, number, entry) => match entry.kind {
    :opening => entry.card.last_activity <= time.date(entry.at)
    :redemption | :reload => entry.card.last_activity == time.date(entry.at)
    :move | :filing => @card_before(id, number, entry)?.last_activity == entry.card.last_activity
    :void => true  // `voids_latest` holds it to its redemption.
  })
}

fn Diff.opens_since_1990(self) -> Bool {
  @all_new_entries((_, _, entry) => entry.kind != :opening or entry.card.last_activity.year >= 1990)
}

fn Diff.voids_latest(self) -> Bool {
  @all_new_entries((id, number, entry) => {
    if entry.kind != :void { return true }
    redemption = @after.voidable(id, number - 1) else return false
    active_on = if redemption.is_reloaded_since {
      @card_before(id, number, entry)?.last_activity
    } else {
      some(redemption.active_before)
    }

    entry.cents == redemption.cents and active_on == entry.card.last_activity
  })
}

fn Diff.states_fit(self) -> Bool {
  @all_new_entries((id, number, entry) => {
    entry.kind is :opening | :move
      or @card_before(id, number, entry)?.owner_state == entry.card.owner_state
  })
}

// ## Filings

fn Diff.keeps_filings(self) -> Bool {
  @after.filings.all_old_rows(@before.filings, _ => false)
    and @after.lists.all_old_rows(@before.lists, _ => false)
}

fn Diff.sums_lists(self) -> Bool {
  @after.filings.all_changes(@before.filings, (id, _, new_filing) => {
    filing = new_filing else return true
    list = @after.lists.get(id) else return false
    filing.cards == list.size and filing.cents == list.sum(listed => listed.cents)
  })
}

fn Diff.lists_what_left(self) -> Bool {
  lists_emptied = @after.lists.all_changes(@before.lists, (id, _, new_list) => {
    list = new_list else return true
    filing = @after.filings.get(id) else return false
    list.all(listed => {
      key = key_of(listed, filing.terms.state)
      @before.cards.get(key)?.card.balance == listed.cents
        and @after.cards.get(key)?.card.balance == 0
    })
  })

  is_named = @all_new_entries((_, _, entry) => {
    entry.filing == if entry.kind == :filing { some(@before.filings.size() + 1) } else { none }
  })

  left_cards = @after.history.total_change(@before.history, entry => entry.moved_by_filing())
    == -@after.filings.total_change(@before.filings, filing => filing.cents)
  lists_emptied and is_named and left_cards
}
