// The rules that every change to the stored data has to pass.
//
// The store gives up on a change that keeps other writers waiting for 10 s. So for a card that
// stays on its shelf, as each of a filing's does, the rules avoid the index of ids and the disk.
part of state

// The card as the entry before this one left it.
fn card_before(before: State, after: State, id: Str, number: Int, entry: Entry) -> Card? {
  if before.cards.get((shelf_of(entry.card), id)) is some(row) and row.last_entry == number - 1 {
    return row.card
  }

  after.history.get((id, number - 1))?.card
}

pub State is saved_state.Stored {
  fn rules(before: State, after: State, edit tx: Tx) {
    // A new table won't compile until it's listed here.
    State { cards, history, revisions: _, periods: _, filings, lists } = after

    none_removed = cards.all_changes(before.cards, ((_, id), _, new_row) => {
      new_row is not none or after.find_card(id) is not none
    })

    tx.guard_rule("a card is never removed", none_removed)

    is_recorded = cards.all_changes(before.cards, ((_, id), old_row, new_row) => {
      row = new_row else return true
      row.last_entry > (old_row?.last_entry else before.find_card(id)?.1.last_entry else 0)
        and history.get((id, row.last_entry))?.card == row.card
    })

    tx.guard_rule("each change to a card is in its history", is_recorded)
    never_rewritten = history.all_old_rows(before.history, _ => false)
    tx.guard_rule("history is never rewritten", never_rewritten)

    adds_up = history.all_changes(before.history, ((id, number), _, new_entry) => {
      entry = new_entry else return true
      previous = if number == 1 {
        some(0)
      } else {
        card_before(before, after, id, number, entry)?.balance
      }

      previous == entry.card.balance - entry.cents
    })

    tx.guard_rule("a balance moves by just the amount in its history", adds_up)

    is_applied = history.all_changes(before.history, ((id, number), _, new_entry) => {
      entry = new_entry else return true
      row = cards.get((shelf_of(entry.card), id)) else after.find_card(id)?.1
      number <= (row?.last_entry else 0)
    })

    tx.guard_rule("each entry is applied to its card", is_applied)

    is_signed = history.all_changes(before.history, (_, _, new_entry) => {
      new_entry is not some(entry) or (entry.at == tx.now and entry.by == tx.user_id)
    })

    tx.guard_rule("an entry says when it was made, and by whom", is_signed)

    // Otherwise a redemption of nothing could reset a card's age.
    fits_kind = history.all_changes(before.history, ((_, number), _, new_entry) => {
      entry = new_entry else return true
      match entry.kind {
        :opening => number == 1
        :redemption => number > 1 and entry.cents < 0
        :reload | :void => number > 1 and entry.cents > 0
        :move => number > 1 and entry.cents == 0
        :filing => number > 1 and entry.cents < 0 and entry.card.balance == 0
      }
    })

    tx.guard_rule("an entry's place and amount fit its kind", fits_kind)

    ages_by_use = history.all_changes(before.history, ((id, number), _, new_entry) => {
      entry = new_entry else return true
      match entry.kind {
        :opening => entry.card.last_activity <= time.date(entry.at)
        :redemption | :reload => entry.card.last_activity == time.date(entry.at)
        :move | :filing =>
          card_before(before, after, id, number, entry)?.last_activity == entry.card.last_activity
        :void => true  // It's held to its redemption below.
      }
    })

    tx.guard_rule("a card's age is reset by a redemption or a reload alone", ages_by_use)

    opens_since_1990 = history.all_changes(before.history, (_, _, new_entry) => {
      entry = new_entry else return true
      entry.kind != :opening or entry.card.last_activity.year >= 1990
    })

    tx.guard_rule("no card is added with a last activity before 1990", opens_since_1990)

    undoes_redemption = history.all_changes(before.history, ((id, number), _, new_entry) => {
      entry = new_entry else return true
      if entry.kind != :void { return true }
      redemption = after.voidable(id, number - 1) else return false
      active_on = if redemption.is_reloaded_since {
        card_before(before, after, id, number, entry)?.last_activity
      } else {
        some(redemption.active_before)
      }

      entry.cents == redemption.cents and active_on == entry.card.last_activity
    })

    tx.guard_rule("a void undoes just the latest redemption, once", undoes_redemption)

    stays_in_state = history.all_changes(before.history, ((id, number), _, new_entry) => {
      entry = new_entry else return true
      entry.kind is :opening | :move
        or card_before(before, after, id, number, entry)?.owner_state == entry.card.owner_state
    })

    tx.guard_rule("a card's state is changed by a move alone", stays_in_state)

    is_fixed = filings.all_old_rows(before.filings, _ => false)
      and lists.all_old_rows(before.lists, _ => false)
    tx.guard_rule("a filing and its list never change", is_fixed)

    sums_list = filings.all_changes(before.filings, (id, _, new_filing) => {
      filing = new_filing else return true
      list = lists.get(id) else return false
      filing.cards == list.size and filing.cents == list.sum(listed => listed.cents)
    })

    tx.guard_rule("a filing's cents are the sum of its list", sums_list)

    lists_emptied = lists.all_changes(before.lists, (id, _, new_list) => {
      list = new_list else return true
      filing = filings.get(id) else return false
      list.all(listed => {
        key = key_of(listed, filing.terms.state)
        before.cards.get(key)?.card.balance == listed.cents and cards.get(key)?.card.balance == 0
      })
    })

    is_named = history.all_changes(before.history, (_, _, new_entry) => {
      entry = new_entry else return true
      entry.filing == if entry.kind == :filing { some(before.filings.size() + 1) } else { none }
    })

    left_cards = history.total_change(before.history, entry => entry.moved_by_filing())
      == -filings.total_change(before.filings, filing => filing.cents)
    tx.guard_rule(
      "a filing's list is just what left its cards",
      lists_emptied and is_named and left_cards,
    )

    if not tx.skips_proof {
      proved require if before.is_in_order() { after.is_in_order() }
      proved require after.clears_changed_totals(before)
      proved require after.tallies_changes(before)
      proved require if before.matches_history() { after.matches_history() }

      // So no route runs into one of the guards above.
      proved require if before.matches_history() { none_removed }
      proved require if before.matches_history() { is_recorded }
      proved require if before.matches_history() { never_rewritten }
      proved require if before.matches_history() { adds_up }
      proved require if before.matches_history() { is_applied }
      proved require if before.matches_history() { is_signed }
      proved require if before.matches_history() { fits_kind }
      proved require if before.matches_history() { ages_by_use }
      proved require if before.matches_history() { opens_since_1990 }
      proved require if before.matches_history() { undoes_redemption }
      proved require if before.matches_history() { stays_in_state }
      proved require if before.matches_history() { is_fixed }
      proved require if before.matches_history() { sums_list }
      proved require if before.matches_history() { lists_emptied }
      proved require if before.matches_history() { is_named }
      proved require if before.matches_history() { left_cards }
    }
  }
}
