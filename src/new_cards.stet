// The cards that a till asks to add, one at a time or in an import, and when they're refused.
import error
import json { Json }
import time { Date }
import server/saved_state { Tx }
import ./cards { Balance, Card, CardId }
import ./state { State, clearing_carries_over, tallying_carries_over }
import ./us_states { UsState }

// `last_activity` has no default, since that would pass a dormant card off as an active one.
pub data NewCard is Json { id: CardId, state: UsState, balance_cents: Balance, last_activity: Date }

fn NewCard.to_card(self, today: Date) -> Card {
  if @last_activity > today {
    fail error.bad_request("The last activity can't be in the future.", code: "future_activity")
  }

  // Other systems write dates such as 1970-01-01 for "unknown", and the card would be due at once.
  if @last_activity.year < 1990 {
    fail error.bad_request("The last activity can't be before 1990.", code: "activity_too_old")
  }

  Card { owner_state: @state, balance: @balance_cents, last_activity: @last_activity }
}

pub spec fn NewCard.can_add(self, state: State, today: Date) -> Bool {
  state.lacks(@id) and @last_activity.year >= 1990 and @last_activity <= today
}

// Says that `state` has this card, with just the values that were sent.
pub spec fn NewCard.is_stored_in(self, state: State) -> Bool {
  state.holds(@id, Card {
    owner_state: @state,
    balance: @balance_cents,
    last_activity: @last_activity,
  })
}

pub fn NewCard.add_to(self, edit state: State, tx: Tx) -> Card {
  spec today = time.date(tx.now)
  claim succeeds == @can_add(old state, today)
  claim if succeeds { @is_stored_in(state) and state.holds(@id, result) }
  claim if succeeds { state.keeps_cards_but([@id], old state) }
  claim if succeeds {
    state.clears_changed_totals(old state) and state.tallies_changes(old state)
  }

  claim if succeeds { state.only_opens_cards(old state, tx) }
  claim if succeeds and (old state).matches_history() { state.matches_history() }

  card = @to_card(time.date(tx.now))
  state.add_card(tx, @id, card)
  card
}

// A card that's being sold is active today, unless it says otherwise.
pub data SoldCard is Json {
  id: CardId,
  state: UsState,
  balance_cents: Balance,
  last_activity: Date?,
}

pub fn SoldCard.to_new_card(self, today: Date) -> NewCard {
  NewCard {
    id: @id,
    state: @state,
    balance_cents: @balance_cents,
    last_activity: @last_activity else today,
  }
}

// Every other write waits for an import, so a large one has to come in batches.
pub type Batch = List<NewCard> where it.size <= 1_000, "must have at most 1,000 cards"

pub data Import is Json { cards: Batch }

// The card at `index` could be added by itself, and no earlier one in the batch has its id.
pub spec fn Import.can_add(self, index: Int, state: State, today: Date) -> Bool {
  @cards[index].can_add(state, today) and every i in 0..index { @cards[i].id != @cards[index].id }
}

pub fn Import.add_to(self, edit state: State, tx: Tx) {
  spec today = time.date(tx.now)
  claim succeeds == every i in 0..@cards.size { @can_add(i, old state, today) }
  claim if succeeds {
    every new in @cards { new.is_stored_in(state) }
  }

  claim if succeeds { state.keeps_cards_but(@cards.map(new => new.id), old state) }
  claim if succeeds {
    state.clears_changed_totals(old state) and state.tallies_changes(old state)
  }

  claim if succeeds { state.only_opens_cards(old state, tx) }
  claim if succeeds and (old state).matches_history() { state.matches_history() }

  for index, new in @cards {
    invariant every i in 0..index { @can_add(i, old state, today) }
    invariant every i in 0..index { @cards[i].is_stored_in(state) }
    invariant state.keeps_cards_but(@cards[..index].map(added => added.id), old state)
    invariant state.clears_changed_totals(old state)
    invariant state.tallies_changes(old state)
    invariant state.only_opens_cards(old state, tx)
    invariant if (old state).matches_history() { state.matches_history() }

    spec previous = state
    _ = new.add_to(edit state, tx) catch refusal {
      fail error.with_field(refusal, "cards[{index}]")
    }

    proof clearing_carries_over(old state, previous, state)
    proof tallying_carries_over(old state, previous, state)
  }
}
