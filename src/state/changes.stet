// A till's changes to a card: a redemption, a reload, a move or a void.
part of state

// Returns the card as it is afterward.
pub fn State.change_card(edit self, tx: Tx, id: Str, change: Change) -> Card {
  claim if (old self).lacks(id) { fails }
  claim every card: Card {
    if (old self).holds(id, card) and change is not :void(_) {
      if card.after(change, time.date(tx.now), none) returns changed {
        succeeds and result == changed and @holds(id, changed)
      } else {
        fails
      }
    }
  }

  // A void goes by the card's history, and is refused for just these reasons.
  claim every key: CardKey {
    if change is :void(cents) and key.1 == id and (old self).cards.row(key) is some(was) {
      succeeds
        == (was.card.balance + cents <= max_cents and any number: Int {
          (old self).can_void(id, number, was.last_entry)
            and (old self).history.row((id, number))?.cents == -cents
        })
    }
  }

  claim every key: CardKey, number: Int {
    if succeeds
        and change is :void(_)
        and key.1 == id
        and (old self).cards.row(key) is some(was)
        and (old self).can_void(id, number, was.last_entry) {
      @holds(id, result) and (old self).undoes(result, was, id, number)
    }
  }

  // No redemption is voided twice, since a void leaves the card with nothing to void.
  claim every key: CardKey, number: Int {
    if succeeds and change is :void(_) and key.1 == id and @cards.row(key) is some(row) {
      not @can_void(id, number, row.last_entry)
    }
  }

  // The rules look back through the same entries, and find what this did.
  claim every key: CardKey, number: Int {
    if succeeds and key.1 == id and (old self).cards.row(key) is some(was) {
      @can_void(id, number, was.last_entry) == (old self).can_void(id, number, was.last_entry)
        and @is_reloaded_since(id, number, was.last_entry)
          == (old self).is_reloaded_since(id, number, was.last_entry)
    }
  }

  claim if succeeds { @keeps_cards_but([id], old self) } else { identical(self, old self) }

  today = time.date(tx.now)
  (key, was) = error.found(@find_card(id))
  latest = if change is :void(_) { @voidable(id, was.last_entry) } else { none }
  card = was.card.after(change, today, latest) catch refusal {
    fail error.conflict(code: "{refusal}")
  }

  last_entry = was.last_entry + 1
  @unshelve(key, today)
  @shelve(id, CardRow { card, last_entry }, today)
  @history.insert((id, last_entry), activity.of_change(change, card, tx.user_id, tx.now))
  card
}

// What a void that followed the card's entry `last_entry` would undo.
fn State.voidable(self, id: Str, last_entry: Int) -> Voidable? {
  claim (result is not none) == any number: Int { @can_void(id, number, last_entry) }
  claim every number: Int {
    if @can_void(id, number, last_entry) {
      result is some(redemption) and @describes(redemption, id, number, last_entry)
    }
  }

  var is_reloaded_since = false
  walk = @history.all().under(id).through((id, last_entry)).reversed()
  spec var unread = last_entry
  for row in take walk {
    invariant unread <= last_entry
    invariant every key: (Text, Int) {
      _rest.rows_left().get(key)
        == if key.0 == id and key.1 <= unread { @history.row(key) } else { none }
    }

    invariant @has_no_redemption_or_void_since(id, unread, last_entry)
    invariant is_reloaded_since == @is_reloaded_since(id, unread, last_entry)

    spec unread = row.key().1 - 1
    match row.read(entry => entry.kind) {
      :redemption => {
        previous = @history.get((id, row.key().1 - 1)) else panic("a card's opening comes first")
        return Voidable {
          cents: -row.value().cents,
          active_before: previous.card.last_activity,
          is_reloaded_since,
        }
      }
      :void => return none
      :reload => is_reloaded_since = true
      :opening | :move | :filing => {}
    }
  }

  none
}

// ## What the claims about a void mean

// Entry `number` is the card's latest redemption as of `last_entry`, and hasn't been voided.
spec fn State.can_void(self, id: Str, number: Int, last_entry: Int) -> Bool {
  number <= last_entry
    and @history.row((id, number))?.kind == :redemption
    and @has_no_redemption_or_void_since(id, number, last_entry)
}

// Up to `last_entry`, the card has only been reloaded, moved or filed since entry `number`.
spec fn State.has_no_redemption_or_void_since(self, id: Str, number: Int, last_entry: Int) -> Bool {
  every later: Int {
    if number < later <= last_entry and @history.row((id, later)) is some(entry) {
      entry.kind is not :redemption | :void
    }
  }
}

spec fn State.is_reloaded_since(self, id: Str, number: Int, last_entry: Int) -> Bool {
  any later: Int {
    number < later <= last_entry and @history.row((id, later))?.kind == :reload
  }
}

spec fn State.describes(self, redemption: Voidable, id: Str, number: Int, last_entry: Int) -> Bool {
  @history.row((id, number))?.cents == -redemption.cents
    and @history.row((id, number - 1))?.card.last_activity == redemption.active_before
    and redemption.is_reloaded_since == @is_reloaded_since(id, number, last_entry)
}

// `card` is `was` with the redemption in entry `number` undone.
spec fn State.undoes(self, card: Card, was: CardRow, id: Str, number: Int) -> Bool {
  @history.row((id, number))?.cents == was.card.balance - card.balance
    and card.owner_state == was.card.owner_state
    and if @is_reloaded_since(id, number, was.last_entry) {
      card.last_activity == was.card.last_activity
    } else {
      @history.row((id, number - 1))?.card.last_activity == card.last_activity
    }
}
