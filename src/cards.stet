// A gift card, and what can happen to it.
import time { Date }
import ./us_states { UsState }

const id_characters = ascii_set_where(c => c is 'a'..='z' | 'A'..='Z' | '0'..='9' | '-' | '_')

// The company's own reference for a card. It has to be usable in a path.
pub type CardId = Text
  where 1 <= it.size <= 64 and it.bytes.all(c => id_characters.has(c)),
    "must be 1 to 64 letters, digits, - or _"

pub const max_cents = 100_000_000  // a million dollars

pub type Balance = Int where 0 <= it <= max_cents
pub type Amount = Int where 1 <= it <= max_cents

pub data Card { owner_state: UsState, balance: Balance, last_activity: Date }

// In a move, the owner has gone to live in another state. A void has the amount that the till says
// its redemption took.
pub type Change = redemption(Amount) | reload(Amount) | move(UsState) | void(Amount)
pub type Refusal = insufficient_balance | balance_too_large | nothing_to_void | wrong_amount

// A card's latest redemption, which hasn't been voided. It took `cents`, and the card's last
// activity had been `active_before` until then.
pub data Voidable { cents: Int, active_before: Date, is_reloaded_since: Bool }

// Only a void needs `latest`.
pub fn Card.after(self, change: Change, today: Date, latest: Voidable?) -> Card {
  claim match change {
    :redemption(cents) => fails == (cents > @balance)
    :reload(cents) => fails == (@balance + cents > max_cents)
    :move(_) => succeeds
    :void(cents) => fails == (latest?.cents != cents or @balance + cents > max_cents)
  }

  claim if succeeds {
    match change {
      :redemption(cents) => result.balance == @balance - cents
      :reload(cents) | :void(cents) => result.balance == @balance + cents
      :move(_) => result.balance == @balance
    }
  }

  // Only using a card resets its age, so correcting an address can't hide a dormant balance.
  claim if succeeds {
    if change is :move(state) {
      result.last_activity == @last_activity and result.owner_state == state
    } else if change is :void(_) {
      latest is some(redemption)
        and result.last_activity
          == if redemption.is_reloaded_since { @last_activity } else { redemption.active_before }
        and result.owner_state == @owner_state
    } else {
      result.last_activity == today and result.owner_state == @owner_state
    }
  }

  match change {
    :redemption(cents) => {
      balance = Balance.of(@balance - cents) else fail Refusal.insufficient_balance
      Card { ..self, balance, last_activity: today }
    }
    :reload(cents) => {
      balance = Balance.of(@balance + cents) else fail Refusal.balance_too_large
      Card { ..self, balance, last_activity: today }
    }
    :move(owner_state) => Card { ..self, owner_state }
    :void(cents) => {
      redemption = latest else fail Refusal.nothing_to_void
      if cents != redemption.cents { fail Refusal.wrong_amount }
      balance = Balance.of(@balance + cents) else fail Refusal.balance_too_large

      // A later reload was a real use, and undoing that could hand its money to a state.
      if redemption.is_reloaded_since { return Card { ..self, balance } }
      Card { ..self, balance, last_activity: redemption.active_before }
    }
  }
}
