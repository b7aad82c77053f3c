// A gift card, and what can happen to it.
import time { Date }
import ./us_states { UsState }

const id_characters = ascii_set_where(c => c is 'a'..='z' | 'A'..='Z' | '0'..='9' | '-' | '_')

// The company's own reference for a card. It has to be usable in a path.
pub type CardId = Text
  where 1 <= it.size <= 64 and it.bytes.all(c => id_characters.has(c)),
    "must be 1 to 64 letters, digits, - or _"

pub const max_cents = 100_000_000  // a million dollars

pub type Balance = Int where 0 <= it <= max_cents
pub type Amount = Int where 1 <= it <= max_cents

pub data Card { owner_state: UsState, balance: Balance, last_activity: Date }

// In a move, the owner has gone to live in another state.
pub type Change = redemption(Amount) | reload(Amount) | move(UsState)
pub type Refusal = insufficient_balance | balance_too_large

pub fn Card.after(self, change: Change, today: Date) -> Card {
  claim match change {
    :redemption(cents) => fails == (cents > @balance)
    :reload(cents) => fails == (@balance + cents > max_cents)
    :move(_) => succeeds
  }

  claim if succeeds {
    match change {
      :redemption(cents) => result.balance == @balance - cents
      :reload(cents) => result.balance == @balance + cents
      :move(_) => result.balance == @balance
    }
  }

  // Only using a card resets its age, so correcting an address can't hide a dormant balance.
  claim if succeeds {
    if change is :move(state) {
      result.last_activity == @last_activity and result.owner_state == state
    } else {
      result.last_activity == today and result.owner_state == @owner_state
    }
  }

  match change {
    :redemption(cents) => {
      balance = Balance.of(@balance - cents) else fail Refusal.insufficient_balance
      Card { ..self, balance, last_activity: today }
    }
    :reload(cents) => {
      balance = Balance.of(@balance + cents) else fail Refusal.balance_too_large
      Card { ..self, balance, last_activity: today }
    }
    :move(owner_state) => Card { ..self, owner_state }
  }
}
