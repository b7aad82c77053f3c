// A gift card, and what can happen to it.
import time { Date }
import ./us_states { UsState }

const id_characters = ascii_set_where(c => c is 'a'..='z' | 'A'..='Z' | '0'..='9' | '-' | '_')

// The company's own reference for a card. It has to be usable in a path.
pub type CardId = Text
  where 1 <= it.size <= 64 and it.bytes.all(c => id_characters.has(c)),
    "must be 1 to 64 letters, digits, - or _"

pub const max_cents = 100_000_000  // a million dollars

pub type Balance = Int where 0 <= it <= max_cents

pub data Card { owner_state: UsState, balance: Balance, last_activity: Date }
