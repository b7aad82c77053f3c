// How long a card has to lie unused before its balance is due to its owner's state.

// A state's dormancy period, in calendar years.
pub type Years = Int where 1 <= it <= 15
