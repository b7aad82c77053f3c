// How long a card has to lie unused before its balance is due to its owner's state.
import time { Date }
import ./cards { Card }
import ./groups { Shelves }
import ./us_states { UsState }

// A state's dormancy period, in calendar years.
pub type Years = Int where 1 <= it <= 15

// What one report to a state covers.
pub data Terms { state: UsState, years: Years, cutoff: Date }

// The shelves of the state's cards that are old enough to be due, including any that are empty.
pub fn Terms.shelves(self) -> Shelves {
  // It's none if that's before the year 0, and so before any card's last activity.
  latest_activity = @cutoff.plus_months(-12 * @years)
  groups.shelves_through(@state, latest_activity)
}

// How many cards are due, and the sum of their balances.
pub data Due { cards: Int, cents: Int }

// The record that every card that was due on these terms has had its balance handed over.
pub data Filing { terms: Terms, cards: Int, cents: Int, at: Moment, by: Text }
