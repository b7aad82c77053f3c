// How long a card has to lie unused before its balance is due to its owner's state.
import time { Date }
import ./cards { Card }
import ./groups { Shelves }
import ./us_states { UsState }

// A state's dormancy period, in calendar years.
pub type Years = Int where 1 <= it <= 15

// What one report to a state covers.
pub data Terms { state: UsState, years: Years, cutoff: Date }

pub spec fn Terms.is_due(self, card: Card) -> Bool { @is_dormant(card) and card.balance > 0 }

// Its owner lives in the state, and its last activity plus the period is on or before the cutoff.
pub spec fn Terms.is_dormant(self, card: Card) -> Bool {
  card.owner_state == @state
    and anniversary(card.last_activity, @years) <= digits(@cutoff.year, @cutoff.month, @cutoff.day)
}

// A date as a number such as 20260630, since an anniversary may be past the last year of a Date.
spec fn digits(year: Int, month: Int, day: Int) -> Int { year * 10_000 + month * 100 + day }

spec fn anniversary(date: Date, years: Int) -> Int {
  year = date.year + years
  is_leap = year % 4 == 0 and (year % 100 != 0 or year % 400 == 0)
  if date.month == 2 and date.day == 29 and not is_leap {
    digits(year, 3, 1)
  } else {
    digits(year, date.month, date.day)
  }
}

// The shelves of the state's cards that are old enough to be due, including any that are empty.
pub fn Terms.shelves(self) -> Shelves {
  claim result.state == @state
  claim every card: Card {
    (result.first <= groups.shelf_of(card) < result.end) == @is_dormant(card)
  }

  // It's none if that's before the year 0, and so before any card's last activity.
  latest_activity = @cutoff.plus_months(-12 * @years)
  groups.shelves_through(@state, latest_activity)
}

// How many cards are due, and the sum of their balances.
pub data Due { cards: Int, cents: Int }

// The record that every card that was due on these terms has had its balance handed over.
pub data Filing { terms: Terms, cards: Int, cents: Int, at: Moment, by: Text }
