// A group is the cards that one total adds up: those of one state that are in one bucket.
//
// Cards are stored in order of their shelf, a number that stands for a state and a date of last
// activity. So on any day a group is one run of neighboring rows, which is several times quicker to
// add up than rows that are found through an index.
import time { Date }
import ./buckets { Bucket }
import ./cards { Card }
import ./us_states { UsState }

pub data Group { state: UsState, bucket: Bucket }

pub spec fn Group.has(self, card: Card, today: Date) -> Bool {
  card.owner_state == @state and @bucket.includes(buckets.age_in_days(card.last_activity, today))
}

// A state's shelves reach this far on each side of its shelf for 1970-01-01, which is further than
// any date does. Shelves are in the stored keys, so changing this takes a new version of those.
const reach = 5_000_000

fn middle_shelf(state: UsState) -> Int { Int(state.fips) * 2 * reach }

pub fn shelf(state: UsState, last_activity: Date) -> Int {
  middle_shelf(state) + last_activity.day_number()
}

pub fn shelf_of(card: Card) -> Int { shelf(card.owner_state, card.last_activity) }

// A run of one state's shelves. It includes `first` and not `end`.
pub data Shelves { state: UsState, first: Int, end: Int }

pub fn Group.shelves(self, today: Date) -> Shelves {
  claim every card: Card {
    (result.first <= shelf_of(card) < result.end) == @has(card, today)
  }

  middle = middle_shelf(@state)
  tomorrow = middle + today.day_number() + 1
  Shelves {
    state: @state,
    first: if @bucket.to_days is some(days) { tomorrow - days } else { middle - reach },
    end: if @bucket.from_days > 0 { tomorrow - @bucket.from_days } else { middle + reach },
  }
}

// The shelves of the state's cards that were last active on or before `latest`, if there's one.
pub fn shelves_through(state: UsState, latest: Date?) -> Shelves {
  claim result.state == state
  claim every card: Card {
    (result.first <= shelf_of(card) < result.end)
      == (card.owner_state == state
        and latest is some(date)
        and card.last_activity.day_number() <= date.day_number())
  }

  first = middle_shelf(state) - reach
  Shelves { state, first, end: if latest is some(date) { shelf(state, date) + 1 } else { first } }
}
