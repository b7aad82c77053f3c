fn date(text: Str) -> Date { Date.read(text) else panic("that's a date") }

fn is_old_enough(last_activity: Date, years: Years, cutoff: Date) -> Bool {
  shelves = Terms { state: :ohio, years, cutoff }.shelves()
  shelf = groups.shelf_of(Card { owner_state: :ohio, balance: 1, last_activity })
  shelves.first <= shelf < shelves.end
}

// The rule as NOTES.md words it, which counts forward from the last activity. The code counts back
// from the cutoff.
fn falls_due_on(last_activity: Date, years: Years) -> Date {
  year = last_activity.year + years
  Date.of(year, last_activity.month, last_activity.day) else Date { year, month: 3, day: 1 }
}

// 2000 is a leap year, and 2100 isn't.
test "a card falls due on its anniversary, or on March 1 if the year lacks that" {
  year = each(1996, 1999, 2020, 2096)
  years = each(1..=15)
  for last_activity in date("{year}-01-01").through(date("{year}-12-31")) {
    due_on = falls_due_on(last_activity, years)
    for days in -2..=2 {
      cutoff = due_on.plus_days(days) else panic("that's in range")
      expect is_old_enough(last_activity, years, cutoff) == (days >= 0)
    }
  }
}

test "the most distant dates can be cutoffs" {
  expect not is_old_enough(date("0000-01-01"), 15, date("0014-12-31"))
  expect is_old_enough(date("0000-01-01"), 15, date("0015-01-01"))
  expect is_old_enough(date("0000-01-01"), 1, date("9999-12-31"))
  expect not is_old_enough(date("9999-01-01"), 1, date("9999-12-31"))
}
