// Age buckets. A card's age is the number of whole days, in UTC, since its last activity.
import time { Date }

// A bucket includes `from_days` and not `to_days`. The last one has no end.
pub table Bucket    | from_days: Int | to_days: Int? {
  under_1_year      | 0              | 365
  from_1_to_2_years | 365            | 730
  from_2_to_3_years | 730            | 1095
  from_3_to_4_years | 1095           | 1460
  from_4_to_5_years | 1460           | 1825
  from_5_years      | 1825           | none
}

// If the clock has been set back, the last activity may seem to be in the future. Such a card is 0
// days old, so that it's still counted.
pub fn age_in_days(last_activity: Date, today: Date) -> Int {
  max(time.days_between(last_activity, today), 0)
}

pub fn Bucket.includes(self, age: Int) -> Bool {
  age >= @from_days and (@to_days is not some(end) or age < end)
}

pub fn bucket_of(last_activity: Date, today: Date) -> Bucket {
  // Every card is in exactly one bucket.
  claim every bucket: Bucket {
    bucket.includes(age_in_days(last_activity, today)) == (bucket == result)
  }

  // It moves to the next on its 365th day, its 730th and so on, and never before.
  claim Int(result) == min(max(today.day_number() - last_activity.day_number(), 0) / 365, 5)

  age = age_in_days(last_activity, today)
  Bucket.all.first_where(bucket => bucket.includes(age)) else panic("the buckets cover every age")
}
