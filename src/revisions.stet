// A total is cached under its revision, so raising the revision clears it. That's saved in the same
// change as the card, so there's no moment at which the card has changed and its old total can
// still be found, even if that total was being added up at the time.
import time { Date }
import server/store
import ./buckets { Bucket, bucket_of }

// The revisions of one state's totals.
//
// Which bucket a card is in depends on the date. So `by_bucket` only holds for `day`, the date of
// the state's latest change. On any other date, each of its totals has the revision `latest`.
pub type Revisions {
  latest: Int = 0,
  day: Date = Date { year: 1970, month: 1, day: 1 },
  by_bucket: [Int; 6] = [0; 6],
} where every revision in by_bucket { revision <= latest }

pub Revisions is store.Row

pub fn Revisions.new() -> Revisions { Revisions {} }

pub fn Revisions.of(self, bucket: Bucket, today: Date) -> Int {
  if today == @day { @by_bucket[Int(bucket)] } else { @latest }
}

// Returns the revisions after a change, made `today`, to a card with this last activity.
pub fn Revisions.raised(self, last_activity: Date, today: Date) -> Revisions {
  // The card's total is cleared for every date, since a reader's may differ from the writer's.
  claim every date: Date {
    result.of(bucket_of(last_activity, date), date) > @of(bucket_of(last_activity, date), date)
  }

  // A total that has been cleared never comes back.
  claim every bucket: Bucket, date: Date { result.of(bucket, date) >= @of(bucket, date) }

  // After the day's first change, the other totals stay cached.
  claim every bucket: Bucket {
    if today == @day and bucket != bucket_of(last_activity, today) {
      result.of(bucket, today) == @of(bucket, today)
    }
  }

  latest = @latest + 1
  var by_bucket = if today == @day { @by_bucket } else { [latest; 6] }
  by_bucket[Int(bucket_of(last_activity, today))] = latest
  Revisions { latest, day: today, by_bucket }
}
