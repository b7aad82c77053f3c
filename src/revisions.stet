// A total is cached under its revision, so raising the revision clears it. That's saved in the same
// change as the card, so there's no moment at which the card has changed and its old total can
// still be found, even if that total was being added up at the time.
//
// The same change adds to the total's tally. That brings a sum up to date without reading any
// cards, however many of them have changed since it was added up.
import time { Date }
import server/store
import ./buckets { Bucket, bucket_of }

// The revisions and tallies of one state's totals.
//
// Which bucket a card is in depends on the date. So `by_bucket` and the tallies only hold for
// `day`, the date of the state's latest change. On any other date, each of its totals has the
// revision `latest`, and a tally that starts there.
pub type Revisions {
  latest: Int = 0,
  day: Date = Date { year: 1970, month: 1, day: 1 },
  by_bucket: [Int; 6] = [0; 6],
  tallies_start: Int? = none,  // If it's none, they start at `latest`.
  tallies: [Int; 6] = [0; 6],
} where (tallies_start else latest) <= latest, every revision in by_bucket { revision <= latest }

pub Revisions is store.Row

pub fn Revisions.new() -> Revisions { Revisions {} }

pub fn Revisions.of(self, bucket: Bucket, today: Date) -> Int {
  if today == @day { @by_bucket[Int(bucket)] } else { @latest }
}

// A running count of the cents that have joined a total, less those that have left it. Two tallies
// can only be compared if they have the same `start`, which is one of the state's revisions.
pub data Tally { start: Int, cents: Int }

pub fn Revisions.tally(self, bucket: Bucket, today: Date) -> Tally {
  if today == @day {
    Tally { start: @tallies_start else @latest, cents: @tallies[Int(bucket)] }
  } else {
    Tally { start: @latest, cents: 0 }
  }
}

// Returns the revisions after a card with this last activity has joined the state `today`, or left
// it. `cents` is its balance, which is negative if it left.
pub fn Revisions.raised(self, last_activity: Date, cents: Int, today: Date) -> Revisions {
  // The card's total is cleared for every date, since a reader's may differ from the writer's.
  claim every date: Date {
    result.of(bucket_of(last_activity, date), date) > @of(bucket_of(last_activity, date), date)
  }

  // A total that has been cleared never comes back.
  claim every bucket: Bucket, date: Date { result.of(bucket, date) >= @of(bucket, date) }

  // After the day's first change, the other totals stay cached.
  claim every bucket: Bucket {
    if today == @day and bucket != bucket_of(last_activity, today) {
      result.of(bucket, today) == @of(bucket, today)
    }
  }

  // Today's tallies carry on, and count the card in its own bucket alone.
  claim every bucket: Bucket {
    result.tally(bucket, today).start == @tally(bucket, today).start
      and result.tally(bucket, today).cents
        == @tally(bucket, today).cents
          + if bucket == bucket_of(last_activity, today) { cents } else { 0 }
  }

  // Those for any other date start again.
  claim every bucket: Bucket, date: Date {
    if date != today {
      result.tally(bucket, date).start > @tally(bucket, date).start
    }
  }

  latest = @latest + 1
  var next = if today == @day {
    Revisions { ..self, latest, tallies_start: @tallies_start else @latest }
  } else {
    Revisions { latest, day: today, by_bucket: [latest; 6], tallies_start: @latest }
  }

  index = Int(bucket_of(last_activity, today))
  next.by_bucket[index] = latest
  next.tallies[index] += cents
  next
}
