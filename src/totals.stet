// The cache of totals. It's in memory, and a restart empties it.
import json { Json }
import time { Date }
import server/cached
import server/http { Request }
import ./groups { Group }
import ./state { State }

// All that a total depends on. With the date in it, a total isn't reused once its cards have aged.
data CacheKey is Json { group: Group, today: Date, revision: Int }

pub data Total is Json { cents: Int, summed_at: Moment }

// Returns the group's total in `snapshot`, and only adds it up if it isn't cached.
pub fn get(request: Request, snapshot: Frozen<State>, group: Group, today: Date) -> Total {
  // The cache is asked for this group and date, at the revision that they have in `snapshot`.
  claim before cached.any_answer<CacheKey, Total>(_, _, key, _) {
    key.group == group and key.today == today and key.revision == snapshot.revision(group, today)
  }

  claim if succeeds {
    last cached.any_answer<CacheKey, Total> returned total and total == result
  }

  key = CacheKey { group, today, revision: snapshot.revision(group, today) }
  cached.any_answer("totals", 24h, key, () => {
    // What's kept under that key is the same group's sum, for the same date and snapshot.
    claim if succeeds {
      last Request.compute<Int> returned sum and result.cents == sum
    }

    cents = request.compute(() => {
      claim succeeds and result == snapshot.total(group, today)

      snapshot.total(group, today)
    })

    Total { cents, summed_at: Clock.now() }
  })
}

// Takes the group's total in `earlier`, and returns its total in `latest`, without reading a card.
// It's none if the total has to be added up again.
pub fn Total.updated(
  self,
  earlier: State,
  latest: State,
  group: Group,
  today: Date,
  now: Moment,
) -> Total? {
  claim if latest.tallies_changes(earlier) and @cents == earlier.liability(group, today) {
    if result is some(total) { total.cents == latest.liability(group, today) }
  }

  moved = try latest.movement_since(earlier, group, today)
  is_cleared = latest.revision(group, today) != earlier.revision(group, today)
  Total { cents: @cents + moved, summed_at: if is_cleared { now } else { @summed_at } }
}

// The cache knows a key by its JSON, so two different keys mustn't be written alike.
pub proof fn keys_read_back(key: CacheKey) {
  claim json.try_decode<CacheKey>(json.encode(key)) == key
}
