// The cache of totals. It's in memory, and a restart empties it.
import json { Json }
import time { Date }
import server/cached
import server/http { Request }
import ./groups { Group }
import ./state { State }

// All that a total depends on. With the date in it, a total isn't reused once its cards have aged.
data CacheKey is Json { group: Group, today: Date, revision: Int }

pub data Total is Json { cents: Int, summed_at: Moment }

// Returns the group's total in `snapshot`, and only adds it up if it isn't cached.
pub fn get(request: Request, snapshot: Frozen<State>, group: Group, today: Date) -> Total {
  // The cache is asked for this group and date, at the revision that they have in `snapshot`.
  claim before cached.any_answer<CacheKey, Total>(_, _, key, _) {
    key.group == group and key.today == today and key.revision == snapshot.revision(group, today)
  }

  claim if succeeds {
    last cached.any_answer<CacheKey, Total> returned total and total == result
  }

  key = CacheKey { group, today, revision: snapshot.revision(group, today) }
  cached.any_answer("totals", 24h, key, () => {
    // What's kept under that key is the same group's sum, for the same date and snapshot.
    claim if succeeds {
      last Request.compute<Int> returned sum and result.cents == sum
    }

    cents = request.compute(() => {
      claim succeeds and result == snapshot.total(group, today)

      snapshot.total(group, today)
    })

    Total { cents, summed_at: Clock.now() }
  })
}

// The cache knows a key by its JSON, so two different keys mustn't be written alike.
pub proof fn keys_read_back(key: CacheKey) {
  claim json.try_decode<CacheKey>(json.encode(key)) == key
}
