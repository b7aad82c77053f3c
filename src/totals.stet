// The cache of totals. It's in memory, and a restart empties it.
import json { Json }
import time { Date }
import server/cached
import server/http { Request }
import ./groups { Group }
import ./state { State }

// All that a total depends on. With the date in it, a total isn't reused once its cards have aged.
data CacheKey is Json { group: Group, today: Date, revision: Int }

pub data Total is Json { cents: Int, summed_at: Moment }

// Returns the group's total in `snapshot`, and only adds it up if it isn't cached.
pub fn get(request: Request, snapshot: Frozen<State>, group: Group, today: Date) -> Total {
  key = CacheKey { group, today, revision: snapshot.revision(group, today) }
  cached.any_answer("totals", 24h, key, () => {
    Total { cents: request.compute(() => snapshot.total(group, today)), summed_at: Clock.now() }
  })
}
