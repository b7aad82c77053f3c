// The routes that serve totals to finance staff.
import csv
import json { Json }
import time { Date }
import server/http { Request, Response }
import server/saved_state
import server/sheets
import server/verbs { Verbs }
import ./access { Finance }
import ./buckets { Bucket }
import ./groups { Group }
import ./state { State, database }
import ./totals
import ./us_states { UsState }

pub fn add_routes(edit router: http.Router<Text>) {
  // Adding up millions of cards takes longer than a request is usually allowed.
  router.with(http.Options { cpu: 30s }, group => {
    group.read("GET /totals", show)
    group.read("GET /totals.csv", download)
  })
}

// The states and buckets to show. An empty list stands for all of them.
data View is http.Query { state: List<UsState> = [], bucket: List<Bucket> = [] }

spec fn View.asks_for(self, group: Group) -> Bool {
  (@state.is_empty() or @state.has(group.state))
    and (@bucket.is_empty() or @bucket.has(group.bucket))
}

fn View.groups(self) -> List<Group> {
  // Each group comes once, however often it's asked for.
  claim every group: Group {
    result.count(listed => listed == group) == if @asks_for(group) { 1 } else { 0 }
  }

  states = UsState.all.filter(state => @state.is_empty() or @state.has(state))
  buckets = Bucket.all.filter(bucket => @bucket.is_empty() or @bucket.has(bucket))
  groups = states.flat_map(state => buckets.map(bucket => Group { state, bucket }))
  prove every group: Group {
    groups.count(listed => listed == group) == if @asks_for(group) { 1 } else { 0 }
  } by {
    listed_once(group)
    pairs_counted(states, buckets, group)
  }

  groups
}

proof fn listed_once(group: Group) {
  claim UsState.all.count(state => state == group.state) == 1
  claim Bucket.all.count(bucket => bucket == group.bucket) == 1
}

proof fn pairs_counted(states: [UsState], buckets: [Bucket], group: Group) {
  claim states
      .flat_map(state => buckets.map(bucket => Group { state, bucket }))
      .count(listed => listed == group)
    == states.count(state => state == group.state) * buckets.count(bucket => bucket == group.bucket)

  if states.size > 0 { pairs_counted(states[..states.size - 1], buckets, group) }
}

data Line {
  state: UsState,
  bucket: Bucket,
  from_days: Int,
  to_days: Int?,
  cents: Int,
  summed_at: Moment,
}

Line is Json { writes_null = true }

data Report is Json { as_of: Date, cents: Int, totals: List<Line> }

fn report_of(request: Request, view: View) -> Report {
  claim if succeeds {
    result.totals.size == view.groups().size and every i, line in result.totals {
      view.groups()[i] == Group { state: line.state, bucket: line.bucket }
    }
  }

  claim if succeeds { result.cents == result.totals.sum(line => line.cents) }

  // Cards may change during any wait, so the data is read again after the last one.
  claim if succeeds {
    after totals.get returned _ { saved_state.Database.state called }
  }

  claim saved_state.Database.state.calls.size <= 1
  claim before totals.get(_, summed, _, _) {
    last saved_state.Database<State>.state returned saved and identical(summed, saved)
  }

  claim if succeeds {
    every line in result.totals {
      any totals.get(_, _, group, date) returned total {
        group.state == line.state
          and group.bucket == line.bucket
          and date == result.as_of
          and total.cents == line.cents
      }
    }
  }

  // Every line is for one version of the data and one date. Otherwise a card that changed bucket
  // partway through could be counted twice, or not at all.
  snapshot = database.state()
  today = time.date(Clock.now())
  lines = view.groups().map(group => {
    Group { state, bucket } = group
    totals.Total { cents, summed_at } = totals.get(request, snapshot, group, today)
    Line { state, bucket, from_days: bucket.from_days, to_days: bucket.to_days, cents, summed_at }
  })

  Report { as_of: today, cents: lines.sum(line => line.cents), totals: lines }
}

fn show(_: Finance, request: Request, view: View) -> Report {
  claim before report_of(_, shown) { shown == view }
  claim if succeeds { last report_of returned report and report == result }

  report_of(request, view)
}

// The sheet has no row for the grand total, so that summing its last column gives just that.
fn download(_: Finance, request: Request, view: View) -> Response {
  claim before report_of(_, shown) { shown == view }
  claim report_of.calls.size == 1

  report = report_of(request, view)
  var sheet = csv.Writer.for_people(',')
  sheet.write_row(["as_of", "state", "bucket", "from_days", "to_days", "cents"])
  for line in report.totals {
    to_days = line.to_days.map(days => "{days}") else ""
    sheet.write_row([
      "{report.as_of}",
      "{line.state}",
      line.bucket.name,
      "{line.from_days}",
      to_days,
      "{line.cents}",
    ])
  }

  sheets.download("liability-{report.as_of}.csv", sheet)
}
