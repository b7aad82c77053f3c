// Puts a view of the totals together, from the cache and the changes that are saved meanwhile.
import csv
import json { Json }
import time { Date }
import server/http { Request }
import server/saved_state
import ./buckets { Bucket }
import ./groups { Group }
import ./state { State, database }
import ./totals
import ./us_states { UsState }

// ## What's asked for

// The states and buckets to show. An empty list stands for all of them.
pub data TotalsWanted is http.Query { state: List<UsState> = [], bucket: List<Bucket> = [] }

spec fn TotalsWanted.asks_for(self, group: Group) -> Bool {
  (@state.is_empty() or @state.has(group.state))
    and (@bucket.is_empty() or @bucket.has(group.bucket))
}

fn TotalsWanted.groups(self) -> List<Group> {
  // Each group comes once, however often it's asked for.
  claim every group: Group {
    result.count(listed => listed == group) == if @asks_for(group) { 1 } else { 0 }
  }

  states = UsState.all.filter(state => @state.is_empty() or @state.has(state))
  buckets = Bucket.all.filter(bucket => @bucket.is_empty() or @bucket.has(bucket))
  groups = states.flat_map(state => buckets.map(bucket => Group { state, bucket }))
  prove every group: Group {
    groups.count(listed => listed == group) == if @asks_for(group) { 1 } else { 0 }
  } by {
    listed_once(group)
    pairs_counted(states, buckets, group)
  }

  groups
}

proof fn listed_once(group: Group) {
  claim UsState.all.count(state => state == group.state) == 1
  claim Bucket.all.count(bucket => bucket == group.bucket) == 1
}

proof fn pairs_counted(states: [UsState], buckets: [Bucket], group: Group) {
  claim states
      .flat_map(state => buckets.map(bucket => Group { state, bucket }))
      .count(listed => listed == group)
    == states.count(state => state == group.state) * buckets.count(bucket => bucket == group.bucket)

  if states.size > 0 { pairs_counted(states[..states.size - 1], buckets, group) }
}

// ## The report

pub data TotalLine {
  state: UsState,
  bucket: Bucket,
  from_days: Int,
  to_days: Int?,
  cents: Int,
  summed_at: Moment,
}

pub TotalLine is Json { writes_null = true }

pub data TotalsReport is Json { as_of: Date, cents: Int, totals: List<TotalLine> }

// It only takes another try if the date changes meanwhile, however busy the tills are.
pub fn report_of(request: Request, view: TotalsWanted) -> TotalsReport {
  claim before try_report(_, tried) { tried == view }
  claim if succeeds { last try_report returned some(report) and report == result }

  loop {
    if try_report(request, view) is some(report) { return report }
  }
}

// Returns none if a card in one of the view's states changes meanwhile, on another date.
fn try_report(request: Request, view: TotalsWanted) -> TotalsReport? {
  claim if succeeds and result is some(report) {
    report.totals.size == view.groups().size and every i, line in report.totals {
      view.groups()[i] == Group { state: line.state, bucket: line.bucket }
    }
  }

  claim if succeeds and result is some(report) {
    report.cents == report.totals.sum(line => line.cents)
  }

  // Cards may change during any wait, so the data is read again after the last one.
  claim if succeeds {
    after totals.get returned _ { saved_state.Database.state called }
  }

  claim before totals.get(_, summed, _, _) {
    saved_state.Database.state.calls.size == 1
      and last saved_state.Database<State>.state returned saved
      and identical(summed, saved)
  }

  // Each line is its group's total, plus how far that had moved by the last reading of the data.
  claim if succeeds and result is some(report) {
    last saved_state.Database<State>.state returned saved and every line in report.totals {
      any totals.get(_, summed, group, date) returned total {
        group.state == line.state
          and group.bucket == line.bucket
          and date == report.as_of
          and saved.movement_since(summed, group, date) is some(moved)
          and line.cents == total.cents + moved
      }
    }
  }

  // Every line is for one version of the data and one date. Otherwise a card that changed bucket
  // partway through could be counted twice, or not at all.
  snapshot = database.state()
  today = time.date(Clock.now())
  groups = view.groups()
  sums = groups.map(group => totals.get(request, snapshot, group, today))

  prove every i in 0..groups.size {
    any totals.get(_, summed, group, date) returned total {
      identical(summed, snapshot) and group == groups[i] and date == today and total == sums[i]
    }
  }

  // Nothing may wait from here until the reply, or it would miss what's saved meanwhile.
  latest = database.state()
  now = Clock.now()
  var lines = List<TotalLine>()
  for index, group in groups {
    invariant lines.size == index and every i, line in lines {
      groups[i] == Group { state: line.state, bucket: line.bucket }
        and latest.movement_since(snapshot, groups[i], today) is some(moved)
        and line.cents == sums[i].cents + moved
    }

    Group { state, bucket } = group
    totals.Total { cents, summed_at } = try sums[index].updated(snapshot, latest, group, today, now)
    lines.push(TotalLine {
      state,
      bucket,
      from_days: bucket.from_days,
      to_days: bucket.to_days,
      cents,
      summed_at,
    })
  }

  TotalsReport { as_of: today, cents: lines.sum(line => line.cents), totals: lines }
}

// The sheet has no row for the grand total, so that summing its last column gives just that.
pub fn TotalsReport.sheet(self) -> csv.Writer {
  var sheet = csv.Writer.for_people(',')
  sheet.write_row(["as_of", "state", "bucket", "from_days", "to_days", "cents"])
  for line in @totals {
    to_days = line.to_days.map(days => "{days}") else ""
    sheet.write_row([
      "{@as_of}",
      "{line.state}",
      line.bucket.name,
      "{line.from_days}",
      to_days,
      "{line.cents}",
    ])
  }

  sheet
}
