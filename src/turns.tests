import sim

with Turns = Schedule.new()

// When a view or a filing ran, counted from the start of the test.
data Span { from: Duration, to: Duration }

fn Span.overlaps(self, other: Span) -> Bool { @from < other.to and other.from < @to }

table Kind     | takes: Duration {
  quick_view   | 200ms
  slow_view    | 2s
  small_filing | 100ms
  large_filing | 9s
  huge_filing  | 50s
}

fn Kind.is_view(self) -> Bool { self is :quick_view | :slow_view }

fn Kind.work(self, start: MonotonicTime) -> Span {
  from = Clock.monotonic() - start
  _ = tasks.sleep(@takes)
  Span { from, to: Clock.monotonic() - start }
}

fn Kind.take_turn(self, start: MonotonicTime) -> Span {
  if @is_view() { return for_view(() => @work(start)) }
  for_filing_with_retries(() => self != :small_filing, () => @work(start))
}

// Each call is made that many seconds after the start.
fn run_all(calls: [(Second, Kind)]) -> List<Span> {
  sim.set_max_delay(0ms)
  start = Clock.monotonic()
  tasks.map(calls, ((second, kind)) => {
    _ = tasks.sleep(1s * second)
    kind.take_turn(start)
  })
}

type Second = Int where 0 <= it <= 30
type Calls = List<(Second, Kind)> where it.size <= 12

test "filings never overlap, a large one has the cores to itself, and views end within 15 s" (
  calls: Calls,
) {
  spans = run_all(calls)
  for i, (second, kind) in calls {
    if kind.is_view() { expect spans[i].to - 1s * second < 15s }
    for j, (_, other) in calls {
      if i == j or not spans[i].overlaps(spans[j]) { continue }
      expect kind.is_view() or other.is_view()
      expect kind != :large_filing
    }
  }
}

test "views and small filings don't wait for each other" {
  spans = run_all([(0, :slow_view), (1, :small_filing), (1, :quick_view)])
  expect spans.map(span => span.from) == [0s, 1s, 1s]
}

test "a large filing waits for running views, and those that it held go before the next" {
  spans = run_all([(0, :slow_view), (1, :large_filing), (3, :large_filing), (4, :slow_view)])
  expect spans.map(span => span.from) == [0s, 2s, 13s, 11s]
}

test "a filing is followed by a pause for the tills" {
  expect run_all([(0, :large_filing), (1, :small_filing)])[1].from == 9900ms
}

test "a filing that runs out of time behind a view isn't saved, and holds no view back" {
  sim.set_max_delay(0ms)
  start = Clock.monotonic()
  _ = tasks.all(
    () => Kind.slow_view.take_turn(start),
    () => {
      _ = tasks.sleep(100ms)
      expect tasks.limit_waits(900ms, () => Kind.large_filing.take_turn(start)) fails error.Error {
        status: 503,
        ..,
      }

      expect Kind.quick_view.take_turn(start).from == 1s
    },
  )
}

shared port Tries = Counter { next }

type Counter { count: Int = 0 }

fn Counter.next(edit self) -> Int {
  @count += 1
  @count
}

// Fails with `refusal` at first, and then returns the number of its try.
fn file_after(refusal: error.Error, failures: Int) -> Int {
  with Tries = Counter {} {
    for_filing_with_retries(
      () => true,
      () => {
        number = Tries.next()
        if number <= failures { fail refusal }
        number
      },
    )
  }
}

test "a filing has three tries, if it gets 503 and nothing was saved" {
  dropped = error.unavailable()
  for failures in 0..3 { expect file_after(dropped, failures) == failures + 1 }
  expect file_after(dropped, 3) fails error.Error { status: 503, .. }
  expect file_after(each(error.conflict(), dropped.as_partly_done()), 1) fails error.Error { .. }
}

fn break_down() -> Int { panic("it broke down") }

test "a view or a filing that panics gives up its turn" {
  sim.allow_panics(2)
  expect tasks.isolated(() => for_view(() => break_down())) fails tasks.StopReport { .. }
  expect tasks.isolated(
    () => for_filing_with_retries(() => true, () => break_down())
  ) fails tasks.StopReport { .. }

  expect run_all([(0, :quick_view), (1, :large_filing)]).map(span => span.from) == [0s, 1s]
}
