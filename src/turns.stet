// Filings take turns with each other, with tills and with views.
//
// The store makes one change at a time, so a till that joined its line behind several large filings
// would wait for them all. It also gives up on a change that keeps tills waiting for 10 s, which a
// large filing does if it has to share the cores with views.
import error
import semaphore
import tasks { Notify }

pub locked port Turns = Schedule

// Each view has an id, and is either `running` or `held`.
pub port type Schedule {
  filings: semaphore.Semaphore,
  next_filing_at: MonotonicTime,
  holds_views: Bool = false,
  running: Set<Notify> = Set(),
  held: Set<Notify> = Set(),
}

pub fn Schedule.new() -> Schedule {
  Schedule { filings: semaphore.Semaphore.new(1), next_filing_at: Clock.monotonic() }
}

// This is woken when the last running view ends for a filing, and when that filing ends.
const changed = Notify.new()

// ## Filings

// A filing is large if it goes through more cards than this, counting empty ones. That's more than
// the store expects of one change, so views wait for it.
pub const most_cards_in_small_filing = 10_000

// While the store is still writing out earlier filings, it sometimes drops a change with 503. One
// that's too large gets the same every time, and holds up the tills for 10 s, so tries are few.
const most_tries = 3

// Calls `save` in a turn of its own, and in a later one if that got 503 and saved nothing.
//
// Careful: `stet doc saved_state.Database.write` says that a second write in one request gets 500.
// This relies on the store allowing one anyway, after a 503 that saved nothing. No test has the
// real store drop a filing, so check that on the built server whenever the toolchain changes.
pub inline fn for_filing_with_retries<R: Any>(
  is_large: fn() -> Bool,
  save: fn() -> R fails error.Error,
) -> R {
  for _ in 1..most_tries {
    {
      return for_filing(is_large, save)
    } catch refusal {
      if refusal.status != 503 or not refusal.had_no_effect() or tasks.is_canceled() {
        fail refusal
      }

      Log.line("a filing wasn't saved, so it's being tried again: {refusal}")
    }
  }

  for_filing(is_large, save)
}

// Calls `save` once the earlier filings have ended, or fails with 503 at the request's deadline. A
// large filing also holds new views back, and waits for those that are running.
inline fn for_filing<R: Any>(is_large: fn() -> Bool, save: fn() -> R fails error.Error) -> R {
  semaphore.with_permit_from(
    request => Turns.handle_permit(request),
    () => {
      _ = tasks.sleep(Turns.pause_left())
      _hold = if is_large() { some(hold_views()) } else { none }
      if tasks.cancel_reason() is some(reason) { fail reason }
      _saving = Saving { began: Clock.monotonic() }
      save()
    },
  ) catch tasks.CancelReason(_) {
    fail error.unavailable("it ran out of time while it waited for its turn")
  }
}

internal fn Schedule.handle_permit(edit self, request: semaphore.Request) -> semaphore.Response {
  @filings.handle(request)
}

unique type Saving { began: MonotonicTime } cleanup Turns.end_filing(began)

// The tills that a filing held up get a tenth as long to be answered. If the next filing began at
// once, some of them would wait for that one too.
internal fn Schedule.end_filing(edit self, began: MonotonicTime) {
  now = Clock.monotonic()
  @next_filing_at = now + (now - began) / 10
}

internal fn Schedule.pause_left(self) -> Duration { @next_filing_at - Clock.monotonic() }

unique type Hold {} cleanup Turns.release_views()

fn hold_views() -> Hold {
  hold = Hold {}
  Turns.hold_views()
  _ = changed.wait_until(() => Turns.has_no_running_view())
  hold
}

internal fn Schedule.hold_views(edit self) { @holds_views = true }

// The views that were held count as running from now on, so they go before the next filing.
internal fn Schedule.release_views(edit self) {
  @holds_views = false
  @running.add_all(@held)
  @held.clear()
  changed.wake_all()
}

// ## Views

// With no tills waiting, a filing may take a minute to save, and that's too long to hold a view.
const longest_hold = 10s

// Calls `read`, after any large filing that's under way has been saved or has had `longest_hold`.
pub inline fn for_view<R: Any>(read: fn() -> R fails error.Error) -> R {
  _turn = wait_to_view()
  read()
}

unique type ViewTurn { id: Notify } cleanup Turns.end_view(id)

fn wait_to_view() -> ViewTurn {
  turn = ViewTurn { id: Notify.new() }
  Turns.add_view(turn.id)

  // A filing's time only starts once the running views have ended.
  _ = changed.wait_until(() => not Turns.is_held(turn.id) or Turns.has_no_running_view())
  _ = changed.wait_until(longest_hold, () => not Turns.is_held(turn.id))
  turn
}

internal fn Schedule.add_view(edit self, id: Notify) {
  if @holds_views { @held.add(id) } else { @running.add(id) }
}

internal fn Schedule.end_view(edit self, id: Notify) {
  _ = (@running.swap_remove(id), @held.swap_remove(id))
  if @holds_views and @running.is_empty() { changed.wake_all() }
}

internal fn Schedule.is_held(self, id: Notify) -> Bool { @held.has(id) }

internal fn Schedule.has_no_running_view(self) -> Bool { @running.is_empty() }
