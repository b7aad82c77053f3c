// Filings take turns. The store makes one change at a time, so a till that joined its line behind
// several large filings would wait for them all. This keeps all but one of them out of that line.
import error
import semaphore
import tasks

pub locked port Turns = Line

pub port type Line { filings: semaphore.Semaphore, next_filing_at: MonotonicTime }

pub fn Line.new() -> Line {
  Line { filings: semaphore.Semaphore.new(1), next_filing_at: Clock.monotonic() }
}

internal fn Line.handle_permit(edit self, request: semaphore.Request) -> semaphore.Response {
  @filings.handle(request)
}

// The tills that a filing held up get a tenth as long to be answered. If the next filing began at
// once, some of them would wait for that one too.
internal fn Line.end_filing(edit self, began: MonotonicTime) {
  now = Clock.monotonic()
  @next_filing_at = now + (now - began) / 10
}

internal fn Line.pause_left(self) -> Duration { @next_filing_at - Clock.monotonic() }

unique type Saving { began: MonotonicTime } cleanup Turns.end_filing(began)

// Calls `save` once the earlier filings have ended, or fails with 503 at the request's deadline.
pub inline fn for_filing<R: Any>(save: fn() -> R fails error.Error) -> R {
  semaphore.with_permit_from(
    request => Turns.handle_permit(request),
    () => {
      _ = tasks.sleep(Turns.pause_left())
      _saving = Saving { began: Clock.monotonic() }
      save()
    },
  ) catch tasks.CancelReason(_) {
    fail error.unavailable("it ran out of time behind other filings")
  }
}
