// Filings take turns. The store makes one change at a time, so a till that joined its line behind
// several large filings would wait for them all. This keeps all but one of them out of that line.
import error
import semaphore
import tasks

pub locked port Filings = semaphore.Semaphore

// Calls `save` once the earlier filings have ended, or fails with 503 at the request's deadline.
pub inline fn for_filing<R: Any>(save: fn() -> R fails error.Error) -> R {
  semaphore.with_permit(Filings, save) catch tasks.CancelReason(_) {
    fail error.unavailable("it ran out of time behind other filings")
  }
}
