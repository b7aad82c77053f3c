// What every route that saves needs. It sets `cpu` in its options, and makes its change by `save`.
// A rule in package.stet keeps every other module from writing to the store.
import server/http { Request, Response, SignedIn }
import server/saved_state { Edit }
import ./state { State, database }

// The CPU time that any write needs. The store has each one help to rewrite its journal, and after
// large filings that can take more than a request's usual 250 ms.
pub const cpu = 30s

// Makes the change in the caller's name. A retry under the same key gets the same reply, even if
// that was a refusal, unless it was a 400.
pub inline fn save(
  request: Request,
  caller: SignedIn<Text>,
  change: Edit<State, Response>,
) -> Response {
  database.write(request, caller, (state, tx) => {
    change(edit state, edit tx) catch refusal {
      // A write that got 400 for a future date becomes valid on that date, so it's tried afresh.
      // The store doesn't remember the refusal of a change that has been rolled back.
      if refusal.status == 400 { tx.rollback() }
      fail refusal
    }
  })
}
