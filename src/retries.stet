// Which refusals a retry gets again. The store is set to remember a write's refusal under its key.
import error
import server/saved_state { Tx }

// A write that got 400 for a future date becomes valid on that date, so it's tried afresh. The
// store doesn't remember the refusal of a change that has been rolled back.
pub fn forget_if_400(edit tx: Tx, refusal: error.Error) {
  if refusal.status == 400 { tx.rollback() }
}
