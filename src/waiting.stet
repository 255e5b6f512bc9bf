// The queue of calls that wait for a batch's correction.
//
// A call that waited in the database would keep a connection and its locks, which other batches
// need. So its handler fails with `BeingCorrected`, and it's rolled back, waits here, and is run
// again. Each batch has one queue on each server, and only the call at its front asks the database.
import error
import tasks
import server/http { Response }
import server/slots
import ./batch_locks { BeingCorrected }

// A call that waits still counts among the requests that the server runs at once.
const waiting_changes = slots.Limit { name: "waiting changes", max_per_key: 4 }

// While another server corrects a batch, the front of its queue tries less and less often, since
// each try borrows a connection.
const first_pause = 5ms
const longest_pause = 250ms

// One try of a call, in a transaction of its own.
pub type Attempt = fn() -> Response fails error.Error | BeingCorrected

// Runs an import or a change of a feature, which only queues if its batch is being corrected.
pub fn run_or_queue(attempt: Attempt) -> Response {
  attempt() catch BeingCorrected { batch_id } {
    slots.try_run(waiting_changes, "{batch_id}", () => run_in_turn(batch_id, attempt))
      else fail turned_away()
  }
}

// Waits for the front of the batch's queue, and then tries until the request's time is up. A
// correction always starts here, so that it can't overtake those who waited for the last one.
pub fn run_in_turn(batch_id: Int, attempt: Attempt) -> Response {
  slots.run_when_free("batch {batch_id}", () => 1, forever, () => keep_trying(attempt))
    else fail turned_away()
}

fn keep_trying(attempt: Attempt) -> Response {
  var pause = first_pause
  loop {
    return attempt() catch BeingCorrected(_) {
      if tasks.sleep(pause) is not :woke { fail turned_away() }
      pause = min(pause * 2, longest_pause)
      continue
    }
  }
}

fn turned_away() -> error.Error {
  busy = error.unavailable("the batch is being corrected", code: "being_corrected")
  error.with_retry_after(
    error.with_client_message(busy, "the batch's tolerance is being corrected"),
    1s,
  )
}
