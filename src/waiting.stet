// The routes that may have to wait for a batch's correction.
//
// A call that waited in the database would keep a connection and its locks, which other batches
// need. So its handler fails with `BeingCorrected`, and it's rolled back, waits here, and is run
// again. Each batch has one queue on each server, and only the call at its front asks the database.
import error
import tasks
import type_parts
import server/db { Tx }
import server/http { Input, Response }
import server/marks
import server/repeats
import server/row_ids { Id, Searchable }
import server/slots
import server/verbs { Caller, Outcome }
import ./batch_locks { BeingCorrected }
import ./batches { Batches }

// A call that waits still counts among the requests that the server runs at once.
const waiting_changes = slots.Limit { name: "waiting changes", max_per_key: 4 }

// While another server corrects a batch, the front of its queue tries less and less often, since
// each try borrows a connection.
const first_pause = 5ms
const longest_pause = 250ms

// Like `Verbs.change`, for an import or a change of a feature. It only queues if its batch is being
// corrected.
pub fn add_change<W: Caller<Text>, A: record of Input, O: Searchable + Outcome of db.Recorded>(
  edit router: http.Router<Text>,
  route: Route<W, A>,
  handler: pure fn(W, edit Tx, ..A) -> O fails error.Error | BeingCorrected allowing marks.InTx,
) {
  from handler

  router.writes(route.planned, call => {
    attempt(call, handler) catch BeingCorrected { batch_id } {
      slots.try_run(
        waiting_changes,
        "{batch_id}",
        () => in_turn(batch_id, () => attempt(call, handler)),
      ) else fail turned_away()
    }
  })
}

data InBatch { batch_id: Id<Batches> }

// Like `Verbs.change`, for a correction. It always queues, so that it can't overtake those who
// waited for the last one.
pub fn add_correction<W: Caller<Text>, A: record of Input, O: Searchable + Outcome of db.Recorded>(
  edit router: http.Router<Text>,
  route: Route<W, A>,
  handler: pure fn(W, edit Tx, ..A) -> O fails error.Error | BeingCorrected allowing marks.InTx,
) {
  from handler

  router.writes(route.planned, call => {
    in_turn(call.inputs<InBatch>().batch_id.value, () => attempt(call, handler))
  })
}

// Runs the handler in a transaction, under the request's idempotency key.
fn attempt<W: Caller<Text>, A: record of Input, O: Searchable + Outcome of db.Recorded>(
  call: http.Call<W.By>,
  handler: pure fn(W, edit Tx, ..A) -> O fails error.Error | BeingCorrected allowing marks.InTx,
) -> Response {
  verbs.change_once<http.Router<Text>, W, A, O, BeingCorrected>(
    call,
    repeats.key_sent(call),
    :optional,
    (caller, tx) => handler(caller, edit tx, ..call.inputs<A>()),
  )
}

// Waits for the front of the batch's queue, and then tries until the request's time is up.
fn in_turn(
  batch_id: Int,
  try_once: fn() -> Response fails error.Error | BeingCorrected,
) -> Response {
  slots.run_when_free("batch {batch_id}", () => 1, forever, () => keep_trying(try_once))
    else fail turned_away()
}

fn keep_trying(try_once: fn() -> Response fails error.Error | BeingCorrected) -> Response {
  var pause = first_pause
  loop {
    return try_once() catch BeingCorrected(_) {
      if tasks.sleep(pause) is not :woke { fail turned_away() }
      pause = min(pause * 2, longest_pause)
      continue
    }
  }
}

fn turned_away() -> error.Error {
  busy = error.unavailable("the batch is being corrected", code: "being_corrected")
  error.with_retry_after(
    error.with_client_message(busy, "the batch's tolerance is being corrected"),
    1s,
  )
}

// A method and a path, which are checked against the handler as a `verbs.Route` is.
pub type Route<W: Caller<Text>, A> { planned: read http.Planned<http.Writes, W.By> }

pub Route<W: Caller<Text>, A: record of Input> is FromLiteral<()> {
  fn plan(pieces: [Str], _known: [type_parts.Nothing?]) -> http.Planned<http.Writes, W.By>
      fails type_parts.Refused {
    http.plan<http.Writes, Text, W.By>(
      pieces[0],
      W.checks,
      http.taken_by<A>,
      http.taken_by<W.Given>,
      W.role,
    )
  }

  fn fill(plan: http.Planned<http.Writes, W.By>, .._holes: ()) -> Route<W, A> {
    Route { planned: plan }
  }
}
