// Adding a route that may have to wait for a batch's correction.
//
// These stand in for `Verbs.change`, whose handler is always inside its transaction and so can't
// give up its connection to wait. They run the same transaction, once for each try.
import error
import type_parts
import server/db { Tx }
import server/http { Input, Response }
import server/marks
import server/repeats
import server/row_ids { Id, Searchable }
import server/verbs { Caller, Outcome }
import ./batch_locks { BeingCorrected }
import ./batches { Batches }
import ./waiting

// W is the caller, A is the handler's other inputs, and O is its reply.
pub type Handler<W, A: record of Input, O> =
  pure fn(W, edit Tx, ..A) -> O fails error.Error | BeingCorrected allowing marks.InTx

// Adds a route that imports a feature or changes one.
pub fn add_feature_route<W: Caller<Text>, A: record of Input, O: Searchable + Outcome of db.Recorded>(
  edit router: http.Router<Text>,
  route: Route<W, A>,
  handler: Handler<W, A, O>,
) {
  from handler

  router.writes(route.planned, call => waiting.run_or_queue(() => attempt(call, handler)))
}

data InBatch { batch_id: Id<Batches> }

// Adds a route that corrects the batch in its path.
pub fn add_correction_route<W: Caller<Text>, A: record of Input, O: Searchable + Outcome of db.Recorded>(
  edit router: http.Router<Text>,
  route: Route<W, A>,
  handler: Handler<W, A, O>,
) {
  from handler

  router.writes(route.planned, call => {
    waiting.run_in_turn(call.inputs<InBatch>().batch_id.value, () => attempt(call, handler))
  })
}

// Runs the handler in a transaction, under the request's idempotency key.
fn attempt<W: Caller<Text>, A: record of Input, O: Searchable + Outcome of db.Recorded>(
  call: http.Call<W.By>,
  handler: Handler<W, A, O>,
) -> Response {
  verbs.change_once<http.Router<Text>, W, A, O, BeingCorrected>(
    call,
    repeats.key_sent(call),
    :optional,
    (caller, tx) => handler(caller, edit tx, ..call.inputs<A>()),
  )
}

// A method and a path, which are checked against the handler. This has to copy `verbs.Route`, which
// keeps private the plan that `Router.writes` needs.
pub type Route<W: Caller<Text>, A> { planned: read http.Planned<http.Writes, W.By> }

pub Route<W: Caller<Text>, A: record of Input> is FromLiteral<()> {
  fn plan(pieces: [Str], _known: [type_parts.Nothing?]) -> http.Planned<http.Writes, W.By>
      fails type_parts.Refused {
    http.plan<http.Writes, Text, W.By>(
      pieces[0],
      W.checks,
      http.taken_by<A>,
      http.taken_by<W.Given>,
      W.role,
    )
  }

  fn fill(plan: http.Planned<http.Writes, W.By>, .._holes: ()) -> Route<W, A> {
    Route { planned: plan }
  }
}
