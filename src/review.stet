// The routes that open a feature, edit it and approve it.
import json { Json }
import server/db { Tx }
import server/http { SignedIn }
import server/row_ids { Id }
import server/verbs { Verbs }
import ./assignments_edit { AssignmentsEdit }
import ./feature { Change, Refusal, Status }
import ./feature_replies { FeatureView, Outcome }
import ./feature_store { Features }
import ./waiting_routes

pub fn add_routes(edit router: http.Router<Text>) {
  router.query("GET /features/:id", show_feature)
  waiting_routes.add_feature_route(
    edit router,
    "PUT /features/:id/assignments",
    replace_assignments,
  )
  waiting_routes.add_feature_route(edit router, "PUT /features/:id/status", set_status)
}

fn show_feature(_: SignedIn<Text>, edit tx: Tx, id: Id<Features>) -> FeatureView {
  feature_replies.view(id, feature_store.load(edit tx, id))
}

fn replace_assignments(
  _: SignedIn<Text>,
  edit tx: Tx,
  id: Id<Features>,
  sent: AssignmentsEdit,
) -> Outcome {
  claim before feature_store.update(_, target, revision, change) {
    target == id
      and revision == sent.revision
      and change is :assign(asked)
      and sent.describes(asked)
  }

  claim feature_store.update called or any peak: Int { sent.repeats(peak) }
  claim if succeeds { (result is :saved(_)) == (feature_store.update returned _) }

  new = sent.to_assignments() catch e { return :refused(:disagrees(e)) }
  save(edit tx, id, sent.revision, :assign(new))
}

data StatusEdit is Json { revision: Int, status: Status }

fn set_status(_: SignedIn<Text>, edit tx: Tx, id: Id<Features>, sent: StatusEdit) -> Outcome {
  claim before feature_store.update(_, target, revision, change) {
    target == id
      and revision == sent.revision
      and change is :set_status(asked)
      and asked == sent.status
  }

  claim feature_store.update called
  claim if succeeds { (result is :saved(_)) == (feature_store.update returned _) }

  save(edit tx, id, sent.revision, :set_status(sent.status))
}

fn save(edit tx: Tx, id: Id<Features>, revision: Int, change: Change) -> Outcome {
  saved = feature_store.update(edit tx, id, revision, change) catch Refusal(refusal) {
    return :refused(refusal)
  }

  :saved(feature_replies.view(id, saved))
}
