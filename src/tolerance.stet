// Correcting a batch's tolerance.
import format
import json { Json }
import server/db { Db, Tx }
import server/http { Staff }
import server/row_ids { Id }
import ./assignments { Disagreement }
import ./batch_locks
import ./batches { Batch, Batches }
import ./chemistry { Ppm }
import ./narrowing { Misfit, Misfits }
import ./refusals
import ./waiting_routes

pub fn add_routes(edit router: http.Router<Text>) {
  router.with(http.Options { time_limit: 2m }, group => {
    waiting_routes.add_correction_route(
      edit group,
      "PUT /batches/:batch_id/tolerance",
      correct_tolerance,
    )
  })
}

data Correction is Json { tolerance_ppm: Ppm }

fn correct_tolerance(
  _: Staff<Text>,
  edit tx: Tx,
  batch_id: Id<Batches>,
  sent: Correction,
) -> Outcome {
  // The only write is of the tolerance that was sent. It follows the batch's lock, and if it's
  // narrower, a check of the batch's features.
  claim never uses Db.write except [batches.set_tolerance]
  claim before batches.set_tolerance(_, target, tolerance) {
    tolerance == sent.tolerance_ppm
      and batch_locks.lock_for_correction(_, batch_id) returned target
      and (tolerance >= target.tolerance_ppm
        or narrowing.find_misfits(_, target, tolerance) returned none)
  }

  // It's refused only for a feature that doesn't fit, and then nothing is written.
  claim if succeeds {
    match result {
      :corrected(stored) => batches.set_tolerance returned stored
      :refused(named) =>
        narrowing.find_misfits returned some(named) and batches.set_tolerance never called
    }
  }

  batch = batch_locks.lock_for_correction(edit tx, batch_id)
  if sent.tolerance_ppm < batch.tolerance_ppm
      and narrowing.find_misfits(edit tx, batch, sent.tolerance_ppm) is some(misfits) {
    return :refused(misfits)
  }

  :corrected(batches.set_tolerance(edit tx, batch, sent.tolerance_ppm))
}

type Outcome = corrected(Batch) | refused(Misfits)

Outcome is http.Reply {
  fn respond(take self) -> http.Response {
    match self {
      :corrected(batch) => http.json(200, json.encode(batch))
      :refused(misfits) => refuse(misfits)
    }
  }
}

data MisfitView is Json { feature_id: Int, peak: Int, other_peak: Int? }

data MisfitsView is Json {
  first: format.Flat<MisfitView>,
  misfit_count: Int,
  misfits: List<MisfitView>,
}

fn refuse(misfits: Misfits) -> http.Response {
  first = misfits.listed.first() else panic("a correction is refused only for a misfit")
  (peak, complaint) = (first.disagreement.peak, first.disagreement.complaint())
  message = "at that tolerance, peak {peak} of feature {first.feature_id} {complaint}"
  details = MisfitsView {
    first: format.Flat(view(first)),
    misfit_count: misfits.count,
    misfits: misfits.listed.map(misfit => view(misfit)),
  }

  refusals.reply(409, "feature_out_of_tolerance", message, details)
}

fn view(misfit: Misfit) -> MisfitView {
  Misfit { feature_id, disagreement: Disagreement { peak, other_peak, .. } } = misfit
  MisfitView { feature_id, peak, other_peak }
}
