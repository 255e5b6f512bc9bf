// The route that imports a feature.
import json { Json }
import server/db { Tx }
import server/http { Created, Staff }
import server/row_ids { Id }
import ./assignments { Intensity, Peak }
import ./batch_locks
import ./batches { Batches, Name }
import ./feature_replies { FeatureView }
import ./feature_store
import ./waiting_routes

pub fn add_routes(edit router: http.Router<Text>) {
  waiting_routes.add_feature_route(edit router, "POST /batches/:batch_id/features", import_feature)
}

// Each edit loads all of a feature's peaks, and compares each pair of its adducts.
const max_peaks = 200

// An m/z in daltons is below this range. A stored `Peak` may be too, if an earlier release imported
// it.
type NewMz = Int where 1_000_000 <= it <= 100_000_000_000

data NewPeak { mz: NewMz, intensity: Intensity }
type NewPeaks = List<NewPeak> where 1 <= it.size <= max_peaks
data NewFeature is Json { name: Name, peaks: NewPeaks }

fn import_feature(
  _: Staff<Text>,
  edit tx: Tx,
  batch_id: Id<Batches>,
  new: NewFeature,
) -> Created<FeatureView> {
  peaks = new.peaks.map(peak => Peak { mz: peak.mz, intensity: peak.intensity })
  batch = batch_locks.lock_for_import(edit tx, batch_id)
  id = feature_store.add(edit tx, batch, new.name, peaks)
  Created(feature_replies.view(id, feature_store.load(edit tx, id)))
}
