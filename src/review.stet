// The routes that import a feature and open it.
import json { Json }
import server/db { Tx }
import server/http { Created, SignedIn, Staff }
import server/row_ids { Id }
import server/verbs { Verbs }
import ./assignments { Peak }
import ./batches { Batches, Name }
import ./feature { Feature, Status }
import ./feature_store { Features }

pub fn add_routes(edit router: http.Router<Text>) {
  router.change("POST /batches/:batch_id/features", import_feature)
  router.query("GET /features/:id", show_feature)
}

// Each edit loads all of a feature's peaks, and compares each pair of its adducts.
const max_peaks = 200

type NewPeaks = List<Peak> where 1 <= it.size <= max_peaks
data NewFeature is Json { name: Name, peaks: NewPeaks }

fn import_feature(
  _: Staff<Text>,
  edit tx: Tx,
  batch_id: Id<Batches>,
  new: NewFeature,
) -> Created<FeatureView> {
  id = feature_store.add(edit tx, batches.find(edit tx, batch_id), new.name, new.peaks)
  Created(view(id, feature_store.load(edit tx, id)))
}

fn show_feature(_: SignedIn<Text>, edit tx: Tx, id: Id<Features>) -> FeatureView {
  view(id, feature_store.load(edit tx, id))
}

// ## Replies

data PeakView { peak: Int, mz: Int, intensity: Int }

data FeatureView {
  id: Id<Features>,
  batch_id: Int,
  name: Text,
  tolerance_ppm: Int,
  status: Status,
  revision: Int,
  peaks: List<PeakView>,
}

FeatureView is Json { writes_null = true }

fn view(id: Id<Features>, shown: Feature) -> FeatureView {
  FeatureView {
    id,
    batch_id: shown.header.batch_id,
    name: shown.header.name,
    tolerance_ppm: shown.header.tolerance_ppm,
    status: shown.header.status,
    revision: shown.header.revision,
    peaks: shown.peaks.map((number, peak) => PeakView {
      peak: number,
      mz: peak.mz,
      intensity: peak.intensity,
    }),
  }
}
