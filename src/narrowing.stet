// Finding the features of a batch that don't fit a narrower tolerance.
import server/db { Tx }
import ./assignments { Disagreement }
import ./batches { Batch }
import ./chemistry { Ppm }
import ./feature { Feature }
import ./feature_store

pub data Misfit { feature_id: Int, disagreement: Disagreement }

// `listed` has the first of them, in order of id.
pub data Misfits { count: Int = 0, listed: List<Misfit> = [] }

const max_listed_misfits = 1_000

// Checking this many of the largest features takes about 30 ms, and a request may compute for 250
// ms between reads.
const features_per_read = 100

spec fn failed_checks() -> Int {
  Feature.check_tolerance.calls.count(call => call.result is none)
}

// Returns the batch's features whose assignments don't fit this tolerance, or none if all do. The
// caller has to have locked the batch for a correction, so that none is added or changed.
pub fn find_misfits(edit tx: Tx, batch: Batch, tolerance: Ppm) -> Misfits? {
  claim before Feature.check_tolerance(_, asked) { asked == tolerance }
  claim if succeeds { (result is none) == (Feature.check_tolerance never failed) }
  claim if succeeds and result is some(found) {
    found.count == failed_checks() and found.listed.size == min(found.count, 1_000)
  }

  var last_id = 0, misfits = Misfits {}
  loop {
    invariant (misfits.count == 0) == (Feature.check_tolerance never failed)
    invariant misfits.count == failed_checks() and misfits.listed.size == min(misfits.count, 1_000)

    features = feature_store.lock_next(edit tx, batch, last_id, features_per_read)
    last_id = features.keys().last() else break

    for feature_id, stored in features {
      invariant (misfits.count == 0) == (Feature.check_tolerance never failed)
      invariant misfits.count == failed_checks()
        and misfits.listed.size == min(misfits.count, 1_000)

      stored.check_tolerance(tolerance) catch disagreement {
        misfits.count += 1
        if misfits.listed.size < max_listed_misfits {
          misfits.listed.push(Misfit { feature_id, disagreement })
        }
      }
    }
  }

  if misfits.count == 0 { none } else { misfits }
}
