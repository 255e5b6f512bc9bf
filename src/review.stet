// The routes that import a feature, open it, edit it and approve it.
import json { Json }
import server/db { Tx }
import server/http { Created, SignedIn, Staff }
import server/row_ids { Id }
import server/verbs { Verbs }
import ./assignments { Assignments, Disagreement, Intensity, Isotope, Monoisotopic, Peak }
import ./batch_locks
import ./batches { Batches, Name }
import ./chemistry { Adduct, Charge, Heavy, Ion, Molecules, Neutrons, WaterLosses }
import ./feature { Change, Feature, Refusal, Status }
import ./feature_store { Features }
import ./refusals
import ./waiting

pub fn add_routes(edit router: http.Router<Text>) {
  waiting.add_change(edit router, "POST /batches/:batch_id/features", import_feature)
  router.query("GET /features/:id", show_feature)
  waiting.add_change(edit router, "PUT /features/:id/assignments", replace_assignments)
  waiting.add_change(edit router, "PUT /features/:id/status", set_status)
}

// Each edit loads all of a feature's peaks, and compares each pair of its adducts.
const max_peaks = 200

// An m/z in daltons is below this range. A stored `Peak` may be too, if an earlier release imported
// it.
type NewMz = Int where 1_000_000 <= it <= 100_000_000_000

data NewPeak { mz: NewMz, intensity: Intensity }
type NewPeaks = List<NewPeak> where 1 <= it.size <= max_peaks
data NewFeature is Json { name: Name, peaks: NewPeaks }

fn import_feature(
  _: Staff<Text>,
  edit tx: Tx,
  batch_id: Id<Batches>,
  new: NewFeature,
) -> Created<FeatureView> {
  peaks = new.peaks.map(peak => Peak { mz: peak.mz, intensity: peak.intensity })
  id = feature_store.add(edit tx, batch_locks.lock_for_import(edit tx, batch_id), new.name, peaks)
  Created(view(id, feature_store.load(edit tx, id)))
}

fn show_feature(_: SignedIn<Text>, edit tx: Tx, id: Id<Features>) -> FeatureView {
  view(id, feature_store.load(edit tx, id))
}

data IsotopeEntry { peak: Int, neutrons: Neutrons, of: Int? = none, heavy: Heavy = Map() }
IsotopeEntry is Json { omits_defaults = true }

data AdductEntry {
  peak: Int,
  adduct: Adduct,
  charge: Charge,
  molecules: Molecules = 1,
  water_losses: WaterLosses = 0,
}

AdductEntry is Json { omits_defaults = true }

// This is an Int? in JSON, except that it has to be sent, even if it's null.
data PeakOrNull { peak: Int? }

PeakOrNull is StandIn {
  fn stand_in(self) -> Int? { @peak }
  fn from_stand_in(take peak: Int?) -> PeakOrNull? { PeakOrNull { peak } }
}

// No field is optional or has a default, so that a client can't erase one by leaving it out.
data AssignmentsEdit is Json {
  revision: Int,
  monoisotopic: PeakOrNull,
  isotopes: List<IsotopeEntry>,
  adducts: List<AdductEntry>,
}

// Whether `assigned` has all that the request lists, and nothing else.
spec fn AssignmentsEdit.describes(self, assigned: Assignments) -> Bool {
  assigned.monoisotopic?.peak == @monoisotopic.peak
    and every entry in @isotopes {
      assigned.isotopes.get(entry.peak) == Isotope {
        neutrons: entry.neutrons,
        of: if entry.of == @monoisotopic.peak { none } else { entry.of },
        heavy: json.AsText(entry.heavy),
      }
    }
    and every entry in @adducts {
      assigned.adducts.get(entry.peak) == Ion {
        adduct: entry.adduct,
        charge: entry.charge,
        molecules: entry.molecules,
        water_losses: entry.water_losses,
      }
    }
    and every peak, _ in assigned.isotopes { @isotopes.any(entry => entry.peak == peak) }
    and every peak, _ in assigned.adducts { @adducts.any(entry => entry.peak == peak) }
}

// Whether one of the lists has this peak twice.
spec fn AssignmentsEdit.repeats(self, peak: Int) -> Bool {
  @isotopes.count(entry => entry.peak == peak) > 1
    or @adducts.count(entry => entry.peak == peak) > 1
}

fn replace_assignments(
  _: SignedIn<Text>,
  edit tx: Tx,
  id: Id<Features>,
  sent: AssignmentsEdit,
) -> Outcome {
  claim before feature_store.update(_, target, revision, change) {
    target == id
      and revision == sent.revision
      and change is :assign(asked)
      and sent.describes(asked)
  }

  claim feature_store.update called or any peak: Int { sent.repeats(peak) }
  claim if succeeds { (result is :saved(_)) == (feature_store.update returned _) }

  new = sent.to_assignments() catch e { return :refused(:disagrees(e)) }
  save(edit tx, id, sent.revision, :assign(new))
}

fn AssignmentsEdit.to_assignments(self) -> Assignments fails Disagreement {
  claim if succeeds {
    @describes(result) and every peak: Int { not @repeats(peak) }
  }

  claim if fails refusal { refusal.reason == :repeated_peak and @repeats(refusal.peak) }

  var new = Assignments { monoisotopic: @monoisotopic.peak.map(peak => Monoisotopic { peak }) }
  for at, IsotopeEntry { peak, neutrons, of, heavy } in @isotopes {
    invariant every number: Int {
      @isotopes[..at].count(entry => entry.peak == number)
        == if new.isotopes.has(number) { 1 } else { 0 }
    }

    if new.isotopes.has(peak) { fail Disagreement { reason: :repeated_peak, peak } }

    // Replies, the sheet and the table's key all count on none for the monoisotopic peak.
    parent = if of == @monoisotopic.peak { none } else { of }
    new.isotopes[peak] = Isotope { neutrons, of: parent, heavy: json.AsText(heavy) }
  }

  for at, AdductEntry { peak, adduct, charge, molecules, water_losses } in @adducts {
    invariant every number: Int {
      @adducts[..at].count(entry => entry.peak == number)
        == if new.adducts.has(number) { 1 } else { 0 }
    }

    if new.adducts.has(peak) { fail Disagreement { reason: :repeated_peak, peak } }
    new.adducts[peak] = Ion { adduct, charge, molecules, water_losses }
  }

  new
}

data StatusEdit is Json { revision: Int, status: Status }

fn set_status(_: SignedIn<Text>, edit tx: Tx, id: Id<Features>, sent: StatusEdit) -> Outcome {
  claim before feature_store.update(_, target, revision, change) {
    target == id
      and revision == sent.revision
      and change is :set_status(asked)
      and asked == sent.status
  }

  claim feature_store.update called
  claim if succeeds { (result is :saved(_)) == (feature_store.update returned _) }

  save(edit tx, id, sent.revision, :set_status(sent.status))
}

fn save(edit tx: Tx, id: Id<Features>, revision: Int, change: Change) -> Outcome {
  saved = feature_store.update(edit tx, id, revision, change) catch Refusal(refusal) {
    return :refused(refusal)
  }

  :saved(view(id, saved))
}

// ## Replies

data PeakView { peak: Int, mz: Int, intensity: Int }

data FeatureView {
  id: Id<Features>,
  batch_id: Int,
  name: Text,
  tolerance_ppm: Int,
  status: Status,
  revision: Int,
  neutral_mass: Int?,
  peaks: List<PeakView>,
  monoisotopic: Int?,
  isotopes: List<IsotopeEntry>,
  adducts: List<AdductEntry>,
}

FeatureView is Json { writes_null = true }

fn view(id: Id<Features>, shown: Feature) -> FeatureView {
  FeatureView {
    id,
    batch_id: shown.header.batch_id,
    name: shown.header.name,
    tolerance_ppm: shown.header.tolerance_ppm,
    status: shown.header.status,
    revision: shown.header.revision,
    neutral_mass: shown.header.neutral_mass,
    peaks: shown.peaks.map((number, peak) => PeakView {
      peak: number,
      mz: peak.mz,
      intensity: peak.intensity,
    }),
    monoisotopic: shown.assignments.monoisotopic?.peak,
    isotopes: shown.assignments.isotopes.map((peak, isotope) => IsotopeEntry {
      peak,
      neutrons: isotope.neutrons,
      of: isotope.of,
      heavy: isotope.heavy.value,
    }),
    adducts: shown.assignments.adducts.map((peak, ion) => AdductEntry {
      peak,
      adduct: ion.adduct,
      charge: ion.charge,
      molecules: ion.molecules,
      water_losses: ion.water_losses,
    }),
  }
}

type Outcome = saved(FeatureView) | refused(Refusal)

Outcome is http.Reply {
  fn respond(take self) -> http.Response {
    match self {
      :saved(saved) => http.json(200, json.encode(saved))
      :refused(refusal) => refuse(refusal)
    }
  }
}

data RefusalDetails is Json { peak: Int? = none, other_peak: Int? = none, revision: Int? = none }

fn refuse(refusal: Refusal) -> http.Response {
  match refusal {
    :stale(revision) => {
      message = "the feature is at revision {revision}"
      refusals.reply(409, "stale_revision", message, RefusalDetails { revision })
    }
    :disagrees(Disagreement { reason, peak, other_peak }) => {
      message = "peak {peak} {reason.complaint}"
      refusals.reply(422, reason.code(), message, RefusalDetails { peak, other_peak })
    }
    :nothing_to_approve =>
      refusals.reply(422, "nothing_to_approve", "the feature has no assignments", RefusalDetails {})
    :monoisotopic_needs_adduct(peak) => {
      message = "peak {peak} is monoisotopic, so it needs an adduct if any other peak has one"
      refusals.reply(422, "monoisotopic_needs_adduct", message, RefusalDetails { peak })
    }
  }
}
