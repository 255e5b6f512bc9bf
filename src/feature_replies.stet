// The replies that show a feature, or refuse a change to it.
import json { Json }
import server/http
import server/row_ids { Id }
import ./assignments { Disagreement }
import ./assignments_edit { AdductEntry, IsotopeEntry }
import ./feature { Feature, Refusal, Status }
import ./feature_store { Features }
import ./refusals

pub data PeakView { peak: Int, mz: Int, intensity: Int }

pub data FeatureView {
  id: Id<Features>,
  batch_id: Int,
  name: Text,
  tolerance_ppm: Int,
  status: Status,
  revision: Int,
  neutral_mass: Int?,
  peaks: List<PeakView>,
  monoisotopic: Int?,
  isotopes: List<IsotopeEntry>,
  adducts: List<AdductEntry>,
}

pub FeatureView is Json { writes_null = true }

pub fn view(id: Id<Features>, shown: Feature) -> FeatureView {
  FeatureView {
    id,
    batch_id: shown.header.batch_id,
    name: shown.header.name,
    tolerance_ppm: shown.header.tolerance_ppm,
    status: shown.header.status,
    revision: shown.header.revision,
    neutral_mass: shown.header.neutral_mass,
    peaks: shown.peaks.map((number, peak) => PeakView {
      peak: number,
      mz: peak.mz,
      intensity: peak.intensity,
    }),
    monoisotopic: shown.assignments.monoisotopic?.peak,
    isotopes: shown.assignments.isotopes.map((peak, isotope) => IsotopeEntry {
      peak,
      neutrons: isotope.neutrons,
      of: isotope.of,
      heavy: isotope.heavy.value,
    }),
    adducts: shown.assignments.adducts.map((peak, ion) => AdductEntry {
      peak,
      adduct: ion.adduct,
      charge: ion.charge,
      molecules: ion.molecules,
      water_losses: ion.water_losses,
    }),
  }
}

pub type Outcome = saved(FeatureView) | refused(Refusal)

pub Outcome is http.Reply {
  fn respond(take self) -> http.Response {
    match self {
      :saved(saved) => http.json(200, json.encode(saved))
      :refused(refusal) => refuse(refusal)
    }
  }
}

data RefusalDetails is Json { peak: Int? = none, other_peak: Int? = none, revision: Int? = none }

fn refuse(refusal: Refusal) -> http.Response {
  match refusal {
    :stale(revision) => {
      message = "the feature is at revision {revision}"
      refusals.reply(409, "stale_revision", message, RefusalDetails { revision })
    }
    :disagrees(disagreement) => {
      Disagreement { reason, peak, other_peak, .. } = disagreement
      message = "peak {peak} {disagreement.complaint()}"
      refusals.reply(422, reason.name, message, RefusalDetails { peak, other_peak })
    }
    :nothing_to_approve =>
      refusals.reply(422, "nothing_to_approve", "the feature has no assignments", RefusalDetails {})
    :monoisotopic_needs_adduct(peak) => {
      message = "peak {peak} is monoisotopic, so it needs an adduct if any other peak has one"
      refusals.reply(422, "monoisotopic_needs_adduct", message, RefusalDetails { peak })
    }
  }
}
