// The sheet of a batch's approved features, for the people who build the compound library.
import csv
import server/db
import server/http { SignedIn }
import server/row_ids { Id }
import server/sheets
import server/verbs { Verbs }
import ./batches { Batches }
import ./chemistry { Ion }
import ./feature_store { AdductPeak, Approved }

pub fn add_routes(edit router: http.Router<Text>) {
  router.with(http.Options { time_limit: 2m, priority: :low }, group => {
    group.read("GET /batches/:batch_id/approved.csv", export_approved)
  })
}

// The sheet has daltons, as a chemist expects. Six places hold a microdalton exactly.
type Daltons = Decimal(6)

data SheetRow {
  feature_id: Int,
  name: Text,
  revision: Int,
  neutral_mass: Daltons?,
  monoisotopic_mz: Daltons,
  monoisotopic_adduct: Text?,
  isotopes: Text,
  other_adducts: Text,
}

SheetRow is csv.Csv

fn export_approved(_: SignedIn<Text>, batch_id: Id<Batches>) -> http.Response {
  batch = db.snapshot(tx => batches.find(edit tx, batch_id))
  var sheet = csv.Writer.for_people(',')
  sheet.write_header<SheetRow>()
  db.each_batch(feature_store.select_approved(batch), features => {
    for approved in features {
      sheet.write_record(row_for(approved)) catch e { fail e.error() }
    }
  })

  sheets.download("batch-{batch_id.value}-approved.csv", sheet)
}

fn row_for(approved: Approved) -> SheetRow {
  adducts = approved.adducts.value
  SheetRow {
    feature_id: approved.id,
    name: approved.name,
    revision: approved.revision,
    neutral_mass: approved.neutral_mass.map(mass => Daltons.units(mass)),
    monoisotopic_mz: Daltons.units(approved.monoisotopic_mz),
    monoisotopic_adduct: adducts
      .first_where(peak => peak.is_monoisotopic)
      .map(peak => notation(peak)),
    isotopes: approved.isotopes.value
      .map(peak => "M+{peak.neutrons} {Daltons.units(peak.mz)}")
      .join("; "),
    other_adducts: adducts
      .filter(peak => not peak.is_monoisotopic)
      .map(peak => "{notation(peak)} {Daltons.units(peak.mz)}")
      .join("; "),
  }
}

fn notation(peak: AdductPeak) -> Text {
  Ion { adduct: peak.adduct, charge: peak.charge }.notation()
}
