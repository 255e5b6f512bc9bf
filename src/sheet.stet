// The sheet of a batch's approved features, for the people who build the compound library.
import csv
import file_changes
import io
import tasks
import time
import server/db
import server/http { Request, SignedIn }
import server/row_ids { Id }
import server/sheets
import server/verbs { Verbs }
import ./batches { Batches }
import ./chemistry
import ./query_names
import ./sheet_query { AdductPeak, Approved, IsotopePeak }

pub fn add_routes(edit router: http.Router<Text>) {
  router.with(http.Options { time_limit: 1h, priority: :low }, group => {
    // Its temporary file counts as a write, so HEAD has to be named.
    group.write_stream("GET HEAD /batches/:batch_id/approved.csv", export_approved)
  })
}

// The rest of the route's hour is for the download. Without this, a caller would wait that long for
// a database that has stopped answering.
const time_to_write = 10m

// The sheet has daltons, as a chemist expects. Six places hold a microdalton exactly.
type Daltons = Decimal(6)

const headings: List<Text> = [
  "feature_id", "name", "revision", "neutral_mass", "monoisotopic_mz", "monoisotopic_adduct",
  "isotopes", "other_adducts", "other_isotopes",
]

// The sheet is written to a temporary file, and sent once it's whole. So it needn't fit in memory,
// a failure gets its own status, and a slow download keeps no connection to the database.
fn export_approved(
  _: SignedIn<Text>,
  edit out: http.Stream,
  batch_id: Id<Batches>,
  request: Request,
) {
  if query_names.refusal(request, [], "the sheet takes no filters") is some(refusal) {
    return out.send(refusal)
  }

  file = tasks.limit_waits(time_to_write, () => write_sheet(batch_id))
  head = http.user_file_download(sheets.content_type, "batch-{batch_id.value}-approved.csv", [])
  out.send_with(head, body => {
    body.set_length(file.size())
    file.read_with(chunk => body.add(chunk))
  })
}

// The file has no name, so its space is given back once it's dropped, or if the server is killed.
fn write_sheet(batch_id: Id<Batches>) -> io.File {
  batch = db.snapshot(tx => batches.find(edit tx, batch_id))
  file = file_changes.create_unnamed(io.temp_folder())
  var sheet = csv.Writer.for_people(',')
  sheet.write_row(headings)
  file.add("\u{feff}{sheet.take_text()}")  // Excel needs this mark to read it as UTF-8.
  db.each_batch(sheet_query.select_approved(batch), features => {
    for approved in features { write_feature(edit sheet, approved) }
    file.add(sheet.take_text())
  })

  file
}

fn write_feature(edit sheet: csv.Writer, approved: Approved) {
  // This is the one way to write a row that takes formats of its own.
  sheet.write_row_with_nulls(cells_for(approved), [], [:general, name_format(approved.name)])
}

// Returns a cell for each of the headings.
fn cells_for(approved: Approved) -> List<Text> {
  (isotopes, adducts) = (approved.isotopes.value, approved.adducts.value)
  own_adduct = adducts.first_where(peak => peak.number == approved.monoisotopic_peak)
  other_adducts = adducts.filter(peak => peak.number != approved.monoisotopic_peak)
  [
    "{approved.id}",
    approved.name,
    "{approved.revision}",
    approved.neutral_mass.map(mass => "{Daltons.units(mass)}") else "",
    "{Daltons.units(approved.monoisotopic_mz)}",
    own_adduct.map(peak => peak.ion.notation()) else "",
    isotopes.filter(peak => peak.of is none).map(peak => describe_isotope(peak)).join("; "),
    other_adducts.map(peak => describe_adduct(peak)).join("; "),
    isotopes.filter_map(peak => describe_other_isotope(peak, adducts)).join("; "),
  ]
}

fn describe_adduct(peak: AdductPeak) -> Text { "{peak.ion.notation()} {Daltons.units(peak.mz)}" }

fn describe_isotope(peak: IsotopePeak) -> Text {
  "{chemistry.isotope_notation(peak.neutrons, peak.heavy)} {Daltons.units(peak.mz)}"
}

// Returns none for an isotope of the monoisotopic peak.
fn describe_other_isotope(peak: IsotopePeak, adducts: [AdductPeak]) -> Text? {
  parent = try peak.of
  ion = adducts.first_where(adduct => adduct.number == parent)
    else panic("a foreign key gives that peak an adduct")
  "{describe_isotope(peak)} of {describe_adduct(ion)}"
}

// As :words, a name is marked only if it's a formula or is written like a number. As :codes, it's
// marked if it has any digit, which would be too much for most names, such as M181T35.
fn name_format(name: Str) -> csv.ColumnFormat {
  if is_date_with_letters(name) { :codes } else { :words }
}

const digits_and_punctuation = ascii_set("0123456789 -/.,:")
const clock_suffixes: List<Text> = ["am", "pm", " a", " p"]

// Whether the name's only letters are those of an English date or time, as in SEPT2, 1 PM or
// 2027-01-07T10:00.
fn is_date_with_letters(name: Str) -> Bool {
  lower = name.trim().lower_ascii()
  if time.Date.parse(lower.cut('t').0) is not none { return true }

  suffix = clock_suffixes.first_where(ending => lower.ends_with(ending)) else ""
  words = lower.trim_suffix(suffix).split_in(digits_and_punctuation).filter(word => word != "")
  (suffix != "" or not words.is_empty()) and words.all(word => is_month(word))
}

fn is_month(word: Str) -> Bool {
  word.size >= 3 and time.month_names.any(month => month.lower_ascii().starts_with(word))
}
