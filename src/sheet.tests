import json
import zone

// Returns the name's cell, in the row of a feature that has this name.
fn name_cell(name: Text) -> Text {
  approved = Approved {
    id: 1,
    name,
    revision: 3,
    neutral_mass: none,
    monoisotopic_peak: 1,
    monoisotopic_mz: 195_087_652,
    isotopes: json.AsText([]),
    adducts: json.AsText([]),
  }

  var sheet = csv.Writer.for_people(',')
  write_feature(edit sheet, approved)
  csv.rows(sheet.take_text(), ',')[0][1]
}

// Ways to write a date or a time that a spreadsheet in English reads, as `zone.format` takes them.
const date_patterns: List<Text> = [
  "%b%-d", "%b-%y", "%-d-%b", "%d%b%Y", "%B %Y", "%-d %B %Y", "%b. %-d, %Y", "%-d/%b/%y %H:%M",
  "%Y-%m-%d", "%-m/%-d", "%Y-%m-%dT%H:%M:%S", "%H:%M", "%I %p", "%I:%M%p", "%b %-d %I:%M %p",
]

type MinuteOfDay = Int where 0 <= it < 24 * 60

test "a name that's any date or time is marked in the sheet" (
  date: time.Date,
  minute: MinuteOfDay,
) {
  for pattern in date_patterns {
    written = zone.format(pattern, date.start_of_day() + 1m * minute)
    for name in [copy written, written.lower_ascii(), written.upper_ascii()] {
      expect name_cell(name) == "'{name}"
    }
  }
}
