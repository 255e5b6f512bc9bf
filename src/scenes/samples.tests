// The peaks and the edits that the scenes send.
import format
import json { Json }

// ## Edits

// An edit, but for its revision. These share nothing with the server's types, and have no ranges,
// so that a test can send what has to be refused.
pub data Labels { monoisotopic: Int?, isotopes: List<Isotope> = [], adducts: List<Adduct> = [] }
pub Labels is Json { writes_null = true }

// In these two, a field that's none isn't sent.
pub data Isotope is Json { peak: Int, neutrons: Int, of: Int? = none, heavy: Atoms? = none }

pub data Adduct is Json {
  peak: Int,
  adduct: Text,
  charge: Int = 1,
  molecules: Int? = none,
  water_losses: Int? = none,
}

// Counts of heavy atoms, by their symbols.
pub type Atoms = Map<Text, Int>

pub fn atoms(symbol: Text, count: Int) -> Atoms { Map.of_pairs([(symbol, count)]) }

data Edit is Json { revision: Int, labels: format.Flat<Labels> }

pub fn edit_body(revision: Int, labels: Labels) -> Text {
  json.encode(Edit { revision, labels: format.Flat(labels) })
}

pub const no_labels = Labels { monoisotopic: none }

// ## Glucose

// Peak 1 is [M+H]+, 2 and 3 are its isotopes, and 4 is [M+Na]+.
pub const glucose: List<Int> = [181_070_664, 182_074_019, 183_077_374, 203_052_609]

// Returns those peaks, with the first isotope and [M+Na]+ this many microdaltons too high.
pub fn glucose_off_by(isotope: Int = 0, sodium: Int = 0) -> List<Int> {
  [glucose[0], glucose[1] + isotope, glucose[2], glucose[3] + sodium]
}

// Its [M+Na]+ implies a mass that's almost 8 ppm too high.
pub const drifted = glucose_off_by(sodium: 1_440)

pub const proton_on_1 = Adduct { peak: 1, adduct: "proton_gain" }
pub const one_neutron_on_2 = Isotope { peak: 2, neutrons: 1 }
pub const two_neutrons_on_3 = Isotope { peak: 3, neutrons: 2 }
pub const sodium_on_4 = Adduct { peak: 4, adduct: "sodium_gain" }
pub const potassium_on_4 = Adduct { peak: 4, adduct: "potassium_gain" }  // a mistake

pub const glucose_labels = Labels {
  monoisotopic: 1,
  isotopes: [one_neutron_on_2, two_neutrons_on_3],
  adducts: [proton_on_1, sodium_on_4],
}

pub const protonated = Labels { monoisotopic: 1, adducts: [proton_on_1] }
pub const two_adducts = Labels { monoisotopic: 1, adducts: [proton_on_1, sodium_on_4] }

// Its row in the sheet, once `glucose_labels` have been saved and approved.
pub const glucose_row: Str =
  "1|glucose|3|180.063388|181.070664|[M+H]+|M+1 182.074019; M+2 183.077374|[M+Na]+ 203.052609|"
