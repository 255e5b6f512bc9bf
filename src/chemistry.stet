// The arithmetic of ions. Every mass and m/z is a whole number of microdaltons, and only one
// molecule's share of an ion is rounded. The ranges are far beyond metabolomics, and keep every
// product within an Int.
must only panic explicitly

import json { Json }
import sql { Row }
import ./rules

pub type Mz = Int where 1 <= it <= 100_000_000_000
pub type Ppm = Int where 0 <= it <= 1_000
pub type Neutrons = Int where 1 <= it <= 100

// How many charges an ion has. Their sign follows from its adduct.
pub type Charge = Int where 1 <= it <= 20

pub type Molecules = Int where 1 <= it <= 3
pub type WaterLosses = Int where 0 <= it <= 3
pub type ImpliedMass = Int where 1 <= it <= 3_000_000_000_000

// Carbon-13 less carbon-12.
pub const carbon_13_spacing = 1_003_355

pub const water_mass = 18_010_565

// `shift` is the mass that the molecule gains with each charge, allowing for the electron.
pub table Adduct | shift: Int | formula: Str | polarity: Str {
  proton_gain    | 1_007_276  | "H"          | "+"
  sodium_gain    | 22_989_221 | "Na"         | "+"
  potassium_gain | 38_963_158 | "K"          | "+"
  ammonium_gain  | 18_033_826 | "NH4"        | "+"
  proton_loss    | -1_007_276 | "H"          | "-"
  chloride_gain  | 34_969_401 | "Cl"         | "-"
  formate_gain   | 44_998_203 | "HCOO"       | "-"
  acetate_gain   | 59_013_853 | "CH3COO"     | "-"
}

pub Adduct is Json, Row

// An ion has its adduct once for each charge, so two proton gains make [M+2H]2+. The water
// losses are the whole ion's, and not each molecule's.
pub data Ion {
  adduct: Adduct,
  charge: Charge,
  molecules: Molecules = 1,
  water_losses: WaterLosses = 0,
}

pub Ion is Json, Row

// Returns the mass of the molecule that would be seen at `mz` as this ion, or none if the peak is
// too light for that. It's rounded to the nearest microdalton, and a half goes up.
pub fn Ion.neutral_mass(self, mz: Mz) -> ImpliedMass? {
  // An ion that's made from molecules of this mass weighs what was measured, to within half a
  // microdalton for each molecule.
  claim if result is some(mass) {
    2 * (@molecules * mass - @water_losses * water_mass + @charge * (@adduct.shift - mz)).abs()
      <= @molecules
  }

  if mz <= @adduct.shift { return none }

  total = (mz - @adduct.shift) * @charge + water_mass * @water_losses
  rounded = (2 * total + @molecules) / (2 * @molecules)
  if rounded == 0 { none } else { rounded }
}

// Returns the ion as chemists write it, such as [M+Na]+ or [2M+2H-2H2O]2+.
pub fn Ion.notation(self) -> Text {
  count = written_count(@charge)
  direction = if @adduct.shift > 0 { "+" } else { "-" }
  water: Text = if @water_losses == 0 { "" } else { "-{written_count(@water_losses)}H2O" }
  changes = "{direction}{count}{@adduct.formula}{water}"
  "[{written_count(@molecules)}M{changes}]{count}{@adduct.polarity}"
}

// A formula leaves out a count of one.
fn written_count(count: Int) -> Text {
  if count == 1 { "" } else { "{count}" }
}

// The tolerance is a share of the smaller mass.
pub fn masses_agree(a: ImpliedMass, b: ImpliedMass, tolerance: Ppm) -> Bool {
  is_within(max(a, b), min(a, b), tolerance)
}

// The heavy atoms other than carbon-13, in the order that a label lists them. `adds` is how much
// more one weighs than its element's lightest isotope.
pub table Atom | symbol: Str | neutrons: Int | adds: Int {
  nitrogen_15  | "15N"       | 1             | 997_035
  oxygen_18    | "18O"       | 2             | 2_004_245
  sulfur_34    | "34S"       | 2             | 1_995_796
  chlorine_37  | "37Cl"      | 2             | 1_997_050
  potassium_41 | "41K"       | 2             | 1_998_119
  bromine_81   | "81Br"      | 2             | 1_997_952
}

pub Atom is Shown {
  fn text(self) -> Text { @symbol }
}

pub Atom is FromText {
  fn read(text: Str) -> Atom? { Atom.all.first_where(atom => atom.symbol == text) }
}

pub type AtomCount = Int where 1 <= it <= 100
pub type Heavy = Map<Atom, AtomCount>

// How much more an isotope's ion weighs than the one that it's an isotope of.
pub type Spacing = Int where 1 <= it <= 100 * carbon_13_spacing

// Returns none if the heavy atoms have more neutrons than the total.
pub fn isotope_spacing(neutrons: Neutrons, heavy: Heavy) -> Spacing? {
  claim (result is none) == (rules.heavy_neutrons(heavy) > neutrons)
  claim if result is some(spacing) { spacing == rules.spacing_of(neutrons, heavy) }

  // Whatever its atoms are, a peak that's labelled M+5 is five daltons heavier, to the nearest one.
  claim if result is some(spacing) { (spacing - neutrons * 1_000_000).abs() < 500_000 }

  carbons = neutrons - neutrons_in(heavy)
  if carbons < 0 { return none }

  carbons * carbon_13_spacing + Atom.all.sum(atom => count_of(atom, heavy) * atom.adds)
}

// Returns a label such as M+1 or M+5 (13C 37Cl2).
pub fn isotope_notation(neutrons: Int, heavy: Heavy) -> Text {
  if heavy.is_empty() { return "M+{neutrons}" }

  var atoms = List<Text>()
  accounted = neutrons_in(heavy)
  if neutrons > accounted { atoms.push("13C{written_count(neutrons - accounted)}") }
  for atom in Atom.all {
    if heavy.get(atom) is some(count) { atoms.push("{atom}{written_count(count)}") }
  }

  "M+{neutrons} ({atoms.join(" ")})"
}

fn neutrons_in(heavy: Heavy) -> Int { Atom.all.sum(atom => count_of(atom, heavy) * atom.neutrons) }

fn count_of(atom: Atom, heavy: Heavy) -> Int { heavy.get(atom) else 0 }

pub fn is_at_isotope_spacing(
  mz: Mz,
  parent_mz: Mz,
  spacing: Spacing,
  charge: Charge,
  tolerance: Ppm,
) -> Bool {
  // This compares the ions' masses, since their spacing in m/z may not be a whole number.
  expected = parent_mz * charge + spacing

  // At a high m/z, a wide tolerance would reach below the peak that it's an isotope of.
  mz > parent_mz and is_within(mz * charge, expected, tolerance)
}

fn is_within(mass: ImpliedMass, expected: ImpliedMass, tolerance: Ppm) -> Bool {
  (mass - expected).abs() * 1_000_000 <= expected * tolerance
}
