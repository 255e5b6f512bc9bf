// The arithmetic of ions. Every mass and m/z is a whole number of microdaltons, so nothing is
// rounded. The ranges are far beyond metabolomics, and keep every product within an Int.
must only panic explicitly

import json { Json }
import sql { Row }

pub type Mz = Int where 1 <= it <= 100_000_000_000
pub type Ppm = Int where 0 <= it <= 1_000
pub type Neutrons = Int where 1 <= it <= 100

// How many charges an ion has. Their sign follows from its adduct.
pub type Charge = Int where 1 <= it <= 20

// An implied mass is zero or less if the adduct weighs as much as the whole ion.
pub type ImpliedMass = Int where -2_000_000_000 <= it <= 3_000_000_000_000

// Carbon-13 less carbon-12.
pub const neutron_spacing = 1_003_355

// `shift` is the mass that the molecule gains with each charge, allowing for the electron.
pub table Adduct | shift: Int | formula: Str | polarity: Str {
  proton_gain    | 1_007_276  | "H"          | "+"
  sodium_gain    | 22_989_221 | "Na"         | "+"
  potassium_gain | 38_963_158 | "K"          | "+"
  ammonium_gain  | 18_033_826 | "NH4"        | "+"
  proton_loss    | -1_007_276 | "H"          | "-"
  chloride_gain  | 34_969_401 | "Cl"         | "-"
  formate_gain   | 44_998_203 | "HCOO"       | "-"
  acetate_gain   | 59_013_853 | "CH3COO"     | "-"
}

pub Adduct is Json, Row

// An ion has its adduct once for each charge, so two proton gains make [M+2H]2+.
pub data Ion { adduct: Adduct, charge: Charge }
pub Ion is Row

// Returns the mass of the molecule that would be seen at `mz` as this ion.
pub fn Ion.neutral_mass(self, mz: Mz) -> ImpliedMass { (mz - @adduct.shift) * @charge }

// Returns the ion as chemists write it, such as [M+Na]+.
pub fn Ion.notation(self) -> Text {
  count: Text = if @charge == 1 { "" } else { "{@charge}" }
  direction = if @adduct.shift > 0 { "+" } else { "-" }
  "[M{direction}{count}{@adduct.formula}]{count}{@adduct.polarity}"
}

// The tolerance is a share of the smaller mass.
pub fn masses_agree(a: ImpliedMass, b: ImpliedMass, tolerance: Ppm) -> Bool {
  is_within(max(a, b), min(a, b), tolerance)
}

pub fn is_at_isotope_spacing(
  mz: Mz,
  monoisotopic_mz: Mz,
  neutrons: Neutrons,
  charge: Charge,
  tolerance: Ppm,
) -> Bool {
  // This compares the ions' masses, since their spacing in m/z may not be a whole number.
  expected = monoisotopic_mz * charge + neutrons * neutron_spacing

  // At a high m/z, a wide tolerance would reach below the monoisotopic peak.
  mz > monoisotopic_mz and is_within(mz * charge, expected, tolerance)
}

fn is_within(mass: ImpliedMass, expected: ImpliedMass, tolerance: Ppm) -> Bool {
  (mass - expected).abs() * 1_000_000 <= expected * tolerance
}
