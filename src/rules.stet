// The rules for a feature's assignments, in SPEC.md's own terms. The checks in assignments.stet and
// chemistry.stet are proved against these, so share nothing with them but the tables of masses.
must only panic explicitly

import ./assignments { Assignments, Disagreement, Isotope, Peaks }
import ./chemistry { Atom, Heavy, Ion, Mz, Neutrons, Ppm }

const million = 1_000_000

pub fn are_consistent(assigned: Assignments, peaks: Peaks, tolerance: Ppm) -> Bool {
  has_one_monoisotopic_peak(assigned, peaks)
    and has_isotopes_in_place(assigned, peaks, tolerance)
    and has_one_neutral_mass(assigned, peaks, tolerance)
}

// The type has no room for a second.
fn has_one_monoisotopic_peak(assigned: Assignments, peaks: Peaks) -> Bool {
  match assigned.monoisotopic {
    some(monoisotopic) => peaks.has(monoisotopic.peak)
    none => assigned.isotopes.is_empty() and assigned.adducts.is_empty()
  }
}

pub fn has_isotopes_in_place(assigned: Assignments, peaks: Peaks, tolerance: Ppm) -> Bool {
  every number, isotope in assigned.isotopes {
    not assigned.adducts.has(number)
      and assigned.monoisotopic?.peak != number
      and has_ion(assigned, isotope)
      and heavy_neutrons(isotope.heavy.value) <= isotope.neutrons
      and is_in_place(assigned, peaks, number, isotope, tolerance)
  }
}

// Returns the peak that this is an isotope of.
pub fn parent_of(assigned: Assignments, isotope: Isotope) -> Int? {
  isotope.of else assigned.monoisotopic?.peak
}

fn has_ion(assigned: Assignments, isotope: Isotope) -> Bool {
  parent_of(assigned, isotope) is some(parent)
    and (assigned.monoisotopic?.peak == parent or assigned.adducts.has(parent))
}

fn is_in_place(
  assigned: Assignments,
  peaks: Peaks,
  number: Int,
  isotope: Isotope,
  tolerance: Ppm,
) -> Bool {
  parent = parent_of(assigned, isotope) else return false
  base = peaks.get(parent) else return false
  peak = peaks.get(number) else return false
  charge = if assigned.adducts.get(parent) is some(ion) { ion.charge } else { 1 }

  // The expected m/z is base.mz + spacing / charge. Both sides are multiplied by the charge.
  expected = base.mz * charge + spacing_of(isotope.neutrons, isotope.heavy.value)
  peak.mz > base.mz
    and expected * (million - tolerance) <= peak.mz * charge * million
    and peak.mz * charge * million <= expected * (million + tolerance)
}

pub fn heavy_neutrons(heavy: Heavy) -> Int {
  Atom.all.sum(atom => if heavy.get(atom) is some(n) { n * atom.neutrons } else { 0 })
}

// This takes every neutron for carbon-13's, and then corrects for the atoms that aren't.
pub fn spacing_of(neutrons: Neutrons, heavy: Heavy) -> Int {
  neutrons * chemistry.carbon_13_spacing + Atom.all.sum(atom => {
    count = heavy.get(atom) else return 0
    count * (atom.adds - atom.neutrons * chemistry.carbon_13_spacing)
  })
}

pub fn has_one_neutral_mass(assigned: Assignments, peaks: Peaks, tolerance: Ppm) -> Bool {
  every first, _ in assigned.adducts {
    every second, _ in assigned.adducts {
      implied_mass(assigned, peaks, first) is some(a)
        and implied_mass(assigned, peaks, second) is some(b)
        and a > 0
        and a * million <= b * (million + tolerance)
    }
  }
}

// Whether assignments are ready for approval. With no adducts at all, they're an unknown ion's.
pub spec fn are_complete(assigned: Assignments) -> Bool {
  assigned.monoisotopic is some(monoisotopic)
    and (assigned.adducts.has(monoisotopic.peak) or assigned.adducts.is_empty())
}

// A feature's neutral mass is one that an adduct implies, if any does.
pub fn is_neutral_mass(mass: Int?, assigned: Assignments, peaks: Peaks) -> Bool {
  match mass {
    some(_) => any number, _ in assigned.adducts { implied_mass(assigned, peaks, number) == mass }
    none => every number, _ in assigned.adducts { implied_mass(assigned, peaks, number) is none }
  }
}

// Of those, it's the monoisotopic peak's. If that peak has no adduct, it's the smallest.
pub fn is_preferred_mass(mass: Int, assigned: Assignments, peaks: Peaks) -> Bool {
  if assigned.monoisotopic is some(monoisotopic)
      and implied_mass(assigned, peaks, monoisotopic.peak) is some(implied) {
    return mass == implied
  }

  every number, _ in assigned.adducts {
    implied_mass(assigned, peaks, number) is not some(other) or mass <= other
  }
}

// Returns none unless the peak exists, has an adduct, and is heavy enough for it.
pub fn implied_mass(assigned: Assignments, peaks: Peaks, number: Int) -> Int? {
  (peak, ion) = (try peaks.get(number), try assigned.adducts.get(number))
  without_adduct = peak.mz * ion.charge - ion.adduct.shift * ion.charge
  if without_adduct <= 0 { return none }

  // This is what all of the ion's molecules weigh together.
  total = without_adduct + ion.water_losses * chemistry.water_mass
  (whole, remainder) = (total / ion.molecules, total % ion.molecules)
  if 2 * remainder >= ion.molecules { whole + 1 } else if whole > 0 { whole } else { none }
}

// Whether the peak that a refusal names is wrong in the way that it says.
pub spec fn is_justified(
  refusal: Disagreement,
  assigned: Assignments,
  peaks: Peaks,
  tolerance: Ppm,
) -> Bool {
  peak = refusal.peak
  is_labelled = assigned.isotopes.has(peak) or assigned.adducts.has(peak)
  match refusal.reason {
    :unknown_peak => not peaks.has(peak)
      and (is_labelled
        or assigned.monoisotopic?.peak == peak
        or any _, isotope in assigned.isotopes { isotope.of == peak })
    :repeated_peak => false  // Only a request's lists can repeat one.
    :no_monoisotopic_peak => is_labelled and assigned.monoisotopic is none
    :isotope_has_adduct => assigned.isotopes.has(peak) and assigned.adducts.has(peak)
    :isotope_without_ion => assigned.isotopes.get(peak) is some(isotope)
      and refusal.other_peak == parent_of(assigned, isotope)
      and not has_ion(assigned, isotope)
    :monoisotopic_is_isotope => assigned.isotopes.get(peak) is some(isotope)
      and refusal.other_peak == parent_of(assigned, isotope)
      and assigned.monoisotopic?.peak == peak
      and refusal.other_peak != peak
    :too_few_neutrons => assigned.isotopes.get(peak) is some(isotope)
      and heavy_neutrons(isotope.heavy.value) > isotope.neutrons
    :isotope_off_spacing => assigned.isotopes.get(peak) is some(isotope)
      and refusal.other_peak == parent_of(assigned, isotope)
      and refusal.is_other_monoisotopic == (refusal.other_peak == assigned.monoisotopic?.peak)
      and not is_in_place(assigned, peaks, peak, isotope, tolerance)
    :no_neutral_mass =>
      peaks.has(peak) and assigned.adducts.has(peak) and implied_mass(assigned, peaks, peak) is none
    :adducts_disagree => refusal.other_peak is some(other)
      and implied_mass(assigned, peaks, peak) is some(a)
      and implied_mass(assigned, peaks, other) is some(b)
      and (a - b).abs() * million > min(a, b) * tolerance
  }
}
