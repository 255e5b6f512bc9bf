// What a curator says about a feature's peaks, and the check that finds a peak that disagrees.
must only panic explicitly

import json
import sql { Row }
import ./chemistry { Charge, Heavy, ImpliedMass, Ion, Mz, Neutrons, Ppm }
import ./rules

pub type Intensity = Int where it >= 0
pub data Peak { mz: Mz, intensity: Intensity }
pub Peak is Row

// A feature's peaks, by their numbers.
pub type Peaks = Map<Int, Peak>

pub data Monoisotopic { peak: Int }
pub Monoisotopic is Row

// `of` is the peak that this is an isotope of, and none stands for the monoisotopic peak. Any of
// the neutrons that `heavy` doesn't account for are carbon-13's.
pub data Isotope {
  neutrons: Neutrons,
  of: Int? = none,
  heavy: json.AsText<Heavy> = json.AsText(Heavy()),
}

pub Isotope is Row { of as "of_peak" }

// The Maps' keys are peaks' numbers. A peak that isn't mentioned is unassigned.
pub data Assignments {
  monoisotopic: Monoisotopic? = none,
  isotopes: Map<Int, Isotope> = Map(),
  adducts: Map<Int, Ion> = Map(),
}

pub table Reason          | complaint: Str {
  unknown_peak            | "isn't one of this feature's"
  repeated_peak           | "is listed twice"
  no_monoisotopic_peak    | "is assigned, but no peak is marked as monoisotopic"
  isotope_has_adduct      | "is an isotope, so it can't have an adduct of its own"
  isotope_without_ion     | "is an isotope of a peak that isn't monoisotopic and has no adduct"
  monoisotopic_is_isotope | "is monoisotopic, so it can't be an isotope of another peak"
  too_few_neutrons        | "has fewer neutrons than its heavy atoms account for"
  isotope_off_spacing     | "isn't at its spacing above the peak that it's an isotope of"
  no_neutral_mass         | "is too light for its adduct"
  adducts_disagree        | "implies a neutral mass that's out of tolerance with another peak's"
}

// `other_peak` is the one that `peak` was compared with.
pub data Disagreement {
  reason: Reason,
  peak: Int,
  other_peak: Int? = none,
  is_other_monoisotopic: Bool = false,  // only set for `isotope_off_spacing`
}

// Returns what's wrong with the peak, in words that follow its number.
pub fn Disagreement.complaint(self) -> Str {
  if @reason == :isotope_off_spacing and @is_other_monoisotopic {
    "isn't above the monoisotopic peak at its neutron count's spacing"
  } else {
    @reason.complaint
  }
}

// Fails with a peak that disagrees, unless these assignments may be saved.
pub fn Assignments.check(self, peaks: Peaks, tolerance: Ppm) fails Disagreement {
  claim succeeds == rules.are_consistent(self, peaks, tolerance)
  claim if fails refusal { rules.is_justified(refusal, self, peaks, tolerance) }

  for number, isotope in @isotopes {
    _ = mz_of(peaks, number)
    if isotope.of is some(parent) { _ = mz_of(peaks, parent) }
  }

  for number, _ in @adducts {
    _ = mz_of(peaks, number)
    if @isotopes.has(number) {
      fail Disagreement { reason: :isotope_has_adduct, peak: number }
    }
  }

  monoisotopic = @monoisotopic else {
    peak = (@isotopes.keys() + @adducts.keys()).min() else return
    fail Disagreement { reason: :no_monoisotopic_peak, peak }
  }

  // A wrong charge also moves the isotopes, so look for that first.
  @check_adducts(peaks, monoisotopic.peak, tolerance)
  @check_isotopes(peaks, monoisotopic.peak, tolerance)
}

// Returns the mass that stands for the feature. That's the one that the monoisotopic peak implies,
// or if that peak has no adduct, the smallest.
pub fn Assignments.neutral_mass(self, peaks: Peaks) -> Int? {
  claim rules.is_neutral_mass(result, self, peaks)
  claim if result is some(chosen) { rules.is_preferred_mass(chosen, self, peaks) }

  masses = @neutral_masses(peaks)
  if @monoisotopic is some(monoisotopic) and masses.get(monoisotopic.peak) is some(mass) {
    return mass
  }

  try masses.values().min()
}

fn mz_of(peaks: Peaks, number: Int) -> Mz {
  peaks.get(number)?.mz else fail Disagreement { reason: :unknown_peak, peak: number }
}

fn Assignments.check_isotopes(self, peaks: Peaks, monoisotopic: Int, tolerance: Ppm) {
  proved require @monoisotopic?.peak == monoisotopic
  proved require every number, _ in @isotopes { peaks.has(number) and not @adducts.has(number) }

  claim succeeds
    == (peaks.has(monoisotopic) and rules.has_isotopes_in_place(self, peaks, tolerance))
  claim if fails refusal { rules.is_justified(refusal, self, peaks, tolerance) }

  _ = mz_of(peaks, monoisotopic)
  for peak, isotope in @isotopes {
    parent = isotope.of else monoisotopic
    if parent != monoisotopic and not @adducts.has(parent) {
      fail Disagreement { reason: :isotope_without_ion, peak, other_peak: parent }
    }

    if parent != monoisotopic and peak == monoisotopic {
      fail Disagreement { reason: :monoisotopic_is_isotope, peak, other_peak: parent }
    }

    spacing = chemistry.isotope_spacing(isotope.neutrons, isotope.heavy.value)
      else fail Disagreement { reason: :too_few_neutrons, peak }
    (mz, parent_mz) = (mz_of(peaks, peak), mz_of(peaks, parent))
    charge: Charge = @adducts.get(parent)?.charge else 1
    if not chemistry.is_at_isotope_spacing(mz, parent_mz, spacing, charge, tolerance) {
      fail Disagreement {
        reason: :isotope_off_spacing,
        peak,
        other_peak: parent,
        is_other_monoisotopic: parent == monoisotopic,
      }
    }
  }
}

fn Assignments.check_adducts(self, peaks: Peaks, monoisotopic: Int, tolerance: Ppm) {
  proved require every number, _ in @adducts { peaks.has(number) }
  claim succeeds == rules.has_one_neutral_mass(self, peaks, tolerance)
  claim if fails refusal { rules.is_justified(refusal, self, peaks, tolerance) }

  masses = @neutral_masses(peaks)
  for peak, _ in @adducts {
    if not masses.has(peak) { fail Disagreement { reason: :no_neutral_mass, peak } }
  }

  if find_outlier(masses, monoisotopic, tolerance) is some((peak, other_peak)) {
    fail Disagreement { reason: :adducts_disagree, peak, other_peak }
  }
}

// Returns the mass that each adduct implies, by its peak's number. Any that implies none is left
// out.
fn Assignments.neutral_masses(self, peaks: Peaks) -> Map<Int, ImpliedMass> {
  claim every number: Int {
    result.get(number) == rules.implied_mass(self, peaks, number)
  }

  var masses = Map<Int, ImpliedMass>()
  for number, ion in @adducts {
    invariant every other: Int {
      masses.get(other)
        == if _rest.has(other) { none } else { rules.implied_mass(self, peaks, other) }
    }

    if peaks.get(number) is some(peak) and ion.neutral_mass(peak.mz) is some(mass) {
      masses[number] = mass
    }
  }

  masses
}

// Returns two peaks whose masses disagree. Either may be the wrong one, so the first is the peak
// that disagrees with the most others. A tie spares the monoisotopic peak, and then picks the last.
fn find_outlier(masses: Map<Int, ImpliedMass>, monoisotopic: Int, tolerance: Ppm) -> (Int, Int)? {
  claim match result {
    some((peak, other)) => masses.get(peak) is some(a)
      and masses.get(other) is some(b)
      and not chemistry.masses_agree(a, b, tolerance)
    none => every _, a in masses {
      every _, b in masses { chemistry.masses_agree(a, b, tolerance) }
    }
  }

  var outlier: (Int, Int)? = none, highest_rank = (0, false, 0)
  for peak, mass in masses {
    invariant if outlier is none {
      every done, a in masses {
        _rest.has(done) or every _, b in masses { chemistry.masses_agree(a, b, tolerance) }
      }
    }

    others =
      masses.keys().filter(other => not chemistry.masses_agree(mass, masses[other], tolerance))
    prove if others.is_empty() {
      every _, b in masses { chemistry.masses_agree(mass, b, tolerance) }
    }

    other = others.min() else continue
    rank = (others.size, peak != monoisotopic, peak)
    if outlier is none or rank > highest_rank {
      outlier = (peak, other)
      highest_rank = rank
    }
  }

  outlier
}
