// A feature as a plain value, and the one way to change it.
import json { Json }
import sql { Row }
import ./assignments { Assignments, Disagreement, Peaks }
import ./chemistry { Ppm }
import ./rules

pub type Status = pending | approved | rejected
pub Status is Json, Row

// The feature's own row. `revision` goes up with each change.
pub data Header {
  batch_id: Int = 0,
  name: Text = "",
  tolerance_ppm: Ppm = 0,
  status: Status = :pending,
  revision: Int = 1,
  neutral_mass: Int? = none,  // This follows from the assignments, and is stored for searches.
}

pub Header is Row

pub data Feature {
  header: Header = Header {},
  peaks: Peaks = Map(),
  assignments: Assignments = Assignments {},
}

// What's true of every saved feature. An approved one may not be complete, if it's from a release
// that didn't ask for that.
pub fn Feature.is_valid(self) -> Bool {
  rules.are_consistent(@assignments, @peaks, @header.tolerance_ppm)
    and rules.is_neutral_mass(@header.neutral_mass, @assignments, @peaks)
    and (@header.neutral_mass is not some(mass)
      or rules.is_preferred_mass(mass, @assignments, @peaks))
    and (@header.status != :approved or @assignments.monoisotopic is not none)
}

// The compound library is never given a mass that's impossible, or that an adduct contradicts.
pub proof fn neutral_mass_fits_every_adduct(saved: Feature, number: Int) {
  require saved.is_valid() and saved.assignments.adducts.has(number)
  claim saved.header.neutral_mass is some(mass)
    and rules.implied_mass(saved.assignments, saved.peaks, number) is some(implied)
    and mass > 0
    and (implied - mass).abs() * 1_000_000 <= mass * saved.header.tolerance_ppm
}

// It's never given an isotope of an isotope, of a peak that nobody has identified, or of one that
// isn't lighter.
pub proof fn isotope_belongs_to_an_ion(saved: Feature, number: Int) {
  require saved.is_valid() and saved.assignments.isotopes.has(number)
  claim saved.assignments.monoisotopic is some(monoisotopic)
    and number != monoisotopic.peak
    and rules.parent_of(saved.assignments, saved.assignments.isotopes[number]) is some(parent)
    and (parent == monoisotopic.peak or saved.assignments.adducts.has(parent))
    and not saved.assignments.isotopes.has(parent)
    and saved.peaks[parent].mz < saved.peaks[number].mz
}

// Whether the sheet's two masses belong together, as the m/z of an ion and the mass of its
// molecule.
pub spec fn Feature.mass_fits_monoisotopic_peak(self) -> Bool {
  if @header.neutral_mass is some(mass) {
    @assignments.monoisotopic is some(monoisotopic)
      and rules.implied_mass(@assignments, @peaks, monoisotopic.peak) == mass
  }
}

// Fails with a peak that disagrees, unless the feature can take this tolerance and keep its
// assignments.
pub fn Feature.check_tolerance(self, tolerance: Ppm) fails Disagreement {
  claim succeeds == rules.are_consistent(@assignments, @peaks, tolerance)
  claim if fails refusal { rules.is_justified(refusal, @assignments, @peaks, tolerance) }

  // No feature that passes is left in a state that an edit couldn't have saved.
  claim if @is_valid() and succeeds {
    Feature { ..self, header: Header { ..@header, tolerance_ppm: tolerance } }.is_valid()
  }

  // So only a narrower tolerance has to be checked.
  claim if @is_valid() and tolerance >= @header.tolerance_ppm { succeeds }

  @assignments.check(@peaks, tolerance)
}

pub type Change = assign(Assignments) | set_status(Status)

pub type Refusal =
  | stale(current_revision: Int)
  | disagrees(Disagreement)
  | nothing_to_approve
  | monoisotopic_needs_adduct(peak: Int)

// Makes a change for a curator who was looking at `revision`.
pub fn Feature.apply(edit self, revision: Int, change: Change) fails Refusal {
  claim if (old self).is_valid() { @is_valid() }
  claim if fails { identical(self, old self) }
  claim (fails :stale(_)) == (revision != old @header.revision)
  claim if succeeds { @header.revision == revision + 1 }

  // No change alters what was measured, or the tolerance that it's judged by.
  claim identical(@peaks, old @peaks) and @header.tolerance_ppm == old @header.tolerance_ppm
  claim @header.name == old @header.name and @header.batch_id == old @header.batch_id

  // Assignments are saved exactly if they keep the rules, and then they replace all the old ones.
  claim if change is :assign(new) and revision == old @header.revision {
    succeeds == rules.are_consistent(new, @peaks, @header.tolerance_ppm)
      and (fails or identical(@assignments, new))
  }

  // Any other set is refused by naming a peak, and that peak really is wrong.
  claim if change is :assign(new) and revision == old @header.revision and fails refusal {
    refusal is :disagrees(disagreement)
      and rules.is_justified(disagreement, new, @peaks, @header.tolerance_ppm)
  }

  // Saved assignments always wait for review, even if they're the same as before.
  claim if change is :assign(_) and succeeds { @header.status == :pending }

  // The mass that searches and the sheet go by is worked out again from the new assignments.
  claim if change is :assign(new) and succeeds { @header.neutral_mass == new.neutral_mass(@peaks) }

  // A feature is only ever approved with the assignments that its approver was looking at.
  claim if succeeds and @header.status == :approved {
    change is :set_status(:approved) and identical(@assignments, old @assignments)
  }

  // No approval gives the compound library an m/z beside a neutral mass that it doesn't fit.
  claim if (old self).is_valid() and succeeds and @header.status == :approved {
    @mass_fits_monoisotopic_peak()
  }

  // Any status can follow any other, except that an approval needs assignments that are complete.
  claim if change is :set_status(status) and revision == old @header.revision {
    succeeds == (status != :approved or rules.are_complete(old @assignments))
  }

  // The refusal says what's missing.
  claim if change is :set_status(_) and revision == old @header.revision and fails refusal {
    match @assignments.monoisotopic {
      some(monoisotopic) =>
        refusal is :monoisotopic_needs_adduct(peak) and peak == monoisotopic.peak
      none => refusal is :nothing_to_approve
    }
  }

  claim if change is :set_status(status) and succeeds {
    @header.status == status
      and identical(@assignments, old @assignments)
      and @header.neutral_mass == old @header.neutral_mass
  }

  if revision != @header.revision { fail Refusal.stale(@header.revision) }
  match change {
    :assign(new) => @assign(new)
    :set_status(status) => @set_status(status)
  }

  @header.revision += 1
}

fn Feature.assign(edit self, new: Assignments) {
  new.check(@peaks, @header.tolerance_ppm) catch e { fail Refusal.disagrees(e) }
  @assignments = new
  @header.neutral_mass = new.neutral_mass(@peaks)
  @header.status = :pending
}

fn Feature.set_status(edit self, status: Status) {
  if status == :approved {
    peak = @assignments.monoisotopic?.peak else fail Refusal.nothing_to_approve
    if not @assignments.adducts.is_empty() and not @assignments.adducts.has(peak) {
      fail Refusal.monoisotopic_needs_adduct(peak)
    }
  }

  @header.status = status
}
