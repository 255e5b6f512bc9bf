// An edit as a curator sends it, and the assignments that it stands for.
import json { Json }
import ./assignments { Assignments, Disagreement, Isotope, Monoisotopic }
import ./chemistry { Adduct, Charge, Heavy, Ion, Molecules, Neutrons, WaterLosses }

pub data IsotopeEntry { peak: Int, neutrons: Neutrons, of: Int? = none, heavy: Heavy = Map() }
pub IsotopeEntry is Json { omits_defaults = true }

pub data AdductEntry {
  peak: Int,
  adduct: Adduct,
  charge: Charge,
  molecules: Molecules = 1,
  water_losses: WaterLosses = 0,
}

pub AdductEntry is Json { omits_defaults = true }

// This is an Int? in JSON, except that it has to be sent, even if it's null.
pub data PeakOrNull { peak: Int? }

pub PeakOrNull is StandIn {
  fn stand_in(self) -> Int? { @peak }
  fn from_stand_in(take peak: Int?) -> PeakOrNull? { PeakOrNull { peak } }
}

// No field is optional or has a default, so that a client can't erase one by leaving it out.
pub data AssignmentsEdit is Json {
  revision: Int,
  monoisotopic: PeakOrNull,
  isotopes: List<IsotopeEntry>,
  adducts: List<AdductEntry>,
}

// Whether `assigned` has all that the request lists, and nothing else.
pub spec fn AssignmentsEdit.describes(self, assigned: Assignments) -> Bool {
  assigned.monoisotopic?.peak == @monoisotopic.peak
    and every entry in @isotopes {
      assigned.isotopes.get(entry.peak) == Isotope {
        neutrons: entry.neutrons,
        of: if entry.of == @monoisotopic.peak { none } else { entry.of },
        heavy: json.AsText(entry.heavy),
      }
    }
    and every entry in @adducts {
      assigned.adducts.get(entry.peak) == Ion {
        adduct: entry.adduct,
        charge: entry.charge,
        molecules: entry.molecules,
        water_losses: entry.water_losses,
      }
    }
    and every peak, _ in assigned.isotopes { @isotopes.any(entry => entry.peak == peak) }
    and every peak, _ in assigned.adducts { @adducts.any(entry => entry.peak == peak) }
}

// Whether one of the lists has this peak twice.
pub spec fn AssignmentsEdit.repeats(self, peak: Int) -> Bool {
  @isotopes.count(entry => entry.peak == peak) > 1
    or @adducts.count(entry => entry.peak == peak) > 1
}

pub fn AssignmentsEdit.to_assignments(self) -> Assignments fails Disagreement {
  claim if succeeds {
    @describes(result) and every peak: Int { not @repeats(peak) }
  }

  claim if fails refusal { refusal.reason == :repeated_peak and @repeats(refusal.peak) }

  var new = Assignments { monoisotopic: @monoisotopic.peak.map(peak => Monoisotopic { peak }) }
  for at, IsotopeEntry { peak, neutrons, of, heavy } in @isotopes {
    invariant every number: Int {
      @isotopes[..at].count(entry => entry.peak == number)
        == if new.isotopes.has(number) { 1 } else { 0 }
    }

    if new.isotopes.has(peak) { fail Disagreement { reason: :repeated_peak, peak } }

    // Replies, the sheet and the table's key all count on none for the monoisotopic peak.
    parent = if of == @monoisotopic.peak { none } else { of }
    new.isotopes[peak] = Isotope { neutrons, of: parent, heavy: json.AsText(heavy) }
  }

  for at, AdductEntry { peak, adduct, charge, molecules, water_losses } in @adducts {
    invariant every number: Int {
      @adducts[..at].count(entry => entry.peak == number)
        == if new.adducts.has(number) { 1 } else { 0 }
    }

    if new.adducts.has(peak) { fail Disagreement { reason: :repeated_peak, peak } }
    new.adducts[peak] = Ion { adduct, charge, molecules, water_losses }
  }

  new
}
