import ./assignments { Isotope, Monoisotopic, Peak }

fn glucose() -> Feature {
  peaks = Map.of_pairs([
    (1, Peak { mz: 181_070_664, intensity: 100 }),
    (2, Peak { mz: 182_074_019, intensity: 7 }),
  ])
  Feature { header: Header { tolerance_ppm: 5 }, peaks }
}

// Peak 1 is monoisotopic, and peak 2 is its isotope, which is right for one neutron.
fn with_isotope(neutrons: chemistry.Neutrons) -> Assignments {
  Assignments {
    monoisotopic: Monoisotopic { peak: 1 },
    isotopes: Map.of_pairs([(2, Isotope { neutrons })]),
  }
}

test "each saved set replaces the last, and makes a new revision" {
  var edited = glucose()
  edited.apply(1, :assign(with_isotope(1)))
  expect edited.assignments == with_isotope(1) and edited.header.revision == 2
  edited.apply(2, :assign(Assignments {}))
  expect edited.assignments == Assignments {} and edited.header.revision == 3
}

test "a refused change leaves the feature as it was" {
  var edited = glucose()
  edited.apply(1, :assign(with_isotope(1)))
  before = copy edited
  expect edited.apply(2, :assign(with_isotope(2))) fails :disagrees(Disagreement { peak: 2, .. })
  expect edited.apply(each(1, 3), :assign(Assignments {})) fails :stale(2)
  expect edited == before
}

test "a feature can take any tolerance that its assignments fit" {
  // The isotope is 3.3 ppm too high.
  var drifted = glucose()
  drifted.peaks[2].mz += 600
  drifted.check_tolerance(0)

  drifted.apply(1, :assign(with_isotope(1)))
  drifted.check_tolerance(each(4, 5, 1_000))
  expect drifted.check_tolerance(each(0, 3)) fails Disagreement {
    reason: :isotope_off_spacing,
    peak: 2,
    other_peak: some(1),
    is_other_monoisotopic: true,
  }
}
