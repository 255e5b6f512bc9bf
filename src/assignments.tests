import ./chemistry { Adduct }

// Glucose: 1 is [M+H]+, 2 and 3 are its isotopes, 4 is [M+Na]+, 5 is [M+K]+, 6 is [M+2H]2+, and 7
// is that one's first isotope.
fn glucose() -> Peaks {
  mzs: List<Mz> = [
    181_070_664, 182_074_019, 183_077_374, 203_052_609, 219_026_546, 91_038_970, 91_540_647,
  ]
  var peaks = Peaks()
  for at, mz in mzs { peaks[at + 1] = Peak { mz, intensity: 100 } }
  peaks
}

fn assigned(
  monoisotopic: Int?,
  isotopes: [(Int, Neutrons)],
  adducts: [(Int, Adduct, Charge)],
) -> Assignments {
  Assignments {
    monoisotopic: monoisotopic.map(peak => Monoisotopic { peak }),
    isotopes: Map.of(isotopes, ((peak, neutrons)) => (peak, Isotope { neutrons })),
    adducts: Map.of(adducts, ((peak, adduct, charge)) => (peak, Ion { adduct, charge })),
  }
}

fn verdict(assignments: Assignments, peaks: Peaks = glucose()) -> (Reason, Int, Int?)? {
  assignments.check(peaks, 5) catch e {
    if e.reason == :isotope_off_spacing {
      expect e.complaint().contains("monoisotopic")
        == (e.other_peak == assignments.monoisotopic?.peak)
    }

    return (e.reason, e.peak, e.other_peak)
  }

  none
}

test "right assignments pass, and so do none at all" {
  adducts: List<(Int, Adduct, Charge)> = [
    (1, :proton_gain, 1),
    (4, :sodium_gain, 1),
    (5, :potassium_gain, 1),
    (6, :proton_gain, 2),
  ]
  expect verdict(assigned(1, [(2, 1), (3, 2)], adducts)) is none
  expect verdict(assigned(1, [], [])) is none
  expect verdict(Assignments {}) is none
}

test "a peak that the feature doesn't have is named" {
  expect verdict(assigned(9, [], [])) is some((:unknown_peak, 9, none))
  expect verdict(assigned(1, [(9, 1)], [])) is some((:unknown_peak, 9, none))
  expect verdict(assigned(1, [], [(0, :proton_gain, 1)])) is some((:unknown_peak, 0, none))
}

test "any assignment needs a monoisotopic peak" {
  expect verdict(assigned(none, [(2, 1)], [])) is some((:no_monoisotopic_peak, 2, none))
  expect verdict(assigned(none, [], [(4, :sodium_gain, 1)]))
    is some((:no_monoisotopic_peak, 4, none))
}

test "an isotope that's out of place is named" {
  expect verdict(assigned(1, [(2, 1), (3, 1)], [])) is some((:isotope_off_spacing, 3, some(1)))
  expect verdict(assigned(2, [(1, 1)], [])) is some((:isotope_off_spacing, 1, some(2)))
  expect verdict(assigned(1, [(1, 1)], [])) is some((:isotope_off_spacing, 1, some(1)))
}

test "the monoisotopic peak's isotopes are spaced by its charge" {
  expect verdict(assigned(6, [(7, 1)], [(6, :proton_gain, 2)])) is none
  expect verdict(assigned(6, [(7, 1)], [])) is some((:isotope_off_spacing, 7, some(6)))
}

fn Assignments.with_parent(take self, peak: Int, parent: Int) -> Assignments {
  var changed = self
  changed.isotopes[peak].of = parent
  changed
}

test "another ion's isotope isn't spaced by the monoisotopic peak's charge" {
  adducts: List<(Int, Adduct, Charge)> = [(1, :proton_gain, 1), (6, :proton_gain, 2)]
  expect verdict(assigned(1, [(7, 1)], adducts).with_parent(7, 6)) is none
  expect verdict(assigned(6, [(2, 1)], adducts).with_parent(2, 1)) is none
  expect verdict(assigned(6, [(2, 2)], adducts).with_parent(2, 1))
    is some((:isotope_off_spacing, 2, some(1)))
}

test "an isotope of an isotope is refused, even at the right spacing" {
  expect verdict(assigned(1, [(2, 1), (3, 1)], []).with_parent(3, 2))
    is some((:isotope_without_ion, 3, some(2)))
}

test "the monoisotopic peak is never an isotope, and the refusal goes by what it's one of" {
  expect verdict(assigned(2, [(2, 1)], [(1, :proton_gain, 1)]).with_parent(2, 1))
    is some((:monoisotopic_is_isotope, 2, some(1)))
  expect verdict(assigned(2, [(2, 1)], []).with_parent(2, 1))
    is some((:isotope_without_ion, 2, some(1)))
  expect verdict(assigned(2, [(2, 1)], []).with_parent(2, 2))
    is some((:isotope_off_spacing, 2, some(2)))
}

test "an isotope can't have an adduct" {
  expect verdict(assigned(1, [(2, 1)], [(2, :proton_gain, 1)]))
    is some((:isotope_has_adduct, 2, none))
}

test "an adduct that weighs as much as its ion is refused" {
  sodium = Map.of_pairs([(1, Peak { mz: 22_989_221, intensity: 1 })])
  adduct: Adduct = each(:sodium_gain, :potassium_gain)
  expect verdict(assigned(1, [], [(1, adduct, 1)]), sodium) is some((:no_neutral_mass, 1, none))
}

test "the odd adduct out is named, wherever it's listed" {
  var adducts: List<(Int, Adduct, Charge)> = [
    (1, :proton_gain, 1),
    (4, :sodium_gain, 1),
    (5, :potassium_gain, 1),
  ]
  wrong = each(0..3)
  adducts[wrong].1 = :ammonium_gain
  expect verdict(assigned(1, [], adducts)) is some((:adducts_disagree, peak, _))
    and peak == adducts[wrong].0
}

test "of two adducts that disagree, the monoisotopic peak's is spared" {
  adducts: List<(Int, Adduct, Charge)> = [(1, :proton_gain, 1), (4, :potassium_gain, 1)]
  expect verdict(assigned(1, [], adducts)) is some((:adducts_disagree, 4, some(1)))
  expect verdict(assigned(4, [], adducts)) is some((:adducts_disagree, 1, some(4)))
}

test "two adducts that each agree with a third still have to agree with each other" {
  var peaks = glucose()
  peaks[4].mz += 800
  peaks[5].mz -= 800
  adducts: List<(Int, Adduct, Charge)> = [
    (1, :proton_gain, 1),
    (4, :sodium_gain, 1),
    (5, :potassium_gain, 1),
  ]
  expect verdict(assigned(1, [], adducts[..2]), peaks) is none
  expect verdict(assigned(1, [], [adducts[0], adducts[2]]), peaks) is none
  expect verdict(assigned(1, [], adducts), peaks) is some((:adducts_disagree, 5, some(4)))
}

test "the neutral mass is the monoisotopic peak's, or else the smallest" {
  var peaks = glucose()
  peaks[4].mz -= 100
  peaks[5].mz -= 200
  adducts: List<(Int, Adduct, Charge)> = [
    (1, :proton_gain, 1),
    (4, :sodium_gain, 1),
    (5, :potassium_gain, 1),
  ]
  expect assigned(1, [], adducts).neutral_mass(peaks) == 180_063_388
  expect assigned(1, [], adducts[1..]).neutral_mass(peaks) == 180_063_188
  expect assigned(1, [(2, 1)], []).neutral_mass(peaks) is none
}
