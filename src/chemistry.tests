// Published masses of the lightest isotopes, in daltons.
const electron = 0.000_548_579_909
const hydrogen = 1.007_825_032_23
const carbon = 12.0
const carbon_13 = 13.003_354_835_07
const nitrogen = 14.003_074_004_43
const oxygen = 15.994_914_619_57
const sodium = 22.989_769_282
const sulfur = 31.972_071_174_4
const chlorine = 34.968_852_682
const potassium = 38.963_706_486_4
const bromine = 78.918_337_6

test "each constant is the nearest microdalton to what its atoms weigh" {
  adduct = each(Adduct.all)
  daltons = match adduct {
    :proton_gain => hydrogen - electron
    :sodium_gain => sodium - electron
    :potassium_gain => potassium - electron
    :ammonium_gain => nitrogen + 4.0 * hydrogen - electron
    :proton_loss => electron - hydrogen
    :chloride_gain => chlorine + electron
    :formate_gain => hydrogen + carbon + 2.0 * oxygen + electron
    :acetate_gain => 3.0 * hydrogen + 2.0 * carbon + 2.0 * oxygen + electron
  }

  expect F64(adduct.shift) == (daltons * 1e6).round()
  expect F64(carbon_13_spacing) == ((carbon_13 - carbon) * 1e6).round()
  expect F64(water_mass) == ((2.0 * hydrogen + oxygen) * 1e6).round()
}

test "each heavy atom adds its neutrons, and the nearest microdalton to what they weigh" {
  atom = each(Atom.all)
  (light, heavy) = match atom {
    :nitrogen_15 => (nitrogen, 15.000_108_898_88)
    :oxygen_18 => (oxygen, 17.999_159_612_86)
    :sulfur_34 => (sulfur, 33.967_867_004)
    :chlorine_37 => (chlorine, 36.965_902_602)
    :potassium_41 => (potassium, 40.961_825_257_9)
    :bromine_81 => (bromine, 80.916_289_7)
  }

  expect F64(atom.adds) == ((heavy - light) * 1e6).round()
  expect F64(atom.neutrons) == (heavy - light).round()
}

test "glucose's ions all imply its mass" {
  expect Ion { adduct: :proton_gain, charge: 1 }.neutral_mass(181_070_664) == 180_063_388
  expect Ion { adduct: :sodium_gain, charge: 1 }.neutral_mass(203_052_609) == 180_063_388
  expect Ion { adduct: :proton_loss, charge: 1 }.neutral_mass(179_056_112) == 180_063_388
  expect Ion { adduct: :proton_gain, charge: 2 }.neutral_mass(91_038_970) == 180_063_388
}

test "a dimer, a trimer and an ion that has lost water imply glucose's mass too" {
  protonated = Ion { adduct: :proton_gain, charge: 1 }
  expect Ion { ..protonated, molecules: 2 }.neutral_mass(361_134_052) == 180_063_388
  expect Ion { ..protonated, molecules: 3 }.neutral_mass(541_197_440) == 180_063_388
  expect Ion { ..protonated, water_losses: 1 }.neutral_mass(163_060_099) == 180_063_388

  // The water is lost once, and not for each charge or each molecule.
  expect Ion { ..protonated, charge: 2, molecules: 2, water_losses: 2 }.neutral_mass(163_060_099)
    == 180_063_388
}

test "a molecule's share is rounded to the nearest microdalton, and has to be above zero" {
  shares: List<(Molecules, Int, Int?)> = [
    (1, 0, none),
    (1, 1, 1),
    (2, 1, 1),
    (2, 4, 2),
    (2, 5, 3),
    (3, 1, none),
    (3, 2, 1),
    (3, 4, 1),
  ]
  for (molecules, total, mass) in shares {
    expect Ion { adduct: :proton_gain, charge: 1, molecules }.neutral_mass(1_007_276 + total)
      == mass
  }
}

test "lost water doesn't make up for an m/z that isn't above the shift" {
  ion = Ion { adduct: :sodium_gain, charge: 1, water_losses: 1 }
  expect ion.neutral_mass(22_989_221) is none and ion.neutral_mass(22_989_222) == 18_010_566
}

test "masses may differ by exactly the tolerance of the smaller" {
  expect masses_agree(200_000_000, 200_001_000, 5) and masses_agree(200_001_000, 200_000_000, 5)
  expect not masses_agree(200_000_000, 200_001_001, 5)
  expect not masses_agree(200_000_000, 199_999_000, 5)
  expect masses_agree(7, 7, 0) and not masses_agree(7, 8, 0)
}

test "an isotope may be off by exactly the tolerance, either way" {
  // The isotope is expected at m/z 200.
  (parent_mz, side) = (197_993_290, each(-1, 1))
  expect is_at_isotope_spacing(200_000_000 + side * 1_000, parent_mz, 2 * carbon_13_spacing, 1, 5)
  expect not is_at_isotope_spacing(
    200_000_000 + side * 1_001,
    parent_mz,
    2 * carbon_13_spacing,
    1,
    5,
  )
}

test "an isotope's spacing is the sum over its atoms, and the other neutrons are carbon-13's" {
  heavy: Heavy = Map.of_pairs([(:chlorine_37, 2), (:nitrogen_15, 1)])
  expect isotope_spacing(4, heavy) is none
  expect isotope_spacing(5, heavy) == 4_991_135 and isotope_spacing(7, heavy) == 6_997_845
  expect isotope_spacing(100, Heavy()) == 100_335_500
  expect isotope_spacing(100, Map.of(Atom.all, atom => (atom, 100))) is none
}

test "an isotope lists carbon-13 first, and its other atoms in the table's order" {
  expect isotope_notation(2, Heavy()) == "M+2"
  expect isotope_notation(5, Map.of_pairs([(:chlorine_37, 2)])) == "M+5 (13C 37Cl2)"
  expect isotope_notation(13, Map.of(Atom.all.reversed(), atom => (atom, 1)))
    == "M+13 (13C2 15N 18O 34S 37Cl 41K 81Br)"
}

test "a second charge halves the spacing" {
  expect is_at_isotope_spacing(91_540_647, 91_038_970, carbon_13_spacing, 2, 1)
  expect not is_at_isotope_spacing(91_540_647, 91_038_970, carbon_13_spacing, 1, 1)
}

test "an isotope is above its parent peak, however wide the tolerance" {
  expect is_at_isotope_spacing(5_000_000_001, 5_000_000_000, carbon_13_spacing, 1, 1_000)
  expect not is_at_isotope_spacing(5_000_000_000, 5_000_000_000, carbon_13_spacing, 1, 1_000)
}

test "an ion is written as chemists write it" {
  expect Adduct.all.map(adduct => Ion { adduct, charge: 1 }.notation()).join(" ")
    == "[M+H]+ [M+Na]+ [M+K]+ [M+NH4]+ [M-H]- [M+Cl]- [M+HCOO]- [M+CH3COO]-"
  expect Ion { adduct: :proton_loss, charge: 2 }.notation() == "[M-2H]2-"
  expect Ion { adduct: :sodium_gain, charge: 1, molecules: 2 }.notation() == "[2M+Na]+"
  expect Ion { adduct: :proton_loss, charge: 1, water_losses: 1 }.notation() == "[M-H-H2O]-"
  expect Ion { adduct: :proton_gain, charge: 2, molecules: 2, water_losses: 2 }.notation()
    == "[2M+2H-2H2O]2+"
}
