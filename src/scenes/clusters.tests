// Labelling a whole cluster: dimers, water losses, heavy atoms and each ion's isotopes.
import /src/main
import ./helpers {
  Refusal, assign, correct, found_ids, refusal_of, refused_body, refused_edit, save_and_approve,
  set_status, set_up, sheet_rows, shows, with_server,
}
import ./samples {
  Adduct, Atoms, Isotope, Labels, atoms, glucose, proton_on_1, protonated, sodium_on_4,
}

with main

test "a dimer's rounded mass is the one that's compared, searched and exported" {
  with_server(() => {
    mzs = [361_134_053, 181_070_665, 181_070_664, 145_049_535]
    (_, ann) = set_up("glucose", mzs, tolerance_ppm: 0)
    dimer = Adduct { ..proton_on_1, molecules: 2 }
    rounded_up = Adduct { peak: 2, adduct: "proton_gain" }
    rounded_down = Adduct { peak: 3, adduct: "proton_gain" }
    dehydrated = Adduct { peak: 4, adduct: "proton_gain", water_losses: 2 }
    expect refusal_of(ann, Labels { monoisotopic: 1, adducts: [dimer, rounded_down] })
      is ("adducts_disagree", 3, some(1))

    save_and_approve(ann, Labels { monoisotopic: 1, adducts: [dimer, rounded_up, dehydrated] })
    expect found_ids(ann, "min_mass=180063389&max_mass=180063389") == [1]
    expect sheet_rows(ann)
      == ["1|glucose|3|180.063389|361.134053|[2M+H]+||[M+H-2H2O]+ 145.049535; [M+H]+ 181.070665|"]
  })
}

test "a peak that's lighter than its adduct has no neutral mass, even if it has lost water" {
  with_server(() => {
    (_, ann) = set_up("noise", [10_000_000])
    labels = Labels {
      monoisotopic: 1,
      adducts: [Adduct { peak: 1, adduct: "sodium_gain", water_losses: 1 }],
    }

    expect refusal_of(ann, labels) is ("no_neutral_mass", 1, none)
  })
}

test "molecules and water losses are refused out of range, and left out at their defaults" {
  with_server(() => {
    (_, ann) = set_up()
    for name in ["molecules", "water_losses"] {
      for count in [if name == "molecules" { "0" } else { "-1" }, "4", "1.5", "null"] {
        refused = refused_body(ann, """
          \{"revision":1,"monoisotopic":1,"isotopes":[],
          "adducts":[\{"peak":1,"adduct":"proton_gain","charge":1,"{name}":{count}}]}
          """)
        expect refused.status() == 400 and refused.text_at("field") == "adducts[0].{name}"
      }
    }

    save_and_approve(ann, Labels {
      monoisotopic: 1,
      adducts: [Adduct { ..proton_on_1, molecules: 3, water_losses: 3 }],
    })

    expect shows(assign(ann, 3, protonated), protonated)
    defaults = Labels {
      monoisotopic: 1,
      adducts: [Adduct { ..proton_on_1, molecules: 1, water_losses: 0 }],
    }

    expect shows(assign(ann, 4, defaults), protonated)
  })
}

// After glucose's usual peaks, 5 is the isotope of [M+Na]+, 6 is [2M+H]+ and 7 is [M+H-H2O]+.
const cluster = glucose + [204_055_964, 361_134_052, 163_060_099]

const proton_isotope = Isotope { peak: 2, neutrons: 1, of: 1 }
const sodium_isotope = Isotope { peak: 5, neutrons: 1, of: 4 }
const glucose_dimer = Adduct { peak: 6, adduct: "proton_gain", molecules: 2 }
const water_loss = Adduct { peak: 7, adduct: "proton_gain", water_losses: 1 }

const cluster_labels = Labels {
  monoisotopic: 1,
  isotopes: [proton_isotope, sodium_isotope],
  adducts: [proton_on_1, sodium_on_4, glucose_dimer, water_loss],
}

test "glucose's whole cluster is saved, and the sheet gives each isotope's ion" {
  with_server(() => {
    (_, ann) = set_up(mzs: cluster)
    saved = assign(ann, 1, cluster_labels)
    expect saved.status() == 200 and saved.int_at("neutral_mass") == 180_063_388
    expect saved.json_at("isotopes") == `[{"peak":2,"neutrons":1},{"peak":5,"neutrons":1,"of":4}]`
    expect ann.get("/features/1").body == saved.body
    expect set_status(ann, 2, "approved").status() == 200
    expect sheet_rows(ann) == [
      "1|glucose|3|180.063388|181.070664|[M+H]+|M+1 182.074019|"
        + "[M+H-H2O]+ 163.060099; [M+Na]+ 203.052609; [2M+H]+ 361.134052|"
        + "M+1 204.055964 of [M+Na]+ 203.052609",
    ]
  })
}

test "each mistake in a cluster is named, and leaves its approval alone" {
  with_server(() => {
    (_, ann) = set_up(mzs: cluster)
    _ = assign(ann, 1, cluster_labels)
    expect set_status(ann, 2, "approved").int_at("revision") == 3

    no_sodium = Labels { ..cluster_labels, adducts: [proton_on_1, glucose_dimer, water_loss] }
    expect refusal_of(ann, no_sodium) is ("isotope_without_ion", 5, some(4))

    wrong_isotopes: List<(Isotope, Refusal)> = [
      (Isotope { ..sodium_isotope, of: 2 }, ("isotope_without_ion", 5, 2)),
      (Isotope { ..sodium_isotope, of: 5 }, ("isotope_without_ion", 5, 5)),
      (Isotope { ..sodium_isotope, of: 9 }, ("unknown_peak", 9, none)),
      (Isotope { ..sodium_isotope, neutrons: 2 }, ("isotope_off_spacing", 5, 4)),
      (Isotope { ..sodium_isotope, of: none }, ("isotope_off_spacing", 5, 1)),
    ]
    for (wrong, refusal) in wrong_isotopes {
      labels = Labels { ..cluster_labels, isotopes: [proton_isotope, wrong] }
      expect refusal_of(ann, labels) == refusal
    }

    var miscounted = copy cluster_labels
    miscounted.adducts[2] = Adduct { ..glucose_dimer, molecules: 3 }
    expect refusal_of(ann, miscounted) is ("adducts_disagree", 6, some(1))
    miscounted.adducts[2] = Adduct { ..glucose_dimer, molecules: 4 }
    expect refused_edit(ann, miscounted).status() == 400

    moved = Labels { monoisotopic: 2, isotopes: [proton_isotope], adducts: [proton_on_1] }
    expect refusal_of(ann, moved) is ("monoisotopic_is_isotope", 2, some(1))
  })
}

test "a refusal's message speaks of the monoisotopic peak only if the isotope is that peak's" {
  with_server(() => {
    (_, ann) = set_up(mzs: cluster)
    of_proton = Labels {
      ..cluster_labels,
      isotopes: [Isotope { peak: 2, neutrons: 2 }, sodium_isotope],
    }

    expect refused_edit(ann, of_proton).text_at("message")
      == "peak 2 isn't above the monoisotopic peak at its neutron count's spacing"

    of_sodium = Labels {
      ..cluster_labels,
      isotopes: [proton_isotope, Isotope { ..sodium_isotope, neutrons: 2 }],
    }

    expect refused_edit(ann, of_sodium).text_at("message")
      == "peak 5 isn't at its spacing above the peak that it's an isotope of"
  })
}

test "an isotope is spaced by the charge of its own ion" {
  with_server(() => {
    (_, ann) = set_up("lipid", [801_007_276, 401_007_276, 401_508_954, 402_010_631])
    first = Isotope { peak: 3, neutrons: 1, of: 2 }
    second = Isotope { peak: 4, neutrons: 2, of: 2 }
    labels = Labels {
      monoisotopic: 1,
      isotopes: [first, second],
      adducts: [proton_on_1, Adduct { peak: 2, adduct: "proton_gain", charge: 2 }],
    }

    wrong = Labels { ..labels, isotopes: [first, Isotope { ..second, neutrons: 1 }] }
    expect refusal_of(ann, wrong) is ("isotope_off_spacing", 4, some(2))

    save_and_approve(ann, labels)
    expect sheet_rows(ann) == [
      "1|lipid|3|800.000000|801.007276|[M+H]+||[M+2H]2+ 401.007276|"
        + "M+1 401.508954 of [M+2H]2+ 401.007276; M+2 402.010631 of [M+2H]2+ 401.007276",
    ]
  })
}

test "an ion with every field set is on the sheet beside its isotope, which a narrowing names" {
  with_server(() => {
    (admin, ann) = set_up(mzs: [181_070_664, 161_045_547, 162_047_670], tolerance_ppm: 1)
    save_and_approve(ann, Labels {
      monoisotopic: 1,
      isotopes: [Isotope { peak: 3, neutrons: 2, of: 2, heavy: atoms("18O", 1) }],
      adducts: [
        proton_on_1,
        Adduct { peak: 2, adduct: "proton_loss", charge: 2, molecules: 2, water_losses: 2 },
      ],
    })

    expect sheet_rows(ann) == [
      "1|glucose|3|180.063388|181.070664|[M+H]+||[2M-2H-2H2O]2- 161.045547|"
        + "M+2 (18O) 162.047670 of [2M-2H-2H2O]2- 161.045547",
    ]

    refused = correct(admin, 0)
    expect refused.status() == 409
    expect refused.body
      == `{"error":"feature_out_of_tolerance","message":"at that tolerance, peak 3 of feature 1 `
        + `isn't at its spacing above the peak that it's an isotope of",`
        + `"feature_id":1,"peak":3,"other_peak":2,`
        + `"misfit_count":1,"misfits":[{"feature_id":1,"peak":3,"other_peak":2}]}`
  })
}

test "an unknown ion's isotope may name the monoisotopic peak, or give a null" {
  of = each("1", "null")
  with_server(() => {
    (_, ann) = set_up()
    saved = ann.put(
      "/features/1/assignments",
      """
        \{"revision":1,"monoisotopic":1,"isotopes":[\{"peak":2,"neutrons":1,"of":{of}}],"adducts":[]}
        """,
    )
    expect saved.json_at("isotopes") == `[{"peak":2,"neutrons":1}]`
    expect set_status(ann, 2, "approved").status() == 200
    expect sheet_rows(ann) == ["1|glucose|3||181.070664||M+1 182.074019||"]
  })
}

const methionine: List<Int> = [150_058_326, 151_055_361, 151_061_681, 152_054_122]

const methionine_labels = Labels {
  monoisotopic: 1,
  isotopes: [
    Isotope { peak: 2, neutrons: 1, heavy: atoms("15N", 1) },
    Isotope { peak: 3, neutrons: 1 },
    Isotope { peak: 4, neutrons: 2, heavy: atoms("34S", 1) },
  ],
  adducts: [proton_on_1],
}

test "methionine's nitrogen-15 and sulfur-34 are told from other atoms" {
  with_server(() => {
    (_, ann) = set_up("methionine", methionine)
    save_and_approve(ann, methionine_labels)
    expect sheet_rows(ann) == [
      "1|methionine|3|149.051050|150.058326|[M+H]+|"
        + "M+1 (15N) 151.055361; M+1 151.061681; M+2 (34S) 152.054122||",
    ]

    var wrong = copy methionine_labels
    for isotope in [
      Isotope { peak: 4, neutrons: 2, heavy: atoms("37Cl", 1) },
      Isotope { peak: 4, neutrons: 2 },
    ] {
      wrong.isotopes[2] = isotope
      expect refusal_of(ann, wrong) is ("isotope_off_spacing", 4, some(1))
    }

    for isotope in [
      Isotope { peak: 4, neutrons: 1, heavy: atoms("34S", 1) },
      Isotope { peak: 4, neutrons: 2, heavy: atoms("34S", 100) },
    ] {
      wrong.isotopes[2] = isotope
      expect refusal_of(ann, wrong) is ("too_few_neutrons", 4, none)
    }
  })
}

test "an atom that's unknown, repeated or out of range gets 400" {
  with_server(() => {
    (_, ann) = set_up("methionine", methionine)
    for heavy in [
      `{"33S":1}`,
      `{"34S":0}`,
      `{"34S":101}`,
      `{"13C":2}`,
      `{"34s":1}`,
      `{"sulfur_34":1}`,
      `{"34S":1,"34S":1}`,
      `{"34S":null}`,
      `{"":1}`,
      `[["34S",1]]`,
      "null",
    ] {
      refused = refused_body(ann, """
        \{"revision":1,"monoisotopic":1,"adducts":[],"isotopes":[
        \{"peak":2,"neutrons":1,"heavy":\{"15N":1}},
        \{"peak":3,"neutrons":1},
        \{"peak":4,"neutrons":2,"heavy":{heavy}}]}
        """)
      expect refused.status() == 400 and refused.text_at("error") == "bad_request"
      expect refused.text_at("field").starts_with("isotopes[2].heavy")
    }
  })
}

test "diclofenac's chlorine-37 peaks are labelled, with and without carbon-13" {
  with_server(() => {
    (_, ann) = set_up("diclofenac", [294_009_408, 296_006_458, 297_009_813, 298_003_508])
    save_and_approve(ann, Labels {
      monoisotopic: 1,
      isotopes: [
        Isotope { peak: 2, neutrons: 2, heavy: atoms("37Cl", 1) },
        Isotope { peak: 3, neutrons: 3, heavy: atoms("37Cl", 1) },
        Isotope { peak: 4, neutrons: 4, heavy: atoms("37Cl", 2) },
      ],
      adducts: [Adduct { peak: 1, adduct: "proton_loss" }],
    })

    expect sheet_rows(ann) == [
      "1|diclofenac|3|295.016684|294.009408|[M-H]-|"
        + "M+2 (37Cl) 296.006458; M+3 (13C 37Cl) 297.009813; M+4 (37Cl2) 298.003508||",
    ]
  })
}

test "at a wide tolerance one peak passes for several atoms, and each edit replaces the last's" {
  with_server(() => {
    (_, ann) = set_up("methionine", methionine, tolerance_ppm: 100)
    sent_and_shown: List<(Atoms?, Str)> = [
      (atoms("34S", 1), `[{"peak":4,"neutrons":2,"heavy":{"34S":1}}]`),
      (none, `[{"peak":4,"neutrons":2}]`),
      (atoms("15N", 2), `[{"peak":4,"neutrons":2,"heavy":{"15N":2}}]`),
      (atoms("37Cl", 1), `[{"peak":4,"neutrons":2,"heavy":{"37Cl":1}}]`),
      (Atoms(), `[{"peak":4,"neutrons":2}]`),
    ]
    for at, (heavy, shown) in sent_and_shown {
      labels = Labels { monoisotopic: 1, isotopes: [Isotope { peak: 4, neutrons: 2, heavy }] }
      saved = assign(ann, at + 1, labels)
      expect saved.json_at("isotopes") == shown
      expect ann.get("/features/1").body == saved.body
    }
  })
}

// Glucose's ions, as peaks 1 to 4. The first is monoisotopic, and the last two are a microdalton
// apart.
table Parent   | mz: Int     | adduct: Str   | charge: Int | label: Str {
  proton       | 181_070_664 | "proton_gain" | 1           | "[M+H]+ 181.070664"
  two_protons  | 91_038_970  | "proton_gain" | 2           | "[M+2H]2+ 91.038970"
  sodium       | 203_052_610 | "sodium_gain" | 1           | "[M+Na]+ 203.052610"
  sodium_again | 203_052_609 | "sodium_gain" | 1           | "[M+Na]+ 203.052609"
}

table Heavier | spacing: Int | neutrons: Int | label: Str {
  carbon      | 1_003_355    | 1             | "M+1"
  nitrogen    | 997_035      | 1             | "M+1 (15N)"
  mixed       | 4_997_455    | 5             | "M+5 (13C 37Cl2)"
  reordered   | 3_996_071    | 4             | "M+4 (41K 81Br)"
}

fn Heavier.heavy(self) -> Atoms? {
  match self {
    :carbon => none
    :nitrogen => atoms("15N", 1)
    :mixed => atoms("37Cl", 2)
    :reordered => Map.of_pairs([("81Br", 1), ("41K", 1)])
  }
}

type Daltons = Decimal(6)
type Isotopes = List<(Parent, Heavier)> where it.size <= 12

// The isotopes are peaks 5 and up. Their m/z are coarse, so that the two sodium ions' tie.
fn expect_each_isotope_once(isotopes: [(Parent, Heavier)]) {
  var mzs = Parent.all.map(ion => ion.mz), entries = List<Isotope>()
  var cells = List<(Int, Int, Parent, Text)>()
  for (ion, heavier) in isotopes {
    mz = (ion.mz + heavier.spacing / ion.charge) / 100 * 100
    mzs.push(mz)
    entries.push(Isotope {
      peak: mzs.size,
      neutrons: heavier.neutrons,
      of: Int(ion) + 1,
      heavy: heavier.heavy(),
    })

    cells.push((mz, mzs.size, ion, "{heavier.label} {Daltons.units(mz)}"))
  }

  cells.sort_by(((mz, peak, _, _)) => (mz, peak))
  own = cells.filter(cell => cell.2 == :proton).map(cell => cell.3)
  others = cells.filter(cell => cell.2 != :proton).map(cell => "{cell.3} of {cell.2.label}")
  adducts =
    Parent.all.map(ion => Adduct { peak: Int(ion) + 1, adduct: ion.adduct, charge: ion.charge })

  with_server(() => {
    (_, ann) = set_up("glucose", mzs)
    labels = Labels { monoisotopic: 1, isotopes: entries.reversed(), adducts }
    expect assign(ann, 1, labels).status() == 200
    expect set_status(ann, 2, "approved").status() == 200
    expect sheet_rows(ann) == [
      "1|glucose|3|180.063388|181.070664|[M+H]+|{own.join("; ")}|"
        + "[M+2H]2+ 91.038970; [M+Na]+ 203.052609; [M+Na]+ 203.052610|{others.join("; ")}",
    ]
  })
}

test "the sheet shows any isotope once, with its ion, in order of m/z and then of peak" (
  isotopes: Isotopes,
) {
  set_time_limit(120s)
  expect_each_isotope_once(isotopes)
}

test "isotopes at one m/z are in their peaks' order, whichever ion is first" {
  expect_each_isotope_once([(:sodium_again, :carbon), (:sodium, :carbon), (:sodium_again, :carbon)])
}
