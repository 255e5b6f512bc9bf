// Replacing a feature's assignments.
import tasks
import /src/main
import ./helpers {
  Refusal, add_batch, assign, import_feature, new_curator, refusal_of, refused_body, set_status,
  set_up, sheet_rows, shows, with_server,
}
import ./samples {
  Adduct, Isotope, Labels, glucose_labels, glucose_off_by, no_labels, one_neutron_on_2,
  potassium_on_4, proton_on_1,
}

with main

test "an edit replaces all of a feature's assignments" {
  with_server(() => {
    (admin, ann) = set_up()
    saved = assign(ann, 1, glucose_labels)
    expect saved.int_at("revision") == 2 and saved.int_at("monoisotopic") == 1
    expect saved.json_at("isotopes") == `[{"peak":2,"neutrons":1},{"peak":3,"neutrons":2}]`
    expect saved.json_at("adducts.1") == `{"peak":4,"adduct":"sodium_gain","charge":1}`
    expect saved.int_at("neutral_mass") == 180_063_388
    expect admin.get("/features/1").body == saved.body

    moved = Labels { monoisotopic: 2, isotopes: [Isotope { peak: 3, neutrons: 1 }] }
    expect assign(ann, 2, moved).status() == 200 and shows(ann.get("/features/1"), moved)
    expect ann.get("/features/1").contains(`"neutral_mass":null`)
    expect assign(ann, 3, no_labels).status() == 200
    expect shows(ann.get("/features/1"), no_labels)
    expect assign(ann, 1, no_labels, id: 2).status() == 404
  })
}

test "a rejected edit names the peak, and changes nothing" {
  with_server(() => {
    (_, ann) = set_up()
    saved = assign(ann, 1, glucose_labels)
    expect refusal_of(ann, Labels { ..glucose_labels, monoisotopic: none })
      is ("no_monoisotopic_peak", 1, none)

    wrong_isotopes: List<(Isotope, Refusal)> = [
      (Isotope { peak: 2, neutrons: 2 }, ("repeated_peak", 2, none)),
      (Isotope { peak: 3, neutrons: 3 }, ("isotope_off_spacing", 3, 1)),
    ]
    for (wrong, refusal) in wrong_isotopes {
      labels = Labels { ..glucose_labels, isotopes: [one_neutron_on_2, wrong] }
      expect refusal_of(ann, labels) == refusal
    }

    wrong_adducts: List<(Adduct, Refusal)> = [
      (Adduct { peak: 5, adduct: "sodium_gain" }, ("unknown_peak", 5, none)),
      (Adduct { peak: 1, adduct: "sodium_gain" }, ("repeated_peak", 1, none)),
      (Adduct { peak: 3, adduct: "sodium_gain" }, ("isotope_has_adduct", 3, none)),
      (potassium_on_4, ("adducts_disagree", 4, 1)),
    ]
    for (wrong, refusal) in wrong_adducts {
      expect refusal_of(ann, Labels { ..glucose_labels, adducts: [proton_on_1, wrong] }) == refusal
    }

    expect ann.get("/features/1").body == saved.body
  })
}

test "an unknown peak is named first, then an adduct, and then the first isotope that was sent" {
  with_server(() => {
    (_, ann) = set_up()
    (wrong_2, wrong_3) = (Isotope { peak: 2, neutrons: 2 }, Isotope { peak: 3, neutrons: 1 })
    var labels = Labels { monoisotopic: 1, isotopes: [wrong_2, wrong_3] }
    expect refusal_of(ann, labels) is ("isotope_off_spacing", 2, some(1))

    labels.isotopes = [wrong_3, wrong_2]
    expect refusal_of(ann, labels) is ("isotope_off_spacing", 3, some(1))

    labels.adducts = [proton_on_1, potassium_on_4]
    expect refusal_of(ann, labels) is ("adducts_disagree", 4, some(1))

    labels.isotopes = [wrong_3, Isotope { ..wrong_2, of: 9 }]
    expect refusal_of(ann, labels) is ("unknown_peak", 9, none)
  })
}

test "an edit that's malformed or incomplete gets 400" {
  with_server(() => {
    (_, ann) = set_up()
    for labels in [
      Labels { monoisotopic: 1, isotopes: [Isotope { peak: 2, neutrons: 0 }] },
      Labels { monoisotopic: 1, adducts: [Adduct { ..proton_on_1, charge: 0 }] },
      Labels { monoisotopic: 1, adducts: [proton_on_1, Adduct { peak: 4, adduct: "gold_gain" }] },
    ] {
      expect assign(ann, 1, labels).status() == 400
    }

    for body in [
      `{"revision":1,"monoisotopic":2,"monoisotopic":1,"isotopes":[],"adducts":[]}`,
      `{"revision":1,"monoisotopic":1,"isotopes":[]}`,
    ] {
      expect refused_body(ann, body).status() == 400
    }
  })
}

test "a peak that's listed twice is named, even if both entries agree or the revision is stale" {
  with_server(() => {
    (_, ann) = set_up()
    before = ann.get("/features/1").body
    twice = Labels { ..glucose_labels, isotopes: [one_neutron_on_2, one_neutron_on_2] }
    for revision in [0, 1] {
      refused = assign(ann, revision, twice)
      expect refused.text_at("error") == "repeated_peak" and refused.int_at("peak") == 2
      expect ann.get("/features/1").body == before
    }
  })
}

test "an edit that leaves out the monoisotopic peak is refused, and null clears it" {
  with_server(() => {
    (_, ann) = set_up()
    _ = assign(ann, 1, Labels { monoisotopic: 1, isotopes: [one_neutron_on_2] })
    approved = set_status(ann, 2, "approved")
    expect approved.int_at("revision") == 3
    expect sheet_rows(ann) == ["1|glucose|3||181.070664||M+1 182.074019||"]

    refused = refused_body(ann, `{"revision":3,"isotopes":[],"adducts":[]}`)
    expect refused.status() == 400
    expect refused.text_at("error") == "bad_request" and refused.text_at("field") == "monoisotopic"
    expect ann.get("/features/1").body == approved.body
    expect refused_body(ann, `{"revision":2,"isotopes":[]}`).body == refused.body

    cleared = assign(ann, 3, no_labels)
    expect shows(cleared, no_labels)
    expect cleared.text_at("status") == "pending" and cleared.int_at("revision") == 4
  })
}

test "a feature is judged by its own batch's tolerance" {
  with_server(() => {
    (admin, ann) = set_up()
    expect add_batch(admin, "urine", 10).status() == 201

    // The sodium adduct implies a mass that's 7 ppm too high.
    mzs = glucose_off_by(sodium: 1_260)
    for batch_id in [1, 2] {
      expect import_feature(admin, "off", mzs, batch_id).status() == 201
    }

    expect assign(ann, 1, glucose_labels, id: 2).int_at("other_peak") == 1
    expect assign(ann, 1, glucose_labels, id: 3).status() == 200
  })
}

test "an edit against another revision is refused" {
  with_server(() => {
    (admin, ann) = set_up()
    newer = assign(ann, 1, glucose_labels).body
    for revision in [1, 3] {
      refused = assign(admin, revision, no_labels)
      expect refused.status() == 409 and refused.text_at("error") == "stale_revision"
      expect refused.int_at("revision") == 2 and ann.get("/features/1").body == newer
    }
  })
}

test "a rejected edit doesn't use up its idempotency key" {
  with_server(() => {
    ann = set_up().1.with_header("idempotency-key", "k")
    expect assign(ann, 1, Labels { monoisotopic: 9 }).status() == 422
    expect assign(ann, 1, Labels { monoisotopic: 1 }).status() == 200
  })
}

test "when curators edit one revision at once, only one of them saves" {
  with_server(() => {
    (admin, ann) = set_up()
    curators = [admin, ann, new_curator(admin, "bo"), new_curator(admin, "cy")]
    replies = simulate(only: [], () => {
      tasks.map_index(4, at => assign(curators[at], 1, Labels { monoisotopic: at + 1 }))
    })

    expect replies.map(reply => reply.status()).sorted() == [200, 409, 409, 409]
    winner = replies.find_where(reply => reply.status() == 200) else panic("one of them saved")
    stored = ann.get("/features/1")
    expect stored.int_at("monoisotopic") == winner + 1 and stored.int_at("revision") == 2
  })
}

test "a feature that's opened during an edit is all from one revision" {
  with_server(() => {
    (admin, ann) = set_up()
    before = assign(ann, 1, glucose_labels).body
    (opened, edited) = simulate(
      only: [],
      () => tasks.all(
        () => admin.get("/features/1"),
        () => assign(ann, 2, Labels { monoisotopic: 2 }),
      ),
    )

    expect edited.status() == 200
    expect opened.body == before or opened.body == edited.body
  })
}

test "whatever fails, an edit is saved whole or not at all, and a retry saves it once" {
  set_time_limit(5m)
  with_server(() => {
    (_, ann) = set_up()
    before = assign(ann, 1, Labels { monoisotopic: 2 }).body
    retrying = ann.with_header("idempotency-key", "k")
    first = simulate(() => assign(retrying, 2, glucose_labels))
    between = ann.get("/features/1").body
    retried = assign(retrying, 2, glucose_labels)
    expect retried.status() == 200 and retried.int_at("revision") == 3
    expect ann.get("/features/1").body == retried.body
    expect between == retried.body or (between == before and first.end is not :status(200))
  })
}
