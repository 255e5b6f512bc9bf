// Correcting a batch's tolerance.
import json { Json }
import tasks
import server/scenarios { Reply, TestClient, anonymous, wait }
import server/test_db
import /src/feature
import /src/main
import ./helpers {
  add_batch, assign, correct, import_feature, listed_tolerances, new_curator, refusal_of,
  save_and_approve, set_status, set_up, sheet_rows, shows, signed_in, tolerance_of, with_server,
  write_directly,
}
import ./samples {
  Labels, drifted, glucose, glucose_off_by, no_labels, one_neutron_on_2, proton_on_1, protonated,
  sodium_on_4, two_adducts,
}

with main

test "edits are judged by a corrected tolerance, and nothing else changes" {
  with_server(() => {
    (admin, ann) = set_up("drifted", drifted)
    expect refusal_of(ann, two_adducts) is ("adducts_disagree", 4, some(1))

    corrected = correct(admin, 7)
    expect corrected.status() == 200
    expect corrected.body == `{"id":1,"name":"plasma","tolerance_ppm":7}`
    expect refusal_of(ann, two_adducts) is ("adducts_disagree", 4, some(1))

    expect correct(admin, 8).status() == 200
    saved = assign(ann, 1, two_adducts)
    expect saved.status() == 200 and saved.int_at("tolerance_ppm") == 8
    expect saved.int_at("revision") == 2 and saved.int_at("neutral_mass") == 180_063_388

    approved = set_status(ann, 2, "approved")
    expect approved.text_at("status") == "approved" and approved.int_at("revision") == 3
    reads: List<Str> = ["/batches/1/approved.csv", "/batches/1/features?status=approved"]
    before = reads.map(read => ann.get(read).body)
    for _ in 0..2 { expect correct(admin, 20).status() == 200 }
    expect listed_tolerances(ann) == [20]
    widened = approved.body.replace(`"tolerance_ppm":8`, `"tolerance_ppm":20`)
    expect ann.get("/features/1").body == widened
    expect reads.map(read => ann.get(read).body) == before

    // Plasma's feature wouldn't fit 5 ppm, but that's no concern of another batch's.
    _ = add_batch(admin, "urine", 50)
    _ = import_feature(admin, "drifted", drifted, batch_id: 2)
    expect correct(admin, 5, batch_id: 2).status() == 200
    refused = assign(ann, 1, two_adducts, id: 2)
    expect refused.text_at("error") == "adducts_disagree" and refused.int_at("peak") == 4
    expect import_feature(admin, "next", glucose, batch_id: 2).int_at("tolerance_ppm") == 5
    expect listed_tolerances(ann) == [20, 5] and ann.get("/features/1").body == widened
  })
}

test "a feature that fits a narrower tolerance stays approved, and on the sheet" {
  with_server(() => {
    (admin, ann) = set_up(tolerance_ppm: 50)
    save_and_approve(ann, two_adducts)
    expect correct(admin, 5).status() == 200

    opened = ann.get("/features/1")
    expect opened.int_at("tolerance_ppm") == 5
    expect opened.text_at("status") == "approved" and opened.int_at("revision") == 3
    expect sheet_rows(ann) == ["1|glucose|3|180.063388|181.070664|[M+H]+||[M+Na]+ 203.052609|"]
  })
}

test "a correction is refused while a feature of any status doesn't fit it" {
  status = each("pending", "approved", "rejected")
  (mzs, labels, peak) = each(
    (drifted, two_adducts, 4),
    (glucose_off_by(isotope: 1_400), Labels { monoisotopic: 1, isotopes: [one_neutron_on_2] }, 2),
  )

  with_server(() => {
    (admin, ann) = set_up("drifted", mzs, tolerance_ppm: 50)
    _ = assign(ann, 1, labels)
    before = set_status(ann, 2, status).body
    sheet = sheet_rows(ann)

    refused = correct(admin, 7)
    expect refused.status() == 409 and refused.text_at("error") == "feature_out_of_tolerance"
    expect refused.int_at("feature_id") == 1
    expect refused.int_at("peak") == peak and refused.int_at("other_peak") == 1
    expect listed_tolerances(ann) == [50]
    expect ann.get("/features/1").body == before and sheet_rows(ann) == sheet

    expect correct(admin, 8).status() == 200
    expect assign(ann, 3, no_labels).status() == 200
    expect correct(admin, 7).status() == 200
  })
}

// Adds batch 1, at 50 ppm, with this many drifted features that have no assignments. Returns the
// admin.
fn set_up_drifted(count: Int) -> TestClient {
  admin = signed_in("root")
  _ = add_batch(admin, "plasma", 50)
  write_directly("""
    insert into feature (batch_id, name, tolerance_ppm)
    select 1, n, 50 from generate_series(1, {count}::int) n
    """)
  for at, mz in drifted {
    write_directly("insert into peak select id, {at + 1}, {mz}, 1 from feature")
  }

  admin
}

test "a correction checks every feature of a long batch, and names the first that doesn't fit" {
  with_server(() => {
    admin = set_up_drifted(301)
    misfits = [1, 100, 101, 301]
    for id in reverse misfits { expect assign(admin, 1, two_adducts, id).status() == 200 }
    for id in misfits {
      expect correct(admin, 5).int_at("feature_id") == id
      expect assign(admin, 2, protonated, id).status() == 200
    }

    expect correct(admin, 5).status() == 200
    expect test_db.rows("select id from feature where tolerance_ppm = 5").size == 301
  })
}

data Listed is Json { feature_id: Int, peak: Int, other_peak: Int }

// Checks that a correction was refused for just these features, which are in order of id.
fn expect_misfits(refused: Reply, misfits: [Listed]) {
  expect refused.status() == 409 and refused.text_at("error") == "feature_out_of_tolerance"
  expect json.decode<Listed>(refused.body) == misfits[0]
  expect refused.int_at("misfit_count") == misfits.size
  expect json.decode_strict<List<Listed>>(refused.json_at("misfits")) == misfits.first_items(1_000)
}

// In each of these features, this peak disagrees with the first.
fn at_peak(peak: Int, ids: [Int]) -> List<Listed> {
  ids.map(feature_id => Listed { feature_id, peak, other_peak: 1 })
}

test "a refused narrowing lists each feature that doesn't fit, and changes nothing" {
  with_server(() => {
    admin = signed_in("root")
    _ = add_batch(admin, "plasma", 50)
    features: List<(Str, List<Int>, Labels?)> = [
      ("A", glucose, two_adducts),
      ("B", drifted, two_adducts),
      ("C", drifted, none),
      (
        "D",
        glucose_off_by(isotope: 2_000),
        Labels { monoisotopic: 1, isotopes: [one_neutron_on_2] },
      ),
      ("E", drifted, two_adducts),
    ]
    for (name, mzs, labels) in features {
      id = import_feature(admin, name, mzs).int_at("id")
      if labels is some(sent) { expect assign(admin, 1, sent, id).status() == 200 }
    }

    expect set_status(admin, 2, "approved", id: 2).status() == 200
    expect set_status(admin, 2, "rejected", id: 5).status() == 200
    before = List.filled_by(5, at => admin.get("/features/{at + 1}").body)

    expect_misfits(
      correct(admin, 5),
      at_peak(4, ids: [2]) + at_peak(2, ids: [4]) + at_peak(4, ids: [5]),
    )
    expect_misfits(correct(admin, 10), at_peak(2, ids: [4]))
    expect listed_tolerances(admin) == [50]
    expect List.filled_by(5, at => admin.get("/features/{at + 1}").body) == before
    expect correct(admin, 11).status() == 200
  })
}

test "a refused narrowing counts all that don't fit, and lists the first 1,000" {
  with_server(() => {
    admin = set_up_drifted(1_001)
    write_directly("insert into monoisotopic select id, 1 from feature")
    write_directly("""
      insert into adduct select id, 1, 'proton_gain', 1 from feature
      union all select id, 4, 'sodium_gain', 1 from feature
      """)
    write_directly("update feature set neutral_mass = 180063388")

    ids = List.filled_by(1_001, at => at + 1)
    expect_misfits(correct(admin, 5), at_peak(4, ids))
    expect assign(admin, 1, no_labels).status() == 200
    expect_misfits(correct(admin, 5), at_peak(4, ids[1..]))
  })
}

// How far a peak is from where it should be, in steps of about 1 ppm.
type Drift = Int where -12 <= it <= 12

data Drifting { isotope: Drift, sodium: Drift, is_labelled: Bool, status: feature.Status }
type DriftingBatch = List<Drifting> where it.size <= 6
type NarrowPpm = Int where 0 <= it <= 12

test "any narrowing names just the features whose edit that tolerance would refuse" (
  features: DriftingBatch,
  narrower: NarrowPpm,
) {
  set_time_limit(120s)
  labels = Labels {
    monoisotopic: 1,
    isotopes: [one_neutron_on_2],
    adducts: [proton_on_1, sodium_on_4],
  }

  with_server(() => {
    admin = signed_in("root")
    _ = add_batch(admin, "plasma", 50)
    _ = add_batch(admin, "already narrow", narrower)
    _ = add_batch(admin, "no concern of plasma's", 50)
    expect import_feature(admin, "drifted", drifted, batch_id: 3).status() == 201
    expect assign(admin, 1, two_adducts).status() == 200

    var ids = List<Int>(), misfits = List<Listed>()
    for at, Drifting { isotope, sodium, is_labelled, status } in features {
      mzs = glucose_off_by(isotope: 180 * isotope, sodium: 180 * sodium)
      id = import_feature(admin, "{at}", mzs).int_at("id")
      ids.push(id)
      if not is_labelled { continue }

      expect assign(admin, 1, labels, id).status() == 200
      expect set_status(admin, 2, status.name, id).status() == 200
      twin = assign(admin, 1, labels, import_feature(admin, "{at}", mzs, batch_id: 2).int_at("id"))
      if twin.status() != 200 {
        misfits.push(Listed {
          feature_id: id,
          peak: twin.int_at("peak"),
          other_peak: twin.int_at("other_peak"),
        })
      }
    }

    before = ids.map(id => admin.get("/features/{id}").body)
    reply = correct(admin, narrower)
    if misfits.is_empty() {
      expect reply.status() == 200
    } else {
      expect_misfits(reply, misfits)
      expect listed_tolerances(admin)[0] == 50
      expect ids.map(id => admin.get("/features/{id}").body) == before
    }
  })
}

test "a correction needs an admin, a batch, and a whole number from 0 to 1,000" {
  with_server(() => {
    admin = signed_in("root")
    _ = add_batch(admin, "plasma")
    for tolerance_ppm in [0, 1_000] { expect correct(admin, tolerance_ppm).status() == 200 }

    values: List<Str> = ["-1", "1001", "2.5", `"5"`, "null"]
    for body in values.map(value => "\{\"tolerance_ppm\":{value}}") + ["\{}"] {
      refused = admin.put("/batches/1/tolerance", body)
      expect refused.status() == 400 and refused.text_at("error") == "bad_request"
      expect refused.text_at("field") == "tolerance_ppm"
    }

    renamed = admin.put("/batches/1/tolerance", `{"tolerance_ppm":5,"name":"x"}`)
    expect renamed.status() == 400
    expect renamed.text_at("error") == "unknown_name" and renamed.text_at("field") == "name"

    expect correct(new_curator(admin, "ann"), 5).status() == 403
    expect correct(anonymous(), 5).status() == 401
    expect correct(admin, 5, batch_id: 2).status() == 404
    expect admin.get("/batches").json_at("items")
      == `[{"id":1,"name":"plasma","tolerance_ppm":1000}]`
  })
}

test "a refused correction leaves its key free, and one that's repeated isn't made again" {
  with_server(() => {
    (admin, ann) = set_up("drifted", drifted, tolerance_ppm: 50)
    expect assign(ann, 1, two_adducts).status() == 200
    retrying = admin.with_header("idempotency-key", "k")
    expect correct(retrying, 5).status() == 409

    first = correct(retrying, 8)
    expect first.status() == 200 and first.int_at("tolerance_ppm") == 8
    expect correct(admin, 20).status() == 200

    repeated = correct(retrying, 8)
    expect repeated.status() == 200 and repeated.body == first.body
    expect tolerance_of(ann, 1) == 20
  })
}

test "an import that meets a change of its batch's tolerance is saved, and ends with the new one" {
  with_server(() => {
    (admin, ann) = set_up()
    (imported, _) = simulate(
      only: [],
      () => tasks.all(
        () => import_feature(admin, "late", glucose),
        () => write_directly("update batch set tolerance_ppm = 8"),
      ),
    )

    expect imported.status() == 201 and tolerance_of(ann, 2) == 8
  })
}

test "a feature that's imported during a correction ends with the batch's tolerance" {
  tolerance_ppm = each(2, 8)
  with_server(() => {
    (admin, ann) = set_up()
    (corrected, imported) = simulate(
      only: [],
      () => tasks.all(
        () => correct(admin, tolerance_ppm),
        () => import_feature(admin, "late", glucose),
      ),
    )

    expect corrected.status() == 200 and imported.status() == 201
    for id in [1, 2] { expect tolerance_of(ann, id) == tolerance_ppm }
  })
}

test "an edit and a correction that it doesn't fit never both succeed" {
  set_time_limit(120s)
  delay = each(0ms, 10ms, 20ms)
  with_server(() => {
    (admin, ann) = set_up("drifted", drifted, tolerance_ppm: 50)
    (corrected, edited) = simulate(
      only: [],
      () => tasks.all(
        () => correct(admin, 5),
        () => {
          wait(delay)
          assign(ann, 1, two_adducts)
        },
      ),
    )

    revision = ann.get("/features/1").int_at("revision")
    expect (corrected.status(), edited.status(), tolerance_of(ann, 1), revision) is (200, 422, 5, 1)
      | (409, 200, 50, 2)
  })
}

test "an edit and a correction that it fits both succeed, and neither undoes the other" {
  set_time_limit(120s)
  tolerance_ppm = each(8, 100)
  with_server(() => {
    (admin, ann) = set_up("drifted", drifted, tolerance_ppm: 50)
    (corrected, edited) = simulate(
      only: [],
      () => tasks.all(() => correct(admin, tolerance_ppm), () => assign(ann, 1, two_adducts)),
    )

    expect corrected.status() == 200 and edited.status() == 200
    expect shows(ann.get("/features/1"), two_adducts)
    expect tolerance_of(ann, 1) == tolerance_ppm
  })
}

test "whatever fails, a correction reaches the batch and all of its features, or none" {
  set_time_limit(5m)
  with_server(() => {
    (admin, ann) = set_up()
    _ = import_feature(admin, "twin", glucose)
    first = simulate(() => correct(admin, 2))

    // A correction whose caller was cut off may still be running, so this is one read.
    stored =
      test_db.rows("select tolerance_ppm from batch union all select tolerance_ppm from feature")
    expect stored == [["2"], ["2"], ["2"]]
      or (stored == [["5"], ["5"], ["5"]] and first.end is not :status(200))
    expect correct(admin, 2).status() == 200
    expect listed_tolerances(ann) + [tolerance_of(ann, 1), tolerance_of(ann, 2)] == [2, 2, 2]
  })
}
