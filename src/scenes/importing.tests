// Adding batches, and importing features.
import server/test_db
import /src/main
import ./helpers { add_batch, import_feature, new_curator, set_up, shows, signed_in, with_server }
import ./samples { glucose, no_labels }

with main

test "an admin adds batches, and curators list them" {
  with_server(() => {
    admin = signed_in("root")
    ann = new_curator(admin, "ann")
    expect add_batch(admin, "plasma").body == `{"id":1,"name":"plasma","tolerance_ppm":5}`
    expect add_batch(admin, "plasma").text_at("error") == "name_taken"
    expect add_batch(admin, "urine", -1).text_at("field") == "tolerance_ppm"
    expect add_batch(ann, "urine").status() == 403
    expect ann.get("/batches").json_at("items") == `[{"id":1,"name":"plasma","tolerance_ppm":5}]`
  })
}

test "a curator opens a feature that an admin has imported" {
  with_server(() => {
    (_, ann) = set_up()
    opened = ann.get("/features/1")
    expect opened.text_at("name") == "glucose" and opened.int_at("tolerance_ppm") == 5
    expect opened.text_at("status") == "pending" and opened.int_at("revision") == 1
    expect opened.json_at("peaks.3") == `{"peak":4,"mz":203052609,"intensity":100}`
    expect shows(opened, no_labels) and opened.contains(`"neutral_mass":null`)
    expect ann.get("/features/2").status() == 404
  })
}

test "a feature opens as it was imported, and a retried import adds it once" {
  with_server(() => {
    (admin, ann) = set_up()
    _ = add_batch(admin, "urine", 10)
    retrying = admin.with_header("idempotency-key", "k")
    body = `{"name":"urea","peaks":[{"mz":83021584,"intensity":0},{"mz":61039639,"intensity":7}]}`
    imported = retrying.post("/batches/2/features", body)
    expect imported.status() == 201
    expect imported.body
      == `{"id":2,"batch_id":2,"name":"urea","tolerance_ppm":10,"status":"pending","revision":1,`
        + `"neutral_mass":null,"peaks":[{"peak":1,"mz":83021584,"intensity":0},`
        + `{"peak":2,"mz":61039639,"intensity":7}],"monoisotopic":null,"isotopes":[],"adducts":[]}`
    expect ann.get("/features/2").body == imported.body

    expect retrying.post("/batches/2/features", body).body == imported.body
    expect test_db.rows("select id from feature").size == 2
  })
}

test "an import needs an admin, a batch, a new name and peaks that are in range" {
  with_server(() => {
    (admin, ann) = set_up()
    expect import_feature(ann, "other", glucose).status() == 403
    expect import_feature(admin, "other", glucose, batch_id: 2).status() == 404
    expect import_feature(admin, "glucose", [1_000_000]).text_at("error") == "name_taken"
    expect import_feature(admin, "other", []).text_at("field") == "peaks"
    expect import_feature(admin, "other", List.filled(201, 1_000_000)).text_at("field") == "peaks"
    expect import_feature(admin, "other", [1_000_000, 0]).text_at("field") == "peaks[1].mz"
    expect import_feature(admin, "other", [100_000_000_001]).text_at("field") == "peaks[0].mz"
    expect test_db.rows("select id from feature").size == 1
  })
}

test "an m/z in daltons is refused, and doesn't use up the feature's name" {
  with_server(() => {
    admin = signed_in("root")
    _ = add_batch(admin, "plasma")
    for (mzs, field) in [([181, 203], "peaks[0].mz"), ([181_070_664, 999_999], "peaks[1].mz")] {
      refused = import_feature(admin, "glucose", mzs)
      expect refused.status() == 400
      expect refused.text_at("error") == "bad_request" and refused.text_at("field") == field
    }

    expect import_feature(admin, "glucose", glucose).status() == 201
    expect import_feature(admin, "widest", [1_000_000, 100_000_000_000]).status() == 201
  })
}

test "a name that's empty, too long or has a NUL is refused, and the refusal says which field" {
  with_server(() => {
    (admin, _) = set_up()
    names: List<Text> = ["", "é".repeat(201), "a\u{0}b"]
    for name in names {
      for refused in [add_batch(admin, name), import_feature(admin, name, glucose)] {
        expect refused.status() == 400 and refused.text_at("field") == "name"
      }
    }
  })
}
