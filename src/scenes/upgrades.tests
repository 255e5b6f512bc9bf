// Starting on a database that an earlier release filled.
import sql
import server/db { Schema }
import server/scenarios { start }
import server/test_db
import /src/database
import /src/main
import ./helpers {
  assign, correct, found_ids, listed_tolerances, root_settings, set_status, sheet_rows, signed_in,
  tolerance_of,
}
import ./samples { Labels, two_adducts }

with main

// The last migration of each such release. A step's name is private, so this gives its place in
// `Migrations.steps`, from 1.
table LastMigration          | place: Size {
  index_searches             | 10
  add_isotope_heavy          | 13
  validate_cascade_tolerance | 15
}

// Starts the server on a database that has these rows, and no migration after `last`.
fn with_database_from(last: LastMigration, rows: [Sql], scene: fn()) {
  steps = database.Migrations.steps[..last.place]
  test_db.run(main.main, steps, settings: root_settings, inserts: rows, () => {
    // The steps above ran an hour before the scene, and the server has just run the rest.
    earlier = test_db.rows("select name from st_step where ran < now() - {30m} order by n desc")
    expect earlier[0][0] == last.name
    scene()
  })
}

test "a feature from before clusters opens as it did, and its row only gains an empty cell" {
  old_rows: List<Sql> = [
    "insert into batch (name, tolerance_ppm) values ('plasma', 5)",
    """
      insert into feature (batch_id, name, tolerance_ppm, status, revision, neutral_mass)
      values (1, 'glucose', 5, 'approved', 3, 180063388)
      """,
    """
      insert into peak
      values (1, 1, 181070664, 9), (1, 2, 182074019, 6), (1, 3, 183077374, 1), (1, 4, 203052609, 4)
      """,
    "insert into monoisotopic values (1, 1)",
    "insert into isotope values (1, 2, 1)",
    "insert into adduct values (1, 1, 'proton_gain', 1), (1, 4, 'sodium_gain', 1)",
  ]

  with_database_from(:index_searches, old_rows, () => {
    admin = signed_in("root")
    expect admin.get("/features/1").body
      == `{"id":1,"batch_id":1,"name":"glucose","tolerance_ppm":5,"status":"approved",`
        + `"revision":3,"neutral_mass":180063388,"peaks":[{"peak":1,"mz":181070664,"intensity":9},`
        + `{"peak":2,"mz":182074019,"intensity":6},{"peak":3,"mz":183077374,"intensity":1},`
        + `{"peak":4,"mz":203052609,"intensity":4}],`
        + `"monoisotopic":1,"isotopes":[{"peak":2,"neutrons":1}],`
        + `"adducts":[{"peak":1,"adduct":"proton_gain","charge":1},`
        + `{"peak":4,"adduct":"sodium_gain","charge":1}]}`
    expect sheet_rows(admin)
      == ["1|glucose|3|180.063388|181.070664|[M+H]+|M+1 182.074019|[M+Na]+ 203.052609|"]
    expect set_status(admin, 3, "approved").int_at("revision") == 4
  })
}

test "a batch from before corrections can be corrected, and stays so after a restart" {
  old_rows: List<Sql> = [
    "insert into batch (name, tolerance_ppm) values ('plasma', 5)",
    "insert into feature (batch_id, name, tolerance_ppm) values (1, 'drifted', 5)",
    """
      insert into peak
      values (1, 1, 181070664, 9), (1, 2, 182074019, 6), (1, 3, 183077374, 1), (1, 4, 203054049, 4)
      """,
  ]

  with_database_from(:add_isotope_heavy, old_rows, () => {
    admin = signed_in("root")
    expect correct(admin, 8).status() == 200
    start([])
    expect listed_tolerances(admin) == [8] and tolerance_of(admin, 1) == 8
    expect assign(admin, 1, two_adducts).status() == 200
  })
}

test "a feature that an earlier release stored with a lower m/z still works" {
  old_rows: List<Sql> = [
    "insert into batch (name, tolerance_ppm) values ('plasma', 50)",
    """
      insert into feature (batch_id, name, tolerance_ppm, status, revision)
      values (1, 'glucose', 50, 'approved', 3)
      """,
    "insert into peak values (1, 1, 181, 9)",
    "insert into monoisotopic values (1, 1)",
  ]

  with_database_from(:validate_cascade_tolerance, old_rows, () => {
    admin = signed_in("root")
    expect admin.get("/features/1").int_at("peaks.0.mz") == 181
    expect found_ids(admin, "max_mz=181") == [1]
    expect sheet_rows(admin) == ["1|glucose|3||0.000181||||"]
    expect correct(admin, 5).status() == 200
    expect set_status(admin, 3, "rejected").status() == 200
    expect assign(admin, 4, Labels { monoisotopic: 1 }).status() == 200
  })
}
