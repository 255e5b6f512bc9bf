// These tests run the real server beside an empty database, on a simulated network and clock.
import json
import keys { FakeKeys }
import server/db { Schema }
import server/scenarios { Reply, TestClient, anonymous, as_user }
import server/test_db

with scenarios

// The test database accepts any client, so its password is empty.
with Keys, KeyChecks = FakeKeys.with_keys([("DATABASE_URL", "".bytes)])

fn with_server(scene: fn()) {
  admin_settings = ["ADMIN_NAME=root", "ADMIN_PASSWORD=the password of root"]
  test_db.run(main, database.Migrations.steps, settings: admin_settings, scene)
}

fn credentials(name: Str, password: Str) -> Text {
  json.object().put("name", name).put("password", password).finish()
}

fn log_in(name: Str, password: Str) -> Reply {
  anonymous().post("/login", credentials(name, password))
}

fn signed_in(name: Str) -> TestClient {
  as_user(name).with_login(log_in(name, "the password of {name}"))
}

fn add_curator(admin: TestClient, name: Str) -> Reply {
  admin.post("/curators", credentials(name, "the password of {name}"))
}

fn new_curator(admin: TestClient, name: Str) -> TestClient {
  expect add_curator(admin, name).status() == 201
  signed_in(name)
}

// ## Accounts

test "the first admin logs in with the password from the settings" {
  with_server(() => {
    expect log_in("root", "a wrong password").status() == 401
    expect log_in("root", "the password of root").text_at("token") != ""
  })
}

test "only an admin adds curators" {
  with_server(() => {
    admin = signed_in("root")
    ann = new_curator(admin, "ann")
    expect add_curator(anonymous(), "bo").status() == 401
    expect add_curator(ann, "bo").status() == 403
    expect add_curator(admin, "Ann").status() == 409
    expect admin.post("/curators", credentials("bo", "short")).status() == 400
  })
}

test "logging out ends a session" {
  with_server(() => {
    admin = signed_in("root")
    expect admin.post("/logout", "").status() == 204
    expect add_curator(admin, "ann").status() == 401
  })
}

test "a new password ends the old one, and its sessions" {
  with_server(() => {
    ann = new_curator(signed_in("root"), "ann")
    change = `{"old_password":"the password of ann","new_password":"only ann knows this"}`
    expect ann.put("/password", change.replace("of ann", "of bo")).status() == 403
    expect ann.put("/password", change).status() == 200
    expect ann.post("/logout", "").status() == 401
    expect log_in("ann", "the password of ann").status() == 401
    expect log_in("ann", "only ann knows this").status() == 200
  })
}

test "a curator whom an admin disables is shut out" {
  with_server(() => {
    admin = signed_in("root")
    id = add_curator(admin, "ann").text_at("id")
    ann = signed_in("ann")
    expect new_curator(admin, "bo").post("/curators/{id}/disable", "").status() == 403
    expect admin.post("/curators/{id}/disable", "").status() == 204
    expect ann.post("/logout", "").status() == 401
    expect log_in("ann", "the password of ann").status() == 403
    expect admin.get("/curators").contains(`"name":"ann","is_disabled":true`)
  })
}

// ## Batches

fn add_batch(client: TestClient, name: Str, tolerance_ppm: Int = 5) -> Reply {
  body = json.object().put("name", name).put("tolerance_ppm", tolerance_ppm).finish()
  client.post("/batches", body)
}

test "an admin adds batches, and curators list them" {
  with_server(() => {
    admin = signed_in("root")
    ann = new_curator(admin, "ann")
    expect add_batch(admin, "plasma").body == `{"id":1,"name":"plasma","tolerance_ppm":5}`
    expect add_batch(admin, "plasma").text_at("error") == "name_taken"
    expect add_batch(admin, "urine", -1).text_at("field") == "tolerance_ppm"
    expect add_batch(ann, "urine").status() == 403
    expect ann.get("/batches").json_at("items") == `[{"id":1,"name":"plasma","tolerance_ppm":5}]`
  })
}

// ## Importing

// Peak 1 is [M+H]+, 2 and 3 are its isotopes, and 4 is [M+Na]+.
const glucose: List<Int> = [181_070_664, 182_074_019, 183_077_374, 203_052_609]

fn import_feature(client: TestClient, name: Str, mzs: [Int], batch_id: Int = 1) -> Reply {
  peaks = mzs.map(mz => "\{\"mz\":{mz},\"intensity\":100}").join(",")
  client.post("/batches/{batch_id}/features", "\{\"name\":{json.quote(name)},\"peaks\":[{peaks}]}")
}

// Adds batch 1, at 5 ppm, with glucose as feature 1. Returns the admin and a curator.
fn set_up() -> (TestClient, TestClient) {
  admin = signed_in("root")
  expect add_batch(admin, "plasma").status() == 201
  expect import_feature(admin, "glucose", glucose).status() == 201
  (admin, new_curator(admin, "ann"))
}

test "a curator opens a feature that an admin has imported" {
  with_server(() => {
    (_, ann) = set_up()
    opened = ann.get("/features/1")
    expect opened.text_at("name") == "glucose" and opened.int_at("tolerance_ppm") == 5
    expect opened.text_at("status") == "pending" and opened.int_at("revision") == 1
    expect opened.json_at("peaks.3") == `{"peak":4,"mz":203052609,"intensity":100}`
    expect ann.get("/features/2").status() == 404
  })
}

test "an import needs an admin, a batch, a new name and peaks that are in range" {
  with_server(() => {
    (admin, ann) = set_up()
    expect import_feature(ann, "other", glucose).status() == 403
    expect import_feature(admin, "other", glucose, batch_id: 2).status() == 404
    expect import_feature(admin, "glucose", [1]).text_at("error") == "name_taken"
    expect import_feature(admin, "other", []).text_at("field") == "peaks"
    expect import_feature(admin, "other", List.filled(201, 1)).text_at("field") == "peaks"
    expect import_feature(admin, "other", [1, 0]).text_at("field") == "peaks[1].mz"
    expect import_feature(admin, "other", [100_000_000_001]).text_at("field") == "peaks[0].mz"
    expect test_db.rows("select id from feature").size == 1
  })
}
