// What the scenes in this folder share. A scene runs the real server beside an empty database, on a
// simulated network and clock.
import csv
import json
import sql
import server/db { Schema }
import server/scenarios { Reply, TestClient, anonymous, as_user }
import server/test_db
import /src/database
import /src/main
import ./samples { Labels, edit_body, glucose, glucose_labels, protonated }

// ## Running the server

pub const root_settings: List<Str> = ["ADMIN_NAME=root", "ADMIN_PASSWORD=the password of root"]

pub fn with_server(scene: fn()) {
  test_db.run(main.main, database.Migrations.steps, settings: root_settings, scene)
}

pub fn write_directly(statement: sql.Statement) {
  with db.Pool = db.new_pool(), db.Db = test_db.of_scene() { _ = db.execute(statement) }
}

// ## Accounts

pub fn credentials(name: Str, password: Str) -> Text {
  json.object().put("name", name).put("password", password).finish()
}

pub fn log_in(name: Str, password: Str) -> Reply {
  anonymous().post("/login", credentials(name, password))
}

pub fn signed_in(name: Str) -> TestClient {
  as_user(name).with_login(log_in(name, "the password of {name}"))
}

pub fn add_curator(admin: TestClient, name: Str) -> Reply {
  admin.post("/curators", credentials(name, "the password of {name}"))
}

pub fn new_curator(admin: TestClient, name: Str) -> TestClient {
  expect add_curator(admin, name).status() == 201
  signed_in(name)
}

// ## Batches

pub fn add_batch(client: TestClient, name: Str, tolerance_ppm: Int = 5) -> Reply {
  body = json.object().put("name", name).put("tolerance_ppm", tolerance_ppm).finish()
  client.post("/batches", body)
}

pub fn correct(client: TestClient, tolerance_ppm: Int, batch_id: Int = 1) -> Reply {
  body = json.object().put("tolerance_ppm", tolerance_ppm).finish()
  client.put("/batches/{batch_id}/tolerance", body)
}

pub fn listed_tolerances(client: TestClient) -> List<Int> {
  json.parse(client.get("/batches").body)
    .at("items")
    .items()
    .map(item => item.at("tolerance_ppm").int())
}

// ## Features

pub fn import_feature(client: TestClient, name: Str, mzs: [Int], batch_id: Int = 1) -> Reply {
  peaks = mzs.map(mz => "\{\"mz\":{mz},\"intensity\":100}").join(",")
  client.post("/batches/{batch_id}/features", "\{\"name\":{json.quote(name)},\"peaks\":[{peaks}]}")
}

pub fn tolerance_of(client: TestClient, id: Int) -> Int {
  client.get("/features/{id}").int_at("tolerance_ppm")
}

pub fn assign(client: TestClient, revision: Int, labels: Labels, id: Int = 1) -> Reply {
  client.put("/features/{id}/assignments", edit_body(revision, labels))
}

// Whether the feature in this reply has these labels, written just as they'd be sent.
pub fn shows(reply: Reply, labels: Labels) -> Bool {
  reply.body.ends_with(json.encode(labels).trim_prefix("\{"))
}

pub fn set_status(client: TestClient, revision: Int, status: Str, id: Int = 1) -> Reply {
  body = json.object().put("revision", revision).put("status", status).finish()
  client.put("/features/{id}/status", body)
}

// Approves a feature as releases did before its monoisotopic peak needed an adduct.
pub fn approve_as_before(id: Int) {
  write_directly("update feature set status = 'approved', revision = revision + 1 where id = {id}")
}

// Saves the first edit of feature 1, which has to come back as it was sent, and approves it.
pub fn save_and_approve(client: TestClient, labels: Labels) {
  saved = assign(client, 1, labels)
  expect shows(saved, labels) and client.get("/features/1").body == saved.body
  expect set_status(client, 2, "approved").status() == 200
}

// Sends this body as an edit of feature 1, and checks that it changes nothing.
pub fn refused_body(client: TestClient, body: Str) -> Reply {
  (before, sheet) = (client.get("/features/1").body, sheet_rows(client))
  refused = client.put("/features/1/assignments", body)
  expect client.get("/features/1").body == before and sheet_rows(client) == sheet
  refused
}

// Like `refused_body`, for these labels at the feature's current revision.
pub fn refused_edit(client: TestClient, labels: Labels) -> Reply {
  refused_body(client, edit_body(client.get("/features/1").int_at("revision"), labels))
}

// The error, the peak and any other peak of an edit that gets 422.
pub type Refusal = (Text, Int, Int?)

pub fn refusal_of(client: TestClient, labels: Labels) -> Refusal {
  refused = refused_edit(client, labels)
  expect refused.status() == 422
  other_peak = json.parse(refused.body).at("other_peak").opt_int()
  (refused.text_at("error"), refused.int_at("peak"), other_peak)
}

// ## Searches and the sheet

pub fn ids_in(page: Reply) -> List<Int> {
  List.filled_by(Size(page.int_at("items.size")), at => page.int_at("items.{at}.id"))
}

pub fn found_ids(client: TestClient, query: Str) -> List<Int> {
  ids_in(client.get("/batches/1/features?{query}"))
}

// Follows `next` until there's none, and returns each page's ids.
pub fn pages(client: TestClient, path: Str) -> List<List<Int>> {
  var page = client.get(path)
  var found: List<List<Int>> = [ids_in(page)]
  while json.parse(page.body).at("next").opt_text() is some(next) {
    page = client.get("{path}&after={next}")
    found.push(ids_in(page))
  }

  found
}

// Returns the rows below the heading, each with its cells joined by |.
pub fn sheet_rows(client: TestClient) -> List<Text> {
  sheet = client.get("/batches/1/approved.csv")
  expect sheet.status() == 200 and sheet.header("content-type") == "text/csv; charset=utf-8"
  rows = csv.rows(sheet.body.trim_prefix("\u{feff}"), ',').map(cells => cells.join("|"))
  expect rows[0]
    == "feature_id|name|revision|neutral_mass|monoisotopic_mz|monoisotopic_adduct|"
      + "isotopes|other_adducts|other_isotopes"
  copy rows[1..]
}

// ## Setting a scene

// Adds batch 1, plasma, with one feature. Returns the admin and a curator.
pub fn set_up(
  name: Str = "glucose",
  mzs: [Int] = glucose,
  tolerance_ppm: Int = 5,
) -> (TestClient, TestClient) {
  admin = signed_in("root")
  expect add_batch(admin, "plasma", tolerance_ppm).status() == 201
  expect import_feature(admin, name, mzs).status() == 201
  (admin, new_curator(admin, "ann"))
}

// Batch 1 has glucose, which is approved, caffeine, which is pending, a feature with no
// assignments, and a rejected one. Batch 2 has an approved feature of its own.
pub fn set_up_reviewed() -> (TestClient, TestClient) {
  (admin, ann) = set_up()
  _ = add_batch(admin, "urine")
  _ = import_feature(admin, "caffeine", [195_087_652])
  _ = import_feature(admin, "unknown", [100_000_000, 300_000_000])
  _ = import_feature(admin, "noise", [400_000_000])
  _ = import_feature(admin, "elsewhere", glucose, batch_id: 2)
  expect assign(ann, 1, glucose_labels).status() == 200
  for id in [2, 4, 5] { expect assign(ann, 1, protonated, id).status() == 200 }
  for id in [1, 5] { expect set_status(ann, 2, "approved", id).status() == 200 }
  expect set_status(ann, 2, "rejected", id: 4).status() == 200
  (admin, ann)
}
