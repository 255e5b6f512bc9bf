// Signing in, sessions, and adding or disabling a curator.
import server/scenarios { anonymous }
import /src/main
import ./helpers {
  add_batch, add_curator, assign, correct, credentials, import_feature, log_in, new_curator,
  set_status, set_up_reviewed, signed_in, with_server,
}
import ./samples { glucose, no_labels }

with main

test "the first admin logs in with the password from the settings" {
  with_server(() => {
    expect log_in("root", "a wrong password").status() == 401
    expect log_in("root", "the password of root").text_at("token") != ""
  })
}

test "only an admin adds curators" {
  with_server(() => {
    admin = signed_in("root")
    ann = new_curator(admin, "ann")
    expect add_curator(anonymous(), "bo").status() == 401
    expect add_curator(ann, "bo").status() == 403
    expect add_curator(admin, "Ann").status() == 409
    expect admin.post("/curators", credentials("bo", "short")).status() == 400
  })
}

test "logging out ends a session" {
  with_server(() => {
    admin = signed_in("root")
    expect admin.post("/logout", "").status() == 204
    expect add_curator(admin, "ann").status() == 401
  })
}

test "a new password ends the old one, and its sessions" {
  with_server(() => {
    ann = new_curator(signed_in("root"), "ann")
    change = `{"old_password":"the password of ann","new_password":"only ann knows this"}`
    expect ann.put("/password", change.replace("of ann", "of bo")).status() == 403
    expect ann.put("/password", change).status() == 200
    expect ann.post("/logout", "").status() == 401
    expect log_in("ann", "the password of ann").status() == 401
    expect log_in("ann", "only ann knows this").status() == 200
  })
}

test "a curator whom an admin disables is shut out, until they're enabled" {
  with_server(() => {
    admin = signed_in("root")
    id = add_curator(admin, "ann").text_at("id")
    ann = signed_in("ann")
    expect new_curator(admin, "bo").post("/curators/{id}/disable", "").status() == 403
    expect admin.post("/curators/{id}/disable", "").status() == 204
    expect ann.post("/logout", "").status() == 401
    expect log_in("ann", "the password of ann").status() == 403
    expect admin.get("/curators").contains(`"name":"ann","is_disabled":true`)
    expect admin.post("/curators/{id}/enable", "").status() == 204
    expect log_in("ann", "the password of ann").status() == 200
  })
}

test "only an admin lists the accounts, or enables one" {
  with_server(() => {
    admin = signed_in("root")
    id = add_curator(admin, "ann").text_at("id")
    expect admin.post("/curators/{id}/disable", "").status() == 204
    for (client, status) in [(new_curator(admin, "bo"), 403), (anonymous(), 401)] {
      listed = client.get("/curators")
      expect listed.status() == status and not listed.contains(id)
      expect client.post("/curators/{id}/enable", "").status() == status
    }

    expect log_in("ann", "the password of ann").status() == 403
  })
}

test "without a session, nobody reads or changes anything" {
  with_server(() => {
    (admin, ann) = set_up_reviewed()
    before = admin.get("/features/1").body
    expect ann.post("/logout", "").status() == 204

    id = add_curator(admin, "bo").text_at("id")
    disabled = signed_in("bo")
    expect admin.post("/curators/{id}/disable", "").status() == 204

    forger = anonymous().with_header("authorization", "Bearer {"A".repeat(43)}")
    for client in [anonymous(), ann, disabled, forger] {
      for path in [
        "/batches", "/batches/1/features", "/batches/1/approved.csv", "/features/1", "/curators",
      ] {
        expect client.get(path).status() == 401
      }

      expect assign(client, 3, no_labels).status() == 401
      expect set_status(client, 3, "rejected").status() == 401
      expect add_batch(client, "serum").status() == 401
      expect correct(client, 8).status() == 401
      expect import_feature(client, "other", glucose).status() == 401
    }

    expect admin.get("/features/1").body == before
  })
}
