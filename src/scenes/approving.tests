// Changing a feature's status.
import tasks
import server/scenarios { TestClient, start }
import /src/main
import ./helpers { approve_as_before, assign, set_status, set_up, sheet_rows, with_server }
import ./samples { Labels, glucose_labels, proton_on_1, sodium_on_4 }

with main

test "a feature with no assignments can be rejected, but not approved" {
  with_server(() => {
    (_, ann) = set_up()
    refused = set_status(ann, 1, "approved")
    expect refused.status() == 422 and refused.text_at("error") == "nothing_to_approve"
    expect set_status(ann, 1, "rejected").text_at("status") == "rejected"
    expect set_status(ann, 2, "pending").text_at("status") == "pending"
  })
}

test "a refused approval has just the fields that its error needs" {
  with_server(() => {
    (_, ann) = set_up()
    stale = set_status(ann, 2, "approved")
    expect stale.status() == 409
    expect stale.body
      == `{"error":"stale_revision","message":"the feature is at revision 1","revision":1}`

    empty = set_status(ann, 1, "approved")
    expect empty.status() == 422
    expect empty.body == `{"error":"nothing_to_approve","message":"the feature has no assignments"}`
    expect set_status(ann, 1, "approved", id: 2).status() == 404
  })
}

test "an approval covers only the assignments that the curator saw" {
  with_server(() => {
    (admin, ann) = set_up()
    _ = assign(ann, 1, glucose_labels)
    _ = assign(admin, 2, Labels { monoisotopic: 2 })
    expect set_status(ann, 2, "approved").text_at("error") == "stale_revision"
    expect set_status(ann, 3, "approved").text_at("status") == "approved"

    expect assign(admin, 4, Labels { monoisotopic: 9 }).status() == 422
    expect ann.get("/features/1").text_at("status") == "approved"
    expect assign(admin, 4, glucose_labels).text_at("status") == "pending"
  })
}

test "an edit sends a feature of any status back to pending, even if it alters nothing" {
  status = each("pending", "approved", "rejected")
  labels = each(glucose_labels, Labels { monoisotopic: 2 })
  with_server(() => {
    (_, ann) = set_up()
    _ = assign(ann, 1, glucose_labels)
    expect set_status(ann, 2, status).text_at("status") == status
    expect assign(ann, 3, labels).status() == 200

    stored = ann.get("/features/1")
    expect stored.text_at("status") == "pending" and stored.int_at("revision") == 4
    expect stored.text_at("name") == "glucose" and stored.int_at("batch_id") == 1
  })
}

test "an approval and an edit that race don't both win" {
  with_server(() => {
    (admin, ann) = set_up()
    _ = assign(ann, 1, glucose_labels)
    replies = simulate(only: [], () => tasks.map_index(2, at => {
      if at == 0 {
        set_status(ann, 2, "approved")
      } else {
        assign(admin, 2, Labels { monoisotopic: 2 })
      }
    }))

    expect replies.map(reply => reply.status()).sorted() == [200, 409]
    expect replies.any(reply => reply.body == ann.get("/features/1").body)
  })
}

fn expect_needs_adduct(client: TestClient, revision: Int, peak: Int) {
  before = client.get("/features/1").body
  refused = set_status(client, revision, "approved")
  expect refused.status() == 422
  expect refused.text_at("error") == "monoisotopic_needs_adduct" and refused.int_at("peak") == peak
  expect client.get("/features/1").body == before
}

test "a carbon-13 peak can't be approved as monoisotopic beside other peaks' adducts" {
  with_server(() => {
    (_, ann) = set_up()
    saved = assign(ann, 1, Labels { monoisotopic: 2, adducts: [proton_on_1, sodium_on_4] })
    expect saved.int_at("revision") == 2 and saved.text_at("status") == "pending"
    expect set_status(ann, 1, "approved").status() == 409
    expect_needs_adduct(ann, revision: 2, peak: 2)
    expect sheet_rows(ann) == []
    expect set_status(ann, 2, "rejected").int_at("revision") == 3
    expect set_status(ann, 3, "pending").int_at("revision") == 4
  })
}

test "the right monoisotopic peak needs an adduct too, and can then be approved" {
  with_server(() => {
    (_, ann) = set_up()
    expect assign(ann, 1, Labels { monoisotopic: 1, adducts: [sodium_on_4] }).status() == 200
    expect_needs_adduct(ann, revision: 2, peak: 1)
    expect assign(ann, 2, Labels { monoisotopic: 1, adducts: [proton_on_1, sodium_on_4] }).status()
      == 200
    expect set_status(ann, 3, "approved").int_at("revision") == 4
    expect sheet_rows(ann) == ["1|glucose|4|180.063388|181.070664|[M+H]+||[M+Na]+ 203.052609|"]
  })
}

test "an earlier approval with no adduct on the monoisotopic peak stands until it's changed" {
  next = each("pending", "rejected", "edited")
  with_server(() => {
    (_, ann) = set_up()
    labels = Labels { monoisotopic: 2, adducts: [proton_on_1, sodium_on_4] }
    _ = assign(ann, 1, labels)
    approve_as_before(1)
    start([])

    expect ann.get("/features/1").text_at("status") == "approved"
    expect_needs_adduct(ann, revision: 3, peak: 2)
    expect sheet_rows(ann)
      == ["1|glucose|3|180.063388|182.074019|||[M+H]+ 181.070664; [M+Na]+ 203.052609|"]

    changed = if next == "edited" { assign(ann, 3, labels) } else { set_status(ann, 3, next) }
    expect changed.status() == 200 and sheet_rows(ann) == []
    expect_needs_adduct(ann, revision: 4, peak: 2)
  })
}
