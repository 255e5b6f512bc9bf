// Requests that have a name which their route doesn't take, or lack one that it needs.
import json
import server/scenarios { TestClient, anonymous }
import /src/main
import ./helpers {
  add_batch, credentials, found_ids, pages, save_and_approve, set_up, set_up_reviewed, sheet_rows,
  signed_in, with_server,
}
import ./samples { edit_body, glucose_labels, no_labels, two_adducts }

with main

// ## Unknown names in a query

fn expect_unknown_name(
  client: TestClient,
  query: Str,
  name: Str,
  path: Str = "/batches/1/features",
) {
  refused = client.get("{path}?{query}")
  expect refused.status() == 400
  expect refused.text_at("error") == "unknown_name" and refused.text_at("field") == name
}

test "a misspelt filter is refused, and isn't taken for no filter" {
  with_server(() => {
    (_, ann) = set_up_reviewed()
    expect_unknown_name(ann, "staus=approved", "staus")
    expect_unknown_name(ann, "status=approved&min_mas=3&foo=", "min_mas")
    expect_unknown_name(ann, "Status=", "Status")
    expect_unknown_name(ann, "status=done&limit=0&foo", "foo")
    expect_unknown_name(ann, "=approved", "")
    expect found_ids(ann, "&&%73tatus=approved") == [1]
    expect pages(ann, "/batches/1/features?status=&limit=1&") == [[1], [2], [3], [4]]
    expect anonymous().get("/batches/1/features?staus=approved").status() == 401
    for path in ["/batches", "/features/1"] {
      expect ann.get("{path}?staus=approved").body == ann.get(path).body
    }
  })
}

test "the refusal of an empty name still has its field" {
  with_server(() => {
    (_, ann) = set_up()
    refused = ann.get("/batches/1/approved.csv?=x")
    expect refused.status() == 400
    expect refused.body
      == `{"error":"unknown_name","message":"the sheet takes no filters","field":""}`
  })
}

test "the sheet refuses a search's filters, after signing in and before looking for the batch" {
  with_server(() => {
    (_, ann) = set_up()
    save_and_approve(ann, two_adducts)
    sheet: Str = "/batches/1/approved.csv"
    for (query, name) in [
      ("min_mass=290000000&max_mass=300000000", "min_mass"),
      ("status=approved", "status"),
      ("limit", "limit"),
      ("status=", "status"),
      ("=approved", ""),
      ("&&%73tatus=approved", "status"),
    ] {
      expect_unknown_name(ann, query, name, path: sheet)
    }

    expect sheet_rows(ann).size == 1
    for stray in ["?", "?&"] { expect ann.get("{sheet}{stray}").body == ann.get(sheet).body }
    expect_unknown_name(ann, "x=1", "x", path: "/batches/2/approved.csv")
    expect anonymous().get("{sheet}?x=1").status() == 401
  })
}

type SearchName = status | min_mass | max_mass | min_mz | max_mz | after | limit

type SentName =
  | right(SearchName)
  | upper_case(SearchName)
  | cut_short(SearchName)
  | with_suffix(SearchName, Text)
  | other(Text)

fn SentName.spelling(self) -> Text {
  match self {
    :right(known) => known.name
    :upper_case(known) => known.name.upper_ascii()
    :cut_short(known) => known.name[..known.name.size - 1]
    :with_suffix(known, suffix) => "{known.name}{suffix}"
    :other(name) => name
  }
}

type SentPairs = List<(SentName, Text)> where it.size <= 6

// The routes that hand out a batch's features, where an ignored filter would look like an answer.
table Listing | path: Str                 | takes_filters: Bool {
  search      | "/batches/1/features"     | true
  sheet       | "/batches/1/approved.csv" | false
}

fn Listing.takes(self, name: Str) -> Bool {
  @takes_filters and SearchName.from_name(name) is not none
}

test "a search or the sheet names the first name that it doesn't take, whatever the values" (
  sent: SentPairs,
) {
  set_time_limit(120s)
  pairs = sent.map(((name, value)) => (name.spelling(), value))
  query = pairs.map(((name, value)) => "{name.percent_encode()}={value.percent_encode()}").join("&")
  with_server(() => {
    admin = signed_in("root")
    _ = add_batch(admin, "plasma")
    for listing in Listing.all {
      match pairs.first_where(((name, _)) => not listing.takes(name)) {
        some((name, _)) => expect_unknown_name(admin, query, name, listing.path)
        none => expect not admin.get("{listing.path}?{query}").contains("unknown_name")
      }
    }
  })
}

// ## Missing fields

// Returns each field's path, with what's left of `whole` without that field.
fn without_each_field(whole: json.Tree) -> List<(Text, json.Tree)> {
  var found = List<(Text, json.Tree)>()
  for json.Member { name, .. } in whole.root().entries() {
    var rest = copy whole
    _ = rest.remove(name)
    found.push((name, rest))

    entries = whole.list_at(name) else continue
    for at, entry in entries {
      for (inner, shorter) in without_each_field(entry) {
        var changed = copy whole
        _ = changed.put(name, :list(entries[..at] + [shorter] + entries[at + 1..]))
        found.push(("{name}[{at}].{inner}", changed))
      }
    }
  }

  found
}

test "a body that lacks any one field is refused by naming it, and changes nothing" {
  (method, path, body): (Str, Str, Text) = each(
    ("PUT", "/features/1/assignments", edit_body(3, glucose_labels)),
    ("PUT", "/features/1/assignments", edit_body(3, no_labels)),
    ("PUT", "/features/1/status", `{"revision":3,"status":"rejected"}`),
    ("POST", "/batches", `{"name":"serum","tolerance_ppm":5}`),
    ("PUT", "/batches/1/tolerance", `{"tolerance_ppm":8}`),
    ("POST", "/batches/1/features", `{"name":"urea","peaks":[{"mz":61039639,"intensity":7}]}`),
    ("POST", "/curators", credentials("bo", "the password of bo")),
    ("PUT", "/password", `{"old_password":"the password of root","new_password":"a newer one"}`),
  )

  with_server(() => {
    (admin, _) = set_up_reviewed()
    reads: List<Str> = ["/features/1", "/batches", "/batches/1/features", "/curators"]
    before = reads.map(read => admin.get(read).body)
    for (field, rest) in without_each_field(json.decode<json.Tree>(body)) {
      refused = admin.call(method, path, rest.json())
      expect refused.status() == 400
      expect refused.text_at("error") == "bad_request" and refused.text_at("field") == field
      expect reads.map(read => admin.get(read).body) == before
    }

    expect admin.call(method, path, body).status() is 200 | 201
  })
}
