// Comparing the server with a plain list of features, after any edits and changes of status.
import server/scenarios { TestClient }
import /src/feature
import /src/main
import ./helpers {
  assign, found_ids, import_feature, save_and_approve, set_status, set_up, sheet_rows, shows,
  with_server,
}
import ./samples {
  Adduct, Isotope, Labels, glucose, glucose_labels, glucose_row, no_labels, one_neutron_on_2,
  potassium_on_4, proton_on_1, sodium_on_4,
}

with main

// Sets of assignments for glucose. They reuse its peaks, so saving one over another inserts,
// updates and deletes rows. `mass` is the neutral mass, as it's written in JSON.
table Draft   | is_right: Bool | may_be_approved: Bool | mass: Str {
  cleared     | true           | false                 | "null"
  full        | true           | true                  | "180063388"
  moved       | true           | true                  | "null"
  potassium   | true           | false                 | "164089451"
  two_charges | true           | true                  | "364155880"
  dimer       | true           | true                  | "99036977"
  other_ion   | true           | true                  | "180063388"
  heavy       | true           | true                  | "null"
  without_ion | false          | false                 | ""
  off_spacing | false          | false                 | ""
  disagreeing | false          | false                 | ""
}

// Returns the cells of the sheet's row, from the neutral mass on.
fn Draft.cells(self) -> Text {
  match self {
    :full => glucose_row.trim_prefix("1|glucose|3|")
    :moved => "|182.074019||M+1 183.077374||"
    :two_charges => "364.155880|181.070664|[M-2H]2-|||"
    :dimer => "99.036977|181.070664|[2M+H-H2O]+|||"
    :other_ion => "180.063388|203.052609|[M+Na]+||[M+H]+ 181.070664|"
      + "M+1 182.074019 of [M+H]+ 181.070664; M+2 183.077374 of [M+H]+ 181.070664"
    :heavy => "|181.070664||M+22 (18O2 37Cl9) 203.052609||"
    :cleared | :potassium | :without_ion | :off_spacing | :disagreeing =>
      panic("these can't be approved")
  }
}

fn Draft.labels(self) -> Labels {
  match self {
    :cleared => no_labels
    :full => glucose_labels
    :moved => Labels { monoisotopic: 2, isotopes: [Isotope { peak: 3, neutrons: 1 }] }
    :potassium => Labels { monoisotopic: 1, adducts: [potassium_on_4] }
    :two_charges => Labels {
      monoisotopic: 1,
      adducts: [Adduct { peak: 1, adduct: "proton_loss", charge: 2 }],
    }
    :dimer => Labels {
      monoisotopic: 1,
      adducts: [Adduct { ..proton_on_1, molecules: 2, water_losses: 1 }],
    }
    :other_ion => Labels {
      monoisotopic: 4,
      isotopes: [Isotope { peak: 2, neutrons: 1, of: 1 }, Isotope { peak: 3, neutrons: 2, of: 1 }],
      adducts: [proton_on_1, sodium_on_4],
    }
    :heavy => Labels {
      monoisotopic: 1,
      isotopes: [Isotope { peak: 4, neutrons: 22, heavy: Map.of_pairs([("18O", 2), ("37Cl", 9)]) }],
    }
    :without_ion => Labels { ..Draft.other_ion.labels(), adducts: [sodium_on_4] }
    :off_spacing => Labels {
      ..glucose_labels,
      isotopes: [one_neutron_on_2, Isotope { peak: 3, neutrons: 3 }],
    }
    :disagreeing => Labels { ..glucose_labels, adducts: [proton_on_1, potassium_on_4] }
  }
}

type Which = first | second

type Action =
  | save(Draft)
  | save_and_approve(Draft)
  | mark(feature.Status)
  | save_stale(Draft)
  | mark_stale(feature.Status)

type Steps = List<(Which, Action)> where it.size <= 12

data Expected {
  id: Int,
  name: Text,
  revision: Int = 1,
  status: feature.Status = :pending,
  draft: Draft = :cleared,
}

fn Expected.save(edit self, client: TestClient, draft: Draft) {
  expect assign(client, @revision, draft.labels(), @id).status()
    == if draft.is_right { 200 } else { 422 }
  if draft.is_right {
    self = Expected { ..self, revision: @revision + 1, status: :pending, draft }
  }
}

fn Expected.mark(edit self, client: TestClient, status: feature.Status) {
  is_allowed = status != :approved or @draft.may_be_approved
  expect set_status(client, @revision, status.name, @id).status()
    == if is_allowed { 200 } else { 422 }
  if is_allowed { self = Expected { ..self, revision: @revision + 1, status } }
}

fn expect_stored(client: TestClient, features: [Expected]) {
  for Expected { id, revision, status, draft, .. } in features {
    opened = client.get("/features/{id}")
    expect opened.contains(
      "\"status\":\"{status.name}\",\"revision\":{revision},\"neutral_mass\":{draft.mass},"
    )
    expect shows(opened, draft.labels())
  }

  approved = features.filter(expected => expected.status == :approved)
  expect found_ids(client, "status=approved") == approved.map(expected => expected.id)
  expect sheet_rows(client)
    == approved.map(row => "{row.id}|{row.name}|{row.revision}|{row.draft.cells()}")
}

fn compare_with_list(steps: [(Which, Action)]) {
  with_server(() => {
    (admin, ann) = set_up()
    _ = import_feature(admin, "twin", glucose)
    var features = [Expected { id: 1, name: "glucose" }, Expected { id: 2, name: "twin" }]
    for (which, action) in steps {
      edit expected = features[Int(which)]
      (id, stale) = (expected.id, expected.revision - 1)
      match action {
        :save(draft) => expected.save(ann, draft)
        :save_and_approve(draft) => {
          expected.save(ann, draft)
          expected.mark(ann, :approved)
        }
        :mark(status) => expected.mark(ann, status)
        :save_stale(draft) => expect assign(ann, stale, draft.labels(), id).status() == 409
        :mark_stale(status) => expect set_status(ann, stale, status.name, id).status() == 409
      }

      expect_stored(ann, features)
    }
  })
}

test "after any edits, the stored features and the sheet agree with a plain list" (steps: Steps) {
  set_time_limit(120s)
  compare_with_list(steps)
}

test "any draft can be saved over any other, and the feature beside it is left alone" {
  (earlier, later) = (each(Draft.all.filter(draft => draft.is_right)), each(Draft.all))
  compare_with_list([
    (:first, :save_and_approve(:full)),
    (:second, :save_and_approve(earlier)),
    (:second, :save_and_approve(later)),
  ])
}
