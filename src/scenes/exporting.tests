// The sheet of approved features.
import csv
import tasks
import server/scenarios { TestClient, set_disk_fault }
import /src/batches
import /src/main
import ./helpers {
  add_batch, approve_as_before, assign, import_feature, set_status, set_up, set_up_reviewed,
  sheet_rows, signed_in, with_server,
}
import ./samples { Adduct, Isotope, Labels, glucose_labels, glucose_row, protonated }

with main

test "the sheet has a batch's approved features, until they're edited" {
  with_server(() => {
    (_, ann) = set_up_reviewed()
    expect sheet_rows(ann) == [glucose_row]
    _ = assign(ann, 3, Labels { monoisotopic: 2 })
    expect sheet_rows(ann) == []
    _ = set_status(ann, 4, "approved")
    expect sheet_rows(ann) == ["1|glucose|5||182.074019||||"]
    expect ann.get("/batches/3/approved.csv").status() == 404
  })
}

test "the sheet's rows are in order of id, and each lists its own peaks in order of m/z" {
  with_server(() => {
    (admin, ann) = set_up()

    // Caffeine's [M+K]+, M+2, [M+H]+, [M+2H]2+, M+1 and [M+Na]+, and a peak that's left unassigned.
    mzs = [233_043_534, 197_094_362, 195_087_652, 98_047_464, 196_091_007, 217_069_597, 150_000_000]
    _ = import_feature(admin, "caffeine", mzs)
    caffeine = Labels {
      monoisotopic: 3,
      isotopes: [Isotope { peak: 2, neutrons: 2 }, Isotope { peak: 5, neutrons: 1 }],
      adducts: [
        Adduct { peak: 6, adduct: "sodium_gain" },
        Adduct { peak: 3, adduct: "proton_gain" },
        Adduct { peak: 1, adduct: "potassium_gain" },
        Adduct { peak: 4, adduct: "proton_gain", charge: 2 },
      ],
    }

    // Alanine's monoisotopic peak has no adduct, and its two others imply slightly different
    // masses. Only an earlier release could have approved it.
    _ = import_feature(admin, "alanine", [124_016_980, 90_054_955, 88_040_403])
    alanine = Labels {
      monoisotopic: 2,
      adducts: [
        Adduct { peak: 1, adduct: "chloride_gain" },
        Adduct { peak: 3, adduct: "proton_loss" },
      ],
    }

    expect assign(ann, 1, alanine, id: 3).status() == 200
    approve_as_before(3)

    for (id, labels) in [(1, glucose_labels), (2, caffeine)] {
      expect assign(ann, 1, labels, id).status() == 200
      expect set_status(ann, 2, "approved", id).status() == 200
    }

    expect sheet_rows(ann) == [
      glucose_row,
      "2|caffeine|3|194.080376|195.087652|[M+H]+|M+1 196.091007; M+2 197.094362|"
        + "[M+2H]2+ 98.047464; [M+Na]+ 217.069597; [M+K]+ 233.043534|",
      "3|alanine|3|89.047579|90.054955|||[M-H]- 88.040403; [M+Cl]- 124.016980|",
    ]
  })
}

test "saving the same assignments again takes a feature off the sheet, and so does rejecting it" {
  with_server(() => {
    (_, ann) = set_up_reviewed()
    expect assign(ann, 3, glucose_labels).status() == 200
    expect sheet_rows(ann) == []
    expect set_status(ann, 4, "approved").status() == 200
    expect sheet_rows(ann) == [glucose_row.replace("glucose|3", "glucose|5")]
    expect set_status(ann, 5, "rejected").status() == 200
    expect sheet_rows(ann) == []
  })
}

test "a sheet that's exported during an edit has the assignments that were approved, or no row" {
  with_server(() => {
    (admin, ann) = set_up()
    _ = assign(ann, 1, glucose_labels)
    _ = set_status(ann, 2, "approved")
    (sheet, edited) = simulate(
      only: [],
      () => tasks.all(() => sheet_rows(admin), () => assign(ann, 3, Labels { monoisotopic: 2 })),
    )

    expect edited.status() == 200
    expect sheet == [glucose_row] or sheet == []
  })
}

test "the sheet is a download with a name and a length, which HEAD also gives" {
  with_server(() => {
    (_, ann) = set_up_reviewed()
    sheet = ann.get("/batches/1/approved.csv")
    expect sheet.body.starts_with("\u{feff}feature_id,")
    for reply in [copy sheet, ann.call("HEAD", "/batches/1/approved.csv", "")] {
      expect reply.status() == 200 and reply.header("content-length") == "{sheet.body.size}"
      expect reply.header("content-disposition")
        .starts_with(`attachment; filename="batch-1-approved.csv"`)
    }
  })
}

test "an export that finds the disk full is refused, and the next is whole" {
  with_server(() => {
    (_, ann) = set_up_reviewed()
    set_disk_fault(:full)
    expect ann.get("/batches/1/approved.csv").status() == 507
    set_disk_fault(:ok)
    expect sheet_rows(ann) == [glucose_row]
  })
}

test "whatever fails, an export is whole or doesn't look it, and the next is whole" {
  set_time_limit(5m)
  with_server(() => {
    (_, ann) = set_up_reviewed()
    whole = ann.get("/batches/1/approved.csv").body
    first = simulate(() => ann.get("/batches/1/approved.csv"))
    expect first.end is not :status(200) or first.body == whole
    expect sheet_rows(ann) == [glucose_row]
  })
}

test "a feature's name can't run as a formula in the sheet" {
  with_server(() => {
    (admin, ann) = set_up()
    _ = import_feature(admin, `=SUM(1,"2")`, [195_087_652])
    _ = assign(ann, 1, protonated, id: 2)
    _ = set_status(ann, 2, "approved", id: 2)
    expect sheet_rows(ann) == [`2|'=SUM(1,"2")|3|194.080376|195.087652|[M+H]+|||`]
  })
}

// Imports and approves a feature with this name, and returns the name's cell in the sheet.
fn name_in_sheet(admin: TestClient, name: Str) -> Text {
  id = import_feature(admin, name, [195_087_652]).int_at("id")
  _ = assign(admin, 1, protonated, id)
  _ = set_status(admin, 2, "approved", id)
  expect admin.get("/features/{id}").text_at("name") == name

  rows = csv.rows(admin.get("/batches/1/approved.csv").body, ',')
  row = rows.last() else panic("the sheet has a heading")
  expect row.size == 9 and row[0] == "{id}"
  row[1]
}

test "the sheet marks a name that a spreadsheet would change or run, and no other" {
  with_server(() => {
    (admin, _) = set_up()
    for name in ["181.0706/35.2", "0012", "3-4", "1E5", "true", "-H2O", "+Na", "@x", "'0012"] {
      expect name_in_sheet(admin, name) == "'{name}"
    }

    expect name_in_sheet(admin, "a;=b") == "a;'=b"
    for name in ["12", "M181T35", "(+)-catechin", "2,3-butanediol", "5'-AMP", "α-KG", "a\n\"b\""] {
      expect name_in_sheet(admin, name) == name
    }

    // These only resemble a date or a time.
    for name in ["May", "MARCKS1", "Octanoate 2", "AM251", "PAM", "3a", "181T35", "vitamin A"] {
      expect name_in_sheet(admin, name) == name
    }

    // The marks are a best guess, and README.md says that these get none.
    for name in ["£5", "€5", "#N/A", "Monday, January 7, 2027"] {
      expect name_in_sheet(admin, name) == name
    }
  })
}

test "a name such as SEPT2 doesn't become a date in a spreadsheet" {
  with_server(() => {
    (admin, _) = set_up()
    for name in ["SEPT2", "MAR12", "1-Mar", "Jan 7, 2027", "12:30 PM", "1 p", "'SEPT2"] {
      cell = name_in_sheet(admin, name)
      expect cell == "'{name}" and csv.unescape_formula(cell) == name
    }
  })
}

test "any name can be read back from the sheet" (name: batches.Name) {
  with_server(() => {
    admin = signed_in("root")
    _ = add_batch(admin, "plasma")
    expect csv.unescape_formula(name_in_sheet(admin, name)) == name
  })
}
