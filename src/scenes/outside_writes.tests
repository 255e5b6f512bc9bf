// What happens if another program writes to the tables.
import error
import sql
import /src/main
import ./helpers { assign, set_status, set_up, shows, with_server, write_directly }
import ./samples { Labels, glucose_labels }

with main

test "the database refuses a second monoisotopic peak, and other assignments without one" {
  with_server(() => {
    (_, ann) = set_up()
    expect write_directly("insert into isotope values (1, 2, 1)") fails error.Error {
      status: 409,
      ..,
    }

    expect write_directly("insert into adduct values (1, 1, 'proton_gain', 1)") fails error.Error {
      status: 409,
      ..,
    }

    expect write_directly("insert into monoisotopic values (1, 9)") fails error.Error {
      status: 409,
      ..,
    }

    write_directly("insert into monoisotopic values (1, 1)")
    expect write_directly("insert into monoisotopic values (1, 2)") fails error.Error {
      status: 409,
      ..,
    }

    expect shows(ann.get("/features/1"), Labels { monoisotopic: 1 })
  })
}

test "the database refuses an isotope of another peak that has no adduct" {
  statement: sql.Statement =
    each("update isotope set of_peak = 2 where peak = 3", "delete from adduct where peak = 4")
  with_server(() => {
    (_, ann) = set_up()
    _ = assign(ann, 1, glucose_labels)
    write_directly("update isotope set of_peak = 4 where peak = 2")
    expect write_directly(statement) fails error.Error { status: 409, .. }
  })
}

test "the database keeps a feature's tolerance equal to its batch's" {
  with_server(() => {
    (_, ann) = set_up()
    expect write_directly("update feature set tolerance_ppm = 8") fails error.Error {
      status: 409,
      ..,
    }

    write_directly("update batch set tolerance_ppm = 8")
    expect ann.get("/features/1").int_at("tolerance_ppm") == 8
  })
}

test "stored assignments that break a rule can't be approved, and an edit repairs them" {
  with_server(() => {
    (_, ann) = set_up()
    _ = assign(ann, 1, glucose_labels)
    write_directly("update isotope set neutrons = 7 where peak = 2")
    expect set_status(ann, 2, "approved").status() == 500
    expect ann.get("/features/1").text_at("status") == "pending"
    expect assign(ann, 2, glucose_labels).status() == 200
    expect set_status(ann, 3, "approved").status() == 200
  })
}
