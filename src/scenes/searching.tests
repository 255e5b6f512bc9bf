// Searching a batch's features, and paging.
import /src/main
import ./helpers {
  assign, found_ids, ids_in, import_feature, pages, set_status, set_up, set_up_reviewed,
  with_server, write_directly,
}
import ./samples { glucose, protonated }

with main

test "a search goes by status, neutral mass and m/z, within one batch" {
  with_server(() => {
    (_, ann) = set_up_reviewed()
    expect found_ids(ann, "") == [1, 2, 3, 4]
    expect found_ids(ann, "status=pending") == [2, 3]
    expect found_ids(ann, "status=rejected") == [4]
    expect found_ids(ann, "min_mass=180063388&max_mass=194080376") == [1, 2]
    expect found_ids(ann, "min_mass=180063389") == [2, 4]
    expect found_ids(ann, "max_mass=194080375") == [1]
    expect found_ids(ann, "status=pending&min_mass=0") == [2]
    expect found_ids(ann, "min_mass=190000000&max_mass=170000000") == []
    expect found_ids(ann, "min_mz=300000000&max_mz=300000000") == [3]
    expect found_ids(ann, "min_mz=190000000&max_mz=200000000") == [2]
    expect ann.get("/batches/1/features?status=approved").json_at("items")
      == `[{"id":1,"name":"glucose","status":"approved","revision":3,"neutral_mass":180063388}]`
  })
}

test "a search may give just one bound of m/z, which any of a feature's peaks can meet" {
  with_server(() => {
    (_, ann) = set_up_reviewed()
    expect found_ids(ann, "min_mz=1") == [1, 2, 3, 4]
    expect found_ids(ann, "min_mz=203052609") == [1, 3, 4]
    expect found_ids(ann, "min_mz=203052610") == [3, 4]
    expect found_ids(ann, "max_mz=181070664") == [1, 3]
    expect found_ids(ann, "max_mz=181070663") == [3]
    expect found_ids(ann, "max_mz=99999999") == []
    expect found_ids(ann, "status=pending&min_mz=200000000") == [3]
    expect found_ids(ann, "min_mass=190000000&max_mz=200000000") == [2]
  })
}

test "every page of a search keeps to its filters and its batch" {
  with_server(() => {
    (admin, ann) = set_up_reviewed()
    for name in ["sixth", "seventh"] { _ = import_feature(admin, name, glucose) }
    _ = assign(ann, 1, protonated, id: 7)
    _ = set_status(ann, 2, "approved", id: 7)

    search = "/batches/1/features"
    expect pages(ann, "{search}?limit=2&status=pending") == [[2, 3], [6]]
    expect pages(ann, "{search}?limit=1&status=approved") == [[1], [7]]
    expect pages(ann, "{search}?limit=2&max_mass=200000000") == [[1, 2], [7]]
    expect pages(ann, "{search}?limit=2&min_mz=181000000&max_mz=184000000") == [[1, 6], [7]]
    expect pages(ann, "{search}?limit=1&status=approved&min_mass=1&max_mz=182000000") == [[1], [7]]
  })
}

test "a curator who reviews each page of pending features misses none on the next" {
  with_server(() => {
    (_, ann) = set_up_reviewed()
    first = ann.get("/batches/1/features?status=pending&limit=1")
    expect ids_in(first) == [2] and set_status(ann, 2, "approved", id: 2).status() == 200
    expect found_ids(ann, "status=pending&limit=1&after={first.text_at("next")}") == [3]
  })
}

test "batches and search results come 100 at a time" {
  with_server(() => {
    (_, ann) = set_up()
    write_directly(
      "insert into batch (name, tolerance_ppm) select n, 5 from generate_series(2, 101) n"
    )
    write_directly("""
      insert into feature (batch_id, name, tolerance_ppm) select 1, n, 5 from generate_series(2, 101) n
      """)
    for path in ["/batches?", "/batches/1/features?status=pending"] {
      expect pages(ann, path) == [List.filled_by(100, at => at + 1), [101]]
    }
  })
}

test "a search comes in pages, and refuses what it can't read" {
  with_server(() => {
    (_, ann) = set_up_reviewed()
    expect found_ids(ann, "limit=3") == [1, 2, 3]
    expect found_ids(ann, "after={ann.get("/batches/1/features?limit=3").text_at("next")}") == [4]
    for query in ["status=done", "min_mass=180.06", "after=nonsense"] {
      expect ann.get("/batches/1/features?{query}").status() == 400
    }

    expect ann.get("/batches/3/features").status() == 404
  })
}
