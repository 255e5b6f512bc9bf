// Who waits while a batch is being corrected, and who doesn't.
import sql
import tasks
import server/db
import server/scenarios { Reply, TestClient, start, start_command, wait, wait_for }
import server/test_db
import /src/main
import ./helpers {
  add_batch, assign, correct, import_feature, log_in, set_status, set_up, sheet_rows, signed_in,
  tolerance_of, with_server, write_directly,
}
import ./samples { glucose, glucose_labels, two_adducts }

with main

// Runs a statement that takes a lock, and keeps its transaction open for this long.
fn hold_lock(statement: sql.Statement<Text>, time: Duration) {
  var unused = 0
  with db.Pool = db.new_pool(), db.Db = test_db.of_scene() {
    db.long_snapshot(edit unused, (tx, _) => {
      _ = tx.one<Text>(statement)
      _ = tasks.sleep(time)
    })
  }
}

// A statement takes none of a scene's time. So to make corrections last this long, this has the
// write of a batch's row wait for a lock, and holds that lock.
fn prolong_corrections(time: Duration) {
  write_directly(
    "alter table batch add check (pg_advisory_xact_lock_shared(1) is not null) not valid"
  )
  hold_lock("select pg_advisory_xact_lock(1)::text", time)
}

fn after<R>(delay: Duration, step: fn() -> R) -> R {
  wait(delay)
  step()
}

// The call has to succeed.
fn time_taken(call: fn() -> Reply) -> Duration {
  began = Clock.monotonic()
  expect call().status() is 200 | 201
  Clock.monotonic() - began
}

fn expect_quick(call: fn() -> Reply) { expect time_taken(call) < 500ms }

// Urine is batch 1, and its only feature is feature 1.
fn expect_urine_is_quick(admin: TestClient) {
  expect_quick(() => admin.get("/features/1"))
  expect_quick(() => assign(admin, 1, two_adducts))
  expect_quick(() => set_status(admin, 2, "approved"))
  expect_quick(() => import_feature(admin, "new", glucose))
  expect_quick(() => admin.get("/batches/1/features?status=approved"))
  expect_quick(() => admin.get("/batches/1/approved.csv"))
  expect_quick(() => log_in("root", "the password of root"))
}

type Busy = plasma | serum | saliva | liver

fn Busy.id(self) -> Int { Int(self) + 2 }

type Work = importing | editing | rejecting | correcting | reusing_name

// One call in a batch that's being corrected. It has a feature to itself.
data Waiter { batch: Busy, work: Work, feature_id: Int }

fn Waiter.send(self, admin: TestClient) -> Reply {
  match @work {
    :importing => import_feature(admin, "after {@feature_id}", glucose, @batch.id())
    :editing => assign(admin, 1, two_adducts, @feature_id)
    :rejecting => set_status(admin, 1, "rejected", @feature_id)
    :correcting => correct(admin, 5, @batch.id())
    :reusing_name => add_batch(admin, @batch.name)
  }
}

// Whether its import or its change is in the database.
fn Waiter.is_saved(self) -> Bool {
  saved = test_db.rows("""
    select id from feature
    where (name = 'after ' || {@feature_id} or (id = {@feature_id} and revision > 1))
    """)
  not saved.is_empty()
}

// Corrects each busy batch for 5 s, and makes these calls meanwhile. If the corrections are on
// another server, the callers' has a single connection, so that even one call that kept it would
// hold up urine.
fn expect_only_own_batch_waits(calls: [(Busy, Work)], is_corrected_elsewhere: Bool) {
  with_server(() => {
    admin = signed_in("root")
    _ = add_batch(admin, "urine")
    _ = import_feature(admin, "glucose", glucose)
    for batch in Busy.all { _ = add_batch(admin, batch.name, 50) }
    waiters = List.filled_by(calls.size, at => {
      (batch, work) = calls[at]
      Waiter {
        batch,
        work,
        feature_id: import_feature(admin, "{at}", glucose, batch.id()).int_at("id"),
      }
    })

    var corrector = copy admin
    if is_corrected_elsewhere {
      start(["SQL_POOL=1"])
      _ = start_command("PORT=9000 SQL_POOL=16")
      corrector = admin.with_port(9000)
      wait_for(10s, () => corrector.get("/healthz").end is :status(200))
    }

    (_, corrected, replies, _) = tasks.all(
      () => prolong_corrections(5s),
      () => after(500ms, () => tasks.map(Busy.all, batch => correct(corrector, 5, batch.id()))),
      () => after(1s, () => tasks.map(waiters, waiter => waiter.send(admin))),
      () => after(2s, () => expect_urine_is_quick(admin)),
    )

    expect corrected.all(reply => reply.status() == 200)
    expect test_db.rows("select id from feature where batch_id > 1 and tolerance_ppm <> 5") == []
    for batch in Busy.all {
      var sent = 0, saved = 0
      for at, waiter in waiters {
        if waiter.batch != batch { continue }
        match waiter.work {
          :correcting => expect replies[at].status() == 200
          :reusing_name => expect replies[at].text_at("error") == "name_taken"
          :importing | :editing | :rejecting => {
            expect (replies[at].status(), waiter.is_saved()) is (200 | 201, true) | (503, false)
            sent += 1
            if waiter.is_saved() { saved += 1 }
          }
        }
      }

      expect saved >= min(sent, 4)
    }
  })
}

test "callers who wait for plasma's correction don't hold up urine" {
  set_time_limit(120s)
  callers: Size = each(4, 32)
  calls = List.filled_by(
    callers,
    at => (Busy.plasma, if at % 2 == 0 { Work.editing } else { Work.importing }),
  )
  expect_only_own_batch_waits(calls, is_corrected_elsewhere: each(false, true))
}

test "callers of any kind in several batches don't hold up urine" {
  set_time_limit(120s)
  work = each(Work.all)
  calls = Busy.all.flat_map(batch => List.filled(5, (batch, work)))
  expect_only_own_batch_waits(calls, is_corrected_elsewhere: each(false, true))
}

type Crowd = List<(Busy, Work)> where it.size <= 20

test "whoever waits for corrections doesn't hold up urine" (
  crowd: Crowd,
  is_corrected_elsewhere: Bool,
) {
  set_time_limit(120s)
  expect_only_own_batch_waits(crowd, is_corrected_elsewhere)
}

test "a call that outlasts its time behind a correction is told to retry, and its key is still free" {
  set_time_limit(120s)
  with_server(() => {
    (admin, ann) = set_up()
    retrying = ann.with_header("idempotency-key", "k").with_timeout(1m)
    (_, corrected, turned_away) = tasks.all(
      () => prolong_corrections(40s),
      () => after(500ms, () => correct(admin.with_timeout(1m), 2)),
      () => after(1s, () => assign(retrying, 1, glucose_labels)),
    )

    expect corrected.status() == 200 and ann.get("/features/1").int_at("revision") == 1
    expect turned_away.status() == 503 and turned_away.text_at("error") == "being_corrected"
    expect turned_away.header("retry-after") != ""
    expect assign(retrying, 1, glucose_labels).int_at("revision") == 2
  })
}

test "an import that's sent twice under one key during a correction is saved once" {
  with_server(() => {
    (admin, _) = set_up()
    retrying = admin.with_header("idempotency-key", "k")
    (_, _, replies) = tasks.all(
      () => prolong_corrections(2s),
      () => after(500ms, () => correct(admin, 2)),
      () => after(1s, () => tasks.map_index(2, _ => import_feature(retrying, "late", glucose))),
    )

    expect replies[0].int_at("tolerance_ppm") == 2 and replies[1].body == replies[0].body
    expect test_db.rows("select id from feature").size == 2
  })
}

test "an edit that waits for one correction goes ahead of the next" {
  with_server(() => {
    (admin, ann) = set_up()
    (_, _, edited, next) = tasks.all(
      () => prolong_corrections(2s),
      () => after(500ms, () => correct(admin, 2)),
      () => after(1s, () => assign(ann, 1, glucose_labels)),
      () => after(1500ms, () => correct(admin, 8)),
    )

    expect edited.int_at("tolerance_ppm") == 2
      and next.status() == 200
      and tolerance_of(ann, 1) == 8
  })
}

test "reads don't wait for a correction, but ending its session does" {
  with_server(() => {
    (admin, ann) = set_up(tolerance_ppm: 45)
    began = Clock.monotonic()
    (_, corrected, _) = tasks.all(
      () => prolong_corrections(5s),
      () => after(500ms, () => correct(admin, 5)),
      () => after(1s, () => {
        for path in ["/features/1", "/batches/1/features", "/batches/1/approved.csv"] {
          expect_quick(() => ann.get(path))
        }

        expect tolerance_of(ann, 1) == 45 and sheet_rows(ann) == []
        expect admin.post("/logout", "").status() == 204
        expect Clock.monotonic() - began >= 5s and tolerance_of(ann, 1) == 5
      }),
    )

    expect corrected.status() == 200 and correct(admin, 8).status() == 401
  })
}

test "a correction whose session ends while it waits its turn isn't saved" {
  with_server(() => {
    (admin, ann) = set_up()
    leaving = signed_in("root")
    (_, first, second, logged_out) = tasks.all(
      () => prolong_corrections(3s),
      () => after(500ms, () => correct(admin, 2)),
      () => after(1s, () => correct(leaving, 8)),
      () => after(1500ms, () => leaving.post("/logout", "")),
    )

    expect (first.status(), logged_out.status(), second.status()) is (200, 204, 401)
    expect tolerance_of(ann, 1) == 2
  })
}

test "a batch's locks have the keys that earlier releases take" {
  (key, edit_waits) = each(("public tolerance", true), ("public corrector", false))
  with_server(() => {
    (admin, ann) = set_up()
    _ = tasks.all(
      () => hold_lock("select pg_advisory_xact_lock(hashtextextended({key}, 1))::text", 3s),
      () => after(500ms, () => {
        expect (time_taken(() => assign(ann, 1, two_adducts)) > 1s) == edit_waits
      }),
      () => after(1s, () => { expect time_taken(() => correct(admin, 8)) > 1s }),
    )
  })
}

test "nobody is turned away from a batch that isn't being corrected" {
  with_server(() => {
    (admin, _) = set_up()
    _ = add_batch(admin, "urine")
    (_, _, replies) = tasks.all(
      () => prolong_corrections(2s),
      () => after(500ms, () => correct(admin, 2)),
      () => after(
        1s,
        () => tasks.map_index(32, at => import_feature(admin, "{at}", glucose, batch_id: 2)),
      ),
    )

    expect replies.all(reply => reply.status() == 201)
  })
}
