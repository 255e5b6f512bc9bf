// Admins' ranks, and shutting an admin out.
import json { Json }
import tasks
import server/scenarios { Reply, TestClient, start, start_command }
import server/test_db
import /src/main
import ./helpers { add_batch, add_curator, import_feature, log_in, signed_in, with_server }
import ./samples { glucose }

with main

fn restart_with_admin(name: Str, rank: Str) {
  start(["ADMIN_NAME={name}", "ADMIN_PASSWORD=the password of {name}", "ADMIN_RANK={rank}"])
}

data Account is Json { id: Text, name: Text, is_disabled: Bool, rank: Int }

fn list_accounts(admin: TestClient) -> List<Account> {
  json.decode<List<Account>>(admin.get("/curators").body)
}

fn ranks(admin: TestClient) -> List<Text> {
  list_accounts(admin).map(listed => "{listed.name} {listed.rank}")
}

// `action` is "disable" or "enable".
fn switch_account(admin: TestClient, action: Str, name: Str) -> Reply {
  id = test_db.rows("select id from st_member where name = {name}")[0][0] else panic("it has an id")
  admin.post("/curators/{id}/{action}", "")
}

test "an admin of a higher rank shuts out one whose password is stolen" {
  with_server(() => {
    root = signed_in("root")
    restart_with_admin("second", "2")
    second = signed_in("second")
    for admin in [root, second] {
      refused = switch_account(admin, "disable", "second")
      expect refused.status() == 403 and refused.text_at("error") == "outranked"
    }

    expect switch_account(second, "disable", "root").status() == 204
    expect root.get("/batches").status() == 401
    expect log_in("root", "the password of root").status() == 403

    expect add_batch(second, "plasma").status() == 201
    expect import_feature(second, "glucose", glucose).status() == 201
    expect add_curator(second, "ann").status() == 201
    expect ranks(second) == ["root 1", "second 2", "ann 0"]
  })
}

test "a restart changes no account that exists, whatever its rank" {
  with_server(() => {
    root = signed_in("root")
    _ = add_curator(root, "ann")
    restart_with_admin("second", "2")
    second = signed_in("second")
    expect switch_account(second, "disable", "root").status() == 204

    before = list_accounts(second)
    for name in ["root", "ROOT", "ann", "second"] {
      restart_with_admin(name, "3")
      expect list_accounts(second) == before
      expect log_in("root", "the password of root").status() == 403
    }

    expect switch_account(second, "enable", "root").status() == 204
    expect root.get("/batches").status() == 401
    expect ranks(signed_in("root")) == ["root 1", "ann 0", "second 2"]
  })
}

test "a rank that's set but empty is 1" {
  with_server(() => {
    restart_with_admin("second", rank: "")
    expect ranks(signed_in("second")) == ["root 1", "second 1"]
  })
}

test "a rank that isn't from 1 to 100 stops the service before it stores anything" {
  rank = each("0", "101", "two", "-1", "1.5")
  admin_settings: List<Str> = each([], ["ADMIN_NAME=root", "ADMIN_PASSWORD=the password of root"])
  test_db.run(main.main, [], autostart: false, settings: admin_settings, () => {
    server = start_command("ADMIN_RANK={rank}")
    expect server.wait_for_exit(10s) == 2 and server.stderr().contains("ADMIN_RANK")
    expect test_db.rows("select tablename from pg_tables where schemaname = 'public'") == []
  })
}

// Has each of these accounts try to disable and enable every one, including its own.
fn compare_ranks(first: Int, second: Int) {
  with_server(() => {
    _ = add_curator(signed_in("root"), "ann")
    restart_with_admin("first", "{first}")
    restart_with_admin("second", "{second}")
    restart_with_admin("top", "100")
    top = signed_in("top")

    everyone: List<(Str, Int)> = [("root", 1), ("ann", 0), ("first", first), ("second", second)]
    for (name, rank) in everyone {
      client = signed_in(name)
      for (other, other_rank) in everyone {
        for action in ["disable", "enable"] {
          // Whenever someone can disable it first, an `enable` has something to undo.
          if action == "enable" and other != name { _ = switch_account(top, "disable", other) }

          var expected = list_accounts(top)
          reply = switch_account(client, action, other)
          if rank > other_rank {
            expect reply.status() == 204
            for edit listed in expected {
              if listed.name == other { listed.is_disabled = action == "disable" }
            }
          } else {
            expect reply.status() == 403 and (rank == 0 or reply.text_at("error") == "outranked")
          }

          expect list_accounts(top) == expected
        }

        _ = switch_account(top, "enable", other)
      }
    }

    expect ranks(top) == everyone.map(((name, rank)) => "{name} {rank}") + ["top 100"]
  })
}

test "an account is disabled or enabled by those of a higher rank, and by nobody else" {
  set_time_limit(120s)
  compare_ranks(each(1, 2, 99, 100), each(2, 3, 100))
}

test "an admin who's disabled in the middle of a call has all of it done, or none" {
  with_server(() => {
    id = add_curator(signed_in("root"), "ann").text_at("id")
    root = signed_in("root")
    restart_with_admin("second", "2")
    second = signed_in("second")
    root_id = list_accounts(second)[0].id
    (by_root, by_second) = simulate(
      only: [],
      () => tasks.all(
        () => root.post("/curators/{id}/disable", ""),
        () => second.post("/curators/{root_id}/disable", ""),
      ),
    )

    expect by_second.status() == 204 and root.get("/batches").status() == 401
    expect by_root.status() == if list_accounts(second)[1].is_disabled { 204 } else { 401 }
  })
}

test "no request sets a rank" {
  field = each("rank", "role")
  with_server(() => {
    admin = signed_in("root")
    body = json.object().put("name", "ann").put("password", "the password of ann").put(field, 1)
    expect admin.post("/curators", body.finish()).status() == 400
    expect ranks(admin) == ["root 1"]
  })
}
