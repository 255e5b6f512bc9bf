stet 55 sha384:26ddffcae810c9e652173bd82c143449b901fbec22662ef3d37be99e9c436ea6b13803723d2f2c6d0cbd96cded67af8a

// All that this program may access. If its code needs more, stet check says what to add.
limits src/main.stet
  may listen on ($HOST or 127.0.0.1):($PORT or 8080)
  may connect to $DATABASE_URL
  may edit $TMPDIR, /tmp

  // Features have no owner, and the key of a group that has none is an opt-out.
  only src/feature_store may use db.unchecked, server/db_group
  only src/batches, src/feature_store may use server/tables
  only src/batch_locks may use src/batches.rows_to_lock
  only src/accounts may use http.Anyone.admit

  // These would change a rank, or disable an account without outranking it.
  nobody may use members.set_role, members.allowed_by_app, members.as_self
