// A batch is a set of runs, whose features share one mass tolerance.
import error
import json { Json }
import sql { Row }
import server/db { Page, Tx }
import server/http { Created, SignedIn, Staff }
import server/owned
import server/row_ids { Id }
import server/tables
import server/verbs { Verbs }
import ./chemistry { Ppm }

pub fn add_routes(edit router: http.Router<Text>) {
  router.read("GET /batches", list_batches)
  router.change("POST /batches", add_batch)
}

pub type Batches {}
Batches is tables.Shared { name = "batch" }

pub Batches is row_ids.Table {
  Key = Int
  fn column() -> row_ids.Column { Batches.whole().ids_in("id") }
}

// Only writable rows can be locked, so package.stet keeps these to batch_locks.stet.
pub fn rows_to_lock() -> sql.Writable<Batches, sql.Everyone> { Batches.rows() }

// Postgres can't store a NUL.
pub type Name = Text where 1 <= it.char_count() <= 200 and not it.contains("\u{0}")

pub data Batch is Json, Row { id: Id<Batches>, name: Text, tolerance_ppm: Ppm }

// Fails with 404 if there's no such batch.
pub fn find(edit tx: Tx, id: Id<Batches>) -> Batch {
  error.found(tx.find<Batch>(Batches.rows(), id))
}

// A foreign key passes the tolerance on to the batch's features, so their assignments have to fit
// it. Returns the batch as it's now stored.
pub fn set_tolerance(edit tx: Tx, batch: Batch, tolerance: Ppm) -> Batch {
  error.found(
    tx.execute_one<Batch>(
      "update {Batches.rows()} set tolerance_ppm = {tolerance} where id = {batch.id} returning *"
    )
  )
}

fn list_batches(_: SignedIn<Text>, paging: owned.Wanted<100>) -> Page<Batch> {
  db.page<Batch>(Batches.rows(), "id", paging.page())
}

data NewBatch is Json { name: Name, tolerance_ppm: Ppm }

fn add_batch(_: Staff<Text>, edit tx: Tx, new: NewBatch) -> Created<Batch> {
  // The insert would find this too, but only after waiting for any correction of that batch.
  if tx.one<Int>("select id from {Batches.rows()} where name = {new.name}") is not none {
    fail name_taken()
  }

  batch = tx.execute_one<Batch>("""
    insert into {Batches.rows()} (name, tolerance_ppm) values ({new.name}, {new.tolerance_ppm})
    on conflict (name) do nothing returning *
    """)
    else fail name_taken()
  Created(batch)
}

fn name_taken() -> error.Error {
  error.conflict("another batch has that name", code: "name_taken")
}
