// How a correction of a batch's tolerance is kept apart from that batch's imports and changes.
//
// Transactions run at read committed, so only these locks do that. Each lasts until its transaction
// ends, and they're taken from left to right. A read takes none.
//
//     Call       | Advisory locks                | The batch's row | Features
//     import     | shares `tolerance`            | for share       |
//     change     | shares `tolerance`            |                 | its own, as a group
//     correction | `corrector`, then `tolerance` | for update      | the rows that it checks
//
// A correction waits for the imports and changes that have begun. None of these calls waits here
// for a correction. It fails with `BeingCorrected` instead, and waiting.stet runs it again.
//
// The locks on rows are for an upgrade, when the database may be shared with one of these releases,
// which know nothing of the two advisory locks:
// - The last without corrections (commit 98550ee). Its import doesn't lock the batch, but
//   `for update` holds up the check of its foreign key. `Tx.find_for_update` is too weak for that.
// - The first with corrections (commit fbed137). Its imports and corrections lock only rows.
//
// In both, a change writes its feature's row, which a narrowing locks before it reads the rest. So
// the change is either seen by that check, or waits for the commit, and `db_group.update` then runs
// it again at the new tolerance.
import error
import sql
import server/db { Tx }
import server/row_ids { Id }
import ./batches { Batch, Batches }

pub data BeingCorrected { batch_id: Int }

// Returns the batch, whose tolerance can't change until the commit.
pub fn lock_for_import(edit tx: Tx, id: Id<Batches>) -> Batch {
  share_tolerance(edit tx, id.value)
  error.found(tx.one<Batch>("select * from {batches.rows_to_lock()} where id = {id} for share"))
}

pub fn lock_for_change(edit tx: Tx, batch_id: Int) { share_tolerance(edit tx, batch_id) }

// Returns the batch. Until the commit, nobody else can change it or its features, or add one.
pub fn lock_for_correction(edit tx: Tx, id: Id<Batches>) -> Batch {
  is_first = tx.one<Bool>("select pg_try_advisory_xact_lock({lock_key(:corrector, id.value)})")
  if is_first != true { fail BeingCorrected { batch_id: id.value } }

  _ = tx.one<Text>("select pg_advisory_xact_lock({lock_key(:tolerance, id.value)})::text")
  error.found(tx.one<Batch>("select * from {batches.rows_to_lock()} where id = {id} for update"))
}

// Fails at once if a correction is running, or is waiting to begin.
fn share_tolerance(edit tx: Tx, batch_id: Int) {
  is_free =
    tx.one<Bool>("select pg_try_advisory_xact_lock_shared({lock_key(:tolerance, batch_id)})")
  if is_free != true { fail BeingCorrected { batch_id } }
}

// A lock's name is part of its key, which other releases have to agree on. So don't rename these.
type AdvisoryLock =
  | tolerance  // shared by those who rely on the tolerance, and held alone to change it
  | corrector  // keeps a second correction from waiting in the database for `tolerance`

// Advisory locks belong to the whole database, which other schemas may share.
fn lock_key(lock: AdvisoryLock, batch_id: Int) -> sql.Fragment<AdvisoryLock> {
  "hashtextextended(current_schema() || ' ' || {lock.name}, {batch_id})"
}
