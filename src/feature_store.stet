// The tables that hold features. Only this module can write to them.
import error
import sql { Row }
import server/db { Tx }
import server/row_ids { Id }
import server/tables
import ./assignments { Peak }
import ./batches { Batch }
import ./feature { Feature, Header }

pub type Features {}
Features is tables.Shared { name = "feature" }

pub Features is row_ids.Table {
  Key = Int
  fn column() -> row_ids.Column { Features.whole().ids_in("id") }
}

type PeakTable {}
PeakTable is tables.Shared { name = "peak" }

data PeakRow is Row { feature_id: Int, number: Int, peak: Peak }

// Adds a feature that has no assignments, and numbers its peaks from 1.
pub fn add(edit tx: Tx, batch: Batch, name: Str, peaks: [Peak]) -> Id<Features> {
  id = tx.execute_one<Id<Features>>("""
    insert into {Features.rows()} (batch_id, name, tolerance_ppm)
    values ({batch.id}, {name}, {batch.tolerance_ppm})
    on conflict (batch_id, name) do nothing returning id
    """)
    else fail error.conflict("the batch has a feature with that name", code: "name_taken")

  rows = List.filled_by(peaks.size, at => PeakRow {
    feature_id: id.value,
    number: at + 1,
    peak: peaks[at],
  })

  _ = tx.insert_all(PeakTable.rows(), rows)
  id
}

// Fails with 404 if there's no such feature.
pub fn load(edit tx: Tx, id: Id<Features>) -> Feature {
  header = error.found(tx.one<Header>("select * from {Features.rows()} where id = {id}"))
  peaks =
    tx.all<PeakRow>("select * from {PeakTable.rows()} where feature_id = {id} order by number")
  Feature { header, peaks: Map.of(peaks, row => (row.number, row.peak)) }
}
