// The tables that hold features. Only this module can write to them, except that a foreign key
// gives each feature its batch's tolerance when that's corrected.
import error
import sql { Row }
import server/db { Db, Tx }
import server/db_group
import server/row_ids { Id }
import server/tables
import ./assignments { Isotope, Monoisotopic, Peak }
import ./batch_locks
import ./batches { Batch }
import ./chemistry { Ion }
import ./feature { Change, Feature, Header }
import ./rules

pub type Features {}
Features is tables.Shared { name = "feature" }

pub Features is row_ids.Table {
  Key = Int
  fn column() -> row_ids.Column { Features.whole().ids_in("id") }
}

pub type PeakTable {}
PeakTable is tables.Shared { name = "peak" }

pub type MonoisotopicTable {}
MonoisotopicTable is tables.Shared { name = "monoisotopic" }

pub type IsotopeTable {}
IsotopeTable is tables.Shared { name = "isotope" }

pub type AdductTable {}
AdductTable is tables.Shared { name = "adduct" }

pub fn feature_rows() -> sql.Rows<Features> { Features.rows().read_only() }
pub fn peak_rows() -> sql.Rows<PeakTable> { PeakTable.rows().read_only() }
pub fn monoisotopic_rows() -> sql.Rows<MonoisotopicTable> { MonoisotopicTable.rows().read_only() }
pub fn isotope_rows() -> sql.Rows<IsotopeTable> { IsotopeTable.rows().read_only() }
pub fn adduct_rows() -> sql.Rows<AdductTable> { AdductTable.rows().read_only() }

data HeaderRow is Row { id: Int, header: Header }
data PeakRow is Row { feature_id: Int, number: Int, peak: Peak }
data MonoisotopicRow is Row { feature_id: Int, monoisotopic: Monoisotopic }
data IsotopeRow is Row { feature_id: Int, peak: Int, isotope: Isotope }
data AdductRow is Row { feature_id: Int, peak: Int, ion: Ion }

// Adds a feature that has no assignments, and numbers its peaks from 1.
pub fn add(edit tx: Tx, batch: Batch, name: Str, peaks: [Peak]) -> Id<Features> {
  // No ion is lighter than a dalton. Only earlier releases have stored such a peak.
  proved require every peak in peaks { peak.mz >= 1_000_000 }

  id = tx.execute_one<Id<Features>>("""
    insert into {Features.rows()} (batch_id, name, tolerance_ppm)
    values ({batch.id}, {name}, {batch.tolerance_ppm})
    on conflict (batch_id, name) do nothing returning id
    """)
    else fail error.conflict("the batch has a feature with that name", code: "name_taken")

  rows = List.filled_by(peaks.size, at => PeakRow {
    feature_id: id.value,
    number: at + 1,
    peak: peaks[at],
  })

  _ = tx.insert_all(PeakTable.rows(), rows)
  id
}

// Applies the change, and returns the feature as it's now stored. Nothing is saved if the change is
// refused. Fails with 404 if there's no such feature.
pub fn update(edit tx: Tx, id: Id<Features>, revision: Int, change: Change) -> Feature {
  claim never uses Db except [lock_batch_of, update_group]
  claim before update_group(_, target, at_revision, asked) {
    target == id and at_revision == revision and identical(asked, change)
  }

  // The batch's lock comes first. Unrelated features can share the group's lock, so that's never
  // held while waiting for a correction.
  claim before db_group.update { batch_locks.lock_for_change returned _ }
  claim db_group.update.calls.size == if batch_locks.lock_for_change returned _ { 1 } else { 0 }

  // Once a change is refused, it goes no further, and the caller is told.
  claim after Feature.apply failed _ { lock_batch_of never called and update_group never called }
  claim if succeeds { Feature.apply returned _ and Feature.apply never failed }

  lock_batch_of(edit tx, id)
  update_group(edit tx, id, revision, change)
}

fn lock_batch_of(edit tx: Tx, id: Id<Features>) {
  batch_id = error.found(tx.one<Int>("select batch_id from {Features.rows()} where id = {id}"))
  batch_locks.lock_for_change(edit tx, batch_id)
}

// Locks the feature with its peaks and assignments, loads them, and saves what the change alters.
fn update_group(edit tx: Tx, id: Id<Features>, revision: Int, change: Change) -> Feature {
  // The only write is the one below, so the claims in its closure cover all that's saved.
  claim never uses Db.write except [db_group.update]
  claim db_group.update.calls.size == 1

  // No statement follows a refusal. This covers reads too, since `tx_execute` runs those.
  claim after Feature.apply failed _ { Db.tx_queue never called and Db.tx_execute never called }

  key = db_group.key(["{id.value}"])
  (_, saved) = db_group.update(edit tx, key, Feature {}, bind_tables, Feature.is_valid, stored => {
    // `old stored` has the rows as they were loaded under the lock, and `stored` is what's saved.
    claim if (old stored).is_valid() { stored.is_valid() }
    claim if fails { identical(stored, old stored) }
    claim if succeeds {
      revision == old stored.header.revision and stored.header.revision == revision + 1
    }

    claim identical(stored.peaks, old stored.peaks)
      and stored.header.tolerance_ppm == old stored.header.tolerance_ppm
      and stored.header.name == old stored.header.name
      and stored.header.batch_id == old stored.header.batch_id

    // What's saved is what was asked for.
    claim if succeeds {
      match change {
        :assign(new) => identical(stored.assignments, new) and stored.header.status == :pending
        :set_status(status) =>
          identical(stored.assignments, old stored.assignments) and stored.header.status == status
      }
    }

    claim if (old stored).is_valid() and succeeds and stored.header.status == :approved {
      stored.mass_fits_monoisotopic_peak()
    }

    // The rules above would also hold if everything were refused.
    claim if revision == old stored.header.revision {
      succeeds == match change {
        :assign(new) => rules.are_consistent(new, stored.peaks, stored.header.tolerance_ppm)
        :set_status(status) => status != :approved or rules.are_complete(stored.assignments)
      }
    }

    stored.apply(revision, change)
  })

  saved
}

fn bind_tables(edit stored: Feature, edit group: db_group.Tables) {
  group.required_row("feature (id)", edit stored.header)
  group.rows("peak (feature_id, number)", edit stored.peaks)
  group.row("monoisotopic (feature_id)", edit stored.assignments.monoisotopic)
  group.rows("isotope (feature_id, peak)", edit stored.assignments.isotopes)
  group.rows("adduct (feature_id, peak)", edit stored.assignments.adducts)
}

// This takes no lock, so `tx` has to be a snapshot, or the transaction that added the feature.
// Fails with 404 if there's no such feature.
pub fn load(edit tx: Tx, id: Id<Features>) -> Feature {
  row = error.found(tx.one<HeaderRow>("select * from {Features.rows()} where id = {id}"))
  load_rest(edit tx, [row])[row.id]
}

// Returns up to `limit` of the batch's features by rising id, starting after `last_id`. Their rows
// stay locked until the commit, and batch_locks.stet says why.
pub fn lock_next(edit tx: Tx, batch: Batch, last_id: Int, limit: Int) -> Map<Int, Feature> {
  headers = tx.all<HeaderRow>("""
    select * from {Features.rows()} where batch_id = {batch.id} and id > {last_id}
    order by id limit {limit} for no key update
    """)
  if headers.is_empty() { Map() } else { load_rest(edit tx, headers) }
}

// Adds their peaks and assignments to these headers, and returns the features by id, in the same
// order.
fn load_rest(edit tx: Tx, headers: [HeaderRow]) -> Map<Int, Feature> {
  var features = Map.of(headers, row => (row.id, Feature { header: row.header }))
  ids = features.keys()

  peaks = tx.all<PeakRow>(
    "select * from {PeakTable.rows()} where feature_id in ({ids}) order by feature_id, number"
  )
  for row in peaks { features[row.feature_id].peaks[row.number] = row.peak }

  marked =
    tx.all<MonoisotopicRow>("select * from {MonoisotopicTable.rows()} where feature_id in ({ids})")
  for row in marked {
    features[row.feature_id].assignments.monoisotopic = row.monoisotopic
  }

  isotopes = tx.all<IsotopeRow>(
    "select * from {IsotopeTable.rows()} where feature_id in ({ids}) order by feature_id, peak"
  )
  for row in isotopes {
    features[row.feature_id].assignments.isotopes[row.peak] = row.isotope
  }

  adducts = tx.all<AdductRow>(
    "select * from {AdductTable.rows()} where feature_id in ({ids}) order by feature_id, peak"
  )
  for row in adducts {
    features[row.feature_id].assignments.adducts[row.peak] = row.ion
  }

  features
}
