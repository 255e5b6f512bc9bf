// The tables.
import server/db
import server/db_group
import server/idempotency_sql
import server/members_sql
import server/session_sql

pub type Migrations {}

// At startup the server runs any of these that it hasn't run before. To change a table, add a step
// at the end, and never edit one that has run.
pub Migrations is db.Schema {
  steps = [
    db.app_id("fff4729799351a72"),
    idempotency_sql.create_table,
    members_sql.create_table,
    session_sql.create_table,
    db.step(
      "create_batch",
      """
        create table batch (
          id bigserial primary key,
          name text not null unique,
          tolerance_ppm bigint not null,
          unique (id, tolerance_ppm))
        """,
    ),
    // A feature has a copy of its batch's tolerance, so that its own rows are all that a check
    // needs. The foreign key keeps the two equal.
    db.step(
      "create_feature",
      """
        create table feature (
          id bigserial primary key,
          batch_id bigint not null,
          name text not null,
          tolerance_ppm bigint not null,
          status text not null default 'pending',
          revision bigint not null default 1,
          unique (batch_id, name),
          foreign key (batch_id, tolerance_ppm) references batch (id, tolerance_ppm));
        create table peak (
          feature_id bigint not null references feature,
          number bigint not null,
          mz bigint not null,
          intensity bigint not null,
          primary key (feature_id, number))
        """,
    ),
    db_group.create_table,

    // These keys allow one monoisotopic peak at most, and no other assignment without it.
    db.step(
      "create_assignments",
      """
        create table monoisotopic (
          feature_id bigint primary key,
          peak bigint not null,
          foreign key (feature_id, peak) references peak);
        create table isotope (
          feature_id bigint not null references monoisotopic deferrable initially deferred,
          peak bigint not null,
          neutrons bigint not null,
          primary key (feature_id, peak),
          foreign key (feature_id, peak) references peak);
        create table adduct (
          feature_id bigint not null references monoisotopic deferrable initially deferred,
          peak bigint not null,
          adduct text not null,
          charge bigint not null,
          primary key (feature_id, peak),
          foreign key (feature_id, peak) references peak)
        """,
    ),
    db.step("add_neutral_mass", "alter table feature add column neutral_mass bigint"),
    db.step(
      "index_searches",
      """
        create index feature_by_batch on feature (batch_id, id);
        create index feature_by_status on feature (batch_id, status, id);
        create index feature_by_mass on feature (batch_id, neutral_mass);
        create index peak_by_mz on peak (mz)
        """,
    ),
    // A release from before this step would put a dimer on the sheet as one molecule, so it must
    // not start.
    db.step(
      "add_molecules_and_water_losses",
      """
        alter table adduct
          add column molecules bigint not null default 1,
          add column water_losses bigint not null default 0
        """,
    ).block_rollback(),
    // `of_peak` is null for an isotope of the monoisotopic peak. The key ties any other to an ion.
    db.step(
      "add_isotope_of_peak",
      """
        alter table isotope
          add column of_peak bigint,
          add foreign key (feature_id, of_peak) references adduct deferrable initially deferred
        """,
    ).block_rollback(),
    db.step("add_isotope_heavy", `alter table isotope add column heavy jsonb not null default '{}'`)
      .block_rollback(),
    // The statement that changes a batch's tolerance now changes its features' copies too.
    db.step(
      "cascade_tolerance",
      """
        alter table feature
          drop constraint feature_batch_id_tolerance_ppm_fkey,
          add constraint feature_batch_id_tolerance_ppm_fkey foreign key (batch_id, tolerance_ppm)
            references batch (id, tolerance_ppm) on update cascade not valid
        """,
    ).ignorable(),
    db.step(
      "validate_cascade_tolerance",
      "alter table feature validate constraint feature_batch_id_tolerance_ppm_fkey",
    ).ignorable(),
  ]
}
