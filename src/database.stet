// The tables.
import server/db
import server/idempotency_sql

pub type Migrations {}

// At startup the server runs any of these that it hasn't run before. To change a table, add a step
// at the end, and never edit one that has run.
pub Migrations is db.Schema {
  steps = [
    // Another app has another id, so neither starts on the other's database.
    db.app_id("bc32efa09606ec0d"),
    idempotency_sql.create_table,
    db.step(
      "create_account",
      """
        create table account (
          id bigserial primary key,
          name text not null,
          role text not null,
          token_hash bytea unique);
        insert into account (name, role) values ('admin', 'admin')
        """,
    ),
    db.step(
      "create_observation",
      """
        create table observation (
          id bigserial primary key,
          probe_id bigint not null references account,
          received_at timestamptz not null default now(),
          zone text collate "C" not null,
          observed_at timestamptz not null,
          registrar text collate "C" not null,
          parent_status text not null,
          ds jsonb not null,
          keys jsonb not null,
          label text not null,
          reason text not null,
          explanation text not null);
        create index observation_by_zone on observation (zone, observed_at, id)
        """,
    ),
    // server/db_query tests a range of texts in the collation ucs_basic. With any other on
    // tree_key, even "C", a filter on a suffix reads the whole table.
    db.step(
      "create_delegation",
      """
        create table delegation (
          tree_key text collate ucs_basic primary key,
          zone text collate "C" not null unique,
          label text collate "C" not null,
          reason text collate "C" not null,
          explanation text not null,
          registrar text collate "C" not null,
          parent_status text collate "C" not null,
          observed_at timestamptz not null,
          observation_id bigint not null references observation);
        create index delegation_by_label on delegation (label, tree_key);
        create index delegation_by_registrar on delegation (registrar, tree_key)
        """,
    ),
    db.step(
      "create_saved_filter",
      """
        create table saved_filter (
          id bigserial primary key,
          operator_id bigint not null references account,
          name text not null,
          expression text not null,
          unique (operator_id, name))
        """,
    ),
  ]
}
