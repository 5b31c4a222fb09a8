// The tables.
import server/db
import server/db_rules
import server/idempotency_sql

pub type Migrations {}

// At startup the server runs any of these that it hasn't run before. To change a table, add a step
// at the end, and never edit one that has run.
pub Migrations is db.Schema {
  steps = [
    // Another app has another id, so neither starts on the other's database.
    db.app_id("bc32efa09606ec0d"),
    idempotency_sql.create_table,
    db.step(
      "create_account",
      """
        create table account (
          id bigserial primary key,
          name text not null,
          role text not null,
          token_hash bytea unique);
        insert into account (name, role) values ('admin', 'admin')
        """,
    ),
    db.step(
      "create_observation",
      """
        create table observation (
          id bigserial primary key,
          probe_id bigint not null references account,
          received_at timestamptz not null default now(),
          zone text collate "C" not null,
          observed_at timestamptz not null,
          registrar text collate "C" not null,
          parent_status text not null,
          ds jsonb not null,
          keys jsonb not null,
          label text not null,
          reason text not null,
          explanation text not null);
        create index observation_by_zone on observation (zone, observed_at, id)
        """,
    ),
    // server/db_query tests a range of texts in the collation ucs_basic. With any other on
    // tree_key, even "C", a filter on a suffix reads the whole table.
    db.step(
      "create_delegation",
      """
        create table delegation (
          tree_key text collate ucs_basic primary key,
          zone text collate "C" not null unique,
          label text collate "C" not null,
          reason text collate "C" not null,
          explanation text not null,
          registrar text collate "C" not null,
          parent_status text collate "C" not null,
          observed_at timestamptz not null,
          observation_id bigint not null references observation);
        create index delegation_by_label on delegation (label, tree_key);
        create index delegation_by_registrar on delegation (registrar, tree_key)
        """,
    ),
    db.step(
      "create_saved_filter",
      """
        create table saved_filter (
          id bigserial primary key,
          operator_id bigint not null references account,
          name text not null,
          expression text not null,
          unique (operator_id, name))
        """,
    ),

    // The next five steps keep each zone's row a copy of its latest observation, whoever writes.
    db_rules.on_update("observation_never_changes", "observation", "false"),
    db_rules.on_delete("observation_is_kept", "observation", "false"),
    db_rules.on_delete("delegation_is_kept", "delegation", "false"),

    // These two run at every post. As db_rules they'd more than halve its speed, since those take
    // locks. None is needed, as an observation never changes and a zone's row never goes back.
    // - They compare observations as src/ties.stet does: by time, by how bad the label is, and by
    //   id.
    // - 23R01 is db_rules' code, so the log names the rule.
    // - A function keeps its plan, so it mustn't choose a scan while the table is still small.
    db.step(
      "check_delegation_is_a_copy",
      """
        create function check_delegation() returns trigger
        language plpgsql set enable_seqscan = off as $$
        begin
          if not exists (
            select 1 from observation o
            where o.id = new.observation_id
              and (o.zone, o.observed_at, o.label, o.reason, o.explanation, o.registrar, o.parent_status)
                = (new.zone, new.observed_at, new.label, new.reason, new.explanation, new.registrar,
                  new.parent_status))
          then
            raise using errcode = '23R01', constraint = 'delegation_is_a_copy';
          end if;

          if tg_op = 'UPDATE' and not (
            (new.zone, new.tree_key) = (old.zone, old.tree_key)
              and (new.observed_at, new.label = 'bogus', new.label = 'insecure', new.observation_id)
                >= (old.observed_at, old.label = 'bogus', old.label = 'insecure', old.observation_id))
          then
            raise using errcode = '23R01', constraint = 'delegation_only_advances';
          end if;

          return null;
        end $$;
        create trigger check_delegation after insert or update on delegation
          for each row execute function check_delegation()
        """,
    ),
    db.step(
      "check_observation_is_noted",
      """
        create function check_observation() returns trigger
        language plpgsql set enable_seqscan = off as $$
        begin
          if not exists (
            select 1 from delegation d
            where d.zone = new.zone
              and (d.observed_at, d.label = 'bogus', d.label = 'insecure', d.observation_id)
                >= (new.observed_at, new.label = 'bogus', new.label = 'insecure', new.id))
          then
            raise using errcode = '23R01', constraint = 'observation_is_noted';
          end if;

          return null;
        end $$;
        create constraint trigger check_observation after insert on observation
          deferrable initially deferred for each row execute function check_observation()
        """,
    ),

    // A stored token would still sign in as the first admin after ADMIN_TOKEN had been changed.
    db.step(
      "first_admin_has_no_stored_token",
      """
        update account set token_hash = null where id = 1;
        alter table account
          add constraint first_admin_has_no_stored_token check (id <> 1 or token_hash is null)
        """,
    ).ignorable(),

    // Of a zone's observations at one time, this has the one that counts first, for
    // ties.first_counted.
    db.step(
      "index_observation_by_rank",
      """
        create index concurrently if not exists observation_by_rank
          on observation (zone, observed_at, (label = 'bogus') desc, (label = 'insecure') desc, id desc)
        """,
    ),

    // An older build that's still serving doesn't record changes, so this refuses any observation
    // of its that would alter them. Unless an observation loses a tie, the change in force at its
    // time has to have its label, and has to be that observation if it's at the same time.
    db.step(
      "create_check_change",
      """
        create function check_change() returns trigger language plpgsql
        set enable_seqscan = off set enable_sort = off set enable_incremental_sort = off as $$
        begin
          if (
            select c.label = new.label and (c.observed_at < new.observed_at or c.observation_id = new.id)
            from label_change c
            where c.zone >= new.zone and (c.zone, c.observed_at) <= (new.zone, new.observed_at)
            order by c.zone desc, c.observed_at desc limit 1)
          then
            return null;
          end if;

          if new.id = (
            select o.id from observation o where o.zone = new.zone and o.observed_at >= new.observed_at
            order by o.observed_at, o.label = 'bogus' desc, o.label = 'insecure' desc, o.id desc limit 1)
          then
            raise using errcode = '23R01', constraint = 'change_is_noted';
          end if;

          return null;
        end $$
        """,
    ),

    // This is one step, under a lock, so that no observation arrives partway through. An older
    // build wouldn't record changes, so it must not start.
    db.step(
      "create_label_change",
      """
        lock table observation in share mode;
        create table label_change (
          tree_key text collate ucs_basic not null,
          zone text collate "C" not null,
          label text collate "C" not null,
          reason text collate "C" not null,
          explanation text not null,
          registrar text collate "C" not null,
          parent_status text collate "C" not null,
          observed_at timestamptz not null,
          observation_id bigint not null,
          label_since timestamptz not null check (label_since = observed_at),
          previous_label text collate "C",
          until timestamptz,
          primary key (zone, observed_at));
        create unique index label_change_by_time on label_change (observed_at, tree_key);
        create index label_change_by_tree_key on label_change (tree_key, observed_at);
        create index label_change_by_label on label_change (label, observed_at, tree_key);

        with counted as (
          select distinct on (zone, observed_at) id, zone, observed_at, label from observation
          order by zone, observed_at, label = 'bogus' desc, label = 'insecure' desc, id desc
        ), compared as (
          select id, label, lag(label) over (partition by zone order by observed_at) as previous_label
          from counted
        )
        insert into label_change
        select d.tree_key, o.zone, o.label, o.reason, o.explanation, o.registrar, o.parent_status,
          o.observed_at, o.id, o.observed_at, c.previous_label,
          lead(o.observed_at) over (partition by o.zone order by o.observed_at)
        from compared c join observation o on o.id = c.id join delegation d on d.zone = o.zone
        where c.previous_label is distinct from c.label;

        alter table delegation
          add column label_since timestamptz, add column previous_label text collate "C";
        update delegation d set label_since = c.observed_at, previous_label = c.previous_label
        from label_change c where c.zone = d.zone and c.until is null;
        alter table delegation alter column label_since set not null;

        create constraint trigger check_observation_changes after insert on observation
          deferrable initially deferred for each row execute function check_change()
        """,
    ).block_rollback(),

    // What a zone's label_since was before each transaction that altered it, for sorted pages. A
    // trigger writes these, so an older build's posts are recorded too. The zone's row is locked
    // by then, so its moves' ids are in order.
    db.step(
      "create_label_since_move",
      """
        create table label_since_move (
          moved_by bigint not null,
          id bigserial,
          tree_key text collate ucs_basic not null,
          was timestamptz not null,
          primary key (moved_by, id));
        create function note_move() returns trigger language plpgsql as $$
        begin
          insert into label_since_move (moved_by, tree_key, was)
          values (pg_current_xact_id()::text::bigint, old.tree_key, old.label_since);
          return null;
        end $$;
        create trigger note_move after update on delegation
          for each row when (old.label_since <> new.label_since) execute function note_move()
        """,
    ).ignorable(),

    // Read backward, this is a zone's history, for ties.history. observation_by_rank has its ties
    // the other way round.
    db.step(
      "index_observation_by_history",
      """
        create index concurrently if not exists observation_by_history
          on observation (zone, observed_at, (label = 'bogus'), (label = 'insecure'), id)
        """,
    ),
    db.step("drop_observation_by_zone", "drop index concurrently if exists observation_by_zone")
      .ignorable(),
  ]
}
