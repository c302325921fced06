// The tables, and the rules that the database keeps for every route.
import server/db
import server/idempotency_sql

pub type Migrations {}

// At startup the server runs any of these that it hasn't run before. To change a table, add a step
// at the end, and never edit one that has run.
pub Migrations is db.Schema {
  steps = [
    db.app_id("a9535754461940c6"),
    idempotency_sql.create_table,
    db.step(
      "create_account",
      """
        create table account (
          id bigserial primary key,
          name text not null,
          role text not null check (role in ('chaplain', 'switchboard', 'coordinator')),
          token_hash bytea unique);
        insert into account (name, role) values ('admin', 'coordinator')
        """,
    ),
    db.step(
      "create_rota",
      """
        create table rota (id bigserial primary key, name text not null unique);
        create table rota_member (
          rota_id bigint not null references rota,
          chaplain_id bigint not null references account,
          primary key (rota_id, chaplain_id))
        """,
    ),
    // Comparing rota_id as a range of one lets the constraint work without an extension.
    db.step(
      "create_shift",
      """
        create table shift (
          id bigserial primary key,
          rota_id bigint not null references rota,
          chaplain_id bigint not null references account,
          starts_at timestamptz not null,
          ends_at timestamptz not null,
          is_cancelled boolean not null default false,
          check (starts_at < ends_at),
          constraint one_chaplain_at_a_time exclude using gist (
            int8range(rota_id, rota_id, '[]') with &&, tstzrange(starts_at, ends_at) with &&
          ) where (not is_cancelled));
        create index shift_by_start on shift (starts_at, id);
        create index shift_by_end on shift (ends_at)
        """,
    ),
  ]
}
