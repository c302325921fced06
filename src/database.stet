// The tables, and the rules that the database keeps for every route.
import server/db
import server/db_rules
import server/idempotency_sql
import ./past { correctable_count }

// The steps below are a history, and some of their rules were later dropped. These are the ones
// that hold today, besides the tables' own constraints. A test compares this list with the
// database.
pub const rules_in_force: List<Text> = [
  // A shift changes hands only by its latest agreed swap. A swap's shifts and chaplains are fixed,
  // and so is its outcome. An offer made before a shift began can't be agreed once it has begun.
  "shift_moves_by_its_latest_swap",
  "swap_is_what_was_accepted",
  "agreed_swap_is_kept",
  "swap_is_agreed_in_time",
  // A month closes with all of its statements. Afterward none can be added, edited or deleted.
  "month_closes_whole",
  "statement_is_saved_at_the_close",
  "closed_month_is_final",
  "closed_month_is_kept",
  "closed_statement_is_final",
  "closed_statement_is_kept",
  // A closed month's terms, shifts and swaps can't be added to, and its terms and shifts can't be
  // edited or deleted, apart from where a shift ends after that month.
  "new_terms_in_open_month",
  "closed_terms_are_final",
  "closed_terms_are_kept",
  "new_shift_in_open_month",
  "closed_shift_is_final",
  "closed_shift_stays_put",
  "closed_shift_is_kept",
  "new_swap_in_open_month",
  // A closed month's claims can't be edited, and can be added or deleted only while it's
  // correctable.
  "closed_claim_is_final",
  "new_claim_is_in_time",
  "settled_claim_is_kept",
  // Its slips can't be edited, and can be added only while it's correctable. One can be deleted
  // only if it came late, since the last close. One that a closed month paid for is never edited or
  // deleted.
  "closed_slip_is_final",
  "new_slip_is_in_time",
  "slip_is_kept_after_a_close",
  "paid_slip_is_final",
  "paid_slip_is_kept",
]

// new_claim_is_in_time, settled_claim_is_kept and new_slip_is_in_time have this number in their
// SQL. To change it, add steps that replace all three.
claim correctable_count == 3

const month_is_closed: Literal = "That would change a month that has been closed."

// Steps that have run use this, so it can't be edited.
const slip_is_unpaid: Literal = """
  not exists (select 1 from closed_statement where chaplain_id = old.chaplain_id
    and jsonb_path_exists(
      statement, '$.paid_calls[*].slip ? (@.id == $id)', jsonb_build_object('id', old.id)))
  """

pub type Migrations {}

// At startup the server runs any of these that it hasn't run before. To change a table, add a step
// at the end, and never edit one that has run. If it adds or drops a rule, update `rules_in_force`.
pub Migrations is db.Schema {
  steps = [
    db.app_id("a9535754461940c6"),
    idempotency_sql.create_table,
    db.step(
      "create_account",
      """
        create table account (
          id bigserial primary key,
          name text not null,
          role text not null check (role in ('chaplain', 'switchboard', 'coordinator')),
          token_hash bytea unique);
        insert into account (name, role) values ('admin', 'coordinator')
        """,
    ),
    db.step(
      "create_rota",
      """
        create table rota (id bigserial primary key, name text not null unique);
        create table rota_member (
          rota_id bigint not null references rota,
          chaplain_id bigint not null references account,
          primary key (rota_id, chaplain_id))
        """,
    ),
    // Comparing rota_id as a range of one lets the constraint work without an extension.
    db.step(
      "create_shift",
      """
        create table shift (
          id bigserial primary key,
          rota_id bigint not null references rota,
          chaplain_id bigint not null references account,
          starts_at timestamptz not null,
          ends_at timestamptz not null,
          is_cancelled boolean not null default false,
          check (starts_at < ends_at),
          constraint one_chaplain_at_a_time exclude using gist (
            int8range(rota_id, rota_id, '[]') with &&, tstzrange(starts_at, ends_at) with &&
          ) where (not is_cancelled));
        create index shift_by_start on shift (starts_at, id);
        create index shift_by_end on shift (ends_at)
        """,
    ),
    db.step(
      "create_swap",
      """
        create table swap (
          id bigserial primary key,
          shift_id bigint not null references shift,
          return_shift_id bigint references shift,
          from_chaplain_id bigint not null references account,
          to_chaplain_id bigint not null references account,
          from_accepted_at timestamptz,
          to_accepted_at timestamptz,
          status text not null default 'pending'
            check (status in ('pending', 'agreed', 'declined', 'lapsed')),
          check (from_chaplain_id <> to_chaplain_id),
          constraint agreed_by_both check (
            (status = 'agreed') = (from_accepted_at is not null and to_accepted_at is not null)));
        create index swap_by_shift on swap (shift_id);
        create index swap_by_return_shift on swap (return_shift_id)
        """,
    ),
    // This was dropped for shift_moves_by_its_latest_swap.
    db_rules.on_update(
      "shift_moves_by_agreed_swap",
      "shift",
      """
        new.chaplain_id = old.chaplain_id
        or exists (select 1 from swap where shift_id = new.id and status = 'agreed'
          and from_chaplain_id = old.chaplain_id and to_chaplain_id = new.chaplain_id)
        or exists (select 1 from swap where return_shift_id = new.id and status = 'agreed'
          and to_chaplain_id = old.chaplain_id and from_chaplain_id = new.chaplain_id)
        """,
    ),
    db.step(
      "create_slip_and_claim",
      """
        create table slip (
          id bigserial primary key,
          chaplain_id bigint not null references account,
          called_at timestamptz not null,
          constraint logged_once unique (chaplain_id, called_at));
        create index slip_by_time on slip (called_at, id);
        create table claim (
          id bigserial primary key,
          chaplain_id bigint not null references account,
          called_at timestamptz not null,
          arrived_at timestamptz not null,
          left_at timestamptz not null,
          miles numeric(6, 1) not null check (miles >= 0),
          check (called_at <= arrived_at and arrived_at < left_at),
          constraint claimed_once unique (chaplain_id, called_at));
        create index claim_by_time on claim (called_at, id);
        create index claim_by_arrival on claim (arrived_at)
        """,
    ),
    db.step(
      "create_terms",
      """
        create table terms (
          month text primary key,
          standby_per_hour numeric(9, 2) not null,
          callout_per_hour numeric(9, 2) not null,
          per_mile numeric(9, 3) not null,
          minimum_minutes integer not null)
        """,
    ),
    db.step(
      "create_closed_month",
      """
        create table closed_month (
          month text primary key,
          ends_at timestamptz not null,
          closed_by bigint not null references account,
          overview jsonb not null);
        create table closed_statement (
          month text not null references closed_month,
          chaplain_id bigint not null references account,
          statement jsonb not null,
          primary key (month, chaplain_id))
        """,
    ),
    db_rules.on_update("closed_month_is_final", "closed_month", "false"),
    db_rules.on_delete("closed_month_is_kept", "closed_month", "false"),
    db_rules.on_update("closed_statement_is_final", "closed_statement", "false"),
    db_rules.on_delete("closed_statement_is_kept", "closed_statement", "false"),
    // These first four were dropped further down, when claims and slips were allowed to come late.
    db_rules.on_insert(
      "new_claim_in_open_month",
      "claim",
      "not exists (select 1 from closed_month where ends_at > new.arrived_at)",
      message: month_is_closed,
    ),
    db_rules.on_delete(
      "closed_claim_is_kept",
      "claim",
      "not exists (select 1 from closed_month where ends_at > old.arrived_at)",
      message: month_is_closed,
    ),
    db_rules.on_insert(
      "new_slip_in_open_month",
      "slip",
      "not exists (select 1 from closed_month where ends_at > new.called_at)",
      message: month_is_closed,
    ),
    db_rules.on_delete(
      "closed_slip_is_kept",
      "slip",
      "not exists (select 1 from closed_month where ends_at > old.called_at)",
      message: month_is_closed,
    ),
    // A closed month's terms and roster stay as they were.
    db_rules.on_insert(
      "new_terms_in_open_month",
      "terms",
      "not exists (select 1 from closed_month where month >= new.month)",
      message: month_is_closed,
    ),
    db_rules.on_delete(
      "closed_terms_are_kept",
      "terms",
      "not exists (select 1 from closed_month where month >= old.month)",
      message: month_is_closed,
    ),
    db_rules.on_insert(
      "new_shift_in_open_month",
      "shift",
      "not exists (select 1 from closed_month where ends_at > new.starts_at)",
      message: month_is_closed,
    ),
    // A shift that runs on past a closed month can still be split, to free the rest of it.
    db_rules.on_update(
      "closed_shift_is_final",
      "shift",
      """
        not exists (select 1 from closed_month where ends_at > old.starts_at and (
          ends_at > new.ends_at or ends_at > old.ends_at
          or new.chaplain_id <> old.chaplain_id or new.is_cancelled <> old.is_cancelled))
        """,
      message: month_is_closed,
    ),
    db_rules.on_insert(
      "new_swap_in_open_month",
      "swap",
      """
        not exists (select 1 from shift join closed_month on closed_month.ends_at > shift.starts_at
          where shift.id = new.shift_id or shift.id = new.return_shift_id)
        """,
      message: month_is_closed,
    ),
    // A swap moves a shift once, since the shift can only come back by a later one. A shift's swaps
    // are agreed in the order of their ids, because agreeing one lapses those that are pending.
    db_rules.on_update(
      "shift_moves_by_its_latest_swap",
      "shift",
      """
        new.chaplain_id = old.chaplain_id
        or exists (select 1 from swap where status = 'agreed'
          and (shift_id = new.id
              and from_chaplain_id = old.chaplain_id and to_chaplain_id = new.chaplain_id
            or return_shift_id = new.id
              and to_chaplain_id = old.chaplain_id and from_chaplain_id = new.chaplain_id)
          and not exists (select 1 from swap later where later.id > swap.id
            and later.status = 'agreed'
            and (later.shift_id = new.id or later.return_shift_id = new.id)))
        """,
    ),
    db_rules.drop("shift_moves_by_agreed_swap"),
    db_rules.on_update(
      "swap_is_what_was_accepted",
      "swap",
      """
        old.status = 'pending'
        and (new.id, new.shift_id, new.return_shift_id, new.from_chaplain_id, new.to_chaplain_id)
          is not distinct from
          (old.id, old.shift_id, old.return_shift_id, old.from_chaplain_id, old.to_chaplain_id)
        """,
    ),
    db_rules.on_delete("agreed_swap_is_kept", "swap", "old.status <> 'agreed'"),
    // A month is closed with all of its statements, so there's no room for another. One that closed
    // before this step has a null, which equals no count.
    db.step("add_statement_count", "alter table closed_month add column statement_count integer"),
    db_rules.on_insert(
      "month_closes_whole",
      "closed_month",
      "new.statement_count = (select count(*) from closed_statement where month = new.month)",
    ),
    db_rules.on_insert(
      "statement_is_saved_at_the_close",
      "closed_statement",
      """
        (select statement_count from closed_month where month = new.month)
          = (select count(*) from closed_statement where month = new.month)
        """,
    ),
    // An update can't edit a closed month's record, or move another into that month.
    db_rules.on_update(
      "closed_terms_are_final",
      "terms",
      "not exists (select 1 from closed_month where month >= least(old.month, new.month))",
      message: month_is_closed,
    ),
    db_rules.on_update(
      "closed_claim_is_final",
      "claim",
      "not exists (select 1 from closed_month where ends_at > least(old.arrived_at, new.arrived_at))",
      message: month_is_closed,
    ),
    db_rules.on_update(
      "closed_slip_is_final",
      "slip",
      "not exists (select 1 from closed_month where ends_at > least(old.called_at, new.called_at))",
      message: month_is_closed,
    ),
    db_rules.on_update(
      "closed_shift_stays_put",
      "shift",
      """
        (new.rota_id, new.starts_at) = (old.rota_id, old.starts_at)
        or not exists (select 1 from closed_month where ends_at > least(old.starts_at, new.starts_at))
        """,
      message: month_is_closed,
    ),
    db_rules.on_delete(
      "closed_shift_is_kept",
      "shift",
      "not exists (select 1 from closed_month where ends_at > old.starts_at)",
      message: month_is_closed,
    ),
    // A claim in a month's last minutes can take a slip from the next month's first.
    db_rules.on_update("paid_slip_is_final", "slip", slip_is_unpaid, message: month_is_closed),
    db_rules.on_delete("paid_slip_is_kept", "slip", slip_is_unpaid, message: month_is_closed),
    // The gaps between serial ids would tell a chaplain when the others were called and claimed.
    // These have 52 bits, so that JavaScript can read them.
    db.step(
      "random_claim_ids",
      """
        alter table claim alter column id
          set default ('x' || left(md5(gen_random_uuid()::text), 13))::bit(52)::bigint
        """,
    ),
    db.step(
      "random_slip_ids",
      """
        alter table slip alter column id
          set default ('x' || left(md5(gen_random_uuid()::text), 13))::bit(52)::bigint
        """,
    ),
    // The admin's only token is ADMIN_TOKEN. No route could revoke a stored one.
    db.step(
      "admin_has_no_stored_token",
      """
        update account set token_hash = null where id = 1;
        alter table account add constraint admin_has_no_stored_token
          check (id <> 1 or token_hash is null)
        """,
    ),
    // A swap from before this step counts as proposed before its shifts began.
    db.step(
      "add_swap_proposed_at",
      """
        alter table swap add column proposed_at timestamptz not null default '-infinity';
        alter table swap alter column proposed_at set default now()
        """,
    ),
    // An offer made before a shift began never moves it once it has begun.
    db_rules.on_update(
      "swap_is_agreed_in_time",
      "swap",
      """
        new.proposed_at = old.proposed_at and (new.status <> 'agreed' or not exists (
          select 1 from shift where shift.id in (new.shift_id, new.return_shift_id)
            and shift.starts_at > new.proposed_at
            and shift.starts_at <= greatest(new.from_accepted_at, new.to_accepted_at)))
        """,
    ),
    // It's beside the statement, and not in the overview, since a chaplain's claims are private.
    db.step(
      "add_unsupported_next_month",
      "alter table closed_statement add column unsupported_next_month jsonb not null default '[]'",
    ),
    // A month that closed before this step corrected nothing.
    db.step(
      "add_corrections",
      "alter table closed_statement add column corrections jsonb not null default '\{}'",
    ),
    // Where the last closed month ended when a record came. It's late if it's from before that.
    db.step(
      "add_came_after",
      """
        alter table slip add column came_after timestamptz;
        alter table claim add column came_after timestamptz
        """,
    ),
    // The last three closed months can be corrected. Nothing from before the first of all can be.
    db_rules.drop("new_claim_in_open_month"),
    db_rules.on_insert(
      "new_claim_is_in_time",
      "claim",
      """
        (select count(*) from closed_month where ends_at > new.arrived_at) <= 3
        and coalesce(new.arrived_at
          >= (select min((overview->'period'->>'starts_at')::timestamptz) from closed_month), true)
        """,
      message: month_is_closed,
    ),
    db_rules.drop("closed_claim_is_kept"),
    db_rules.on_delete(
      "settled_claim_is_kept",
      "claim",
      "(select count(*) from closed_month where ends_at > old.arrived_at) <= 3",
      message: month_is_closed,
    ),
    db_rules.drop("new_slip_in_open_month"),
    db_rules.on_insert(
      "new_slip_is_in_time",
      "slip",
      """
        (select count(*) from closed_month where ends_at > new.called_at) <= 3
        and coalesce(new.called_at
          >= (select min((overview->'period'->>'starts_at')::timestamptz) from closed_month), true)
        """,
      message: month_is_closed,
    ),
    // A slip is kept once its month has closed or, if it came late, once another has.
    db_rules.drop("closed_slip_is_kept"),
    db_rules.on_delete(
      "slip_is_kept_after_a_close",
      "slip",
      "not exists (select 1 from closed_month where ends_at > greatest(old.called_at, old.came_after))",
      message: month_is_closed,
    ),
    // A close ends the corrections to the third month before, and keeps that month's statement as
    // it was last reworked. Arrears can't stand in for it, since they lack its unsupported claims.
    db.step("add_settled", "alter table closed_statement add column settled jsonb"),
    db.step(
      "add_by_phone",
      """
        alter table claim add column by_phone boolean not null default false;
        alter table claim add constraint phone_claim_has_no_miles check (not by_phone or miles = 0)
        """,
    ),
    // It's beside the overview, since a swap is private to its chaplains and the coordinators.
    db.step(
      "add_pending_swaps",
      "alter table closed_month add column pending_swaps jsonb not null default '[]'",
    ),
  ]
}
