// The tables. `stet test` checks every statement in the program against them.
import server/db { Tx }
import server/db_rules
import server/idempotency_sql

pub type Migrations {}

// At startup the server runs any of these that it hasn't run before. To change a table, add a step
// at the end, and never edit one that has run. For a rule that spans rows, such as a total, add a
// step from server/db_rules (`stet doc SQL-RULES.checked`).
pub Migrations is db.Schema {
  steps = [
    // Another app has another id, so neither starts on the other's database. Only change it if you
    // copy this project to begin a new app.
    db.app_id("c1cf5d6dc305a5b3"),
    idempotency_sql.create_table,
    db.step(
      "create_account",
      """
        create table account (
          id bigserial primary key,
          name text not null,
          role text not null,
          token_hash bytea unique);
        insert into account (name, role) values ('admin', 'admin')
        """,
    ),
    db.step(
      "create_contest",
      """
        create table contest (
          id bigserial primary key,
          name text not null unique,
          candidates text[] not null check (cardinality(candidates) >= 2))
        """,
    ),
    db.step(
      "create_station",
      """
        create table station (
          contest_id bigint not null references contest,
          code text not null,
          name text not null,
          registered_voters integer not null check (registered_voters >= 0),
          primary key (contest_id, code))
        """,
    ),
    db.step(
      "create_sheet",
      """
        create table sheet (
          id bigserial primary key,
          contest_id bigint not null,
          station text not null,
          observer_id bigint not null references account,
          submitted_at timestamptz not null default now(),
          media_type text not null,
          picture bytea not null,
          status text not null default 'open' check (status in ('open', 'agreed', 'set_aside')),
          set_aside_by bigint references account,
          set_aside_reason text,
          foreign key (contest_id, station) references station);
        create unique index picture_filed_once on sheet (contest_id, sha256(picture))
          where set_aside_by is null;
        create index sheet_by_station on sheet (contest_id, station);
        create index sheet_by_status on sheet (contest_id, status, id)
        """,
    ),
    db.step(
      "create_entry",
      """
        create table entry (
          id bigserial primary key,
          sheet_id bigint not null references sheet,
          clerk_id bigint not null references account,
          entered_at timestamptz not null default now(),
          votes bigint[] not null,
          rejected bigint not null,
          constraint entered_once unique (sheet_id, clerk_id))
        """,
    ),
    db_rules.on_update("entry_is_final", "entry", "false"),
    db_rules.on_delete("entry_is_kept", "entry", "false"),
    db.step(
      "create_announcement",
      """
        create table announcement (
          id bigserial primary key,
          contest_id bigint not null references contest,
          analyst_id bigint not null references account,
          added_at timestamptz not null default now(),
          source text not null,
          stations text[] not null,
          votes bigint[] not null,
          withdrawn_by bigint references account,
          withdrawn_reason text);
        create index announcement_by_contest on announcement (contest_id, id)
        """,
    ),
    db_rules.on_update(
      "announcement_is_final",
      "announcement",
      "new.contest_id = old.contest_id and new.stations = old.stations and new.votes = old.votes",
    ),
    db_rules.on_delete("announcement_is_kept", "announcement", "false"),
    db_rules.on_update(
      "withdrawal_is_final",
      "announcement",
      """
        old.withdrawn_by is null or (new.withdrawn_by, new.withdrawn_reason)
          is not distinct from (old.withdrawn_by, old.withdrawn_reason)
        """,
    ),
    db.step(
      "withdrawal_has_reason",
      """
        alter table announcement add constraint withdrawal_has_reason
          check ((withdrawn_by is null) = (withdrawn_reason is null))
        """,
    ),
    db_rules.on_update(
      "setting_aside_is_final",
      "sheet",
      """
        old.status <> 'set_aside' or (new.status, new.set_aside_by, new.set_aside_reason)
          is not distinct from (old.status, old.set_aside_by, old.set_aside_reason)
        """,
    ),
    // The count goes by `status`, and the index of pictures by `set_aside_by`. If those could
    // differ, one picture could count at two stations.
    db.step(
      "setting_aside_has_reason",
      """
        alter table sheet add constraint setting_aside_has_reason check (
          (status = 'set_aside') = (set_aside_by is not null)
          and (status = 'set_aside') = (set_aside_reason is not null))
        """,
    ),
    db_rules.on_update(
      "sheet_closes_on_agreement",
      "sheet",
      """
        new.status = 'set_aside' or (new.status = 'agreed') = exists (
          select 1 from entry where entry.sheet_id = new.id
          group by votes, rejected having count(distinct clerk_id) >= 2)
        """,
    ),
    db_rules.on_update(
      "sheet_stays_at_station",
      "sheet",
      "new.contest_id = old.contest_id and new.station = old.station",
    ),
    db_rules.on_delete("sheet_is_kept", "sheet", "false"),
    // Without one of its stations, a contest's lead could look safe.
    db_rules.on_update(
      "station_stays_in_contest",
      "station",
      "new.contest_id = old.contest_id and new.code = old.code",
    ),
    db_rules.on_delete("station_is_kept", "station", "false"),
    // Votes are stored by row, so a new order would give them to other candidates.
    db_rules.on_update("ballot_is_final", "contest", "new.candidates = old.candidates"),
    // An analyst who became a clerk would have seen the other clerks' figures.
    db_rules.on_update("role_is_final", "account", "new.role = old.role"),
    // The first admin's token is ADMIN_TOKEN. A stored one would outlive a change of that.
    db.step(
      "first_admin_has_no_stored_token",
      """
        update account set token_hash = null where id = 1;
        alter table account add constraint first_admin_has_no_stored_token
          check (id <> 1 or token_hash is null)
        """,
    ),
    // `copies` is how many of an observer's sheets at a station haven't been set aside.
    db.step(
      "create_quota",
      """
        create table quota (
          contest_id bigint not null,
          station text not null,
          observer_id bigint not null references account,
          copies integer not null,
          primary key (contest_id, station, observer_id),
          foreign key (contest_id, station) references station);
        insert into quota
          select contest_id, station, observer_id, count(*) from sheet
          where status <> 'set_aside' group by contest_id, station, observer_id
        """,
    ),
    db.step(
      "create_sheet_move",
      """
        create table sheet_move (
          id bigserial primary key,
          sheet_id bigint not null references sheet,
          from_station text not null,
          to_station text not null,
          analyst_id bigint not null references account,
          reason text not null,
          constraint move_changes_station check (from_station <> to_station));
        create index move_by_sheet on sheet_move (sheet_id, id)
        """,
    ),
    db_rules.on_update("move_is_final", "sheet_move", "false"),
    db_rules.on_delete("move_is_kept", "sheet_move", "false"),
    // It has to be the sheet's latest move, or one record could vouch for two changes.
    db_rules.on_update(
      "sheet_moves_on_record",
      "sheet",
      """
        new.station = old.station or (old.station, new.station) = (
          select from_station, to_station from sheet_move where sheet_move.sheet_id = new.id
          order by sheet_move.id desc limit 1)
        """,
    ),
    db_rules.on_update(
      "closed_sheet_stays_at_station",
      "sheet",
      "new.station = old.station or old.status = 'open'",
    ),
    db_rules.on_update("sheet_stays_in_contest", "sheet", "new.contest_id = old.contest_id"),
    db_rules.drop("sheet_stays_at_station"),
    // An entry's `station` is the one that its clerk named. Those that were saved without it get
    // their sheet's, as do any that an older build is still adding. Such a build would count every
    // entry, so it mustn't start again.
    db.step(
      "add_entry_station",
      """
        alter table entry add column station text;
        alter table entry disable trigger user;
        update entry set station = sheet.station from sheet where sheet.id = entry.sheet_id;
        alter table entry enable trigger user;
        alter table entry alter column station set not null;
        create function name_station_of_sheet() returns trigger language plpgsql as $$
          begin
            new.station = (select station from sheet where id = new.sheet_id);
            return new;
          end $$;
        create trigger entry_names_station before insert on entry
          for each row when (new.station is null) execute function name_station_of_sheet()
        """,
    ).block_rollback(),
    db_rules.on_update(
      "sheet_closes_on_agreement_at_station",
      "sheet",
      """
        new.status = 'set_aside' or (new.status = 'agreed') = exists (
          select 1 from entry where entry.sheet_id = new.id and entry.station = new.station
          group by votes, rejected having count(distinct clerk_id) >= 2)
        """,
    ),
    db_rules.drop("sheet_closes_on_agreement"),
    // If a row could go or give up its id, another could take its place, past the rules for
    // updates.
    db_rules.on_delete("contest_is_kept", "contest", "false"),
    db_rules.on_delete("account_is_kept", "account", "false"),
    db_rules.on_update("contest_keeps_id", "contest", "new.id = old.id"),
    db_rules.on_update("account_keeps_id", "account", "new.id = old.id"),
    db_rules.on_update("sheet_keeps_id", "sheet", "new.id = old.id"),
    db_rules.on_update("announcement_keeps_id", "announcement", "new.id = old.id"),
    db_rules.on_update(
      "sheet_never_reopens",
      "sheet",
      "old.status = 'open' or new.status <> 'open'",
    ),
    // These leave any rows that are already stored as they are.
    db.step(
      "move_reason_is_not_blank",
      "alter table sheet_move add constraint reason_is_not_blank check (btrim(reason) <> '') not valid",
    ),
    db.step(
      "setting_aside_reason_is_not_blank",
      "alter table sheet add constraint reason_is_not_blank check (btrim(set_aside_reason) <> '') not valid",
    ),
    db.step(
      "withdrawal_reason_is_not_blank",
      "alter table announcement add constraint reason_is_not_blank check (btrim(withdrawn_reason) <> '') not valid",
    ),
  ]
}

// Has Postgres plan the rest of this transaction's statements for the values that they're given.
// Call it before sending a long list to `= any(…)`, which such a plan looks up by hash. A plan that
// was kept from smaller contests may search the whole list for each row.
pub fn plan_for_values(edit tx: Tx) {
  _ = tx.one<Text>("select set_config('plan_cache_mode', 'force_custom_plan', true)")
}
