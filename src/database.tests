// No route sends these statements. They stand for one that's added later, or for someone at psql.
import error
import keys
import sql
import server/scenarios
import server/test_db
import ./main
import ./scenes { set_up, test_keys, with_server }

with scenarios
with Keys, keys.KeyChecks = test_keys()

// Runs a scene in which sheet 1 is set aside, 2 is agreed, 3 has entries that differ, and 4 has
// none. Announcement 1 is withdrawn, and 2 isn't. Station C has no sheet.
fn with_records(scene: fn()) {
  with_server(() => {
    team = set_up()
    _ = scenes.set_aside(team.analyst, team.agree("A", [1, 2, 3]))
    _ = team.agree("A", [152, 98, 4])
    for content in ["school", "another photo"] { _ = scenes.submit(team.observer, "B", content) }
    _ = scenes.enter(team.clerks[0], 3, [411, 300, 13], station: "B")
    _ = scenes.enter(team.clerks[1], 3, [411, 300, 13], rejected: 3, station: "B")
    _ = team.withdraw(team.announce(["A"], [1, 2, 3]))
    _ = team.announce(["A"], [152, 98, 4])
    scene()
  })
}

fn execute(statement: Sql) -> Int {
  with db.Pool = db.new_pool(), db.Db = test_db.of_scene() { db.execute(db.unchecked(statement)) }
}

fn is_allowed(statement: Sql) -> Bool { execute(statement) == 1 }

// Returns true if it's refused by the rule or the constraint that has exactly this name.
fn breaks(name: Str, statement: Sql) -> Bool {
  _ = execute(statement) catch error.Error(refusal) {
    detail: Text = refusal.detail()
    return (refusal.status == 500 and detail == "it broke the rule {name}")
      or detail == "a value is invalid (violates {name})"
  }

  false
}

// Returns true if any rule or constraint refuses it, and not just Postgres's grammar. A rule gives
// 55000 for a `truncate`.
fn is_refused(statement: Sql) -> Bool {
  _ = execute(statement) catch error.Error(refusal) {
    return refusal.code.starts_with("23") or refusal.code == "55000"
  }

  false
}

// Returns a statement that records a move, and carries it out.
fn move(id: Int, from: Str, to: Str, reason: Str = "Misfiled") -> Sql {
  """
    with recorded as (
      insert into sheet_move (sheet_id, from_station, to_station, analyst_id, reason)
      values ({id}, {from}, {to}, 1, {reason}))
    update sheet set station = {to} where id = {id}
    """
}

test "the database refuses to change or delete an entry" {
  with_records(() => {
    expect execute("delete from entry where sheet_id = 4") == 0
    expect breaks("entry_is_final", "update entry set rejected = 0 where sheet_id = 3")
    expect breaks("entry_is_kept", "delete from entry where sheet_id = 3")
    expect scenes.admin().get("/sheets/3/entries").int_at("entries.0.rejected") == 2
  })
}

test "the database refuses to change an announcement's figures, or to delete it" {
  with_records(() => {
    expect is_allowed("update announcement set votes[1] = 152 where id = 2")
    expect breaks("announcement_is_final", "update announcement set votes[1] = 9 where id = 2")
    expect breaks("announcement_is_final", "update announcement set stations[1] = 'B' where id = 2")
    expect breaks("announcement_is_kept", "delete from announcement where id = 2")
  })
}

test "the database refuses to bring back a sheet, or to set one aside without a reason" {
  with_records(() => {
    expect breaks(
      "setting_aside_is_final",
      """
        update sheet set status = 'agreed', set_aside_by = null, set_aside_reason = null where id = 1
        """,
    )
    expect breaks(
      "setting_aside_is_final",
      "update sheet set set_aside_reason = 'Blurred' where id = 1",
    )
    expect breaks("setting_aside_is_final", "update sheet set set_aside_by = 1 where id = 1")
    expect breaks(
      "setting_aside_has_reason",
      "update sheet set status = 'set_aside', set_aside_by = 1 where id = 2",
    )
    expect breaks(
      "setting_aside_has_reason",
      "update sheet set set_aside_by = 1, set_aside_reason = 'Blurred' where id = 2",
    )
    expect is_allowed("""
      update sheet set status = 'set_aside', set_aside_by = 1, set_aside_reason = 'Blurred'
      where id = 2
      """)
  })
}

test "the database refuses to undo a withdrawal, or to take one without a reason" {
  with_records(() => {
    expect breaks(
      "withdrawal_is_final",
      "update announcement set withdrawn_by = null, withdrawn_reason = null where id = 1",
    )
    expect breaks(
      "withdrawal_is_final",
      "update announcement set withdrawn_reason = 'Late' where id = 1",
    )
    expect breaks("withdrawal_is_final", "update announcement set withdrawn_by = 1 where id = 1")
    expect breaks("withdrawal_has_reason", "update announcement set withdrawn_by = 1 where id = 2")
    expect is_allowed(
      "update announcement set withdrawn_by = 1, withdrawn_reason = 'Late' where id = 2"
    )
  })
}

test "the database refuses to close a sheet that isn't agreed, or to open one that is" {
  with_records(() => {
    rule = "sheet_closes_on_agreement_at_station"
    expect breaks(rule, "update sheet set status = 'agreed' where id = 3")
    expect breaks(rule, "update sheet set status = 'agreed' where id = 4")
    expect breaks(rule, "update sheet set status = 'open' where id = 2")
    expect is_allowed("update sheet set status = 'agreed' where id = 2")
  })
}

test "the database keeps each sheet, station, ballot and role as it was recorded" {
  with_records(() => {
    expect breaks("sheet_moves_on_record", "update sheet set station = 'C' where id = 2")
    expect breaks("sheet_is_kept", "delete from sheet where id = 4")
    expect breaks("station_stays_in_contest", "update station set code = 'D' where code = 'C'")
    expect breaks("station_is_kept", "delete from station where code = 'C'")
    expect breaks("ballot_is_final", "update contest set candidates = array['Kofi', 'Ama', 'Yaw']")
    expect breaks("role_is_final", "update account set role = 'clerk' where name = 'esi'")
    expect is_allowed("update contest set name = 'Ho Central'")
  })
}

test "the database refuses to put a contest back with its candidates reversed" {
  scenes.with_ama_ahead(team => {
    expect is_refused("""
      with d as (delete from contest where id = 1 returning *)
      insert into contest select id, name, '\{Kofi,Ama,Yaw}' from d
      """)
    expect team.analyst.get("/contests/1/report").json_at("verified_votes")
      == scenes.named([412, 98, 0])
  })
}

test "the database refuses to put a clerk's account back as an analyst's" {
  scenes.with_ama_ahead(team => {
    expect is_refused("""
      with d as (delete from account where id = 3 returning *)
      insert into account select id, name, 'analyst', token_hash from d
      """)
    expect team.clerks[0].get("/sheets/1/entries").status() == 403
  })
}

// Every table but the library's and `quota`, which is only a count.
const records: [Literal] = [
  "account", "announcement", "contest", "entry", "sheet", "sheet_move", "station",
]

// The rules about updates only hold if no other row can take a row's place.
test "the database lets no record be removed, put back or given another's id" {
  with_records(() => {
    // Each table now has a row that no foreign key protects.
    expect is_allowed(move(3, "B", "C"))
    expect is_allowed("insert into contest (name, candidates) values ('Empty', array['A', 'B'])")
    expect is_allowed("insert into account (name, role) values ('Idle', 'clerk')")
    expect is_allowed("insert into station values (1, 'D', 'Clinic', 700)")

    // A table that's added later has to be listed.
    found = test_db.rows("""
      select tablename::text from pg_tables
      where schemaname = 'public' and tablename !~ '^(st_.*|acted_once|quota)$' order by 1
      """)
    expect found.filter_map(columns => columns[0]) == records.map(name => "{name}")

    var allowed = List<Text>()
    for name in records {
      rows = Sql.name(name)
      newest: Sql = "ctid = (select ctid from {rows} r order by r desc limit 1)"
      if not is_refused("truncate {rows} cascade") { allowed.push("truncate {name}") }
      if not is_refused("with d as (delete from {rows} returning *) insert into {rows} table d") {
        allowed.push("put back {name}")
      }

      if name != "station" and not is_refused("update {rows} set id = id + 100 where {newest}") {
        allowed.push("renumber {name}")
      }

      if not is_refused("delete from {rows} where {newest}") { allowed.push("delete {name}") }
    }

    expect allowed == []
  })
}

test "the database lets a sheet change station only while it's open, and by a move on record" {
  with_records(() => {
    expect breaks("sheet_moves_on_record", "update sheet set station = 'C' where id = 4")
    expect breaks("sheet_moves_on_record", move(4, "A", "C"))
    expect breaks("move_changes_station", move(4, "B", "B"))
    for id in [1, 2] {
      expect breaks("closed_sheet_stays_at_station", move(id, "A", "C"))
    }

    // Neither another sheet's move nor an earlier one of its own will do.
    expect is_allowed(move(4, "B", "C"))
    expect breaks("sheet_moves_on_record", "update sheet set station = 'C' where id = 3")
    expect is_allowed(move(4, "C", "B"))
    expect breaks("sheet_moves_on_record", "update sheet set station = 'C' where id = 4")
  })
}

test "the database refuses to close a sheet on an entry that named another station" {
  with_records(() => {
    expect is_allowed(move(3, "B", "C"))
    yaa = scenes.add_person("yaa", :clerk)
    expect scenes.enter(yaa, 3, [411, 300, 13], station: "C").status() == 201
    expect breaks(
      "sheet_closes_on_agreement_at_station",
      "update sheet set status = 'agreed' where id = 3",
    )
  })
}

test "the database keeps each move as it was recorded, and each sheet in its contest" {
  with_records(() => {
    _ = scenes.add_contest("President")
    expect is_allowed(move(4, "B", "C"))
    expect breaks("move_is_final", "update sheet_move set reason = 'Blurred'")
    expect breaks("move_is_kept", "delete from sheet_move")
    expect breaks("sheet_stays_in_contest", "update sheet set contest_id = 2 where id = 4")
  })
}

test "the database refuses to reopen a sheet that was loaded as agreed" {
  with_records(() => {
    expect is_allowed("""
      insert into sheet (contest_id, station, observer_id, media_type, picture, status)
      values (1, 'C', 2, 'image/png', 'c', 'agreed')
      """)
    expect breaks("sheet_never_reopens", "update sheet set status = 'open' where station = 'C'")
  })
}

test "the database doesn't take a blank for a reason" {
  (reason, is_blank) = each(("", true), ("  ", true), ("Late", false))
  with_records(() => {
    statements: List<Sql> = [
      "update sheet set status = 'set_aside', set_aside_by = 1, set_aside_reason = {reason} where id = 2",
      "update announcement set withdrawn_by = 1, withdrawn_reason = {reason} where id = 2",
      move(4, "B", "C", reason),
    ]
    for statement in statements {
      expect if is_blank { breaks("reason_is_not_blank", statement) } else { is_allowed(statement) }
    }
  })
}

test "the database refuses a stored token for the first admin" {
  with_records(() => {
    expect breaks(
      "first_admin_has_no_stored_token",
      "update account set token_hash = 'hash' where id = 1",
    )
    expect is_allowed("update account set token_hash = 'hash' where id = 2")
  })
}

// ## Upgrades
// Steps are only ever added at the end, so an old database is one that has run the first few.

// This ends with announcement_is_kept. It has no quotas or moves, and no rules about sheets or
// withdrawals.
const first_version: List<db.Step> = Migrations.steps[..12]

// This has moves, and ends just before add_entry_station.
const before_entries_named_stations: List<db.Step> = Migrations.steps[..32]

test "the first version's database is upgraded, and its count goes on" {
  old_rows: Sql = """
    insert into contest (name, candidates) values ('Ho West', array['Ama', 'Kofi', 'Yaw']);
    insert into station values (1, 'A', 'Chapel', 1000), (1, 'B', 'School', 800);
    insert into sheet
      (contest_id, station, observer_id, media_type, picture, status, set_aside_by, set_aside_reason)
    values (1, 'A', 1, 'image/png', 'a', 'set_aside', 1, 'Blurred'),
      (1, 'A', 1, 'image/png', 'b', 'open', null, null);
    insert into entry (sheet_id, clerk_id, votes, rejected) values (2, 1, array[152, 98, 4], 2);
    insert into announcement
      (contest_id, analyst_id, source, stations, votes, withdrawn_by, withdrawn_reason)
    values (1, 1, 'EC', array['A'], array[1, 2, 3], 1, 'Late')
    """
  test_db.run(main.main, first_version, inserts: [old_rows], () => {
    for station in ["B", "A"] {
      expect scenes.move(scenes.admin(), 2, station).status() == 204
    }

    efua = scenes.add_person("efua", :clerk)
    expect scenes.enter(efua, 2, [152, 98, 4]).text_at("sheet_status") == "agreed"
    expect breaks(
      "withdrawal_is_final",
      "update announcement set withdrawn_by = null, withdrawn_reason = null",
    )
  })
}

test "an entry that's saved without a station, before the upgrade or after, names its sheet's" {
  old_rows: Sql = """
    insert into contest (name, candidates) values ('Ho West', array['Ama', 'Kofi', 'Yaw']);
    insert into station values (1, 'A', 'Chapel', 1000), (1, 'B', 'School', 800);
    insert into sheet (contest_id, station, observer_id, media_type, picture)
    values (1, 'B', 1, 'image/png', 'a');
    insert into entry (sheet_id, clerk_id, votes, rejected) values (1, 1, array[152, 98, 4], 2);
    insert into sheet_move (sheet_id, from_station, to_station, analyst_id, reason)
    values (1, 'A', 'B', 1, 'Misfiled')
    """
  test_db.run(main.main, before_entries_named_stations, inserts: [old_rows], () => {
    expect scenes.move(scenes.admin(), 1, "A").status() == 204
    _ = scenes.add_person("efua", :clerk)
    expect is_allowed(
      "insert into entry (sheet_id, clerk_id, votes, rejected) values (1, 2, array[152, 98, 4], 2)"
    )

    kept = scenes.admin().get("/sheets/1/entries")
    expect kept.text_at("entries.0.station") == "B" and kept.text_at("entries.1.station") == "A"
    expect scenes.admin().get("/contests/1/stations/A").text_at("reason") == "awaiting_entries"
    expect breaks("entry_is_final", "update entry set station = 'A'")
  })
}
