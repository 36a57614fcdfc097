// An analyst moves a sheet that was filed under the wrong station. Each move stays on record.
import error
import format
import json { Json }
import sql { Row }
import server/db { Page, Tx }
import server/http
import server/verbs { Verbs }
import ./access { Analyst, Login, Role }
import ./database
import ./fields { Name, StationCode }
import ./sheets { Sheet }

pub fn add_routes(edit router: http.Router<Login>) {
  router.change("POST /sheets/:id/move", move_sheet)
}

// `station` is any text, since a missing or closed sheet is refused ahead of a bad code.
data NewMove is Json { station: Text, reason: Name }

fn move_sheet(analyst: Analyst, edit tx: Tx, id: Int, new: NewMove) {
  sheet = error.found(tx.find<Sheet>(access.sheets_to_review(analyst), id))
  to = destination(sheet, find_station(edit tx, sheet.contest_id, new.station))

  tx.must_change("update {access.sheets_to_review(analyst)} set station = {to} where id = {id}")
  sheets.transfer_copy(edit tx, analyst, sheet, to)
  tx.execute("""
    insert into {access.moves_to_record(analyst)}
      (sheet_id, from_station, to_station, analyst_id, reason)
    values ({id}, {sheet.station}, {to}, {analyst.id}, {new.reason})
    """)
}

fn find_station(edit tx: Tx, contest_id: Int, given: Text) -> Text? {
  code = try StationCode.of(given)
  tx.one<Text>(
    "select code from {access.stations()} where contest_id = {contest_id} and code = {code}"
  )
}

// `listed` is the station that was asked for, if it's in the register of the sheet's contest.
fn destination(sheet: Sheet, listed: Text?) -> Text {
  claim succeeds == (sheet.status == :open and listed is some(code) and code != sheet.station)
  claim if succeeds { listed == result }

  if sheet.status != :open {
    fail error.conflict("only an open sheet can be moved", code: "sheet_closed")
  }

  to = listed else fail fields.invalid("station", "it isn't in the contest's register")
  if to == sheet.station {
    fail error.conflict("it's already filed under that station", code: "same_station")
  }

  to
}

pub data Move is Json, Row { from: Text, to: Text, analyst_id: Int, reason: Text? }
pub data StoredMove is Row { id: Int, sheet_id: Int, move: Move }

// A sheet that was never moved has no `moves`.
pub data SheetView is Json { sheet: format.Flat<Sheet>, moves: List<Move>? }

// Returns the sheets as a caller with this role is shown them.
pub fn view_all(edit tx: Tx, viewer: Role, listed: [Sheet]) -> List<SheetView> {
  database.plan_for_values(edit tx)
  attach(
    listed,
    tx.all<StoredMove>("select * from {access.moves_of(listed, viewer)} moves order by id"),
  )
}

pub fn view_page(edit tx: Tx, viewer: Role, page: Page<Sheet>) -> Page<SheetView> {
  Page { items: view_all(edit tx, viewer, page.items), next: page.next }
}

spec fn own_moves(sheet_id: Int, stored: [StoredMove]) -> [Move] {
  stored.filter(each => each.sheet_id == sheet_id).map(each => each.move)
}

fn attach(listed: [Sheet], stored: [StoredMove]) -> List<SheetView> {
  // Each sheet keeps its place, and has all of its own moves, in order, and no others.
  claim result.size == listed.size and every at in 0..listed.size {
    result[at].sheet.value == listed[at]
      and (result[at].moves else []) == own_moves(listed[at].id, stored)
  }

  var by_sheet = Map<Int, List<Move>>()
  for at, each in stored {
    invariant every id: Int { (by_sheet.get(id) else []) == own_moves(id, stored[..at]) }

    by_sheet.get_or_insert(each.sheet_id, []).push(each.move)
  }

  listed.map(sheet => SheetView { sheet: format.Flat(sheet), moves: by_sheet.get(sheet.id) })
}
