// An analyst moves a sheet that was filed under the wrong station. Each move stays on record.
import error
import json { Json }
import server/db { Tx }
import server/http
import server/verbs { Verbs }
import ./access { Analyst, Login }
import ./contests
import ./fields { Name }
import ./quotas
import ./sheets { Sheet }

pub fn add_routes(edit router: http.Router<Login>) {
  router.change("POST /sheets/:id/move", move_sheet)
}

// `station` is any text, since a missing or closed sheet is refused ahead of a bad code.
data NewMove is Json { station: Text, reason: Name }

fn move_sheet(analyst: Analyst, edit tx: Tx, id: Int, new: NewMove) {
  sheet = error.found(tx.find<Sheet>(access.sheets_to_review(analyst), id))
  to = destination(sheet, contests.find_station(edit tx, sheet.contest_id, new.station))

  tx.must_change("update {access.sheets_to_review(analyst)} set station = {to} where id = {id}")
  quotas.transfer_copy(edit tx, analyst, sheet.quota(), to)
  tx.execute("""
    insert into {access.moves_to_record(analyst)}
      (sheet_id, from_station, to_station, analyst_id, reason)
    values ({id}, {sheet.station}, {to}, {analyst.id}, {new.reason})
    """)
}

// `listed` is the station that was asked for, if it's in the register of the sheet's contest.
fn destination(sheet: Sheet, listed: Text?) -> Text {
  claim succeeds == (sheet.status == :open and listed is some(code) and code != sheet.station)
  claim if succeeds { listed == result }

  if sheet.status != :open {
    fail error.conflict("only an open sheet can be moved", code: "sheet_closed")
  }

  to = listed else fail fields.invalid("station", "it isn't in the contest's register")
  if to == sheet.station {
    fail error.conflict("it's already filed under that station", code: "same_station")
  }

  to
}
