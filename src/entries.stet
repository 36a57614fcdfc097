// Clerks enter the figures on a sheet, each without seeing what the others entered.
import error
import json { Json }
import sql { Row }
import server/db { Page, Tx }
import server/http { Created }
import server/row
import server/verbs { Verbs }
import ./access { Analyst, Clerk, Login }
import ./contests
import ./fields { Paging, StationCode }
import ./rules/verification { Count }
import ./sheets { Sheet, SheetView }

pub fn add_routes(edit router: http.Router<Login>) {
  router.query("GET /contests/:contest_id/queue", list_queue)
  router.change("POST /sheets/:id/entries", enter)
  router.query("GET /sheets/:id/entries", list_entries)
}

// The open sheets that this clerk hasn't entered, oldest first.
fn list_queue(clerk: Clerk, edit tx: Tx, contest_id: Int, paging: Paging) -> Page<SheetView> {
  contest = contests.find(edit tx, contest_id)
  waiting = access.sheets_to_enter(clerk).where("""
    contest_id = {contest.id} and status = 'open'
    and not exists (select 1 from {access.own_entries(clerk)} own where own.sheet_id = sheet.id)
    """)
  page = tx.page<Sheet>(waiting, "id", paging.page())
  sheets.view_page(edit tx, :clerk, page)
}

// `station` is the code as the clerk reads it on the paper.
data NewEntry is Json { station: StationCode, votes: Map<Text, Count>, rejected: Count }
data Entered is Json { id: Int, sheet_status: sheets.Status }

fn enter(clerk: Clerk, edit tx: Tx, id: Int, new: NewEntry) -> Created<Entered> {
  sheet = error.found(tx.find<Sheet>(access.sheets_to_enter(clerk), id))
  votes = contests.find(edit tx, sheet.contest_id).in_ballot_order(new.votes)
  if sheet.status != :open {
    fail error.conflict("this sheet takes no more entries", code: "sheet_closed")
  }

  if tx.one<Int>("select id from {access.own_entries(clerk)} where sheet_id = {id}") is not none {
    fail error.conflict("you've already entered this sheet", code: "already_entered")
  }

  entries = access.entries_to_add(clerk, sheet, new.station)
  entry_id = row.required(tx.execute_one<Int>("""
    insert into {entries} (sheet_id, clerk_id, station, votes, rejected)
    values ({id}, {clerk.id}, {new.station}, {votes}::bigint[], {new.rejected}) returning id
    """))

  if not access.is_sheet_agreed(edit tx, clerk, sheet) {
    return Created(Entered { id: entry_id, sheet_status: :open })
  }

  // This only takes the sheet off the queue. The count goes by the entries themselves.
  tx.must_change("update {access.sheets_to_enter(clerk)} set status = 'agreed' where id = {id}")
  Created(Entered { id: entry_id, sheet_status: :agreed })
}

data StoredEntry is Row {
  id: Int,
  clerk_id: Int,
  entered_at: Moment,
  station: Text,
  votes: List<Int>,
  rejected: Int,
}

data EntryView is Json {
  id: Int,
  clerk_id: Int,
  entered_at: Moment,
  station: Text,
  votes: Map<Text, Int>,
  rejected: Int,
}

data SheetEntries is Json { sheet: SheetView, entries: List<EntryView> }

fn list_entries(analyst: Analyst, edit tx: Tx, id: Int) -> SheetEntries {
  sheet = error.found(tx.find<Sheet>(access.sheets_to_review(analyst), id))
  contest = contests.find(edit tx, sheet.contest_id)
  stored = tx.all<StoredEntry>(
    "select * from {access.all_entries(analyst)} where sheet_id = {id} order by id"
  )
  entries = stored.map(entry => EntryView {
    id: entry.id,
    clerk_id: entry.clerk_id,
    entered_at: entry.entered_at,
    station: entry.station,
    votes: contest.by_name(entry.votes),
    rejected: entry.rejected,
  })

  SheetEntries { sheet: sheets.view_all(edit tx, :analyst, [sheet])[0], entries }
}
