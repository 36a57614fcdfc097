// A sheet is an observer's copy of the results that were posted at a station, as a photo or a scan.
import error
import format
import json { Json }
import sql { Row }
import server/db { Page, Tx }
import server/http { Created, SignedIn }
import server/verbs { Verbs }
import ./access { Analyst, Login, Observer, Role }
import ./contests
import ./database
import ./fields { Added, Justification, Paging, StationCode }
import ./quotas { Quota }

pub fn add_routes(edit router: http.Router<Login>) {
  router.with(http.Options { max_body: 20 << 20 }, group => {
    group.change("POST /contests/:contest_id/stations/:code/sheets", submit)
  })

  router.query("GET /contests/:contest_id/sheets", list_sheets)
  router.read("GET /sheets/:id/picture", show_picture)
  router.change("POST /sheets/:id/set-aside", set_aside)
}

// A sheet is open to entries until two clerks have agreed on it.
pub type Status = open | agreed | set_aside
pub Status is Json
pub Status is Row

pub data Sheet is Json, Row {
  id: Int,
  contest_id: Int,
  station: Text,
  observer_id: Int,
  submitted_at: Moment,
  status: Status,
  set_aside_by: Int?,
  set_aside_reason: Text?,
}

// Returns the quota that it counts toward, unless it's set aside.
pub fn Sheet.quota(self) -> Quota {
  Quota { contest_id: @contest_id, station: @station, observer_id: @observer_id }
}

fn media_type_of(file: [u8]) -> Str? {
  match file {
    [0xff, 0xd8, 0xff, ..] => "image/jpeg"
    [0x89, 'P', 'N', 'G', ..] => "image/png"
    ['R', 'I', 'F', 'F', _, _, _, _, 'W', 'E', 'B', 'P', ..] => "image/webp"
    ['%', 'P', 'D', 'F', '-', ..] => "application/pdf"
    else => none
  }
}

fn submit(
  observer: Observer,
  edit tx: Tx,
  contest_id: Int,
  code: StationCode,
  picture: http.Body,
) -> Created<Added> {
  _ = error.found(contests.find_station(edit tx, contest_id, code))
  media_type =
    media_type_of(picture.bytes) else fail error.new(415, "send a JPEG, PNG, WebP or PDF")

  quotas.add_copy(edit tx, observer, contest_id, code)

  // If one picture were filed under two stations, its votes would count twice.
  added = tx.execute_one<Added>("""
    insert into {access.own_sheets(observer)}
      (contest_id, station, observer_id, media_type, picture)
    values ({contest_id}, {code}, {observer.id}, {media_type}, {picture.bytes})
    on conflict do nothing returning id
    """)
    else fail error.conflict("this contest already has that picture", code: "duplicate_picture")

  Created(added)
}

data Filter is http.Query { station: StationCode? = none, status: Status? = none }

fn list_sheets(
  caller: SignedIn<Login>,
  edit tx: Tx,
  contest_id: Int,
  filter: Filter,
  paging: Paging,
) -> Page<SheetView> {
  contest = contests.find(edit tx, contest_id)
  var rows = access.visible_sheets(caller).where("contest_id = {contest.id}")
  if filter.station is some(code) { rows = rows.where("station = {code}") }
  if filter.status is some(status) { rows = rows.where("status = {status}") }
  page = tx.page<Sheet>(rows, "id", paging.page())
  view_page(edit tx, access.role_of(caller), page)
}

data Picture is Row { id: Int, media_type: Text, picture: List<u8> }

fn show_picture(caller: SignedIn<Login>, id: Int) -> http.Response {
  found = error.found(db.find<Picture>(access.visible_sheets(caller), id))
  http.user_file(found.media_type, found.picture)
}

// This is for a sheet that's illegible, misfiled or superseded. It's kept, but no longer counts.
fn set_aside(analyst: Analyst, edit tx: Tx, id: Int, given: Justification) {
  sheets = access.sheets_to_review(analyst)
  sheet = error.found(tx.find<Sheet>(sheets, id))
  if sheet.status == :set_aside {
    fail error.conflict("it's already set aside", code: "already_set_aside")
  }

  tx.must_change("""
    update {sheets}
    set status = 'set_aside', set_aside_by = {analyst.id}, set_aside_reason = {given.reason}
    where id = {id}
    """)
  quotas.release_copy(edit tx, analyst, sheet.quota())
}

// ## How a sheet is shown

pub data Move is Json, Row { from: Text, to: Text, analyst_id: Int, reason: Text? }
pub data StoredMove is Row { id: Int, sheet_id: Int, move: Move }

// A sheet that was never moved has no `moves`.
pub data SheetView is Json { sheet: format.Flat<Sheet>, moves: List<Move>? }

// Returns the sheets as a caller with this role is shown them.
pub fn view_all(edit tx: Tx, viewer: Role, listed: [Sheet]) -> List<SheetView> {
  database.plan_for_values(edit tx)
  attach(
    listed,
    tx.all<StoredMove>("select * from {access.moves_of(listed, viewer)} moves order by id"),
  )
}

pub fn view_page(edit tx: Tx, viewer: Role, page: Page<Sheet>) -> Page<SheetView> {
  Page { items: view_all(edit tx, viewer, page.items), next: page.next }
}

spec fn own_moves(sheet_id: Int, stored: [StoredMove]) -> [Move] {
  stored.filter(each => each.sheet_id == sheet_id).map(each => each.move)
}

fn attach(listed: [Sheet], stored: [StoredMove]) -> List<SheetView> {
  // Each sheet keeps its place, and has all of its own moves, in order, and no others.
  claim result.size == listed.size and every at in 0..listed.size {
    result[at].sheet.value == listed[at]
      and (result[at].moves else []) == own_moves(listed[at].id, stored)
  }

  var by_sheet = Map<Int, List<Move>>()
  for at, each in stored {
    invariant every id: Int { (by_sheet.get(id) else []) == own_moves(id, stored[..at]) }

    by_sheet.get_or_insert(each.sheet_id, []).push(each.move)
  }

  listed.map(sheet => SheetView { sheet: format.Flat(sheet), moves: by_sheet.get(sheet.id) })
}
