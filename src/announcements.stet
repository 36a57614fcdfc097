// An announcement is an official result, for one station or a batch. Several may cover the same
// station, as a constituency's and a region's do, since they're never added together.
import error
import format
import json { Json }
import serving
import sql { Row }
import server/db { Page, Tx }
import server/http { Created }
import server/row
import server/verbs { Verbs }
import ./access { Analyst, Login }
import ./contests { Contest }
import ./database
import ./fields { Added, Justification, Name, Paging, StationCode, max_stations }

pub fn add_routes(edit router: http.Router<Login>) {
  router.with(fields.nationwide, group => {
    group.change("POST /contests/:contest_id/announcements", add_announcement)
  })

  router.query("GET /contests/:contest_id/announcements", list_announcements)
  router.query("GET /announcements/:id", show_announcement)
  router.change("POST /announcements/:id/withdraw", withdraw)
}

// This is far above any real figure, since an impossible one has to be recorded too.
type Subtotal = Int where 0 <= it <= 100_000_000_000
type Batch = List<StationCode> where 1 <= it.size <= max_stations

data NewAnnouncement is Json { source: Name, stations: Batch, votes: Map<Text, Subtotal> }

fn add_announcement(
  analyst: Analyst,
  edit tx: Tx,
  contest_id: Int,
  new: NewAnnouncement,
) -> Created<Added> {
  contest = contests.find(edit tx, contest_id)
  votes = contest.in_ballot_order(new.votes)
  fields.refuse_repeats("stations", new.stations)
  database.plan_for_values(edit tx)
  registered = Set.of(tx.all<Text>("""
    select code from {access.stations()}
    where contest_id = {contest.id} and code = any({new.stations})
    """))
  if new.stations.find_where(code => not registered.has(code)) is some(at) {
    fail fields.invalid("stations[{at}]", "it isn't in the contest's register")
  }

  Created(row.required(tx.execute_one<Added>("""
    insert into {access.announcements(analyst)} (contest_id, analyst_id, source, stations, votes)
    values ({contest.id}, {analyst.id}, {new.source}, {new.stations}::text[], {votes}::bigint[])
    returning id
    """)))
}

pub data Heading is Json, Row {
  id: Int,
  source: Text,
  analyst_id: Int,
  added_at: Moment,
  withdrawn_by: Int?,
  withdrawn_reason: Text?,
}

fn list_announcements(
  analyst: Analyst,
  edit tx: Tx,
  contest_id: Int,
  paging: Paging,
) -> Page<Heading> {
  contest = contests.find(edit tx, contest_id)
  rows = access.announcements(analyst).where("contest_id = {contest.id}")
  tx.page<Heading>(rows, "id", paging.page())
}

pub data Announcement is Row {
  heading: Heading,
  contest_id: Int,
  stations: List<Text>,
  votes: List<Int>,
}

pub fn find(edit tx: Tx, analyst: Analyst, id: Int) -> (Contest, Announcement) {
  announcement = error.found(tx.find<Announcement>(access.announcements(analyst), id))
  (contests.find(edit tx, announcement.contest_id), announcement)
}

// Calls `visit` on the announcements that haven't been withdrawn, a few at a time and oldest first.
pub fn each_current(
  edit tx: Tx,
  analyst: Analyst,
  contest: Contest,
  visit: fn([Announcement]) fails error.Error,
) {
  rows = access.announcements(analyst)
  ids = tx.all<Int>(
    "select id from {rows} where contest_id = {contest.id} and withdrawn_by is null order by id"
  )
  each_with_id(edit tx, analyst, ids, visit)
}

// Like `each_current`, for just those that are smaller than `whole` and begin with one of its
// stations. The caller checks their other stations, since Postgres's `<@` would try every pair.
pub fn each_possible_part(
  edit tx: Tx,
  analyst: Analyst,
  whole: Announcement,
  visit: fn([Announcement]) fails error.Error,
) {
  database.plan_for_values(edit tx)
  ids = tx.all<Int>("""
    select id from {access.announcements(analyst)}
    where contest_id = {whole.contest_id} and withdrawn_by is null
      and cardinality(stations) < {whole.stations.size} and stations[1] = any({whole.stations})
    order by id
    """)
  each_with_id(edit tx, analyst, ids, visit)
}

// They're read a few at a time, since each may list every station in the country.
fn each_with_id(
  edit tx: Tx,
  analyst: Analyst,
  ids: [Int],
  visit: fn([Announcement]) fails error.Error,
) {
  rows = access.announcements(analyst)
  for few in ids.chunks(50) {
    visit(
      serving.yielding(
        () => tx.all<Announcement>("select * from {rows} where id = any({few}) order by id")
      )
    )
  }
}

data AnnouncementView is Json {
  heading: format.Flat<Heading>,
  stations: List<Text>,
  votes: Map<Text, Int>,
}

fn show_announcement(analyst: Analyst, edit tx: Tx, id: Int) -> AnnouncementView {
  (contest, found) = find(edit tx, analyst, id)
  AnnouncementView {
    heading: format.Flat(found.heading),
    stations: found.stations,
    votes: contest.by_name(found.votes),
  }
}

// An announcement is never edited. One that was mistyped or superseded is withdrawn, and kept.
fn withdraw(analyst: Analyst, edit tx: Tx, id: Int, given: Justification) {
  rows = access.announcements(analyst)
  if error.found(tx.find<Heading>(rows, id)).withdrawn_by is not none {
    fail error.conflict("it's already withdrawn", code: "already_withdrawn")
  }

  tx.must_change("""
    update {rows} set withdrawn_by = {analyst.id}, withdrawn_reason = {given.reason} where id = {id}
    """)
}
