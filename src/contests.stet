// A contest is one race, such as a constituency's seat or the presidency. Its register lists the
// polling stations.
import error
import json { Json }
import sql { Row }
import unicode
import server/db { Page, Tx }
import server/http { Created, SignedIn }
import server/verbs { Verbs }
import ./access { Admin, Login }
import ./fields { Added, Name, Paging, StationCode, max_stations }
import ./rules/verification { Count }

pub fn add_routes(edit router: http.Router<Login>) {
  router.with(fields.nationwide, group => group.change("POST /contests", add_contest))
  router.read("GET /contests", list_contests)
  router.query("GET /contests/:contest_id", show_contest)
  router.query("GET /contests/:contest_id/stations", list_stations)
  router.change("PUT /contests/:contest_id/stations/:code", amend_register)
}

// `candidates` is in the order of the ballot, which is that of every stored list of votes.
pub data Contest is Json, Row { id: Int, name: Text, candidates: List<Text> }
  where every row in 0..candidates.size {
    every earlier in 0..row { candidates[earlier] != candidates[row] }
  }

// Votes are sent and shown by name, so that our own clients can't swap two rows.
pub fn Contest.in_ballot_order<T: Plain>(self, votes: Map<Text, T>) -> List<T> {
  claim succeeds == (votes.size == @candidates.size and @candidates.all(name => votes.has(name)))
  claim if succeeds {
    result.size == @candidates.size
      and every row in 0..result.size { identical(votes.get(@candidates[row]), some(result[row])) }
  }

  ordered = @candidates.filter_map(name => votes.get(name))
  if ordered.size != @candidates.size or ordered.size != votes.size {
    fail fields.invalid(
      "votes",
      "give a figure for each of the contest's candidates, and no others",
    )
  }

  ordered
}

pub fn Contest.by_name(self, votes: [Int]) -> Map<Text, Int> {
  claim result.size == @candidates.size
  claim every row in 0..@candidates.size { result.get(@candidates[row]) == votes.get(row) }

  var named = Map<Text, Int>()
  for row, name in @candidates {
    invariant named.size == row
      and every later in row..@candidates.size { not named.has(@candidates[later]) }

    named[name] = votes[row]
  }

  named
}

pub fn find(edit tx: Tx, id: Int) -> Contest {
  error.found(tx.find<Contest>(access.contests(), id))
}

fn list_contests(_: SignedIn<Login>, paging: Paging) -> Page<Contest> {
  db.page<Contest>(access.contests(), "id", paging.page())
}

fn show_contest(_: SignedIn<Login>, edit tx: Tx, contest_id: Int) -> Contest {
  find(edit tx, contest_id)
}

data Listing is Json, Row { code: StationCode, name: Name, registered_voters: Count }
data NewStation is Row { contest_id: Int, listing: Listing }

type Candidates = List<Name> where 2 <= it.size <= 40
type Listings = List<Listing> where 1 <= it.size <= max_stations

data NewContest is Json { name: Name, candidates: Candidates, stations: Listings }

// The whole register comes with the contest, since a lead could look safe against half of one.
fn add_contest(admin: Admin, edit tx: Tx, new: NewContest) -> Created<Added> {
  fields.refuse_repeats("candidates", new.candidates.map(name => unicode.name_key(name)))
  fields.refuse_repeats("stations", new.stations.map(station => station.code))
  added = tx.execute_one<Added>("""
    insert into {access.contests_to_manage(admin)} (name, candidates)
    values ({new.name}, {new.candidates}::text[])
    on conflict (name) do nothing returning id
    """)
    else fail error.conflict("a contest already has that name", code: "name_taken")

  stations = new.stations.map(listing => NewStation { contest_id: added.id, listing })
  _ = tx.insert_all(access.stations_to_manage(admin), stations)
  Created(added)
}

fn list_stations(
  _: SignedIn<Login>,
  edit tx: Tx,
  contest_id: Int,
  paging: Paging,
) -> Page<Listing> {
  contest = find(edit tx, contest_id)
  tx.page<Listing>(access.stations().where("contest_id = {contest.id}"), "code", paging.page())
}

// Returns the code if it's in this contest's register. Text that isn't a code never is.
pub fn find_station(edit tx: Tx, contest_id: Int, given: Text) -> Text? {
  code = try StationCode.of(given)
  tx.one<Text>(
    "select code from {access.stations()} where contest_id = {contest_id} and code = {code}"
  )
}

data Amendment is Json { name: Name, registered_voters: Count }

// Adds a station that the register left out, or corrects one.
fn amend_register(admin: Admin, edit tx: Tx, contest_id: Int, code: StationCode, new: Amendment) {
  contest = find(edit tx, contest_id)
  tx.execute("""
    insert into {access.stations_to_manage(admin)} (contest_id, code, name, registered_voters)
    values ({contest.id}, {code}, {new.name}, {new.registered_voters})
    on conflict (contest_id, code)
    do update set name = excluded.name, registered_voters = excluded.registered_voters
    """)
  tx.log_after_commit(
    "account {admin.id} gave {code} in contest {contest.id} {new.registered_voters} voters"
  )
}
