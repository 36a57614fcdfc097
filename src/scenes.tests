// Helpers for the tests that run the real server beside an empty database, on a simulated network.
import json { Json }
import keys { FakeKeys }
import sql
import server/db { Schema }
import server/scenarios { Reply, TestClient, as_user }
import server/test_db
import ./access { Role }
import ./database
import ./main

const admin_token: Str = "the admin's token for tests"

// The test database accepts any client, so its password is empty.
pub fn test_keys() -> FakeKeys {
  FakeKeys.with_keys([("DATABASE_URL", "".bytes), ("ADMIN_TOKEN", admin_token.bytes)])
}

pub fn with_server(scene: fn()) { test_db.run(main.main, database.Migrations.steps, scene) }

pub fn with_token(name: Str, token: Str) -> TestClient {
  as_user(name).with_header("authorization", "Bearer {token}")
}

pub fn admin() -> TestClient { with_token("admin", admin_token) }

pub fn add_person(name: Str, role: Role) -> TestClient {
  body = json.object().text("name", name).text("role", role.name).finish()
  id = admin().post("/accounts", body).int_at("id")
  with_token(name, admin().post("/accounts/{id}/token", "").text_at("token"))
}

// A ballot of two has no Yaw.
const ballot: List<Text> = ["Ama", "Kofi", "Yaw"]

pub data Listing { code: Text, name: Text = "Chapel", registered_voters: Int }
data NewContest is Json { name: Text, candidates: List<Text>, stations: List<Listing> }

pub fn post_contest(candidates: [Text], stations: [Listing], name: Str = "Ho West") -> Reply {
  admin().post("/contests", json.encode(NewContest { name, candidates, stations }))
}

// Adds a contest for all three candidates, with stations A to C, and returns its id.
pub fn add_contest(name: Str = "Ho West") -> Int {
  stations = [
    Listing { code: "A", name: "Chapel", registered_voters: 1_000 },
    Listing { code: "B", name: "School", registered_voters: 800 },
    Listing { code: "C", name: "Market", registered_voters: 100 },
  ]
  post_contest(ballot, stations, name).int_at("id")
}

// `content` tells one picture from another.
pub fn submit(observer: TestClient, station: Str, content: Str, contest_id: Int = 1) -> Reply {
  path = "/contests/{contest_id}/stations/{station}/sheets"
  observer.call_with_bytes("POST", path, "%PDF-{content}")
}

pub fn set_aside(analyst: TestClient, sheet_id: Int) -> Reply {
  analyst.post("/sheets/{sheet_id}/set-aside", `{"reason": "It's another station's."}`)
}

pub fn move(analyst: TestClient, sheet_id: Int, station: Str, reason: Str = "Misfiled") -> Reply {
  body = json.object().text("station", station).text("reason", reason).finish()
  analyst.post("/sheets/{sheet_id}/move", body)
}

pub fn reason_at(station: Str) -> Text {
  admin().get("/contests/1/stations/{station}").text_at("reason")
}

pub fn named(votes: [Int]) -> Text {
  json.encode(Map.of_pairs(List.filled_by(votes.size, row => (ballot[row], votes[row]))))
}

// `station` is the code that the clerk reads on the paper.
pub fn enter(
  clerk: TestClient,
  sheet_id: Int,
  votes: [Int],
  rejected: Int = 2,
  station: Str = "A",
) -> Reply {
  body = "\{\"station\": \"{station}\", \"votes\": {named(votes)}, \"rejected\": {rejected}}"
  clerk.post("/sheets/{sheet_id}/entries", body)
}

pub fn post_announcement(
  analyst: TestClient,
  stations: [Str],
  votes: [Int],
  contest_id: Int = 1,
) -> Reply {
  analyst.post(
    "/contests/{contest_id}/announcements",
    """
      \{"source": "Returning officer", "stations": {json.encode(stations)}, "votes": {named(votes)}}
      """,
  )
}

pub data Team { observer: TestClient, clerks: List<TestClient>, analyst: TestClient }

// Adds contest 1 with stations A to C, and the people who work on it.
pub fn set_up() -> Team {
  _ = add_contest()
  hire_team()
}

fn hire_team() -> Team {
  Team {
    observer: add_person("abena", :observer),
    clerks: ["efua", "kwame", "adjoa"].map(name => add_person(name, :clerk)),
    analyst: add_person("esi", :analyst),
  }
}

// Runs a scene in which contest 1's stations are D1, D2 and so on, and have these voters.
pub fn with_stations(voters: [Int], candidate_count: Size = 2, scene: fn(Team)) {
  with_server(() => {
    stations = List.filled_by(voters.size, at => Listing {
      code: "D{at + 1}",
      registered_voters: voters[at],
    })

    expect post_contest(ballot[..candidate_count], stations).status() == 201
    scene(hire_team())
  })
}

// Like `with_stations`, but D1 has an agreed sheet with these votes and 3 rejected ballots.
pub fn with_d1_agreed(voters: [Int], votes: [Int], scene: fn(Team)) {
  with_stations(voters, votes.size, team => {
    _ = team.agree("D1", votes, rejected: 3)
    scene(team)
  })
}

// Runs a scene in which D1 is verified and puts Ama ahead by 314. D2 has 100 voters, and no sheet.
pub fn with_ama_ahead(scene: fn(Team)) { with_d1_agreed([700, 100], [412, 98, 0], scene) }

// Runs a scene in which D1 to D3 are verified and add up to 867, 449. D4 has no sheet.
pub fn with_four_stations(scene: fn(Team)) {
  with_stations([700; 4], team => {
    _ = team.agree("D1", [412, 98])
    _ = team.agree("D2", [150, 230])
    _ = team.agree("D3", [305, 121])
    scene(team)
  })
}

// Submits a sheet that two clerks then agree on, and returns its id.
pub fn Team.agree(self, station: Str, votes: [Int], contest_id: Int = 1, rejected: Int = 2) -> Int {
  id = submit(@observer, station, "{station} {votes} {rejected}", contest_id).int_at("id")
  for clerk in @clerks[..2] {
    expect enter(clerk, id, votes, rejected, station).status() == 201
  }

  id
}

// Adds an announcement, and returns its id.
pub fn Team.announce(self, stations: [Str], votes: [Int], contest_id: Int = 1) -> Int {
  post_announcement(@analyst, stations, votes, contest_id).int_at("id")
}

pub fn Team.withdraw(self, announcement_id: Int) -> Reply {
  @analyst.post("/announcements/{announcement_id}/withdraw", `{"reason": "I mistyped it."}`)
}

pub fn Team.comparison(self, announcement_id: Int) -> Reply {
  @analyst.get("/announcements/{announcement_id}/comparison")
}

pub fn Team.trace(self, announcement_id: Int) -> Reply {
  @analyst.get("/announcements/{announcement_id}/trace")
}

// Returns each one's id, verdict and votes in question.
pub fn Team.origins(self) -> List<(Int, Text, Int)> {
  reply = @analyst.get("/contests/1/origins")
  List.filled_by(
    reply.int_at("origins.size"),
    at => (
      reply.int_at("origins.{at}.announcement_id"),
      reply.text_at("origins.{at}.verdict"),
      reply.int_at("origins.{at}.votes_in_question"),
    ),
  )
}

// Returns a field of Ama's and Kofi's rows in a comparison or a trace, as in "160/340".
pub fn column(reply: Reply, field: Str) -> Text {
  reply.json_at("rows.0.{field}") + "/" + reply.json_at("rows.1.{field}")
}

// Keeps the locks that these statements take for 2.5 s, and then undoes them.
pub fn hold_locks(statements: [Sql]) {
  with db.Pool = db.new_pool(), db.Db = test_db.of_scene() {
    db.transaction_no_retry(tx => {
      // Postgres's own limit goes by the real clock, which a slow machine could run past.
      _ = tx.execute_and_count(db.unchecked("set local idle_in_transaction_session_timeout = 0"))
      for statement in statements { _ = tx.execute_and_count(db.unchecked(statement)) }
      scenarios.wait(2500ms)
      tx.rollback()
    })
  }
}
