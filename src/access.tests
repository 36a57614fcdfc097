import json
import keys
import tasks
import server/access_test { Customer }
import server/scenarios { anonymous }
import server/test_db
import server/two_worlds
import ./scenes { add_person, admin, test_keys, with_server }

with scenarios
with Keys, keys.KeyChecks = test_keys()

const everyone: List<Role> = [:observer, :clerk, :analyst, :admin]
const analysts: List<Role> = [:analyst, :admin]

const who_may_call: List<(Text, Text, List<Role>)> = [
  ("GET", "/accounts", [:admin]),
  ("POST", "/accounts", [:admin]),
  ("POST", "/accounts/9/token", [:admin]),
  ("DELETE", "/accounts/9/token", [:admin]),
  ("POST", "/contests", [:admin]),
  ("PUT", "/contests/1/stations/A", [:admin]),
  ("GET", "/contests", everyone),
  ("GET", "/contests/1", everyone),
  ("GET", "/contests/1/stations", everyone),
  ("GET", "/contests/1/sheets", everyone),
  ("GET", "/sheets/1/picture", everyone),
  ("POST", "/contests/1/stations/A/sheets", [:observer]),
  ("GET", "/contests/1/queue", [:clerk]),
  ("POST", "/sheets/1/entries", [:clerk]),
  ("GET", "/sheets/1/entries", analysts),
  ("POST", "/sheets/1/set-aside", analysts),
  ("POST", "/sheets/1/move", analysts),
  ("GET", "/contests/1/announcements", analysts),
  ("POST", "/contests/1/announcements", analysts),
  ("GET", "/announcements/1", analysts),
  ("GET", "/announcements/1/comparison", analysts),
  ("GET", "/announcements/1/trace", analysts),
  ("POST", "/announcements/1/withdraw", analysts),
  ("GET", "/contests/1/stations/A", analysts),
  ("GET", "/contests/1/report", analysts),
  ("GET", "/contests/1/unverified", analysts),
  ("GET", "/contests/1/gaps", analysts),
  ("GET", "/contests/1/origins", analysts),
]

test "each route admits just its own roles" {
  with_server(() => {
    people = Role.all.map(role => (role, add_person(role.name, role)))
    for (method, path, allowed) in who_may_call {
      expect anonymous().call(method, path, "").status() == 401
      for (role, person) in people {
        expect (person.call(method, path, "").status() == 403) == not allowed.has(role)
      }
    }
  })
}

test "no write is let in if its token ends while its body is on the way" {
  way_to_end = each("DELETE", "POST")
  with_server(() => {
    var account = 1
    for (method, path, allowed) in who_may_call {
      if method == "GET" { continue }
      for role in allowed {
        person = add_person(role.name, role).with_slow_body(2s)
        account += 1
        statuses = tasks.map_index(2, i => {
          if i == 0 { return person.call(method, path, "\{    }").status() }
          scenarios.wait(1s)
          admin().call(way_to_end, "/accounts/{account}/token", "").status()
        })

        expect statuses == [401, if way_to_end == "DELETE" { 204 } else { 201 }]
      }
    }
  })
}

// Sends a write that would succeed, and differs for each `number`. Sheets 1 and 2 are open, and
// announcements 1 and 2 aren't withdrawn. Accounts 2 and 3 are someone else's.
fn send_write(person: scenarios.TestClient, path: Str, number: Int) -> scenarios.Reply {
  reason = `{"reason": "A mistake"}`
  station = `"name": "Clinic", "registered_voters": 700`
  match path {
    "/accounts" => person.post(path, `{"name": "Yaa", "role": "clerk"}`)
    "/accounts/9/token" => person.post("/accounts/{number + 1}/token", "")
    "/contests" => person.post(
      path,
      "\{\"name\": \"Seat {number}\", \"candidates\": [\"Ama\", \"Kofi\"], "
        + "\"stations\": [\{\"code\": \"A\", {station}}]}",
    )
    "/contests/1/stations/A" => person.put("{path}{number}", "\{{station}}")
    "/contests/1/stations/A/sheets" => scenes.submit(person, ["B", "C"][number - 1], "{number}")
    "/sheets/1/entries" => scenes.enter(person, number, [152, 98, 4])
    "/sheets/1/set-aside" => scenes.set_aside(person, number)
    "/sheets/1/move" => scenes.move(person, number, "B")
    "/contests/1/announcements" => person.post(
      path,
      `{"source": "EC", "stations": ["A"], "votes": {"Ama": 1, "Kofi": 2, "Yaw": 3}}`,
    )
    "/announcements/1/withdraw" => person.post("/announcements/{number}/withdraw", reason)
    else => panic("each write needs a case here")
  }
}

// Holds up every write that `send_write` makes, as a large picture would hold up its own.
fn hold_up_writes() {
  scenes.hold_locks([
    "lock table contest, station, sheet, entry, announcement in share mode",
    "select id from account where id in (2, 3) for no key update",
    "insert into account (id, name, role) values (8, 'Yaa', 'clerk'), (9, 'Yaa', 'clerk')",
  ])
}

test "a token ends ahead of any later write, and one that it had begun isn't saved afterward" {
  set_time_limit(5m)
  (_, path, allowed) = each(who_may_call.filter(((method, _, _)) => method is "POST" | "PUT"))
  (way_to_end, status) = each(("DELETE", 204), ("POST", 201))
  with_server(() => {
    team = scenes.set_up()
    for content in ["chapel", "another photo"] {
      _ = scenes.submit(team.observer, "A", content)
      _ = team.announce(["A"], [152, 98, 4])
    }

    holder = add_person("holder", allowed[0])
    (_, begun, (ended, saved), later) = tasks.all(
      () => hold_up_writes(),
      () => after(400ms, () => send_write(holder, path, 1).status()),
      () => after(
        800ms,
        () => (admin().call(way_to_end, "/accounts/7/token", "").status(), all_saved()),
      ),
      () => after(1200ms, () => send_write(holder, path, 2).status()),
    )

    expect ended == status and later == 401 and all_saved() == saved

    // If the first write conflicts with the admin's, it's run again, and so comes after it.
    expect begun is 201 | 204 | 401
    expect send_write(add_person("successor", allowed[0]), path, 2).status() is 201 | 204
  })
}

fn after<R>(delay: Duration, step: fn() -> R) -> R {
  scenarios.wait(delay)
  step()
}

fn all_saved() -> List<List<Text?>> {
  others_work()
    + test_db.rows("select * from entry")
    + test_db.rows("select * from sheet order by id")
}

// A route that's added later has to refuse these roles, until it's listed here.
const closed_to_field_staff: Text = "/* except /healthz /contests /contests/:contest_id"
  + " /contests/:contest_id/stations /contests/:contest_id/sheets /sheets/:id/picture"

const closed_to_clerks: Text =
  closed_to_field_staff + " /contests/:contest_id/queue /sheets/:id/entries"

const closed_to_observers: Text =
  closed_to_field_staff + " /contests/:contest_id/stations/:code/sheets"

// Each team has a contest of its own, with an announcement, and a sheet that one clerk has entered.
fn set_up_team(name: Str) -> Customer {
  contest_id = scenes.add_contest(name)
  team = scenes.Team {
    observer: add_person("{name} observer", :observer),
    clerks: [add_person("{name} first clerk", :clerk), add_person("{name} second clerk", :clerk)],
    analyst: add_person("{name} analyst", :analyst),
  }

  _ = team.agree("A", [152, 98, 4], contest_id)
  sheet_id = scenes.submit(team.observer, "C", name, contest_id).int_at("id")
  expect scenes.move(team.analyst, sheet_id, "B").status() == 204
  expect scenes.enter(team.clerks[0], sheet_id, [411, 300, 13], station: "B").status() == 201
  _ = team.announce(["A", "B"], [125, 98, 4], contest_id)

  field_staff = team.clerks + [team.observer]
  people = [team.analyst] + field_staff
  Customer {
    people: [admin()] + people,
    never_changes: [
      ([team.analyst, team.observer], "select * from entry"),
      (field_staff, "select * from announcement"),
      (field_staff, "select id from sheet where status = 'set_aside'"),
      (field_staff, "select * from sheet_move"),
      (people, "select * from station"),
      (people, "select id, role, token_hash::text from account"),
    ],
    refused: team.clerks.map(clerk => (clerk, closed_to_clerks))
      + [(team.observer, closed_to_observers)],
  }
}

// This finds each route by itself, including any that's added later.
test "no route lets one role do another's work" {
  set_time_limit(5m)
  access_test.run(with_server, set_up_team, [:shared("/*")], read_rows: test_db.rows)
}

// The test above can't try this, since a clerk enters a sheet only once.
test "entering a sheet does no other role's work" {
  with_server(() => {
    team = scenes.set_up()
    _ = scenes.set_aside(team.analyst, team.agree("A", [1, 2, 3]))
    _ = team.announce(["A"], [125, 98, 4])
    sheet_id = scenes.submit(team.observer, "A", "chapel").int_at("id")
    before = others_work()
    for clerk in team.clerks[..2] {
      expect scenes.enter(clerk, sheet_id, [152, 98, 4]).status() == 201
      expect others_work() == before
    }
  })
}

fn others_work() -> List<List<Text?>> {
  test_db.rows("select * from announcement")
    + test_db.rows("select id from sheet where status = 'set_aside'")
    + test_db.rows("select * from sheet_move")
    + test_db.rows("select * from station order by code")
    + test_db.rows("select id, role, token_hash::text from account order by id")
}

test "nothing that a clerk or an observer is sent depends on the figures on an open sheet" {
  set_time_limit(10m)
  compare_two_worlds(is_agreed: false)
}

test "nothing that a clerk or an observer is sent depends on the figures on an agreed sheet" {
  set_time_limit(10m)
  compare_two_worlds(is_agreed: true)
}

// This finds each route by itself too, and compares the replies byte for byte.
fn compare_two_worlds(is_agreed: Bool) {
  two_worlds.run(with_server, worlds => {
    team = scenes.set_up()
    [efua, kwame, adjoa] = team.clerks else panic("there are three clerks")
    yaa = add_person("yaa", :clerk)
    _ = scenes.submit(team.observer, "A", "chapel")
    _ = team.announce(["A"], [152, 98, 4])

    // The first figures match the announcement, and the others are more than A's voters.
    typists = if is_agreed { [efua, yaa][..] } else { [efua][..] }
    _ = worlds.secretly_either(
      owner: team.analyst,
      outsiders: [kwame, adjoa, team.observer],
      () => enter_all(typists, [152, 98, 4], 2),
      () => enter_all(typists, [7, 6_000, 31], 55),
    )

    // Adjoa's figures would close the sheet in one world, but she reads another station's code.
    for station in ["B", "D9"] {
      refused = scenes.enter(adjoa, 1, [152, 98, 4], station: station)
      expect refused.text_at("code") == if is_agreed { "sheet_closed" } else { "wrong_station" }
    }

    // Kwame is one figure away in one world and far off in the other, and reuses Efua's key.
    _ = scenes.enter(kwame.with_header("idempotency-key", "k"), 1, [152, 98, 5])
    _ = scenes.enter(kwame, 1, [152, 98, 4])
    for outsider in [kwame, adjoa, team.observer] { _ = scenes.move(outsider, 1, "B") }
    worlds.also_get(["/contests/1/sheets?status=open", "/contests/1/sheets?status=agreed"])
  })
}

fn enter_all(clerks: [scenarios.TestClient], votes: [Int; 3], rejected: Int) -> scenarios.Reply {
  replies =
    clerks.map(clerk => scenes.enter(clerk.with_header("idempotency-key", "k"), 1, votes, rejected))
  expect replies.all(reply => reply.status() == 201)
  replies[0]
}

// An analyst has seen every clerk's figures, and may repeat them in anything that they write.
test "nothing that a clerk is sent depends on an analyst's words or figures" {
  set_time_limit(10m)
  two_worlds.run(with_server, worlds => {
    team = scenes.set_up()
    for content in ["chapel", "school"] {
      id = scenes.submit(team.observer, "A", content).int_at("id")
      _ = scenes.enter(team.clerks[0], id, [152, 98, 4])
    }

    _ = worlds.secretly_either(
      owner: team.analyst,
      outsiders: team.clerks[..2],
      () => write_everywhere(team.analyst, [152, 98, 4]),
      () => write_everywhere(team.analyst, [7, 6_000, 31]),
    )

    _ = scenes.submit(team.observer, "A", "chapel")
    for clerk in team.clerks[..2] { _ = scenes.move(clerk, 2, "C") }
    worlds.also_get(["/contests/1/sheets?status=set_aside"])
  })
}

// Puts these votes in each field of each route by which an analyst writes.
fn write_everywhere(analyst: scenarios.TestClient, votes: [Int; 3]) -> scenarios.Reply {
  words = "Efua typed {votes}"
  reason = json.object().text("reason", words).finish()
  announced = analyst.post(
    "/contests/1/announcements",
    "\{\"source\": \"{words}\", \"stations\": [\"A\"], \"votes\": {scenes.named(votes)}}",
  )
  expect announced.status() == 201
  expect analyst.post("/announcements/1/withdraw", reason).status() == 204
  expect analyst.post("/sheets/1/set-aside", reason).status() == 204
  expect scenes.move(analyst, 2, "B", words).status() == 204
  announced
}
