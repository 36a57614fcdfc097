import keys
import tasks
import server/scenarios { Reply }
import server/test_db
import ./scenes { Team, admin, reason_at, test_keys }

with scenarios
with Keys, keys.KeyChecks = test_keys()

// Runs a scene with stations D1 to D3, in which sheet 1 is filed under D1.
fn with_sheet_at_d1(scene: fn(Team)) {
  scenes.with_stations([700; 3], team => {
    expect scenes.submit(team.observer, "D1", "market").int_at("id") == 1
    scene(team)
  })
}

fn submit_copies(team: Team, station: Str, count: Int) {
  for number in 0..count {
    expect scenes.submit(team.observer, station, "{station} {number}").status() == 201
  }
}

fn is_conflict(reply: Reply, code: Str) -> Bool {
  reply.status() == 409 and reply.text_at("code") == code
}

fn is_invalid(reply: Reply, field: Str) -> Bool {
  reply.status() == 400 and reply.text_at("field") == field
}

// All that a move writes.
fn filing() -> List<List<Text?>> {
  test_db.rows("select id, contest_id, station, status from sheet order by id")
    + test_db.rows("select * from quota order by contest_id, station, observer_id")
    + test_db.rows("select * from sheet_move order by id")
}

test "a sheet that's moved to its right station can be entered, and counts there" {
  with_sheet_at_d1(team => {
    refused = scenes.enter(team.clerks[0], 1, [150, 230], station: "D2")
    expect is_conflict(refused, "wrong_station")
    expect scenes.move(team.analyst, 1, "D2").status() == 204
    expect team.analyst.get("/contests/1/stations/D1").text_at("reason") == "no_sheet"
    expect team.analyst.get("/contests/1/stations/D2").text_at("reason") == "awaiting_entries"

    for clerk in team.clerks[..2] {
      expect scenes.enter(clerk, 1, [150, 230], station: "D2").status() == 201
    }

    report = team.analyst.get("/contests/1/report")
    expect report.json_at("verified_votes") == scenes.named([150, 230])
    expect report.int_at("verified_stations") == 1 and report.int_at("unverified_voters") == 1_400
  })
}

test "a moved sheet keeps its id, picture, observer, time and place in the queue" {
  with_sheet_at_d1(team => {
    before = team.analyst.get("/contests/1/sheets")
    _ = scenes.submit(team.observer, "D3", "school")
    scenarios.wait(5s)
    expect scenes.move(team.analyst, 1, "D2").status() == 204

    queue = team.clerks[0].get("/contests/1/queue")
    expect queue.int_at("items.0.id") == 1 and queue.text_at("items.0.station") == "D2"
    expect queue.int_at("items.1.id") == 2 and queue.text_at("items.1.station") == "D3"

    expect team.analyst.get("/contests/1/sheets?station=D1").int_at("items.size") == 0
    after = team.analyst.get("/contests/1/sheets?station=D2")
    for field in ["id", "observer_id", "submitted_at"] {
      expect after.json_at("items.0.{field}") == before.json_at("items.0.{field}")
    }

    expect team.observer.get("/sheets/1/picture").body == "%PDF-market"
    refused = scenes.enter(team.clerks[0], 1, [150, 230], station: "D1")
    expect is_conflict(refused, "wrong_station")
  })
}

fn status_after(clerk: scenarios.TestClient, votes: [Int], station: Str) -> Text {
  scenes.enter(clerk, 1, votes, rejected: 3, station: station).text_at("sheet_status")
}

test "a second photo of D1's paper doesn't verify D2 by a wrong move and one clerk" {
  with_sheet_at_d1(team => {
    _ = team.agree("D1", [412, 98], rejected: 3)
    _ = status_after(team.clerks[0], [412, 98], "D1")
    expect scenes.move(team.analyst, 1, "D2").status() == 204
    _ = status_after(team.clerks[1], [412, 98], "D2")

    report = team.analyst.get("/contests/1/report")
    expect report.json_at("verified_votes") == scenes.named([412, 98])
    expect report.json_at("lead.is_safe") == "false"
  })
}

test "an entry from before a move is kept but doesn't count, and its clerk gets no second try" {
  with_sheet_at_d1(team => {
    [efua, kwame, adjoa] = team.clerks else panic("there are three clerks")
    expect status_after(efua, [150, 230], "D1") == "open"
    expect scenes.move(team.analyst, 1, "D2").status() == 204
    expect is_conflict(scenes.enter(kwame, 1, [150, 230], station: "D1"), "wrong_station")
    expect status_after(kwame, [150, 230], "D2") == "open"
    expect reason_at("D1") == "no_sheet" and reason_at("D2") == "awaiting_entries"
    expect team.analyst.get("/contests/1/report").int_at("verified_stations") == 0
    expect is_conflict(scenes.enter(efua, 1, [150, 230], station: "D2"), "already_entered")

    kept = team.analyst.get("/sheets/1/entries")
    expect kept.text_at("entries.0.station") == "D1" and kept.text_at("entries.1.station") == "D2"

    expect status_after(adjoa, [150, 230], "D2") == "agreed"
    report = team.analyst.get("/contests/1/report")
    expect report.json_at("verified_votes") == scenes.named([150, 230])
    expect report.int_at("verified_stations") == 1
  })
}

test "an entry counts again when its sheet is moved back to the station that it named" {
  with_sheet_at_d1(team => {
    expect status_after(team.clerks[0], [150, 230], "D1") == "open"
    expect scenes.move(team.analyst, 1, "D2").status() == 204
    expect status_after(team.clerks[1], [151, 230], "D2") == "open"
    expect reason_at("D2") == "awaiting_entries"

    expect scenes.move(team.analyst, 1, "D1").status() == 204
    expect status_after(team.clerks[2], [151, 230], "D1") == "open"
    expect reason_at("D1") == "clerks_disagree"

    expect status_after(scenes.add_person("yaa", :clerk), [150, 230], "D1") == "agreed"
    expect admin().get("/contests/1/stations/D1").json_at("votes") == scenes.named([150, 230])
  })
}

test "a moved sheet counts toward its observer's copies at the new station, and not the old" {
  with_sheet_at_d1(team => {
    for station in ["D1", "D2"] { submit_copies(team, station, 19) }
    expect scenes.move(team.analyst, 1, "D2").status() == 204

    before = filing()
    expect is_conflict(scenes.move(team.analyst, 2, "D2"), "too_many_copies")
    expect is_conflict(scenes.move(team.analyst, 1, "D2"), "same_station")
    expect filing() == before

    expect is_conflict(scenes.submit(team.observer, "D2", "one more"), "too_many_copies")
    expect scenes.submit(team.observer, "D1", "one more").status() == 201
    expect is_conflict(scenes.submit(team.observer, "D1", "two more"), "too_many_copies")

    // Another observer has their own quota there.
    kojos = scenes.submit(scenes.add_person("kojo", :observer), "D1", "kojo's").int_at("id")
    expect scenes.move(team.analyst, kojos, "D2").status() == 204

    expect scenes.set_aside(team.analyst, 1).status() == 204
    expect scenes.submit(team.observer, "D2", "two more").status() == 201
  })
}

test "a full quota is refused after a bad file and before a duplicate, in words for its caller" {
  with_sheet_at_d1(team => {
    submit_copies(team, "D1", 19)
    for (station, status) in [("D1", 415), ("D9", 404)] {
      path = "/contests/1/stations/{station}/sheets"
      expect team.observer.post(path, "plain text", :text).status() == status
    }

    again = scenes.submit(team.observer, "D1", "market")
    expect is_conflict(again, "too_many_copies")
    expect again.text_at("error") == "you've already sent 20 copies for this station"
    expect is_conflict(scenes.submit(team.observer, "D2", "market"), "duplicate_picture")

    added = scenes.submit(team.observer, "D2", "school")
    expect added.status() == 201
    moved = scenes.move(team.analyst, added.int_at("id"), "D1")
    expect is_conflict(moved, "too_many_copies")
    expect moved.text_at("error") == "its observer already has 20 copies at that station"
  })
}

test "a refused move changes nothing" {
  with_sheet_at_d1(team => {
    other_contest = scenes.add_contest("President")
    z9 = `{"name": "Clinic", "registered_voters": 700}`
    expect admin().put("/contests/{other_contest}/stations/Z9", z9).status() == 204
    before = filing()

    expect is_conflict(scenes.move(team.analyst, 1, "D1"), "same_station")
    for station in ["Z9", "d2", "", "D2\0"] {
      expect is_invalid(scenes.move(team.analyst, 1, station), "station")
    }

    for reason in ["", " ", "x".repeat(201)] {
      expect is_invalid(scenes.move(team.analyst, 1, "D2", reason), "reason")
    }

    for person in [team.clerks[0], team.observer] {
      expect scenes.move(person, 1, "D2").status() == 403
    }

    for station in ["D2", "Z9", "d2"] {
      expect scenes.move(team.analyst, 2, station).status() == 404
    }

    expect filing() == before
    listed = team.analyst.get("/contests/1/sheets")
    expect listed.text_at("items.0.station") == "D1" and not listed.contains("moves")
  })
}

test "a closed sheet is refused as such, whichever station is asked for" {
  status = each("set_aside", "agreed")
  with_sheet_at_d1(team => {
    if status == "set_aside" {
      _ = scenes.set_aside(team.analyst, 1)
    } else {
      for clerk in team.clerks[..2] { _ = scenes.enter(clerk, 1, [150, 230], station: "D1") }
    }

    before = filing()
    for station in ["D2", "D1", "Z9", "d2"] {
      expect is_conflict(scenes.move(team.analyst, 1, station), "sheet_closed")
    }

    expect filing() == before
    expect team.analyst.get("/contests/1/sheets?station=D1").text_at("items.0.status") == status
  })
}

// Esi is account 6, and the admin is account 1.
test "a moved sheet is shown with its moves, oldest first, and others are shown as before" {
  with_sheet_at_d1(team => {
    _ = scenes.submit(team.observer, "D3", "school")
    never_moved = team.analyst.get("/contests/1/sheets").json_at("items.1")
    expect not never_moved.contains("moves")
    expect scenes.move(team.analyst, 1, "D2", "Picked from the wrong line").status() == 204
    expect scenes.move(admin(), 1, "D3", "The code ends in 3").status() == 204

    expected = `[{"from":"D1","to":"D2","analyst_id":6,"reason":"Picked from the wrong line"},`
      + `{"from":"D2","to":"D3","analyst_id":1,"reason":"The code ends in 3"}]`
    for person in [team.analyst, admin(), team.observer] {
      first = person.get("/contests/1/sheets?limit=1")
      expect first.text_at("items.0.station") == "D3" and first.json_at("items.0.moves") == expected
      second = person.get("/contests/1/sheets?after={first.text_at("next")}")
      expect second.json_at("items.0") == never_moved
    }

    // The record outlasts the sheet's part in the count.
    _ = scenes.set_aside(team.analyst, 1)
    expect team.analyst.get("/sheets/1/entries").json_at("sheet.moves") == expected
    expect team.analyst.get("/sheets/2/entries").json_at("sheet") == never_moved
  })
}

test "a clerk sees that a sheet was moved, but can't read a colleague's figures in the reason" {
  with_sheet_at_d1(team => {
    _ = scenes.enter(team.clerks[0], 1, [150, 230], station: "D1")
    reason = "Efua typed 150 and 230, which are D2's."
    expect scenes.move(team.analyst, 1, "D2", reason).status() == 204
    for path in ["/contests/1/queue", "/contests/1/sheets"] {
      expect team.clerks[1].get(path).json_at("items.0.moves")
        == `[{"from":"D1","to":"D2","analyst_id":6}]`
    }
  })
}

fn quotas_match_sheets() -> Bool {
  test_db.rows("select station, copies from quota where copies <> 0 order by station")
    == test_db.rows("""
      select station, count(*) from sheet where status <> 'set_aside'
      group by station order by station
      """)
}

test "moves of one sheet that are sent at once leave an unbroken record" {
  with_sheet_at_d1(team => {
    statuses = simulate(only: [], () => tasks.map(["D2", "D3", "D2"], station => {
      scenes.move(team.analyst, 1, station).status()
    }))

    shown = team.analyst.get("/sheets/1/entries")
    count = shown.int_at("sheet.moves.size")
    expect statuses.sorted() == [204, 204, if count == 3 { 204 } else { 409 }]
    var station: Text = "D1"
    for at in 0..count {
      expect shown.text_at("sheet.moves.{at}.from") == station
      station = shown.text_at("sheet.moves.{at}.to")
    }

    expect shown.text_at("sheet.station") == station and quotas_match_sheets()
  })
}

test "when two moves and an upload race for an observer's last copy, one gets it" {
  set_time_limit(5m)
  with_sheet_at_d1(team => {
    _ = scenes.submit(team.observer, "D3", "school")
    submit_copies(team, "D2", 19)
    replies = simulate(only: [], () => tasks.map_index(3, i => {
      if i == 0 { return scenes.submit(team.observer, "D2", "one more") }
      scenes.move(team.analyst, i, "D2")
    }))

    expect replies.count(reply => reply.status() < 300) == 1
    expect replies.count(reply => is_conflict(reply, "too_many_copies")) == 2
    expect quotas_match_sheets()
  })
}

test "a sheet that's moved as a clerk is closing it is either moved or agreed, and not both" {
  with_sheet_at_d1(team => {
    _ = scenes.enter(team.clerks[0], 1, [150, 230], station: "D1")
    replies = simulate(only: [], () => tasks.map_index(2, i => {
      if i == 0 { return scenes.move(team.analyst, 1, "D2") }
      scenes.enter(team.clerks[1], 1, [150, 230], station: "D1")
    }))

    shown = team.analyst.get("/sheets/1/entries")
    if shown.text_at("sheet.station") == "D2" {
      expect replies[0].status() == 204 and is_conflict(replies[1], "wrong_station")
      expect shown.text_at("sheet.status") == "open"
    } else {
      expect is_conflict(replies[0], "sheet_closed") and replies[1].status() == 201
    }
  })
}

test "a sheet that's set aside as it's being moved gives back its copy once" {
  with_sheet_at_d1(team => {
    replies = simulate(only: [], () => tasks.map_index(2, i => {
      if i == 0 { scenes.move(team.analyst, 1, "D2") } else { scenes.set_aside(admin(), 1) }
    }))

    was_moved = team.analyst.get("/sheets/1/entries").text_at("sheet.station") == "D2"
    expect replies.map(reply => reply.status()) == [if was_moved { 204 } else { 409 }, 204]
    expect quotas_match_sheets()
  })
}

test "an analyst's retry is one move, even if a reply is lost" {
  with_sheet_at_d1(team => {
    esi = team.analyst.with_header("idempotency-key", "k")
    _ = simulate(only: [:lost_reply], () => scenes.move(esi, 1, "D2"))
    expect scenes.move(esi, 1, "D2").status() == 204
    expect team.analyst.get("/sheets/1/entries").int_at("sheet.moves.size") == 1
  })
}
