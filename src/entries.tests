import keys
import tasks
import server/scenarios
import ./scenes { set_up, test_keys, with_server }

with scenarios
with Keys, keys.KeyChecks = test_keys()

// Runs a scene in which sheet 1 is filed under A, and waiting to be entered.
fn with_sheet_at_a(scene: fn(scenes.Team)) {
  with_server(() => {
    team = set_up()
    expect scenes.submit(team.observer, "A", "chapel").int_at("id") == 1
    scene(team)
  })
}

fn queue_size(clerk: scenarios.TestClient) -> Int {
  clerk.get("/contests/1/queue").int_at("items.size")
}

test "a sheet stays open until two different clerks agree on every figure" {
  with_sheet_at_a(team => {
    [efua, kwame, adjoa] = team.clerks else panic("there are three clerks")
    expect scenes.enter(efua, 1, [152, 98, 4]).text_at("sheet_status") == "open"
    expect scenes.enter(efua, 1, [152, 98, 4]).text_at("code") == "already_entered"
    expect queue_size(efua) == 0 and queue_size(kwame) == 1

    expect scenes.enter(kwame, 1, [152, 98, 4], rejected: 3).text_at("sheet_status") == "open"
    expect scenes.enter(adjoa, 1, [152, 98, 4]).text_at("sheet_status") == "agreed"

    late = scenes.add_person("yaa", :clerk)
    expect queue_size(late) == 0
    expect scenes.enter(late, 1, [152, 98, 4], rejected: 3).text_at("code") == "sheet_closed"

    kept = team.analyst.get("/sheets/1/entries")
    expect kept.int_at("entries.size") == 3 and kept.int_at("entries.1.rejected") == 3
    expect efua.get("/sheets/1/entries").status() == 403
  })
}

test "a sheet closes just when its station comes to count" {
  with_sheet_at_a(team => {
    // The same figures on another copy confirm nothing.
    other_copy = scenes.submit(team.observer, "A", "another photo").int_at("id")
    _ = scenes.enter(team.clerks[2], other_copy, [152, 98, 4])
    expect scenes.enter(team.clerks[0], 1, [152, 98, 4]).text_at("sheet_status") == "open"

    (votes, rejected, agrees) = each(
      ([152, 98, 4], 2, true),
      ([152, 98, 4], 3, false),
      ([152, 98, 5], 2, false),
      ([98, 152, 4], 2, false),
    )
    status = scenes.enter(team.clerks[1], 1, votes, rejected).text_at("sheet_status")
    expect status == if agrees { "agreed" } else { "open" }
    expect team.analyst.get("/contests/1/stations/A").json_at("is_verified") == "{agrees}"
  })
}

test "an entry gives each candidate one figure, in any order" {
  with_sheet_at_a(team => {
    for body in [
      `{"station": "A", "votes": {"Ama": 1, "Kofi": 2}, "rejected": 0}`,
      `{"station": "A", "votes": {"Ama": 1, "Kofi": 2, "Yao": 3}, "rejected": 0}`,
      `{"station": "A", "votes": {"Ama": 1, "Kofi": 2, "Yaw": 3, "Yao": 4}, "rejected": 0}`,
      `{"station": "A", "votes": {"Ama": 1, "Kofi": 2, "Yaw": 3, "Yaw": 4}, "rejected": 0}`,
      `{"station": "A", "votes": {"Ama": 1, "Kofi": 2, "Yaw": -3}, "rejected": 0}`,
      `{"station": "A", "votes": {"Ama": 1, "Kofi": 2, "Yaw": 1000001}, "rejected": 0}`,
      `{"station": "A", "votes": {"Ama": 1, "Kofi": 2, "Yaw": 3}}`,
    ] {
      expect team.clerks[0].post("/sheets/1/entries", body).status() == 400
    }

    reordered = `{"station": "A", "votes": {"Yaw": 3, "Ama": 1, "Kofi": 2}, "rejected": 0}`
    expect team.clerks[0].post("/sheets/1/entries", reordered).status() == 201
    expect team.analyst.get("/sheets/1/entries").json_at("entries.0.votes")
      == scenes.named([1, 2, 3])
  })
}

test "a second photo of D1's paper, filed under D2, doesn't verify D2" {
  (code_on_paper, status) = each(("", 400), (`"station": "D1", `, 409))
  scenes.with_ama_ahead(team => {
    _ = scenes.admin()
      .put("/contests/1/stations/D2", `{"name": "Market", "registered_voters": 700}`)
    id = scenes.submit(team.observer, "D2", "another photo of D1").int_at("id")
    body = "\{{code_on_paper}\"votes\": {scenes.named([412, 98, 0])}, \"rejected\": 3}"
    statuses = team.clerks[..2].map(clerk => clerk.post("/sheets/{id}/entries", body).status())
    expect team.analyst.get("/contests/1/report").json_at("verified_votes")
      == scenes.named([412, 98, 0])
    expect statuses == [status, status]
  })
}

test "an entry needs a station, in the form of a code" {
  with_sheet_at_a(team => {
    figures = `"votes": {"Ama": 1, "Kofi": 2, "Yaw": 3}, "rejected": 0`
    malformed = ["null", "1", `""`, `"a"`, `"A "`, `["A"]`, "\"{"A".repeat(33)}\""]
    for body in malformed.map(code => "\{\"station\": {code}, {figures}}") + ["\{{figures}}"] {
      refused = team.clerks[0].post("/sheets/1/entries", body)
      expect refused.status() == 400 and refused.text_at("field") == "station"
    }
  })
}

test "an entry for another station saves nothing, and the clerk keeps their try" {
  scenes.with_ama_ahead(team => {
    id = scenes.submit(team.observer, "D2", "market").int_at("id")
    efua = team.clerks[0].with_header("idempotency-key", "k")
    refused = scenes.enter(efua, id, [20, 70, 0], rejected: 0, station: "D1")
    expect refused.status() == 409 and refused.text_at("code") == "wrong_station"
    expect team.analyst.get("/sheets/{id}/entries").int_at("entries.size") == 0
    expect efua.get("/contests/1/queue").int_at("items.0.id") == id
    expect team.analyst.get("/contests/1/stations/D2").text_at("reason") == "awaiting_entries"
    expect scenes.enter(efua, id, [20, 70, 0], rejected: 0, station: "D2").status() == 201
  })
}

test "an entry for another station gets the same reply, whether or not its figures would match" {
  scenes.with_ama_ahead(team => {
    id = scenes.submit(team.observer, "D2", "market").int_at("id")
    _ = scenes.enter(team.clerks[0], id, [20, 70, 0], rejected: 0, station: "D2")
    matching = scenes.enter(team.clerks[1], id, [20, 70, 0], rejected: 0, station: "D9")
    differing = scenes.enter(team.clerks[1], id, [21, 70, 0], rejected: 0, station: "D9")
    expect matching.status() == 409 and matching.text_at("code") == "wrong_station"
    expect differing.status() == 409 and differing.body == matching.body

    kept = team.analyst.get("/sheets/{id}/entries")
    expect kept.text_at("sheet.status") == "open" and kept.int_at("entries.size") == 1
  })
}

test "a clerk who sends a wrong code and the right one twice, all at once, has one entry" {
  with_sheet_at_a(team => {
    codes = simulate(only: [], () => tasks.map(["B", "A", "A"], station => {
      reply = scenes.enter(team.clerks[0], 1, [152, 98, 4], station: station)
      if reply.status() == 201 { "taken" } else { reply.text_at("code") }
    }))

    expect codes[0] == "wrong_station" or codes[0] == "already_entered"
    expect codes[1..].sorted() == ["already_entered", "taken"]
    expect team.analyst.get("/sheets/1/entries").int_at("entries.size") == 1
  })
}

test "a sheet that's set aside takes no entries" {
  with_sheet_at_a(team => {
    expect scenes.set_aside(team.analyst, 1).status() == 204
    expect queue_size(team.clerks[0]) == 0
    expect scenes.enter(team.clerks[0], 1, [1, 2, 3]).text_at("code") == "sheet_closed"
  })
}

test "two clerks who disagree start afresh once the sheet is set aside and sent again" {
  scenes.with_stations([700; 3], team => {
    first = scenes.submit(team.observer, "D1", "chapel").int_at("id")
    _ = scenes.enter(team.clerks[0], first, [412, 98], rejected: 3, station: "D1")
    _ = scenes.enter(team.clerks[1], first, [421, 98], rejected: 3, station: "D1")
    expect scenes.reason_at("D1") == "clerks_disagree"
    _ = scenes.set_aside(team.analyst, first)
    expect scenes.reason_at("D1") == "no_sheet"

    second = scenes.submit(team.observer, "D1", "chapel").int_at("id")
    statuses = team.clerks[..2].map(clerk => {
      scenes.enter(clerk, second, [412, 98], rejected: 3, station: "D1").text_at("sheet_status")
    })

    expect statuses == ["open", "agreed"]
    expect team.analyst.get("/contests/1/stations/D1").json_at("is_verified") == "true"
  })
}

test "when three clerks each send an entry twice at once, two entries close the sheet" {
  with_sheet_at_a(team => {
    statuses = tasks.map_index(6, i => scenes.enter(team.clerks[i / 2], 1, [152, 98, 4]).status())
    expect statuses.sorted() == [201, 201, 409, 409, 409, 409]

    kept = team.analyst.get("/sheets/1/entries")
    expect kept.text_at("sheet.status") == "agreed" and kept.int_at("entries.size") == 2
    expect kept.int_at("entries.0.clerk_id") != kept.int_at("entries.1.clerk_id")
  })
}

test "a sheet that's set aside while clerks are closing it stays set aside" {
  with_sheet_at_a(team => {
    _ = scenes.enter(team.clerks[0], 1, [152, 98, 4])
    statuses = simulate(only: [], () => tasks.map_index(3, i => {
      reply = if i == 0 {
        scenes.set_aside(team.analyst, 1)
      } else {
        scenes.enter(team.clerks[i], 1, [152, 98, 4])
      }

      reply.status()
    }))

    kept = team.analyst.get("/sheets/1/entries")
    expect statuses[0] == 204 and kept.text_at("sheet.status") == "set_aside"
    expect statuses[1..].sorted()
      == if kept.int_at("entries.size") == 2 { [201, 409] } else { [409, 409] }
    expect team.analyst.get("/contests/1/report").int_at("verified_stations") == 0
  })
}

test "a clerk's retry is one entry, even if a reply is lost" {
  with_sheet_at_a(team => {
    efua = team.clerks[0].with_header("idempotency-key", "k")
    _ = simulate(only: [:lost_reply], () => scenes.enter(efua, 1, [152, 98, 4]))
    expect scenes.enter(efua, 1, [152, 98, 4]).text_at("sheet_status") == "open"
    expect team.analyst.get("/sheets/1/entries").int_at("entries.size") == 1
  })
}
