import keys
import server/scenarios { Reply }
import ./scenes { admin, named, reason_at, set_up, test_keys, with_ama_ahead, with_server }

with scenarios
with Keys, keys.KeyChecks = test_keys()

fn get_report() -> Reply { admin().get("/contests/1/report") }

fn at_stake_at(code: Str) -> Int {
  admin().get("/contests/1/stations/{code}").int_at("ballots_at_stake")
}

test "a station adds nothing until two clerks agree, and the report says what it's waiting for" {
  with_server(() => {
    team = set_up()
    expect reason_at("A") == "no_sheet"
    id = scenes.submit(team.observer, "A", "chapel").int_at("id")
    expect reason_at("A") == "awaiting_entries"
    _ = scenes.enter(team.clerks[0], id, [152, 98, 4])
    _ = scenes.enter(team.clerks[1], id, [125, 98, 4])
    expect reason_at("A") == "clerks_disagree"
    expect get_report().json_at("verified_votes") == named([0, 0, 0])
    expect get_report().json_at("lead") == `{"leader":null,"margin":0,"is_safe":false}`

    _ = scenes.enter(team.clerks[2], id, [125, 98, 4])
    expect get_report().json_at("verified_votes") == named([125, 98, 4])
    expect get_report().int_at("unverified_voters") == 900
    expect team.analyst.get("/contests/1/stations/A").json_at("votes") == named([125, 98, 4])
    expect team.analyst.get("/contests/1/stations/D").status() == 404

    remaining = team.analyst.get("/contests/1/unverified")
    expect remaining.int_at("stations.size") == 2 and remaining.text_at("stations.0.code") == "B"
  })
}

test "a station counts once, and not at all while its sheets conflict" {
  with_server(() => {
    team = set_up()
    _ = team.agree("A", [152, 98, 4])
    second_copy = scenes.submit(team.observer, "A", "another photo").int_at("id")
    for clerk in team.clerks[1..] { _ = scenes.enter(clerk, second_copy, [152, 98, 4]) }
    expect get_report().json_at("verified_votes") == named([152, 98, 4])
    expect get_report().int_at("verified_stations") == 1

    misfiled = team.agree("A", [411, 300, 13])
    expect reason_at("A") == "sheets_conflict" and get_report().int_at("unverified_voters") == 1900
    _ = scenes.set_aside(team.analyst, misfiled)
    expect get_report().json_at("verified_votes") == named([152, 98, 4])
  })
}

test "a lead is safe only while it exceeds the voters at all unverified stations" {
  with_server(() => {
    team = set_up()
    _ = team.agree("A", [100, 400, 0])
    expect get_report().json_at("lead") == `{"leader":"Kofi","margin":300,"is_safe":false}`
    school = team.agree("B", [300, 100, 0])
    expect get_report().json_at("lead") == `{"leader":"Kofi","margin":100,"is_safe":false}`

    _ = admin().put("/contests/1/stations/C", `{"name": "Market", "registered_voters": 99}`)
    expect get_report().json_at("lead") == `{"leader":"Kofi","margin":100,"is_safe":true}`
    _ = scenes.set_aside(team.analyst, school)
    expect get_report().json_at("lead.is_safe") == "false" and reason_at("B") == "no_sheet"
  })
}

test "a sheet with more ballots than voters can't make a lead safe" {
  with_server(() => {
    _ = set_up().agree("C", [5_000, 0, 0])
    expect reason_at("C") == "more_ballots_than_voters"
    expect get_report().json_at("lead.is_safe") == "false"
  })
}

test "a lead isn't safe while an agreed sheet would overturn it" {
  has_second_sheet = each(false, true)
  with_ama_ahead(team => {
    _ = team.agree("D2", [20, 900, 0], rejected: 0)
    if has_second_sheet { _ = team.agree("D2", [20, 70, 0], rejected: 0) }
    expect reason_at("D2")
      == if has_second_sheet { "sheets_conflict" } else { "more_ballots_than_voters" }
    expect get_report().json_at("lead") == `{"leader":"Ama","margin":314,"is_safe":false}`
  })
}

test "an overfull sheet's ballots are at stake until the register is corrected" {
  with_ama_ahead(team => {
    _ = team.agree("D2", [20, 900, 0], rejected: 0)
    expect at_stake_at("D2") == 920
    before = get_report()
    expect before.json_at("verified_votes") == named([412, 98, 0])
    expect before.int_at("unverified_voters") == 100 and before.int_at("ballots_at_stake") == 920

    _ = admin().put("/contests/1/stations/D2", `{"name": "Market", "registered_voters": 1000}`)
    after = get_report()
    expect after.json_at("verified_votes") == named([432, 998, 0])
    expect after.int_at("ballots_at_stake") == 0
    expect after.json_at("lead") == `{"leader":"Kofi","margin":566,"is_safe":true}`
    expect not admin().get("/contests/1/stations/D2").contains("ballots_at_stake")
  })
}

test "an overfull sheet leaves a lead safe if its votes and rejected ballots couldn't tie it" {
  (rejected, at_stake, is_safe) = each((1, 313, true), (2, 314, false))
  with_ama_ahead(team => {
    _ = team.agree("D2", [13, 299, 0], rejected: rejected)
    expect get_report().int_at("ballots_at_stake") == at_stake
    expect get_report().json_at("lead.is_safe") == "{is_safe}"
  })
}

test "the larger of two agreed sheets is at stake until it's set aside" {
  with_ama_ahead(team => {
    larger = team.agree("D2", [20, 900, 0], rejected: 0)
    _ = team.agree("D2", [20, 70, 0], rejected: 0)
    expect at_stake_at("D2") == 920 and get_report().int_at("ballots_at_stake") == 920

    _ = scenes.set_aside(team.analyst, larger)
    expect get_report().json_at("verified_votes") == named([432, 168, 0])
    expect get_report().int_at("ballots_at_stake") == 0
    expect get_report().json_at("lead") == `{"leader":"Ama","margin":264,"is_safe":true}`
  })
}

test "conflicting sheets that are both overfull are settled one fault at a time" {
  scenes.with_d1_agreed(voters: [500, 700, 700], votes: [412, 98], team => {
    second = team.agree("D1", [412, 98], rejected: 8)
    expect reason_at("D1") == "sheets_conflict" and at_stake_at("D1") == 518

    _ = scenes.set_aside(team.analyst, second)
    expect reason_at("D1") == "more_ballots_than_voters" and at_stake_at("D1") == 513

    _ = admin().put("/contests/1/stations/D1", `{"name": "Chapel", "registered_voters": 513}`)
    station = admin().get("/contests/1/stations/D1")
    expect station.json_at("is_verified") == "true" and station.json_at("votes") == named([412, 98])
  })
}

test "figures that no two clerks agree on put nothing more at stake" {
  with_ama_ahead(team => {
    id = scenes.submit(team.observer, "D2", "market").int_at("id")
    _ = scenes.enter(team.clerks[0], id, [20, 900, 0], rejected: 0, station: "D2")
    _ = scenes.enter(team.clerks[1], id, [20, 70, 0], rejected: 0, station: "D2")
    expect reason_at("D2") == "clerks_disagree" and at_stake_at("D2") == 100
    expect get_report().int_at("ballots_at_stake") == 100
    expect get_report().json_at("lead.is_safe") == "true"
  })
}

test "the ballots at stake add up, and don't excuse an announcement with more votes than voters" {
  with_ama_ahead(team => {
    _ = team.agree("D2", [20, 900, 0], rejected: 0)
    _ = admin().put("/contests/1/stations/D3", `{"name": "Clinic", "registered_voters": 50}`)
    expect get_report().int_at("unverified_voters") == 150
    expect get_report().int_at("ballots_at_stake") == 970

    _ = team.announce(["D1", "D2"], [432, 998, 0])
    found = team.comparison(1)
    expect found.text_at("verdict") == "unexplained" and found.int_at("excess_votes") == 820
    expect found.int_at("unverified.0.ballots_at_stake") == 920
  })
}

test "a sheet counts only in its own contest" {
  with_server(() => {
    team = set_up()
    _ = scenes.add_contest("President")
    _ = team.agree("A", [152, 98, 4], contest_id: 2)
    expect reason_at("A") == "no_sheet" and get_report().int_at("unverified_stations") == 3
    expect admin().get("/contests/2/report").json_at("verified_votes") == named([152, 98, 4])
  })
}
