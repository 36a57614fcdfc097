import keys
import server/scenarios { Reply }
import ./scenes { admin, named, set_up, test_keys, with_d1_verified, with_server }

with scenarios
with Keys, keys.KeyChecks = test_keys()

fn get_report() -> Reply { admin().get("/contests/1/report") }

fn reason_at(code: Str) -> Text { admin().get("/contests/1/stations/{code}").text_at("reason") }

test "a station adds nothing until two clerks agree, and the report says what it's waiting for" {
  with_server(() => {
    team = set_up()
    expect reason_at("A") == "no_sheet"
    id = scenes.submit(team.observer, "A", "chapel").int_at("id")
    expect reason_at("A") == "awaiting_entries"
    _ = scenes.enter(team.clerks[0], id, [152, 98, 4])
    _ = scenes.enter(team.clerks[1], id, [125, 98, 4])
    expect reason_at("A") == "clerks_disagree"
    expect get_report().json_at("verified_votes") == named([0, 0, 0])
    expect get_report().json_at("lead") == `{"leader":null,"margin":0,"is_safe":false}`

    _ = scenes.enter(team.clerks[2], id, [125, 98, 4])
    expect get_report().json_at("verified_votes") == named([125, 98, 4])
    expect get_report().int_at("unverified_voters") == 900
    expect team.analyst.get("/contests/1/stations/A").json_at("votes") == named([125, 98, 4])
    expect team.analyst.get("/contests/1/stations/D").status() == 404

    remaining = team.analyst.get("/contests/1/unverified")
    expect remaining.int_at("stations.size") == 2 and remaining.text_at("stations.0.code") == "B"
  })
}

test "a station counts once, and not at all while its sheets conflict" {
  with_server(() => {
    team = set_up()
    _ = team.agree("A", [152, 98, 4])
    second_copy = scenes.submit(team.observer, "A", "another photo").int_at("id")
    for clerk in team.clerks[1..] { _ = scenes.enter(clerk, second_copy, [152, 98, 4]) }
    expect get_report().json_at("verified_votes") == named([152, 98, 4])
    expect get_report().int_at("verified_stations") == 1

    misfiled = team.agree("A", [411, 300, 13])
    expect reason_at("A") == "sheets_conflict" and get_report().int_at("unverified_voters") == 1900
    _ = scenes.set_aside(team.analyst, misfiled)
    expect get_report().json_at("verified_votes") == named([152, 98, 4])
  })
}

test "a lead is safe only while it exceeds the voters at all unverified stations" {
  with_server(() => {
    team = set_up()
    _ = team.agree("A", [100, 400, 0])
    expect get_report().json_at("lead") == `{"leader":"Kofi","margin":300,"is_safe":false}`
    school = team.agree("B", [300, 100, 0])
    expect get_report().json_at("lead") == `{"leader":"Kofi","margin":100,"is_safe":false}`

    _ = admin().put("/contests/1/stations/C", `{"name": "Market", "registered_voters": 99}`)
    expect get_report().json_at("lead") == `{"leader":"Kofi","margin":100,"is_safe":true}`
    _ = scenes.set_aside(team.analyst, school)
    expect get_report().json_at("lead.is_safe") == "false" and reason_at("B") == "no_sheet"
  })
}

test "a sheet with more ballots than voters can't make a lead safe" {
  with_server(() => {
    _ = set_up().agree("C", [5_000, 0, 0])
    expect reason_at("C") == "more_ballots_than_voters"
    expect get_report().json_at("lead.is_safe") == "false"
  })
}

test "a lead isn't safe while an agreed sheet would overturn it" {
  has_second_sheet = each(false, true)
  with_d1_verified(team => {
    _ = team.agree("D2", [20, 900, 0], rejected: 0)
    if has_second_sheet { _ = team.agree("D2", [20, 70, 0], rejected: 0) }
    expect reason_at("D2")
      == if has_second_sheet { "sheets_conflict" } else { "more_ballots_than_voters" }
    expect get_report().json_at("lead") == `{"leader":"Ama","margin":314,"is_safe":false}`
  })
}

test "a sheet counts only in its own contest" {
  with_server(() => {
    team = set_up()
    _ = scenes.add_contest("President")
    _ = team.agree("A", [152, 98, 4], contest_id: 2)
    expect reason_at("A") == "no_sheet" and get_report().int_at("unverified_stations") == 3
    expect admin().get("/contests/2/report").json_at("verified_votes") == named([152, 98, 4])
  })
}
