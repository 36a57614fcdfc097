import keys
import server/scenarios { Reply }
import ./scenes { Team, column, named, test_keys, with_four_stations }

with scenarios
with Keys, keys.KeyChecks = test_keys()

// The four stations are collated in two wards. The north's figures agree with our sheets, and the
// south's give the missing D4 200 and 300 votes.
fn announce_north(team: Team) -> Int { team.announce(["D1", "D2"], [562, 328]) }
fn announce_south(team: Team) -> Int { team.announce(["D3", "D4"], [505, 421]) }

fn announce_total(team: Team, votes: [Int]) -> Int {
  team.announce(["D1", "D2", "D3", "D4"], votes)
}

fn is_made_of(reply: Reply, parts: [Int], direct: Int) -> Bool {
  reply.json_at("parts") == json.encode(parts) and reply.int_at("direct_stations") == direct
}

test "votes that are moved between levels are found, though a sheet is missing" {
  with_four_stations(team => {
    (north, south) = (announce_north(team), announce_south(team))
    total = announce_total(team, [1_027, 789])
    compared = team.comparison(total)
    expect compared.text_at("verdict") == "incomplete"
      and column(compared, "difference") == "160/340"

    expect team.trace(total).body
      == `{"announcement":`
        + compared.json_at("announcement")
        + `,"parts":[1,2],"direct_stations":0,"verdict":"unexplained","rows":[`
        + `{"candidate":"Ama","announced":1027,"expected":1067,`
        + `"introduced":-40,"inherited":200,"is_gap":true},`
        + `{"candidate":"Kofi","announced":789,"expected":749,`
        + `"introduced":40,"inherited":300,"is_gap":true}],`
        + `"suggestions":[],"votes_in_question":80}`
    expect team.trace(north).text_at("verdict") == "adds_up"
    expect team.trace(south).text_at("verdict") == "incomplete"
    expect team.analyst.get("/contests/1/origins").body
      == `{"origins":[{"announcement_id":3,"source":"Returning officer",`
        + `"verdict":"unexplained","votes_in_question":80}]}`

    expect team.analyst.get("/contests/1/report").json_at("verified_votes") == named([867, 449])
    expect team.analyst.get("/contests/1/unverified").text_at("stations.0.code") == "D4"
  })
}

test "a slip is inherited from a part, until that part is withdrawn" {
  with_four_stations(team => {
    d1 = team.announce(["D1"], [142, 98])
    north = team.announce(["D1", "D2"], [292, 328])
    before = team.trace(north)
    expect is_made_of(before, [d1], direct: 1) and before.text_at("verdict") == "adds_up"
    expect column(before, "introduced") == "0/0" and column(before, "inherited") == "-270/0"
    expect team.origins() == [(d1, "possible_copying_error", 270)]

    expect team.withdraw(d1).status() == 204
    after = team.trace(north)
    expect is_made_of(after, [], direct: 2) and column(after, "introduced") == "-270/0"
    expect after.json_at("suggestions")
      == `[{"kind":"swapped_digits","candidates":["Ama"],"fits_subtotal":false,`
        + `"station_count":1,"stations":["D1"],"part_count":0,"parts":[]}]`
    expect team.origins() == [(north, "possible_copying_error", 270)]
    expect team.trace(d1).text_at("verdict") == "possible_copying_error"
  })
}

test "an announcement that matches our sheets may not add up" {
  with_four_stations(team => {
    d1 = team.announce(["D1"], [442, 98])
    north = announce_north(team)
    d3 = team.announce(["D3"], [305, 171])
    expect team.comparison(north).text_at("verdict") == "matches"

    found = team.trace(north)
    expect found.text_at("verdict") == "unexplained" and column(found, "expected") == "592/328"
    expect column(found, "introduced") == "-30/0" and column(found, "inherited") == "30/0"
    expect team.origins()
      == [(d3, "unexplained", 50), (d1, "unexplained", 30), (north, "unexplained", 30)]
  })
}

test "of announcements that overlap, the largest and then the newest is a part" {
  with_four_stations(team => {
    _ = announce_north(team)
    _ = team.announce(["D2", "D3"], [455, 351])
    newer = team.announce(["D2", "D3"], [455, 361])
    d1 = team.announce(["D1"], [412, 98])
    _ = announce_south(team)
    total = team.announce(["D1", "D2", "D3"], [867, 459])
    _ = team.announce(["D1", "D2", "D3"], [867, 459])

    found = team.trace(total)
    expect is_made_of(found, [newer, d1], direct: 0)
    expect found.text_at("verdict") == "adds_up" and column(found, "inherited") == "0/10"
    expect team.origins() == [(newer, "unexplained", 10)]
  })
}

test "a part may be omitted, repeated or have its rows swapped" {
  (votes, kind, in_question) = each(
    ([562, 328], "omitted_station", 926),
    ([1_572, 1_170], "repeated_station", 926),
    ([983, 833], "swapped_rows", 168),
  )
  with_four_stations(team => {
    (_, south) = (announce_north(team), announce_south(team))
    found = team.trace(announce_total(team, votes))
    expect found.text_at("verdict") == "possible_copying_error"
    expect found.int_at("votes_in_question") == in_question
    expect found.json_at("suggestions")
      == "[\{\"kind\":\"{kind}\","
        + `"candidates":["Ama","Kofi"],"fits_subtotal":false,`
        + `"station_count":0,"stations":[],"part_count":1,"parts":`
        + "[{south}]}]"
  })
}

test "one omission may fit both a direct station and a part, while the comparison is incomplete" {
  scenes.with_stations([700; 3], team => {
    _ = team.agree("D2", [412, 98], rejected: 3)
    d1 = team.announce(["D1"], [412, 98])
    both = team.announce(["D1", "D2"], [412, 98])

    found = team.trace(both)
    expect found.text_at("verdict") == "possible_copying_error"
    expect found.int_at("votes_in_question") == 510 and not found.contains("excess_votes")
    expect found.json_at("suggestions")
      == `[{"kind":"omitted_station","candidates":["Ama","Kofi"],"fits_subtotal":false,`
        + `"station_count":1,"stations":["D2"],"part_count":1,"parts":`
        + "[{d1}]}]"

    compared = team.comparison(both)
    expect compared.text_at("verdict") == "incomplete" and compared.json_at("suggestions") == "[]"
    expect compared.json_at("may_omit_unverified") == "true"
  })
}

test "a direct station may be repeated" {
  with_four_stations(team => {
    total = team.announce(["D1", "D2", "D3"], [1_017, 679])
    at_d2 = `[{"kind":"repeated_station","candidates":["Ama","Kofi"],"fits_subtotal":false,`
      + `"station_count":1,"stations":["D2"],"part_count":0,"parts":[]}]`
    expect team.trace(total).text_at("verdict") == "possible_copying_error"
    expect team.trace(total).json_at("suggestions") == at_d2

    // D2 is now the first of the direct stations, and keeps its name.
    _ = team.announce(["D1"], [412, 98])
    expect team.trace(total).json_at("suggestions") == at_d2
  })
}

test "an unverified direct station excuses as many extra votes as it has voters" {
  (votes, verdict, is_gap, excess, in_question) = each(
    ([1_267, 749], "incomplete", "false/false", 0, 0),
    ([1_267, 750], "unexplained", "false/false", 1, 1),
    ([857, 749], "unexplained", "true/false", 0, 10),
  )
  with_four_stations(team => {
    (north, total) = (announce_north(team), announce_total(team, votes))
    found = team.trace(total)
    expect is_made_of(found, [north], direct: 2) and column(found, "expected") == "867/449"
    expect found.text_at("verdict") == verdict and column(found, "is_gap") == is_gap
    expect found.int_at("excess_votes") == excess
    expect found.int_at("votes_in_question") == in_question
    expect team.origins().size == if verdict == "incomplete" { 0 } else { 1 }
  })
}

test "official figures that agree with each other verify nothing" {
  with_four_stations(team => {
    paths = ["/contests/1/report", "/contests/1/unverified", "/contests/1/stations/D4"]
    before = paths.map(path => team.analyst.get(path).body)

    // These would put Kofi ahead.
    _ = team.announce(["D4"], [0, 700])
    total = announce_total(team, [867, 1_149])
    expect team.trace(total).text_at("verdict") == "adds_up" and team.origins().is_empty()
    expect team.comparison(total).text_at("verdict") == "incomplete"
    expect paths.map(path => team.analyst.get(path).body) == before
  })
}

test "what doesn't exist can't be traced, and a contest with no announcements has no origins" {
  with_four_stations(team => {
    expect team.trace(1).status() == 404
    expect team.analyst.get("/contests/2/origins").status() == 404
    expect team.analyst.get("/contests/1/origins").body == `{"origins":[]}`
  })
}
