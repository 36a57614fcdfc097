import keys
import server/scenarios { Reply }
import ./scenes { Team, named, test_keys, with_four_stations }

with scenarios
with Keys, keys.KeyChecks = test_keys()

fn add(team: Team, codes: [Str], votes: [Int]) -> Int { team.announce(codes, votes).int_at("id") }

// P agrees with our sheets, and Q gives the missing D4 200 and 300 votes.
fn add_p(team: Team) -> Int { add(team, ["D1", "D2"], [562, 328]) }
fn add_q(team: Team) -> Int { add(team, ["D3", "D4"], [505, 421]) }

fn add_total(team: Team, votes: [Int]) -> Int { add(team, ["D1", "D2", "D3", "D4"], votes) }

fn trace_of(team: Team, id: Int) -> Reply { team.analyst.get("/announcements/{id}/trace") }

fn comparison_of(team: Team, id: Int) -> Reply {
  team.analyst.get("/announcements/{id}/comparison")
}

// Returns Ama's and Kofi's, as in "160/340".
fn column(reply: Reply, field: Str) -> Text {
  reply.json_at("rows.0.{field}") + "/" + reply.json_at("rows.1.{field}")
}

fn is_made_of(reply: Reply, parts: [Int], direct: Int) -> Bool {
  reply.json_at("parts") == json.encode(parts) and reply.int_at("direct_stations") == direct
}

// Returns each one's id, verdict and votes in question.
fn origins(team: Team) -> List<(Int, Text, Int)> {
  reply = team.analyst.get("/contests/1/origins")
  List.filled_by(
    reply.int_at("origins.size"),
    at => (
      reply.int_at("origins.{at}.announcement_id"),
      reply.text_at("origins.{at}.verdict"),
      reply.int_at("origins.{at}.votes_in_question"),
    ),
  )
}

test "votes that are moved between levels are found, though a sheet is missing" {
  with_four_stations(team => {
    (p, q, t) = (add_p(team), add_q(team), add_total(team, [1_027, 789]))
    compared = comparison_of(team, t)
    expect compared.text_at("verdict") == "incomplete"
      and column(compared, "difference") == "160/340"

    expect trace_of(team, t).body
      == `{"announcement":`
        + compared.json_at("announcement")
        + `,"parts":[1,2],"direct_stations":0,"verdict":"unexplained","rows":[`
        + `{"candidate":"Ama","announced":1027,"expected":1067,`
        + `"introduced":-40,"inherited":200,"is_gap":true},`
        + `{"candidate":"Kofi","announced":789,"expected":749,`
        + `"introduced":40,"inherited":300,"is_gap":true}],`
        + `"suggestions":[],"votes_in_question":80}`
    expect trace_of(team, p).text_at("verdict") == "adds_up"
    expect trace_of(team, q).text_at("verdict") == "incomplete"
    expect team.analyst.get("/contests/1/origins").body
      == `{"origins":[{"announcement_id":3,"source":"Returning officer",`
        + `"verdict":"unexplained","votes_in_question":80}]}`

    expect team.analyst.get("/contests/1/report").json_at("verified_votes") == named([867, 449])
    expect team.analyst.get("/contests/1/unverified").text_at("stations.0.code") == "D4"
  })
}

test "a slip is inherited from a part, until that part is withdrawn" {
  with_four_stations(team => {
    (a, b) = (add(team, ["D1"], [142, 98]), add(team, ["D1", "D2"], [292, 328]))
    before = trace_of(team, b)
    expect is_made_of(before, [a], direct: 1) and before.text_at("verdict") == "adds_up"
    expect column(before, "introduced") == "0/0" and column(before, "inherited") == "-270/0"
    expect origins(team) == [(a, "possible_copying_error", 270)]

    expect team.withdraw(a).status() == 204
    after = trace_of(team, b)
    expect is_made_of(after, [], direct: 2) and column(after, "introduced") == "-270/0"
    expect after.json_at("suggestions")
      == `[{"kind":"swapped_digits","candidates":["Ama"],"fits_subtotal":false,`
        + `"station_count":1,"stations":["D1"],"part_count":0,"parts":[]}]`
    expect origins(team) == [(b, "possible_copying_error", 270)]
    expect trace_of(team, a).text_at("verdict") == "possible_copying_error"
  })
}

test "an announcement that matches our sheets may not add up" {
  with_four_stations(team => {
    (a, p, c) = (add(team, ["D1"], [442, 98]), add_p(team), add(team, ["D3"], [305, 171]))
    expect comparison_of(team, p).text_at("verdict") == "matches"

    found = trace_of(team, p)
    expect found.text_at("verdict") == "unexplained" and column(found, "expected") == "592/328"
    expect column(found, "introduced") == "-30/0" and column(found, "inherited") == "30/0"
    expect origins(team) == [(c, "unexplained", 50), (a, "unexplained", 30), (p, "unexplained", 30)]
  })
}

test "of announcements that overlap, the largest and then the newest is a part" {
  with_four_stations(team => {
    _ = add_p(team)
    _ = add(team, ["D2", "D3"], [455, 351])
    (z, w) = (add(team, ["D2", "D3"], [455, 361]), add(team, ["D1"], [412, 98]))
    _ = add_q(team)
    t = add(team, ["D1", "D2", "D3"], [867, 459])
    _ = add(team, ["D1", "D2", "D3"], [867, 459])

    found = trace_of(team, t)
    expect is_made_of(found, [z, w], direct: 0)
    expect found.text_at("verdict") == "adds_up" and column(found, "inherited") == "0/10"
    expect origins(team) == [(z, "unexplained", 10)]
  })
}

test "a part may be omitted, repeated or have its rows swapped" {
  (votes, kind, in_question) = each(
    ([562, 328], "omitted_station", 926),
    ([1_572, 1_170], "repeated_station", 926),
    ([983, 833], "swapped_rows", 168),
  )
  with_four_stations(team => {
    (_, q) = (add_p(team), add_q(team))
    found = trace_of(team, add_total(team, votes))
    expect found.text_at("verdict") == "possible_copying_error"
    expect found.int_at("votes_in_question") == in_question
    expect found.json_at("suggestions")
      == "[\{\"kind\":\"{kind}\","
        + `"candidates":["Ama","Kofi"],"fits_subtotal":false,`
        + `"station_count":0,"stations":[],"part_count":1,"parts":`
        + "[{q}]}]"
  })
}

test "a direct station may be repeated" {
  with_four_stations(team => {
    t = add(team, ["D1", "D2", "D3"], [1_017, 679])
    at_d2 = `[{"kind":"repeated_station","candidates":["Ama","Kofi"],"fits_subtotal":false,`
      + `"station_count":1,"stations":["D2"],"part_count":0,"parts":[]}]`
    expect trace_of(team, t).text_at("verdict") == "possible_copying_error"
    expect trace_of(team, t).json_at("suggestions") == at_d2

    // D2 is now the first of the direct stations, and keeps its name.
    _ = add(team, ["D1"], [412, 98])
    expect trace_of(team, t).json_at("suggestions") == at_d2
  })
}

test "an unverified direct station excuses as many extra votes as it has voters" {
  (votes, verdict, is_gap, excess, in_question) = each(
    ([1_267, 749], "incomplete", "false/false", 0, 0),
    ([1_267, 750], "unexplained", "false/false", 1, 1),
    ([857, 749], "unexplained", "true/false", 0, 10),
  )
  with_four_stations(team => {
    (p, t) = (add_p(team), add_total(team, votes))
    found = trace_of(team, t)
    expect is_made_of(found, [p], direct: 2) and column(found, "expected") == "867/449"
    expect found.text_at("verdict") == verdict and column(found, "is_gap") == is_gap
    expect found.int_at("excess_votes") == excess
    expect found.int_at("votes_in_question") == in_question
    expect origins(team).size == if verdict == "incomplete" { 0 } else { 1 }
  })
}

test "official figures that agree with each other verify nothing" {
  with_four_stations(team => {
    paths = ["/contests/1/report", "/contests/1/unverified", "/contests/1/stations/D4"]
    before = paths.map(path => team.analyst.get(path).body)

    // These would put Kofi ahead.
    _ = add(team, ["D4"], [0, 700])
    t = add_total(team, [867, 1_149])
    expect trace_of(team, t).text_at("verdict") == "adds_up" and origins(team).is_empty()
    expect comparison_of(team, t).text_at("verdict") == "incomplete"
    expect paths.map(path => team.analyst.get(path).body) == before
  })
}

test "what doesn't exist can't be traced, and a contest with no announcements has no origins" {
  with_four_stations(team => {
    expect trace_of(team, 1).status() == 404
    expect team.analyst.get("/contests/2/origins").status() == 404
    expect team.analyst.get("/contests/1/origins").body == `{"origins":[]}`
  })
}

// Returns the verdict, the gaps, the excess votes and the votes in question of one that has no
// parts.
fn judgment(team: Team, id: Int) -> (Text, Text, Int, Int) {
  (compared, traced) = (comparison_of(team, id), trace_of(team, id))
  expect traced.text_at("verdict") == compared.text_at("verdict")
  expect column(traced, "is_gap") == column(compared, "is_gap")
  (
    compared.text_at("verdict"),
    column(compared, "is_gap"),
    compared.int_at("excess_votes"),
    traced.int_at("votes_in_question"),
  )
}

test "a second copy that differs only in rejected ballots doesn't make a gap vanish" {
  scenes.with_d1_agreed(voters: [700, 700], votes: [412, 98], team => {
    _ = team.agree("D1", [412, 98], rejected: 8)
    _ = team.agree("D2", [100, 50], rejected: 3)
    (single, batch) = (add(team, ["D1"], [50, 600]), add(team, ["D1", "D2"], [150, 650]))
    gaps = team.analyst.get("/contests/1/gaps")
    for at, id in [single, batch] {
      found = comparison_of(team, id)
      expect found.text_at("verdict") == "unexplained" and found.int_at("excess_votes") == 0
      expect column(found, "difference") == "50/600" and column(found, "is_gap") == "true/true"
      expect gaps.int_at("unexplained.{at}.announcement_id") == id
    }

    expect trace_of(team, batch).text_at("verdict") == "adds_up"
    expect origins(team) == [(single, "unexplained", 864)]
    expect judgment(team, add(team, ["D1"], [412, 280])) == ("unexplained", "false/true", 0, 182)
    expect judgment(team, add(team, ["D1"], [412, 98])) == ("incomplete", "false/false", 0, 0)
  })
}

test "a difference has to lie within the sum of its unverified stations' ranges" {
  scenes.with_d1_agreed(voters: [700, 100], votes: [412, 98], team => {
    other_copy = team.agree("D1", [400, 110], rejected: 3)
    for (votes, verdict, is_gap, in_question) in [
      ([400, 98], "incomplete", "false/false", 0),
      ([512, 210], "incomplete", "false/false", 0),
      ([399, 98], "unexplained", "true/false", 1),
      ([513, 98], "unexplained", "true/false", 1),
      ([412, 211], "unexplained", "false/true", 1),
    ] {
      expect judgment(team, add(team, ["D1", "D2"], votes)) == (verdict, is_gap, 0, in_question)
    }

    expect scenes.set_aside(team.analyst, other_copy).status() == 204
    found = comparison_of(team, 1)
    expect found.text_at("verdict") == "unexplained" and column(found, "difference") == "-12/0"
  })
}

test "an overfull sheet doesn't hide a gap, and what was flagged stays flagged" {
  scenes.with_d1_agreed(voters: [500, 700], votes: [412, 98], team => {
    expect judgment(team, add(team, ["D1"], [10, 480])) == ("unexplained", "true/true", 0, 784)
    expect judgment(team, add(team, ["D1"], [412, 98])) == ("unexplained", "false/false", 10, 10)
    expect team.analyst.get("/contests/1/stations/D1").json_at("is_verified") == "false"
  })
}

test "a station whose agreed votes were left out is a gap, though no figure differs" {
  scenes.with_d1_agreed(voters: [500, 700], votes: [412, 98], team => {
    _ = team.agree("D2", [100, 50])
    id = add(team, ["D1", "D2"], [100, 50])
    expect judgment(team, id) == ("unexplained", "true/true", 0, 510)
    expect comparison_of(team, id).json_at("may_omit_unverified") == "true"
    expect team.analyst.get("/contests/1/gaps").json_at("unexplained.0.rows")
      == `[{"candidate":"Ama","announced":100,"verified":100,"difference":0,"is_gap":true},`
        + `{"candidate":"Kofi","announced":50,"verified":50,"difference":0,"is_gap":true}]`
  })
}
