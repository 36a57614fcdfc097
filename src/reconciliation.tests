import keys
import server/scenarios { Reply }
import server/test_db
import ./scenes { Team, column, named, set_up, test_keys, with_server }

with scenarios
with Keys, keys.KeyChecks = test_keys()

// Runs a scene in which stations A and B are verified, and add up to 563, 398, 17.
fn with_two_verified(scene: fn(Team)) {
  with_server(() => {
    team = set_up()
    _ = team.agree("A", [152, 98, 4])
    _ = team.agree("B", [411, 300, 13])
    scene(team)
  })
}

fn announce_and_compare(team: Team, codes: [Str], votes: [Int]) -> Reply {
  team.comparison(team.announce(codes, votes))
}

test "an announcement is compared with just the stations that it covers" {
  with_two_verified(team => {
    expect announce_and_compare(team, ["A"], [152, 98, 4]).text_at("verdict") == "matches"
    expect announce_and_compare(team, ["A", "B"], [563, 398, 17]).text_at("verdict") == "matches"

    padded = announce_and_compare(team, ["B"], [411, 350, 13])
    expect padded.text_at("verdict") == "unexplained"
    expect padded.json_at("rows.1")
      == `{"candidate":"Kofi","announced":350,"verified":300,"difference":50,"is_gap":true}`
  })
}

test "a suggestion names its candidates, and where the slip could have been made" {
  with_two_verified(team => {
    expect announce_and_compare(team, ["B", "A"], [563, 938, 17]).json_at("suggestions")
      == `[{"kind":"swapped_digits","candidates":["Kofi"],`
        + `"fits_subtotal":true,"station_count":0,"stations":[]}]`
    expect announce_and_compare(team, ["B", "A"], [452, 509, 17]).json_at("suggestions")
      == `[{"kind":"swapped_rows","candidates":["Ama","Kofi"],`
        + `"fits_subtotal":false,"station_count":1,"stations":["B"]}]`
    expect announce_and_compare(team, ["B", "A"], [411, 300, 13]).json_at("suggestions")
      == `[{"kind":"omitted_station","candidates":["Ama","Kofi","Yaw"],`
        + `"fits_subtotal":false,"station_count":1,"stations":["A"]}]`
  })
}

test "a station that's added twice is a possible copying error" {
  scenes.with_four_stations(team => {
    found = announce_and_compare(team, ["D1", "D2", "D3"], [1_017, 679])
    expect found.text_at("verdict") == "possible_copying_error"
    expect found.json_at("suggestions")
      == `[{"kind":"repeated_station","candidates":["Ama","Kofi"],`
        + `"fits_subtotal":false,"station_count":1,"stations":["D2"]}]`

    gaps = team.analyst.get("/contests/1/gaps")
    expect gaps.int_at("possible_copying_errors.0.announcement_id") == 1
    expect gaps.json_at("unexplained") == "[]"
  })
}

test "a station that's announced alone may be repeated, but two omitted stations are unexplained" {
  scenes.with_d1_agreed(voters: [700; 3], votes: [412, 98], team => {
    _ = team.agree("D2", [150, 230], rejected: 3)
    _ = team.agree("D3", [305, 122], rejected: 3)

    doubled = announce_and_compare(team, ["D1"], [824, 196])
    expect doubled.text_at("verdict") == "possible_copying_error"
    expect doubled.json_at("suggestions")
      == `[{"kind":"repeated_station","candidates":["Ama","Kofi"],`
        + `"fits_subtotal":false,"station_count":1,"stations":["D1"]}]`

    short = announce_and_compare(team, ["D1", "D2", "D3"], [412, 98])
    expect short.text_at("verdict") == "unexplained" and short.json_at("suggestions") == "[]"
    expect column(short, "difference") == "-455/-352"
  })
}

test "an unverified station stops a match and the search for slips, even if it has no voters" {
  scenes.with_d1_agreed(voters: [700, 0, 700], votes: [412, 98], team => {
    same = announce_and_compare(team, ["D1", "D2"], [412, 98])
    expect same.text_at("verdict") == "incomplete" and same.int_at("excess_votes") == 0

    swapped = announce_and_compare(team, ["D1", "D2"], [142, 98])
    expect swapped.text_at("verdict") == "unexplained" and swapped.json_at("suggestions") == "[]"
    expect column(swapped, "is_gap") == "true/false"
  })
}

test "a comparison is incomplete until its last station is verified" {
  with_two_verified(team => {
    early = announce_and_compare(team, ["A", "B", "C"], [563, 398, 17])
    expect early.text_at("verdict") == "incomplete" and early.text_at("unverified.0.code") == "C"
    expect early.json_at("may_omit_unverified") == "true"

    _ = team.agree("C", [40, 31, 1])
    later = team.comparison(1)
    expect later.text_at("verdict") == "possible_copying_error"
    expect later.json_at("suggestions.0.stations") == `["C"]`
  })
}

fn recorded() -> List<List<Text?>> {
  test_db.rows("select * from entry order by id") + test_db.rows("select * from announcement")
}

test "a suggestion alters no recorded number" {
  with_two_verified(team => {
    id = team.announce(["A"], [125, 98, 4])
    before = recorded()
    found = team.comparison(id)
    expect found.text_at("suggestions.0.kind") == "swapped_digits"
    expect found.int_at("rows.0.announced") == 125 and found.int_at("rows.0.verified") == 152
    expect team.analyst.get("/contests/1/report").json_at("verified_votes") == named([563, 398, 17])
    expect recorded() == before
  })
}

test "the gaps report sorts every announcement by its verdict" {
  with_two_verified(team => {
    _ = team.announce(["A"], [152, 98, 4])
    _ = team.announce(["B"], [141, 300, 13])
    _ = team.announce(["A", "B"], [563, 448, 17])
    _ = team.announce(["A", "B", "C"], [600, 420, 20])
    _ = team.announce(["A", "B", "C"], [633, 468, 17])

    gaps = team.analyst.get("/contests/1/gaps")
    expect gaps.int_at("matching_count") == 1 and gaps.json_at("incomplete_ids") == "[4]"
    expect gaps.int_at("possible_copying_errors.size") == 1 and gaps.int_at("unexplained.size") == 2
    expect gaps.int_at("possible_copying_errors.0.rows.0.difference") == -270
    expect gaps.json_at("unexplained.0.rows")
      == `[{"candidate":"Kofi","announced":448,"verified":398,"difference":50,"is_gap":true}]`
    expect gaps.int_at("unexplained.1.excess_votes") == 40
  })
}

test "the gaps report leaves out what's withdrawn, and what belongs to another contest" {
  with_two_verified(team => {
    _ = scenes.add_contest("President")
    id = team.announce(["A"], [999, 98, 4])
    expect team.analyst.get("/contests/1/gaps").json_at("unannounced_stations") == `["B","C"]`
    expect team.analyst.get("/contests/2/gaps").json_at("unannounced_stations") == `["A","B","C"]`

    _ = team.withdraw(id)
    gaps = team.analyst.get("/contests/1/gaps")
    expect gaps.json_at("unexplained") == "[]" and gaps.int_at("unannounced_stations.size") == 3
  })
}

// ## Ranges

// Returns the verdict, the gaps, the excess votes and the votes in question of an announcement that
// has no parts, whose comparison and trace have to agree.
fn judgment(team: Team, id: Int) -> (Text, Text, Int, Int) {
  (compared, traced) = (team.comparison(id), team.trace(id))
  expect traced.text_at("verdict") == compared.text_at("verdict")
  expect column(traced, "is_gap") == column(compared, "is_gap")
  (
    compared.text_at("verdict"),
    column(compared, "is_gap"),
    compared.int_at("excess_votes"),
    traced.int_at("votes_in_question"),
  )
}

test "a second copy that differs only in rejected ballots doesn't make a gap vanish" {
  scenes.with_d1_agreed(voters: [700, 700], votes: [412, 98], team => {
    _ = team.agree("D1", [412, 98], rejected: 8)
    _ = team.agree("D2", [100, 50], rejected: 3)
    (single, batch) = (team.announce(["D1"], [50, 600]), team.announce(["D1", "D2"], [150, 650]))
    gaps = team.analyst.get("/contests/1/gaps")
    for at, id in [single, batch] {
      found = team.comparison(id)
      expect found.text_at("verdict") == "unexplained" and found.int_at("excess_votes") == 0
      expect column(found, "difference") == "50/600" and column(found, "is_gap") == "true/true"
      expect gaps.int_at("unexplained.{at}.announcement_id") == id
    }

    expect team.trace(batch).text_at("verdict") == "adds_up"
    expect team.origins() == [(single, "unexplained", 864)]
    expect judgment(team, team.announce(["D1"], [412, 280]))
      == ("unexplained", "false/true", 0, 182)
    expect judgment(team, team.announce(["D1"], [412, 98])) == ("incomplete", "false/false", 0, 0)
  })
}

test "a difference has to lie within the sum of its unverified stations' ranges" {
  scenes.with_d1_agreed(voters: [700, 100], votes: [412, 98], team => {
    other_copy = team.agree("D1", [400, 110], rejected: 3)
    for (votes, verdict, is_gap, in_question) in [
      ([400, 98], "incomplete", "false/false", 0),
      ([512, 210], "incomplete", "false/false", 0),
      ([399, 98], "unexplained", "true/false", 1),
      ([513, 98], "unexplained", "true/false", 1),
      ([412, 211], "unexplained", "false/true", 1),
    ] {
      expect judgment(team, team.announce(["D1", "D2"], votes)) == (verdict, is_gap, 0, in_question)
    }

    expect scenes.set_aside(team.analyst, other_copy).status() == 204
    found = team.comparison(1)
    expect found.text_at("verdict") == "unexplained" and column(found, "difference") == "-12/0"
  })
}

test "an overfull sheet doesn't hide a gap, and what was flagged stays flagged" {
  scenes.with_d1_agreed(voters: [500, 700], votes: [412, 98], team => {
    expect judgment(team, team.announce(["D1"], [10, 480])) == ("unexplained", "true/true", 0, 784)
    expect judgment(team, team.announce(["D1"], [412, 98]))
      == ("unexplained", "false/false", 10, 10)
    expect team.analyst.get("/contests/1/stations/D1").json_at("is_verified") == "false"
  })
}

test "a station whose agreed votes were left out is a gap, though no figure differs" {
  scenes.with_d1_agreed(voters: [500, 700], votes: [412, 98], team => {
    _ = team.agree("D2", [100, 50])
    id = team.announce(["D1", "D2"], [100, 50])
    expect judgment(team, id) == ("unexplained", "true/true", 0, 510)
    expect team.comparison(id).json_at("may_omit_unverified") == "true"
    expect team.analyst.get("/contests/1/gaps").json_at("unexplained.0.rows")
      == `[{"candidate":"Ama","announced":100,"verified":100,"difference":0,"is_gap":true},`
        + `{"candidate":"Kofi","announced":50,"verified":50,"difference":0,"is_gap":true}]`
  })
}
