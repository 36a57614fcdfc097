import keys
import server/scenarios
import ./scenes { admin, test_keys, with_server }

with scenarios
with Keys, keys.KeyChecks = test_keys()

fn post_contest(candidates: [Text], codes: [Str] = ["A"], voters: Int = 500) -> scenarios.Reply {
  scenes.post_contest(candidates, codes.map(code => scenes.Listing {
    code,
    registered_voters: voters,
  }))
}

test "a contest needs a name of its own, and at least two different candidates" {
  with_server(() => {
    expect post_contest(["Ama"]).status() == 400
    expect post_contest(["Ama", " "]).status() == 400
    expect post_contest(["Ama", "AMA"]).text_at("field") == "candidates[1]"
    expect post_contest(["Ama", "Kofi"]).status() == 201
    expect post_contest(["Ama", "Yaw"]).text_at("code") == "name_taken"
  })
}

test "a register with a mistake in it is refused whole" {
  with_server(() => {
    names: List<Text> = ["Ama", "Kofi"]
    expect post_contest(names, []).status() == 400
    expect post_contest(names, ["A", "a"]).status() == 400
    expect post_contest(names, ["A", "A"]).text_at("field") == "stations[1]"
    expect post_contest(names, voters: -1).status() == 400
    expect admin().get("/contests").int_at("items.size") == 0
  })
}

test "an admin can correct one contest's register, and add to it" {
  with_server(() => {
    _ = scenes.add_contest()
    _ = scenes.add_contest("President")
    clinic = `{"name": "Clinic", "registered_voters": 70}`
    expect admin().put("/contests/1/stations/A", clinic).status() == 204
    expect admin().put("/contests/1/stations/D", clinic).status() == 204
    expect admin().put("/contests/3/stations/D", clinic).status() == 404

    register = admin().get("/contests/1/stations")
    expect register.int_at("items.size") == 4 and register.int_at("items.0.registered_voters") == 70
    expect admin().get("/contests/2/stations").int_at("items.0.registered_voters") == 1000
    expect admin().get("/contests/2").json_at("candidates") == `["Ama","Kofi","Yaw"]`
  })
}
