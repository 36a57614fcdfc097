import keys
import server/scenarios
import ./scenes { named, post_announcement, set_up, test_keys, with_server }

with scenarios
with Keys, keys.KeyChecks = test_keys()

test "an announcement names each of its stations once, from the register" {
  with_server(() => {
    team = set_up()
    expect post_announcement(team.analyst, [], [1, 2, 3]).status() == 400
    expect post_announcement(team.analyst, ["A", "B", "A"], [1, 2, 3]).text_at("field")
      == "stations[2]"
    expect post_announcement(team.analyst, ["A", "D"], [1, 2, 3]).text_at("field") == "stations[1]"
    expect post_announcement(team.analyst, ["A"], [1, -2, 3]).status() == 400
    expect post_announcement(team.analyst, ["A"], [1, 2, 3]).status() == 201
    expect post_announcement(team.analyst, ["A", "B"], [1, 2, 3]).status() == 201
    expect team.analyst.get("/contests/1/announcements").int_at("items.size") == 2
  })
}

test "a withdrawn announcement keeps its figures, and says why" {
  with_server(() => {
    team = set_up()
    id = team.announce(["B", "A"], [563, 398, 17])
    expect team.withdraw(id).status() == 204
    expect team.withdraw(id).text_at("code") == "already_withdrawn"

    kept = team.analyst.get("/announcements/{id}")
    expect kept.json_at("votes") == named([563, 398, 17])
      and kept.json_at("stations") == `["B","A"]`
    expect kept.text_at("withdrawn_reason") == "I mistyped it."
  })
}
