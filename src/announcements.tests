import keys
import server/scenarios
import server/test_db
import ./scenes { named, post_announcement, set_up, test_keys, with_server }

with scenarios
with Keys, keys.KeyChecks = test_keys()

test "an announcement names each of its stations once, from the register" {
  with_server(() => {
    team = set_up()
    expect post_announcement(team.analyst, [], [1, 2, 3]).status() == 400
    expect post_announcement(team.analyst, ["A", "B", "A"], [1, 2, 3]).text_at("field")
      == "stations[2]"
    expect post_announcement(team.analyst, ["A", "D"], [1, 2, 3]).text_at("field") == "stations[1]"
    expect post_announcement(team.analyst, ["A"], [1, -2, 3]).status() == 400
    expect post_announcement(team.analyst, ["A"], [1, 2, 3]).status() == 201
    expect post_announcement(team.analyst, ["A", "B"], [1, 2, 3]).status() == 201
    expect team.analyst.get("/contests/1/announcements").int_at("items.size") == 2
  })
}

test "a withdrawn announcement keeps its figures, and says why" {
  with_server(() => {
    team = set_up()
    id = team.announce(["B", "A"], [563, 398, 17])
    expect team.withdraw(id).status() == 204
    expect team.withdraw(id).text_at("code") == "already_withdrawn"

    kept = team.analyst.get("/announcements/{id}")
    expect kept.json_at("votes") == named([563, 398, 17])
      and kept.json_at("stations") == `["B","A"]`
    expect kept.text_at("withdrawn_reason") == "I mistyped it."
  })
}

test "the database refuses to change an announcement's figures, or to delete it" {
  with_server(() => {
    expect post_announcement(set_up().analyst, ["A"], [1, 2, 3]).status() == 201
    with db.Pool = db.new_pool(), db.Db = test_db.of_scene() {
      expect db.execute(db.unchecked("update announcement set votes[1] = 1")) == 1
      statement: Sql = each(
        "update announcement set votes[1] = 9",
        "update announcement set stations[1] = 'B'",
        "delete from announcement",
      )
      expect db.execute(db.unchecked(statement)) fails error.Error { status: 500, .. }
    }
  })
}
