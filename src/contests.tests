import keys
import server/scenarios
import ./scenes { admin, test_keys, with_server }

with scenarios
with Keys, keys.KeyChecks = test_keys()

fn contest_of(candidates: [Str]) -> Text {
  json.object().put("name", "Ho West").put("candidates", candidates).finish()
}

test "a contest needs a name of its own, and at least two different candidates" {
  with_server(() => {
    expect admin().post("/contests", contest_of(["Ama"])).status() == 400
    expect admin().post("/contests", contest_of(["Ama", " "])).status() == 400
    expect admin().post("/contests", contest_of(["Ama", "AMA"])).text_at("field") == "candidates[1]"
    expect admin().post("/contests", contest_of(["Ama", "Kofi"])).status() == 201
    expect admin().post("/contests", contest_of(["Ama", "Yaw"])).text_at("code") == "name_taken"
  })
}
