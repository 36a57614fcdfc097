import keys
import server/scenarios { anonymous }
import ./scenes { add_person, admin, test_keys, with_server }

with scenarios
with Keys, keys.KeyChecks = test_keys()

test "only admins hand out tokens, and a new token ends the last one" {
  with_server(() => {
    esi = add_person("esi", :analyst)
    expect anonymous().post("/accounts/2/token", "").status() == 401
    expect esi.post("/accounts/2/token", "").status() == 403
    expect admin().post("/accounts/2/token", "").status() == 201
    expect esi.post("/accounts/2/token", "").status() == 401
  })
}
