import keys
import server/scenarios { anonymous }
import ./scenes { add_person, admin, test_keys, with_server }

with scenarios
with Keys, keys.KeyChecks = test_keys()

test "only admins hand out tokens, and a new token ends the last one" {
  with_server(() => {
    esi = add_person("esi", :analyst)
    expect anonymous().post("/accounts/2/token", "").status() == 401
    expect esi.post("/accounts/2/token", "").status() == 403
    expect admin().post("/accounts/2/token", "").status() == 201
    expect esi.post("/accounts/2/token", "").status() == 401
  })
}

test "a clerk whose token is revoked is locked out, and their entries still count" {
  with_server(() => {
    team = scenes.set_up()
    _ = team.agree("A", [152, 98, 4])
    expect admin().get("/accounts").json_at("items.2") == `{"id":3,"name":"efua","role":"clerk"}`
    expect admin().delete("/accounts/3/token").status() == 204
    expect team.clerks[0].get("/contests/1/queue").status() == 401
    expect admin().get("/contests/1/report").int_at("verified_stations") == 1
  })
}

test "the first admin's token is a setting, so no route pretends to replace or revoke it" {
  with_server(() => {
    expect admin().delete("/accounts/1/token").status() == 409
    expect admin().post("/accounts/1/token", "").status() == 409
    expect admin().get("/accounts").status() == 200
  })
}
