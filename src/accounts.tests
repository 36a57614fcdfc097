import keys
import tasks
import server/scenarios { anonymous }
import ./access
import ./scenes { add_person, admin, test_keys, with_server }

with scenarios
with Keys, keys.KeyChecks = test_keys()

test "only admins hand out tokens, and a new token ends the last one" {
  with_server(() => {
    esi = add_person("esi", :analyst)
    expect anonymous().post("/accounts/2/token", "").status() == 401
    expect esi.post("/accounts/2/token", "").status() == 403
    expect admin().post("/accounts/2/token", "").status() == 201
    expect esi.post("/accounts/2/token", "").status() == 401
  })
}

test "a clerk whose token is revoked is locked out, and their entries still count" {
  with_server(() => {
    team = scenes.set_up()
    _ = team.agree("A", [152, 98, 4])
    expect admin().get("/accounts").json_at("items.2") == `{"id":3,"name":"efua","role":"clerk"}`
    expect admin().delete("/accounts/3/token").status() == 204
    expect team.clerks[0].get("/contests/1/queue").status() == 401
    expect admin().get("/contests/1/report").int_at("verified_stations") == 1
  })
}

test "the first admin's token is a setting, so no route pretends to replace or revoke it" {
  with_server(() => {
    expect admin().delete("/accounts/1/token").status() == 409
    expect admin().post("/accounts/1/token", "").status() == 409
    expect admin().get("/accounts").status() == 200
  })
}

// Account 1 is the first admin, and the others have one role each.
type AccountId = Int where 1 <= it <= 5
type TokenChange = replace(AccountId) | revoke(AccountId)
type TokenChanges = List<TokenChange> where it.size <= 8

data Issued { id: Int, holder: scenarios.TestClient, is_current: Bool = true }

test "once a change of token has succeeded, no earlier token opens that account" (
  changes: TokenChanges,
) {
  set_time_limit(5m)
  with_server(() => {
    var issued: List<Issued> = [Issued { id: 1, holder: admin() }]
    for at, role in access.Role.all {
      issued.push(Issued { id: at + 2, holder: add_person(role.name, role) })
    }

    manager = add_person("manager", :admin)

    for change in changes {
      (id, reply) = match change {
        :replace(id) => (id, manager.post("/accounts/{id}/token", ""))
        :revoke(id) => (id, manager.delete("/accounts/{id}/token"))
      }

      has_succeeded = reply.status() is 201 | 204
      expect has_succeeded or id == 1
      for edit token in issued {
        if has_succeeded and token.id == id { token.is_current = false }
      }

      if reply.status() == 201 {
        issued.push(Issued { id, holder: scenes.with_token("holder", reply.text_at("token")) })
      }

      for token in issued {
        expect token.holder.get("/contests").status() == if token.is_current { 200 } else { 401 }
      }
    }
  })
}

test "a dismissed admin can't get a new token by a request that they had already begun" {
  with_server(() => {
    dismissed = add_person("kojo", :admin).with_slow_body(2s)
    statuses = tasks.map_index(2, i => {
      if i == 0 {
        return dismissed.post("/accounts/2/token", "\{    }").status()
      }

      scenarios.wait(1s)
      admin().delete("/accounts/2/token").status()
    })

    expect statuses == [401, 204]
  })
}
