import keys
import server/access_test { Customer }
import server/scenarios { anonymous }
import server/test_db
import ./scenes { add_person, admin, test_keys, with_server }

with scenarios
with Keys, keys.KeyChecks = test_keys()

const everyone: List<Role> = [:observer, :clerk, :analyst, :admin]
const analysts: List<Role> = [:analyst, :admin]

const who_may_call: List<(Text, Text, List<Role>)> = [
  ("GET", "/accounts", [:admin]),
  ("POST", "/accounts", [:admin]),
  ("POST", "/accounts/9/token", [:admin]),
  ("DELETE", "/accounts/9/token", [:admin]),
  ("POST", "/contests", [:admin]),
  ("PUT", "/contests/1/stations/A", [:admin]),
  ("GET", "/contests", everyone),
  ("GET", "/contests/1", everyone),
  ("GET", "/contests/1/stations", everyone),
  ("GET", "/contests/1/sheets", everyone),
  ("GET", "/sheets/1/picture", everyone),
  ("POST", "/contests/1/stations/A/sheets", [:observer]),
  ("GET", "/contests/1/queue", [:clerk]),
  ("POST", "/sheets/1/entries", [:clerk]),
  ("GET", "/sheets/1/entries", analysts),
  ("POST", "/sheets/1/set-aside", analysts),
  ("GET", "/contests/1/announcements", analysts),
  ("POST", "/contests/1/announcements", analysts),
  ("GET", "/announcements/1", analysts),
  ("GET", "/announcements/1/comparison", analysts),
  ("POST", "/announcements/1/withdraw", analysts),
  ("GET", "/contests/1/stations/A", analysts),
  ("GET", "/contests/1/report", analysts),
  ("GET", "/contests/1/unverified", analysts),
  ("GET", "/contests/1/gaps", analysts),
]

test "each route admits just its own roles" {
  with_server(() => {
    people = Role.all.map(role => (role, add_person(role.name, role)))
    for (method, path, allowed) in who_may_call {
      expect anonymous().call(method, path, "").status() == 401
      for (role, person) in people {
        expect (person.call(method, path, "").status() == 403) == not allowed.has(role)
      }
    }
  })
}

// Each team has a contest of its own, with an announcement, and a sheet that one clerk has entered.
fn set_up_team(name: Str) -> Customer {
  contest_id = scenes.add_contest(name)
  team = scenes.Team {
    observer: add_person("{name} observer", :observer),
    clerks: [add_person("{name} first clerk", :clerk), add_person("{name} second clerk", :clerk)],
    analyst: add_person("{name} analyst", :analyst),
  }

  _ = team.agree("A", [152, 98, 4], contest_id)
  sheet_id = scenes.submit(team.observer, "B", name, contest_id).int_at("id")
  _ = scenes.enter(team.clerks[0], sheet_id, [411, 300, 13])
  _ = team.announce(["A", "B"], [125, 98, 4], contest_id)

  field_staff = team.clerks + [team.observer]
  people = [team.analyst] + field_staff
  Customer {
    people: [admin()] + people,
    never_changes: [
      ([team.analyst, team.observer], "select * from entry"),
      (field_staff, "select * from announcement"),
      (field_staff, "select id from sheet where status = 'set_aside'"),
      (people, "select * from station"),
      (people, "select id, role, token_hash::text from account"),
    ],
  }
}

// This finds each route by itself, including any that's added later.
test "no route lets one role do another's work" {
  set_time_limit(5m)
  access_test.run(with_server, set_up_team, [:shared("/*")], read_rows: test_db.rows)
}
