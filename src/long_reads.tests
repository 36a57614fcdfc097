import keys
import tasks
import server/scenarios
import ./scenes { add_person, admin, test_keys }

with scenarios
with Keys, keys.KeyChecks = test_keys()

test "more long reports than there are connections keep nobody else waiting, and all succeed" {
  set_time_limit(5m)
  path = each(
    "/contests/1/report",
    "/contests/1/unverified",
    "/contests/1/gaps",
    "/contests/1/origins",
    "/announcements/1/comparison",
    "/announcements/1/trace",
  )
  scenes.with_server(() => {
    team = scenes.set_up()
    _ = team.announce(["A"], [152, 98, 4])
    analysts = List.filled_by(4, number => add_person("analyst {number}", :analyst))
    (_, statuses, waited) = tasks.all(
      () => scenes.hold_locks(["lock table entry"]),  // Every report reads the entries.
      () => {
        scenarios.wait(400ms)
        tasks.map_index(16, i => analysts[i % 4].get(path).status())
      },
      () => {
        scenarios.wait(1s)
        began = Clock.monotonic()
        expect scenes.submit(team.observer, "A", "chapel").status() == 201
        expect admin().delete("/accounts/7/token").status() == 204
        Clock.monotonic() - began
      },
    )

    expect waited < 500ms and statuses.all(status => status == 200)
  })
}
