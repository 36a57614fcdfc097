import keys
import tasks
import server/scenarios
import ./scenes { add_contest, add_person, admin, test_keys, with_server }

with scenarios
with Keys, keys.KeyChecks = test_keys()

expect media_type_of([0xff, 0xd8, 0xff, 0xe0]) == "image/jpeg"
expect media_type_of([0x89, 'P', 'N', 'G', 13, 10]) == "image/png"
expect media_type_of("RIFF1234WEBPVP8") == "image/webp"
expect media_type_of("RIFF1234WAVE") is none

test "a clerk can see a sheet, but another observer can't" {
  with_server(() => {
    _ = add_contest()
    (abena, kojo) = (add_person("abena", :observer), add_person("kojo", :observer))
    id = scenes.submit(abena, "A", "chapel").int_at("id")

    expect add_person("efua", :clerk).get("/sheets/{id}/picture").body == "%PDF-chapel"
    expect abena.get("/contests/1/sheets?station=A").text_at("items.0.status") == "open"
    expect abena.get("/contests/1/sheets?station=B").int_at("items.size") == 0
    expect kojo.get("/sheets/{id}/picture").status() == 404
    expect kojo.get("/contests/1/sheets").int_at("items.size") == 0
  })
}

test "a sheet has to be a picture, for a station in the register, and within the quota" {
  with_server(() => {
    _ = add_contest()
    abena = add_person("abena", :observer)
    expect abena.post("/contests/1/stations/A/sheets", "<script>", :text).status() == 415
    expect scenes.submit(abena, "D", "clinic").status() == 404
    for number in 0..20 { expect scenes.submit(abena, "A", "{number}").status() == 201 }
    expect scenes.submit(abena, "A", "one more").text_at("code") == "too_many_copies"
  })
}

test "copies that are sent at once can't pass the quota, and setting one aside makes room" {
  with_server(() => {
    team = scenes.set_up()
    for number in 0..18 { _ = scenes.submit(team.observer, "A", "{number}") }
    expect scenes.submit(team.observer, "A", "0").text_at("code") == "duplicate_picture"
    statuses = tasks.map_index(4, i => scenes.submit(team.observer, "A", "late {i}").status())
    expect statuses.sorted() == [201, 201, 409, 409]

    // It's one observer's, at one station of one contest.
    expect scenes.submit(team.observer, "A", "other seat", add_contest("President")).status() == 201
    other_station = scenes.submit(team.observer, "B", "school").int_at("id")
    other_observer = scenes.submit(add_person("kojo", :observer), "A", "kojo's").int_at("id")
    for id in [other_station, other_observer] { _ = scenes.set_aside(team.analyst, id) }
    expect scenes.submit(team.observer, "A", "one more").text_at("code") == "too_many_copies"

    for _ in 0..2 { _ = scenes.set_aside(team.analyst, 1) }
    expect scenes.submit(team.observer, "A", "one more").status() == 201
    expect scenes.submit(team.observer, "A", "two more").text_at("code") == "too_many_copies"
  })
}

// A picture that's stored and then rolled back uses up an id.
test "a picture is stored once, whatever is being done at other stations" {
  set_time_limit(5m)
  sends_key = each(false, true)
  with_server(() => {
    team = scenes.set_up()
    _ = add_contest("President")
    _ = scenes.submit(team.observer, "C", "to enter")
    _ = scenes.submit(team.observer, "C", "to set aside")
    _ = scenes.submit(team.observer, "C", "to move", 2)
    _ = scenes.enter(team.clerks[0], 1, [40, 31, 1], station: "C")

    places = [(1, "A"), (1, "B"), (2, "A")]
    replies = simulate(only: [], () => tasks.map_index(6, i => {
      if i == 3 {
        return scenes.enter(team.clerks[1], 1, [40, 31, 1], station: "C")
      }

      if i == 4 { return scenes.set_aside(team.analyst, 2) }
      if i == 5 { return scenes.move(team.analyst, 3, "B") }
      observer = if sends_key {
        team.observer.with_header("idempotency-key", "{i}")
      } else {
        team.observer
      }

      scenes.submit(observer, places[i].1, "picture {i}", places[i].0)
    }))

    expect replies.map(reply => reply.status()) == [201, 201, 201, 201, 204, 204]
    expect replies[..3].map(reply => reply.int_at("id")).sorted() == [4, 5, 6]
  })
}

test "a picture can't be filed under a second station until the first is set aside" {
  with_server(() => {
    _ = add_contest()
    (abena, kojo) = (add_person("abena", :observer), add_person("kojo", :observer))
    id = scenes.submit(abena, "A", "school").int_at("id")
    expect scenes.submit(kojo, "B", "school").text_at("code") == "duplicate_picture"

    expect scenes.set_aside(admin(), id).status() == 204
    expect scenes.set_aside(admin(), id).text_at("code") == "already_set_aside"
    expect scenes.submit(kojo, "B", "school").status() == 201

    kept = abena.get("/contests/1/sheets?status=set_aside")
    expect kept.text_at("items.0.set_aside_reason") == "It's another station's."
  })
}

test "a clerk can't read a colleague's figures in the reason that a sheet was set aside" {
  with_server(() => {
    team = scenes.set_up()
    _ = scenes.submit(team.observer, "A", "chapel")
    _ = scenes.enter(team.clerks[0], 1, [412, 98, 4])
    _ = scenes.enter(team.clerks[1], 1, [421, 98, 4])
    reason = `{"reason": "Efua typed 412 for Ama, and Kwame 421."}`
    expect team.analyst.post("/sheets/1/set-aside", reason).status() == 204
    _ = scenes.submit(team.observer, "A", "chapel")

    seen = team.clerks[1].get("/contests/1/sheets?station=A")
    expect seen.status() == 200 and not seen.contains("Efua typed")
    expect team.analyst.get("/contests/1/sheets?station=A").contains("Efua typed")
  })
}
