import keys
import server/scenarios
import ./scenes { add_contest, add_person, admin, test_keys, with_server }

with scenarios
with Keys, keys.KeyChecks = test_keys()

expect media_type_of([0xff, 0xd8, 0xff, 0xe0]) == "image/jpeg"
expect media_type_of([0x89, 'P', 'N', 'G', 13, 10]) == "image/png"
expect media_type_of("RIFF1234WEBPVP8") == "image/webp"
expect media_type_of("RIFF1234WAVE") is none

test "a clerk can see a sheet, but another observer can't" {
  with_server(() => {
    _ = add_contest()
    (abena, kojo) = (add_person("abena", :observer), add_person("kojo", :observer))
    id = scenes.submit(abena, "A", "chapel").int_at("id")

    expect add_person("efua", :clerk).get("/sheets/{id}/picture").body == "%PDF-chapel"
    expect abena.get("/contests/1/sheets?station=A").text_at("items.0.status") == "open"
    expect abena.get("/contests/1/sheets?station=B").int_at("items.size") == 0
    expect kojo.get("/sheets/{id}/picture").status() == 404
    expect kojo.get("/contests/1/sheets").int_at("items.size") == 0
  })
}

test "a sheet has to be a picture, for a station in the register, and within the quota" {
  with_server(() => {
    _ = add_contest()
    abena = add_person("abena", :observer)
    expect abena.post("/contests/1/stations/A/sheets", "<script>", :text).status() == 415
    expect scenes.submit(abena, "D", "clinic").status() == 404
    for number in 0..20 { expect scenes.submit(abena, "A", "{number}").status() == 201 }
    expect scenes.submit(abena, "A", "one more").text_at("code") == "too_many_copies"
  })
}

test "a picture can't be filed under a second station until the first is set aside" {
  with_server(() => {
    _ = add_contest()
    (abena, kojo) = (add_person("abena", :observer), add_person("kojo", :observer))
    id = scenes.submit(abena, "A", "school").int_at("id")
    expect scenes.submit(kojo, "B", "school").text_at("code") == "duplicate_picture"

    expect scenes.set_aside(admin(), id).status() == 204
    expect scenes.set_aside(admin(), id).text_at("code") == "already_set_aside"
    expect scenes.submit(kojo, "B", "school").status() == 201

    kept = abena.get("/contests/1/sheets?status=set_aside")
    expect kept.text_at("items.0.set_aside_reason") == "It's another station's."
  })
}

test "a clerk can't read a colleague's figures in the reason that a sheet was set aside" {
  with_server(() => {
    team = scenes.set_up()
    _ = scenes.submit(team.observer, "A", "chapel")
    _ = scenes.enter(team.clerks[0], 1, [412, 98, 4])
    _ = scenes.enter(team.clerks[1], 1, [421, 98, 4])
    reason = `{"reason": "Efua typed 412 for Ama, and Kwame 421."}`
    expect team.analyst.post("/sheets/1/set-aside", reason).status() == 204
    _ = scenes.submit(team.observer, "A", "chapel")

    seen = team.clerks[1].get("/contests/1/sheets?station=A")
    expect seen.status() == 200 and not seen.contains("Efua typed")
    expect team.analyst.get("/contests/1/sheets?station=A").contains("Efua typed")
  })
}
