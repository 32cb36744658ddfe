import keys
import server/scenarios
import ./scenes { add_class, add_person, is_conflict, secretary, with_server }

with scenarios, Keys, keys.KeyChecks = scenes.server_keys()

test "a show belongs to the year of its date, and stays in it" {
  with_server(() => {
    (ann, id) = (add_person("Ann").client, scenes.add_show("2027-12-31", []))
    _ = scenes.add_show("2028-01-01", [])
    moved = secretary().put("/shows/{id}", `{"name":"Late Show","held_on":"2028-01-02"}`)
    expect is_conflict(moved, "another_year")
    expect secretary().put("/shows/{id}", `{"name":"Spring","held_on":"2027-04-03"}`).status()
      == 204
    expect ann.get("/years/2027/shows").body
      == `[{"id":1,"name":"Spring","held_on":"2027-04-03","year":2027,"stage":"entries"}]`

    expect secretary().post("/shows", `{"name":"Early","held_on":"0000-01-01"}`).status() == 400
    expect secretary().delete("/shows/{id}").status() == 204
    expect ann.get("/years/2027/shows").body == "[]"
  })
}

test "the secretary sets a show's classes and their prizes" {
  with_server(() => {
    (onions, leeks) = (add_class("Onions"), add_class("Leeks"))
    schedule = "/shows/{scenes.add_show("2027-08-14", [onions, leeks])}/classes"
    expect secretary().put("{schedule}/{onions}", `{"first_prize":7.25}`).status() == 204
    expect secretary().delete("{schedule}/{leeks}").status() == 204
    expect secretary().get(schedule).body
      == `[{"class_id":1,"name":"Onions","section":"Vegetables",`
        + `"first_prize":7.25,"second_prize":0.00,"third_prize":0.00,"awaits_judging":false}]`

    expect secretary().put("{schedule}/99", "\{}").status() == 404
    for prize in ["-1", "0.001", "1000000.01"] {
      expect secretary().put("{schedule}/{onions}", "\{\"first_prize\":{prize}}").status() == 400
    }
  })
}

test "a year may have 100 shows, whatever the other years have" {
  with_server(() => {
    for _ in 0..100 { _ = scenes.add_show("2027-08-14", []) }
    one_more = `{"name":"One More","held_on":"2027-09-04"}`
    expect is_conflict(secretary().post("/shows", one_more), "over_quota")
    expect secretary().post("/shows", one_more.replace("2027", "2028")).status() == 201
  })
}
