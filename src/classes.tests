import keys
import server/scenarios
import ./scenes { add_person, is_conflict, secretary, with_server }

with scenarios, Keys, keys.KeyChecks = scenes.server_keys()

test "the secretary keeps the classes, and everyone can read them" {
  with_server(() => {
    (judge, id) = (add_person("Jo", "judge").client, scenes.add_class("Onoins"))
    body = `{"name":"Onions","section":"Vegetables"}`
    expect judge.put("/classes/{id}", body).status() == 403
    expect secretary().put("/classes/{id}", body).status() == 204
    expect is_conflict(secretary().post("/classes", body.lower_ascii()), "name_taken")
    expect judge.get("/classes").body == `[{"id":1,"name":"Onions","section":"Vegetables"}]`
  })
}
