import keys
import server/scenarios
import ./scenes { add_class, add_person, hold_show, is_conflict, set_stage, with_server }

with scenarios, Keys, keys.KeyChecks = scenes.server_keys()

test "members see the names and prizes only while the show is published" {
  with_server(() => {
    (jo, ann, bo) = (add_person("Jo", "judge"), add_person("Ann"), add_person("Bo"))
    id = hold_show(jo, "2027-08-14", [(add_class("Onions"), [ann, bo, ann])])
    results = bo.client.get("/shows/{id}/results")
    expect results.json_at("0")
      == `{"class_id":1,"class":"Onions","place":"first","number":1,`
        + `"member_id":3,"name":"Ann","prize":3.00}`
    expect results.text_at("1.name") == "Bo" and results.json_at("1.prize") == "2.00"
    expect results.text_at("2.name") == "Ann" and results.json_at("2.prize") == "0.50"
    expect jo.client.get("/shows/{id}/results").status() == 403

    _ = set_stage(id, "judging")
    expect is_conflict(bo.client.get("/shows/{id}/results"), "wrong_stage")
  })
}
