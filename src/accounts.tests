import keys
import server/scenarios { anonymous }
import ./scenes { is_conflict, secretary, with_server }

with scenarios, Keys, keys.KeyChecks = scenes.server_keys()

test "the secretary adds an account, and a stranger can't" {
  with_server(() => {
    body = `{"name":"Ann","role":"member","born":1961}`
    expect anonymous().post("/accounts", body).status() == 401
    expect secretary().post("/accounts", body).body
      == `{"id":2,"name":"Ann","role":"member","born":1961}`
  })
}

test "a member can't be added twice, however the name is typed" {
  with_server(() => {
    expect secretary().post("/accounts", `{"name":"Zoë","role":"member"}`).status() == 201
    again = secretary().post("/accounts", `{"name":" ZOË ","role":"member"}`)
    expect is_conflict(again, "name_taken")
    expect secretary().post("/accounts", `{"name":"Zoë","role":"secretary"}`).status() == 201
  })
}
