import keys
import tasks
import server/scenarios { Reply, anonymous, wait }
import ./scenes { Person, add_person, is_conflict, secretary, with_server }

with scenarios, Keys, keys.KeyChecks = scenes.server_keys()

test "the secretary adds an account, and a stranger can't" {
  with_server(() => {
    body = `{"name":"Ann","role":"member","born":1961}`
    expect anonymous().post("/accounts", body).status() == 401
    expect secretary().post("/accounts", body).body
      == `{"id":2,"name":"Ann","role":"member","born":1961}`
  })
}

test "a member can't be added twice, however the name is typed" {
  with_server(() => {
    expect secretary().post("/accounts", `{"name":"Zoë","role":"member"}`).status() == 201
    again = secretary().post("/accounts", `{"name":" ZOË ","role":"member"}`)
    expect is_conflict(again, "name_taken")
    expect secretary().post("/accounts", `{"name":"Zoë","role":"secretary"}`).status() == 201
  })
}

test "only a secretary hands out tokens, and a new token ends the last one" {
  with_server(() => {
    (ann, sam) = (add_person("Ann"), add_person("Sam", "secretary"))
    expect ann.client.post("/accounts/{ann.id}/token", "").status() == 403
    expect sam.client.get("/accounts").int_at("size") == 3
    expect secretary().post("/accounts/{sam.id}/token", "").status() == 201
    expect sam.client.get("/accounts").status() == 401
    expect secretary().post("/accounts/99/token", "").status() == 404
  })
}

test "the first secretary isn't given a new token, since it couldn't end ADMIN_TOKEN" {
  with_server(() => {
    sam = add_person("Sam", "secretary")
    expect is_conflict(sam.client.post("/accounts/1/token", ""), "token_is_a_setting")
  })
}

test "a name and a year of birth can be corrected, but not a role" {
  with_server(() => {
    (ann, _) = (add_person("An"), add_person("Bo"))
    path = "/accounts/{ann.id}"
    expect secretary().put(path, `{"name":"Ann","born":2015}`).status() == 204
    expect secretary().put(path, `{"name":"Ann","role":"judge"}`).status() == 400
    expect secretary().put(path, `{"name":"bo"}`).status() == 409
    expect secretary().get("/accounts").json_at("1")
      == `{"id":2,"name":"Ann","role":"member","born":2015}`
  })
}

// The clock starts in 2027.
test "a year of birth that hasn't begun is refused" {
  with_server(() => {
    added = secretary().post("/accounts", `{"name":"Ann","role":"member","born":2961}`)
    expect added.status() == 400 and added.text_at("code") == "future_year"

    path = "/accounts/{add_person("Ann").id}"
    expect secretary().put(path, `{"name":"Ann","born":2028}`).text_at("code") == "future_year"
    expect secretary().put(path, `{"name":"Ann","born":2027}`).status() == 204
  })
}

// ## A token that ends during a request

// The person is signed in, and then their token is replaced before the body has all arrived.
fn Person.call_as_token_ends(self, method: Str, path: Str, body: Str) -> Reply {
  (reply, _) = tasks.all(
    () => @client.with_slow_body(1s).call(method, path, body),
    () => {
      wait(100ms)
      expect secretary().post("/accounts/{@id}/token", "").status() == 201
    },
  )

  reply
}

test "a secretary whose token is replaced can't use it to get another" {
  with_server(() => {
    sam = add_person("Sam", "secretary")
    expect sam.call_as_token_ends("POST", "/accounts/{sam.id}/token", "\{}").status() == 401
  })
}

// The caller is checked before the path's rows and the body, so those needn't be valid.
const writes_by_role: List<(Str, List<Str>)> = [
  ("judge", ["PUT /shows/1/classes/1/judging"]),
  ("member", ["POST /shows/1/classes/1/exhibits", "DELETE /shows/1/classes/1/exhibits/1"]),
  (
    "secretary",
    [
      "POST /accounts",
      "PUT /accounts/1",
      "POST /accounts/2/token",
      "POST /classes",
      "PUT /classes/1",
      "POST /shows",
      "PUT /shows/1",
      "DELETE /shows/1",
      "PUT /shows/1/stage",
      "PUT /shows/1/classes/1",
      "DELETE /shows/1/classes/1",
      "POST /shows/1/classes/1/exhibits",
      "DELETE /shows/1/classes/1/exhibits/1",
      "POST /cups",
      "PUT /cups/1",
      "DELETE /cups/1",
      "POST /winners",
      "DELETE /winners/1",
      "POST /years/2027/awards",
      "DELETE /years/2027/awards",
    ],
  ),
]

test "no write begins once its token is replaced, whatever the role or the route" {
  (role, routes) = each(writes_by_role)
  with_server(() => {
    for route in routes {
      [method, path] = route.words().list() else panic("a route is a method and a path")
      expect add_person(route, role).call_as_token_ends(method, path, "\{}").status() == 401
    }
  })
}
