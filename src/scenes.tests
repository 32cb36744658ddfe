// Steps for the tests that run the real server beside an empty database.
import format { Flat }
import json { Json }
import keys { FakeKeys }
import server/db { Schema }
import server/scenarios { Reply, TestClient, as_user }
import server/test_db
import ./database
import ./main

const admin_token: Str = "the secretary's token for tests"

// The test database accepts any client, so its password is empty.
pub fn server_keys() -> FakeKeys {
  FakeKeys.with_keys([("DATABASE_URL", "".bytes), ("ADMIN_TOKEN", admin_token.bytes)])
}

pub fn with_server(scene: fn()) { test_db.run(main.main, database.Migrations.steps, scene) }

pub fn with_token(name: Str, token: Str) -> TestClient {
  as_user(name).with_header("authorization", "Bearer {token}")
}

pub fn secretary() -> TestClient { with_token("secretary", admin_token) }

pub fn is_conflict(reply: Reply, code: Str) -> Bool {
  reply.status() == 409 and reply.text_at("code") == code
}

pub data Person { id: Int, client: TestClient }

pub fn add_account(name: Str, role: Str) -> Int {
  body = json.object().put("name", name).put("role", role).finish()
  secretary().post("/accounts", body).int_at("id")
}

pub fn add_person(name: Str, role: Str = "member") -> Person {
  id = add_account(name, role)
  token = secretary().post("/accounts/{id}/token", "").text_at("token")
  Person { id, client: with_token(name, token) }
}

pub fn add_class(name: Str, section: Str = "Vegetables") -> Int {
  body = json.object().put("name", name).put("section", section).finish()
  secretary().post("/classes", body).int_at("id")
}

// Each class pays 3.00, 2.00 and 0.50.
pub fn add_show(held_on: Str, class_ids: [Int], name: Str = "Summer Show") -> Int {
  body = json.object().put("name", name).put("held_on", held_on).finish()
  id = secretary().post("/shows", body).int_at("id")
  for class_id in class_ids {
    prizes = `{"first_prize":3,"second_prize":2,"third_prize":0.50}`
    expect secretary().put("/shows/{id}/classes/{class_id}", prizes).status() == 204
  }

  id
}

// The show keeps its date.
pub fn rename_show(id: Int, name: Str) {
  held_on = test_db.rows("select held_on from show where id = {id}")[0][0]
  body = json.object().put("name", name).put("held_on", held_on).finish()
  expect secretary().put("/shows/{id}", body).status() == 204
}

pub fn Person.enter(self, show_id: Int, class_id: Int) -> Reply {
  @client.post("/shows/{show_id}/classes/{class_id}/exhibits", "\{}")
}

pub fn set_stage(show_id: Int, stage: Str) -> Reply {
  secretary().put("/shows/{show_id}/stage", json.object().put("stage", stage).finish())
}

pub fn publish(show_id: Int) { expect set_stage(show_id, "published").status() == 204 }

// Runs a whole show. Each class is listed with the members who take its places, first to third.
pub fn hold_show(judge: Person, held_on: Str, classes: [(Int, List<Person>)]) -> Int {
  id = judge_show(judge, held_on, classes)
  publish(id)
  id
}

// The same, but it leaves the show at `judging`.
pub fn judge_show(
  judge: Person,
  held_on: Str,
  classes: [(Int, List<Person>)],
  name: Str = "Summer Show",
) -> Int {
  id = add_show(held_on, classes.map(class => class.0), name)
  for (class_id, placed) in classes {
    for member in placed { expect member.enter(id, class_id).status() == 201 }
  }

  _ = set_stage(id, "judging")
  for (class_id, placed) in classes {
    var placings = json.object()
    for at in 0..placed.size {
      placings = placings.put(["first", "second", "third"][at], at + 1)
    }

    path = "/shows/{id}/classes/{class_id}/judging"
    expect judge.client.put(path, placings.finish()).status() == 204
  }

  id
}

pub fn record_win(member: Person, year: Int, cup: Str = "Old Cup") -> Reply {
  body = json.object().put("year", year).put("cup", cup).put("member_id", member.id).finish()
  secretary().post("/winners", body)
}

pub data Club { judge: Person, ann: Person, bo: Person, cy: Person }

// Classes 1 and 2 are vegetables, and 3 is flowers.
pub fn with_club(scene: fn(Club)) {
  with_server(() => {
    _ = (add_class("Onions"), add_class("Leeks", "vegetables"), add_class("Sweet peas", "Flowers"))
    scene(Club {
      judge: add_person("Jo", "judge"),
      ann: add_person("Ann"),
      bo: add_person("Bo"),
      cy: add_person("Cy"),
    })
  })
}

pub type Amount = Decimal(2)
pub data CupPoints { first: Int, second: Int, third: Int }

// A term that's none isn't sent, so it gets the server's default.
pub data CupTerms {
  class_ids: List<Int>,
  show: Text? = none,
  awarded_for: Text? = none,
  points: CupPoints? = none,
  best_results: Int? = none,
  ties_on: Text? = none,
  min_classes: Int? = none,
  min_sections: Int? = none,
  novices_only: Bool? = none,
  max_age: Int? = none,
  purse: Amount? = none,
}

data NamedCup is Json { name: Text, terms: Flat<CupTerms> }

pub fn cup_json(name: Str, terms: CupTerms) -> Text {
  json.encode(NamedCup { name, terms: Flat(terms) })
}

pub fn add_cup(name: Str, terms: CupTerms) -> Int {
  secretary().post("/cups", cup_json(name, terms)).int_at("id")
}

pub fn redefine_cup(id: Int, name: Str, terms: CupTerms) -> Reply {
  secretary().put("/cups/{id}", cup_json(name, terms))
}

// Each exhibit is a class's id and a number.
pub fn choices_json(exhibits: [(Int, Int)]) -> Text {
  listed = exhibits.map(((class_id, number)) => {
    json.object().put("class_id", class_id).put("number", number).finish()
  })

  "[{listed.join(",")}]"
}

pub fn Person.choose(self, show_id: Int, cup_id: Int, exhibits: [(Int, Int)]) -> Reply {
  @client.put("/shows/{show_id}/cups/{cup_id}/choices", "\{\"choices\":{choices_json(exhibits)}}")
}

// Each cup's winners, as in "Ann | Bo & Cy | ", where nobody has won the third cup.
pub fn winners_of(year: Int) -> Text {
  table = secretary().get("/years/{year}/cups")
  List
    .filled_by(table.int_at("cups.size"), cup => {
      winners = "cups.{cup}.winners"
      List
        .filled_by(table.int_at("{winners}.size"), at => table.text_at("{winners}.{at}.name"))
        .join(" & ")
    })
    .join(" | ")
}

pub fn award(year: Int) -> Reply { secretary().post("/years/{year}/awards", "") }

// A query for `reopen`.
pub const accepting: Str = "?accept_changes=true"

pub fn reopen(year: Int, query: Str = "") -> Reply {
  secretary().delete("/years/{year}/awards{query}")
}
