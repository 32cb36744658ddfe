// Tests that find every route by themselves, including any that's added later.
import codec
import keys
import sha256
import sql
import server/access_test { Customer }
import server/request_search
import server/scenarios { TestClient }
import server/test_db
import ./scenes { CupTerms, Person, add_class, add_show, secretary, set_stage, with_server }

with scenarios, Keys, keys.KeyChecks = scenes.server_keys()

const secretary_writes: Str = "POST PUT DELETE /accounts/* /classes/* /cups/* /winners/* /years/*"

const judge_routes: Str = "/healthz /classes /years/:year/shows /shows/:id/classes "
  + "/shows/:id/classes/:class_id/judging /shows/:id/cups /shows/:id/cups/:cup_id/choices"

// The test makes up names from the set-up's first, which is the judge's. It gives the same ones to
// new members and to new best-exhibit cups, whose names a judge is rightly shown.
const member_names: sql.Sql =
  "select name from account where role = 'member' and name not like '% the judge'"

// The search repeats the set-up's requests, and a repeated request for a token would sign its owner
// out. So this saves the token's hash directly.
fn add_person(name: Str, role: Str = "member") -> Person {
  id = scenes.add_account(name, role)
  token = codec.hex(sha256.sha256(name))
  with db.Pool = db.new_pool(), db.Db = test_db.of_scene() {
    _ = db.must_change(
      "update account set token_hash = sha256({token.bytes}) where id = {id}"
    ) catch e {
      panic("couldn't save a token: {e}")
    }
  }

  Person { id, client: scenes.with_token(name, token) }
}

// Everyone is in the one club, so these tests are about roles. This leaves a show at each stage.
fn set_up(name: Str) -> Customer {
  (judge, member) = (add_person("{name} the judge", "judge"), add_person("{name} the member"))
  (rival, class_id) = (add_person("{name} the rival"), add_class("{name}'s onions"))
  _ = scenes.add_cup("{name}'s cup", CupTerms { class_ids: [class_id], novices_only: true })
  _ = scenes.record_win(rival, 2020)
  _ = scenes.hold_show(judge, "2026-08-15", [(class_id, [rival, member])])

  (judged, open) = (add_show("2027-06-12", [class_id], "Gala"), add_show("2027-08-14", [class_id]))
  for show_id in [judged, open] {
    _ = (member.enter(show_id, class_id), rival.enter(show_id, class_id))
  }

  withdrawn = rival.enter(open, class_id).int_at("number")
  _ = secretary().delete("/shows/{open}/classes/{class_id}/exhibits/{withdrawn}")
  spare = "/shows/{open}/classes/{add_class("{name}'s leeks")}"
  _ = (secretary().put(spare, "\{}"), secretary().delete(spare), secretary().put(spare, "\{}"))
  _ = set_stage(judged, "judging")
  _ = judge.client.put("/shows/{judged}/classes/{class_id}/judging", `{"first":1}`)
  _ = judge.client.get("/shows/{judged}/classes/{class_id}/judging")
  terms = CupTerms { class_ids: [class_id], show: "Gala", awarded_for: "best_exhibit" }
  best = scenes.add_cup("{name}'s best", terms)
  _ = scenes.redefine_cup(best, "{name}'s best", CupTerms { ..terms, novices_only: true })
  _ = (judge.choose(judged, best, [(class_id, 1)]), judge.client.get("/shows/{judged}/cups"))
  _ = (scenes.award(2026), scenes.reopen(2026))

  others: List<TestClient> = [member.client, judge.client]
  Customer {
    people: [secretary(), member.client, judge.client],
    refused: [
      (member.client, secretary_writes),
      (member.client, "GET /accounts /shows/:id/cups"),
      (judge.client, "/* except {judge_routes}"),
      (judge.client, secretary_writes),
    ],
    never_sees: [([judge.client], member_names)],
    never_changes: [
      ([secretary(), member.client], "select * from placed"),
      ([member.client], "select * from choice"),
      ([member.client], "select * from exhibit where member_id <> {member.id}"),
      (others, "select * from show"),
      (others, "select show_id, class_id, first_prize, second_prize, third_prize from show_class"),
    ],
  }
}

test "each role can do only its own job" {
  set_time_limit(10m)
  access_test.run(with_server, set_up, [:shared("/*")], read_rows: test_db.rows)
}

// A search makes hundreds of calls to Postgres for each request, so this is one short search.
test "no run of requests panics or breaks one of the database's rules" {
  set_time_limit(10m)
  request_search.run(with_server, 0, set_up, requests: 250)
}

// ## A search among awarded years
// The search above can't award a year, since it repeats parts of its set-up, and so leaves that
// year with unpublished shows. This one starts from shows that were held before its set-up.

// A search follows an id from a reply to a later request by its value. So each table's ids start
// far from the others', and from the exhibits' numbers.
fn spread_ids() {
  with db.Pool = db.new_pool(), db.Db = test_db.of_scene() {
    for at, name in ["account", "class", "show", "cup", "winner"] {
      last_id = 10_000 * (at + 1)
      _ = db.execute_one<Int>(
        "select setval(pg_get_serial_sequence({name}, 'id'), {last_id})"
      ) catch e {
        panic("couldn't move the ids: {e}")
      }
    }
  }
}

// 2025 is awarded, and 2026 is ready to be.
fn with_two_years(scene: fn()) {
  with_server(() => {
    spread_ids()
    (judge, ann, bo) = (add_person("Jo", "judge"), add_person("Ann"), add_person("Bo"))
    onions = add_class("Onions")
    _ = scenes.add_cup("Novice Cup", CupTerms { class_ids: [onions], novices_only: true })
    for year in [2025, 2026] {
      _ = scenes.hold_show(judge, "{year}-08-15", [(onions, [ann, bo])])
    }

    expect scenes.award(2025).status() == 204
    scene()
  })
}

fn award_and_reopen(name: Str) -> Customer {
  member = add_person("{name} the member")
  expect scenes.award(2026).status() == 204
  expect secretary().delete("/winners/{scenes.record_win(member, 2020).int_at("id")}").status()
    == 204
  for year in [2026, 2025] { expect scenes.reopen(year).status() == 204 }

  // This shows the search how to unpublish a show, which it can then try on an awarded year's.
  show_id = secretary().get("/years/2025/shows").int_at("0.id")
  for stage in ["judging", "published"] { expect set_stage(show_id, stage).status() == 204 }
  expect scenes.award(2025).status() == 204
  _ = secretary().get("/winners")

  onions = secretary().get("/classes").int_at("0.id")
  open = add_show("2027-08-14", [onions])
  for _ in 0..3 { _ = member.enter(open, onions) }
  expect member.client.delete("/shows/{open}/classes/{onions}/exhibits/3").status() == 204

  judge = add_person("{name} the judge", "judge")
  gala = scenes.judge_show(judge, "2027-06-12", [(onions, [member])], "Gala")
  terms = CupTerms { class_ids: [onions], show: "Gala", awarded_for: "best_exhibit" }
  expect judge.choose(gala, scenes.add_cup("{name}'s best", terms), [(onions, 1)]).status() == 204
  Customer { people: [secretary(), member.client, judge.client] }
}

test "no run of requests breaks a rule as years are awarded and reopened" {
  set_time_limit(20m)
  searched_above: List<Str> = ["DELETE /shows/:id"]
  request_search.run(with_two_years, 0, award_and_reopen, except: searched_above, requests: 250)
}
