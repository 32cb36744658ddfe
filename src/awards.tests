import keys
import tasks
import server/scenarios { Reply, becomes_true, wait }
import server/test_db
import ./old_builds { old_cup, with_old_rows }
import ./scenes {
  Club, CupPoints, CupTerms, accepting, add_cup, hold_show, is_conflict, record_win, redefine_cup,
  secretary, set_stage, winners_of, with_club,
}
import ./summer_show { onion_terms, publish_and_award, with_onion_cup }

with scenarios, Keys, keys.KeyChecks = scenes.server_keys()

// Cup 1 is open and cup 2 is for novices. At show 1, in 2026, Ann beats Bo.
fn with_cups(scene: fn(Club)) {
  with_club(club => {
    _ = add_cup("Open Cup", CupTerms { class_ids: [1, 2], purse: 5 })
    _ = add_cup("Novice Cup", CupTerms { class_ids: [1], novices_only: true })
    _ = hold_show(club.judge, "2026-08-15", [(1, [club.ann, club.bo])])
    scene(club)
  })
}

fn count_winners() -> Int { secretary().get("/winners").int_at("items.size") }

test "a cup that's awarded, even a share of one, bars its winner from later novice cups" {
  with_cups(club => {
    Club { judge, ann, bo, cy } = club
    _ = hold_show(judge, "2026-09-12", [(2, [bo, ann])])
    expect scenes.award(2026).status() == 204
    expect winners_of(2026) == "Ann & Bo | Ann"

    _ = hold_show(judge, "2027-08-14", [(1, [bo, ann, cy])])
    expect scenes.award(2027).status() == 204
    expect winners_of(2027) == "Bo | Cy" and count_winners() == 5
  })
}

test "an awarded year doesn't change" {
  with_cups(club => {
    paths = ["/years/2026/cups", "/years/2026/cups/1", "/years/2026/cups/2"]
    before = paths.map(path => club.bo.client.get(path).body)
    _ = scenes.award(2026)

    expect is_conflict(set_stage(1, "judging"), "year_closed")
    expect is_conflict(secretary().delete("/winners/1"), "year_closed")
    for held_on in ["2026-12-01", "2025-12-01"] {
      body = json.object().put("name", "Forgotten").put("held_on", held_on).finish()
      expect is_conflict(secretary().post("/shows", body), "year_closed")
    }

    expect secretary().put("/cups/1", `{"name":"Leek Cup","class_ids":[2]}`).status() == 204
    expect secretary().delete("/cups/2").status() == 204
    _ = add_cup("New Cup", CupTerms { class_ids: [1] })
    expect paths.map(path => club.bo.client.get(path).body)
      == before.map(body => body.replace(`"is_final":false`, `"is_final":true`))
    expect secretary().get("/years/2026/cups/3").status() == 404
  })
}

test "years are awarded in order once their shows are published, and reopened in reverse" {
  with_cups(club => {
    expect is_conflict(scenes.award(2027), "no_shows")
    id = hold_show(club.judge, "2027-08-14", [(1, [club.ann])])
    expect is_conflict(scenes.award(2027), "earlier_year_open")
    expect scenes.award(2026).status() == 204
    expect is_conflict(scenes.award(2026), "year_closed")
    _ = set_stage(id, "judging")
    expect is_conflict(scenes.award(2027), "not_published")
    _ = set_stage(id, "published")
    expect scenes.award(2027).status() == 204

    expect is_conflict(scenes.reopen(2026), "later_year_closed")
    for year in [2027, 2026] { expect scenes.reopen(year).status() == 204 }

    expect scenes.reopen(2026).status() == 404
    expect count_winners() == 0
  })
}

test "an old win that comes to light can't be recorded until the novice cup is taken back" {
  with_cups(club => {
    _ = scenes.award(2026)
    expect record_win(club.ann, 2025).status() == 409
    _ = scenes.reopen(2026)
    expect record_win(club.ann, 2025).status() == 201
    expect scenes.award(2026).status() == 204
    expect winners_of(2026) == "Ann | Bo"
  })
}

test "an awarded cup can't be given another winner by hand, even if nobody won it" {
  with_cups(club => {
    unwon = add_cup("Coupe d'Été", CupTerms { class_ids: [3] })
    _ = scenes.award(2026)
    expect secretary().delete("/cups/{unwon}").status() == 204
    for cup in ["Open Cup", " novice CUP", "COUPE D'ÉTÉ"] {
      expect is_conflict(record_win(club.bo, 2026, cup), "year_closed")
    }

    expect count_winners() == 2
    expect record_win(club.bo, 2026, "President's Salver").status() == 201
    expect record_win(club.bo, 2025, "Open Cup").status() == 201
  })
}

test "a cup that has a winner by hand isn't awarded again that year" {
  with_cups(club => {
    _ = record_win(club.cy, 2025, "Open Cup")
    id = record_win(club.bo, 2026, "open cup").int_at("id")
    expect is_conflict(scenes.award(2026), "already_won")
    expect secretary().delete("/winners/{id}").status() == 204
    expect scenes.award(2026).status() == 204
  })
}

test "only a secretary awards or reopens a year" {
  with_cups(club => {
    others = [club.ann.client, club.judge.client]
    for client in others { expect client.post("/years/2026/awards", "").status() == 403 }
    expect scenes.award(2026).status() == 204
    for client in others { expect client.delete("/years/2026/awards").status() == 403 }
    expect count_winners() == 2
  })
}

// ## Reopening

// Whether the reply refuses to change the wins of just these cups.
fn names_just(reply: Reply, cups: [Str]) -> Bool {
  is_conflict(reply, "wins_would_change")
    and reply.text_at("error").contains(": {cups.join(", ")}.")
}

// Each member's prize money for 2025, as in "Ann 10.00, Bo 20.00".
fn owed() -> Text {
  money = secretary().get("/years/2025/prize-money")
  List
    .filled_by(money.int_at("members.size"), at => {
      "{money.text_at("members.{at}.name")} {money.json_at("members.{at}.total")}"
    })
    .join(", ")
}

test "reopening takes a cup away only if the secretary accepts that" {
  with_onion_cup(_ => {
    publish_and_award(2025)
    expect secretary().delete("/cups/1").status() == 204
    _ = add_cup("Rose Bowl", CupTerms { class_ids: [2], purse: 20 })
    expect names_just(scenes.reopen(2025), ["Onion Cup", "Rose Bowl"])
    expect secretary().get("/years/2025/cups").json_at("is_final") == "true"
    expect secretary().get("/winners").text_at("items.0.name") == "Ann"
    expect owed() == "Ann 10.00, Bo 0.00, Cy 0.00"

    _ = add_cup("onion cup", onion_terms)
    expect names_just(scenes.reopen(2025), ["Rose Bowl"])
    expect names_just(scenes.reopen(2025, "?accept_changes=false"), ["Rose Bowl"])
    expect scenes.reopen(2025, "?accept_changes=perhaps").status() == 400
    expect scenes.reopen(2025, accepting).status() == 204
    expect owed() == "Ann 10.00, Bo 20.00, Cy 0.00"
  })
}

const summer_terms = CupTerms { ..onion_terms, show: "Summer Show" }

fn redefine_onion_cup(name: Str, terms: CupTerms) {
  expect redefine_cup(1, name, terms).status() == 204
}

// 2025 is awarded, and the Onion Cup is for the Summer Show alone.
fn with_summer_cup(scene: fn(Club)) {
  with_onion_cup(club => {
    redefine_onion_cup("Onion Cup", summer_terms)
    publish_and_award(2025)
    scene(club)
  })
}

type HarmlessChange = nothing | member_name | points | unwon_cup

test "reopening goes ahead after a change that leaves the wins as they were" {
  change = each(HarmlessChange.all)
  with_summer_cup(club => {
    match change {
      :nothing => {}
      :member_name =>
        expect secretary().put("/accounts/{club.ann.id}", `{"name":"Ann Lee"}`).status() == 204
      :points => redefine_onion_cup("Onion Cup", CupTerms {
        ..summer_terms,
        points: CupPoints { first: 5, second: 3, third: 1 },
      })
      :unwon_cup => _ = add_cup("Junior Cup", CupTerms { class_ids: [1], max_age: 16 })
    }

    expect scenes.reopen(2025).status() == 204
  })
}

test "reopening is refused after a change to a cup's purse, its name or its show's name" {
  with_summer_cup(_ => {
    redefine_onion_cup("Onion Cup", CupTerms { ..summer_terms, purse: 12 })
    expect names_just(scenes.reopen(2025), ["Onion Cup"])
    redefine_onion_cup("Allium Cup", summer_terms)
    expect names_just(scenes.reopen(2025), ["Onion Cup", "Allium Cup"])
    redefine_onion_cup("Onion Cup", summer_terms)
    scenes.rename_show(1, "Gala")
    expect names_just(scenes.reopen(2025), ["Onion Cup"])
  })
}

test "reopening counts each win of two stored cups whose names match" {
  twins: List<Sql> = [
    "insert into class values (1, 'Onions', 'onions', 'Vegetables', 'vegetables')",
    old_cup("Onion Cup", [1], purse: 10),
    old_cup("Onion  Cup", [1], purse: 10),
  ]
  with_old_rows(:before_ignoring_spaces, twins, () => {
    (jo, ann) = (scenes.add_person("Jo", "judge"), scenes.add_person("Ann"))
    _ = hold_show(jo, "2025-08-16", [(1, [ann])])
    expect scenes.award(2025).status() == 204 and scenes.reopen(2025).status() == 204
    expect scenes.award(2025).status() == 204 and secretary().delete("/cups/2").status() == 204
    expect names_just(scenes.reopen(2025), ["Onion Cup", "Onion  Cup"])
  })
}

test "any other refusal to reopen comes first, and can't be accepted" {
  with_summer_cup(club => {
    redefine_onion_cup("Onion Cup", CupTerms { ..summer_terms, purse: 12 })
    _ = hold_show(club.judge, "2026-08-15", [(1, [club.bo])])
    expect scenes.award(2026).status() == 204
    for query in ["", accepting] {
      expect is_conflict(scenes.reopen(2025, query), "later_year_closed")
      expect scenes.reopen(2024, query).status() == 404
    }
  })
}

test "a member who is renamed after an award has the old name in its tables until it's reopened" {
  with_onion_cup(club => {
    publish_and_award(2025)
    expect secretary().put("/accounts/{club.ann.id}", `{"name":"Ann Lee"}`).status() == 204
    expect winners_of(2025) == "Ann"
    expect secretary().get("/years/2025/cups/1").text_at("winners.0.name") == "Ann"
    expect owed() == "Ann Lee 10.00, Bo 0.00, Cy 0.00"
    expect secretary().get("/winners").text_at("items.0.name") == "Ann Lee"

    expect scenes.reopen(2025).status() == 204
    expect winners_of(2025) == "Ann Lee"
    expect secretary().get("/years/2025/cups/1").text_at("winners.0.name") == "Ann Lee"
    expect owed() == "Ann Lee 10.00, Bo 0.00, Cy 0.00"
  })
}

test "a year without shows is closed by a later award, but isn't itself awarded" {
  with_summer_cup(_ => {
    expect secretary().get("/years/2024/cups").body
      == `{"is_final":false,"waiting_for_years":[],"cups_without_show":[1],`
        + `"cups":[{"cup_id":1,"name":"Onion Cup","winners":[],"tie_breaks":[]}]}`
    expect secretary().get("/years/2024/prize-money").body
      == `{"is_final":false,"waiting_for_years":[],"total":0.00,"members":[]}`
    expect is_conflict(scenes.award(2024), "no_shows")
    expect scenes.reopen(2024).status() == 404
    late = secretary().post("/shows", `{"name":"Summer Show","held_on":"2024-08-17"}`)
    expect is_conflict(late, "year_closed")
  })
}

// ## Races and failures

test "two secretaries who award at once record the winners once" {
  with_cups(_ => {
    expect tasks.map_index(2, _ => scenes.award(2026).status()).sorted() == [204, 409]
    expect count_winners() == 2
  })
}

test "an old win that's recorded during the award is either heeded or refused" {
  with_cups(club => {
    head_start = each(0ms, 1ms, 5ms)
    statuses = tasks.map_index(2, i => {
      if i == 0 { return scenes.award(2026).status() }
      wait(head_start)
      record_win(club.ann, 2025).status()
    })

    expect [([204, 201], "Ann | Bo"), ([204, 409], "Ann | Ann")].any(((answers, winners)) => {
      statuses == answers and winners_of(2026) == winners
    })
  })
}

test "a cup that's recorded by hand during the award goes to only one of them" {
  with_cups(club => {
    statuses = tasks.map_index(2, i => {
      if i == 0 { return scenes.award(2026).status() }
      record_win(club.bo, 2026, "Open Cup").status()
    })

    expect statuses == [204, 409] or statuses == [409, 201]
  })
}

test "a show can't be sent back to its judges while its year is being awarded" {
  with_cups(_ => {
    statuses = tasks.map_index(2, i => {
      if i == 0 { scenes.award(2026).status() } else { set_stage(1, "judging").status() }
    })

    expect statuses.sorted() == [204, 409]
    expect count_winners() == if statuses[0] == 204 { 2 } else { 0 }
  })
}

test "of two secretaries who reopen at once, only one who accepts the changes makes them" {
  with_cups(_ => {
    _ = (scenes.award(2026), secretary().delete("/cups/1"))
    queries = each(["", accepting], [accepting, ""])
    statuses = tasks.map_index(2, i => scenes.reopen(2026, queries[i]).status())
    for i, query in queries {
      expect if query == accepting { statuses[i] == 204 } else { statuses[i] is 404 | 409 }
    }

    expect count_winners() == 0
  })
}

test "whatever fails during an award, it's saved whole or not at all" {
  set_time_limit(5m)
  with_cups(_ => {
    _ = simulate(() => scenes.award(2026))
    expect becomes_true(5m, () => secretary().get("/years/2026/cups").end is :status(200))
    is_final = secretary().get("/years/2026/cups").json_at("is_final") == "true"
    expect count_winners() == if is_final { 2 } else { 0 }
    expect scenes.award(2026).status() == if is_final { 409 } else { 204 }
    expect winners_of(2026) == "Ann | Ann" and count_winners() == 2
  })
}

test "the database itself keeps an awarded year's shows published" {
  with_cups(_ => {
    _ = scenes.award(2026)
    with db.Pool = db.new_pool(), db.Db = test_db.of_scene() {
      expect db.execute("update show set name = 'Renamed'") == 1
      expect db.execute("update show set stage = 'judging'") fails error.Error { status: 500, .. }
    }
  })
}

test "the database itself refuses to alter what an awarded year gave out" {
  with_cups(club => {
    _ = hold_show(club.judge, "2027-08-14", [(1, [club.cy])])
    for year in [2026, 2027] { expect scenes.award(year).status() == 204 }
    with db.Pool = db.new_pool(), db.Db = test_db.of_scene() {
      expect db.execute("insert into exhibit values (1, 1, 3, {club.cy.id})") == 1
      refused: List<sql.Statement> = [
        "delete from awarded_year where year = 2026",
        "insert into show (name, held_on) values ('Forgotten', '2025-08-16')",
        "update awarded_cup set trophy = ''",
        "delete from awarded_cup where cup_id = 1",
        "update winner set cup = 'Another Cup'",
        "delete from winner where year = 2026",
        "insert into placed values (1, 1, 'third', 3)",
        "update placed set place = 'third' where place = 'second'",
        "delete from placed where place = 'second'",
        "update exhibit set member_id = {club.cy.id}",
        "update show_class set third_prize = 1",
        "update show set held_on = '2027-08-14'",
      ]
      for statement in refused {
        expect db.execute(statement) fails error.Error { status: 500, .. }
      }
    }
  })
}
