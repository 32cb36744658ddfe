import keys
import tasks
import server/scenarios { becomes_true, wait }
import server/test_db
import ./scenes {
  Club, add_cup, hold_show, is_conflict, record_win, secretary, set_stage, winners_of, with_club,
}

with scenarios, Keys, keys.KeyChecks = scenes.server_keys()

// Cup 1 is open and cup 2 is for novices. At show 1, in 2026, Ann beats Bo.
fn with_cups(scene: fn(Club)) {
  with_club(club => {
    _ = add_cup("Open Cup", `"class_ids":[1,2],"purse":5`)
    _ = add_cup("Novice Cup", `"class_ids":[1],"novices_only":true`)
    _ = hold_show(club.judge, "2026-08-15", [(1, [club.ann, club.bo])])
    scene(club)
  })
}

fn count_winners() -> Int { secretary().get("/winners").int_at("items.size") }

test "a cup that's awarded, even a share of one, bars its winner from later novice cups" {
  with_cups(club => {
    Club { judge, ann, bo, cy } = club
    _ = hold_show(judge, "2026-09-12", [(2, [bo, ann])])
    expect scenes.award(2026).status() == 204
    expect winners_of(2026) == "Ann & Bo | Ann"

    _ = hold_show(judge, "2027-08-14", [(1, [bo, ann, cy])])
    expect scenes.award(2027).status() == 204
    expect winners_of(2027) == "Bo | Cy" and count_winners() == 5
  })
}

test "an awarded year doesn't change" {
  with_cups(club => {
    paths = ["/years/2026/cups", "/years/2026/cups/1", "/years/2026/cups/2"]
    before = paths.map(path => club.bo.client.get(path).body)
    _ = scenes.award(2026)

    expect is_conflict(set_stage(1, "judging"), "year_closed")
    expect is_conflict(secretary().delete("/winners/1"), "year_closed")
    for held_on in ["2026-12-01", "2025-12-01"] {
      body = json.object().put("name", "Forgotten").put("held_on", held_on).finish()
      expect is_conflict(secretary().post("/shows", body), "year_closed")
    }

    expect secretary().put("/cups/1", `{"name":"Leek Cup","class_ids":[2]}`).status() == 204
    expect secretary().delete("/cups/2").status() == 204
    _ = add_cup("New Cup", `"class_ids":[1]`)
    expect paths.map(path => club.bo.client.get(path).body)
      == before.map(body => body.replace(`"is_final":false`, `"is_final":true`))
    expect secretary().get("/years/2026/cups/3").status() == 404
  })
}

test "years are awarded in order once their shows are published, and reopened in reverse" {
  with_cups(club => {
    expect is_conflict(scenes.award(2027), "no_shows")
    id = hold_show(club.judge, "2027-08-14", [(1, [club.ann])])
    expect is_conflict(scenes.award(2027), "earlier_year_open")
    expect scenes.award(2026).status() == 204
    expect is_conflict(scenes.award(2026), "year_closed")
    _ = set_stage(id, "judging")
    expect is_conflict(scenes.award(2027), "not_published")
    _ = set_stage(id, "published")
    expect scenes.award(2027).status() == 204

    expect is_conflict(secretary().delete("/years/2026/awards"), "later_year_closed")
    for year in [2027, 2026] {
      expect secretary().delete("/years/{year}/awards").status() == 204
    }

    expect secretary().delete("/years/2026/awards").status() == 404
    expect count_winners() == 0
  })
}

test "an old win that comes to light can't be recorded until the novice cup is taken back" {
  with_cups(club => {
    _ = scenes.award(2026)
    expect record_win(club.ann, 2025).status() == 409
    _ = secretary().delete("/years/2026/awards")
    expect record_win(club.ann, 2025).status() == 201
    expect scenes.award(2026).status() == 204
    expect winners_of(2026) == "Ann | Bo"
  })
}

test "an awarded cup can't be given another winner by hand, even if nobody won it" {
  with_cups(club => {
    unwon = add_cup("Coupe d'Été", `"class_ids":[3]`)
    _ = scenes.award(2026)
    expect secretary().delete("/cups/{unwon}").status() == 204
    for cup in ["Open Cup", " novice CUP", "COUPE D'ÉTÉ"] {
      expect is_conflict(record_win(club.bo, 2026, cup), "year_closed")
    }

    expect count_winners() == 2
    expect record_win(club.bo, 2026, "President's Salver").status() == 201
    expect record_win(club.bo, 2025, "Open Cup").status() == 201
  })
}

test "a cup that has a winner by hand isn't awarded again that year" {
  with_cups(club => {
    _ = record_win(club.cy, 2025, "Open Cup")
    id = record_win(club.bo, 2026, "open cup").int_at("id")
    expect is_conflict(scenes.award(2026), "already_won")
    expect secretary().delete("/winners/{id}").status() == 204
    expect scenes.award(2026).status() == 204
  })
}

test "only a secretary awards or reopens a year" {
  with_cups(club => {
    others = [club.ann.client, club.judge.client]
    for client in others { expect client.post("/years/2026/awards", "").status() == 403 }
    expect scenes.award(2026).status() == 204
    for client in others { expect client.delete("/years/2026/awards").status() == 403 }
    expect count_winners() == 2
  })
}

// ## Races and failures

test "two secretaries who award at once record the winners once" {
  with_cups(_ => {
    expect tasks.map_index(2, _ => scenes.award(2026).status()).sorted() == [204, 409]
    expect count_winners() == 2
  })
}

test "an old win that's recorded during the award is either heeded or refused" {
  with_cups(club => {
    head_start = each(0ms, 1ms, 5ms)
    statuses = tasks.map_index(2, i => {
      if i == 0 { return scenes.award(2026).status() }
      wait(head_start)
      record_win(club.ann, 2025).status()
    })

    expect [([204, 201], "Ann | Bo"), ([204, 409], "Ann | Ann")].any(((answers, winners)) => {
      statuses == answers and winners_of(2026) == winners
    })
  })
}

test "a cup that's recorded by hand during the award goes to only one of them" {
  with_cups(club => {
    statuses = tasks.map_index(2, i => {
      if i == 0 { return scenes.award(2026).status() }
      record_win(club.bo, 2026, "Open Cup").status()
    })

    expect statuses == [204, 409] or statuses == [409, 201]
  })
}

test "a show can't be sent back to its judges while its year is being awarded" {
  with_cups(_ => {
    statuses = tasks.map_index(2, i => {
      if i == 0 { scenes.award(2026).status() } else { set_stage(1, "judging").status() }
    })

    expect statuses.sorted() == [204, 409]
    expect count_winners() == if statuses[0] == 204 { 2 } else { 0 }
  })
}

test "whatever fails during an award, it's saved whole or not at all" {
  set_time_limit(5m)
  with_cups(_ => {
    _ = simulate(() => scenes.award(2026))
    expect becomes_true(5m, () => secretary().get("/years/2026/cups").end is :status(200))
    is_final = secretary().get("/years/2026/cups").json_at("is_final") == "true"
    expect count_winners() == if is_final { 2 } else { 0 }
    expect scenes.award(2026).status() == if is_final { 409 } else { 204 }
    expect winners_of(2026) == "Ann | Ann" and count_winners() == 2
  })
}

test "the database itself keeps an awarded year's shows published" {
  with_cups(_ => {
    _ = scenes.award(2026)
    with db.Pool = db.new_pool(), db.Db = test_db.of_scene() {
      expect db.execute("update show set name = 'Renamed'") == 1
      expect db.execute("update show set stage = 'judging'") fails error.Error { status: 500, .. }
    }
  })
}

test "the database itself refuses to alter what an awarded year gave out" {
  with_cups(club => {
    _ = hold_show(club.judge, "2027-08-14", [(1, [club.cy])])
    for year in [2026, 2027] { expect scenes.award(year).status() == 204 }
    with db.Pool = db.new_pool(), db.Db = test_db.of_scene() {
      expect db.execute("insert into exhibit values (1, 1, 3, {club.cy.id})") == 1
      refused: List<sql.Statement> = [
        "delete from awarded_year where year = 2026",
        "insert into show (name, held_on) values ('Forgotten', '2025-08-16')",
        "update awarded_cup set trophy = ''",
        "delete from awarded_cup where cup_id = 1",
        "update winner set cup = 'Another Cup'",
        "delete from winner where year = 2026",
        "insert into placed values (1, 1, 'third', 3)",
        "update placed set place = 'third' where place = 'second'",
        "delete from placed where place = 'second'",
        "update exhibit set member_id = {club.cy.id}",
        "update show_class set third_prize = 1",
        "update show set held_on = '2027-08-14'",
      ]
      for statement in refused {
        expect db.execute(statement) fails error.Error { status: 500, .. }
      }
    }
  })
}
