import keys
import tasks
import server/scenarios { TestClient }
import server/two_worlds
import ./scenes {
  CupTerms, Person, add_class, add_person, add_show, is_conflict, secretary, set_stage, with_server,
}
import ./summer_show

with scenarios, Keys, keys.KeyChecks = scenes.server_keys()

const onions: Str = "/shows/1/classes/1/judging"

// Show 1 is being judged. Ann has exhibits 1 to 3 in class 1, and class 2 has none.
fn with_bench(scene: fn(TestClient, Person)) {
  with_server(() => {
    (judge, ann) = (add_person("Jo", "judge").client, add_person("Ann"))
    _ = add_show("2027-08-14", [add_class("Onions"), add_class("Leeks")])
    for _ in 0..3 { _ = ann.enter(1, 1) }
    expect is_conflict(judge.get(onions), "wrong_stage")
    expect set_stage(1, "judging").status() == 204
    scene(judge, ann)
  })
}

test "a judge places numbers, and may think again or withhold a place" {
  with_bench((judge, _) => {
    expect judge.get(onions).body == `{"numbers":[1,2,3],"placings":{}}`
    expect judge.put(onions, `{"first":3,"second":1,"third":2}`).status() == 204
    expect judge.get(onions).json_at("placings") == `{"first":3,"second":1,"third":2}`
    expect judge.put(onions, `{"second":3}`).status() == 204
    expect judge.put(onions, `{"first":4}`).text_at("code") == "no_such_exhibit"
    expect judge.put(onions, `{"first":1,"third":1}`).text_at("code") == "placed_twice"
    expect judge.get(onions).json_at("placings") == `{"second":3}`
    expect judge.put("/shows/1/classes/9/judging", "\{}").status() == 404
  })
}

test "nobody who can see names can place an exhibit" {
  with_bench((_, ann) => {
    for client in [ann.client, secretary()] {
      expect client.put(onions, `{"first":1}`).status() == 403
    }
  })
}

test "entries close when judging begins, and placings when the show is published" {
  with_bench((judge, ann) => {
    expect is_conflict(ann.enter(1, 1), "wrong_stage")
    expect is_conflict(ann.client.delete("/shows/1/classes/1/exhibits/1"), "wrong_stage")
    expect is_conflict(secretary().delete("/shows/1"), "wrong_stage")
    expect judge.put(onions, "\{}").status() == 204
    expect set_stage(1, "published").status() == 204
    expect is_conflict(judge.put(onions, `{"first":1}`), "wrong_stage")
    expect is_conflict(secretary().put("/shows/1/classes/1", `{"first_prize":9}`), "wrong_stage")
    expect is_conflict(secretary().delete("/shows/1/classes/2"), "wrong_stage")
  })
}

test "a show isn't published while an exhibit, even a late one, hasn't been judged" {
  with_bench((judge, ann) => {
    expect is_conflict(set_stage(1, "published"), "not_judged")
    expect judge.get("/shows/1/classes").json_at("0.awaits_judging") == "true"
    _ = judge.put(onions, `{"first":1}`)
    expect judge.get("/shows/1/classes").json_at("0.awaits_judging") == "false"

    _ = set_stage(1, "entries")
    expect ann.client.delete("/shows/1/classes/1/exhibits/1").status() == 409  // It's placed.
    expect secretary().delete("/shows/1").status() == 409
    expect ann.enter(1, 1).status() == 201
    for (client, awaits) in [(secretary(), "true"), (ann.client, "true"), (judge, "false")] {
      expect client.get("/shows/1/classes").json_at("0.awaits_judging") == awaits
    }

    expect is_conflict(set_stage(1, "published"), "not_judged")
  })
}

test "when two judges place a class at once, one's placings stand whole" {
  with_bench((judge, _) => {
    judges = [judge, add_person("Kit", "judge").client]
    bodies = [`{"first":1,"second":2}`, `{"first":2,"third":3}`]
    expect tasks.map_index(2, i => judges[i].put(onions, bodies[i]).status()) == [204, 204]
    expect bodies.has(judge.get(onions).json_at("placings"))
  })
}

const best_novice_onion = CupTerms { ..summer_show.best_novice, class_ids: [1] }

// The scene is played twice, once for each entrant. The judge then calls every route, including any
// that's added later, and has to get the same replies both times. Only Bo is eligible for cup 2.
test "a judge can't tell whose an exhibit is" {
  set_time_limit(10m)
  (last_stage, is_awarded) = each(("judging", false), ("published", false), ("published", true))
  two_worlds.run(with_server, worlds => {
    (jo, ann, bo) = (add_person("Jo", "judge"), add_person("Ann"), add_person("Bo"))
    judge = jo.client
    _ = add_show("2027-08-14", [add_class("Onions")])
    _ = scenes.add_cup("Onion Cup", CupTerms { class_ids: [1], purse: 5 })
    _ = (scenes.add_cup("Best Novice", best_novice_onion), scenes.record_win(ann, 2020))
    _ = ann.enter(1, 1)
    _ = worlds.secretly_either(
      owner: secretary(),
      outsiders: [judge],
      () => ann.enter(1, 1),
      () => bo.enter(1, 1),
    )
    expect judge.delete("/shows/1/classes/1/exhibits/2").status() == 403
    expect judge.delete("/shows/1/classes/1").status() == 403
    _ = set_stage(1, "judging")
    expect judge.put(onions, `{"first":2,"second":1}`).status() == 204
    for (number, status) in [(3, 400), (2, 204)] {
      expect jo.choose(1, 2, [(1, number), (1, 1)]).status() == status
      expect judge.get("/shows/1/cups").status() == 200
    }

    expect set_stage(1, last_stage).status() == 204
    if is_awarded { expect scenes.award(2027).status() == 204 }
    expect judge.post("/years/2027/awards", "").status() == 403
  })
}

// A judge who saw Ann at the entries table just then would know whose number 1 is.
test "a judge can't tell when an entry is made" {
  set_time_limit(10m)
  two_worlds.run(with_server, worlds => {
    (judge, ann) = (add_person("Jo", "judge").client, add_person("Ann"))
    _ = add_show("2027-08-14", [add_class("Onions")])
    _ = scenes.add_cup("Best Novice", best_novice_onion)
    _ = worlds.secretly(owner: secretary(), outsiders: [judge], () => ann.enter(1, 1))
    expect judge.delete("/shows/1/classes/1/exhibits/1").status() == 403
    expect is_conflict(judge.put(onions, `{"first":1}`), "wrong_stage")
    list: Str = `{"choices":[{"class_id":1,"number":1}]}`
    expect is_conflict(judge.put("/shows/1/cups/1/choices", list), "wrong_stage")
    expect judge.post("/years/2027/awards", "").status() == 403
  })
}

// In the first world, Ann is too old and isn't a novice.
test "a judge can't tell whether an exhibit's owner is eligible" {
  set_time_limit(10m)
  two_worlds.run(with_server, worlds => {
    (jo, ann) = (add_person("Jo", "judge"), add_person("Ann"))
    _ = secretary().put("/accounts/{ann.id}", `{"name":"Ann","born":2015}`)
    _ = scenes.judge_show(jo, "2027-08-14", [(add_class("Onions"), [ann])])
    _ = scenes.add_cup("Best Young Novice", CupTerms { ..best_novice_onion, max_age: 16 })
    _ = worlds.secretly(owner: secretary(), outsiders: [jo.client], () => {
      _ = secretary().put("/accounts/{ann.id}", `{"name":"Ann","born":1950}`)
      scenes.record_win(ann, 2020)
    })

    for (number, status) in [(2, 400), (1, 204)] {
      expect jo.choose(1, 1, [(1, number)]).status() == status
      expect jo.client.get("/shows/1/cups").status() == 200
    }

    expect jo.client.delete("/shows/1/classes/1/exhibits/1").status() == 403
    expect jo.client.post("/years/2027/awards", "").status() == 403
  })
}
