import keys
import tasks
import server/scenarios { Reply }
import server/test_db
import ./scenes { CupTerms, add_cup, choices_json, is_conflict, redefine_cup, secretary, set_stage }
import ./summer_show {
  best_in_show, best_novice, onions, place, roses, with_onion_cup, with_summer_show,
}

with scenarios, Keys, keys.KeyChecks = scenes.server_keys()

// These two look at the first best-exhibit cup of show 1.
fn has_list(exhibits: [(Int, Int)]) -> Bool {
  cups = secretary().get("/shows/1/cups")
  cups.json_at("0.choices") == choices_json(exhibits) and cups.json_at("0.awaits_choice") == "false"
}

fn awaits_list() -> Bool {
  cups = secretary().get("/shows/1/cups")
  cups.json_at("0.choices") == "[]" and cups.json_at("0.awaits_choice") == "true"
}

fn is_bad_choice(reply: Reply) -> Bool {
  reply.status() == 400 and reply.text_at("code") == "bad_choice"
}

test "a judge sees the show's best-exhibit cups, and each one's list as it was last sent" {
  with_summer_show(club => {
    _ = add_cup("Best in Show", best_in_show)
    _ = add_cup("Summer Points", CupTerms { class_ids: [1, 2], show: "Summer Show" })
    _ = add_cup("Best of Spring", CupTerms { ..best_in_show, show: "Spring Show" })
    _ = add_cup("Best Novice", CupTerms { ..best_novice, show: " SUMMER  Show" })
    for other in [2, 3, 99] {
      expect club.judge.choose(1, other, [(onions, 1)]).status() == 404
    }

    expect club.judge.choose(99, 1, []).status() == 404
    expect club.judge.client.get("/shows/99/cups").status() == 404

    expect club.judge.choose(1, 1, [(roses, 1), (onions, 1)]).status() == 204
    expect club.judge.client.get("/shows/1/cups").body
      == `[{"cup_id":1,"name":"Best in Show","class_ids":[1,2],`
        + `"choices":[{"class_id":2,"number":1},{"class_id":1,"number":1}],"awaits_choice":false},`
        + `{"cup_id":4,"name":"Best Novice","class_ids":[1,2],"choices":[],"awaits_choice":true}]`

    expect club.judge.choose(1, 1, [(onions, 1)]).status() == 204 and has_list([(onions, 1)])
    expect club.judge.choose(1, 1, []).status() == 204 and has_list([])
  })
}

test "a list has only different exhibits that are placed at that show in the cup's classes" {
  with_summer_show(club => {
    _ = scenes.hold_show(club.judge, "2026-09-12", [(onions, [club.ann, club.bo, club.cy])])
    _ = add_cup("Best Onion", CupTerms { ..best_in_show, class_ids: [onions], min_classes: 1 })
    expect club.judge.choose(1, 1, [(onions, 2)]).status() == 204
    refused: List<List<(Int, Int)>> = [
      [(onions, 3)],
      [(onions, 9)],
      [(roses, 1)],
      [(onions, 1), (onions, 1)],
      [(onions, 1), (99, 1)],
    ]
    for exhibits in refused {
      expect is_bad_choice(club.judge.choose(1, 1, exhibits)) and has_list([(onions, 2)])
    }

    // A list that's left out doesn't withhold the cup.
    for body in ["\{}", `{"choices":null}`] {
      expect club.judge.client.put("/shows/1/cups/1/choices", body).status() == 400
    }
  })
}

test "a list may have 20 exhibits, and no more" {
  scenes.with_server(() => {
    (jo, ann) = (scenes.add_person("Jo", "judge"), scenes.add_person("Ann"))
    classes = List.filled_by(7, at => (scenes.add_class("Class {at}"), List.filled(3, ann)))
    _ = scenes.judge_show(jo, "2026-08-15", classes)
    _ = add_cup("Best in Show", CupTerms { ..best_in_show, class_ids: [1, 2, 3, 4, 5, 6, 7] })
    placed = List.filled_by(21, at => (7 - at % 7, 1 + at / 7))
    expect is_bad_choice(jo.choose(1, 1, placed)) and awaits_list()
    expect jo.choose(1, 1, placed[..20]).status() == 204 and has_list(placed[..20])
  })
}

test "only a judge chooses, at judging, and a secretary can read the lists at any stage" {
  with_summer_show(club => {
    _ = add_cup("Best in Show", best_in_show)
    _ = club.judge.choose(1, 1, [(onions, 2)])
    for client in [secretary(), club.bo.client] {
      expect client.put("/shows/1/cups/1/choices", `{"choices":[]}`).status() == 403
    }

    expect club.bo.client.get("/shows/1/cups").status() == 403
    for stage in ["entries", "published"] {
      expect set_stage(1, stage).status() == 204
      expect is_conflict(club.judge.choose(1, 1, []), "wrong_stage")
      expect is_conflict(club.judge.client.get("/shows/1/cups"), "wrong_stage")
      expect has_list([(onions, 2)])
    }
  })
}

test "a cup awaits a choice only while an exhibit is placed in its classes" {
  with_summer_show(club => {
    _ = scenes.hold_show(club.judge, "2026-09-12", [(roses, [club.ann])])
    _ = add_cup("Best Rose", CupTerms { ..best_in_show, class_ids: [roses] })
    expect awaits_list()
    place(club, roses, "\{}")
    expect not awaits_list()
  })
}

// ## Publishing and awarding

test "a show isn't published while one of its cups awaits a choice" {
  with_summer_show(club => {
    _ = add_cup("Best in Show", best_in_show)
    _ = add_cup("Best of Spring", CupTerms { ..best_in_show, show: "Spring Show" })
    _ = add_cup("Best Leek", CupTerms { ..best_in_show, class_ids: [scenes.add_class("Leeks")] })
    expect set_stage(1, "entries").status() == 204
    _ = club.ann.enter(1, roses)
    expect is_conflict(set_stage(1, "published"), "not_judged")

    expect set_stage(1, "judging").status() == 204
    place(club, roses, `{"first":3}`)
    expect is_conflict(set_stage(1, "published"), "not_chosen")
    expect club.judge.choose(1, 1, []).status() == 204
    scenes.publish(1)
  })
}

test "a year isn't awarded while a cup awaits a choice, and any other refusal comes first" {
  with_summer_show(club => {
    _ = add_cup("Best in Show", best_in_show)
    scenes.rename_show(1, "Gala")
    scenes.publish(1)
    scenes.rename_show(1, "Summer Show")

    for (held_on, code) in [("2026-09-12", "not_published"), ("2025-09-13", "earlier_year_open")] {
      show_id = scenes.add_show(held_on, [])
      expect is_conflict(scenes.award(2026), code)
      _ = secretary().delete("/shows/{show_id}")
    }

    win_id = scenes.record_win(club.bo, 2026, "Best in Show").int_at("id")
    expect is_conflict(scenes.award(2026), "already_won")
    _ = secretary().delete("/winners/{win_id}")
    expect is_conflict(scenes.award(2026), "not_chosen")

    _ = (set_stage(1, "judging"), club.judge.choose(1, 1, []), set_stage(1, "published"))
    _ = scenes.judge_show(club.judge, "2027-08-14", [(onions, [club.ann])])
    expect scenes.award(2026).status() == 204
    _ = add_cup("Reserve", best_in_show)
    expect is_conflict(scenes.award(2026), "year_closed")
    expect is_conflict(set_stage(1, "published"), "year_closed")
  })
}

// ## Changes

test "new placings cancel the lists of the cups that have the class, and the same ones don't" {
  with_onion_cup(club => {
    best = add_cup("Best in Show", best_in_show)
    best_rose = add_cup("Best Rose", CupTerms { ..best_in_show, class_ids: [roses] })
    rose_list = choices_json([(roses, 1)])
    expect club.judge.choose(1, best, [(onions, 1)]).status() == 204
    expect club.judge.choose(1, best_rose, [(roses, 1)]).status() == 204
    place(club, onions, `{"third":3,"second":2,"first":1}`)
    expect has_list([(onions, 1)])
    expect secretary().get("/shows/1/cups").json_at("1.choices") == rose_list

    place(club, onions, `{"first":2,"second":3,"third":1}`)
    expect awaits_list() and is_conflict(set_stage(1, "published"), "not_chosen")
    expect secretary().get("/shows/1/cups").json_at("1.choices") == rose_list

    expect club.judge.choose(1, best, [(onions, 2)]).status() == 204
    place(club, roses, `{"first":1,"second":2}`)
    expect awaits_list() and secretary().get("/shows/1/cups").json_at("1.awaits_choice") == "true"
  })
}

test "new placings cancel an empty list, and one with an exhibit in a class that left its cup" {
  with_onion_cup(club => {
    best = add_cup("Best in Show", best_in_show)
    expect club.judge.choose(1, best, []).status() == 204
    _ = set_stage(1, "entries")
    expect club.cy.enter(1, onions).int_at("number") == 4
    expect set_stage(1, "judging").status() == 204 and has_list([])
    place(club, onions, `{"first":4,"second":1,"third":2}`)
    expect awaits_list()

    expect club.judge.choose(1, best, [(roses, 1), (onions, 4)]).status() == 204
    without_roses = CupTerms { ..best_in_show, class_ids: [onions] }
    expect redefine_cup(best, "Best in Show", without_roses).status() == 204
    place(club, roses, `{"first":2,"second":1}`)
    expect awaits_list()

    expect club.judge.choose(1, best, [(onions, 4)]).status() == 204
    place(club, roses, `{"first":1,"second":2}`)
    expect has_list([(onions, 4)])
  })
}

test "a class's first placings cancel a list, but withholding every place doesn't" {
  with_onion_cup(club => {
    leeks = scenes.add_class("Leeks")
    _ = (set_stage(1, "entries"), secretary().put("/shows/1/classes/{leeks}", "\{}"))
    _ = (club.bo.enter(1, leeks), set_stage(1, "judging"))
    best = add_cup("Best in Show", CupTerms { ..best_in_show, class_ids: [onions, leeks] })
    expect club.judge.choose(1, best, [(onions, 1)]).status() == 204
    place(club, leeks, "\{}")
    expect has_list([(onions, 1)])
    place(club, leeks, `{"first":1}`)
    expect awaits_list()
  })
}

test "a list is canceled whole, and doesn't come back with the old placings" {
  changed = each(`{"first":2,"second":1}`, `{"first":1,"second":3}`)
  with_summer_show(club => {
    _ = add_cup("Best in Show", best_in_show)
    _ = club.judge.choose(1, 1, [(roses, 1), (onions, 2)])
    place(club, onions, changed)
    expect awaits_list() and is_conflict(set_stage(1, "published"), "not_chosen")
    place(club, onions, `{"first":1,"second":2}`)
    expect awaits_list()
  })
}

test "judging a class again leaves the lists of cups without it, and those of other shows" {
  with_summer_show(club => {
    other = scenes.judge_show(club.judge, "2026-09-12", [(onions, [club.ann])])
    _ = add_cup("Best Rose", CupTerms { ..best_in_show, class_ids: [roses] })
    _ = add_cup("Reserve", best_in_show)
    for (show_id, cup_id, class_id) in [(1, 1, roses), (1, 2, onions), (other, 2, onions)] {
      expect club.judge.choose(show_id, cup_id, [(class_id, 1)]).status() == 204
    }

    place(club, onions, "\{}")
    expect has_list([(roses, 1)])
    expect secretary().get("/shows/1/cups").json_at("1.awaits_choice") == "true"
    expect secretary().get("/shows/{other}/cups").int_at("1.choices.size") == 1
  })
}

test "a list that doesn't apply for a while counts again, unless it was canceled meanwhile" {
  changed = each(
    CupTerms { ..best_in_show, awarded_for: "points" },
    CupTerms { ..best_in_show, show: "Spring Show" },
  )
  with_summer_show(club => {
    _ = add_cup("Best in Show", best_in_show)
    _ = club.judge.choose(1, 1, [(onions, 2)])
    scenes.rename_show(1, "Gala")
    expect secretary().get("/shows/1/cups").body == "[]"
    scenes.rename_show(1, "summer show")

    for is_unplaced in [false, true] {
      expect redefine_cup(1, "Best in Show", changed).status() == 204
      expect secretary().get("/shows/1/cups").body == "[]"
      if is_unplaced { place(club, onions, `{"first":1}`) }
      expect redefine_cup(1, "Best in Show", best_in_show).status() == 204
      expect if is_unplaced { awaits_list() } else { has_list([(onions, 2)]) }
    }
  })
}

test "an empty list is canceled even while it doesn't apply" {
  changed = each(
    CupTerms { ..best_in_show, awarded_for: "points" },
    CupTerms { ..best_in_show, show: "Spring Show" },
  )
  with_summer_show(club => {
    _ = add_cup("Best in Show", best_in_show)
    expect club.judge.choose(1, 1, []).status() == 204
    expect redefine_cup(1, "Best in Show", changed).status() == 204
    place(club, onions, `{"first":2,"second":1}`)
    expect redefine_cup(1, "Best in Show", best_in_show).status() == 204 and awaits_list()
  })
}

test "the same placings after a late entry keep the list, and let the show be published" {
  with_summer_show(club => {
    _ = add_cup("Best in Show", best_in_show)
    _ = club.judge.choose(1, 1, [(onions, 2)])
    _ = (set_stage(1, "entries"), club.cy.enter(1, onions), set_stage(1, "judging"))
    expect is_conflict(set_stage(1, "published"), "not_judged")
    place(club, onions, `{"first":1,"second":2}`)
    scenes.publish(1)
    expect has_list([(onions, 2)])
  })
}

test "deleting a cup or canceling a show removes its lists" {
  with_summer_show(club => {
    (_, empty) =
      (add_cup("Best in Show", best_in_show), scenes.judge_show(club.judge, "2026-09-12", []))
    expect club.judge.choose(1, 1, [(onions, 2)]).status() == 204
    expect club.judge.choose(empty, 1, []).status() == 204
    _ = set_stage(empty, "entries")
    expect secretary().delete("/shows/{empty}").status() == 204
    expect test_db.rows("select * from choice_list").size == 1
    expect secretary().delete("/cups/1").status() == 204
    expect test_db.rows("select cup_id from choice_list union select cup_id from choice").is_empty()
  })
}

// ## Races

test "when two judges choose at once, one's list stands whole" {
  with_summer_show(club => {
    _ = add_cup("Best in Show", best_in_show)
    judges = [club.judge, scenes.add_person("Kit", "judge")]
    lists: List<List<(Int, Int)>> = [[(roses, 1), (onions, 2)], [(onions, 1)]]
    expect tasks.map_index(2, i => judges[i].choose(1, 1, lists[i]).status()) == [204, 204]
    expect lists.any(list => has_list(list))
  })
}

test "an exhibit that's unplaced just as it's chosen is left on no list" {
  with_summer_show(club => {
    _ = add_cup("Best in Show", best_in_show)
    replies = tasks.map_index(2, i => {
      if i == 0 { return club.judge.choose(1, 1, [(onions, 2)]) }
      club.judge.client.put("/shows/1/classes/{onions}/judging", `{"first":1}`)
    })

    expect replies[0].status() == 204 or is_bad_choice(replies[0])
    expect replies[1].status() == 204 and awaits_list()
  })
}

test "a show isn't published just as its list is canceled" {
  with_summer_show(club => {
    _ = add_cup("Best in Show", best_in_show)
    _ = club.judge.choose(1, 1, [(onions, 2)])
    replies = tasks.map_index(2, i => {
      if i == 0 { return set_stage(1, "published") }
      club.judge.client.put("/shows/1/classes/{onions}/judging", `{"first":1}`)
    })

    expect if replies[0].status() == 204 {
      is_conflict(replies[1], "wrong_stage") and has_list([(onions, 2)])
    } else {
      is_conflict(replies[0], "not_chosen") and replies[1].status() == 204 and awaits_list()
    }
  })
}

test "the database itself keeps an unplaced exhibit off a list" {
  with_summer_show(club => {
    _ = add_cup("Best in Show", best_in_show)
    _ = club.judge.choose(1, 1, [(onions, 2)])
    with db.Pool = db.new_pool(), db.Db = test_db.of_scene() {
      refused: List<sql.Statement> = [
        "insert into choice values (1, 1, 2, 1, 3)",
        "delete from placed where number = 2",
      ]
      for statement in refused {
        expect db.execute(statement) fails error.Error { status: 409, .. }
      }
    }
  })
}
