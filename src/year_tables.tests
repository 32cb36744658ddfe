import keys
import server/scenarios
import ./ranking { Ranked }
import ./scenes {
  Club, CupPoints, CupTerms, add_cup, hold_show, is_conflict, secretary, set_stage, winners_of,
  with_club,
}
import ./summer_show { roses, standings_of, with_onion_cup, with_summer_show }

with scenarios, Keys, keys.KeyChecks = scenes.server_keys()

// At 3, 2 and 1 points, Ann has 7 from two firsts and a third, and her second in onions earns
// nothing. Bo has 7 from a first, a second and two thirds, and Cy 7 from a first and two seconds.
fn hold_two_shows(club: Club) {
  Club { judge, ann, bo, cy } = club
  _ = hold_show(judge, "2027-06-12", [(1, [ann, ann, bo]), (3, [cy, bo, bo])])
  _ = hold_show(judge, "2027-09-04", [(1, [ann, cy, bo]), (2, [bo, cy, ann])])
}

test "a cup's table has everyone's points, and explains each tie" {
  with_club(club => {
    hold_two_shows(club)
    id = add_cup("Banksian", CupTerms { class_ids: [1, 2, 3], purse: 20 })
    table = club.bo.client.get("/years/2027/cups/{id}")
    expect table.json_at("winners") == `[{"member_id":3,"name":"Ann","points":7,"prize":20.00}]`
    expect table.text_at("tie_breaks.0.explanation")
      == "Ann and Cy each have 7 points. Ann is ahead on firsts, 2 to 1."
    expect table.text_at("tie_breaks.1.explanation")
      == "Cy and Bo each have 7 points and 1 first. Cy is ahead on seconds, 2 to 1."
    expect table.int_at("ranked.2.rank") == 3
    expect table.json_at("ranked.2.tally.score") == `{"points":7,"firsts":1,"seconds":1,"thirds":2}`
    expect table.json_at("ranked.2.tally.counted.0")
      == `{"show_id":2,"class_id":2,"section":"vegetables","place":"first"}`

    expect secretary().get("/years/2027/cups").json_at("cups.0.tie_breaks")
      == table.json_at("tie_breaks")
    expect secretary().get("/years/2027/cups/99").status() == 404
  })
}

test "the same placings give each cup to someone else, by its own terms" {
  with_club(club => {
    hold_two_shows(club)
    _ = scenes.record_win(club.ann, 2026)
    _ = secretary().put("/accounts/{club.bo.id}", `{"name":"Bo","born":2011}`)
    open = CupTerms { class_ids: [1, 2, 3] }
    cups = [
      (CupTerms { class_ids: [2] }, "Bo"),
      (CupTerms { ..open, points: CupPoints { first: 3, second: 3, third: 3 } }, "Bo"),
      (CupTerms { ..open, best_results: 1 }, "Ann & Bo & Cy"),
      (CupTerms { ..open, best_results: 1, ties_on: "all_results" }, "Ann"),
      (CupTerms { ..open, min_classes: 3 }, "Cy"),
      (CupTerms { class_ids: [1, 3], min_sections: 2 }, "Cy"),
      (CupTerms { ..open, novices_only: true }, "Cy"),
      (CupTerms { ..open, max_age: 16 }, "Bo"),
      (CupTerms { ..open, max_age: 15 }, ""),
    ]
    for at, (terms, _) in cups { _ = add_cup("Cup {at}", terms) }
    expect winners_of(2027) == cups.map(cup => cup.1).join(" | ")
    expect secretary().get("/years/2027/cups/7").json_at("ineligible.0.bars") == `["not_a_novice"]`
  })
}

test "only the year's published shows count" {
  with_club(club => {
    _ = add_cup("Onion Cup", CupTerms { class_ids: [1] })
    _ = hold_show(club.judge, "2026-12-31", [(1, [club.cy])])
    _ = hold_show(club.judge, "2027-01-01", [(1, [club.ann, club.bo])])
    late = hold_show(club.judge, "2027-12-31", [(1, [club.bo])])
    expect winners_of(2026) == "Cy" and winners_of(2027) == "Bo" and winners_of(2028) == ""
    _ = set_stage(late, "judging")
    expect winners_of(2027) == "Ann"
  })
}

test "the trophy table leaves out a tie that didn't decide the cup" {
  with_club(club => {
    id = add_cup("Onion Cup", CupTerms { class_ids: [1, 2] })
    _ = hold_show(club.judge, "2027-06-12", [(1, [club.ann, club.bo]), (2, [club.ann, club.cy])])
    expect secretary().get("/years/2027/cups").json_at("cups.0.tie_breaks") == "[]"
    expect secretary().get("/years/2027/cups/{id}").text_at("tie_breaks.0.decided_by") == "shared"
  })
}

test "an earlier win bars a member from a novice cup, whatever they have won since" {
  with_club(club => {
    Club { judge, ann, bo, cy } = club
    _ = add_cup("Novice Cup", CupTerms { class_ids: [1], novices_only: true })
    _ = hold_show(judge, "2026-08-15", [(1, [ann, bo, cy])])
    wins = [(ann, 2025), (ann, 2026), (bo, 2027), (bo, 1999), (cy, 2026), (cy, 2027)]
    for (member, year) in wins { expect scenes.record_win(member, year).status() == 201 }

    expect winners_of(2026) == "Cy"
    expect scenes.award(2026).status() == 204
    expect winners_of(2026) == "Cy"
  })
}

test "a class that's moved counts toward variety in its new section, and not its old one" {
  with_club(club => {
    Club { judge, ann, bo, .. } = club
    _ = add_cup("All-round Cup", CupTerms { class_ids: [1, 2, 3], min_sections: 2 })
    _ = hold_show(judge, "2027-08-14", [(1, [ann]), (2, [ann, bo]), (3, [bo])])
    expect winners_of(2027) == "Bo"

    expect secretary().put("/classes/2", `{"name":"Alliums","section":" FLOWERS"}`).status() == 204
    expect winners_of(2027) == "Ann"
    table = secretary().get("/years/2027/cups/1")
    expect table.int_at("ineligible.0.tally.member_id") == bo.id
    expect table.json_at("ineligible.0.bars") == `["too_few_sections"]`
  })
}

test "the counted results are a member's best, whatever their variety, and best first" {
  with_onion_cup(club => {
    Club { judge, ann, bo, cy } = club
    scenes.publish(1)
    scenes.publish(
      scenes.judge_show(judge, "2025-09-13", [(1, [ann]), (2, [cy, bo, ann])], "Autumn Show")
    )
    id = add_cup("All-round Cup", CupTerms { class_ids: [1, 2], best_results: 2, min_sections: 2 })
    table = secretary().get("/years/2025/cups/{id}")
    expect table.json_at("winners") == `[{"member_id":2,"name":"Ann","points":6,"prize":0.00}]`

    lines = json.decode<List<Ranked>>(table.json_at("ranked")).map(line => {
      counted = line.tally.counted.map(each => {
        "{each.place.name} in {["Onions", "Roses"][each.class_id - 1]} at show {each.show_id}"
      })

      "{line.tally.name} {line.tally.score.points}: {counted.join(", ")}"
    })

    expect lines == [
      "Ann 6: first in Onions at show 1, first in Onions at show 2",
      "Bo 5: first in Roses at show 1, second in Onions at show 1",
      "Cy 4: first in Roses at show 2, third in Onions at show 1",
    ]
  })
}

test "each result shows its own class's section as it was typed, or as it was when awarded" {
  with_onion_cup(club => {
    sections: List<Text> = ["WI Preserves", "wi  preserves", "Sträuße"]
    _ = set_stage(1, "entries")
    for at, name in ["Jam", "Chutney", "Posy"] {
      class_id = scenes.add_class(name, sections[at])
      _ = secretary().put("/shows/1/classes/{class_id}", "\{}")
      _ = (club.ann.enter(1, class_id), club.bo.enter(1, class_id))
    }

    _ = set_stage(1, "judging")
    for class_id in [3, 4] { summer_show.place(club, class_id, `{"first":1,"second":2}`) }
    summer_show.place(club, 5, `{"first":1}`)
    cup_id = add_cup("Home Cup", CupTerms { class_ids: [3, 4, 5], min_sections: 2 })
    path = "/years/2025/cups/{cup_id}"
    scenes.publish(1)

    table = secretary().get(path)
    expect table.text_at("winners.0.name") == "Ann" and table.int_at("winners.0.points") == 9
    expect table.text_at("ineligible.0.tally.name") == "Bo"
    expect table.json_at("ineligible.0.bars") == `["too_few_sections"]`
    for (line, results) in [("ranked.0", 3), ("ineligible.0", 2)] {
      expect List.filled_by(results, at => table.text_at("{line}.tally.counted.{at}.section"))
        == sections[..results]
    }

    expect scenes.award(2025).status() == 204
    expect secretary().put("/classes/5", `{"name":"Posy","section":"Posies"}`).status() == 204
    expect secretary().get(path).json_at("ranked.0.tally.counted.2")
      == `{"show_id":1,"class_id":5,"section":"Sträuße","place":"first"}`
  })
}

test "the trophy table explains both a shared cup and why a third leader missed it" {
  with_club(club => {
    Club { judge, ann, bo, cy } = club
    _ = add_cup("Banksian", CupTerms { class_ids: [1, 2] })
    _ = hold_show(judge, "2027-06-12", [(1, [bo, ann]), (2, [cy, cy, ann])])
    expect secretary().get("/years/2027/cups").json_at("cups.0.tie_breaks")
      == `[{"above":4,"below":5,"decided_by":"shared","explanation":`
        + `"Bo and Cy each have 3 points, 1 first, 0 seconds and 0 thirds, so they share the place."},`
        + `{"above":5,"below":3,"decided_by":"firsts","explanation":`
        + `"Cy and Ann each have 3 points. Cy is ahead on firsts, 1 to 0."}]`
  })
}

test "a year of birth that's after the show doesn't make a member a junior" {
  with_club(club => {
    Club { judge, ann, bo, cy } = club
    _ = add_cup("Junior Cup", CupTerms { class_ids: [1], max_age: 16 })
    _ = hold_show(judge, "2026-08-15", [(1, [ann, bo, cy])])

    // Ann was born in 1927.
    expect secretary().put("/accounts/{ann.id}", `{"name":"Ann","born":2027}`).status() == 204
    expect secretary().put("/accounts/{bo.id}", `{"name":"Bo","born":2026}`).status() == 204
    expect winners_of(2026) == "Bo"
    expect secretary().get("/years/2026/cups/1").json_at("ineligible.0.bars") == `["age_unknown"]`
  })
}

// ## Waiting on an earlier year

fn check_waiting(year: Int, earlier: [Int]) {
  tables: List<Str> = ["cups", "cups/1", "prize-money"]
  for path in tables {
    expect secretary().get("/years/{year}/{path}").json_at("waiting_for_years")
      == "[{earlier.map(each => "{each}").join(",")}]"
  }
}

test "a year's tables say which earlier years they're waiting for" {
  with_club(club => {
    _ = add_cup("Novice Cup", CupTerms { class_ids: [1], novices_only: true, purse: 5 })
    for year in [2025, 2026] {
      _ = hold_show(club.judge, "{year}-08-15", [(1, [club.ann, club.bo])])
    }

    check_waiting(2025, [])
    check_waiting(2026, [2025])
    check_waiting(2027, [2025, 2026])
    expect winners_of(2026) == "Ann"
    expect secretary().get("/years/2026/cups/1").text_at("winners.0.name") == "Ann"
    expect secretary().get("/years/2026/prize-money").json_at("members.0.from_cups") == "5.00"

    expect scenes.award(2025).status() == 204
    check_waiting(2026, [])
    expect winners_of(2026) == "Bo"

    expect scenes.reopen(2025).status() == 204
    check_waiting(2026, [2025])
    _ = (scenes.add_show("2023-06-10", []), scenes.add_show("2023-08-12", []))
    check_waiting(2026, [2023, 2025])
  })
}

test "the tables name just the years that have to be awarded first" {
  stages: List<Str?> = [none, "entries", "judging", "published"]
  earlier = [(2025, each(stages)), (1999, each(stages))]
  with_club(_ => {
    _ = add_cup("Onion Cup", CupTerms { class_ids: [1] })
    _ = (
      set_stage(scenes.add_show("2026-01-01", []), "published"),
      scenes.add_show("2027-01-01", []),
    )

    var open = List<(Int, Int)>()  // Each year that has a show, with that show's id.
    for (year, chosen) in earlier {
      stage = chosen else continue
      id = scenes.add_show("{year}-12-31", [])
      expect set_stage(id, stage).status() == 204
      open.insert(0, (year, id))
    }

    for at, (year, id) in open {
      check_waiting(2026, open[at..].map(pair => pair.0))
      expect is_conflict(scenes.award(2026), "earlier_year_open")
      expect set_stage(id, "published").status() == 204 and scenes.award(year).status() == 204
    }

    check_waiting(2026, [])
    expect scenes.award(2026).status() == 204
    check_waiting(2026, [])
  })
}

// ## A cup for one show

test "a cup for one show counts only the shows of that name" {
  with_summer_show(club => {
    scenes.publish(
      scenes.judge_show(club.judge, "2026-04-11", [(roses, [club.ann])], "Spring Show")
    )
    scenes.publish(1)
    cups = [
      CupTerms { class_ids: [1, 2] },
      CupTerms { class_ids: [1, 2], show: "summer  SHOW" },
      CupTerms { class_ids: [1, 2], show: "Spring Show" },
      CupTerms { class_ids: [1, 2], show: "Sumer Show" },
    ]
    for at, terms in cups { _ = add_cup("Cup {at + 1}", terms) }
    expect winners_of(2026) == "Ann | Bo | Ann | "
    expect [1, 2, 3].map(id => standings_of(id).int_at("winners.0.points")) == [6, 4, 3]
    expect summer_show.cups_without_show() == "[4]"

    summer = standings_of(2)
    for (at, name) in [(1, "Ann"), (2, "Cy")] {
      expect summer.text_at("ranked.{at}.tally.name") == name
      expect summer.int_at("ranked.{at}.rank") == 2
      expect summer.int_at("ranked.{at}.tally.score.points") == 3
    }

    expect scenes.redefine_cup(2, "Cup 2", CupTerms { ..cups[1], min_classes: 2 }).status() == 204
    varied = standings_of(2)
    for (at, name) in [(0, "Ann"), (1, "Cy")] {
      expect varied.text_at("ineligible.{at}.tally.name") == name
      expect varied.json_at("ineligible.{at}.bars") == `["too_few_classes"]`
    }

    blank_show = CupTerms { class_ids: [1, 2], show: "\u{200b}" }
    expect scenes.redefine_cup(2, "Cup 2", blank_show).status() == 400
    expect scenes.award(2026).status() == 204
    expect winners_of(2026) == "Ann | Bo | Ann | " and summer_show.cups_without_show() == "[]"
  })
}

test "a cup is without a show unless that year has one of its name, at any stage" {
  with_summer_show(_ => {
    _ = add_cup("Summer Cup", CupTerms { class_ids: [1, 2], show: "Summer Show" })
    _ = add_cup("Open Cup", CupTerms { class_ids: [1, 2] })
    _ = add_cup("Gala Cup", CupTerms { class_ids: [1, 2], show: "Gala" })
    for stage in ["entries", "judging", "published"] {
      expect set_stage(1, stage).status() == 204 and summer_show.cups_without_show() == "[3]"
    }

    expect summer_show.cups_without_show(2027) == "[1,3]"
    scenes.rename_show(1, " GA\u{ad}LA")
    expect winners_of(2026) == " | Bo | Bo" and summer_show.cups_without_show() == "[1]"
  })
}
