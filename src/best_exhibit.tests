import json
import keys
import server/scenarios
import ./scenes { Club, CupTerms, add_cup, is_conflict, redefine_cup, secretary, set_stage }
import ./summer_show { best_in_show, best_novice, onions, roses, standings_of, with_summer_show }

with scenarios, Keys, keys.KeyChecks = scenes.server_keys()

// These look at cup 1 in 2026.
fn prizes() -> Text {
  found = json.decode<List<Winner>>(standings_of(1).json_at("winners"))
  found.map(winner => "{winner.name} {winner.prize}").join(", ")
}

fn bars() -> Text {
  json.encode(json.decode<List<Choice>>(standings_of(1).json_at("choices")).map(each => each.bars))
}

fn publish_with(club: Club, show_id: Int, exhibits: [(Int, Int)]) {
  expect set_stage(show_id, "judging").status() == 204
  expect club.judge.choose(show_id, 1, exhibits).status() == 204
  scenes.publish(show_id)
}

test "the judge's first choice wins once its show is published, and it's a win like any other" {
  with_summer_show(club => {
    _ = add_cup("Best in Show", best_in_show)
    before = club.judge.client.get("/shows/1/cups")
    expect before.json_at("0.choices") == "[]" and before.json_at("0.awaits_choice") == "true"
    expect is_conflict(set_stage(1, "published"), "not_chosen")

    expect club.judge.choose(1, 1, [(roses, 1), (onions, 1)]).status() == 204
    expect club.judge.client.get("/shows/1/cups").json_at("0.awaits_choice") == "false"
    expect prizes() == "" and bars() == "[]"

    scenes.publish(1)
    table = standings_of(1)
    expect table.json_at("winners") == `[{"member_id":4,"name":"Cy","points":0,"prize":10.01}]`
    expect table.json_at("choices")
      == `[{"show_id":1,"class_id":2,"number":1,"member_id":4,"name":"Cy","bars":[]},`
        + `{"show_id":1,"class_id":1,"number":1,"member_id":2,"name":"Ann","bars":[]}]`
    for part in ["ranked", "ineligible", "tie_breaks"] { expect table.json_at(part) == "[]" }
    owed = secretary().get("/years/2026/prize-money")
    expect owed.text_at("members.2.name") == "Cy" and owed.json_at("members.2.from_cups") == "10.01"

    expect scenes.award(2026).status() == 204
    expect secretary().get("/winners").json_at("items.0")
      == `{"id":2,"year":2026,"cup":"Best in Show","member_id":4,"name":"Cy"}`
    _ = add_cup("Novice Cup", CupTerms { class_ids: [1, 2], novices_only: true })
    later = scenes.judge_show(club.judge, "2027-08-14", [(onions, [club.cy, club.bo])])
    publish_with(club, later, [(onions, 2)])
    novices = secretary().get("/years/2027/cups/2")
    expect novices.text_at("ineligible.0.tally.name") == "Cy"
    expect novices.json_at("ineligible.0.bars") == `["not_a_novice"]`
    expect scenes.winners_of(2027) == "Bo | Bo"
  })
}

test "a choice whose owner is barred is passed over, with every reason" {
  with_summer_show(club => {
    _ = add_cup("Best Novice", best_novice)
    three = [(onions, 1), (roses, 2), (roses, 1)]
    publish_with(club, 1, three)
    expect prizes() == "Bo 10.01" and bars() == `[["not_a_novice"],[],[]]`

    for size in [1, 0] {
      publish_with(club, 1, three[..size])
      expect prizes() == "" and standings_of(1).int_at("choices.size") == size
      expect secretary().get("/years/2026/prize-money").json_at("total") == "0.00"
    }

    expect redefine_cup(1, "Best Novice", CupTerms { ..best_novice, max_age: 16 }).status() == 204
    publish_with(club, 1, three)
    expect prizes() == ""
    expect bars() == `[["not_a_novice","age_unknown"],["age_unknown"],["age_unknown"]]`

    _ = secretary().put("/accounts/{club.bo.id}", `{"name":"Bo","born":2009}`)
    _ = secretary().put("/accounts/{club.cy.id}", `{"name":"Cy","born":2010}`)
    expect prizes() == "Cy 10.01" and bars() == `[["not_a_novice","age_unknown"],["too_old"],[]]`

    // As with any novice cup, an earlier win can't be recorded once it's awarded.
    expect scenes.award(2026).status() == 204 and scenes.record_win(club.cy, 2025).status() == 409
  })
}

test "different winners at two shows share the cup, and one who wins at both has all of it" {
  with_summer_show(club => {
    _ = add_cup("Best in Show", best_in_show)
    second = scenes.judge_show(club.judge, "2026-07-11", [(onions, [club.bo, club.cy])])
    publish_with(club, second, [(onions, 1)])
    publish_with(club, 1, [(roses, 1)])
    expect prizes() == "Bo 5.00, Cy 5.00"
    expect [0, 1].map(at => standings_of(1).int_at("choices.{at}.show_id")) == [1, second]
    publish_with(club, second, [(onions, 2)])
    expect prizes() == "Cy 10.01"
  })
}

test "a list counts whenever it applies, and an awarded year keeps its tables" {
  with_summer_show(club => {
    _ = add_cup("Best in Show", best_in_show)
    publish_with(club, 1, [(roses, 1), (onions, 1)])
    _ = redefine_cup(1, "Best in Show", CupTerms { ..best_in_show, class_ids: [onions] })
    expect prizes() == "Ann 10.01" and bars() == `[["not_in_cup"],[]]`
    _ = redefine_cup(1, "Best in Show", CupTerms { ..best_in_show, awarded_for: "points" })
    expect prizes() == "Bo 10.01" and bars() == "[]"
    _ = redefine_cup(1, "Best in Show", best_in_show)
    expect prizes() == "Cy 10.01"

    _ = add_cup("Reserve", best_in_show)
    expect is_conflict(scenes.award(2026), "not_chosen")
    expect secretary().delete("/cups/2").status() == 204 and scenes.award(2026).status() == 204

    paths = ["/years/2026/cups", "/years/2026/cups/1", "/years/2026/prize-money"]
    awarded = paths.map(path => secretary().get(path).body)
    scenes.rename_show(1, "Gala")
    expect paths.map(path => secretary().get(path).body) == awarded

    expect is_conflict(scenes.reopen(2026), "wins_would_change")
    expect scenes.reopen(2026, scenes.accepting).status() == 204
    expect prizes() == "" and bars() == "[]" and summer_show.cups_without_show() == "[1]"
    scenes.rename_show(1, "Summer Show")
    expect prizes() == "Cy 10.01"

    expect scenes.award(2026).status() == 204 and secretary().delete("/cups/1").status() == 204
    expect paths.map(path => secretary().get(path).body) == awarded and bars() == "[[],[]]"
  })
}
