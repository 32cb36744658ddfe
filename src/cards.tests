import json
import keys
import tasks
import server/scenarios
import ./scenes { Club, CupTerms, Person, add_cup, record_win, secretary, set_stage, winners_of }
import ./summer_show { best_in_show, best_novice, onions, roses, with_onion_cup, with_summer_show }

with scenarios, Keys, keys.KeyChecks = scenes.server_keys()

// These are Ann's, Bo's, Cy's and Bo's.
const full_list: List<(Int, Int)> = [(onions, 1), (roses, 2), (roses, 1), (onions, 2)]

// Cup 1 is "Best Novice", which Ann can't take.
fn with_best_novice(scene: fn(Club)) {
  with_summer_show(club => {
    _ = add_cup("Best Novice", best_novice)
    scene(club)
  })
}

fn send(club: Club, exhibits: [(Int, Int)], show_id: Int = 1) {
  expect club.judge.choose(show_id, 1, exhibits).status() == 204
}

fn set_terms(terms: CupTerms) {
  expect scenes.redefine_cup(1, "Best Novice", terms).status() == 204
}

fn set_birth(member: Person, name: Str, born: Int) {
  body = json.object().put("name", name).put("born", born).finish()
  expect secretary().put("/accounts/{member.id}", body).status() == 204
}

// Each cup's winning choice at the show, as in "Roses 2, none".
fn cards(show_id: Int = 1) -> Text {
  served = json.parse(secretary().get("/shows/{show_id}/cups").body)
  served.root()
    .items()
    .map(cup => {
      card = cup.at("winning_choice")
      class_id = card.at("class_id").opt_int() else return "none"
      "{["Onions", "Roses"][class_id - 1]} {card.at("number").int()}"
    })
    .join(", ")
}

test "the card goes on the highest choice without bars, at every stage" {
  with_best_novice(club => {
    expect secretary().get("/shows/1/cups").body
      == `[{"cup_id":1,"name":"Best Novice","class_ids":[1,2],"choices":[],"awaits_choice":true,`
        + `"waiting_for_years":[]}]`

    send(club, full_list)
    cups = secretary().get("/shows/1/cups")
    expect cups.json_at("0.winning_choice") == `{"class_id":2,"number":2}`
    expect cups.json_at("0.choices") == scenes.choices_json(full_list)
    expect summer_show.standings_of(1).json_at("winners") == "[]"

    scenes.publish(1)
    expect cards() == "Roses 2" and winners_of(2026) == "Bo"
    expect set_stage(1, "entries").status() == 204 and cards() == "Roses 2"
  })
}

test "a judge isn't told which choice wins, or whether any does" {
  with_best_novice(club => {
    for exhibits in [full_list[..], full_list[..1]] {
      send(club, exhibits)
      expect club.judge.client.get("/shows/1/cups").body
        == `[{"cup_id":1,"name":"Best Novice","class_ids":[1,2],"choices":`
          + scenes.choices_json(exhibits)
          + `,"awaits_choice":false}]`
    }
  })
}

test "a list without a winning choice holds up neither publishing nor the award" {
  with_best_novice(club => {
    send(club, full_list[..each(0, 1)])
    cups = secretary().get("/shows/1/cups")
    expect not cups.contains("winning_choice") and cups.json_at("0.awaits_choice") == "false"
    scenes.publish(1)
    expect scenes.award(2026).status() == 204 and cards() == "none"
  })
}

test "the card follows a new list, and goes when the list is canceled" {
  with_best_novice(club => {
    send(club, [(onions, 1)])
    scenes.publish(1)
    expect set_stage(1, "judging").status() == 204
    send(club, [(onions, 1), (roses, 1)])
    expect cards() == "Roses 1"
    summer_show.place(club, roses, `{"first":2}`)
    expect cards() == "none"
    expect secretary().get("/shows/1/cups").json_at("0.awaits_choice") == "true"
  })
}

test "the card follows the cup's terms" {
  with_best_novice(club => {
    send(club, full_list)
    set_terms(CupTerms { ..best_novice, class_ids: [onions] })
    expect cards() == "Onions 2"
    set_terms(best_in_show)
    expect cards() == "Onions 1"
  })
}

test "the card follows years of birth, by the age in the show's year" {
  with_best_novice(club => {
    send(club, full_list)
    set_terms(CupTerms { ..best_novice, max_age: 16 })
    expect cards() == "none"
    set_birth(club.bo, "Bo", 2009)
    set_birth(club.cy, "Cy", 2010)
    expect cards() == "Roses 1"
    set_birth(club.bo, "Bo", 2010)
    expect cards() == "Roses 2"
    set_birth(club.bo, "Bo", 2027)
    expect cards() == "Roses 1"
  })
}

test "the card follows the wins that are recorded for earlier years" {
  with_best_novice(club => {
    send(club, full_list)
    expect record_win(club.bo, 2026, "Old Vase").status() == 201 and cards() == "Roses 2"
    win_id = record_win(club.bo, 2025, "Old Vase").int_at("id")
    expect cards() == "Roses 1"
    expect secretary().delete("/winners/{win_id}").status() == 204 and cards() == "Roses 2"
  })
}

test "each show of a cup has its own card, and so does each cup of a show" {
  with_best_novice(club => {
    send(club, full_list)
    second = scenes.judge_show(club.judge, "2026-09-12", [(onions, [club.ann, club.cy])])
    send(club, [(onions, 1), (onions, 2)], second)
    expect cards() == "Roses 2" and cards(second) == "Onions 2"
    for show_id in [1, second] {
      scenes.publish(show_id)
      expect cards() == "Roses 2" and cards(second) == "Onions 2"
    }

    expect winners_of(2026) == "Bo & Cy"

    open_cup = add_cup("Best in Show", best_in_show)
    expect set_stage(1, "judging").status() == 204
    expect club.judge.choose(1, open_cup, full_list).status() == 204
    expect cards() == "Roses 2, Onions 1" and cards(second) == "Onions 2, none"
  })
}

test "a card that's read just as its list is replaced is from the list that's shown with it" {
  with_best_novice(club => {
    send(club, full_list)
    replies = tasks.map_index(6, i => {
      if i % 2 == 0 { return secretary().get("/shows/1/cups") }
      club.judge.choose(1, 1, [(onions, 1), full_list[1 + i / 2]])
    })

    for i in 0..6 by 2 {
      expect replies[i].json_at("0.winning_choice") == replies[i].json_at("0.choices.1")
      expect replies[i + 1].status() == 204
    }
  })
}

// ## Awarded years

test "an awarded year keeps its card until it's reopened" {
  with_best_novice(club => {
    send(club, full_list)
    scenes.publish(1)
    expect scenes.award(2026).status() == 204
    set_terms(best_in_show)
    expect cards() == "Roses 2"
    expect scenes.reopen(2026, scenes.accepting).status() == 204 and cards() == "Onions 1"
  })
}

test "an awarded year has no card where the cup's standings had no winning choice" {
  as_awarded = each(
    CupTerms { ..best_novice, max_age: 16 },
    CupTerms { ..best_novice, awarded_for: "points" },
    CupTerms { ..best_novice, show: "Spring Show" },
  )
  with_best_novice(club => {
    send(club, full_list)
    scenes.publish(1)
    set_terms(as_awarded)
    expect scenes.award(2026).status() == 204
    set_terms(best_novice)
    _ = add_cup("Added Late", best_in_show)
    expect cards() == "none, none"
  })
}

test "a show that comes to match an awarded cup doesn't take another show's card" {
  with_best_novice(club => {
    second = scenes.judge_show(club.judge, "2026-09-12", [(onions, [club.ann, club.cy])])
    send(club, full_list)
    send(club, [(onions, 2)], second)
    for show_id in [1, second] { scenes.publish(show_id) }
    scenes.rename_show(1, "Gala")
    expect scenes.award(2026).status() == 204
    scenes.rename_show(1, "Summer Show")
    expect cards() == "none" and cards(second) == "Onions 2"
  })
}

test "a list stands when its cup gains a class, and an awarded card goes by the show's name" {
  with_onion_cup(club => {
    best = add_cup("Best in Show", CupTerms { ..best_in_show, class_ids: [onions] })
    expect club.judge.choose(1, best, [(onions, 2)]).status() == 204
    expect scenes.redefine_cup(best, "Best in Show", best_in_show).status() == 204
    cups = secretary().get("/shows/1/cups")
    expect cups.json_at("0.choices") == scenes.choices_json([(onions, 2)])
    expect cups.json_at("0.awaits_choice") == "false"

    summer_show.publish_and_award(2025)
    scenes.rename_show(1, "Gala")
    expect secretary().get("/shows/1/cups").body == "[]"
    expect secretary().get("/years/2025/cups/{best}").text_at("winners.0.name") == "Bo"
    scenes.rename_show(1, "summer show")
    expect cards() == "Onions 2"
  })
}

test "awarding a year moves the next year's card off its winner's exhibit" {
  with_best_novice(club => {
    later = scenes.judge_show(club.judge, "2027-08-14", [(onions, [club.bo, club.cy])])
    send(club, full_list)
    send(club, [(onions, 1), (onions, 2)], later)
    for show_id in [1, later] { scenes.publish(show_id) }
    expect cards(later) == "Onions 1"
    for year in [2026, 2027] {
      expect scenes.award(year).status() == 204
      expect cards() == "Roses 2" and cards(later) == "Onions 2"
    }
  })
}

test "a secretary is warned that a card waits for an earlier year, and a judge isn't" {
  with_onion_cup(club => {
    scenes.publish(1)
    spring =
      scenes.judge_show(club.judge, "2026-04-11", [(onions, [club.ann, club.bo])], "Spring Show")
    cup_id =
      add_cup("Best Novice", CupTerms { ..best_novice, class_ids: [onions], show: "Spring Show" })
    path = "/shows/{spring}/cups"
    expect secretary().get(path).json_at("0.waiting_for_years") == "[2025]"

    expect club.judge.choose(spring, cup_id, [(onions, 1), (onions, 2)]).status() == 204
    expect cards(spring) == "Onions 1"
    expect secretary().get(path).json_at("0.waiting_for_years") == "[2025]"
    for_judge = club.judge.client.get(path)
    expect for_judge.int_at("0.cup_id") == cup_id
    expect not (for_judge.contains("winning_choice") or for_judge.contains("waiting_for_years"))

    expect scenes.award(2025).status() == 204
    expect cards(spring) == "Onions 2"
    expect secretary().get(path).json_at("0.waiting_for_years") == "[]"
  })
}
