// Two clubs that tests begin with. In each, show 1 is the "Summer Show", which is at `judging`, and
// whose two classes pay no prizes. Ann, Bo and Cy have onions 1, 2 and 3.
import server/scenarios { Reply }
import ./scenes { Club, CupTerms, Person, add_class, add_person, secretary }

pub const onions = 1
pub const roses = 2

pub const onion_terms = CupTerms { class_ids: [onions], purse: 10 }

pub const best_in_show = CupTerms {
  class_ids: [onions, roses],
  show: "Summer Show",
  awarded_for: "best_exhibit",
  purse: 10.01,
}

pub const best_novice = CupTerms { ..best_in_show, novices_only: true }

// The show is in 2025, and cup 1 is the "Onion Cup". In onions, Ann is first, Bo second and Cy
// third. In roses, Bo's 1 is first and Cy's 2 is unplaced.
pub fn with_onion_cup(scene: fn(Club)) {
  scenes.with_server(() => {
    club = add_people()
    take_entries(club, "2025-08-16", rose_growers: [club.bo, club.cy])
    place(club, onions, `{"first":1,"second":2,"third":3}`)
    place(club, roses, `{"first":1}`)
    _ = scenes.add_cup("Onion Cup", onion_terms)
    scene(club)
  })
}

// The show is in 2026, and there are no cups yet. In onions, Ann is first, Bo second and Cy
// unplaced. In roses, Cy's 1 is first and Bo's 2 is second. Ann won a cup in 2020.
pub fn with_summer_show(scene: fn(Club)) {
  scenes.with_server(() => {
    club = add_people()
    expect scenes.record_win(club.ann, 2020).status() == 201
    take_entries(club, "2026-08-15", rose_growers: [club.cy, club.bo])
    for class_id in [onions, roses] { place(club, class_id, `{"first":1,"second":2}`) }
    scene(club)
  })
}

fn add_people() -> Club {
  (ann, bo, cy) = (add_person("Ann"), add_person("Bo"), add_person("Cy"))
  Club { judge: add_person("Jo", "judge"), ann, bo, cy }
}

fn take_entries(club: Club, held_on: Str, rose_growers: [Person]) {
  _ = (add_class("Onions"), add_class("Roses", "Flowers"), scenes.add_show(held_on, []))
  for class_id in [onions, roses] { _ = secretary().put("/shows/1/classes/{class_id}", "\{}") }
  for member in [club.ann, club.bo, club.cy] { _ = member.enter(1, onions) }
  for member in rose_growers { _ = member.enter(1, roses) }
  _ = scenes.set_stage(1, "judging")
}

pub fn place(club: Club, class_id: Int, placings: Str) {
  expect club.judge.client.put("/shows/1/classes/{class_id}/judging", placings).status() == 204
}

pub fn publish_and_award(year: Int) {
  scenes.publish(1)
  expect scenes.award(year).status() == 204
}

pub fn standings_of(cup_id: Int) -> Reply { secretary().get("/years/2026/cups/{cup_id}") }

pub fn cups_without_show(year: Int = 2026) -> Text {
  secretary().get("/years/{year}/cups").json_at("cups_without_show")
}
