// The club that the tests of cups for one show, and for the best exhibit, begin with.
import json
import server/scenarios { Reply }
import ./scenes { Club, add_class, add_person, secretary }

pub const onions = 1
pub const roses = 2

pub const best_in_show: Str =
  `"class_ids":[1,2],"show":"Summer Show","awarded_for":"best_exhibit","purse":10.01`

// Show 1, the "Summer Show" of 2026, is at `judging`, and its classes pay no prizes. In onions,
// Ann's 1 is first, Bo's 2 is second and Cy's 3 is unplaced. In roses, Cy's 1 is first and Bo's 2
// is second. Ann won a cup in 2020.
pub fn with_summer_show(scene: fn(Club)) {
  scenes.with_server(() => {
    (ann, bo, cy) = (add_person("Ann"), add_person("Bo"), add_person("Cy"))
    club = Club { judge: add_person("Jo", "judge"), ann, bo, cy }
    expect scenes.record_win(ann, 2020).status() == 201
    _ = (add_class("Onions"), add_class("Roses", "Flowers"), scenes.add_show("2026-08-15", []))
    for class_id in [onions, roses] { _ = secretary().put("/shows/1/classes/{class_id}", "\{}") }
    for member in [ann, bo, cy] { _ = member.enter(1, onions) }
    for member in [cy, bo] { _ = member.enter(1, roses) }
    _ = scenes.set_stage(1, "judging")
    for class_id in [onions, roses] { place(club, class_id, `{"first":1,"second":2}`) }
    scene(club)
  })
}

pub fn place(club: Club, class_id: Int, placings: Str) {
  expect club.judge.client.put("/shows/1/classes/{class_id}/judging", placings).status() == 204
}

pub fn rename_show(name: Str) {
  body = json.object().put("name", name).put("held_on", "2026-08-15").finish()
  expect secretary().put("/shows/1", body).status() == 204
}

pub fn standings_of(cup_id: Int) -> Reply { secretary().get("/years/2026/cups/{cup_id}") }

pub fn cups_without_show(year: Int = 2026) -> Text {
  secretary().get("/years/{year}/cups").json_at("cups_without_show")
}
