// A club with one cup, for the tests that change something and look at what it did to that cup.
import json
import ./scenes { Club, add_class, add_person, secretary }
import ./summer_show { onions, place, roses }

pub const onion_terms: Str = `"class_ids":[1],"purse":10`

// Show 1, the "Summer Show" of 2025, is at `judging`, and its classes pay no prizes. In onions,
// Ann's 1 is first, Bo's 2 is second and Cy's 3 is third. In roses, Bo's 1 is first and Cy's 2 is
// unplaced. Cup 1 is the "Onion Cup".
pub fn with_onion_cup(scene: fn(Club)) {
  scenes.with_server(() => {
    (ann, bo, cy) = (add_person("Ann"), add_person("Bo"), add_person("Cy"))
    club = Club { judge: add_person("Jo", "judge"), ann, bo, cy }
    _ = (add_class("Onions"), add_class("Roses", "Flowers"), scenes.add_show("2025-08-16", []))
    for class_id in [onions, roses] { _ = secretary().put("/shows/1/classes/{class_id}", "\{}") }
    for member in [ann, bo, cy] { _ = member.enter(1, onions) }
    for member in [bo, cy] { _ = member.enter(1, roses) }
    _ = scenes.set_stage(1, "judging")
    place(club, onions, `{"first":1,"second":2,"third":3}`)
    place(club, roses, `{"first":1}`)
    _ = scenes.add_cup("Onion Cup", onion_terms)
    scene(club)
  })
}

pub fn publish_and_award() {
  scenes.publish(1)
  expect scenes.award(2025).status() == 204
}

pub fn rename_show(name: Str) {
  body = json.object().put("name", name).put("held_on", "2025-08-16").finish()
  expect secretary().put("/shows/1", body).status() == 204
}
