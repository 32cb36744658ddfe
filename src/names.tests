import json
import keys
import sql
import server/scenarios { Reply }
import ./scenes {
  add_class, add_cup, is_conflict, record_win, secretary, with_club, with_old_rows, with_server,
}

with scenarios, Keys, keys.KeyChecks = scenes.server_keys()

// The records whose names have to differ, and the rest of a request for one. A cup needs class 1.
table Kind | path: Str   | fields: Str {
  member   | "/accounts" | `"born":1961`
  judge    | "/accounts" | `"born":1961`
  class    | "/classes"  | `"section":"Vegetables"`
  cup      | "/cups"     | `"class_ids":[1]`
}

fn Kind.add(self, name: Str) -> Reply {
  role = if self is :member | :judge { ",\"role\":\"{@name}\"" } else { "" }
  secretary().post(@path, "\{\"name\":{json.quote(name)},{@fields}{role}}")
}

fn Kind.correct(self, id: Int, name: Str) -> Reply {
  secretary().put("{@path}/{id}", "\{\"name\":{json.quote(name)},{@fields}}")
}

test "a stray space or an invisible character doesn't make a new member" {
  with_server(() => {
    expect Kind.member.add("Ann Lee").status() == 201
    alike: List<Str> = [
      "Ann  Lee",
      "ann\u{a0}lee",
      "Ann \u{200b} Lee",
      "An\u{ad}n Lee",
      "\u{feff} Ann Lee",
    ]
    for name in alike { expect is_conflict(Kind.member.add(name), "name_taken") }

    expect Kind.member.add("AnnLee").status() == 201
    expect Kind.judge.add("Ann  Lee").status() == 201
    expect secretary().get("/accounts").text_at("3.name") == "Ann  Lee"
    expect Kind.member.add("\u{200b}").status() == 400
  })
}

test "a record can be respelled, but can't be given another's name" {
  kind = each(Kind.all)
  with_club(_ => {
    (ann, other) = (kind.add("Ann Lee").int_at("id"), kind.add("Bo Day").int_at("id"))
    expect is_conflict(kind.correct(other, "Ann Lee"), "name_taken")
    expect is_conflict(kind.correct(other, "ann  lee"), "name_taken")
    expect kind.correct(ann, "ANN  LEE").status() == 204
    expect kind.correct(99, "Ann Lee").status() == 404
  })
}

test "sections that differ only in their spaces are one section" {
  with_server(() => {
    _ = (add_class("Roses", "Cut Flowers"), add_class("Sweet peas", "Cut  Flowers"))
    reply = secretary().post("/cups", `{"name":"Flower Cup","class_ids":[1,2],"min_sections":2}`)
    expect reply.status() == 400 and reply.text_at("code") == "unwinnable"
  })
}

test "a stray space doesn't give an awarded cup a second winner" {
  with_club(club => {
    _ = add_cup("Novice Cup", `"class_ids":[1],"novices_only":true`)
    _ = scenes.hold_show(club.judge, "2025-08-16", [(1, [club.ann, club.bo])])
    expect scenes.award(2025).status() == 204
    expect is_conflict(record_win(club.bo, 2025, "Novice  Cup"), "year_closed")
  })
}

// ## What was already stored

// Rows 2 and 3 of each table match.
const twins: Sql = """
  insert into class (name, name_key, section, section_key) values
    ('Roses', 'roses', 'Cut Flowers', 'cut flowers'),
    ('Ann Lee', 'ann lee', 'Cut  Flowers', 'cut  flowers'),
    ('Ann  Lee', 'ann  lee', 'Vegetables', 'vegetables'),
    ('Cy  Day', 'cy  day', 'Vegetables', 'vegetables');
  insert into account (name, name_key, role)
    select name, name_key, 'member' from class where id > 1 order by id;
  insert into cup (name, name_key, first_points, second_points, third_points, ties_on,
      min_classes, min_sections, novices_only, purse)
    select name, name_key, 3, 2, 1, 'counted_results', 1, 1, false, 0 from class order by id;
  insert into cup_class select id, 1 from cup
  """

test "stored names that now match are kept, and are compared in the new way" {
  kind = each(Kind.member, Kind.class, Kind.cup)
  with_old_rows(twins, () => {
    listed = secretary().get(kind.path)
    expect [1, 2, 3].map(at => listed.text_at("{at}.name")) == ["Ann Lee", "Ann  Lee", "Cy  Day"]
    expect kind.correct(2, "Ann Lee").status() == 204
    expect kind.correct(3, "Ann  Lee").status() == 204
    expect is_conflict(kind.add("Cy Day"), "name_taken")

    // The name is taken for as long as either has it.
    expect is_conflict(kind.correct(3, "Ann Lee"), "name_taken")
    expect kind.correct(2, "Ann B. Lee").status() == 204
    expect is_conflict(kind.correct(2, "Ann Lee"), "name_taken")
    expect kind.correct(3, "Ann Lee").status() == 204
  })
}

test "stored sections are compared in the new way" {
  with_old_rows(twins, () => {
    reply = secretary().post("/cups", `{"name":"Flower Cup","class_ids":[1,2],"min_sections":2}`)
    expect reply.status() == 400 and reply.text_at("code") == "unwinnable"

    _ = add_cup("All-Round Cup", `"class_ids":[1,2,3],"min_sections":2`)
    (jo, bo, di) =
      (scenes.add_person("Jo", "judge"), scenes.add_person("Bo"), scenes.add_person("Di"))
    _ = scenes.hold_show(jo, "2026-08-15", [(1, [bo, di]), (2, [bo]), (3, [di])])
    expect scenes.winners_of(2026) == "Bo | Bo | Bo | Bo | Di"
  })
}
