import json
import keys
import random
import sql
import tasks
import server/scenarios { Reply }
import server/test_db
import ./old_builds { old_cup, with_old_rows }
import ./scenes {
  CupTerms, add_class, add_cup, is_conflict, record_win, secretary, with_club, with_server,
}
import ./spellings { respell }
import ./summer_show { with_onion_cup }

with scenarios, Keys, keys.KeyChecks = scenes.server_keys()

// The records whose names have to differ, and the rest of a request for one. A cup needs class 1.
table Kind | path: Str   | fields: Str {
  member   | "/accounts" | `"born":1961`
  judge    | "/accounts" | `"born":1961`
  class    | "/classes"  | `"section":"Vegetables"`
  cup      | "/cups"     | `"class_ids":[1]`
}

fn Kind.add(self, name: Str) -> Reply {
  role = if self is :member | :judge { ",\"role\":\"{@name}\"" } else { "" }
  secretary().post(@path, "\{\"name\":{json.quote(name)},{@fields}{role}}")
}

fn Kind.correct(self, id: Int, name: Str) -> Reply {
  secretary().put("{@path}/{id}", "\{\"name\":{json.quote(name)},{@fields}}")
}

test "a stray space or an invisible character doesn't make a new member" {
  with_server(() => {
    expect Kind.member.add("Ann Lee").status() == 201
    alike: List<Str> = [
      "Ann  Lee",
      "ann\u{a0}lee",
      "Ann \u{200b} Lee",
      "An\u{ad}n Lee",
      "\u{feff} Ann Lee",
    ]
    for name in alike { expect is_conflict(Kind.member.add(name), "name_taken") }

    expect Kind.member.add("AnnLee").status() == 201
    expect Kind.judge.add("Ann  Lee").status() == 201
    expect secretary().get("/accounts").text_at("3.name") == "Ann  Lee"
    expect Kind.member.add("\u{200b}").status() == 400
  })
}

test "a record can be respelled, but can't be given another's name" {
  kind = each(Kind.all)
  with_club(_ => {
    (ann, other) = (kind.add("Ann Lee").int_at("id"), kind.add("Bo Day").int_at("id"))
    expect is_conflict(kind.correct(other, "Ann Lee"), "name_taken")
    expect is_conflict(kind.correct(other, "ann  lee"), "name_taken")
    expect kind.correct(ann, "ANN  LEE").status() == 204
    expect kind.correct(99, "Ann Lee").status() == 404
  })
}

test "sections that differ only in their spaces are one section" {
  with_server(() => {
    _ = (add_class("Roses", "Cut Flowers"), add_class("Sweet peas", "Cut  Flowers"))
    reply = secretary().post("/cups", `{"name":"Flower Cup","class_ids":[1,2],"min_sections":2}`)
    expect reply.status() == 400 and reply.text_at("code") == "unwinnable"
  })
}

test "a stray space doesn't give an awarded cup a second winner" {
  with_club(club => {
    _ = add_cup("Novice Cup", CupTerms { class_ids: [1], novices_only: true })
    _ = scenes.hold_show(club.judge, "2025-08-16", [(1, [club.ann, club.bo])])
    expect scenes.award(2025).status() == 204
    expect is_conflict(record_win(club.bo, 2025, "Novice  Cup"), "year_closed")
  })
}

test "a curly apostrophe, a curly quotation mark or a dash doesn't make a new name" {
  with_server(() => {
    for name in ["Pat O'Neill", "Mary Smith-Jones"] { expect Kind.member.add(name).status() == 201 }
    alike: List<Str> = [
      "Pat O\u{2019}Neill",
      "pat o\u{2018}neill",
      "Pat O\u{2bc}Neill",
      "Mary Smith\u{2013}Jones",
    ]
    for name in alike { expect is_conflict(Kind.member.add(name), "name_taken") }
    expect Kind.member.add("Pat ONeill").status() == 201

    expect Kind.class.add("Rose \u{201c}Peace\u{201d}").status() == 201
    expect secretary().get("/classes").text_at("0.name") == "Rose \u{201c}Peace\u{201d}"
    expect is_conflict(Kind.class.add(`Rose "Peace"`), "name_taken")
  })
}

test "a cup counts its show, whichever apostrophe that was typed with" {
  with_onion_cup(club => {
    scenes.rename_show(1, "Members' Evening")
    scenes.publish(1)
    terms = CupTerms { ..summer_show.onion_terms, show: "Members' Evening" }
    expect scenes.redefine_cup(1, "Onion Cup", terms).status() == 204
    scenes.publish(
      scenes.judge_show(club.judge, "2025-10-07", [(1, [club.bo])], "Members\u{2019} Evening")
    )
    expect secretary().get("/years/2025/cups/1").json_at("winners")
      == `[{"member_id":3,"name":"Bo","points":5,"prize":10.00}]`
  })
}

// ## Any spelling

// No two of these are the same name. The last begins with a Cyrillic letter.
const different: List<Text> = [
  "Ann Lee",
  "AnnLee",
  "An n Lee",
  "Zoë Day",
  "Zoe Day",
  "Ann-Lee",
  "Ann'Lee",
  "Ann\"Lee",
  "\u{410}nn Lee",
]

test "a name is refused exactly when another record of its kind has it, however it's typed" {
  var rng = random.new(each(0..4))
  with_club(_ => {
    for kind in Kind.all {
      var held = Map<Int, Text>()  // By id.
      for _ in 0..30 {
        name = different[rng.below(different.size)]
        typed = respell(edit rng, name)
        renamed: Int? = held.keys().get(rng.below(4))
        reply = if renamed is some(id) { kind.correct(id, typed) } else { kind.add(typed) }
        if held.any((id, own) => own == name and id != renamed) {
          expect is_conflict(reply, "name_taken")
          continue
        }

        expect reply.status() == if renamed is none { 201 } else { 204 }
        expect secretary().get(kind.path).contains(typed)
        held[renamed else reply.int_at("id")] = name
      }
    }
  })
}

test "just the styles of a mark match it, among all characters" {
  for styles in spellings.marks {
    plain = key("a{styles[0]}b")
    var matching = List<Text>()
    for code in 0..=0x10ffff {
      char = Char.of(u32(code)) else continue
      if key("a{char}b") == plain { matching.push("{char}") }
    }

    expect matching.sorted() == styles.sorted()
  }
}

// The capital of this one letter is an apostrophe and an N.
expect are_same("\u{149}", each("\u{2bc}N", "'n"))

test "of the requests that want one name at once, only one gets it" {
  kind = each(Kind.all)
  with_club(_ => {
    ids = [kind.add("First").int_at("id"), kind.add("Second").int_at("id")]
    replies = tasks.map_index(4, at => {
      name = "Ann {" ".repeat(at)}Lee"
      if ids.get(at) is some(id) { kind.correct(id, name) } else { kind.add(name) }
    })

    expect replies.count(reply => reply.status() is 201 | 204) == 1
    expect replies.count(reply => is_conflict(reply, "name_taken")) == 3
  })
}

// Every place where a name is sent, which is marked by a ?.
const named_in: List<(Str, Str, Str)> = [
  ("POST", "/accounts", `{"name":?,"role":"member"}`),
  ("PUT", "/accounts/2", `{"name":?}`),
  ("POST", "/classes", `{"name":?,"section":"Fruit"}`),
  ("PUT", "/classes/1", `{"name":?,"section":"Fruit"}`),
  ("POST", "/classes", `{"name":"Plums","section":?}`),
  ("PUT", "/classes/2", `{"name":"Leeks","section":?}`),
  ("POST", "/cups", `{"name":?,"class_ids":[1]}`),
  ("PUT", "/cups/1", `{"name":?,"class_ids":[1]}`),
  ("POST", "/shows", `{"name":?,"held_on":"2026-08-15"}`),
  ("PUT", "/shows/1", `{"name":?,"held_on":"2026-08-15"}`),
  ("POST", "/winners", `{"year":2010,"cup":?,"member_id":3}`),
]

test "no route takes a new name that shows nothing" {
  var rng = random.new(0)
  with_club(_ => {
    _ = (add_cup("Onion Cup", CupTerms { class_ids: [1] }), scenes.add_show("2026-08-15", []))
    for at, (method, path, body) in named_in {
      for _ in 0..8 {
        blank = json.quote(spellings.padding(edit rng))
        expect secretary().call(method, path, body.replace("?", blank)).status() == 400
      }

      expect secretary().call(method, path, body.replace("?", "\"{at}\"")).status() is 201 | 204
    }
  })
}

// ## What was already stored

const twins: Sql = """
  insert into class (name, name_key, section, section_key) values
    ('Roses', 'roses', 'Cut Flowers', 'cut flowers'),
    ('Ann Lee', 'ann lee', 'Cut  Flowers', 'cut  flowers'),
    ('Ann  Lee', 'ann  lee', 'Vegetables', 'vegetables'),
    ('Cy  Day', 'cy  day', 'Vegetables', 'vegetables');
  insert into account (name, name_key, role)
    select name, name_key, 'member' from class where id > 1 order by id
  """

// Rows 2 and 3 of the classes, the accounts and the cups match.
fn with_twins(scene: fn()) {
  cups = ["Roses", "Ann Lee", "Ann  Lee", "Cy  Day"].map(name => old_cup(name, [1]))
  with_old_rows(:before_ignoring_spaces, [twins] + cups, scene)
}

test "stored names that now match are kept, and are compared in the new way" {
  kind = each(Kind.member, Kind.class, Kind.cup)
  with_twins(() => {
    listed = secretary().get(kind.path)
    expect [1, 2, 3].map(at => listed.text_at("{at}.name")) == ["Ann Lee", "Ann  Lee", "Cy  Day"]
    expect kind.correct(2, "Ann Lee").status() == 204
    expect kind.correct(3, "Ann  Lee").status() == 204
    expect is_conflict(kind.add("Cy Day"), "name_taken")

    // The name is taken for as long as either has it.
    expect is_conflict(kind.correct(3, "Ann Lee"), "name_taken")
    expect kind.correct(2, "Ann B. Lee").status() == 204
    expect is_conflict(kind.correct(2, "Ann Lee"), "name_taken")
    expect kind.correct(3, "Ann Lee").status() == 204
  })
}

test "stored sections are compared in the new way" {
  with_twins(() => {
    reply = secretary().post("/cups", `{"name":"Flower Cup","class_ids":[1,2],"min_sections":2}`)
    expect reply.status() == 400 and reply.text_at("code") == "unwinnable"

    _ = add_cup("All-Round Cup", CupTerms { class_ids: [1, 2, 3], min_sections: 2 })
    (jo, bo, di) =
      (scenes.add_person("Jo", "judge"), scenes.add_person("Bo"), scenes.add_person("Di"))
    _ = scenes.hold_show(jo, "2026-08-15", [(1, [bo, di]), (2, [bo]), (3, [di])])
    expect scenes.winners_of(2026) == "Bo | Bo | Bo | Bo | Di"
  })
}

test "the database itself refuses a new name that matches another" {
  with_twins(() => {
    with db.Pool = db.new_pool(), db.Db = test_db.of_scene() {
      refused: List<sql.Statement> = [
        "insert into account (name, name_key, role) values ('Cy Day', 'cy day', 'member')",
        "insert into class values (9, 'Cy Day', 'cy day', 'Fruit', 'fruit')",
        "insert into cup values (9, 'Cy Day', 'cy day', 3, 2, 1, 1, 'all_results', 1, 1, true, 9, 0)",
        "update account set name = 'Cy Day', name_key = 'cy day' where id = 2",
        "update class set name = 'Cy Day', name_key = 'cy day' where id = 2",
        "update cup set name = 'Cy Day', name_key = 'cy day' where id = 2",
      ]
      for statement in refused {
        expect db.execute(statement) fails error.Error { status: 500, cause: :rejected, .. }
      }
    }
  })
}

const blanks: Sql = """
  insert into account (name, name_key, role)
    values (chr(8203), chr(8203), 'member'), (chr(173), chr(173), 'member');
  insert into class (name, name_key, section, section_key)
    values (chr(8203), chr(8203), 'Fruit', 'fruit'), ('Leeks', 'leeks', chr(8203), chr(8203));
  insert into show (name, held_on) values (chr(8203), '2026-06-13')
  """

test "a stored name that's now blank can be kept, and its cup awarded" {
  with_old_rows(:before_ignoring_spaces, [blanks, old_cup("\u{200b}", [1])], () => {
    for (method, path, body) in named_in {
      if method != "PUT" { continue }
      expect secretary().put(path, body.replace("?", json.quote("\u{200b}"))).status() == 204
    }

    (jo, bo) = (scenes.add_person("Jo", "judge"), scenes.add_person("Bo"))
    _ = scenes.hold_show(jo, "2025-08-16", [(1, [bo])])
    expect scenes.award(2025).status() == 204
    expect secretary().get("/years/2025/cups/1").text_at("cup.name") == "\u{200b}"
    expect scenes.winners_of(2025) == "Bo"
  })
}
