import keys
import tasks
import server/scenarios { Reply }
import ./old_builds { old_cup, with_old_rows }
import ./scenes { CupTerms, add_cup, add_person, is_conflict, secretary, with_server }

with scenarios, Keys, keys.KeyChecks = scenes.server_keys()

test "the secretary keeps the classes, and everyone can read them" {
  with_server(() => {
    (judge, id) = (add_person("Jo", "judge").client, scenes.add_class("Onoins"))
    body = `{"name":"Onions","section":"Vegetables"}`
    expect judge.put("/classes/{id}", body).status() == 403
    expect secretary().put("/classes/{id}", body).status() == 204
    expect is_conflict(secretary().post("/classes", body.lower_ascii()), "name_taken")
    expect judge.get("/classes").body == `[{"id":1,"name":"Onions","section":"Vegetables"}]`
  })
}

fn correct(id: Int, name: Str, section: Str) -> Reply {
  secretary().put("/classes/{id}", json.object().put("name", name).put("section", section).finish())
}

test "a class can't be changed if that leaves a cup impossible to win" {
  with_server(() => {
    (_, leeks) = (scenes.add_class("Onions", "Vegetables"), scenes.add_class("Leeks", "Vegtables"))
    titles: List<Str> = ["All-Round Cup", "Founders' Cup"]
    for name in titles {
      _ = add_cup(name, CupTerms { class_ids: [1, 2], min_sections: 2 })
    }

    refusal = correct(leeks, "Pot leeks", "Vegetables")
    expect is_conflict(refusal, "unwinnable")
    expect titles.all(name => refusal.text_at("error").contains(name))
    expect secretary().get("/classes").json_at("1")
      == `{"id":2,"name":"Leeks","section":"Vegtables"}`
    expect correct(leeks, "Leeks", "Alliums").status() == 204

    for at, name in titles {
      relaxed = CupTerms { class_ids: [1, 2], min_sections: 1 }
      expect scenes.redefine_cup(at + 1, name, relaxed).status() == 204
    }

    expect correct(leeks, "Leeks", "Vegetables").status() == 204
  })
}

const two_sections: sql.Sql = """
  insert into class (name, name_key, section, section_key) values
    ('Onions', 'onions', 'Vegetables', 'vegetables'),
    ('Leeks', 'leeks', 'Vegetables', 'vegetables'),
    ('Roses', 'roses', 'Flowers', 'flowers')
  """

test "a cup that's already impossible doesn't block a change, until it's mended" {
  impossible = old_cup("Triple Crown", [1, 2, 3], min_sections: 3)
  with_old_rows(:before_ignoring_spaces, [two_sections, impossible], () => {
    for section in ["Vegetables", "Flowers"] { expect correct(3, "Roses", section).status() == 204 }
    expect correct(2, "Leeks", "Alliums").status() == 204
    expect is_conflict(correct(2, "Leeks", "Vegetables"), "unwinnable")
  })
}

test "two changes that are each safe can't together leave a cup impossible" {
  rival = each("move", "add", "redefine")
  with_server(() => {
    _ = (
      scenes.add_class("Onions"),
      scenes.add_class("Leeks", "Alliums"),
      scenes.add_class("Peas", "Legumes"),
    )
    _ = add_cup("All-Round Cup", CupTerms { class_ids: [1, 2, 3], min_sections: 2 })
    stricter = `{"name":"Triple Crown","class_ids":[1,2,3],"min_sections":3}`
    replies = tasks.map_index(2, at => {
      if at == 0 { return correct(2, "Leeks", "Vegetables") }
      match rival {
        "move" => correct(3, "Peas", "Vegetables")
        "add" => secretary().post("/cups", stricter)
        else => secretary().put("/cups/1", stricter)
      }
    })

    refused = replies.filter(reply => reply.status() is not 201 | 204)
    expect refused.map(reply => reply.text_at("code")) == ["unwinnable"]
  })
}
