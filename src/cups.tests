import keys
import server/scenarios
import ./scenes { CupPoints, CupTerms, add_class, add_person, is_conflict, secretary, with_server }
import ./summer_show { with_onion_cup }

with scenarios, Keys, keys.KeyChecks = scenes.server_keys()

const plain: Str = `{"name":"Onion Cup","class_ids":[1]}`

const every_term: Str = `"name":"Junior Bowl","class_ids":[1,2,3],"show":"Summer  Show",`
  + `"awarded_for":"points","points":{"first":7,"second":5,"third":4},"best_results":6,`
  + `"ties_on":"all_results","min_classes":3,"min_sections":2,"novices_only":true,"max_age":16,`
  + `"purse":12.50`

fn with_classes(scene: fn()) {
  with_server(() => {
    _ = (add_class("Onions"), add_class("Leeks", "VEGETABLES "), add_class("Roses", "Flowers"))
    scene()
  })
}

test "a cup has defaults, and keeps each term that it's given" {
  with_classes(() => {
    ann = add_person("Ann").client
    expect ann.post("/cups", plain).status() == 403
    expect secretary().post("/cups", plain).body == `{"id":1}`
    expect ann.get("/cups").json_at("0")
      == `{"id":1,"name":"Onion Cup","class_ids":[1],"awarded_for":"points",`
        + `"points":{"first":3,"second":2,"third":1},"ties_on":"counted_results",`
        + `"min_classes":1,"min_sections":1,"novices_only":false,"purse":0.00}`

    expect secretary().put("/cups/1", "\{{every_term}}").status() == 204
    expect ann.get("/cups").body == "[\{\"id\":1,{every_term}}]"
    expect secretary().delete("/cups/1").status() == 204
    expect secretary().put("/cups/1", plain).status() == 404

    expect secretary().post("/cups", "\{{every_term}}").status() == 201
    expect ann.get("/cups").body == "[\{\"id\":2,{every_term}}]"
    expect is_conflict(secretary().post("/cups", "\{{every_term}}"), "name_taken")
  })
}

test "terms that make no sense are refused" {
  with_classes(() => {
    refused = [
      `"class_ids":[]`,
      `"class_ids":[9]`,
      `"class_ids":[1,1]`,
      `"class_ids":[1,2],"min_classes":3`,
      `"class_ids":[1,2],"min_sections":2`,
      `"class_ids":[1],"best_results":0`,
      `"class_ids":[1],"points":{"first":1,"second":2,"third":1}`,
      `"class_ids":[1],"novice_only":true`,
      `"class_ids":[1],"awarded_for":"effort"`,
      `"class_ids":[1],"show":""`,
      `"class_ids":[1],"show":"\u200b"`,
      `"class_ids":[1],"show":"Summer\nShow"`,
    ]
    for terms in refused {
      expect secretary().post("/cups", "\{\"name\":\"Cup\",{terms}}").status() == 400
    }

    expect secretary().get("/cups").body == "[]"
  })
}

const best_onion = CupTerms { class_ids: [1], show: "Summer Show", awarded_for: "best_exhibit" }

test "a best-exhibit cup may spell out the default terms, and have limits and a purse" {
  with_classes(() => {
    id = scenes.add_cup("Best Onion", CupTerms { ..best_onion, min_classes: 1 })
    expect secretary().get("/cups").text_at("0.awarded_for") == "best_exhibit"

    whole = CupTerms {
      ..best_onion,
      points: CupPoints { first: 3, second: 2, third: 1 },
      ties_on: "counted_results",
      min_classes: 1,
      min_sections: 1,
      novices_only: true,
      max_age: 16,
      purse: 12.50,
    }

    expect scenes.redefine_cup(id, "Best Onion", whole).status() == 204
    expect secretary().get("/cups").body
      == `[{"id":1,"name":"Best Onion","class_ids":[1],"show":"Summer Show",`
        + `"awarded_for":"best_exhibit","points":{"first":3,"second":2,"third":1},`
        + `"ties_on":"counted_results","min_classes":1,"min_sections":1,"novices_only":true,`
        + `"max_age":16,"purse":12.50}]`
  })
}

test "a best-exhibit cup needs a show, and takes no terms about points, ties or variety" {
  with_classes(() => {
    _ = secretary().post("/cups", plain)
    before = secretary().get("/cups").body
    any_class = CupTerms { ..best_onion, class_ids: [1, 2, 3] }
    refused = [
      CupTerms { ..any_class, show: none },
      CupTerms { ..any_class, points: CupPoints { first: 4, second: 2, third: 1 } },
      CupTerms { ..any_class, best_results: 3 },
      CupTerms { ..any_class, ties_on: "all_results" },
      CupTerms { ..any_class, min_classes: 2 },
      CupTerms { ..any_class, min_sections: 2 },
      CupTerms { ..best_onion, min_classes: 2 },
    ]
    for terms in refused {
      body = scenes.cup_json("Cup", terms)
      for reply in [secretary().post("/cups", body), secretary().put("/cups/1", body)] {
        expect reply.status() == 400 and reply.text_at("code") == "bad_terms"
      }
    }

    expect secretary().get("/cups").body == before
  })
}

test "a cup with several faults is refused for the first, and nothing is saved" {
  with_onion_cup(_ => {
    rose_bowl = scenes.add_cup("Rose Bowl", CupTerms { class_ids: [2] })
    before = secretary().get("/cups").body
    faulty = CupTerms { class_ids: [1, 1], awarded_for: "best_exhibit", min_sections: 2 }
    for_points = CupTerms { ..faulty, awarded_for: "points" }
    refused: List<(Str, CupTerms, Int, Str)> = [
      ("onion cup", faulty, 409, "name_taken"),
      ("Leek Cup", faulty, 400, "bad_terms"),
      ("Leek Cup", for_points, 400, "bad_classes"),
      ("Leek Cup", CupTerms { ..for_points, class_ids: [1] }, 400, "unwinnable"),
    ]
    for (name, terms, status, code) in refused {
      body = scenes.cup_json(name, terms)
      expect secretary().put("/cups/99", body).status() == 404
      for reply in [secretary().post("/cups", body), secretary().put("/cups/{rose_bowl}", body)] {
        expect reply.status() == status and reply.text_at("code") == code
      }
    }

    expect secretary().get("/cups").body == before
  })
}
