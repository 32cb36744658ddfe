import keys
import tasks
import server/scenarios
import ./scenes { Person, add_class, add_person, add_show, is_conflict, secretary, with_server }
import ./summer_show { with_onion_cup }

with scenarios, Keys, keys.KeyChecks = scenes.server_keys()

// Show 1 has class 1, and class 2 isn't in it.
fn with_show(scene: fn(Person, Person)) {
  with_server(() => {
    _ = add_show("2027-08-14", [add_class("Onions")])
    _ = add_class("Leeks")
    scene(add_person("Ann"), add_person("Bo"))
  })
}

const onions: Str = "/shows/1/classes/1/exhibits"

test "members see and withdraw only their own exhibits, and a number isn't used again" {
  with_show((ann, bo) => {
    expect ann.enter(1, 1).body == `{"show_id":1,"class_id":1,"number":1,"member_id":2}`
    expect ann.enter(1, 2).status() == 404
    expect secretary().get("/shows/1/exhibits").int_at("items.size") == 1
    expect bo.client.get("/shows/1/exhibits").int_at("items.size") == 0
    expect bo.client.delete("{onions}/1").status() == 404
    expect ann.client.delete("{onions}/1").status() == 204
    expect bo.enter(1, 1).int_at("number") == 2
  })
}

test "only a secretary enters for someone else, and only for a member" {
  with_show((ann, bo) => {
    judge = add_person("Jo", "judge")
    for_ann = json.object().put("member_id", ann.id).finish()
    expect bo.client.post(onions, for_ann).status() == 403
    expect secretary().post(onions, for_ann).int_at("member_id") == ann.id
    expect secretary().post(onions, "\{}").status() == 400
    expect secretary().post(onions, json.object().put("member_id", judge.id).finish()).status()
      == 404
    expect judge.enter(1, 1).status() == 403
  })
}

test "a class with exhibits can't be dropped, but its show can be canceled" {
  with_show((ann, _) => {
    _ = ann.enter(1, 1)
    expect secretary().delete("/shows/1/classes/1").status() == 409
    expect secretary().delete("/shows/1").status() == 204
    expect ann.client.get("/shows/1/exhibits").status() == 404
  })
}

test "a class's numbers carry on when its prizes change, and begin again once it's dropped" {
  with_onion_cup(club => {
    leeks = add_class("Leeks")
    path = "/shows/1/classes/{leeks}"
    expect scenes.set_stage(1, "entries").status() == 204
    for (prizes, member, number) in [("\{}", club.ann, 1), (`{"first_prize":2}`, club.bo, 2)] {
      expect secretary().put(path, prizes).status() == 204
      expect member.enter(1, leeks).int_at("number") == number
      expect member.client.delete("{path}/exhibits/{number}").status() == 204
    }

    expect secretary().delete(path).status() == 204
    expect secretary().put(path, "\{}").status() == 204
    expect club.cy.enter(1, leeks).int_at("number") == 1
  })
}

test "a show's exhibits come in pages, by class and then by number" {
  with_onion_cup(_ => {
    var query = "?limit=2", pages = List<Text>()
    loop {
      page = json.parse(secretary().get("/shows/1/exhibits{query}").body)
      items = page.at("items").decode<List<Exhibit>>()
      pages.push(items.map(each => "{each.class_id}/{each.number}").join(" "))
      query = "?limit=2&after={(page.at("next").opt_text() else break).percent_encode()}"
    }

    expect pages == ["1/1 1/2", "1/3 2/1", "2/2"]
  })
}

test "entries that arrive together get different numbers, and can't pass the quota" {
  with_show((ann, bo) => {
    numbers = tasks.map_index(4, i => [ann, bo][i % 2].enter(1, 1).int_at("number"))
    expect numbers.sorted() == [1, 2, 3, 4]

    for _ in 2..quota.own_exhibits_in_a_class - 1 { _ = ann.enter(1, 1) }
    replies = tasks.map_index(2, _ => ann.enter(1, 1))
    expect replies.count(reply => reply.status() == 201) == 1
    expect replies.any(reply => is_conflict(reply, "over_quota"))
  })
}

test "a retry doesn't enter twice, even if a reply is lost" {
  with_show((ann, _) => {
    careful = ann.client.with_header("idempotency-key", "k")
    _ = simulate(only: [:lost_reply], () => careful.post(onions, "\{}"))
    expect careful.post(onions, "\{}").int_at("number") == 1
    expect ann.client.get("/shows/1/exhibits").int_at("items.size") == 1
  })
}
