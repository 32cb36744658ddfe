import keys
import tasks
import server/scenarios
import ./scenes { add_person, is_conflict, record_win, secretary, with_server }
import ./summer_show { with_onion_cup }

with scenarios, Keys, keys.KeyChecks = scenes.server_keys()

// The clock starts in 2027.
test "the secretary records and removes past winners" {
  with_server(() => {
    (ann, jo) = (add_person("Ann"), add_person("Jo", "judge"))
    id = record_win(ann, 1998).int_at("id")
    expect record_win(ann, 1998).status() == 409
    expect record_win(ann, 2028).text_at("code") == "future_year"
    expect record_win(jo, 1998).status() == 404
    expect ann.client.get("/winners").json_at("items")
      == `[{"id":1,"year":1998,"cup":"Old Cup","member_id":2,"name":"Ann"}]`

    expect ann.client.delete("/winners/{id}").status() == 403
    expect secretary().delete("/winners/{id}").status() == 204
    expect ann.client.get("/winners").int_at("items.size") == 0
  })
}

test "the roll has the latest year first, and within a year the latest to be recorded" {
  with_onion_cup(club => {
    for (member, year) in [(club.ann, 1901), (club.bo, 1903), (club.cy, 1901)] {
      expect record_win(member, year).status() == 201
    }

    roll = secretary().get("/winners")
    expect List.filled_by(roll.int_at("items.size"), at => roll.text_at("items.{at}.name"))
      == ["Bo", "Cy", "Ann"]
  })
}

test "a member's win can't be recorded twice, but a cup can be shared" {
  with_server(() => {
    (ann, bo) = (add_person("Ann"), add_person("Bo"))
    expect record_win(bo, 2010, "Old Cup").status() == 201
    for cup in ["old cup", "Old  Cup", "Old Cup"] {
      expect is_conflict(record_win(bo, 2010, cup), "already_won")
    }

    expect record_win(ann, 2010, "old cup").status() == 201
    expect record_win(bo, 2011, "old cup").status() == 201
    expect record_win(bo, 2010, "Older Cup").status() == 201
  })
}

test "a win that's sent several times at once is recorded once" {
  with_server(() => {
    bo = add_person("Bo")
    replies = tasks.map_index(4, at => record_win(bo, 2010, "Old {" ".repeat(at / 2)}Cup"))
    expect replies.count(reply => is_conflict(reply, "already_won")) == 3
    expect secretary().get("/winners").int_at("items.size") == 1
  })
}
