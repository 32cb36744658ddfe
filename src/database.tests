import json
import keys
import sql { Sql }
import server/scenarios
import ./old_builds { old_cup, with_old_rows }
import ./scenes { secretary }

with scenarios, Keys, keys.KeyChecks = scenes.server_keys()

// What the last build without best-exhibit cups saved for the club of `with_summer_show`. It takes
// two transactions, since places can only be given at `judging`.
const judged: Sql = """
  insert into account (name, name_key, role) values
    ('Ann', 'ann', 'member'), ('Bo', 'bo', 'member'), ('Cy', 'cy', 'member'), ('Jo', 'jo', 'judge');
  insert into winner (year, cup, member_id) values (2020, 'Old Cup', 2);
  insert into class (name, name_key, section, section_key) values
    ('Onions', 'onions', 'Vegetables', 'vegetables'), ('Roses', 'roses', 'Flowers', 'flowers');
  insert into show (name, held_on, stage) values ('Summer Show', '2026-08-15', 'judging');
  insert into show_class values (1, 1, 0, 0, 0, 3, true), (1, 2, 0, 0, 0, 2, true);
  insert into exhibit values (1, 1, 1, 2), (1, 1, 2, 3), (1, 1, 3, 4), (1, 2, 1, 4), (1, 2, 2, 3);
  insert into placed values
    (1, 1, 'first', 1), (1, 1, 'second', 2), (1, 2, 'first', 1), (1, 2, 'second', 2)
  """

const awarded: Sql = """
  update show set stage = 'published';
  insert into awarded_year values (2026);
  insert into winner (year, cup, member_id, awarded_year) values (2026, 'Open Cup', 3, 2026);
  insert into awarded_cup values (2026, 1,
    '\{"cup_id":1,"name":"Open Cup",
      "winners":[\{"member_id":3,"name":"Bo","points":4,"prize":10.01}],"tie_breaks":[]}',
    '\{"cup":\{"id":1,"name":"Open Cup","class_ids":[1,2],
        "points":\{"first":3,"second":2,"third":1},"ties_on":"counted_results",
        "min_classes":1,"min_sections":1,"novices_only":false,"purse":10.01},
      "winners":[\{"member_id":3,"name":"Bo","points":4,"prize":10.01}],
      "tie_breaks":[\{"above":2,"below":4,"decided_by":"shared","explanation":
        "Ann and Cy each have 3 points, 1 first, 0 seconds and 0 thirds, so they share the place."
      }],
      "ranked":[
        \{"rank":1,"tally":\{"member_id":3,"name":"Bo",
          "score":\{"points":4,"firsts":0,"seconds":2,"thirds":0},
          "counted":[\{"show_id":1,"class_id":1,"section":"vegetables","place":"second"},
            \{"show_id":1,"class_id":2,"section":"flowers","place":"second"}]}},
        \{"rank":2,"tally":\{"member_id":2,"name":"Ann",
          "score":\{"points":3,"firsts":1,"seconds":0,"thirds":0},
          "counted":[\{"show_id":1,"class_id":1,"section":"vegetables","place":"first"}]}},
        \{"rank":2,"tally":\{"member_id":4,"name":"Cy",
          "score":\{"points":3,"firsts":1,"seconds":0,"thirds":0},
          "counted":[\{"show_id":1,"class_id":2,"section":"flowers","place":"first"}]}}],
      "ineligible":[]}')
  """

test "a stored cup is a points cup for every show, and its awarded year keeps every value" {
  open_cup = old_cup("Open Cup", [1, 2], purse: 10.01)
  with_old_rows(:before_cups_for_a_show, [judged, open_cup, awarded], () => {
    cups = secretary().get("/cups")
    expect cups.text_at("0.awarded_for") == "points" and not cups.body.contains(`"show"`)
    table = secretary().get("/years/2026/cups/1")
    expect table.json_at("is_final") == "true" and table.json_at("choices") == "[]"
    expect table.json_at("winners") == `[{"member_id":3,"name":"Bo","points":4,"prize":10.01}]`
    expect scenes.winners_of(2026) == "Bo"
    expect secretary().get("/years/2026/prize-money").json_at("members.1.from_cups") == "10.01"

    paths = ["/years/2026/cups", "/years/2026/cups/1", "/years/2026/prize-money"]
    saved = paths.map(path => secretary().get(path).body)
    expect scenes.reopen(2026).status() == 204
    expect scenes.award(2026).status() == 204
    expect paths.map(path => secretary().get(path).body)
      == saved.map(body => body.replace("vegetables", "Vegetables").replace("flowers", "Flowers"))
  })
}

// ## Before quotation marks and dashes were compared alike
// What the last build that told them apart saved for the club of `with_onion_cup`, with three more
// members.

const onions_judged: Sql = """
  insert into account (name, name_key, role) values
    ('Ann', 'ann', 'member'), ('Bo', 'bo', 'member'), ('Cy', 'cy', 'member'), ('Jo', 'jo', 'judge'),
    ('Pat O''Neill', 'pat o''neill', 'member'), ('Pat O’Neill', 'pat o’neill', 'member'),
    ('Di D’Arcy', 'di d’arcy', 'member');
  insert into class (name, name_key, section, section_key) values
    ('Onions', 'onions', 'Vegetables', 'vegetables'), ('Roses', 'roses', 'Flowers', 'flowers');
  insert into show (name, held_on, stage) values ('Summer Show', '2025-08-16', 'judging');
  insert into show_class values (1, 1, 0, 0, 0, 3, true), (1, 2, 0, 0, 0, 2, true);
  insert into exhibit values (1, 1, 1, 2), (1, 1, 2, 3), (1, 1, 3, 4), (1, 2, 1, 3), (1, 2, 2, 4);
  insert into placed values
    (1, 1, 'first', 1), (1, 1, 'second', 2), (1, 1, 'third', 3), (1, 2, 'first', 1)
  """

const onions_awarded: Sql = """
  update show set stage = 'published';
  insert into awarded_year values (2025);
  insert into winner (year, cup, member_id, awarded_year) values (2025, 'Onion Cup', 2, 2025);
  insert into awarded_cup values (2025, 1,
    '\{"cup_id":1,"name":"Onion Cup",
      "winners":[\{"member_id":2,"name":"Ann","points":3,"prize":10.00}],"tie_breaks":[]}',
    '\{"cup":\{"id":1,"name":"Onion Cup","class_ids":[1],"awarded_for":"points",
        "points":\{"first":3,"second":2,"third":1},"ties_on":"counted_results",
        "min_classes":1,"min_sections":1,"novices_only":false,"purse":10.00},
      "winners":[\{"member_id":2,"name":"Ann","points":3,"prize":10.00}],"tie_breaks":[],
      "ranked":[
        \{"rank":1,"tally":\{"member_id":2,"name":"Ann",
          "score":\{"points":3,"firsts":1,"seconds":0,"thirds":0},
          "counted":[\{"show_id":1,"class_id":1,"section":"vegetables","place":"first"}]}},
        \{"rank":2,"tally":\{"member_id":3,"name":"Bo",
          "score":\{"points":2,"firsts":0,"seconds":1,"thirds":0},
          "counted":[\{"show_id":1,"class_id":1,"section":"vegetables","place":"second"}]}},
        \{"rank":3,"tally":\{"member_id":4,"name":"Cy",
          "score":\{"points":1,"firsts":0,"seconds":0,"thirds":1},
          "counted":[\{"show_id":1,"class_id":1,"section":"vegetables","place":"third"}]}}],
      "ineligible":[],"choices":[]}')
  """

fn with_old_onion_cup(scene: fn()) {
  onion_cup = old_cup("Onion Cup", [1], purse: 10)
  with_old_rows(:before_ignoring_styles, [onions_judged, onion_cup, onions_awarded], scene)
}

test "stored names that differ in their apostrophes are both kept, and match new ones" {
  with_old_onion_cup(() => {
    accounts = secretary().get("/accounts")
    stored = [5, 6, 7].map(at => accounts.text_at("{at}.name"))
    expect stored == ["Pat O'Neill", "Pat O’Neill", "Di D’Arcy"]
    for at, name in stored[..2] {
      body = json.object().put("name", name).put("born", 1961).finish()
      expect secretary().put("/accounts/{6 + at}", body).status() == 204
    }

    reply = secretary().post("/accounts", `{"name":"Di D'Arcy","role":"member"}`)
    expect scenes.is_conflict(reply, "name_taken")
  })
}

test "a year that was awarded then keeps every value, and can be reopened" {
  with_old_onion_cup(() => {
    winners: Str = `"winners":[{"member_id":2,"name":"Ann","points":3,"prize":10.00}]`
    for path in ["cups", "cups/1"] {
      expect secretary().get("/years/2025/{path}").body.contains(winners)
    }

    expect secretary().get("/years/2025/prize-money").json_at("members.0.total") == "10.00"
    saved = secretary().get("/years/2025/cups/1")
    expect saved.text_at("ranked.0.tally.counted.0.section") == "vegetables"
    expect scenes.reopen(2025).status() == 204
    expect secretary().get("/years/2025/cups/1").body
      == saved.body
        .replace(`"is_final":true`, `"is_final":false`)
        .replace("vegetables", "Vegetables")
  })
}
