// Each step sends a request, checks that it's refused just if the rules say so, and makes the same
// change to the model.
import json
import random { Rng }
import server/scenarios { Reply }
import server/test_db
import ../scenes { Club, Person, secretary }
import ../spellings { are_alike, respell }
import ./checks
import ./model {
  AwardedYear, Cup, Exhibit, Model, Outcome, Placings, Points, Show, ShowCup, Win, class_ids,
  numbers, place_names, section_names, years,
}
import ./served

// The first is likelier.
const show_names: List<Text> = ["Members' Show", "Members' Show", `"Late" Gala`]

// One run of random steps. `past_cups` has the names that wins are recorded under by hand.
pub type Run { rng: Rng, people: Club, past_cups: List<Text>, pub readonly club: Model = Model {} }

// It begins with three points cups, and three published shows.
pub fn start(seed: Int, people: Club, past_cups: [Text]) -> Run {
  var run = Run { rng: random.new(seed), people, past_cups }
  for id in 1..=3 {
    cup = Cup { ..run.random_points_cup(id), class_ids }
    expect secretary().post("/cups", json.encode(cup)).status() == 201
    run.club.cups[id] = cup
  }

  for year in [2025, 2026, 2026] {
    id = scenes.add_show("{year}-08-15", class_ids, show_names[0])
    for class_id in class_ids {
      for number in numbers {
        entry = json.object().put("member_id", Exhibit { class_id, number }.owner()).finish()
        expect secretary().post("/shows/{id}/classes/{class_id}/exhibits", entry).status() == 201
      }
    }

    run.club.shows[id] = Show { id, year, name: show_names[0] }
    run.judge_whole_show(id)
  }

  run
}

// Changes a show's placings or its stage, a points cup, a class, a year of birth, the past wins or
// the years that are awarded.
pub fn Run.take_general_step(edit self) {
  (show_id, year) = (pick(edit @rng, @club.shows.keys()), pick(edit @rng, years))
  member = pick(edit @rng, [@people.ann, @people.bo, @people.cy])
  match @rng.below(15) {
    0 | 1 => @judge_whole_show(show_id)
    2 => _ = @move_show(show_id, pick<Text>(edit @rng, ["entries", "judging", "published"]))
    3 | 4 => @make_points_cup()
    5 => @move_class()
    6 => @set_birth(member.id, 2008 + @rng.below(4))
    7 | 8 => @record_win(member)
    9 => @remove_win()
    10..=12 => @award(year)
    else => @reopen(year)
  }
}

// Gives a cup to one show, renames a show or sends a judge's list, which no general step does
// unless a cup already awaits one.
pub fn Run.take_step_for_show_cups(edit self) {
  (show_id, cup_id) = (pick(edit @rng, @club.shows.keys()), pick(edit @rng, @club.cups.keys()))
  match @rng.below(8) {
    0 | 1 => @make_show_cup()
    2 => @rename_show(show_id)
    else => if @move_show(show_id, "judging") {
      @choose(show_id, cup_id)
      if @rng.below(2) == 0 { @judge_class_again(show_id) }
      @choose_awaited(show_id)
      _ = @move_show(show_id, "published")
    }
  }
}

fn pick<T: Copy>(edit rng: Rng, choices: [T]) -> T { choices[rng.below(choices.size)] }

// Checks that the server refused the request just if the model does.
fn is_accepted(reply: Reply, is_allowed: Bool, refusal: Int = 409) -> Bool {
  if is_allowed { expect reply.status() is 201 | 204 } else { expect reply.status() == refusal }
  is_allowed
}

// ## Shows and judging

// Returns whether the show's year is open.
fn Run.move_show(edit self, show_id: Int, stage: Str) -> Bool {
  is_open = @club.awarded.keys().all(year => year < @club.shows[show_id].year)
  is_held_up = stage == "published" and not @club.awaiting(@club.shows[show_id]).is_empty()
  before = secretary().get("/shows/{show_id}/cups").body
  if is_accepted(scenes.set_stage(show_id, stage), is_open and not is_held_up) {
    @club.shows[show_id].is_published = stage == "published"
  }

  // No change of stage moves a card.
  expect secretary().get("/shows/{show_id}/cups").body == before
  is_open
}

fn Run.rename_show(edit self, show_id: Int) {
  name = pick(edit @rng, show_names)
  scenes.rename_show(show_id, respell(edit @rng, name))
  @club.shows[show_id].name = name
}

fn Run.random_placings(edit self) -> Placings {
  var order: List<Int?> = [1, 2, 3, 4, none, none]
  @rng.shuffle(edit order)
  [order[0], order[1], order[2]]
}

fn Run.place(edit self, show_id: Int, class_id: Int, placings: Placings, is_allowed: Bool) {
  var body = json.object()
  for place, name in place_names { body = body.put(name, placings[place] else continue) }
  reply = @people.judge.client.put("/shows/{show_id}/classes/{class_id}/judging", body.finish())
  if not is_accepted(reply, is_allowed) { return }

  edit show = @club.shows[show_id]
  if placings == show.placings(class_id) { return }

  show.placed[class_id] = placings
  show.lists.retain((cup_id, list) => {
    not (@club.cups[cup_id].class_ids.has(class_id) or list.any(each => each.class_id == class_id))
  })
}

fn Run.judge_whole_show(edit self, show_id: Int) {
  is_open = @move_show(show_id, "judging")
  for class_id in class_ids {
    @place(show_id, class_id, @random_placings(), is_allowed: is_open)
  }

  if is_open { @choose_awaited(show_id) }
  _ = @move_show(show_id, "published")
}

// The show has to be at `judging`. The class gets the same placings, the same exhibits in another
// order, or any placings at all.
fn Run.judge_class_again(edit self, show_id: Int) {
  class_id = pick(edit @rng, class_ids)
  var placings = @club.shows[show_id].placings(class_id)
  match @rng.below(3) {
    0 => {}
    1 => @rng.shuffle(edit placings)
    else => placings = @random_placings()
  }

  @place(show_id, class_id, placings, is_allowed: true)
  checks.compare(@club)

  // A list that doesn't apply just now isn't served, but would count again if it were still stored.
  stored = test_db.rows("select cup_id from choice_list where show_id = {show_id}")
  expect stored.size == @club.shows[show_id].lists.size
}

// The show has to be at `judging`. Now and then, a list ends with any exhibit at all.
fn Run.choose(edit self, show_id: Int, cup_id: Int) {
  var placed = @club.cups[cup_id].placed_at(@club.shows[show_id])
  @rng.shuffle(edit placed)
  var list: List<Exhibit> = placed.first_items(@rng.below(5))
  if @rng.below(6) == 0 {
    list.push(Exhibit { class_id: pick(edit @rng, class_ids), number: pick(edit @rng, numbers) })
  }

  reply = @people.judge.choose(show_id, cup_id, list.map(each => (each.class_id, each.number)))
  applies = @club.cups[cup_id].is_chosen_at(@club.shows[show_id])
  is_valid = list.all(choice => placed.has(choice) and list.count(other => other == choice) == 1)
  if is_accepted(reply, applies and is_valid, refusal: if applies { 400 } else { 404 }) {
    @club.shows[show_id].lists[cup_id] = list
  }
}

fn Run.choose_awaited(edit self, show_id: Int) {
  for cup_id in @club.awaiting(@club.shows[show_id]) { @choose(show_id, cup_id) }
}

// ## Cups, classes and members

fn Run.random_points_cup(edit self, cup_id: Int) -> Cup {
  edit rng = @rng
  (third, gap, lead, left_out) = (1 + rng.below(2), rng.below(2), rng.below(2), rng.below(6))
  name = if rng.below(4) == 0 { "Rose-Bowl {cup_id}" } else { "Jo's Cup {cup_id}" }
  Cup {
    name: respell(edit rng, name),
    class_ids: class_ids.filter(id => id != left_out),
    points: Points { first: third + gap + lead, second: third + gap, third },
    best_results: if rng.below(3) == 0 { none } else { 1 + rng.below(3) },
    ties_on: ["counted_results", "all_results"][rng.below(2)],
    min_classes: [1, 1, 2, 3][rng.below(4)],
    min_sections: 1 + rng.below(2),
    novices_only: rng.below(2) == 0,
    max_age: if rng.below(4) == 0 { 16 } else { none },
    purse: rng.below(20),
  }
}

fn Run.redefine_cup(edit self, cup_id: Int, cup: Cup) {
  reply = secretary().put("/cups/{cup_id}", json.encode(cup))
  if is_accepted(reply, cup.can_be_won(@club.sections), refusal: 400) { @club.cups[cup_id] = cup }
}

// Makes one of the cups a points cup for every show.
fn Run.make_points_cup(edit self) {
  cup_id = pick(edit @rng, @club.cups.keys())
  @redefine_cup(cup_id, @random_points_cup(cup_id))
}

// Makes one of the cups a cup for one show, and usually for its best exhibit.
pub fn Run.make_show_cup(edit self) {
  (cup_id, name) = (pick(edit @rng, @club.cups.keys()), pick(edit @rng, show_names))
  drawn = @random_points_cup(cup_id)
  var cup = Cup { ..drawn, show: respell(edit @rng, name) }
  if @rng.below(4) > 0 {
    cup = Cup {
      ..cup,
      awarded_for: "best_exhibit",
      points: Points { first: 3, second: 2, third: 1 },
      best_results: none,
      ties_on: "counted_results",
      min_classes: 1,
      min_sections: 1,
    }
  }

  @redefine_cup(cup_id, cup)
}

fn Run.move_class(edit self) {
  (class_id, section) = (pick(edit @rng, class_ids), pick(edit @rng, section_names))
  typed = respell(edit @rng, section)
  body = json.object().put("name", "Class {class_id}").put("section", typed).finish()
  reply = secretary().put("/classes/{class_id}", body)

  var moved = copy @club.sections
  moved[class_id] = typed
  if is_accepted(reply, @club.cups.all((_, cup) => cup.can_be_won(moved))) {
    @club.sections = moved
    return
  }

  for _, cup in @club.cups {
    expect reply.text_at("error").contains(cup.name) != cup.can_be_won(moved)
  }
}

fn Run.set_birth(edit self, member_id: Int, born: Int) {
  body = json.object().put("name", "Member {member_id}").put("born", born).finish()
  expect secretary().put("/accounts/{member_id}", body).status() == 204
  @club.born[member_id] = born
}

// ## Wins and awards

fn Run.record_win(edit self, member: Person) {
  name = pick(edit @rng, @past_cups)
  cup = if @rng.below(2) == 0 { name } else { respell(edit @rng, name) }
  year = 2024 + @rng.below(4)

  own = @club.wins.filter(win => win.member_id == member.id)
  holds_novice_cup = own.any(win => win.is_novice_cup and win.year > year)
  is_repeat = own.any(win => win.year == year and are_alike(win.cup, cup))
  is_settled =
    @club.awarded.get(year) is some(saved) and saved.outcomes.any(each => are_alike(each.cup, cup))
  is_allowed = not (holds_novice_cup or is_settled or is_repeat)
  if is_accepted(scenes.record_win(member, year, cup), is_allowed) {
    @club.wins.push(Win {
      year,
      member_id: member.id,
      cup,
      is_awarded: false,
      is_novice_cup: false,
    })
  }
}

fn Run.remove_win(edit self) {
  roll = served.roll()
  chosen = @rng.choice(roll) else return
  at = @club.wins.find_where(
    win => win.year == chosen.year and win.member_id == chosen.member_id and win.cup == chosen.cup
  ) else panic("the wins were compared after the last step")
  if is_accepted(secretary().delete("/winners/{chosen.id}"), not @club.wins[at].is_awarded) {
    @club.wins.remove(at)
  }
}

// Each best-exhibit cup that gives no warning, with its show's id.
fn unwarned_cups(show_ids: [Int]) -> List<(Int, ShowCup)> {
  show_ids.flat_map(id => {
    served.cups_at(id).filter(cup => cup.waiting_for_years.is_empty()).map(cup => (id, cup))
  })
}

fn Run.award(edit self, year: Int) {
  edit club = @club
  has_win_by_hand = club.wins.any(win => {
    win.year == year and club.cups.any((_, cup) => are_alike(cup.name, win.cup))
  })

  is_ready = not (club.awarded.has(year) or has_win_by_hand)
    and club.shows_in(year).all(show => show.is_published and club.awaiting(show).is_empty())
    and club.shows.all((_, show) => show.year >= year or club.awarded.has(show.year))
  unwarned = unwarned_cups(club.shows.keys())
  if not is_accepted(scenes.award(year), is_ready) { return }

  // No award moves a card that came without a warning.
  since = unwarned_cups(club.shows.keys())
  expect unwarned.all(cup => since.has(cup))

  outcomes = club.outcomes(year)
  for outcome in outcomes {
    is_novice_cup = club.cups[outcome.cup_id].novices_only
    for (member_id, _) in outcome.shares {
      club.wins.push(Win { year, member_id, cup: outcome.cup, is_awarded: true, is_novice_cup })
    }
  }

  club.awarded[year] = AwardedYear { outcomes, sections: club.sections }
}

// Each member who wins a cup of this name, with their prize.
fn wins_of(cup: Str, outcomes: [Outcome]) -> List<(Int, Int)> {
  outcomes.filter(each => are_alike(each.cup, cup)).flat_map(each => each.shares).sorted()
}

fn Run.reopen(edit self, year: Int) {
  (awarded, owed) = (served.tables(year).outcomes(), @club.owed(year))
  reply = scenes.reopen(year)
  if @club.awarded.keys().max() != year {
    expect reply.status() == if @club.awarded.has(year) { 409 } else { 404 }
    return
  }

  var reopened = copy @club
  _ = reopened.awarded.swap_remove(year)
  reopened.wins.retain(win => not (win.is_awarded and win.year == year))
  now = reopened.outcomes(year)
  cups = (awarded + now).map(outcome => outcome.cup)
  changed = cups.filter(cup => wins_of(cup, awarded) != wins_of(cup, now))
  if is_accepted(reply, changed.is_empty()) {
    // Whatever the model thinks, nobody has gained or lost by it.
    tables = served.tables(year)
    expect cups.all(cup => wins_of(cup, tables.outcomes()) == wins_of(cup, awarded))
    expect tables.owed() == owed
  } else {
    expect reply.text_at("code") == "wins_would_change"
    named = reply.text_at("error").cut(':').1?.trim_suffix(".") else ""
    for cup in cups {
      expect named.split(',').any(name => are_alike(name, cup)) == changed.has(cup)
    }

    if @rng.below(2) == 0 { return }
    expect scenes.reopen(year, scenes.accepting).status() == 204
  }

  @club = reopened
}
