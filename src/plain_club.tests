// Takes random steps on both the server and a plain model of a club, and compares their cups,
// winners and prize money after each. It covers the SQL, which no proof sees. The model is written
// from SPEC.md and NOTES.md, and must call none of the server's code.
import json { Json }
import keys
import random { Rng }
import server/scenarios { Reply }
import server/test_db
import ./scenes { Club, secretary, set_stage, with_club }
import ./spellings { are_alike, respell }

with scenarios, Keys, keys.KeyChecks = scenes.server_keys()

// ## The model
// Shows, classes, cups and exhibits are known by position, which is one less than the server's
// number. Members are known by id, and money is in pennies.

const members: List<Int> = [3, 4, 5]
const years: List<Int> = [2025, 2026]
const place_names: List<Text> = ["first", "second", "third"]
const section_names: List<Text> = ["Vegetables", "Flowers", "Pot-grown plants"]

// The first is likelier.
const show_names: List<Text> = ["Members' Show", "Members' Show", `"Late" Gala`]
const class_prizes: List<Int> = [300, 200, 50]

// Every class has four exhibits, so one member has two.
fn owner(class: Int, exhibit: Int) -> Int { members[(class + exhibit) % 3] }

// For each class and place, `placed` has the exhibit that took it. For a cup, `lists` has the class
// and the exhibit of each choice.
data Show {
  year: Int,
  is_published: Bool,
  placed: [[Int?; 3]; 3],
  name: Text = show_names[0],
  lists: Map<Int, List<(Int, Int)>> = Map(),
}

fn Show.list(self, cup: Int) -> List<(Int, Int)> { @lists.get(cup) else [] }

data Points { first: Int, second: Int, third: Int }

// As it's sent, so the purse is in whole units.
data Cup is Json {
  name: Text,
  class_ids: List<Int>,
  points: Points,
  best_results: Int?,
  ties_on: Text,
  min_classes: Int,
  min_sections: Int,
  novices_only: Bool,
  max_age: Int?,
  purse: Int,
  show: Text? = none,
  awarded_for: Text = "points",
}

fn Cup.counts(self, show: Show) -> Bool { are_alike(@show else show.name, show.name) }

fn Cup.is_chosen_at(self, show: Show) -> Bool { @awarded_for == "best_exhibit" and @counts(show) }

// The class and the exhibit of each placing in the cup's classes.
fn Cup.placed_at(self, show: Show) -> List<(Int, Int)> {
  @class_ids.flat_map(id => show.placed[id - 1].filter_map(exhibit => (id - 1, try exhibit)))
}

data Win { year: Int, member: Int, cup: Text, is_awarded: Bool, is_novice_cup: Bool }

// The `score` is points, firsts, seconds and thirds, and `counted` has the places that earn points.
data Line { member: Int, score: List<Int>, counted: List<Text>, bars: List<Text> }

// As it's served.
data Choice is Json { show_id: Int, class_id: Int, number: Int, member_id: Int, bars: List<Text> }

data Outcome {
  cup: Text,
  ranked: List<Line>,
  ineligible: List<Line>,
  shares: List<(Int, Int)>,
  leading_ties: List<(Int, Int, Text)>,
  choices: List<Choice> = [],
}

data Model {
  shows: List<Show> = [],
  cups: List<Cup> = [],
  sections: List<Text> = ["Vegetables", "vegetables", "Flowers"],  // As they were typed.
  born: Map<Int, Int> = Map(),
  wins: List<Win> = [],
  past_cups: List<Text>,  // The names that wins are recorded under.
  awarded: Map<Int, List<Outcome>> = Map(),
  awarded_sections: Map<Int, List<Text>> = Map(),
}

fn Model.published(self, year: Int) -> List<Show> {
  @shows.filter(show => show.year == year and show.is_published)
}

fn Model.waiting_for(self, year: Int) -> List<Int> {
  years.filter(earlier => earlier < year and not @awarded.has(earlier))
}

fn count_sections(sections: [Text], class_ids: [Int]) -> Int {
  section_names.count(section => class_ids.any(id => are_alike(sections[id - 1], section)))
}

fn Cup.can_be_won(self, sections: [Text]) -> Bool {
  @min_classes <= @class_ids.size and @min_sections <= count_sections(sections, @class_ids)
}

fn Model.own_bars(self, cup: Cup, year: Int, member: Int) -> List<Text> {
  var bars = List<Text>()
  if cup.novices_only and @wins.any(win => win.member == member and win.year < year) {
    bars.push("not_a_novice")
  }

  if cup.max_age is some(most) {
    if @born.get(member) is some(born) and year - born > most { bars.push("too_old") }
    if not @born.has(member) { bars.push("age_unknown") }
  }

  bars
}

fn Model.line(self, cup: Cup, year: Int, member: Int) -> Line? {
  var places = List<Int>(), class_ids = List<Int>()
  for show in @published(year).filter(each => cup.counts(each)) {
    for id in cup.class_ids {
      takers = show.placed[id - 1].map(exhibit => exhibit.map(at => owner(id - 1, at)))
      places.push(takers.find(member) else continue)
      class_ids.push_unique(id)
    }
  }

  if places.is_empty() { return none }

  var bars = @own_bars(cup, year, member)
  if class_ids.size < cup.min_classes { bars.push("too_few_classes") }
  if count_sections(@sections, class_ids) < cup.min_sections { bars.push("too_few_sections") }

  places.sort()
  best = places.first_items(cup.best_results else places.size)
  compared = if cup.ties_on == "all_results" { places[..] } else { best }
  points = best.sum(at => [cup.points.first, cup.points.second, cup.points.third][at])
  Line {
    member,
    score: [points] + [0, 1, 2].map(place => compared.count(at => at == place)),
    counted: best.map(at => place_names[at]),
    bars,
  }
}

fn Model.outcome(self, cup: Cup, year: Int) -> Outcome {
  lines = members.filter_map(member => @line(cup, year, member))
  var ranked = lines.filter(line => line.bars.is_empty())
  ranked.sort_with((a, b) => a.score > b.score)
  winners = ranked.filter(line => line.score == ranked[0].score)
  leaders = ranked.filter(line => line.score[0] == ranked[0].score[0])

  var leading_ties = List<(Int, Int, Text)>()
  for i in 1..leaders.size {
    (above, below) = (leaders[i - 1], leaders[i])
    decider = [1, 2, 3].find_where(at => above.score[at] != below.score[at]) else 3
    leading_ties.push(
      (above.member, below.member, ["firsts", "seconds", "thirds", "shared"][decider])
    )
  }

  Outcome {
    cup: cup.name,
    ranked,
    ineligible: lines.filter(line => not line.bars.is_empty()),
    shares: winners.map(line => (line.member, cup.purse * 100 / winners.size)),
    leading_ties,
  }
}

fn Model.chosen_outcome(self, at: Int, year: Int) -> Outcome {
  cup = @cups[at]
  var choices = List<Choice>(), winners = List<Int>()
  for position, show in @shows {
    if not (show.year == year and show.is_published and cup.counts(show)) { continue }

    listed = show.list(at).map(((class, exhibit)) => {
      member_id = owner(class, exhibit)
      var bars = @own_bars(cup, year, member_id)
      if not cup.class_ids.has(class + 1) { bars.push("not_in_cup") }
      Choice { show_id: position + 1, class_id: class + 1, number: exhibit + 1, member_id, bars }
    })

    choices.extend(listed)
    best = listed.first_where(choice => choice.bars.is_empty()) else continue
    winners.push_unique(best.member_id)
  }

  shares = winners.sorted().map(member => (member, cup.purse * 100 / winners.size))
  Outcome { cup: cup.name, ranked: [], ineligible: [], shares, leading_ties: [], choices }
}

// The cups that await a choice at this show.
fn Model.awaiting(self, show: Show) -> List<Int> {
  List.filled_by(@cups.size, at => at).filter(at => {
    @cups[at].is_chosen_at(show)
      and not @cups[at].placed_at(show).is_empty()
      and not show.lists.has(at)
  })
}

fn Model.outcomes(self, year: Int) -> List<Outcome> {
  if @awarded.get(year) is some(saved) { return saved }
  List.filled_by(@cups.size, at => {
    if @cups[at].awarded_for == "points" {
      @outcome(@cups[at], year)
    } else {
      @chosen_outcome(at, year)
    }
  })
}

// Each member who wins a cup of this name, with their prize.
fn wins_of(cup: Str, outcomes: [Outcome]) -> List<(Int, Int)> {
  outcomes.filter(each => are_alike(each.cup, cup)).flat_map(each => each.shares).sorted()
}

// The class's id and the number of the exhibit that gets the cup's card at this show.
fn Model.card(self, position: Int, at: Int) -> (Int, Int)? {
  (show, cup) = (@shows[position], @cups[at])
  if @awarded.get(show.year) is some(saved) {
    best = try saved[at].choices.first_where(
      each => each.show_id == position + 1 and each.bars.is_empty()
    )
    return (best.class_id, best.number)
  }

  for (class, exhibit) in show.list(at) {
    is_eligible = @own_bars(cup, show.year, owner(class, exhibit)).is_empty()
    if is_eligible and cup.class_ids.has(class + 1) { return (class + 1, exhibit + 1) }
  }

  none
}

// Each member who has a prize, with their total.
fn Model.owed(self, year: Int) -> List<(Int, Int)> {
  var prizes = @outcomes(year).flat_map(outcome => outcome.shares)
  for show in @published(year) {
    for class, placed in show.placed {
      for place, exhibit in placed {
        prizes.push((owner(class, exhibit else continue), class_prizes[place]))
      }
    }
  }

  prizes
    .group_by(prize => prize.0)
    .map((member, own) => (member, own.sum(prize => prize.1)))
    .sorted()
}

// ## Reading the server

type Amount = Decimal(2)

fn fetch(path: Str) -> json.Doc { json.parse(secretary().get(path).body) }
fn pennies(money: json.Node) -> Int { money.decode<Amount>().units }

fn served_line(tally: json.Node, bars: List<Text>) -> Line {
  Line {
    member: tally.at("member_id").int(),
    score: ["points", "firsts", "seconds", "thirds"].map(name => tally.at("score").at(name).int()),
    counted: tally.at("counted").items().map(each => each.at("place").decode<Text>()),
    bars,
  }
}

fn served_outcomes(year: Int) -> List<Outcome> {
  trophies = fetch("/years/{year}/cups")
  trophies.at("cups").items().map(trophy => {
    cup = fetch("/years/{year}/cups/{trophy.at("cup_id").int()}")
    Outcome {
      cup: trophy.at("name").decode<Text>(),
      ranked: cup.at("ranked").items().map(each => served_line(each.at("tally"), [])),
      ineligible: cup.at("ineligible").items().map(each => {
        served_line(each.at("tally"), each.at("bars").decode<List<Text>>())
      }),
      shares: trophy.at("winners")
        .items()
        .map(each => { (each.at("member_id").int(), pennies(each.at("prize"))) }),
      leading_ties: trophy.at("tie_breaks").items().map(tie => {
        (tie.at("above").int(), tie.at("below").int(), tie.at("decided_by").decode<Text>())
      }),
      choices: cup.at("choices").decode<List<Choice>>(),
    }
  })
}

fn served_owed(year: Int) -> List<(Int, Int)> {
  money = fetch("/years/{year}/prize-money")
  money.at("members")
    .items()
    .map(each => (each.at("member_id").int(), pennies(each.at("total"))))
    .sorted()
}

data ServedWin is Json { id: Int, year: Int, member_id: Int, cup: Text }

fn served_wins() -> List<ServedWin> { fetch("/winners").at("items").decode<List<ServedWin>>() }

// The roll of winners gives an awarded cup to just those whom its trophy table does.
fn check_roll(year: Int) {
  (roll, trophies) = (served_wins(), fetch("/years/{year}/cups"))
  for trophy in trophies.at("cups").items() {
    name = trophy.at("name").decode<Text>()
    listed = roll.filter(win => win.year == year and are_alike(win.cup, name))
    expect listed.map(win => win.member_id).sorted()
      == trophy.at("winners").items().map(each => each.at("member_id").int())
  }
}

// Every result in the standings has its own class's section, letter for letter.
fn Model.check_sections(self, year: Int) {
  typed = @awarded_sections.get(year) else @sections
  for id in 1..=@cups.size {
    table = fetch("/years/{year}/cups/{id}")
    for part in ["ranked", "ineligible"] {
      for line in table.at(part).items() {
        for counted in line.at("tally").at("counted").items() {
          expect counted.at("section").decode<Text>() == typed[counted.at("class_id").int() - 1]
        }
      }
    }
  }
}

fn Model.compare(self) {
  // Whatever the step was, every cup can still be won.
  sections = fetch("/classes").root().items().map(class => class.at("section").decode<Text>())
  expect @cups.all(cup => cup.can_be_won(sections))

  expect served_wins().map(win => (win.year, win.member_id, win.cup)).sorted()
    == @wins.map(win => (win.year, win.member, win.cup)).sorted()

  for year in years {
    expect served_outcomes(year) == @outcomes(year)
    if @awarded.has(year) { check_roll(year) }
    @check_sections(year)

    money = fetch("/years/{year}/prize-money")
    expect served_owed(year) == @owed(year)
    expect pennies(money.at("total")) == @owed(year).sum(each => each.1)
    expect money.at("is_final").bool() == @awarded.has(year)

    for served in [money, fetch("/years/{year}/cups"), fetch("/years/{year}/cups/1")] {
      expect served.at("waiting_for_years").decode<List<Int>>() == @waiting_for(year)
    }
  }
}

fn Model.compare_shows(self) {
  for year in years {
    var missing = List<Int>()
    for at, cup in @cups {
      is_held = cup.show is none or @shows.any(show => show.year == year and cup.counts(show))
      if not (is_held or @awarded.has(year)) { missing.push(at + 1) }
    }

    expect fetch("/years/{year}/cups").at("cups_without_show").decode<List<Int>>() == missing
  }

  for position, show in @shows {
    var expected = List<(Int, List<(Int, Int)>, Bool)>()
    for at, cup in @cups {
      if cup.is_chosen_at(show) { expected.push((at, show.list(at), @awaiting(show).has(at))) }
    }

    served = fetch("/shows/{position + 1}/cups")
    expect expected == served.root().items().map(cup => {
      listed = cup.at("choices")
        .items()
        .map(each => (each.at("class_id").int() - 1, each.at("number").int() - 1))
      (cup.at("cup_id").int() - 1, listed, cup.at("awaits_choice").bool())
    })

    for cup in served.root().items() { @compare_card(position, cup.decode<ServedCard>()) }
  }
}

data ServedExhibit is Json { class_id: Int, number: Int }

data ServedCard is Json {
  cup_id: Int,
  winning_choice: ServedExhibit?,
  waiting_for_years: List<Int>,
}

// The show's id and the card of each cup that gives no warning.
fn Model.unwarned_cards(self) -> List<(Int, ServedCard)> {
  List.filled_by(@shows.size, at => at + 1).flat_map(id => {
    cards = fetch("/shows/{id}/cups").root().decode<List<ServedCard>>()
    cards.filter(card => card.waiting_for_years.is_empty()).map(card => (id, card))
  })
}

fn Model.compare_card(self, position: Int, served: ServedCard) {
  card = served.winning_choice.map(exhibit => (exhibit.class_id, exhibit.number))
  expect card == @card(position, served.cup_id - 1)
  expect served.waiting_for_years == @waiting_for(@shows[position].year)
  if not @shows[position].is_published { return }

  // The card agrees with the server's own standings, and its owner wins the cup.
  table = fetch("/years/{@shows[position].year}/cups/{served.cup_id}")
  choices = table.at("choices").decode<List<Choice>>()
  best = choices.first_where(each => each.show_id == position + 1 and each.bars.is_empty())
  expect card == best.map(choice => (choice.class_id, choice.number))
  if best is some(choice) {
    expect table.at("winners").items().any(each => each.at("member_id").int() == choice.member_id)
  }
}

// ## Steps

// Checks that the server refused the request just if the model does.
fn is_accepted(reply: Reply, is_allowed: Bool, refusal: Int = 409) -> Bool {
  if is_allowed { expect reply.status() is 201 | 204 } else { expect reply.status() == refusal }
  is_allowed
}

fn Model.move_show(edit self, show: Int, stage: Str) -> Bool {
  is_open = @awarded.keys().all(year => year < @shows[show].year)
  is_held_up = stage == "published" and not @awaiting(@shows[show]).is_empty()
  before = secretary().get("/shows/{show + 1}/cups").body
  if is_accepted(set_stage(show + 1, stage), is_open and not is_held_up) {
    @shows[show].is_published = stage == "published"
  }

  // No change of stage moves a card.
  expect secretary().get("/shows/{show + 1}/cups").body == before
  is_open
}

fn random_placings(edit rng: Rng) -> [Int?; 3] {
  var order: List<Int?> = [0, 1, 2, 3, none, none]
  rng.shuffle(edit order)
  [order[0], order[1], order[2]]
}

fn send_placings(club: Club, show: Int, class: Int, placed: [Int?; 3]) -> Reply {
  var body = json.object()
  for place, name in place_names { body = body.put(name, 1 + (placed[place] else continue)) }
  club.judge.client.put("/shows/{show + 1}/classes/{class + 1}/judging", body.finish())
}

fn Model.set_placings(edit self, show: Int, class: Int, placed: [Int?; 3]) {
  if placed == @shows[show].placed[class] { return }

  @shows[show].placed[class] = placed
  cups = copy @cups
  @shows[show].lists.retain((cup, list) => {
    not (cups[cup].class_ids.has(class + 1) or list.any(choice => choice.0 == class))
  })
}

fn Model.judge(edit self, edit rng: Rng, club: Club, show: Int) {
  is_open = @move_show(show, "judging")
  for class in 0..3 {
    placed = random_placings(edit rng)
    if is_accepted(send_placings(club, show, class, placed), is_open) {
      @set_placings(show, class, placed)
    }
  }

  if is_open { @choose_awaited(edit rng, club, show) }
  _ = @move_show(show, "published")
}

// The show has to be at `judging`. The class gets the same placings, the same exhibits in another
// order, or any placings at all.
fn Model.judge_again(edit self, edit rng: Rng, club: Club, show: Int) {
  class = rng.below(3)
  var placed = copy @shows[show].placed[class]
  match rng.below(3) {
    0 => {}
    1 => rng.shuffle(edit placed)
    else => placed = random_placings(edit rng)
  }

  expect send_placings(club, show, class, placed).status() == 204
  @set_placings(show, class, placed)
  @compare_shows()

  // A list that doesn't apply just now isn't served, but would count again if it were still stored.
  stored = test_db.rows("select cup_id from choice_list where show_id = {show + 1}")
  expect stored.size == @shows[show].lists.size
}

// The show has to be at `judging`. Now and then, a list ends with any exhibit at all.
fn Model.choose(edit self, edit rng: Rng, club: Club, show: Int, cup: Int) {
  var placed = @cups[cup].placed_at(@shows[show])
  rng.shuffle(edit placed)
  var list: List<(Int, Int)> = placed.first_items(rng.below(5))
  if rng.below(6) == 0 { list.push((rng.below(3), rng.below(4))) }

  reply = club.judge.choose(show + 1, cup + 1, list.map(choice => (choice.0 + 1, choice.1 + 1)))
  applies = @cups[cup].is_chosen_at(@shows[show])
  is_valid = list.all(choice => placed.has(choice) and list.count(other => other == choice) == 1)
  if is_accepted(reply, applies and is_valid, refusal: if applies { 400 } else { 404 }) {
    @shows[show].lists[cup] = list
  }
}

fn Model.choose_awaited(edit self, edit rng: Rng, club: Club, show: Int) {
  for cup in @awaiting(@shows[show]) { @choose(edit rng, club, show, cup) }
}

fn random_cup(edit rng: Rng, at: Int) -> Cup {
  (third, gap, lead, left_out) = (1 + rng.below(2), rng.below(2), rng.below(2), rng.below(6))
  name = if rng.below(4) == 0 { "Rose-Bowl {at}" } else { "Jo's Cup {at}" }
  Cup {
    name: respell(edit rng, name),
    class_ids: [1, 2, 3].filter(id => id != left_out),
    points: Points { first: third + gap + lead, second: third + gap, third },
    best_results: if rng.below(3) == 0 { none } else { 1 + rng.below(3) },
    ties_on: ["counted_results", "all_results"][rng.below(2)],
    min_classes: [1, 1, 2, 3][rng.below(4)],
    min_sections: 1 + rng.below(2),
    novices_only: rng.below(2) == 0,
    max_age: if rng.below(4) == 0 { 16 } else { none },
    purse: rng.below(20),
  }
}

fn Model.redefine_cup(edit self, edit rng: Rng) {
  at = rng.below(@cups.size)
  @put_cup(at, random_cup(edit rng, at))
}

fn Model.put_cup(edit self, at: Int, cup: Cup) {
  can_be_won = cup.can_be_won(@sections)
  if is_accepted(secretary().put("/cups/{at + 1}", json.encode(cup)), can_be_won, refusal: 400) {
    @cups[at] = cup
  }
}

fn Model.make_show_cup(edit self, edit rng: Rng) {
  (at, name) = (rng.below(@cups.size), show_names[rng.below(3)])
  drawn = random_cup(edit rng, at)
  var cup = Cup { ..drawn, show: respell(edit rng, name) }
  if rng.below(4) > 0 {
    cup = Cup {
      ..cup,
      awarded_for: "best_exhibit",
      points: Points { first: 3, second: 2, third: 1 },
      best_results: none,
      ties_on: "counted_results",
      min_classes: 1,
      min_sections: 1,
    }
  }

  @put_cup(at, cup)
}

fn Model.rename_show(edit self, edit rng: Rng, show: Int) {
  name = show_names[rng.below(3)]
  scenes.rename_show(show + 1, respell(edit rng, name))
  @shows[show].name = name
}

fn Model.move_class(edit self, edit rng: Rng) {
  (class, section) = (rng.below(3), section_names[rng.below(3)])
  typed = respell(edit rng, section)
  body = json.object().put("name", "Class {class}").put("section", typed).finish()
  reply = secretary().put("/classes/{class + 1}", body)

  var moved = copy @sections
  moved[class] = typed
  if is_accepted(reply, @cups.all(cup => cup.can_be_won(moved))) {
    @sections = moved
    return
  }

  for cup in @cups {
    expect reply.text_at("error").contains(cup.name) != cup.can_be_won(moved)
  }
}

fn Model.set_birth(edit self, member: Int, born: Int) {
  body = json.object().put("name", "Member {member}").put("born", born).finish()
  expect secretary().put("/accounts/{member}", body).status() == 204
  @born[member] = born
}

fn Model.has_cup(self, name: Str) -> Bool { @cups.any(cup => are_alike(cup.name, name)) }

fn Model.record_win(edit self, member: scenes.Person, year: Int, cup: Str) {
  win = Win { year, member: member.id, cup, is_awarded: false, is_novice_cup: false }
  holds_novice_cup =
    @wins.any(each => each.member == member.id and each.is_novice_cup and each.year > year)
  is_settled = @awarded.get(year) is some(saved) and saved.any(each => are_alike(each.cup, cup))
  is_repeat =
    @wins.any(each => each.member == member.id and each.year == year and are_alike(each.cup, cup))
  is_allowed = not (holds_novice_cup or is_settled or is_repeat)
  if is_accepted(scenes.record_win(member, year, cup), is_allowed) { @wins.push(win) }
}

fn Model.remove_win(edit self, edit rng: Rng) {
  listed = served_wins()
  chosen = rng.choice(listed) else return
  at = @wins.find_where(
    win => win.year == chosen.year and win.member == chosen.member_id and win.cup == chosen.cup
  ) else panic("the wins were compared after the last step")
  if is_accepted(secretary().delete("/winners/{chosen.id}"), not @wins[at].is_awarded) {
    @wins.remove(at)
  }
}

fn Model.award(edit self, year: Int) {
  is_ready = not @awarded.has(year)
    and @shows.all(show => show.year != year or show.is_published)
    and @shows.all(show => show.year >= year or @awarded.has(show.year))
    and not @wins.any(win => win.year == year and @has_cup(win.cup))
    and @shows.all(show => show.year != year or @awaiting(show).is_empty())
  unwarned = @unwarned_cards()
  if not is_accepted(scenes.award(year), is_ready) { return }

  // No award moves a card that came without a warning.
  since = @unwarned_cards()
  expect unwarned.all(card => since.has(card))

  outcomes = @outcomes(year)
  for at, cup in @cups {
    for (member, _) in outcomes[at].shares {
      @wins.push(Win {
        year,
        member,
        cup: cup.name,
        is_awarded: true,
        is_novice_cup: cup.novices_only,
      })
    }
  }

  @awarded[year] = outcomes
  @awarded_sections[year] = @sections
}

fn Model.reopen(edit self, edit rng: Rng, year: Int) {
  (awarded, owed) = (served_outcomes(year), @owed(year))
  reply = scenes.reopen(year)
  if @awarded.keys().max() != year {
    expect reply.status() == if @awarded.has(year) { 409 } else { 404 }
    return
  }

  var reopened = copy self
  _ = (reopened.awarded.swap_remove(year), reopened.awarded_sections.swap_remove(year))
  reopened.wins.retain(win => not (win.is_awarded and win.year == year))
  now = reopened.outcomes(year)
  cups = (awarded + now).map(outcome => outcome.cup)
  changed = cups.filter(cup => wins_of(cup, awarded) != wins_of(cup, now))
  if is_accepted(reply, changed.is_empty()) {
    // Whatever the model thinks, nobody has gained or lost by it.
    served = served_outcomes(year)
    expect cups.all(cup => wins_of(cup, served) == wins_of(cup, awarded))
    expect served_owed(year) == owed
  } else {
    expect reply.text_at("code") == "wins_would_change"
    named = reply.text_at("error").cut(':').1?.trim_suffix(".") else ""
    for cup in cups {
      expect named.split(',').any(name => are_alike(name, cup)) == changed.has(cup)
    }

    if rng.below(2) == 0 { return }
    expect scenes.reopen(year, scenes.accepting).status() == 204
  }

  self = reopened
}

fn Model.step(edit self, edit rng: Rng, club: Club) {
  (show, year) = (rng.below(@shows.size), years[rng.below(years.size)])
  member = [club.ann, club.bo, club.cy][rng.below(3)]
  match rng.below(15) {
    0 | 1 => @judge(edit rng, club, show)
    2 => _ = @move_show(show, ["entries", "judging", "published"][rng.below(3)])
    3 | 4 => @redefine_cup(edit rng)
    5 => @move_class(edit rng)
    6 => @set_birth(member.id, 2008 + rng.below(4))
    7 | 8 => {
      cup = @past_cups[rng.below(@past_cups.size)]
      typed = if rng.below(2) == 0 { cup } else { respell(edit rng, cup) }
      @record_win(member, 2024 + rng.below(4), typed)
    }
    9 => @remove_win(edit rng)
    10..=12 => @award(year)
    else => @reopen(edit rng, year)
  }
}

// A step that concerns the cups for one show.
fn Model.show_step(edit self, edit rng: Rng, club: Club) {
  (show, cup) = (rng.below(@shows.size), rng.below(@cups.size))
  match rng.below(8) {
    0 | 1 => @make_show_cup(edit rng)
    2 => @rename_show(edit rng, show)
    else => if @move_show(show, "judging") {
      @choose(edit rng, club, show, cup)
      if rng.below(2) == 0 { @judge_again(edit rng, club, show) }
      @choose_awaited(edit rng, club, show)
      _ = @move_show(show, "published")
    }
  }
}

fn set_up(edit rng: Rng, club: Club, past_cups: [Text]) -> Model {
  var model = Model { past_cups }
  for at in 0..3 {
    cup = Cup { ..random_cup(edit rng, at), class_ids: [1, 2, 3] }
    expect secretary().post("/cups", json.encode(cup)).status() == 201
    model.cups.push(cup)
  }

  for show, year in [2025, 2026, 2026] {
    id = scenes.add_show("{year}-08-15", [1, 2, 3], show_names[0])
    for class in 0..3 {
      for exhibit in 0..4 {
        entry = json.object().put("member_id", owner(class, exhibit)).finish()
        expect secretary().post("/shows/{id}/classes/{class + 1}/exhibits", entry).status() == 201
      }
    }

    model.shows.push(Show { year, is_published: false, placed: [[none; 3]; 3] })
    model.judge(edit rng, club, show)
  }

  model
}

fn take_steps(seed: Int, past_cups: [Text]) {
  with_club(club => {
    var rng = random.new(seed)
    var model = set_up(edit rng, club, past_cups)
    for _ in 0..50 {
      model.step(edit rng, club)
      model.compare()
    }
  })
}

test "the server agrees with a plain model of the club" {
  set_time_limit(5m)
  take_steps(each(0..12), ["Old Cup"])
}

test "the server agrees with the model when past wins name the club's own cups" {
  set_time_limit(5m)
  take_steps(each(12..20), ["Old-Time Cup", "Jo's Cup 0", " JO'S CUP 1", "jo's cup 2 "])
}

test "the server agrees with the model when cups are for one show, or for the best exhibit" {
  set_time_limit(5m)
  var rng = random.new(each(20..30))
  with_club(club => {
    var model = set_up(edit rng, club, ["Old Cup"])
    for _ in 0..3 { model.make_show_cup(edit rng) }
    for count in 0..80 {
      if count % 2 == 0 { model.show_step(edit rng, club) } else { model.step(edit rng, club) }
      model.compare()
      model.compare_shows()
    }
  })
}
