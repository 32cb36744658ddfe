// A plain model of a club. It's written from SPEC.md, README.md and NOTES.md, and must call none of
// the server's code. Everything is known by the id or the number that the server gives it, and
// money is in pennies.
import json { Json }
import ../spellings { are_alike }

pub const member_ids: List<Int> = [3, 4, 5]
pub const class_ids: List<Int> = [1, 2, 3]
pub const years: List<Int> = [2025, 2026]
pub const place_names: List<Text> = ["first", "second", "third"]
pub const section_names: List<Text> = ["Vegetables", "Flowers", "Pot-grown plants"]
const class_prizes: List<Int> = [300, 200, 50]

// ## What the club has

// Every class has these four exhibits at every show, so one member has two.
pub const numbers: List<Int> = [1, 2, 3, 4]

pub data Exhibit is Json { class_id: Int, number: Int }

pub fn Exhibit.owner(self) -> Int { member_ids[(@class_id + @number + 1) % 3] }

// The number of the exhibit in each of a class's places, first to third.
pub type Placings = [Int?; 3]

// `placed` is by the class's id, and `lists` by the cup's.
pub data Show {
  id: Int,
  year: Int,
  name: Text,
  is_published: Bool = false,
  placed: Map<Int, Placings> = Map(),
  lists: Map<Int, List<Exhibit>> = Map(),
}

pub fn Show.placings(self, class_id: Int) -> Placings { @placed.get(class_id) else [none; 3] }

// The exhibit in each of the class's places.
fn Show.takers(self, class_id: Int) -> List<Exhibit?> {
  @placings(class_id).map(taker => taker.map(number => Exhibit { class_id, number }))
}

fn Show.list(self, cup_id: Int) -> List<Exhibit> { @lists.get(cup_id) else [] }

pub data Points { first: Int, second: Int, third: Int }

// As it's sent, so the purse is in whole units.
pub data Cup is Json {
  name: Text,
  class_ids: List<Int>,
  points: Points,
  best_results: Int?,
  ties_on: Text,
  min_classes: Int,
  min_sections: Int,
  novices_only: Bool,
  max_age: Int?,
  purse: Int,
  show: Text? = none,
  awarded_for: Text = "points",
}

fn Cup.counts(self, show: Show) -> Bool { are_alike(@show else show.name, show.name) }

pub fn Cup.is_chosen_at(self, show: Show) -> Bool {
  @awarded_for == "best_exhibit" and @counts(show)
}

pub fn Cup.placed_at(self, show: Show) -> List<Exhibit> {
  @class_ids.flat_map(class_id => show.takers(class_id).filter_map(exhibit => exhibit))
}

// Each class's section as it was typed, by the class's id.
pub type Sections = Map<Int, Text>

fn count_sections(sections: Sections, ids: [Int]) -> Int {
  section_names.count(section => ids.any(id => are_alike(sections[id], section)))
}

pub fn Cup.can_be_won(self, sections: Sections) -> Bool {
  @min_classes <= @class_ids.size and @min_sections <= count_sections(sections, @class_ids)
}

pub data Win { year: Int, member_id: Int, cup: Text, is_awarded: Bool, is_novice_cup: Bool }

pub data AwardedYear { outcomes: List<Outcome>, sections: Sections }

// `awarded` is by year, and the other maps are by id.
pub data Model {
  shows: Map<Int, Show> = Map(),
  cups: Map<Int, Cup> = Map(),
  sections: Sections = Map.of_pairs([(1, "Vegetables"), (2, "vegetables"), (3, "Flowers")]),
  born: Map<Int, Int> = Map(),
  wins: List<Win> = [],
  awarded: Map<Int, AwardedYear> = Map(),
}

pub fn Model.shows_in(self, year: Int) -> List<Show> {
  @shows.values().filter(show => show.year == year)
}

fn Model.published(self, year: Int) -> List<Show> {
  @shows_in(year).filter(show => show.is_published)
}

// ## A year's tables

// The `score` is points, firsts, seconds and thirds, and `counted` has the places that earn points.
pub data Line { member_id: Int, score: List<Int>, counted: List<Text>, bars: List<Text> }

pub data Choice is Json {
  show_id: Int,
  class_id: Int,
  number: Int,
  member_id: Int,
  bars: List<Text>,
}

pub data Tie is Json { above: Int, below: Int, decided_by: Text }

// What a cup comes to in a year. Each of the `shares` is a winner's id and their prize.
pub data Outcome {
  cup_id: Int,
  cup: Text,
  shares: List<(Int, Int)>,
  ranked: List<Line> = [],
  ineligible: List<Line> = [],
  leading_ties: List<Tie> = [],
  choices: List<Choice> = [],
}

pub fn Model.outcomes(self, year: Int) -> List<Outcome> {
  if @awarded.get(year) is some(saved) { return saved.outcomes }
  @cups.map((cup_id, cup) => {
    if cup.awarded_for == "points" {
      @points_outcome(cup_id, year)
    } else {
      @best_exhibit_outcome(cup_id, year)
    }
  })
}

fn Model.own_bars(self, cup: Cup, year: Int, member_id: Int) -> List<Text> {
  var bars = List<Text>()
  if cup.novices_only and @wins.any(win => win.member_id == member_id and win.year < year) {
    bars.push("not_a_novice")
  }

  if cup.max_age is some(most) {
    if @born.get(member_id) is some(born) and year - born > most { bars.push("too_old") }
    if not @born.has(member_id) { bars.push("age_unknown") }
  }

  bars
}

fn Model.line(self, cup: Cup, year: Int, member_id: Int) -> Line? {
  var places = List<Int>(), placed_in = List<Int>()
  for show in @published(year).filter(each => cup.counts(each)) {
    for class_id in cup.class_ids {
      owners = show.takers(class_id).map(taker => taker.map(exhibit => exhibit.owner()))
      places.push(owners.find(member_id) else continue)
      placed_in.push_unique(class_id)
    }
  }

  if places.is_empty() { return none }

  var bars = @own_bars(cup, year, member_id)
  if placed_in.size < cup.min_classes { bars.push("too_few_classes") }
  if count_sections(@sections, placed_in) < cup.min_sections { bars.push("too_few_sections") }

  places.sort()
  best = places.first_items(cup.best_results else places.size)
  compared = if cup.ties_on == "all_results" { places[..] } else { best }
  points = best.sum(at => [cup.points.first, cup.points.second, cup.points.third][at])
  Line {
    member_id,
    score: [points] + [0, 1, 2].map(place => compared.count(at => at == place)),
    counted: best.map(at => place_names[at]),
    bars,
  }
}

fn Model.points_outcome(self, cup_id: Int, year: Int) -> Outcome {
  cup = @cups[cup_id]
  lines = member_ids.filter_map(member_id => @line(cup, year, member_id))
  var ranked = lines.filter(line => line.bars.is_empty())
  ranked.sort_with((a, b) => a.score > b.score)
  winners = ranked.filter(line => line.score == ranked[0].score)
  leaders = ranked.filter(line => line.score[0] == ranked[0].score[0])

  var leading_ties = List<Tie>()
  for i in 1..leaders.size {
    (above, below) = (leaders[i - 1], leaders[i])
    decider = [1, 2, 3].find_where(at => above.score[at] != below.score[at]) else 3
    decided_by = ["firsts", "seconds", "thirds", "shared"][decider]
    leading_ties.push(Tie { above: above.member_id, below: below.member_id, decided_by })
  }

  Outcome {
    cup_id,
    cup: cup.name,
    shares: winners.map(line => (line.member_id, cup.purse * 100 / winners.size)),
    ranked,
    ineligible: lines.filter(line => not line.bars.is_empty()),
    leading_ties,
  }
}

fn Model.best_exhibit_outcome(self, cup_id: Int, year: Int) -> Outcome {
  cup = @cups[cup_id]
  var choices = List<Choice>(), winners = List<Int>()
  for show in @published(year).filter(each => cup.counts(each)) {
    listed = show.list(cup_id).map(exhibit => {
      Exhibit { class_id, number } = exhibit
      var bars = @own_bars(cup, year, exhibit.owner())
      if not cup.class_ids.has(class_id) { bars.push("not_in_cup") }
      Choice { show_id: show.id, class_id, number, member_id: exhibit.owner(), bars }
    })

    choices.extend(listed)
    best = listed.first_where(choice => choice.bars.is_empty()) else continue
    winners.push_unique(best.member_id)
  }

  shares = winners.sorted().map(member_id => (member_id, cup.purse * 100 / winners.size))
  Outcome { cup_id, cup: cup.name, shares, choices }
}

// Each member who has a prize, with their total.
pub fn Model.owed(self, year: Int) -> List<(Int, Int)> {
  var prizes = @outcomes(year).flat_map(outcome => outcome.shares)
  for show in @published(year) {
    for class_id in class_ids {
      for place, taker in show.takers(class_id) {
        exhibit = taker else continue
        prizes.push((exhibit.owner(), class_prizes[place]))
      }
    }
  }

  prizes
    .group_by(prize => prize.0)
    .map((member_id, own) => (member_id, own.sum(prize => prize.1)))
    .sorted()
}

pub fn Model.waiting_for(self, year: Int) -> List<Int> {
  years.filter(earlier => earlier < year and not @awarded.has(earlier))
}

pub fn Model.cups_without_show(self, year: Int) -> List<Int> {
  if @awarded.has(year) { return [] }
  @cups.keys().filter(cup_id => {
    cup = @cups[cup_id]
    cup.show is not none and not @shows_in(year).any(show => cup.counts(show))
  })
}

// ## A show's best-exhibit cups

// As a secretary sees it.
pub data ShowCup is Json {
  cup_id: Int,
  choices: List<Exhibit>,
  awaits_choice: Bool,
  winning_choice: Exhibit?,
  waiting_for_years: List<Int>,
}

pub fn Model.cups_at(self, show: Show) -> List<ShowCup> {
  @cups.keys().filter(cup_id => @cups[cup_id].is_chosen_at(show)).map(cup_id => ShowCup {
    cup_id,
    choices: show.list(cup_id),
    awaits_choice: @awaiting(show).has(cup_id),
    winning_choice: @card(show, cup_id),
    waiting_for_years: @waiting_for(show.year),
  })
}

// The cups that await a choice at this show.
pub fn Model.awaiting(self, show: Show) -> List<Int> {
  @cups.keys().filter(cup_id => {
    cup = @cups[cup_id]
    cup.is_chosen_at(show) and not cup.placed_at(show).is_empty() and not show.lists.has(cup_id)
  })
}

fn Model.card(self, show: Show, cup_id: Int) -> Exhibit? {
  if @awarded.get(show.year) is some(saved) {
    outcome = try saved.outcomes.first_where(each => each.cup_id == cup_id)
    best = try outcome.choices.first_where(each => each.show_id == show.id and each.bars.is_empty())
    return Exhibit { class_id: best.class_id, number: best.number }
  }

  cup = @cups[cup_id]
  for exhibit in show.list(cup_id) {
    is_eligible = @own_bars(cup, show.year, exhibit.owner()).is_empty()
    if is_eligible and cup.class_ids.has(exhibit.class_id) { return exhibit }
  }

  none
}
