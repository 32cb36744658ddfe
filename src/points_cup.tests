import sim
import ./eligibility { Limits, Win }
import ./scoring { Counting, Place, Positive, Scale }

const open_cup: Terms = Terms {
  show_ids: Set.of([1]),
  class_ids: Set.of([1, 2, 3]),
  counting: Counting {
    scale: Scale { first: 3, second: 2, third: 1 },
    best_results: none,
    ties_on: :counted_results,
  },
  limits: Limits { novices_only: false, max_age: none, min_classes: 1, min_sections: 1 },
  purse: 10.01,
}

// Classes 0 and 1 are in one section, 2 and 3 in another, and 4 in a third.
const section_keys: Map<Int, Text> = Map.of([0, 1, 2, 3, 4], id => (id, "{id / 2}"))

fn exhibitor(id: Int, name: Str, places: [(Int, Place)]) -> Exhibitor {
  placings = places.map(((class_id, place)) => Placing { show_id: 1, class_id, section: "", place })
  Exhibitor { id, name, born: none, placings }
}

// Ann has the most exhibits placed, but all in one class. Di's first isn't in the cup's classes.
fn four_members() -> Contenders {
  exhibitors: List<Exhibitor> = [
    exhibitor(1, "Ann", [(1, :first), (1, :second), (1, :third)]),
    exhibitor(2, "Bo", [(2, :first), (3, :second)]),
    exhibitor(3, "Cy", [(2, :second), (3, :first)]),
    exhibitor(4, "Di", [(4, :first)]),
  ]
  Contenders { exhibitors, section_keys }
}

fn in_2027(terms: Terms, placed: Contenders, wins: [Win] = []) -> Standings {
  work_out(terms, Season { year: 2027, shows: [], wins }, placed)
}

fn prizes(found: Standings) -> Text {
  found.winners.map(winner => "{winner.name} {winner.prize}").join(", ")
}

test "a cup that can't be parted is shared, and so is its purse" {
  found = in_2027(open_cup, four_members())
  expect prizes(found) == "Bo 5.00, Cy 5.00"
  expect found.ranked.map(line => (line.rank, line.tally.score.points)) == [(1, 5), (1, 5), (3, 3)]
  expect found.tie_breaks.map(tie => tie.decided_by) == [:shared]
}

test "a novice cup passes over a past winner, but not over one of this year's" {
  novice_cup = Terms { ..open_cup, limits: Limits { ..open_cup.limits, novices_only: true } }
  wins = [Win { member_id: 2, year: 1990 }, Win { member_id: 3, year: 2027 }]
  found = in_2027(novice_cup, four_members(), wins)
  expect prizes(found) == "Cy 10.01" and found.tie_breaks.is_empty()
  expect found.ineligible.map(each => (each.tally.member_id, each.bars[0])) == [(2, :not_a_novice)]
  expect prizes(in_2027(open_cup, four_members(), wins)) == "Bo 5.00, Cy 5.00"
}

test "a cup that nobody is eligible for has no winner" {
  found = in_2027(
    Terms { ..open_cup, limits: Limits { ..open_cup.limits, min_classes: 3 } },
    four_members(),
  )
  expect found.winners.is_empty() and found.ineligible.size == 3
}

test "the results that are shown are only those that earned the points" {
  best_two = Terms { ..open_cup, counting: Counting { ..open_cup.counting, best_results: 2 } }
  ann = exhibitor(1, "Ann", [(1, :second), (1, :first), (2, :third), (3, :second), (4, :first)])
  placed = Contenders { exhibitors: [ann], section_keys }
  shown = [best_two, open_cup].map(terms => {
    tally = in_2027(terms, placed).ranked[0].tally
    "{tally.score.points}: "
      + tally.counted.map(each => "{each.place.name} in {each.class_id}").join(", ")
  })

  expect shown == ["5: first in 1, second in 3", "6: first in 1, second in 3, third in 2"]
}

// ## A plain model
// It's written from the spec's words, and calls none of the code. The club is tiny, so that ties
// are common: three members, and two shows with four classes in two sections.

// For each show, class and place, whose exhibit took it. The place was withheld if that's 3.
type Takers = [[[Int; 3]; 4]; 2]

fn random_takers() -> Takers {
  var takers: Takers = [[[3; 3]; 4]; 2]
  for edit show in takers {
    for edit class in show {
      for edit taker in class { taker = Sim.below(4) }
    }
  }

  takers
}

fn random_terms() -> Terms {
  (third, gap, lead) = (1 + Sim.below(2), Sim.below(2), Sim.below(2))
  Terms {
    show_ids: Set.of([0, 1].filter(_ => Sim.below(6) > 0)),
    class_ids: Set.of([0, 1, 2, 3].filter(_ => Sim.below(4) > 0)),
    counting: Counting {
      scale: Scale { first: third + gap + lead, second: third + gap, third },
      best_results: Positive.of(Sim.below(5)),
      ties_on: if Sim.below(2) == 0 { :counted_results } else { :all_results },
    },
    limits: Limits {
      novices_only: Sim.below(2) == 0,
      max_age: if Sim.below(4) == 0 { 16 } else { none },
      min_classes: 1 + Sim.below(3),
      min_sections: 1 + Sim.below(2),
    },
    purse: 10,
  }
}

const births: [Year?; 3] = [2011, 2010, none]

fn contenders_of(takers: Takers) -> Contenders {
  var exhibitors =
    List.filled_by(3, id => Exhibitor { id, name: "{id}", born: births[id], placings: [] })
  for show_id, show in takers {
    for class_id, class in show {
      for at, taker in reverse class {
        if taker == 3 { continue }
        placing = Placing { show_id, class_id, section: "{class_id}", place: Place.all[at] }
        exhibitors[taker].placings.push(placing)
      }
    }
  }

  Contenders { exhibitors, section_keys }
}

// Returns the member's points, firsts, seconds and thirds, or none if they can't take the cup.
fn plain_score(terms: Terms, takers: Takers, wins: [Win], member: Int) -> List<Int>? {
  var places = List<Int>(), classes = Set<Int>(), sections = Set<Int>()
  for show_id in terms.show_ids {
    for class_id in terms.class_ids {
      places.push(takers[show_id][class_id].find(member) else continue)
      classes.add(class_id)
      sections.add(class_id / 2)
    }
  }

  limits = terms.limits
  if classes.size < limits.min_classes or sections.size < limits.min_sections { return none }
  if limits.max_age is not none and member != 0 { return none }
  if limits.novices_only and wins.any(win => win.member_id == member and win.year <= 2026) {
    return none
  }

  places.sort()
  best = places.first_items(terms.counting.best_results else places.size)
  scale = terms.counting.scale
  compared = if terms.counting.ties_on is :all_results { places[..] } else { best }
  [best.sum(at => [scale.first, scale.second, scale.third][at])]
    + [0, 1, 2].map(place => compared.count(at => at == place))
}

test "the standings agree with a plain model" (_seed: u64) {
  for _ in 0..20 {
    (terms, takers) = (random_terms(), random_takers())
    wins = List.filled_by(2, _ => Win { member_id: Sim.below(3), year: 2025 + Sim.below(4) })
    scores = [0, 1, 2].filter_map(member => (member, try plain_score(terms, takers, wins, member)))
    expected = scores.map(((member, score)) => {
      (1 + scores.count(other => other.1 > score), member, score)
    })

    found = in_2027(terms, contenders_of(takers), wins)
    expect expected.sorted() == found.ranked.map(line => {
      score = line.tally.score
      numbers: List<Int> = [score.points, score.firsts, score.seconds, score.thirds]
      (line.rank, line.tally.member_id, numbers)
    })

    expect found.winners.map(winner => winner.member_id)
      == expected.filter(line => line.0 == 1).map(line => line.1)
    expect found.tie_breaks.size == scores.size - Set.of(scores.map(each => each.1[0])).size
  }
}

test "no placing at another show changes the standings of a cup for one show" (_seed: u64) {
  for _ in 0..20 {
    (terms, takers) = (Terms { ..random_terms(), show_ids: Set.of([0]) }, random_takers())
    expect in_2027(terms, contenders_of(takers))
      == in_2027(terms, contenders_of([takers[0], random_takers()[1]]))
  }
}
