import ./scoring { Place, Scale }

const open_cup: Terms = Terms {
  class_ids: Set.of([1, 2, 3]),
  counting: Counting {
    scale: Scale { first: 3, second: 2, third: 1 },
    best_results: none,
    ties_on: :counted_results,
  },
  limits: Limits { novices_only: false, max_age: none, min_classes: 1, min_sections: 1 },
  purse: 10.01,
}

fn exhibitor(id: Int, name: Str, places: [(Int, Place)]) -> Exhibitor {
  placings = places.map(((class_id, place)) => Placing { show_id: 1, class_id, section: "", place })
  Exhibitor { id, name, born: none, placings }
}

// Ann has the most exhibits placed, but all in one class. Di's first isn't in the cup's classes.
fn season_with(wins: List<Win>) -> Season {
  exhibitors: List<Exhibitor> = [
    exhibitor(1, "Ann", [(1, :first), (1, :second), (1, :third)]),
    exhibitor(2, "Bo", [(2, :first), (3, :second)]),
    exhibitor(3, "Cy", [(2, :second), (3, :first)]),
    exhibitor(4, "Di", [(4, :first)]),
  ]
  Season { year: 2027, exhibitors, wins }
}

fn prizes(found: Standings) -> Text {
  found.winners.map(winner => "{winner.name} {winner.prize}").join(", ")
}

test "a cup that can't be parted is shared, and so is its purse" {
  found = standings(open_cup, season_with([]))
  expect prizes(found) == "Bo 5.00, Cy 5.00"
  expect found.ranked.map(line => (line.rank, line.tally.score.points)) == [(1, 5), (1, 5), (3, 3)]
  expect found.tie_breaks.map(tie => tie.decided_by) == [:shared]
}

test "a novice cup passes over a past winner, but not over one of this year's" {
  novice_cup = Terms { ..open_cup, limits: Limits { ..open_cup.limits, novices_only: true } }
  season = season_with([Win { member_id: 2, year: 1990 }, Win { member_id: 3, year: 2027 }])
  found = standings(novice_cup, season)
  expect prizes(found) == "Cy 10.01" and found.tie_breaks.is_empty()
  expect found.ineligible.map(each => (each.tally.member_id, each.bars[0])) == [(2, :not_a_novice)]
  expect prizes(standings(open_cup, season)) == "Bo 5.00, Cy 5.00"
}

test "a cup that nobody is eligible for has no winner" {
  found = standings(
    Terms { ..open_cup, limits: Limits { ..open_cup.limits, min_classes: 3 } },
    season_with([]),
  )
  expect found.winners.is_empty() and found.ineligible.size == 3
}
