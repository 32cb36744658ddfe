fn placed(class_id: Int, place: Place, show_id: Int = 1) -> Placing {
  Placing { show_id, class_id, section: "vegetables", place }
}

fn best_of(best_results: Positive?, ties_on: TieBasis = :counted_results) -> Counting {
  Counting { scale: Scale { first: 5, second: 3, third: 1 }, best_results, ties_on }
}

test "only the best exhibit in a class is a result, in whatever order they come" {
  var placings = [placed(1, :third), placed(1, :first), placed(1, :second)]
  placings.swap(each(0..3), each(0..3))
  expect best_in_each_class(placings) == [placed(1, :first)]
}

test "the same class at another show is another result" {
  placings = [placed(1, :first), placed(1, :second, show_id: 2)]
  expect best_in_each_class(placings) == placings
}

const season: List<Placing> = [
  placed(1, :third),
  placed(2, :first),
  placed(3, :second),
  placed(4, :second),
]

expect counted(season, 2) == [placed(2, :first), placed(3, :second)]
expect score(season, best_of(2)) == Score { points: 8, firsts: 1, seconds: 1, thirds: 0 }

expect score(season, best_of(2, :all_results))
  == Score { points: 8, firsts: 1, seconds: 2, thirds: 1 }

expect score(season, best_of(none)) == Score { points: 12, firsts: 1, seconds: 2, thirds: 1 }
expect score(season, best_of(Int.max_value())) == score(season, best_of(none))
expect score([], best_of(2)) == Score { points: 0, firsts: 0, seconds: 0, thirds: 0 }

test "no other choice of as many results would earn more" (
  choices: List<(Place, Bool)>,
  scale: Scale,
) {
  results = List.filled_by(choices.size, at => placed(at, choices[at].0))
  chosen = choices.filter(choice => choice.1)
  best_results = Positive.of(chosen.size) else return
  expect score(results, Counting { scale, best_results, ties_on: :all_results }).points
    >= chosen.sum(choice => [scale.first, scale.second, scale.third][Int(choice.0)])
}
