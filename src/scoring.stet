// How one member's placings add up to their score for one cup.
import json { Json }
import sql { Row }

// Best first.
pub type Place = first | second | third
pub Place is Json
pub Place is Row

// One placed exhibit. Its class's `section` is as it was typed, so it's for showing and not for
// comparing.
pub data Placing is Json, Row { show_id: Int, class_id: Int, section: Text, place: Place }

pub type Points = Int where 1 <= it <= 1000

pub data Scale is Json { first: Points, second: Points, third: Points }
  where first >= second >= third, "can't give a lower place more points"

pub Scale is Row {
  first as "first_points"
  second as "second_points"
  third as "third_points"
}

pub type Positive = Int where it >= 1

// The results whose firsts, seconds and thirds break a tie.
pub type TieBasis = counted_results | all_results
pub TieBasis is Json
pub TieBasis is Row

// If `best_results` is none, every result counts.
pub data Counting { scale: Scale, best_results: Positive?, ties_on: TieBasis }

pub data Score is Json { points: Int, firsts: Size, seconds: Size, thirds: Size }

pub spec fn same_class(a: Placing, b: Placing) -> Bool {
  a.show_id == b.show_id and a.class_id == b.class_id
}

spec fn is_one_per_class(placings: [Placing]) -> Bool {
  placings.all_distinct(each => (each.show_id, each.class_id))
}

// Returns a member's results: their best exhibit in each class at each show.
pub fn best_in_each_class(placings: [Placing]) -> List<Placing> {
  claim every kept in result { placings.has(kept) }
  claim is_one_per_class(result)
  claim every placing in placings {
    any kept in result {
      same_class(kept, placing) and Int(kept.place) <= Int(placing.place)
    }
  }

  var best = Map<(Int, Int), Placing>()
  for at, placing in placings {
    invariant every key, kept in best {
      key == (kept.show_id, kept.class_id) and placings.has(kept)
    }

    invariant every seen in placings[..at] {
      best.get((seen.show_id, seen.class_id)) is some(kept) and Int(kept.place) <= Int(seen.place)
    }

    class = (placing.show_id, placing.class_id)
    if best.get(class) is some(held) and Int(held.place) <= Int(placing.place) { continue }
    best[class] = placing
  }

  best.values()
}

pub spec fn times(results: [Placing], place: Place) -> Int {
  results.count(each => each.place == place)
}

// How many of a member's results in this place a cup counts: as many as their better places leave
// room for.
pub spec fn times_counted(results: [Placing], best_results: Positive?, place: Place) -> Int {
  room = best_results else return times(results, place)
  better = match place {
    :first => 0
    :second => times(results, :first)
    :third => times(results, :first) + times(results, :second)
  }

  min(times(results, place), max(room - better, 0))
}

// Whether `shown` are the exhibits that should earn points, out of all of a member's `placings` in
// a cup's classes. Each is their best in its class, and no class is there twice. A class is left
// out only if the cup's best results are taken up by places that are as good.
pub spec fn are_best_of(shown: [Placing], placings: [Placing], best_results: Positive?) -> Bool {
  is_one_per_class(shown)
    and (if best_results is some(most) { shown.size <= most })
    and (every kept in shown {
      placings.has(kept) and every other in placings {
        if same_class(kept, other) { Int(kept.place) <= Int(other.place) }
      }
    })
    and every placing in placings {
      (any kept in shown { same_class(kept, placing) })
        or is_crowded_out(placing, shown, best_results)
    }
}

spec fn is_crowded_out(placing: Placing, shown: [Placing], best_results: Positive?) -> Bool {
  best_results is some(most)
    and shown.size == most
    and every kept in shown { Int(kept.place) <= Int(placing.place) }
}

// Returns the results that earn points, best first.
pub fn counted(results: [Placing], best_results: Positive?) -> List<Placing> {
  claim every kept in result { results.has(kept) }
  claim every place: Place {
    times(result, place) == times_counted(results, best_results, place)
  }

  claim if is_one_per_class(results) { is_one_per_class(result) }
  claim every each in results {
    result.has(each) or is_crowded_out(each, result, best_results)
  }

  proof each_has_one_place(results)
  room = best_results else results.size
  firsts = up_to(room, results, :first)
  seconds = up_to(room - firsts.size, results, :second)
  thirds = up_to(room - firsts.size - seconds.size, results, :third)
  firsts + seconds + thirds
}

proof fn each_has_one_place(results: [Placing]) {
  claim results.size == times(results, :first) + times(results, :second) + times(results, :third)
}

fn up_to(room: Int, results: [Placing], place: Place) -> List<Placing> {
  require room >= 0
  claim result.size == min(room, times(results, place))
  claim every kept in result { kept.place == place and results.has(kept) }
  claim every other: Place {
    times(result, other) == if other == place { result.size } else { 0 }
  }

  claim if is_one_per_class(results) { is_one_per_class(result) }
  claim every each in results {
    if each.place == place and times(results, place) <= room { result.has(each) }
  }

  var kept = results.filter(each => each.place == place)
  kept.truncate(room)
  kept
}

pub spec fn worth(results: [Placing], scale: Scale) -> Int {
  times(results, :first) * scale.first
    + times(results, :second) * scale.second
    + times(results, :third) * scale.third
}

pub spec fn is_score_of(score: Score, results: [Placing], counting: Counting) -> Bool {
  firsts = times_counted(results, counting.best_results, :first)
  seconds = times_counted(results, counting.best_results, :second)
  thirds = times_counted(results, counting.best_results, :third)
  scale = counting.scale
  score.points == firsts * scale.first + seconds * scale.second + thirds * scale.third
    and match counting.ties_on {
      :counted_results =>
        score.firsts == firsts and score.seconds == seconds and score.thirds == thirds
      :all_results => score.firsts == times(results, :first)
        and score.seconds == times(results, :second)
        and score.thirds == times(results, :third)
    }
}

pub fn score(results: [Placing], counting: Counting) -> Score {
  claim is_score_of(result, results, counting)

  scale = counting.scale
  earning = counted(results, counting.best_results)
  compared = match counting.ties_on {
    :counted_results => earning[..]
    :all_results => results
  }

  Score {
    points: count(earning, :first) * scale.first
      + count(earning, :second) * scale.second
      + count(earning, :third) * scale.third,
    firsts: count(compared, :first),
    seconds: count(compared, :second),
    thirds: count(compared, :third),
  }
}

fn count(results: [Placing], place: Place) -> Size { results.count(each => each.place == place) }
