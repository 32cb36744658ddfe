// Puts the contenders for a cup in order, and explains each tie on points.
import json { Json }
import ./scoring { Placing, Score }

// A member's score for one cup, and the results that earned its points.
pub data Tally is Json { member_id: Int, name: Text, score: Score, counted: List<Placing> }

// Members who can't be parted share a rank, and the ranks after it are skipped: 1, 1, 3.
pub data Ranked is Json { rank: Int, tally: Tally }

// "Ties go to the most firsts, then seconds, then thirds, and are otherwise shared."
pub spec fn beats(a: Score, b: Score) -> Bool {
  if a.points != b.points { return a.points > b.points }
  if a.firsts != b.firsts { return a.firsts > b.firsts }
  if a.seconds != b.seconds { return a.seconds > b.seconds }
  a.thirds > b.thirds
}

pub spec fn is_unbeaten(tally: Tally, tallies: [Tally]) -> Bool {
  every other in tallies { not beats(other.score, tally.score) }
}

pub spec fn lists_each_once(lines: [Ranked]) -> Bool {
  lines.all_distinct(line => line.tally.member_id)
}

pub spec fn is_in_order_of_points(lines: [Ranked]) -> Bool {
  every i in 0..lines.size {
    every j in 0..i { lines[i].tally.score.points <= lines[j].tally.score.points }
  }
}

fn is_ahead(a: Score, b: Score) -> Bool {
  claim result == beats(a, b)

  (a.points, a.firsts, a.seconds, a.thirds) > (b.points, b.firsts, b.seconds, b.thirds)
}

// Best first. Those who share a rank stay in the order that they came in.
pub fn rank(tallies: [Tally]) -> List<Ranked> {
  claim result.size == tallies.size
  claim every line in result { tallies.has(line.tally) }
  claim every tally in tallies {
    any line in result { line.tally == tally }
  }

  claim if tallies.all_distinct(tally => tally.member_id) { lists_each_once(result) }

  claim every line in result {
    line.rank == 1 + tallies.count(other => beats(other.score, line.tally.score))
  }

  claim every line in result { (line.rank == 1) == is_unbeaten(line.tally, tallies) }
  claim every i in 1..result.size { not beats(result[i].tally.score, result[i - 1].tally.score) }

  // This follows from the others. points_cup.work_out needs it, to prove `is_consistent`.
  claim result.is_empty() or result[0].rank == 1

  var sorted = copy tallies
  sorted.sort_with((a, b) => is_ahead(a.score, b.score))
  sorted.map(tally => Ranked { rank: 1 + count_ahead(sorted, tally.score), tally })
}

fn count_ahead(sorted: [Tally], score: Score) -> Size {
  proved require every i in 0..sorted.size {
    every j in 0..i { not beats(sorted[i].score, sorted[j].score) }
  }

  claim result == sorted.count(other => beats(other.score, score))

  sorted.partition_point(other => is_ahead(other.score, score))
}

pub type Decider = firsts | seconds | thirds | shared
pub Decider is Json

// Why one member is listed above the next, who has the same points.
pub data TieBreak is Json { above: Int, below: Int, decided_by: Decider, explanation: Text }

spec fn is_decided_by(a: Score, b: Score, by_what: Decider) -> Bool {
  match by_what {
    :firsts => a.firsts > b.firsts
    :seconds => a.firsts == b.firsts and a.seconds > b.seconds
    :thirds => a.firsts == b.firsts and a.seconds == b.seconds and a.thirds > b.thirds
    :shared => a.firsts == b.firsts and a.seconds == b.seconds and a.thirds == b.thirds
  }
}

pub spec fn explains(tie: TieBreak, above: Tally, below: Tally) -> Bool {
  tie.above == above.member_id
    and tie.below == below.member_id
    and is_decided_by(above.score, below.score, tie.decided_by)
}

pub spec fn explains_every_tie(ties: [TieBreak], lines: [Ranked]) -> Bool {
  every i in 1..lines.size {
    if lines[i - 1].tally.score.points == lines[i].tally.score.points {
      any tie in ties { explains(tie, lines[i - 1].tally, lines[i].tally) }
    }
  }
}

// Whether it's a true account of two neighbors who are level on points.
pub spec fn is_real_tie(tie: TieBreak, lines: [Ranked]) -> Bool {
  any i in 1..lines.size {
    lines[i - 1].tally.score.points == lines[i].tally.score.points
      and explains(tie, lines[i - 1].tally, lines[i].tally)
  }
}

// There's one for each pair of neighbors with the same points, so together they explain the whole
// order.
pub fn tie_breaks(lines: [Ranked]) -> List<TieBreak> {
  proved require every i in 1..lines.size {
    not beats(lines[i].tally.score, lines[i - 1].tally.score)
  }

  claim explains_every_tie(result, lines)
  claim every tie in result { is_real_tie(tie, lines) }

  var ties = List<TieBreak>()
  for i in 1..lines.size {
    if lines[i - 1].tally.score.points == lines[i].tally.score.points {
      ties.push(tie_break(lines[i - 1].tally, lines[i].tally))
    }
  }

  ties
}

fn tie_break(above: Tally, below: Tally) -> TieBreak {
  claim if above.score.points == below.score.points and not beats(below.score, above.score) {
    explains(result, above, below)
  }

  decided_by = decider(above.score, below.score)
  TieBreak {
    above: above.member_id,
    below: below.member_id,
    decided_by,
    explanation: explanation(above, below, decided_by),
  }
}

fn decider(a: Score, b: Score) -> Decider {
  if a.firsts != b.firsts { return :firsts }
  if a.seconds != b.seconds { return :seconds }
  if a.thirds != b.thirds { return :thirds }
  :shared
}

fn explanation(above: Tally, below: Tally, decided_by: Decider) -> Text {
  (a, b) = (above.score, below.score)
  both = "{above.name} and {below.name} each have {a.points.with_noun("point", "points")}"
  firsts = a.firsts.with_noun("first", "firsts")
  seconds = a.seconds.with_noun("second", "seconds")
  thirds = a.thirds.with_noun("third", "thirds")
  ahead = "{above.name} is ahead on"
  match decided_by {
    :firsts => "{both}. {ahead} firsts, {a.firsts} to {b.firsts}."
    :seconds => "{both} and {firsts}. {ahead} seconds, {a.seconds} to {b.seconds}."
    :thirds => "{both}, {firsts} and {seconds}. {ahead} thirds, {a.thirds} to {b.thirds}."
    :shared => "{both}, {firsts}, {seconds} and {thirds}, so they share the place."
  }
}
