// Works out one cup's table, whichever kind of cup it is, and its line of the trophy table. Nothing
// here reads the database.
import format { Flat }
import json { Json }
import ./best_exhibit { Listed }
import ./cups { Cup }
import ./points_cup { Contenders }
import ./ranking { Ranked, TieBreak, explains }
import ./standings { Season, Standings, Winner }

pub data CupTable is Json { cup: Cup, standings: Flat<Standings> }

pub fn work_out(cup: Cup, season: Season, placed: Contenders, listed: [Listed]) -> CupTable {
  proved require placed.lists_each_once()
  claim result.cup == cup
  claim match cup.definition.value.awarded_for {
    :points => result.standings.value
        == points_cup.work_out(cup.terms(season.shows), season, placed)
      and result.standings.value.is_consistent()
    :best_exhibit => result.standings.value
        == best_exhibit.work_out(cup.terms(season.shows), season, listed)
      and result.standings.value.has_no_ranking()
  }

  terms = cup.terms(season.shows)
  found = match cup.definition.value.awarded_for {
    :points => points_cup.work_out(terms, season, placed)
    :best_exhibit => best_exhibit.work_out(terms, season, listed)
  }

  CupTable { cup, standings: Flat(found) }
}

// A line of the trophy table. Its tie-breaks are the ones that decided the cup.
pub data Trophy is Json {
  cup_id: Int,
  name: Text,
  winners: List<Winner>,
  tie_breaks: List<TieBreak>,
}

pub fn CupTable.trophy(self) -> Trophy {
  proved require @standings.value.is_consistent() or @standings.value.has_no_ranking()
  claim result.cup_id == @cup.id and result.name == @cup.definition.value.name
  claim result.winners == @standings.value.winners

  // Each pair of neighbors who both have the most points gets a true tie-break, and there are no
  // others.
  spec lines = @standings.value.ranked
  claim every i in 1..lines.size {
    if are_leaders(lines[i - 1], lines[i], lines) {
      any tie in result.tie_breaks { explains(tie, lines[i - 1].tally, lines[i].tally) }
    }
  }

  claim every tie in result.tie_breaks {
    any i in 1..lines.size {
      are_leaders(lines[i - 1], lines[i], lines)
        and explains(tie, lines[i - 1].tally, lines[i].tally)
    }
  }

  // Nobody has as many points as the winner and goes without the cup, unless they're told why.
  claim every line in lines {
    if (any winner in result.winners { winner.points == line.tally.score.points }) {
      (any winner in result.winners { winner.member_id == line.tally.member_id })
        or any tie in result.tie_breaks { tie.below == line.tally.member_id }
    }
  }

  found = @standings.value
  most_points = found.winners.first()?.points
  leaders = Set.of(
    found.ranked
      .filter(line => line.tally.score.points == most_points)
      .map(line => line.tally.member_id)
  )
  Trophy {
    cup_id: @cup.id,
    name: @cup.definition.value.name,
    winners: found.winners,
    tie_breaks: found.tie_breaks.filter(tie => leaders.has(tie.above)),
  }
}

spec fn are_leaders(a: Ranked, b: Ranked, lines: [Ranked]) -> Bool {
  a.tally.score.points == b.tally.score.points
    and every other in lines { other.tally.score.points <= a.tally.score.points }
}
