// Works out a points cup from its terms and a year's placings. Nothing here reads the database.
import ./eligibility { Bar, is_barred_personally, lacks_variety, won_before }
import ./fields { Year }
import ./money { Prize }
import ./ranking { Ranked, Tally, is_unbeaten }
import ./scoring { Placing }
import ./standings { Candidate, Season, Standings, Terms, Winner, shares_out }

pub data Exhibitor { id: Int, name: Text, born: Year?, placings: List<Placing> }

// Everyone who was placed in a year. `section_keys` has the key of the section of every class with
// a placing, by the class's id.
pub data Contenders { exhibitors: List<Exhibitor>, section_keys: Map<Int, Text> }

pub spec fn Contenders.lists_each_once(self) -> Bool {
  @exhibitors.all_distinct(member => member.id)
}

spec fn covers(terms: Terms, placing: Placing) -> Bool {
  terms.show_ids.has(placing.show_id) and terms.class_ids.has(placing.class_id)
}

pub fn work_out(terms: Terms, season: Season, placed: Contenders) -> Standings {
  proved require placed.lists_each_once()

  // Nobody who won a cup in an earlier year takes a novice cup.
  claim if terms.limits.novices_only {
    every winner in result.winners { not won_before(season.wins, winner.member_id, season.year) }
  }

  // A cup with an age limit goes only to members who were born in the years that it spans.
  claim if terms.limits.max_age is some(most) {
    every winner in result.winners {
      any member in placed.exhibitors {
        member.id == winner.member_id
          and member.born is some(born)
          and season.year - most <= born <= season.year
      }
    }
  }

  // The winners are exactly the eligible candidates whom no other one beats.
  claim are_winners_among(result.winners, eligible_tallies(candidates(terms, season, placed)))
  claim result.ranked == ranking.rank(eligible_tallies(candidates(terms, season, placed)))
  claim result.is_consistent()
  claim shares_out(terms.purse, result.winners)
  claim result.ineligible == candidates(terms, season, placed).filter(each => each.bars.size > 0)
  claim result.choices.is_empty()

  // Nobody takes two shares of the purse.
  claim result.winners.all_distinct(winner => winner.member_id)

  everyone = candidates(terms, season, placed)
  ranked = ranking.rank(eligible_tallies(everyone))
  Standings {
    winners: winners(ranked, terms.purse),
    tie_breaks: ranking.tie_breaks(ranked),
    ranked,
    ineligible: everyone.filter(each => not each.bars.is_empty()),
  }
}

spec fn is_from(winner: Winner, tally: Tally) -> Bool {
  winner.member_id == tally.member_id
    and winner.name == tally.name
    and winner.points == tally.score.points
}

spec fn are_winners_among(chosen: [Winner], tallies: [Tally]) -> Bool {
  (every winner in chosen {
    any tally in tallies { is_from(winner, tally) and is_unbeaten(tally, tallies) }
  })
    and every tally in tallies {
      if is_unbeaten(tally, tallies) {
        any winner in chosen { winner.member_id == tally.member_id }
      }
    }
}

fn candidates(terms: Terms, season: Season, placed: Contenders) -> List<Candidate> {
  claim result == placed.exhibitors.filter_map(member => {
    candidate(
      terms,
      season.year,
      placed.section_keys,
      member,
      won_before(season.wins, member.id, season.year),
    )
  })

  claim if placed.lists_each_once() { result.all_distinct(each => each.tally.member_id) }

  earlier_winners = eligibility.earlier_winners(season.wins, season.year)
  placed.exhibitors.filter_map(member => {
    candidate(terms, season.year, placed.section_keys, member, earlier_winners.has(member.id))
  })
}

fn eligible_tallies(everyone: [Candidate]) -> List<Tally> {
  claim every each in everyone {
    if each.bars.is_empty() { result.has(each.tally) }
  }

  claim every tally in result {
    any each in everyone { each.bars.is_empty() and each.tally == tally }
  }

  claim if everyone.all_distinct(each => each.tally.member_id) {
    result.all_distinct(tally => tally.member_id)
  }

  everyone.filter(each => each.bars.is_empty()).map(each => each.tally)
}

fn candidate(
  terms: Terms,
  year: Year,
  section_keys: Map<Int, Text>,
  member: Exhibitor,
  has_won_before: Bool,
) -> Candidate? {
  claim (result is not none) == member.placings.any(each => covers(terms, each))
  claim if result is some(found) {
    results = scoring.best_in_each_class(member.placings.filter(each => covers(terms, each)))
    found.tally.member_id == member.id
      and found.tally.name == member.name
      and scoring.is_score_of(found.tally.score, results, terms.counting)
  }

  // The member is given every reason that bars them, and no other.
  claim if result is some(found) {
    in_cup = member.placings.filter(each => covers(terms, each))
    every bar: Bar {
      found.bars.has(bar)
        == (is_barred_personally(bar, terms.limits, has_won_before, member.born, year)
          or lacks_variety(bar, terms.limits, in_cup, section_keys))
    }
  }

  // The results that are shown are the member's best, and they add up to the points.
  claim if result is some(found) {
    in_cup = member.placings.filter(each => covers(terms, each))
    scoring.are_best_of(found.tally.counted, in_cup, terms.counting.best_results)
      and found.tally.score.points == scoring.worth(found.tally.counted, terms.counting.scale)
  }

  placings = member.placings.filter(each => {
    terms.show_ids.has(each.show_id) and terms.class_ids.has(each.class_id)
  })

  prove placings == member.placings.filter(each => covers(terms, each))
  if placings.is_empty() { return none }

  results = scoring.best_in_each_class(placings)
  Candidate {
    bars: eligibility.bars(
      terms.limits,
      eligibility.facts(has_won_before, member.born, year, placings, section_keys),
    ),
    tally: Tally {
      member_id: member.id,
      name: member.name,
      score: scoring.score(results, terms.counting),
      counted: scoring.counted(results, terms.counting.best_results),
    },
  }
}

fn winners(ranked: [Ranked], purse: Prize) -> List<Winner> {
  claim every winner in result {
    any line in ranked { line.rank == 1 and is_from(winner, line.tally) }
  }

  claim every line in ranked {
    if line.rank == 1 {
      any winner in result { winner.member_id == line.tally.member_id }
    }
  }

  claim if ranking.lists_each_once(ranked) { result.all_distinct(winner => winner.member_id) }
  claim shares_out(purse, result)

  top = ranked.filter(line => line.rank == 1)
  if top.is_empty() { return [] }

  prize = money.share(purse, top.size)
  top.map(line => Winner {
    member_id: line.tally.member_id,
    name: line.tally.name,
    points: line.tally.score.points,
    prize,
  })
}
