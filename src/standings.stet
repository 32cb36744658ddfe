// Works out a points cup from its terms and a year's placings. Nothing here reads the database.
import json { Json }
import ./eligibility { Bar, Limits, Win, is_barred_by, won_before }
import ./fields { Year }
import ./money { Money, Prize }
import ./ranking { Ranked, Tally, TieBreak, is_unbeaten }
import ./scoring { Counting, Placing }

// `show_ids` has those of the year's shows that count toward the cup.
pub data Terms {
  show_ids: Set<Int>,
  class_ids: Set<Int>,
  counting: Counting,
  limits: Limits,
  purse: Prize,
}

spec fn Terms.covers(self, placing: Placing) -> Bool {
  @show_ids.has(placing.show_id) and @class_ids.has(placing.class_id)
}

pub data Exhibitor { id: Int, name: Text, born: Year?, placings: List<Placing> }

// A show, with the key of its name.
pub data KeyedShow { id: Int, key: Text }

// `shows` has the year's shows at any stage, and `wins` the cups that have been won in any year.
// `section_keys` has the key of the section of every class with a placing, by the class's id.
pub data Season {
  year: Year,
  shows: List<KeyedShow>,
  exhibitors: List<Exhibitor>,
  section_keys: Map<Int, Text>,
  wins: List<Win>,
}

pub spec fn Season.lists_each_once(self) -> Bool { @exhibitors.all_distinct(member => member.id) }

// A member who has a placing that counts toward a cup. They're eligible if they have no `bars`.
pub data Candidate is Json { bars: List<Bar>, tally: Tally }

pub data Winner is Json { member_id: Int, name: Text, points: Int, prize: Money }

// An exhibit on a judge's list. It's passed over if it has any `bars`.
pub data Choice is Json {
  show_id: Int,
  class_id: Int,
  number: Int,
  member_id: Int,
  name: Text,
  bars: List<Bar>,
}

// A points cup has no `choices`, and a best-exhibit cup has only those and its `winners`.
pub data Standings is Json {
  winners: List<Winner>,
  tie_breaks: List<TieBreak>,
  ranked: List<Ranked>,
  ineligible: List<Candidate>,
  choices: List<Choice> = [],
}

// Nobody is ranked twice, the winners have the most points, and the tie-breaks are just those of
// the ranking.
pub spec fn Standings.is_consistent(self) -> Bool {
  ranking.lists_each_once(@ranked)
    and @winners.is_empty() == @ranked.is_empty()
    and (if @ranked.size > 0 {
      any winner in @winners { winner.member_id == @ranked[0].tally.member_id }
    })
    and (every winner in @winners { winner.points == @ranked[0].tally.score.points })
    and ranking.is_in_order_of_points(@ranked)
    and ranking.explains_every_tie(@tie_breaks, @ranked)
    and every tie in @tie_breaks { ranking.is_real_tie(tie, @ranked) }
}

pub spec fn Standings.has_no_ranking(self) -> Bool {
  @ranked.is_empty() and @ineligible.is_empty() and @tie_breaks.is_empty()
}

pub fn standings(terms: Terms, season: Season) -> Standings {
  proved require season.lists_each_once()

  // Nobody who won a cup in an earlier year takes a novice cup.
  claim if terms.limits.novices_only {
    every winner in result.winners { not won_before(season.wins, winner.member_id, season.year) }
  }

  // A cup with an age limit goes only to members who were born in the years that it spans.
  claim if terms.limits.max_age is some(most) {
    every winner in result.winners {
      any member in season.exhibitors {
        member.id == winner.member_id
          and member.born is some(born)
          and season.year - most <= born <= season.year
      }
    }
  }

  // The winners are exactly the eligible candidates whom no other one beats.
  claim are_winners_among(result.winners, eligible_tallies(candidates(terms, season)))
  claim result.ranked == ranking.rank(eligible_tallies(candidates(terms, season)))
  claim result.is_consistent()
  claim shares_out(terms.purse, result.winners)
  claim result.ineligible == candidates(terms, season).filter(each => each.bars.size > 0)
  claim result.choices.is_empty()

  // Nobody takes two shares of the purse.
  claim result.winners.all_distinct(winner => winner.member_id)

  everyone = candidates(terms, season)
  ranked = ranking.rank(eligible_tallies(everyone))
  Standings {
    winners: winners(ranked, terms.purse),
    tie_breaks: ranking.tie_breaks(ranked),
    ranked,
    ineligible: everyone.filter(each => not each.bars.is_empty()),
  }
}

spec fn Winner.is_from(self, tally: Tally) -> Bool {
  @member_id == tally.member_id and @name == tally.name and @points == tally.score.points
}

spec fn are_winners_among(chosen: [Winner], tallies: [Tally]) -> Bool {
  (every winner in chosen {
    any tally in tallies { winner.is_from(tally) and is_unbeaten(tally, tallies) }
  })
    and every tally in tallies {
      if is_unbeaten(tally, tallies) {
        any winner in chosen { winner.member_id == tally.member_id }
      }
    }
}

// The purse is never overspent. It's shared equally, with less than a penny for each winner left
// over.
pub spec fn shares_out(purse: Prize, chosen: [Winner]) -> Bool {
  chosen.sum(winner => winner.prize.units) <= purse.units and every winner in chosen {
    0 <= purse.units - winner.prize.units * chosen.size < chosen.size
  }
}

fn candidates(terms: Terms, season: Season) -> List<Candidate> {
  claim result == season.exhibitors.filter_map(member => {
    candidate(terms, season, member, won_before(season.wins, member.id, season.year))
  })

  claim if terms.limits.novices_only {
    every each in result {
      if each.bars.is_empty() {
        not won_before(season.wins, each.tally.member_id, season.year)
      }
    }
  }

  claim if season.lists_each_once() { result.all_distinct(each => each.tally.member_id) }

  earlier_winners = eligibility.earlier_winners(season.wins, season.year)
  season.exhibitors.filter_map(member => {
    candidate(terms, season, member, earlier_winners.has(member.id))
  })
}

fn eligible_tallies(everyone: [Candidate]) -> List<Tally> {
  claim every each in everyone {
    if each.bars.is_empty() { result.has(each.tally) }
  }

  claim every tally in result {
    any each in everyone { each.bars.is_empty() and each.tally == tally }
  }

  claim if everyone.all_distinct(each => each.tally.member_id) {
    result.all_distinct(tally => tally.member_id)
  }

  everyone.filter(each => each.bars.is_empty()).map(each => each.tally)
}

fn candidate(terms: Terms, season: Season, member: Exhibitor, has_won_before: Bool) -> Candidate? {
  claim (result is not none) == member.placings.any(each => terms.covers(each))
  claim if result is some(found) {
    results = scoring.best_in_each_class(member.placings.filter(each => terms.covers(each)))
    found.tally.member_id == member.id
      and found.tally.name == member.name
      and scoring.is_score_of(found.tally.score, results, terms.counting)
  }

  // The member is given every reason that bars them, and no other.
  claim if result is some(found) {
    in_cup = member.placings.filter(each => terms.covers(each))
    every bar: Bar {
      found.bars.has(bar) == is_barred_by(
        bar, terms.limits, has_won_before, member.born, season.year, in_cup, season.section_keys,
      )
    }
  }

  // The results that are shown are the member's best, and they add up to the points.
  claim if result is some(found) {
    in_cup = member.placings.filter(each => terms.covers(each))
    scoring.are_best_of(found.tally.counted, in_cup, terms.counting.best_results)
      and found.tally.score.points == scoring.worth(found.tally.counted, terms.counting.scale)
  }

  placings = member.placings.filter(each => {
    terms.show_ids.has(each.show_id) and terms.class_ids.has(each.class_id)
  })

  prove placings == member.placings.filter(each => terms.covers(each))
  if placings.is_empty() { return none }

  results = scoring.best_in_each_class(placings)
  Candidate {
    bars: eligibility.bars(
      terms.limits,
      eligibility.facts(has_won_before, member.born, season.year, placings, season.section_keys),
    ),
    tally: Tally {
      member_id: member.id,
      name: member.name,
      score: scoring.score(results, terms.counting),
      counted: scoring.counted(results, terms.counting.best_results),
    },
  }
}

fn winners(ranked: [Ranked], purse: Prize) -> List<Winner> {
  claim every winner in result {
    any line in ranked { line.rank == 1 and winner.is_from(line.tally) }
  }

  claim every line in ranked {
    if line.rank == 1 {
      any winner in result { winner.member_id == line.tally.member_id }
    }
  }

  claim if ranking.lists_each_once(ranked) { result.all_distinct(winner => winner.member_id) }
  claim shares_out(purse, result)

  top = ranked.filter(line => line.rank == 1)
  if top.is_empty() { return [] }

  prize = money.share(purse, top.size)
  top.map(line => Winner {
    member_id: line.tally.member_id,
    name: line.tally.name,
    points: line.tally.score.points,
    prize,
  })
}
