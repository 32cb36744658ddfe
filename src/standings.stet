// What both kinds of cup are worked out from, and what they come to. points_cup.stet and
// best_exhibit.stet do the working out.
import json { Json }
import ./cup_shows { KeyedShow }
import ./eligibility { Bar, Limits, Win }
import ./fields { Year }
import ./money { Money, Prize }
import ./ranking { Ranked, Tally, TieBreak }
import ./scoring { Counting }

// `show_ids` has those of the year's shows that count toward the cup.
pub data Terms {
  show_ids: Set<Int>,
  class_ids: Set<Int>,
  counting: Counting,
  limits: Limits,
  purse: Prize,
}

// `shows` has the year's shows at any stage, and `wins` the cups that have been won in any year.
pub data Season { year: Year, shows: List<KeyedShow>, wins: List<Win> }

// A member who has a placing that counts toward a cup. They're eligible if they have no `bars`.
pub data Candidate is Json { bars: List<Bar>, tally: Tally }

pub data Winner is Json { member_id: Int, name: Text, points: Int, prize: Money }

// An exhibit on a judge's list. It's passed over if it has any `bars`.
pub data Choice is Json {
  show_id: Int,
  class_id: Int,
  number: Int,
  member_id: Int,
  name: Text,
  bars: List<Bar>,
}

// A points cup has no `choices`, and a best-exhibit cup has only those and its `winners`.
pub data Standings is Json {
  winners: List<Winner>,
  tie_breaks: List<TieBreak>,
  ranked: List<Ranked>,
  ineligible: List<Candidate>,
  choices: List<Choice> = [],
}

// Nobody is ranked twice, the winners have the most points, and the tie-breaks are just those of
// the ranking.
pub spec fn Standings.is_consistent(self) -> Bool {
  ranking.lists_each_once(@ranked)
    and @winners.is_empty() == @ranked.is_empty()
    and (if @ranked.size > 0 {
      any winner in @winners { winner.member_id == @ranked[0].tally.member_id }
    })
    and (every winner in @winners { winner.points == @ranked[0].tally.score.points })
    and ranking.is_in_order_of_points(@ranked)
    and ranking.explains_every_tie(@tie_breaks, @ranked)
    and every tie in @tie_breaks { ranking.is_real_tie(tie, @ranked) }
}

pub spec fn Standings.has_no_ranking(self) -> Bool {
  @ranked.is_empty() and @ineligible.is_empty() and @tie_breaks.is_empty()
}

// The purse is never overspent. It's shared equally, with less than a penny for each winner left
// over.
pub spec fn shares_out(purse: Prize, chosen: [Winner]) -> Bool {
  chosen.sum(winner => winner.prize.units) <= purse.units and every winner in chosen {
    0 <= purse.units - winner.prize.units * chosen.size < chosen.size
  }
}
