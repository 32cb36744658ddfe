// Works out a best-exhibit cup from its terms and the judges' lists. Nothing here reads the
// database.
import sql { Row }
import ./eligibility { Bar, Win, won_before }
import ./fields { Year }
import ./money { Prize }
import ./standings { Choice, Season, Standings, Terms, Winner, shares_out }

// An exhibit on one of the cup's lists, with its owner.
pub data Listed is Row {
  show_id: Int,
  class_id: Int,
  number: Int,
  member_id: Int,
  name: Text,
  born: Year?,
}

// Each show's exhibits in `listed` are best first.
pub fn work_out(terms: Terms, season: Season, listed: [Listed]) -> Standings {
  // Each choice at the cup's shows is shown, in its order and with every reason that bars it.
  spec at_its_shows = listed.filter(each => terms.show_ids.has(each.show_id))
  claim result.choices.size == at_its_shows.size and every i in 0..at_its_shows.size {
    describes(result.choices[i], at_its_shows[i], terms, season)
  }

  claim are_top_owners(result.winners, result.choices)
  claim is_in_order_of_id(result.winners)
  claim shares_out(terms.purse, result.winners)
  claim result.has_no_ranking()

  // Nobody who won a cup in an earlier year takes a novice cup.
  claim if terms.limits.novices_only {
    every winner in result.winners { not won_before(season.wins, winner.member_id, season.year) }
  }

  // Nobody wins without an exhibit that a judge chose, at one of the cup's shows and in one of its
  // classes, or from outside its age limit.
  claim every winner in result.winners {
    any each in listed {
      each.member_id == winner.member_id
        and terms.show_ids.has(each.show_id)
        and terms.class_ids.has(each.class_id)
        and (if terms.limits.max_age is some(most) {
          each.born is some(born) and season.year - most <= born <= season.year
        })
    }
  }

  earlier_winners = eligibility.earlier_winners(season.wins, season.year)
  choices = listed
    .filter(each => terms.show_ids.has(each.show_id))
    .map(each => with_bars(each, terms, season.year, earlier_winners.has(each.member_id)))
  Standings {
    winners: winners(choices, terms.purse),
    tie_breaks: [],
    ranked: [],
    ineligible: [],
    choices,
  }
}

spec fn describes(choice: Choice, listed: Listed, terms: Terms, season: Season) -> Bool {
  has_won_before = won_before(season.wins, listed.member_id, season.year)
  choice.show_id == listed.show_id
    and choice.class_id == listed.class_id
    and choice.number == listed.number
    and choice.member_id == listed.member_id
    and choice.name == listed.name
    and every bar: Bar {
      choice.bars.has(bar) == is_barred_by(bar, listed, terms, season.year, has_won_before)
    }
}

spec fn is_barred_by(
  bar: Bar,
  listed: Listed,
  terms: Terms,
  year: Year,
  has_won_before: Bool,
) -> Bool {
  eligibility.is_barred_personally(bar, terms.limits, has_won_before, listed.born, year)
    or (bar is :not_in_cup and not terms.class_ids.has(listed.class_id))
}

fn with_bars(listed: Listed, terms: Terms, year: Year, has_won_before: Bool) -> Choice {
  Listed { show_id, class_id, number, member_id, name, born } = listed
  var bars = eligibility.personal_bars(terms.limits, has_won_before, eligibility.age_in(year, born))
  if not terms.class_ids.has(class_id) { bars.push(:not_in_cup) }
  Choice { show_id, class_id, number, member_id, name, bars }
}

// Whether this is its show's highest choice that isn't barred.
spec fn is_top(choices: [Choice], at: Int) -> Bool {
  0 <= at < choices.size and choices[at].bars.is_empty() and every above in 0..at {
    if choices[above].show_id == choices[at].show_id { not choices[above].bars.is_empty() }
  }
}

spec fn are_top_owners(chosen: [Winner], choices: [Choice]) -> Bool {
  (every winner in chosen {
    winner.points == 0 and any at in 0..choices.size {
      is_top(choices, at)
        and choices[at].member_id == winner.member_id
        and choices[at].name == winner.name
    }
  })
    and every at in 0..choices.size {
      if is_top(choices, at) {
        any winner in chosen { winner.member_id == choices[at].member_id }
      }
    }
}

// So nobody is listed twice, or takes two shares of the purse.
spec fn is_in_order_of_id(chosen: [Winner]) -> Bool {
  every i in 0..chosen.size {
    every j in 0..i { chosen[j].member_id < chosen[i].member_id }
  }
}

fn winners(choices: [Choice], purse: Prize) -> List<Winner> {
  claim are_top_owners(result, choices)
  claim is_in_order_of_id(result)
  claim shares_out(purse, result)

  top = top_choices(choices).sorted_by(choice => choice.member_id)
  if top.is_empty() { return [] }

  prize = money.share(purse, top.size)
  top.map(choice => Winner { member_id: choice.member_id, name: choice.name, points: 0, prize })
}

// A member whose exhibits are top at several shows has only one of them here.
fn top_choices(choices: [Choice]) -> List<Choice> {
  claim result.all_distinct(top => top.member_id)
  claim every top in result {
    any at in 0..choices.size { is_top(choices, at) and choices[at] == top }
  }

  claim every at in 0..choices.size {
    if is_top(choices, at) {
      any top in result { top.member_id == choices[at].member_id }
    }
  }

  var decided_shows = Set<Int>(), by_owner = Map<Int, Choice>()
  for done, choice in choices {
    invariant every show_id: Int {
      decided_shows.has(show_id) == any at in 0..done {
        choices[at].show_id == show_id and choices[at].bars.is_empty()
      }
    }

    invariant every at in 0..done {
      if is_top(choices, at) { by_owner.has(choices[at].member_id) }
    }

    invariant every member_id, top in by_owner {
      top.member_id == member_id
        and any at in 0..done { is_top(choices, at) and choices[at] == top }
    }

    if choice.bars.is_empty() and not decided_shows.has(choice.show_id) {
      decided_shows.add(choice.show_id)
      by_owner[choice.member_id] = choice
    }
  }

  by_owner.values()
}

// ## The card

// The choice that takes the cup's card at this show.
pub fn winning_choice(choices: [Choice], show_id: Int) -> Choice? {
  claim match result {
    some(card) => card.show_id == show_id
      and any at in 0..choices.size { is_top(choices, at) and choices[at] == card }
    none => every choice in choices {
      if choice.show_id == show_id { not choice.bars.is_empty() }
    }
  }

  choices.first_where(choice => choice.show_id == show_id and choice.bars.is_empty())
}

// Nobody finds the card on their exhibit, and then goes without the cup.
pub proof fn card_goes_to_a_winner(terms: Terms, season: Season, listed: [Listed], show_id: Int) {
  spec found = work_out(terms, season, listed)
  claim if winning_choice(found.choices, show_id) is some(card) {
    any winner in found.winners { winner.member_id == card.member_id }
  }
}

// A show's own list gives the same card as the cup's standings do. So it doesn't matter which other
// lists have been published.
pub proof fn card_needs_only_its_list(
  terms: Terms,
  season: Season,
  listed: [Listed],
  show_id: Int,
) {
  spec own_list = listed.filter(each => each.show_id == show_id)
  spec alone = winning_choice(work_out(terms, season, own_list).choices, show_id)
  spec among_all = winning_choice(work_out(terms, season, listed).choices, show_id)
  claim alone == among_all

  card_is_first_unbarred(terms, season, own_list, show_id)
  card_is_first_unbarred(terms, season, listed, show_id)
}

spec fn can_take_card(listed: Listed, terms: Terms, year: Year, wins: [Win], show_id: Int) -> Bool {
  has_won_before = won_before(wins, listed.member_id, year)
  listed.show_id == show_id
    and terms.show_ids.has(show_id)
    and every bar: Bar { not is_barred_by(bar, listed, terms, year, has_won_before) }
}

proof fn card_is_first_unbarred(terms: Terms, season: Season, listed: [Listed], show_id: Int) {
  spec choices = work_out(terms, season, listed).choices
  claim match listed.first_where(
    each => can_take_card(each, terms, season.year, season.wins, show_id)
  ) {
    some(first) =>
      winning_choice(choices, show_id) is some(card) and describes(card, first, terms, season)
    none => winning_choice(choices, show_id) is none
  }

  spec at_its_shows = listed.filter(each => terms.show_ids.has(each.show_id))
  prove listed.first_where(each => can_take_card(each, terms, season.year, season.wins, show_id))
    == at_its_shows.first_where(
      each => can_take_card(each, terms, season.year, season.wins, show_id)
    )
  prove every i in 0..choices.size {
    can_take_card(at_its_shows[i], terms, season.year, season.wins, show_id)
      == (choices[i].show_id == show_id and choices[i].bars.is_empty())
  }
}
