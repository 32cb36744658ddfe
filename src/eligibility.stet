// Who may take a cup.
import json { Json }
import sql { Row }
import ./fields { Year }
import ./scoring { Placing, Positive }

pub type Age = Int where 0 <= it <= 150

// A cup's limits, and the variety that it requires.
pub data Limits { novices_only: Bool, max_age: Age?, min_classes: Positive, min_sections: Positive }

// A cup that a member won, alone or jointly.
pub data Win is Row { member_id: Int, year: Year }

pub spec fn won_before(wins: [Win], member_id: Int, year: Year) -> Bool {
  any win in wins { win.member_id == member_id and win.year < year }
}

pub fn earlier_winners(wins: [Win], year: Year) -> Set<Int> {
  claim every member_id: Int { result.has(member_id) == won_before(wins, member_id, year) }

  Set.of(wins.filter(win => win.year < year).map(win => win.member_id))
}

// What a cup's limits ask about a member. Their `age` is the one that they reach in the cup's year.
pub data Facts { has_won_before: Bool, age: Int?, classes: Size, sections: Size }

pub fn facts(has_won_before: Bool, born: Year?, year: Year, results: [Placing]) -> Facts {
  Facts {
    has_won_before,
    age: born.map(born_in => year - born_in),
    classes: Set.of(results.map(each => each.class_id)).size,
    sections: Set.of(results.map(each => each.section)).size,
  }
}

pub type Bar = not_a_novice | too_old | age_unknown | too_few_classes | too_few_sections
pub Bar is Json

pub spec fn is_eligible(limits: Limits, member: Facts) -> Bool {
  not (limits.novices_only and member.has_won_before)
    and (if limits.max_age is some(most) { member.age is some(age) and age <= most })
    and member.classes >= limits.min_classes
    and member.sections >= limits.min_sections
}

// Returns every reason why the member can't take the cup.
pub fn bars(limits: Limits, member: Facts) -> List<Bar> {
  claim result.is_empty() == is_eligible(limits, member)

  var found = List<Bar>()
  if limits.novices_only and member.has_won_before { found.push(:not_a_novice) }
  if limits.max_age is some(most) {
    match member.age {
      none => found.push(:age_unknown)
      some(age) => if age > most { found.push(:too_old) }
    }
  }

  if member.classes < limits.min_classes { found.push(:too_few_classes) }
  if member.sections < limits.min_sections { found.push(:too_few_sections) }
  found
}
