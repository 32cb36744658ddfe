// Who may take a cup.
import json { Json }
import sql { Row }
import ./fields { Year }
import ./scoring { Placing, Positive }

pub type Age = Int where 0 <= it <= 150

// A cup's limits, and the variety that it requires.
pub data Limits { novices_only: Bool, max_age: Age?, min_classes: Positive, min_sections: Positive }

// A cup that a member won, alone or jointly.
pub data Win is Row { member_id: Int, year: Year }

pub spec fn won_before(wins: [Win], member_id: Int, year: Year) -> Bool {
  any win in wins { win.member_id == member_id and win.year < year }
}

pub fn earlier_winners(wins: [Win], year: Year) -> Set<Int> {
  claim every member_id: Int { result.has(member_id) == won_before(wins, member_id, year) }

  Set.of(wins.filter(win => win.year < year).map(win => win.member_id))
}

// What a cup's limits ask about a member. Their `age` is the one that they reach in the cup's year.
// It's unknown if their year of birth is missing, or is later than that and so can't be right.
pub data Facts { has_won_before: Bool, age: Size?, classes: Size, sections: Size }

pub fn facts(
  has_won_before: Bool,
  born: Year?,
  year: Year,
  placings: [Placing],
  section_keys: Map<Int, Text>,
) -> Facts {
  claim result.has_won_before == has_won_before
  claim match born {
    some(born_in) if born_in <= year => result.age is some(age) and born_in + age == year
    else => result.age is none
  }

  claim result.classes == different(placings.map(each => each.class_id)).size
  claim result.sections == different(placings.map(each => section_keys[each.class_id])).size

  Facts {
    has_won_before,
    age: age_in(year, born),
    classes: count_different(placings.map(each => each.class_id)),
    sections: count_different(placings.map(each => section_keys[each.class_id])),
  }
}

pub fn age_in(year: Year, born: Year?) -> Size? { Size.of(year - (try born)) }

// The items, without their repeats.
spec fn different<T: Exact>(items: [T]) -> [T] {
  claim result.all_distinct(item => item)
  claim every item in items { result.has(item) }
  claim every item in result { items.has(item) }

  last = items.last() else return []
  earlier = different(items[..items.size - 1])
  if earlier.has(last) { earlier } else { earlier + [last] }
}

fn count_different<T: Key + Copy>(items: [T]) -> Size {
  claim result == different(items).size

  found = Set.of(items)

  // Neither has more than the other.
  proof pigeonhole(found.keys(), item => item, different(items))
  proof pigeonhole(different(items), item => item, found.keys())
  found.size
}

pub type Bar =
  | not_a_novice
  | too_old
  | age_unknown
  | too_few_classes
  | too_few_sections
  | not_in_cup

pub Bar is Json

// Whether `bar` keeps a member from either kind of cup, whatever they have shown.
pub spec fn is_barred_personally(
  bar: Bar,
  limits: Limits,
  has_won_before: Bool,
  born: Year?,
  year: Year,
) -> Bool {
  match bar {
    :not_a_novice => limits.novices_only and has_won_before
    :too_old => limits.max_age is some(most) and born is some(born_in) and born_in + most < year
    :age_unknown => limits.max_age is not none and not (born is some(born_in) and born_in <= year)
    :too_few_classes | :too_few_sections | :not_in_cup => false
  }
}

// Whether `bar` keeps a points cup from a member because of their `placings` in its classes.
pub spec fn lacks_variety(
  bar: Bar,
  limits: Limits,
  placings: [Placing],
  section_keys: Map<Int, Text>,
) -> Bool {
  match bar {
    :too_few_classes => different(placings.map(each => each.class_id)).size < limits.min_classes
    :too_few_sections =>
      different(placings.map(each => section_keys[each.class_id])).size < limits.min_sections
    :not_a_novice | :too_old | :age_unknown | :not_in_cup => false
  }
}

// Returns every reason why the member can't take the cup.
pub fn bars(limits: Limits, member: Facts) -> List<Bar> {
  var found = personal_bars(limits, member.has_won_before, member.age)
  if member.classes < limits.min_classes { found.push(:too_few_classes) }
  if member.sections < limits.min_sections { found.push(:too_few_sections) }
  found
}

// The reasons that don't depend on what the member has shown.
pub fn personal_bars(limits: Limits, has_won_before: Bool, age: Size?) -> List<Bar> {
  var found = List<Bar>()
  if limits.novices_only and has_won_before { found.push(:not_a_novice) }
  if limits.max_age is some(most) {
    match age {
      none => found.push(:age_unknown)
      some(years) => if years > most { found.push(:too_old) }
    }
  }

  found
}
