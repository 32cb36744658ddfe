const open: Limits = Limits { novices_only: false, max_age: none, min_classes: 1, min_sections: 1 }
const veteran: Facts = Facts { has_won_before: true, age: 70, classes: 2, sections: 1 }

test "only a win in an earlier year ends a member's time as a novice" {
  wins = [
    Win { member_id: 3, year: 2028 },
    Win { member_id: 1, year: 2026 },
    Win { member_id: 2, year: 2027 },
  ]
  expect earlier_winners(wins, 2027) == Set.of([1])
}

test "variety counts a class once, however many shows it was at" {
  results: List<Placing> = [
    Placing { show_id: 1, class_id: 1, section: "vegetables", place: :first },
    Placing { show_id: 2, class_id: 1, section: "vegetables", place: :first },
    Placing { show_id: 2, class_id: 2, section: "VEGETABLES", place: :third },
  ]
  section_keys = Map<Int, Text>.of_pairs([(1, "vegetables"), (2, "vegetables")])
  expect facts(true, 1957, 2027, results, section_keys) == veteran
}

expect bars(open, veteran) == []
expect bars(Limits { ..open, max_age: 70, min_classes: 2 }, veteran) == []
expect bars(Limits { ..open, max_age: 16 }, Facts { ..veteran, age: none }) == [:age_unknown]

test "every reason is given" {
  strict = Limits { novices_only: true, max_age: 69, min_classes: 3, min_sections: 2 }
  expect bars(strict, veteran) == [:not_a_novice, :too_old, :too_few_classes, :too_few_sections]
}
