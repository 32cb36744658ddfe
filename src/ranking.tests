fn tally(name: Str, points: Int, firsts: Size, seconds: Size, thirds: Size) -> Tally {
  score = Score { points, firsts, seconds, thirds }
  Tally { member_id: name[0], name, score, counted: [] }
}

const field: List<Tally> = [
  tally("Gil", 1, 9, 9, 9),
  tally("Di", 9, 1, 1, 1),
  tally("Cy", 9, 1, 1, 2),
  tally("Ed", 9, 1, 1, 1),
  tally("Flo", 10, 0, 0, 0),
  tally("Ann", 9, 2, 0, 0),
  tally("Bo", 9, 1, 2, 0),
]

test "points come first, then firsts, seconds and thirds" {
  expect rank(field).map(line => "{line.rank} {line.tally.name}").join(", ")
    == "1 Flo, 2 Ann, 3 Bo, 4 Cy, 5 Di, 5 Ed, 7 Gil"
}

test "each tie on points is explained" {
  expect tie_breaks(rank(field)).map(tie => tie.explanation) == [
    "Ann and Bo each have 9 points. Ann is ahead on firsts, 2 to 1.",
    "Bo and Cy each have 9 points and 1 first. Bo is ahead on seconds, 2 to 1.",
    "Cy and Di each have 9 points, 1 first and 1 second. Cy is ahead on thirds, 2 to 1.",
    "Di and Ed each have 9 points, 1 first, 1 second and 1 third, so they share the place.",
  ]
}

expect rank([]).is_empty() and tie_breaks([]).is_empty()
