fn away(spans: [(Day, Day)]) -> Absences {
  Absences(spans.map(((first, last)) => Span { first, last }))
}

test "only the days in between are silent" {
  expect away([]).silent_days(10, 20) == 9
  expect away([]).silent_days(10, each(9, 10, 11)) == 0
}

test "an absence pauses the count, and doesn't restart it" {
  absences = away([(14, 16)])
  expect absences.silent_days(10, each(14..=17)) == 3
  expect absences.silent_days(10, 18) == 4
}

test "absences may overlap, come in any order, and reach past either end" {
  expect away([(15, 17), (12, 16), (13, 13), (15, 17)]).silent_days(10, 20) == 3
  expect away([(19, 2_000_000), (0, 11)]).silent_days(10, 20) == 7
  expect away([(0, 5), (30, 40)]).silent_days(10, 20) == 9
}
