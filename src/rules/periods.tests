import ./history { Visit }

// Each class is at another site.
fn attending(days: [Day], absences: [Span] = []) -> History {
  History(1, days.map(day => Visit { day, site_id: day, minutes: 60 }), [], absences)
}

fn ended(first: Day, last: Day) -> Period { Period { span: Span { first, last }, exited_on: last } }
fn open(first: Day, last: Day) -> Period { Period { span: Span { first, last }, exited_on: none } }

expect derive(attending([]), 5, 100) == []

test "a silence ends a period when it reaches the limit, and not a day sooner" {
  expect derive(attending([10, 15]), 5, 15) == [open(10, 15)]
  expect derive(attending([10, 16]), 5, 16) == [ended(10, 10), open(16, 16)]
}

test "an exit is dated back to the last class, once the last silent day is over" {
  expect derive(attending([10, 12]), 5, 17) == [open(10, 12)]
  expect derive(attending([10, 12]), 5, each(18, 2_000_000)) == [ended(10, 12)]
}

test "an absence stretches the silence by its own length" {
  absences = [Span { first: 13, last: 22 }]
  expect derive(attending([10, 25], absences), 5, 25) == [open(10, 25)]
  expect derive(attending([10, 26], absences), 5, 26) == [ended(10, 10), open(26, 26)]
}

test "an absence that begins after the limit was reached doesn't undo the exit" {
  expect derive(attending([10], [Span { first: 16, last: 99 }]), 5, 50) == [ended(10, 10)]
  expect derive(attending([10], [Span { first: 15, last: 99 }]), 5, 50) == [open(10, 10)]
}

test "classes may be recorded in any order, and several on one day" {
  expect derive(attending([30, 11, 10, 30, 11]), 1, 31) == [ended(10, 11), open(30, 30)]
}
