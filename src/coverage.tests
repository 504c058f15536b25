import time { DayNumber }

fn spans(ends: [(DayNumber, DayNumber)]) -> List<Span> {
  ends.map(((first, last)) => Span { first, last })
}

const window = Span { first: 1, last: 30 }

test "gaps and overlaps are found in spans of any order, and joined into runs" {
  billed = spans([(20, 25), (3, 10), (10, 12), (11, 15), (25, 25)])
  expect unbilled(billed, window) == spans([(1, 2), (16, 19), (26, 30)])
  expect billed_twice(billed, window) == spans([(10, 12), (25, 25)])
}

test "only the window's days are reported" {
  billed = spans([(-9, -5), (-9, 2), (0, 1), (29, 99), (50, 60)])
  expect unbilled(billed, window) == spans([(3, 28)])
  expect billed_twice(billed, window) == spans([(1, 1)])
  expect unbilled([], window) == [window] and billed_twice([], window) == []
}
