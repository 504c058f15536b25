fn actual(id: Int, first: DayNumber, last: DayNumber) -> Line {
  Line { id, meter_id: 1, kind: :supply, days: Span { first, last }, is_estimated: false }
}

fn estimate(id: Int, first: DayNumber, last: DayNumber) -> Line {
  Line { ..actual(id, first, last), is_estimated: true }
}

// A higher id is issued later.
fn bill(id: DayNumber, take lines: List<Line>) -> Bill {
  Bill { id, utility_id: 1, issued: id, is_correction: false, cancels: [], lines }
}

fn filed(bills: [Bill]) -> List<Filed> {
  bills.map(paper => Filed { paper, standing: paper.lines })
}

// Approves each in turn, and returns the ids of the lines that stand, or none at the first clash.
fn standing(bills: [Bill]) -> List<Int>? {
  var history = List<Filed>()
  for each in bills {
    if not approve(edit history, each).clashes.is_empty() { return none }
  }

  history.flat_map(each => each.standing.map(line => line.id)).sorted()
}

const january = bill(1, [estimate(10, 1, 31)])
const february = bill(2, [estimate(20, 32, 59)])

test "an actual bill supersedes the estimates that it covers, in whatever order they come" {
  both = bill(3, [actual(30, 1, 14), actual(31, 15, 59)])
  expect standing([january, february]) == [10, 20]
  expect standing([january, february, both]) == [30, 31]
  expect standing([both, february, january]) == [30, 31]

  var history = filed([january])
  expect fit(edit history, both)
    == [Superseded { line_id: 10, by_bill_id: 3, reason: :estimate_replaced }]
}

test "a late bill's line is listed once, under the first bill that supersedes it" {
  var history = filed([bill(2, [actual(20, 1, 31)]), Bill { ..bill(3, []), cancels: [1] }])
  expect approve(edit history, bill(1, [estimate(10, 1, 31), estimate(11, 32, 59)])).superseded == [
    Superseded { line_id: 10, by_bill_id: 2, reason: :estimate_replaced },
    Superseded { line_id: 11, by_bill_id: 3, reason: :canceled },
  ]
}

test "a late bill's line that gives way at once still supersedes an earlier one" {
  notice = Bill { ..bill(3, []), cancels: [2] }
  expect standing([january, notice, bill(2, [actual(20, 1, 31)])]) == []
}

test "a line that's only partly covered is billed twice" {
  expect standing([january, bill(3, [actual(30, 1, 14), actual(31, 16, 59)])]) is none

  var history = filed([january])
  expect approve(edit history, bill(3, [actual(30, 31, 59)])).clashes == [
    Clash { line_id: 30, other_bill_id: 1, other_line_id: 10, days: Span { first: 31, last: 31 } },
  ]
}

test "only a correction supersedes an actual line, or puts one estimate in place of another" {
  tax = Line { ..actual(11, 1, 31), kind: :tax }
  first = bill(1, [actual(10, 1, 31), tax])
  for again in [actual(20, 1, 31), estimate(20, 1, 31)] {
    expect standing([first, bill(2, [again])]) is none
    expect standing([first, Bill { ..bill(2, [again]), is_correction: true }]) == [11, 20]
  }

  expect standing([january, bill(2, [estimate(20, 1, 31)])]) is none
}

test "a cancellation takes every line, covered or not, even if the canceled bill comes second" {
  rebill = Bill { ..bill(3, [estimate(30, 10, 20)]), cancels: [1, 2] }
  expect standing([january, february, rebill]) == [30]
  expect standing([january, rebill, february]) == [30]
}

test "a bill doesn't supersede a later one, or another utility's" {
  expect standing([february, bill(1, [actual(10, 32, 59)])]) is none
  expect standing([january, Bill { ..bill(2, [actual(20, 1, 31)]), utility_id: 2 }]) is none
  expect standing([january, Bill { ..bill(2, [actual(20, 1, 31)]), issued: 1 }]) == [20]
}

test "another meter's days are its own" {
  expect standing([january, bill(2, [Line { ..actual(20, 1, 31), meter_id: 2 }])]) == [10, 20]
}

test "a bill's own lines can clash" {
  expect standing([bill(1, [actual(10, 1, 15), actual(11, 15, 31)])]) is none
}
