import time { DayNumber }

fn line(first: DayNumber, last: DayNumber) -> Line {
  Line { id: 0, meter_id: 1, kind: :supply, days: Span { first, last }, is_estimated: false }
}

// They're all issued on one day, and a bill's id is its position.
fn bill(id: Int, take lines: List<Line>, take cancels: List<Int> = []) -> Bill {
  Bill { id, utility_id: 1, issued: 100, is_correction: false, cancels, lines }
}

fn as_approved(bills: [Bill]) -> List<Paper> {
  bills.map(it => Paper { bill: it, is_approved: true })
}

fn replacing(bills: [Bill], at: Size) -> List<Size> {
  Set.of(of_canceled(as_approved(bills), at)).keys().sorted()
}

test "one day that the cancellations leave out is enough, and only its first rebill counts" {
  (was, first_part) = (bill(0, [line(1, 31)]), bill(1, [line(1, 14)], [0]))
  rebills = [bill(3, [line(15, 15)]), bill(4, [line(1, 31)])]
  expect replacing([was, first_part, bill(2, [line(16, 31)], [0]), rebills[0], rebills[1]], 0)
    == [1, 3]
  expect replacing([was, first_part, bill(2, [line(15, 31)], [0]), rebills[0], rebills[1]], 0)
    == [1]
}

test "an earlier bill for the same days, or a later one for the days around them, isn't a rebill" {
  around = bill(3, [line(1, 9), line(21, 31)])
  expect replacing([bill(0, [line(10, 20)]), bill(1, [line(10, 20)]), bill(2, [], [1]), around], 1)
    == [2]
}

test "each meter and kind is worked out alone, and a bill's replacements are listed once" {
  (tax, annex) = (Line { ..line(1, 31), kind: :tax }, Line { ..line(1, 31), meter_id: 2 })
  papers = [
    bill(0, [line(1, 15), line(16, 31), tax, annex]),
    bill(1, [annex]),
    bill(2, [line(1, 31)], [0]),
    bill(3, [line(1, 31)]),
    bill(4, [tax, annex]),
  ]
  expect of_all(as_approved(papers), [[], [4, 3], [], [], []]) == [[1, 2, 4], [3, 4], [], [], []]
}

test "a bill that names an earlier one of another utility, or a later one, doesn't replace it" {
  rival = Bill { ..bill(1, [line(1, 31)], [0]), utility_id: 2 }
  expect of_all(as_approved([bill(0, [line(1, 31)], [2]), rival, bill(2, [])]), [[1], [], [0]])
    == [[], [], []]
}

test "a mistyped bill's lines neither take a canceled bill's money nor steer its own" {
  slip = Bill { ..bill(2, [line(1, 31)]), is_mistyped: true }
  papers = [
    bill(0, [line(1, 31)]),
    bill(1, [], [0]),
    slip,
    bill(3, [], [2]),
    bill(4, [line(1, 31)]),
  ]
  expect of_all(as_approved(papers), [[1], [], [3], [], []]) == [[1, 4], [], [3], [], []]
}
