import time { DayNumber }

// Readings on days 0, 10, 20 and 30.
const steps: List<Step> = [used_in(0, 9, 100), used_in(10, 19, 200), used_in(20, 29, 700)]

fn used_in(first: DayNumber, last: DayNumber, used: Int) -> Step {
  Step { days: Span { first, last }, used, rolls_over: false, is_long: false }
}

fn line(first: DayNumber, last: DayNumber, quantity: Quantity, rate: Rate = 0.1) -> Usage {
  Usage { line_id: first, kind: :supply, days: Span { first, last }, quantity, rate }
}

fn verdicts(lines: [Usage]) -> List<Verdict> { check(steps, lines).map(run => run.verdict) }

test "readings bound what was used between any two days" {
  expect metered(steps, Span { first: 0, last: 19 }) == Metered { at_least: 300, at_most: 300 }
  expect metered(steps, Span { first: 5, last: 20 }) == Metered { at_least: 200, at_most: 1000 }
  expect metered(steps, Span { first: 10, last: 30 }) == Metered { at_least: 900, at_most: none }
  expect metered(steps, Span { first: -1, last: 9 }) == Metered { at_least: 100, at_most: none }
  expect metered([], Span { first: 0, last: 9 }) == Metered { at_least: 0, at_most: none }
}

type Week = [u8; 7]
type Weekday = Int where 0 <= it <= 6

test "what was really used is within the bounds" (
  daily: Week,
  is_read: [Bool; 7],
  a: Weekday,
  b: Weekday,
) {
  var taken = List<Step>(), since = 0
  for day in 0..7 {
    if is_read[day] {
      taken.push(used_in(since, day, daily[since..day + 1].sum(n => Int(n))))
      since = day + 1
    }
  }

  wanted = Span { first: min(a, b), last: max(a, b) }
  (truth, bounds) = (daily[wanted.first..wanted.last + 1].sum(n => Int(n)), metered(taken, wanted))
  expect bounds.at_least <= truth <= (bounds.at_most else truth)
}

test "a bill may be off by 2% and one unit" {
  expect verdicts([line(0, 29, 1021)]) == [:matches] and verdicts([line(0, 29, 979)]) == [:matches]
  expect verdicts([line(0, 29, 1021.001)]) == [:too_high]
  expect verdicts([line(0, 29, 978.999)]) == [:too_low]
  expect verdicts([line(5, 20, 500)]) == [:within_bounds]
  expect verdicts([line(10, 40, 5000)]) == [:unknown] and verdicts([line(10, 40, 5)]) == [:too_low]
}

test "lines on either side of a rate change are added up" {
  runs = check(steps, [line(15, 29, 900, 0.2), line(0, 14, 300)])
  expect runs.map(run => run.verdict) == [:too_high]
  expect runs[0].parts.map(part => part.verdict) == [:within_bounds, :within_bounds]

  expect verdicts([line(0, 9, 100), line(20, 29, 700)]) == [:matches, :matches]
  expect verdicts([line(0, 9, 100), Usage { ..line(10, 19, 200), kind: :sewer }]).size == 2
}

test "units that are shifted to the dearer rate are noticed, unless readings bear them out" {
  cases: [(Quantity, Bool)] = [(500, false), (700, false), (800, true)]
  for (dear, is_loaded) in cases {
    run = check(steps, [line(0, 14, Quantity(1000 - dear)), line(15, 29, dear, 0.2)])[0]
    expect run.verdict == :matches and run.parts[1].share_by_days == 500
    expect run.parts.map(part => part.is_loaded) == [false, is_loaded]
  }

  expect not check(steps, [line(0, 14, 200), line(15, 29, 800)])[0].is_doubtful()
}

test "a run is doubtful if it's too low as a whole, or in one of its lines" {
  as_a_whole = check(steps, [line(0, 14, 150), line(15, 29, 750)])[0]
  expect as_a_whole.verdict == :too_low and as_a_whole.is_doubtful()

  in_one_line = check(steps, [line(0, 9, 90), line(10, 29, 910)])[0]
  expect in_one_line.verdict == :matches and in_one_line.is_doubtful()
  expect in_one_line.parts.map(part => part.verdict) == [:too_low, :matches]
}

test "an amount may be rounded either way" {
  expect is_priced_right(333, 0.1234, 41.09) and is_priced_right(333, 0.1234, 41.10)
  expect not is_priced_right(333, 0.1234, 41.08) and not is_priced_right(100, 0.1, 10.01)
  expect is_priced_right(100, -0.1, -10) and not is_priced_right(1_000_000_000, 1_000_000, 0)
}
