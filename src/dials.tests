const small = Dial { digits: 3, multiplier: 1, start: 900 }

// One reading every ten days.
fn read_as(values: [Position]) -> List<Reading> {
  List.filled_by(values.size, i => Reading { day: 10 * (i + 1), value: values[i] })
}

fn used(first: Dial, readings: [Reading]) -> List<Int> {
  steps(first, 0, readings).map(step => step.used)
}

test "a dial that rolls over keeps counting" {
  expect used(small, read_as([990, 30, 30])) == [90, 40, 0]
  expect used(Dial { ..small, multiplier: 40 }, read_as([999, 0])) == [3960, 40]
  expect steps(small, 0, read_as([990, 30]))[1].days == Span { first: 10, last: 19 }
}

test "a replacement closes the old dial, and counts on from the new one's start" {
  new_dial = Dial { digits: 5, multiplier: 10, start: 7 }
  readings = [Reading { day: 10, value: 5, new_dial }, Reading { day: 20, value: 1007 }]
  expect used(small, readings) == [105, 10_000]
}

test "a value has to fit the dial that it's read from" {
  expect used(small, read_as([1000])) fails TooManyDigits { day: 10 }
  expect used(Dial { ..small, start: 1000 }, []) fails TooManyDigits { day: 0 }

  new_dial = Dial { digits: 1, multiplier: 1, start: 10 }
  expect used(small, [Reading { day: 10, value: 5, new_dial }]) fails TooManyDigits { day: 10 }
}

test "a dial of n digits has 10^n positions" (digits: Digits) {
  expect full_turn(digits) == Int(10).pow(digits)
}

type Move = use_up(u8) | swap_to(u8)

test "the steps add up to what a real meter used" (moves: List<Move>) {
  var readings = List<Reading>(), shown = 900, total = 0
  for at, move in moves {
    match move {
      :use_up(units) => {
        total += units
        shown = (shown + units) % 1000
        readings.push(Reading { day: at + 1, value: shown })
      }
      :swap_to(start) => {
        readings.push(Reading { day: at + 1, value: shown, new_dial: Dial { ..small, start } })
        shown = start
      }
    }
  }

  expect used(small, readings).sum() == total
}

fn is_doubtful(before: [Position], after: [Position]) -> Bool {
  adds_doubtful_rollover(steps(small, 0, read_as(before)), steps(small, 0, read_as(after)))
}

test "a rollover is doubted if it takes half a turn or more" {
  expect not is_doubtful([], [399])
  expect is_doubtful([], [400]) and is_doubtful([], [899])
  expect not is_doubtful([10], [10, 800])  // It's long, but doesn't roll over.
  expect is_doubtful([910, 920], [930, 920])  // It's higher than the next reading.
  expect is_doubtful([10, 20, 30], [10, 900, 30])  // The long run comes before the rollover.
  expect not is_doubtful([899], [899, 5])  // The long step was there before.
  expect is_doubtful([5], [899])  // A true rollover is miscorrected into a false one.
}

test "giving a dial another digit puts its rollovers in doubt" {
  readings = read_as([950, 10])
  wider = Dial { ..small, digits: 4 }
  expect adds_doubtful_rollover(steps(small, 0, readings), steps(wider, 0, readings))
}
