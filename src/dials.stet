// Turns a meter's readings into consumption, across rollovers and replacements.
import time { DayNumber }
import ./days { Span }

pub type Digits = Int where 1 <= it <= 9
pub type Multiplier = Int where 1 <= it <= 100_000
pub type Position = Int where 0 <= it <= 999_999_999

// One step of the dial is `multiplier` units. It showed `start` when it was fitted.
pub data Dial { digits: Digits, multiplier: Multiplier, start: Position }

// A reading is taken as its day begins. At a replacement, `value` is the old dial's last.
pub data Reading { day: DayNumber, value: Position, new_dial: Dial? = none }

// What happened between two readings. It `is_long` if the dial went at least half way round.
pub data Step { days: Span, used: Int, rolls_over: Bool, is_long: Bool }

// The value for this day has more digits than its dial.
pub data TooManyDigits { day: DayNumber }

// How many positions the dial has.
table full_turn(digits: Digits) -> Int {
  1 => 10
  2 => 100
  3 => 1_000
  4 => 10_000
  5 => 100_000
  6 => 1_000_000
  7 => 10_000_000
  8 => 100_000_000
  9 => 1_000_000_000
}

// How far a dial turned to get from one position to another.
fn advance(digits: Digits, from: Position, to: Position) -> Int {
  require from < full_turn(digits) and to < full_turn(digits)
  claim 0 <= result < full_turn(digits)
  claim (from + result) % full_turn(digits) == to

  if to >= from { to - from } else { to + full_turn(digits) - from }
}

// The dial that's in place after these readings, with its latest position as its start.
spec fn dial_after(first: Dial, readings: [Reading]) -> Dial {
  last = readings.last() else return first
  last.new_dial else Dial { ..dial_after(first, readings[..readings.size - 1]), start: last.value }
}

spec fn can_show(dial: Dial, value: Int) -> Bool { value < full_turn(dial.digits) }

spec fn used_since(dial: Dial, value: Int) -> Int {
  turn = full_turn(dial.digits)
  dial.multiplier * if value < dial.start { turn - dial.start + value } else { value - dial.start }
}

pub spec fn follow_on(taken: [Step]) -> Bool {
  every i in 1..taken.size { taken[i].days.first == taken[i - 1].days.last + 1 }
}

// Returns the step that leads to each reading, for a meter that began with `first` on `first_day`.
pub fn steps(first: Dial, first_day: DayNumber, readings: [Reading]) -> List<Step> {
  require every reading in readings { reading.day > first_day }
  require every i in 1..readings.size { readings[i - 1].day < readings[i].day }

  claim if succeeds {
    every step in result { step.used >= 0 }
  }

  // Each reading is measured on the dial that was there, and never against another's position.
  claim if succeeds {
    result.size == readings.size and every i, step in result {
      step.used == used_since(dial_after(first, readings[..i]), readings[i].value)
    }
  }

  // The steps leave out no day between the first and the last reading, and count none twice.
  claim if succeeds {
    follow_on(result) and every i, step in result {
      step.days.first == (if i == 0 { first_day } else { readings[i - 1].day })
        and step.days.last == readings[i].day - 1
    }
  }

  // Readings are only refused for a value that its dial can't show.
  claim if fails {
    not can_show(first, first.start) or any i, reading in readings {
      not can_show(dial_after(first, readings[..i]), reading.value)
        or (reading.new_dial is some(dial) and not can_show(dial, dial.start))
    }
  }

  if first.start >= full_turn(first.digits) { fail TooManyDigits { day: first_day } }

  var found = List<Step>(), dial = first, since = first_day
  for at, reading in readings {
    invariant dial == dial_after(first, readings[..at]) and dial.start < full_turn(dial.digits)

    if reading.value >= full_turn(dial.digits) { fail TooManyDigits { day: reading.day } }
    turned = advance(dial.digits, dial.start, reading.value)
    found.push(Step {
      days: Span { first: since, last: reading.day - 1 },
      used: turned * dial.multiplier,
      rolls_over: reading.value < dial.start,
      is_long: turned * 2 >= full_turn(dial.digits),
    })

    dial = reading.new_dial else Dial { ..dial, start: reading.value }
    if dial.start >= full_turn(dial.digits) { fail TooManyDigits { day: reading.day } }
    since = reading.day
  }

  found
}

// A mistyped reading, or a replacement that nobody entered, looks like a rollover after a very long
// run. This says whether a change to a meter's history has brought in one of those.
pub fn adds_doubtful_rollover(before: [Step], after: [Step]) -> Bool {
  known = Set.of(before)
  adds_turn = after.count(step => step.rolls_over) > before.count(step => step.rolls_over)
  after.any(step => step.is_long and (step.rolls_over or adds_turn) and not known.has(step))
}
