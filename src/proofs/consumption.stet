// Sets the verdicts beside what was really used, which the readings only sample.
part of consumption

// What had gone through the meter as each day began, from the day `first` on.
pub spec data Truth { first: Int, totals: List<Int> }

spec fn Truth.by(self, day: Int) -> Int { @totals.get(day - @first) else 0 }
spec fn Truth.used(self, during: Span) -> Int { @by(during.last + 1) - @by(during.first) }

spec fn Truth.knows(self, during: Span) -> Bool {
  @first <= during.first and during.last + 1 < @first + @totals.size
}

// It may be any use at all that gives these steps, so long as the meter never ran backward.
spec fn Truth.explains(self, steps: [Step]) -> Bool {
  (every j in 0..@totals.size {
    every i in 0..j { @totals[i] <= @totals[j] }
  })
    and dials.follow_on(steps)
    and every step in steps { @knows(step.days) and step.used == @used(step.days) }
}

// A bill that's within the allowance of what was really used is never called too high or too low.
pub proof fn an_honest_bill_passes(truth: Truth, steps: [Step], wanted: Span, billed: Units) {
  require truth.explains(steps), truth.knows(wanted)
  require not is_too_much(billed.units, truth.used(wanted)),
    not is_too_little(billed.units, truth.used(wanted))
  claim metered(steps, wanted).judge(billed) is not :too_high | :too_low

  sums_of_steps(truth, steps, wanted)
}

// With a reading at each end of its days, any other bill is caught.
pub proof fn a_wrong_bill_is_caught(truth: Truth, steps: [Step], wanted: Span, billed: Units) {
  require truth.explains(steps), truth.knows(wanted)
  require any step in steps { step.days.first == wanted.first }
  require any step in steps { step.days.last == wanted.last }
  claim metered(steps, wanted).judge(billed)
    == if is_too_much(billed.units, truth.used(wanted)) {
      :too_high
    } else if is_too_little(billed.units, truth.used(wanted)) {
      :too_low
    } else {
      :matches
    }

  sums_of_steps(truth, steps, wanted)
  steps_are_apart(steps)
  prove used_inside(steps, wanted) == used_around(steps, wanted)
}

proof fn steps_are_apart(steps: [Step]) {
  require dials.follow_on(steps)
  claim every j in 0..steps.size {
    every i in 0..j { steps[i].days.last < steps[j].days.first }
  }

  if not steps.is_empty() { steps_are_apart(steps[..steps.size - 1]) }
}

// What was used on those of the wanted days that the steps cover is between the two sums.
proof fn sums_of_steps(truth: Truth, steps: [Step], wanted: Span) {
  require truth.explains(steps), truth.knows(wanted)
  claim used_inside(steps, wanted)
    <= used_while_read(truth, steps, wanted)
    <= used_around(steps, wanted)
  claim used_while_read(truth, steps, wanted) <= truth.used(wanted)
  claim if (any step in steps { includes(step.days, wanted.first) })
      and any step in steps { includes(step.days, wanted.last) } {
    used_while_read(truth, steps, wanted) == truth.used(wanted)
  }

  steps_are_apart(steps)
  if not steps.is_empty() { sums_of_steps(truth, steps[..steps.size - 1], wanted) }
}

spec fn used_while_read(truth: Truth, steps: [Step], wanted: Span) -> Int {
  if steps.is_empty() { return 0 }
  first = max(steps[0].days.first, wanted.first)
  last = min(steps[steps.size - 1].days.last, wanted.last)
  if first <= last { truth.by(last + 1) - truth.by(first) } else { 0 }
}
