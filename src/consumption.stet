// Compares what a bill says was used with the facilities team's own readings.
part proofs/consumption

import json { Json }
import ./days { Span, includes }
import ./dials { Step }
import ./values { Amount, Kind, Quantity, Rate, Units }

// Readings seldom fall on a bill's dates, but a meter only counts up, so those inside the days and
// those around them still bound what was used. With no reading on one side there's no upper bound.
pub data Metered is Json { at_least: Int, at_most: Int? }

spec fn used_inside(steps: [Step], wanted: Span) -> Int {
  steps.sum(step => if wanted.first <= step.days.first and step.days.last <= wanted.last {
    step.used
  } else {
    0
  })
}

spec fn used_around(steps: [Step], wanted: Span) -> Int {
  steps.sum(step => if wanted.first <= step.days.last and step.days.first <= wanted.last {
    step.used
  } else {
    0
  })
}

spec fn are_bounds(bounds: Metered, steps: [Step], wanted: Span) -> Bool {
  is_enclosed = (any step in steps { includes(step.days, wanted.first) })
    and any step in steps { includes(step.days, wanted.last) }
  bounds.at_least == used_inside(steps, wanted) and match bounds.at_most {
    none => not is_enclosed
    some(most) => is_enclosed and most == used_around(steps, wanted)
  }
}

pub fn metered(steps: [Step], wanted: Span) -> Metered {
  require every step in steps { step.used >= 0 }
  claim result.at_least >= 0
  claim if result.at_most is some(most) { result.at_least <= most }
  claim are_bounds(result, steps, wanted)

  touching = steps.filter(step => step.days.overlaps(wanted))
  is_enclosed = touching.any(step => step.days.first <= wanted.first)
    and touching.any(step => step.days.last >= wanted.last)
  Metered {
    at_least: touching.sum(step => if step.days.is_within(wanted) { step.used } else { 0 }),
    at_most: if is_enclosed { touching.sum(step => step.used) } else { none },
  }
}

// The utility reads at another hour than we do, so 2% and one unit are allowed either way. These
// are in thousandths of a unit.
fn is_well_over(amount: i128, reference: i128) -> Bool { (amount - 1000) * 100 > reference * 102 }
fn is_well_under(amount: i128, reference: i128) -> Bool { (amount + 1000) * 100 < reference * 98 }

fn thousandths(whole: Int) -> i128 { i128(whole) * 1000 }

pub type Verdict = matches | within_bounds | too_high | too_low | unknown

// The allowance in NOTES.md, for a quantity in thousandths and what was used in whole units.
spec fn is_too_much(billed: Int, used: Int) -> Bool { billed > used * 1020 + 1000 }
spec fn is_too_little(billed: Int, used: Int) -> Bool { billed < used * 980 - 1000 }

spec fn is_verdict(verdict: Verdict, bounds: Metered, billed: Int) -> Bool {
  is_low = is_too_little(billed, bounds.at_least)
  is_high = bounds.at_most is some(most) and is_too_much(billed, most)
  match verdict {
    :too_low => is_low
    :too_high => is_high and not is_low
    :unknown => not is_low and bounds.at_most is none
    :matches => not is_low and not is_high and bounds.at_most == bounds.at_least
    :within_bounds =>
      not is_low and not is_high and bounds.at_most is some(most) and most != bounds.at_least
  }
}

fn Metered.judge(self, billed: Units) -> Verdict {
  claim is_verdict(result, self, billed.units)

  if is_well_under(billed.units, thousandths(@at_least)) { return :too_low }
  most = @at_most else return :unknown
  if is_well_over(billed.units, thousandths(most)) { return :too_high }
  if most == @at_least { :matches } else { :within_bounds }
}

// A line that charges for consumption.
pub data Usage { line_id: Int, kind: Kind, days: Span, quantity: Quantity, rate: Rate? }

pub data Part is Json {
  line_id: Int,
  billed: Units,
  metered: Metered,
  verdict: Verdict,
  share_by_days: Units,  // What it would have if the run's consumption were spread evenly.
  // It's at a dearer rate, and has more than its share with no reading to show why.
  is_loaded: Bool,
}

// A utility splits a period where the rate changes, usually with no reading on that day. So lines
// that follow on from each other are checked together, as well as one by one.
pub data Run is Json {
  kind: Kind,
  period: days.Period,
  billed: Units,
  metered: Metered,
  verdict: Verdict,
  parts: List<Part>,
}

pub fn Run.is_doubtful(self) -> Bool {
  @verdict is :too_high | :too_low
    or @parts.any(part => part.is_loaded or part.verdict is :too_high | :too_low)
}

// Whether the share is the line's part of the whole by days, rounded up or down to a thousandth.
spec fn is_share(share: Int, line: Usage, lines: [Usage]) -> Bool {
  all_days = lines.sum(it => it.days.size())
  error = share * all_days - lines.sum(it => it.quantity.units) * line.days.size()
  -all_days < error < all_days
}

spec fn is_dearer(line: Usage, lines: [Usage]) -> Bool {
  line.rate is some(rate) and any other in lines { other.rate is some(less) and less < rate }
}

// Whether `part` is what should be said of this line, which is one of a run's.
spec fn is_part_for(part: Part, steps: [Step], line: Usage, lines: [Usage]) -> Bool {
  billed = line.quantity.units
  is_over_share = billed * 100 > part.share_by_days.units * 102 + 100_000
  part.line_id == line.line_id
    and part.billed == line.quantity
    and are_bounds(part.metered, steps, line.days)
    and is_verdict(part.verdict, part.metered, billed)
    and is_share(part.share_by_days.units, line, lines)
    and part.is_loaded
      == (is_dearer(line, lines)
        and is_over_share
        and is_too_much(billed, used_inside(steps, line.days)))
}

spec fn is_run_for(run: Run, steps: [Step], lines: [Usage]) -> Bool {
  if lines.is_empty() or lines[lines.size - 1].days.last < lines[0].days.first { return false }
  whole = Span { first: lines[0].days.first, last: lines[lines.size - 1].days.last }
  run.kind == lines[0].kind
    and run.billed.units == lines.sum(line => line.quantity.units)
    and are_bounds(run.metered, steps, whole)
    and is_verdict(run.verdict, run.metered, run.billed.units)
    and run.parts.size == lines.size
    and every at, line in lines { is_part_for(run.parts[at], steps, line, lines) }
}

fn check_run(steps: [Step], lines: [Usage]) -> Run {
  require not lines.is_empty()
  claim is_run_for(result, steps, lines)

  whole = Span { first: lines[0].days.first, last: lines[lines.size - 1].days.last }
  billed: Units = lines.sum(line => line.quantity)
  shares =
    billed.split_by_weights(lines.map(line => line.days.size())) else panic("a line has days")
  cheapest = lines.filter_map(line => line.rate).min()

  prove every at, line in lines { is_share(shares[at].units, line, lines) }
  prove every line in lines {
    is_dearer(line, lines) == (line.rate is some(rate) and cheapest is some(least) and rate > least)
  }

  var parts = List<Part>()
  for at, line in lines {
    invariant parts.size == at
      and every i, part in parts { is_part_for(part, steps, lines[i], lines) }

    own = metered(steps, line.days)
    costs_more = line.rate is some(rate) and cheapest is some(least) and rate > least
    parts.push(Part {
      line_id: line.line_id,
      billed: line.quantity,
      metered: own,
      verdict: own.judge(line.quantity),
      share_by_days: shares[at],
      is_loaded: costs_more
        and is_well_over(
          line.quantity.units,
          max(i128(shares[at].units), thousandths(own.at_least)),
        ),
    })
  }

  all = metered(steps, whole)
  Run {
    kind: lines[0].kind,
    period: whole.period(),
    billed,
    metered: all,
    verdict: all.judge(billed),
    parts,
  }
}

fn in_order(lines: [Usage]) -> List<Usage> {
  claim is_permutation(result, lines)
  claim every j in 0..result.size {
    every i in 0..j {
      (Int(result[i].kind), result[i].days.first) <= (Int(result[j].kind), result[j].days.first)
    }
  }

  lines.sorted_by(line => (Int(line.kind), line.days.first))
}

// Whether the line at this position is of the same kind as the one before, and begins the day
// after.
spec fn runs_on(sorted: [Usage], at: Int) -> Bool {
  0 < at < sorted.size
    and sorted[at].kind == sorted[at - 1].kind
    and sorted[at].days.first == sorted[at - 1].days.last + 1
}

// Whether the runs take the first `end` lines in turn, and each is as long as it can be.
spec fn are_runs_for(runs: [Run], steps: [Step], sorted: [Usage], end: Int) -> Bool {
  run = runs.last() else return end == 0
  start = end - run.parts.size
  0 <= start < end <= sorted.size
    and is_run_for(run, steps, sorted[start..end])
    and (every at in start + 1..end { runs_on(sorted, at) })
    and not runs_on(sorted, end)
    and are_runs_for(runs[..runs.size - 1], steps, sorted, start)
}

// Checks one bill's lines for one meter.
pub fn check(steps: [Step], lines: [Usage]) -> List<Run> {
  claim are_runs_for(result, steps, in_order(lines), lines.size)

  sorted = in_order(lines)
  var runs = List<Run>(), start = 0
  for at, line in sorted {
    invariant 0 <= start <= at and are_runs_for(runs, steps, sorted, start)
    invariant every i in start + 1..=at { runs_on(sorted, i) }

    goes_on = sorted.get(at + 1) is some(next)
      and next.kind == line.kind
      and next.days.first == line.days.last + 1
    if not goes_on {
      runs.push(check_run(steps, sorted[start..at + 1]))
      start = at + 1
    }
  }

  runs
}

// Whether the amount is the quantity times the rate, rounded up or down to a cent.
pub fn is_priced_right(quantity: Quantity, rate: Rate, amount: Amount) -> Bool {
  spec exact = quantity.units * rate.units
  claim result
    == (amount.units == exact.floor_div(10_000_000) or amount.units == exact.ceil_div(10_000_000))

  cent: i128 = 10_000_000  // The product has nine places.
  difference = i128(quantity.units) * rate.units - i128(amount.units) * cent
  -cent < difference < cent
}
