// A day has been billed even if its bill is pending, and a pending rebill doesn't bill it twice. So
// the report looks at each meter's history as it would be if every pending bill were approved.
part proofs/outlook

import time { DayNumber }
import ./coverage
import ./days { Span, includes, lists }
import ./history { Bill, Line, is_fitted, is_same_paper, survives, takes_over }
import ./values { Kind }

// The history once this bill has been added, by the rule that `history.fit` is proved to follow.
spec fn with_bill(before: [Bill], bill: Bill) -> [Bill] {
  kept = Bill { ..bill, lines: bill.lines.filter(line => survives(before, bill, line)) }
  before.map(was => Bill {
    ..was,
    lines: was.lines.filter(line => not takes_over(kept, was, line)),
  }) + [kept]
}

spec fn with_all(approved: [Bill], pending: [Bill]) -> [Bill] {
  last = pending.last() else return approved
  with_bill(with_all(approved, pending[..pending.size - 1]), last)
}

// Whether `kept` is this bill, with just its lines for one meter.
spec fn is_cut_to(kept: Bill, bill: Bill, meter_id: Int) -> Bool {
  is_same_paper(kept, bill) and every line: Line {
    kept.lines.has(line) == (bill.lines.has(line) and line.meter_id == meter_id)
  }
}

spec fn are_cut_to(few: [Bill], whole: [Bill], meter_id: Int) -> Bool {
  few.size == whole.size and every at, bill in whole { is_cut_to(few[at], bill, meter_id) }
}

// The same, in any order, and perhaps without the bills that have nothing to say about the meter.
spec fn is_view_of(few: [Bill], whole: [Bill], meter_id: Int) -> Bool {
  (every kept in few {
    any bill in whole { is_cut_to(kept, bill, meter_id) }
  })
    and every bill in whole {
      is_silent(bill, meter_id) or any kept in few { is_cut_to(kept, bill, meter_id) }
    }
}

spec fn is_silent(bill: Bill, meter_id: Int) -> Bool {
  bill.cancels.is_empty() and every line in bill.lines { line.meter_id != meter_id }
}

fn matters(bill: Bill) -> Bool { not bill.lines.is_empty() or not bill.cancels.is_empty() }

// The bills are in order of issue, and have just one meter's lines.
pub fn as_if_approved(approved: [Bill], pending: [Bill]) -> List<Bill> {
  // The same lines of that meter stand as if the whole bills had been approved.
  claim every whole: Building {
    if whole.is_cut_to(approved, pending) {
      is_view_of(result, with_all(whole.approved, whole.pending), whole.meter_id)
    }
  }

  var fitted = approved.filter(matters)
  for done, bill in pending {
    invariant every whole: Building {
      if whole.is_cut_to(approved, pending) {
        is_view_of(fitted, with_all(whole.approved, whole.pending[..done]), whole.meter_id)
      }
    }

    spec before = fitted
    if matters(bill) { _ = history.fit(edit fitted, bill) }
    prove every whole: Building {
      if whole.is_cut_to(approved, pending) {
        is_view_of(fitted, with_all(whole.approved, whole.pending[..done + 1]), whole.meter_id)
      }
    } by {
      stays_a_view(
        before,
        bill,
        fitted,
        with_all(whole.approved, whole.pending[..done]),
        whole.pending[done],
        whole.meter_id,
      )
    }
  }

  fitted
}

// All of a building's bills, and one of its meters.
spec data Building { approved: List<Bill>, pending: List<Bill>, meter_id: Int }

spec fn Building.is_cut_to(self, approved: [Bill], pending: [Bill]) -> Bool {
  are_cut_to(approved, @approved, @meter_id) and are_cut_to(pending, @pending, @meter_id)
}

// How many lines charge for this kind and day.
spec fn times_billed(fitted: [Bill], kind: Kind, day: Int) -> Int {
  fitted.sum(bill => bill.lines.count(line => line.kind == kind and includes(line.days, day)))
}

fn billed_days(fitted: [Bill], kind: Kind) -> List<Span> {
  claim every day: Int {
    coverage.times_billed(result, day) == times_billed(fitted, kind, day)
  }

  var billed = List<Span>()
  for at, bill in fitted {
    for done, line in bill.lines {
      invariant every day: Int {
        coverage.times_billed(billed, day)
          == times_billed(fitted[..at], kind, day)
            + bill.lines[..done].count(it => it.kind == kind and includes(it.days, day))
      }

      if line.kind == kind { billed.push(line.days) }
    }
  }

  billed
}

// `first` and `last` are the meter's own days, and it has no last day until it's retired.
pub fn unbilled(
  fitted: [Bill],
  kind: Kind,
  first: DayNumber,
  last: DayNumber?,
  through: DayNumber,
) -> List<Span> {
  claim every day: Int {
    lists(result, day)
      == (first <= day <= through
        and day <= (last else day)
        and times_billed(fitted, kind, day) == 0)
  }

  end = min(through, last else through)
  if end < first { return [] }
  coverage.unbilled(billed_days(fitted, kind), Span { first, last: end })
}

// These are looked for on any day, whether or not the meter was in service.
pub fn billed_twice(fitted: [Bill], kind: Kind) -> List<Span> {
  claim every day: Int { lists(result, day) == (times_billed(fitted, kind, day) >= 2) }

  billed = billed_days(fitted, kind)
  first = billed.map(it => it.first).min() else return []
  last = billed.map(it => it.last).max() else return []
  coverage.billed_twice(billed, Span { first, last })
}

// The ids of the bills that charge for any of these days, in order.
pub fn bills_for(fitted: [Bill], kind: Kind, wanted: Span) -> List<Int> {
  claim every id: Int {
    result.has(id) == any bill in fitted {
      bill.id == id and any line in bill.lines { line.kind == kind and line.days.overlaps(wanted) }
    }
  }

  fitted
    .filter_map(bill => {
      if bill.lines.any(line => line.kind == kind and line.days.overlaps(wanted)) {
        bill.id
      } else {
        none
      }
    })
    .sorted()
}
