// A day has been billed even if its bill is pending, and a pending rebill doesn't bill it twice. So
// the report looks at each meter's history as it would be if every pending bill were approved.
part proofs/outlook

import time { DayNumber }
import ./coverage
import ./days { Span, includes, lists }
import ./history { Bill, Filed, Line, is_fitted, is_same_paper, takes_over }
import ./values { Kind }

spec fn outlasts(others: [Bill], bill: Bill, line: Line) -> Bool {
  every other in others { not takes_over(other, bill, line) }
}

// Whether `fitted` has the approved bills and then the pending ones. Each keeps just the lines that
// no pending bill supersedes, nor, if it's pending itself, an approved one.
spec fn is_outlook(fitted: [Filed], approved: [Filed], pending: [Bill]) -> Bool {
  fitted.size == approved.size + pending.size
    and (every at, was in approved {
      identical(fitted[at].paper, was.paper) and every line: Line {
        fitted[at].standing.has(line)
          == (was.standing.has(line) and outlasts(pending, was.paper, line))
      }
    })
    and every at, bill in pending {
      identical(fitted[approved.size + at].paper, bill) and every line: Line {
        fitted[approved.size + at].standing.has(line)
          == (bill.lines.has(line)
            and outlasts(pending, bill, line)
            and history.survives(approved, bill, line))
      }
    }
}

spec fn repeats_none(kept: [Line], lines: [Line]) -> Bool {
  every line: Line {
    kept.count(it => it == line) <= lines.count(it => it == line)
  }
}

// The bill, with those of the lines that none of the others supersedes.
fn beside(others: [Bill], paper: Bill, lines: [Line]) -> Filed {
  claim identical(result.paper, paper)
  claim every line: Line {
    result.standing.has(line) == (lines.has(line) and outlasts(others, paper, line))
  }

  claim repeats_none(result.standing, lines)

  var standing = copy lines
  for other in others {
    if standing.is_empty() { break }

    // Most cancellations are of other bills, so they aren't tried against each line.
    if other.lines.is_empty() and not other.cancels.has(paper.id) { continue }
    standing.retain(line => other.supersedes(paper, line) is none)
  }

  Filed { paper, standing }
}

// Those of the bills that could supersede anything. Most have nothing to say about one meter.
fn that_matter(bills: [Bill]) -> List<Bill> {
  claim every bill: Bill {
    every line: Line { outlasts(result, bill, line) == outlasts(bills, bill, line) }
  }

  bills.filter(bill => not bill.lines.is_empty() or not bill.cancels.is_empty())
}

// The bills have just one meter's lines.
pub fn as_if_approved(approved: [Filed], pending: [Bill]) -> List<Filed> {
  claim is_outlook(result, approved, pending)

  // A line that was listed twice would look like a day billed twice.
  claim every at, was in approved { repeats_none(result[at].standing, was.standing) }
  claim every at, bill in pending {
    repeats_none(result[approved.size + at].standing, bill.lines)
  }

  waiting = that_matter(pending)
  all = that_matter(approved.map(it => it.paper)) + waiting

  approved.map(it => beside(waiting, it.paper, it.standing))
    + pending.map(bill => beside(all, bill, bill.lines))
}

// How many lines charge for this kind and day.
spec fn times_billed(fitted: [Filed], kind: Kind, day: Int) -> Int {
  fitted.sum(bill => bill.standing.count(line => line.kind == kind and includes(line.days, day)))
}

fn billed_days(fitted: [Filed], kind: Kind) -> List<Span> {
  claim every day: Int {
    coverage.times_billed(result, day) == times_billed(fitted, kind, day)
  }

  var billed = List<Span>()
  for bill in fitted {
    for line in bill.standing {
      if line.kind == kind { billed.push(line.days) }
    }
  }

  billed
}

// `first` and `last` are the meter's own days, and it has no last day until it's retired.
pub fn unbilled(
  fitted: [Filed],
  kind: Kind,
  first: DayNumber,
  last: DayNumber?,
  through: DayNumber,
) -> List<Span> {
  claim every day: Int {
    lists(result, day)
      == (first <= day <= through
        and day <= (last else day)
        and times_billed(fitted, kind, day) == 0)
  }

  end = min(through, last else through)
  if end < first { return [] }
  coverage.unbilled(billed_days(fitted, kind), Span { first, last: end })
}

// These are looked for on any day, whether or not the meter was in service.
pub fn billed_twice(fitted: [Filed], kind: Kind) -> List<Span> {
  claim every day: Int { lists(result, day) == (times_billed(fitted, kind, day) >= 2) }

  billed = billed_days(fitted, kind)
  first = billed.map(it => it.first).min() else return []
  last = billed.map(it => it.last).max() else return []
  coverage.billed_twice(billed, Span { first, last })
}

// The ids of the bills that charge for any of these days, in order.
pub fn bills_for(fitted: [Filed], kind: Kind, wanted: Span) -> List<Int> {
  claim every id: Int {
    result.has(id) == any bill in fitted {
      bill.paper.id == id
        and any line in bill.standing { line.kind == kind and line.days.overlaps(wanted) }
    }
  }

  fitted
    .filter_map(bill => {
      if bill.standing.any(line => line.kind == kind and line.days.overlaps(wanted)) {
        bill.paper.id
      } else {
        none
      }
    })
    .sorted()
}
