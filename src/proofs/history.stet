// What makes no difference to a history: the order of approval, and the bills that an approval
// doesn't load.
part of history

// Two approvals can change places and leave the same lines standing, unless one of them makes a
// bill mistyped, since no bill's `is_mistyped` changes here. outlook.only_the_papers_count covers
// that case. This is only here to be proved.
pub fn order_makes_no_difference(history: [Filed], a: Bill, b: Bill) -> ProofOnly<Bool> {
  claim result

  var a_first = copy history, b_first = copy history
  _ = (fit(edit a_first, a), fit(edit b_first, b))
  _ = (fit(edit a_first, b), fit(edit b_first, a))
  end = history.size
  proof_only(
    (every at in 0..end { have_same_lines(a_first[at], b_first[at]) })
      and have_same_lines(a_first[end], b_first[end + 1])
      and have_same_lines(a_first[end + 1], b_first[end])
  )
}

spec fn have_same_lines(a: Filed, b: Filed) -> Bool {
  every line: Line { a.standing.has(line) == b.standing.has(line) }
}

// ## The bills that an approval loads
// approvals.tests checks that the query picks these.

// Whether one cancels the other, or they charge for a day in common. A line that no longer stands
// only counts on a later bill, where it could still supersede.
pub fn Filed.is_related_to(self, bill: Bill) -> Bool {
  claim result == are_related(self, bill)

  @paper.cancels.has(bill.id)
    or bill.cancels.has(@paper.id)
    or bill.meets(@standing)
    or (@paper.is_later_than(bill) and bill.meets(@paper.lines))
}

fn Bill.meets(self, lines: [Line]) -> Bool {
  claim result == any_share_a_day(lines, @lines)

  lines.any(line => @lines.any(rival => line.clashes_with(rival)))
}

// Approving a bill beside just those that are related to it supersedes the same lines, and is
// refused in the same cases, as beside all of them. This is only here to be proved.
pub fn related_bills_are_enough(history: [Filed], bill: Bill) -> ProofOnly<Bool> {
  claim result

  var all = copy history, few = history.filter(other => other.is_related_to(bill))
  spec picked = few
  prove identical(picked, related(history, bill))
  (by_all, by_few) = (approve(edit all, bill), approve(edit few, bill))

  proof own_lines_fare_alike(history, bill)
  proof earlier_lines_fare_alike(history, picked, bill)

  // In both runs, the clashes follow from the bills alone.
  proof clashes_follow(history, bill, all)
  proof clashes_follow(picked, bill, few)
  proof_only(
    by_all.clashes.is_empty() == by_few.clashes.is_empty()
      and every entry: Superseded { by_all.superseded.has(entry) == by_few.superseded.has(entry) }
  )
}

spec fn any_share_a_day(some_lines: [Line], others: [Line]) -> Bool {
  any x in some_lines {
    any y in others { share_a_day(x, y) }
  }
}

spec fn are_related(other: Filed, bill: Bill) -> Bool {
  other.paper.cancels.has(bill.id)
    or bill.cancels.has(other.paper.id)
    or any_share_a_day(other.standing, bill.lines)
    or (other.paper.is_later_than(bill) and any_share_a_day(other.paper.lines, bill.lines))
}

spec fn related(history: [Filed], bill: Bill) -> [Filed] {
  history.filter(other => are_related(other, bill))
}

// A bill that supersedes a line without canceling it charges for that line's first day.
pub proof fn superseding_needs_a_shared_day(newer: Bill, older: Bill, line: Line) {
  require takes_over(newer, older, line)
  claim newer.cancels.has(older.id)
    or any again in newer.lines { share_a_day(line, again) and share_a_day(again, line) }
}

proof fn own_lines_fare_alike(history: [Filed], bill: Bill) {
  claim every line in bill.lines {
    survives(history, bill, line) == survives(related(history, bill), bill, line)
  }

  claim every entry: Superseded {
    records_own(entry, history, bill) == records_own(entry, related(history, bill), bill)
  }

  if history.last() is some(last) {
    rest = history[..history.size - 1]
    own_lines_fare_alike(rest, bill)
    with_one_more(rest, last, bill)
    if are_related(last, bill) {
      with_one_more(related(rest, bill), last, bill)
    } else {
      // An unrelated bill supersedes none of its lines.
      prove every line in bill.lines {
        if takes_over(last.paper, bill, line) { are_related(last, bill) }
      } by {
        // It would have to cancel the bill, or share a day with it.
        superseding_needs_a_shared_day(last.paper, bill, line)
      }
    }
  }
}

proof fn with_one_more(history: [Filed], last: Filed, bill: Bill) {
  claim every line: Line {
    survives(history + [last], bill, line)
      == (survives(history, bill, line) and not takes_over(last.paper, bill, line))
  }

  claim every entry: Superseded {
    records_own(entry, history + [last], bill)
      == (records_own(entry, history, bill) or any line in bill.lines {
        survives(history, bill, line)
          and takes_over(last.paper, bill, line)
          and records(entry, last.paper, bill, line)
      })
  }
}

// Whether none of the bill's surviving lines shares a day with another of them, or with one of the
// history's that it doesn't supersede.
spec fn is_clear_of(history: [Filed], bill: Bill) -> Bool {
  every line in bill.lines {
    if survives(history, bill, line) {
      (every rival in bill.lines {
        not survives(history, bill, rival) or rival.id == line.id or not share_a_day(line, rival)
      })
        and every was in history {
          every rival in was.standing {
            takes_over(bill, was.paper, rival)
              or rival.id == line.id
              or not share_a_day(line, rival)
          }
        }
    }
  }
}

proof fn clashes_follow(before: [Filed], bill: Bill, after: [Filed]) {
  require is_fitted(before, bill, after)
  claim last_is_clear(after) == is_clear_of(before, bill)
}

proof fn earlier_lines_fare_alike(history: [Filed], picked: [Filed], bill: Bill) {
  require every was in picked { history.has(was) }
  require every was in history { picked.has(was) or not are_related(was, bill) }
  require every line in bill.lines {
    survives(history, bill, line) == survives(picked, bill, line)
  }

  claim is_clear_of(history, bill) == is_clear_of(picked, bill)
  claim every entry: Superseded {
    records_earlier(entry, history, bill) == records_earlier(entry, picked, bill)
  }
}
