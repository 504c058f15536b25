// What makes no difference to a history: the order of approval, and the bills that an approval
// doesn't load.
part of history

// Any two approvals can change places and leave the same lines standing, so every order of the same
// bills gives one history. This is only here to be proved.
pub fn order_makes_no_difference(history: [Bill], a: Bill, b: Bill) -> ProofOnly<Bool> {
  claim result

  var a_first = copy history, b_first = copy history
  _ = (fit(edit a_first, a), fit(edit b_first, b))
  _ = (fit(edit a_first, b), fit(edit b_first, a))
  end = history.size
  proof_only(
    (every at in 0..end { have_same_lines(a_first[at], b_first[at]) })
      and have_same_lines(a_first[end], b_first[end + 1])
      and have_same_lines(a_first[end + 1], b_first[end])
  )
}

spec fn have_same_lines(a: Bill, b: Bill) -> Bool {
  every line: Line { a.lines.has(line) == b.lines.has(line) }
}

// ## The bills that an approval loads
// approvals.tests checks that the query picks these.

// Whether one cancels the other, or they charge for a day in common.
pub fn Bill.is_related_to(self, other: Bill) -> Bool {
  claim result == are_related(self, other)

  @cancels.has(other.id)
    or other.cancels.has(@id)
    or @lines.any(line => other.lines.any(rival => line.clashes_with(rival)))
}

// Approving a bill beside just those that are related to it supersedes the same lines, and is
// refused in the same cases, as beside all of them. This is only here to be proved.
pub fn related_bills_are_enough(history: [Bill], bill: Bill) -> ProofOnly<Bool> {
  claim result

  var all = copy history, few = history.filter(other => other.is_related_to(bill))
  spec picked = few
  prove identical(picked, related(history, bill))
  (by_all, by_few) = (approve(edit all, bill), approve(edit few, bill))

  proof own_lines_fare_alike(history, bill)
  proof earlier_lines_fare_alike(history, bill, all[history.size], few[picked.size])
  proof clashes_follow(history, bill, all)
  proof clashes_follow(picked, bill, few)
  proof_only(
    by_all.clashes.is_empty() == by_few.clashes.is_empty()
      and every entry: Superseded { by_all.superseded.has(entry) == by_few.superseded.has(entry) }
  )
}

spec fn are_related(a: Bill, b: Bill) -> Bool {
  a.cancels.has(b.id) or b.cancels.has(a.id) or any x in a.lines {
    any y in b.lines { share_a_day(x, y) }
  }
}

spec fn related(history: [Bill], bill: Bill) -> [Bill] {
  history.filter(other => are_related(other, bill))
}

// A bill that supersedes a line without canceling it charges for that line's first day.
pub proof fn superseding_needs_a_shared_day(newer: Bill, older: Bill, line: Line) {
  require takes_over(newer, older, line)
  claim newer.cancels.has(older.id)
    or any again in newer.lines { share_a_day(line, again) and share_a_day(again, line) }
}

proof fn own_lines_fare_alike(history: [Bill], bill: Bill) {
  claim every line in bill.lines {
    survives(history, bill, line) == survives(related(history, bill), bill, line)
  }

  claim every entry: Superseded {
    records_own(entry, history, bill) == records_own(entry, related(history, bill), bill)
  }

  if history.last() is some(last) {
    rest = history[..history.size - 1]
    own_lines_fare_alike(rest, bill)
    with_one_more(rest, last, bill)
    if are_related(last, bill) {
      with_one_more(related(rest, bill), last, bill)
    } else {
      prove every line in bill.lines {
        if takes_over(last, bill, line) { are_related(last, bill) }
      } by {
        superseding_needs_a_shared_day(last, bill, line)
      }
    }
  }
}

proof fn with_one_more(history: [Bill], last: Bill, bill: Bill) {
  claim every line: Line {
    survives(history + [last], bill, line)
      == (survives(history, bill, line) and not takes_over(last, bill, line))
  }

  claim every entry: Superseded {
    records_own(entry, history + [last], bill)
      == (records_own(entry, history, bill) or any line in bill.lines {
        survives(history, bill, line)
          and takes_over(last, bill, line)
          and records(entry, last, bill, line)
      })
  }
}

// Whether none of the bill's lines shares a day with another of its own, or with one of the
// history's that it doesn't supersede.
spec fn is_clear_of(history: [Bill], bill: Bill) -> Bool {
  every line in bill.lines {
    (every rival in bill.lines { rival.id == line.id or not share_a_day(line, rival) })
      and every was in history {
        every rival in was.lines {
          takes_over(bill, was, rival) or rival.id == line.id or not share_a_day(line, rival)
        }
      }
  }
}

proof fn clashes_follow(before: [Bill], bill: Bill, after: [Bill]) {
  require is_fitted(before, bill, after)
  claim last_is_clear(after) == is_clear_of(before, after[before.size])
}

// Whether `kept` is this bill, less some of its lines.
spec fn is_part_of(kept: Bill, bill: Bill) -> Bool {
  is_same_paper(kept, bill) and every line in kept.lines { bill.lines.has(line) }
}

// `kept` and `kept_too` are what stands of the bill in each of the two runs.
proof fn earlier_lines_fare_alike(history: [Bill], bill: Bill, kept: Bill, kept_too: Bill) {
  require is_part_of(kept, bill), is_part_of(kept, kept_too), is_part_of(kept_too, kept)
  claim is_clear_of(history, kept) == is_clear_of(related(history, bill), kept_too)
  claim every entry: Superseded {
    records_earlier(entry, history, kept)
      == records_earlier(entry, related(history, bill), kept_too)
  }

  same_lines_fare_alike(related(history, bill), kept, kept_too)
  same_lines_fare_alike(related(history, bill), kept_too, kept)
  unrelated_bills_are_untouched(history, related(history, bill), bill, kept)
}

proof fn same_lines_fare_alike(history: [Bill], a: Bill, b: Bill) {
  require is_part_of(a, b), is_part_of(b, a)
  claim if is_clear_of(history, a) { is_clear_of(history, b) }
  claim every entry: Superseded {
    if records_earlier(entry, history, a) { records_earlier(entry, history, b) }
  }
}

proof fn unrelated_bills_are_untouched(history: [Bill], picked: [Bill], bill: Bill, kept: Bill) {
  require is_part_of(kept, bill)
  require every was in picked { history.has(was) }
  require every was in history { picked.has(was) or not are_related(was, bill) }
  claim is_clear_of(history, kept) == is_clear_of(picked, kept)
  claim every entry: Superseded {
    records_earlier(entry, history, kept) == records_earlier(entry, picked, kept)
  }
}
