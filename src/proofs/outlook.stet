// The outlook is what approving the pending bills would really leave, and each meter's can be
// worked out alone.
part of outlook

// Approving the next pending bill leaves the outlook as it was. So once all of them are approved,
// the history is the one that was foreseen.
pub proof fn approving_keeps_the_outlook(
  fitted: [Filed],
  approved: [Filed],
  pending: [Bill],
  after: [Filed],
) {
  require not pending.is_empty(), is_fitted(approved, pending[0], after)
  require is_outlook(fitted, approved, pending)
  claim is_outlook(fitted, after, pending[1..])
}

// Whether `kept` has just those of the lines that are for one meter.
spec fn are_cut_to(kept: [Line], lines: [Line], meter_id: Int) -> Bool {
  every line: Line {
    kept.has(line) == (lines.has(line) and line.meter_id == meter_id)
  }
}

spec fn is_cut_to(kept: Bill, bill: Bill, meter_id: Int) -> Bool {
  is_same_paper(kept, bill) and are_cut_to(kept.lines, bill.lines, meter_id)
}

// A building's bills, and their outlook.
pub spec data View { approved: List<Filed>, pending: List<Bill>, fitted: List<Filed> }

spec fn has_none_for(lines: [Line], meter_id: Int) -> Bool {
  every line in lines { line.meter_id != meter_id }
}

// Whether the bill charges for the meter, or cancels one of the view's bills that does.
spec fn bears_on(bill: Bill, whole: View, meter_id: Int) -> Bool {
  not has_none_for(bill.lines, meter_id) or any was in whole.fitted {
    bill.cancels.has(was.paper.id) and not has_none_for(was.paper.lines, meter_id)
  }
}

// Some of a view's bills, and their positions in its lists.
pub spec data Excerpt { view: View, approved_at: List<Int>, pending_at: List<Int> }

// Whether it has every bill that bears on the meter, and each with just that meter's lines.
spec fn is_excerpt(few: Excerpt, whole: View, meter_id: Int) -> Bool {
  few.view.approved.size == few.approved_at.size
    and few.view.pending.size == few.pending_at.size
    and (every i, at in few.approved_at {
      0 <= at < whole.approved.size
        and is_cut_to(few.view.approved[i].paper, whole.approved[at].paper, meter_id)
        and are_cut_to(few.view.approved[i].standing, whole.approved[at].standing, meter_id)
    })
    and (every i, at in few.pending_at {
      0 <= at < whole.pending.size and is_cut_to(few.view.pending[i], whole.pending[at], meter_id)
    })
    and (every at, it in whole.approved {
      few.approved_at.has(at) or not bears_on(it.paper, whole, meter_id)
    })
    and every at, bill in whole.pending {
      few.pending_at.has(at) or not bears_on(bill, whole, meter_id)
    }
}

// A line is only ever superseded by a cancellation or by its own meter's lines.
proof fn lines_fare_alike(few: Excerpt, whole: View, meter_id: Int, kept: Bill, at: Int) {
  require is_excerpt(few, whole, meter_id)
  require 0 <= at < whole.fitted.size and is_same_paper(kept, whole.fitted[at].paper)

  spec bill = whole.fitted[at].paper
  claim every line in bill.lines {
    if line.meter_id == meter_id {
      outlasts(few.view.pending, kept, line) == outlasts(whole.pending, bill, line)
        and history.survives(few.view.approved, kept, line)
          == history.survives(whole.approved, bill, line)
    }
  }
}

// The same lines of a meter stand if the outlook is worked out from such an excerpt.
pub proof fn one_meter_is_enough(few: Excerpt, whole: View, meter_id: Int) {
  require is_excerpt(few, whole, meter_id)
  require is_outlook(few.view.fitted, few.view.approved, few.view.pending)
  require is_outlook(whole.fitted, whole.approved, whole.pending)
  require every it in whole.approved {
    every line in it.standing { it.paper.lines.has(line) }
  }

  spec (fitted, end) = (few.view.fitted, whole.approved.size)
  claim every i, at in few.approved_at {
    are_cut_to(fitted[i].standing, whole.fitted[at].standing, meter_id)
  } by {
    lines_fare_alike(few, whole, meter_id, few.view.approved[i].paper, at)
  }

  claim every i, at in few.pending_at {
    are_cut_to(fitted[few.approved_at.size + i].standing, whole.fitted[end + at].standing, meter_id)
  } by {
    lines_fare_alike(few, whole, meter_id, few.view.pending[i], end + at)
  }

  claim every at, it in whole.fitted {
    has_none_for(it.standing, meter_id)
      or if at < end { few.approved_at.has(at) } else { few.pending_at.has(at - end) }
  }
}

// ## Mistyped bills

// Whether just those lines stand that no bill of the history supersedes, apart from the released.
spec fn goes_by_papers(all: [Filed], released: Set<Int>) -> Bool {
  every it in all {
    every line: Line {
      it.standing.has(line)
        == (it.paper.lines.has(line)
          and not released.has(line.id)
          and history.survives(all, it.paper, line))
    }
  }
}

// Suppose that the lines which aren't released were right. Once the pending bills are fitted and
// the others restored, the papers alone say what stands, so the order of approval has left no
// trace.
pub proof fn only_the_papers_count(
  approved: [Filed],
  pending: [Bill],
  released: Set<Int>,
  fitted: [Filed],
  after: [Filed],
) {
  require goes_by_papers(approved, released)
  require is_outlook(fitted, approved, pending), history.is_restored(fitted, released, after)
  claim goes_by_papers(after, Set())
}
