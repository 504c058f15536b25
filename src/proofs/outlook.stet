// The outlook is what approving the pending bills would really leave, and each meter's can be
// worked out alone.
part of outlook

// Approving the next pending bill leaves the outlook as it was. So once all of them are approved,
// the history is the one that was foreseen.
pub proof fn approving_keeps_the_outlook(
  fitted: [Filed],
  approved: [Filed],
  pending: [Bill],
  after: [Filed],
) {
  require not pending.is_empty(), is_fitted(approved, pending[0], after)
  require is_outlook(fitted, approved, pending)
  claim is_outlook(fitted, after, pending[1..])
}

// Whether `kept` has just those of the lines that are for one meter.
spec fn are_cut_to(kept: [Line], lines: [Line], meter_id: Int) -> Bool {
  every line: Line {
    kept.has(line) == (lines.has(line) and line.meter_id == meter_id)
  }
}

spec fn is_cut_to(kept: Bill, bill: Bill, meter_id: Int) -> Bool {
  is_same_paper(kept, bill) and are_cut_to(kept.lines, bill.lines, meter_id)
}

// A building's bills, and their outlook.
pub spec data View { approved: List<Filed>, pending: List<Bill>, fitted: List<Filed> }

spec fn is_view_of(few: View, whole: View, meter_id: Int) -> Bool {
  few.approved.size == whole.approved.size
    and few.pending.size == whole.pending.size
    and (every at, it in whole.approved {
      is_cut_to(few.approved[at].paper, it.paper, meter_id)
        and are_cut_to(few.approved[at].standing, it.standing, meter_id)
    })
    and every at, bill in whole.pending { is_cut_to(few.pending[at], bill, meter_id) }
}

// A line is only ever superseded by a cancellation or by its own meter's lines.
proof fn lines_fare_alike(few: View, whole: View, meter_id: Int, kept: Bill, bill: Bill) {
  require is_view_of(few, whole, meter_id), is_same_paper(kept, bill)
  claim every line: Line {
    if line.meter_id == meter_id {
      outlasts(few.pending, kept, line) == outlasts(whole.pending, bill, line)
        and history.survives(few.approved, kept, line)
          == history.survives(whole.approved, bill, line)
    }
  }
}

// The same lines of a meter stand if the outlook is worked out from that meter's lines alone.
pub proof fn one_meter_is_enough(few: View, whole: View, meter_id: Int) {
  require is_view_of(few, whole, meter_id)
  require is_outlook(few.fitted, few.approved, few.pending)
  require is_outlook(whole.fitted, whole.approved, whole.pending)
  claim every at, it in whole.fitted { are_cut_to(few.fitted[at].standing, it.standing, meter_id) }

  prove every at, it in whole.approved {
    are_cut_to(few.fitted[at].standing, whole.fitted[at].standing, meter_id)
  } by {
    lines_fare_alike(few, whole, meter_id, few.approved[at].paper, it.paper)
  }

  end = whole.approved.size
  prove every at in end..whole.fitted.size {
    are_cut_to(few.fitted[at].standing, whole.fitted[at].standing, meter_id)
  } by {
    lines_fare_alike(few, whole, meter_id, few.pending[at - end], whole.pending[at - end])
  }
}
