// A line is only ever superseded by a cancellation or by its own meter's lines. This shows that
// each meter can therefore be worked out alone.
part of outlook

proof fn other_meters_make_no_difference(kept: Bill, bill: Bill, meter_id: Int) {
  require is_cut_to(kept, bill, meter_id)
  claim every older: Bill {
    every older_kept: Bill {
      every line: Line {
        if is_same_paper(older_kept, older) and line.meter_id == meter_id {
          takes_over(kept, older_kept, line) == takes_over(bill, older, line)
        }
      }
    }
  }
}

proof fn silent_bills_supersede_nothing(bill: Bill, meter_id: Int) {
  require is_silent(bill, meter_id)
  claim every older: Bill {
    every line: Line {
      if takes_over(bill, older, line) { line.meter_id != meter_id }
    }
  }
}

// `kept` is what the meter sees of `bill`. It's added to the view only if it matters.
proof fn stays_a_view(
  few: [Bill],
  kept: Bill,
  few_after: [Bill],
  whole: [Bill],
  bill: Bill,
  meter_id: Int,
) {
  require is_view_of(few, whole, meter_id), is_cut_to(kept, bill, meter_id)
  require if matters(kept) { is_fitted(few, kept, few_after) } else { identical(few_after, few) }
  claim is_view_of(few_after, with_bill(whole, bill), meter_id)

  after = with_bill(whole, bill)
  if matters(kept) {
    same_lines_survive(few, kept, whole, bill, meter_id)
    both_fitted(few, kept, few_after, whole, bill, after, meter_id)
  } else {
    only_whole_fitted(few, whole, bill, after, meter_id)
  }
}

proof fn same_lines_survive(few: [Bill], kept: Bill, whole: [Bill], bill: Bill, meter_id: Int) {
  require is_view_of(few, whole, meter_id), is_same_paper(kept, bill)
  claim every line: Line {
    if line.meter_id == meter_id { survives(few, kept, line) == survives(whole, bill, line) }
  }

  prove every a in few {
    every b in whole {
      if is_cut_to(a, b, meter_id) {
        every line: Line {
          if line.meter_id == meter_id { takes_over(a, kept, line) == takes_over(b, bill, line) }
        }
      }
    }
  }
}

proof fn both_fitted(
  few: [Bill],
  kept: Bill,
  few_after: [Bill],
  whole: [Bill],
  bill: Bill,
  after: [Bill],
  meter_id: Int,
) {
  require is_view_of(few, whole, meter_id),
    is_fitted(few, kept, few_after),
    is_fitted(whole, bill, after)
  require is_cut_to(few_after[few.size], after[whole.size], meter_id)
  claim is_view_of(few_after, after, meter_id)

  other_meters_make_no_difference(few_after[few.size], after[whole.size], meter_id)
}

proof fn only_whole_fitted(few: [Bill], whole: [Bill], bill: Bill, after: [Bill], meter_id: Int) {
  require is_view_of(few, whole, meter_id),
    is_fitted(whole, bill, after),
    is_silent(after[whole.size], meter_id)
  claim is_view_of(few, after, meter_id)

  silent_bills_supersede_nothing(after[whole.size], meter_id)
}
