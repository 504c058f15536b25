// Decides whether a bill may be entered, given what has been entered before. A cancellation names
// one entry of a bill, so the clerk is stopped wherever it would miss another.
//
// `saved` has one utility's bills for one building. A later entry has a greater id.
part proofs/entries

import sql { Row }
import ./values { Amount, Day }

pub data Heading is Row { number: Text, issued_on: Day, cancels: List<Int> }
pub data Entry is Row { id: Int, heading: Heading, is_rejected: Bool }

fn Entry.is_of(self, bill: Heading) -> Bool {
  claim result == (@heading.number == bill.number and @heading.issued_on == bill.issued_on)

  @heading.number == bill.number and @heading.issued_on == bill.issued_on
}

spec fn are_all_rejected(saved: [Entry], bill: Heading) -> Bool {
  every it in saved { it.is_rejected or not it.is_of(bill) }
}

// Whether that's the last of a bill's entries that isn't rejected.
spec fn is_current(saved: [Entry], bill: Heading, id: Int) -> Bool {
  (any it in saved { it.id == id and it.is_of(bill) and not it.is_rejected })
    and every it in saved { it.id <= id or it.is_rejected or not it.is_of(bill) }
}

fn current(saved: [Entry], bill: Heading) -> Int? {
  claim (result is none) == are_all_rejected(saved, bill)
  claim every id: Int { (result == id) == is_current(saved, bill, id) }

  saved.filter(it => it.is_of(bill) and not it.is_rejected).map(it => it.id).max()
}

// Whether `new` cancels one of a bill's entries but not this, the current one.
spec fn misses(saved: [Entry], new: Heading, id: Int) -> Bool {
  not new.cancels.has(id) and any was in saved {
    new.cancels.has(was.id) and is_current(saved, was.heading, id)
  }
}

fn first_missed(saved: [Entry], new: Heading) -> Int? {
  claim if result is some(id) { misses(saved, new, id) }
  claim every id: Int {
    if misses(saved, new, id) { result is some(first) and first <= id }
  }

  saved
    .filter(was => new.cancels.has(was.id))
    .filter_map(was => current(saved, was.heading))
    .filter(id => not new.cancels.has(id))
    .min()
}

// Whether that's a pending or approved bill that cancels any of a bill's entries.
spec fn is_canceler(saved: [Entry], bill: Heading, id: Int) -> Bool {
  any by in saved {
    by.id == id
      and not by.is_rejected
      and any was in saved { was.is_of(bill) and by.heading.cancels.has(was.id) }
  }
}

fn first_canceler(saved: [Entry], bill: Heading) -> Int? {
  claim if result is some(id) { is_canceler(saved, bill, id) }
  claim every id: Int {
    if is_canceler(saved, bill, id) { result is some(first) and first <= id }
  }

  own = saved.filter(it => it.is_of(bill)).map(it => it.id)
  saved
    .filter(by => not by.is_rejected and by.heading.cancels.any(id => own.has(id)))
    .map(by => by.id)
    .min()
}

// Each has the id that the clerk is told.
pub type Refusal = already_entered(Int) | misses_entry(Int) | was_canceled(Int)

pub fn refusal(saved: [Entry], new: Heading, is_confirmed: Bool) -> Refusal? {
  spec is_repeat = any id: Int { is_current(saved, new, id) and not new.cancels.has(id) }
  spec is_amiss = any id: Int { misses(saved, new, id) }
  spec needs_confirming = are_all_rejected(saved, new)
    and any id: Int { is_canceler(saved, new, id) }

  claim match result {
    some(:already_entered(id)) => is_repeat and is_current(saved, new, id)
    some(:misses_entry(id)) => not is_repeat and is_amiss and first_missed(saved, new) == id
    some(:was_canceled(id)) => not (is_repeat or is_amiss or is_confirmed)
      and needs_confirming
      and first_canceler(saved, new) == id
    none => not (is_repeat or is_amiss) and (is_confirmed or not needs_confirming)
  }

  // A bill that was mistyped and then approved is put right by a copy that cancels it.
  twin = current(saved, new)
  if twin is some(id) and not new.cancels.has(id) { return :already_entered(id) }
  if first_missed(saved, new) is some(id) { return :misses_entry(id) }
  if twin is not none or is_confirmed { return none }
  :was_canceled(try first_canceler(saved, new))
}

// Whether a bill's negative lines take off all that its cancellations already do. `canceled` has
// the totals of the bills that it cancels, and `amounts` those of its own lines.
pub fn is_credited_twice(canceled: [Amount], amounts: [Amount]) -> Bool {
  // A line that reverses the canceled bills is noticed, whatever else is on the paper.
  claim if canceled.sum() > 0 and any it in amounts { it <= -canceled.sum() } { result }

  // A bill that only charges is never refused, and nor is a credit that cancels nothing.
  claim if canceled.is_empty() or every it in amounts { it >= 0 } { not result }

  0 < canceled.sum() <= -amounts.sum(it => min(it, 0))
}
