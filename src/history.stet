// Decides which lines supersede which. A history is a building's approved bills, each with the
// lines that still stand. A bill supersedes by all that it says, whether or not that still stands,
// so the order of approval makes no difference. A superseded line only comes back if the bill that
// superseded it turns out to be mistyped.
part restoring, proofs/history

import json { Json }
import sql { Row }
import time { DayNumber }
import ./days { Span, includes }
import ./values { Kind }

pub data Line { id: Int, meter_id: Int, kind: Kind, days: Span, is_estimated: Bool }

pub data Bill {
  id: Int,
  utility_id: Int,
  issued: DayNumber,
  is_correction: Bool,
  is_mistyped: Bool = false,  // The utility never sent what its lines say.
  cancels: List<Int>,
  lines: List<Line>,
}

// A bill in a history: what it says, and those of its lines that haven't been superseded.
pub data Filed { paper: Bill, standing: List<Line> }

pub type Reason = canceled | corrected | estimate_replaced
pub Reason is Json
pub Reason is Row

// Of two bills issued on the same day, the one that was entered second is the later.
pub fn Bill.is_later_than(self, other: Bill) -> Bool {
  @issued > other.issued or (@issued == other.issued and @id > other.id)
}

pub fn Line.is_same_charge(self, other: Line) -> Bool {
  @meter_id == other.meter_id and @kind == other.kind
}

pub spec fn bills_for(line: Line, meter_id: Int, kind: Kind, day: Int) -> Bool {
  line.meter_id == meter_id and line.kind == kind and includes(line.days, day)
}

spec fn bills_again(newer: Bill, line: Line) -> Bool {
  every day in line.days.first..=line.days.last {
    any again in newer.lines {
      bills_for(again, line.meter_id, line.kind, day)
        and (newer.is_correction or not again.is_estimated)
    }
  }
}

// The rule in README.md: whether `newer` supersedes this line of `older`.
pub spec fn takes_over(newer: Bill, older: Bill, line: Line) -> Bool {
  newer.utility_id == older.utility_id
    and (newer.issued, newer.id) > (older.issued, older.id)
    and (newer.cancels.has(older.id)
      or (not newer.is_mistyped
        and (newer.is_correction or line.is_estimated)
        and bills_again(newer, line)))
}

spec fn reason_for(newer: Bill, older: Bill) -> Reason {
  if newer.cancels.has(older.id) { return :canceled }
  if newer.is_correction { :corrected } else { :estimate_replaced }
}

// Why this bill supersedes a line of `older`, if it does.
pub fn Bill.supersedes(self, older: Bill, line: Line) -> Reason? {
  claim (result is not none) == takes_over(self, older, line)
  claim if result is some(reason) { reason == reason_for(self, older) }

  // No day's charge is dropped unless the utility has withdrawn it or charged for it again.
  claim if result is not none and not @cancels.has(older.id) {
    not @is_mistyped and every day in line.days.first..=line.days.last {
      any again in @lines { bills_for(again, line.meter_id, line.kind, day) }
    }
  }

  if @utility_id != older.utility_id or not @is_later_than(older) { return none }
  if @cancels.has(older.id) { return :canceled }
  if @is_mistyped or not (@is_correction or line.is_estimated) { return none }

  rivals = @lines.filter(it => it.is_same_charge(line) and (@is_correction or not it.is_estimated))
  if not days.cover(rivals.map(it => it.days), line.days) { return none }
  if @is_correction { :corrected } else { :estimate_replaced }
}

pub data Superseded is Json { line_id: Int, by_bill_id: Int, reason: Reason }

spec fn records(entry: Superseded, newer: Bill, older: Bill, line: Line) -> Bool {
  entry.line_id == line.id
    and entry.by_bill_id == newer.id
    and entry.reason == reason_for(newer, older)
}

// Whether they're the same bill, apart from its lines.
pub spec fn is_same_paper(a: Bill, b: Bill) -> Bool {
  a.id == b.id
    and a.utility_id == b.utility_id
    and a.issued == b.issued
    and a.is_correction == b.is_correction
    and a.is_mistyped == b.is_mistyped
    and a.cancels == b.cancels
}

// Drops the lines of this bill that `newer` supersedes, and returns them.
fn Filed.give_way_to(edit self, newer: Bill) -> List<Superseded> {
  claim identical(@paper, old @paper)
  claim every line: Line {
    @standing.has(line) == ((old @standing).has(line) and not takes_over(newer, @paper, line))
  }

  claim every entry: Superseded {
    result.has(entry) == any line in old @standing {
      takes_over(newer, @paper, line) and records(entry, newer, @paper, line)
    }
  }

  claim result.size + @standing.size == (old @standing).size

  dropped = @standing.filter_map(line => {
    newer.supersedes(@paper, line)
      .map(reason => Superseded { line_id: line.id, by_bill_id: newer.id, reason })
  })

  if not dropped.is_empty() {
    @standing = @standing.filter(line => newer.supersedes(@paper, line) is none)
  }

  dropped
}

// Whether a bill that's approved now keeps this line, or comes after its replacement.
pub spec fn survives(history: [Filed], bill: Bill, line: Line) -> Bool {
  every other in history { not takes_over(other.paper, bill, line) }
}

// Whether `after` is `before` with `bill` at its end, less exactly the lines that are superseded:
// its own by any bill that was there, and theirs by it.
pub spec fn is_fitted(before: [Filed], bill: Bill, after: [Filed]) -> Bool {
  after.size == before.size + 1
    and identical(after[before.size].paper, bill)
    and (every line: Line {
      after[before.size].standing.has(line)
        == (bill.lines.has(line) and survives(before, bill, line))
    })
    and every at, was in before {
      identical(after[at].paper, was.paper) and every line: Line {
        after[at].standing.has(line)
          == (was.standing.has(line) and not takes_over(bill, was.paper, line))
      }
    }
}

// Whether the entry is for one of the bill's own lines, and names the first to supersede it.
spec fn records_own(entry: Superseded, history: [Filed], bill: Bill) -> Bool {
  any at, other in history {
    any line in bill.lines {
      takes_over(other.paper, bill, line)
        and records(entry, other.paper, bill, line)
        and every i in 0..at { not takes_over(history[i].paper, bill, line) }
    }
  }
}

// Whether the entry is for a line of the history that this bill supersedes.
spec fn records_earlier(entry: Superseded, history: [Filed], bill: Bill) -> Bool {
  any was in history {
    any line in was.standing {
      takes_over(bill, was.paper, line) and records(entry, bill, was.paper, line)
    }
  }
}

spec fn count_lines(history: [Filed]) -> Int { history.sum(it => it.standing.size) }

// Whether the list has an entry for each line that fitting the bill dropped, and no other.
pub spec fn lists_dropped(
  dropped: [Superseded],
  before: [Filed],
  bill: Bill,
  after: [Filed],
) -> Bool {
  dropped.size == count_lines(before) + bill.lines.size - count_lines(after)
    and every entry: Superseded {
      dropped.has(entry)
        == (records_own(entry, before, bill) or records_earlier(entry, before, bill))
    }
}

// Drops the lines of this new bill that came after their replacements, and returns them.
fn Filed.give_way_to_any(edit self, history: [Filed]) -> List<Superseded> {
  proved require @standing == @paper.lines
  claim identical(@paper, old @paper)
  claim every line: Line {
    @standing.has(line) == (@paper.lines.has(line) and survives(history, @paper, line))
  }

  claim every entry: Superseded { result.has(entry) == records_own(entry, history, @paper) }
  claim result.size + @standing.size == @paper.lines.size

  var dropped = List<Superseded>()
  for other in history { dropped.append(@give_way_to(other.paper)) }

  dropped
}

// Drops the lines of the history that this bill supersedes, and returns them.
fn Bill.take_over_from(self, edit history: List<Filed>) -> List<Superseded> {
  claim history.size == (old history).size
  claim every at, was in old history {
    identical(history[at].paper, was.paper) and every line: Line {
      history[at].standing.has(line)
        == (was.standing.has(line) and not takes_over(self, was.paper, line))
    }
  }

  claim every entry: Superseded {
    result.has(entry) == records_earlier(entry, old history, self)
  }

  claim result.size + count_lines(history) == count_lines(old history)

  var dropped = List<Superseded>()
  for at in 0..history.size { dropped.append(history[at].give_way_to(self)) }

  dropped
}

// Adds a bill to a history, and returns the lines that this supersedes. They may be its own, if it
// comes after its replacement. The history may then bill a day twice.
pub fn fit(edit history: List<Filed>, bill: Bill) -> List<Superseded> {
  claim is_fitted(old history, bill, history)
  claim lists_dropped(result, old history, bill, history)

  var new = Filed { paper: bill, standing: bill.lines }
  var dropped = new.give_way_to_any(history)
  dropped.append(bill.take_over_from(edit history))
  history.push(new)
  dropped
}

// Two lines that both charge for these days.
pub data Clash { line_id: Int, other_bill_id: Int, other_line_id: Int, days: Span }

pub spec fn share_a_day(a: Line, b: Line) -> Bool {
  any day: Int {
    includes(a.days, day) and bills_for(b, a.meter_id, a.kind, day)
  }
}

pub fn Line.clashes_with(self, other: Line) -> Bool {
  claim result == share_a_day(self, other)

  @is_same_charge(other) and @days.overlaps(other.days)
}

fn Line.clash(self, other: Bill, rival: Line) -> Clash {
  Clash {
    line_id: @id,
    other_bill_id: other.id,
    other_line_id: rival.id,
    days: Span {
      first: max(@days.first, rival.days.first),
      last: min(@days.last, rival.days.last),
    },
  }
}

spec fn last_is_clear(history: [Filed]) -> Bool {
  last = history.last() else return true
  every line in last.standing {
    every other in history {
      every rival in other.standing { rival.id == line.id or not share_a_day(line, rival) }
    }
  }
}

// Where the last bill of a history charges for a day that another line does.
fn clashes_of_last(history: [Filed]) -> List<Clash> {
  require not history.is_empty()
  claim result.is_empty() == last_is_clear(history)

  history[history.size - 1].standing.flat_map(line => history.flat_map(other => {
    other.standing
      .filter(rival => rival.id != line.id and line.clashes_with(rival))
      .map(rival => line.clash(other.paper, rival))
  }))
}

spec fn bills_no_day_twice(history: [Filed]) -> Bool {
  every a in history {
    every b in history {
      every x in a.standing {
        every y in b.standing { x.id == y.id or not share_a_day(x, y) }
      }
    }
  }
}

// Whether `other` is the line's own utility withdrawing it, or charging for each of its days.
spec fn accounts_for(other: Bill, bill: Bill, line: Line) -> Bool {
  other.utility_id == bill.utility_id
    and (other.cancels.has(bill.id)
      or (not other.is_mistyped and every day in line.days.first..=line.days.last {
        any again in other.lines { bills_for(again, line.meter_id, line.kind, day) }
      }))
}

// A bill may be approved if it has no clashes.
pub data Outcome { superseded: List<Superseded>, clashes: List<Clash> }

pub fn approve(edit history: List<Filed>, bill: Bill) -> Outcome {
  claim if bills_no_day_twice(old history) {
    result.clashes.is_empty() == bills_no_day_twice(history)
  }

  claim result.clashes.is_empty() == last_is_clear(history)
  claim is_fitted(old history, bill, history)
  claim lists_dropped(result.superseded, old history, bill, history)

  // Whatever the rule is, a charge never just vanishes from the books.
  claim every at, was in old history {
    every line in was.standing {
      history[at].standing.has(line) or accounts_for(bill, was.paper, line)
    }
  }

  claim every line in bill.lines {
    history[history.size - 1].standing.has(line)
      or any other in old history { accounts_for(other.paper, bill, line) }
  }

  superseded = fit(edit history, bill)
  Outcome { superseded, clashes: clashes_of_last(history) }
}
