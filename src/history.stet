// Decides which lines supersede which. A history is a building's approved bills, each with the
// lines that still stand. A line that has been superseded never comes back.
import json { Json }
import sql { Row }
import time { DayNumber }
import ./days { Span, includes }
import ./values { Kind }

pub data Line { id: Int, meter_id: Int, kind: Kind, days: Span, is_estimated: Bool }

pub data Bill {
  id: Int,
  utility_id: Int,
  issued: DayNumber,
  is_correction: Bool,
  cancels: List<Int>,
  lines: List<Line>,
}

pub type Reason = canceled | corrected | estimate_replaced
pub Reason is Json
pub Reason is Row

// Of two bills issued on the same day, the one that was entered second is the later.
fn Bill.is_later_than(self, other: Bill) -> Bool {
  @issued > other.issued or (@issued == other.issued and @id > other.id)
}

pub fn Line.is_same_charge(self, other: Line) -> Bool {
  @meter_id == other.meter_id and @kind == other.kind
}

pub spec fn bills_for(line: Line, meter_id: Int, kind: Kind, day: Int) -> Bool {
  line.meter_id == meter_id and line.kind == kind and includes(line.days, day)
}

spec fn bills_again(newer: Bill, line: Line) -> Bool {
  every day in line.days.first..=line.days.last {
    any again in newer.lines {
      bills_for(again, line.meter_id, line.kind, day)
        and (newer.is_correction or not again.is_estimated)
    }
  }
}

// Why `newer` supersedes this line of `older`, if it does.
pub fn Bill.supersedes(self, older: Bill, line: Line) -> Reason? {
  claim (result is not none)
    == (@utility_id == older.utility_id
      and (@issued, @id) > (older.issued, older.id)
      and (@cancels.has(older.id)
        or ((@is_correction or line.is_estimated) and bills_again(self, line))))

  // No day's charge is dropped unless the utility has withdrawn it or charged for it again.
  claim if result is not none and not @cancels.has(older.id) {
    every day in line.days.first..=line.days.last {
      any again in @lines { bills_for(again, line.meter_id, line.kind, day) }
    }
  }

  if @utility_id != older.utility_id or not @is_later_than(older) { return none }
  if @cancels.has(older.id) { return :canceled }
  if not (@is_correction or line.is_estimated) { return none }

  rivals = @lines.filter(it => it.is_same_charge(line) and (@is_correction or not it.is_estimated))
  if not days.cover(rivals.map(it => it.days), line.days) { return none }
  if @is_correction { :corrected } else { :estimate_replaced }
}

pub data Superseded is Json { line_id: Int, by_bill_id: Int, reason: Reason }

// Drops the lines of this bill that `newer` supersedes, and returns them.
fn Bill.give_way_to(edit self, newer: Bill) -> List<Superseded> {
  claim every line in @lines { (old @lines).has(line) }
  claim every line in old @lines {
    @lines.has(line) == (newer.supersedes(old self, line) is none)
  }

  dropped = @lines.filter_map(line => {
    newer.supersedes(self, line)
      .map(reason => Superseded { line_id: line.id, by_bill_id: newer.id, reason })
  })

  if not dropped.is_empty() {
    @lines = @lines.filter(line => newer.supersedes(self, line) is none)
  }

  dropped
}

// Adds a bill to a history, and returns the lines that this supersedes. They may be its own, if it
// comes after its replacement. The history may then bill a day twice.
pub fn fit(edit history: List<Bill>, take bill: Bill) -> List<Superseded> {
  // No line is changed or brought back.
  claim history.size == (old history).size + 1
  claim every at, was in old history {
    every line in history[at].lines { was.lines.has(line) }
  }

  // An earlier line goes exactly if what stands of the new bill supersedes it.
  claim every at, was in old history {
    every line in was.lines {
      history[at].lines.has(line) == (history[history.size - 1].supersedes(was, line) is none)
    }
  }

  var dropped = List<Superseded>()
  for other in history { dropped.append(bill.give_way_to(other)) }
  for edit other in history { dropped.append(other.give_way_to(bill)) }
  history.push(bill)
  dropped
}

// Two lines that both charge for these days.
pub data Clash { line_id: Int, other_bill_id: Int, other_line_id: Int, days: Span }

spec fn share_a_day(a: Line, b: Line) -> Bool {
  any day: Int {
    includes(a.days, day) and bills_for(b, a.meter_id, a.kind, day)
  }
}

pub fn Line.clashes_with(self, other: Line) -> Bool {
  claim result == share_a_day(self, other)

  @is_same_charge(other) and @days.overlaps(other.days)
}

// Where the last bill of a history charges for a day that another line does.
fn clashes_of_last(history: [Bill]) -> List<Clash> {
  require not history.is_empty()
  claim result.is_empty() == every line in history[history.size - 1].lines {
    every other in history {
      every rival in other.lines { rival.id == line.id or not share_a_day(line, rival) }
    }
  }

  history[history.size - 1].lines.flat_map(line => history.flat_map(other => {
    other.lines
      .filter(rival => rival.id != line.id and line.clashes_with(rival))
      .map(rival => Clash {
        line_id: line.id,
        other_bill_id: other.id,
        other_line_id: rival.id,
        days: Span {
          first: max(line.days.first, rival.days.first),
          last: min(line.days.last, rival.days.last),
        },
      })
  }))
}

spec fn bills_no_day_twice(history: [Bill]) -> Bool {
  every a in history {
    every b in history {
      every x in a.lines {
        every y in b.lines { x.id == y.id or not share_a_day(x, y) }
      }
    }
  }
}

// A bill may be approved if it has no clashes.
pub data Outcome { superseded: List<Superseded>, clashes: List<Clash> }

pub fn approve(edit history: List<Bill>, take bill: Bill) -> Outcome {
  claim if bills_no_day_twice(old history) {
    result.clashes.is_empty() == bills_no_day_twice(history)
  }

  superseded = fit(edit history, bill)
  Outcome { superseded, clashes: clashes_of_last(history) }
}
