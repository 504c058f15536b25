// Once a bill is known to be mistyped, the lines that its own lines superseded are released. Each
// stands again, unless another bill supersedes it. `released` has their ids.
part of history

// Whether `after` is `before`, with the released lines that none of its bills supersedes.
pub spec fn is_restored(before: [Filed], released: Set<Int>, after: [Filed]) -> Bool {
  after.size == before.size and every at, was in before {
    identical(after[at].paper, was.paper) and every line: Line {
      after[at].standing.has(line)
        == (was.standing.has(line)
          or (was.paper.lines.has(line)
            and released.has(line.id)
            and survives(before, was.paper, line)))
    }
  }
}

// The first bill of the history that supersedes this line, if any does.
fn first_to_supersede(history: [Filed], bill: Bill, line: Line) -> Superseded? {
  claim (result is none) == survives(history, bill, line)
  claim if result is some(entry) {
    any at, other in history {
      takes_over(other.paper, bill, line)
        and records(entry, other.paper, bill, line)
        and every i in 0..at { not takes_over(history[i].paper, bill, line) }
    }
  }

  for other in history {
    if other.paper.supersedes(bill, line) is some(reason) {
      return Superseded { line_id: line.id, by_bill_id: other.paper.id, reason }
    }
  }

  none
}

pub fn restore(history: [Filed], released: Set<Int>) -> List<Filed> {
  claim is_restored(history, released, result)

  // A line that was listed twice would look like a day billed twice.
  claim every at, was in history {
    every line: Line {
      result[at].standing.count(it => it == line)
        <= was.standing.count(it => it == line)
          + if released.has(line.id) { was.paper.lines.count(it => it == line) } else { 0 }
    }
  }

  history.map(was => Filed {
    paper: was.paper,
    standing: was.standing + was.paper.lines.filter(line => {
      released.has(line.id) and first_to_supersede(history, was.paper, line) is none
    }),
  })
}

// A clash of two released lines is listed once, under the later.
spec fn is_listed(line: Line, rival: Line, released: Set<Int>) -> Bool {
  share_a_day(line, rival) and (line.id > rival.id or not released.has(line.id))
}

// Where a line of the history charges for a day that `rival` does, which is back on bill `other`.
fn clashes_with_restored(
  history: [Filed],
  released: Set<Int>,
  other: Bill,
  rival: Line,
) -> List<Clash> {
  claim result.is_empty() == every own in history {
    every line in own.standing { not is_listed(line, rival, released) }
  }

  var found = List<Clash>()
  for own in history {
    for line in own.standing {
      if line.clashes_with(rival) and (line.id > rival.id or not released.has(line.id)) {
        found.push(line.clash(other, rival))
      }
    }
  }

  found
}

fn clashes_with_released(history: [Filed], released: Set<Int>) -> List<Clash> {
  claim result.is_empty() == every other in history {
    every rival in other.standing {
      not released.has(rival.id) or every own in history {
        every line in own.standing { not is_listed(line, rival, released) }
      }
    }
  }

  var found = List<Clash>()
  for other in history {
    for rival in other.standing {
      if released.has(rival.id) {
        found.append(clashes_with_restored(history, released, other.paper, rival))
      }
    }
  }

  found
}

spec fn stands(history: [Filed], id: Int) -> Bool {
  any it in history {
    any line in it.standing { line.id == id }
  }
}

fn standing_ids(history: [Filed]) -> List<Int> {
  claim every id: Int { result.has(id) == stands(history, id) }

  var ids = List<Int>()
  for it in history { ids.append(it.standing.map(line => line.id)) }
  ids
}

// `restored` has the lines that stand again, and `taken_over` the others that were released.
pub data Release {
  restored: List<Int> = [],
  taken_over: List<Superseded> = [],
  clashes: List<Clash> = [],
}

pub fn release(history: [Filed], released: Set<Int>) -> Release {
  spec after = restore(history, released)
  claim if bills_no_day_twice(history) { result.clashes.is_empty() == bills_no_day_twice(after) }
  claim every id: Int {
    result.restored.has(id) == (released.has(id) and stands(after, id))
  }

  // A charge only stays dropped if its own utility has withdrawn it, or really charged for it
  // again.
  claim every at, was in history {
    every line in was.paper.lines {
      if released.has(line.id) {
        after[at].standing.has(line)
          or any other in history { accounts_for(other.paper, was.paper, line) }
      }
    }
  }

  restored = restore(history, released)
  Release {
    restored: standing_ids(restored).filter(id => released.has(id)),
    taken_over: history.flat_map(was => {
      was.paper.lines
        .filter(line => released.has(line.id))
        .filter_map(line => first_to_supersede(history, was.paper, line))
    }),
    clashes: clashes_with_released(restored, released),
  }
}
