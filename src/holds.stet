// A debit on a pending bill may be for the same charge as an open bill, so it holds that bill.
//
// `paid` has the paid pending bills whose payments aren't carried, in order of issue.
import ./cancellations
import ./history { Bill, Line, share_a_day }
import ./items { Item, Placed, is_for }
import ./ordering { in_order, is_ascending }

// For a bill's id, the pending bills that hold it. One that's missing has none.
pub type Holds = Map<Int, List<Int>>

// The rule in README.md.
spec fn holds(pending: Bill, bill: Bill) -> Bool {
  pending.utility_id == bill.utility_id
    and (pending.cancels.has(bill.id) or any line in bill.lines { charges_on(pending, line) })
}

spec fn charges_on(pending: Bill, line: Line) -> Bool {
  any other in pending.lines { share_a_day(line, other) }
}

// The paid bills' lines by meter and kind, and the positions of those that cancel each bill.
data Index { lines: Map<Item, List<Placed>>, cancelers: cancellations.Index }

spec fn has_line(lines: Map<Item, List<Placed>>, item: Item, it: Placed) -> Bool {
  lines.get(item) is some(own) and own.has(it)
}

spec fn is_index_of(index: Index, paid: [Bill]) -> Bool {
  (every item: Item {
    every it: Placed {
      has_line(index.lines, item, it)
        == (it.at < paid.size and paid[it.at].lines.has(it.line) and is_for(it.line, item))
    }
  })
    and every id: Int {
      every at: Size {
        index.cancelers.lists(id, at) == (at < paid.size and paid[at].cancels.has(id))
      }
    }
}

fn Index.new(paid: [Bill]) -> Index {
  claim is_index_of(result, paid)

  cancelers = cancellations.Index(paid.map(bill => bill.cancels))
  Index { lines: items.group_lines(paid.map(bill => bill.lines[..])), cancelers }
}

fn charging_on(_paid: [Bill], index: Index, line: Line) -> List<Size> {
  proved require is_index_of(index, _paid)
  claim every at: Size {
    result.has(at) == (at < _paid.size and charges_on(_paid[at], line))
  }

  item = Item { meter_id: line.meter_id, kind: line.kind }
  prove every at, bill in _paid {
    every other in bill.lines {
      if share_a_day(line, other) { has_line(index.lines, item, Placed { at, line: other }) }
    }
  }

  own = index.lines.get(item) else return []
  own.filter(it => line.clashes_with(it.line)).map(it => it.at)
}

// The positions of the bills that hold this one.
fn holders(paid: [Bill], index: Index, bill: Bill) -> List<Size> {
  proved require is_index_of(index, paid)
  claim is_ascending(result)
  claim every at: Size { result.has(at) == (at < paid.size and holds(paid[at], bill)) }

  var found = copy index.cancelers.naming(bill.id)
  for done, line in bill.lines {
    invariant every at: Size {
      found.has(at)
        == (index.cancelers.lists(bill.id, at)
          or (at < paid.size and any i in 0..done { charges_on(paid[at], bill.lines[i]) }))
    }

    found.append(charging_on(paid, index, line))
  }

  in_order(found.filter(at => paid[at].utility_id == bill.utility_id))
}

// For each of the open bills, the ids of those that hold it, in order of issue.
pub fn of_all(open: [Bill], paid: [Bill]) -> List<List<Int>> {
  claim result.size == open.size and every at, bill in open {
    every id: Int {
      result[at].has(id) == any by in paid { by.id == id and holds(by, bill) }
    }
  }

  index = Index(paid)
  var found = List<List<Int>>()
  for done, bill in open {
    invariant found.size == done and every at, ids in found {
      every id: Int {
        ids.has(id) == any by in paid { by.id == id and holds(by, open[at]) }
      }
    }

    found.push(holders(paid, index, bill).map(at => paid[at].id))
  }

  found
}
