// Keeps a building's bills so that one meter's can be picked without going through the rest.
import ./bills { Bill, Line }
import ./cancellations
import ./filing
import ./history { Filed }
import ./ordering { in_order, is_ascending }
import ./outlook
import ./slips { Slips }

// Whether it's the bill with that id, or cancels it.
spec fn bears_on(bill: Bill, id: Int) -> Bool { bill.id.value == id or bill.cancels.has(id) }

// `bearing` has, for a bill's id, the positions of the bills that bear on it.
pub type Shelf { pub readonly bills: List<Bill>, bearing: cancellations.Index }
  claim every id: Int {
    every at: Size {
      @bearing.lists(id, at) == (at < @bills.size and bears_on(@bills[at], id))
    }
  }

pub fn Shelf.new(take bills: List<Bill>) -> Shelf {
  claim result.bills == old bills

  bearing = cancellations.Index(bills.map(bill => bill.cancels + [bill.id.value]))
  Shelf { bills, bearing }
}

fn Shelf.places(self, lines: [Line]) -> List<Size> {
  claim is_ascending(result)
  claim every at: Size {
    result.has(at) == any line in lines { @bearing.lists(line.bill_id, at) }
  }

  ids = Set.of(lines.map(line => line.bill_id)).keys()
  var places = List<Size>()
  for done, id in ids {
    invariant every at: Size {
      places.has(at) == any i in 0..done { @bearing.lists(ids[i], at) }
    }

    places.extend(@bearing.naming(id))
  }

  in_order(places)
}

// The bills that have these lines, and those that cancel them, in the shelf's order. No other can
// matter to a meter that has just these lines (outlook.one_meter_is_enough).
fn Shelf.pick(self, lines: [Line]) -> List<Bill> {
  claim every bill: Bill {
    result.has(bill) == (@bills.has(bill) and any line in lines { bears_on(bill, line.bill_id) })
  }

  @places(lines).map(at => @bills[at])
}

// The history of the meter that has these lines, once the shelf's pending bills are fitted in.
pub fn Shelf.fit(self, lines: [Line], slips: Slips) -> List<Filed> {
  own = @pick(lines)
  outlook.as_if_approved(
    filing.as_history(own.filter(bill => bill.status == :approved), lines, slips),
    filing.as_entered(own.filter(bill => bill.status == :pending), lines, slips),
  )
}
