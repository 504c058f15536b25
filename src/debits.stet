// Payments on pending bills. They all count in the report's totals. Once an approved bill cancels
// the pending one they're carried, and until then they wait, and hold other bills (holds.stet).
//
// `loaded` has a building's approved bills, and the pending ones that are paid.
import ./balances { Sums }
import ./values { Money }

spec fn is_carried(loaded: [Sums], it: Sums) -> Bool {
  it.bill.status == :approved or any by in loaded {
    by.bill.status == :approved and by.bill.cancels.has(it.bill.id.value)
  }
}

// Both lists keep the order that the bills were loaded in.
pub data Sorted { carried: List<Sums>, waiting: List<Sums> }

pub fn sort_out(take loaded: List<Sums>) -> Sorted {
  claim every it: Sums {
    result.carried.has(it) == ((old loaded).has(it) and is_carried(old loaded, it))
  }

  claim every it: Sums {
    result.waiting.has(it) == ((old loaded).has(it) and not result.carried.has(it))
  }

  var canceled = Set<Int>()
  for done, it in loaded {
    invariant every id: Int {
      canceled.has(id) == any i in 0..done {
        loaded[i].bill.status == :approved and loaded[i].bill.cancels.has(id)
      }
    }

    if it.bill.status == :approved { canceled.extend(it.bill.cancels) }
  }

  waiting = loaded.filter(it => it.bill.status != :approved and not canceled.has(it.bill.id.value))
  loaded.retain(it => it.bill.status == :approved or canceled.has(it.bill.id.value))
  Sorted { carried: loaded, waiting }
}

// What a utility was paid on pending bills, which have no balance of their own.
pub data Advance { utility_id: Int, paid: Money }

// These are in order of utility, and none is zero.
pub fn Sorted.advances(self) -> List<Advance> {
  (@carried.filter(it => it.bill.status == :pending) + @waiting)
    .group_by(it => it.bill.utility_id)
    .map((utility_id, own) => Advance { utility_id, paid: own.sum(it => it.paid) })
    .filter(it => it.paid != 0)
    .sorted_by(it => it.utility_id)
}
