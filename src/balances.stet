// Works out what's left to pay on each bill of a building. replacements.stet says where each bill's
// payments go, and families.stet moves them.
//
// `sums` has the bills whose payments are carried, in order of issue. That puts each before any
// that can replace it.
import json { Json }
import sql { Row }
import ./bills { Bill, Line }
import ./carry { Debt }
import ./families
import ./filing
import ./ordering { is_ascending }
import ./replacements { Paper }
import ./slips { Slips }
import ./values { Money }

// Money that came from another bill, or went to it.
pub data Carried is Json { bill_id: Int, amount: Money }

pub data Balance is Json {
  bill_id: Int,
  utility_id: Int,
  owed: Money,  // The sum of its lines that stand.
  paid_directly: Money,
  carried_in: List<Carried> = [],
  carried_out: List<Carried> = [],
  left_to_pay: Money,  // If it's negative, the utility owes that much.
}

// A bill, with what its lines and payments come to. `owed` is none if no line stands.
pub data Sums is Row { bill: Bill, owed: Money?, paid: Money, superseded_by: List<Int> }

pub fn as_papers(sums: [Sums], lines: [Line], mistyped: Slips) -> List<Paper> {
  claim result.size == sums.size and every at, it in sums {
    result[at].bill == filing.as_entered(sums.map(each => each.bill), lines, mistyped)[at]
      and result[at].is_approved == (it.bill.status == :approved)
  }

  var papers = List<Paper>()
  papers.reserve(sums.size)
  for at, bill in take filing.as_entered(sums.map(it => it.bill), lines, mistyped) {
    papers.push(Paper { bill, is_approved: sums[at].bill.status == :approved })
  }

  papers
}

spec fn can_replace(sums: [Sums], at: Int, to: Int) -> Bool {
  0 <= at < to < sums.size
    and sums[to].bill.status == :approved
    and sums[to].bill.utility_id == sums[at].bill.utility_id
}

spec fn is_canceled_by(sums: [Sums], at: Int, to: Int) -> Bool {
  can_replace(sums, at, to) and sums[to].bill.cancels.has(sums[at].bill.id.value)
}

fn as_debts(sums: [Sums], lines: [Line], mistyped: Slips) -> List<Debt> {
  claim result.size == sums.size and every at, it in sums {
    result[at].total == it.bill.total and result[at].owed == it.owed and result[at].paid == it.paid
  }

  claim every at, debt in result {
    is_ascending(debt.replacements) and every to: Size {
      debt.replacements.has(to)
        == replacements.replaces(as_papers(sums, lines, mistyped), sums[at].superseded_by, at, to)
    }
  }

  // Money never goes to another utility, or to a pending bill.
  claim every at, debt in result {
    every to in debt.replacements { can_replace(sums, at, to) }
  }

  // No cancellation is passed over, and unless there is one, nor is a bill that superseded a line.
  claim every at, debt in result {
    every to in 0..sums.size {
      if is_canceled_by(sums, at, to) { debt.replacements.has(to) }
    }
  }

  claim every at, debt in result {
    (any by in 0..sums.size { is_canceled_by(sums, at, by) }) or every to, other in sums {
      debt.replacements.has(to)
        == (can_replace(sums, at, to) and sums[at].superseded_by.has(other.bill.id.value))
    }
  }

  // A mistyped bill's lines bring it no canceled bill's money, and send its own nowhere.
  claim every at, debt in result {
    (every by in 0..sums.size { not is_canceled_by(sums, at, by) })
      or every to in debt.replacements {
        is_canceled_by(sums, at, to)
          or not (mistyped.has(sums[at].bill.id.value) or mistyped.has(sums[to].bill.id.value))
      }
  }

  papers = as_papers(sums, lines, mistyped)
  found = replacements.of_all(papers, sums.map(it => it.superseded_by))
  prove every at in 0..papers.size {
    every to in 0..papers.size {
      is_canceled_by(sums, at, to) == replacements.cancels(papers, at, to)
    }
  }

  prove every at, own in found {
    every to in own {
      if replacements.is_canceled(papers, at) and not replacements.cancels(papers, at, to) {
        not (mistyped.has(papers[at].bill.id) or mistyped.has(papers[to].bill.id))
      }
    }
  } by {
    replacements.heirs_have_lines(papers, sums[at].superseded_by, at, to)
  }

  List.filled_by(sums.size, at => {
    it = sums[at]
    Debt { total: it.bill.total, owed: it.owed, paid: it.paid, replacements: found[at] }
  })
}

spec fn unpaid(it: Sums) -> Money { (it.owed else 0) - it.paid }

fn work_out(sums: [Sums], lines: [Line], mistyped: Slips) -> List<Balance> {
  claim result.size == sums.size and every at, it in sums {
    result[at].bill_id == it.bill.id.value
      and result[at].utility_id == it.bill.utility_id
      and result[at].owed == (it.owed else 0)
      and result[at].paid_directly == it.paid
  }

  // What a bill shows as carried explains what's left to pay on it.
  claim every it in result {
    it.left_to_pay
      == it.owed
        - it.paid_directly
        - it.carried_in.sum(each => each.amount)
        + it.carried_out.sum(each => each.amount)
  }

  claim every at, it in result {
    it.left_to_pay == families.carry_and_share(as_debts(sums, lines, mistyped)).left[at]
  }

  // No bill has something left to pay while another in its family holds a credit.
  claim every a, asking in result {
    every b, in_credit in result {
      if families.are_kin(as_debts(sums, lines, mistyped), a, b) {
        not (asking.left_to_pay > 0 and in_credit.left_to_pay < 0)
      }
    }
  }

  // Carrying changes neither the building's balance, nor its balance with any one utility.
  claim result.sum(it => it.left_to_pay) == sums.sum(it => unpaid(it))
  claim every utility_id: Int {
    result.sum(it => if it.utility_id == utility_id { it.left_to_pay } else { 0 })
      == sums.sum(it => if it.bill.utility_id == utility_id { unpaid(it) } else { 0 })
  }

  // Nothing is left on a canceled bill, once none of its lines stand.
  claim every at, it in sums {
    every to in 0..sums.size {
      if it.owed is none and is_canceled_by(sums, at, to) { result[at].left_to_pay == 0 }
    }
  }

  debts = as_debts(sums, lines, mistyped)
  shared = families.carry_and_share(debts)
  spec utilities = sums.map(it => it.bill.utility_id)
  prove families.keeps_together(debts, utilities)
  var found = sums.map(it => Balance {
    bill_id: it.bill.id.value,
    utility_id: it.bill.utility_id,
    owed: it.owed else 0,
    paid_directly: it.paid,
    left_to_pay: (it.owed else 0) - it.paid,
  })

  for done, move in shared.moves {
    invariant found.size == sums.size and every at, it in sums {
      found[at].bill_id == it.bill.id.value
        and found[at].utility_id == it.bill.utility_id
        and found[at].owed == (it.owed else 0)
        and found[at].paid_directly == it.paid
        and found[at].left_to_pay == unpaid(it) - carry.net_carried(shared.moves[..done], at)
    }

    invariant every it in found {
      it.left_to_pay
        == it.owed
          - it.paid_directly
          - it.carried_in.sum(each => each.amount)
          + it.carried_out.sum(each => each.amount)
    }

    proof families.kin_stay_together(debts, utilities, move.from, move.to)
    prove sums[move.from].bill.utility_id == sums[move.to].bill.utility_id
    (from, to) = (found[move.from].bill_id, found[move.to].bill_id)
    found[move.from].carried_out.push(Carried { bill_id: to, amount: move.amount })
    found[move.from].left_to_pay += move.amount
    found[move.to].carried_in.push(Carried { bill_id: from, amount: move.amount })
    found[move.to].left_to_pay -= move.amount
  }

  prove every at, it in found { it.left_to_pay == shared.left[at] }
  found
}

// A pending bill has no balance, and only passes its payments on.
pub fn of_approved(sums: [Sums], lines: [Line], mistyped: Slips) -> List<Balance> {
  claim every it: Balance {
    result.has(it) == any at, own in work_out(sums, lines, mistyped) {
      own == it and sums[at].bill.status == :approved
    }
  }

  all = work_out(sums, lines, mistyped)
  var found = List<Balance>()
  found.reserve(all.size)
  for at, balance in take all {
    if sums[at].bill.status == :approved { found.push(balance) }
  }

  found
}
