// Splits a settlement into a part for each bill that it pays, or whose credit it draws on.
//
// `balances` has a building's approved bills, in order of issue. `due` has what's left to pay on
// each, which is negative for a credit.
import json { Json }
import sql { Row }
import ./balances { Balance }
import ./holds { Holds }
import ./values { Money }

spec fn sum_above_zero(amounts: [Money]) -> Money {
  amounts.sum(it => if it > 0 { it } else { 0 })
}

spec fn sum_below_zero(amounts: [Money]) -> Money {
  amounts.sum(it => if it < 0 { it } else { 0 })
}

pub fn to_pay(due: [Money]) -> Money {
  claim result == sum_above_zero(due)

  due.sum(left => max(left, 0))
}

pub fn credit(due: [Money]) -> Money {
  claim result == -sum_below_zero(due)

  -due.sum(left => min(left, 0))
}

// Whether that takes a bill toward zero, and not past it.
spec fn is_within(share: Money, left: Money) -> Bool { min(left, 0) <= share <= max(left, 0) }

// Whether each bill is paid in full before the next, and each credit is drawn in the same way.
spec fn are_in_turn(shares: [Money], due: [Money]) -> Bool {
  shares.size == due.size and every later, share in shares {
    every at in 0..later {
      if (share > 0 and due[at] > 0) or (share < 0 and due[at] < 0) { shares[at] == due[at] }
    }
  }
}

// What each bill is paid, which is negative for credit drawn.
fn share_out(due: [Money], amount: Money) -> List<Money> {
  proved require sum_below_zero(due) <= amount <= sum_above_zero(due)

  claim result.size == due.size and every at, left in due { is_within(result[at], left) }
  claim result.sum() == amount

  // The money goes first, and credit covers what it can of the rest.
  claim sum_above_zero(result) == min(sum_above_zero(due), amount - sum_below_zero(due))

  claim are_in_turn(result, due)

  paid = min(to_pay(due), amount + credit(due))
  var to_give = paid, to_draw = paid - amount, shares = List<Money>()
  for done, left in due {
    invariant shares.size == done and every at in 0..done { is_within(shares[at], due[at]) }
    invariant 0 <= to_give <= sum_above_zero(due[done..])
    invariant 0 <= to_draw <= -sum_below_zero(due[done..])
    invariant sum_above_zero(shares) + to_give == paid
    invariant shares.sum() + to_give - to_draw == amount
    invariant every at in 0..done {
      if (to_give > 0 and due[at] > 0) or (to_draw > 0 and due[at] < 0) { shares[at] == due[at] }
    }

    share = if left > 0 { min(left, to_give) } else { max(left, -to_draw) }
    if left > 0 { to_give -= share } else { to_draw += share }
    shares.push(share)
  }

  shares
}

pub data Request { utility_id: Int, amount: Money, bills: List<Int>? = none }

spec fn is_included(bill: Balance, request: Request) -> Bool {
  bill.utility_id == request.utility_id
    and (request.bills is none or (request.bills is some(ids) and ids.has(bill.bill_id)))
}

// Nothing is due on a bill that doesn't take part.
spec fn due_on(balances: [Balance], request: Request) -> [Money] {
  balances.map(bill => if is_included(bill, request) { bill.left_to_pay } else { 0 })
}

fn Request.due(self, balances: [Balance]) -> List<Money> {
  claim result == due_on(balances, self)

  balances.map(bill => {
    is_left_out = @bills is some(ids) and not ids.has(bill.bill_id)
    if is_left_out or bill.utility_id != @utility_id { 0 } else { bill.left_to_pay }
  })
}

spec fn is_listed_well(request: Request, balances: [Balance]) -> Bool {
  ids = request.bills else return true
  1 <= ids.size <= 500 and every at, id in ids {
    not ids[..at].has(id)
      and any bill in balances { bill.bill_id == id and bill.utility_id == request.utility_id }
  }
}

fn Request.has_wrong_bill(self, balances: [Balance]) -> Bool {
  claim result == not is_listed_well(self, balances)

  ids = @bills else return false
  if not (1 <= ids.size <= 500) { return true }
  own = Set.of(balances.filter(bill => bill.utility_id == @utility_id).map(bill => bill.bill_id))
  any at, id in ids { ids[..at].has(id) or not own.has(id) }
}

spec fn is_held_by(held_by: Holds, bill_id: Int, by: Int) -> Bool {
  held_by.get(bill_id) is some(ids) and ids.has(by)
}

// Whether that pending bill holds one that takes part.
spec fn is_holder(balances: [Balance], request: Request, held_by: Holds, by: Int) -> Bool {
  any bill in balances {
    is_included(bill, request) and bill.left_to_pay != 0 and is_held_by(held_by, bill.bill_id, by)
  }
}

fn Request.first_holder(self, balances: [Balance], held_by: Holds) -> Int? {
  claim if result is some(by) { is_holder(balances, self, held_by, by) }
  claim if result is none {
    every by: Int { not is_holder(balances, self, held_by, by) }
  }

  due = @due(balances)
  for at, bill in balances {
    if due[at] != 0 and held_by.get(bill.bill_id) is some(ids) and ids.first() is some(by) {
      return by
    }
  }

  none
}

// `held` has a pending bill's id, and the two that are for too much have the limit.
pub type Refusal =
  | wrong_bill
  | already_entered
  | held(Int)
  | over_to_pay(Money)
  | over_credit(Money)
  | nothing_to_settle

pub fn refusal(
  balances: [Balance],
  request: Request,
  is_reference_used: Bool,
  held_by: Holds,
) -> Refusal? {
  claim {
    (amount, due) = (request.amount, due_on(balances, request))
    (least, most) = (sum_below_zero(due), sum_above_zero(due))
    is_new = is_listed_well(request, balances) and not is_reference_used
    is_free = is_new and every by: Int { not is_holder(balances, request, held_by, by) }
    is_idle = amount == 0 and (least == 0 or most == 0)
    match result {
      some(:wrong_bill) => not is_listed_well(request, balances)
      some(:already_entered) => is_listed_well(request, balances) and is_reference_used
      some(:held(by)) => is_new and is_holder(balances, request, held_by, by)
      some(:over_to_pay(limit)) => is_free and amount > most and limit == most
      some(:over_credit(limit)) => is_free and amount < least and limit == -least
      some(:nothing_to_settle) => is_free and is_idle
      none => is_free and least <= amount <= most and not is_idle
    }
  }

  if request.has_wrong_bill(balances) { return :wrong_bill }
  if is_reference_used { return :already_entered }
  if request.first_holder(balances, held_by) is some(by) { return :held(by) }

  due = request.due(balances)
  if request.amount > to_pay(due) { return :over_to_pay(to_pay(due)) }
  if -request.amount > credit(due) { return :over_credit(credit(due)) }
  if request.amount == 0 and min(to_pay(due), credit(due)) == 0 { return :nothing_to_settle }
  none
}

pub data Part is Json, Row { bill_id: Int, amount: Money }

// The shares before `end` that aren't zero, in order of issue.
spec fn as_parts(balances: [Balance], shares: [Money], end: Int) -> [Part] {
  if not (0 < end <= balances.size == shares.size) { return [] }
  last = Part { bill_id: balances[end - 1].bill_id, amount: shares[end - 1] }
  as_parts(balances, shares, end - 1) + if last.amount == 0 { [] } else { [last] }
}

// Whether those bills get no more than is left to pay on them, and give no more than their credit.
spec fn stays_within(parts: [Part], balances: [Balance], ids: Set<Int>) -> Bool {
  balances.sum(it => if ids.has(it.bill_id) { min(it.left_to_pay, 0) } else { 0 })
    <= parts.sum(it => if ids.has(it.bill_id) { it.amount } else { 0 })
    <= balances.sum(it => if ids.has(it.bill_id) { max(it.left_to_pay, 0) } else { 0 })
}

pub fn split(balances: [Balance], request: Request) -> List<Part> {
  spec due = due_on(balances, request)
  proved require sum_below_zero(due) <= request.amount <= sum_above_zero(due)

  claim result.sum(part => part.amount) == request.amount
  claim result.is_empty()
    == (request.amount == 0 and (sum_below_zero(due) == 0 or sum_above_zero(due) == 0))

  claim result
    == as_parts(balances, share_out(request.due(balances), request.amount), balances.size)

  // A part only goes to an open bill of this utility that wasn't left out.
  claim every part in result {
    part.amount != 0 and any bill in balances {
      bill.bill_id == part.bill_id
        and is_included(bill, request)
        and is_within(part.amount, bill.left_to_pay)
    }
  }

  // No family has both a credit and something to pay (balances.work_out), so none goes past zero.
  claim every family: Set<Int> { stays_within(result, balances, family) }

  shares = share_out(request.due(balances), request.amount)
  var found = List<Part>()
  for done, bill in balances {
    invariant found == as_parts(balances, shares, done)
    invariant every family: Set<Int> { stays_within(found, balances[..done], family) }

    if shares[done] != 0 {
      found.push(Part { bill_id: bill.bill_id, amount: shares[done] })
    }
  }

  found
}

// A settlement that isn't refused never pays, or draws on, a bill that a debit may have paid.
pub proof fn no_part_is_held(balances: [Balance], request: Request, is_used: Bool, held_by: Holds) {
  require refusal(balances, request, is_used, held_by) is none
  claim every part in split(balances, request) {
    every by: Int { not is_held_by(held_by, part.bill_id, by) }
  }
}
