// Once payments have been carried, a credit pays the other bills of its family. A bill and its
// replacements are one family, and so are families that share a bill.
//
// A bill is named by its position in order of issue.
part proofs/families

import graph { UnionFind }
import ./carry { Debt, Move, net_carried }
import ./ordering { is_ascending }
import ./values { Money }

// Whether each bill is in the same group as its replacements.
pub spec fn keeps_together(debts: [Debt], groups: [Int]) -> Bool {
  groups.size == debts.size and every at, debt in debts {
    every to in debt.replacements { to < groups.size and groups[to] == groups[at] }
  }
}

// Two bills are of one family if no such grouping can part them.
pub spec fn are_kin(debts: [Debt], a: Int, b: Int) -> Bool {
  0 <= a < debts.size and 0 <= b < debts.size and every groups: List<Int> {
    if keeps_together(debts, groups) { groups[a] == groups[b] }
  }
}

// Each bill's family, which is named by its first bill.
fn of_all(debts: [Debt]) -> List<Size> {
  proved require every debt in debts {
    every to in debt.replacements { to < debts.size }
  }

  claim result.size == debts.size and every first in result { first < debts.size }
  claim every a in 0..debts.size {
    every b in 0..debts.size { (result[a] == result[b]) == are_kin(debts, a, b) }
  }

  var joined = UnionFind.new()
  for at, debt in debts {
    for to in debt.replacements {
      invariant every k in 0..debts.size { are_kin(debts, k, joined.smallest_in_set(k)) }
      invariant every i in 0..at {
        every other in debts[i].replacements {
          joined.smallest_in_set(other) == joined.smallest_in_set(i)
        }
      }

      _ = joined.union(at, to)
    }
  }

  joined.labels(debts.size)
}

// `left` has what's then left to pay on each bill.
pub data Shared { left: List<Money>, moves: List<Move> }

// Whether a bill is no further from zero than it was, and hasn't gone past that.
spec fn is_nearer(left: Money, due: Money) -> Bool { min(due, 0) <= left <= max(due, 0) }

// Whether a credit paid a bill of its family, with no earlier credit or debt there left waiting.
spec fn is_in_turn(move: Move, due: [Money], family: [Size], left: [Money]) -> Bool {
  Move { from, to, amount } = move
  due.size == family.size == left.size
    and from < due.size
    and to < due.size
    and family[from] == family[to]
    and due[from] < 0
    and due[to] > 0
    and amount > 0
    and (every at in 0..from { family[at] != family[from] or left[at] >= 0 })
    and (every at in 0..to { family[at] != family[from] or left[at] <= 0 })
}

// Whether the moves are in order of giver and then of taker, and a family's takers come in order.
spec fn are_in_order(moves: [Move], family: [Size]) -> Bool {
  every j, second in moves {
    every i in 0..j {
      (moves[i].from < second.from or (moves[i].from == second.from and moves[i].to < second.to))
        and (family.get(moves[i].from) != family.get(second.from) or moves[i].to <= second.to)
    }
  }
}

// `due` has what's left to pay on each bill, which is negative for a credit.
fn share_credits(due: [Money], family: [Size]) -> Shared {
  proved require family.size == due.size and every first in family { first < due.size }

  // The moves account for every change.
  claim result.left.size == due.size and every at, left in result.left {
    left == due[at] - net_carried(result.moves, at) and is_nearer(left, due[at])
  }

  claim every move in result.moves { is_in_turn(move, due, family, result.left) }
  claim are_in_order(result.moves, family)

  // No family is left with both a credit and something to pay.
  claim every a, asking in result.left {
    every b, in_credit in result.left {
      not (family[a] == family[b] and asking > 0 and in_credit < 0)
    }
  }

  // Each family's bills that have something left to pay, with the earliest on top.
  var waiting = List.filled(due.size, List<Size>())
  for at in reverse 0..due.size {
    invariant are_waiting(waiting, family, due, at)

    if due[at] > 0 { waiting[family[at]].push(at) }
  }

  var left = copy due, moves = List<Move>()
  for from in 0..due.size {
    invariant are_waiting(waiting, family, left, 0)
    invariant are_in_order(moves, family)

    while left[from] < 0 {
      // So the top of a family's stack is always its earliest bill with something left to pay.
      invariant are_waiting(waiting, family, left, 0)
      invariant every at in 0..due.size {
        left[at] == due[at] - net_carried(moves, at) and is_nearer(left[at], due[at])
      }

      invariant every at in 0..from { left[at] >= 0 or waiting[family[at]].is_empty() }
      invariant every move in moves { move.from <= from and is_in_turn(move, due, family, left) }
      invariant every move in moves { move.from < from or left[from] == 0 or left[move.to] == 0 }

      to = waiting[family[from]].last() else break
      amount = min(-left[from], left[to])
      left[from] += amount
      left[to] -= amount
      moves.push(Move { from, to, amount })
      if left[to] == 0 { _ = waiting[family[from]].pop() }
    }
  }

  Shared { left, moves }
}

fn left_after(debts: [Debt], carried: carry.Outcome) -> List<Money> {
  proved require carried.counted.size == debts.size
  claim result.size == debts.size
    and every at, debt in debts { result[at] == (debt.owed else 0) - carried.counted[at] }

  List.filled_by(debts.size, at => (debts[at].owed else 0) - carried.counted[at])
}

spec fn unpaid(debt: Debt) -> Money { (debt.owed else 0) - debt.paid }

// How much less is left to pay in a bill's family than was unpaid there.
spec fn family_gain(debts: [Debt], left: [Money], member: Int) -> Money {
  range_list(0, debts.size).sum(at => if are_kin(debts, member, at) {
    unpaid(debts[at]) - (left.get(at) else 0)
  } else {
    0
  })
}

// Carries the payments, and then shares the credits that are left.
pub fn carry_and_share(debts: [Debt]) -> Shared {
  proved require every at, debt in debts {
    is_ascending(debt.replacements) and every to in debt.replacements { at < to < debts.size }
  }

  claim {
    first = carry.pass_on(debts)
    second = share_credits(left_after(debts, first), of_all(debts))
    result.left == second.left and result.moves == first.moves + second.moves
  }

  claim result.left.size == debts.size and every at, debt in debts {
    result.left[at] == unpaid(debt) - net_carried(result.moves, at)
  }

  // No bill has something left to pay while another in its family holds a credit.
  claim every a, asking in result.left {
    every b, in_credit in result.left {
      not (are_kin(debts, a, b) and asking > 0 and in_credit < 0)
    }
  }

  // Money never leaves a family.
  claim every move in result.moves { are_kin(debts, move.from, move.to) }
  claim every member in 0..debts.size { family_gain(debts, result.left, member) == 0 }

  // Nor does any come back to a bill that's wholly replaced.
  claim every at, debt in debts {
    if debt.owed is none and not debt.replacements.is_empty() { result.left[at] == 0 }
  }

  (carried, family) = (carry.pass_on(debts), of_all(debts))
  shared = share_credits(left_after(debts, carried), family)
  prove every move in carried.moves { are_kin(debts, move.from, move.to) }
  prove every move in shared.moves { are_kin(debts, move.from, move.to) }
  whole = Shared { left: shared.left, moves: carried.moves + shared.moves }
  prove every move in whole.moves { are_kin(debts, move.from, move.to) }
  prove every at, debt in debts {
    whole.left[at] == unpaid(debt) - net_carried(whole.moves, at)
  }

  prove every member in 0..debts.size { family_gain(debts, whole.left, member) == 0 } by {
    moves_cancel_out(whole.moves, family, family[member])
  }

  whole
}
