// Carries payments from superseded bills onto their replacements. A payment stays on record against
// the bill that it was made on, and this works out afresh where the money now counts.
import ./ordering { is_ascending }
import ./values { Money }

// A bill whose payments are carried: an approved one, or a paid pending one that an approved bill
// cancels. It's in a list that has each bill before its replacements.
pub data Debt {
  total: Money,
  owed: Money?,  // The sum of its lines that stand, or none if no line does.
  paid: Money,
  replacements: List<Size>,  // Positions in the list, earliest first.
}

pub data Move { from: Size, to: Size, amount: Money }

// `counted` has what counts as paid on each bill.
pub data Outcome { counted: List<Money>, moves: List<Move> }

// What a bill that has a replacement passes on. While any of its lines stand, it pays those first.
fn Debt.surplus(self, counted: Money) -> Money {
  owed = @owed else return counted
  max(counted - max(owed, 0), 0)
}

pub spec fn net_carried(moves: [Move], at: Int) -> Money {
  moves.sum(move => if move.to == at { move.amount } else { 0 })
    - moves.sum(move => if move.from == at { move.amount } else { 0 })
}

// What was carried to a bill by those before `end`.
spec fn carried_in(moves: [Move], to: Int, end: Int) -> Money {
  moves.sum(move => if move.to == to and move.from < end { move.amount } else { 0 })
}

// What a bill carried to those before `end`.
spec fn carried_out(moves: [Move], from: Int, end: Int) -> Money {
  moves.sum(move => if move.from == from and move.to < end { move.amount } else { 0 })
}

spec fn carried(moves: [Move], from: Int, to: Int) -> Money {
  moves.sum(move => if move.from == from and move.to == to { move.amount } else { 0 })
}

spec fn is_cleared(debt: Debt, counted: Money) -> Bool {
  debt.replacements.is_empty() or match debt.owed {
    none => counted == 0
    some(owed) => counted <= max(owed, 0)
  }
}

// How much a bill should keep of all that reached it.
spec fn keeps(debt: Debt, received: Money) -> Money {
  if debt.replacements.is_empty() { return received }
  owed = debt.owed else return 0
  min(received, max(owed, 0))
}

// Whether one of a bill's replacements got what it should. Each in turn is paid up to its total,
// counting its own payments and what earlier bills carried to it, and the last takes what's left.
spec fn has_share(debts: [Debt], moves: [Move], from: Int, to: Int) -> Bool {
  if not (0 <= from < to < debts.size) { return false }
  received = debts[from].paid + carried_in(moves, from, from)
  left = received - keeps(debts[from], received) - carried_out(moves, from, to)
  room = debts[to].total - debts[to].paid - carried_in(moves, to, from)
  is_last = every other in debts[from].replacements { other <= to }
  carried(moves, from, to) == if is_last { left } else { max(min(left, room), 0) }
}

pub fn pass_on(debts: [Debt]) -> Outcome {
  require every at, debt in debts {
    every to in debt.replacements { at < to < debts.size }
  }

  proved require every debt in debts { is_ascending(debt.replacements) }

  // Not a cent is lost or made up.
  claim result.counted.size == debts.size and result.counted.sum() == debts.sum(debt => debt.paid)

  // A canceled bill keeps nothing, and one that's partly superseded no more than it still charges.
  claim every at, debt in debts { is_cleared(debt, result.counted[at]) }

  // Nor does it pass on money that its own lines need.
  claim every at, debt in debts {
    result.counted[at] == keeps(debt, debt.paid + carried_in(result.moves, at, at))
  }

  claim every from, debt in debts {
    every to in debt.replacements { has_share(debts, result.moves, from, to) }
  }

  // Money only goes from a bill to its replacement, and the moves account for all of it.
  claim every move in result.moves {
    move.from < debts.size and debts[move.from].replacements.has(move.to)
  }

  claim every at, debt in debts {
    result.counted[at] == debt.paid + net_carried(result.moves, at)
  }

  var counted = debts.map(debt => debt.paid), moves = List<Move>()
  for from, debt in debts {
    // Money only moves forward, so a bill that has been cleared stays so.
    invariant counted.size == debts.size
      and every at in 0..from { is_cleared(debts[at], counted[at]) }
    invariant every move in moves { move.from < from and move.from < move.to }
    invariant every at in from..debts.size {
      counted[at] == debts[at].paid + carried_in(moves, at, from)
    }

    invariant every at in 0..from {
      counted[at] == keeps(debts[at], debts[at].paid + carried_in(moves, at, at))
    }

    invariant every at in 0..from {
      every to in debts[at].replacements { has_share(debts, moves, at, to) }
    }

    spec received = counted[from]
    for rank, to in debt.replacements {
      invariant every at in 0..debts.size { counted[at] == debts[at].paid + net_carried(moves, at) }
      invariant rank < debt.replacements.size or is_cleared(debt, counted[from])
      invariant every move in moves {
        move.from < move.to
          and (move.from < from
            or (move.from == from and move.to < (debt.replacements.get(rank) else debts.size)))
      }

      invariant received == debt.paid + carried_in(moves, from, from)
      invariant every at in from + 1..debts.size {
        counted[at] == debts[at].paid + carried_in(moves, at, from + 1)
      }

      invariant counted[from] == received - carried_out(moves, from, debts.size)
      invariant keeps(debt, counted[from]) == keeps(debt, received)
      invariant rank < debt.replacements.size or counted[from] == keeps(debt, received)
      invariant every at in 0..from {
        counted[at] == keeps(debts[at], debts[at].paid + carried_in(moves, at, at))
      }

      invariant every at in 0..from {
        every other in debts[at].replacements { has_share(debts, moves, at, other) }
      }

      invariant every i in 0..rank { has_share(debts, moves, from, debt.replacements[i]) }

      prove carried_out(moves, from, to) == carried_out(moves, from, debts.size)
      prove carried_in(moves, to, from) == carried_in(moves, to, from + 1)
      prove carried(moves, from, to) == 0

      // If there are several, each is paid up to its total, and the last takes what's left.
      surplus = debt.surplus(counted[from])
      is_last = rank == debt.replacements.size - 1
      amount = if is_last { surplus } else { max(min(surplus, debts[to].total - counted[to]), 0) }
      if amount != 0 {
        counted[from] -= amount
        counted[to] += amount
        moves.push(Move { from, to, amount })
      }
    }
  }

  Outcome { counted, moves }
}
