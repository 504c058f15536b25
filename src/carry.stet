// Carries payments from superseded bills onto their replacements. A payment stays on record against
// the bill that it was made on, and this works out afresh where the money now counts.
import ./values { Money }

// An approved bill, in a list that has each bill before its replacements.
pub data Debt {
  total: Money,
  owed: Money?,  // The sum of its lines that stand, or none if no line does.
  paid: Money,
  replacements: List<Size>,  // Positions in the list, earliest first.
}

pub data Move { from: Size, to: Size, amount: Money }

// `held` has what counts as paid on each bill.
pub data Settlement { held: List<Money>, moves: List<Move> }

// What a bill that has a replacement passes on. While any of its lines stand, it pays those first.
fn Debt.surplus(self, held: Money) -> Money {
  owed = @owed else return held
  max(held - max(owed, 0), 0)
}

spec fn net_carried(moves: [Move], at: Int) -> Money {
  moves.sum(move => if move.to == at { move.amount } else { 0 })
    - moves.sum(move => if move.from == at { move.amount } else { 0 })
}

spec fn is_cleared(debt: Debt, held: Money) -> Bool {
  debt.replacements.is_empty() or match debt.owed {
    none => held == 0
    some(owed) => held <= max(owed, 0)
  }
}

pub fn settle(debts: [Debt]) -> Settlement {
  require every at, debt in debts {
    every to in debt.replacements { at < to < debts.size }
  }

  // Not a cent is lost or made up.
  claim result.held.size == debts.size and result.held.sum() == debts.sum(debt => debt.paid)

  // A canceled bill keeps nothing, and one that's partly superseded no more than it still charges.
  claim every at, debt in debts { is_cleared(debt, result.held[at]) }

  // Money only goes from a bill to its replacement, and the moves account for all of it.
  claim every move in result.moves {
    move.from < debts.size and debts[move.from].replacements.has(move.to)
  }

  claim every at, debt in debts { result.held[at] == debt.paid + net_carried(result.moves, at) }

  var held = debts.map(debt => debt.paid), moves = List<Move>()
  for from, debt in debts {
    // Money only moves forward, so a bill that has been cleared stays so.
    invariant held.size == debts.size and every at in 0..from { is_cleared(debts[at], held[at]) }

    for rank, to in debt.replacements {
      invariant every at in 0..debts.size { held[at] == debts[at].paid + net_carried(moves, at) }
      invariant rank < debt.replacements.size or is_cleared(debt, held[from])

      // If there are several, each is paid up to its total, and the last takes what's left.
      surplus = debt.surplus(held[from])
      is_last = rank == debt.replacements.size - 1
      amount = if is_last { surplus } else { max(min(surplus, debts[to].total - held[to]), 0) }
      if amount != 0 {
        held[from] -= amount
        held[to] += amount
        moves.push(Move { from, to, amount })
      }
    }
  }

  Settlement { held, moves }
}
