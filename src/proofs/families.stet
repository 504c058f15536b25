// What the proofs about families rest on.
part of families

// Whether `waiting` has each family's bills from `start` on that have something left, latest first.
spec fn are_waiting(waiting: [List<Size>], family: [Size], left: [Money], start: Int) -> Bool {
  waiting.size == family.size == left.size
    and start >= 0
    and (every at in start..left.size {
      left[at] <= 0 or (family[at] < waiting.size and waiting[family[at]].has(at))
    })
    and every first, own in waiting {
      every j, at in own {
        start <= at < left.size
          and family[at] == first
          and left[at] > 0
          and every i in 0..j { own[i] > at }
      }
    }
}

// Whatever each bill shares with its replacements, such as its utility, it shares with its family.
pub proof fn kin_stay_together(debts: [Debt], groups: List<Int>, a: Int, b: Int) {
  require keeps_together(debts, groups) and are_kin(debts, a, b)
  claim groups[a] == groups[b]
}

spec fn carried_into(moves: [Move], family: [Size], first: Int) -> Int {
  range_list(0, family.size)
    .sum(at => if family[at] == first { net_carried(moves, at).units } else { 0 })
}

// Moves within families bring nothing into any of them, and take nothing out.
proof fn moves_cancel_out(moves: [Move], family: [Size], first: Int) {
  require every move in moves {
    move.from < family.size and move.to < family.size and family[move.from] == family[move.to]
  }

  claim carried_into(moves, family, first) == 0

  if moves.last() is some(last) {
    before = moves[..moves.size - 1]
    moves_cancel_out(before, family, first)
    all = range_list(0, family.size)

    sum_differs_at(
      all,
      last.to,
      at => if family[at] == first { net_carried(before, at).units } else { 0 },
      at => if family[at] == first {
        net_carried(before, at).units + if at == last.to { last.amount.units } else { 0 }
      } else {
        0
      },
    )
    sum_differs_at(
      all,
      last.from,
      at => if family[at] == first { net_carried(moves, at).units } else { 0 },
      at => if family[at] == first {
        net_carried(before, at).units + if at == last.to { last.amount.units } else { 0 }
      } else {
        0
      },
    )
  }
}
