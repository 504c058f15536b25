// A bill and its replacements are one family, and so are families that share a bill. A bill is
// named by its position in order of issue.
import ./carry { Debt }

// Whether each bill is in the same group as its replacements.
pub spec fn keeps_together(debts: [Debt], groups: [Int]) -> Bool {
  groups.size == debts.size and every at, debt in debts {
    every to in debt.replacements { to < groups.size and groups[to] == groups[at] }
  }
}

// Two bills are of one family if no such grouping can part them.
pub spec fn are_kin(debts: [Debt], a: Int, b: Int) -> Bool {
  0 <= a < debts.size and 0 <= b < debts.size and every groups: List<Int> {
    if keeps_together(debts, groups) { groups[a] == groups[b] }
  }
}
