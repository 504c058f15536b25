// A bill whose lines stand for `owed`, even if it has replacements.
fn bill(owed: Money, paid: Money, replacements: [Size] = []) -> Debt {
  Debt { total: owed, owed, paid, replacements }
}

test "families that share a bill are one, however long the chain" {
  zigzag = [bill(0, 0, [4, 5]), bill(0, 0, [6, 7]), bill(0, 0, [5, 6]), bill(0, 0)]
  expect of_all(zigzag + [bill(0, 0), bill(0, 0), bill(0, 0), bill(0, 0)])
    == [0, 0, 0, 3, 0, 0, 0, 0]
}

test "credits pay in order of issue, and what remains stays on the last" {
  shared = share_credits([30, -50, 7, 40, -60, -5], [0, 0, 2, 0, 0, 0])
  expect shared.left == [0, 0, 7, 0, -40, -5]
  expect shared.moves == [
    Move { from: 1, to: 0, amount: 30 },
    Move { from: 1, to: 3, amount: 20 },
    Move { from: 4, to: 3, amount: 20 },
  ]
}

test "a bill's own negative lines are a credit too" {
  expect carry_and_share([bill(100, 0, [1]), bill(-30, 0)]).left == [70, 0]
}

test "nothing moves in a family that has only credits, or only something to pay" {
  expect share_credits([-1, 2, -3, 4], [0, 1, 0, 1]).moves == [] and carry_and_share([]).moves == []
}
