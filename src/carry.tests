fn standing(total: Money, paid: Money) -> Debt {
  Debt { total, owed: total, paid, replacements: [] }
}

fn canceled(total: Money, paid: Money, replacements: [Size]) -> Debt {
  Debt { total, owed: none, paid, replacements }
}

test "the payments on several canceled bills go to the one that replaces them" {
  carried = pass_on([canceled(100, 100.01, [2]), canceled(100, 33.33, [2]), standing(90, 5)])
  expect carried.counted == [0, 0, 138.34]
  expect carried.moves
    == [Move { from: 0, to: 2, amount: 100.01 }, Move { from: 1, to: 2, amount: 33.33 }]
}

test "a payment or a refund follows a chain of replacements to its end" {
  expect pass_on([canceled(100, 100, [1]), canceled(120, 20, [2]), standing(90, 0)]).counted
    == [0, 0, 120]
  expect pass_on([canceled(-10, -10, [1]), standing(90, 0)]).counted == [0, -10]
}

test "a bill that's split in two pays the first part, and then the second" {
  for (paid, first, second) in [(Money(200), Money(90), Money(110)), (50, 50, 0), (300, 90, 210)] {
    expect pass_on([canceled(200, paid, [1, 2]), standing(90, 0), standing(110, 0)]).counted
      == [0, first, second]
  }

  expect pass_on([canceled(200, 100, [1, 2]), standing(90, 90), standing(110, 0)]).counted
    == [0, 90, 100]
}

test "a replacement only takes what an earlier bill hasn't already carried to it" {
  canceled_bills: List<Debt> = [canceled(60, 60, [2]), canceled(200, 200, [2, 3, 4])]
  expect pass_on(canceled_bills + [standing(100, 10), standing(-5, 0), standing(50, 0)]).counted
    == [0, 0, 100, 0, 170]
}

test "a bill that's partly superseded pays its other lines first" {
  for (paid, kept) in [(Money(150), Money(50)), (60, 50), (30, 30), (-5, -5)] {
    part = Debt { total: 150, owed: 50, paid, replacements: [1] }
    expect pass_on([part, standing(120, 0)]).counted == [kept, paid - kept]
  }

  only_a_credit_stands = Debt { total: 90, owed: -10, paid: 90, replacements: [1] }
  expect pass_on([only_a_credit_stands, standing(120, 0)]).counted == [0, 90]
}

test "an overpayment stays on a bill that has no replacement" {
  expect pass_on([standing(10, 25), standing(10, 0)]).counted == [25, 0]
}
