// Bills 1, 2 and so on, all from utility 1.
fn with_left(due: [Money]) -> List<Balance> {
  List.filled_by(due.size, at => Balance {
    bill_id: at + 1,
    utility_id: 1,
    owed: due[at],
    paid_directly: 0,
    left_to_pay: due[at],
  })
}

fn usual() -> List<Balance> { with_left([0, -300, 420, 380, -50]) }

fn asking(amount: Money, take bills: List<Int>? = none) -> Request {
  Request { utility_id: 1, amount, bills }
}

fn parts_for(request: Request) -> List<(Int, Money)> {
  expect refusal(usual(), request, false, Map()) is none
  split(usual(), request).map(part => (part.bill_id, part.amount))
}

test "the money goes first, and credit covers what it can of the rest, in order of issue" {
  expect parts_for(asking(800)) == [(3, 420), (4, 380)]
  expect parts_for(asking(799.99)) == [(2, -0.01), (3, 420), (4, 380)]
  expect parts_for(asking(100)) == [(2, -300), (3, 420), (4, 30), (5, -50)]
  expect parts_for(asking(0)) == [(2, -300), (3, 350), (5, -50)]
  expect parts_for(asking(-350)) == [(2, -300), (5, -50)]
}

test "only the listed bills take part, and one that isn't open is passed over" {
  expect parts_for(asking(100, [4, 2, 1])) == [(2, -280), (4, 380)]
  expect parts_for(asking(-10, [5])) == [(5, -10)]
  expect refusal(usual(), asking(0, [1]), false, Map()) == :nothing_to_settle
}

test "the first refusal that applies is given" {
  expect refusal(usual(), asking(999, [9]), true, Map()) == :wrong_bill
  expect refusal(usual(), asking(999), true, Map()) == :already_entered
  held: Holds = Map.of_pairs([(1, [7]), (3, []), (4, [9, 8])])
  expect refusal(usual(), asking(999), true, held) == :already_entered
  expect refusal(usual(), asking(999), false, held) == :held(9)
  expect refusal(usual(), asking(999, [1, 3]), false, held) == :over_to_pay(420)
  expect refusal(usual(), asking(800.01), false, Map()) == :over_to_pay(800)
  expect refusal(usual(), asking(-350.01), false, Map()) == :over_credit(350)
  expect refusal([], asking(0.01), false, Map()) == :over_to_pay(0)
  expect refusal([], asking(0), false, Map()) == :nothing_to_settle
  expect refusal(usual(), asking(0, each([3, 4], [2, 5])), false, Map()) == :nothing_to_settle
}

test "a list has 1 to 500 of the utility's bills, once each" {
  many = with_left(List.filled(501, Money(1)))
  ids = many.map(bill => bill.bill_id)
  expect refusal(many, asking(1, copy ids[..500]), false, Map()) is none
  for wrong in [ids, [], [1, 2, 1], [502]] {
    expect refusal(many, asking(1, wrong), false, Map()) == :wrong_bill
  }

  expect refusal(many, Request { ..asking(1, [1]), utility_id: 2 }, false, Map()) == :wrong_bill
}
