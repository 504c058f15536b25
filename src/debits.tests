// What keeps a debit on a pending bill from being paid again.
import keys
import tasks
import server/scenarios
import ./bills { Charge }
import ./testing/calls {
  Check, approve_bill, approved, bounce, open_bills, parts_in, pay, payables, reject_bill, reported,
  summary,
}
import ./testing/drafts {
  Draft, actual, draft, estimate, february_actual, january_estimate, notice,
}
import ./testing/server { add_annex, at_headquarters, fake_keys, manager }
import ./values { Money }

with scenarios
with Keys, keys.KeyChecks = fake_keys()

fn bill_r() -> Draft { draft("02-19", [actual("01-01", "01-31", 620)]) }

// Enters a bill, and pays it in full while it's pending.
fn debited(bill: Draft) -> Int {
  id = bill.enter()
  expect pay(id, bill.total, "debit").status() == 201
  id
}

test "a debit on a pending bill reaches its replacement once an approved bill cancels it" {
  at_headquarters(() => {
    (e, has_notice) = (debited(january_estimate(500)), each(false, true))
    if has_notice { _ = approved(notice("02-18", [e])) }
    r = approved(Draft { ..bill_r(), cancels: if has_notice { [] } else { [e] } })
    expect manager().get("/bills/{r}/balance").json_at("carried_in")
      == `[{"bill_id":1,"amount":500.00}]`
    expect open_bills() == ["{r}: 120.00"] and holders() == ["[]"]
    expect reported("balance") == `{"owed":620.00,"paid":500.00,"left_to_pay":120.00}`
    expect reported("by_utility.0.balance") == reported("balance")

    expect Check { amount: 620 }.send().text_at("code") == "too_much"
    expect Check { amount: 120, bills: [e, r] }.send().text_at("code") == "wrong_bill"
    expect parts_in(Check { amount: 120 }.send()) == ["{r}: 120.00"] and open_bills().is_empty()
    expect manager().get("/bills/{e}").text_at("bill.status") == "pending"
    expect manager().get("/bills/{e}/balance").text_at("code") == "not_approved"
    expect approve_bill(e).status() == 200 and open_bills().is_empty()
  })
}

test "a pending bill whose debit is carried supersedes nothing, and receives nothing" {
  at_headquarters(() => {
    _ = pay(approved(january_estimate(500)), 530)
    rebill = debited(Draft { ..bill_r(), cancels: [1] })
    _ = approved(notice("02-20", [rebill]))
    expect open_bills() == ["1: -30.00", "3: -620.00"]

    _ = (approved(notice("02-21", [1])), approved(draft("02-22", [actual("01-01", "01-31", 1200)])))
    expect manager().get("/bills/1/balance").json_at("carried_out")
      == `[{"bill_id":5,"amount":530.00}]`
    expect open_bills() == ["5: 50.00"]
  })
}

test "a debit on a pending bill that's mistyped goes to its copy" {
  at_headquarters(() => {
    (e, _) = (debited(january_estimate(500)), approved(bill_r()))
    _ = approved(Draft { ..draft("02-03", [estimate("02-01", "02-28", 500)]), cancels: [e] })
    expect open_bills() == ["2: 620.00"]
  })
}

test "a debit that's taken back is no longer carried, and its bill can be rejected" {
  at_headquarters(() => {
    _ = approved(Draft { ..bill_r(), cancels: [debited(january_estimate(500))] })
    expect reject_bill(1).text_at("code") == "has_payments"
    expect pay(1, -500, "taken back").status() == 201 and open_bills() == ["2: 620.00"]
    expect reject_bill(1).status() == 204 and open_bills() == ["2: 620.00"]
  })
}

// ## Held bills

// The `held_by` of each open bill of utility 1.
fn holders() -> List<Text> {
  shown = payables()
  List.filled_by(shown.int_at("utilities.0.open_bills.size"), at => {
    shown.json_at("utilities.0.open_bills.{at}.held_by")
  })
}

test "a bill isn't settled while its pending replacement has a debit" {
  at_headquarters(() => {
    (e, f) = (approved(january_estimate(500)), approved(february_actual()))
    r = Draft { ..bill_r(), cancels: [e] }.enter()
    expect holders() == ["[]", "[]"]

    expect pay(r, 620, "debit").status() == 201
    expect open_bills() == ["1: 500.00", "2: 380.00"] and holders() == ["[3]", "[]"]
    for amount in [Money(880), 900] { expect summary(Check { amount }.send()) == "409 held 3" }
    expect parts_in(Check { amount: 380, bills: [f] }.send()) == ["2: 380.00"]
    expect approve_bill(r).status() == 200 and open_bills().is_empty()
  })
}

test "a bill isn't settled while a pending bill for the same days has a debit" {
  at_headquarters(() => {
    (e, _) = (debited(january_estimate(500)), approved(bill_r()))
    expect open_bills() == ["2: 620.00"] and holders() == ["[1]"]
    expect summary(Check { amount: 620 }.send()) == "409 held 1"
    expect approve_bill(e).status() == 200
    expect open_bills() == ["2: 120.00"] and holders() == ["[]"]
  })
}

test "a pending bill only holds its own utility's bills, for its own meter, kind and days" {
  at_headquarters(() => {
    add_annex()
    line = actual("01-31", "02-28", 10)
    _ = (approved(bill_r()), debited(february_actual()))
    _ = debited(Draft { ..draft("03-04", [line]), utility_id: 2 })
    _ = debited(draft("03-05", [Charge { ..line, meter_id: 2 }, Charge { ..line, kind: :tax }]))
    expect holders() == ["[]"]

    _ = (debited(draft("03-07", [line])), pay(notice("03-06", [1]).enter(), -5))
    expect holders() == ["[6,5]"] and summary(Check { amount: 1 }.send()) == "409 held 6"
    expect pay(6, 5, "taken back").status() == 201 and holders() == ["[5]"]
    _ = approved(notice("03-08", [5]))
    expect holders() == ["[]", "[]"]
  })
}

test "a hold is refused after a used reference, and stops no single payment or reversal" {
  at_headquarters(() => {
    (r, _) = (approved(bill_r()), approved(february_actual()))
    expect parts_in(Check { amount: 20, reference: "first" }.send()) == ["1: 20.00"]
    _ = debited(january_estimate(500))
    expect Check { amount: 1, bills: [r, r] }.send().text_at("code") == "wrong_bill"
    expect Check { amount: 1, reference: "first" }.send().text_at("code") == "already_entered"
    expect Check { amount: 0 }.send().text_at("code") == "held"
    expect bounce(1).status() == 200

    // A credit takes part, but a bill that isn't open doesn't.
    expect pay(r, 700).status() == 201 and Check { amount: 380 }.send().text_at("code") == "held"
    expect pay(r, -80, "refund").status() == 201
    expect parts_in(Check { amount: 380, bills: [1, 2] }.send()) == ["2: 380.00"]
  })
}

test "a settlement comes wholly before or after a debit that's recorded at once" {
  at_headquarters(() => {
    (_, e, payer) = (approved(bill_r()), january_estimate(500).enter(), each(0, 1))
    replies = simulate(only: [], () => {
      tasks.map_index(2, i => if i == payer { pay(e, 500) } else { Check { amount: 620 }.send() })
    })

    (debit, settled) = (replies[payer], replies[1 - payer])
    if settled.status() == 201 {
      expect manager().get("/bills/1/payments").int_at("items.0.id") < debit.int_at("id")
    } else {
      expect summary(settled) == "409 held 2" and debit.status() == 201
    }
  })
}
