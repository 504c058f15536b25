// What keeps a debit on a pending bill from being paid again.
import keys
import server/scenarios
import ./approvals { approve_bill, approved }
import ./bills { Draft, actual, at_headquarters, draft, estimate }
import ./ledger { notice }
import ./main { fake_keys, manager }
import ./payables { open_bills }
import ./payments { pay }
import ./settlements { Check, parts_in }

with scenarios
with Keys, keys.KeyChecks = fake_keys()

fn bill_e() -> Draft { draft("02-03", [estimate("01-01", "01-31", 500)]) }
fn bill_r() -> Draft { draft("02-19", [actual("01-01", "01-31", 620)]) }

// Enters a bill, and pays it in full while it's pending.
fn debited(bill: Draft) -> Int {
  id = bill.enter()
  expect pay(id, bill.total, "debit").status() == 201
  id
}

fn reported(name: Str) -> Text { manager().get("/buildings/1/report").json_at(name) }

test "a debit on a pending bill reaches its replacement once an approved bill cancels it" {
  at_headquarters(() => {
    (e, has_notice) = (debited(bill_e()), each(false, true))
    if has_notice { _ = approved(notice("02-18", [e])) }
    r = approved(Draft { ..bill_r(), cancels: if has_notice { [] } else { [e] } })
    expect manager().get("/bills/{r}/balance").json_at("carried_in")
      == `[{"bill_id":1,"amount":500.00}]`
    expect open_bills() == ["{r}: 120.00"]
    expect reported("balance") == `{"owed":620.00,"paid":500.00,"left_to_pay":120.00}`
    expect reported("by_utility.0.balance") == reported("balance")

    expect Check { amount: 620 }.send().text_at("code") == "too_much"
    expect Check { amount: 120, bills: [e, r] }.send().text_at("code") == "wrong_bill"
    expect parts_in(Check { amount: 120 }.send()) == ["{r}: 120.00"] and open_bills().is_empty()
    expect manager().get("/bills/{e}").text_at("bill.status") == "pending"
    expect manager().get("/bills/{e}/balance").text_at("code") == "not_approved"
    expect approve_bill(e).status() == 200 and open_bills().is_empty()
  })
}

test "a pending bill whose debit is carried supersedes nothing, and receives nothing" {
  at_headquarters(() => {
    _ = pay(approved(bill_e()), 530)
    rebill = debited(Draft { ..bill_r(), cancels: [1] })
    _ = approved(notice("02-20", [rebill]))
    expect open_bills() == ["1: -30.00", "3: -620.00"]

    _ = (approved(notice("02-21", [1])), approved(draft("02-22", [actual("01-01", "01-31", 1200)])))
    expect manager().get("/bills/1/balance").json_at("carried_out")
      == `[{"bill_id":5,"amount":530.00}]`
    expect open_bills() == ["5: 50.00"]
  })
}

test "a debit on a pending bill that's mistyped goes to its copy" {
  at_headquarters(() => {
    (e, _) = (debited(bill_e()), approved(bill_r()))
    _ = approved(Draft { ..draft("02-03", [estimate("02-01", "02-28", 500)]), cancels: [e] })
    expect open_bills() == ["2: 620.00"]
  })
}

test "a debit that's taken back is no longer carried, and its bill can be rejected" {
  at_headquarters(() => {
    _ = approved(Draft { ..bill_r(), cancels: [debited(bill_e())] })
    expect manager().post("/bills/1/reject", "").text_at("code") == "has_payments"
    expect pay(1, -500, "taken back").status() == 201 and open_bills() == ["2: 620.00"]
    expect manager().post("/bills/1/reject", "").status() == 204 and open_bills() == ["2: 620.00"]
  })
}
