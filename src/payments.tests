import keys
import tasks
import server/scenarios
import ./bills { Charge }
import ./testing/calls {
  Check, approve_bill, approved, left_to_pay, open_bills, parts_in, pay, payment, preview_bill,
  reject_bill, rejected, reported,
}
import ./testing/drafts {
  Draft, actual, correction, draft, estimate, february_actual, february_estimate, january_estimate,
  notice, quarter,
}
import ./testing/server { at_headquarters, fake_keys, hire, is_refused, manager }
import ./values { Money }

with scenarios
with Keys, keys.KeyChecks = fake_keys()

test "payments on canceled bills move to their replacement, to the cent" {
  at_headquarters(() => {
    _ = (pay(approved(january_estimate()), 100), pay(approved(february_estimate()), 33.33))
    rebill = Draft { ..quarter(), cancels: [1, 2] }.enter()
    expect left_to_pay([1, 2]) == ["0.00", "66.67"]

    _ = approve_bill(rebill)
    expect left_to_pay([1, 2, 3]) == ["0.00", "0.00", "136.67"]
    expect manager().get("/bills/3/balance").json_at("carried_in")
      == `[{"bill_id":1,"amount":100.00},{"bill_id":2,"amount":33.33}]`
    expect manager().get("/bills/2/balance").json_at("carried_out")
      == `[{"bill_id":3,"amount":33.33}]`
    expect manager().get("/bills/2/payments").json_at("items.0.amount") == "33.33"
  })
}

test "a late payment or refund on a superseded bill reaches the last replacement" {
  at_headquarters(() => {
    _ = (approved(quarter()), approved(january_estimate()))
    _ = approved(Draft { ..draft("05-01", [actual("01-01", "03-31", 80)]), cancels: [1] })
    expect pay(2, 100).status() == 201
    expect left_to_pay([1, 2, 3]) == ["0.00", "0.00", "-20.00"]
    expect pay(2, -20, "refund").status() == 201
    expect left_to_pay([1, 2, 3]) == ["0.00", "0.00", "0.00"]
  })
}

test "a correction of one line carries only what the other lines don't need" {
  at_headquarters(() => {
    tax = Charge { ..actual("01-01", "01-31", 8), kind: :tax }
    _ = pay(approved(draft("02-03", [actual("01-01", "01-31", 100), tax])), 108)
    _ = approved(correction("02-20", [actual("01-01", "01-31", 112.50)]))

    expect left_to_pay([1, 2]) == ["0.00", "12.50"]
  })
}

test "an estimate's payment is shared among the bills that supersede its lines" {
  at_headquarters(() => {
    months = [estimate("01-01", "01-31", 100), estimate("02-01", "02-28", 100)]
    _ = pay(approved(draft("03-03", months)), 200)
    _ = approved(draft("03-20", [actual("02-01", "02-28", 130)]))
    _ = approved(draft("03-10", [actual("01-01", "01-31", 90)]))
    expect left_to_pay([1, 2, 3]) == ["0.00", "20.00", "0.00"]
  })
}

test "a refund stays on a bill that has a line standing, even one for nothing" {
  at_headquarters(() => {
    lines = [estimate("01-01", "01-31", 100), actual("02-01", "02-28", 0)]
    _ = pay(approved(draft("03-03", lines)), -5)
    _ = approved(draft("03-10", [actual("01-01", "01-31", 90)]))
    expect left_to_pay([1, 2]) == ["5.00", "90.00"]
  })
}

test "a cancellation with no lines holds the credit until it's replaced in turn" {
  at_headquarters(() => {
    _ = pay(approved(january_estimate()), 100)
    _ = approved(notice("02-20", [1]))
    expect left_to_pay([1, 2]) == ["0.00", "-100.00"]
    _ = approved(Draft { ..quarter(), cancels: [2] })
    expect left_to_pay([1, 2, 3]) == ["0.00", "0.00", "170.00"]
  })
}

test "a payment is recorded once, by a clerk, whether or not its bill is approved yet" {
  at_headquarters(() => {
    (id, is_approved) = (january_estimate().enter(), each(true, false))
    if is_approved { _ = approve_bill(id) }
    expect hire("fay", "facilities").post("/bills/1/payments", payment(1, "a")).status() == 403
    expect pay(id, 0).status() == 400 and pay(9, 1).status() == 404
    expect tasks.map_index(2, _ => pay(id, 60).status()).sorted() == [201, 409]
    if not is_approved { _ = approve_bill(id) }
    expect left_to_pay([id]) == ["40.00"]
  })
}

test "a payment made during its bill's replacement isn't left behind" {
  at_headquarters(() => {
    _ = (approved(january_estimate()), quarter().enter())
    statuses = tasks.map_index(3, i => {
      if i == 1 { approve_bill(2).status() } else { pay(1, 50, "check {i}").status() }
    })

    expect statuses == [201, 200, 201] and left_to_pay([1, 2]) == ["0.00", "170.00"]
  })
}

test "a retry doesn't pay twice, even if a reply is lost" {
  at_headquarters(() => {
    _ = approved(january_estimate())
    keyed = manager().with_header("idempotency-key", "k")
    _ = simulate(only: [:lost_reply], () => keyed.post("/bills/1/payments", payment(60, "a")))
    expect keyed.post("/bills/1/payments", payment(60, "a")).status() == 201
    expect left_to_pay([1]) == ["40.00"]
  })
}

test "the database itself keeps every payment as it was made" {
  at_headquarters(() => {
    _ = (
      pay(approved(january_estimate()), 100),
      rejected(february_estimate().enter()),
      quarter().enter(),
    )
    expect is_refused(["update payment set amount = 99"]) and is_refused(["delete from payment"])
    for id in [1, 2, 3] {
      expect (id == 2) == is_refused([
        "insert into payment (bill_id, amount, paid_on, reference, entered_by) values ({id}, 1, '2026-12-31', 'x', 1)",
      ])
    }
  })
}

// ## Payments on a pending bill

fn bill_a() -> Draft { draft("02-03", [actual("01-01", "01-31", 420)]) }

fn status_of(id: Int) -> Text { manager().get("/bills/{id}").text_at("bill.status") }

test "a direct debit is recorded while its bill is pending, and pays it on approval" {
  at_headquarters(() => {
    (cal, a) = (hire("cal", "clerk"), bill_a().enter())
    expect preview_bill(a).json_at("paid") == "0.00"
    debit = cal.post("/bills/{a}/payments", payment(420, "debit 1"))
    expect debit.status() == 201
    expect debit.body
      == `{"id":1,"bill_id":1,"amount":420.00,"paid_on":"2026-12-31","reference":"debit 1","entered_by":2}`
    expect cal.get("/bills/{a}/payments").json_at("items") == "[{debit.body}]"
    expect status_of(a) == "pending" and preview_bill(a).json_at("can_approve") == "true"
    expect preview_bill(a).json_at("paid") == "420.00"
    expect cal.get("/bills/{a}/balance").text_at("code") == "not_approved"

    expect approve_bill(a).status() == 200
    expect cal.get("/bills/{a}/balance").json_at("paid_directly") == "420.00"
    expect left_to_pay([a]) == ["0.00"] and reported("open_bills") == "[]"
    expect reported("balance") == `{"owed":420.00,"paid":420.00,"left_to_pay":0.00}`
  })
}

test "a pending bill takes several payments and refunds, and their references stay used" {
  at_headquarters(() => {
    a = bill_a().enter()
    for (amount, reference) in [(Money(300), "debit 1"), (150, "debit 2"), (-50, "refund 1")] {
      expect pay(a, amount, reference).status() == 201
    }

    expect pay(a, 300, "debit 1").text_at("code") == "already_entered"
    expect preview_bill(a).json_at("paid") == "400.00"
    expect approve_bill(a).status() == 200 and open_bills() == ["1: 20.00"]
    expect pay(a, 20, "debit 1").text_at("code") == "already_entered"
  })
}

test "a pending rebill's payment joins what's carried to it" {
  at_headquarters(() => {
    e = approved(january_estimate(500))
    _ = pay(e, 500)
    r = Draft { ..draft("02-19", [actual("01-01", "01-31", 620)]), cancels: [e] }.enter()
    expect pay(r, 120).status() == 201 and preview_bill(r).json_at("paid") == "120.00"

    expect approve_bill(r).status() == 200 and reported("open_bills") == "[]"
    shown = manager().get("/bills/{r}/balance")
    expect shown.json_at("paid_directly") == "120.00"
    expect shown.json_at("carried_in") == `[{"bill_id":1,"amount":500.00}]`
  })
}

test "a debit on a bill that's canceled while pending counts the same once that bill is approved" {
  at_headquarters(() => {
    _ = (pay(january_estimate().enter(), 100), approved(Draft { ..quarter(), cancels: [1] }))
    expect open_bills() == ["2: 170.00"] and reported("balance.left_to_pay") == "170.00"
    expect approve_bill(1).status() == 200
    expect open_bills() == ["2: 170.00"] and reported("balance.left_to_pay") == "170.00"
  })
}

test "what's overpaid on a pending bill is a credit once it's approved" {
  at_headquarters(() => {
    a = bill_a().enter()
    expect pay(a, 500).status() == 201
    expect approve_bill(a).status() == 200 and open_bills() == ["1: -80.00"]
    _ = approved(february_actual())
    expect parts_in(Check { amount: 300 }.send()) == ["1: -80.00", "2: 380.00"]
    expect open_bills().is_empty()
  })
}

test "a settlement can't have a pending bill's reference, and still has no part on it" {
  at_headquarters(() => {
    (_, p) = (approved(bill_a()), february_actual().enter())
    expect pay(p, 100, "debit 1").status() == 201
    expect Check { amount: 420, reference: "debit 1" }.send().text_at("code") == "already_entered"
    expect Check { amount: 420, bills: [p] }.send().text_at("code") == "wrong_bill"
    expect parts_in(Check { amount: 420, reference: "check 7" }.send()) == ["1: 420.00"]
    expect approve_bill(p).status() == 200 and open_bills() == ["2: 280.00"]
  })
}

test "a pending bill's payment has the usual limits, and a rejected bill takes none" {
  at_headquarters(() => {
    (fay, a) = (hire("fay", "facilities"), bill_a().enter())
    path = "/bills/{a}/payments"
    expect pay(a, 0).status() == 400 and pay(a, 1_000_000_000.01).status() == 400
    expect manager().post(path, payment(1, "a").replace("2026-12-31", "2027-03-08")).status() == 400
    expect fay.post(path, payment(1, "a")).status() == 403
    expect manager().get(path).json_at("items") == "[]"

    refused = pay(rejected(a), 420)
    expect refused.status() == 409 and refused.text_at("code") == "not_approved"
  })
}

test "a payment counts whether it comes just before or just after its bill's approval" {
  at_headquarters(() => {
    a = bill_a().enter()
    statuses = simulate(only: [], () => {
      tasks.map_index(3, i => {
        if i == 1 { approve_bill(a).status() } else { pay(a, 200, "debit {i}").status() }
      })
    })

    expect statuses == [201, 200, 201] and left_to_pay([a]) == ["20.00"]
  })
}

test "a bill is only rejected once its payments have been taken back" {
  at_headquarters(() => {
    (a, amount) = (bill_a().enter(), each(Money(420), Money(0.01), Money(-50)))
    _ = (pay(a, amount, "debit 1"), pay(february_actual().enter(), -amount))
    refused = reject_bill(a)
    expect refused.status() == 409 and refused.text_at("code") == "has_payments"
    expect refused.text_at("error").ends_with("a payment of {-amount}")
    expect status_of(a) == "pending"

    expect pay(a, -amount, "debit 1, moved").status() == 201 and reject_bill(a).status() == 204
    expect manager().get("/bills/{a}/payments").int_at("items.size") == 2
    expect pay(a, amount, "debit 2").text_at("code") == "not_approved"
  })
}

test "a debit on a mistyped bill is moved to the right entry, and counts once" {
  at_headquarters(() => {
    wrong = draft("02-03", [actual("01-01", "01-31", 42)]).enter()
    _ = (pay(wrong, 420, "debit 1"), pay(wrong, -420, "debit 1, moved"), rejected(wrong))
    expect reported("by_utility") == "[]"

    right = bill_a().enter()
    expect pay(right, 420, "debit 1").status() == 201 and approve_bill(right).status() == 200
    expect reported("balance") == `{"owed":420.00,"paid":420.00,"left_to_pay":0.00}`
    expect reject_bill(right).text_at("code") == "decided"
  })
}

test "a bill that's paid and rejected at once gets one or the other" {
  at_headquarters(() => {
    (a, payer) = (bill_a().enter(), each(0, 1))
    replies = simulate(only: [], () => {
      tasks.map_index(2, i => if i == payer { pay(a, 420) } else { reject_bill(a) })
    })

    (paying, rejecting) = (replies[payer], replies[1 - payer])
    if paying.status() == 201 {
      expect rejecting.text_at("code") == "has_payments" and status_of(a) == "pending"
    } else {
      expect paying.text_at("code") == "not_approved" and rejecting.status() == 204
      expect reported("balance.paid") == "0.00"
    }
  })
}

test "the database itself leaves no money on a rejected bill" {
  at_headquarters(() => {
    rejection: Sql = "update bill set status = 'rejected', decided_by = 1"
    _ = pay(bill_a().enter(), 420)
    expect is_refused([rejection])
    _ = pay(1, -420, "refund")
    expect not is_refused([rejection])
  })
}

test "payments change nothing in a preview but `paid`, which may be over a billion" {
  at_headquarters(() => {
    _ = approved(bill_a())
    clashing = draft("03-03", [actual("01-31", "02-28", 90)]).enter()
    before = preview_bill(clashing).body
    for reference in ["a", "b"] { _ = pay(clashing, 1_000_000_000, reference) }
    expect preview_bill(clashing).body == before.replace(`"paid":0.00`, `"paid":2000000000.00`)
    expect preview_bill(clashing).json_at("paid") == "2000000000.00"
    expect approve_bill(clashing).text_at("code") == "billed_twice"
  })
}
