import keys
import tasks
import server/scenarios { Reply }
import ./approvals { approve_bill, approved, february, is_refused, january, quarter }
import ./bills { Charge, Draft, actual, at_headquarters, draft, estimate }
import ./main { fake_keys, hire, manager }
import ./values { Money }

with scenarios
with Keys, keys.KeyChecks = fake_keys()

fn payment(amount: Money, reference: Str) -> Text {
  "\{\"amount\":{amount},\"paid_on\":\"2026-12-31\",\"reference\":\"{reference}\"}"
}

pub fn pay(bill_id: Int, amount: Money, reference: Str = "check 1") -> Reply {
  manager().post("/bills/{bill_id}/payments", payment(amount, reference))
}

pub fn left_to_pay(ids: [Int]) -> List<Text> {
  ids.map(id => manager().get("/bills/{id}/balance").json_at("left_to_pay"))
}

test "payments on canceled bills move to their replacement, to the cent" {
  at_headquarters(() => {
    _ = (pay(approved(january()), 100), pay(approved(february()), 33.33))
    rebill = Draft { ..quarter(), cancels: [1, 2] }.enter()
    expect left_to_pay([1, 2]) == ["0.00", "66.67"]

    _ = approve_bill(rebill)
    expect left_to_pay([1, 2, 3]) == ["0.00", "0.00", "136.67"]
    expect manager().get("/bills/3/balance").json_at("carried_in")
      == `[{"bill_id":1,"amount":100.00},{"bill_id":2,"amount":33.33}]`
    expect manager().get("/bills/2/balance").json_at("carried_out")
      == `[{"bill_id":3,"amount":33.33}]`
    expect manager().get("/bills/2/payments").json_at("items.0.amount") == "33.33"
  })
}

test "a late payment or refund on a superseded bill reaches the last replacement" {
  at_headquarters(() => {
    _ = (approved(quarter()), approved(january()))
    _ = approved(Draft { ..draft("05-01", [actual("01-01", "03-31", 80)]), cancels: [1] })
    expect pay(2, 100).status() == 201
    expect left_to_pay([1, 2, 3]) == ["0.00", "0.00", "-20.00"]
    expect pay(2, -20, "refund").status() == 201
    expect left_to_pay([1, 2, 3]) == ["0.00", "0.00", "0.00"]
  })
}

test "a correction of one line carries only what the other lines don't need" {
  at_headquarters(() => {
    tax = Charge { ..actual("01-01", "01-31", 8), kind: :tax }
    _ = pay(approved(draft("02-03", [actual("01-01", "01-31", 100), tax])), 108)
    _ = approved(Draft {
      ..draft("02-20", [actual("01-01", "01-31", 112.50)]),
      is_correction: true,
    })

    expect left_to_pay([1, 2]) == ["0.00", "12.50"]
  })
}

test "an estimate's payment is shared among the bills that supersede its lines" {
  at_headquarters(() => {
    months = [estimate("01-01", "01-31", 100), estimate("02-01", "02-28", 100)]
    _ = pay(approved(draft("03-03", months)), 200)
    _ = approved(draft("03-20", [actual("02-01", "02-28", 130)]))
    _ = approved(draft("03-10", [actual("01-01", "01-31", 90)]))
    expect left_to_pay([1, 2, 3]) == ["0.00", "20.00", "0.00"]
  })
}

test "a refund stays on a bill that has a line standing, even one for nothing" {
  at_headquarters(() => {
    lines = [estimate("01-01", "01-31", 100), actual("02-01", "02-28", 0)]
    _ = pay(approved(draft("03-03", lines)), -5)
    _ = approved(draft("03-10", [actual("01-01", "01-31", 90)]))
    expect left_to_pay([1, 2]) == ["5.00", "90.00"]
  })
}

test "a cancellation with no lines holds the credit until it's replaced in turn" {
  at_headquarters(() => {
    _ = pay(approved(january()), 100)
    _ = approved(Draft { ..draft("02-20", []), cancels: [1] })
    expect left_to_pay([1, 2]) == ["0.00", "-100.00"]
    _ = approved(Draft { ..quarter(), cancels: [2] })
    expect left_to_pay([1, 2, 3]) == ["0.00", "0.00", "170.00"]
  })
}

test "a payment is recorded once, by a clerk, on an approved bill" {
  at_headquarters(() => {
    id = january().enter()
    expect pay(id, 100).text_at("code") == "not_approved"
    _ = approve_bill(id)
    expect hire("fay", "facilities").post("/bills/1/payments", payment(1, "a")).status() == 403
    expect pay(id, 0).status() == 400 and pay(9, 1).status() == 404
    expect tasks.map_index(2, _ => pay(id, 60).status()).sorted() == [201, 409]
    expect left_to_pay([id]) == ["40.00"]
  })
}

test "a payment made during its bill's replacement isn't left behind" {
  at_headquarters(() => {
    _ = (approved(january()), quarter().enter())
    statuses = tasks.map_index(3, i => {
      if i == 1 { approve_bill(2).status() } else { pay(1, 50, "check {i}").status() }
    })

    expect statuses == [201, 200, 201] and left_to_pay([1, 2]) == ["0.00", "170.00"]
  })
}

test "a retry doesn't pay twice, even if a reply is lost" {
  at_headquarters(() => {
    _ = approved(january())
    keyed = manager().with_header("idempotency-key", "k")
    _ = simulate(only: [:lost_reply], () => keyed.post("/bills/1/payments", payment(60, "a")))
    expect keyed.post("/bills/1/payments", payment(60, "a")).status() == 201
    expect left_to_pay([1]) == ["40.00"]
  })
}

test "the database itself keeps every payment as it was made" {
  at_headquarters(() => {
    _ = (pay(approved(january()), 100), february().enter())
    expect is_refused(["update payment set amount = 99"]) and is_refused(["delete from payment"])
    for id in [1, 2] {
      expect (id == 2) == is_refused([
        "insert into payment (bill_id, amount, paid_on, reference, entered_by) values ({id}, 1, '2026-12-31', 'x', 1)",
      ])
    }
  })
}
