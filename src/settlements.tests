import keys
import server/scenarios { Reply }
import ./approvals { approved }
import ./bills { Draft, actual, at_headquarters, draft, estimate, in_2026 }
import ./ledger { notice }
import ./main { fake_keys, hire, manager }
import ./payables { april, may, open_bills, overpay_rival, payables, with_usual_start }
import ./payments { pay }
import ./values { Money }

with scenarios
with Keys, keys.KeyChecks = fake_keys()

pub data Check is Json {
  utility_id: Int = 1,
  amount: Money,
  paid_on: Day = in_2026("12-30"),
  reference: Text = "check 7",
  bills: List<Int>? = none,
}

pub fn Check.send(self, building_id: Int = 1) -> Reply {
  manager().post("/buildings/{building_id}/settlements", json.encode(self))
}

// Each part's bill and amount.
pub fn parts_in(reply: Reply) -> List<Text> {
  List.filled_by(reply.int_at("parts.size"), at => {
    "{reply.int_at("parts.{at}.bill_id")}: {reply.json_at("parts.{at}.amount")}"
  })
}

fn Check.parts(self) -> List<Text> {
  reply = @send()
  expect reply.status() == 201
  parts_in(reply)
}

fn Check.refusal(self) -> Text {
  reply = @send()
  "{reply.status()} {reply.text_at("code")}"
}

test "one payment and a credit settle a utility's bills" {
  with_usual_start(() => {
    cal = hire("cal", "clerk")
    reply = cal.post("/buildings/1/settlements", json.encode(Check { amount: 120 }))
    expect reply.status() == 201
    expect reply.body
      == `{"id":1,"building_id":1,"utility_id":1,"amount":120.00,"paid_on":"2026-12-30",`
        + `"reference":"check 7","entered_by":2,`
        + `"parts":[{"bill_id":2,"amount":-300.00},{"bill_id":3,"amount":420.00}]}`
    expect cal.get("/settlements/1").body == reply.body

    report = manager().get("/buildings/1/report")
    expect report.json_at("open_bills") == "[]" and payables().json_at("utilities") == "[]"
    expect report.json_at("balance") == `{"owed":1620.00,"paid":1620.00,"left_to_pay":0.00}`
    expect Check { amount: 0, reference: "next" }.refusal() == "409 nothing_to_settle"

    expect cal.get("/bills/2/balance").json_at("paid_directly") == "-300.00"
    expect cal.get("/bills/3/payments").json_at("items")
      == `[{"id":3,"bill_id":3,"amount":420.00,"paid_on":"2026-12-30","reference":"check 7",`
        + `"entered_by":2,"settlement_id":1}]`
    expect not cal.get("/bills/1/payments").contains("settlement_id")
  })
}

test "the amount may leave credit unused, be zero, or be a refund" {
  with_usual_start(() => {
    (amount, split, left) = each(
      (Money(420), "3: 420.00", "2: -300.00"),
      (Money(200), "2: -220.00, 3: 420.00", "2: -80.00"),
      (Money(0), "2: -300.00, 3: 300.00", "3: 120.00"),
      (Money(-100), "2: -300.00, 3: 200.00", "3: 220.00"),
      (Money(-300), "2: -300.00", "3: 420.00"),
    )

    expect Check { amount }.parts().join(", ") == split and open_bills() == [left]
  })
}

test "neither a payment nor a refund may be too much" {
  with_usual_start(() => {
    for (amount, limit) in [(Money(420.01), "420.00"), (-300.01, "300.00")] {
      expect Check { amount }.refusal() == "409 too_much"
      expect Check { amount }.send().text_at("error").contains("only {limit} ")
    }

    expect open_bills() == ["2: -300.00", "3: 420.00"]
    expect manager().get("/buildings/1/settlements").json_at("items") == "[]"
  })
}

// June's bill is 4, and holds a credit of 50.00. May's is 5, though it was issued first.
fn with_five_bills(scene: fn()) {
  with_usual_start(() => {
    _ = (pay(approved(draft("07-03", [actual("06-01", "06-30", 100)])), 150), approved(may()))
    scene()
  })
}

test "bills are paid, and credits drawn on, in order of issue" {
  with_five_bills(() => {
    (amount, split, left) = each(
      (Money(100), "2: -300.00, 3: 420.00, 5: 30.00, 4: -50.00", "5: 350.00"),
      (Money(480), "2: -300.00, 3: 420.00, 5: 380.00, 4: -20.00", "4: -30.00"),
    )

    expect Check { amount }.parts().join(", ") == split and open_bills() == [left]
  })
}

test "a bill or a credit can be left out" {
  with_five_bills(() => {
    refused = Check { amount: 400, bills: [5, 2] }.send()
    expect refused.text_at("code") == "too_much" and refused.text_at("error").contains("380.00")
    expect open_bills() == ["2: -300.00", "3: 420.00", "5: 380.00", "4: -50.00"]

    if each(true, false) {
      expect Check { amount: 100, bills: [5, 2, 1] }.parts() == ["2: -280.00", "5: 380.00"]
      expect open_bills() == ["2: -20.00", "3: 420.00", "4: -50.00"]
    } else {
      expect Check { amount: 100, bills: [5] }.parts() == ["5: 100.00"]
      expect open_bills() == ["2: -300.00", "3: 420.00", "5: 280.00", "4: -50.00"]
    }
  })
}

test "parts are carried to later corrections, and stay as they were" {
  with_usual_start(() => {
    first = Check { amount: 120 }.send()
    _ = approved(Draft { ..draft("05-20", [actual("01-01", "03-31", 1350)]), is_correction: true })
    expect open_bills() == ["4: 150.00"]
    _ = approved(Draft { ..draft("05-21", [actual("04-01", "04-30", 250)]), is_correction: true })
    expect open_bills() == ["4: 150.00", "5: -170.00"]

    expect manager().get("/settlements/1").body == first.body
    expect Check { amount: -20, reference: "refund" }.parts() == ["4: 150.00", "5: -170.00"]
    expect open_bills().is_empty()
  })
}

test "credit that's drawn from a notice doesn't pay the rebill as well" {
  at_headquarters(() => {
    _ = pay(approved(draft("02-03", [estimate("01-01", "01-31", 500)])), 500)
    _ = (approved(notice("02-20", [1])), approved(draft("03-03", [actual("02-01", "02-28", 420)])))
    expect Check { amount: 0 }.parts() == ["2: -420.00", "3: 420.00"]
    expect open_bills() == ["2: -80.00"]

    _ = approved(draft("03-10", [actual("01-01", "01-31", 520)]))
    expect open_bills() == ["4: 440.00"]
  })
}

test "a pending bill takes no part, and nor does another utility's credit" {
  at_headquarters(() => {
    (owing, pending, rivals) = (approved(april()), may().enter(), overpay_rival())
    expect Check { amount: 0 }.refusal() == "409 nothing_to_settle"
    expect Check { amount: 420, bills: each([pending], [rivals], [owing, owing], []) }.refusal()
      == "400 wrong_bill"
    expect open_bills() == ["1: 420.00", "3: -90.00"]
  })
}
