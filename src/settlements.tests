import keys
import tasks
import server/scenarios
import ./bills { Charge }
import ./testing/calls {
  Check, approve_bill, approved, bounce, bounce_body, open_bills, overpay_rival, parts_in, pay,
  payables, with_usual_start,
}
import ./testing/drafts { Draft, actual, april, correction, draft, january_estimate, may, notice }
import ./testing/server { add_metered_depot, at_headquarters, fake_keys, hire, is_refused, manager }
import ./values { Money }

with scenarios
with Keys, keys.KeyChecks = fake_keys()

fn Check.parts(self) -> List<Text> {
  reply = @send()
  expect reply.status() == 201
  parts_in(reply)
}

fn Check.refusal(self) -> Text {
  reply = @send()
  "{reply.status()} {reply.text_at("code")}"
}

test "one payment and a credit settle a utility's bills" {
  with_usual_start(() => {
    cal = hire("cal", "clerk")
    reply = cal.post("/buildings/1/settlements", json.encode(Check { amount: 120 }))
    expect reply.status() == 201
    expect reply.body
      == `{"id":1,"building_id":1,"utility_id":1,"amount":120.00,"paid_on":"2026-12-30",`
        + `"reference":"check 7","entered_by":2,`
        + `"parts":[{"bill_id":2,"amount":-300.00},{"bill_id":3,"amount":420.00}]}`
    expect cal.get("/settlements/1").body == reply.body

    report = manager().get("/buildings/1/report")
    expect report.json_at("open_bills") == "[]" and payables().json_at("utilities") == "[]"
    expect report.json_at("balance") == `{"owed":1620.00,"paid":1620.00,"left_to_pay":0.00}`
    expect Check { amount: 0, reference: "next" }.refusal() == "409 nothing_to_settle"

    expect cal.get("/bills/2/balance").json_at("paid_directly") == "-300.00"
    expect cal.get("/bills/3/payments").json_at("items")
      == `[{"id":3,"bill_id":3,"amount":420.00,"paid_on":"2026-12-30","reference":"check 7",`
        + `"entered_by":2,"settlement_id":1}]`
    expect not cal.get("/bills/1/payments").contains("settlement_id")
  })
}

test "the amount may leave credit unused, be zero, or be a refund" {
  with_usual_start(() => {
    (amount, split, left) = each(
      (Money(420), "3: 420.00", "2: -300.00"),
      (Money(200), "2: -220.00, 3: 420.00", "2: -80.00"),
      (Money(0), "2: -300.00, 3: 300.00", "3: 120.00"),
      (Money(-100), "2: -300.00, 3: 200.00", "3: 220.00"),
      (Money(-300), "2: -300.00", "3: 420.00"),
    )

    expect Check { amount }.parts().join(", ") == split and open_bills() == [left]
  })
}

test "neither a payment nor a refund may be too much" {
  with_usual_start(() => {
    for (amount, limit) in [(Money(420.01), "420.00"), (-300.01, "300.00")] {
      expect Check { amount }.refusal() == "409 too_much"
      expect Check { amount }.send().text_at("error").contains("only {limit} ")
    }

    expect open_bills() == ["2: -300.00", "3: 420.00"]
    expect manager().get("/buildings/1/settlements").json_at("items") == "[]"
  })
}

// June's bill is 4, and holds a credit of 50.00. May's is 5, though it was issued first.
fn with_five_bills(scene: fn()) {
  with_usual_start(() => {
    _ = (pay(approved(draft("07-03", [actual("06-01", "06-30", 100)])), 150), approved(may()))
    scene()
  })
}

test "bills are paid, and credits drawn on, in order of issue" {
  with_five_bills(() => {
    (amount, split, left) = each(
      (Money(100), "2: -300.00, 3: 420.00, 5: 30.00, 4: -50.00", "5: 350.00"),
      (Money(480), "2: -300.00, 3: 420.00, 5: 380.00, 4: -20.00", "4: -30.00"),
    )

    expect Check { amount }.parts().join(", ") == split and open_bills() == [left]
  })
}

test "a bill or a credit can be left out" {
  with_five_bills(() => {
    refused = Check { amount: 400, bills: [5, 2] }.send()
    expect refused.text_at("code") == "too_much" and refused.text_at("error").contains("380.00")
    expect open_bills() == ["2: -300.00", "3: 420.00", "5: 380.00", "4: -50.00"]

    if each(true, false) {
      expect Check { amount: 100, bills: [5, 2, 1] }.parts() == ["2: -280.00", "5: 380.00"]
      expect open_bills() == ["2: -20.00", "3: 420.00", "4: -50.00"]
    } else {
      expect Check { amount: 100, bills: [5] }.parts() == ["5: 100.00"]
      expect open_bills() == ["2: -300.00", "3: 420.00", "5: 280.00", "4: -50.00"]
    }
  })
}

test "parts are carried to later corrections, and stay as they were" {
  with_usual_start(() => {
    first = Check { amount: 120 }.send()
    _ = approved(correction("05-20", [actual("01-01", "03-31", 1350)]))
    expect open_bills() == ["4: 150.00"]
    _ = approved(correction("05-21", [actual("04-01", "04-30", 250)]))
    expect open_bills() == ["4: 150.00", "5: -170.00"]

    expect manager().get("/settlements/1").body == first.body
    expect Check { amount: -20, reference: "refund" }.parts() == ["4: 150.00", "5: -170.00"]
    expect open_bills().is_empty()
  })
}

test "credit that's drawn from a notice doesn't pay the rebill as well" {
  at_headquarters(() => {
    _ = pay(approved(january_estimate(500)), 500)
    _ = (approved(notice("02-20", [1])), approved(draft("03-03", [actual("02-01", "02-28", 420)])))
    expect Check { amount: 0 }.parts() == ["2: -420.00", "3: 420.00"]
    expect open_bills() == ["2: -80.00"]

    _ = approved(draft("03-10", [actual("01-01", "01-31", 520)]))
    expect open_bills() == ["4: 440.00"]
  })
}

test "a pending bill takes no part, and nor does another utility's credit" {
  at_headquarters(() => {
    (owing, pending, rivals) = (approved(april()), may().enter(), overpay_rival())
    expect Check { amount: 0 }.refusal() == "409 nothing_to_settle"
    expect Check { amount: 420, bills: each([pending], [rivals], [owing, owing], []) }.refusal()
      == "400 wrong_bill"
    expect open_bills() == ["1: 420.00", "3: -90.00"]
  })
}

// Adds building 2, and returns its bill of 70.00 from utility 1.
fn bill_the_depot() -> Int {
  meter_id = add_metered_depot()
  line = Charge { ..actual("01-01", "01-31", 70), meter_id }
  approved(Draft { ..draft("02-03", [line]), building_id: 2 })
}

test "the first refusal that applies is given" {
  with_usual_start(() => {
    wrong = Check { amount: 999, reference: "check 1", bills: List.filled_by(501, at => at + 1) }
    expect wrong.send(building_id: 2).status() == 404
    expect Check { ..wrong, utility_id: 9 }.send().status() == 404
    expect wrong.refusal() == "400 wrong_bill"
    expect Check { ..wrong, bills: [bill_the_depot()] }.refusal() == "400 wrong_bill"

    // The bill that has this reference is neither open nor listed.
    expect Check { ..wrong, bills: [3] }.refusal() == "409 already_entered"
    expect Check { amount: 0.01, bills: [1] }.refusal() == "409 too_much"
    expect Check { amount: 0, bills: [1] }.refusal() == "409 nothing_to_settle"

    for path in ["/settlements/1", "/buildings/9/settlements"] {
      expect manager().get(path).status() == 404
    }
  })
}

test "a settlement has a payment's limits" {
  with_usual_start(() => {
    body = json.encode(Check { amount: 120 })
    for (good, bad) in [
      ("120.00", "120.001"),
      ("120.00", "-1000000000.01"),
      ("2026-12-30", "2027-03-03"),
      ("2026-12-30", "1989-12-31"),
      ("check 7", ""),
    ] {
      expect manager().post("/buildings/1/settlements", body.replace(good, bad)).status() == 400
    }

    tomorrows = body.replace("2026-12-30", "2027-03-02").replace("}", `,"bills":null}`)
    expect manager().post("/buildings/1/settlements", tomorrows).status() == 201
  })
}

test "other utilities and buildings keep their own balances, references and settlements" {
  with_usual_start(() => {
    _ = (overpay_rival(), bill_the_depot())
    expect Check { amount: 20 }.parts() == ["2: -300.00", "3: 320.00"]
    expect open_bills() == ["3: 100.00", "4: -90.00"]
    expect parts_in(Check { amount: 70 }.send(building_id: 2)) == ["5: 70.00"]
    expect Check { amount: -40, utility_id: 2 }.parts() == ["4: -40.00"]

    first = manager().get("/buildings/1/settlements?limit=1")
    expect first.json_at("items") == "[{manager().get("/settlements/1").body}]"
    rest = manager().get("/buildings/1/settlements?after={first.text_at("next")}")
    expect rest.json_at("items") == "[{manager().get("/settlements/3").body}]"
  })
}

test "a part may be over a billion" {
  at_headquarters(() => {
    billion = Money(1_000_000_000)
    id = approved(draft("02-03", [actual("01-01", "01-31", 0)]))
    _ = (pay(id, billion, "a"), pay(id, billion, "b"))
    _ = approved(draft("03-03", [actual("02-01", "02-28", billion)]))
    expect Check { amount: -billion }.parts() == ["1: -2000000000.00", "2: 1000000000.00"]
    expect manager().get("/bills/1/payments").json_at("items.2.amount") == "-2000000000.00"
  })
}

test "of eight clerks who settle the same bill at once, one does" {
  at_headquarters(() => {
    _ = (approved(april()), may().enter(), overpay_rival())
    replies = tasks.map_index(8, i => Check { amount: 420, reference: "check {i}" }.send())
    expect replies.count(reply => reply.status() == 201) == 1
    expect replies.count(reply => reply.status() == 409 and reply.contains("too_much")) == 7
    expect open_bills() == ["3: -90.00"]
  })
}

test "a credit is drawn once, however many ask for it at once" {
  with_usual_start(() => {
    statuses = simulate(only: [], () => {
      tasks.map_index(3, i => Check { amount: -300, reference: "refund {i}" }.send().status())
    })

    expect statuses.sorted() == [201, 409, 409] and open_bills() == ["3: 420.00"]
  })
}

test "a check that's entered both ways at once is recorded once" {
  with_usual_start(() => {
    statuses = simulate(only: [], () => {
      tasks.map_index(2, i => {
        if i == 0 { Check { amount: 120 }.send().status() } else { pay(3, 120, "check 7").status() }
      })
    })

    expect statuses.sorted() == [201, 409]
    expect open_bills() == if statuses[0] == 201 { [] } else { ["2: -300.00", "3: 300.00"] }
  })
}

test "a settlement comes wholly before or after a correction that's approved at once" {
  with_usual_start(() => {
    id = correction("05-21", [actual("04-01", "04-30", 250)]).enter()
    replies = simulate(only: [], () => {
      tasks.map_index(2, i => if i == 0 { Check { amount: 120 }.send() } else { approve_bill(id) })
    })

    expect (parts_in(replies[0]) + open_bills()).join(", ") is "2: -300.00, 3: 420.00, 4: -170.00"
      | "2: -130.00, 4: 250.00, 2: -170.00"
  })
}

test "a retry doesn't settle twice, even if a reply is lost" {
  with_usual_start(() => {
    (keyed, body) =
      (manager().with_header("idempotency-key", "k"), json.encode(Check { amount: 20 }))
    _ = simulate(only: [:lost_reply], () => keyed.post("/buildings/1/settlements", body))
    expect parts_in(keyed.post("/buildings/1/settlements", body)) == ["2: -300.00", "3: 320.00"]
    expect open_bills() == ["3: 100.00"]
  })
}

// Saves a settlement of 5.00 with utility 1 for building 1, with one part, as a faulty route might.
fn is_part_refused(bill_id: Int, amount: Int, reference: Str) -> Bool {
  is_refused([
    """
      with added as (
        insert into settlement (building_id, utility_id, amount, paid_on, reference, entered_by)
        values (1, 1, 5, '2026-12-30', 'x', 1) returning id)
      insert into payment (settlement_id, bill_id, amount, paid_on, reference, entered_by)
      select id, {bill_id}, {amount}, '2026-12-30', {reference}, 1 from added
      """,
  ])
}

test "the database itself has parts add up, on their utility's approved bills for that building" {
  with_usual_start(() => {
    expect is_part_refused(overpay_rival(), 5, "x") and is_part_refused(bill_the_depot(), 5, "x")
    expect is_part_refused(3, 4, "x") and is_part_refused(3, 5, "y")
    expect is_part_refused(may().enter(), 5, "x")
    expect not is_part_refused(3, 5, "x")
    expect is_refused(["delete from settlement"])
  })
}

test "a reversal opens the bills again, and frees the reference" {
  with_usual_start(() => {
    (cal, check) = (hire("cal", "clerk"), Check { amount: 120 })
    first = check.send()
    expect check.refusal() == "409 already_entered"
    expect pay(3, 120, "check 7").text_at("code") == "already_entered"

    reversed = cal.post("/settlements/1/reverse", bounce_body)
    expect reversed.status() == 200 and cal.get("/settlements/1").body == reversed.body
    expect reversed.body
      == first.body.replace(`"parts"`, `"reversed_on":"2026-12-31","reversed_by":2,"parts"`)
    expect open_bills() == ["2: -300.00", "3: 420.00"]

    listed = cal.get("/bills/3/payments")
    for (name, both) in [
      ("amount", "420.00 -420.00"),
      ("settlement_id", "1 1"),
      ("paid_on", `"2026-12-30" "2026-12-31"`),
      ("reference", `"check 7" "check 7"`),
      ("entered_by", "1 2"),
    ] {
      shown = List.filled_by(listed.int_at("items.size"), at => listed.json_at("items.{at}.{name}"))
      expect shown.join(" ") == both
    }

    again = bounce(1)
    expect again.status() == 409 and again.text_at("code") == "already_reversed"
    second = check.send()
    expect second.status() == 201
    expect cal.get("/buildings/1/settlements").json_at("items") == "[{reversed.body},{second.body}]"
    expect pay(3, 120, "check 7").text_at("code") == "already_entered"
  })
}

test "a single payment may take a reversed settlement's reference, and then keeps it in use" {
  with_usual_start(() => {
    _ = (Check { amount: 120 }.send(), bounce(1))
    expect pay(3, 120, "check 7").status() == 201
    expect pay(3, 120, "check 7").text_at("code") == "already_entered"
    expect Check { amount: 0 }.refusal() == "409 already_entered"
  })
}

test "a reversal leaves alone a single payment that has its reference on another bill" {
  with_usual_start(() => {
    _ = Check { amount: 120 }.send()
    expect pay(1, 5, "check 7").status() == 201 and bounce(1).status() == 200
    expect open_bills() == ["2: -305.00", "3: 420.00"]
    expect Check { amount: 115 }.refusal() == "409 already_entered"
  })
}

test "a later settlement stands, though it drew on credit that the reversed one made" {
  at_headquarters(() => {
    _ = approved(january_estimate(500))
    expect Check { amount: 500, reference: "check 6" }.parts() == ["1: 500.00"]
    _ = approved(Draft { ..draft("02-19", [actual("01-01", "01-31", 200)]), cancels: [1] })
    _ = approved(draft("03-03", [actual("02-01", "02-28", 420)]))
    expect Check { amount: 120 }.parts() == ["2: -300.00", "3: 420.00"]
    expect bounce(1).status() == 200 and open_bills() == ["2: 500.00"]
  })
}

test "a reversal needs a settlement, and a date that a payment could have" {
  with_usual_start(() => {
    expect bounce(1).status() == 404
    _ = Check { amount: 120 }.send()
    for (day, status) in [("2027-03-03", 400), ("1989-12-31", 400), ("1990-01-01", 200)] {
      body = bounce_body.replace("2026-12-31", day)
      expect manager().post("/settlements/1/reverse", body).status() == status
    }
  })
}

test "of two reversals at once one counts, and a new settlement sees all of it or none" {
  with_usual_start(() => {
    _ = Check { amount: 120 }.send()
    statuses = simulate(only: [], () => {
      tasks.map_index(3, i => {
        if i == 1 { Check { amount: 120 }.send().status() } else { bounce(1).status() }
      })
    })

    expect statuses.sorted() is [200, 201, 409] | [200, 409, 409]
    expect open_bills() == if statuses[1] == 201 { [] } else { ["2: -300.00", "3: 420.00"] }
  })
}

test "facilities staff are refused all five routes" {
  with_usual_start(() => {
    (fay, body) = (hire("fay", "facilities"), json.encode(Check { amount: 1, reference: "fay" }))
    _ = Check { amount: 20 }.send()
    for path in ["/buildings/1/payables", "/buildings/1/settlements", "/settlements/1"] {
      expect fay.get(path).status() == 403
    }

    expect fay.post("/buildings/1/settlements", body).status() == 403
    expect fay.post("/settlements/1/reverse", bounce_body).status() == 403
  })
}

test "the database itself has a reference used once on a bill, and a reversal undo each part" {
  with_usual_start(() => {
    _ = Check { amount: 120 }.send()
    for (bill_id, reference) in [(1, "check 1"), (3, "check 7")] {
      expect is_refused([
        """
          insert into payment (bill_id, amount, paid_on, reference, entered_by)
          values ({bill_id}, 1, '2026-12-31', {reference}, 1)
          """,
      ])
    }

    mark: Sql = "update settlement set reversed_on = '2026-12-31', reversed_by = 1"
    for (last_bill_id, is_wrong) in [(0, true), (2, true), (3, false)] {
      expect is_wrong == is_refused([
        mark,
        """
          insert into payment
            (settlement_id, bill_id, amount, paid_on, reference, entered_by, is_reversal)
          select 1, bill_id, -amount, paid_on, reference, 1, true
          from payment where settlement_id = 1 and bill_id <= {last_bill_id}
          """,
      ])
    }

    expect is_refused(["update settlement set reversed_on = null, reversed_by = null"])
  })
}
