// Bills that were mistyped, and then put right by a copy with the same number and date.
import keys
import tasks
import server/scenarios { Reply }
import ./bills { Charge }
import ./testing/calls {
  Check, approve_bill, approved, bills_that_stand, left_to_pay, open_bills, parts_in, pay,
  preview_bill, rejected, reported,
}
import ./testing/drafts {
  Draft, actual, correction, draft, february_actual, in_2026, january_estimate, notice, quarter,
}
import ./testing/server { add_annex, at_headquarters, fake_keys, is_refused, manager }
import ./values { Amount }

with scenarios
with Keys, keys.KeyChecks = fake_keys()

fn report() -> Reply { manager().get("/buildings/1/report?through=2026-02-28") }

// February's bill, with January's days.
fn mistyped() -> Draft { draft("03-03", [actual("01-01", "01-31", 380)]) }

fn copy_of(id: Int) -> Draft { Draft { ..february_actual(), cancels: [id] } }

// Approves a bill, and returns the lines that this restored, which its preview has to foresee.
fn restored_by(id: Int) -> Text {
  foreseen = preview_bill(id).json_at("restored")
  expect approve_bill(id).json_at("restored") == foreseen
  foreseen
}

// What became of a bill's first line.
fn fate(id: Int) -> Text {
  shown = manager().get("/bills/{id}")
  if shown.json_at("lines.0.stands") == "true" { return "stands" }
  "{shown.text_at("lines.0.reason")} by {shown.int_at("lines.0.superseded_by")}"
}

test "an estimate that a mistyped bill superseded stands once that's put right, in any order" {
  at_headquarters(() => {
    _ = (pay(january_estimate(500).enter(), 500), pay(mistyped().enter(), 380), copy_of(2).enter())
    order = each([1, 2, 3], [1, 3, 2], [2, 1, 3], [2, 3, 1], [3, 1, 2], [3, 2, 1])
    for id in order {
      expect report().json_at("unbilled") == "[]" and report().json_at("billed_twice") == "[]"
      expect restored_by(id) == if id == 3 and order[2] == 3 { "[1]" } else { "[]" }
    }

    expect [1, 2, 3].map(id => fate(id)) == ["stands", "canceled by 3", "stands"]
    expect report().json_at("balance") == `{"owed":880.00,"paid":880.00,"left_to_pay":0.00}`
    expect ["open_bills", "unbilled", "billed_twice"].all(list => report().json_at(list) == "[]")
  })
}

test "a copy is refused if a line that it brings back would bill a day twice" {
  at_headquarters(() => {
    _ = approved(draft("02-03", [actual("01-01", "01-31", 500)]))
    _ = approved(correction("02-10", [actual("01-01", "01-31", 405)]))
    again = Draft { ..draft("02-10", [actual("01-01", "01-31", 450)]), cancels: [2] }
    january = `"period":{"first_day":"2026-01-01","last_day":"2026-01-31","days":31}`
    id = again.enter()
    expect report().json_at("billed_twice")
      == `[{"meter_id":1,"kind":"supply",` + january + `,"bill_ids":[1,3]}]`
    expect preview_bill(id).json_at("can_approve") == "false"
    expect preview_bill(id).json_at("billed_twice")
      == `[{"line_id":3,"other_bill_id":1,"other_line_id":1,` + january + "}]"
    expect approve_bill(id).text_at("code") == "billed_twice"
    expect report().json_at("balance.owed") == "405.00" and fate(1) == "corrected by 2"

    _ = rejected(id)
    expect restored_by(Draft { ..again, is_correction: true }.enter()) == "[]"
    expect report().json_at("balance.owed") == "450.00" and fate(1) == "corrected by 4"
  })
}

fn on_annex(amount: Amount) -> Charge { Charge { ..actual("01-01", "01-31", amount), meter_id: 2 } }

// Lines 1 and 2 are on two meters. Bill 3 corrects both, and its pending copy, 4, only has the
// second.
fn with_slip_on_two_meters(scene: fn()) {
  at_headquarters(() => {
    add_annex()
    _ = (approved(january_estimate(500)), approved(draft("02-04", [on_annex(300)])))
    _ = approved(correction("03-03", [actual("01-01", "01-31", 450), on_annex(280)]))
    _ = Draft { ..draft("03-03", [on_annex(290)]), cancels: [3] }.enter()
    scene()
  })
}

test "a clash on one meter keeps a copy from bringing back another meter's line" {
  with_slip_on_two_meters(() => {
    shown = preview_bill(4)
    expect shown.json_at("restored") == "[1,2]" and shown.int_at("billed_twice.size") == 1
    expect shown.int_at("billed_twice.0.line_id") == 5
    expect shown.int_at("billed_twice.0.other_line_id") == 2

    expect approve_bill(4).text_at("code") == "billed_twice"
    expect fate(1) == "corrected by 3" and reported("balance.owed") == "730.00"
  })
}

test "a line that passes from a mistyped bill to its copy is neither restored nor superseded" {
  with_slip_on_two_meters(() => {
    _ = rejected(4)
    reply = approve_bill(Draft { ..correction("03-03", [on_annex(290)]), cancels: [3] }.enter())
    expect reply.json_at("restored") == "[1]"
    expect reply.json_at("superseded")
      == `[{"line_id":3,"by_bill_id":5,"reason":"canceled"},`
        + `{"line_id":4,"by_bill_id":5,"reason":"canceled"}]`

    listed = manager().get("/meters/2/history")
    expect listed.int_at("items.0.id") == 2 and listed.text_at("items.0.reason") == "corrected"
    expect listed.int_at("items.0.superseded_by") == 5 and reported("balance.owed") == "790.00"
  })
}

test "two lines that come back for one day stop the copy, until one of them is canceled" {
  at_headquarters(() => {
    _ = (approved(january_estimate(500)), approved(mistyped()))
    _ = approved(Draft { ..january_estimate(500), number: "again" })
    id = copy_of(2).enter()
    expect preview_bill(id).int_at("billed_twice.size") == 1
      and preview_bill(id).json_at("restored") == "[1,3]"
    expect approve_bill(id).text_at("code") == "billed_twice"

    _ = approved(notice("03-10", [3]))
    expect restored_by(id) == "[1]" and fate(3) == "canceled by 5"
  })
}

test "a line doesn't come back if another approved bill supersedes it" {
  at_headquarters(() => {
    _ = (approved(january_estimate(500)), approved(mistyped()))
    _ = approved(correction("03-10", [actual("01-01", "01-31", 520)]))
    expect restored_by(copy_of(2).enter()) == "[]" and fate(1) == "corrected by 3"
  })
}

test "what a mistyped bill cancels stays canceled" {
  at_headquarters(() => {
    _ = (
      january_estimate(500).enter(),
      Draft { ..mistyped(), cancels: [1] }.enter(),
      copy_of(2).enter(),
    )
    for id in each([1, 2, 3], [1, 3, 2], [3, 2, 1]) { expect restored_by(id) == "[]" }
    expect fate(1) == "canceled by 2" and report().json_at("balance.owed") == "380.00"
  })
}

test "a line stays dropped if the copy was approved before lines came back" {
  at_headquarters(() => {
    _ = (pay(approved(january_estimate(500)), 500), approved(mistyped()), copy_of(2).enter())
    expect not is_refused([
      "update bill set status = 'approved', decided_by = 1 where id = 3",
      "update line set stands = false, superseded_by = 3, reason = 'canceled' where bill_id = 2",
      "update line set stands = true where bill_id = 3",
    ])

    again = Draft { ..copy_of(3), cancels: [2, 3] }.enter()
    expect report().int_at("unbilled.0.period.days") == 31
    expect restored_by(again) == "[]" and fate(1) == "estimate_replaced by 2"
    expect report().json_at("balance") == `{"owed":380.00,"paid":500.00,"left_to_pay":-120.00}`

    _ = approved(Draft { ..january_estimate(500), cancels: [1] })
    expect report().json_at("unbilled") == "[]" and left_to_pay([4, 5]) == ["380.00", "0.00"]
  })
}

test "a mistyped bill, its copy and the estimate leave the same lines if they're approved at once" {
  at_headquarters(() => {
    ids = [january_estimate(500).enter(), mistyped().enter(), copy_of(2).enter()]
    statuses = simulate(only: [], () => tasks.map(ids, id => approve_bill(id).status()))
    expect statuses == [200, 200, 200]
    expect ids.map(id => fate(id)) == ["stands", "canceled by 3", "stands"]
  })
}

test "an estimate that came back by itself is charged once, if a clerk also enters a copy of it" {
  at_headquarters(() => {
    _ = (approved(january_estimate()), approved(draft("03-03", [actual("01-01", "02-28", 90)])))
    _ = approved(Draft { ..draft("03-03", [actual("02-01", "02-28", 90)]), cancels: [2] })
    expect bills_that_stand() == ["1", "3"]

    again = Draft { ..january_estimate(), cancels: [1] }.enter()
    expect manager().get("/buildings/1/report?through=2026-02-28").json_at("unbilled") == "[]"
    expect approve_bill(again).status() == 200 and bills_that_stand() == ["3", "4"]
  })
}

test "a bill is only mistyped if what cancels it has its number and date" {
  at_headquarters(() => {
    _ = (january_estimate().enter(), quarter().enter())
    again = Draft { ..quarter(), lines: [], total: 0, cancels: [2] }
    (canceling, order, is_mistyped) = each(
      (again, [2, 3, 1], true),
      (again, [3, 2, 1], true),
      (again, [3, 1, 2], true),
      (again, [2, 1, 3], true),
      (Draft { ..again, number: "other" }, [2, 3, 1], false),
      (Draft { ..again, issued_on: in_2026("04-04") }, [2, 3, 1], false),
    )

    _ = canceling.enter()
    for id in order { expect approve_bill(id).status() == 200 }
    expect bills_that_stand() == if is_mistyped { ["1"] } else { [] }
  })
}

// ## Where a mistyped bill's payments go

test "a bill that was entered on the wrong meter doesn't pay that meter's bill" {
  at_headquarters(() => {
    add_annex()
    line = actual("01-01", "01-31", 420)
    _ = pay(approved(draft("02-03", [Charge { ..line, meter_id: 2 }])), 420)
    annex = Draft { ..draft("02-03", [Charge { ..line, meter_id: 2, amount: 380 }]), number: "B" }
    (b, c) = (annex.enter(), Draft { ..draft("02-03", [line]), cancels: [1] }.enter())
    expect approve_bill(c).status() == 200 and approve_bill(b).status() == 200

    expect manager().get("/bills/{c}/balance").json_at("carried_in")
      == `[{"bill_id":1,"amount":420.00}]`
    expect open_bills() == ["2: 380.00"]
    expect parts_in(Check { amount: 380, bills: [b] }.send()) == ["2: 380.00"]
  })
}

test "a bill that was entered with a canceled bill's days doesn't take that bill's payment" {
  at_headquarters(() => {
    _ = (pay(approved(january_estimate(500)), 500), approved(notice("02-20", [1])))
    _ = approved(copy_of(approved(mistyped())))
    _ = approved(draft("03-10", [actual("01-01", "01-31", 520)]))
    expect open_bills() == ["4: 380.00", "5: 20.00"]
  })
}
