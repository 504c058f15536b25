import keys
import tasks
import server/scenarios
import server/test_db
import ./access { test_clerk }
import ./bills { Charge }
import ./testing/calls {
  approve_bill, approved, bills_that_stand, preview_bill, reject_bill, reported,
}
import ./testing/drafts {
  Draft, actual, correction, draft, estimate, every_short_line, february_estimate, january_estimate,
  notice, quarter,
}
import ./testing/server { add_annex, at_headquarters, fake_keys, hire, is_refused, manager }

with scenarios
with Keys, keys.KeyChecks = fake_keys()

test "one actual bill takes the place of several estimates" {
  at_headquarters(() => {
    _ = (approved(january_estimate()), approved(february_estimate()))
    id = quarter().enter()
    previewed = preview_bill(id)
    expect previewed.json_at("can_approve") == "true" and bills_that_stand() == ["1", "2"]

    expect approve_bill(id).json_at("superseded") == previewed.json_at("superseded")
    expect previewed.json_at("superseded.1")
      == `{"line_id":2,"by_bill_id":3,"reason":"estimate_replaced"}`
    expect bills_that_stand() == ["3"]
    expect manager().get("/bills/1").int_at("lines.0.superseded_by") == 3
  })
}

test "a bill that's approved after its replacement is superseded at once" {
  at_headquarters(() => {
    old_bill = draft("01-03", [actual("01-01", "01-02", 5)]).enter()
    _ = approved(Draft { ..february_estimate(), cancels: [old_bill] })
    expect approve_bill(old_bill).text_at("superseded.0.reason") == "canceled"

    _ = (approved(quarter()), approved(january_estimate()))
    expect bills_that_stand() == ["3"]
  })
}

test "an estimate stays superseded by a canceled bill, whichever is approved first" {
  at_headquarters(() => {
    _ = (january_estimate().enter(), quarter().enter())
    _ = notice("04-10", [2]).enter()
    for id in each([1, 2, 3], [1, 3, 2], [2, 1, 3], [2, 3, 1], [3, 1, 2], [3, 2, 1]) {
      expect approve_bill(id).status() == 200
    }

    report = manager().get("/buildings/1/report?through=2026-03-31")
    expect report.json_at("balance.left_to_pay") == "0.00"
    expect report.int_at("unbilled.0.period.days") == 90
  })
}

test "a late estimate is superseded by a bill that has since been partly corrected" {
  at_headquarters(() => {
    _ = approved(draft("03-03", [actual("01-01", "01-15", 40), actual("01-16", "01-31", 50)]))
    _ = approved(correction("03-10", [actual("01-16", "01-31", 55)]))
    late = january_estimate().enter()
    expect reported("billed_twice") == "[]"
    expect approve_bill(late).json_at("superseded")
      == `[{"line_id":4,"by_bill_id":1,"reason":"estimate_replaced"}]`
  })
}

test "a day isn't approved twice, even from another utility" {
  at_headquarters(() => {
    _ = approved(january_estimate())
    for utility_id in [1, 2] {
      id = Draft { ..draft("03-03", [actual("01-31", "02-28", 90)]), utility_id }.enter()
      expect approve_bill(id).text_at("code") == "billed_twice"
      expect preview_bill(id).json_at("billed_twice.0.period")
        == `{"first_day":"2026-01-31","last_day":"2026-01-31","days":1}`
    }

    _ = approved(draft("02-04", [Charge { ..actual("01-01", "01-31", 30), kind: :delivery }]))
    expect bills_that_stand() == ["1", "4"]
  })
}

test "only the manager approves, and a decision is final" {
  at_headquarters(() => {
    (cal, id) = (hire("cal", "clerk"), january_estimate().enter())
    expect cal.post("/bills/{id}/approve", "").status() == 403
    expect cal.post("/bills/{id}/reject", "").status() == 204
    expect approve_bill(id).text_at("code") == "decided"

    again = approved(january_estimate())
    expect approve_bill(again).text_at("code") == "decided"
    expect cal.post("/bills/{again}/reject", "").text_at("code") == "decided"
  })
}

test "approvals at the same time take turns" {
  at_headquarters(() => {
    ids = [
      january_estimate().enter(),
      quarter().enter(),
      Draft { ..quarter(), number: "copy" }.enter(),
    ]
    statuses = tasks.map_index(3, i => approve_bill(ids[i]).status())
    expect statuses == [200, 200, 409] or statuses == [200, 409, 200]
    expect bills_that_stand() == if statuses[1] == 200 { ["2"] } else { ["3"] }
  })
}

test "a bill that's approved and rejected at once gets one decision" {
  at_headquarters(() => {
    id = january_estimate().enter()
    statuses = simulate(only: [], () => {
      tasks.map_index(2, i => manager().post("/bills/{id}/{["approve", "reject"][i]}", "").status())
    })

    expect statuses == [200, 409] or statuses == [409, 204]
    expect bills_that_stand().is_empty() == (statuses[0] == 409)
  })
}

fn check_related(clerk: Clerk, edit tx: Tx, id: Int) {
  lines = tx.all<Line>("select * from {access.lines(clerk)}")
  all = tx.all<Bill>("select * from {access.bills(clerk)}")
    .filter(bill => bill.status == :approved)
    .sorted_by(bill => (bill.issued_on, bill.id.value))
  bill = bills.find(clerk, edit tx, id)
  mistyped = slips.load(clerk, edit tx, bill.building_id)
  new = filing.as_history([copy bill], lines, mistyped)[0].paper
  expect related_bills(clerk, edit tx, bill).map(it => it.id.value)
    == filing.as_history(all, lines, mistyped)
      .filter(it => it.is_related_to(new))
      .map(it => it.paper.id)
}

// proofs/history.stet shows that the related bills are enough. This is the other half.
test "an approval loads exactly the related bills, in order of issue" {
  at_headquarters(() => {
    add_annex()
    (annex, tax) = (
      Charge { ..actual("01-03", "01-04", 1), meter_id: 2 },
      Charge { ..actual("01-03", "01-04", 1), kind: :tax },
    )
    _ = approved(draft("02-01", [estimate("01-04", "01-04", 1)]))
    _ = approved(draft("02-05", [actual("01-04", "01-05", 1)]))
    _ = approved(Draft { ..draft("02-03", [actual("01-02", "01-02", 1)]), utility_id: 2 })
    _ = (approved(draft("02-04", [annex])), approved(draft("02-02", [tax])))
    _ = reject_bill(draft("02-06", [actual("01-01", "01-06", 1)]).enter())

    var pending = every_short_line().map(line => {
      Draft { ..draft("03-01", [line]), number: "{line.first_day} {line.last_day}" }.enter()
    })

    pending.push(draft("03-02", [actual("01-02", "01-05", 1), annex, tax]).enter())
    pending.push(notice("03-03", [4, 1, 6]).enter())
    _ = approved(notice("03-04", pending[..2]))

    // These no longer stand, and only some were issued after the pending bills.
    for at, line in [actual("01-03", "01-03", 1), annex, tax] {
      for issued in ["02-28", "03-01", "03-02"] {
        gone = Draft { ..draft(issued, [line]), number: "gone {at}" }.enter()
        _ = approved(Draft { ..draft("03-05", []), number: "{gone}", cancels: [gone] })
        expect approve_bill(gone).status() == 200
      }
    }

    with db.Pool = db.new_pool(), db.Db = test_db.of_scene() {
      db.transaction(tx => for id in pending { check_related(test_clerk(), edit tx, id) })
    }
  })
}

test "the database itself refuses a day that's approved twice" {
  at_headquarters(() => {
    _ = (approved(january_estimate()), quarter().enter(), february_estimate().enter())
    expect is_refused(["update bill set status = 'approved', decided_by = 1 where id = 2"])
    expect is_refused(["update bill set status = 'approved', decided_by = 1 where id = 1"])
    for id in [2, 3] {
      refused = is_refused([
        "update bill set status = 'approved', decided_by = 1 where id = {id}",
        "update line set stands = true where bill_id = {id}",
      ])
      expect refused == (id == 2)
    }
  })
}
