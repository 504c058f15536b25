import keys
import random
import tasks
import server/scenarios
import server/test_db
import ./access { test_clerk }
import ./testing/calls { approve_bill, approved, rejected, reported, summary }
import ./testing/drafts { Draft, actual, draft, estimate, in_2026, january_estimate, notice }
import ./testing/server { add_depot, add_metered_depot, at_headquarters, fake_keys, hire, manager }

with scenarios
with Keys, keys.KeyChecks = fake_keys()

test "a clerk enters a bill, which facilities staff can't see" {
  at_headquarters(() => {
    (fay, cal) = (hire("fay", "facilities"), hire("cal", "clerk"))
    january = january_estimate(100.10)
    expect fay.post("/bills", json.encode(january)).status() == 403
    expect cal.post("/bills", json.encode(january)).text_at("status") == "pending"
    expect cal.get("/bills/1").json_at("lines.0.charge.amount") == "100.10"
    expect cal.get("/bills?status=pending&building_id=1").int_at("items.size") == 1
    expect cal.get("/bills?status=approved").int_at("items.size") == 0
    expect fay.get("/bills/1").status() == 403 and fay.get("/bills").status() == 403
  })
}

test "the tax on an estimate is an estimate, but another month's line isn't" {
  at_headquarters(() => {
    tax = Charge { ..actual("01-01", "01-31", 5), kind: :tax }
    _ = draft("03-03", [estimate("01-01", "01-31", 100), tax, actual("02-01", "02-28", 90)]).enter()
    shown = manager().get("/bills/1")
    expect [0, 1, 2].map(i => shown.json_at("lines.{i}.charge.is_estimated"))
      == ["true", "true", "false"]
  })
}

test "a bill that makes no sense is refused" {
  at_headquarters(() => {
    january = january_estimate(100.10)
    expect Draft { ..january, total: 100.11 }.send().text_at("code") == "wrong_total"
    overlapping = [actual("01-01", "01-15", 1), actual("01-15", "01-31", 1)]
    expect draft("02-03", overlapping).send().text_at("code") == "lines_overlap"
    expect draft("02-03", []).send().status() == 400
    expect draft("02-03", [actual("01-31", "01-01", 1)]).send().status() == 400
    expect draft("02-03", [Charge { ..actual("01-01", "01-31", 1), rate: 1 }]).send().status()
      == 400
    for (good, bad) in [("100.10", "100.101"), ("2026-02-03", "2027-03-03")] {
      expect manager().post("/bills", json.encode(january).replace(good, bad)).status() == 400
    }

    expect Draft { ..january, utility_id: 9 }.send().status() == 404
    expect Draft { ..january, building_id: 2 }.send().status() == 404
    add_depot()
    expect Draft { ..january, building_id: 2 }.send().text_at("code") == "wrong_meter"
  })
}

test "a bill only cancels its own utility's earlier bills for its building" {
  at_headquarters(() => {
    add_depot()
    right = notice("02-10", [january_estimate().enter()])
    for wrong in [
      Draft { ..right, utility_id: 2 },
      Draft { ..right, building_id: 2 },
      Draft { ..right, issued_on: in_2026("02-02") },
      Draft { ..right, cancels: [1, 1] },
      Draft { ..right, cancels: [2] },
    ] {
      expect wrong.send().text_at("code") == "cannot_cancel"
    }

    expect right.send().status() == 201
  })
}

test "a bill is entered once, even by two clerks at once, unless the copy cancels it" {
  at_headquarters(() => {
    expect tasks.map_index(2, _ => january_estimate().send().status()).sorted() == [201, 409]
    expect Draft { ..january_estimate(), cancels: [1] }.send().status() == 201
    expect Draft { ..january_estimate(), cancels: [1] }.send().text_at("code") == "already_entered"
  })
}

fn number_100(amount: Amount) -> Draft {
  Draft { ..draft("02-03", [actual("01-01", "01-31", amount)]), number: "100" }
}

test "a canceled bill that was rejected is only entered again if the clerk confirms it" {
  at_headquarters(() => {
    canceling = notice("02-20", [number_100(50).enter()]).enter()
    if each(false, true) { expect approve_bill(canceling).status() == 200 }
    _ = rejected(1)
    expect summary(number_100(500).send()) == "409 was_canceled 2"
    expect manager().get("/bills").int_at("items.size") == 2

    expect approve_bill(number_100(500).send("confirm_canceled=true").int_at("id")).status() == 200
    expect reported("balance.left_to_pay") == "500.00"
    _ = approved(notice("02-21", [3]))
    expect reported("balance.left_to_pay") == "0.00"
  })
}

test "a cancellation that was rejected doesn't stop a bill from being entered again" {
  at_headquarters(() => {
    _ = (rejected(notice("02-20", [number_100(50).enter()]).enter()), rejected(1))
    expect number_100(500).send().status() == 201
  })
}

test "a cancellation has to name the entry that took the place of a mistyped one" {
  at_headquarters(() => {
    if each(false, true) {
      _ = approved(Draft { ..number_100(500), cancels: [approved(number_100(50))] })
    } else {
      _ = (rejected(number_100(50).enter()), approved(number_100(500)))
    }

    expect summary(notice("02-20", [1]).send()) == "400 cannot_cancel 2"
    expect summary(notice("02-20", [1]).send("confirm_canceled=true")) == "400 cannot_cancel 2"
    _ = approved(notice("02-20", each([2], [1, 2])))
    expect reported("balance.left_to_pay") == "0.00"
    expect summary(Draft { ..number_100(5), cancels: [1] }.send()) == "409 already_entered 2"
  })
}

test "a rejected bill that wasn't entered again can still be canceled" {
  at_headquarters(() => {
    rebill = Draft { ..draft("02-20", [actual("01-01", "01-31", 500)]), number: "101" }
    _ = approved(Draft { ..rebill, cancels: [rejected(number_100(900).enter())] })
    expect reported("balance.left_to_pay") == "500.00"
  })
}

test "of a bill that's entered again and a notice for its old entry, one is refused in any race" {
  at_headquarters(() => {
    papers: List<Draft> = [number_100(500), notice("02-20", [rejected(number_100(50).enter())])]
    got = simulate(only: [], () => tasks.map(papers, paper => summary(paper.send())))
    expect got == ["201", "400 cannot_cancel 2"] or got == ["409 was_canceled 2", "201"]
  })
}

test "a refusal doesn't use up an idempotency key, so the clerk can confirm with it" {
  at_headquarters(() => {
    _ = notice("02-20", [rejected(number_100(50).enter())]).enter()
    (keyed, body) = (manager().with_header("idempotency-key", "k"), json.encode(number_100(500)))
    expect summary(keyed.post("/bills?confirm_canceled=false", body)) == "409 was_canceled 2"
    for _ in 0..2 {
      expect keyed.post("/bills?confirm_canceled=true", body).int_at("id") == 3
    }
  })
}

test "the clerk is told of the cancellation that was entered first, whenever it was issued" {
  at_headquarters(() => {
    _ = (rejected(number_100(50).enter()), rejected(number_100(60).enter()))
    _ = rejected(notice("02-10", [1]).enter())
    _ = (notice("02-25", [2]).enter(), approved(notice("02-15", [1])))
    expect summary(number_100(500).send()) == "409 was_canceled 4"
  })
}

// A plain model of entering, written from README.md and NOTES.md. A bill's id is its position plus
// one.
data Sent { id: Int, paper: Draft, status: Status = :pending }

fn entries_of(model: [Sent], paper: Draft) -> List<Sent> {
  model.filter(it => {
    (it.paper.building_id, it.paper.utility_id, it.paper.number, it.paper.issued_on)
      == (paper.building_id, paper.utility_id, paper.number, paper.issued_on)
  })
}

fn current_entry(model: [Sent], paper: Draft) -> Int? {
  entries_of(model, paper).last_where(it => it.status != :rejected).map(it => it.id)
}

fn expected_answer(model: [Sent], new: Draft, is_confirmed: Bool) -> Text {
  if current_entry(model, new) is some(id) and not new.cancels.has(id) {
    return "409 already_entered {id}"
  }

  missed = new.cancels.filter_map(id => current_entry(model, model[id - 1].paper))
  if missed.filter(id => not new.cancels.has(id)).min() is some(id) {
    return "400 cannot_cancel {id}"
  }

  earlier = entries_of(model, new)
  if not is_confirmed and earlier.all(it => it.status == :rejected) {
    for other in model {
      if other.status != :rejected and earlier.any(it => other.paper.cancels.has(it.id)) {
        return "409 was_canceled {other.id}"
      }
    }
  }

  "201"
}

// There are few numbers and dates, so a bill is often entered again. Its line never meets another.
fn draw_paper(model: [Sent], edit rng: random.Rng) -> Draft {
  (building_id, utility_id) = [(1, 1), (1, 1), (1, 1), (1, 1), (1, 2), (2, 1)][rng.below(6)]
  day = "01-{(model.size + 1).zero_pad(2)}"
  var paper = Draft {
    ..draft("02-0{1 + rng.below(2)}", [Charge { ..actual(day, day, 1), meter_id: building_id }]),
    building_id,
    utility_id,
    number: "{rng.below(3)}",
  }

  for was in model {
    is_sibling = was.paper.building_id == building_id and was.paper.utility_id == utility_id
    if is_sibling and was.paper.issued_on <= paper.issued_on and rng.below(4) == 0 {
      paper.cancels.push(was.id)
    }
  }

  rng.shuffle(edit paper.cancels)
  paper
}

// proofs/entries.stet shows that those entries are enough. This is the other half.
fn check_loaded_entries(clerk: Clerk, edit tx: Tx, paper: Draft) {
  new = json.decode<NewBill>(json.encode(paper))
  saved = tx.all<Bill>("select * from {access.bills(clerk)} order by id")
    .filter(it => it.building_id == paper.building_id and it.utility_id == paper.utility_id)
    .map(it => Entry {
      id: it.id.value,
      heading: Heading { number: it.number, issued_on: it.issued_on, cancels: it.cancels },
      is_rejected: it.status == :rejected,
    })

  expect new.bearing_entries(clerk, edit tx).sorted_by(it => it.id)
    == saved.filter(it => it.bears_on(saved, new.heading()))
}

test "bills that are entered again, canceled and rejected agree with a plain model" (seed: u16) {
  set_time_limit(5m)
  at_headquarters(() => {
    _ = add_metered_depot()
    var model = List<Sent>(), rng = random.new(seed)
    for _ in 0..30 {
      (paper, is_confirmed) = (draw_paper(model, edit rng), rng.below(4) == 0)
      with db.Pool = db.new_pool(), db.Db = test_db.of_scene() {
        db.transaction(tx => check_loaded_entries(test_clerk(), edit tx, paper))
      }

      got = summary(if is_confirmed { paper.send("confirm_canceled=true") } else { paper.send() })
      expect got == expected_answer(model, paper, is_confirmed)
      if got == "201" { model.push(Sent { id: model.size + 1, paper }) }

      for edit it in model {
        if it.status != :pending or rng.below(2) == 0 { continue }
        it.status = if rng.below(3) == 0 { :approved } else { :rejected }
        if it.status == :approved {
          expect approve_bill(it.id).status() == 200
        } else {
          _ = rejected(it.id)
        }
      }
    }

    expect manager().get("/bills").int_at("items.size") == model.size
  })
}

// ## Credit notes

fn reversal(amount: Amount) -> Charge {
  Charge { ..actual("01-01", "01-31", amount), kind: :credit }
}

fn credit_note(lines: [Charge]) -> Draft { Draft { ..draft("02-20", lines), cancels: [1] } }

test "a credit note that cancels a bill and also reverses it is refused" {
  at_headquarters(() => {
    _ = approved(number_100(500))
    also = each(List<Charge>(), [actual("01-01", "01-31", 520)])
    refused = credit_note(also + [reversal(-500)]).send()
    expect summary(refused) == "409 credited_twice"
    expect refused.text_at("error").contains("leave the reversal out")
    expect manager().get("/bills").int_at("items.size") == 1
  })
}

test "a credit note may have a smaller credit or no lines, or be confirmed" {
  at_headquarters(() => {
    _ = approved(number_100(500))
    (note, flags, owed) = each(
      (credit_note([reversal(-499.99)]), "", "-499.99"),
      (credit_note([]), "", "0.00"),
      (credit_note([reversal(-500)]), "confirm_credit=true", "-500.00"),
    )

    expect summary(note.send(flags)) == "201" and approve_bill(2).status() == 200
    expect reported("balance.owed") == owed
  })
}

test "the copy of a bill with a large credit has to be confirmed" {
  at_headquarters(() => {
    _ = approved(draft("02-03", [actual("01-01", "01-31", 500), reversal(-300)]))
    again = Draft {
      ..draft("02-03", [actual("01-01", "01-31", 520), reversal(-300)]),
      cancels: [1],
    }

    expect summary(again.send()) == "409 credited_twice"
    expect summary(again.send("confirm_credit=true")) == "201"
    expect approve_bill(2).status() == 200 and reported("balance.owed") == "220.00"
  })
}

test "a credit is the last thing to be refused, and each flag lifts only its own refusal" {
  at_headquarters(() => {
    _ = approved(number_100(500))
    _ = notice("02-21", [rejected(credit_note([]).enter())]).enter()
    note = credit_note([reversal(-500)])
    expect summary(note.send()) == "409 was_canceled 3"
    expect summary(note.send("confirm_credit=true")) == "409 was_canceled 3"
    expect summary(note.send("confirm_canceled=true")) == "409 credited_twice"
    expect summary(note.send("confirm_canceled=true&confirm_credit=true")) == "201"
    expect summary(note.send("confirm_credit=true")) == "409 already_entered 4"
  })
}

// Amounts are so small that a credit is often just what's canceled, or a cent to either side.
test "no bill takes off what it cancels a second time, unless the clerk confirms it" (seed: u16) {
  at_headquarters(() => {
    var totals = List<Int>(), rng = random.new(seed)
    for number in 0..12 {
      cents = List.filled_by(1 + rng.below(3), _ => rng.below(9) - 3)
      lines = List.filled_by(cents.size, at => Charge {
        ..actual("01-0{at + 1}", "01-0{at + 1}", values.Money.units(cents[at])),
        kind: Kind.all[rng.below(Kind.all.size)],
      })

      cancels = List.filled_by(totals.size, at => at + 1).filter(_ => rng.below(totals.size) < 2)
      paper = Draft { ..draft("02-03", lines), number: "{number}", cancels }
      canceled = cancels.sum(id => totals[id - 1])
      if canceled > 0 and canceled + cents.filter(it => it < 0).sum() <= 0 {
        expect summary(paper.send()) == "409 credited_twice"
        expect summary(paper.send("confirm_credit=true")) == "201"
      } else {
        expect summary(paper.send()) == "201"
      }

      totals.push(cents.sum())
      if rng.below(4) == 0 { _ = rejected(totals.size) }
    }
  })
}
