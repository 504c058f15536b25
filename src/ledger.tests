// Where the money counts when a cancellation and its rebill come on different papers.
import keys
import random
import tasks
import server/db
import server/scenarios
import server/test_db
import ./access { test_clerk }
import ./bills { Charge }
import ./testing/calls { approve_bill, approved, left_to_pay, pay, reject_bill }
import ./testing/drafts {
  Draft, actual, correction, draft, estimate, every_short_line, february_estimate, january_estimate,
  notice,
}
import ./testing/server { add_annex, at_headquarters, fake_keys, manager }
import ./values { Amount, Money }
import ./replacements

with scenarios
with Keys, keys.KeyChecks = fake_keys()

fn paid(bill: Draft) -> Int {
  id = approved(bill)
  expect pay(id, bill.total).status() == 201
  id
}

fn both_months(issued: Str, amount: Amount) -> Draft {
  draft(issued, [actual("01-01", "02-28", amount)])
}

// These are bills 1 and 2.
fn pay_two_estimates() {
  _ = paid(january_estimate(500))
  _ = paid(february_estimate(500))
}

// The notice is bill 3.
fn with_canceled_estimates(scene: fn()) {
  at_headquarters(() => {
    pay_two_estimates()
    _ = approved(notice("03-10", [1, 2]))
    scene()
  })
}

fn carried(id: Int, way: Str) -> Text {
  manager().get("/bills/{id}/balance").json_at("carried_{way}")
}

test "payments reach a rebill that comes after the cancellation, once it's approved" {
  with_canceled_estimates(() => {
    rebill = both_months("03-11", 1040.01).enter()
    expect left_to_pay([1, 2, 3]) == ["0.00", "0.00", "-1000.00"]

    _ = approve_bill(rebill)
    expect left_to_pay([1, 2, 3, 4]) == ["0.00", "0.00", "0.00", "40.01"]
    expect carried(4, "in") == `[{"bill_id":1,"amount":500.00},{"bill_id":2,"amount":500.00}]`
    expect carried(1, "out") == `[{"bill_id":4,"amount":500.00}]`

    report = manager().get("/buildings/1/report")
    expect report.int_at("open_bills.size") == 1
    expect report.json_at("open_bills.0") == manager().get("/bills/4/balance").body
    expect report.json_at("balance") == `{"owed":1040.01,"paid":1000.00,"left_to_pay":40.01}`
  })
}

test "the rebill may be issued or approved before the cancellation, or at the same time" {
  at_headquarters(() => {
    pay_two_estimates()
    _ = (notice("03-10", [1, 2]).enter(), both_months(each("03-09", "03-11"), 1040.01).enter())
    for ids in each([[3], [4]], [[4], [3]], [[3, 4]]) {
      expect tasks.map(ids, id => approve_bill(id).status()).all(status => status == 200)
    }

    expect left_to_pay([1, 2, 3, 4]) == ["0.00", "0.00", "0.00", "40.01"]
  })
}

test "each canceled month's payment goes to that month's rebill" {
  with_canceled_estimates(() => {
    _ = approved(draft("03-11", [actual("01-01", "01-31", 450)]))
    expect left_to_pay([3, 4]) == ["-500.00", "-50.00"]
    _ = approved(Draft { ..draft("03-11", [actual("02-01", "02-28", 520)]), number: "T" })
    expect left_to_pay([3, 4, 5]) == ["0.00", "-30.00", "0.00"]
    expect carried(4, "in") == `[{"bill_id":1,"amount":500.00}]`
    expect carried(5, "in") == `[{"bill_id":2,"amount":500.00},{"bill_id":4,"amount":20.00}]`
  })
}

test "the days that a cancellation leaves out take their money to the bill that has them" {
  at_headquarters(() => {
    _ = paid(both_months("03-03", 200))
    _ = approved(Draft { ..draft("03-10", [actual("01-01", "01-31", 90)]), cancels: [1] })
    expect left_to_pay([2]) == ["-110.00"]
    _ = approved(draft("03-11", [actual("02-01", "02-28", 125)]))
    expect left_to_pay([1, 2, 3]) == ["0.00", "0.00", "15.00"]
  })
}

test "a rebill may run on past the canceled days" {
  with_canceled_estimates(() => {
    _ = approved(draft("04-03", [actual("02-28", "03-31", 600)]))
    expect left_to_pay([3, 4]) == ["-400.00", "0.00"]
    expect carried(4, "in") == `[{"bill_id":2,"amount":500.00},{"bill_id":3,"amount":100.00}]`
  })
}

test "a bill keeps its overpayment while its cancellation is only pending" {
  at_headquarters(() => {
    _ = pay(approved(both_months("03-03", 200)), 250)
    _ = notice("03-10", [1]).enter()
    duplicate = both_months("03-11", 200).enter()
    _ = approved(notice("03-12", [duplicate]))
    expect approve_bill(duplicate).status() == 200
    expect left_to_pay([1, 3, 4]) == ["-50.00", "0.00", "0.00"]
  })
}

test "a refund on the notice isn't carried to the rebill as well" {
  with_canceled_estimates(() => {
    _ = (pay(3, -300), approved(both_months("03-11", 1040.01)))
    expect left_to_pay([3, 4]) == ["0.00", "340.01"]
  })
}

test "a bill for other days, or from another utility, gets nothing" {
  with_canceled_estimates(() => {
    _ = approved(draft("04-03", [actual("03-01", "03-31", 400)]))
    _ = approved(Draft { ..both_months("04-03", 900), utility_id: 2 })
    expect left_to_pay([3, 4, 5]) == ["-1000.00", "400.00", "900.00"]
  })
}

test "a bill for another meter or kind, or one that's rejected, gets nothing" {
  with_canceled_estimates(() => {
    add_annex()
    line = actual("01-01", "02-28", 70)
    _ = approved(draft("03-11", [Charge { ..line, meter_id: 2 }, Charge { ..line, kind: :tax }]))
    _ = reject_bill(both_months("03-12", 900).enter())
    expect left_to_pay([3, 4]) == ["-1000.00", "140.00"]
  })
}

test "the money moves on when the rebill is canceled and billed again in turn" {
  with_canceled_estimates(() => {
    _ = pay(approved(both_months("03-11", 1040.01)), 40.01)
    _ = approved(notice("03-20", [4]))
    expect left_to_pay([1, 2, 3, 4, 5]) == ["0.00", "0.00", "0.00", "0.00", "-1040.01"]
    _ = approved(both_months("03-21", 1100))
    expect left_to_pay([1, 2, 3, 4, 5, 6]) == ["0.00", "0.00", "0.00", "0.00", "0.00", "59.99"]
    expect carried(6, "in") == `[{"bill_id":4,"amount":1040.01}]`
  })
}

// If bill 4 is approved first, it's on record as what superseded the estimate.
test "a second rebill gets the money through the first, whichever is approved first" {
  at_headquarters(() => {
    _ = paid(january_estimate(500))
    _ = notice("03-10", [1]).enter()
    _ = draft("03-11", [estimate("01-01", "01-31", 450)]).enter()
    _ = draft("03-20", [actual("01-01", "01-31", 520)]).enter()
    for id in each([2, 3, 4], [4, 3, 2]) { expect approve_bill(id).status() == 200 }

    expect left_to_pay([1, 2, 3, 4]) == ["0.00", "0.00", "0.00", "20.00"]
    expect carried(4, "in") == `[{"bill_id":3,"amount":500.00}]`
  })
}

test "a bill that replaced an estimate before its cancellation keeps its share, in either order" {
  at_headquarters(() => {
    _ = paid(january_estimate(500))
    _ = draft("03-03", [actual("01-01", "01-31", 450), actual("02-01", "02-28", 400)]).enter()
    again = draft("03-10", [actual("01-01", "01-31", 470)])
    _ = Draft { ..again, cancels: [1], is_correction: true }.enter()
    for id in each([2, 3], [3, 2]) { expect approve_bill(id).status() == 200 }

    expect left_to_pay([1, 2, 3]) == ["0.00", "0.00", "370.00"]
  })
}

// The report's open bills, as "id: left to pay". Each has to match that bill's own balance.
fn open_in_report() -> List<Text> {
  report = manager().get("/buildings/1/report")
  List.filled_by(report.int_at("open_bills.size"), i => {
    id = report.int_at("open_bills.{i}.bill_id")
    expect report.json_at("open_bills.{i}") == manager().get("/bills/{id}/balance").body
    "{id}: {report.json_at("open_bills.{i}.left_to_pay")}"
  })
}

test "a corrected rebill gets the money that sits on the notice" {
  at_headquarters(() => {
    _ = paid(january_estimate(500))
    _ = (approved(draft("02-19", [actual("01-01", "01-31", 45)])), approved(notice("02-20", [1])))
    expect open_in_report() == ["3: -455.00"]

    _ = approved(correction("03-01", [actual("01-01", "01-31", 520)]))
    expect open_in_report() == ["4: 20.00"]
    expect carried(4, "in") == `[{"bill_id":2,"amount":45.00},{"bill_id":3,"amount":455.00}]`
    expect carried(3, "out") == `[{"bill_id":4,"amount":455.00}]`
  })
}

test "a corrected rebill gets the money whether it came before the notice or after" {
  at_headquarters(() => {
    _ = approved(notice("03-10", [paid(january_estimate(500))]))
    _ = approved(draft(each("03-09", "03-11"), [actual("01-01", "01-31", 45)]))
    _ = approved(correction("03-20", [actual("01-01", "01-31", 520)]))
    expect left_to_pay([2, 4]) == ["0.00", "20.00"]
  })
}

// A paid quarter is canceled and billed again by the month. Bills 6 to 8 then correct each month.
fn with_corrected_months(scene: fn()) {
  at_headquarters(() => {
    _ = approved(notice("04-10", [paid(draft("04-03", [estimate("01-01", "03-31", 900)]))]))
    months = [
      actual("01-01", "01-31", 200),
      actual("02-01", "02-28", 360),
      actual("03-01", "03-31", 380),
    ]
    for at, line in months {
      _ = approved(Draft { ..draft("04-11", [Charge { ..line, amount: 300 }]), number: "R{at}" })
    }

    for at, line in months {
      _ = approved(Draft { ..correction("04-20", [line]), number: "C{at}" })
    }

    scene()
  })
}

test "one month's credit pays the other months of a bill that was split, in order of issue" {
  with_corrected_months(() => {
    expect carried(6, "out") == `[{"bill_id":7,"amount":60.00},{"bill_id":8,"amount":40.00}]`
    expect open_in_report() == ["8: 40.00"]
  })
}

test "a later payment or refund changes where a credit goes" {
  with_corrected_months(() => {
    expect pay(7, 60).status() == 201
    expect carried(6, "out") == `[{"bill_id":8,"amount":80.00}]`
      and open_in_report() == ["6: -20.00"]
    expect manager().get("/bills/7/payments").json_at("items.0.amount") == "60.00"

    expect pay(6, -90, "refund").status() == 201
    expect carried(6, "out") == `[{"bill_id":8,"amount":10.00}]`
      and open_in_report() == ["8: 70.00"]
  })
}

test "the money on a bill that isn't canceled goes first to the replacement that's approved first" {
  at_headquarters(() => {
    _ = paid(january_estimate(500))
    _ = draft("03-03", [actual("01-01", "01-31", 450), actual("02-01", "02-28", 400)]).enter()
    _ = correction("03-10", [actual("01-01", "01-31", 470)]).enter()
    (order, open, passed_back) =
      each(([2, 3], "3: 370.00", "[]"), ([3, 2], "2: 370.00", `[{"bill_id":2,"amount":30.00}]`))
    for id in order { expect approve_bill(id).status() == 200 }

    expect carried(1, "out") == "[\{\"bill_id\":{order[0]},\"amount\":500.00}]"
    expect open_in_report().join(" ") == open and carried(3, "out") == passed_back
  })
}

test "a credit doesn't pay a bill of another family, even if a pending or rejected bill names both" {
  at_headquarters(() => {
    _ = paid(january_estimate(500))
    _ = approved(Draft { ..draft("02-19", [actual("01-01", "01-31", 200)]), cancels: [1] })
    _ = approved(draft("03-03", [actual("02-01", "02-28", 420)]))
    expect open_in_report() == ["2: -300.00", "3: 420.00"]

    both = notice("03-10", [2, 3]).enter()
    expect open_in_report() == ["2: -300.00", "3: 420.00"]
    expect reject_bill(both).status() == 204
    _ = approved(notice("03-11", [both]))
    expect open_in_report() == ["2: -300.00", "3: 420.00"]
  })
}

// Enters and approves a bill that's superseded at once, so that it can share days with any other.
fn corrected_away(number: Int, line: Charge) {
  _ = approved(Draft { ..draft("02-01", [line]), number: "{number}" })
}

fn check_loaded_lines(clerk: Clerk, edit tx: Tx) {
  sums = load_sums(clerk, edit tx, 1)
  all = tx.all<Line>("select * from {access.lines(clerk)}")
  papers = balances.as_papers(sums, all, slips.load(clerk, edit tx, 1))
  needed = papers.flat_map(
    paper => paper.bill.lines.filter(line => replacements.is_on_canceled_day(papers, line))
  )
  expect lines_on_canceled_days(clerk, edit tx, sums).map(line => line.id).sorted()
    == needed.map(line => line.id).sorted()
}

// proofs/replacements.stet shows that those lines are enough. This is the other half.
test "a balance loads exactly the approved lines on canceled days, standing or not" {
  at_headquarters(() => {
    add_annex()
    whole = actual("01-01", "01-06", 1)
    (annex, tax) = (Charge { ..whole, meter_id: 2 }, Charge { ..whole, kind: :tax })
    _ = approved(Draft { ..draft("03-01", [whole, annex, tax]), is_correction: true })
    lines = every_short_line() + [annex, tax]
    for at, line in lines { corrected_away(at, line) }
    _ = draft("03-02", [whole]).enter()
    _ = notice("03-03", [1]).enter()

    // These leave a gap between them, and the last is for another meter.
    for at, canceled in [actual("01-02", "01-02", 1), actual("01-04", "01-05", 1), annex] {
      id = 2 + (lines.find(canceled) else panic("it's there"))
      _ = approved(notice("03-1{at}", [id]))
      with db.Pool = db.new_pool(), db.Db = test_db.of_scene() {
        db.transaction(tx => check_loaded_lines(test_clerk(), edit tx))
      }
    }
  })
}

type JanuaryDay = Int where 1 <= it <= 9
type Cents = Int where 1 <= it <= 100_000

// A bill of one line, for the days between `first` and `last`, which may be in either order.
data Sketch { first: JanuaryDay, last: JanuaryDay, is_estimated: Bool, cents: Cents }

fn Sketch.issued(self, day: Str) -> Draft {
  line = actual("01-0{min(@first, @last)}", "01-0{max(@first, @last)}", Money.units(@cents))
  draft(day, [Charge { ..line, is_estimated: @is_estimated }])
}

// This is the harm, whatever the rule is. However many notices cancel a paid bill, and however the
// papers are dated, entered and approved, its rebill never asks for the money that we've paid.
test "a canceled bill's days aren't paid for twice" (
  was: Sketch,
  again: Sketch,
  is_sent_twice: Bool,
  seed: u16,
) {
  at_headquarters(() => {
    id = paid(was.issued("02-01"))
    var rng = random.new(seed)
    rebill = Sketch { ..again, first: was.first }.issued("02-0{1 + rng.below(3)}")
    var papers: List<Draft> = [Draft { ..rebill, number: "rebill" }]
    for n in 0..if is_sent_twice { 2 } else { 1 } {
      papers.push(Draft { ..notice("02-0{1 + rng.below(3)}", [id]), number: "notice {n}" })
    }

    rng.shuffle(edit papers)
    var ids = papers.map(paper => paper.enter())
    rebill_id = ids[papers.find_where(paper => paper.number == "rebill") else panic("it's there")]
    rng.shuffle(edit ids)

    // Until the cancellation is approved, the rebill may be refused as billed twice.
    for refused in ids.filter(each_id => approve_bill(each_id).status() != 200) {
      expect refused == rebill_id and approve_bill(refused).status() == 200
    }

    left = Money.read(left_to_pay([rebill_id])[0]) else panic("an amount")
    expect max(left.units, 0) == max(again.cents - was.cents, 0)
  })
}
