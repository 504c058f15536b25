// The whole server against a plain model that goes day by day. It's written from NOTES.md, and
// calls none of the server's rules. The world is small, so that bills often meet.
import keys
import server/scenarios { Reply, kill, start }
import ./approvals { approve_bill }
import ./bills { Charge, Draft, at_headquarters, in_2026 }
import ./main { fake_keys, manager }
import ./meters { main_meter }
import ./payments { pay }
import ./values { Money }

with scenarios
with Keys, keys.KeyChecks = fake_keys()

type JanuaryDay = Int where 1 <= it <= 4
type Pick = Int where 0 <= it <= 5

// A line for the days between `first` and `last`, which may be in either order.
data Part { first: JanuaryDay, last: JanuaryDay, is_estimated: Bool, cents: i8 }

fn Part.has(self, day: Int) -> Bool { min(@first, @last) <= day <= max(@first, @last) }

// It has up to one line for each of two meters.
data Paper {
  parts: [Part?; 2],
  issued: JanuaryDay,
  is_rival: Bool,
  is_correction: Bool,
  cancels: Pick?,
  approves_at_once: Bool,
}

type Action = enter(Paper) | approve(Pick) | reject(Pick) | pay(Pick, i8) | restart
type Actions = List<Action> where it.size <= 14

type State = pending | approved | rejected

// `live` has the parts that haven't been superseded. A bill's id is its position plus one.
data Known { paper: Paper, cancels: Int?, live: [Part?; 2], state: State = :pending, paid: Int = 0 }

fn takes_place(model: [Known], newer: Int, older: Int, meter: Int) -> Bool {
  (new, was) = (model[newer], model[older])
  part = was.live[meter] else return false
  if new.cancels == older { return true }

  again = new.live[meter] else return false
  new.paper.is_rival == was.paper.is_rival
    and (new.paper.issued, newer) > (was.paper.issued, older)
    and (new.paper.is_correction or (part.is_estimated and not again.is_estimated))
    and [1, 2, 3, 4].all(day => again.has(day) or not part.has(day))
}

fn force_approval(edit model: List<Known>, at: Int) {
  for meter in 0..2 {
    for other in 0..model.size {
      if model[other].state == :approved and takes_place(model, other, at, meter) {
        model[at].live[meter] = none
      }
    }

    for other in 0..model.size {
      if model[other].state == :approved and takes_place(model, at, other, meter) {
        model[other].live[meter] = none
      }
    }
  }

  model[at].state = :approved
}

fn times_approved(model: [Known], meter: Int, day: Int) -> Int {
  model.count(bill => bill.state == :approved and bill.live[meter] is some(part) and part.has(day))
}

fn approve(edit model: List<Known>, at: Int) {
  var tried = copy model
  force_approval(edit tried, at)
  is_allowed = model[at].state == :pending
    and [0, 1].all(meter => [1, 2, 3, 4].all(day => times_approved(tried, meter, day) <= 1))

  expect approve_bill(at + 1).status() == if is_allowed { 200 } else { 409 }
  if is_allowed { model = tried }
}

fn enter(edit model: List<Known>, paper: Paper) {
  var lines = List<Charge>()
  for meter, part in paper.parts {
    if part is some(it) {
      lines.push(Charge {
        meter_id: meter + 1,
        kind: :supply,
        first_day: in_2026("01-0{min(it.first, it.last)}"),
        last_day: in_2026("01-0{max(it.first, it.last)}"),
        is_estimated: it.is_estimated,
        amount: Money.units(it.cents),
      })
    }
  }

  cancels: Int? = if paper.cancels is some(pick) and not model.is_empty() {
    pick % model.size
  } else {
    none
  }

  is_allowed = match cancels {
    none => not lines.is_empty()
    some(at) =>
      model[at].paper.is_rival == paper.is_rival and model[at].paper.issued <= paper.issued
  }

  sent = Draft {
    utility_id: if paper.is_rival { 2 } else { 1 },
    number: "{model.size}",
    issued_on: in_2026("02-0{paper.issued}"),
    is_correction: paper.is_correction,
    cancels: if cancels is some(at) { [at + 1] } else { [] },
    total: lines.sum(line => line.amount),
    lines,
  }.send()

  expect sent.status() == if is_allowed { 201 } else { 400 }
  if not is_allowed { return }
  model.push(Known { paper, cancels, live: paper.parts })
  if paper.approves_at_once { approve(edit model, model.size - 1) }
}

fn lists_day(report: Reply, list: Str, meter: Int, day: Int) -> Bool {
  date = "2026-01-0{day}"
  any i in 0..report.int_at("{list}.size") {
    report.int_at("{list}.{i}.meter_id") == meter + 1
      and report.text_at("{list}.{i}.period.first_day")
        <= date
        <= report.text_at("{list}.{i}.period.last_day")
  }
}

fn owed(bill: Known) -> Int {
  if bill.state == :approved { bill.live.sum(part => Int(part?.cents else 0)) } else { 0 }
}

fn compare(model: [Known]) {
  report = manager().get("/buildings/1/report?through=2026-01-04")
  expect report.json_at("balance.paid") == "{Money.units(model.sum(bill => bill.paid))}"
  expect report.json_at("balance.left_to_pay")
    == "{Money.units(model.sum(bill => owed(bill) - bill.paid))}"

  // Nothing is left on a bill that has lost all of its lines, and no money changes utility.
  var rivals_left = Money(0)
  for i in 0..report.int_at("open_bills.size") {
    bill = model[report.int_at("open_bills.{i}.bill_id") - 1]
    expect bill.live.any(part => part is not none) or bill.paper.parts.all(part => part is none)
    left = Money.read(report.json_at("open_bills.{i}.left_to_pay")) else panic("an amount")
    if bill.paper.is_rival { rivals_left += left }
  }

  expect rivals_left.units
    == model.filter(bill => bill.paper.is_rival).sum(bill => owed(bill) - bill.paid)

  var projected = copy model
  for issued in 1..=4 {
    for at, bill in model {
      if bill.state == :pending and bill.paper.issued == issued {
        force_approval(edit projected, at)
      }
    }
  }

  for meter in 0..2 {
    for day in 1..=4 {
      expect lists_day(report, "unbilled", meter, day)
        == (times_approved(projected, meter, day) == 0)
      expect lists_day(report, "billed_twice", meter, day)
        == (times_approved(projected, meter, day) > 1)
    }
  }
}

test "the server agrees with a plain model" (papers: [Paper; 4], actions: Actions) {
  set_time_limit(5m)
  at_headquarters(() => {
    _ = manager().post("/buildings/1/meters", main_meter.replace("Main", "Annex"))
    var model = List<Known>()
    for paper in papers { enter(edit model, paper) }
    compare(model)

    for step, action in actions {
      match action {
        :enter(paper) => enter(edit model, paper)
        :approve(pick) => if not model.is_empty() { approve(edit model, pick % model.size) }
        :reject(pick) => if edit model.get(pick) is some(bill) {
          status = manager().post("/bills/{pick + 1}/reject", "").status()
          expect status == if bill.state == :pending { 204 } else { 409 }
          if status == 204 { bill.state = :rejected }
        }
        :pay(pick, cents) => if cents != 0 and edit model.get(pick) is some(bill) {
          status = pay(pick + 1, Money.units(cents), "{step}").status()
          expect status == if bill.state == :approved { 201 } else { 409 }
          if status == 201 { bill.paid += cents }
        }
        :restart => {
          kill()
          start([])
        }
      }

      compare(model)
    }
  })
}
