// The whole server against a plain model that goes day by day. It's written from NOTES.md, and
// calls none of the server's rules. The world is small, so that bills often meet.
import keys
import random
import server/scenarios { Reply, kill, start }
import ./approvals { approve_bill }
import ./bills { Charge, Draft, at_headquarters, in_2026 }
import ./main { fake_keys, manager }
import ./meters { main_meter }
import ./payments { pay }
import ./values { Money }

with scenarios
with Keys, keys.KeyChecks = fake_keys()

type JanuaryDay = Int where 1 <= it <= 4
type Pick = Int where 0 <= it <= 5

// A line for the days between `first` and `last`, which may be in either order.
data Part { first: JanuaryDay, last: JanuaryDay, is_estimated: Bool, cents: i8 }

fn Part.has(self, day: Int) -> Bool { min(@first, @last) <= day <= max(@first, @last) }

// It has up to one line for each of two meters.
data Paper {
  parts: [Part?; 2],
  issued: JanuaryDay,
  is_rival: Bool,
  is_correction: Bool,
  cancels: Pick?,
  approves_at_once: Bool,
}

type Action = enter(Paper) | approve(Pick) | reject(Pick) | pay(Pick, i8) | restart
type Actions = List<Action> where it.size <= 14

type State = pending | approved | rejected

// `live` has the parts that haven't been superseded. A bill's id is its position plus one.
data Known {
  paper: Paper,
  cancels: Int?,
  live: [Part?; 2],
  superseded_by: [Int?; 2] = [none, none],
  state: State = :pending,
  paid: Int = 0,
}

fn takes_place(model: [Known], newer: Int, older: Int, meter: Int) -> Bool {
  (new, was) = (model[newer], model[older])
  part = was.live[meter] else return false
  if new.cancels == older { return true }

  again = new.live[meter] else return false
  new.paper.is_rival == was.paper.is_rival
    and (new.paper.issued, newer) > (was.paper.issued, older)
    and (new.paper.is_correction or (part.is_estimated and not again.is_estimated))
    and [1, 2, 3, 4].all(day => again.has(day) or not part.has(day))
}

fn approved_in_order(model: [Known]) -> List<Int> {
  var found = List<Int>()
  for at, bill in model {
    if bill.state == :approved { found.push(at) }
  }

  found.sorted_by(at => (model[at].paper.issued, at))
}

fn force_approval(edit model: List<Known>, at: Int) {
  for meter in 0..2 {
    for other in approved_in_order(model) {
      if takes_place(model, other, at, meter) {
        model[at].live[meter] = none
        model[at].superseded_by[meter] = other
      }
    }

    for other in approved_in_order(model) {
      if takes_place(model, at, other, meter) {
        model[other].live[meter] = none
        model[other].superseded_by[meter] = at
      }
    }
  }

  model[at].state = :approved
}

fn times_approved(model: [Known], meter: Int, day: Int) -> Int {
  model.count(bill => bill.state == :approved and bill.live[meter] is some(part) and part.has(day))
}

fn approve(edit model: List<Known>, at: Int) {
  var tried = copy model
  force_approval(edit tried, at)
  is_allowed = model[at].state == :pending
    and [0, 1].all(meter => [1, 2, 3, 4].all(day => times_approved(tried, meter, day) <= 1))

  expect approve_bill(at + 1).status() == if is_allowed { 200 } else { 409 }
  if is_allowed { model = tried }
}

fn enter(edit model: List<Known>, paper: Paper) {
  var lines = List<Charge>()
  for meter, part in paper.parts {
    if part is some(it) {
      lines.push(Charge {
        meter_id: meter + 1,
        kind: :supply,
        first_day: in_2026("01-0{min(it.first, it.last)}"),
        last_day: in_2026("01-0{max(it.first, it.last)}"),
        is_estimated: it.is_estimated,
        amount: Money.units(it.cents),
      })
    }
  }

  cancels: Int? = if paper.cancels is some(pick) and not model.is_empty() {
    pick % model.size
  } else {
    none
  }

  is_allowed = match cancels {
    none => not lines.is_empty()
    some(at) =>
      model[at].paper.is_rival == paper.is_rival and model[at].paper.issued <= paper.issued
  }

  sent = Draft {
    utility_id: if paper.is_rival { 2 } else { 1 },
    number: "{model.size}",
    issued_on: in_2026("02-0{paper.issued}"),
    is_correction: paper.is_correction,
    cancels: if cancels is some(at) { [at + 1] } else { [] },
    total: lines.sum(line => line.amount),
    lines,
  }.send()

  expect sent.status() == if is_allowed { 201 } else { 400 }
  if not is_allowed { return }
  model.push(Known { paper, cancels, live: paper.parts })
  if paper.approves_at_once { approve(edit model, model.size - 1) }
}

fn lists_day(report: Reply, list: Str, meter: Int, day: Int) -> Bool {
  date = "2026-01-0{day}"
  any i in 0..report.int_at("{list}.size") {
    report.int_at("{list}.{i}.meter_id") == meter + 1
      and report.text_at("{list}.{i}.period.first_day")
        <= date
        <= report.text_at("{list}.{i}.period.last_day")
  }
}

fn owed(bill: Known) -> Int {
  if bill.state == :approved { bill.live.sum(part => Int(part?.cents else 0)) } else { 0 }
}

fn Known.charges(self, meter: Int, day: Int) -> Bool {
  @paper.parts[meter] is some(part) and part.has(day)
}

// In order of issue. Those of a canceled bill depend only on what the approved papers say.
fn replacements(model: [Known], at: Int) -> List<Int> {
  was = model[at]
  later = approved_in_order(model).filter(other => {
    model[other].paper.is_rival == was.paper.is_rival
      and (model[other].paper.issued, other) > (was.paper.issued, at)
  })

  cancelers = later.filter(other => model[other].cancels == at)
  if cancelers.is_empty() {
    return later.filter(other => was.superseded_by.any(by => by == other))
  }

  as_entered = model.map(bill => Known { ..bill, live: bill.paper.parts })
  var found = copy cancelers
  for meter in 0..2 {
    if later.first_where(other => takes_place(as_entered, other, at, meter)) is some(first) {
      found.push(first)
    }

    for day in 1..=4 {
      again = later.filter(other => model[other].charges(meter, day))
      if was.charges(meter, day) and not again.any(other => cancelers.has(other)) {
        found.extend(again.first_items(1))
      }
    }
  }

  later.filter(other => found.has(other))
}

// Every approved bill has the right amount left to pay, and carries the right amounts to others.
fn compare_balances(model: [Known], report: Reply) {
  var held = model.map(bill => bill.paid), open = List<Text>()
  for at in approved_in_order(model) {
    (bill, heirs) = (model[at], replacements(model, at))
    stands = bill.live.any(part => part is not none)
    var carried = List<Text>()
    for heir in heirs {
      spare = if stands { max(held[at] - max(owed(bill), 0), 0) } else { held[at] }
      room = model[heir].paper.parts.sum(part => Int(part?.cents else 0)) - held[heir]
      cents = if heir == heirs[heirs.size - 1] { spare } else { max(min(spare, room), 0) }
      held[at] -= cents
      held[heir] += cents
      if cents != 0 {
        carried.push("\{\"bill_id\":{heir + 1},\"amount\":{Money.units(cents)}}")
      }
    }

    shown = manager().get("/bills/{at + 1}/balance")
    expect shown.json_at("left_to_pay") == "{Money.units(owed(bill) - held[at])}"
    expect shown.json_at("carried_out") == "[{carried.join(",")}]"
    if owed(bill) != held[at] { open.push(shown.body) }
  }

  expect report.json_at("open_bills") == "[{open.join(",")}]"
}

fn compare(model: [Known]) {
  report = manager().get("/buildings/1/report?through=2026-01-04")
  compare_balances(model, report)
  expect report.json_at("balance.paid") == "{Money.units(model.sum(bill => bill.paid))}"
  expect report.json_at("balance.left_to_pay")
    == "{Money.units(model.sum(bill => owed(bill) - bill.paid))}"

  // Nothing is left on a bill that has lost all of its lines, and no money changes utility.
  var rivals_left = Money(0)
  for i in 0..report.int_at("open_bills.size") {
    bill = model[report.int_at("open_bills.{i}.bill_id") - 1]
    expect bill.live.any(part => part is not none) or bill.paper.parts.all(part => part is none)
    left = Money.read(report.json_at("open_bills.{i}.left_to_pay")) else panic("an amount")
    if bill.paper.is_rival { rivals_left += left }
  }

  expect rivals_left.units
    == model.filter(bill => bill.paper.is_rival).sum(bill => owed(bill) - bill.paid)

  var projected = copy model
  for issued in 1..=4 {
    for at, bill in model {
      if bill.state == :pending and bill.paper.issued == issued {
        force_approval(edit projected, at)
      }
    }
  }

  for meter in 0..2 {
    for day in 1..=4 {
      expect lists_day(report, "unbilled", meter, day)
        == (times_approved(projected, meter, day) == 0)
      expect lists_day(report, "billed_twice", meter, day)
        == (times_approved(projected, meter, day) > 1)
    }
  }
}

test "the server agrees with a plain model" (papers: [Paper; 4], actions: Actions) {
  set_time_limit(5m)
  at_headquarters(() => {
    _ = manager().post("/buildings/1/meters", main_meter.replace("Main", "Annex"))
    var model = List<Known>()
    for paper in papers { enter(edit model, paper) }
    compare(model)

    for step, action in actions {
      match action {
        :enter(paper) => enter(edit model, paper)
        :approve(pick) => if not model.is_empty() { approve(edit model, pick % model.size) }
        :reject(pick) => if edit model.get(pick) is some(bill) {
          status = manager().post("/bills/{pick + 1}/reject", "").status()
          expect status == if bill.state == :pending { 204 } else { 409 }
          if status == 204 { bill.state = :rejected }
        }
        :pay(pick, cents) => if cents != 0 and edit model.get(pick) is some(bill) {
          status = pay(pick + 1, Money.units(cents), "{step}").status()
          expect status == if bill.state == :approved { 201 } else { 409 }
          if status == 201 { bill.paid += cents }
        }
        :restart => {
          kill()
          start([])
        }
      }

      compare(model)
    }
  })
}

// The test above seldom pays a bill that's then canceled, so here every bill is paid. Most are from
// one utility, and they're approved in any order.
test "money is carried as in the model" (papers: [Paper; 8], seed: u16) {
  set_time_limit(5m)
  at_headquarters(() => {
    _ = manager().post("/buildings/1/meters", main_meter.replace("Main", "Annex"))
    var model = List<Known>()
    for at, paper in papers.sorted_by(paper => paper.issued) {
      enter(edit model, Paper {
        ..paper,
        is_rival: paper.is_rival and at % 3 == 1,
        approves_at_once: false,
      })
    }

    var order = List.filled_by(model.size, at => at), rng = random.new(seed)
    rng.shuffle(edit order)

    // A bill that clashed the first time may not once another has been canceled.
    for at in order + order {
      if model[at].state == :approved { continue }
      approve(edit model, at)
      if model[at].state == :approved {
        model[at].paid = 150 + at
        expect pay(at + 1, Money.units(model[at].paid)).status() == 201
      }
    }

    compare(model)
  })
}
