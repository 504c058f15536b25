// The whole server against a plain model that goes day by day. It's written from NOTES.md, and
// calls none of the server's rules. The world is small, so that bills often meet.
import json
import keys
import random
import server/scenarios { Reply, kill, start }
import server/test_db
import ./bills { Charge }
import ./testing/calls {
  Check, approve_bill, bounce, parts_in, pay, payables, preview_bill, reject_bill, summary,
}
import ./testing/drafts { Draft, in_2026 }
import ./testing/server { add_annex, at_headquarters, fake_keys, main_meter, manager }
import ./values { Kind, Money }

with scenarios
with Keys, keys.KeyChecks = fake_keys()

type JanuaryDay = Int where 1 <= it <= 4
type Pick = Int where 0 <= it <= 5

const all_days = [1, 2, 3, 4]

// What a line charges for. Only the main meter should be taxed for every day.
table Item     | meter_id: Int | kind: Kind | is_expected: Bool {
  main_supply  | 1             | :supply    | true
  main_tax     | 1             | :tax       | true
  annex_supply | 2             | :supply    | true
  annex_tax    | 2             | :tax       | false
}

// A line for the days between `first` and `last`, which may be in either order.
data Part { item: Item, first: JanuaryDay, last: JanuaryDay, is_estimated: Bool, cents: i8 }

fn Part.has(self, day: Int) -> Bool { min(@first, @last) <= day <= max(@first, @last) }
fn Part.meets(self, other: Part) -> Bool { all_days.any(day => @has(day) and other.has(day)) }

fn charges(parts: [Part], item: Item, day: Int) -> Bool {
  parts.any(part => part.item == item and part.has(day))
}

type Parts = List<Part> where it.size <= 6
type Picks = List<Pick> where it.size <= 4

data Paper {
  parts: Parts,
  issued: JanuaryDay,
  is_rival: Bool,
  is_correction: Bool,
  cancels: Picks,
  approves_at_once: Bool,
}

type Action = enter(Paper) | approve(Pick) | reject(Pick) | pay(Pick, i8) | restart
type Actions = List<Action> where it.size <= 14

type State = pending | approved | rejected

// A bill's id is its position plus one. `superseded_by` has an entry for each of its parts.
data Known {
  paper: Paper,
  number: Int,
  cancels: List<Int>,
  superseded_by: List<Int?>,
  state: State = :pending,
  paid: Int = 0,
}

fn Known.live(self) -> List<Part> {
  var found = List<Part>()
  for at, part in @paper.parts {
    if @superseded_by[at] is none { found.push(part) }
  }

  found
}

// Whether an approved copy has put this bill right. Only entries of one bill share a number.
fn is_mistyped(model: [Known], at: Int) -> Bool {
  model.any(it => it.state == :approved and it.cancels.has(at) and it.number == model[at].number)
}

fn takes_place(model: [Known], newer: Int, older: Int, part: Part) -> Bool {
  (new, was) = (model[newer], model[older])
  if new.cancels.has(older) { return true }
  if is_mistyped(model, newer) { return false }

  again = new.paper.parts.filter(
    it => new.paper.is_correction or (part.is_estimated and not it.is_estimated)
  )
  new.paper.is_rival == was.paper.is_rival
    and (new.paper.issued, newer) > (was.paper.issued, older)
    and all_days.all(day => charges(again, part.item, day) or not part.has(day))
}

fn in_order(model: [Known], state: State) -> List<Int> {
  var found = List<Int>()
  for at, bill in model {
    if bill.state == state { found.push(at) }
  }

  found.sorted_by(at => (model[at].paper.issued, at))
}

fn supersede(edit model: List<Known>, newer: Int, older: Int) {
  for at, part in copy model[older].paper.parts {
    if model[older].superseded_by[at] is none and takes_place(model, newer, older, part) {
      model[older].superseded_by[at] = newer
    }
  }
}

fn force_approval(edit model: List<Known>, at: Int) {
  approved = in_order(model, :approved)
  model[at].state = :approved
  for older in approved {
    for i, part in copy model[older].paper.parts {
      if model[older].superseded_by[i] is some(by) and not takes_place(model, by, older, part) {
        model[older].superseded_by[i] = none
      }
    }
  }

  for newer in approved + [at] {
    for older in approved + [at] { supersede(edit model, newer, older) }
  }
}

// The ids of the lines that are superseded in the first, and not in the second.
fn only_superseded_in(first: [Known], second: [Known]) -> List<Int> {
  (was, now) = (first.flat_map(it => it.superseded_by), second.flat_map(it => it.superseded_by))
  List
    .filled_by(was.size, at => at + 1)
    .filter(id => was[id - 1] is not none and now[id - 1] is none)
}

fn times_approved(model: [Known], item: Item, day: Int) -> Int {
  model.count(bill => bill.state == :approved and charges(bill.live(), item, day))
}

fn approve(edit model: List<Known>, at: Int) {
  var tried = copy model
  force_approval(edit tried, at)
  is_allowed = model[at].state == :pending
    and Item.all.all(item => all_days.all(day => times_approved(tried, item, day) <= 1))

  previewed = preview_bill(at + 1)
  if model[at].state == :pending { expect previewed.json_at("can_approve") == "{is_allowed}" }
  reply = approve_bill(at + 1)
  expect reply.status() == if is_allowed { 200 } else { 409 }
  if not is_allowed { return }

  for shown in [previewed, reply] {
    dropped =
      List.filled_by(shown.int_at("superseded.size"), i => shown.int_at("superseded.{i}.line_id"))
    expect dropped.sorted() == only_superseded_in(tried, model)
    expect shown.json_at("restored") == json.encode(only_superseded_in(model, tried))
  }

  model = tried
}

// The parts that a clerk could enter, which leaves out any that would charge for a day again.
fn without_overlaps(parts: [Part]) -> List<Part> {
  var kept = List<Part>()
  for part in parts {
    if not kept.any(other => other.item == part.item and other.meets(part)) { kept.push(part) }
  }

  kept
}

fn can_cancel(paper: Paper, was: Known) -> Bool {
  was.paper.is_rival == paper.is_rival and was.paper.issued <= paper.issued
}

// The last entry of the same bill that isn't rejected, if there is one.
fn current_entry(model: [Known], at: Int) -> Int {
  model.find_last_where(it => it.number == model[at].number and it.state != :rejected) else at
}

// Enters a paper with that bill's utility, number and date, which cancels it.
fn enter_copy(edit model: List<Known>, paper: Paper, at: Int) {
  Paper { issued, is_rival, .. } = model[at].paper
  enter(edit model, Paper { ..paper, issued, is_rival }, at)
}

fn enter(edit model: List<Known>, paper: Paper, copy_of: Int? = none) {
  parts = without_overlaps(paper.parts)
  lines = parts.map(part => Charge {
    meter_id: part.item.meter_id,
    kind: part.item.kind,
    first_day: in_2026("01-0{min(part.first, part.last)}"),
    last_day: in_2026("01-0{max(part.first, part.last)}"),
    is_estimated: part.is_estimated,
    amount: Money.units(part.cents),
  })

  var cancels = List<Int>()
  if not model.is_empty() {
    for pick in paper.cancels { cancels.push_unique(pick % model.size) }
  }

  if copy_of is some(at) { cancels.push_unique(at) }
  for at in copy cancels { cancels.push_unique(current_entry(model, at)) }
  number = copy_of.map(at => model[at].number) else model.size

  is_allowed = not (lines.is_empty() and cancels.is_empty())
    and cancels.all(at => can_cancel(paper, model[at]))

  typed = Draft {
    utility_id: if paper.is_rival { 2 } else { 1 },
    number: "{number}",
    issued_on: in_2026("02-0{paper.issued}"),
    is_correction: paper.is_correction,
    cancels: cancels.map(at => at + 1),
    total: lines.sum(line => line.amount),
    lines,
  }

  var sent = if copy_of is none { typed.send() } else { typed.send("confirm_canceled=true") }
  canceled = cancels.sum(at => model[at].paper.parts.sum(part => Int(part.cents)))
  if is_allowed and 0 < canceled <= parts.sum(part => max(-Int(part.cents), 0)) {
    expect sent.text_at("code") == "credited_twice"
    sent = typed.send("confirm_canceled=true&confirm_credit=true")
  }

  expect sent.status() == if is_allowed { 201 } else { 400 }
  if not is_allowed { return }

  marked = parts.map(part => Part {
    ..part,
    is_estimated: parts.any(other => {
      other.is_estimated and other.item.meter_id == part.item.meter_id and other.meets(part)
    }),
  })

  model.push(Known {
    paper: Paper { ..paper, parts: Parts(marked) },
    number,
    cancels,
    superseded_by: parts.map(_ => none),
  })

  if paper.approves_at_once { approve(edit model, model.size - 1) }
}

fn lists_day(report: Reply, list: Str, item: Item, day: Int) -> Bool {
  date = "2026-01-0{day}"
  any i in 0..report.int_at("{list}.size") {
    report.int_at("{list}.{i}.meter_id") == item.meter_id
      and report.text_at("{list}.{i}.kind") == item.kind.name
      and report.text_at("{list}.{i}.period.first_day")
        <= date
        <= report.text_at("{list}.{i}.period.last_day")
  }
}

fn owed(bill: Known) -> Int {
  if bill.state == :approved { bill.live().sum(part => Int(part.cents)) } else { 0 }
}

// In order of issue. Those of a canceled bill depend only on what the approved papers say.
fn replacements(model: [Known], at: Int) -> List<Int> {
  was = model[at]
  later = in_order(model, :approved).filter(other => {
    model[other].paper.is_rival == was.paper.is_rival
      and (model[other].paper.issued, other) > (was.paper.issued, at)
  })

  cancelers = later.filter(other => model[other].cancels.has(at))
  if cancelers.is_empty() {
    return later.filter(other => was.superseded_by.any(by => by == other))
  }

  if is_mistyped(model, at) { return cancelers }

  var found = copy cancelers
  for part in was.paper.parts {
    if later.first_where(other => takes_place(model, other, at, part)) is some(first) {
      found.push(first)
    }

    for day in all_days.filter(day => part.has(day)) {
      again = later.filter(
        other => not is_mistyped(model, other) and charges(model[other].paper.parts, part.item, day)
      )
      if not again.any(other => cancelers.has(other)) { found.extend(again.first_items(1)) }
    }
  }

  later.filter(other => found.has(other))
}

// The bills whose payments are carried, in order of issue. A pending one has to be paid and
// canceled.
fn carrying(model: [Known]) -> List<Int> {
  withdrawn = in_order(model, :pending).filter(at => {
    model[at].paid != 0 and model.any(it => it.state == :approved and it.cancels.has(at))
  })

  (in_order(model, :approved) + withdrawn).sorted_by(at => (model[at].paper.issued, at))
}

// Those of them that a chain of replacements, followed either way, leads to.
fn family(model: [Known], at: Int) -> List<Int> {
  all = carrying(model)
  var found = Set.of([at])
  for _ in all {
    for other in all {
      joined = replacements(model, other) + [other]
      if joined.any(it => found.has(it)) { found.extend(joined) }
    }
  }

  all.filter(other => found.has(other))
}

// What counts as paid on a bill, and the JSON of what it carried.
data Purse { held: Int, carried_in: List<Text> = [], carried_out: List<Text> = [] }

fn carry(edit purses: List<Purse>, from: Int, to: Int, cents: Int) {
  if cents == 0 { return }
  purses[from].held -= cents
  purses[to].held += cents
  purses[from].carried_out.push("\{\"bill_id\":{to + 1},\"amount\":{Money.units(cents)}}")
  purses[to].carried_in.push("\{\"bill_id\":{from + 1},\"amount\":{Money.units(cents)}}")
}

fn carry_all(model: [Known]) -> List<Purse> {
  var purses = model.map(bill => Purse { held: bill.paid })
  for at in carrying(model) {
    (bill, heirs) = (model[at], replacements(model, at))
    for heir in heirs {
      held = purses[at].held
      is_gone = bill.state == :pending or bill.live().is_empty()
      spare = if is_gone { held } else { max(held - max(owed(bill), 0), 0) }
      room = model[heir].paper.parts.sum(part => Int(part.cents)) - purses[heir].held
      cents = if heir == heirs[heirs.size - 1] { spare } else { max(min(spare, room), 0) }
      carry(edit purses, at, heir, cents)
    }
  }

  for at in in_order(model, :approved) {
    for other in family(model, at) {
      credit = purses[at].held - owed(model[at])
      left = owed(model[other]) - purses[other].held
      if credit > 0 and left > 0 { carry(edit purses, at, other, min(credit, left)) }
    }
  }

  purses
}

// Every approved bill has the right amount left to pay, and carries the right amounts to others.
fn compare_balances(model: [Known], report: Reply) {
  purses = carry_all(model)
  var open = List<Text>()
  for at in in_order(model, :approved) {
    Purse { held, carried_in, carried_out } = purses[at]
    shown = manager().get("/bills/{at + 1}/balance")
    expect shown.json_at("left_to_pay") == "{Money.units(owed(model[at]) - held)}"
    expect shown.json_at("carried_out") == "[{carried_out.join(",")}]"
    expect shown.json_at("carried_in") == "[{carried_in.join(",")}]"
    if owed(model[at]) != held { open.push(shown.body) }
  }

  expect report.json_at("open_bills") == "[{open.join(",")}]"
}

// This is the harm, whatever the rule is. A family's bills ask for just what it still owes, and
// show just what it has overpaid.
fn check_families(model: [Known], report: Reply) {
  var left = model.map(_ => 0)
  for i in 0..report.int_at("open_bills.size") {
    shown = Money.read(report.json_at("open_bills.{i}.left_to_pay")) else panic("an amount")
    left[report.int_at("open_bills.{i}.bill_id") - 1] = shown.units
  }

  for at in in_order(model, :approved) {
    members = family(model, at)
    due = members.sum(it => owed(model[it]) - model[it].paid)
    expect members.sum(it => max(left[it], 0)) == max(due, 0)
    expect members.sum(it => min(left[it], 0)) == min(due, 0)
  }
}

// Each saved line stands, or names the bill that superseded it.
fn compare_lines(model: [Known]) {
  saved = test_db.rows("select stands::text, superseded_by - 1 from line order by id")
  var expected = List<List<Text?>>()
  for bill in model {
    for by in bill.superseded_by {
      expected.push([some("{bill.state == :approved and by is none}"), by.map(at => "{at}")])
    }
  }

  expect saved == expected

  // This is the harm, whatever order the bills were approved in. The papers alone say what stands.
  approved = in_order(model, :approved)
  for at in approved {
    expect model[at].live() == model[at].paper.parts.filter(part => {
      not approved.any(newer => takes_place(model, newer, at, part))
    })
  }
}

// All that was paid to a utility counts, whatever has become of the bills that it was paid on.
fn compare_utilities(model: [Known], report: Reply) {
  for (utility_id, is_rival) in [(1, false), (2, true)] {
    var shown: List<Text> = ["0.00", "0.00"]
    for i in 0..report.int_at("by_utility.size") {
      if report.int_at("by_utility.{i}.utility_id") == utility_id {
        shown = ["paid", "left_to_pay"].map(it => report.json_at("by_utility.{i}.balance.{it}"))
      }
    }

    own = model.filter(bill => bill.paper.is_rival == is_rival)
    paid = own.sum(bill => bill.paid)
    expect shown == [paid, own.sum(bill => owed(bill)) - paid].map(it => "{Money.units(it)}")
  }
}

fn compare(model: [Known]) {
  compare_lines(model)
  report = manager().get("/buildings/1/report?through=2026-01-04")
  check_families(model, report)
  compare_balances(model, report)
  compare_utilities(model, report)
  expect report.json_at("balance.paid") == "{Money.units(model.sum(bill => bill.paid))}"
  expect report.json_at("balance.left_to_pay")
    == "{Money.units(model.sum(bill => owed(bill) - bill.paid))}"

  // Nothing is left on a bill that has lost all of its lines, and no money changes utility.
  var rivals_left = Money(0)
  for i in 0..report.int_at("open_bills.size") {
    bill = model[report.int_at("open_bills.{i}.bill_id") - 1]
    expect not bill.live().is_empty() or bill.paper.parts.is_empty()
    left = Money.read(report.json_at("open_bills.{i}.left_to_pay")) else panic("an amount")
    if bill.paper.is_rival { rivals_left += left }
  }

  rivals = carrying(model).map(at => model[at]).filter(bill => bill.paper.is_rival)
  expect rivals_left.units == rivals.sum(bill => owed(bill) - bill.paid)

  var projected = copy model
  for at in in_order(model, :pending) { force_approval(edit projected, at) }
  for item in Item.all {
    for day in all_days {
      times = times_approved(projected, item, day)
      expect lists_day(report, "unbilled", item, day) == (item.is_expected and times == 0)
      expect lists_day(report, "billed_twice", item, day) == (times > 1)
    }
  }
}

fn with_two_meters(scene: fn()) {
  at_headquarters(() => {
    taxed = main_meter.replace(`"unit"`, `"charges":["supply","tax"],"unit"`)
    expect manager().put("/meters/1", taxed).status() == 200
    add_annex()
    scene()
  })
}

test "the server agrees with a plain model" (papers: [Paper; 4], actions: Actions) {
  set_time_limit(5m)
  with_two_meters(() => {
    var model = List<Known>()
    for paper in papers { enter(edit model, paper) }
    compare(model)

    for step, action in actions {
      match action {
        :enter(paper) => enter(edit model, paper)
        :approve(pick) => if not model.is_empty() { approve(edit model, pick % model.size) }
        :reject(pick) => if edit model.get(pick) is some(bill) {
          status = reject_bill(pick + 1).status()
          expect status == if bill.state == :pending and bill.paid == 0 { 204 } else { 409 }
          if status == 204 { bill.state = :rejected }
        }
        :pay(pick, cents) => if cents != 0 and edit model.get(pick) is some(bill) {
          status = pay(pick + 1, Money.units(cents), "{step}").status()
          expect status == if bill.state == :rejected { 409 } else { 201 }
          if status == 201 { bill.paid += cents }
        }
        :restart => {
          kill()
          start([])
        }
      }

      compare(model)
    }
  })
}

fn reported_days() -> List<Text> {
  report = manager().get("/buildings/1/report?through=2026-01-04")
  ["unbilled", "billed_twice"].map(list => report.json_at(list))
}

// Pays about half of the bills while they're pending. The model doesn't know when a bill was paid,
// so it then expects the balances that paying after approval would give.
fn debit_some(edit model: List<Known>, edit rng: random.Rng) {
  for at in in_order(model, :pending) {
    cents = rng.below(250) - 50
    if cents == 0 or rng.below(2) == 0 { continue }
    before = preview_bill(at + 1).body
    expect pay(at + 1, Money.units(cents), "debit").status() == 201
    model[at].paid += cents
    expect preview_bill(at + 1).body
      == before.replace(`"paid":0.00`, "\"paid\":{Money.units(cents)}")
  }
}

// Rejects the bills that couldn't be approved, each once its debit has been taken back.
fn reject_the_rest(edit model: List<Known>) {
  for at in in_order(model, :pending) {
    if model[at].paid != 0 {
      expect reject_bill(at + 1).text_at("code") == "has_payments"
      expect pay(at + 1, Money.units(-model[at].paid), "taken back").status() == 201
    }

    expect reject_bill(at + 1).status() == 204
    model[at].paid = 0
    model[at].state = :rejected
  }
}

// Approves what it can, in any order, and pays each bill that it approves. Whatever the rule is,
// the report has already counted each pending bill, so approving one can't change its days.
fn approve_and_pay_all(edit model: List<Known>, edit rng: random.Rng) {
  foreseen = reported_days()
  var order = List.filled_by(model.size, at => at)
  rng.shuffle(edit order)

  // A bill that clashed the first time may not once another has been canceled.
  for at in order + order {
    if model[at].state == :approved { continue }
    approve(edit model, at)
    expect reported_days() == foreseen
    if model[at].state == :approved {
      expect pay(at + 1, Money.units(150 + at)).status() == 201
      model[at].paid += 150 + at
    }
  }
}

// Takes back enough that a family often has both a credit and something to pay.
fn refund_some(edit model: List<Known>, edit rng: random.Rng) {
  for at in in_order(model, :approved) {
    cents = 1 + rng.below(300)
    expect pay(at + 1, Money.units(-cents), "refund").status() == 201
    model[at].paid -= cents
  }
}

// What a settlement paid on each bill, in cents.
data Settled { reference: Text, is_rival: Bool, paid: List<Int>, is_reversed: Bool = false }

// What's left to pay on each of a utility's approved bills, and 0 on any other.
fn left_with(model: [Known], is_rival: Bool) -> List<Int> {
  purses = carry_all(model)
  List.filled_by(model.size, at => {
    is_own = model[at].state == :approved and model[at].paper.is_rival == is_rival
    if is_own { owed(model[at]) - purses[at].held } else { 0 }
  })
}

// The pending bills whose payments aren't carried, and may be for this bill.
fn holders(model: [Known], at: Int) -> List<Int> {
  (bill, carried) = (model[at], carrying(model))
  in_order(model, :pending).filter(by => {
    other = model[by]
    shares_a_day = Item.all.any(item => {
      all_days.any(
        day => charges(other.paper.parts, item, day) and charges(bill.paper.parts, item, day)
      )
    })

    other.paid != 0
      and not carried.has(by)
      and other.paper.is_rival == bill.paper.is_rival
      and (other.cancels.has(at) or shares_a_day)
  })
}

// Hands out a cent at a time, to the first bill that can take one. `cent` is -1 to draw on credit.
fn hand_out(edit paid: List<Int>, model: [Known], left: [Int], cents: Int, cent: Int) {
  order = in_order(model, :approved)
  for _ in 0..cents {
    at = order.first_where(it => (left[it] - paid[it]) * cent > 0) else panic("there's room")
    paid[at] += cent
  }
}

// This is the harm, whatever the rule is. It goes by the parts that the server gave.
fn check_parts(model: [Known], reply: Reply) {
  var paid = model.map(_ => 0)
  for i in 0..reply.int_at("parts.size") {
    expect holders(model, reply.int_at("parts.{i}.bill_id") - 1).is_empty()
    shown = Money.read(reply.json_at("parts.{i}.amount")) else panic("an amount")
    paid[reply.int_at("parts.{i}.bill_id") - 1] += shown.units
  }

  for at in in_order(model, :approved) {
    members = family(model, at)
    before = members.sum(it => owed(model[it]) - model[it].paid)
    expect min(before, 0) <= before - members.sum(it => paid[it]) <= max(before, 0)
  }
}

// The amount is often at a limit or just past it, and the reference has often been used.
fn settle(edit model: List<Known>, edit done: List<Settled>, edit rng: random.Rng) {
  (is_rival, reference) = (rng.below(8) == 0, "settlement {rng.below(5)}")
  own = in_order(model, :approved).filter(at => model[at].paper.is_rival == is_rival)
  is_listed = rng.below(2) == 0
  var listed = if is_listed { own.filter(_ => rng.below(3) > 0) } else { copy own }
  rng.shuffle(edit listed)

  all = left_with(model, is_rival)
  left = List.filled_by(model.size, at => if listed.has(at) { all[at] } else { 0 })
  (to_pay, credit) = (left.filter(it => it > 0).sum(), -left.filter(it => it < 0).sum())
  limits = [to_pay, to_pay + 1, -credit, -credit - 1, to_pay - credit, 0]
  cents = limits.get(rng.below(12)) else (rng.below(to_pay + credit + 1) - credit)

  reply = Check {
    utility_id: if is_rival { 2 } else { 1 },
    amount: Money.units(cents),
    reference,
    bills: if is_listed { listed.map(at => at + 1) } else { none },
  }.send()

  code = if reply.status() == 201 { "" } else { reply.text_at("code") }
  if is_listed and listed.is_empty() {
    expect code == "wrong_bill"
  } else if done.any(
    it => it.reference == reference and it.is_rival == is_rival and not it.is_reversed
  ) {
    expect code == "already_entered"
  } else if own.filter(at => left[at] != 0).flat_map(at => holders(model, at)).first() is some(by) {
    expect summary(reply) == "409 held {by + 1}"
  } else if cents > to_pay or -cents > credit {
    expect code == "too_much"
  } else {
    var paid = model.map(_ => 0)
    hand_out(edit paid, model, left, min(to_pay, cents + credit), 1)
    hand_out(edit paid, model, left, min(to_pay, cents + credit) - cents, -1)
    expected = own.filter(at => paid[at] != 0).map(at => "{at + 1}: {Money.units(paid[at])}")
    expect code == if expected.is_empty() { "nothing_to_settle" } else { "" }
    if expected.is_empty() { return }

    check_parts(model, reply)
    expect parts_in(reply) == expected
    for at, part in paid { model[at].paid += part }
    done.push(Settled { reference, is_rival, paid })
  }
}

// The model forgets that the parts were ever paid.
fn undo(edit model: List<Known>, edit done: List<Settled>, pick: Int) {
  expect bounce(pick + 1).status() == if done[pick].is_reversed { 409 } else { 200 }
  if done[pick].is_reversed { return }
  for at, part in done[pick].paid { model[at].paid -= part }
  done[pick].is_reversed = true
}

fn compare_payables(model: [Known]) {
  shown = payables()
  var listed = 0
  for is_rival in [false, true] {
    left = left_with(model, is_rival)
    open = in_order(model, :approved).filter(at => left[at] != 0)
    pending = in_order(model, :pending).filter(at => model[at].paper.is_rival == is_rival)
    if open.is_empty() and pending.is_empty() { continue }

    own = "utilities.{listed}"
    listed += 1
    expect shown.int_at("{own}.utility_id") == if is_rival { 2 } else { 1 }
    expect shown.json_at("{own}.pending_bills") == json.encode(pending.map(at => at + 1))
    expect shown.json_at("{own}.to_pay") == "{Money.units(left.filter(it => it > 0).sum())}"
    expect shown.json_at("{own}.net") == "{Money.units(left.sum())}"
    expect shown.int_at("{own}.open_bills.size") == open.size
    for i, at in open {
      expect shown.int_at("{own}.open_bills.{i}.bill_id") == at + 1
      expect shown.json_at("{own}.open_bills.{i}.left_to_pay") == "{Money.units(left[at])}"
      expect shown.json_at("{own}.open_bills.{i}.held_by")
        == json.encode(holders(model, at).map(by => by + 1))
    }
  }

  expect shown.int_at("utilities.size") == listed
}

fn settle_and_reverse_some(edit model: List<Known>, edit rng: random.Rng) {
  var done = List<Settled>()
  for _ in 0..8 {
    if done.is_empty() or rng.below(3) > 0 {
      settle(edit model, edit done, edit rng)
    } else {
      undo(edit model, edit done, rng.below(done.size))
    }

    compare_payables(model)
  }

  compare(model)
}

// The first test seldom pays a bill that's then canceled, so here every bill is paid. Most are from
// one utility, and they're approved in any order.
test "money is carried as in the model" (papers: [Paper; 8], seed: u16) {
  set_time_limit(5m)
  with_two_meters(() => {
    var model = List<Known>(), rng = random.new(seed)
    for at, paper in papers.sorted_by(paper => paper.issued) {
      enter(edit model, Paper {
        ..paper,
        is_rival: paper.is_rival and at % 3 == 1,
        approves_at_once: false,
      })
    }

    debit_some(edit model, edit rng)
    approve_and_pay_all(edit model, edit rng)
    compare(model)
    refund_some(edit model, edit rng)
    compare(model)
    settle_and_reverse_some(edit model, edit rng)
    reject_the_rest(edit model)
    compare(model)
  })
}

// Here many bills stay pending, so their debits are what the settlements have to allow for.
test "debits on bills that stay pending agree with the model" (papers: [Paper; 8], seed: u16) {
  set_time_limit(5m)
  with_two_meters(() => {
    var model = List<Known>(), rng = random.new(seed)
    for at, paper in papers.sorted_by(paper => paper.issued) {
      enter(edit model, Paper {
        ..paper,
        is_rival: paper.is_rival and at % 3 == 1,
        approves_at_once: rng.below(2) == 0,
      })
    }

    debit_some(edit model, edit rng)
    refund_some(edit model, edit rng)
    compare(model)
    settle_and_reverse_some(edit model, edit rng)
  })
}

// Lines for most of the items, which between them run from `first` to `last`.
fn split_lines(
  edit rng: random.Rng,
  first: JanuaryDay,
  last: JanuaryDay,
  is_estimated: Bool,
) -> Parts {
  var parts = List<Part>()
  for item in Item.all {
    if rng.below(4) == 0 { continue }
    var from: Int = first
    while from <= last and parts.size < 6 {
      to = from + rng.below(last - from + 1)
      parts.push(Part { item, first: from, last: to, is_estimated, cents: i8(rng.below(90) - 10) })
      from = to + 1
    }
  }

  Parts(parts)
}

// Generated papers seldom look like a real run of bills. Here each day stands for a month, which is
// billed first. Then come rebills, corrections and notices, each for a run of those months. One
// that cancels takes most of the bills for its months.
test "rebills for several months, meters and kinds agree with the model" (seed: u16) {
  set_time_limit(5m)
  with_two_meters(() => {
    var model = List<Known>(), rng = random.new(seed)
    for round in 0..10 {
      is_monthly = round < 4
      first = if is_monthly { round + 1 } else { 1 + rng.below(3) }
      last = if is_monthly { first } else { first + 1 + rng.below(4 - first) }
      is_estimated = rng.below(4) < if is_monthly { 3 } else { 1 }
      parts = split_lines(edit rng, first, last, is_estimated)

      var cancels = List<Pick>()
      if not is_monthly and rng.below(3) > 0 {
        for at, bill in model.first_items(6) {
          is_near = bill.paper.parts.any(part => part.first <= last and first <= part.last)
          if is_near and cancels.size < 4 and rng.below(4) > 0 { cancels.push(at) }
        }
      }

      is_notice = not cancels.is_empty() and rng.below(3) == 0
      enter(edit model, Paper {
        parts: if is_notice { [] } else { parts },
        issued: 1 + round / 3,
        is_rival: false,
        is_correction: rng.below(3) == 0,
        cancels: Picks(cancels),
        approves_at_once: false,
      })
    }

    debit_some(edit model, edit rng)
    compare(model)
    approve_and_pay_all(edit model, edit rng)
    compare(model)
    refund_some(edit model, edit rng)
    compare(model)
    settle_and_reverse_some(edit model, edit rng)
  })
}

// Each day is billed first. Then come bills for runs of those days, and copies of them or of their
// copies. A copy has few lines, so that it often leaves out what the mistyped bill superseded.
fn enter_with_slips(edit model: List<Known>, edit rng: random.Rng) {
  for round in 0..11 {
    (is_monthly, is_copy) = (round < 4, round > 4 and rng.below(5) < 3)
    first = if is_monthly { round + 1 } else { 1 + rng.below(4) }
    last = if is_monthly { first } else { first + rng.below(5 - first) }
    parts = split_lines(edit rng, first, last, rng.below(4) < if is_monthly { 3 } else { 1 })
    paper = Paper {
      parts: if is_copy { Parts(parts.filter(_ => rng.below(3) == 0)) } else { parts },
      issued: 1 + round / 3,
      is_rival: false,
      is_correction: rng.below(2) == 0,
      cancels: if not is_monthly and rng.below(4) == 0 { [rng.below(6)] } else { [] },
      approves_at_once: rng.below(4) < if is_copy { 1 } else { 3 },
    }

    if is_copy and not model.is_empty() {
      enter_copy(edit model, paper, max(model.size - 1 - rng.below(2), 0))
    } else {
      enter(edit model, paper)
    }
  }
}

test "mistyped bills and their copies agree with the model" (seed: u16) {
  set_time_limit(5m)
  with_two_meters(() => {
    var model = List<Known>(), rng = random.new(seed)
    enter_with_slips(edit model, edit rng)
    debit_some(edit model, edit rng)
    compare(model)
    approve_and_pay_all(edit model, edit rng)
    compare(model)
    refund_some(edit model, edit rng)
    compare(model)
    settle_and_reverse_some(edit model, edit rng)
  })
}
