// Sets what the server shows beside what the model expects, and looks for harm whatever the rules
// are.
import json
import server/scenarios { Reply }
import server/test_db
import ../testing/calls { payables }
import ../testing/server { manager }
import ../values { Money }
import ./rules {
  Carried, Item, Known, Purse, all_days, as_if_approved, carry_all, carrying, family, holders,
  in_order, left_with, owed, takes_place, times_approved,
}

fn report_so_far() -> Reply { manager().get("/buildings/1/report?through=2026-01-04") }

pub fn reported_days() -> List<Text> {
  report = report_so_far()
  ["unbilled", "billed_twice"].map(list => report.json_at(list))
}

fn lists_day(report: Reply, list: Str, item: Item, day: Int) -> Bool {
  date = "2026-01-0{day}"
  any i in 0..report.int_at("{list}.size") {
    report.int_at("{list}.{i}.meter_id") == item.meter_id
      and report.text_at("{list}.{i}.kind") == item.kind.name
      and report.text_at("{list}.{i}.period.first_day")
        <= date
        <= report.text_at("{list}.{i}.period.last_day")
  }
}

fn as_json(carried: [Carried]) -> Text {
  each_one = carried.map(it => "\{\"bill_id\":{it.at + 1},\"amount\":{Money.units(it.cents)}}")
  "[{each_one.join(",")}]"
}

// Every approved bill has the right amount left to pay, and carries the right amounts to others.
fn compare_balances(model: [Known], report: Reply) {
  purses = carry_all(model)
  var open = List<Text>()
  for at in in_order(model, :approved) {
    Purse { cents, carried_in, carried_out } = purses[at]
    shown = manager().get("/bills/{at + 1}/balance")
    expect shown.json_at("left_to_pay") == "{Money.units(owed(model[at]) - cents)}"
    expect shown.json_at("carried_out") == as_json(carried_out)
    expect shown.json_at("carried_in") == as_json(carried_in)
    if owed(model[at]) != cents { open.push(shown.body) }
  }

  expect report.json_at("open_bills") == "[{open.join(",")}]"
}

// This is the harm, whatever the rule is. A family's bills ask for just what it still owes, and
// show just what it has overpaid.
fn check_families(model: [Known], report: Reply) {
  var left = model.map(_ => 0)
  for i in 0..report.int_at("open_bills.size") {
    shown = Money.read(report.json_at("open_bills.{i}.left_to_pay")) else panic("an amount")
    left[report.int_at("open_bills.{i}.bill_id") - 1] = shown.units
  }

  for at in in_order(model, :approved) {
    members = family(model, at)
    due = members.sum(it => owed(model[it]) - model[it].paid)
    expect members.sum(it => max(left[it], 0)) == max(due, 0)
    expect members.sum(it => min(left[it], 0)) == min(due, 0)
  }
}

// Each saved line stands, or names the bill that superseded it.
fn compare_lines(model: [Known]) {
  saved = test_db.rows("select stands::text, superseded_by - 1 from line order by id")
  var expected = List<List<Text?>>()
  for bill in model {
    for by in bill.superseded_by {
      expected.push([some("{bill.state == :approved and by is none}"), by.map(at => "{at}")])
    }
  }

  expect saved == expected

  // This is the harm, whatever order the bills were approved in. The papers alone say what stands.
  approved = in_order(model, :approved)
  for at in approved {
    expect model[at].live() == model[at].paper.parts.filter(part => {
      not approved.any(newer => takes_place(model, newer, at, part))
    })
  }
}

// All that was paid to a utility counts, whatever has become of the bills that it was paid on.
fn compare_utilities(model: [Known], report: Reply) {
  for (utility_id, is_rival) in [(1, false), (2, true)] {
    var shown: List<Text> = ["0.00", "0.00"]
    for i in 0..report.int_at("by_utility.size") {
      if report.int_at("by_utility.{i}.utility_id") == utility_id {
        shown = ["paid", "left_to_pay"].map(it => report.json_at("by_utility.{i}.balance.{it}"))
      }
    }

    own = model.filter(bill => bill.paper.is_rival == is_rival)
    paid = own.sum(bill => bill.paid)
    expect shown == [paid, own.sum(bill => owed(bill)) - paid].map(it => "{Money.units(it)}")
  }
}

pub fn compare(model: [Known]) {
  compare_lines(model)
  report = report_so_far()
  check_families(model, report)
  compare_balances(model, report)
  compare_utilities(model, report)
  expect report.json_at("balance.paid") == "{Money.units(model.sum(bill => bill.paid))}"
  expect report.json_at("balance.left_to_pay")
    == "{Money.units(model.sum(bill => owed(bill) - bill.paid))}"

  // Nothing is left on a bill that has lost all of its lines, and no money changes utility.
  var rivals_left = Money(0)
  for i in 0..report.int_at("open_bills.size") {
    bill = model[report.int_at("open_bills.{i}.bill_id") - 1]
    expect not bill.live().is_empty() or bill.paper.parts.is_empty()
    left = Money.read(report.json_at("open_bills.{i}.left_to_pay")) else panic("an amount")
    if bill.paper.is_rival { rivals_left += left }
  }

  rivals = carrying(model).map(at => model[at]).filter(bill => bill.paper.is_rival)
  expect rivals_left.units == rivals.sum(bill => owed(bill) - bill.paid)

  projected = as_if_approved(model)
  for item in Item.all {
    for day in all_days {
      times = times_approved(projected, item, day)
      expect lists_day(report, "unbilled", item, day) == (item.is_expected and times == 0)
      expect lists_day(report, "billed_twice", item, day) == (times > 1)
    }
  }
}

pub fn compare_payables(model: [Known]) {
  shown = payables()
  var listed = 0
  for is_rival in [false, true] {
    left = left_with(model, is_rival)
    open = in_order(model, :approved).filter(at => left[at] != 0)
    pending = in_order(model, :pending).filter(at => model[at].paper.is_rival == is_rival)
    if open.is_empty() and pending.is_empty() { continue }

    own = "utilities.{listed}"
    listed += 1
    expect shown.int_at("{own}.utility_id") == if is_rival { 2 } else { 1 }
    expect shown.json_at("{own}.pending_bills") == json.encode(pending.map(at => at + 1))
    expect shown.json_at("{own}.to_pay") == "{Money.units(left.filter(it => it > 0).sum())}"
    expect shown.json_at("{own}.net") == "{Money.units(left.sum())}"
    expect shown.int_at("{own}.open_bills.size") == open.size
    for i, at in open {
      expect shown.int_at("{own}.open_bills.{i}.bill_id") == at + 1
      expect shown.json_at("{own}.open_bills.{i}.left_to_pay") == "{Money.units(left[at])}"
      expect shown.json_at("{own}.open_bills.{i}.held_by")
        == json.encode(holders(model, at).map(by => by + 1))
    }
  }

  expect shown.int_at("utilities.size") == listed
}

// This is the harm, whatever the rule is. It goes by the parts that the server gave.
pub fn check_parts(model: [Known], reply: Reply) {
  var paid = model.map(_ => 0)
  for i in 0..reply.int_at("parts.size") {
    expect holders(model, reply.int_at("parts.{i}.bill_id") - 1).is_empty()
    shown = Money.read(reply.json_at("parts.{i}.amount")) else panic("an amount")
    paid[reply.int_at("parts.{i}.bill_id") - 1] += shown.units
  }

  for at in in_order(model, :approved) {
    members = family(model, at)
    before = members.sum(it => owed(model[it]) - model[it].paid)
    expect min(before, 0) <= before - members.sum(it => paid[it]) <= max(before, 0)
  }
}
