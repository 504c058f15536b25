// Each of these does one thing to both the server and the model, and checks the server's reply.
import json
import ../bills { Charge }
import ../testing/calls {
  Check, approve_bill, bounce, parts_in, pay, preview_bill, reject_bill, summary,
}
import ../testing/drafts { Draft, in_2026 }
import ../testing/server { add_annex, at_headquarters, main_meter, manager }
import ../values { Money }
import ./comparisons { check_parts }
import ./rules {
  Known, Offer, Paper, Part, Parts, Settled, as_known, can_approve, can_enter, can_pay, can_reject,
  current_entry, force_approval, in_order, is_credited_twice,
}

pub fn with_two_meters(scene: fn()) {
  at_headquarters(() => {
    taxed = main_meter.replace(`"unit"`, `"charges":["supply","tax"],"unit"`)
    expect manager().put("/meters/1", taxed).status() == 200
    add_annex()
    scene()
  })
}

// The ids of the lines that are superseded in the first, and not in the second.
fn only_superseded_in(first: [Known], second: [Known]) -> List<Int> {
  (was, now) = (first.flat_map(it => it.superseded_by), second.flat_map(it => it.superseded_by))
  List
    .filled_by(was.size, at => at + 1)
    .filter(id => was[id - 1] is not none and now[id - 1] is none)
}

pub fn approve(edit model: List<Known>, at: Int) {
  is_allowed = can_approve(model, at)
  previewed = preview_bill(at + 1)
  if model[at].state == :pending { expect previewed.json_at("can_approve") == "{is_allowed}" }
  reply = approve_bill(at + 1)
  expect reply.status() == if is_allowed { 200 } else { 409 }
  if not is_allowed { return }

  var tried = copy model
  force_approval(edit tried, at)
  for shown in [previewed, reply] {
    dropped =
      List.filled_by(shown.int_at("superseded.size"), i => shown.int_at("superseded.{i}.line_id"))
    expect dropped.sorted() == only_superseded_in(tried, model)
    expect shown.json_at("restored") == json.encode(only_superseded_in(model, tried))
  }

  model = tried
}

// The parts that a clerk could enter, which leaves out any that would charge for a day again.
fn without_overlaps(parts: [Part]) -> List<Part> {
  var kept = List<Part>()
  for part in parts {
    if not kept.any(other => other.item == part.item and other.meets(part)) { kept.push(part) }
  }

  kept
}

fn as_draft(paper: Paper, number: Int, cancels: [Int]) -> Draft {
  lines = paper.parts.map(part => Charge {
    meter_id: part.item.meter_id,
    kind: part.item.kind,
    first_day: in_2026("01-0{min(part.first, part.last)}"),
    last_day: in_2026("01-0{max(part.first, part.last)}"),
    is_estimated: part.is_estimated,
    amount: Money.units(part.cents),
  })

  Draft {
    utility_id: if paper.is_rival { 2 } else { 1 },
    number: "{number}",
    issued_on: in_2026("02-0{paper.issued}"),
    is_correction: paper.is_correction,
    cancels: cancels.map(at => at + 1),
    total: lines.sum(line => line.amount),
    lines,
  }
}

pub fn enter(edit model: List<Known>, drawn: Paper, copy_of: Int? = none) {
  paper = Paper { ..drawn, parts: Parts(without_overlaps(drawn.parts)) }
  var cancels = List<Int>()
  if not model.is_empty() {
    for pick in paper.cancels { cancels.push_unique(pick % model.size) }
  }

  if copy_of is some(at) { cancels.push_unique(at) }
  for at in copy cancels { cancels.push_unique(current_entry(model, at)) }
  number = copy_of.map(at => model[at].number) else model.size

  (typed, is_allowed) = (as_draft(paper, number, cancels), can_enter(model, paper, cancels))
  var sent = if copy_of is none { typed.send() } else { typed.send("confirm_canceled=true") }
  if is_allowed and is_credited_twice(model, paper, cancels) {
    expect sent.text_at("code") == "credited_twice"
    sent = typed.send("confirm_canceled=true&confirm_credit=true")
  }

  expect sent.status() == if is_allowed { 201 } else { 400 }
  if not is_allowed { return }

  model.push(as_known(paper, number, cancels))
  if paper.approves_at_once { approve(edit model, model.size - 1) }
}

// Enters a paper with that bill's utility, number and date, which cancels it.
pub fn enter_copy(edit model: List<Known>, paper: Paper, at: Int) {
  Paper { issued, is_rival, .. } = model[at].paper
  enter(edit model, Paper { ..paper, issued, is_rival }, at)
}

pub fn reject(edit model: List<Known>, at: Int) {
  expect reject_bill(at + 1).status() == if can_reject(model[at]) { 204 } else { 409 }
  if can_reject(model[at]) { model[at].state = :rejected }
}

pub fn record_payment(edit model: List<Known>, at: Int, cents: Int, reference: Str) {
  status = pay(at + 1, Money.units(cents), reference).status()
  expect status == if can_pay(model[at]) { 201 } else { 409 }
  if can_pay(model[at]) { model[at].paid += cents }
}

pub fn settle(edit model: List<Known>, edit done: List<Settled>, offer: Offer) {
  reply = Check {
    utility_id: if offer.is_rival { 2 } else { 1 },
    amount: Money.units(offer.cents),
    reference: offer.reference,
    bills: offer.listed.map(own => own.map(at => at + 1)),
  }.send()

  match offer.answer(model, done) {
    :refused(code) => expect reply.text_at("code") == code
    :held(by) => expect summary(reply) == "409 held {by + 1}"
    :paid(paid) => {
      expect reply.status() == 201
      check_parts(model, reply)
      with_parts = in_order(model, :approved).filter(at => paid[at] != 0)
      expect parts_in(reply) == with_parts.map(at => "{at + 1}: {Money.units(paid[at])}")
      for at, part in paid { model[at].paid += part }
      done.push(Settled { reference: offer.reference, is_rival: offer.is_rival, paid })
    }
  }
}

// The model forgets that the parts were ever paid.
pub fn undo(edit model: List<Known>, edit done: List<Settled>, pick: Int) {
  expect bounce(pick + 1).status() == if done[pick].is_reversed { 409 } else { 200 }
  if done[pick].is_reversed { return }
  for at, part in done[pick].paid { model[at].paid -= part }
  done[pick].is_reversed = true
}
