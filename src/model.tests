// Generated runs of the whole server against a plain model. In model/, rules.tests is the model,
// steps.tests calls the server, comparisons.tests compares the two, and draws.tests makes up bills.
import keys
import random
import server/scenarios { kill, start }
import ./model/comparisons { compare, compare_payables, reported_days }
import ./model/draws { draw_offer, enter_papers, enter_rebills, enter_with_slips }
import ./model/rules { Known, Paper, Pick, Settled, in_order }
import ./model/steps { approve, enter, record_payment, reject, settle, undo, with_two_meters }
import ./testing/calls { pay, preview_bill, reject_bill }
import ./testing/server { fake_keys }
import ./values { Money }

with scenarios
with Keys, keys.KeyChecks = fake_keys()

type Action = enter(Paper) | approve(Pick) | reject(Pick) | pay(Pick, i8) | restart
type Actions = List<Action> where it.size <= 14

test "the server agrees with a plain model" (papers: [Paper; 4], actions: Actions) {
  set_time_limit(5m)
  with_two_meters(() => {
    var model = List<Known>()
    for paper in papers { enter(edit model, paper) }
    compare(model)

    for step, action in actions {
      match action {
        :enter(paper) => enter(edit model, paper)
        :approve(pick) => if not model.is_empty() { approve(edit model, pick % model.size) }
        :reject(pick) => if pick < model.size { reject(edit model, pick) }
        :pay(pick, cents) => if cents != 0 and pick < model.size {
          record_payment(edit model, pick, cents, "{step}")
        }
        :restart => {
          kill()
          start([])
        }
      }

      compare(model)
    }
  })
}

// Pays about half of the bills while they're pending. The model doesn't know when a bill was paid,
// so it then expects the balances that paying after approval would give.
fn debit_some(edit model: List<Known>, edit rng: random.Rng) {
  for at in in_order(model, :pending) {
    cents = rng.below(250) - 50
    if cents == 0 or rng.below(2) == 0 { continue }
    before = preview_bill(at + 1).body
    record_payment(edit model, at, cents, "debit")
    expect preview_bill(at + 1).body
      == before.replace(`"paid":0.00`, "\"paid\":{Money.units(cents)}")
  }
}

// Rejects the bills that couldn't be approved, each once its debit has been taken back.
fn reject_the_rest(edit model: List<Known>) {
  for at in in_order(model, :pending) {
    if model[at].paid != 0 {
      expect reject_bill(at + 1).text_at("code") == "has_payments"
      record_payment(edit model, at, -model[at].paid, "taken back")
    }

    reject(edit model, at)
  }
}

// Approves what it can, in any order, and pays each bill that it approves. Whatever the rule is,
// the report has already counted each pending bill, so approving one can't change its days.
fn approve_and_pay_all(edit model: List<Known>, edit rng: random.Rng) {
  foreseen = reported_days()
  var order = List.filled_by(model.size, at => at)
  rng.shuffle(edit order)

  // A bill that clashed the first time may not once another has been canceled.
  for at in order + order {
    if model[at].state == :approved { continue }
    approve(edit model, at)
    expect reported_days() == foreseen
    if model[at].state == :approved { record_payment(edit model, at, 150 + at, "check 1") }
  }
}

// Takes back enough that a family often has both a credit and something to pay.
fn refund_some(edit model: List<Known>, edit rng: random.Rng) {
  for at in in_order(model, :approved) {
    record_payment(edit model, at, -1 - rng.below(300), "refund")
  }
}

fn settle_and_reverse_some(edit model: List<Known>, edit rng: random.Rng) {
  var done = List<Settled>()
  for _ in 0..8 {
    if done.is_empty() or rng.below(3) > 0 {
      settle(edit model, edit done, draw_offer(model, edit rng))
    } else {
      undo(edit model, edit done, rng.below(done.size))
    }

    compare_payables(model)
  }

  compare(model)
}

// Takes the bills from pending to settled, and compares everything after each stage.
fn pay_and_settle_all(edit model: List<Known>, edit rng: random.Rng) {
  debit_some(edit model, edit rng)
  compare(model)
  approve_and_pay_all(edit model, edit rng)
  compare(model)
  refund_some(edit model, edit rng)
  compare(model)
  settle_and_reverse_some(edit model, edit rng)
}

// The first test seldom pays a bill that's then canceled, so here every bill is paid. They're
// approved in any order.
test "money is carried as in the model" (papers: [Paper; 8], seed: u16) {
  set_time_limit(5m)
  with_two_meters(() => {
    var model = List<Known>(), rng = random.new(seed)
    enter_papers(edit model, papers, () => false)
    pay_and_settle_all(edit model, edit rng)
    reject_the_rest(edit model)
    compare(model)
  })
}

// Here many bills stay pending, so their debits are what the settlements have to allow for.
test "debits on bills that stay pending agree with the model" (papers: [Paper; 8], seed: u16) {
  set_time_limit(5m)
  with_two_meters(() => {
    var model = List<Known>(), rng = random.new(seed)
    enter_papers(edit model, papers, () => rng.below(2) == 0)
    debit_some(edit model, edit rng)
    refund_some(edit model, edit rng)
    compare(model)
    settle_and_reverse_some(edit model, edit rng)
  })
}

test "rebills for several months, meters and kinds agree with the model" (seed: u16) {
  set_time_limit(5m)
  with_two_meters(() => {
    var model = List<Known>(), rng = random.new(seed)
    enter_rebills(edit model, edit rng)
    pay_and_settle_all(edit model, edit rng)
  })
}

test "mistyped bills and their copies agree with the model" (seed: u16) {
  set_time_limit(5m)
  with_two_meters(() => {
    var model = List<Known>(), rng = random.new(seed)
    enter_with_slips(edit model, edit rng)
    pay_and_settle_all(edit model, edit rng)
  })
}
