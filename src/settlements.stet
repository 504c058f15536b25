// One payment to a utility, which pays its open bills and draws on its credits. parts.stet decides
// how it's split, and each part is saved as a payment on its bill.
import error
import format { Flat }
import json { Json }
import sql { Row }
import server/db { Page, Tx }
import server/http { Created }
import server/row
import server/row_ids { Id }
import server/verbs { Verbs }
import ./access { Clerk, Settlements }
import ./buildings
import ./ledger { Ledger }
import ./parts { Part }
import ./payments
import ./utilities
import ./values { Amount, Day, Name, Paging }

pub fn add_routes(edit router: http.Router<Text>) {
  router.query("GET /buildings/:id/settlements", list)
  router.change("POST /buildings/:id/settlements", settle)
  router.query("GET /settlements/:id", show)
  router.change("POST /settlements/:id/reverse", undo)
}

data Settlement is Json, Row {
  id: Id<Settlements>,
  building_id: Int,
  utility_id: Int,
  amount: Amount,
  paid_on: Day,
  reference: Text,
  entered_by: Int,
  reversed_on: Day?,
  reversed_by: Int?,
}

data WholeSettlement is Json { settlement: Flat<Settlement>, parts: List<Part> }

fn find(clerk: Clerk, edit tx: Tx, id: Int) -> Settlement {
  error.found(tx.find<Settlement>(access.settlements(clerk), id))
}

fn with_parts(clerk: Clerk, edit tx: Tx, settlement: Settlement) -> WholeSettlement {
  saved = tx.all<Part>("""
    select bill_id, amount
    from {access.payments(clerk)} join {access.bills(clerk)} on bill.id = payment.bill_id
    where settlement_id = {settlement.id} and not is_reversal order by bill.issued_on, bill.id
    """)
  WholeSettlement { settlement: Flat(settlement), parts: saved }
}

fn show(clerk: Clerk, edit tx: Tx, id: Int) -> WholeSettlement {
  with_parts(clerk, edit tx, find(clerk, edit tx, id))
}

fn list(clerk: Clerk, edit tx: Tx, id: Int, paging: Paging) -> Page<WholeSettlement> {
  _ = buildings.find(edit tx, id)
  own = access.settlements(clerk).where("building_id = {id}")
  Page { items, next } = tx.page<Settlement>(own, "id", paging.page())
  Page { items: items.map(it => with_parts(clerk, edit tx, it)), next }
}

data NewSettlement is Json {
  utility_id: Int,
  amount: Amount,
  paid_on: Day,
  reference: Name,
  bills: List<Int>? = none,
}

fn NewSettlement.is_reference_used(self, clerk: Clerk, edit tx: Tx, building_id: Int) -> Bool {
  found = tx.one<Int>("""
    select payment.id
    from {payments.using_reference(clerk, @reference)} join {access.bills(clerk)} on bill.id = payment.bill_id
    where building_id = {building_id} and utility_id = {@utility_id} limit 1
    """)
  found is not none
}

fn as_error(refusal: parts.Refusal) -> error.Error {
  match refusal {
    :wrong_bill => error.bad_request(
      "bills has to list, once each, 1 to 500 of this utility's approved bills for this building",
      code: "wrong_bill",
    )
    :already_entered => error.conflict(
      "one of this utility's bills for this building has a payment with that reference",
      code: "already_entered",
    )
    :held(id) => error.conflict(
      "pending bill {id} has been paid, and holds one of these bills: list the others in bills, or wait for its approval",
      code: "held",
    )
    :over_to_pay(limit) => error.conflict("only {limit} is left to pay", code: "too_much")
    :over_credit(limit) => error.conflict("only {limit} of credit is left", code: "too_much")
    :nothing_to_settle =>
      error.conflict("that would pay no bill, and draw on no credit", code: "nothing_to_settle")
  }
}

data NewPart is Row {
  settlement_id: Int,
  part: Part,
  paid_on: Day,
  reference: Text,
  entered_by: Int,
}

fn settle(clerk: Clerk, edit tx: Tx, id: Int, new: NewSettlement) -> Created<WholeSettlement> {
  // It's only saved if nothing spoke against it, once the building was locked.
  claim before ledger.load(_, _, building_id) {
    building_id == id and buildings.lock(id: id) returned _
  }

  claim before Ledger.load_holds(_, _, _) { buildings.lock(id: id) returned _ }
  claim before NewSettlement.is_reference_used(_, _, _, _) { buildings.lock(id: id) returned _ }
  claim if succeeds {
    any parts.refusal(_, _, _, _) returned refusal { refusal is none }
  }

  error.check(not values.is_future(new.paid_on), "paid_on hasn't come yet")
  buildings.lock(clerk, edit tx, id)
  _ = utilities.find(clerk, edit tx, new.utility_id)

  books = ledger.load(clerk, edit tx, id)
  held_by = books.load_holds(clerk, edit tx)
  request = parts.Request { utility_id: new.utility_id, amount: new.amount, bills: new.bills }
  is_used = new.is_reference_used(clerk, edit tx, id)
  if parts.refusal(books.balances, request, is_used, held_by) is some(why) { fail as_error(why) }

  settlement = row.required(tx.execute_one<Settlement>("""
    insert into {access.settlements(clerk)}
      (building_id, utility_id, amount, paid_on, reference, entered_by)
    values ({id}, {new.utility_id}, {new.amount}, {new.paid_on}, {new.reference}, {clerk.account_id})
    returning *
    """))
  _ = tx.insert_all(
    access.editable_payments(clerk),
    parts.split(books.balances, request).map(part => NewPart {
      settlement_id: settlement.id.value,
      part,
      paid_on: new.paid_on,
      reference: new.reference,
      entered_by: clerk.account_id,
    }),
  )

  Created(with_parts(clerk, edit tx, settlement))
}

data Reversal is Json { reversed_on: Day }

fn undo(clerk: Clerk, edit tx: Tx, id: Int, reversal: Reversal) -> WholeSettlement {
  error.check(not values.is_future(reversal.reversed_on), "reversed_on hasn't come yet")
  buildings.lock(clerk, edit tx, find(clerk, edit tx, id).building_id)

  settlement = tx.execute_one<Settlement>("""
    update {access.settlements(clerk)}
    set reversed_on = {reversal.reversed_on}, reversed_by = {clerk.account_id}
    where id = {id} and reversed_on is null returning *
    """)
    else fail error.conflict("that settlement is already reversed", code: "already_reversed")

  tx.execute("""
    insert into {access.editable_payments(clerk)}
      (settlement_id, bill_id, amount, paid_on, reference, entered_by, is_reversal)
    select settlement_id, bill_id, -amount, {reversal.reversed_on}::date, reference,
      {clerk.account_id}, true
    from {access.payments(clerk)} where settlement_id = {id}
    """)
  with_parts(clerk, edit tx, settlement)
}
