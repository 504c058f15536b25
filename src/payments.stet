// Payments that have been made. One is never changed or deleted: a refund, or the reversal of a
// mistake, is another with the opposite amount.
import error
import json { Json }
import sql { Row }
import server/db { Page, Tx }
import server/http { Created }
import server/row
import server/row_ids { Id }
import server/verbs { Verbs }
import ./access { Clerk, Payments }
import ./balances { Balance }
import ./bills { Bill }
import ./buildings
import ./ledger
import ./values { Amount, Day, Money, Name, Paging }

pub fn add_routes(edit router: http.Router<Text>) {
  router.query("GET /bills/:id/payments", list)
  router.change("POST /bills/:id/payments", record)

  // This may work through years of canceled lines at once.
  router.with(http.Options { cpu: 5s }, group => group.query("GET /bills/:id/balance", balance))
}

data Payment is Json, Row {
  id: Id<Payments>,
  bill_id: Int,
  amount: Money,  // A settlement's part can be more than an Amount.
  paid_on: Day,
  reference: Text,
  entered_by: Int,
  settlement_id: Int?,
}

fn not_approved(status: bills.Status) -> error.Error {
  error.conflict("that bill is {status}", code: "not_approved")
}

// An approval is final, so this stays true without a lock.
fn find_approved(clerk: Clerk, edit tx: Tx, id: Int) -> Bill {
  bill = bills.find(clerk, edit tx, id)
  if bill.status != :approved { fail not_approved(bill.status) }
  bill
}

// An approval is final, but a pending bill may have been rejected during the wait for the lock.
fn lock_payable(clerk: Clerk, edit tx: Tx, id: Int) {
  bill = bills.find(clerk, edit tx, id)
  buildings.lock(clerk, edit tx, bill.building_id)
  if bill.status != :approved and bills.find(clerk, edit tx, id).status == :rejected {
    fail not_approved(:rejected)
  }
}

fn list(clerk: Clerk, edit tx: Tx, id: Int, paging: Paging) -> Page<Payment> {
  _ = bills.find(clerk, edit tx, id)
  tx.page<Payment>(access.payments(clerk).where("bill_id = {id}"), "id", paging.page())
}

pub fn total(clerk: Clerk, edit tx: Tx, bill_id: Int) -> Money {
  row.required(
    tx.one<Money>(
      "select coalesce(sum(amount), 0) from {access.payments(clerk)} where bill_id = {bill_id}"
    )
  )
}

// The payments that keep a reference from being used again. A reversed settlement's don't.
pub fn using_reference(clerk: Clerk, reference: Str) -> sql.Rows<Payments> {
  access.payments(clerk).where("""
    reference = {reference} and not exists (
      select 1 from {access.settlements(clerk)}
      where settlement.id = payment.settlement_id and settlement.reversed_on is not null)
    """)
}

data NewPayment is Json { amount: Amount, paid_on: Day, reference: Name }

// The bill may still be pending, since a direct debit doesn't wait for the manager. Or it may have
// been superseded by now, since a check can cross a rebill in the mail.
fn record(clerk: Clerk, edit tx: Tx, id: Int, new: NewPayment) -> Created<Payment> {
  error.check(new.amount != 0, "amount can't be zero")
  error.check(not values.is_future(new.paid_on), "paid_on hasn't come yet")
  lock_payable(clerk, edit tx, id)

  if tx.one<Int>("select id from {using_reference(clerk, new.reference)} where bill_id = {id}")
      is not none {
    fail error.conflict("this bill has a payment with that reference", code: "already_entered")
  }

  Created(row.required(tx.execute_one<Payment>("""
    insert into {access.editable_payments(clerk)} (bill_id, amount, paid_on, reference, entered_by)
    values ({id}, {new.amount}, {new.paid_on}, {new.reference}, {clerk.account_id}) returning *
    """)))
}

fn balance(clerk: Clerk, edit tx: Tx, id: Int) -> Balance {
  bill = find_approved(clerk, edit tx, id)
  ledger.load(clerk, edit tx, bill.building_id).balances.first_where(it => it.bill_id == id)
    else panic("the ledger has every approved bill")
}
