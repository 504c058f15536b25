// What there is to pay each utility for a building.
import format { Flat }
import json { Json }
import server/db { Tx }
import server/http
import server/verbs { Verbs }
import ./access { Clerk }
import ./balances { Balance }
import ./bills { Bill }
import ./buildings
import ./holds { Holds }
import ./ledger
import ./parts
import ./values { Day, Money }

pub fn add_routes(edit router: http.Router<Text>) {
  router.query("GET /buildings/:id/payables", list)
}

data OpenBill is Json { balance: Flat<Balance>, number: Text, issued_on: Day, held_by: List<Int> }

data Payable is Json {
  utility_id: Int,
  pending_bills: List<Int>,
  open_bills: List<OpenBill>,
  to_pay: Money,
  credit: Money,
  net: Money,
}

data Payables is Json { utilities: List<Payable> }

// `own` has the utility's bills in order of issue, and `open` the balance of each that's open.
fn payable(utility_id: Int, own: [Bill], open: Map<Int, Balance>, held_by: Holds) -> Payable {
  open_bills = own.filter_map(bill => OpenBill {
    balance: Flat(try open.get(bill.id.value)),
    number: bill.number,
    issued_on: bill.issued_on,
    held_by: held_by.get(bill.id.value) else [],
  })

  due = open_bills.map(it => it.balance.value.left_to_pay)
  (to_pay, credit) = (parts.to_pay(due), parts.credit(due))
  Payable {
    utility_id,
    pending_bills: own.filter(bill => bill.status == :pending).map(bill => bill.id.value),
    open_bills,
    to_pay,
    credit,
    net: to_pay - credit,
  }
}

fn list(clerk: Clerk, edit tx: Tx, id: Int) -> Payables {
  _ = buildings.find(edit tx, id)
  books = ledger.load(clerk, edit tx, id)
  held_by = books.load_holds(clerk, edit tx)
  open = books.balances.filter(it => it.left_to_pay != 0)
  listed = tx.all<Bill>("""
    select * from {access.bills(clerk)}
    where building_id = {id} and (status = 'pending' or id = any({open.map(it => it.bill_id)}))
    order by utility_id, issued_on, id
    """)
  by_id = Map.of(open, it => (it.bill_id, it))
  Payables {
    utilities: listed
      .group_by(bill => bill.utility_id)
      .map((utility_id, own) => payable(utility_id, own, by_id, held_by)),
  }
}
