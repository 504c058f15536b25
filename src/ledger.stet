// Where each approved bill of a building stands, once payments have been carried.
import json { Json }
import sql { Row }
import server/db { Tx }
import ./access { Clerk }
import ./carry { Debt }
import ./values { Money }

// Money that came from another bill, or went to it.
pub data Carried is Json { bill_id: Int, amount: Money }

pub data Balance is Json {
  bill_id: Int,
  utility_id: Int,
  owed: Money,  // The sum of its lines that stand.
  paid_directly: Money,
  carried_in: List<Carried> = [],
  carried_out: List<Carried> = [],
  left_to_pay: Money,  // If it's negative, the utility owes that much.
}

data Sums is Row {
  id: Int,
  utility_id: Int,
  total: Money,
  owed: Money?,
  paid: Money,
  cancels: List<Int>,
  superseded_by: List<Int>,
}

// In order of issue, which puts each bill before any that can replace it.
fn load(clerk: Clerk, edit tx: Tx, building_id: Int) -> List<Sums> {
  (lines, payments) = (access.lines(clerk), access.payments(clerk))
  tx.all<Sums>("""
    select id, utility_id, total, cancels,
      (select sum(amount) from {lines} where bill_id = bill.id and stands) as owed,
      (select coalesce(sum(amount), 0) from {payments} where bill_id = bill.id) as paid,
      array(
        select distinct superseded_by from {lines}
        where bill_id = bill.id and superseded_by is not null) as superseded_by
    from {access.bills(clerk)} where building_id = {building_id} and status = 'approved'
    order by issued_on, id
    """)
}

// A bill's replacements are those that superseded one of its lines, and those that cancel it.
fn as_debts(bills: [Sums]) -> List<Debt> {
  var positions = Map<Int, Size>()
  for at, bill in bills { positions[bill.id] = at }

  var debts = bills.map(bill => Debt {
    total: bill.total,
    owed: bill.owed,
    paid: bill.paid,
    replacements: bill.superseded_by.map(
      id => positions.get(id) else panic("only an approved bill supersedes")
    ),
  })

  for at, bill in bills {
    for id in bill.cancels {
      if positions.get(id) is some(canceled) { debts[canceled].replacements.push_unique(at) }
    }
  }

  for edit debt in debts { debt.replacements.sort() }
  debts
}

pub fn balances(clerk: Clerk, edit tx: Tx, building_id: Int) -> List<Balance> {
  bills = load(clerk, edit tx, building_id)
  settled = carry.settle(as_debts(bills))

  var found = List<Balance>()
  for at, bill in bills {
    owed = bill.owed else 0
    found.push(Balance {
      bill_id: bill.id,
      utility_id: bill.utility_id,
      owed,
      paid_directly: bill.paid,
      left_to_pay: owed - settled.held[at],
    })
  }

  for move in settled.moves {
    found[move.from].carried_out.push(Carried { bill_id: bills[move.to].id, amount: move.amount })
    found[move.to].carried_in.push(Carried { bill_id: bills[move.from].id, amount: move.amount })
  }

  found
}
