// Where each approved bill of a building stands, once payments have been carried.
import json { Json }
import sql { Row }
import server/db { Tx }
import ./access { Clerk }
import ./bills { Bill, Line }
import ./carry { Debt }
import ./replacements
import ./values { Money }

// Money that came from another bill, or went to it.
pub data Carried is Json { bill_id: Int, amount: Money }

pub data Balance is Json {
  bill_id: Int,
  utility_id: Int,
  owed: Money,  // The sum of its lines that stand.
  paid_directly: Money,
  carried_in: List<Carried> = [],
  carried_out: List<Carried> = [],
  left_to_pay: Money,  // If it's negative, the utility owes that much.
}

data Sums is Row { bill: Bill, owed: Money?, paid: Money, superseded_by: List<Int> }

// In order of issue, which puts each bill before any that can replace it.
fn load(clerk: Clerk, edit tx: Tx, building_id: Int) -> List<Sums> {
  (lines, payments) = (access.lines(clerk), access.payments(clerk))
  tx.all<Sums>("""
    select bill.*,
      (select sum(amount) from {lines} where bill_id = bill.id and stands) as owed,
      (select coalesce(sum(amount), 0) from {payments} where bill_id = bill.id) as paid,
      array(
        select distinct superseded_by from {lines}
        where bill_id = bill.id and superseded_by is not null) as superseded_by
    from {access.bills(clerk)} where building_id = {building_id} and status = 'approved'
    order by issued_on, id
    """)
}

// The lines of these bills, standing or not, that have a meter, kind and day of a canceled one.
fn lines_on_canceled_days(clerk: Clerk, edit tx: Tx, approved: [Sums]) -> List<Line> {
  canceled = approved.flat_map(it => it.bill.cancels)
  if canceled.is_empty() { return [] }

  lines = access.lines(clerk)
  tx.all<Line>("""
    select line.* from {lines} join (
      select meter_id, kind, range_agg(daterange(first_day, last_day, '[]')) as days
      from {lines} where bill_id = any({canceled}) group by meter_id, kind
    ) canceled using (meter_id, kind)
    where bill_id = any({approved.map(it => it.bill.id.value)})
      and canceled.days && daterange(first_day, last_day, '[]')
    """)
}

// A bill's replacements are those that superseded one of its lines. If it's canceled, they're those
// that cancel it, and those that replacements.stet finds.
fn as_debts(approved: [Sums], lines: [Line]) -> List<Debt> {
  var positions = Map<Int, Size>()
  for at, it in approved { positions[it.bill.id.value] = at }

  var cancelers = List.filled(approved.size, List<Size>())
  for at, it in approved {
    for id in it.bill.cancels {
      if positions.get(id) is some(canceled) { cancelers[canceled].push(at) }
    }
  }

  var debts = List<Debt>()
  for at, it in approved {
    known = if cancelers[at].is_empty() {
      it.superseded_by.map(id => positions.get(id) else panic("only an approved bill supersedes"))
    } else {
      cancelers[at]
    }

    debts.push(Debt { total: it.bill.total, owed: it.owed, paid: it.paid, replacements: known })
  }

  // Each meter and kind can be worked out alone, from the bills that charge for it and those that
  // cancel them. That saves comparing every line with every other.
  for _, own in lines.group_by(line => (line.charge.meter_id, line.charge.kind)) {
    var involved = Set<Size>()
    for line in own {
      at = positions.get(line.bill_id) else panic("these are the lines of approved bills")
      involved.add(at)
      involved.extend(cancelers[at])
    }

    places = involved.keys().sorted()
    papers = bills.as_entered(places.map(at => approved[at].bill), own)
    for rank, at in places {
      if cancelers[at].is_empty() { continue }
      for to in replacements.of_canceled(papers, rank) {
        debts[at].replacements.push_unique(places[to])
      }
    }
  }

  for edit debt in debts {
    debt.replacements.sort()
    debt.replacements.dedup()
  }

  debts
}

pub fn balances(clerk: Clerk, edit tx: Tx, building_id: Int) -> List<Balance> {
  approved = load(clerk, edit tx, building_id)
  settled = carry.settle(as_debts(approved, lines_on_canceled_days(clerk, edit tx, approved)))

  var found = List<Balance>()
  for at, it in approved {
    owed = it.owed else 0
    found.push(Balance {
      bill_id: it.bill.id.value,
      utility_id: it.bill.utility_id,
      owed,
      paid_directly: it.paid,
      left_to_pay: owed - settled.held[at],
    })
  }

  for move in settled.moves {
    (from, to) = (found[move.from].bill_id, found[move.to].bill_id)
    found[move.from].carried_out.push(Carried { bill_id: to, amount: move.amount })
    found[move.to].carried_in.push(Carried { bill_id: from, amount: move.amount })
  }

  found
}
