// Loads what a building's balances and holds are worked out from. debits.stet, balances.stet and
// holds.stet decide.
import server/db { Tx }
import ./access { Clerk }
import ./balances { Balance, Sums }
import ./bills { Line }
import ./debits { Advance }
import ./filing
import ./holds { Holds }
import ./slips { Slips }

// The approved bills, and the pending ones that are paid. They're in order of issue.
fn load_sums(clerk: Clerk, edit tx: Tx, building_id: Int) -> List<Sums> {
  (lines, payments) = (access.lines(clerk), access.payments(clerk))
  tx.all<Sums>("""
    select bill.*,
      (select sum(amount) from {lines} where bill_id = bill.id and stands) as owed,
      (select coalesce(sum(amount), 0) from {payments} where bill_id = bill.id) as paid,
      array(
        select distinct superseded_by from {lines}
        where bill_id = bill.id and superseded_by is not null) as superseded_by
    from {access.bills(clerk)}
    where building_id = {building_id} and (status = 'approved' or status = 'pending'
      and 0 <> (select sum(amount) from {payments} where bill_id = bill.id))
    order by issued_on, id
    """)
}

// The lines of these bills, standing or not, that have a meter, kind and day of a canceled one. No
// other can matter (replacements.lines_on_canceled_days_are_enough).
fn lines_on_canceled_days(clerk: Clerk, edit tx: Tx, sums: [Sums]) -> List<Line> {
  canceled = sums.flat_map(it => it.bill.cancels)
  if canceled.is_empty() { return [] }

  lines = access.lines(clerk)
  tx.all<Line>("""
    select line.* from {lines} join (
      select meter_id, kind, range_agg(daterange(first_day, last_day, '[]')) as days
      from {lines} where bill_id = any({canceled}) group by meter_id, kind
    ) canceled using (meter_id, kind)
    where bill_id = any({sums.map(it => it.bill.id.value)})
      and canceled.days && daterange(first_day, last_day, '[]')
    """)
}

// `balances` has one for each approved bill, in order of issue.
pub type Ledger { pub readonly balances: List<Balance>, sums: debits.Sorted, mistyped: Slips }

pub fn load(clerk: Clerk, edit tx: Tx, building_id: Int) -> Ledger {
  sums = debits.sort_out(load_sums(clerk, edit tx, building_id))
  lines = lines_on_canceled_days(clerk, edit tx, sums.carried)
  mistyped = slips.load(clerk, edit tx, building_id)
  Ledger { balances: balances.of_approved(sums.carried, lines, mistyped), sums, mistyped }
}

pub fn Ledger.advances(self) -> List<Advance> { @sums.advances() }

// The holds on the open bills.
pub fn Ledger.load_holds(self, clerk: Clerk, edit tx: Tx) -> Holds {
  if @sums.waiting.is_empty() { return Map() }

  open_ids = Set.of(@balances.filter(it => it.left_to_pay != 0).map(it => it.bill_id))
  open = @sums.carried.filter(it => open_ids.has(it.bill.id.value)).map(it => it.bill)
  waiting = @sums.waiting.map(it => it.bill)
  ids = open_ids.keys() + waiting.map(it => it.id.value)
  lines = tx.all<Line>("select * from {access.lines(clerk)} where bill_id = any({ids})")

  holders = holds.of_all(
    filing.as_entered(open, lines, @mistyped),
    filing.as_entered(waiting, lines, @mistyped),
  )
  var held_by: Holds = Map()
  for at, bill in open { held_by[bill.id.value] = holders[at] }
  held_by
}
