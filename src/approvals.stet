// Approving a bill fits it into its building's history. history.stet decides what that does.
import error
import json { Json }
import server/db { Tx }
import server/http
import server/verbs { Verbs }
import ./access { Clerk, Manager }
import ./bills { Bill, Line, Status }
import ./buildings
import ./days { Period }
import ./filing
import ./history { Release, Superseded }
import ./payments
import ./slips { Slips }
import ./values { Money }

pub fn add_routes(edit router: http.Router<Text>) {
  router.query("GET /bills/:id/preview", preview)
  router.change("POST /bills/:id/approve", approve)
  router.change("POST /bills/:id/reject", reject)
}

// Only the approved bills that share a day or a cancellation with this one can affect it, or be
// affected by it (history.related_bills_are_enough), so the rest aren't loaded. A line that no
// longer stands isn't in the index of days, and only counts on a later bill.
fn related_bills(clerk: Clerk, edit tx: Tx, bill: Bill) -> List<Bill> {
  lines = access.lines(clerk)
  tx.all<Bill>("""
    select * from {access.bills(clerk)}
    where building_id = {bill.building_id} and status = 'approved' and (
      id = any({bill.cancels}) or {bill.id} = any(cancels) or id in (
        select other.bill_id from {lines} own join {lines} other
          on other.meter_id = own.meter_id and other.kind = own.kind and other.stands
          and daterange(other.first_day, other.last_day, '[]')
            && daterange(own.first_day, own.last_day, '[]')
        where own.bill_id = {bill.id})
      or (issued_on, id) > ({bill.issued_on}, {bill.id}) and id in (
        select bill_id from {lines} join (
          select meter_id, kind, range_agg(daterange(first_day, last_day, '[]')) as days
          from {lines} where bill_id = {bill.id} group by meter_id, kind
        ) own using (meter_id, kind)
        where own.days && daterange(first_day, last_day, '[]')))
    order by issued_on, id
    """)
}

// What an approval would do with the bill's own lines, and with those that it releases.
data Trial { outcome: history.Outcome, release: Release }

fn Trial.clashes(self) -> List<history.Clash> { @outcome.clashes + @release.clashes }

fn try_approving(clerk: Clerk, edit tx: Tx, bill: Bill) -> Trial {
  claim if succeeds and result.clashes().is_empty() {
    (any history.approve(_, _) returned outcome { outcome.clashes.is_empty() })
      and any Slips.try_releasing(_, _, _, _) returned release { release.clashes.is_empty() }
  }

  related = related_bills(clerk, edit tx, bill)
  mistyped = slips.load(clerk, edit tx, bill.building_id, [copy bill])
  ids = related.map(it => it.id.value) + [bill.id.value]
  their_lines =
    tx.all<Line>("select * from {access.lines(clerk)} where bill_id = any({ids}) order by id")
  var approved = filing.as_history(related + [copy bill], their_lines, mistyped)
  new = approved.pop() else panic("the bill was put last")
  outcome = history.approve(edit approved, new.paper)
  Trial { outcome, release: mistyped.try_releasing(clerk, edit tx, bill) }
}

fn find_pending(clerk: Clerk, edit tx: Tx, id: Int) -> Bill {
  bill = bills.find(clerk, edit tx, id)
  if bill.status != :pending {
    fail error.conflict("that bill is already {bill.status}", code: "decided")
  }

  bill
}

// The bill is read again under the lock, since it may have been decided during the wait.
fn lock_pending(clerk: Clerk, edit tx: Tx, id: Int) -> Bill {
  claim before find_pending(_, _, _) { buildings.lock returned _ }

  buildings.lock(clerk, edit tx, bills.find(clerk, edit tx, id).building_id)
  find_pending(clerk, edit tx, id)
}

fn decide(clerk: Clerk, edit tx: Tx, id: Int, status: Status) {
  tx.must_change(
    "update {access.bills(clerk)} set status = {status}, decided_by = {clerk.account_id} where id = {id}"
  )
}

data Clash is Json { line_id: Int, other_bill_id: Int, other_line_id: Int, period: Period }

data Preview is Json {
  can_approve: Bool,
  superseded: List<Superseded>,
  restored: List<Int>,
  billed_twice: List<Clash>,
  paid: Money,  // On this bill itself, and not what approving it would carry in.
}

fn preview(clerk: Clerk, edit tx: Tx, id: Int) -> Preview {
  trial = try_approving(clerk, edit tx, find_pending(clerk, edit tx, id))
  billed_twice = trial.clashes().map(clash => Clash {
    line_id: clash.line_id,
    other_bill_id: clash.other_bill_id,
    other_line_id: clash.other_line_id,
    period: clash.days.period(),
  })

  Preview {
    can_approve: billed_twice.is_empty(),
    superseded: trial.outcome.superseded,
    restored: trial.release.restored,
    billed_twice,
    paid: payments.total(clerk, edit tx, id),
  }
}

data Approved is Json { superseded: List<Superseded>, restored: List<Int> }

fn approve(manager: Manager, edit tx: Tx, id: Int) -> Approved {
  // A bill is only approved if it had no clashes, once its building was locked.
  claim before try_approving(_, _, _) { lock_pending(id: id) returned _ }
  claim before decide(_, _, _, _) {
    any try_approving(_, _, _) returned trial { trial.clashes().is_empty() }
  }

  clerk = access.as_clerk(manager)
  tried = try_approving(clerk, edit tx, lock_pending(clerk, edit tx, id))
  if tried.clashes().first() is some(clash) {
    fail error.conflict(
      "line {clash.line_id} charges for days that are approved on bill {clash.other_bill_id}",
      code: "billed_twice",
    )
  }

  superseded = tried.outcome.superseded
  Release { restored, taken_over, .. } = tried.release

  // The old lines have to go first, since the database never lets two stand on one day.
  lines = access.lines(clerk)
  for (by_bill_id, reason), group in (superseded + taken_over).group_by(
    it => (it.by_bill_id, it.reason)
  ) {
    tx.must_change("""
      update {lines} set stands = false, superseded_by = {by_bill_id}, reason = {reason}
      where id = any({group.map(it => it.line_id)})
      """)
  }

  tx.execute(
    "update {lines} set stands = true, superseded_by = null, reason = null where id = any({restored})"
  )
  tx.execute("update {lines} set stands = true where bill_id = {id} and superseded_by is null")
  decide(clerk, edit tx, id, :approved)
  Approved { superseded, restored }
}

// A clerk may do this too, to take back a bill that they mistyped.
fn reject(clerk: Clerk, edit tx: Tx, id: Int) {
  // A rejected bill passes nothing on, so it's only rejected if it held nothing under the lock.
  claim before payments.total(_, _, _) { lock_pending(id: id) returned _ }
  claim before decide(_, _, decided, _) {
    any payments.total(_, _, bill_id) returned paid { bill_id == decided and paid == 0 }
  }

  _ = lock_pending(clerk, edit tx, id)
  paid = payments.total(clerk, edit tx, id)
  if paid != 0 {
    fail error.conflict(
      "that bill's payments add up to {paid}: to reject it, first record a payment of {-paid}",
      code: "has_payments",
    )
  }

  decide(clerk, edit tx, id, :rejected)
}
