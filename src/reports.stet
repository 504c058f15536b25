// The manager's report on a building, and the history of a meter.
import json { Json }
import sql { Row }
import time { DayNumber }
import server/db { Page, Tx }
import server/http
import server/verbs { Verbs }
import ./access { Clerk, Manager }
import ./bills { Bill, Line }
import ./buildings { Building }
import ./coverage
import ./days { Period, Span }
import ./history
import ./ledger { Balance }
import ./meters { Meter }
import ./values { Day, Kind, Money, Paging }

pub fn add_routes(edit router: http.Router<Text>) {
  router.query("GET /meters/:id/history", list_history)
  router.query("GET /buildings/:id/report", report)
}

data Entry is Json, Row {
  id: Int,
  bill_id: Int,
  bill_number: Text,
  bill_status: bills.Status,
  kind: Kind,
  first_day: Day,
  last_day: Day,
  is_estimated: Bool,
  quantity: values.Quantity?,
  amount: Money,
  stands: Bool,
  superseded_by: Int?,
  reason: history.Reason?,
}

fn list_history(clerk: Clerk, edit tx: Tx, id: Int, paging: Paging) -> Page<Entry> {
  _ = meters.find(edit tx, id)
  entries: sql.Rows<Entry> = """
    select line.*, bill.number as bill_number, bill.status as bill_status
    from {access.lines(clerk)} join {access.bills(clerk)} on bill.id = line.bill_id
    where line.meter_id = {id} and bill.status <> 'rejected'
    """
  tx.page<Entry>(entries, "first_day, id", paging.page())
}

// A day has been billed even if its bill is pending, and a pending rebill doesn't bill it twice. So
// the report looks at the meter's history as it would be if every pending bill were approved.
fn as_if_approved(approved: [Bill], pending: [Bill], lines: [Line]) -> List<history.Bill> {
  var fitted = bills.as_history(approved, lines).filter(matters)
  for bill in bills.as_history(pending, lines).filter(matters) {
    _ = history.fit(edit fitted, bill)
  }

  fitted
}

fn matters(bill: history.Bill) -> Bool { not bill.lines.is_empty() or not bill.cancels.is_empty() }

data Gap is Json { meter_id: Int, kind: Kind, period: Period }
data Overlap is Json { meter_id: Int, kind: Kind, period: Period, bill_ids: List<Int> }

data Billed { bill_id: Int, days: Span }

fn billed_for(fitted: [history.Bill], kind: Kind) -> List<Billed> {
  fitted.flat_map(bill => {
    bill.lines
      .filter(line => line.kind == kind)
      .map(line => Billed { bill_id: bill.id, days: line.days })
  })
}

fn gaps(meter: Meter, fitted: [history.Bill], through: DayNumber) -> List<Gap> {
  first = meter.first_day.day_number()
  last = min(through, meter.last_day.map(day => day.day_number()) else through)
  if last < first { return [] }

  meter.charges.flat_map(kind => {
    coverage.unbilled(billed_for(fitted, kind).map(it => it.days), Span { first, last })
      .map(gap => Gap { meter_id: meter.id.value, kind, period: gap.period() })
  })
}

// These are looked for on any day and in any kind, whether or not the meter should have it.
fn overlaps(meter: Meter, fitted: [history.Bill], kind: Kind) -> List<Overlap> {
  billed = billed_for(fitted, kind)
  first = billed.map(it => it.days.first).min() else return []
  last = billed.map(it => it.days.last).max() else return []

  coverage.billed_twice(billed.map(it => it.days), Span { first, last }).map(twice => Overlap {
    meter_id: meter.id.value,
    kind,
    period: twice.period(),
    bill_ids: Set.of(billed.filter(it => it.days.overlaps(twice)).map(it => it.bill_id))
      .keys()
      .sorted(),
  })
}

data Totals is Json { owed: Money, paid: Money, left_to_pay: Money }

fn add_up(balances: [Balance]) -> Totals {
  Totals {
    owed: balances.sum(it => it.owed),
    paid: balances.sum(it => it.paid_directly),
    left_to_pay: balances.sum(it => it.left_to_pay),
  }
}

// A credit with one utility can't pay another, so each also has its own balance.
data UtilityTotals is Json { utility_id: Int, balance: Totals }

data Report is Json {
  building: Building,
  balance: Totals,
  by_utility: List<UtilityTotals>,
  open_bills: List<Balance>,
  pending_bills: List<Int>,
  unbilled: List<Gap>,
  billed_twice: List<Overlap>,
}

// The last day that should have been billed. It's yesterday unless it's given.
data Asked is http.Query { through: Day? = none }

fn report(manager: Manager, edit tx: Tx, id: Int, asked: Asked) -> Report {
  clerk = access.as_clerk(manager)
  building = buildings.find(edit tx, id)
  through = asked.through.map(day => day.day_number()) else (values.today().day_number() - 1)

  all = tx.all<Bill>(
    "select * from {access.bills(clerk)} where building_id = {id} order by issued_on, id"
  )
  approved = all.filter(bill => bill.status == :approved)
  pending = all.filter(bill => bill.status == :pending)

  // A line is only ever superseded by a cancellation or by its own meter's lines, so each meter
  // can be worked out alone.
  var unbilled = List<Gap>(), billed_twice = List<Overlap>()
  for meter in tx.all<Meter>(
    "select * from {access.meters()} where building_id = {id} order by id"
  ) {
    lines = tx.all<Line>("select * from {access.lines(clerk)} where meter_id = {meter.id}")
    fitted = as_if_approved(approved, pending, lines)
    unbilled.append(gaps(meter, fitted, through))
    billed_twice.append(Kind.all.flat_map(kind => overlaps(meter, fitted, kind)))
  }

  balances = ledger.balances(clerk, edit tx, id)
  var by_utility = List<UtilityTotals>()
  for utility_id, own in balances.group_by(it => it.utility_id) {
    by_utility.push(UtilityTotals { utility_id, balance: add_up(own) })
  }

  Report {
    building,
    balance: add_up(balances),
    by_utility,
    open_bills: balances.filter(it => it.left_to_pay != 0),
    pending_bills: pending.map(bill => bill.id.value),
    unbilled,
    billed_twice,
  }
}
