// The manager's report on a building, and the history of a meter.
import json { Json }
import sql { Row }
import time { DayNumber }
import server/db { Page, Tx }
import server/http
import server/verbs { Verbs }
import ./access { Clerk, Manager }
import ./balances { Balance }
import ./bills { Bill }
import ./buildings { Building }
import ./days { Period }
import ./debits { Advance }
import ./history
import ./ledger
import ./meters { Meter }
import ./outlook
import ./shelves { Shelf }
import ./slips
import ./values { Day, Kind, Money, Paging }

pub fn add_routes(edit router: http.Router<Text>) {
  router.query("GET /meters/:id/history", list_history)
  router.query("GET /buildings/:id/report", report)
}

data Entry is Json, Row {
  id: Int,
  bill_id: Int,
  bill_number: Text,
  bill_status: bills.Status,
  kind: Kind,
  first_day: Day,
  last_day: Day,
  is_estimated: Bool,
  quantity: values.Quantity?,
  amount: Money,
  stands: Bool,
  superseded_by: Int?,
  reason: history.Reason?,
}

fn list_history(clerk: Clerk, edit tx: Tx, id: Int, paging: Paging) -> Page<Entry> {
  _ = meters.find(edit tx, id)
  entries: sql.Rows<Entry> = """
    select line.*, bill.number as bill_number, bill.status as bill_status
    from {access.lines(clerk)} join {access.bills(clerk)} on bill.id = line.bill_id
    where line.meter_id = {id} and bill.status <> 'rejected'
    """
  tx.page<Entry>(entries, "first_day, id", paging.page())
}

data Gap is Json { meter_id: Int, kind: Kind, period: Period }
data Overlap is Json { meter_id: Int, kind: Kind, period: Period, bill_ids: List<Int> }

fn gaps(meter: Meter, fitted: [history.Filed], through: DayNumber) -> List<Gap> {
  (first, last) = (meter.first_day.day_number(), meter.last_day.map(day => day.day_number()))
  meter.charges.flat_map(kind => {
    outlook.unbilled(fitted, kind, first, last, through)
      .map(gap => Gap { meter_id: meter.id.value, kind, period: gap.period() })
  })
}

// These are looked for in any kind, whether or not the meter should have it.
fn overlaps(meter: Meter, fitted: [history.Filed]) -> List<Overlap> {
  Kind.all.flat_map(kind => {
    outlook.billed_twice(fitted, kind).map(twice => Overlap {
      meter_id: meter.id.value,
      kind,
      period: twice.period(),
      bill_ids: outlook.bills_for(fitted, kind, twice),
    })
  })
}

data Totals is Json { owed: Money, paid: Money, left_to_pay: Money }

fn add_up(balances: [Balance], advances: [Advance]) -> Totals {
  owed = balances.sum(it => it.owed)
  paid = balances.sum(it => it.paid_directly) + advances.sum(it => it.paid)
  Totals { owed, paid, left_to_pay: owed - paid }
}

// A credit with one utility can't pay another, so each also has its own balance.
data UtilityTotals is Json { utility_id: Int, balance: Totals }

fn add_up_by_utility(balances: [Balance], advances: [Advance]) -> List<UtilityTotals> {
  var groups = balances.group_by(it => it.utility_id)
  for advance in advances { _ = groups.get_or_insert(advance.utility_id, []) }
  groups.map((utility_id, own) => UtilityTotals {
    utility_id,
    balance: add_up(own, advances.filter(it => it.utility_id == utility_id)),
  })
}

data Report is Json {
  building: Building,
  balance: Totals,
  by_utility: List<UtilityTotals>,
  open_bills: List<Balance>,
  pending_bills: List<Int>,
  unbilled: List<Gap>,
  billed_twice: List<Overlap>,
}

// The last day that should have been billed. It's yesterday unless it's given.
data Asked is http.Query { through: Day? = none }

fn report(manager: Manager, edit tx: Tx, id: Int, asked: Asked) -> Report {
  clerk = access.as_clerk(manager)
  building = buildings.find(edit tx, id)
  through = asked.through.map(day => day.day_number()) else (values.today().day_number() - 1)

  shelf = Shelf(tx.all<Bill>("""
    select * from {access.bills(clerk)}
    where building_id = {id} and status <> 'rejected' order by issued_on, id
    """))
  pending = shelf.bills.filter(bill => bill.status == :pending)
  mistyped = slips.load(clerk, edit tx, id, pending)

  // outlook.stet proves that each meter can be worked out alone.
  var unbilled = List<Gap>(), billed_twice = List<Overlap>()
  for meter in tx.all<Meter>(
    "select * from {access.meters()} where building_id = {id} order by id"
  ) {
    fitted = mistyped.foresee(shelf, bills.lines_on_meter(clerk, edit tx, meter.id.value))
    unbilled.append(gaps(meter, fitted, through))
    billed_twice.append(overlaps(meter, fitted))
  }

  books = ledger.load(clerk, edit tx, id)
  advances = books.advances()
  Report {
    building,
    balance: add_up(books.balances, advances),
    by_utility: add_up_by_utility(books.balances, advances),
    open_bills: books.balances.filter(it => it.left_to_pay != 0),
    pending_bills: pending.map(bill => bill.id.value),
    unbilled,
    billed_twice,
  }
}
