// Bills as clerks enter them. What a bill says never changes: a wrong one is rejected while it's
// pending, or else canceled by another.
import error
import json { Json }
import sql { Row }
import server/db { Page, Tx }
import server/http { Created }
import server/row
import server/row_ids { Id }
import server/verbs { Verbs }
import ./access { Bills, Clerk }
import ./buildings
import ./days { Span }
import ./entries { Entry, Heading }
import ./history
import ./utilities
import ./values { Amount, Day, Kind, Name, Paging, Quantity, Rate }

pub fn add_routes(edit router: http.Router<Text>) {
  router.read("GET /bills", list)
  router.query("GET /bills/:id", show)

  // This may work through every entry of the 500 bills that it cancels.
  router.with(
    http.Options { max_body: 256 << 10, cpu: 5s },
    group => group.change("POST /bills", enter),
  )
}

pub type Status = pending | approved | rejected
pub Status is Json
pub Status is Row

pub data Bill is Json, Row {
  id: Id<Bills>,
  building_id: Int,
  utility_id: Int,
  number: Text,
  issued_on: Day,
  is_correction: Bool,
  cancels: List<Int>,
  total: Amount,
  status: Status,
  entered_by: Int,
  decided_by: Int?,
}

// What a line of a bill says.
pub data Charge is Json, Row {
  meter_id: Int,
  kind: Kind,
  first_day: Day,
  last_day: Day,
  is_estimated: Bool = false,
  quantity: Quantity? = none,
  rate: Rate? = none,
  amount: Amount,
}

pub fn Charge.days(self) -> Span { days.span(@first_day, @last_day) }

// A line stands from its bill's approval until another bill supersedes it.
pub data Line is Json, Row {
  id: Int,
  bill_id: Int,
  charge: Charge,
  stands: Bool,
  superseded_by: Int?,
  reason: history.Reason?,
}

pub fn find(clerk: Clerk, edit tx: Tx, id: Int) -> Bill {
  error.found(tx.find<Bill>(access.bills(clerk), id))
}

pub fn lines_of(clerk: Clerk, edit tx: Tx, id: Int) -> List<Line> {
  tx.all<Line>("select * from {access.lines(clerk)} where bill_id = {id} order by id")
}

pub fn lines_on_meter(clerk: Clerk, edit tx: Tx, meter_id: Int) -> List<Line> {
  tx.all<Line>("select * from {access.lines(clerk)} where meter_id = {meter_id} order by id")
}

data Filter is http.Query { building_id: Int? = none, status: Status? = none }

fn list(clerk: Clerk, filter: Filter, paging: Paging) -> Page<Bill> {
  var rows = access.bills(clerk)
  if filter.building_id is some(id) { rows = rows.where("building_id = {id}") }
  if filter.status is some(status) { rows = rows.where("status = {status}") }
  db.page<Bill>(rows, "id", paging.page())
}

data WholeBill is Json { bill: Bill, lines: List<Line> }

fn show(clerk: Clerk, edit tx: Tx, id: Int) -> WholeBill {
  WholeBill { bill: find(clerk, edit tx, id), lines: lines_of(clerk, edit tx, id) }
}

type Charges = List<Charge> where it.size <= 500
type Canceled = List<Int> where it.size <= 500

data NewBill is Json {
  building_id: Int,
  utility_id: Int,
  number: Name,
  issued_on: Day,
  is_correction: Bool = false,
  cancels: Canceled = [],
  total: Amount,  // As printed, to catch a line that's mistyped or left out.
  lines: Charges,
}

fn Charge.meets(self, other: Charge) -> Bool {
  @meter_id == other.meter_id and @days().overlaps(other.days())
}

fn NewBill.validate(self) {
  error.check(not values.is_future(@issued_on), "issued_on hasn't come yet")
  error.check(
    not (@lines.is_empty() and @cancels.is_empty()),
    "a bill needs a line or a cancellation",
  )
  for at, line in @lines {
    error.check(line.first_day <= line.last_day, "lines[{at}] ends before it begins")
    error.check(
      line.rate is none or line.quantity is not none,
      "lines[{at}] has a rate but no quantity",
    )
    if @lines[..at].find_where(it => it.kind == line.kind and it.meets(line)) is some(other) {
      fail error.bad_request(
        "lines[{other}] and lines[{at}] charge for the same day",
        code: "lines_overlap",
      )
    }
  }

  sum = @lines.sum(line => line.amount)
  error.check(sum == @total, "the lines don't add up to the total", code: "wrong_total")
}

fn NewBill.siblings(self, clerk: Clerk) -> access.Table<Bills> {
  access.bills(clerk).where("building_id = {@building_id} and utility_id = {@utility_id}")
}

fn NewBill.check_references(self, clerk: Clerk, edit tx: Tx) {
  _ = utilities.find(clerk, edit tx, @utility_id)

  meter_ids = tx.all<Int>("select id from {access.meters()} where building_id = {@building_id}")
  if @lines.find_where(line => not meter_ids.has(line.meter_id)) is some(at) {
    fail error.bad_request("lines[{at}] isn't for a meter of this building", code: "wrong_meter")
  }

  canceled = tx.all<Int>(
    "select id from {@siblings(clerk)} where id = any({@cancels}) and issued_on <= {@issued_on}"
  )
  if canceled.size != @cancels.size {
    fail error.bad_request(
      "cancels has to list, once each, this utility's earlier bills for this building",
      code: "cannot_cancel",
    )
  }
}

fn NewBill.check_credit(self, clerk: Clerk, edit tx: Tx) {
  claim if succeeds { entries.is_credited_twice returned false }

  canceled = tx.all<Amount>("select total from {@siblings(clerk)} where id = any({@cancels})")
  if entries.is_credited_twice(canceled, @lines.map(line => line.amount)) {
    fail error.conflict(
      "canceling already removes the charge, so leave the reversal out: to enter it anyway, send confirm_credit=true",
      code: "credited_twice",
    )
  }
}

// The entries of this bill and of those that it cancels, and the bills that cancel one of its own.
// No other can matter (entries.bearing_entries_are_enough).
fn NewBill.bearing_entries(self, clerk: Clerk, edit tx: Tx) -> List<Entry> {
  siblings = @siblings(clerk)
  tx.all<Entry>("""
    select id, number, issued_on, cancels, status = 'rejected' as is_rejected from {siblings}
    where (number = {@number} and issued_on = {@issued_on})
      or (number, issued_on) in (select number, issued_on from {siblings} where id = any({@cancels}))
      or cancels && array(
        select id from {siblings} where number = {@number} and issued_on = {@issued_on})
    """)
}

fn NewBill.heading(self) -> Heading {
  Heading { number: @number, issued_on: @issued_on, cancels: @cancels }
}

fn as_error(refusal: entries.Refusal) -> error.Error {
  match refusal {
    :already_entered(id) =>
      error.conflict("that bill was entered as bill {id}", code: "already_entered")
    :misses_entry(id) => error.bad_request(
      "cancels lists an entry of a bill, so it has to list the current one, which is bill {id}",
      code: "cannot_cancel",
    )
    :was_canceled(id) => error.conflict(
      "bill {id} cancels an earlier entry of that bill, and won't cancel this one: to enter it anyway, send confirm_canceled=true",
      code: "was_canceled",
    )
  }
}

data Confirmed is http.Query { confirm_canceled: Bool = false, confirm_credit: Bool = false }
data NewLine is Row { bill_id: Int, charge: Charge }

fn enter(clerk: Clerk, edit tx: Tx, new: NewBill, confirmed: Confirmed) -> Created<Bill> {
  // A bill is only entered if nothing spoke against it, once its building was locked.
  claim before NewBill.bearing_entries(_, _, _) { buildings.lock returned _ }
  claim if succeeds {
    any entries.refusal(_, _, is_confirmed) returned refusal {
      refusal is none and is_confirmed == confirmed.confirm_canceled
    }
  }

  claim if succeeds { confirmed.confirm_credit or NewBill.check_credit returned _ }

  new.validate()
  buildings.lock(clerk, edit tx, new.building_id)
  new.check_references(clerk, edit tx)
  saved = new.bearing_entries(clerk, edit tx)
  if entries.refusal(saved, new.heading(), confirmed.confirm_canceled) is some(why) {
    fail as_error(why)
  }

  if not confirmed.confirm_credit { new.check_credit(clerk, edit tx) }

  bill = row.required(tx.execute_one<Bill>("""
    insert into {access.bills(clerk)}
      (building_id, utility_id, number, issued_on, is_correction, cancels, total, entered_by)
    values (
      {new.building_id}, {new.utility_id}, {new.number}, {new.issued_on}, {new.is_correction},
      {new.cancels}::bigint[], {new.total}, {clerk.account_id})
    returning *
    """))

  // The tax and the fees that go with an estimate are as provisional as it is.
  _ = tx.insert_all(
    access.lines(clerk),
    new.lines.map(line => {
      is_estimated = new.lines.any(other => other.is_estimated and other.meets(line))
      NewLine { bill_id: bill.id.value, charge: Charge { ..line, is_estimated } }
    }),
  )

  Created(bill)
}
