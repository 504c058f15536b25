// Bills that were mistyped, and then put right by an approved copy with the same number and date.
//
// This module finds them, and filing.stet marks their papers `is_mistyped`. That flag is all that a
// decision sees:
// - In history.stet, such a bill's lines supersede nothing.
// - In replacements.stet, they send no payment anywhere, and attract none.
//
// The lines that it had superseded are released as its copy is approved. This module picks them
// out, and restoring.stet decides which of them stand again.
import server/db { Tx }
import ./access { Bills, Clerk }
import ./bills { Bill, Line }
import ./history { Filed, Release }
import ./shelves { Shelf }

// A building's mistyped bills, whether or not they're approved themselves. `fresh` has those whose
// copy is only about to be.
pub type Slips { mistyped: Set<Int>, fresh: Set<Int> }

pub fn Slips.has(self, bill_id: Int) -> Bool { @mistyped.has(bill_id) }

// The bills that these cancel, and have the number and date of.
fn put_right_by(clerk: Clerk, edit tx: Tx, copies: access.Table<Bills>) -> Set<Int> {
  Set.of(tx.all<Int>("""
    select unnest(array(
      select was.id from {access.bills(clerk)} was
      where was.id = any(again.cancels)
        and was.number = again.number and was.issued_on = again.issued_on))
    from {copies} again where cardinality(again.cancels) > 0
    """))
}

// The bills that are mistyped now, or will be once the `approving` ones are approved.
pub fn load(clerk: Clerk, edit tx: Tx, building_id: Int, approving: [Bill] = []) -> Slips {
  approved = access.bills(clerk).where("building_id = {building_id} and status = 'approved'")
  known = put_right_by(clerk, edit tx, approved)
  ids = approving.filter(bill => not bill.cancels.is_empty()).map(bill => bill.id.value)
  if ids.is_empty() { return Slips { mistyped: known, fresh: Set() } }

  found = put_right_by(clerk, edit tx, access.bills(clerk).where("id = any({ids})"))
  Slips { mistyped: known.union(found), fresh: found.difference(known) }
}

// Whether those approvals take away what superseded this line. A cancellation is never taken away.
fn Slips.releases(self, line: Line) -> Bool {
  line.superseded_by is some(id) and @fresh.has(id) and line.reason != :canceled
}

fn Slips.released(self, lines: [Line]) -> Set<Int> {
  Set.of(lines.filter(line => @releases(line)).map(line => line.id))
}

// The history of the meter that has these lines, once the shelf's pending bills are approved and
// have brought back what they can.
pub fn Slips.foresee(self, shelf: Shelf, lines: [Line]) -> List<Filed> {
  history.restore(shelf.fit(lines, self), @released(lines))
}

// What becomes of the lines that this bill releases, by putting a mistyped one right. They may be
// all of a building's, so each meter is worked out alone.
pub fn Slips.try_releasing(self, clerk: Clerk, edit tx: Tx, bill: Bill) -> Release {
  (lines, fresh) = (access.lines(clerk), @fresh.keys())
  meter_ids = tx.all<Int>("""
    select distinct meter_id from {lines}
    where superseded_by = any({fresh})
      and meter_id in (select meter_id from {lines} where bill_id = any({fresh}))
    order by meter_id
    """)
  var all = Release {}
  if meter_ids.is_empty() { return all }

  shelf = Shelf(tx.all<Bill>("""
    select * from {access.bills(clerk)}
    where building_id = {bill.building_id} and (status = 'approved' or id = {bill.id})
    order by issued_on, id
    """))
  for meter_id in meter_ids {
    own = bills.lines_on_meter(clerk, edit tx, meter_id)
    Release { restored, taken_over, clashes } =
      history.release(shelf.fit(own, self), @released(own))
    all.restored.extend(restored)
    all.taken_over.extend(taken_over)
    all.clashes.extend(clashes)
  }

  all.restored.sort()
  all
}
