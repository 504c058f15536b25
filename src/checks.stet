// What looks wrong with a bill, going by the readings as they are now. This is advice for the
// manager, and stops nothing.
import json { Json }
import server/db { Tx }
import server/http
import server/verbs { Verbs }
import ./access { Clerk }
import ./bills { Charge, Line }
import ./consumption { Run, Usage }
import ./meters
import ./readings

pub fn add_routes(edit router: http.Router<Text>) { router.query("GET /bills/:id/checks", show) }

data MeterChecks is Json {
  meter_id: Int,
  runs: List<Run>,
  mispriced_lines: List<Int>,
  lines_outside_service: List<Int>,
}

fn MeterChecks.is_doubtful(self) -> Bool {
  @runs.any(run => run.is_doubtful())
    or not @mispriced_lines.is_empty()
    or not @lines_outside_service.is_empty()
}

fn usage(line: Line) -> Usage? {
  Charge { kind, quantity, rate, .. } = line.charge
  if not kind.is_metered { return none }
  Usage { line_id: line.id, kind, days: line.charge.days(), quantity: try quantity, rate }
}

fn is_mispriced(charge: Charge) -> Bool {
  charge.quantity is some(quantity)
    and charge.rate is some(rate)
    and not consumption.is_priced_right(quantity, rate, charge.amount)
}

fn check_meter(edit tx: Tx, meter_id: Int, lines: [Line]) -> MeterChecks {
  meter = meters.find(edit tx, meter_id)
  MeterChecks {
    meter_id,
    runs: consumption.check(readings.steps_of(edit tx, meter), lines.filter_map(usage)),
    mispriced_lines: lines.filter(line => is_mispriced(line.charge)).map(line => line.id),
    lines_outside_service: lines
      .filter(line => not meter.serves(line.charge.first_day, line.charge.last_day))
      .map(line => line.id),
  }
}

data Checks is Json { needs_a_look: Bool, meters: List<MeterChecks> }

fn show(clerk: Clerk, edit tx: Tx, id: Int) -> Checks {
  _ = bills.find(clerk, edit tx, id)
  var checked = List<MeterChecks>()
  for meter_id, lines in bills.lines_of(clerk, edit tx, id).group_by(line => line.charge.meter_id) {
    checked.push(check_meter(edit tx, meter_id, lines))
  }

  Checks { needs_a_look: checked.any(it => it.is_doubtful()), meters: checked }
}
