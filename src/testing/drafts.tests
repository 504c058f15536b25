// Bills as a clerk types them. Unless a test says otherwise, a bill is from utility 1 for building
// 1, and its lines are for meter 1's supply in 2026.
import json { Json }
import time
import server/scenarios { Reply }
import ../bills { Charge }
import ../values { Amount, Day, Money }
import ./server { manager }

pub fn in_2026(day: Str) -> Day {
  Day.of(time.Date.read("2026-{day}") else panic("a date")) else panic("a day")
}

pub fn actual(first: Str, last: Str, amount: Amount) -> Charge {
  Charge { meter_id: 1, kind: :supply, first_day: in_2026(first), last_day: in_2026(last), amount }
}

pub fn estimate(first: Str, last: Str, amount: Amount) -> Charge {
  Charge { ..actual(first, last, amount), is_estimated: true }
}

// Every run of days from the first to the sixth of January.
pub fn every_short_line() -> List<Charge> {
  var lines = List<Charge>()
  for first in 1..=6 {
    for last in first..=6 { lines.push(actual("01-0{first}", "01-0{last}", 1)) }
  }

  lines
}

pub data Draft is Json {
  building_id: Int = 1,
  utility_id: Int = 1,
  number: Text,
  issued_on: Day,
  is_correction: Bool = false,
  cancels: List<Int> = [],
  total: Money,
  lines: List<Charge>,
}

pub fn draft(issued: Str, lines: [Charge]) -> Draft {
  Draft {
    number: "No. {issued}",
    issued_on: in_2026(issued),
    total: lines.sum(it => it.amount),
    lines,
  }
}

pub fn notice(issued: Str, cancels: [Int]) -> Draft { Draft { ..draft(issued, []), cancels } }

pub fn correction(issued: Str, lines: [Charge]) -> Draft {
  Draft { ..draft(issued, lines), is_correction: true }
}

// `flags` is a query string, such as "confirm_credit=true".
pub fn Draft.send(self, flags: Str = "") -> Reply {
  manager().post(if flags.is_empty() { "/bills" } else { "/bills?{flags}" }, json.encode(self))
}

pub fn Draft.enter(self) -> Int { @send().int_at("id") }

// ## Bills that many tests start from

pub fn january_estimate(amount: Amount = 100) -> Draft {
  draft("02-03", [estimate("01-01", "01-31", amount)])
}

pub fn february_estimate(amount: Amount = 100) -> Draft {
  draft("03-03", [estimate("02-01", "02-28", amount)])
}

pub fn february_actual() -> Draft { draft("03-03", [actual("02-01", "02-28", 380)]) }
pub fn quarter() -> Draft { draft("04-03", [actual("01-01", "03-31", 270)]) }
pub fn april() -> Draft { draft("05-03", [actual("04-01", "04-30", 420)]) }
pub fn may() -> Draft { draft("06-03", [actual("05-01", "05-31", 380)]) }
