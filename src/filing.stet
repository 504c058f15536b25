// Turns the saved rows of bills and lines into the papers that the decisions take.
import ./bills { Bill, Charge, Line }
import ./history
import ./slips { Slips }

spec fn is_paper_of(paper: history.Bill, bill: Bill) -> Bool {
  paper.id == bill.id.value
    and paper.utility_id == bill.utility_id
    and paper.issued == bill.issued_on.day_number()
    and paper.is_correction == bill.is_correction
    and paper.cancels == bill.cancels
}

fn as_entry(line: Line) -> history.Line {
  claim result.id == line.id
    and result.meter_id == line.charge.meter_id
    and result.kind == line.charge.kind
  claim result.days.first == line.charge.first_day.day_number()
    and result.days.last == line.charge.last_day.day_number()
  claim result.is_estimated == line.charge.is_estimated

  Charge { meter_id, kind, is_estimated, .. } = line.charge
  history.Line { id: line.id, meter_id, kind, days: line.charge.days(), is_estimated }
}

// Each bill as it was entered, with those of its lines that haven't been superseded.
pub fn as_history(bills: [Bill], lines: [Line], slips: Slips) -> List<history.Filed> {
  claim result.size == bills.size
    and every at, paper in as_entered(bills, lines, slips) { result[at].paper == paper }
  claim every at, bill in bills {
    every entry: history.Line {
      result[at].standing.has(entry) == any line in lines {
        line.bill_id == bill.id.value and line.superseded_by is none and as_entry(line) == entry
      }
    }
  }

  claim every at, bill in bills {
    result[at].standing.size
      == lines.count(line => line.bill_id == bill.id.value and line.superseded_by is none)
  }

  papers = as_entered(bills, lines, slips)
  kept = as_entered(bills, lines.filter(line => line.superseded_by is none), slips)
  List.filled_by(bills.size, at => history.Filed { paper: papers[at], standing: kept[at].lines })
}

// Pairs each bill with those of the lines that are its own.
pub fn as_entered(bills: [Bill], lines: [Line], slips: Slips) -> List<history.Bill> {
  claim result.size == bills.size and every at, bill in bills { is_paper_of(result[at], bill) }
  claim every paper in result { paper.is_mistyped == slips.has(paper.id) }
  claim every at, bill in bills {
    every entry: history.Line {
      result[at].lines.has(entry)
        == any line in lines { line.bill_id == bill.id.value and as_entry(line) == entry }
    }
  }

  // A line that was listed twice would look like a day billed twice.
  claim every at, bill in bills {
    result[at].lines.size == lines.count(line => line.bill_id == bill.id.value)
  }

  var by_bill = Map<Int, List<history.Line>>()
  for done, line in lines {
    invariant every id: Int {
      every entry: history.Line {
        (by_bill.get(id) is some(own) and own.has(entry))
          == any i in 0..done { lines[i].bill_id == id and as_entry(lines[i]) == entry }
      }
    }

    invariant every id: Int {
      (by_bill.get(id)?.size else 0) == lines[..done].count(it => it.bill_id == id)
    }

    by_bill.get_or_insert(line.bill_id, []).push(as_entry(line))
  }

  bills.map(bill => history.Bill {
    id: bill.id.value,
    utility_id: bill.utility_id,
    issued: bill.issued_on.day_number(),
    is_correction: bill.is_correction,
    is_mistyped: slips.has(bill.id.value),
    cancels: bill.cancels,
    lines: by_bill.get(bill.id.value) else [],
  })
}
