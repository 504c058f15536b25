// Finds the bills that a canceled bill's payments go to, besides those that cancel it. It goes only
// by what the papers say, so the order in which they were approved makes no difference.
//
// `papers` has approved bills in order of issue, each with the lines that it was entered with,
// whether or not they still stand. A bill is named by its position there.
import ./days { Span }
import ./history { Bill, Line }

// Those of a line's `open` days that this bill doesn't charge for again.
fn leaves_open(bill: Bill, line: Line, take open: List<Span>) -> List<Span> {
  for again in bill.lines {
    if line.is_same_charge(again) and line.days.overlaps(again.days) {
      open = days.without(open, again.days)
    }
  }

  open
}

fn charges_any(bill: Bill, line: Line, open: [Span]) -> Bool {
  bill.lines.any(again => line.is_same_charge(again) and open.any(it => it.overlaps(again.days)))
}

// For each of the line's days that no cancellation charges for, the earliest later bill that does.
fn rebills(papers: [Bill], at: Size, line: Line) -> List<Size> {
  require at < papers.size

  var open: List<Span> = [line.days]
  for other in papers {
    if other.cancels.has(papers[at].id) { open = leaves_open(other, line, open) }
  }

  var found = List<Size>()
  for to in at + 1..papers.size {
    if open.is_empty() { break }
    if papers[to].utility_id == papers[at].utility_id and charges_any(papers[to], line, open) {
      found.push(to)
      open = leaves_open(papers[to], line, open)
    }
  }

  found
}

// A line may have been superseded before its bill was canceled. The bill that's on record as doing
// so is just the first that was approved, so this looks for the first that was issued.
fn first_to_supersede(papers: [Bill], at: Size, line: Line) -> Size? {
  require at < papers.size

  for to in at + 1..papers.size {
    if papers[to].supersedes(papers[at], line) is not none { return to }
  }

  none
}

// A bill may be listed more than once.
pub fn of_canceled(papers: [Bill], at: Size) -> List<Size> {
  require at < papers.size

  var found = List<Size>()
  for line in papers[at].lines {
    if first_to_supersede(papers, at, line) is some(to) { found.push(to) }
    found.append(rebills(papers, at, line))
  }

  found
}
