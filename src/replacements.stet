// Finds the bills that a canceled bill's payments go to, besides those that cancel it. It goes only
// by what the papers say, so the order in which they were approved makes no difference.
//
// `papers` has approved bills in order of issue, each with the lines that it was entered with,
// whether or not they still stand. A bill is named by its position there.
import ./days { Span }
import ./history { Bill, Line }

// The later bills of the same utility, without those that plainly have nothing to do with this one.
fn candidates(papers: [Bill], at: Size) -> List<Size> {
  require at < papers.size

  was = papers[at]
  first = was.lines.map(line => line.days.first).min() else return []
  last = was.lines.map(line => line.days.last).max() else return []

  var found = List<Size>()
  for to in at + 1..papers.size {
    other = papers[to]
    is_near = other.lines.any(line => line.days.first <= last and first <= line.days.last)
    if other.utility_id == was.utility_id and (is_near or other.cancels.has(was.id)) {
      found.push(to)
    }
  }

  found
}

fn charges_any(bill: Bill, line: Line, open: [Span]) -> Bool {
  bill.lines.any(again => line.is_same_charge(again) and open.any(it => it.overlaps(again.days)))
}

// Those of a line's `open` days that this bill doesn't charge for again.
fn leaves_open(bill: Bill, line: Line, take open: List<Span>) -> List<Span> {
  for again in bill.lines {
    if line.clashes_with(again) { open = days.without(open, again.days) }
  }

  open
}

// For each of the line's days that no cancellation charges for, the first of `later` that does.
fn rebills(papers: [Bill], later: [Size], was: Bill, line: Line) -> List<Size> {
  var open: List<Span> = [line.days]
  for to in later {
    if papers[to].cancels.has(was.id) { open = leaves_open(papers[to], line, open) }
  }

  var found = List<Size>()
  for to in later {
    if open.is_empty() { break }
    if charges_any(papers[to], line, open) {
      found.push(to)
      open = leaves_open(papers[to], line, open)
    }
  }

  found
}

// A bill may be listed more than once.
pub fn of_canceled(papers: [Bill], at: Size) -> List<Size> {
  require at < papers.size

  was = papers[at]
  later = candidates(papers, at)
  var found = List<Size>()
  for line in was.lines {
    // The line may have been superseded before it was canceled. The bill that's on record as doing
    // so is just the first that was approved, so this looks for the first that was issued.
    if later.first_where(to => papers[to].supersedes(was, line) is not none) is some(first) {
      found.push(first)
    }

    found.append(rebills(papers, later, was, line))
  }

  found
}
