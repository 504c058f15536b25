// Finds the bills that each bill's payments go to. For a canceled bill it goes only by what the
// papers say, so the order in which they were approved makes no difference.
//
// `papers` has bills in order of issue, each with the lines that it was entered with, whether or
// not they still stand. A mistyped bill's count for nothing. A bill is named by its position there.
part excerpts, proofs/replacements

import ./cancellations
import ./days { Span, includes, lists }
import ./history { Bill, Line, bills_for, is_same_paper, share_a_day, takes_over }
import ./items { Item, Placed, is_for }
import ./ordering { in_order, is_ascending }

// A pending bill can be replaced, but replaces nothing.
pub data Paper { bill: Bill, is_approved: Bool }

// Whether the bill charges for this day of the line's meter and kind.
spec fn charges(bill: Bill, line: Line, day: Int) -> Bool {
  not bill.is_mistyped
    and any again in bill.lines { bills_for(again, line.meter_id, line.kind, day) }
}

// Whether `to` is an approved bill that's later than `at`, from the same utility.
spec fn follows(papers: [Paper], at: Int, to: Int) -> Bool {
  0 <= at < to < papers.size
    and papers[to].is_approved
    and papers[to].bill.utility_id == papers[at].bill.utility_id
}

// Whether it's one of the line's days that no cancellation charges for, nor any bill before `end`.
spec fn is_open(papers: [Paper], at: Int, end: Int, line: Line, day: Int) -> Bool {
  includes(line.days, day) and every other in 0..papers.size {
    if follows(papers, at, other)
        and (other < end or papers[other].bill.cancels.has(papers[at].bill.id)) {
      not charges(papers[other].bill, line, day)
    }
  }
}

spec fn is_rebill(papers: [Paper], at: Int, to: Int, line: Line) -> Bool {
  follows(papers, at, to) and any day: Int {
    is_open(papers, at, to, line, day) and charges(papers[to].bill, line, day)
  }
}

// If the utility charges for one of the line's days again, so does a cancellation or one of
// `found`.
spec fn misses_no_day(papers: [Paper], at: Int, line: Line, found: [Size]) -> Bool {
  every day in line.days.first..=line.days.last {
    every again in 0..papers.size {
      if follows(papers, at, again) and charges(papers[again].bill, line, day) {
        any to in 0..papers.size {
          charges(papers[to].bill, line, day) and (found.has(to) or cancels(papers, at, to))
        }
      }
    }
  }
}

spec fn is_first_to_supersede(papers: [Paper], at: Int, to: Int, line: Line) -> Bool {
  follows(papers, at, to)
    and takes_over(papers[to].bill, papers[at].bill, line)
    and every other in at + 1..to {
      not papers[other].is_approved or not takes_over(papers[other].bill, papers[at].bill, line)
    }
}

// Whether `to` is an heir of this line, which means that a canceled bill's money goes there.
spec fn is_heir(papers: [Paper], at: Int, to: Int, line: Line) -> Bool {
  is_first_to_supersede(papers, at, to, line) or is_rebill(papers, at, to, line)
}

pub spec fn cancels(papers: [Paper], at: Int, to: Int) -> Bool {
  follows(papers, at, to) and papers[to].bill.cancels.has(papers[at].bill.id)
}

pub spec fn is_canceled(papers: [Paper], at: Int) -> Bool {
  any to in 0..papers.size { cancels(papers, at, to) }
}

// Whether the bill's lines have a say in where its money goes.
spec fn has_heirs(papers: [Paper], at: Int) -> Bool {
  is_canceled(papers, at) and not papers[at].bill.is_mistyped
}

// `later` is in order, and has every bill that could matter to this line.
spec fn has_all(papers: [Paper], later: [Size], at: Int, line: Line) -> Bool {
  (every to in later { follows(papers, at, to) })
    and (every j in 0..later.size {
      every i in 0..j { later[i] < later[j] }
    })
    and every to in 0..papers.size {
      if follows(papers, at, to) and not later.has(to) {
        not papers[to].bill.cancels.has(papers[at].bill.id) and every day: Int {
          not (includes(line.days, day) and charges(papers[to].bill, line, day))
        }
      }
    }
}

// The bills that could replace this one, without those that plainly have nothing to do with this
// one.
fn candidates(papers: [Paper], at: Size) -> List<Size> {
  require at < papers.size
  claim every line in papers[at].bill.lines { has_all(papers, result, at, line) }

  was = papers[at].bill
  first = was.lines.map(line => line.days.first).min() else return []
  last = was.lines.map(line => line.days.last).max() else return []

  var found = List<Size>()
  for to in at + 1..papers.size {
    other = papers[to].bill
    is_near = not other.is_mistyped
      and other.lines.any(line => line.days.first <= last and first <= line.days.last)
    if can_replace(papers, at, to) and (is_near or other.cancels.has(was.id)) { found.push(to) }
  }

  found
}

fn charges_any(bill: Bill, line: Line, open: [Span]) -> Bool {
  claim result == any day: Int { lists(open, day) and charges(bill, line, day) }

  not bill.is_mistyped
    and bill.lines.any(
      again => line.is_same_charge(again) and open.any(it => it.overlaps(again.days))
    )
}

// Those of a line's `open` days that this bill doesn't charge for again.
fn leaves_open(bill: Bill, line: Line, take open: List<Span>) -> List<Span> {
  proved require every day: Int {
    if lists(open, day) { includes(line.days, day) }
  }

  claim every day: Int {
    lists(result, day) == (lists(old open, day) and not charges(bill, line, day))
  }

  if bill.is_mistyped { return open }
  for again in bill.lines {
    if line.clashes_with(again) { open = days.without(open, again.days) }
  }

  open
}

// The days of a line that none of the bills that cancel it charge for.
fn left_out(papers: [Paper], later: [Size], at: Size, line: Line) -> List<Span> {
  proved require at < papers.size and has_all(papers, later, at, line)
  claim every day: Int { lists(result, day) == is_open(papers, at, 0, line, day) }

  var open: List<Span> = [line.days]
  for rank, to in later {
    invariant every day: Int {
      lists(open, day)
        == (includes(line.days, day) and every i in 0..rank {
          not (papers[later[i]].bill.cancels.has(papers[at].bill.id)
            and charges(papers[later[i]].bill, line, day))
        })
    }

    if papers[to].bill.cancels.has(papers[at].bill.id) {
      open = leaves_open(papers[to].bill, line, open)
    }
  }

  open
}

// For each day that the cancellations leave out, the first of `later` that charges for it.
fn rebills(papers: [Paper], later: [Size], at: Size, line: Line) -> List<Size> {
  proved require at < papers.size and has_all(papers, later, at, line)
  claim every to: Size { result.has(to) == is_rebill(papers, at, to, line) }
  claim misses_no_day(papers, at, line, result)

  var open = left_out(papers, later, at, line), found = List<Size>()
  for rank, to in later {
    invariant every day: Int {
      lists(open, day) == is_open(papers, at, later.get(rank) else papers.size, line, day)
    }

    invariant every other: Size {
      found.has(other)
        == (other < (later.get(rank) else papers.size) and is_rebill(papers, at, other, line))
    }

    invariant every day: Int {
      not is_open(papers, at, 0, line, day)
        or lists(open, day)
        or any other in found { charges(papers[other].bill, line, day) }
    }

    if open.is_empty() { break }
    if charges_any(papers[to].bill, line, open) {
      found.push(to)
      open = leaves_open(papers[to].bill, line, open)
    }
  }

  found
}

// A line may have been superseded before it was canceled. The bill that's on record as doing so is
// just the first that was approved, so this looks for the first that was issued.
fn first_to_supersede(papers: [Paper], later: [Size], at: Size, line: Line) -> Size? {
  proved require at < papers.size and has_all(papers, later, at, line)
  claim every to: Size {
    (result == to) == is_first_to_supersede(papers, at, to, line)
  }

  later.first_where(to => papers[to].bill.supersedes(papers[at].bill, line) is not none)
}

// The heirs of a canceled bill's lines. A bill may be listed more than once.
fn of_canceled(papers: [Paper], at: Size) -> List<Size> {
  require at < papers.size
  claim every to: Size {
    result.has(to) == any line in papers[at].bill.lines { is_heir(papers, at, to, line) }
  }

  // Money never goes back in time or to another utility, and it can reach each day's new charge.
  claim every to in result { follows(papers, at, to) }
  claim every line in papers[at].bill.lines { misses_no_day(papers, at, line, result) }

  later = candidates(papers, at)
  var found = List<Size>()
  for done, line in papers[at].bill.lines {
    invariant every to: Size {
      found.has(to) == any i in 0..done { is_heir(papers, at, to, papers[at].bill.lines[i]) }
    }

    invariant every i in 0..done { misses_no_day(papers, at, papers[at].bill.lines[i], found) }

    if first_to_supersede(papers, later, at, line) is some(first) { found.push(first) }
    found.append(rebills(papers, later, at, line))
  }

  found
}

// ## All of a building's bills

// Whether `cancelers` has, for each bill, the positions of those that cancel it.
spec fn are_cancelers(papers: [Paper], cancelers: [List<Size>]) -> Bool {
  cancelers.size == papers.size and every at, own in cancelers {
    every to: Size { own.has(to) == cancels(papers, at, to) }
  }
}

fn positions_by_id(papers: [Paper]) -> Map<Int, Size> {
  claim every at, paper in papers { result.get(paper.bill.id) == at }
  claim every id, at in result { at < papers.size and papers[at].bill.id == id }

  var positions = Map<Int, Size>()
  for at, paper in papers {
    if positions.has(paper.bill.id) { panic("each bill is listed once") }
    positions[paper.bill.id] = at
  }

  positions
}

// As in a history, only a later approved bill from the same utility can take another's place.
fn can_replace(papers: [Paper], at: Size, to: Size) -> Bool {
  claim result == follows(papers, at, to)

  at < to < papers.size
    and papers[to].is_approved
    and papers[to].bill.utility_id == papers[at].bill.utility_id
}

fn find_cancelers(papers: [Paper]) -> List<List<Size>> {
  claim are_cancelers(papers, result)

  index = cancellations.Index(papers.map(paper => paper.bill.cancels))
  List.filled_by(
    papers.size,
    at => index.naming(papers[at].bill.id).filter(to => can_replace(papers, at, to)),
  )
}

// The rule in NOTES.md. `superseded_by` has the ids that the bill's saved lines name.
pub spec fn replaces(papers: [Paper], superseded_by: [Int], at: Int, to: Int) -> Bool {
  if is_canceled(papers, at) {
    cancels(papers, at, to)
      or (has_heirs(papers, at)
        and any line in papers[at].bill.lines { is_heir(papers, at, to, line) })
  } else {
    follows(papers, at, to) and superseded_by.has(papers[to].bill.id)
  }
}

// Each bill's replacements, earliest first.
pub fn of_all(papers: [Paper], superseded_by: [List<Int>]) -> List<List<Size>> {
  require superseded_by.size == papers.size
  require every at in 1..papers.size { papers[at].bill.is_later_than(papers[at - 1].bill) }
  claim result.size == papers.size
  claim every at, own in result {
    is_ascending(own)
      and every to: Size { own.has(to) == replaces(papers, superseded_by[at], at, to) }
  }

  // Money never goes back in time or to another utility.
  claim every at, own in result {
    every to in own { follows(papers, at, to) }
  }

  (positions, cancelers) = (positions_by_id(papers), find_cancelers(papers))
  heirs = find_heirs(papers, cancelers)
  var found = List<List<Size>>()
  for at, ids in superseded_by {
    invariant found.size == at and every i, own in found {
      is_ascending(own)
        and every to: Size { own.has(to) == replaces(papers, superseded_by[i], i, to) }
    }

    own = if cancelers[at].is_empty() {
      ids
        .map(id => positions.get(id) else panic("only an approved bill supersedes"))
        .filter(to => can_replace(papers, at, to))
    } else {
      cancelers[at] + heirs[at]
    }

    prove cancelers[at].is_empty() == not is_canceled(papers, at)
    prove every to: Size { own.has(to) == replaces(papers, ids, at, to) }
    found.push(in_order(own))
  }

  found
}
