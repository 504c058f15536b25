// A canceled line's heirs are looked for in an excerpt of the papers. This shows that they're the
// same as in the whole.
part of replacements

// Whether the line has a meter, kind and day of a canceled bill. ledger.tests checks that a balance
// loads every such line.
pub fn is_on_canceled_day(papers: [Paper], line: Line) -> Bool {
  claim result == any was in papers {
    (any other in papers { other.bill.cancels.has(was.bill.id) })
      and any canceled in was.bill.lines { share_a_day(canceled, line) }
  }

  papers.any(
    was => papers.any(it => it.bill.cancels.has(was.bill.id))
      and was.bill.lines.any(it => it.clashes_with(line))
  )
}

spec fn is_same_but_for_lines(a: Paper, b: Paper) -> Bool {
  is_same_paper(a.bill, b.bill) and a.is_approved == b.is_approved
}

// Leaving out any of the other lines changes no bill's replacements.
pub proof fn lines_on_canceled_days_are_enough(
  few: [Paper],
  papers: [Paper],
  superseded_by: [Int],
  at: Int,
) {
  require few.size == papers.size, 0 <= at < papers.size
  require every i, paper in papers {
    is_same_but_for_lines(few[i], paper)
      and (every line in few[i].bill.lines { paper.bill.lines.has(line) })
      and every line in paper.bill.lines {
        few[i].bill.lines.has(line) or not is_on_canceled_day(papers, line)
      }
  }

  claim every to in 0..papers.size {
    replaces(few, superseded_by, at, to) == replaces(papers, superseded_by, at, to)
  }

  prove every to in 0..papers.size { cancels(few, at, to) == cancels(papers, at, to) }

  if is_canceled(papers, at) {
    places = range_list(0, papers.size)

    prove every line in papers[at].bill.lines {
      every i, to in places { is_heir(few, at, i, line) == is_heir(papers, at, to, line) }
    } by {
      same_heirs(few, places, papers, at, line)
    }
  }
}

// `few` has the bills at these `places`, in order, each with some of its lines.
spec fn is_excerpt(few: [Paper], places: [Size], papers: [Paper]) -> Bool {
  few.size == places.size and is_ascending(places) and every rank, at in places {
    at < papers.size
      and is_same_but_for_lines(few[rank], papers[at])
      and every line in few[rank].bill.lines { papers[at].bill.lines.has(line) }
  }
}

// It has the bills that cancel the one at `at`, and each line that shares a day with this one.
spec fn has_what_matters(
  few: [Paper],
  places: [Size],
  papers: [Paper],
  at: Int,
  line: Line,
) -> Bool {
  few.size == places.size
    and (every other in 0..papers.size {
      places.has(other)
        or (not cancels(papers, at, other)
          and every again in papers[other].bill.lines { not share_a_day(line, again) })
    })
    and every rank, other in places {
      other < papers.size and every again in papers[other].bill.lines {
        few[rank].bill.lines.has(again) or not share_a_day(line, again)
      }
    }
}

// Whether `kept` is this bill, with just its lines for one item.
spec fn is_cut_to(kept: Paper, paper: Paper, item: Item) -> Bool {
  is_same_but_for_lines(kept, paper) and every line: Line {
    kept.bill.lines.has(line) == (paper.bill.lines.has(line) and is_for(line, item))
  }
}

// It has the bills that charge for the item and those that cancel them, each cut to that item.
spec fn is_excerpt_for(few: [Paper], places: [Size], papers: [Paper], item: Item) -> Bool {
  few.size == places.size
    and is_ascending(places)
    and (every rank, at in places { at < papers.size and is_cut_to(few[rank], papers[at], item) })
    and every at, paper in papers {
      every line in paper.bill.lines {
        if is_for(line, item) {
          places.has(at) and every to in 0..papers.size {
            if cancels(papers, at, to) { places.has(to) }
          }
        }
      }
    }
}

// `ranks` are a bill's heirs in the excerpt, and `found` are their places in the papers.
proof fn same_heirs_for_item(
  few: [Paper],
  places: [Size],
  papers: [Paper],
  item: Item,
  rank: Int,
  ranks: [Size],
  found: [Size],
) {
  require is_excerpt_for(few, places, papers, item), 0 <= rank < places.size
  require every i: Size {
    ranks.has(i) == any line in few[rank].bill.lines { is_heir(few, rank, i, line) }
  }

  require found.size == ranks.size
    and every k, i in ranks { i < places.size and found[k] == places[i] }
  claim every to: Size {
    found.has(to) == any line in papers[places[rank]].bill.lines {
      is_for(line, item) and is_heir(papers, places[rank], to, line)
    }
  }

  same_heirs_of_bill(few, places, papers, rank, ranks, found)
}

proof fn same_heirs_of_bill(
  few: [Paper],
  places: [Size],
  papers: [Paper],
  rank: Int,
  ranks: [Size],
  found: [Size],
) {
  require is_excerpt(few, places, papers), 0 <= rank < places.size
  require every line in few[rank].bill.lines {
    has_what_matters(few, places, papers, places[rank], line)
  }

  require every i: Size {
    ranks.has(i) == any line in few[rank].bill.lines { is_heir(few, rank, i, line) }
  }

  require found.size == ranks.size
    and every k, i in ranks { i < places.size and found[k] == places[i] }
  claim every to: Size {
    found.has(to) == any line in few[rank].bill.lines { is_heir(papers, places[rank], to, line) }
  }

  prove every line in few[rank].bill.lines {
    (every i, to in places {
      is_heir(few, rank, i, line) == is_heir(papers, places[rank], to, line)
    })
      and every to in 0..papers.size {
        places.has(to) or not is_heir(papers, places[rank], to, line)
      }
  } by {
    same_heirs(few, places, papers, rank, line)
  }

  // No two ranks have one place, so a place is found exactly when its rank is.
  prove every i, to in places { found.has(to) == ranks.has(i) }
  prove every to: Size {
    if not places.has(to) { not found.has(to) }
  }
}

proof fn same_heirs(few: [Paper], places: [Size], papers: [Paper], rank: Int, line: Line) {
  require is_excerpt(few, places, papers), 0 <= rank < places.size
  require has_what_matters(few, places, papers, places[rank], line)
  claim every i, to in places {
    is_heir(few, rank, i, line) == is_heir(papers, places[rank], to, line)
  }

  claim every to in 0..papers.size {
    places.has(to) or not is_heir(papers, places[rank], to, line)
  }

  same_first(few, places, papers, rank, line)
  same_rebills(few, places, papers, rank, line)
}

proof fn same_first(few: [Paper], places: [Size], papers: [Paper], rank: Int, line: Line) {
  require is_excerpt(few, places, papers), 0 <= rank < places.size
  require has_what_matters(few, places, papers, places[rank], line)
  claim every i, to in places {
    is_first_to_supersede(few, rank, i, line)
      == is_first_to_supersede(papers, places[rank], to, line)
  }

  claim every to in 0..papers.size {
    places.has(to) or not is_first_to_supersede(papers, places[rank], to, line)
  }

  at = places[rank]
  prove every i, to in places {
    takes_over(few[i].bill, few[rank].bill, line)
      == takes_over(papers[to].bill, papers[at].bill, line)
  }
}

proof fn same_rebills(few: [Paper], places: [Size], papers: [Paper], rank: Int, line: Line) {
  require is_excerpt(few, places, papers), 0 <= rank < places.size
  require has_what_matters(few, places, papers, places[rank], line)
  claim every i, to in places {
    is_rebill(few, rank, i, line) == is_rebill(papers, places[rank], to, line)
  }

  claim every to in 0..papers.size {
    places.has(to) or not is_rebill(papers, places[rank], to, line)
  }
}

// A canceled bill is only replaced by one that doesn't cancel it if both have lines that count.
pub proof fn heirs_have_lines(papers: [Paper], superseded_by: [Int], at: Int, to: Int) {
  require is_canceled(papers, at), not cancels(papers, at, to)
  require replaces(papers, superseded_by, at, to)
  claim follows(papers, at, to)
  claim not papers[at].bill.lines.is_empty() and not papers[to].bill.lines.is_empty()
  claim not papers[at].bill.is_mistyped and not papers[to].bill.is_mistyped
}
