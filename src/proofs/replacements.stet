// A canceled line's heirs are looked for in an excerpt of the papers. This shows that they're the
// same as in the whole.
part of replacements

// Whether the line has a meter, kind and day of a canceled bill. ledger.tests checks that a balance
// loads every such line.
pub fn is_on_canceled_day(papers: [Bill], line: Line) -> Bool {
  claim result == any was in papers {
    (any other in papers { other.cancels.has(was.id) })
      and any canceled in was.lines { share_a_day(canceled, line) }
  }

  papers.any(
    was => papers.any(it => it.cancels.has(was.id)) and was.lines.any(it => it.clashes_with(line))
  )
}

// Leaving out any of the other lines changes no bill's replacements.
pub proof fn lines_on_canceled_days_are_enough(
  few: [Bill],
  papers: [Bill],
  superseded_by: [Int],
  at: Int,
) {
  require few.size == papers.size, 0 <= at < papers.size
  require every i, bill in papers {
    is_same_paper(few[i], bill)
      and (every line in few[i].lines { bill.lines.has(line) })
      and every line in bill.lines {
        few[i].lines.has(line) or not is_on_canceled_day(papers, line)
      }
  }

  claim every to in 0..papers.size {
    replaces(few, superseded_by, at, to) == replaces(papers, superseded_by, at, to)
  }

  prove every to in 0..papers.size { cancels(few, at, to) == cancels(papers, at, to) }

  if is_canceled(papers, at) {
    places = range_list(0, papers.size)

    prove every line in papers[at].lines {
      every i, to in places { is_heir(few, at, i, line) == is_heir(papers, at, to, line) }
    } by {
      same_heirs(few, places, papers, at, line)
    }
  }
}

// `few` has the bills at these `places`, in order, each with some of its lines.
spec fn is_excerpt(few: [Bill], places: [Size], papers: [Bill]) -> Bool {
  few.size == places.size and is_ascending(places) and every rank, at in places {
    at < papers.size
      and is_same_paper(few[rank], papers[at])
      and every line in few[rank].lines { papers[at].lines.has(line) }
  }
}

// It has the bills that cancel the one at `at`, and each line that shares a day with this one.
spec fn has_what_matters(few: [Bill], places: [Size], papers: [Bill], at: Int, line: Line) -> Bool {
  few.size == places.size
    and (every other in 0..papers.size {
      places.has(other)
        or (not cancels(papers, at, other)
          and every again in papers[other].lines { not share_a_day(line, again) })
    })
    and every rank, other in places {
      other < papers.size and every again in papers[other].lines {
        few[rank].lines.has(again) or not share_a_day(line, again)
      }
    }
}

// Whether `kept` is this bill, with just its lines for one item.
spec fn is_cut_to(kept: Bill, bill: Bill, item: Item) -> Bool {
  is_same_paper(kept, bill) and every line: Line {
    kept.lines.has(line) == (bill.lines.has(line) and is_for(line, item))
  }
}

// It has the bills that charge for the item and those that cancel them, each cut to that item.
spec fn is_excerpt_for(few: [Bill], places: [Size], papers: [Bill], item: Item) -> Bool {
  few.size == places.size
    and is_ascending(places)
    and (every rank, at in places { at < papers.size and is_cut_to(few[rank], papers[at], item) })
    and every at, bill in papers {
      every line in bill.lines {
        if is_for(line, item) {
          places.has(at) and every to in 0..papers.size {
            if cancels(papers, at, to) { places.has(to) }
          }
        }
      }
    }
}

// `ranks` are a bill's heirs in the excerpt, and `found` are their places in the papers.
proof fn same_heirs_for_item(
  few: [Bill],
  places: [Size],
  papers: [Bill],
  item: Item,
  rank: Int,
  ranks: [Size],
  found: [Size],
) {
  require is_excerpt_for(few, places, papers, item), 0 <= rank < places.size
  require every i: Size {
    ranks.has(i) == any line in few[rank].lines { is_heir(few, rank, i, line) }
  }

  require found.size == ranks.size
    and every k, i in ranks { i < places.size and found[k] == places[i] }
  claim every to: Size {
    found.has(to) == any line in papers[places[rank]].lines {
      is_for(line, item) and is_heir(papers, places[rank], to, line)
    }
  }

  same_heirs_of_bill(few, places, papers, rank, ranks, found)
}

proof fn same_heirs_of_bill(
  few: [Bill],
  places: [Size],
  papers: [Bill],
  rank: Int,
  ranks: [Size],
  found: [Size],
) {
  require is_excerpt(few, places, papers), 0 <= rank < places.size
  require every line in few[rank].lines {
    has_what_matters(few, places, papers, places[rank], line)
  }

  require every i: Size {
    ranks.has(i) == any line in few[rank].lines { is_heir(few, rank, i, line) }
  }

  require found.size == ranks.size
    and every k, i in ranks { i < places.size and found[k] == places[i] }
  claim every to: Size {
    found.has(to) == any line in few[rank].lines { is_heir(papers, places[rank], to, line) }
  }

  prove every line in few[rank].lines {
    (every i, to in places {
      is_heir(few, rank, i, line) == is_heir(papers, places[rank], to, line)
    })
      and every to in 0..papers.size {
        places.has(to) or not is_heir(papers, places[rank], to, line)
      }
  } by {
    same_heirs(few, places, papers, rank, line)
  }
}

proof fn same_heirs(few: [Bill], places: [Size], papers: [Bill], rank: Int, line: Line) {
  require is_excerpt(few, places, papers), 0 <= rank < places.size
  require has_what_matters(few, places, papers, places[rank], line)
  claim every i, to in places {
    is_heir(few, rank, i, line) == is_heir(papers, places[rank], to, line)
  }

  claim every to in 0..papers.size {
    places.has(to) or not is_heir(papers, places[rank], to, line)
  }

  same_first(few, places, papers, rank, line)
  same_rebills(few, places, papers, rank, line)
}

proof fn same_first(few: [Bill], places: [Size], papers: [Bill], rank: Int, line: Line) {
  require is_excerpt(few, places, papers), 0 <= rank < places.size
  require has_what_matters(few, places, papers, places[rank], line)
  claim every i, to in places {
    is_first_to_supersede(few, rank, i, line)
      == is_first_to_supersede(papers, places[rank], to, line)
  }

  claim every to in 0..papers.size {
    places.has(to) or not is_first_to_supersede(papers, places[rank], to, line)
  }

  at = places[rank]
  prove every i, to in places {
    takes_over(few[i], few[rank], line) == takes_over(papers[to], papers[at], line)
  }
}

proof fn same_rebills(few: [Bill], places: [Size], papers: [Bill], rank: Int, line: Line) {
  require is_excerpt(few, places, papers), 0 <= rank < places.size
  require has_what_matters(few, places, papers, places[rank], line)
  claim every i, to in places {
    is_rebill(few, rank, i, line) == is_rebill(papers, places[rank], to, line)
  }

  claim every to in 0..papers.size {
    places.has(to) or not is_rebill(papers, places[rank], to, line)
  }
}

// A canceled bill is only replaced by one that doesn't cancel it if both have lines that count.
pub proof fn heirs_have_lines(papers: [Bill], superseded_by: [Int], at: Int, to: Int) {
  require is_canceled(papers, at), not cancels(papers, at, to)
  require replaces(papers, superseded_by, at, to)
  claim follows(papers, at, to)
  claim not papers[at].lines.is_empty() and not papers[to].lines.is_empty()
  claim not papers[at].is_mistyped and not papers[to].is_mistyped
}
