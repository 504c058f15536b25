// Finds the heirs of all the canceled bills, one meter and kind at a time.
part of replacements

spec fn is_placed(papers: [Paper], it: Placed) -> Bool {
  it.at < papers.size and papers[it.at].bill.lines.has(it.line)
}

spec fn are_lines_for(papers: [Paper], item: Item, own: [Placed]) -> Bool {
  every it: Placed {
    own.has(it) == (is_placed(papers, it) and is_for(it.line, item))
  }
}

// The bills that have these lines, and those that cancel them.
fn involved(cancelers: [List<Size>], lines_at: Map<Size, List<Placed>>) -> List<Size> {
  proved require every at, _ in lines_at { at < cancelers.size }
  claim is_ascending(result)
  claim every to: Size {
    result.has(to) == (lines_at.has(to) or any at, _ in lines_at { cancelers[at].has(to) })
  }

  charging = lines_at.keys()
  in_order(charging.flat_map(at => cancelers[at]) + charging)
}

fn lines_of(lines_at: Map<Size, List<Placed>>, at: Size) -> List<Line> {
  claim every line: Line {
    result.has(line) == (lines_at.get(at) is some(own) and any it in own { it.line == line })
  }

  own = lines_at.get(at) else return []
  own.map(it => it.line)
}

// The bills that charge for an item or cancel one that does, with no other lines, and their places.
fn excerpt(
  papers: [Paper],
  cancelers: [List<Size>],
  _item: Item,
  own: [Placed],
) -> (List<Paper>, List<Size>) {
  proved require are_cancelers(papers, cancelers) and are_lines_for(papers, _item, own)
  claim is_excerpt_for(result.0, result.1, papers, _item)

  lines_at = own.group_by(it => it.at)
  prove every at: Size {
    every line: Line {
      (lines_at.get(at) is some(group) and any it in group { it.line == line })
        == own.has(Placed { at, line })
    }
  }

  places = involved(cancelers, lines_at)
  prove every at in places { at < papers.size }
  var few = List<Paper>()
  for done, at in places {
    invariant few.size == done
      and every rank, kept in few { is_cut_to(kept, papers[places[rank]], _item) }

    lines = lines_of(lines_at, at)
    few.push(Paper { ..papers[at], bill: Bill { ..papers[at].bill, lines } })
  }

  prove every at, paper in papers {
    every line in paper.bill.lines {
      if is_for(line, _item) { own.has(Placed { at, line }) and lines_at.has(at) }
    }
  }

  (few, places)
}

// Whether `to` is the heir of one of the bill's lines for this item.
spec fn inherits(papers: [Paper], item: Item, at: Int, to: Int) -> Bool {
  has_heirs(papers, at)
    and any line in papers[at].bill.lines { is_for(line, item) and is_heir(papers, at, to, line) }
}

fn add_heirs(
  edit found: List<List<Size>>,
  papers: [Paper],
  cancelers: [List<Size>],
  item: Item,
  own: [Placed],
) {
  proved require found.size == papers.size
  proved require are_cancelers(papers, cancelers) and are_lines_for(papers, item, own)
  claim found.size == papers.size and every at, heirs in found {
    every to: Size {
      heirs.has(to) == ((old found)[at].has(to) or inherits(papers, item, at, to))
    }
  }

  (few, places) = excerpt(papers, cancelers, item, own)
  for rank, from in places {
    invariant found.size == papers.size and every at, heirs in found {
      every to: Size {
        heirs.has(to)
          == ((old found)[at].has(to)
            or (places[..rank].has(at) and inherits(papers, item, at, to)))
      }
    }

    prove cancelers[from].is_empty() == not is_canceled(papers, from)
    if cancelers[from].is_empty() or papers[from].bill.is_mistyped { continue }
    ranks = of_canceled(few, rank)
    more = ranks.map(i => places[i])
    proof same_heirs_for_item(few, places, papers, item, rank, ranks, more)
    found[from].append(more)
  }
}

// Each bill's heirs, if it has any. Each meter and kind is worked out alone, which saves
// comparing every line with every other.
fn find_heirs(papers: [Paper], cancelers: [List<Size>]) -> List<List<Size>> {
  proved require are_cancelers(papers, cancelers)
  claim result.size == papers.size and every at, heirs in result {
    every to: Size {
      heirs.has(to)
        == (has_heirs(papers, at)
          and any line in papers[at].bill.lines { is_heir(papers, at, to, line) })
    }
  }

  by_item = items.group_lines(papers.map(paper => paper.bill.lines[..]))
  charged = by_item.keys()
  prove every item in charged { are_lines_for(papers, item, by_item[item]) }
  prove every at, paper in papers {
    every line in paper.bill.lines {
      is_placed(papers, Placed { at, line })
        and charged.has(Item { meter_id: line.meter_id, kind: line.kind })
    }
  }

  var found = List.filled(papers.size, List<Size>())
  for done, item in charged {
    invariant found.size == papers.size and every at, heirs in found {
      every to: Size {
        heirs.has(to) == any i in 0..done { inherits(papers, charged[i], at, to) }
      }
    }

    add_heirs(edit found, papers, cancelers, item, by_item[item])
  }

  found
}
