// Finds the days that no line charges for, and the days that several do.
import ./days { Span, includes, lists }

pub spec fn times_billed(billed: [Span], day: Int) -> Int {
  billed.count(each => includes(each, day))
}

// How many of the spans include each day of the window.
fn tally(billed: [Span], window: Span) -> List<Int> {
  claim result.size == window.size()
  claim every i, count in result { count == times_billed(billed, window.first + i) }

  var counts = List.filled(window.size(), 0)
  for each in billed {
    start = max(each.first, window.first)
    for day in start..min(each.last, window.last) + 1 { counts[day - window.first] += 1 }
  }

  counts
}

// Joins the window's marked days into spans.
fn runs(is_marked: [Bool], window: Span) -> List<Span> {
  require is_marked.size == window.size()
  claim every day: Int {
    lists(result, day) == (includes(window, day) and is_marked[day - window.first])
  }

  var found = List<Span>()
  for i, is_wanted in is_marked {
    if not is_wanted { continue }
    day = window.first + i
    if found.last() is some(latest) and latest.last == day - 1 {
      found[found.size - 1] = Span { first: latest.first, last: day }
    } else {
      found.push(Span { first: day, last: day })
    }
  }

  found
}

pub fn unbilled(billed: [Span], window: Span) -> List<Span> {
  claim every day: Int {
    lists(result, day) == (includes(window, day) and times_billed(billed, day) == 0)
  }

  runs(tally(billed, window).map(count => count == 0), window)
}

pub fn billed_twice(billed: [Span], window: Span) -> List<Span> {
  claim every day: Int {
    lists(result, day) == (includes(window, day) and times_billed(billed, day) >= 2)
  }

  runs(tally(billed, window).map(count => count >= 2), window)
}
