// Runs of whole days, which readings and bills are both about.
import json { Json }
import time { Date, DayNumber }

// Both ends are included.
pub data Span { first: DayNumber, last: DayNumber } where first <= last

pub fn span(first: Date, last: Date) -> Span {
  require first.day_number() <= last.day_number()

  Span { first: first.day_number(), last: last.day_number() }
}

// A span as a reply shows it.
pub data Period is Json { first_day: Date, last_day: Date, days: Int }

pub fn Span.period(self) -> Period {
  Period {
    first_day: Date.from_day_number(@first),
    last_day: Date.from_day_number(@last),
    days: @size(),
  }
}

pub spec fn includes(days: Span, day: Int) -> Bool { days.first <= day <= days.last }

pub spec fn lists(spans: [Span], day: Int) -> Bool {
  any each in spans { includes(each, day) }
}

pub fn Span.size(self) -> Int { @last - @first + 1 }

pub fn Span.overlaps(self, other: Span) -> Bool {
  claim result == any day: Int { includes(self, day) and includes(other, day) }

  spec start = max(@first, other.first)
  prove if @first <= other.last and other.first <= @last {
    includes(self, start) and includes(other, start)
  }

  @first <= other.last and other.first <= @last
}

pub fn Span.is_within(self, outer: Span) -> Bool { outer.first <= @first and @last <= outer.last }

// Whether the spans, between them, include every day of `wanted`.
pub fn cover(spans: [Span], wanted: Span) -> Bool {
  claim result == every day in wanted.first..=wanted.last {
    any each in spans { includes(each, day) }
  }

  var next: Int = wanted.first
  while next <= wanted.last {
    found = spans.first_where(each => each.first <= next <= each.last) else return false
    next = found.last + 1
  }

  true
}

// The days of the spans that aren't in `gone`.
pub fn without(spans: [Span], gone: Span) -> List<Span> {
  claim every day: Int {
    lists(result, day) == (lists(spans, day) and not includes(gone, day))
  }

  var left = List<Span>()
  for each in spans {
    if each.first < gone.first {
      left.push(Span { first: each.first, last: min(each.last, gone.first - 1) })
    }

    if gone.last < each.last {
      left.push(Span { first: max(each.first, gone.last + 1), last: each.last })
    }
  }

  left
}
