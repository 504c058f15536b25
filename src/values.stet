// The values that requests share, each with the range that's checked as it comes in.
import json { Json }
import sql { Row }
import time { Date }
import server/owned

pub type Name = Text
  where 1 <= it.char_count() <= 100 and it == it.trim(),
    "must have 1 to 100 characters, with no space at either end"

// A list's `after` and `limit`, from the query string.
pub type Paging = owned.Wanted<100>

// A date outside these years is a slip of the finger.
pub type Day = Date where 1990 <= it.year <= 2099, "must be in the years 1990 to 2099"

// The kinds of charge. They're a fixed list so that a second spelling can't hide a day billed
// twice.
// If a kind is metered, a line's quantity is what went through the meter.
pub table Kind | is_metered: Bool {
  supply       | true
  delivery     | true
  sewer        | true
  demand       | false
  service      | false
  tax          | false
  credit       | false
  other        | false
}

pub Kind is Json
pub Kind is Row

// All money is in one currency. A negative amount is a credit or a refund.
pub type Money = Decimal(2)
pub type Amount = Money where -1_000_000_000 <= it <= 1_000_000_000

// In the meter's unit, and the price of one of those.
pub type Units = Decimal(3)
pub type Quantity = Units where 0 <= it <= 1_000_000_000
pub type Rate = Decimal(6) where -1_000_000 <= it <= 1_000_000

pub fn today() -> Date { time.date(Clock.now()) }

// The server goes by UTC, where a building's day may not have begun yet.
pub fn is_future(day: Day) -> Bool { time.days_between(today(), day) > 1 }
