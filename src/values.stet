// The values that requests share, each with the range that's checked as it comes in.
import server/owned

pub type Name = Text
  where 1 <= it.char_count() <= 100 and it == it.trim(),
    "must have 1 to 100 characters, with no space at either end"

// A list's `after` and `limit`, from the query string.
pub type Paging = owned.Wanted<100>
