// What the routes have in common.
import error
import time { Date }
import server/owned

pub type Name = Text where 1 <= it.char_count() <= 100

// Reads a list's `after` and `limit` from the query string.
pub type Paging = owned.Wanted<100>

// An earlier date is a slip, and Postgres has no year 0.
pub const earliest_date = Date { year: 1900, month: 1, day: 1 }

pub fn today() -> Date { time.date(Clock.now()) }

pub fn invalid(field: Str, reason: Literal) -> error.Error {
  error.with_field(error.bad_request("{reason}"), field)
}
