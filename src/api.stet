// What the routes have in common.
import error
import json
import time { Date }
import unicode
import server/owned

pub type Name = Text where 1 <= it.char_count() <= 100

// For a species, a variety or a plot. A name that's already stored may have nothing visible.
pub type NewName = Name where not it.chars.all(c => is_invisible(c)), "has nothing visible"

// Refuses a name that didn't arrive as a NewName. It's read as one, so the type gives the reason.
pub fn check_new_name(name: Name) {
  _ = json.decode<NewName>(json.quote(name)) catch e {
    fail error.with_field(error.bad_request(e.reason_as_sentence()), "name")
  }
}

pub fn is_invisible(c: Char) -> Bool {
  c.is_space()
    or unicode.category(c) is :control | :format
    or unicode.is_default_ignorable(c)
    or is_blank_glyph(c)
}

// Unicode has no property for these, which are drawn as nothing: the Braille blank, the place of an
// object, two Egyptian blanks, the Khitan filler and the null notehead.
fn is_blank_glyph(c: Char) -> Bool {
  c is '\u{2800}' | '\u{fffc}' | '\u{13441}' | '\u{13442}' | '\u{16fe4}' | '\u{1d159}'
}

// Reads a list's `after` and `limit` from the query string.
pub type Paging = owned.Wanted<100>

// An earlier date is a slip, and Postgres has no year 0.
pub const earliest_date = Date { year: 1900, month: 1, day: 1 }

pub fn today() -> Date { time.date(Clock.now()) }

pub fn invalid(field: Str, reason: Literal) -> error.Error {
  error.with_field(error.bad_request("{reason}"), field)
}
