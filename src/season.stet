// A plot's growing season, which comes round every year.
import json { Json }
import sql { Row }
import time { Date }

// A day of any year, written as 04-15.
pub type MonthDay { month: time.Month, day: time.Day }

pub MonthDay is Shown {
  fn text(self) -> Text { "{@month.zero_pad(2)}-{@day.zero_pad(2)}" }
}

pub MonthDay is FromText {
  misfit = "must be a month and a day, such as 04-15"

  fn read(text: Str) -> MonthDay? {
    date = try Date.parse("2000-{text}")  // a leap year, so that 02-29 is allowed
    MonthDay { month: date.month, day: date.day }
  }
}

// Both days are in it. It may run over the new year, as it does in the south.
pub data Season is Json, Row { opens_on: MonthDay, closes_on: MonthDay }

// A number that reads like the date, such as 20270415, so that a later date has a larger one.
spec fn digits(year: Int, month: Int, day: Int) -> Int { year * 10_000 + month * 100 + day }

spec fn MonthDay.in_year(self, year: Int) -> Int { digits(year, @month, @day) }

// Whether the season that opens in `year` has opened by this date, and hasn't closed since.
spec fn Season.is_running(self, year: Int, date: Date) -> Bool {
  opened = @opens_on.in_year(year)
  now = digits(date.year, date.month, date.day)
  opened <= now
    and not opened <= @closes_on.in_year(year) < now
    and not opened <= @closes_on.in_year(year + 1) < now
}

// What it means to be in season, for the claims. It's worded differently from `has` on purpose.
pub spec fn Season.covers(self, date: Date) -> Bool {
  @is_running(date.year, date) or @is_running(date.year - 1, date)
}

pub fn Season.has(self, date: Date) -> Bool {
  claim result == @covers(date)

  opens = (@opens_on.month, @opens_on.day)
  closes = (@closes_on.month, @closes_on.day)
  day = (date.month, date.day)
  if opens <= closes { opens <= day and day <= closes } else { opens <= day or day <= closes }
}
