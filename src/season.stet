// A plot's growing season, which comes round every year.
import json { Json }
import sql { Row }
import time { Date }

// A day of any year, written as 04-15.
pub type MonthDay { month: time.Month, day: time.Day }

pub MonthDay is Shown {
  fn text(self) -> Text { "{@month.zero_pad(2)}-{@day.zero_pad(2)}" }
}

pub MonthDay is FromText {
  misfit = "must be a month and a day, such as 04-15"

  fn read(text: Str) -> MonthDay? {
    date = try Date.parse("2000-{text}")  // a leap year, so that 02-29 is allowed
    MonthDay { month: date.month, day: date.day }
  }
}

// Both days are in it. It may run over the new year, as it does in the south.
pub data Season is Json, Row { opens_on: MonthDay, closes_on: MonthDay }

pub fn Season.has(self, date: Date) -> Bool {
  opens = (@opens_on.month, @opens_on.day)
  closes = (@closes_on.month, @closes_on.day)
  day = (date.month, date.day)
  if opens <= closes { opens <= day and day <= closes } else { opens <= day or day <= closes }
}
