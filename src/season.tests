fn is_in(opens_on: Str, closes_on: Str, date: Str) -> Bool {
  season = json.decode<Season>(
    json.object().put("opens_on", opens_on).put("closes_on", closes_on).finish()
  )
  season.has(Date.parse(date) else panic("that's a date"))
}

test "a season includes its first and last days" {
  expect is_in("04-15", "10-15", each("2027-04-15", "2027-05-01", "2031-10-15"))
  expect not is_in("04-15", "10-15", each("2027-04-14", "2027-10-16", "2028-01-01"))
}

test "a southern season runs over the new year" {
  expect is_in("10-01", "04-30", each("2027-10-01", "2027-12-31", "2028-01-01", "2028-04-30"))
  expect not is_in("10-01", "04-30", each("2027-09-30", "2028-05-01"))
}

test "a season may end on a leap day" {
  expect is_in("10-01", "02-29", each("2027-02-28", "2028-02-29"))
  expect not is_in("10-01", "02-29", "2027-03-01")
  expect not is_in("10-01", "02-28", "2028-02-29")
}

expect MonthDay.read(each("02-30", "13-01", "4-15", "", "2027-04-15")) is none

test "every day of a leap year reads as itself, and is written as it was read" {
  for date in Date { year: 2028, month: 1, day: 1 }.through(Date {
    year: 2028,
    month: 12,
    day: 31,
  }) {
    text = "{date}".trim_prefix("2028-")
    parsed = MonthDay.read(text) else panic("that's a day of the year")
    expect parsed == MonthDay { month: date.month, day: date.day }
    expect "{parsed}" == text
  }
}
