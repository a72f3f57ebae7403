import json

// Day 0 is 1970-01-01, so this season is days 10 to 19 of the first year.
fn empty_calendar() -> Calendar {
  Calendar(0, json.decode<Season>(`{"opens_on": "01-11", "closes_on": "01-20"}`), 10, [])
}

fn crop(first: Int, last: Int, area: Area) -> Crop {
  Crop { in_ground: Span { first, last }, area }
}

test "crops that follow each other share the same room" {
  others = [crop(0, 9, 6), crop(10, 19, 6)]
  expect fits(crop(0, 19, 4), others, 10)
  expect not fits(crop(0, 19, 4.01), others, 10)
}

test "a crop holds its room on its first and last days" {
  others = [crop(10, 19, 10)]
  expect fits(crop(0, 9, 10), others, 10) and fits(crop(20, 29, 10), others, 10)
  expect not fits(crop(0, 10, 0.01), others, 10) and not fits(crop(19, 29, 0.01), others, 10)
}

test "a perennial needs its room on every day, however long ago or far off" {
  expect fits(crop(-5_000, 50_000, 10), [], 10)
  day = each(-5_000, 400, 50_000)
  expect not fits(crop(-5_000, 50_000, 10), [crop(day, day, 1)], 10)
}

test "a crop can't run from one season into the next" {
  plot = empty_calendar()
  expect plot.last_day_out_of_season(Span { first: 10, last: 19 }) is none
  expect plot.last_day_out_of_season(Span { first: 15, last: 380 }) == 374
}
