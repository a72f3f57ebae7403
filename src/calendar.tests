import json

// Day 0 is 1970-01-01, so this season is days 10 to 19 of the first year.
fn calendar_of(crops: [(Int, Int, Area)]) -> Calendar {
  open = json.decode<Season>(`{"opens_on": "01-11", "closes_on": "01-20"}`)
  Calendar(0, open, 10, crops.map(((first, last, area)) => crop(first, last, area)))
}

fn crop(first: Int, last: Int, area: Area) -> Crop {
  Crop { in_ground: Span { first, last }, area }
}

test "crops that follow each other share the same room" {
  plot = calendar_of([(0, 9, 6), (10, 19, 6)])
  expect plot.fits(crop(0, 19, 4))
  expect not plot.fits(crop(0, 19, 4.01))
}

test "a crop holds its room on its first and last days" {
  plot = calendar_of([(10, 19, 10)])
  expect plot.fits(crop(0, 9, 10)) and plot.fits(crop(20, 29, 10))
  expect not plot.fits(crop(0, 10, 0.01)) and not plot.fits(crop(19, 29, 0.01))
}

test "a perennial may begin before the calendar and outlast it" {
  expect calendar_of([]).fits(crop(-5_000, 50_000, 10))
  expect not calendar_of([(400, 400, 1)]).fits(crop(-5_000, 50_000, 10))
}

test "a crop can't run from one season into the next" {
  plot = calendar_of([])
  expect plot.last_day_out_of_season(Span { first: 10, last: 19 }) is none
  expect plot.last_day_out_of_season(Span { first: 15, last: 380 }) == 374
}
