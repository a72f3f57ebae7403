import json
import ./season

// Day 0 is 1970-01-01, so this season is days 10 to 40 of each year.
fn plot_with(take crops: List<Crop>, today: calendar.Today) -> Calendar {
  open = json.decode<season.Season>(`{"opens_on": "01-11", "closes_on": "02-10"}`)
  Calendar(today, open, 10, crops)
}

const here = Point { x: 0, y: 0, z: 0 }

const squash = Proposal {
  species_id: 1,
  variety_id: 1,
  plants: 12,
  needs: Needs {
    min_plants: 12,
    area_per_plant_m2: 0.5,
    days_to_first_flower: 5,
    days_to_last_flower: 10,
    days_to_maturity: 20,
    isolation_m: 100,
  },
}

// It flowers on days 0 to 15.
fn relative(meters_away: u16, isolation_m: growing.Isolation? = none) -> Bloom {
  Bloom {
    species_id: 1,
    variety_id: 2,
    flowering: Span { first: 0, last: 15 },
    square: Point { ..here, x: meters_away },
    isolation_m,
  }
}

fn refusal(
  sown: time.DayNumber,
  plants: PlantCount = 12,
  crops: [Crop] = [],
  neighbors: [Bloom] = [],
  today: calendar.Today = 0,
) -> Refusal? {
  plot = plot_with(crops, today)
  _ = approve(
    Site { plot, square: here, neighbors },
    Proposal { ..squash, plants },
    sown,
  ) catch reason {
    return reason
  }

  none
}

test "the plot has to hold every plant, and there have to be enough" {
  expect refusal(10, plants: 11) == :too_few_plants
  expect refusal(10, plants: each(12, 20)) is none
  expect refusal(10, plants: each(21, 1_000_000)) == :no_room

  late_crop = Crop { in_ground: Span { first: 31, last: 50 }, area: 4.01 }
  expect refusal(10, crops: [late_crop]) is none
  expect refusal(11, crops: [late_crop]) == :no_room
}

test "a plot's 500th crop is its last, and that's the first reason to refuse" {
  crop = Crop { in_ground: Span { first: 0, last: 5 }, area: 0.01 }
  expect refusal(10, crops: List.filled(499, crop), today: 5) is none
  expect refusal(each(10, 999), each(11, 12), List.filled(500, crop), today: 5) == :too_many_crops
  expect refusal(10, crops: List.filled(500, crop), today: 6) is none
}

test "the seed has to ripen within the season" {
  expect refusal(each(10, 20)) is none
  expect refusal(each(9, 21)) == :out_of_season
}

test "sowing is within the last 60 days or the coming year" {
  expect refusal(each(-719_528, -61, 366, 375, 2_932_896)) == :bad_sowing_day
}

test "seed may be ripe today, but no earlier" {
  expect refusal(10, today: each(11, 30)) is none
  expect refusal(10, today: each(31, 70)) == :already_over
}

test "the days that have passed are judged like any others" {
  cleared = Crop { in_ground: Span { first: 0, last: 10 }, area: 4.01 }
  expect refusal(9, today: 25) == :out_of_season
  expect refusal(10, crops: [cleared], today: 25) == :no_room
  expect refusal(10, neighbors: [relative(0)], today: 25) == :would_cross
  expect refusal(11, crops: [cleared], neighbors: [relative(0)], today: 25) is none
}

test "the larger of two distances counts" {
  expect refusal(10, neighbors: [relative(270)]) == :would_cross
  expect refusal(10, neighbors: [relative(270, isolation_m: 1)]) == :would_cross
  expect refusal(10, neighbors: [relative(271)]) is none
  expect refusal(10, neighbors: [relative(271, isolation_m: 101)]) == :would_cross
}

test "a relative is no obstacle once it has finished flowering" {
  expect refusal(11, neighbors: [relative(0)]) is none
}
