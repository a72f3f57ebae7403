// A plot's recent and coming days: which are in its season, and how much room each has left. A day
// is a `Date.day_number`, and room is counted in hundredths of a square meter.
import time { Date }
import ./growing { Area }
import ./season { Season }

// Both days are in it.
pub data Span { first: Int, last: Int } where first <= last

pub fn Span.of_dates(first: Date, last: Date) -> Span {
  claim result.dates() == (first, last)

  Span { first: first.day_number(), last: last.day_number() }
}

pub fn Span.dates(self) -> (Date, Date) {
  claim result.0.day_number() == @first and result.1.day_number() == @last

  (Date.from_day_number(@first), Date.from_day_number(@last))
}

pub fn Span.has(self, day: Int) -> Bool { @first <= day <= @last }

// Returns the days that are in both.
pub fn Span.overlap(self, other: Span) -> Span? {
  claim every day: Int {
    (result is some(both) and both.first <= day <= both.last)
      == (@first <= day <= @last and other.first <= day <= other.last)
  }

  (first, last) = (max(@first, other.first), min(@last, other.last))
  if first <= last { Span { first, last } } else { none }
}

// A planting or a commitment, as far as it takes up room.
pub data Crop { in_ground: Span, area: Area }

const max_crops = 500  // for each plot, not counting those that have been cleared

pub spec fn current_count(crops: [Crop], today: Int) -> Int {
  crops.count(crop => crop.in_ground.last >= today)
}

pub fn is_at_quota(crops: [Crop], today: Int) -> Bool {
  claim result == (current_count(crops, today) >= 500)

  crops.count(crop => crop.in_ground.last >= today) >= max_crops
}

pub const max_days_since_sowing = 60
pub const max_days_until_sowing = 365

// A calendar runs from the first day that a commitment which is made today could be sown, to the
// last that one could be ripe.
const days_covered =
  max_days_since_sowing + 1 + max_days_until_sowing + growing.max_days_to_maturity

fn first_day(today: Today) -> Int { today - max_days_since_sowing }

pub type Today = Int where 0 <= it <= 2_900_000  // This leaves a calendar within the year 9999.

pub type Calendar {
  pub readonly today: Today,
  pub readonly season: Season,
  pub readonly area: Area,
  pub readonly crops: List<Crop>,
  pub readonly is_at_quota: Bool,

  // These have an item for each day, so that a search for a sowing day needn't work them out again.
  is_open: List<Bool>,
  taken: List<Int>,
}
  claim @is_at_quota == (current_count(@crops, @today) >= 500)
  claim @is_open.size == days_covered and @taken.size == days_covered
  claim every i in 0..days_covered { @is_open[i] == is_in_season(@season, first_day(@today) + i) }
  claim every i in 0..days_covered { @taken[i] == taken_on(@crops, first_day(@today) + i) }

pub spec fn is_in_season(open: Season, day: Int) -> Bool {
  time.DayNumber.of(day) is some(number) and open.covers(Date.from_day_number(number))
}

pub spec fn taken_on(crops: [Crop], day: Int) -> Int {
  crops.sum(crop => if crop.in_ground.first <= day <= crop.in_ground.last {
    crop.area.units
  } else {
    0
  })
}

pub spec fn Calendar.has_room_on(self, day: Int, room: Int) -> Bool {
  taken_on(@crops, day) + room <= @area.units
}

pub fn Calendar.new(today: Today, open: Season, area: Area, take crops: List<Crop>) -> Calendar {
  claim result.today == today and result.season == open
  claim result.area == area and result.crops == crops

  first = first_day(today)
  is_open = List.filled_by(days_covered, i => open.has(Date.from_day_number(first + i)))
  taken = List.filled_by(days_covered, i => room_taken(crops, first + i))
  Calendar {
    today,
    season: open,
    area,
    crops,
    is_at_quota: is_at_quota(crops, today),
    is_open,
    taken,
  }
}

fn room_taken(crops: [Crop], day: Int) -> Int {
  claim result == taken_on(crops, day)

  crops.sum(crop => if crop.in_ground.has(day) { crop.area.units } else { 0 })
}

pub fn Calendar.last_day_out_of_season(self, span: Span) -> Int? {
  require first_day(@today) <= span.first, span.last < first_day(@today) + days_covered
  claim match result {
    some(day) => span.has(day) and not is_in_season(@season, day)
    none => every day in span.first..=span.last { is_in_season(@season, day) }
  }

  for day in reverse span.first..span.last + 1 {
    if not @is_open[day - first_day(@today)] { return day }
  }

  none
}

pub fn Calendar.last_day_without_room(self, span: Span, room: Int) -> Int? {
  require first_day(@today) <= span.first, span.last < first_day(@today) + days_covered
  claim match result {
    some(day) => span.has(day) and not @has_room_on(day, room)
    none => every day in span.first..=span.last { @has_room_on(day, room) }
  }

  for day in reverse span.first..span.last + 1 {
    if @taken[day - first_day(@today)] + room > @area.units { return day }
  }

  none
}

// Whether a crop can be added to a plot without crowding the others on any of its days. A
// planting's days may begin before a calendar's and outlast them.
pub fn fits(crop: Crop, others: [Crop], area: Area) -> Bool {
  claim result == every day in crop.in_ground.first..=crop.in_ground.last {
    taken_on(others, day) + crop.area.units <= area.units
  }

  limit = area.units - crop.area.units
  if room_taken(others, crop.in_ground.first) > limit { return false }
  for other in others {
    sown = other.in_ground.first
    if crop.in_ground.has(sown) and room_taken(others, sown) > limit { return false }
  }

  prove every day in crop.in_ground.first..=crop.in_ground.last {
    taken_on(others, day) <= limit
  } by {
    sowing_days_are_fullest(others, crop.in_ground.first, day, limit)
  }

  true
}

// A plot only gets fuller on a day when something is sown, so no other day needs a look.
proof fn sowing_days_are_fullest(crops: [Crop], first: Int, day: Int, limit: Int) {
  require first <= day, taken_on(crops, first) <= limit
  require every crop in crops {
    if first < crop.in_ground.first <= day { taken_on(crops, crop.in_ground.first) <= limit }
  }

  claim taken_on(crops, day) <= limit
  decreases day - first

  if first < day and every crop in crops { crop.in_ground.first != day } {
    sowing_days_are_fullest(crops, first, day - 1, limit)
  }
}
