// Whether a plot can safely renew a variety's seed.
import time
import ./calendar { Calendar, Crop, Span, max_days_since_sowing, max_days_until_sowing }
import ./crossing { Bloom }
import ./growing { Needs, PlantCount }
import ./place { Point }

// `neighbors` has every crop that could cross with what's proposed, including the plot's own. Any
// order gives the same answers, but a search is only sure to be quick if they're
// `in_flowering_order`.
pub data Site { plot: read Calendar, square: Point, neighbors: [Bloom] }

pub data Proposal { species_id: Int, variety_id: Int, needs: Needs, plants: PlantCount }

pub type Refusal =
  | too_many_crops
  | too_few_plants
  | bad_sowing_day
  | already_over
  | out_of_season
  | no_room
  | would_cross

// The rules, in the spec's words. The numbers are written out, so that they don't follow the
// code's.
pub spec fn is_safe(site: Site, proposal: Proposal, sown: Int) -> Bool {
  calendar.current_count(site.plot.crops, site.plot.today) < 500
    and proposal.plants >= proposal.needs.min_plants
    and site.plot.today - 60 <= sown <= site.plot.today + 365
    and sown + proposal.needs.days_to_maturity >= site.plot.today
    and every day in sown..=sown + proposal.needs.days_to_maturity {
      calendar.is_in_season(site.plot.season, day)
        and site.plot.has_room_on(day, proposal.plants * proposal.needs.area_per_plant_m2.units)
    }
    and every other in site.neighbors { not would_cross(site, proposal, sown, other) }
}

spec fn would_cross(site: Site, proposal: Proposal, sown: Int, other: Bloom) -> Bool {
  other.species_id == proposal.species_id
    and other.variety_id != some(proposal.variety_id)
    and other.flowering.first <= sown + proposal.needs.days_to_last_flower
    and other.flowering.last >= sown + proposal.needs.days_to_first_flower
    and place.are_within(
      site.square,
      other.square,
      max(proposal.needs.isolation_m, other.isolation_m else 0) + place.margin,
    )
}

// What a commitment is saved from. Only `approve` can make one.
pub check Approval { pub plants: PlantCount, pub crop: Crop, pub bloom: Bloom }

pub fn approve(site: Site, proposal: Proposal, sown: time.DayNumber) -> Approval fails Refusal {
  claim succeeds == is_safe(site, proposal, sown)

  // What's approved is what was judged.
  claim if succeeds {
    result.plants == proposal.plants
      and result.crop.area.units == proposal.plants * proposal.needs.area_per_plant_m2.units
      and result.crop.in_ground.first == sown
      and result.crop.in_ground.last == sown + proposal.needs.days_to_maturity
      and result.bloom.flowering.first == sown + proposal.needs.days_to_first_flower
      and result.bloom.flowering.last == sown + proposal.needs.days_to_last_flower
      and result.bloom.species_id == proposal.species_id
      and result.bloom.variety_id == some(proposal.variety_id)
      and result.bloom.isolation_m == some(proposal.needs.isolation_m)
      and result.bloom.square == site.square
  }

  // It neither spoils a neighbor's seed nor is spoiled. crossing.no_threat_is_missed shows that
  // this holds wherever in their squares the two really are.
  claim if succeeds {
    every other in site.neighbors {
      crossing.threat(other, result.bloom) is none and crossing.threat(result.bloom, other) is none
    }
  }

  // The plot is never promised to more plants than it holds.
  claim if succeeds {
    every day in result.crop.in_ground.first..=result.crop.in_ground.last {
      calendar.taken_on(site.plot.crops + [result.crop], day) <= site.plot.area.units
    }
  }

  if site.plot.is_at_quota { fail Refusal.too_many_crops }
  if proposal.plants < proposal.needs.min_plants { fail Refusal.too_few_plants }
  today = site.plot.today
  if sown < today - max_days_since_sowing or sown > today + max_days_until_sowing {
    fail Refusal.bad_sowing_day
  }

  if proposal.in_ground(sown).last < today { fail Refusal.already_over }
  if obstacle(site, proposal, sown) is some(found) { fail found.reason }
  area = proposal.needs.area_per_plant_m2 * proposal.plants
  Approval {
    plants: proposal.plants,
    crop: Crop { in_ground: proposal.in_ground(sown), area },
    bloom: proposal.bloom(site.square, sown),
  }
}

// Returns the first day, from today on, on which `approve` would accept the proposal.
pub fn earliest_sowing(site: Site, proposal: Proposal) -> Int? {
  claim match result {
    some(first) => first >= site.plot.today
      and is_safe(site, proposal, first)
      and every day in site.plot.today..first { not is_safe(site, proposal, day) }
    none => every day: Int {
      if day >= site.plot.today { not is_safe(site, proposal, day) }
    }
  }

  if site.plot.is_at_quota or proposal.plants < proposal.needs.min_plants { return none }
  var sown: Int = site.plot.today
  while sown <= site.plot.today + max_days_until_sowing {
    found = obstacle(site, proposal, sown) else return sown
    sown = found.until + 1
  }

  none
}

pub fn Proposal.in_ground(self, sown: Int) -> Span {
  Span { first: sown, last: sown + @needs.days_to_maturity }
}

fn Proposal.bloom(self, square: Point, sown: Int) -> Bloom {
  Bloom {
    species_id: @species_id,
    variety_id: @variety_id,
    flowering: Span {
      first: sown + @needs.days_to_first_flower,
      last: sown + @needs.days_to_last_flower,
    },
    square,
    isolation_m: @needs.isolation_m,
  }
}

spec fn in_flowering_order(crops: [Bloom]) -> Bool {
  every later in 0..crops.size {
    every earlier in 0..later {
      crops[earlier].flowering.first <= crops[later].flowering.first
    }
  }
}

// Sowing stays unsafe through the day `until`.
data Obstacle { reason: Refusal, until: Int }

fn obstacle(site: Site, proposal: Proposal, sown: Int) -> Obstacle? {
  proved require not site.plot.is_at_quota
  require proposal.plants >= proposal.needs.min_plants
  require -max_days_since_sowing <= sown - site.plot.today <= max_days_until_sowing
  require sown + proposal.needs.days_to_maturity >= site.plot.today
  claim match result {
    some(found) => found.until >= sown
      and every day in sown..=found.until { not is_safe(site, proposal, day) }
    none => is_safe(site, proposal, sown)
  }

  // One look at the neighbors gets a search past them all, however many follow on from each other.
  claim if result is some(found)
      and found.reason == :would_cross
      and in_flowering_order(site.neighbors) {
    every other in site.neighbors { not would_cross(site, proposal, found.until + 1, other) }
  }

  in_ground = proposal.in_ground(sown)
  if site.plot.last_day_out_of_season(in_ground) is some(until) {
    return Obstacle { reason: :out_of_season, until }
  }

  room = proposal.plants * proposal.needs.area_per_plant_m2.units
  if site.plot.last_day_without_room(in_ground, room) is some(until) {
    return Obstacle { reason: :no_room, until }
  }

  clear = past_relatives(site, proposal, sown)
  if clear > sown { Obstacle { reason: :would_cross, until: clear - 1 } } else { none }
}

// Puts off a sowing until each neighbor that's in its way has finished flowering, in one pass.
fn past_relatives(site: Site, proposal: Proposal, sown: Int) -> Int {
  claim result >= sown
  claim every day in sown..result {
    any other in site.neighbors { would_cross(site, proposal, day, other) }
  }

  claim if result == sown or in_flowering_order(site.neighbors) {
    every other in site.neighbors { not would_cross(site, proposal, result, other) }
  }

  var clear = sown
  for done, other in site.neighbors {
    invariant clear >= sown

    // If they're in order, putting off the sowing can't bring an earlier neighbor into its way.
    invariant if clear == sown or in_flowering_order(site.neighbors) {
      every at in 0..done { not would_cross(site, proposal, clear, site.neighbors[at]) }
    }

    bloom = proposal.bloom(site.square, clear)
    if crossing.threat(other, bloom) is not none or crossing.threat(bloom, other) is not none {
      clear = other.flowering.last - proposal.needs.days_to_first_flower + 1
    }
  }

  clear
}
