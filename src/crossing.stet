// When one crop could spoil another's seed.
import ./calendar { Span }
import ./growing { Isolation }
import ./place { Point }

// A planting or a commitment, as far as pollen goes. It doesn't say whose it is, or exactly where.
pub data Bloom {
  species_id: Int,
  variety_id: Int?,  // none if the library doesn't have the variety
  flowering: Span,
  square: Point,
  isolation_m: Isolation?,  // none if its seed isn't being saved
}

// Two crops of a species can cross unless they're known to be the same variety.
pub fn can_cross(a: Bloom, b: Bloom) -> Bool {
  a.species_id == b.species_id and (a.variety_id is none or a.variety_id != b.variety_id)
}

// Returns the days on which `source` could pollinate seed that's being saved from `target`.
pub fn threat(source: Bloom, target: Bloom) -> Span? {
  claim (result is not none)
    == (is_in_reach(source, target)
      and source.flowering.first <= target.flowering.last
      and target.flowering.first <= source.flowering.last)
  claim if result is some(days) {
    every day: Int {
      days.has(day) == (source.flowering.has(day) and target.flowering.has(day))
    }
  }

  meters = try target.isolation_m
  if not can_cross(source, target) { return none }
  if not place.may_be_within(source.square, target.square, meters) { return none }
  source.flowering.overlap(target.flowering)
}

pub spec fn is_in_reach(source: Bloom, target: Bloom) -> Bool {
  source.species_id == target.species_id
    and not (source.variety_id is some(id) and target.variety_id == some(id))
    and target.isolation_m is some(meters)
    and place.are_within(source.square, target.square, meters + place.margin)
}

// The harm, in terms of where two crops really are, which the service doesn't look at: on `day`,
// a relative is flowering within the distance that `target` requires.
pub spec fn pollinates(
  source: Bloom,
  source_at: Point,
  target: Bloom,
  target_at: Point,
  day: Int,
) -> Bool {
  place.are_within(source.square, source_at, place.blur)
    and place.are_within(target_at, target.square, place.blur)
    and source.species_id == target.species_id
    and (source.variety_id is none or source.variety_id != target.variety_id)
    and source.flowering.first <= day <= source.flowering.last
    and target.flowering.first <= day <= target.flowering.last
    and target.isolation_m is some(meters)
    and place.are_within(source_at, target_at, meters)
}

pub proof fn no_threat_is_missed(
  source: Bloom,
  source_at: Point,
  target: Bloom,
  target_at: Point,
  day: Int,
) {
  require pollinates(source, source_at, target, target_at, day)
  claim is_in_reach(source, target)
  claim threat(source, target) is some(days) and days.has(day)

  if target.isolation_m is some(meters) {
    place.squares_miss_nothing(source_at, source.square, target_at, target.square, meters)
  }
}
