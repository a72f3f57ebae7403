// The queries leave out no crop that could change an answer. A proof can't read SQL, so each
// query's condition is written out again here, and sites.tests checks that the two pick the same
// crops.
part of sites

// ## What each query picks

fn least_gap(a: Point, b: Point) -> Int {
  max((a.x - b.x).abs(), max((a.y - b.y).abs(), (a.z - b.z).abs())) - place.margin
}

// For `neighbors_of`.
pub fn is_neighbor(crop: Bloom, square: Point, varieties: [Variety], since: Int) -> Bool {
  gap = least_gap(square, crop.square)
  varieties.any(variety => variety.species_id == crop.species_id)
    and crop.flowering.last >= since
    and (varieties.any(variety => gap <= variety.needs.isolation_m)
      or crop.isolation_m is some(meters) and gap <= meters)
}

// For `commitments_near`.
pub fn is_near(commitment: Bloom, source: Bloom) -> Bool {
  commitment.species_id == source.species_id
    and commitment.flowering.last >= source.flowering.first
    and commitment.flowering.first <= source.flowering.last
    and commitment.isolation_m is some(meters)
    and least_gap(source.square, commitment.square) <= meters
}

// For `crops_of`.
pub fn is_still_there(crop: Crop, since: Int) -> Bool { crop.in_ground.last >= since }

// ## Why that's enough

// A sowing is safe among the crops that are loaded exactly when it's safe among all that there are.
pub proof fn no_neighbor_is_left_out(
  everywhere: Site,
  varieties: [Variety],
  variety: Variety,
  plants: PlantCount,
  sown: Int,
  since: Int,
) {
  require varieties.has(variety)
  require since <= sown or sown < everywhere.plot.today - 60

  spec loaded =
    everywhere.neighbors.filter(crop => { is_neighbor(crop, everywhere.square, varieties, since) })

  claim renewal.is_safe(
    Site { ..everywhere, neighbors: loaded },
    proposal_for(variety, plants),
    sown,
  ) == renewal.is_safe(everywhere, proposal_for(variety, plants), sown)

  prove every crop in everywhere.neighbors {
    spec meters = max(variety.needs.isolation_m, crop.isolation_m else 0)
    if place.are_within(everywhere.square, crop.square, meters + place.margin) {
      least_gap(everywhere.square, crop.square) <= meters
    }
  }
}

pub proof fn no_threatened_commitment_is_left_out(commitment: Bloom, source: Bloom) {
  claim if crossing.threat(source, commitment) is not none { is_near(commitment, source) }

  if commitment.isolation_m is some(meters) {
    box_holds_ball(source.square, commitment.square, meters)
  }
}

pub proof fn no_room_is_left_out(crops: [Crop], since: Int, day: Int) {
  require day >= since
  claim calendar.taken_on(crops.filter(crop => is_still_there(crop, since)), day)
    == calendar.taken_on(crops, day)
}

pub proof fn no_current_crop_is_left_out(crops: [Crop], since: Int, today: Int) {
  require since <= today
  claim calendar.current_count(crops.filter(crop => is_still_there(crop, since)), today)
    == calendar.current_count(crops, today)
}

proof fn box_holds_ball(a: Point, b: Point, meters: Int) {
  require meters >= 0
  claim if place.are_within(a, b, meters + place.margin) { least_gap(a, b) <= meters }
}
