// Loads what the rules need to know about a plot.
part sites_proofs

import error
import sql { Row }
import time { Date }
import server/db { Tx }
import server/http { SignedIn }
import ./access { Variety }
import ./calendar { Calendar, Crop, Span }
import ./crossing { Bloom }
import ./growing { Area, Isolation, PlantCount }
import ./place { Point }
import ./renewal { Proposal, Site }
import ./season { Season }

pub data Ground is Row { id: Int, square: Point, area_m2: Area, season: Season }

// Someone else's plot gets 404, as if it didn't exist.
pub fn own_ground(edit tx: Tx, gardener: SignedIn<Text>, plot_id: Int) -> Ground {
  error.found(tx.find<Ground>(access.own_plots(gardener), plot_id))
}

data CropRow is Row { sow_on: Date, clear_on: Date, area_m2: Area }

// Returns the plot's crops that are in the ground on the day `since`, or later.
pub fn crops_of(edit tx: Tx, gardener: SignedIn<Text>, ground: Ground, since: Date) -> List<Crop> {
  rows = tx.all<CropRow>("""
    select sow_on, clear_on, area_m2 from {access.own_plantings(gardener)}
    where plot_id = {ground.id} and clear_on >= {since}
    union all
    select sow_on, ripe_on, area_m2 from {access.own_commitments(gardener)}
    where plot_id = {ground.id} and ripe_on >= {since}
    """)
  rows.map(row => Crop { in_ground: Span.of_dates(row.sow_on, row.clear_on), area: row.area_m2 })
}

// Returns the day from which crops have to be loaded, to judge a sowing and the plot's quota. One
// that's too long ago is refused whatever grew then.
pub fn first_day_to_load(sow_on: Date, today: Date) -> Date {
  claim result.day_number() <= today.day_number()
  claim if sow_on.day_number() >= today.day_number() - 60 {
    result.day_number() <= sow_on.day_number()
  }

  days_ago = today.day_number() - sow_on.day_number()
  if 0 < days_ago <= calendar.max_days_since_sowing { sow_on } else { today }
}

// It can only judge a sowing on the day `since` or later, as it lacks crops that were over by then.
pub fn calendar_of(
  edit tx: Tx,
  gardener: SignedIn<Text>,
  ground: Ground,
  today: Date,
  since: Date,
) -> Calendar {
  crops = crops_of(edit tx, gardener, ground, since)
  Calendar(today.day_number(), ground.season, ground.area_m2, crops)
}

pub fn proposal_for(variety: Variety, plants: PlantCount) -> Proposal {
  claim result.species_id == variety.species_id and result.variety_id == variety.id.value
  claim result.needs == variety.needs and result.plants == plants

  Proposal {
    species_id: variety.species_id,
    variety_id: variety.id.value,
    needs: variety.needs,
    plants,
  }
}

data BloomRow is Row {
  species_id: Int,
  variety_id: Int?,
  flowers_from: Date,
  flowers_until: Date,
  square: Point,
  isolation_m: Isolation?,
}

fn BloomRow.bloom(self) -> Bloom {
  Bloom {
    species_id: @species_id,
    variety_id: @variety_id,
    flowering: Span.of_dates(@flowers_from, @flowers_until),
    square: @square,
    isolation_m: @isolation_m,
  }
}

// Returns every crop, whoever's it is, that could cross with one of these varieties if that were
// sown here on the day `since` or later, in the order of their first flowers. That includes those
// that have been removed. It looks in a box around the plot, so it may return a few more.
pub fn neighbors_of(edit tx: Tx, ground: Ground, varieties: [Variety], since: Date) -> List<Bloom> {
  species_ids = Set.of(varieties.map(variety => variety.species_id)).keys()
  reach = varieties.map(variety => variety.needs.isolation_m).max() else return []
  rows = tx.all<BloomRow>("""
    select species_id, variety_id, flowers_from, flowers_until, x, y, z, isolation_m
    from (
      select species_id, variety_id, flowers_from, flowers_until, x, y, z, isolation_m
      from (
        select plot_id, species_id, variety_id, flowers_from, flowers_until, isolation_m
        from {access.any_commitments()}
        union all
        select plot_id, species_id, variety_id, flowers_from, flowers_until, null
        from {access.any_plantings()}
      ) on_record
      join {access.any_plots()} on plot.id = on_record.plot_id
      union all
      select distinct species_id, variety_id, flowers_from, flowers_until, x, y, z, isolation_m
      from {access.any_removed_crops()}
    ) crop
    where species_id = any({species_ids}) and flowers_until >= {since}
      and {least_gap_to(ground.square)} <= greatest(isolation_m, {reach})
    """)
  var blooms = rows.map(row => row.bloom())
  blooms.sort_by_int(bloom => bloom.flowering.first)
  blooms
}

data CommitmentRow is Row { id: Int, crop: BloomRow }

// Returns every commitment that `source` could threaten, each with its id, and maybe a few more.
pub fn commitments_near(edit tx: Tx, source: Bloom) -> List<(Int, Bloom)> {
  (from, until) = source.flowering.dates()
  rows = tx.all<CommitmentRow>("""
    select commitment.id, species_id, variety_id, flowers_from, flowers_until, x, y, z, isolation_m
    from {access.any_commitments()}
    join {access.any_plots()} on plot.id = commitment.plot_id
    where species_id = {source.species_id} and flowers_until >= {from} and flowers_from <= {until}
      and {least_gap_to(source.square)} <= isolation_m
    order by commitment.id
    """)
  rows.map(row => (row.id, row.crop.bloom()))
}

// This is never more than the gap that place.stet allows for between two squares.
fn least_gap_to(square: Point) -> sql.Fragment<Point> {
  "greatest(abs(x - {square.x}), abs(y - {square.y}), abs(z - {square.z})) - {place.margin}"
}
