// A gardener's planting plan: what they grow for the table, and not to renew the library's seed.
import error
import format
import json { Json }
import sql { Row }
import time { Date }
import server/db { Page, Tx }
import server/http { Created, MaybeStaff, SignedIn }
import server/rate
import server/row
import server/verbs { Verbs }
import ./access { Species, Variety, Warning }
import ./api { Paging }
import ./calendar { Crop, Span }
import ./crossing { Bloom }
import ./growing { Area }
import ./plots
import ./sites
import ./warnings

pub fn add_routes(edit router: http.Router<Text>) {
  router.read("GET /plantings", list_plantings)
  router.change("POST /plantings", create_planting)
}

data Planting is Json, Row {
  id: Int,
  gardener_id: Int,
  plot_id: Int,
  species_id: Int,
  variety_id: Int?,
  area_m2: Area,
  sow_on: Date,
  clear_on: Date,
  flowers_from: Date,
  flowers_until: Date,
}

data Filter { species_id: Int? = none, flowering_on: Date? = none }
Filter is http.Query { null_is_none = false }

fn list_plantings(user: MaybeStaff<Text>, filter: Filter, paging: Paging) -> Page<Planting> {
  var rows = access.visible_plantings(user)
  if filter.species_id is some(id) { rows = rows.where("species_id = {id}") }
  if filter.flowering_on is some(day) {
    // Nothing is sown that early, and Postgres would refuse a day in the year 0.
    rows = rows.where(
      if day < api.earliest_date { "false" } else { "{day} between flowers_from and flowers_until" }
    )
  }

  db.page<Planting>(rows, "id", paging.page())
}

// What's left out is taken at its most harmful: a variety that the library doesn't have, which
// flowers for as long as it's in the ground.
data NewPlanting is Json {
  plot_id: Int,
  species_id: Int,
  variety_id: Int? = none,
  area_m2: Area,
  sow_on: Date,
  clear_on: Date,
  flowers_from: Date? = none,
  flowers_until: Date? = none,
}

data Planted is Json { planting: format.Flat<Planting>, warnings: List<Warning> }

// A warning can outlast its planting, so the quota on crops doesn't limit how many there are. This
// caller's rate limit does.
check Planter { gardener: SignedIn<Text> }

Planter is verbs.Caller<Text> {
  checks = []

  fn enter(by: SignedIn<Text>, _request: http.Request) {
    rate.enforce(rate.Rate { name: "plantings", n: 1_000, per: 1h }, by.id)
  }

  fn admit(take by: SignedIn<Text>, _given: (), edit _tx: verbs.NoDatabase) -> Planter {
    Planter { gardener: by }
  }
}

fn create_planting(planter: Planter, edit tx: Tx, new: NewPlanting) -> Created<Planted> {
  gardener = planter.gardener
  today = api.today()
  (flowers_from, flowers_until) = checked_flowering(new, today)
  ground = sites.own_ground(edit tx, gardener, new.plot_id)
  check_species(edit tx, new)

  others = sites.crops_of(edit tx, gardener, ground, since: min(new.sow_on, today))
  check_crop_quota(others, today)
  crop = Crop { in_ground: Span.of_dates(new.sow_on, new.clear_on), area: new.area_m2 }
  if not calendar.fits(crop, others, ground.area_m2) {
    fail error.conflict("The plot hasn't that much room on those dates.", code: "no_room")
  }

  planting = row.required(tx.execute_one<Planting>("""
    insert into {access.own_plantings(gardener)} (
      plot_id, species_id, variety_id, area_m2, sow_on, clear_on, flowers_from, flowers_until)
    values (
      {ground.id}, {new.species_id}, {new.variety_id}, {new.area_m2}, {new.sow_on}, {new.clear_on},
      {flowers_from}, {flowers_until})
    returning *
    """))
  bloom = Bloom {
    species_id: new.species_id,
    variety_id: new.variety_id,
    flowering: Span.of_dates(flowers_from, flowers_until),
    square: ground.square,
    isolation_m: none,
  }

  raised = warnings.raise(edit tx, gardener, planting.id, bloom)
  Created(Planted { planting: format.Flat(planting), warnings: raised })
}

// A planting may be in the ground already, but it can't be over.
fn checked_flowering(new: NewPlanting, today: Date) -> (Date, Date) {
  if new.sow_on < api.earliest_date { fail api.invalid("sow_on", "is before 1900") }
  if new.clear_on < new.sow_on { fail api.invalid("clear_on", "is before sow_on") }
  if new.clear_on < today { fail api.invalid("clear_on", "is in the past") }

  (from, until) = (new.flowers_from else new.sow_on, new.flowers_until else new.clear_on)
  if from < new.sow_on or from > new.clear_on {
    fail api.invalid("flowers_from", "isn't between sow_on and clear_on")
  }

  if until < from or until > new.clear_on {
    fail api.invalid("flowers_until", "isn't between flowers_from and clear_on")
  }

  (from, until)
}

fn check_species(edit tx: Tx, new: NewPlanting) {
  _ = error.found(tx.find<Species>(access.species(), new.species_id))
  variety_id = new.variety_id else return
  if error.found(tx.find<Variety>(access.varieties(), variety_id)).species_id != new.species_id {
    fail api.invalid("variety_id", "is of another species")
  }
}

// A commitment meets the same quota in `renewal.approve`.
fn check_crop_quota(crops: [Crop], today: Date) {
  if calendar.is_at_quota(crops, today.day_number()) { fail plots.too_many_crops() }
}
