// A gardener commits to renewing a variety. There's only a commitment if it was approved.
import error
import json { Json }
import sql { Row }
import time { Date }
import server/db { Page, Tx }
import server/http { Created, MaybeStaff, SignedIn }
import server/row
import server/verbs { Verbs }
import ./access { Variety }
import ./api { Paging }
import ./growing { Area, PlantCount }
import ./past_pollen
import ./plots
import ./renewal { Approval, Refusal, Site }
import ./sites

pub fn add_routes(edit router: http.Router<Text>) {
  router.read("GET /commitments", list_commitments)
  router.change("POST /commitments", create_commitment)
}

data Commitment is Json, Row {
  id: Int,
  gardener_id: Int,
  plot_id: Int,
  variety_id: Int,
  plants: Int,
  area_m2: Area,
  isolation_m: Int,
  sow_on: Date,
  flowers_from: Date,
  flowers_until: Date,
  ripe_on: Date,
}

fn list_commitments(user: MaybeStaff<Text>, paging: Paging) -> Page<Commitment> {
  db.page<Commitment>(access.visible_commitments(user), "id", paging.page())
}

data NewCommitment is Json {
  plot_id: Int,
  variety_id: Int,
  sow_on: Date,
  plants: PlantCount? = none,  // the variety's minimum, if it's left out
}

fn create_commitment(
  gardener: SignedIn<Text>,
  edit tx: Tx,
  new: NewCommitment,
) -> Created<Commitment> {
  today = api.today()
  ground = sites.own_ground(edit tx, gardener, new.plot_id)
  variety = error.found(tx.find<Variety>(access.varieties(), new.variety_id))
  since = sites.first_day_to_load(new.sow_on, today)
  plot = sites.calendar_of(edit tx, gardener, ground, today, since)
  var neighbors = sites.neighbors_of(edit tx, ground, [variety], since)
  is_sown = new.sow_on < today
  if is_sown {
    neighbors += past_pollen.warned_of(edit tx, gardener, ground, variety, since)
  }

  site = Site { plot, square: ground.square, neighbors }
  proposal = sites.proposal_for(variety, new.plants else variety.needs.min_plants)
  approval = renewal.approve(site, proposal, new.sow_on.day_number()) catch reason {
    fail explain(reason, is_sown)
  }

  Created(save(edit tx, gardener, ground.id, approval))
}

// These say nothing of whose crop is in the way, or where it is.
fn explain(reason: Refusal, is_sown: Bool) -> error.Error {
  advice: Literal = if is_sown { advice_on_sown_seed } else { "" }
  match reason {
    :bad_sowing_day =>
      api.invalid("sow_on", "isn't between 60 days before today and 365 days after")
    :already_over => api.invalid("sow_on", "would put the ripe day before today")
    :too_many_crops => plots.too_many_crops(advice)
    :too_few_plants =>
      error.conflict("That's under the variety's minimum.{advice}", code: "too_few_plants")
    :out_of_season =>
      error.conflict("The seed wouldn't ripen within the season.{advice}", code: "out_of_season")
    :no_room => error.conflict(
      "The plot can't hold that many plants on those dates.{advice}",
      code: "no_room",
    )
    :would_cross =>
      error.conflict("A relative flowers too close on those dates.{advice}", code: "would_cross")
  }
}

// A refusal saves nothing, so the library wouldn't know of plants that go on growing. This follows
// the refusal's own sentence, so it begins with a space.
const advice_on_sown_seed: Literal =
  " If these plants are in the ground, register them as a planting, so that neighbors are warned."

fn save(edit tx: Tx, gardener: SignedIn<Text>, plot_id: Int, approval: Approval) -> Commitment {
  (crop, bloom) = (approval.crop, approval.bloom)
  (sow_on, ripe_on) = crop.in_ground.dates()
  (flowers_from, flowers_until) = bloom.flowering.dates()
  row.required(tx.execute_one<Commitment>("""
    insert into {access.own_commitments(gardener)} (
      plot_id, species_id, variety_id, plants, area_m2, isolation_m,
      sow_on, flowers_from, flowers_until, ripe_on)
    values (
      {plot_id}, {bloom.species_id}, {bloom.variety_id}, {approval.plants}, {crop.area},
      {bloom.isolation_m}, {sow_on}, {flowers_from}, {flowers_until}, {ripe_on})
    returning *
    """))
}
