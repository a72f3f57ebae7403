// A gardener reports the seed that a commitment bore, and a librarian decides whether it's good.
import error
import json { Json }
import sql { Row }
import time { Date }
import server/db { Page, Tx }
import server/http { Created, MaybeStaff, Reply, SignedIn }
import server/row
import server/verbs { Verbs }
import ./access
import ./api { Paging }

pub fn add_routes(edit router: http.Router<Text>) {
  router.read("GET /harvests", list_harvests)
  router.change("POST /commitments/:id/harvest", report)
}

type Status = pending | accepted | rejected
Status is Json
Status is Row

// It has all that a decision needs, since it outlasts its commitment. It has nothing of its plot.
data Harvest is Json, Row {
  id: Int,
  commitment_id: Int?,
  gardener_id: Int,
  variety_id: Int,
  plants: Int,  // that bore seed
  ripe_on: Date,
  at_risk: Bool,
  status: Status,
}

data Filter { status: Status? = none, variety_id: Int? = none }
Filter is http.Query { null_is_none = false }

fn list_harvests(user: MaybeStaff<Text>, filter: Filter, paging: Paging) -> Page<Harvest> {
  var rows = access.visible_harvests(user)
  if filter.status is some(status) { rows = rows.where("status = {status}") }
  if filter.variety_id is some(id) { rows = rows.where("variety_id = {id}") }
  db.page<Harvest>(rows, "id desc", paging.page())
}

data Report is Json { plants: Int }
data SeedCrop is Row { id: Int, variety_id: Int, plants: Int, ripe_on: Date }
data Reported { harvest: Harvest, is_new: Bool }

Reported is Reply {
  fn respond(take self) -> http.Response {
    if @is_new { Created(@harvest).respond() } else { Reply.respond(@harvest) }
  }
}

fn report(gardener: SignedIn<Text>, edit tx: Tx, id: Int, body: http.Later<Report>) -> Reported {
  crop = error.found(tx.find<SeedCrop>(access.own_commitments(gardener), id))
  plants = body.read().plants
  if plants < 0 or plants > crop.plants {
    fail api.invalid("plants", "isn't between 0 and the commitment's plants")
  }

  if api.today() < crop.ripe_on {
    fail error.conflict("That seed isn't ripe yet.", code: "not_ripe")
  }

  harvests = access.own_harvests(gardener)
  before = tx.one<Harvest>("select * from {harvests} where commitment_id = {id}")
    else return Reported { harvest: add(edit tx, gardener, crop, plants), is_new: true }

  corrected = Harvest { ..before, plants }
  tx.save(harvests, before, corrected)
  Reported { harvest: corrected, is_new: false }
}

fn add(edit tx: Tx, gardener: SignedIn<Text>, crop: SeedCrop, plants: Int) -> Harvest {
  at_risk = tx.find<SeedCrop>(access.own_warned_commitments(gardener), crop.id) is not none
  row.required(tx.execute_one<Harvest>("""
    insert into {access.own_harvests(gardener)} (
      commitment_id, variety_id, plants, ripe_on, at_risk, status)
    values ({crop.id}, {crop.variety_id}, {plants}, {crop.ripe_on}, {at_risk}, {Status.pending})
    returning *
    """))
}
