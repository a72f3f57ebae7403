// A gardener reports the seed that a commitment bore, and a librarian decides whether it's good.
import error
import json { Json }
import sql { Row }
import time { Date }
import server/db { Page, Tx }
import server/http { Created, MaybeStaff, Reply, SignedIn, Staff }
import server/row
import server/verbs { Verbs }
import ./access { Commitments, Harvests, Variety }
import ./api { Paging }

pub fn add_routes(edit router: http.Router<Text>) {
  router.read("GET /harvests", list_harvests)
  router.change("POST /commitments/:id/harvest", report)
  router.change("POST /harvests/:id/decision", decide)
}

type Status = pending | accepted | rejected
Status is Json
Status is Row

// It has all that a decision needs, since it outlasts its commitment. It has nothing of its plot.
data Harvest is Json, Row {
  id: Int,
  commitment_id: Int?,
  gardener_id: Int,
  variety_id: Int,
  plants: Int,  // that bore seed
  ripe_on: Date,
  at_risk: Bool,
  status: Status,
}

data Filter { status: Status? = none, variety_id: Int? = none }
Filter is http.Query { null_is_none = false }

fn list_harvests(user: MaybeStaff<Text>, filter: Filter, paging: Paging) -> Page<Harvest> {
  var rows = access.visible_harvests(user)
  if filter.status is some(status) { rows = rows.where("status = {status}") }
  if filter.variety_id is some(id) { rows = rows.where("variety_id = {id}") }
  db.page<Harvest>(rows, "id desc", paging.page())
}

data Report is Json { plants: Int }
data SeedCrop is Row { id: Int, variety_id: Int, plants: Int, ripe_on: Date }
data Reported { harvest: Harvest, is_new: Bool }

Reported is Reply {
  fn respond(take self) -> http.Response {
    if @is_new { Created(@harvest).respond() } else { Reply.respond(@harvest) }
  }
}

fn report(gardener: SignedIn<Text>, edit tx: Tx, id: Int, body: http.Later<Report>) -> Reported {
  crop = error.found(tx.find<SeedCrop>(access.own_commitments(gardener), id))
  plants = body.read().plants
  if plants < 0 or plants > crop.plants {
    fail api.invalid("plants", "isn't between 0 and the commitment's plants")
  }

  if api.today() < crop.ripe_on {
    fail error.conflict("That seed isn't ripe yet.", code: "not_ripe")
  }

  harvests = access.own_harvests(gardener)
  before = tx.one<Harvest>("select * from {harvests} where commitment_id = {id}")
    else return Reported { harvest: add(edit tx, gardener, crop, plants), is_new: true }

  if before.status != :pending {
    fail error.conflict("A librarian has decided that harvest.", code: "decided")
  }

  corrected = Harvest { ..before, plants }
  tx.save(harvests, before, corrected)
  Reported { harvest: corrected, is_new: false }
}

fn add(edit tx: Tx, gardener: SignedIn<Text>, crop: SeedCrop, plants: Int) -> Harvest {
  warned = access.warned(access.own_commitments(gardener).read_only())
  at_risk = tx.find<SeedCrop>(warned, crop.id) is not none
  row.required(tx.execute_one<Harvest>("""
    insert into {access.own_harvests(gardener)} (
      commitment_id, variety_id, plants, ripe_on, at_risk, status)
    values ({crop.id}, {crop.variety_id}, {plants}, {crop.ripe_on}, {at_risk}, {Status.pending})
    returning *
    """))
}

data Decision is Json { accept: Bool, despite_warnings: Bool = false }
type Refusal = too_few_plants | at_risk

fn Harvest.decided(self, decision: Decision, variety: Variety) -> Harvest {
  claim if not decision.accept {
    succeeds and result == Harvest { ..self, status: :rejected }
  } else if @plants < variety.needs.min_plants {
    fails Refusal.too_few_plants
  } else if @at_risk and not decision.despite_warnings {
    fails Refusal.at_risk
  } else {
    succeeds and result == Harvest { ..self, status: :accepted }
  }

  // The library never takes in seed from too few plants, or seed that may be crossed unawares.
  claim if succeeds and result.status == :accepted {
    decision.accept
      and result.plants >= variety.needs.min_plants
      and (decision.despite_warnings or not result.at_risk)
  }

  if not decision.accept { return Harvest { ..self, status: :rejected } }
  if @plants < variety.needs.min_plants { fail Refusal.too_few_plants }
  if @at_risk and not decision.despite_warnings { fail Refusal.at_risk }
  Harvest { ..self, status: :accepted }
}

fn decide(librarian: Staff<Text>, edit tx: Tx, id: Int, decision: Decision) -> Harvest {
  harvests = access.all_harvests(librarian)
  before = error.found(tx.find<Harvest>(harvests, id))
  variety = row.required(tx.find<Variety>(access.varieties(), before.variety_id))
  after = before.decided(decision, variety) catch reason { fail explain(reason) }
  tx.save(harvests, before, after)
  after
}

fn explain(reason: Refusal) -> error.Error {
  match reason {
    :too_few_plants => error.conflict("That's under the variety's minimum.", code: "too_few_plants")
    :at_risk =>
      error.conflict("That seed may be crossed, so it needs despite_warnings.", code: "at_risk")
  }
}

// Marks the harvests that a gardener's new planting has warned as at risk, and has those that were
// accepted decided again.
pub fn reopen_warned(edit tx: Tx, gardener: SignedIn<Text>, planting_id: Int) {
  tx.execute("""
    update {access.harvests_warned_by(gardener, planting_id)}
    set at_risk = true, status = case status when 'accepted' then 'pending' else status end
    """)
}

// Seed can only be warned while its commitment is there. So once it has a harvest, that commitment
// isn't its gardener's to remove.
pub fn refuse_if_harvested(edit tx: Tx, gardener: SignedIn<Text>, leaving: sql.Rows<Commitments>) {
  refuse_if_any(edit tx, access.own_harvests(gardener).read_only(), leaving)
}

// Even a librarian has to decide the harvest first.
pub fn refuse_if_pending(edit tx: Tx, librarian: Staff<Text>, leaving: sql.Rows<Commitments>) {
  pending = access.all_harvests(librarian).read_only().where("status = {Status.pending}")
  refuse_if_any(edit tx, pending, leaving)
}

fn refuse_if_any(edit tx: Tx, harvests: sql.Rows<Harvests>, leaving: sql.Rows<Commitments>) {
  found = tx.one<Int>("""
    select harvest.id from {harvests} join {leaving} on commitment.id = harvest.commitment_id limit 1
    """)
  if found is not none {
    fail error.conflict(
      "Only a librarian may remove a commitment that has a harvest, once that's decided.",
      code: "has_harvest",
    )
  }
}
