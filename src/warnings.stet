// A planting that threatens a commitment is accepted, since the library can't forbid it and needs
// to know of it. Both gardeners are warned instead. A commitment is only approved if nothing
// threatens it, so new plantings are the only source of warnings.
import error
import sql { Row }
import time { Date }
import server/db { Page, Tx }
import server/http { MaybeStaff, SignedIn }
import server/verbs { Verbs }
import ./access { Commitments, Plantings, Warning }
import ./api { Paging }
import ./crossing { Bloom }
import ./harvests
import ./sites

pub fn add_routes(edit router: http.Router<Text>) { router.read("GET /warnings", list_warnings) }

data Filter is http.Query { commitment_id: Int? = none }

fn list_warnings(user: MaybeStaff<Text>, filter: Filter, paging: Paging) -> Page<Warning> {
  var rows = access.visible_warnings(user)
  if filter.commitment_id is some(id) { rows = rows.where("commitment_id = {id}") }
  db.page<Warning>(rows, "id desc", paging.page())
}

data NewWarning is Row {
  commitment_id: Int,
  planting_id: Int,
  variety_id: Int,
  at_risk_from: Date,
  at_risk_until: Date,
}

// Whether this warns the commitment with this id of a real threat, on just the days that it lasts.
spec fn NewWarning.tells_of(self, source: Bloom, id: Int, target: Bloom) -> Bool {
  @commitment_id == id
    and target.variety_id == some(@variety_id)
    and crossing.is_in_reach(source, target)
    and @at_risk_from.day_number() == max(source.flowering.first, target.flowering.first)
    and @at_risk_until.day_number() == min(source.flowering.last, target.flowering.last)
    and @at_risk_from.day_number() <= @at_risk_until.day_number()
}

fn warnings_for(planting_id: Int, source: Bloom, commitments: [(Int, Bloom)]) -> List<NewWarning> {
  // Each commitment that's threatened is warned, and there are no other warnings.
  claim every near in commitments {
    if crossing.threat(source, near.1) is not none {
      any warning in result { warning.tells_of(source, near.0, near.1) }
    }
  }

  claim every warning in result {
    warning.planting_id == planting_id
      and any near in commitments { warning.tells_of(source, near.0, near.1) }
  }

  claim result.size == commitments.count(near => crossing.threat(source, near.1) is not none)

  var raised = List<NewWarning>()
  for (commitment_id, target) in commitments {
    days = crossing.threat(source, target) else continue
    (at_risk_from, at_risk_until) = days.dates()
    variety_id = target.variety_id else panic("a commitment is to one of the library's varieties")
    raised.push(NewWarning { commitment_id, planting_id, variety_id, at_risk_from, at_risk_until })
  }

  raised
}

// Saves a warning for each commitment that a new planting threatens, and returns them as its
// gardener sees them. The seed may have been harvested already, if the planting is registered late.
pub fn raise(
  edit tx: Tx,
  gardener: SignedIn<Text>,
  planting_id: Int,
  source: Bloom,
) -> List<Warning> {
  raised = warnings_for(planting_id, source, sites.commitments_near(edit tx, source))
  _ = tx.insert_all(access.warnings_from_own_plantings(gardener), raised)
  if not raised.is_empty() { harvests.reopen_warned(edit tx, gardener, planting_id) }

  tx.all<Warning>("""
    select * from {access.own_warnings(gardener)} where planting_id = {planting_id} order by id
    """)
}

// Taking a planting away ends its threat, but can't call back pollen that it has shed already. So a
// warning that has begun stays, and ends today.
pub fn end(edit tx: Tx, leaving: sql.Rows<Plantings>, today: Date) {
  warnings = access.warnings_from(leaving)
  tx.execute("delete from {warnings} where at_risk_from > {today}")
  tx.execute("update {warnings} set at_risk_until = {today} where at_risk_until > {today}")
}

// A commitment's warnings go with it, and they're all that tells the librarian that its seed may be
// crossed.
pub fn refuse_if_ripe_and_warned(edit tx: Tx, leaving: sql.Rows<Commitments>, today: Date) {
  warned = access.warned(leaving)
  if tx.one<Int>("select id from {warned} where ripe_on <= {today} limit 1") is not none {
    fail error.conflict(
      "Only a librarian may remove a ripe commitment that has a warning.",
      code: "has_warning",
    )
  }
}
