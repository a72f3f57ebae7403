// Removing a planting, a commitment, or a plot with its crops. Each goes in the same order: refuse
// it if something has to stay, keep what the crops have done so far, and delete them. Every step
// takes the rows that are `leaving`. past_pollen.stet says what's kept, and why.
import error
import sql
import time { Date }
import server/db { Tx }
import server/http { MaybeStaff, SignedIn }
import server/verbs { Verbs }
import ./access { Commitments, Leftover }
import ./api
import ./harvests
import ./past_pollen
import ./sites
import ./warnings

pub fn add_routes(edit router: http.Router<Text>) {
  router.change("DELETE /plantings/:id", remove_planting)
  router.change("DELETE /commitments/:id", withdraw)
  router.change("DELETE /plots/:id", remove_plot)
}

fn remove_planting(user: MaybeStaff<Text>, edit tx: Tx, id: Int) {
  today = api.today()
  leaving = access.visible_plantings(user).where("id = {id}")
  warnings.end(edit tx, leaving, today)
  if not is_clearing_a_mistake(edit tx, user, id) {
    past_pollen.keep_plantings(edit tx, leaving, today)
  }

  tx.must_change(access.delete_planting(user, id))
}

// A planting that a librarian removes from someone else's plot is taken never to have grown.
fn is_clearing_a_mistake(edit tx: Tx, user: MaybeStaff<Text>, planting_id: Int) -> Bool {
  if user.staff is none { return false }
  own = access.own_plantings(user.caller)
  tx.one<Int>("select id from {own} where id = {planting_id}") is none
}

fn withdraw(user: MaybeStaff<Text>, edit tx: Tx, id: Int) {
  today = api.today()
  leaving = access.visible_commitments(user).where("id = {id}")
  match user.staff {
    some(librarian) => harvests.refuse_if_pending(edit tx, librarian, leaving)
    none => check_gardener_may_remove(edit tx, user.caller, leaving, today)
  }

  // Plants that are in the ground go on shedding pollen, so they stay on record as a planting,
  // until someone removes that. It needs no warnings, as it threatens no more than it did.
  match still_growing(edit tx, leaving, today) {
    some(plants) => access.add_leftover(edit tx, user, plants)
    none => past_pollen.keep_commitments(edit tx, leaving, today)
  }

  past_pollen.keep_days_at_risk(edit tx, user, leaving, today)
  tx.must_change(access.delete_commitment(user, id))
}

fn still_growing(edit tx: Tx, commitment: sql.Rows<Commitments>, today: Date) -> Leftover? {
  tx.one<Leftover>("""
    select *, id as withdrawn_commitment_id, ripe_on as clear_on
    from {commitment} where {today} between sow_on and ripe_on
    """)
}

// Only its own gardener removes a plot, so a librarian has no more say here than anyone else.
fn remove_plot(gardener: SignedIn<Text>, edit tx: Tx, id: Int) {
  today = api.today()
  ground = sites.own_ground(edit tx, gardener, id)
  if not sites.crops_of(edit tx, gardener, ground, since: today).is_empty() {
    fail error.conflict("That plot has crops that aren't over.", code: "in_use")
  }

  commitments = access.own_commitments(gardener).read_only().where("plot_id = {id}")
  plantings = access.own_plantings(gardener).read_only().where("plot_id = {id}")
  check_gardener_may_remove(edit tx, gardener, commitments, today)

  // The crops are over and none of the commitments is warned. So there are no plants to leave
  // behind, no warnings to end and no days at risk.
  past_pollen.keep_commitments(edit tx, commitments, today)
  past_pollen.keep_plantings(edit tx, plantings, today)
  tx.must_change("delete from {access.own_plots(gardener)} where id = {id}")
}

fn check_gardener_may_remove(
  edit tx: Tx,
  gardener: SignedIn<Text>,
  leaving: sql.Rows<Commitments>,
  today: Date,
) {
  warnings.refuse_if_ripe_and_warned(edit tx, leaving, today)
  harvests.refuse_if_harvested(edit tx, gardener, leaving)
}
