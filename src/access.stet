// Who is calling, and which rows they may reach. A statement takes each table from one of these
// functions, and the library adds the owner's condition, so a handler can't forget it.

import json { Json }
import keys
import sql { Row }
import time { Date }
import server/auth
import server/db
import server/http { MaybeStaff, SignedIn, Staff }
import server/row_ids { Id }
import server/tables
import ./api { Name }
import ./growing { Needs }
import ./place { Point }

// ## Callers

// In order of rank, since the library knows a role by its number.
pub type Role = gardener | librarian
pub Role is Json
pub Role is Row

// The first migration adds this account.
pub const first_librarian_id = 1

data TokenOwner is Row { id: Int, role: Role }

// The first librarian's token is a setting. Every other is stored, as its hash.
pub fn sign_in(request: http.SignInRequest, librarian_token: keys.Key) -> auth.SignIn<Text> {
  proof = auth.verify_key("LIBRARIAN_TOKEN", request.bearer(), librarian_token) catch e {
    return auth.key_unavailable(e)
  }

  if proof is not none {
    return auth.by_proof_lookup(proof, _ => :found("{first_librarian_id}", Int(Role.librarian)))
  }

  auth.by_hash(request.bearer(), hash => {
    owner = Accounts.whole().find_by_token<TokenOwner>("token_hash", hash) else return :unknown
    :found("{owner.id}", Int(owner.role))
  })
}

// ## Accounts

pub type Accounts {}

Accounts is tables.OfMember {
  name = "account"
  member_column = "id"
}

pub fn all_accounts(librarian: Staff<Text>) -> sql.Writable<Accounts, sql.Everyone> {
  Accounts.whole().for_staff(librarian)
}

// ## The catalog

pub type SpeciesList {}
pub data Species is Json, Row { id: Id<SpeciesList>, name: Text }

SpeciesList is tables.Unowned {
  name = "species"
  Public = Species
}

pub SpeciesList is row_ids.Table {
  Key = Int
  fn column() -> row_ids.Column { SpeciesList.whole().ids_in("id") }
}

pub fn species() -> sql.Rows<Species> { SpeciesList.readable() }

pub fn editable_species(librarian: Staff<Text>) -> sql.Writable<SpeciesList, sql.Everyone> {
  SpeciesList.whole().for_staff(librarian)
}

pub type Varieties {}

pub data Variety is Json, Row { id: Id<Varieties>, species_id: Int, name: Name, needs: Needs }

// This has the date that a librarian last gave, so it isn't Json. A reply shows a Stock instead.
pub data Entry is Row { variety: Variety, stock_harvested_on: Date }

Varieties is tables.Unowned {
  name = "variety"
  Public = Entry
  fixed = ["species_id"]
}

pub Varieties is row_ids.Table {
  Key = Int
  fn column() -> row_ids.Column { Varieties.whole().ids_in("id") }
}

pub fn varieties() -> sql.Rows<Entry> { Varieties.readable() }

pub fn editable_varieties(librarian: Staff<Text>) -> sql.Writable<Varieties, sql.Everyone> {
  Varieties.whole().for_staff(librarian)
}

// ## Plots

pub type Plots {}

// What was approved for a plot relies on these columns, so they never change.
Plots is tables.OfMember {
  name = "plot"
  member_column = "gardener_id"
  fixed = ["latitude", "longitude", "x", "y", "z", "area_m2", "opens_on", "closes_on"]
}

pub Plots is row_ids.Table {
  Key = Int
  fn column() -> row_ids.Column { Plots.whole().ids_in("id") }
}

pub fn own_plots(gardener: SignedIn<Text>) -> sql.Writable<Plots> {
  Plots.writable(gardener.owner())
}

// ## Plantings

pub type Plantings {}

Plantings is tables.OfMember {
  name = "planting"
  member_column = "gardener_id"
}

pub fn own_plantings(gardener: SignedIn<Text>) -> sql.Writable<Plantings> {
  Plantings.writable(gardener.owner())
}

// A librarian sees everyone's plantings, and a gardener only their own.
pub fn visible_plantings(user: MaybeStaff<Text>) -> sql.Rows<Plantings> {
  if user.staff is some(librarian) { return Plantings.whole().for_staff(librarian).read_only() }
  Plantings.readable(user.caller.owner())
}

pub fn delete_planting(user: MaybeStaff<Text>, id: Int) -> sql.Statement {
  if user.staff is some(librarian) {
    return "delete from {Plantings.whole().for_staff(librarian)} where id = {id}"
  }

  "delete from {own_plantings(user.caller)} where id = {id}"
}

// ## Commitments

pub type Commitments {}

Commitments is tables.OfMember {
  name = "commitment"
  member_column = "gardener_id"
}

pub fn own_commitments(gardener: SignedIn<Text>) -> sql.Writable<Commitments> {
  Commitments.writable(gardener.owner())
}

// A librarian sees everyone's commitments, and a gardener only their own.
pub fn visible_commitments(user: MaybeStaff<Text>) -> sql.Rows<Commitments> {
  if user.staff is some(librarian) { return all_commitments(librarian) }
  Commitments.readable(user.caller.owner())
}

pub fn all_commitments(librarian: Staff<Text>) -> sql.Rows<Commitments> {
  Commitments.whole().for_staff(librarian).read_only()
}

pub fn delete_commitment(user: MaybeStaff<Text>, id: Int) -> sql.Statement {
  if user.staff is some(librarian) {
    return "delete from {Commitments.whole().for_staff(librarian)} where id = {id}"
  }

  "delete from {own_commitments(user.caller)} where id = {id}"
}

// The planting that a withdrawn commitment leaves behind.
pub data Leftover is Row {
  withdrawn_commitment_id: Int,
  gardener_id: Int,
  plot_id: Int,
  species_id: Int,
  variety_id: Int,
  area_m2: growing.Area,
  sow_on: Date,
  clear_on: Date,
  flowers_from: Date,
  flowers_until: Date,
}

pub fn add_leftover(edit tx: db.Tx, user: MaybeStaff<Text>, plants: Leftover) {
  match user.staff {
    some(librarian) => tx.insert(Plantings.whole().for_staff(librarian), plants)
    none => tx.insert(own_plantings(user.caller), plants)
  }
}

// ## Warnings

pub type Warnings {}
Warnings is tables.Shared { name = "warning" }

pub data Warning is Json, Row {
  id: Int,
  variety_id: Int,  // whose seed is at risk
  at_risk_from: Date,
  at_risk_until: Date,

  // The first is there if the reader may see that commitment, and the second if it's their
  // planting.
  commitment_id: Int?,
  planting_id: Int?,
}

fn warnings_about(
  commitments: sql.Rows<Commitments>,
  plantings: sql.Rows<Plantings>,
) -> sql.Rows<Warning> {
  warnings = Warnings.rows().where_any([
    "commitment_id in (select id from {commitments})",
    "planting_id in (select id from {plantings})",
  ])
  """
    select warning.id, warning.variety_id, at_risk_from, at_risk_until,
      commitment.id as commitment_id, planting.id as planting_id
    from {warnings}
    left join {commitments} on commitment.id = warning.commitment_id
    left join {plantings} on planting.id = warning.planting_id
    """
}

pub fn own_warnings(gardener: SignedIn<Text>) -> sql.Rows<Warning> {
  warnings_about(Commitments.readable(gardener.owner()), Plantings.readable(gardener.owner()))
}

pub fn visible_warnings(user: MaybeStaff<Text>) -> sql.Rows<Warning> {
  warnings_about(visible_commitments(user), Plantings.readable(user.caller.owner()))
}

// Returns those of the commitments that have a warning.
pub fn warned(commitments: sql.Rows<Commitments>) -> sql.Rows<Commitments> {
  commitments.where(
    "exists (select 1 from {Warnings.rows()} where warning.commitment_id = commitment.id)"
  )
}

pub fn warnings_from_own_plantings(
  gardener: SignedIn<Text>,
) -> sql.Writable<Warnings, sql.Everyone> {
  warnings_from(Plantings.readable(gardener.owner()))
}

pub fn warnings_from(plantings: sql.Rows<Plantings>) -> sql.Writable<Warnings, sql.Everyone> {
  Warnings.rows().where("planting_id in (select id from {plantings})")
}

// ## Harvests

pub type Harvests {}

Harvests is tables.OfMember {
  name = "harvest"
  member_column = "gardener_id"
  refers_to = [tables.by<Commitments>("commitment_id")]
  outlives = ["commitment_id"]
  fixed = ["commitment_id", "variety_id", "ripe_on"]
}

pub fn own_harvests(gardener: SignedIn<Text>) -> sql.Writable<Harvests> {
  Harvests.writable(gardener.owner())
}

// A librarian sees everyone's harvests, and a gardener only their own.
pub fn visible_harvests(user: MaybeStaff<Text>) -> sql.Rows<Harvests> {
  if user.staff is some(librarian) { return all_harvests(librarian).read_only() }
  Harvests.readable(user.caller.owner())
}

pub fn all_harvests(librarian: Staff<Text>) -> sql.Writable<Harvests, sql.Everyone> {
  Harvests.whole().for_staff(librarian)
}

// ## Past pollen
// No reply shows these two tables. past_pollen.stet says what goes in them.

pub type RemovedCrops {}
RemovedCrops is tables.Shared { name = "removed_crop" }

pub data LeavingCrop is Row {
  plot_id: Int,
  species_id: Int,
  variety_id: Int?,
  flowers_from: Date,
  flowers_until: Date,
  isolation_m: Int?,
}

// Each is saved with its plot's square, and nothing of whose it was.
pub fn add_removed_crops(crops: sql.Rows<LeavingCrop>) -> sql.Statement {
  """
    insert into {RemovedCrops.rows()} (
      species_id, variety_id, flowers_from, flowers_until, x, y, z, isolation_m)
    select species_id, variety_id, flowers_from, flowers_until, x, y, z, isolation_m
    from {crops} join {any_plots()} on plot.id = plot_id
    """
}

pub type PastRisks {}

PastRisks is tables.OfMember {
  name = "past_risk"
  member_column = "gardener_id"
  refers_to = [tables.by<Plots>("plot_id")]
  outlives = ["plot_id"]
}

pub data PastRisk is Row {
  gardener_id: Int,
  plot_id: Int,
  variety_id: Int,
  at_risk_from: Date,
  at_risk_until: Date,
}

pub fn own_past_risks(gardener: SignedIn<Text>) -> sql.Rows<PastRisks> {
  PastRisks.readable(gardener.owner())
}

pub fn add_past_risks(user: MaybeStaff<Text>, risks: sql.Rows<PastRisk>) -> sql.Statement {
  if user.staff is some(librarian) {
    return """
      insert into {PastRisks.whole().for_staff(librarian)} (
        gardener_id, plot_id, variety_id, at_risk_from, at_risk_until)
      select gardener_id, plot_id, variety_id, at_risk_from, at_risk_until from {risks}
      """
  }

  """
    insert into {PastRisks.writable(user.caller.owner())} (
      plot_id, variety_id, at_risk_from, at_risk_until)
    select plot_id, variety_id, at_risk_from, at_risk_until from {risks}
    """
}

// ## Other gardeners' rows
// This is all else that one gardener's request can reach of another's. What's read leaves out who
// the gardener is, and the plot's name, address and coordinates. package.stet keeps each function
// to the one module that needs it.

pub data AnyPlot is Row { id: Int, square: Point }

pub data AnyPlanting is Row {
  plot_id: Int,
  species_id: Int,
  variety_id: Int?,
  flowers_from: Date,
  flowers_until: Date,
}

pub data AnyCommitment is Row {
  id: Int,
  plot_id: Int,
  species_id: Int,
  variety_id: Int,
  flowers_from: Date,
  flowers_until: Date,
  isolation_m: Int,
}

pub fn any_plots() -> sql.Rows<AnyPlot> { Plots.whole().any_owner_read<AnyPlot>("true") }

pub fn any_plantings() -> sql.Rows<AnyPlanting> {
  Plantings.whole().any_owner_read<AnyPlanting>("true")
}

pub fn any_commitments() -> sql.Rows<AnyCommitment> {
  Commitments.whole().any_owner_read<AnyCommitment>("true")
}

pub fn any_removed_crops() -> sql.Rows<RemovedCrops> { RemovedCrops.rows().read_only() }

pub data AnyHarvest is Row { commitment_id: Int?, variety_id: Int, ripe_on: Date, status: Text }
pub data AnyRenewal is Row { id: Int, variety_id: Int, ripe_on: Date }

pub fn any_harvests() -> sql.Rows<AnyHarvest> {
  Harvests.whole().any_owner_read<AnyHarvest>("true")
}

pub fn any_renewals() -> sql.Rows<AnyRenewal> {
  Commitments.whole().any_owner_read<AnyRenewal>("true")
}

// The harvests of the seed that a gardener's planting has warned. They're the only rows of
// another's that a gardener's request can change.
pub fn harvests_warned_by(
  gardener: SignedIn<Text>,
  planting_id: Int,
) -> sql.Writable<Harvests, sql.Everyone> {
  warnings = warnings_from_own_plantings(gardener).where("planting_id = {planting_id}")
  Harvests.whole().shared().where("commitment_id in (select warning.commitment_id from {warnings})")
}
