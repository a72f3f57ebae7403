// The library's species and varieties, which a librarian keeps and anyone who's signed in may read.
import error
import json { Json }
import time { Date }
import unicode
import server/db { Page, Tx }
import server/http { Created, SignedIn, Staff }
import server/row
import server/verbs { Verbs }
import ./access { Entry, Species, Variety }
import ./api { Name, NewName, Paging }
import ./growing { Needs }
import ./stock { Filter, Stock }

pub fn add_routes(edit router: http.Router<Text>) {
  router.read("GET /species", list_species)
  router.change("POST /species", create_species)
  router.read("GET /varieties", list_varieties)
  router.change("POST /varieties", create_variety)
  router.change("PATCH /varieties/:id", change_variety)
}

fn list_species(_: SignedIn<Text>, paging: Paging) -> Page<Species> {
  db.page<Species>(access.species(), "name", paging.page())
}

data NewSpecies is Json { name: NewName }

// A species that was entered twice would hide crosses, so names that differ only in case, spacing
// or invisible characters have the same key.
fn species_key(name: Str) -> Text {
  visible = unicode.split_where(name, c => api.is_invisible(c))
  unicode.name_key(visible.join(""))
}

fn create_species(librarian: Staff<Text>, edit tx: Tx, new: NewSpecies) -> Created<Species> {
  // This goes by the names, since a stored key may have been made by an earlier rule.
  name_key = species_key(new.name)
  listed = tx.all<Text>("select name from {access.species()}")
  if listed.any(name => species_key(name) == name_key) {
    fail error.conflict("That species is already listed.", code: "name_taken")
  }

  Created(row.required(tx.execute_one<Species>("""
    insert into {access.editable_species(librarian)} (name, name_key)
    values ({new.name}, {name_key})
    returning *
    """)))
}

fn list_varieties(_: SignedIn<Text>, filter: Filter, paging: Paging) -> Page<Stock> {
  db.page<Stock>(filter.stocks(api.today()), "stock_harvested_on, id", paging.page())
}

data NewVariety is Json { species_id: Int, name: NewName, stock_harvested_on: Date, needs: Needs }

fn create_variety(librarian: Staff<Text>, edit tx: Tx, new: NewVariety) -> Created<Stock> {
  species = error.found(tx.find<Species>(access.species(), new.species_id))
  check_stock_date(new.stock_harvested_on)
  needs = new.needs
  id = row.required(tx.execute_one<Int>("""
    insert into {access.editable_varieties(librarian)} (
      species_id, name, stock_harvested_on, min_plants, area_per_plant_m2,
      days_to_first_flower, days_to_last_flower, days_to_maturity, isolation_m)
    values (
      {species.id}, {new.name}, {new.stock_harvested_on}, {needs.min_plants},
      {needs.area_per_plant_m2}, {needs.days_to_first_flower}, {needs.days_to_last_flower},
      {needs.days_to_maturity}, {needs.isolation_m})
    returning id
    """))
  Created(stock_of(edit tx, id))
}

fn stock_of(edit tx: Tx, variety_id: Int) -> Stock {
  row.required(tx.find<Stock>(stock.as_of(api.today()), variety_id))
}

data Changeable is Json { name: Name, stock_harvested_on: Date, needs: Needs }

fn change_variety(
  librarian: Staff<Text>,
  edit tx: Tx,
  id: Int,
  patch: http.Patch<Changeable>,
) -> Stock {
  before = error.found(tx.find<Entry>(access.varieties(), id))
  Changeable { name, stock_harvested_on, needs } = patch.applied_to(Changeable {
    name: before.variety.name,
    stock_harvested_on: before.stock_harvested_on,
    needs: before.variety.needs,
  })

  if name != before.variety.name { api.check_new_name(name) }
  check_stock_date(stock_harvested_on)

  // New needs could make a commitment unsafe after it was approved.
  if needs != before.variety.needs and is_being_renewed(edit tx, librarian, id) {
    fail error.conflict("That variety has commitments that aren't ripe yet.", code: "in_use")
  }

  after = Entry { variety: Variety { ..copy before.variety, name, needs }, stock_harvested_on }
  tx.save(access.editable_varieties(librarian), before, after)
  stock_of(edit tx, id)
}

fn is_being_renewed(edit tx: Tx, librarian: Staff<Text>, variety_id: Int) -> Bool {
  tx.one<Int>("""
    select id from {access.all_commitments(librarian)}
    where variety_id = {variety_id} and ripe_on >= {api.today()} limit 1
    """)
    is not none
}

// A mistyped year would keep a variety at one end of every list of offers.
fn check_stock_date(harvested_on: Date) {
  if harvested_on > api.today() { fail api.invalid("stock_harvested_on", "is in the future") }
  if harvested_on < api.earliest_date { fail api.invalid("stock_harvested_on", "is before 1900") }
}
