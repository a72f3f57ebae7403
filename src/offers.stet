// The varieties that a gardener could safely renew, with the oldest stock first.
import error
import json { Json }
import tasks
import time { Date }
import server/db { Page, Tx }
import server/http { SignedIn }
import server/verbs { Verbs }
import ./access { Variety }
import ./api
import ./calendar { Calendar }
import ./crossing { Bloom }
import ./renewal { Site }
import ./sites { Ground }

pub fn add_routes(edit router: http.Router<Text>) { router.query("GET /offers", list_offers) }

// Each offer stands alone, so taking one may rule out others.
data Offer is Json { variety: Variety, plots: List<Opening> }
data Opening is Json { plot_id: Int, sow_on: Date, ripe_on: Date }

type PageSize = Int where 1 <= it <= 100
data Wanted is http.Query { after: Cursor? = none, limit: PageSize = 100 }

fn list_offers(gardener: SignedIn<Text>, edit tx: Tx, wanted: Wanted) -> Page<Offer> {
  today = api.today()
  varieties = oldest_first(edit tx, wanted.after)
  var gardens = List<Garden>()
  for ground in tx.all<Ground>("select * from {access.own_plots(gardener)} order by id") {
    plot = sites.calendar_of(edit tx, gardener, ground, today)
    neighbors = sites.neighbors_of(edit tx, ground, varieties, today)
    gardens.push(Garden { ground, plot, by_species: neighbors.group_by(crop => crop.species_id) })
  }

  var items = List<Offer>()
  for variety in varieties {
    // A large catalog in a crowded town would otherwise run past a request's CPU limit.
    if not tasks.yield_now() { fail error.stopped("the search for offers was stopped") }

    plots = gardens.filter_map(garden => garden.opening_for(variety))
    if plots.is_empty() { continue }
    if items.size == wanted.limit {
      return Page { next: "{Cursor.at(items[items.size - 1].variety)}", items }
    }

    items.push(Offer { variety, plots })
  }

  Page { items, next: none }
}

fn oldest_first(edit tx: Tx, after: Cursor?) -> List<Variety> {
  var rows = access.varieties()
  if after is some(last) {
    rows = rows.where("(stock_harvested_on, id) > ({last.stock_harvested_on}, {last.id})")
  }

  tx.all<Variety>("select * from {rows} order by stock_harvested_on, id")
}

data Garden { ground: Ground, plot: Calendar, by_species: Map<Int, List<Bloom>> }

fn Garden.opening_for(self, variety: Variety) -> Opening? {
  neighbors: [Bloom] = @by_species.get(variety.species_id) else []
  site = Site { plot: @plot, square: @ground.square, neighbors }
  proposal = sites.proposal_for(variety, variety.needs.min_plants)
  (sow_on, ripe_on) = proposal.in_ground(try renewal.earliest_sowing(site, proposal)).dates()
  Opening { plot_id: @ground.id, sow_on, ripe_on }
}

// A place in the order, which stays put if its variety gets fresh stock between two pages.
type Cursor { stock_harvested_on: Date, id: Int }

fn Cursor.at(variety: Variety) -> Cursor {
  Cursor { stock_harvested_on: variety.stock_harvested_on, id: variety.id.value }
}

Cursor is Shown {
  fn text(self) -> Text { "{@stock_harvested_on}_{@id}" }
}

Cursor is FromText {
  misfit = "must be the last page's next"

  fn read(text: Str) -> Cursor? {
    (date, id) = text.cut('_')
    stock_harvested_on = try Date.parse(date)
    if stock_harvested_on < api.earliest_date { return none }
    Cursor { stock_harvested_on, id: try id?.to_int() }
  }
}
