// The varieties that a gardener could safely renew, with the oldest stock first.
import error
import json { Json }
import sql
import tasks
import time { Date }
import server/db { Page, Tx }
import server/http { SignedIn }
import server/slots
import server/verbs { Verbs }
import ./access { Variety }
import ./api
import ./calendar { Calendar }
import ./crossing { Bloom }
import ./renewal { Proposal, Site }
import ./sites { Ground }
import ./stock { Filter, Stock }

pub fn add_routes(edit router: http.Router<Text>) {
  // Without a time limit of its own, a long search is stopped if two others are on its core.
  router.with(http.Options { time_limit: 30s }, group => group.read("GET /offers", list_offers))
}

// Each offer stands alone, so taking one may rule out others.
data Offer { stock: Stock, plots: List<Opening> }
Offer is Json { stock as "variety" }

data Opening is Json { plot_id: Int, sow_on: Date, ripe_on: Date }

type PageSize = Int where 1 <= it <= 100
data Wanted is http.Query { after: Cursor? = none, limit: PageSize = 100 }

// Gardeners take turns at these, which leaves half of the database's 16 connections for other work.
const max_searches_at_once = 8

fn list_offers(gardener: SignedIn<Text>, filter: Filter, wanted: Wanted) -> Page<Offer> {
  page = slots.run_when_free("offers", () => max_searches_at_once, 20s, () => {
    db.snapshot(tx => search(edit tx, gardener, filter, wanted))
  })

  page else fail error.unavailable("too many searches for offers were waiting")
}

fn search(edit tx: Tx, gardener: SignedIn<Text>, filter: Filter, wanted: Wanted) -> Page<Offer> {
  today = api.today()
  stocks = oldest_first(edit tx, filter.stocks(today), wanted.after)
  varieties = stocks.map(stock => stock.variety.value)
  var gardens = List<Garden>()
  for ground in tx.all<Ground>("select * from {access.own_plots(gardener)} order by id") {
    plot = sites.calendar_of(edit tx, gardener, ground, today, since: today)
    neighbors = sites.neighbors_of(edit tx, ground, varieties, since: today)
    gardens.push(Garden(ground, plot, neighbors))
  }

  first_page(stocks, gardens, wanted.limit)
}

spec fn can_renew(gardens: [Garden], stock: Stock) -> Bool {
  any garden in gardens {
    any day: Int { garden.could_sow(stock.variety.value, day) }
  }
}

fn first_page(stocks: [Stock], gardens: [Garden], limit: PageSize) -> Page<Offer> {
  spec renewable = stocks.filter(stock => can_renew(gardens, stock))

  // The page has the first of the varieties that could be renewed, in their order, and no others.
  claim if succeeds {
    result.items.size == min(renewable.size, limit)
      and every at, offer in result.items { offer.stock == renewable[at] }
  }

  claim if succeeds {
    result.next
      == if renewable.size > limit { some("{Cursor.at(renewable[limit - 1])}") } else { none }
  }

  claim if succeeds {
    every offer in result.items {
      offer.plots == gardens.filter_map(garden => garden.opening_for(offer.stock.variety.value))
    }
  }

  var items = List<Offer>()
  for done, stock in stocks {
    invariant items.size <= limit
    invariant items.map(offer => offer.stock)
      == stocks[..done].filter(tried => can_renew(gardens, tried))

    // A large catalog in a crowded town would otherwise run past a request's CPU limit.
    if not tasks.yield_now() { fail error.stopped("the search for offers was stopped") }

    plots = gardens.filter_map(garden => garden.opening_for(stock.variety.value))
    if plots.is_empty() { continue }
    if items.size == limit {
      return Page { next: "{Cursor.at(items[items.size - 1].stock)}", items }
    }

    items.push(Offer { stock, plots })
  }

  Page { items, next: none }
}

fn oldest_first(edit tx: Tx, take stocks: sql.Rows<Stock>, after: Cursor?) -> List<Stock> {
  var rows = stocks
  if after is some(last) {
    rows = rows.where("(stock_harvested_on, id) > ({last.stock_harvested_on}, {last.id})")
  }

  tx.all<Stock>("select * from {rows} order by stock_harvested_on, id")
}

data Garden { ground: Ground, plot: Calendar, by_species: Map<Int, List<Bloom>> }

fn Garden.new(ground: Ground, take plot: Calendar, neighbors: [Bloom]) -> Garden {
  claim result.ground == ground and result.plot.today == old plot.today

  // Looking at one species' neighbors gives the answer that looking at them all would.
  claim every variety: Variety {
    every day: Int {
      result.is_safe(variety, day) == renewal.is_safe(
        Site { plot: old plot, square: ground.square, neighbors },
        smallest_proposal(variety),
        day,
      )
    }
  }

  Garden { ground, plot, by_species: neighbors.group_by(crop => crop.species_id) }
}

fn smallest_proposal(variety: Variety) -> Proposal {
  claim result.plants == variety.needs.min_plants and result.needs == variety.needs
  claim result.species_id == variety.species_id and result.variety_id == variety.id.value

  sites.proposal_for(variety, variety.needs.min_plants)
}

fn Garden.site_for(self, variety: Variety) -> Site {
  neighbors: [Bloom] = @by_species.get(variety.species_id) else []
  Site { plot: @plot, square: @ground.square, neighbors }
}

spec fn Garden.is_safe(self, variety: Variety, sown: Int) -> Bool {
  renewal.is_safe(@site_for(variety), smallest_proposal(variety), sown)
}

// A commitment may be sown in the past, but an offer is for seed that's still in its packet.
spec fn Garden.could_sow(self, variety: Variety, day: Int) -> Bool {
  day >= @plot.today and @is_safe(variety, day)
}

fn Garden.opening_for(self, variety: Variety) -> Opening? {
  claim match result {
    some(opening) => opening.plot_id == @ground.id
      and @could_sow(variety, opening.sow_on.day_number())
      and opening.ripe_on.day_number()
        == opening.sow_on.day_number() + variety.needs.days_to_maturity
      and every day: Int {
        if day < opening.sow_on.day_number() { not @could_sow(variety, day) }
      }
    none => every day: Int { not @could_sow(variety, day) }
  }

  // Nobody is told to sow on a day that has passed.
  claim if result is some(opening) { opening.sow_on.day_number() >= @plot.today }

  (site, proposal) = (@site_for(variety), smallest_proposal(variety))
  (sow_on, ripe_on) = proposal.in_ground(try renewal.earliest_sowing(site, proposal)).dates()
  Opening { plot_id: @ground.id, sow_on, ripe_on }
}

// A place in the order, which stays put if its variety gets fresh stock between two pages.
type Cursor { stock_harvested_on: Date, id: Int }

fn Cursor.at(stock: Stock) -> Cursor {
  Cursor { stock_harvested_on: stock.stock_harvested_on, id: stock.variety.value.id.value }
}

Cursor is Shown {
  fn text(self) -> Text { "{@stock_harvested_on}_{@id}" }
}

Cursor is FromText {
  misfit = "must be the last page's next"

  fn read(text: Str) -> Cursor? {
    (date, id) = text.cut('_')
    stock_harvested_on = try Date.parse(date)
    if stock_harvested_on < api.earliest_date { return none }
    Cursor { stock_harvested_on, id: try id?.to_int() }
  }
}
