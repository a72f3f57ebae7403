// Compares the server with a slow model that's written from the spec, and calls none of its code.
// Each run has a neighborhood of its own, with its own seasons and varieties. Those are quick to
// ripen, so that dates often meet. Days are counted from 2027-03-01, when a scene begins, and a
// plot's, a species' or a variety's id is its position plus one.
import json { Json }
import keys
import random { Rng }
import time { Date }
import server/scenarios { Reply, TestClient }
import ./scenes {
  Plan, add_gardener, add_species, added, commit, librarian, plant, plot_body, with_server,
}

with scenarios, Keys, keys.KeyChecks = scenes.server_keys()

// ## The model

data Plot {
  gardener: Int,
  at: (F64, F64),
  area: Int,
  season: List<(Int, Int)>,
  is_removed: Bool = false,
}

data Needs is Json {
  min_plants: Int,
  area_per_plant_m2: Int,
  days_to_first_flower: Int,
  days_to_last_flower: Int,
  days_to_maturity: Int,
  isolation_m: Int,
}

data Variety { species: Int, given_date: Date, needs: Needs }  // as a librarian last dated it

data Crop {
  id: Int = 0,
  plot: Int,
  species: Int,
  variety: Int?,
  area: Int,
  in_ground: (Int, Int),
  flowering: (Int, Int),
  isolation_m: Int? = none,  // if it's a commitment
  plants: Int = 0,           // likewise
}

data Warning { commitment: Crop, planting: Crop?, days: (Int, Int) }

type Status = pending | accepted | rejected
Status is Json

// Any other field in a harvest fails the test.
data Harvest is Json {
  id: Int = 0,
  commitment_id: Int? = none,
  gardener_id: Int,
  variety_id: Int,
  plants: Int,
  ripe_on: Date,
  at_risk: Bool,
  status: Status,
}

data Model {
  today: Int = 0,
  plots: List<Plot>,
  varieties: List<Variety>,
  crops: List<Crop> = [],
  pollen: List<Crop> = [],  // for each day that a crop had flowered on when it was removed
  warnings: List<Warning> = [],
  harvests: List<Harvest> = [],
  withdrawn: List<Warning> = [],  // as far as they had come when their commitments were removed
}

fn date(day: Int) -> Date {
  Date { year: 2027, month: 3, day: 1 }.plus_days(day) else panic("that's a date")
}

fn month_and_day(of: Date) -> (Int, Int) { (of.month, of.day) }

// Lists a season's days, by walking through a leap year.
fn season_from(opens: Date, days: Int) -> List<(Int, Int)> {
  year = Date { year: 2028, month: 1, day: 1 }.through(Date { year: 2028, month: 12, day: 31 })
    .map(day => month_and_day(day))
  first = year.find(month_and_day(opens)) else panic("a leap year has every day")
  List.filled_by(days, i => year[(first + i) % 366])
}

fn Model.spoils(self, source: Crop, target: Crop) -> Bool {
  target.isolation_m is some(meters)
    and source.species == target.species
    and source.variety != target.variety
    and max(source.flowering.0, target.flowering.0) <= min(source.flowering.1, target.flowering.1)
    and scenes.haversine(@plots[source.plot].at, @plots[target.plot].at) <= F64(meters)
}

fn Model.has_room(self, new: Crop) -> Bool {
  for day in new.in_ground.0..=new.in_ground.1 {
    there =
      @crops.filter(crop => crop.plot == new.plot and crop.in_ground.0 <= day <= crop.in_ground.1)
    if there.sum(crop => crop.area) + new.area > @plots[new.plot].area { return false }
  }

  true
}

fn Model.seed_crop(self, plot: Int, variety: Int, sown: Int, plants: Int) -> Crop {
  Variety { species, given_date: _, needs } = @varieties[variety]
  Crop {
    plot,
    species,
    variety,
    area: plants * needs.area_per_plant_m2,
    in_ground: (sown, sown + needs.days_to_maturity),
    flowering: (sown + needs.days_to_first_flower, sown + needs.days_to_last_flower),
    isolation_m: needs.isolation_m,
    plants,
  }
}

// Returns "added", or why a commitment is refused.
fn Model.verdict(self, plot: Int, variety: Int, sown: Int, plants: Int) -> Literal {
  if plants < @varieties[variety].needs.min_plants { return "too_few_plants" }
  if sown < @today - 60 or sown > @today + 365 { return "invalid" }
  new = @seed_crop(plot, variety, sown, plants)
  if new.in_ground.1 < @today { return "invalid" }
  for day in new.in_ground.0..=new.in_ground.1 {
    if not @plots[plot].season.has(month_and_day(date(day))) { return "out_of_season" }
  }

  if not @has_room(new) { return "no_room" }
  if (@crops + @pollen).any(crop => @spoils(crop, new) or @spoils(new, crop)) {
    return "would_cross"
  }

  if sown < @today and @was_warned(new) { return "would_cross" }
  "added"
}

// Whether this could be seed that its gardener has been warned of. It takes each plot to have a
// square of its own.
fn Model.was_warned(self, new: Crop) -> Bool {
  (@warnings + @withdrawn).any(warning => {
    plot = @plots[warning.commitment.plot]
    warning.commitment.variety == new.variety
      and plot.gardener == @plots[new.plot].gardener
      and (warning.commitment.plot == new.plot or plot.is_removed)
      and max(warning.days.0, new.flowering.0) <= min(warning.days.1, new.flowering.1)
  })
}

fn Model.add(edit self, new: Crop) {
  for commitment in @crops.filter(crop => @spoils(new, crop)).sorted_by(crop => crop.id) {
    days =
      (max(new.flowering.0, commitment.flowering.0), min(new.flowering.1, commitment.flowering.1))
    @warnings.push(Warning { commitment, planting: new, days })
    for edit harvest in @harvests {
      if harvest.commitment_id != commitment.id { continue }
      harvest.at_risk = true
      if harvest.status == :accepted { harvest.status = :pending }
    }
  }

  @crops.push(new)
}

// Pollen that has been shed can't be called back.
fn Model.remove(edit self, gone: Crop) {
  today = @today
  @crops.retain(crop => crop != gone)
  for warning in @warnings.filter(
    warning => warning.commitment == gone and warning.days.0 <= today
  ) {
    @withdrawn.push(Warning { ..warning, days: (warning.days.0, min(warning.days.1, today)) })
  }

  @warnings.retain(warning => {
    warning.commitment != gone and (warning.planting != gone or warning.days.0 <= today)
  })

  for edit warning in @warnings {
    if warning.planting != gone { continue }
    warning.planting = none
    warning.days.1 = min(warning.days.1, today)
  }

  if @harvest_of(gone) is some(at) { @harvests[at].commitment_id = none }
}

fn Model.keep_pollen_of(edit self, gone: Crop) {
  for day in gone.flowering.0..=gone.flowering.1 {
    if day <= @today { @pollen.push(Crop { ..gone, flowering: (day, day) }) }
  }
}

// Returns its position.
fn Model.harvest_of(self, crop: Crop) -> Int? {
  if crop.isolation_m is none { return none }
  @harvests.find_where(harvest => harvest.commitment_id == crop.id)
}

fn Model.commitments(self) -> List<Crop> { @crops.filter(crop => crop.isolation_m is not none) }

fn Model.stock_date(self, variety: Int) -> Date {
  var latest = @varieties[variety].given_date
  for harvest in @harvests {
    if harvest.variety_id == variety + 1 and harvest.status == :accepted {
      if harvest.ripe_on > latest { latest = harvest.ripe_on }
    }
  }

  latest
}

fn Model.renewals(self, variety: Int) -> Int {
  @commitments().count(
    crop => crop.variety == variety and match @harvest_of(crop) {
      some(at) => @harvests[at].status == :pending
      none => @today <= crop.in_ground.1 + 60
    }
  )
}

fn Model.oldest_first(self, taken: Bool?) -> List<Int> {
  List
    .filled_by(@varieties.size, i => i)
    .filter(i => taken is none or taken == (@renewals(i) > 0))
    .sorted_by(i => @stock_date(i))
}

fn Model.as_listed(self, variety: Int) -> Text {
  "{variety + 1} of {@stock_date(variety)} with {@renewals(variety)}"
}

fn Model.is_current(self, crop: Crop) -> Bool { crop.in_ground.1 >= @today }

fn Model.is_ripe_and_warned(self, crop: Crop) -> Bool {
  crop.in_ground.1 <= @today and @warnings.any(warning => warning.commitment == crop)
}

// Rules 1, 2 and 4, for everything on record, however it came to be there.
fn Model.check_rules(self) {
  for source in @crops {
    expect @has_room(Crop { ..source, area: 0 })
    for target in @crops.filter(crop => @spoils(source, crop)) {
      expect source.isolation_m is none
      expect @warnings.any(warning => warning.planting == source and warning.commitment == target)
    }
  }
}

fn Model.offers(self, gardener: Int, taken: Bool?) -> List<Text> {
  var lines = List<Text>()
  for variety in @oldest_first(taken) {
    needs = @varieties[variety].needs
    for plot in 0..@plots.size {
      if @plots[plot].gardener != gardener or @plots[plot].is_removed { continue }
      for sown in @today..=@today + 365 {
        if @verdict(plot, variety, sown, needs.min_plants) == "added" {
          ripe = sown + needs.days_to_maturity
          lines.push("{@as_listed(variety)} in {plot + 1} from {date(sown)} to {date(ripe)}")
          break
        }
      }
    }
  }

  lines
}

// Any other field in a warning fails the test.
data Seen is Json {
  id: Int = 0,
  variety_id: Int?,
  at_risk_from: Date,
  at_risk_until: Date,
  commitment_id: Int? = none,
  planting_id: Int? = none,
}

// The reader is a gardener, or none for a librarian.
fn Model.warnings_for_reader(self, reader: Int?) -> List<Seen> {
  @warnings.reversed().filter_map(warning => {
    is_keeper = reader is none or reader == @plots[warning.commitment.plot].gardener
    own_planting = if warning.planting is some(crop) and reader == @plots[crop.plot].gardener {
      some(crop.id)
    } else {
      none
    }

    if not is_keeper and own_planting is none { return none }
    Seen {
      variety_id: warning.commitment.variety.map(variety => variety + 1),
      at_risk_from: date(warning.days.0),
      at_risk_until: date(warning.days.1),
      commitment_id: if is_keeper { warning.commitment.id } else { none },
      planting_id: own_planting,
    }
  })
}

// ## Making up a neighborhood

// This is up to about 2 km from the center, in any direction.
fn random_place(edit rng: Rng, center: (F64, F64)) -> (F64, F64) {
  latitude = center.0 + (rng.float() - 0.5) * 0.03
  longitude = center.1 + (rng.float() - 0.5) * min(0.03 / center.0.to_radians().cos(), 360.0)
  (latitude, if longitude > 180.0 { longitude - 360.0 } else { longitude })
}

// The server may be cautious for 340 m, and the model's distances may be 0.6% out. So a variety's
// distance is picked just above or below a gap between two plots, and clear of that doubt for all.
fn random_isolation(edit rng: Rng, plots: [Plot]) -> Int {
  gaps = plots.flat_map(a => plots.map(b => scenes.haversine(a.at, b.at)))
  edges = gaps.flat_map(gap => [gap * 1.006 + 2.0, gap * 0.994 - 342.0])
  clear = edges.filter_map(meters => meters.floor().to_int(1, 50_000)).filter(meters => {
    gaps.all(gap => F64(meters) > gap * 1.006 or F64(meters) < gap * 0.994 - 340.0)
  })

  clear[rng.below(clear.size)]
}

fn random_needs(edit rng: Rng, plots: [Plot]) -> Needs {
  first_flower = rng.below(5)
  last_flower = first_flower + rng.below(8)
  Needs {
    min_plants: 2 + rng.below(3),
    area_per_plant_m2: 1 + rng.below(3),
    days_to_first_flower: first_flower,
    days_to_last_flower: last_flower,
    days_to_maturity: last_flower + rng.below(5),
    isolation_m: random_isolation(edit rng, plots),
  }
}

fn random_model(edit rng: Rng, center: (F64, F64), today: Int) -> Model {
  var plots = List<Plot>(), varieties = List<Variety>()
  for gardener in [0, 1, 2, 0, 1] {
    days = if rng.below(4) == 0 { 366 } else { 15 + rng.below(60) }
    season = season_from(date(today - 20 + rng.below(30)), days)
    at = random_place(edit rng, center)
    plots.push(Plot { gardener, at, area: 8 + rng.below(20), season })
  }

  for species in [0, 0, 0, 1] {
    given_date = Date { year: 2020 + rng.below(3), month: 9, day: 1 }
    varieties.push(Variety { species, given_date, needs: random_needs(edit rng, plots) })
  }

  Model { today, plots, varieties }
}

fn Model.random_planting(self, edit rng: Rng) -> Crop {
  (variety, sown) = (rng.below(@varieties.size), @today - 8 + rng.below(20))
  first_flower = sown + rng.below(5)
  last_flower = first_flower + rng.below(12)
  Crop {
    plot: rng.below(@plots.size),
    species: @varieties[variety].species,
    variety: if rng.below(3) == 0 { none } else { variety },
    area: 1 + rng.below(8),
    in_ground: (sown, last_flower + rng.below(5)),
    flowering: (first_flower, last_flower),
  }
}

// ## Taking each step in both

data Run { model: Model, gardeners: List<TestClient>, rng: Rng }

fn Run.new(take model: Model, take rng: Rng) -> Run {
  gardeners = ["ann", "bo", "cy"].map(name => add_gardener(name))
  _ = (add_species(), add_species("Zea mays"))
  for plot in model.plots {
    ends = [plot.season[0], plot.season[plot.season.size - 1]].map(
      ((month, day)) => "{month.zero_pad(2)}-{day.zero_pad(2)}"
    )
    body = plot_body(plot.at, plot.area, (ends[0], ends[1]))
    _ = added(gardeners[plot.gardener].post("/plots", body))
  }

  for i, variety in model.varieties {
    body = json.object()
      .put("species_id", variety.species + 1)
      .put("name", "V{i}")
      .put("stock_harvested_on", "{variety.given_date}")
      .put("needs", variety.needs)
    _ = added(librarian().post("/varieties", body.finish()))
  }

  Run { model, gardeners, rng }
}

fn Run.owner(self, plot: Int) -> TestClient { @gardeners[@model.plots[plot].gardener] }

fn verdict_of(reply: Reply) -> Text {
  match reply.status() {
    201 => "added"
    400 => "invalid"
    else => scenes.refusal_code(reply)
  }
}

fn Run.try_commitment(edit self) {
  (plot, variety) = (@rng.below(@model.plots.size), @rng.below(@model.varieties.size))
  sown = @model.today + match @rng.below(10) {
    0 => [-61, -60, 365, 366][@rng.below(4)]
    1..=4 => -1 - @rng.below(@model.varieties[variety].needs.days_to_maturity + 1)
    else => @rng.below(13)
  }

  least = @model.varieties[variety].needs.min_plants
  asked = if @rng.below(3) == 0 { some(least - 1 + @rng.below(4)) } else { none }
  reply = commit(@owner(plot), plot + 1, variety + 1, "{date(sown)}", asked)

  plants = asked else least
  expect verdict_of(reply) == @model.verdict(plot, variety, sown, plants)
  expect reply.contains(scenes.advice_on_sown_seed)
    == (reply.status() == 409 and sown < @model.today)
  if reply.status() == 201 {
    @model.add(Crop { ..@model.seed_crop(plot, variety, sown, plants), id: added(reply) })
  }
}

fn Run.try_planting(edit self, new: Crop) {
  reply = plant(@owner(new.plot), Plan {
    plot_id: new.plot + 1,
    species_id: new.species + 1,
    variety_id: new.variety.map(variety => variety + 1),
    area_m2: F64(new.area),
    sow_on: "{date(new.in_ground.0)}",
    clear_on: "{date(new.in_ground.1)}",
    flowers_from: "{date(new.flowering.0)}",
    flowers_until: "{date(new.flowering.1)}",
  })

  is_over = new.in_ground.1 < @model.today
  expect verdict_of(reply)
    == if is_over { "invalid" } else if @model.has_room(new) { "added" } else { "no_room" }
  if reply.status() != 201 { return }

  id = added(reply)
  @model.add(Crop { ..new, id })
  expected = @model.warnings_for_reader(@model.plots[new.plot].gardener)
  expect seen_in(reply, "warnings") == expected.filter(seen => seen.planting_id == id).reversed()
}

fn Run.remove_crop(edit self) {
  gone = @rng.choice(@model.crops) else return
  (owner, is_librarian) = (@owner(gone.plot), @rng.below(2) == 0)
  list = if gone.isolation_m is none { "plantings" } else { "commitments" }
  reply = (if is_librarian { librarian() } else { owner }).delete("/{list}/{gone.id}")
  if not is_librarian and @model.is_ripe_and_warned(gone) {
    expect scenes.refusal_code(reply) == "has_warning"
    return
  }

  if @model.harvest_of(gone) is some(at)
      and (not is_librarian or @model.harvests[at].status == :pending) {
    expect scenes.refusal_code(reply) == "has_harvest"
    return
  }

  expect reply.status() == 204
  @model.remove(gone)
  if gone.isolation_m is not none and gone.in_ground.0 <= @model.today <= gone.in_ground.1 {
    plantings = owner.get("/plantings")
    id = plantings.int_at("items.{plantings.int_at("items.size") - 1}.id")
    @model.add(Crop { ..gone, id, isolation_m: none })
  } else if gone.isolation_m is not none or not is_librarian {
    @model.keep_pollen_of(gone)
  }
}

fn Run.try_removing_plot(edit self, plot: Int) {
  reply = @owner(plot).delete("/plots/{plot + 1}")
  crops = @model.crops.filter(crop => crop.plot == plot)
  if @model.plots[plot].is_removed {
    expect reply.status() == 404
  } else if crops.any(crop => @model.is_current(crop)) {
    expect scenes.refusal_code(reply) == "in_use"
  } else if crops.any(crop => @model.is_ripe_and_warned(crop)) {
    expect scenes.refusal_code(reply) == "has_warning"
  } else if crops.any(crop => @model.harvest_of(crop) is not none) {
    expect scenes.refusal_code(reply) == "has_harvest"
  } else {
    expect reply.status() == 204
    for crop in crops {
      @model.remove(crop)
      @model.keep_pollen_of(crop)
    }

    @model.plots[plot].is_removed = true
  }
}

fn Run.try_new_needs(edit self) {
  variety = @rng.below(@model.varieties.size)
  needs = random_needs(edit @rng, @model.plots)
  reply = librarian().patch("/varieties/{variety + 1}", json.object().put("needs", needs).finish())
  is_in_use = @model.crops.any(crop => {
    crop.variety == variety and crop.isolation_m is not none and @model.is_current(crop)
  })

  if is_in_use and needs != @model.varieties[variety].needs {
    expect scenes.refusal_code(reply) == "in_use"
  } else {
    expect reply.status() == 200
    @model.varieties[variety].needs = needs
  }
}

fn Run.try_report(edit self) {
  crop = @rng.choice(@model.commitments()) else return
  variety = crop.variety else panic("a commitment has one")
  plants = crop.plants + [0, 0, 0, -1, 1][@rng.below(5)]
  reply = scenes.report(@owner(crop.plot), crop.id, plants)
  earlier = @model.harvest_of(crop)
  if plants > crop.plants {
    expect reply.status() == 400
  } else if @model.today < crop.in_ground.1 {
    expect scenes.refusal_code(reply) == "not_ripe"
  } else if earlier is some(at) and @model.harvests[at].status != :pending {
    expect scenes.refusal_code(reply) == "decided"
  } else if earlier is some(at) {
    @model.harvests[at].plants = plants
    expect reply.status() == 200 and json.decode<Harvest>(reply.body) == @model.harvests[at]
  } else {
    @model.harvests.push(Harvest {
      id: added(reply),
      commitment_id: crop.id,
      gardener_id: @model.plots[crop.plot].gardener + 2,
      variety_id: variety + 1,
      plants,
      ripe_on: date(crop.in_ground.1),
      at_risk: @model.warnings.any(warning => warning.commitment == crop),
      status: :pending,
    })
  }
}

fn Run.try_decision(edit self) {
  if @model.harvests.is_empty() { return }
  (accepts, despite) = (@rng.below(4) != 0, @rng.below(2) == 0)
  at = @rng.below(@model.harvests.size)
  harvest = @model.harvests[at]
  reply = if accepts { scenes.accept(harvest.id, despite) } else { scenes.reject(harvest.id) }
  if accepts and harvest.plants < @model.varieties[harvest.variety_id - 1].needs.min_plants {
    expect scenes.refusal_code(reply) == "too_few_plants"
  } else if accepts and harvest.at_risk and not despite {
    expect scenes.refusal_code(reply) == "at_risk"
  } else {
    @model.harvests[at].status = if accepts { :accepted } else { :rejected }
    expect reply.status() == 200 and json.decode<Harvest>(reply.body) == @model.harvests[at]
  }
}

// It flowered on the same days as seed that has been harvested, in any plot.
fn Run.try_late_planting(edit self) {
  seed = @rng.choice(@model.commitments().filter(crop => @model.harvest_of(crop) is not none))
    else return
  @try_planting(Crop {
    plot: @rng.below(@model.plots.size),
    species: seed.species,
    variety: none,
    area: 1,
    in_ground: (seed.flowering.0, @model.today),
    flowering: seed.flowering,
  })
}

fn Run.redate_stock(edit self) {
  (variety, given_date) = (@rng.below(@model.varieties.size), date(@model.today - @rng.below(40)))
  body = json.object().put("stock_harvested_on", "{given_date}").finish()
  reply = librarian().patch("/varieties/{variety + 1}", body)
  @model.varieties[variety].given_date = given_date
  expect listed_stock(json.parse(reply.body).root()) == @model.as_listed(variety)
}

fn Run.pass_days(edit self, days: Int) {
  scenarios.move_clock(24h * days)
  @model.today += days
}

// The model doesn't number its warnings.
fn seen_in(reply: Reply, field: Str) -> List<Seen> {
  json.decode_strict<List<Seen>>(reply.json_at(field)).map(seen => Seen { ..seen, id: 0 })
}

fn listed_stock(variety: json.Node) -> Text {
  harvested_on = variety.at("stock_harvested_on").text()
  "{variety.at("id").int()} of {harvested_on} with {variety.at("renewals").int()}"
}

fn offers(gardener: TestClient, query: Str) -> List<Text> {
  var lines = List<Text>(), after = ""
  loop {
    page = json.parse(gardener.get("/offers?{query}&after={after}").body)
    for offer in page.at("items").items() {
      stock = listed_stock(offer.at("variety"))
      for plot in offer.at("plots").items() {
        days = "from {plot.at("sow_on").text()} to {plot.at("ripe_on").text()}"
        lines.push("{stock} in {plot.at("plot_id").int()} {days}")
      }
    }

    after = page.at("next").opt_text() else return lines
  }
}

fn listed_crops(gardener: TestClient, list: Str, last_day: Str) -> List<Text> {
  json.parse(gardener.get("/{list}").body).at("items").items().map(crop => {
    dates = ["sow_on", "flowers_from", "flowers_until", last_day].map(name => crop.at(name).text())
    place = "{crop.at("area_m2").float()} m² in {crop.at("plot_id").int()}"
    "{crop.at("id").int()}: {place} of {crop.at("variety_id").opt_int() else 0} {dates.join(" ")}"
  })
}

fn Crop.as_listed(self) -> Text {
  dates = [@in_ground.0, @flowering.0, @flowering.1, @in_ground.1].map(day => "{date(day)}")
  "{@id}: {@area} m² in {@plot + 1} of {(@variety else -1) + 1} {dates.join(" ")}"
}

// A librarian or a gardener searches by species, by day, by both or by neither. A gardener's id is
// their position plus two.
fn Run.compare_search(edit self) {
  reader = if @rng.below(2) == 0 { none } else { some(@rng.below(@gardeners.size)) }
  var query = "limit=100"
  var found = @model.crops.filter(crop => {
    crop.isolation_m is none and (reader is none or reader == @model.plots[crop.plot].gardener)
  })

  if @rng.below(2) == 0 {
    species = @rng.below(2)
    query.add("&species_id={species + 1}")
    found.retain(crop => crop.species == species)
  }

  if @rng.below(2) == 0 {
    day = @model.today - 8 + @rng.below(24)
    query.add("&flowering_on={date(day)}")
    found.retain(crop => crop.flowering.0 <= day <= crop.flowering.1)
  }

  client = if reader is some(who) { @gardeners[who] } else { librarian() }
  listed = json.parse(client.get("/plantings?{query}").body)
    .at("items")
    .items()
    .map(crop => (crop.at("id").int(), crop.at("gardener_id").int()))
  expect listed == found.map(crop => (crop.id, @model.plots[crop.plot].gardener + 2))
}

fn Run.compare_stock(edit self, who: Int, limit: Str) {
  (gardener, newest_first) = (@gardeners[who], @model.harvests.reversed())
  expect harvests_seen_by(librarian()) == newest_first
  expect harvests_seen_by(gardener)
    == newest_first.filter(harvest => harvest.gardener_id == who + 2)

  taken = if @rng.below(2) == 0 { none } else { some(@rng.below(2) == 0) }
  filter = if taken is some(is_taken) { "taken={is_taken}" } else { "" }
  varieties = json.parse(gardener.get("/varieties?{filter}").body)
  expect varieties.at("items").items().map(variety => listed_stock(variety))
    == @model.oldest_first(taken).map(variety => @model.as_listed(variety))
  if taken is not none {
    expect offers(gardener, "{limit}&{filter}") == @model.offers(who, taken)
  }
}

fn harvests_seen_by(user: TestClient) -> List<Harvest> {
  json.decode_strict<List<Harvest>>(user.get("/harvests").json_at("items"))
}

fn Run.compare(edit self) {
  @model.check_rules()
  for who, gardener in @gardeners {
    expect seen_in(gardener.get("/warnings"), "items") == @model.warnings_for_reader(who)
  }

  expect seen_in(librarian().get("/warnings"), "items") == @model.warnings_for_reader(none)
  who = @rng.below(@gardeners.size)
  limit = "limit={2 + @rng.below(3)}"
  expect offers(@gardeners[who], limit) == @model.offers(who, taken: none)
  @compare_stock(who, limit)

  own = @model.crops.filter(crop => @model.plots[crop.plot].gardener == who)
  expect listed_crops(@gardeners[who], "plantings", "clear_on")
    == own.filter(crop => crop.isolation_m is none).map(crop => crop.as_listed())
  expect listed_crops(@gardeners[who], "commitments", "ripe_on")
    == own.filter(crop => crop.isolation_m is not none).map(crop => crop.as_listed())
  @compare_search()
}

fn Run.take_harvest_step(edit self) {
  match @rng.below(20) {
    0..=7 => @try_report()
    8..=16 => @try_decision()
    17 | 18 => @try_late_planting()
    else => @redate_stock()
  }
}

// A run lasts about a month. One that begins on day 290 sees in the new year, and day 365 is
// February 29.
const settings: List<((F64, F64), Int)> = [
  ((45.0, 7.0), 0),
  ((0.0, 0.0), 290),
  ((0.0, 90.0), 350),
  ((-33.9, -70.6), 290),
  ((-16.8, 180.0), 350),
  ((89.98, 0.0), 715),
]

test "approvals, warnings, harvests and offers agree with the model" {
  set_time_limit(2m)
  seed = each(0..2 * settings.size)
  (center, first_day) = settings[seed % settings.size]
  with_server(() => {
    var rng = random.new(u64(seed))
    model = random_model(edit rng, center, first_day)
    scenarios.move_clock(24h * first_day)
    var run = Run(model, rng)
    for _ in 0..120 {
      match run.rng.below(20) {
        0..=7 => run.try_commitment()
        8..=12 => run.try_planting(run.model.random_planting(edit run.rng))
        13..=15 => run.remove_crop()
        16 => run.try_new_needs()
        else => run.pass_days(1 + run.rng.below(3))
      }

      run.take_harvest_step()
      run.compare()
    }

    // Everyone tidies up as their crops come to an end.
    for days in [0, 5, 5, 10, 30, 400] {
      run.pass_days(days)
      run.remove_crop()
      for plot in 0..run.model.plots.size { run.try_removing_plot(plot) }
      run.compare()
    }
  })
}
