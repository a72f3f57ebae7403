// Compares the server with a slow model that's written from the spec, and calls none of its code.
// The model knows true distances. They're never within 340 m above a variety's, where the server
// may be more cautious. Days are counted from 2027-03-01, when a scene begins.
import json
import keys
import random
import time
import server/scenarios { TestClient }
import ./scenes {
  Plan, add_gardener, add_plot, add_species, add_variety, commit, plant, with_server,
}

with scenarios, Keys, keys.KeyChecks = scenes.server_keys()

// Ids are positions in these lists, plus one. The varieties have the other needs of `variety_body`.
data Plot { gardener: Int, north_m: Int, area: Int }
data Variety { species: Int, isolation_m: Int, stock_year: Int }

const plots: List<Plot> = [
  Plot { gardener: 0, north_m: 0, area: 25 },
  Plot { gardener: 1, north_m: 1_000, area: 30 },
  Plot { gardener: 1, north_m: 2_000, area: 14 },
  Plot { gardener: 0, north_m: 3_000, area: 20 },
]

const varieties: List<Variety> = [
  Variety { species: 0, isolation_m: 100, stock_year: 2021 },
  Variety { species: 0, isolation_m: 1_005, stock_year: 2019 },
  Variety { species: 0, isolation_m: 2_005, stock_year: 2024 },
  Variety { species: 1, isolation_m: 1_005, stock_year: 2020 },
]

data Crop {
  plot: Int,
  species: Int,
  variety: Int?,
  area: Int,
  in_ground: (Int, Int),
  flowering: (Int, Int),
  is_for_seed: Bool,
}

fn date(day: Int) -> Text {
  "{time.Date { year: 2027, month: 3, day: 1 }.plus_days(day) else panic("that's a date")}"
}

fn seed_crop(plot: Int, variety: Int, sown: Int) -> Crop {
  Crop {
    plot,
    species: varieties[variety].species,
    variety,
    area: 10,
    in_ground: (sown, sown + 120),
    flowering: (sown + 50, sown + 80),
    is_for_seed: true,
  }
}

fn spoils(source: Crop, target: Crop) -> Bool {
  variety = target.variety else return false
  target.is_for_seed
    and source.species == target.species
    and source.variety != target.variety
    and (plots[source.plot].north_m - plots[target.plot].north_m).abs()
      <= varieties[variety].isolation_m
    and max(source.flowering.0, target.flowering.0) <= min(source.flowering.1, target.flowering.1)
}

fn has_room(crops: [Crop], new: Crop) -> Bool {
  for day in new.in_ground.0..=new.in_ground.1 {
    there =
      crops.filter(crop => crop.plot == new.plot and crop.in_ground.0 <= day <= crop.in_ground.1)
    if there.sum(crop => crop.area) + new.area > plots[new.plot].area { return false }
  }

  true
}

// The season is days 61 to 213, and next year's begins too late to be offered.
fn is_safe(crops: [Crop], new: Crop) -> Bool {
  new.in_ground.0 >= 61
    and new.in_ground.1 <= 213
    and not crops.any(crop => spoils(crop, new) or spoils(new, crop))
    and has_room(crops, new)
}

fn expected_offers(crops: [Crop], gardener: Int) -> List<Text> {
  var lines = List<Text>()
  for variety in [0, 1, 2, 3].sorted_by(variety => varieties[variety].stock_year) {
    for plot in 0..plots.size {
      if plots[plot].gardener != gardener { continue }
      for sown in 0..=365 {
        if is_safe(crops, seed_crop(plot, variety, sown)) {
          lines.push("{variety + 1} in {plot + 1} on {date(sown)}")
          break
        }
      }
    }
  }

  lines
}

fn offers(gardener: TestClient) -> List<Text> {
  var lines = List<Text>()
  page = json.parse(gardener.get("/offers").body)
  for offer in page.at("items").items() {
    id = offer.at("variety").at("id").int()
    for plot in offer.at("plots").items() {
      lines.push("{id} in {plot.at("plot_id").int()} on {plot.at("sow_on").text()}")
    }
  }

  lines
}

fn expected_warnings(crops: [Crop], gardener: Int) -> Int {
  crops.sum(source => crops.count(target => {
    spoils(source, target) and [source, target].any(crop => plots[crop.plot].gardener == gardener)
  }))
}

fn random_planting(edit rng: random.Rng, plot: Int) -> Crop {
  (variety, sown) = (rng.below(varieties.size), 20 + rng.below(170))
  first_flower = sown + rng.below(20)
  last_flower = first_flower + rng.below(20)
  Crop {
    plot,
    species: varieties[variety].species,
    variety: if rng.below(3) == 0 { none } else { variety },
    area: 1 + rng.below(8),
    in_ground: (sown, last_flower + rng.below(20)),
    flowering: (first_flower, last_flower),
    is_for_seed: false,
  }
}

fn register(gardener: TestClient, crop: Crop) -> scenarios.Reply {
  (plot_id, variety_id) = (crop.plot + 1, crop.variety.map(variety => variety + 1))
  if crop.is_for_seed and variety_id is some(id) {
    return commit(gardener, plot_id, id, date(crop.in_ground.0))
  }

  plant(gardener, Plan {
    plot_id,
    species_id: crop.species + 1,
    variety_id,
    area_m2: crop.area,
    sow_on: date(crop.in_ground.0),
    clear_on: date(crop.in_ground.1),
    flowers_from: date(crop.flowering.0),
    flowers_until: date(crop.flowering.1),
  })
}

test "approvals, warnings and offers agree with the model" {
  set_time_limit(2m)
  var rng = random.new(each(1, 2, 3))
  with_server(() => {
    gardeners = [add_gardener("ann"), add_gardener("bo")]
    species_ids = [add_species(), add_species("Zea mays")]
    for plot in plots {
      _ = add_plot(gardeners[plot.gardener], plot.north_m, plot.area)
    }

    for i, variety in varieties {
      stock = "{variety.stock_year}-09-01"
      _ = add_variety(species_ids[variety.species], "V{i}", variety.isolation_m, stock)
    }

    var crops = List<Crop>(), paths = List<Text>()
    for _ in 0..70 {
      if rng.below(10) < crops.size - 3 {
        at = rng.below(crops.size)
        owner = plots[crops.remove(at).plot].gardener
        expect gardeners[owner].delete(paths.remove(at)).status() == 204
      } else {
        plot = rng.below(plots.size)
        new = if rng.below(2) == 0 {
          random_planting(edit rng, plot)
        } else {
          seed_crop(plot, rng.below(varieties.size), 59 + rng.below(37))
        }

        is_allowed = if new.is_for_seed { is_safe(crops, new) } else { has_room(crops, new) }
        reply = register(gardeners[plots[plot].gardener], new)
        expect reply.status() == if is_allowed { 201 } else { 409 }
        if is_allowed {
          paths.push(
            "/{if new.is_for_seed { "commitments" } else { "plantings" }}/{reply.int_at("id")}"
          )
          crops.push(new)
        }
      }

      who = rng.below(2)
      expect offers(gardeners[who]) == expected_offers(crops, who)
      expect gardeners[who].get("/warnings").int_at("items.size") == expected_warnings(crops, who)
    }
  })
}
