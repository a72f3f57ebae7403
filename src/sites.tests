import json
import keys
import server/scenarios
import server/test_db
import ./scenes {
  Plan, add_gardener, add_plot, add_species, add_variety, added, commit, librarian, plant,
  plot_body, refusal_code, remove, sign_in, with_server,
}

with scenarios, Keys, keys.KeyChecks = scenes.server_keys()

fn load_neighbors(ground: Ground, varieties: [Variety], today: Int) -> List<Bloom> {
  with db.Pool = db.new_pool(), db.Db = test_db.of_scene() {
    db.snapshot(tx => neighbors_of(edit tx, ground, varieties, Date.from_day_number(today)))
  }
}

fn load_commitments(source: Bloom) -> List<(Int, Bloom)> {
  with db.Pool = db.new_pool(), db.Db = test_db.of_scene() {
    db.snapshot(tx => commitments_near(edit tx, source))
  }
}

const june_20 = Date { year: 2027, month: 6, day: 20 }.day_number()

// Fills one plot, and returns its crops in the order of their first flowers.
fn set_up_crops() -> List<Bloom> {
  (ann, squash, corn) = (add_gardener("ann"), add_species(), add_species("Zea mays"))
  delicata = add_variety(squash, "Delicata", isolation_m: 800)
  acorn = add_variety(squash, "Acorn", isolation_m: 100)
  _ = add_variety(corn, "Bloody Butcher", isolation_m: 2_000)
  plot_id = added(ann.post("/plots", plot_body((-33.9, 151.2))))
  _ = added(commit(ann, plot_id, delicata))
  plan = Plan { plot_id, species_id: squash, flowers_until: "2027-07-20" }
  _ = added(plant(ann, Plan { ..copy plan, species_id: corn, flowers_from: "2027-06-22" }))
  _ = added(plant(ann, Plan { ..copy plan, variety_id: acorn, flowers_from: "2027-06-21" }))

  seed_crop = Bloom {
    species_id: squash,
    variety_id: delicata,
    flowering: from_june_20(0, 30),
    square: place.square_of(-33.9, 151.2),
    isolation_m: 800,
  }

  planting = Bloom { ..seed_crop, isolation_m: none }
  [
    seed_crop,
    Bloom { ..planting, variety_id: acorn, flowering: from_june_20(1, 30) },
    Bloom { ..planting, species_id: corn, variety_id: none, flowering: from_june_20(2, 30) },
  ]
}

fn from_june_20(first: Int, last: Int) -> Span {
  Span { first: june_20 + first, last: june_20 + last }
}

// Points on each face and two corners of the box for this distance, and a meter outside each.
fn around(center: Point, meters: Int) -> List<Point> {
  var points = List<Point>()
  for (x, y, z) in [(1, 0, 0), (0, 1, 0), (0, 0, 1), (1, 1, 1)] {
    edge = meters + place.margin
    for by in [-edge - 1, -edge, edge, edge + 1] {
      points.push(Point { x: center.x + x * by, y: center.y + y * by, z: center.z + z * by })
    }
  }

  points
}

// Removes the crops once they're over, with their plot.
fn remove_crops() {
  scenes.skip_to("2027-10-01")
  ann = sign_in("ann", 2)
  remove(librarian(), "/commitments/1")
  remove(ann, "/plots/1")
}

test "the query for neighbors picks what the proof says it does, in flowering order" {
  with_server(() => {
    crops = set_up_crops()
    if each(false, true) { remove_crops() }
    catalog = json.decode<List<Variety>>(librarian().get("/varieties").json_at("items"))
    season = json.decode<Season>(`{"opens_on": "01-01", "closes_on": "12-31"}`)
    var sizes = Set<Int>()
    for square in [100, 800, 2_000].flat_map(meters => around(crops[0].square, meters)) {
      ground = Ground { id: 1, square, area_m2: 1, season }
      for varieties in [catalog[..1], catalog[1..2], catalog[1..]] {
        for today in [june_20 + 30, june_20 + 31] {
          loaded = load_neighbors(ground, varieties, today)
          expect loaded == crops.filter(crop => is_neighbor(crop, square, varieties, today))
          sizes.add(loaded.size)
        }
      }
    }

    expect sizes == Set.of([0, 1, 2, 3])
  })
}

test "the query for threatened commitments picks what the proof says it does" {
  with_server(() => {
    crops = set_up_crops()
    var sizes = Set<Int>()
    for square in around(crops[0].square, 800) {
      for (first, last) in [(-9, -1), (-9, 0), (9, 9), (30, 39), (31, 39)] {
        for planting in crops[1..] {
          source = Bloom { ..planting, square, flowering: from_june_20(first, last) }
          loaded = load_commitments(source)
          expect loaded == [(1, crops[0])].filter(((_, crop)) => is_near(crop, source))
          sizes.add(loaded.size)
        }
      }
    }

    expect sizes == Set.of([0, 1])
  })
}

test "a crop holds its room through its last day, and only in its own plot" {
  with_server(() => {
    (ann, corn) = (add_gardener("ann"), add_species("Zea mays"))
    plan = Plan { plot_id: add_plot(ann, area_m2: 10), species_id: corn, area_m2: 10 }
    _ = added(
      if each(true, false) {
        commit(ann, plan.plot_id, add_variety(corn, "Bloody Butcher"))
      } else {
        plant(ann, Plan { ..copy plan, clear_on: "2027-08-29" })
      }
    )

    scenes.skip_to("2027-08-29")
    expect refusal_code(plant(ann, Plan { ..copy plan, sow_on: "2027-08-29" })) == "no_room"
    _ = added(plant(ann, Plan { ..copy plan, sow_on: "2027-08-30" }))
    _ = added(plant(ann, Plan { ..copy plan, plot_id: add_plot(ann, area_m2: 10) }))
  })
}

// Each pair is a latitude and a longitude. A box is tightest where two plots lie along an axis.
const neighborhoods: List<((F64, F64), (F64, F64))> = [
  ((0.0, -0.005), (0.0, 0.005)),          // along y, over the prime meridian
  ((0.0, 90.01), (0.0, 90.0)),            // along x
  ((0.005, -90.0), (-0.005, -90.0)),      // along z, over the equator
  ((-16.8, 179.995), (-16.8, -179.995)),  // over the date line
  ((89.995, 10.0), (89.995, -170.0)),     // over a pole
  ((-90.0, 0.0), (-89.99, 77.0)),
  ((-33.9, -70.6), (-33.6, -70.9)),  // 43 km to the northwest
  ((64.1, -21.9), (64.1, -21.87)),   // due east, where a degree is short
]

test "anywhere on earth, offers, approvals and warnings change at the same meter" {
  with_server(() => {
    (ann, bo, squash) = (add_gardener("ann"), add_gardener("bo"), add_species())
    for at, (here, there) in neighborhoods {
      plot_id = added(ann.post("/plots", plot_body(here)))
      plan = Plan { plot_id: added(bo.post("/plots", plot_body(there))), species_id: squash }
      reach = scenes.least_isolation_between(plot_id, plan.plot_id)
      (safe, unsafe) =
        (add_variety(squash, "S{at}", reach - 1), add_variety(squash, "U{at}", reach))

      planting = added(plant(bo, plan))
      expect is_offered(ann, safe, plot_id) and not is_offered(ann, unsafe, plot_id)
      expect refusal_code(commit(ann, plot_id, unsafe)) == "would_cross"
      _ = added(commit(ann, plot_id, safe))

      remove(bo, "/plantings/{planting}")
      _ = added(commit(ann, plot_id, unsafe, "2027-06-01"))
      warned = plant(bo, plan)
      expect warned.int_at("warnings.size") == 1
        and warned.int_at("warnings.0.variety_id") == unsafe
    }
  })
}

fn is_offered(gardener: scenarios.TestClient, variety_id: Int, plot_id: Int) -> Bool {
  json.parse(gardener.get("/offers").body).at("items").items().any(offer => {
    offer.at("variety").at("id").int() == variety_id
      and offer.at("plots").items().any(plot => plot.at("plot_id").int() == plot_id)
  })
}
