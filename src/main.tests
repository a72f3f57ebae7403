// Tests of the whole server, which find its routes by themselves.
import keys
import sql
import server/access_test { Customer }
import server/request_search
import server/scenarios { TestClient, anonymous }
import server/test_db
import server/two_worlds
import ./scenes {
  Plan, add_gardener, add_plot, add_species, add_variety, added, commit, count, librarian, plant,
  plot_body, remove, spot, with_server,
}

with scenarios, Keys, keys.KeyChecks = scenes.server_keys()

// Each gardener has a species of their own, since neighbors rightly affect each other otherwise.
fn set_up_crops(gardener: TestClient, name: Str) -> Customer {
  species_id = add_species(name)
  (variety_id, _) = (add_variety(species_id, "Delicata"), add_variety(species_id, "Acorn"))
  address = "12 {name} Lane"
  plot_id = added(gardener.post("/plots", plot_body(spot(), 40, address: address)))
  _ = added(gardener.post("/plots", plot_body(spot(east_m: 79_000), 40, address: address)))
  for _ in 0..2 { _ = added(commit(gardener, plot_id, variety_id)) }
  for _ in 0..2 { _ = added(plant(gardener, Plan { plot_id, species_id })) }
  for list in ["plots", "plantings", "commitments", "warnings", "offers"] {
    _ = gardener.get("/{list}?after={gardener.get("/{list}?limit=1").text_at("next")}")
  }

  Customer { people: [gardener], staff: [librarian()] }
}

fn first_sowing_day(gardener: TestClient, variety_id: Int) -> Text {
  page = gardener.get("/offers")
  for i in 0..page.int_at("items.size") {
    if page.int_at("items.{i}.variety.id") == variety_id {
      return page.text_at("items.{i}.plots.0.sow_on")
    }
  }

  panic("the variety is offered")
}

// The variety has to be ripe on the day that it's sown. This leaves a harvest that's accepted, and
// returns a commitment that's ready to report. It also shows each write working, since the search
// for a 500 runs for much longer if one seldom does.
fn set_up_harvests(gardener: TestClient, variety_id: Int) -> Int {
  plot_id = added(gardener.post("/plots", plot_body((47.0, 7.0), season: scenes.all_year)))
  today = first_sowing_day(gardener, variety_id)
  reported = added(commit(gardener, plot_id, variety_id, today))
  id = added(scenes.report(gardener, reported, 19))
  expect scenes.report(gardener, reported, 20).status() == 200
  expect scenes.reject(id).status() == 200 and scenes.accept(id).status() == 200
  unreported = added(commit(gardener, plot_id, variety_id, today))
  remove(gardener, "/plots/{add_plot(gardener)}")
  unreported
}

// The gardener also has warned seed that ripened yesterday, in a plot with nothing growing, and has
// reported two harvests from another.
fn set_up_with_crossed_seed(name: Str) -> Customer {
  (gardener, species_id) = (add_gardener(name), add_species("Corn of {name}"))
  variety_id = scenes.add_quick_variety(species_id)
  plot_id = added(gardener.post("/plots", plot_body((46.0, 7.0), season: scenes.all_year)))
  today = first_sowing_day(gardener, variety_id)
  _ = added(commit(gardener, plot_id, variety_id, today))
  _ = added(scenes.report(gardener, set_up_harvests(gardener, variety_id), 19))
  _ = gardener.get("/harvests?after={gardener.get("/harvests?limit=1").text_at("next")}")
  _ = added(plant(gardener, Plan { plot_id, species_id, sow_on: today, clear_on: today }))
  scenarios.move_clock(24h)

  warnings_on_ripe_seed: Sql = """
    select warning.id, commitment_id, at_risk_from, at_risk_until
    from warning join commitment on commitment.id = commitment_id
    where ripe_on < current_date order by warning.id
    """
  Customer {
    ..set_up_crops(gardener, name),
    staff_only: ["/harvests/:id/decision"],
    never_changes: [([gardener], warnings_on_ripe_seed)],
  }
}

test "each route keeps gardeners apart, and none lets them hide a warning on ripe seed" {
  set_time_limit(5m)
  access_test.run(with_server, set_up_with_crossed_seed, read_rows: test_db.rows, except: [
    :shared("/species"),
    :shared("/varieties/*"),
    :shared_reply("GET /offers"),  // It shows the catalog. The next test covers the rest of it.
    :shared_input("POST /commitments", "variety_id"),
    :shared_input("POST /commitments/:id/harvest", "plants"),  // It's a count, and not an id.
    :shared_input("POST /plantings", "species_id"),
    :shared_input("POST /plantings", "variety_id"),
    :untested("/accounts/*"),  // Only a librarian can call these, as accounts.tests shows.
  ])
}

// Her plot and her commitment are the first.
fn harvest_anns_seed(ann: TestClient, bo: TestClient) {
  scenes.skip_to("2027-08-29")
  id = added(scenes.report(ann, 1, 20))
  expect scenes.accept(id, despite_warnings: true).status() == 200
  for (other, status) in [(bo, 404), (librarian(), 404), (anonymous(), 401)] {
    expect scenes.report(other, 1, 20).status() == status
    expect other.delete("/plots/1").status() == status
  }
}

// Ann's plot is at one corner of a square or the other. Bo and she threaten each other's seed, and
// he probes from plots on both sides of the distance at which that stops.
test "nothing that others are sent depends on a plot's address, or its place in its square" {
  set_time_limit(5m)
  two_worlds.run(with_server, worlds => {
    (ann, bo, squash) = (add_gardener("ann"), add_gardener("bo"), add_species())
    (delicata, acorn) = (add_variety(squash, "Delicata"), add_variety(squash, "Acorn"))
    plot_id = added(
      worlds.secretly_either(
        owner: ann,
        outsiders: [bo, librarian(), anonymous()],
        () => ann.post("/plots", plot_body(spot(north_m: -40))),
        () => ann.post("/plots", plot_body(spot(north_m: 60, east_m: 8), address: "7 Medlar Lane")),
      )
    )
    _ = added(commit(ann, plot_id, delicata))
    _ = added(commit(bo, add_plot(bo), acorn, "2027-06-01"))
    late = Plan { plot_id, species_id: squash, flowers_from: "2027-07-21" }
    expect plant(ann, late).int_at("warnings.size") == 1

    var warned = Set<Bool>()
    for north_m in 750..1_100 by 50 {
      probe = add_plot(bo, north_m)
      _ = commit(bo, probe, acorn)
      early = Plan { plot_id: probe, species_id: squash, flowers_until: "2027-07-20" }
      warned.add(plant(bo, early).json_at("warnings").contains("\"variety_id\":{delicata}"))
    }

    expect warned.size == 2
    harvest_anns_seed(ann, bo)
  })
}

// The test above would miss a reply that gave away the square, its distance or its direction. Here
// Ann is 600 m north of Bo or 300 m west of him, and either is too close. Nothing else that's hers
// alone is the same either.
test "a warning or a refusal says nothing of which square the other plot is in" {
  set_time_limit(5m)
  two_worlds.run(with_server, worlds => {
    (ann, bo, squash) = (add_gardener("ann"), add_gardener("bo"), add_species())
    (delicata, acorn) = (add_variety(squash, "Delicata"), add_variety(squash, "Acorn"))
    west = plot_body(spot(east_m: -300), 70, ("04-01", "10-31"), "Front garden", "7 Medlar Lane")
    plot_id = added(
      worlds.secretly_either(
        owner: ann,
        outsiders: [bo, librarian(), anonymous()],
        () => ann.post("/plots", plot_body(spot(north_m: 600))),
        () => ann.post("/plots", west),
      )
    )
    _ = added(commit(ann, plot_id, delicata))
    near = add_plot(bo)
    expect scenes.refusal_code(commit(bo, near, acorn)) == "would_cross"
    _ = added(commit(bo, near, acorn, "2027-06-01"))

    late = Plan { plot_id, species_id: squash, flowers_from: "2027-07-21" }
    expect plant(ann, late).int_at("warnings.size") == 1
    expect plant(bo, Plan { plot_id: near, species_id: squash }).int_at("warnings.size") == 2
    expect scenes.refusal_code(commit(bo, near, acorn, "2027-06-01")) == "would_cross"
    expect bo.delete("/plots/{plot_id}").status() == 404
    remove(bo, "/plots/{add_plot(bo)}")
    harvest_anns_seed(ann, bo)
  })
}

// Ann's plot was 600 m north of Bo's or 300 m west of it.
test "a refusal or an offer says nothing of where a removed plot was" {
  set_time_limit(5m)
  two_worlds.run(with_server, worlds => {
    (ann, bo, squash) = (add_gardener("ann"), add_gardener("bo"), add_species())
    quick = scenes.add_quick_variety(squash)
    plot_id = added(
      worlds.secretly_either(
        owner: ann,
        outsiders: [bo, librarian(), anonymous()],
        () => ann.post("/plots", plot_body(spot(north_m: 600))),
        () => ann.post("/plots", plot_body(spot(east_m: -300))),
      )
    )
    id = added(plant(ann, Plan { plot_id, species_id: squash, sow_on: scenes.day(0) }))
    expect count(ann, "/plots") == 1
    for path in ["/plantings/{id}", "/plots/{plot_id}"] { remove(ann, path) }

    near = added(bo.post("/plots", plot_body(season: scenes.all_year)))
    expect scenes.refusal_code(commit(bo, near, quick, scenes.day(0))) == "would_cross"
    expect first_sowing_day(bo, quick) == scenes.day(1)
    _ = added(commit(bo, near, quick, scenes.day(1)))
  })
}

fn set_up_gardener(name: Str) -> Customer {
  gardener = add_gardener(name)
  _ = set_up_harvests(gardener, scenes.add_quick_variety(add_species("Corn of {name}")))
  set_up_crops(gardener, name)
}

test "no sequence of requests gets a 500" (seed: request_search.Seed) {
  set_time_limit(5m)
  request_search.run(with_server, seed, set_up_gardener)
}
