import keys
import server/scenarios
import ./scenes {
  Plan, add_gardener, add_plot, add_species, add_variety, added, commit, count, librarian, listed,
  plant, refusal_code, remove, with_server,
}

with scenarios, Keys, keys.KeyChecks = scenes.server_keys()

test "no other gardener can add, see or remove a gardener's planting" {
  with_server(() => {
    (ann, bo) = (add_gardener("ann"), add_gardener("bo"))
    plan = Plan { plot_id: add_plot(ann), species_id: add_species() }
    expect plant(bo, plan).status() == 404
    id = added(plant(ann, plan))
    expect count(bo, "/plantings") == 0
    expect bo.delete("/plantings/{id}").status() == 404

    expect ann.get("/plantings").text_at("items.0.flowers_from") == "2027-05-01"
    expect ann.get("/plantings").text_at("items.0.flowers_until") == "2027-09-30"
    remove(ann, "/plantings/{id}")
    expect count(ann, "/plantings") == 0
  })
}

test "plantings can't overfill a plot" {
  with_server(() => {
    ann = add_gardener("ann")
    plan = Plan { plot_id: add_plot(ann), species_id: add_species(), area_m2: 60 }
    _ = added(plant(ann, plan))
    expect refusal_code(plant(ann, Plan { ..copy plan, area_m2: 41 })) == "no_room"
    _ = added(plant(ann, Plan { ..copy plan, area_m2: 40 }))
    _ = added(plant(ann, Plan { ..copy plan, sow_on: "2027-10-01", clear_on: "9999-12-31" }))
  })
}

test "plantings can't overfill a plot in the far future" {
  with_server(() => {
    ann = add_gardener("ann")
    plan = Plan { plot_id: add_plot(ann), species_id: add_species(), area_m2: 60 }
    _ = added(plant(ann, Plan { ..copy plan, sow_on: "2031-05-01", clear_on: "2031-09-30" }))
    expect refusal_code(plant(ann, Plan { ..copy plan, clear_on: "2031-05-01" })) == "no_room"
    _ = added(plant(ann, Plan { ..copy plan, clear_on: "2031-04-30" }))
  })
}

test "a planting that's registered late can't crowd a commitment's past days" {
  with_server(() => {
    ann = add_gardener("ann")
    plan = Plan { plot_id: add_plot(ann, area_m2: 15), species_id: add_species("Zea mays") }
    _ = added(commit(ann, plan.plot_id, add_variety(add_species(), "Delicata")))
    _ = added(plant(ann, Plan { ..copy plan, clear_on: "2027-05-31" }))
    scenes.skip_to("2027-06-15")
    expect refusal_code(plant(ann, Plan { ..copy plan, sow_on: "2027-05-31" })) == "no_room"
    _ = added(plant(ann, Plan { ..copy plan, sow_on: "2027-06-01" }))
  })
}

test "a crop counts toward its plot's quota through its last day" {
  (june_20, june_29) =
    (Date { year: 2027, month: 6, day: 20 }, Date { year: 2027, month: 6, day: 29 })
  crops = List.filled(500, Crop { in_ground: Span.of_dates(june_20, june_29), area: 1 })
  expect check_crop_quota(crops, june_29) fails error.Error { status: 409, .. }
  expect check_crop_quota(crops[1..], june_29) succeeds
  expect check_crop_quota(crops, Date { ..june_29, day: 30 }) succeeds
}

test "a planting that makes no sense is refused" {
  with_server(() => {
    ann = add_gardener("ann")
    plan = Plan { plot_id: add_plot(ann), species_id: add_species() }
    corn = add_variety(add_species("Zea mays"), "Bloody Butcher")
    for bad in [
      Plan { ..copy plan, variety_id: corn },
      Plan { ..copy plan, clear_on: "2027-04-30" },
      Plan { ..copy plan, sow_on: "2026-05-01", clear_on: "2027-02-28" },
      Plan { ..copy plan, sow_on: "0000-01-01" },
      Plan { ..copy plan, flowers_from: "2027-04-30" },
      Plan { ..copy plan, flowers_until: "2027-10-01" },
      Plan { ..copy plan, flowers_from: "2027-07-02", flowers_until: "2027-07-01" },
    ] {
      expect plant(ann, bad).status() == 400
    }

    expect plant(ann, Plan { ..copy plan, species_id: 99 }).status() == 404
    expect plant(ann, Plan { ..copy plan, variety_id: 99 }).status() == 404
  })
}

test "a librarian pages through everyone's plantings, and a malformed filter is refused" {
  with_server(() => {
    (gardeners, species_id) = (["ann", "bo"].map(name => add_gardener(name)), add_species())
    plots = gardeners.map(gardener => add_plot(gardener))
    for who in [1, 0, 1] {
      reply = plant(gardeners[who], Plan { plot_id: plots[who], species_id })
      expect reply.int_at("gardener_id") == who + 2
    }

    search = "/plantings?flowering_on=2027-09-30&limit=2"
    first = librarian().get(search)
    expect first.int_at("items.0.gardener_id") == 3 and first.int_at("items.1.gardener_id") == 2
    expect listed(librarian(), "{search}&after={first.text_at("next")}", ["id"]) == ["3"]

    for reader in [librarian(), gardeners[0]] {
      for day in ["0000-01-01", "1899-12-31", "2027-04-30", "2027-10-01", "9999-12-31"] {
        expect count(reader, "/plantings?flowering_on={day}") == 0
      }

      for id in [-1, 0, Int.max_value()] { expect count(reader, "/plantings?species_id={id}") == 0 }

      for bad in ["", "soon", "1.5", "2027-02-30", "2027-6-1", "99999999999999999999"] {
        for field in ["species_id", "flowering_on"] {
          reply = reader.get("/plantings?{field}={bad}")
          expect reply.status() == 400 and reply.text_at("field") == field
        }
      }
    }
  })
}
