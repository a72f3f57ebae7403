import keys
import server/scenarios
import ./scenes {
  Plan, add_gardener, add_plot, add_species, add_variety, added, commit, count, librarian, listed,
  plant, refusal_code, remove, with_server,
}

with scenarios, Keys, keys.KeyChecks = scenes.server_keys()

test "no other gardener can add, see or remove a gardener's planting" {
  with_server(() => {
    (ann, bo) = (add_gardener("ann"), add_gardener("bo"))
    plan = Plan { plot_id: add_plot(ann), species_id: add_species() }
    expect plant(bo, plan).status() == 404
    id = added(plant(ann, plan))
    expect count(bo, "/plantings") == 0
    expect bo.delete("/plantings/{id}").status() == 404

    expect ann.get("/plantings").text_at("items.0.flowers_from") == "2027-05-01"
    expect ann.get("/plantings").text_at("items.0.flowers_until") == "2027-09-30"
    remove(ann, "/plantings/{id}")
    expect count(ann, "/plantings") == 0
  })
}

test "plantings can't overfill a plot" {
  with_server(() => {
    ann = add_gardener("ann")
    plan = Plan { plot_id: add_plot(ann), species_id: add_species(), area_m2: 60 }
    _ = added(plant(ann, plan))
    expect refusal_code(plant(ann, Plan { ..copy plan, area_m2: 41 })) == "no_room"
    _ = added(plant(ann, Plan { ..copy plan, area_m2: 40 }))
    _ = added(plant(ann, Plan { ..copy plan, sow_on: "2027-10-01", clear_on: "9999-12-31" }))
  })
}

test "plantings can't overfill a plot in the far future" {
  with_server(() => {
    ann = add_gardener("ann")
    plan = Plan { plot_id: add_plot(ann), species_id: add_species(), area_m2: 60 }
    _ = added(plant(ann, Plan { ..copy plan, sow_on: "2031-05-01", clear_on: "2031-09-30" }))
    expect refusal_code(plant(ann, Plan { ..copy plan, clear_on: "2031-05-01" })) == "no_room"
    _ = added(plant(ann, Plan { ..copy plan, clear_on: "2031-04-30" }))
  })
}

test "a planting that's registered late can't crowd a commitment's past days" {
  with_server(() => {
    ann = add_gardener("ann")
    plan = Plan { plot_id: add_plot(ann, area_m2: 15), species_id: add_species("Zea mays") }
    _ = added(commit(ann, plan.plot_id, add_variety(add_species(), "Delicata")))
    _ = added(plant(ann, Plan { ..copy plan, clear_on: "2027-05-31" }))
    scenes.skip_to("2027-06-15")
    expect refusal_code(plant(ann, Plan { ..copy plan, sow_on: "2027-05-31" })) == "no_room"
    _ = added(plant(ann, Plan { ..copy plan, sow_on: "2027-06-01" }))
  })
}

test "a planting that makes no sense is refused" {
  with_server(() => {
    ann = add_gardener("ann")
    plan = Plan { plot_id: add_plot(ann), species_id: add_species() }
    corn = add_variety(add_species("Zea mays"), "Bloody Butcher")
    for bad in [
      Plan { ..copy plan, variety_id: corn },
      Plan { ..copy plan, clear_on: "2027-04-30" },
      Plan { ..copy plan, sow_on: "2026-05-01", clear_on: "2027-02-28" },
      Plan { ..copy plan, sow_on: "0000-01-01" },
      Plan { ..copy plan, flowers_from: "2027-04-30" },
      Plan { ..copy plan, flowers_until: "2027-10-01" },
      Plan { ..copy plan, flowers_from: "2027-07-02", flowers_until: "2027-07-01" },
    ] {
      expect plant(ann, bad).status() == 400
    }

    expect plant(ann, Plan { ..copy plan, species_id: 99 }).status() == 404
    expect plant(ann, Plan { ..copy plan, variety_id: 99 }).status() == 404
  })
}

test "a plot can't be removed until its crops are over" {
  with_server(() => {
    ann = add_gardener("ann")
    plot_id = add_plot(ann)
    _ = added(plant(ann, Plan { plot_id, species_id: add_species() }))
    scenes.skip_to("2027-09-30")
    expect refusal_code(ann.delete("/plots/{plot_id}")) == "in_use"
    scenes.skip_to("2027-10-01")
    remove(ann, "/plots/{plot_id}")
    expect count(ann, "/plantings") == 0
  })
}

test "a librarian can find and remove a planting whose mistyped year blocks its species" {
  with_server(() => {
    (ann, bo, corn) = (add_gardener("ann"), add_gardener("bo"), add_species("Zea mays"))
    (plot_id, variety_id) = (add_plot(ann), add_variety(corn, "Bloody Butcher"))
    plan = Plan { plot_id: add_plot(bo, north_m: 110), species_id: corn, clear_on: "2207-10-01" }
    id = added(plant(bo, plan))
    expect refusal_code(commit(ann, plot_id, variety_id)) == "would_cross"

    expect count(librarian(), "/plantings") == 1
    remove(librarian(), "/plantings/{id}")
    _ = added(commit(ann, plot_id, variety_id))
  })
}

test "whatever planting is in a gardener's way, a librarian can clear it, and no other gardener can" {
  with_server(() => {
    (ann, bo, squash) = (add_gardener("ann"), add_gardener("bo"), add_species())
    (delicata, acorn) = (add_variety(squash, "Delicata"), add_variety(squash, "Acorn"))
    (plot_id, plan) = (add_plot(ann), Plan { plot_id: add_plot(bo, 110), species_id: squash })
    id = added(commit(bo, plan.plot_id, acorn))
    scenes.skip_to("2027-05-01")
    remove(bo, "/commitments/{id}")  // Its plants are the first of them.
    for other in [
      Plan { ..copy plan, variety_id: acorn },
      Plan { ..copy plan, sow_on: "1900-01-01", clear_on: "9999-12-31" },
      Plan { ..copy plan, flowers_from: "2027-07-01", flowers_until: "2027-07-01" },
    ] {
      _ = added(plant(bo, other))
    }

    search = "/plantings?species_id={squash}&flowering_on=2027-07-01"
    for left in reverse 1..=4 {
      expect refusal_code(commit(ann, plot_id, delicata)) == "would_cross"
      expect count(librarian(), search) == left and count(ann, search) == 0
      path = "/plantings/{librarian().get(search).int_at("items.0.id")}"
      expect ann.delete(path).status() == 404
      remove(librarian(), path)
    }

    _ = added(commit(ann, plot_id, delicata))
  })
}

test "a librarian pages through everyone's plantings, and a malformed filter is refused" {
  with_server(() => {
    (gardeners, species_id) = (["ann", "bo"].map(name => add_gardener(name)), add_species())
    plots = gardeners.map(gardener => add_plot(gardener))
    for who in [1, 0, 1] {
      reply = plant(gardeners[who], Plan { plot_id: plots[who], species_id })
      expect reply.int_at("gardener_id") == who + 2
    }

    search = "/plantings?flowering_on=2027-09-30&limit=2"
    first = librarian().get(search)
    expect first.int_at("items.0.gardener_id") == 3 and first.int_at("items.1.gardener_id") == 2
    expect listed(librarian(), "{search}&after={first.text_at("next")}", ["id"]) == ["3"]

    for reader in [librarian(), gardeners[0]] {
      for day in ["0000-01-01", "1899-12-31", "2027-04-30", "2027-10-01", "9999-12-31"] {
        expect count(reader, "/plantings?flowering_on={day}") == 0
      }

      for id in [-1, 0, Int.max_value()] { expect count(reader, "/plantings?species_id={id}") == 0 }

      for bad in ["", "soon", "1.5", "2027-02-30", "2027-6-1", "99999999999999999999"] {
        for field in ["species_id", "flowering_on"] {
          reply = reader.get("/plantings?{field}={bad}")
          expect reply.status() == 400 and reply.text_at("field") == field
        }
      }
    }
  })
}
