import keys
import tasks
import server/scenarios
import ./scenes {
  Plan, add_gardener, add_plot, add_species, add_variety, added, commit, count, librarian, plant,
  plot_body, refusal_code, remove, with_server,
}

with scenarios, Keys, keys.KeyChecks = scenes.server_keys()

test "a commitment has the variety's dates, and is for its gardener and the librarian" {
  with_server(() => {
    (ann, bo) = (add_gardener("ann"), add_gardener("bo"))
    (plot_id, delicata) = (add_plot(ann), add_variety(add_species(), "Delicata"))
    expect commit(bo, plot_id, delicata).status() == 404
    reply = commit(ann, plot_id, delicata)
    expect reply.int_at("plants") == 20 and reply.json_at("area_m2") == "10.00"
    expect reply.text_at("flowers_from") == "2027-06-20"
    expect reply.text_at("flowers_until") == "2027-07-20"
    expect reply.text_at("ripe_on") == "2027-08-29"

    expect count(bo, "/commitments") == 0
    expect bo.delete("/commitments/{added(reply)}").status() == 404
    expect count(librarian(), "/commitments") == 1
    remove(librarian(), "/commitments/{added(reply)}")
    expect count(ann, "/commitments") == 0
  })
}

test "a commitment needs enough plants, season and room, and then keeps its room" {
  with_server(() => {
    (ann, squash) = (add_gardener("ann"), add_species())
    (plot_id, delicata) = (add_plot(ann, area_m2: 10), add_variety(squash, "Delicata"))
    expect refusal_code(commit(ann, plot_id, delicata, plants: 19)) == "too_few_plants"
    expect refusal_code(commit(ann, plot_id, delicata, plants: 21)) == "no_room"
    expect refusal_code(commit(ann, plot_id, delicata, "2027-04-30")) == "out_of_season"
    expect refusal_code(commit(ann, plot_id, delicata, "2027-06-03")) == "out_of_season"
    for far in ["0000-01-01", "2026-05-01", "2028-05-01", "9999-12-31"] {
      expect commit(ann, plot_id, delicata, far).status() == 400
    }

    _ = added(commit(ann, plot_id, delicata, "2027-06-02"))
    expect refusal_code(commit(ann, plot_id, delicata)) == "no_room"
    on_ripe_day = Plan { plot_id, species_id: squash, area_m2: 1, sow_on: "2027-09-30" }
    expect refusal_code(plant(ann, on_ripe_day)) == "no_room"
    expect refusal_code(ann.delete("/plots/{plot_id}")) == "in_use"
  })
}

test "a biennial needs every day of the year, even February 29" {
  with_server(() => {
    (ann, v) = (add_gardener("ann"), add_variety(add_species(), "V", days_to: (5, 15, 480)))
    plots = ["02-28", "02-29"].map(closes_on => {
      added(ann.post("/plots", plot_body((46.0, 7.0), 40, ("03-01", closes_on))))
    })

    expect refusal_code(commit(ann, plots[0], v, "2027-03-01")) == "out_of_season"
    reply = commit(ann, plots[1], v, "2027-03-01")
    expect reply.status() == 201 and reply.text_at("ripe_on") == "2028-06-23"
  })
}

test "relatives are kept apart by the larger of their distances, or by their dates" {
  with_server(() => {
    (ann, bo, squash) = (add_gardener("ann"), add_gardener("bo"), add_species())
    delicata = add_variety(squash, "Delicata", isolation_m: 800)
    acorn = add_variety(squash, "Acorn", isolation_m: 10)
    first = added(commit(ann, add_plot(ann), delicata))
    (near, far) = (add_plot(bo, north_m: 800), add_plot(bo, north_m: -1_150))

    expect refusal_code(commit(bo, near, acorn, "2027-05-31")) == "would_cross"
    _ = added(commit(bo, far, acorn))
    _ = added(commit(bo, near, add_variety(add_species("Zea mays"), "Bloody Butcher")))
    _ = added(commit(bo, near, acorn, "2027-06-01"))

    remove(ann, "/commitments/{first}")
    _ = added(commit(bo, near, acorn))
    expect refusal_code(commit(ann, add_plot(ann), delicata)) == "would_cross"
  })
}

test "a neighbor's planting rules out every variety but its own" {
  with_server(() => {
    (ann, bo, squash) = (add_gardener("ann"), add_gardener("bo"), add_species())
    (delicata, acorn) = (add_variety(squash, "Delicata"), add_variety(squash, "Acorn"))
    plan = Plan { plot_id: add_plot(bo, north_m: 800), species_id: squash }
    (plot_id, unlisted) = (add_plot(ann), added(plant(bo, plan)))
    expect refusal_code(commit(ann, plot_id, delicata)) == "would_cross"

    remove(bo, "/plantings/{unlisted}")
    _ = added(plant(bo, Plan { ..copy plan, variety_id: delicata }))
    expect refusal_code(commit(ann, plot_id, acorn)) == "would_cross"
    _ = added(commit(ann, plot_id, delicata))
  })
}

test "a variety's needs can't change under a commitment" {
  with_server(() => {
    (ann, delicata) = (add_gardener("ann"), add_variety(add_species(), "Delicata"))
    _ = added(commit(ann, add_plot(ann), delicata))
    (path, wider) = ("/varieties/{delicata}", `{"needs": {"isolation_m": 1600}}`)
    scenes.skip_to("2027-08-29")
    expect refusal_code(librarian().patch(path, wider)) == "in_use"
    expect librarian().patch(path, `{"name": "Sugar Loaf"}`).status() == 200
    scenes.skip_to("2027-08-30")
    expect librarian().patch(path, wider).status() == 200
  })
}

test "when neighbors commit to relatives at once, only one is approved" {
  with_server(() => {
    (names, squash) = (["ann", "bo", "cy"], add_species())
    gardeners = names.map(name => add_gardener(name))
    plots = gardeners.map(gardener => add_plot(gardener))
    varieties = names.map(name => add_variety(squash, name))
    if each(true, false) { scenes.skip_to("2027-06-30") }  // Their seed is then in flower.
    statuses = tasks.map_index(3, i => commit(gardeners[i], plots[i], varieties[i]).status())
    expect statuses.sorted() == [201, 409, 409]
  })
}

test "when a planting and a commitment want the same room at once, only one gets it" {
  with_server(() => {
    (ann, delicata) = (add_gardener("ann"), add_variety(add_species(), "Delicata"))
    plan = Plan { plot_id: add_plot(ann, area_m2: 10), species_id: add_species("Zea mays") }
    statuses = tasks.map_index(2, i => {
      if i == 0 { plant(ann, plan).status() } else { commit(ann, plan.plot_id, delicata).status() }
    })

    expect statuses.sorted() == [201, 409]
  })
}

test "a commitment that races a change of needs either meets the new ones or stops them" {
  with_server(() => {
    (ann, delicata) = (add_gardener("ann"), add_variety(add_species(), "Delicata"))
    (plot_id, more_plants) = (add_plot(ann), `{"needs": {"min_plants": 30}}`)
    replies = simulate(only: [], () => tasks.map_index(2, i => {
      if i == 0 {
        commit(ann, plot_id, delicata)
      } else {
        librarian().patch("/varieties/{delicata}", more_plants)
      }
    }))

    outcome = (replies[0].int_at("plants"), replies[1].status())
    expect outcome == (30, 200) or outcome == (20, 409)
  })
}

test "a retry doesn't commit twice, even if a reply is lost" {
  with_server(() => {
    (ann, delicata) = (add_gardener("ann"), add_variety(add_species(), "Delicata"))
    (plot_id, retrying) = (add_plot(ann), ann.with_header("idempotency-key", "k"))
    _ = simulate(only: [:lost_reply], () => commit(retrying, plot_id, delicata))
    expect commit(retrying, plot_id, delicata).status() == 201
    expect count(ann, "/commitments") == 1
  })
}
