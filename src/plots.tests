import keys
import server/scenarios
import ./scenes {
  Plan, add_corn, add_gardener, add_plot, add_species, add_variety, added, ann_and_bo, anns_plot,
  commit, count, day, librarian, plant, plot_body, refusal_code, remove, spot, with_server,
}

with scenarios, Keys, keys.KeyChecks = scenes.server_keys()

test "a plot is only for its gardener to see or remove" {
  with_server(() => {
    (ann, bo) = (add_gardener("ann"), add_gardener("bo"))
    id = add_plot(ann)
    expect ann.get("/plots").text_at("items.0.address") == "12 Quince Lane"
    expect ann.get("/plots").text_at("items.0.season.opens_on") == "05-01"
    for other in [bo, librarian()] {
      expect count(other, "/plots") == 0
      expect other.delete("/plots/{id}").status() == 404
    }

    remove(ann, "/plots/{id}")
    expect count(ann, "/plots") == 0
  })
}

test "a plot that makes no sense is refused" {
  with_server(() => {
    ann = add_gardener("ann")
    for (good, bad) in [
      (`"latitude":45`, `"latitude":90`),
      (`"longitude":7`, `"longitude":-180`),
      (`"area_m2":100`, `"area_m2":0`),
      ("05-01", "04-31"),
    ] {
      expect ann.post("/plots", plot_body().replace(good, bad)).status() == 400
    }
  })
}

test "a field of a square kilometer has to be registered as several plots" {
  with_server(() => {
    reply = add_gardener("ann").post("/plots", plot_body(area_m2: 1_000_000))
    expect reply.status() == 400 and reply.text_at("field") == "area_m2"
    expect reply.text_at("error").contains("register it as several")
  })
}

// Each field is a square that's registered at its center, with the next one just north of it.
test "fields that touch are never both approved for relatives that need 100 m" {
  with_server(() => {
    squash = add_species()
    growers =
      ["ann", "bo"].map(name => (add_gardener(name), add_variety(squash, name, isolation_m: 100)))
    for place, side_m in [4, 20, 50, 51, 100, 200, 300, 500, 1_000] {
      var approved = 0
      for i, (gardener, variety_id) in growers {
        at = spot(north_m: place * 10_000 + i * side_m)
        reply = gardener.post("/plots", plot_body(at, side_m * side_m))
        if reply.status() == 400 { continue }
        if commit(gardener, added(reply), variety_id).status() == 201 { approved += 1 }
      }

      expect approved == if side_m <= 50 { 1 } else { 0 }
    }
  })
}

test "a new plot may have up to 2,500 square meters, and any larger one is told what to do" {
  with_server(() => {
    ann = add_gardener("ann")
    body = plot_body(area_m2: 1)
    for area in ["0.01", "2499.99", "2500.00"] {
      reply = ann.post("/plots", body.replace(`"area_m2":1`, "\"area_m2\":{area}"))
      expect reply.status() == 201 and reply.json_at("area_m2") == area
    }

    for area in ["2500.01", "2501", "1000000", "1000000.01", "1000000000000"] {
      reply = ann.post("/plots", body.replace(`"area_m2":1`, "\"area_m2\":{area}"))
      expect reply.status() == 400 and reply.text_at("field") == "area_m2"
      expect reply.text_at("error").contains("register it as several")
    }

    expect count(ann, "/plots") == 3
  })
}

test "a plot may be a hair from the equator" {
  with_server(() => {
    _ = added(add_gardener("ann").post("/plots", scenes.plot_body((1e-200, 7.0))))
  })
}

// Zero, the ends of the range and the floats beside them, and ever smaller numbers on both sides.
fn odd_degrees(limit: F64) -> List<F64> {
  sizes = [limit, limit - 3e-14, 0.0, 1e-9, 1e-80, 1e-160, 1e-300, 5e-324]
  sizes.flat_map(size => List.filled_by(2, i => if i == 0 { size } else { -size }))
}

test "a plot can be registered at any coordinates, and keeps them" {
  with_server(() => {
    ann = add_gardener("ann")
    for latitude in odd_degrees(90.0) {
      for longitude in odd_degrees(180.0) {
        reply = ann.post("/plots", scenes.plot_body((latitude, longitude)))
        remove(ann, "/plots/{added(reply)}")
        expect reply.json_at("latitude").to_float() == latitude
        expect reply.json_at("longitude").to_float() == longitude
      }
    }
  })
}

test "a gardener has a quota of plots" {
  with_server(() => {
    ann = add_gardener("ann")
    for _ in 0..20 { _ = add_plot(ann) }
    expect refusal_code(ann.post("/plots", plot_body())) == "too_many_plots"
    _ = add_plot(add_gardener("bo"))
  })
}

test "a plot that has its quota of crops refuses plantings and commitments in the same words" {
  with_server(() => {
    ((ann, _), v) = (ann_and_bo(), add_corn("V"))
    plan = Plan {
      plot_id: anns_plot,
      species_id: add_species("Phaseolus vulgaris"),
      area_m2: 0.01,
      sow_on: day(0),
      clear_on: day(5),
    }

    for _ in 0..500 { _ = added(plant(ann, plan)) }
    why = "That plot has as many crops as are allowed."
    for (reply, words) in [
      (plant(ann, plan), "{why}"),
      (commit(ann, anns_plot, v, day(366)), "{why}"),
      (commit(ann, anns_plot, v, day(-61)), "{why} {scenes.advice_on_sown_seed}"),
    ] {
      expect refusal_code(reply) == "too_many_crops" and reply.text_at("error") == words
    }

    remove(ann, "/plantings/1")
    too_old = commit(ann, anns_plot, v, day(-61))
    expect too_old.status() == 400 and too_old.text_at("field") == "sow_on"
    expect not too_old.contains(scenes.advice_on_sown_seed)
  })
}

test "a large plot that's already registered works as before" {
  scenes.with_anns_raft([], area_m2: 1_000_000, ann => {
    squash = add_species()
    delicata = add_variety(squash, "Delicata")
    expect ann.get("/plots").json_at("items.0.area_m2") == "1000000.00"
    expect ann.get("/offers").int_at("items.0.plots.0.plot_id") == 1
    _ = added(commit(ann, 1, delicata, plants: 1_000_000))
    _ = added(plant(ann, Plan { plot_id: 1, species_id: squash, area_m2: 500_000 }))
  })
}
