import keys
import server/scenarios { TestClient }
import ./scenes {
  Plan, add_gardener, add_plot, add_species, add_variety, added, commit, librarian, plant, remove,
  with_server,
}

with scenarios, Keys, keys.KeyChecks = scenes.server_keys()

// Lists each offer's variety, and the day to sow it in each plot.
fn offered(gardener: TestClient, query: Str = "") -> List<Text> {
  var lines = List<Text>()
  for offer in json.decode<List<Offer>>(gardener.get("/offers{query}").json_at("items")) {
    days = offer.plots.map(opening => "{opening.plot_id}:{opening.sow_on}")
    lines.push("{offer.stock.variety.value.name} {days.join(" ")}")
  }

  lines
}

test "the oldest stock comes first, until it's renewed" {
  with_server(() => {
    (ann, squash) = (add_gardener("ann"), add_species())
    _ = add_variety(squash, "Newer", stock_harvested_on: "2025-09-01")
    oldest = add_variety(squash, "Oldest", stock_harvested_on: "2011-09-01")
    _ = add_variety(squash, "Tied", stock_harvested_on: "2025-09-01")
    expect offered(ann).is_empty()

    _ = add_plot(ann)
    expect offered(ann) == ["Oldest 1:2027-05-01", "Newer 1:2027-05-01", "Tied 1:2027-05-01"]
    _ = librarian().patch("/varieties/{oldest}", `{"stock_harvested_on": "2026-09-01"}`)
    expect offered(ann) == ["Newer 1:2027-05-01", "Tied 1:2027-05-01", "Oldest 1:2027-05-01"]
  })
}

test "pages are full, and skip what can't be grown" {
  with_server(() => {
    (ann, squash) = (add_gardener("ann"), add_species())
    _ = add_plot(ann)
    for name in ["A", "slow", "B", "C", "slower"] {
      path = "/varieties/{add_variety(squash, name)}"
      if name.starts_with("slow") {
        _ = librarian().patch(path, `{"needs": {"days_to_maturity": 153}}`)
      }
    }

    expect offered(ann, "?limit=2") == ["A 1:2027-05-01", "B 1:2027-05-01"]
    next = ann.get("/offers?limit=2").text_at("next")
    expect offered(ann, "?limit=1&after={next}") == ["C 1:2027-05-01"]
    expect not ann.get("/offers?limit=1&after={next}").contains("next")
    for bad in ["x", "2020-09-01", "0000-01-01_1"] {
      expect ann.get("/offers?after={bad}").status() == 400
    }
  })
}

test "each plot is offered its first safe day, and that day is approved" {
  with_server(() => {
    (ann, bo, squash) = (add_gardener("ann"), add_gardener("bo"), add_species())
    (delicata, acorn) = (add_variety(squash, "Delicata"), add_variety(squash, "Acorn"))
    near = add_plot(ann)
    _ = add_plot(ann, north_m: 5_000)
    _ = add_plot(ann, north_m: 9_000, area_m2: 9)
    _ = added(commit(bo, add_plot(bo, north_m: 500), delicata))
    expect offered(ann) == ["Delicata 1:2027-05-01 2:2027-05-01", "Acorn 1:2027-06-01 2:2027-05-01"]
    _ = added(commit(ann, near, acorn, "2027-06-01"))

    _ = added(plant(bo, Plan { plot_id: add_plot(bo, north_m: 5_500), species_id: squash }))
    expect offered(ann) == ["Delicata 1:2027-05-01", "Acorn 1:2027-06-01"]
  })
}

test "a plot that has its 500 crops is left out of offers" {
  with_server(() => {
    (ann, beans) = (add_gardener("ann"), add_species("Phaseolus vulgaris"))
    _ = add_variety(add_species("Zea mays"), "V", days_to: (5, 15, 60))
    plot_id = scenes.add_plot_at(ann, 46.0)
    plan = Plan { plot_id, species_id: beans, sow_on: scenes.day(0), clear_on: scenes.day(5) }
    for _ in 0..500 { _ = added(plant(ann, Plan { ..copy plan, area_m2: 0.01 })) }
    expect offered(ann).is_empty()

    _ = scenes.add_plot_at(ann, 46.0)
    expect offered(ann) == ["V 2:2027-03-01"]
    remove(ann, "/plantings/1")
    expect offered(ann) == ["V 1:2027-03-01 2:2027-03-01"]
    _ = added(commit(ann, plot_id, 1, "2027-03-01"))
    expect offered(ann) == ["V 2:2027-03-01"]
    expect scenes.refusal_code(commit(ann, plot_id, 1, "2027-04-01")) == "too_many_crops"
  })
}

test "once it's too late in the year, the next season is offered" {
  with_server(() => {
    ann = add_gardener("ann")
    _ = (add_plot(ann), add_variety(add_species(), "Delicata"))
    scenes.skip_to("2027-06-02")
    expect offered(ann) == ["Delicata 1:2027-06-02"]
    scenes.skip_to("2027-06-03")
    expect offered(ann) == ["Delicata 1:2028-05-01"]
  })
}
