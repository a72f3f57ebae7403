import keys
import tasks
import server/scenarios { TestClient }
import ./scenes {
  Neighbors, Plan, add_corn, add_gardener, add_plot, add_plot_at, add_species, add_variety, added,
  ann_and_bo, anns_plot, bos_plot, commit, count, librarian, listed, neighbors, other_corn, plant,
  refusal_code, remove, with_server,
}

with scenarios, Keys, keys.KeyChecks = scenes.server_keys()

fn warnings_of(user: TestClient) -> Text { user.get("/warnings").json_at("items") }

const shared_part: Str =
  `"id":1,"variety_id":1,"at_risk_from":"2027-07-10","at_risk_until":"2027-07-20"`

test "each side is warned, and is told only of its own crop" {
  with_server(() => {
    Neighbors { ann, bo, plan } = neighbors()
    expect plant(bo, plan).json_at("warnings") == "[\{{shared_part},\"planting_id\":1}]"
    expect warnings_of(bo) == "[\{{shared_part},\"planting_id\":1}]"
    expect warnings_of(ann) == "[\{{shared_part},\"commitment_id\":1}]"
    expect warnings_of(librarian()) == warnings_of(ann)
    expect warnings_of(add_gardener("cy")) == "[]"

    expect count(librarian(), "/warnings?commitment_id=1") == 1
    expect count(librarian(), "/warnings?commitment_id=2") == 0
    expect count(bo, "/warnings?commitment_id=1") == 0
  })
}

test "a gardener is warned of their own planting" {
  with_server(() => {
    Neighbors { ann, bo: _, plan } = neighbors()
    _ = added(plant(ann, Plan { ..copy plan, plot_id: 1 }))
    expect warnings_of(ann) == "[\{{shared_part},\"commitment_id\":1,\"planting_id\":1}]"
  })
}

test "a harmless planting warns nobody" {
  with_server(() => {
    Neighbors { ann, bo, plan } = neighbors()
    for harmless in [
      Plan { ..copy plan, flowers_from: "2027-07-21" },
      Plan { ..copy plan, flowers_from: none, flowers_until: "2027-06-19" },
      Plan { ..copy plan, variety_id: 1 },
      Plan { ..copy plan, species_id: add_species("Zea mays") },
      Plan { ..copy plan, plot_id: add_plot(bo, north_m: 1_150) },
    ] {
      expect plant(bo, harmless).int_at("warnings.size") == 0
    }

    expect warnings_of(ann) == "[]"
  })
}

test "a warning goes if its planting is removed in time" {
  with_server(() => {
    Neighbors { ann, bo, plan } = neighbors()
    id = added(plant(bo, plan))
    expect ann.delete("/plantings/{id}").status() == 404
    scenes.skip_to("2027-07-09")
    expect warnings_of(ann) != "[]"
    remove(bo, "/plantings/{id}")
    expect warnings_of(ann) == "[]"
  })
}

test "a warning outlasts a planting that has shed pollen, and its plot" {
  with_server(() => {
    Neighbors { ann, bo, plan } = neighbors()
    id = added(plant(bo, plan))
    scenes.skip_to("2027-07-10")
    remove(bo, "/plantings/{id}")
    remove(bo, "/plots/{plan.plot_id}")
    expect ann.get("/warnings").text_at("items.0.at_risk_until") == "2027-07-10"
  })
}

test "when a planting's gardener and a librarian remove it at once, its warning ends just the same" {
  with_server(() => {
    Neighbors { ann, bo, plan } = neighbors()
    (id, removers) = (added(plant(bo, plan)), [bo, librarian()])
    scenes.skip_to("2027-07-12")
    statuses = simulate(
      only: [],
      () => tasks.map_index(2, i => removers[i].delete("/plantings/{id}").status()),
    )
    expect statuses.sorted() == [204, 404]
    expect ann.get("/warnings").text_at("items.0.at_risk_until") == "2027-07-12"
  })
}

test "a planting that's registered late still warns of the days that are past" {
  with_server(() => {
    Neighbors { ann, bo, plan } = neighbors()
    scenes.skip_to("2027-08-15")
    _ = added(plant(bo, plan))
    expect warnings_of(ann) == "[\{{shared_part},\"commitment_id\":1}]"
  })
}

test "a planting that was cleared yesterday only warns if it's registered as cleared today" {
  with_server(() => {
    ((ann, bo), v) = (ann_and_bo(), add_corn("V"))
    _ = added(commit(ann, anns_plot, v, scenes.day(-60)))
    over = plant(bo, other_corn(bos_plot, -70, (-55, -45), -1))
    expect over.status() == 400 and over.text_at("field") == "clear_on"
    expect count(ann, "/warnings") == 0

    _ = added(plant(bo, other_corn(bos_plot, -70, (-55, -45), 0)))
    expect listed(ann, "/warnings", ["at_risk_from", "at_risk_until"])
      == ["{scenes.day(-55)} {scenes.day(-45)}"]
  })
}

test "a commitment that races a planting is either refused or warned" {
  with_server(() => {
    (ann, bo, squash) = (add_gardener("ann"), add_gardener("bo"), add_species())
    (plot_id, delicata) = (add_plot(ann), add_variety(squash, "Delicata"))
    plan = Plan { plot_id: add_plot(bo), species_id: squash }
    _ = simulate(only: [], () => tasks.map_index(2, i => {
      if i == 0 { added(plant(bo, plan)) } else { commit(ann, plot_id, delicata).status() }
    }))

    expect count(ann, "/warnings") == count(ann, "/commitments")
  })
}

test "a gardener who tidies up can't erase the warning on their ripe seed" {
  with_server(() => {
    Neighbors { ann, bo, plan } = neighbors()
    _ = added(plant(bo, plan))
    scenes.skip_to("2027-08-30")
    expect refusal_code(ann.delete(each("/commitments/1", "/plots/1"))) == "has_warning"
    expect warnings_of(librarian()) == "[\{{shared_part},\"commitment_id\":1}]"
  })
}

test "a warned commitment is its gardener's to withdraw until its ripe day, and then a librarian's" {
  with_server(() => {
    Neighbors { ann, bo, plan } = neighbors()
    id = added(plant(bo, plan))
    day = each("2027-08-28", "2027-08-29", "2031-01-01")
    scenes.skip_to(day)
    if each(true, false) { remove(bo, "/plantings/{id}") }
    expect bo.delete("/commitments/1").status() == 404
    for other in [bo, librarian()] { expect other.delete("/plots/1").status() == 404 }

    if day == "2027-08-28" {
      remove(ann, "/commitments/1")
    } else {
      expect refusal_code(ann.delete("/commitments/1")) == "has_warning"
      expect refusal_code(ann.delete("/plots/1"))
        == if day == "2027-08-29" { "in_use" } else { "has_warning" }
      expect count(ann, "/plantings") == 0
      expect warnings_of(librarian()) == "[\{{shared_part},\"commitment_id\":1}]"
      remove(librarian(), "/commitments/1")
    }

    expect warnings_of(librarian()) == "[]"
  })
}

test "a librarian's own plot stays until they've removed its warned commitment" {
  with_server(() => {
    (keeper, species_id) = (librarian(), add_species())
    plot_id = add_plot(keeper)
    id = added(commit(keeper, plot_id, add_variety(species_id, "Delicata")))
    _ = added(plant(keeper, Plan { plot_id, species_id }))
    scenes.skip_to("2027-10-01")
    expect refusal_code(keeper.delete("/plots/{plot_id}")) == "has_warning"
    remove(keeper, "/plots/{add_plot(keeper)}")
    remove(keeper, "/commitments/{id}")
    remove(keeper, "/plots/{plot_id}")
  })
}

test "when ripe seed is warned as its gardener tidies up, a warning that was raised stays" {
  with_server(() => {
    Neighbors { ann, bo, plan } = neighbors()
    scenes.skip_to("2027-08-30")
    path = each("/commitments/1", "/plots/1")
    replies = simulate(only: [], () => tasks.map_index(2, i => {
      if i == 0 { plant(bo, plan) } else { ann.delete(path) }
    }))

    raised = replies[0].int_at("warnings.size")
    expect (raised, replies[1].status()) is (0, 204) | (1, 409)
    expect count(librarian(), "/warnings") == raised
  })
}

// The scene's first day is 2027-03-01.
test "from a mistyped year to a tidied plot, the librarian has the last word on warned seed" {
  with_server(() => {
    (ann, bo, corn) = (add_gardener("ann"), add_gardener("bo"), add_species("Zea mays"))
    (quick, slow) = (scenes.add_quick_variety(corn), add_variety(corn, "Slow"))
    field = added(ann.post("/plots", scenes.plot_body((10.0, 7.0), 2_500, scenes.all_year)))
    garden = add_plot_at(ann, 46.0)
    plot_id = add_plot_at(bo, 46.001)
    plan = Plan { plot_id, species_id: corn, area_m2: 2 }

    // Bo's planting warns Ann's seed, which is ripe at once.
    ripe = "/commitments/{added(commit(ann, garden, quick, "2027-03-01"))}"
    mistyped = plant(bo, Plan { ..copy plan, sow_on: "2027-03-01", clear_on: "2207-10-01" })
    expect mistyped.int_at("warnings.size") == 1
    expect refusal_code(ann.delete(ripe)) == "has_warning"
    expect count(librarian(), "/commitments") == 1 and count(librarian(), "/warnings") == 1
    expect count(ann, "/plantings") == 0
    expect refusal_code(ann.delete("/plots/{garden}")) == "in_use"

    // It blocks her next crop too, and only the librarian can find it.
    expect refusal_code(commit(ann, garden, slow, "2027-03-11")) == "would_cross"
    search = "/plantings?flowering_on=2207-10-01"
    found = librarian().get(search)
    expect found.int_at("items.size") == 1 and found.int_at("items.0.id") == added(mistyped)
    expect found.int_at("items.0.gardener_id") == 3
    for private in ["Quince", "46.001", "address", "latitude", "longitude"] {
      expect not found.body.contains(private)
    }

    expect count(librarian(), "/plantings?flowering_on=2207-10-02") == 0
    expect count(librarian(), "{search}&species_id={add_species()}") == 0
    expect librarian().get("/plantings?flowering_on=soon").status() == 400
    expect count(ann, search) == 0 and ann.delete("/plantings/{added(mistyped)}").status() == 404

    // The librarian removes it, and the warning stays.
    remove(librarian(), "/plantings/{added(mistyped)}")
    expect count(bo, "/plantings") == 0
    kept = warnings_of(librarian())
    expect kept.contains(`"at_risk_from":"2027-03-01","at_risk_until":"2027-03-01"`)
    expect warnings_of(ann) == kept
    unripe = "/commitments/{added(commit(ann, garden, slow, "2027-03-11"))}"

    // Seed that isn't ripe is withdrawn with its warning.
    _ = added(plant(bo, Plan { ..copy plan, sow_on: "2027-03-21", clear_on: "2027-09-17" }))
    expect count(librarian(), "/warnings") == 2
    remove(ann, unripe)
    expect warnings_of(librarian()) == kept

    // The plot can go once the librarian has removed the ripe commitment.
    scenes.skip_to("2027-03-02")
    expect refusal_code(ann.delete(ripe)) == "has_warning"
    expect refusal_code(ann.delete("/plots/{garden}")) == "has_warning"
    remove(librarian(), ripe)
    expect warnings_of(librarian()) == "[]"
    remove(ann, "/plots/{garden}")

    // Ripe seed with no warning is withdrawn as before.
    remove(ann, "/commitments/{added(commit(ann, field, quick, "2027-03-02"))}")
  })
}
