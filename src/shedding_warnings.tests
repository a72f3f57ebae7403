// A gardener can't shed a warning by withdrawing their seed and committing to it again.
import keys
import tasks
import server/scenarios { TestClient }
import ./scenes {
  Neighbors, add_corn, add_gardener, add_plot, add_plot_at, add_variety, added, ann_and_bo,
  anns_plot, bos_plot, commit, day, librarian, neighbors, other_corn, plant, refusal_code, remove,
  with_server,
}

with scenarios, Keys, keys.KeyChecks = scenes.server_keys()

const far_plot = 3

// Ann's seed was at risk from July 10 to 12, and the planting is gone. This is July 12.
fn ann_with_crossed_seed(was_a_mistake: Bool) -> TestClient {
  Neighbors { ann, bo, plan } = neighbors()
  plot_id = added(ann.post("/plots", scenes.plot_body((10.0, 7.0), season: scenes.all_year)))
  expect plot_id == far_plot
  id = added(plant(bo, plan))
  scenes.skip_to("2027-07-12")
  remover = if was_a_mistake { librarian() } else { bo }
  remove(remover, "/plantings/{id}")
  ann
}

test "a gardener can't shed a warning by committing to the same seed again" {
  with_server(() => {
    ann = ann_with_crossed_seed(was_a_mistake: each(false, true))
    if each(none, some(ann), some(librarian())) is some(withdrawer) {
      remove(withdrawer, "/commitments/1")
      remove(ann, "/plantings/2")
    }

    // Seed that's sown on May 23 first flowers on July 12.
    for plot_id in [1, add_plot(ann)] {
      expect refusal_code(commit(ann, plot_id, 1, "2027-05-23")) == "would_cross"
    }

    _ = added(commit(ann, 1, 1, "2027-05-24"))
    _ = added(commit(ann, far_plot, 1, "2027-05-23"))
  })
}

test "a gardener can't shed a warning by registering their plot again" {
  with_server(() => {
    ann = ann_with_crossed_seed(was_a_mistake: each(false, true))
    for path in ["/commitments/1", "/plantings/2", "/plots/1"] { remove(ann, path) }

    expect refusal_code(commit(ann, add_plot(ann), 1, "2027-05-23")) == "would_cross"
  })
}

test "once a plot is gone, its days at risk hold in all of its gardener's plots" {
  with_server(() => {
    ((ann, bo), v) = (ann_and_bo(), add_corn("V"))
    second_plot = add_plot_at(ann, 47.0)
    id = added(commit(ann, anns_plot, v, day(-10)))
    remove(librarian(), "/plantings/{added(plant(bo, other_corn(bos_plot, -10, (-5, 5), 30)))}")
    remove(ann, "/commitments/{id}")
    remove(librarian(), "/plantings/{ann.get("/plantings").int_at("items.0.id")}")
    remove(ann, "/plots/{anns_plot}")
    expect refusal_code(commit(ann, second_plot, v, day(-5))) == "would_cross"
    _ = added(commit(ann, second_plot, v, day(-4)))
  })
}

test "a gardener can't shed a warning by withdrawing before it begins" {
  with_server(() => {
    ((ann, _), v) = (ann_and_bo(), add_corn("V", (30, 40, 120)))
    id = added(commit(ann, anns_plot, v, day(0)))
    expect plant(ann, other_corn(anns_plot, 0, (30, 40), 45)).int_at("warnings.size") == 1
    scenes.skip_to(day(29))
    remove(ann, "/commitments/{id}")
    scenes.skip_to(day(46))
    for planting in [1, 2] { remove(ann, "/plantings/{planting}") }
    expect refusal_code(commit(ann, anns_plot, v, day(0))) == "would_cross"
  })
}

test "a gardener can't shed a warning on seed that flowers on its sowing day" {
  with_server(() => {
    ((ann, bo), v) = (ann_and_bo(), add_corn("V", (0, 5, 60)))
    id = added(commit(ann, anns_plot, v, day(0)))
    remove(bo, "/plantings/{added(plant(bo, other_corn(bos_plot, -5, (-5, 5), 5)))}")
    remove(ann, "/commitments/{id}")
    expect refusal_code(commit(ann, anns_plot, v, day(0))) == "would_cross"
    expect ann.get("/offers").text_at("items.0.plots.0.sow_on") == day(1)
    _ = added(commit(ann, anns_plot, v, day(1)))
  })
}

test "a warning of a mistaken planting only counts against the same gardener's seed of that variety" {
  with_server(() => {
    (ann, cy) = (ann_with_crossed_seed(was_a_mistake: true), add_gardener("cy"))
    remove(ann, "/commitments/1")
    remove(librarian(), "/plantings/2")
    (gardener, variety_id) = each((cy, 1), (ann, add_variety(1, "Acorn")))
    _ = added(commit(gardener, add_plot(gardener), variety_id, "2027-05-23"))
  })
}

test "a warning that's withdrawn before its planting goes only counts for the days that had come" {
  with_server(() => {
    Neighbors { ann, bo, plan } = neighbors()
    id = added(plant(bo, plan))
    has_begun = each(true, false)
    scenes.skip_to(if has_begun { "2027-07-10" } else { "2027-07-09" })
    remove(ann, "/commitments/1")
    remove(each(bo, librarian()), "/plantings/{id}")

    // Seed that's sown on May 21 first flowers on July 10.
    expect commit(ann, 1, 1, "2027-05-21").status() == if has_begun { 409 } else { 201 }
    _ = added(commit(ann, 1, 1, "2027-05-22"))
  })
}

test "crossed seed is refused even as its warned commitment is withdrawn" {
  with_server(() => {
    ann = ann_with_crossed_seed(was_a_mistake: each(false, true))
    statuses = simulate(only: [], () => tasks.map_index(2, i => {
      (if i == 0 { ann.delete("/commitments/1") } else { commit(ann, 1, 1, "2027-05-23") }).status()
    }))

    expect statuses == [204, 409]
  })
}
