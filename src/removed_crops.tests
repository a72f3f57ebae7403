// A crop that has been removed still counts on the days that it had flowered, unless it was a
// planting that a librarian took for a mistake.
import keys
import sql
import tasks
import server/scenarios { TestClient }
import ./scenes {
  Plan, add_account, add_corn, add_gardener, add_plot_at, add_variety, added, ann_and_bo, anns_plot,
  bos_plot, commit, corn, count, day, librarian, listed, other_corn, plant, refusal_code, remove,
  with_server,
}

with scenarios, Keys, keys.KeyChecks = scenes.server_keys()

test "a planting that has flowered still counts once it and its plot are removed" {
  with_server(() => {
    ((ann, bo), v) = (ann_and_bo(), add_corn("V"))
    remove(bo, "/plantings/{added(plant(bo, other_corn(bos_plot, -50, (-30, -20), 0)))}")
    remove(bo, "/plots/{bos_plot}")
    for sown in [-30, -25] {
      expect refusal_code(commit(ann, anns_plot, v, day(sown))) == "would_cross"
    }

    _ = added(commit(ann, anns_plot, v, day(-24)))
    expect count(ann, "/warnings") == 0
  })
}

test "a planting that a librarian removes from someone else's plot was a mistake" {
  with_server(() => {
    ((ann, bo), v) = (ann_and_bo(), add_corn("V"))
    remove(librarian(), "/plantings/{added(plant(bo, other_corn(bos_plot, -50, (-30, -20), 0)))}")
    remove(bo, "/plots/{bos_plot}")
    _ = added(commit(ann, anns_plot, v, day(-30)))
  })
}

test "a librarian's own planting counts if they remove it, but not if another librarian does" {
  with_server(() => {
    ((ann, _), v, lee) = (ann_and_bo(), add_corn("V"), add_account("lee", "librarian"))
    path =
      "/plantings/{added(plant(lee, other_corn(add_plot_at(lee, 46.001), -50, (-30, -20), 0)))}"
    if each(true, false) {
      remove(librarian(), path)
      _ = added(commit(ann, anns_plot, v, day(-30)))
    } else {
      remove(lee, path)
      expect refusal_code(commit(ann, anns_plot, v, day(-30))) == "would_cross"
    }
  })
}

test "a removed planting puts off the offers of every variety but its own" {
  with_server(() => {
    ((ann, bo), _, w) = (ann_and_bo(), add_corn("V", (0, 5, 60)), add_corn("W", (0, 5, 60)))
    id = added(plant(bo, Plan { ..other_corn(bos_plot, -10, (0, 20), 30), variety_id: w }))
    remove(bo, "/plantings/{id}")
    expect listed(ann, "/offers", ["variety.name", "plots.0.sow_on"])
      == ["V {day(1)}", "W {day(0)}"]
  })
}

test "a planting that's removed in flower counts through that day, and is in no list" {
  with_server(() => {
    ((ann, bo), v) = (ann_and_bo(), add_corn("V"))
    remove(bo, "/plantings/{added(plant(bo, other_corn(bos_plot, -10, (-5, 20), 30)))}")
    for reader in [bo, librarian()] { expect count(reader, "/plantings") == 0 }
    expect refusal_code(commit(ann, anns_plot, v, day(-5))) == "would_cross"
    _ = added(commit(ann, anns_plot, v, day(-4)))
  })
}

test "a harvested commitment still counts once a librarian removes it" {
  with_server(() => {
    ((ann, bo), v, w) = (ann_and_bo(), add_corn("V", (30, 40, 50)), add_corn("W", (30, 40, 120)))
    id = added(commit(ann, anns_plot, v, day(0)))
    scenes.skip_to(day(51))
    expect scenes.accept(added(scenes.report(ann, id, 20))).status() == 200
    remove(librarian(), "/commitments/{id}")
    expect refusal_code(commit(bo, bos_plot, w, day(0))) == "would_cross"
    _ = added(commit(bo, bos_plot, w, day(11)))
  })
}

// Removes all that this user lists, and what that leaves behind.
fn remove_all(user: TestClient, list: Str) {
  while count(user, list) > 0 { remove(user, "{list}/{user.get(list).int_at("items.0.id")}") }
}

// Ann tries seed that flowers on just one day, for each of days 0 to 7, in a new plot.
fn refused_days(ann: TestClient) -> List<Int> {
  (v, plot_id) = (add_corn("V", (0, 0, 60)), add_plot_at(ann, 46.0))
  List.filled_by(8, sown => sown).filter(sown => {
    reply = commit(ann, plot_id, v, day(sown))
    if reply.status() != 201 { return refusal_code(reply) == "would_cross" }
    remove(ann, "/commitments/{added(reply)}")
    false
  })
}

test "whatever is removed, seed is refused on just the days that a registered relative flowered" {
  with_server(() => {
    (ann, bo) = ann_and_bo()
    grower = each(ann, bo, librarian())
    plot_id = add_plot_at(grower, 46.001)
    is_planting = each(true, false)
    _ = added(
      if is_planting {
        plant(grower, other_corn(plot_id, 0, (2, 4), 6))
      } else {
        commit(grower, plot_id, add_corn("W", (2, 4, 6)), day(0))
      }
    )

    // Once the crop is over, it can go with its plot.
    removed_on = each(1, 2, 3, 4, 6, 7)
    goes_with_plot = removed_on > 6 and each(true, false)
    scenarios.move_clock(24h * removed_on)
    if not goes_with_plot {
      if not is_planting { remove_all(each(grower, librarian()), "/commitments") }
      remove_all(grower, "/plantings")
    }

    remove(grower, "/plots/{plot_id}")
    if removed_on > 2 { scenarios.move_clock(24h * (60 - removed_on)) }
    expect refused_days(ann) == [2, 3, 4].filter(flowered => flowered <= removed_on)
  })
}

test "a removed commitment keeps its distance, unless it became a planting" {
  with_server(() => {
    (ann, bo) = ann_and_bo()
    wide = add_variety(corn, "Wide", isolation_m: 5_000, days_to: (2, 4, 6))
    id = added(commit(bo, add_plot_at(bo, 46.03), wide, day(0)))
    is_growing = each(true, false)
    scenarios.move_clock(24h * if is_growing { 6 } else { 7 })
    remove(bo, "/commitments/{id}")
    remove_all(bo, "/plantings")
    expect refused_days(ann) == if is_growing { [] } else { [2, 3, 4] }
  })
}

test "a withdrawn commitment doesn't count once a librarian removes the planting that it became" {
  with_server(() => {
    (ann, bo) = ann_and_bo()
    id = added(commit(bo, bos_plot, add_corn("W", (2, 4, 6)), day(0)))
    scenarios.move_clock(24h * 5)
    remove(bo, "/commitments/{id}")
    remove_all(librarian(), "/plantings")
    expect refused_days(ann).is_empty()
  })
}

test "a removed crop takes no room, and is no obstacle to its own variety" {
  with_server(() => {
    ((ann, _), v) = (ann_and_bo(), add_corn("V"))
    whole_plot = Plan { ..other_corn(anns_plot, -10, (-5, 5), 50), variety_id: v, area_m2: 40 }
    remove(ann, "/plantings/{added(plant(ann, whole_plot))}")
    _ = added(commit(ann, anns_plot, v, day(-10), plants: 80))
  })
}

test "a removal that's refused keeps nothing" {
  with_server(() => {
    (ann, bo) = ann_and_bo()
    id = added(plant(bo, other_corn(bos_plot, 0, (0, 4), 6)))
    expect ann.delete("/plantings/{id}").status() == 404
    expect refusal_code(bo.delete("/plots/{bos_plot}")) == "in_use"
    remove(librarian(), "/plantings/{id}")
    expect refused_days(ann).is_empty()
  })
}

test "sown seed is refused even as the relative that flowered beside it is removed" {
  with_server(() => {
    ((ann, bo), v) = (ann_and_bo(), add_corn("V"))
    id = added(plant(bo, other_corn(bos_plot, -50, (-30, -20), 0)))
    scenarios.move_clock(24h)
    paths = ["/plantings/{id}", "/plots/{bos_plot}"]
    statuses = simulate(only: [], () => tasks.map_index(3, i => {
      (if i < 2 { bo.delete(paths[i]) } else { commit(ann, anns_plot, v, day(-30)) }).status()
    }))

    expect statuses[1..] == [204, 409]
    expect refusal_code(commit(ann, anns_plot, v, day(-30))) == "would_cross"
  })
}

const steps_before_removed_crops = 39

test "a crop in a database from before still counts once it's removed" {
  stored: Sql = """
    insert into species (name, name_key) values ('corn', 'corn');
    insert into planting values
      (default, 2, 1, 1, null, 2, '2027-01-10', '2027-02-10', '2027-01-30', '2027-02-09')
    """
  scenes.with_anns_raft([stored], steps_run: steps_before_removed_crops, ann => {
    remove(ann, "/plots/1")
    (bo, v) = (add_gardener("bo"), add_corn("V"))
    plot_id = added(bo.post("/plots", scenes.plot_body((0.001, 0.0), 40, scenes.all_year)))
    expect refusal_code(commit(bo, plot_id, v, day(-25))) == "would_cross"
    _ = added(commit(bo, plot_id, v, day(-24)))
  })
}
