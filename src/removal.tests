// Who may remove a crop or a plot, and what that leaves behind. The refusals `has_warning` and
// `has_harvest` are tested with warnings and harvests.
import keys
import sql
import tasks
import server/scenarios
import ./scenes {
  Plan, add_gardener, add_plot, add_species, add_variety, added, commit, count, librarian, plant,
  refusal_code, remove, with_server,
}

with scenarios, Keys, keys.KeyChecks = scenes.server_keys()

test "a plot can't be removed until its crops are over" {
  with_server(() => {
    ann = add_gardener("ann")
    plot_id = add_plot(ann)
    _ = added(plant(ann, Plan { plot_id, species_id: add_species() }))
    scenes.skip_to("2027-09-30")
    expect refusal_code(ann.delete("/plots/{plot_id}")) == "in_use"
    scenes.skip_to("2027-10-01")
    remove(ann, "/plots/{plot_id}")
    expect count(ann, "/plantings") == 0
  })
}

test "a librarian can find and remove a planting whose mistyped year blocks its species" {
  with_server(() => {
    (ann, bo, corn) = (add_gardener("ann"), add_gardener("bo"), add_species("Zea mays"))
    (plot_id, variety_id) = (add_plot(ann), add_variety(corn, "Bloody Butcher"))
    plan = Plan { plot_id: add_plot(bo, north_m: 110), species_id: corn, clear_on: "2207-10-01" }
    id = added(plant(bo, plan))
    expect refusal_code(commit(ann, plot_id, variety_id)) == "would_cross"

    expect count(librarian(), "/plantings") == 1
    remove(librarian(), "/plantings/{id}")
    _ = added(commit(ann, plot_id, variety_id))
  })
}

test "whatever planting is in a gardener's way, a librarian can clear it, and no other gardener can" {
  with_server(() => {
    (ann, bo, squash) = (add_gardener("ann"), add_gardener("bo"), add_species())
    (delicata, acorn) = (add_variety(squash, "Delicata"), add_variety(squash, "Acorn"))
    (plot_id, plan) = (add_plot(ann), Plan { plot_id: add_plot(bo, 110), species_id: squash })
    id = added(commit(bo, plan.plot_id, acorn))
    scenes.skip_to("2027-05-01")
    remove(bo, "/commitments/{id}")  // Its plants are the first of them.
    for other in [
      Plan { ..copy plan, variety_id: acorn },
      Plan { ..copy plan, sow_on: "1900-01-01", clear_on: "9999-12-31" },
      Plan { ..copy plan, flowers_from: "2027-07-01", flowers_until: "2027-07-01" },
    ] {
      _ = added(plant(bo, other))
    }

    search = "/plantings?species_id={squash}&flowering_on=2027-07-01"
    for left in reverse 1..=4 {
      expect refusal_code(commit(ann, plot_id, delicata)) == "would_cross"
      expect count(librarian(), search) == left and count(ann, search) == 0
      path = "/plantings/{librarian().get(search).int_at("items.0.id")}"
      expect ann.delete(path).status() == 404
      remove(librarian(), path)
    }

    _ = added(commit(ann, plot_id, delicata))
  })
}

test "a commitment that's withdrawn after sowing is in the way until its plants are removed" {
  with_server(() => {
    (ann, bo, squash) = (add_gardener("ann"), add_gardener("bo"), add_species())
    (delicata, acorn) = (add_variety(squash, "Delicata"), add_variety(squash, "Acorn"))
    (id, plot_id) = (added(commit(ann, add_plot(ann), delicata)), add_plot(bo))
    scenes.skip_to("2027-05-01")
    expect bo.delete("/commitments/{id}").status() == 404
    withdrawer = if each(true, false) { ann } else { librarian() }
    remove(withdrawer, "/commitments/{id}")
    expect refusal_code(commit(bo, plot_id, acorn)) == "would_cross"

    expect ann.get("/plantings").text_at("items.0.clear_on") == "2027-08-29"
    remove(ann, "/plantings/1")
    _ = added(commit(bo, plot_id, acorn))
  })
}

test "sown plants are in the way even as their commitment is withdrawn" {
  with_server(() => {
    (ann, bo, squash) = (add_gardener("ann"), add_gardener("bo"), add_species())
    (delicata, acorn) = (add_variety(squash, "Delicata"), add_variety(squash, "Acorn"))
    (id, plot_id) = (added(commit(ann, add_plot(ann), delicata)), add_plot(bo))
    scenes.skip_to("2027-05-01")
    statuses = simulate(only: [], () => tasks.map_index(3, i => match i {
      0 => ann.delete("/commitments/{id}").status()
      1 => librarian().delete("/commitments/{id}").status()
      else => commit(bo, plot_id, acorn).status()
    }))

    expect statuses[..2].sorted() == [204, 404] and statuses[2] == 409
    expect count(ann, "/plantings") == 1
  })
}

// Ann's commitment has 10 square meters of her raft from February 1 to June 1.
const sown_commitment: Sql = """
  insert into species (name, name_key) values ('squash', 'squash'), ('corn', 'corn');
  insert into variety values (default, 1, 'Delicata', '2020-09-01', 20, 0.5, 50, 80, 120, 800);
  insert into commitment values (
    default, 2, 1, 1, 1, 20, 10, 800, '2027-02-01', '2027-03-23', '2027-04-22', '2027-06-01')
  """

test "a commitment can be withdrawn though the first release let its plot be overfilled" {
  // The second was registered late, so its overlap with the first went unseen.
  crowding: Sql = """
    insert into planting values
      (default, 2, 1, 2, null, 5, '2027-02-01', '2027-02-10', '2027-02-01', '2027-02-10'),
      (default, 2, 1, 2, null, 5, '2027-02-10', '2027-05-01', '2027-02-10', '2027-05-01')
    """
  scenes.with_anns_raft([sown_commitment, crowding], area_m2: 15, _ => {
    remove(librarian(), "/commitments/1")
  })
}

test "however overfilled a plot is, each crop can be removed, and sown plants stay on record" {
  // Plantings 1 to 3 each want the whole plot, on the commitment's first, 29th or last day.
  crowding: Sql = """
    insert into planting (
      gardener_id, plot_id, species_id, area_m2, sow_on, clear_on, flowers_from, flowers_until)
    select 2, 1, 2, 15, day, day, day, day
    from unnest(array['2027-02-01', '2027-03-01', '2027-06-01']::date[]) day order by day
    """
  scenes.with_anns_raft([sown_commitment, crowding], area_m2: 15, ann => {
    left = each(1..=3)
    for id in 1..=3 {
      if id != left { remove(ann, "/plantings/{id}") }
    }

    withdrawer = if each(true, false) { ann } else { librarian() }
    remove(withdrawer, "/commitments/1")
    plantings = ann.get("/plantings")
    expect plantings.int_at("items.size") == 2 and plantings.json_at("items.1.area_m2") == "10.00"
    expect plantings.text_at("items.1.sow_on") == "2027-02-01"
    expect plantings.text_at("items.1.clear_on") == "2027-06-01"

    for id in [plantings.int_at("items.1.id"), left] { remove(ann, "/plantings/{id}") }

    remove(ann, "/plots/1")
  })
}
