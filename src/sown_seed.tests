// Committing to seed that's already sown, and the advice that its gardener gets if it's refused.
import keys
import sql
import server/scenarios { Reply }
import ./scenes {
  Plan, accept, add_corn, add_gardener, add_plot, add_plot_at, add_species, add_variety, added,
  ann_and_bo, anns_plot, bos_plot, commit, count, day, librarian, listed, other_corn, plant,
  refusal_code, remove, report, with_server,
}

with scenarios, Keys, keys.KeyChecks = scenes.server_keys()

const seed_days: [Str] = ["sow_on", "flowers_from", "flowers_until", "ripe_on"]

fn days_of(commitment: Reply) -> Text {
  expect commitment.status() == 201
  seed_days.map(field => commitment.text_at(field)).join(" ")
}

fn days(numbers: [Int]) -> Text { numbers.map(number => day(number)).join(" ") }

fn refuses_the_day(reply: Reply, why: Str) -> Bool {
  reply.status() == 400 and reply.text_at("field") == "sow_on" and reply.contains(why)
}

test "seed that's already sown is committed to, warned, withdrawn and harvested" {
  with_server(() => {
    ((ann, bo), cy) = (ann_and_bo(), add_gardener("cy"))
    (cys_plot, late) = (add_plot_at(cy, 47.0), add_corn("Late", (70, 90, 120)))
    quick = scenes.add_quick_variety(add_species("Lepidium sativum"), "2018-09-01")

    // Ann's days are counted from a week ago.
    anns = commit(ann, anns_plot, late, day(-7))
    expect days_of(anns) == days([-7, 63, 83, 113])
    expect listed(ann, "/commitments", seed_days) == [days([-7, 63, 83, 113])]

    // Cy tries the ends of the range.
    for sown in [-61, 366] {
      expect refuses_the_day(
        commit(cy, cys_plot, late, day(sown)),
        "between 60 days before today and 365 days after",
      )
    }

    expect refusal_code(commit(cy, cys_plot, late, day(-60), plants: 19)) == "too_few_plants"
    cys = commit(cy, cys_plot, late, day(-60), plants: 20)
    expect days_of(cys) == days([-60, 10, 30, 60])

    // Seed may be ripe today, but can't be over.
    expect refuses_the_day(commit(cy, cys_plot, quick, day(-1)), "ripe day before today")
    _ = added(commit(cy, cys_plot, quick, day(0)))

    // Offers still begin today.
    expect listed(bo, "/offers", ["variety.name", "plots.0.sow_on", "variety.renewals"])
      == ["Quick {day(0)} 1", "Late {day(0)} 2"]

    // Bo's corn warns Ann's.
    _ = added(plant(bo, other_corn(bos_plot, 0, (60, 70), 100)))
    for warned in [ann, bo] {
      expect listed(warned, "/warnings", ["at_risk_from", "at_risk_until"]) == [days([63, 70])]
    }

    expect listed(cy, "/warnings", ["id"]).is_empty()

    // She withdraws, and her plants stay on record.
    remove(ann, "/commitments/{added(anns)}")
    expect listed(ann, "/plantings", ["variety_id", "area_m2", "sow_on", "clear_on"])
      == ["{late} 10.00 {days([-7, 113])}"]
    expect listed(ann, "/varieties", ["name", "renewals"]) == ["Quick 1", "Late 1"]

    // Cy's seed is ripe on day 60, and dates the stock.
    scenes.skip_to(day(59))
    expect refusal_code(report(cy, added(cys), 20)) == "not_ripe"
    scenes.skip_to(day(60))
    expect accept(added(report(cy, added(cys), 20))).status() == 200
    expect listed(cy, "/varieties", ["name", "stock_harvested_on"])
      == ["Quick 2018-09-01", "Late {day(60)}"]
  })
}

test "seed that's already sown needs its season and its room on the days that have passed" {
  with_server(() => {
    (ann, corn) = (add_gardener("ann"), add_species("Zea mays"))
    (plot_id, delicata) = (add_plot(ann, area_m2: 10), add_variety(add_species(), "Delicata"))
    _ = added(
      if each(true, false) {
        commit(ann, plot_id, scenes.add_quick_variety(corn), "2027-05-10")
      } else {
        plant(ann, Plan { plot_id, species_id: corn, area_m2: 1, clear_on: "2027-05-10" })
      }
    )

    scenes.skip_to("2027-06-20")
    expect refusal_code(commit(ann, plot_id, delicata, "2027-04-30")) == "out_of_season"
    expect refusal_code(commit(ann, plot_id, delicata, "2027-05-10")) == "no_room"
    _ = added(commit(ann, plot_id, delicata, "2027-05-11"))
  })
}

test "seed that's already sown is refused if a relative flowered beside it, though that's over" {
  with_server(() => {
    (ann, bo, squash) = (add_gardener("ann"), add_gardener("bo"), add_species())
    (plot_id, delicata) = (add_plot(ann), add_variety(squash, "Delicata"))
    near = add_plot(bo, north_m: 800)
    _ = added(
      if each(true, false) {
        commit(bo, near, scenes.add_quick_variety(squash), "2027-06-20")
      } else {
        plant(bo, Plan { plot_id: near, species_id: squash, clear_on: "2027-06-20" })
      }
    )

    scenes.skip_to("2027-06-30")
    expect refusal_code(commit(ann, plot_id, delicata, "2027-05-01")) == "would_cross"
    expect count(ann, "/commitments") == 0
    _ = added(commit(ann, plot_id, delicata, "2027-05-02"))
  })
}

test "a planting of the same plants is in the way until it's removed, if need be by a librarian" {
  with_server(() => {
    (ann, squash) = (add_gardener("ann"), add_species())
    (plot_id, delicata) = (add_plot(ann, area_m2: 15), add_variety(squash, "Delicata"))
    (area_m2, variety_id, code) =
      each((10.0, some(delicata), "no_room"), (5.0, none, "would_cross"))
    id = added(plant(ann, Plan { plot_id, species_id: squash, variety_id, area_m2 }))
    scenes.skip_to("2027-06-30")
    expect refusal_code(commit(ann, plot_id, delicata)) == code
    remover = if variety_id is none { librarian() } else { ann }
    remove(remover, "/plantings/{id}")
    _ = added(commit(ann, plot_id, delicata))
  })
}

test "a gardener whose sown seed is refused is told to register it, and that warns the neighbor" {
  with_server(() => {
    ((ann, bo), v, w) = (ann_and_bo(), add_corn("V"), add_corn("W"))
    _ = added(commit(bo, bos_plot, w, day(-10)))
    too_close = "A relative flowers too close on those dates."
    sown = commit(ann, anns_plot, v, day(-10))
    expect refusal_code(sown) == "would_cross"
    expect sown.text_at("error") == "{too_close} {scenes.advice_on_sown_seed}"
    expect count(bo, "/warnings") == 0
    for list in ["/plantings", "/commitments"] { expect count(ann, list) == 0 }

    few = commit(ann, anns_plot, v, day(-10), plants: 19)
    expect refusal_code(few) == "too_few_plants"
    expect few.text_at("error").ends_with(scenes.advice_on_sown_seed)
    unsown = commit(ann, anns_plot, v, day(0))
    expect refusal_code(unsown) == "would_cross" and unsown.text_at("error") == too_close

    _ = added(plant(ann, Plan { ..other_corn(anns_plot, -10, (-5, 5), 50), variety_id: v }))
    warnings = bo.get("/warnings")
    expect warnings.text_at("items.0.at_risk_from") == day(-5)
    expect warnings.text_at("items.0.at_risk_until") == day(5)
  })
}

test "each 409 for seed that's already sown says to register it, and no other reply does" {
  full_plot: Sql = """
    insert into species (name, name_key) values ('squash', 'squash');
    insert into planting (
      gardener_id, plot_id, species_id, area_m2, sow_on, clear_on, flowers_from, flowers_until)
    select 2, 1, 1, 0.01, '2027-01-01', '2027-12-31', '2027-01-01', '2027-12-31'
    from generate_series(1, 500)
    """
  scenes.with_anns_raft([full_plot], ann => {
    (delicata, in_summer) = (add_variety(1, "Delicata"), add_plot(ann))
    beside = added(ann.post("/plots", scenes.plot_body((0.0, 0.0), 40, scenes.all_year)))
    var codes = Set<Text>()
    for plot_id in [1, in_summer, beside, 99] {
      for sown in [-61, -60, -1, 0, 1, 366] {
        for plants in [19, 20, 81] {
          reply = commit(ann, plot_id, delicata, scenes.day(sown), plants)
          is_advised = reply.text_at("error").ends_with(". {scenes.advice_on_sown_seed}")
          expect is_advised == (reply.status() == 409 and sown < 0)
          if is_advised { codes.add(refusal_code(reply)) }
        }
      }
    }

    expect codes.keys().sorted()
      == ["no_room", "out_of_season", "too_few_plants", "too_many_crops", "would_cross"]
    expect count(ann, "/commitments") == 0
  })
}

const steps_before_past_sowing = 36

test "a database from before takes seed that's already sown" {
  stored: Sql = """
    insert into species (name, name_key) values ('corn', 'corn');
    insert into variety values (default, 1, 'Late', '2020-09-01', 20, 0.5, 70, 90, 120, 800)
    """
  scenes.with_anns_raft([stored], steps_run: steps_before_past_sowing, ann => {
    expect days_of(commit(ann, 1, 1, day(-7))) == days([-7, 63, 83, 113])
  })
}
