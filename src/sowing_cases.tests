// Seed that's committed to after it was sown, through the routes that it touches. Day 0 is
// 2027-03-01.
import keys
import sql
import server/scenarios { Reply, TestClient }
import ./scenes {
  Plan, accept, add_gardener, add_plot_at, add_species, add_variety, added, commit, day, listed,
  plant, refusal_code, remove, report, with_server,
}

with scenarios, Keys, keys.KeyChecks = scenes.server_keys()

const seed_days: [Str] = ["sow_on", "flowers_from", "flowers_until", "ripe_on"]

fn days_of(commitment: Reply) -> Text {
  expect commitment.status() == 201
  seed_days.map(field => commitment.text_at(field)).join(" ")
}

fn days(numbers: [Int]) -> Text { numbers.map(number => day(number)).join(" ") }

fn refuses_the_day(reply: Reply, why: Str) -> Bool {
  reply.status() == 400 and reply.text_at("field") == "sow_on" and reply.contains(why)
}

test "seed that's already sown is committed to, warned, withdrawn and harvested" {
  with_server(() => {
    (ann, bo, cy) = (add_gardener("ann"), add_gardener("bo"), add_gardener("cy"))
    (anns_plot, bos_plot) = (add_plot_at(ann, 46.0), add_plot_at(bo, 46.001))
    (cys_plot, corn) = (add_plot_at(cy, 47.0), add_species("Zea mays"))
    late = add_variety(corn, "Late", days_to: (70, 90, 120))
    quick = scenes.add_quick_variety(add_species("Lepidium sativum"), "2018-09-01")

    // Ann's days are counted from a week ago.
    anns = commit(ann, anns_plot, late, day(-7))
    expect days_of(anns) == days([-7, 63, 83, 113])
    expect listed(ann, "/commitments", seed_days) == [days([-7, 63, 83, 113])]

    // Cy tries the ends of the range.
    for sown in [-61, 366] {
      expect refuses_the_day(
        commit(cy, cys_plot, late, day(sown)),
        "between 60 days before today and 365 days after",
      )
    }

    expect refusal_code(commit(cy, cys_plot, late, day(-60), plants: 19)) == "too_few_plants"
    cys = commit(cy, cys_plot, late, day(-60), plants: 20)
    expect days_of(cys) == days([-60, 10, 30, 60])

    // Seed may be ripe today, but can't be over.
    expect refuses_the_day(commit(cy, cys_plot, quick, day(-1)), "ripe day before today")
    _ = added(commit(cy, cys_plot, quick, day(0)))

    // Offers still begin today.
    expect listed(bo, "/offers", ["variety.name", "plots.0.sow_on", "variety.renewals"])
      == ["Quick {day(0)} 1", "Late {day(0)} 2"]

    // Bo's corn warns Ann's.
    _ = added(plant(bo, Plan {
      plot_id: bos_plot,
      species_id: corn,
      area_m2: 2,
      sow_on: day(0),
      flowers_from: day(60),
      flowers_until: day(70),
      clear_on: day(100),
    }))

    for warned in [ann, bo] {
      expect listed(warned, "/warnings", ["at_risk_from", "at_risk_until"]) == [days([63, 70])]
    }

    expect listed(cy, "/warnings", ["id"]).is_empty()

    // She withdraws, and her plants stay on record.
    remove(ann, "/commitments/{added(anns)}")
    expect listed(ann, "/plantings", ["variety_id", "area_m2", "sow_on", "clear_on"])
      == ["{late} 10.00 {days([-7, 113])}"]
    expect listed(ann, "/varieties", ["name", "renewals"]) == ["Quick 1", "Late 1"]

    // Cy's seed is ripe on day 60, and dates the stock.
    scenes.skip_to(day(59))
    expect refusal_code(report(cy, added(cys), 20)) == "not_ripe"
    scenes.skip_to(day(60))
    expect accept(added(report(cy, added(cys), 20))).status() == 200
    expect listed(cy, "/varieties", ["name", "stock_harvested_on"])
      == ["Quick 2018-09-01", "Late {day(60)}"]
  })
}

const steps_before_past_sowing = 36

test "a database from before takes seed that's already sown" {
  stored: Sql = """
    insert into species (name, name_key) values ('corn', 'corn');
    insert into variety values (default, 1, 'Late', '2020-09-01', 20, 0.5, 70, 90, 120, 800)
    """
  scenes.with_anns_raft([stored], steps_run: steps_before_past_sowing, ann => {
    expect days_of(commit(ann, 1, 1, day(-7))) == days([-7, 63, 83, 113])
  })
}
