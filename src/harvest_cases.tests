// A harvest's whole life, through the routes that it touches. Day 0 is 2027-03-01.
import keys
import sql
import server/scenarios { TestClient }
import ./scenes {
  Plan, accept, add_gardener, add_plot_at, add_species, add_variety, added, commit, librarian,
  listed, plant, refusal_code, reject, remove, report, stock, with_server,
}

with scenarios, Keys, keys.KeyChecks = scenes.server_keys()

const day_0: Str = "2027-03-01"

test "seed comes home, is called into doubt, and outlasts its plot" {
  with_server(() => {
    (ann, bo, cy) = (add_gardener("ann"), add_gardener("bo"), add_gardener("cy"))
    (anns_plot, bos_plot) = (add_plot_at(ann, 46.0), add_plot_at(bo, 46.001))
    (cys_plot, corn) = (add_plot_at(cy, 47.0), add_species("Zea mays"))
    quick = scenes.add_quick_variety(corn, stock_harvested_on: "2018-09-01")
    slow = add_variety(corn, "Slow")
    _ = add_variety(add_species("Phaseolus vulgaris"), "Pole", stock_harvested_on: "2022-09-01")

    // Two varieties are taken.
    anns = added(commit(ann, anns_plot, quick, day_0, plants: 24))
    cys = added(commit(cy, cys_plot, slow, day_0, plants: 20))
    expect listed(bo, "/offers", ["variety.name"]) == ["Quick", "Slow", "Pole"]
    expect listed(bo, "/offers", ["variety.renewals"]) == ["1", "1", "0"]
    expect listed(bo, "/offers?taken=false&limit=1", ["variety.name"]) == ["Pole"]
    expect not bo.get("/offers?taken=false&limit=1").body.contains("next")
    expect listed(bo, "/offers?taken=true", ["variety.name"]) == ["Quick", "Slow"]
    expect bo.get("/offers?taken=maybe").status() == 400
    expect listed(librarian(), "/varieties?taken=false", ["name"]) == ["Pole"]

    // Ann reports her harvest, and corrects it.
    expect refusal_code(report(cy, cys, 20)) == "not_ripe"
    for other in [bo, librarian()] { expect report(other, anns, 20).status() == 404 }
    too_many = report(ann, anns, 25)
    expect too_many.status() == 400 and too_many.text_at("field") == "plants"
    first = report(ann, anns, 19)
    id = added(first)
    expect first.text_at("status") == "pending" and first.json_at("at_risk") == "false"
    expect first.text_at("ripe_on") == day_0
    for despite in [false, true] { expect refusal_code(accept(id, despite)) == "too_few_plants" }
    corrected = report(ann, anns, 22)
    expect corrected.status() == 200 and corrected.int_at("id") == id
    expect ann.post("/harvests/{id}/decision", `{"accept": true}`).status() == 403
    expect listed(bo, "/harvests", ["id"]).is_empty()
    expect listed(librarian(), "/harvests?status=pending", ["id"]) == ["{id}"]

    // It's accepted, and dates the stock.
    for user in [ann, librarian()] {
      expect refusal_code(user.delete("/commitments/{anns}")) == "has_harvest"
    }

    expect accept(id).status() == 200 and stock(quick).date == day_0 and stock(quick).renewals == 0
    expect listed(librarian(), "/varieties", ["name"]) == ["Slow", "Pole", "Quick"]
    expect listed(bo, "/offers", ["variety.name"]) == ["Slow", "Pole", "Quick"]
    expect refusal_code(report(ann, anns, 23)) == "decided"
    for body in [`{"name": "Swift"}`, `{"name": "Quick"}`] {
      expect librarian().patch("/varieties/{quick}", body).status() == 200
    }

    // Bo registers his corn late, twice.
    late = Plan {
      plot_id: bos_plot,
      species_id: corn,
      area_m2: 2,
      sow_on: "2027-01-30",
      clear_on: "2027-03-31",
    }

    for _ in 0..2 {
      _ = added(plant(bo, late))
      expect listed(ann, "/harvests", ["status"]) == ["pending"]
      expect listed(ann, "/harvests", ["at_risk"]) == ["true"]
      expect stock(quick).date == "2018-09-01" and stock(quick).renewals == 1
      expect listed(librarian(), "/varieties", ["name"]) == ["Quick", "Slow", "Pole"]
      expect refusal_code(accept(id)) == "at_risk"
      expect accept(id, despite_warnings: true).status() == 200 and stock(quick).date == day_0
    }

    // The librarian's own date shows once the harvest is rejected.
    redated = librarian().patch("/varieties/{quick}", `{"stock_harvested_on": "2019-09-01"}`)
    expect redated.status() == 200 and redated.text_at("stock_harvested_on") == day_0
    expect reject(id).status() == 200 and stock(quick).date == "2019-09-01"
    _ = added(plant(bo, late))
    expect listed(ann, "/harvests", ["status"]) == ["rejected"]

    // On day 1, the commitment and the plot go.
    scenes.skip_to("2027-03-02")
    for path in ["/commitments/{anns}", "/plots/{anns_plot}"] {
      expect refusal_code(ann.delete(path)) == "has_warning"
    }

    remove(librarian(), "/commitments/{anns}")
    remove(ann, "/plots/{anns_plot}")
    for user in [ann, librarian()] {
      expect listed(user, "/harvests", ["at_risk"]) == ["true"]
      expect not user.get("/harvests").body.contains("commitment_id")
    }

    expect refusal_code(accept(id)) == "at_risk"
    expect accept(id, despite_warnings: true).status() == 200 and stock(quick).date == day_0

    // Cy's seed is ripe on day 120, and is only reported on day 181.
    scenes.skip_to("2027-08-28")
    expect stock(slow).renewals == 1
    scenes.skip_to("2027-08-29")
    expect stock(slow).renewals == 0
    cys_harvest = added(report(cy, cys, 20))
    expect stock(slow).renewals == 1
    expect accept(cys_harvest).status() == 200 and stock(slow).date == "2027-06-29"
    expect listed(librarian(), "/varieties", ["name"]) == ["Pole", "Quick", "Slow"]
    for path in ["/commitments/{cys}", "/plots/{cys_plot}"] {
      expect refusal_code(cy.delete(path)) == "has_harvest"
    }

    expect listed(librarian(), "/harvests", ["id"]) == ["{cys_harvest}", "{id}"]
  })
}

const steps_before_harvests = 30

test "seed that was warned before there were harvests is reported as at risk" {
  stored: Sql = """
    insert into species (name, name_key) values ('corn', 'corn');
    insert into variety values (default, 1, 'Quick', '2018-09-01', 20, 0.5, 0, 0, 0, 800);
    insert into commitment values (
      default, 2, 1, 1, 1, 20, 10, 800, '2027-02-28', '2027-02-28', '2027-02-28', '2027-02-28');
    insert into warning values (default, 1, null, 1, '2027-02-28', '2027-02-28')
    """
  scenes.with_anns_raft([stored], steps_run: steps_before_harvests, ann => {
    expect stock(1).date == "2018-09-01" and stock(1).renewals == 1
    reply = report(ann, 1, 20)
    expect reply.status() == 201 and reply.json_at("at_risk") == "true"
  })
}
