import keys
import tasks
import server/scenarios { TestClient }
import ./scenes {
  Neighbors, Plan, accept, add_corn, add_gardener, add_plot, add_plot_at, add_species, add_variety,
  added, ann_and_bo, commit, day, librarian, listed, neighbors_on, plant, refusal_code, reject,
  remove, ripe_day, stock, with_server,
}

with scenarios, Keys, keys.KeyChecks = scenes.server_keys()

fn harvests_of(user: TestClient, query: Str = "") -> List<Harvest> {
  json.decode_strict<List<Harvest>>(user.get("/harvests{query}").json_at("items"))
}

fn harvest_ids(user: TestClient, query: Str = "") -> List<Int> {
  harvests_of(user, query).map(harvest => harvest.id)
}

test "a harvest is reported from its ripe day on, by its gardener alone" {
  with_server(() => {
    Neighbors { ann, bo, plan: _ } = neighbors_on("2027-08-28")
    expect refusal_code(scenes.report(ann, 1, 20)) == "not_ripe"

    scenes.skip_to(each(ripe_day, "2031-01-01"))
    for other in [bo, librarian()] {
      for body in [`{"plants": 20}`, `{"plants": 25}`, `{}`] {
        expect other.post("/commitments/1/harvest", body).status() == 404
      }
    }

    expect scenes.report(ann, 2, 20).status() == 404
    reply = scenes.report(ann, 1, 20)
    expect reply.status() == 201
    expect reply.body
      == `{"id":1,"commitment_id":1,"gardener_id":2,"variety_id":1,"plants":20,`
        + `"ripe_on":"2027-08-29","at_risk":false,"status":"pending"}`
  })
}

test "a report has from no plants to all of them, and a second one corrects the first" {
  with_server(() => {
    ann = neighbors_on(ripe_day).ann
    expect added(scenes.report(ann, 1, 24)) == 1
    corrected = scenes.report(ann, 1, 0)
    expect corrected.status() == 200 and corrected.int_at("plants") == 0
    for plants in ["-1", "25", "9223372036854775807", "1.5", "null", `"20"`] {
      reply = ann.post("/commitments/1/harvest", "\{\"plants\": {plants}}")
      expect reply.status() == 400 and reply.text_at("field") == "plants"
    }

    expect ann.post("/commitments/1/harvest", `{"plants": 20, "status": "accepted"}`).status()
      == 400
    expect ann.get("/harvests").json_at("items") == "[{corrected.body}]"
  })
}

test "a harvest is at risk if its own commitment was warned, even by a planting that has gone" {
  with_server(() => {
    Neighbors { ann, bo, plan } = neighbors_on("2027-05-01")
    far = added(commit(ann, add_plot(ann, north_m: -5_000), 1))
    planting_id = added(plant(bo, plan))
    scenes.skip_to(ripe_day)
    if each(true, false) { remove(bo, "/plantings/{planting_id}") }
    expect scenes.report(ann, 1, 20).json_at("at_risk") == "true"
    expect scenes.report(ann, far, 20).json_at("at_risk") == "false"
  })
}

test "harvests are listed newest first, to their gardener and the librarian" {
  with_server(() => {
    Neighbors { ann, bo, plan } = neighbors_on("2027-05-01")
    corn = add_variety(add_species("Zea mays"), "Bloody Butcher")
    (bos, anns) = (added(commit(bo, plan.plot_id, corn)), added(commit(ann, 1, corn)))
    scenes.skip_to(ripe_day)
    for (gardener, id) in [(ann, anns), (bo, bos), (ann, 1)] {
      _ = added(scenes.report(gardener, id, 20))
    }

    expect harvest_ids(ann) == [3, 1] and harvest_ids(bo) == [2]
    expect harvest_ids(librarian()) == [3, 2, 1]
    next = librarian().get("/harvests?limit=2").text_at("next")
    expect harvest_ids(librarian(), "?after={next}") == [1]

    expect harvest_ids(ann, "?variety_id={corn}") == [1]
    expect harvest_ids(librarian(), "?variety_id={corn}&status=pending") == [2, 1]
    expect harvest_ids(librarian(), "?variety_id={corn}&status=accepted").is_empty()
    for bad in ["status=", "status=ripe", "status=Pending", "variety_id=", "variety_id=corn"] {
      expect ann.get("/harvests?{bad}").status() == 400
    }
  })
}

test "reports that are sent at once make one harvest" {
  with_server(() => {
    ann = neighbors_on(ripe_day).ann
    statuses =
      simulate(only: [], () => tasks.map_index(3, i => scenes.report(ann, 1, 20 + i).status()))
    expect statuses.sorted() == [200, 200, 201]
    expect harvest_ids(ann).size == 1
  })
}

test "a report that's retried gets its first reply, and doesn't undo a correction" {
  with_server(() => {
    ann = neighbors_on(ripe_day).ann
    retrying = ann.with_header("idempotency-key", "k")
    _ = simulate(only: [:lost_reply], () => scenes.report(retrying, 1, 20))
    first = scenes.report(retrying, 1, 20)
    expect first.status() == 201 and scenes.report(ann, 1, 22).status() == 200
    expect scenes.report(retrying, 1, 20).body == first.body
    expect harvests_of(ann).map(harvest => harvest.plants) == [22]
  })
}

// The newest harvest's status, and whether it's at risk.
fn standing() -> (Status, Bool) {
  newest = harvests_of(librarian())[0]
  (newest.status, newest.at_risk)
}

test "a librarian decides a harvest, and can decide again, but its gardener can't correct it" {
  with_server(() => {
    Neighbors { ann, bo, plan: _ } = neighbors_on(ripe_day)
    id = added(scenes.report(ann, 1, 20))
    path = "/harvests/{id}/decision"
    for gardener in [ann, bo] {
      expect gardener.post(path, `{"accept": true}`).status() == 403
    }

    for bad in [`{}`, `{"accept": "yes"}`, `{"accept": true, "despite_warnings": 1}`] {
      expect librarian().post(path, bad).status() == 400
    }

    expect accept(id + 1).status() == 404 and standing() == (:pending, false)
    for status in ["accepted", "accepted", "rejected", "rejected", "accepted"] {
      reply = if status == "accepted" { accept(id) } else { reject(id) }
      expect reply.status() == 200 and reply.text_at("status") == status
      expect refusal_code(scenes.report(ann, 1, 21)) == "decided"
      expect ann.get("/harvests?status={status}").json_at("items") == "[{reply.body}]"
    }
  })
}

test "accepting needs enough plants, and then a word about any warnings" {
  with_server(() => {
    Neighbors { ann, bo, plan } = neighbors_on(ripe_day)
    _ = added(plant(bo, plan))
    id = added(scenes.report(ann, 1, 19))
    for despite in [false, true] { expect refusal_code(accept(id, despite)) == "too_few_plants" }
    expect scenes.report(ann, 1, 20).status() == 200
    expect refusal_code(accept(id)) == "at_risk" and standing() == (:pending, true)

    expect reject(id).status() == 200
    expect refusal_code(accept(id)) == "at_risk" and standing() == (:rejected, true)
    expect accept(id, despite_warnings: true).status() == 200
    expect refusal_code(accept(id)) == "at_risk" and standing() == (:accepted, true)
  })
}

test "a rejected harvest with too few plants can be neither corrected nor accepted" {
  with_server(() => {
    ((ann, _), v) = (ann_and_bo(), add_corn("V"))
    commitment_id = added(commit(ann, scenes.anns_plot, v, day(-60)))
    id = added(scenes.report(ann, commitment_id, 2))
    expect reject(id).status() == 200
    expect refusal_code(scenes.report(ann, commitment_id, 20)) == "decided"
    for despite in [false, true] { expect refusal_code(accept(id, despite)) == "too_few_plants" }
  })
}

test "the minimum that counts is the variety's when the harvest is accepted" {
  with_server(() => {
    id = added(scenes.report(neighbors_on("2027-08-30").ann, 1, 19))
    expect librarian().patch("/varieties/1", `{"needs": {"min_plants": 19}}`).status() == 200
    expect accept(id).status() == 200
    expect librarian().patch("/varieties/1", `{"needs": {"min_plants": 20}}`).status() == 200
    expect refusal_code(accept(id)) == "too_few_plants" and standing() == (:accepted, false)
  })
}

test "a correction that races a decision can't get too few plants accepted" {
  with_server(() => {
    ann = neighbors_on(ripe_day).ann
    id = added(scenes.report(ann, 1, 20))
    statuses = simulate(only: [], () => tasks.map_index(2, i => {
      if i == 0 { scenes.report(ann, 1, 19).status() } else { accept(id).status() }
    }))

    harvest = harvests_of(ann)[0]
    expect (statuses[0], statuses[1], harvest.plants, harvest.status) is (200, 409, 19, :pending)
      | (409, 200, 20, :accepted)
  })
}

test "each late warning sends an accepted harvest back, and a rejected one stays rejected" {
  with_server(() => {
    Neighbors { ann, bo, plan } = neighbors_on(ripe_day)
    id = added(scenes.report(ann, 1, 20))
    expect accept(id).status() == 200
    expect plant(bo, Plan { ..copy plan, variety_id: 1 }).int_at("warnings.size") == 0
    expect standing() == (:accepted, false)

    planting_id = added(plant(bo, plan))
    expect standing() == (:pending, true)
    remove(bo, "/plantings/{planting_id}")
    expect standing() == (:pending, true) and scenes.report(ann, 1, 21).status() == 200

    expect accept(id, despite_warnings: true).status() == 200
    _ = added(plant(ann, Plan { ..copy plan, plot_id: 1 }))
    expect standing() == (:pending, true)

    expect reject(id).status() == 200
    _ = added(plant(bo, plan))
    expect standing() == (:rejected, true)
  })
}

test "a late warning puts a harvest at risk whatever its status, and leaves others alone" {
  with_server(() => {
    Neighbors { ann, bo, plan } = neighbors_on("2027-05-01")
    far_plot = add_plot(ann, north_m: -5_000)
    _ = (added(commit(ann, 1, 1)), added(commit(ann, far_plot, 1)))
    scenes.skip_to(ripe_day)
    for id in 1..=3 { expect added(scenes.report(ann, id, 20)) == id }
    _ = added(plant(bo, Plan { ..copy plan, plot_id: add_plot(bo, north_m: -5_000) }))
    expect reject(2).status() == 200 and accept(3, despite_warnings: true).status() == 200

    _ = added(plant(bo, plan))
    expect harvests_of(ann).map(harvest => (harvest.status, harvest.at_risk))
      == [(:accepted, true), (:rejected, true), (:pending, true)]
  })
}

test "a report or a decision that races a late warning leaves the harvest pending and at risk" {
  with_server(() => {
    Neighbors { ann, bo, plan } = neighbors_on(ripe_day)
    is_reported = each(true, false)
    if is_reported { _ = added(scenes.report(ann, 1, 20)) }
    _ = simulate(only: [], () => tasks.map_index(2, i => {
      if i == 0 {
        added(plant(bo, plan))
      } else if is_reported {
        accept(1).status()
      } else {
        added(scenes.report(ann, 1, 20))
      }
    }))

    expect standing() == (:pending, true)
  })
}

test "a decision that's retried doesn't pass over a warning that came since" {
  with_server(() => {
    Neighbors { ann, bo, plan } = neighbors_on(ripe_day)
    path = "/harvests/{added(scenes.report(ann, 1, 20))}/decision"
    retrying = librarian().with_header("idempotency-key", "k")
    body = `{"accept": true, "despite_warnings": true}`
    expect retrying.post(path, body).status() == 200
    _ = added(plant(bo, plan))
    expect retrying.post(path, body).status() == 200 and standing() == (:pending, true)
  })
}

test "a harvest's commitment is a librarian's to remove once it's decided, and holds its plot" {
  with_server(() => {
    Neighbors { ann, bo, plan: _ } = neighbors_on(ripe_day)
    id = added(scenes.report(ann, 1, 20))
    expect refusal_code(ann.delete("/plots/1")) == "in_use"
    scenes.skip_to("2027-08-30")
    for path in ["/commitments/1", "/plots/1"] {
      expect refusal_code(ann.delete(path)) == "has_harvest" and bo.delete(path).status() == 404
    }

    expect refusal_code(librarian().delete("/commitments/1")) == "has_harvest"
    remove(ann, "/plots/{add_plot(ann)}")

    decided = json.decode<Harvest>((if each(true, false) { accept(id) } else { reject(id) }).body)
    for path in ["/commitments/1", "/plots/1"] {
      expect refusal_code(ann.delete(path)) == "has_harvest"
    }

    remove(librarian(), "/commitments/1")
    remove(ann, "/plots/1")
    for user in [ann, librarian()] {
      expect harvests_of(user) == [Harvest { ..decided, commitment_id: none }]
    }

    expect scenes.report(ann, 1, 20).status() == 404
  })
}

test "a harvest that outlasts its commitment keeps its risk, and gets no more warnings" {
  with_server(() => {
    Neighbors { ann, bo, plan } = neighbors_on("2027-08-30")
    (id, is_warned) = (added(scenes.report(ann, 1, 20)), each(true, false))
    if is_warned {
      _ = added(plant(bo, plan))
      for path in ["/commitments/1", "/plots/1"] {
        expect refusal_code(ann.delete(path)) == "has_warning"
      }
    }

    expect accept(id, despite_warnings: true).status() == 200
    remove(librarian(), "/commitments/1")
    expect plant(bo, plan).int_at("warnings.size") == 0 and standing() == (:accepted, is_warned)

    expect reject(id).status() == 200
    if is_warned { expect refusal_code(accept(id)) == "at_risk" }
    expect accept(id, despite_warnings: is_warned).status() == 200
  })
}

test "a librarian's own plot stays until they've removed its harvested commitment" {
  with_server(() => {
    keeper = librarian()
    _ = added(commit(keeper, add_plot(keeper), add_variety(add_species(), "Delicata")))
    scenes.skip_to("2027-08-30")
    expect accept(added(scenes.report(keeper, 1, 20))).status() == 200
    expect refusal_code(keeper.delete("/plots/1")) == "has_harvest"
    for path in ["/commitments/1", "/plots/1"] { remove(keeper, path) }
  })
}

test "a report that races a removal either finds nothing or stops it" {
  with_server(() => {
    ann = neighbors_on("2027-08-30").ann
    (remover, path) =
      [(ann, "/commitments/1"), (librarian(), "/commitments/1"), (ann, "/plots/1")][each(0..3)]
    statuses = simulate(only: [], () => tasks.map_index(2, i => {
      if i == 0 { scenes.report(ann, 1, 20).status() } else { remover.delete(path).status() }
    }))

    expect (statuses[0], statuses[1], harvests_of(ann).size) is (201, 409, 1) | (404, 204, 0)
  })
}

test "a late warning that races a librarian's removal either finds nothing or stops it" {
  with_server(() => {
    Neighbors { ann, bo, plan } = neighbors_on("2027-08-30")
    expect accept(added(scenes.report(ann, 1, 20))).status() == 200
    replies = simulate(only: [], () => tasks.map_index(2, i => {
      if i == 0 { plant(bo, plan) } else { librarian().delete("/commitments/1") }
    }))

    expect (replies[0].int_at("warnings.size"), replies[1].status(), standing()) is (
      0,
      204,
      (:accepted, false),
    ) | (1, 409, (:pending, true))
  })
}

const steps_before_harvests = 30

test "seed that was warned before there were harvests is reported as at risk" {
  stored: Sql = """
    insert into species (name, name_key) values ('corn', 'corn');
    insert into variety values (default, 1, 'Quick', '2018-09-01', 20, 0.5, 0, 0, 0, 800);
    insert into commitment values (
      default, 2, 1, 1, 1, 20, 10, 800, '2027-02-28', '2027-02-28', '2027-02-28', '2027-02-28');
    insert into warning values (default, 1, null, 1, '2027-02-28', '2027-02-28')
    """
  scenes.with_anns_raft([stored], steps_run: steps_before_harvests, ann => {
    expect stock(1).date == "2018-09-01" and stock(1).renewals == 1
    reply = scenes.report(ann, 1, 20)
    expect reply.status() == 201 and reply.json_at("at_risk") == "true"
  })
}

test "seed comes home, is called into doubt, and outlasts its plot" {
  with_server(() => {
    (ann, bo, cy) = (add_gardener("ann"), add_gardener("bo"), add_gardener("cy"))
    (anns_plot, bos_plot) = (add_plot_at(ann, 46.0), add_plot_at(bo, 46.001))
    (cys_plot, corn) = (add_plot_at(cy, 47.0), add_species("Zea mays"))
    quick = scenes.add_quick_variety(corn, stock_harvested_on: "2018-09-01")
    slow = add_variety(corn, "Slow")
    _ = add_variety(add_species("Phaseolus vulgaris"), "Pole", stock_harvested_on: "2022-09-01")

    // Two varieties are taken.
    anns = added(commit(ann, anns_plot, quick, day(0), plants: 24))
    cys = added(commit(cy, cys_plot, slow, day(0), plants: 20))
    expect listed(bo, "/offers", ["variety.name"]) == ["Quick", "Slow", "Pole"]
    expect listed(bo, "/offers", ["variety.renewals"]) == ["1", "1", "0"]
    expect listed(bo, "/offers?taken=false&limit=1", ["variety.name"]) == ["Pole"]
    expect not bo.get("/offers?taken=false&limit=1").body.contains("next")
    expect listed(bo, "/offers?taken=true", ["variety.name"]) == ["Quick", "Slow"]
    expect bo.get("/offers?taken=maybe").status() == 400
    expect listed(librarian(), "/varieties?taken=false", ["name"]) == ["Pole"]

    // Ann reports her harvest, and corrects it.
    expect refusal_code(scenes.report(cy, cys, 20)) == "not_ripe"
    for other in [bo, librarian()] { expect scenes.report(other, anns, 20).status() == 404 }
    too_many = scenes.report(ann, anns, 25)
    expect too_many.status() == 400 and too_many.text_at("field") == "plants"
    first = scenes.report(ann, anns, 19)
    id = added(first)
    expect first.text_at("status") == "pending" and first.json_at("at_risk") == "false"
    expect first.text_at("ripe_on") == day(0)
    for despite in [false, true] { expect refusal_code(accept(id, despite)) == "too_few_plants" }
    corrected = scenes.report(ann, anns, 22)
    expect corrected.status() == 200 and corrected.int_at("id") == id
    expect ann.post("/harvests/{id}/decision", `{"accept": true}`).status() == 403
    expect listed(bo, "/harvests", ["id"]).is_empty()
    expect listed(librarian(), "/harvests?status=pending", ["id"]) == ["{id}"]

    // It's accepted, and dates the stock.
    for user in [ann, librarian()] {
      expect refusal_code(user.delete("/commitments/{anns}")) == "has_harvest"
    }

    expect accept(id).status() == 200 and stock(quick).date == day(0) and stock(quick).renewals == 0
    expect listed(librarian(), "/varieties", ["name"]) == ["Slow", "Pole", "Quick"]
    expect listed(bo, "/offers", ["variety.name"]) == ["Slow", "Pole", "Quick"]
    expect refusal_code(scenes.report(ann, anns, 23)) == "decided"
    for body in [`{"name": "Swift"}`, `{"name": "Quick"}`] {
      expect librarian().patch("/varieties/{quick}", body).status() == 200
    }

    // Bo registers his corn late, twice.
    late = Plan {
      plot_id: bos_plot,
      species_id: corn,
      area_m2: 2,
      sow_on: "2027-01-30",
      clear_on: "2027-03-31",
    }

    for _ in 0..2 {
      _ = added(plant(bo, late))
      expect listed(ann, "/harvests", ["status"]) == ["pending"]
      expect listed(ann, "/harvests", ["at_risk"]) == ["true"]
      expect stock(quick).date == "2018-09-01" and stock(quick).renewals == 1
      expect listed(librarian(), "/varieties", ["name"]) == ["Quick", "Slow", "Pole"]
      expect refusal_code(accept(id)) == "at_risk"
      expect accept(id, despite_warnings: true).status() == 200 and stock(quick).date == day(0)
    }

    // The librarian's own date shows once the harvest is rejected.
    redated = librarian().patch("/varieties/{quick}", `{"stock_harvested_on": "2019-09-01"}`)
    expect redated.status() == 200 and redated.text_at("stock_harvested_on") == day(0)
    expect reject(id).status() == 200 and stock(quick).date == "2019-09-01"
    _ = added(plant(bo, late))
    expect listed(ann, "/harvests", ["status"]) == ["rejected"]

    // On day 1, the commitment and the plot go.
    scenes.skip_to("2027-03-02")
    for path in ["/commitments/{anns}", "/plots/{anns_plot}"] {
      expect refusal_code(ann.delete(path)) == "has_warning"
    }

    remove(librarian(), "/commitments/{anns}")
    remove(ann, "/plots/{anns_plot}")
    for user in [ann, librarian()] {
      expect listed(user, "/harvests", ["at_risk"]) == ["true"]
      expect not user.get("/harvests").body.contains("commitment_id")
    }

    expect refusal_code(accept(id)) == "at_risk"
    expect accept(id, despite_warnings: true).status() == 200 and stock(quick).date == day(0)

    // Cy's seed is ripe on day 120, and is only reported on day 181.
    scenes.skip_to("2027-08-28")
    expect stock(slow).renewals == 1
    scenes.skip_to("2027-08-29")
    expect stock(slow).renewals == 0
    cys_harvest = added(scenes.report(cy, cys, 20))
    expect stock(slow).renewals == 1
    expect accept(cys_harvest).status() == 200 and stock(slow).date == "2027-06-29"
    expect listed(librarian(), "/varieties", ["name"]) == ["Pole", "Quick", "Slow"]
    for path in ["/commitments/{cys}", "/plots/{cys_plot}"] {
      expect refusal_code(cy.delete(path)) == "has_harvest"
    }

    expect listed(librarian(), "/harvests", ["id"]) == ["{cys_harvest}", "{id}"]
  })
}
