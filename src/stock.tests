// A variety's stock date and `renewals`, and what `?taken=` keeps.
import json
import keys
import server/scenarios { TestClient }
import ./scenes {
  Neighbors, Plan, accept, add_gardener, add_plot, add_species, add_variety, added, commit,
  librarian, listed, neighbors_on, plant, reject, remove, ripe_day, stock, with_server,
}

with scenarios, Keys, keys.KeyChecks = scenes.server_keys()

test "the stock has the ripe day of its latest harvest that's accepted" {
  with_server(() => {
    Neighbors { ann, bo, plan } = neighbors_on("2027-05-01")
    later = added(commit(ann, add_plot(ann, north_m: -5_000), 1, "2027-05-02"))
    scenes.skip_to("2027-09-15")
    (second, first) = (added(scenes.report(ann, later, 20)), added(scenes.report(ann, 1, 20)))
    expect stock(1).date == "2020-09-01"
    for id in [second, first] {
      expect accept(id).status() == 200 and stock(1).date == "2027-08-30"
    }

    expect reject(second).status() == 200 and stock(1).date == ripe_day
    _ = added(plant(bo, plan))
    expect stock(1).date == "2020-09-01"

    expect reject(first).status() == 200
    remove(librarian(), "/commitments/1")
    expect accept(first, despite_warnings: true).status() == 200 and stock(1).date == ripe_day
  })
}

test "a librarian's date is kept behind a harvest's, and only changes when it's named" {
  with_server(() => {
    id = added(scenes.report(neighbors_on("2027-09-15").ann, 1, 20))
    expect accept(id).status() == 200
    (change, shown, kept) = each(
      (`{"name": "Sugar Loaf", "needs": {"min_plants": 10}}`, "2027-08-29", "2020-09-01"),
      (`{"stock_harvested_on": "2019-09-01"}`, "2027-08-29", "2019-09-01"),
      (`{"stock_harvested_on": "2027-08-29"}`, "2027-08-29", "2027-08-29"),
      (`{"stock_harvested_on": "2027-09-15"}`, "2027-09-15", "2027-09-15"),
    )
    expect librarian().patch("/varieties/1", change).text_at("stock_harvested_on") == shown
    expect stock(1).date == shown
    expect reject(id).status() == 200 and stock(1).date == kept
  })
}

// Reads a list of varieties one to a page. `at` is where an item has its variety.
fn paged_stock(user: TestClient, list: Str, at: Str) -> List<Text> {
  var lines = List<Text>(), after = ""
  loop {
    page = user.get("{list}?limit=1&after={after}")
    lines.push("{page.int_at("items.0.{at}id")} {page.text_at("items.0.{at}stock_harvested_on")}")
    after = json.parse(page.body).at("next").opt_text() else return lines
  }
}

test "varieties and offers are paged by the date that's shown" {
  with_server(() => {
    Neighbors { ann, bo, plan: _ } = neighbors_on("2027-09-15")
    for date in ["2027-08-30", "2027-08-29", "2024-09-01"] {
      _ = add_variety(1, "From {date}", stock_harvested_on: date)
    }

    expect accept(added(scenes.report(ann, 1, 20))).status() == 200
    expected: List<Text> = ["4 2024-09-01", "1 2027-08-29", "3 2027-08-29", "2 2027-08-30"]
    expect paged_stock(bo, "/varieties", at: "") == expected
    expect paged_stock(bo, "/offers", at: "variety.") == expected
  })
}

test "a commitment is under way for 60 days after it's ripe, or while its harvest is pending" {
  with_server(() => {
    Neighbors { ann, bo, plan } = neighbors_on("2027-03-02")
    withdrawn = added(commit(bo, plan.plot_id, 1))
    expect stock(1).renewals == 2
    remove(bo, "/commitments/{withdrawn}")
    scenes.skip_to("2027-10-28")
    expect stock(1).renewals == 1
    if each(true, false) {
      scenes.skip_to("2027-10-29")
      expect stock(1).renewals == 0
    }

    id = added(scenes.report(ann, 1, 20))
    expect librarian().patch("/varieties/1", `{"name": "Sugar Loaf"}`).int_at("renewals") == 1
    expect reject(id).status() == 200 and stock(1).renewals == 0
    expect accept(id).status() == 200 and stock(1).renewals == 0
    _ = added(plant(bo, Plan { ..copy plan, clear_on: "2027-12-31" }))
    expect stock(1).renewals == 1
    scenes.skip_to("2031-01-01")
    expect stock(1).renewals == 1
  })
}

test "offers and varieties can be narrowed to what's taken or what isn't, in full pages" {
  with_server(() => {
    (ann, bo, squash) = (add_gardener("ann"), add_gardener("bo"), add_species())
    for name in ["A", "B", "C", "D"] { _ = add_variety(squash, name) }
    expect librarian().post("/varieties", scenes.variety_body(squash, "E")).int_at("renewals") == 0
    for id in [1, 1, 3, 5] { _ = added(commit(bo, add_plot(bo, north_m: 5_000 * id), id)) }
    plot_id = add_plot(ann)

    (list, at) = each(("/offers", "variety."), ("/varieties", ""))
    fields: List<Text> = ["{at}id", "{at}renewals"]
    expect listed(ann, list, fields) == ["1 2", "2 0", "3 1", "4 0", "5 1"]
    (free, taken) = ("{list}?taken=false&limit=2", "{list}?taken=true&limit=2")
    expect listed(ann, free, fields) == ["2 0", "4 0"] and not ann.get(free).body.contains("next")
    expect listed(ann, taken, fields) == ["1 2", "3 1"]
    next = ann.get(taken).text_at("next")
    expect listed(ann, "{list}?taken=true&after={next}", fields) == ["5 1"]
    for bad in ["", "maybe", "1", "0", "on", "yes", "TRUE", "true&taken=false"] {
      expect ann.get("{list}?taken={bad}").status() == 400
    }

    _ = added(commit(ann, plot_id, 1))
  })
}
