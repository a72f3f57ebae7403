import keys
import server/scenarios
import ./scenes { add_gardener, add_plot, librarian, plot_body, refusal_code, with_server }

with scenarios, Keys, keys.KeyChecks = scenes.server_keys()

test "a plot is only for its gardener to see or remove" {
  with_server(() => {
    (ann, bo) = (add_gardener("ann"), add_gardener("bo"))
    id = add_plot(ann)
    expect ann.get("/plots").text_at("items.0.address") == "12 Quince Lane"
    expect ann.get("/plots").text_at("items.0.season.opens_on") == "05-01"
    for other in [bo, librarian()] {
      expect other.get("/plots").int_at("items.size") == 0
      expect other.delete("/plots/{id}").status() == 404
    }

    expect ann.delete("/plots/{id}").status() == 204
    expect ann.get("/plots").int_at("items.size") == 0
  })
}

test "a plot that makes no sense is refused" {
  with_server(() => {
    ann = add_gardener("ann")
    for (good, bad) in [
      (`"latitude":45`, `"latitude":90`),
      (`"longitude":7`, `"longitude":-180`),
      (`"area_m2":100`, `"area_m2":0`),
      ("05-01", "04-31"),
    ] {
      expect ann.post("/plots", plot_body().replace(good, bad)).status() == 400
    }
  })
}

test "a field of a square kilometer has to be registered as several plots" {
  with_server(() => {
    reply = add_gardener("ann").post("/plots", plot_body(area_m2: 1_000_000))
    expect reply.status() == 400 and reply.text_at("field") == "area_m2"
    expect reply.text_at("error").contains("register it as several")
  })
}

test "a plot may be a hair from the equator" {
  with_server(() => {
    _ = scenes.added(add_gardener("ann").post("/plots", scenes.plot_body_at((1e-200, 7.0))))
  })
}

// Zero, the ends of the range and the floats beside them, and ever smaller numbers on both sides.
fn odd_degrees(limit: F64) -> List<F64> {
  sizes = [limit, limit - 3e-14, 0.0, 1e-9, 1e-80, 1e-160, 1e-300, 5e-324]
  sizes.flat_map(size => List.filled_by(2, i => if i == 0 { size } else { -size }))
}

test "a plot can be registered at any coordinates, and keeps them" {
  with_server(() => {
    ann = add_gardener("ann")
    for latitude in odd_degrees(90.0) {
      for longitude in odd_degrees(180.0) {
        reply = ann.post("/plots", scenes.plot_body_at((latitude, longitude)))
        expect ann.delete("/plots/{scenes.added(reply)}").status() == 204
        expect reply.json_at("latitude").to_float() == latitude
        expect reply.json_at("longitude").to_float() == longitude
      }
    }
  })
}

test "a gardener has a quota of plots" {
  with_server(() => {
    ann = add_gardener("ann")
    for _ in 0..20 { _ = add_plot(ann) }
    expect refusal_code(ann.post("/plots", plot_body())) == "too_many_plots"
    _ = add_plot(add_gardener("bo"))
  })
}
