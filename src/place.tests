import random
import ./scenes { haversine }

fn are_close(a: (F64, F64), b: (F64, F64), meters: Isolation) -> Bool {
  may_be_within(square_of(a.0, a.1), square_of(b.0, b.1), meters)
}

test "plots within the distance are close, and those 340 m beyond it aren't" {
  var rng = random.new(1)
  for _ in 0..20_000 {
    a = (rng.float() * 179.0 - 89.5, rng.float() * 359.0 - 179.5)
    spread = 0.4 * rng.float().powi(4)
    b = (a.0 + (rng.float() - 0.5) * spread, a.1 + (rng.float() - 0.5) * spread)
    meters = haversine(a, b)
    expect are_close(a, b, whole(meters * 1.006) + 1)
    if Isolation.of(whole(meters * 0.994) - 341) is some(less) { expect not are_close(a, b, less) }
  }
}

test "plots are close across the date line and the poles" {
  expect are_close((-16.8, 179.9999), (-16.8, -179.9999), 22)
  expect are_close((0.0, 180.0), (0.0, -180.0), 1)
  expect are_close((90.0, 0.0), (89.9999, 180.0), 12)
  expect are_close((-90.0, 10.0), (-90.0, -170.0), 1)
  expect not are_close((45.0, 10.0), (-45.0, 10.0), 50_000)
}

// The furthest points are the corners, and a row's squares are alike.
test "every square's corners are within the blur of its center" {
  for row in 0..180_000 {
    for edge in [0.000_001, 0.999_999] {
      latitude = (F64(row) + edge) / 1_000.0 - 90.0
      expect is_within(square_of(latitude, -180.0), point_at(latitude, -180.0), blur)
    }
  }
}

test "plots in one square can't be told apart, even in the far north" {
  expect square_of(45.0001, 7.00001) == square_of(45.0009, 7.0003)
  expect square_of(78.2201, -180.0) == square_of(78.2209, -179.996)
}
