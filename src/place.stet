// Where plots are, and whether two are close.
//
// An answer that hung on the exact distance to a plot would let a gardener find it, by registering
// plots of their own around it. So the earth is cut into squares of about 110 m, plots are compared
// only by their squares, and any doubt counts as close.
import sql { Row }
import ./growing { Isolation }

pub type Latitude = F64 where -90.0 <= it <= 90.0
pub type Longitude = F64 where -180.0 <= it <= 180.0

type Axis = Int where -6_400_000 <= it <= 6_400_000

// Meters from the earth's center. A straight line between two of these is never longer than the way
// over the ground, and needs no special case at a pole or the date line.
pub data Point is Row { x: Axis, y: Axis, z: Axis }

// No part of a square is further than this many meters from its center.
pub const blur = 85

// Two squares may hold plots that are closer than their centers by this much.
pub const margin = 2 * blur

const rows_per_degree = 1_000

// Returns the center of the square that these coordinates are in.
pub fn square_of(latitude: Latitude, longitude: Longitude) -> Point {
  row = strip_of((latitude + 90.0) / 180.0, 180 * rows_per_degree)
  row_latitude = (F64(row) + 0.5) / F64(rows_per_degree) - 90.0

  // Rows have fewer squares toward the poles, so that those stay as wide.
  columns = whole((F64(360 * rows_per_degree) * row_latitude.to_radians().cos()).ceil())
  column = strip_of((longitude + 180.0) / 360.0, columns)
  center = point_at(row_latitude, (F64(column) + 0.5) / F64(columns) * 360.0 - 180.0)

  if not is_within(center, point_at(latitude, longitude), blur) {
    panic("a plot is within the blur of its square's center")
  }

  center
}

// Cuts 0 to 1 into `count` equal strips, the last of which includes 1.
fn strip_of(fraction: F64, count: Int) -> Int { min(whole(fraction * F64(count)), count - 1) }

// This is on the WGS 84 ellipsoid, as GPS coordinates are.
fn point_at(latitude: F64, longitude: F64) -> Point {
  (equator_radius, eccentricity_squared) = (6_378_137.0, 0.00669437999014)
  (north, east) = (latitude.to_radians(), longitude.to_radians())
  radius = equator_radius / (1.0 - eccentricity_squared * north.sin().powi(2)).sqrt()
  Point {
    x: whole((radius * north.cos() * east.cos()).round()),
    y: whole((radius * north.cos() * east.sin()).round()),
    z: whole((radius * (1.0 - eccentricity_squared) * north.sin()).round()),
  }
}

fn whole(number: F64) -> Int { number.to_int() else panic("coordinates are finite") }

type Meters = Int where 0 <= it <= 20_000_000

fn is_within(a: Point, b: Point, meters: Meters) -> Bool {
  (x, y, z) = (a.x - b.x, a.y - b.y, a.z - b.z)
  x * x + y * y + z * z <= meters * meters
}

// Whether plots in the squares with these centers could be `meters` or less apart.
pub fn may_be_within(a: Point, b: Point, meters: Isolation) -> Bool {
  is_within(a, b, meters + margin)
}

spec fn length_squared(x: Int, y: Int, z: Int) -> Int { x * x + y * y + z * z }

pub spec fn are_within(a: Point, b: Point, meters: Int) -> Bool {
  length_squared(a.x - b.x, a.y - b.y, a.z - b.z) <= meters * meters
}

// Wherever two plots lie in their squares, the squares never make them look far enough apart when
// they aren't.
pub proof fn squares_miss_nothing(
  plot: Point,
  square: Point,
  other_plot: Point,
  other_square: Point,
  meters: Isolation,
) {
  require are_within(square, plot, blur), are_within(other_plot, other_square, blur)
  require are_within(plot, other_plot, meters)
  claim may_be_within(square, other_square, meters)

  // Go from one center to its plot, on to the other plot, and then to its center.
  triangle(square, plot, other_plot, blur, meters)
  triangle(square, other_plot, other_square, blur + meters, blur)
}

// The price of the squares is that plots up to 340 m beyond the distance can look too close. Those
// that are any further never do.
pub proof fn squares_cost_at_most_340_m(
  plot: Point,
  square: Point,
  other_plot: Point,
  other_square: Point,
  meters: Isolation,
) {
  require are_within(plot, square, blur), are_within(other_square, other_plot, blur)
  require may_be_within(square, other_square, meters)
  claim are_within(plot, other_plot, meters + 340)

  // Go from one plot to its center, and on to the other center.
  triangle(plot, square, other_square, blur, meters + margin)

  // From there, go on to the other plot.
  triangle(plot, other_square, other_plot, blur + meters + margin, blur)
}

proof fn triangle(a: Point, b: Point, c: Point, first: Int, second: Int) {
  require first >= 0, second >= 0, are_within(a, b, first), are_within(b, c, second)
  claim are_within(a, c, first + second)

  dot_product_bound(a.x - b.x, a.y - b.y, a.z - b.z, b.x - c.x, b.y - c.y, b.z - c.z, first, second)
}

// The Cauchy-Schwarz inequality, for the vectors (x, y, z) and (u, v, w).
proof fn dot_product_bound(x: Int, y: Int, z: Int, u: Int, v: Int, w: Int, m: Int, n: Int) {
  require m >= 0, n >= 0, length_squared(x, y, z) <= m * m, length_squared(u, v, w) <= n * n
  claim x * u + y * v + z * w <= m * n

  spec dot = x * u + y * v + z * w
  prove dot * dot + length_squared(y * w - z * v, z * u - x * w, x * v - y * u)
    == length_squared(x, y, z) * length_squared(u, v, w)
  prove length_squared(x, y, z) * length_squared(u, v, w) <= (m * m) * (n * n)
  prove dot * dot <= (m * n) * (m * n)
  roots_keep_order(dot, m * n)
}

proof fn roots_keep_order(a: Int, b: Int) {
  require b >= 0, a * a <= b * b
  claim a <= b
}
