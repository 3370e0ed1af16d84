// Places on the Earth, and the distances between them.

// Angles are in ten-millionths of a degree, which is about a centimeter on the ground.
const units_per_degree = 10_000_000
const quarter_turn = 90 * units_per_degree
const half_turn = 180 * units_per_degree

const earth_radius_mm = 6_371_000_000.0

// No two places are further apart than this.
const max_distance_mm = 20_100_000_000

pub type Latitude = Int where -quarter_turn <= it <= quarter_turn
pub type Longitude = Int where -half_turn <= it <= half_turn
pub type Millimeters = Int where 0 <= it <= max_distance_mm

pub data Point { latitude: Latitude, longitude: Longitude }

// Returns none if there's no such place.
pub fn Point.from_degrees(latitude: F64, longitude: F64) -> Point? {
  Point {
    latitude: try Latitude.of(try to_units(latitude)),
    longitude: try Longitude.of(try to_units(longitude)),
  }
}

fn to_units(degrees: F64) -> Int? { (degrees * F64(units_per_degree)).round().to_int() }

fn radians(units: Int) -> F64 { (F64(units) / F64(units_per_degree)).to_radians() }

// The straight distance over a spherical Earth, by the haversine formula, rounded down.
pub fn distance(a: Point, b: Point) -> Millimeters {
  north = radians(b.latitude - a.latitude) / 2.0
  east = radians(b.longitude - a.longitude) / 2.0
  narrowing = radians(a.latitude).cos() * radians(b.latitude).cos()

  // For opposite points, rounding can take the sum just past 1.
  haversine = (north.sin().powi(2) + narrowing * east.sin().powi(2)).clamp(0.0, 1.0)
  (2.0 * earth_radius_mm * haversine.sqrt().asin()).to_int(0, max_distance_mm)
    else panic("an arc is at most half of the way around")
}
