// Places on the Earth, and the distances between them.

// Angles are in ten-millionths of a degree, which is about a centimeter on the ground.
const units_per_degree = 10_000_000
const quarter_turn = 90 * units_per_degree
const half_turn = 180 * units_per_degree

const earth_radius_mm = 6_371_000_000.0

// No two places are further apart than this.
const max_distance_mm = 20_100_000_000

pub type Latitude = Int where -quarter_turn <= it <= quarter_turn
pub type Longitude = Int where -half_turn <= it <= half_turn
pub type Millimeters = Int where 0 <= it <= max_distance_mm

pub data Point { latitude: Latitude, longitude: Longitude }

// Returns none if there's no such place.
pub fn Point.from_degrees(latitude: F64, longitude: F64) -> Point? {
  Point {
    latitude: try Latitude.of(try to_units(latitude)),
    longitude: try Longitude.of(try to_units(longitude)),
  }
}

fn to_units(degrees: F64) -> Int? { (degrees * F64(units_per_degree)).round().to_int() }

fn radians(units: Int) -> F64 { (F64(units) / F64(units_per_degree)).to_radians() }

// The straight distance over a spherical Earth, by the haversine formula, rounded down.
pub fn distance(a: Point, b: Point) -> Millimeters {
  north = radians(b.latitude - a.latitude) / 2.0
  east = radians(b.longitude - a.longitude) / 2.0
  narrowing = radians(a.latitude).cos() * radians(b.latitude).cos()

  // For opposite points, rounding can take the sum just past 1.
  haversine = (north.sin().powi(2) + narrowing * east.sin().powi(2)).clamp(0.0, 1.0)
  (2.0 * earth_radius_mm * haversine.sqrt().asin()).to_int(0, max_distance_mm)
    else panic("an arc is at most half of the way around")
}

// How far east `to` is from `from`, the short way around.
fn eastward(from: Point, to: Point) -> Int { wrap_longitude(to.longitude - from.longitude) }

fn wrap_longitude(units: Int) -> Longitude {
  (units + half_turn).floor_mod(2 * half_turn) - half_turn
}

// A line that's straight on the map, divided into equal steps.
pub data Course { from: Point, to: Point, steps: Int } where steps > 0

pub fn Course.point_at(self, step: Int) -> Point {
  require 0 <= step <= @steps

  north = i128(@to.latitude - @from.latitude) * step / @steps
  east = i128(eastward(@from, @to)) * step / @steps
  Point {
    latitude: @from.latitude + Int(north),
    longitude: wrap_longitude(@from.longitude + Int(east)),
  }
}

// The corners of a polygon, in order. Its edges are straight on the map.
pub type Border = List<Point> where it.size >= 3 and not crosses_180th_meridian(it)

// Whether the short way from some corner to the next goes off the side of the map.
pub fn crosses_180th_meridian(corners: [Point]) -> Bool {
  for index, corner in corners {
    next = corners[(index + 1) % corners.size]
    if (next.longitude - corner.longitude).abs() > half_turn { return true }
  }

  false
}

// Returns the steps at which the course meets the border, in no order, and maybe more than once.
pub fn Course.crossings(self, border: Border) -> List<Int> {
  north = @to.latitude - @from.latitude
  east = eastward(@from, @to)
  var steps = List<Int>()

  // These differ only for a course over the 180th meridian, which shows on both sides of the map.
  for start in [Int(@from.longitude), @to.longitude - east] {
    for index, corner in border {
      next = border[(index + 1) % border.size]
      edge = (next.longitude - corner.longitude, next.latitude - corner.latitude)
      to_corner = (corner.longitude - start, corner.latitude - @from.latitude)
      whole = cross((east, north), edge)
      along_course = cross(to_corner, edge)
      if is_share(along_course, whole) and is_share(cross(to_corner, (east, north)), whole) {
        steps.push(Int(along_course * @steps / whole))
      }
    }
  }

  steps
}

fn cross(a: (Int, Int), b: (Int, Int)) -> i128 { i128(a.0) * b.1 - i128(a.1) * b.0 }

// Whether `part / whole` is from 0 to 1.
fn is_share(part: i128, whole: i128) -> Bool {
  whole != 0 and min(whole, 0) <= part <= max(whole, 0)
}

// A place on an edge that two borders share is inside exactly one of them.
pub fn is_inside(place: Point, border: Border) -> Bool {
  var edges_to_east = 0
  for index, corner in border {
    next = border[(index + 1) % border.size]
    (low, high) = if corner.latitude < next.latitude { (corner, next) } else { (next, corner) }
    edge = (high.longitude - low.longitude, high.latitude - low.latitude)
    to_place = (place.longitude - low.longitude, place.latitude - low.latitude)
    if low.latitude <= place.latitude < high.latitude and cross(edge, to_place) > 0 {
      edges_to_east += 1
    }
  }

  edges_to_east % 2 == 1
}
