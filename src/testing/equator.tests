// Rides along the equator, for the town tariff. The origin is where it meets the prime meridian.
import ../geo { Point }
import ../reports { Instant, Report }
import ./logger { Fix, instant, stamp_of }

// An hour before the evening begins.
pub const equator_start: Instant = instant("2027-01-07T19:00:00Z")

const meters_per_degree = 111_194.926_645

// `second` counts from `equator_start`, and `meters` is how far east of the origin the car is.
pub data East { second: Int, meters: Int, meters_north: Int }

pub fn East.new(second: Int, meters: Int, meters_north: Int = 0) -> East {
  East { second, meters, meters_north }
}

pub fn East.time(self) -> Instant { equator_start + @second * 1000 }

pub East is Fix {
  // The line is a centimeter further north, since 0,0 is no position.
  fn line(self) -> Text {
    place = spot(@meters, @meters_north)
    (latitude, longitude) = (F64(place.latitude + 1) / 1e7, F64(place.longitude) / 1e7)
    "{stamp_of(@time())},{latitude.to_fixed(7)},{longitude.to_fixed(7)}"
  }
}

// The place that's this many meters from the origin.
pub fn spot(east: Int, north: Int = 0) -> Point {
  Point.from_degrees(F64(north) / meters_per_degree, F64(east) / meters_per_degree)
    else panic("that's on the globe")
}

// A point for each second from `start` to `end`, beginning `east` meters from the origin.
pub fn steady(start: Int, end: Int, east: Int, meters_per_second: Int) -> List<East> {
  List.filled_by(end - start + 1, index => East(start + index, east + index * meters_per_second))
}

// For tests that begin after the file has been read.
pub fn track(points: [East]) -> List<Report> {
  List.filled_by(points.size, index => {
    point = points[index]
    Report { line: index + 1, time: point.time(), place: spot(point.meters, point.meters_north) }
  })
}

pub fn second_of(report: Report) -> Int { (report.time - equator_start) / 1000 }
