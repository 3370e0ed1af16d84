// What the tests of several modules share.
import time
import ./geo { Point }
import ./meter { Meter }
import ./reports { Instant, Report }

const meters_per_degree = 111_194.926_645

// The place that's this many meters from where the equator meets the prime meridian.
pub fn spot(east: Int, north: Int = 0) -> Point {
  Point.from_degrees(F64(north) / meters_per_degree, F64(east) / meters_per_degree)
    else panic("that's on the globe")
}

pub fn instant(stamp: Str) -> Instant { (time.parse(stamp) else panic("that's a time")).ms() }

// Makes reports from pairs of seconds after 1970 and meters east of the origin.
pub fn track(points: [(Int, Int)]) -> List<Report> {
  List.filled_by(points.size, index => {
    (second, east) = points[index]
    Report { line: index + 1, time: second * 1000, place: spot(east) }
  })
}

// A point for each second from `start` to `end`, beginning `east` meters from the origin.
pub fn steady(start: Int, end: Int, east: Int, meters_per_second: Int) -> List<(Int, Int)> {
  List.filled_by(end - start + 1, index => (start + index, east + index * meters_per_second))
}

// The lines of a positions file, from pairs of seconds after 19:00 and meters east of the origin.
// They're a centimeter north of it, since 0,0 is no position.
pub fn position_lines(points: [(Int, Int)]) -> List<Text> {
  points.map(((second, east)) => {
    stamp = time.format(Moment.from_ms(instant("2027-01-07T19:00:00Z") + second * 1000))
    "{stamp},0.0000001,{(F64(east) / meters_per_degree).to_fixed(7)}"
  })
}

pub fn drive(edit meter: Meter, points: [(Int, Int)]) {
  for line in position_lines(points) { meter.read_line(line) }
}
