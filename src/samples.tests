// What the tests of several modules share.
import time
import ./geo { Point }
import ./meter { Meter }
import ./reports { Instant, Report }
import ./tariff { Tariff }

// Town begins 1,112 m east of the origin, and ends 2,224 m east of it.
pub const tariff_json = """
  \{
    "name": "Test Cabs", "currency": "EUR", "time_zone": "UTC", "base_fare": 3.00,
    "evening": \{ "from": "20:00", "until": "06:00" },
    "zones": [\{
      "name": "Town",
      "day": \{ "per_km": 2.00, "per_minute": 0.60 },
      "evening": \{ "per_km": 3.00, "per_minute": 0.90 },
      "border": [[-0.01, 0.01], [0.01, 0.01], [0.01, 0.02], [-0.01, 0.02]]
    }],
    "elsewhere": \{
      "name": "Country",
      "day": \{ "per_km": 1.00, "per_minute": 0.30 },
      "evening": \{ "per_km": 1.50, "per_minute": 0.45 }
    }
  }
  """

pub fn test_tariff() -> Tariff { tariff_with("", "") }

// Returns the test tariff with one piece of its text replaced.
pub fn tariff_with(piece: Str, replacement: Str) -> Tariff {
  source = if piece.is_empty() { tariff_json } else { tariff_json.replace(piece, replacement) }
  tariff.parse(source) catch e { panic("{e.message}") }
}

const meters_per_degree = 111_194.926_645

// The place that's this many meters from where the equator meets the prime meridian.
pub fn spot(east: Int, north: Int = 0) -> Point {
  Point.from_degrees(F64(north) / meters_per_degree, F64(east) / meters_per_degree)
    else panic("that's on the globe")
}

pub fn instant(stamp: Str) -> Instant { (time.parse(stamp) else panic("that's a time")).ms() }

// Makes reports from pairs of seconds after 1970 and meters east of the origin.
pub fn track(points: [(Int, Int)]) -> List<Report> {
  List.filled_by(points.size, index => {
    (second, east) = points[index]
    Report { line: index + 1, time: second * 1000, place: spot(east) }
  })
}

// A point for each second from `start` to `end`, beginning `east` meters from the origin.
pub fn steady(start: Int, end: Int, east: Int, meters_per_second: Int) -> List<(Int, Int)> {
  List.filled_by(end - start + 1, index => (start + index, east + index * meters_per_second))
}

// The lines of a positions file, from pairs of seconds after 19:00 and meters east of the origin.
// They're a centimeter north of it, since 0,0 is no position.
pub fn position_lines(points: [(Int, Int)]) -> List<Text> {
  points.map(((second, east)) => {
    stamp = time.format(Moment.from_ms(instant("2027-01-07T19:00:00Z") + second * 1000))
    "{stamp},0.0000001,{(F64(east) / meters_per_degree).to_fixed(7)}"
  })
}

pub fn drive(edit meter: Meter, points: [(Int, Int)]) {
  for line in position_lines(points) { meter.read_line(line) }
}
