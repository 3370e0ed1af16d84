// Rides along a road that runs due north through Berlin, for the demo tariffs.
import ../reports { Instant }
import ./logger { Fix, instant, stamp_of }

// That's noon in Berlin.
pub const berlin_start: Instant = instant("2027-01-07T11:00:00Z")

// `second` counts from `berlin_start`. `steps` are ten-thousandths of a degree north of 52°, which
// are 11.1 m each. On the road, Centre begins at 5050 and ends at 5350, and the rest is Suburbs.
pub data North { second: Int, steps: Int, longitude: F64 = 13.4 }

pub fn North.new(second: Int, steps: Int) -> North { North { second, steps } }

pub North is Fix {
  fn line(self) -> Text {
    latitude = 52.0 + F64(@steps) / 10_000.0
    "{stamp_of(berlin_start + @second * 1000)},{latitude.to_fixed(4)},{@longitude}"
  }
}

// A point every 5 s from `start` to `end`. The first is at `north`, and each is `stride` further.
pub fn every_5s(start: Int, end: Int, north: Int, stride: Int = 0) -> List<North> {
  List.filled_by((end - start) / 5 + 1, index => North(start + index * 5, north + index * stride))
}

// The car drives at 80 km/h, with a point every 5 s.
pub fn drives_from(north: Int, seconds: Int) -> List<North> { every_5s(0, seconds, north, 10) }

// A point every second. The car drives at 40 km/h until the first of `changes`, stands until the
// second, and so on.
pub fn stop_and_go(north: Int, changes: [Int]) -> List<North> {
  var points: List<North> = [North(0, north)]
  for index, until in changes {
    for second in points.size..=until {
      points.push(North(second, points[second - 1].steps + Int(index % 2 == 0)))
    }
  }

  points
}

// Leaves out the points that are strictly between two seconds.
pub fn with_gap(points: [North], from: Int, to: Int) -> List<North> {
  points.filter(point => not (from < point.second < to))
}
