// Rides due north with a report every second, for the tests of several modules. Points are as for
// `every_5s`.
import ./full_demo { road_lines }
import ./testing/rides { receipt_for_lines }

// The car drives at 40 km/h until the first of `changes`, stands until the second, and so on.
pub fn stop_and_go(north: Int, changes: [Int]) -> List<(Int, Int)> {
  var points: List<(Int, Int)> = [(0, north)]
  for index, until in changes {
    for second in points.size..=until {
      points.push((second, points[second - 1].1 + Int(index % 2 == 0)))
    }
  }

  points
}

// Each span has its first second and its last.
pub fn reported_during(points: [(Int, Int)], spans: [(Int, Int)]) -> List<(Int, Int)> {
  points.filter(((second, _)) => spans.any(((first, last)) => first <= second <= last))
}

pub fn road_receipt(points: [(Int, Int)]) -> List<Text> { receipt_for_lines(road_lines(points)) }
