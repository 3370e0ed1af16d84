// Rides under the second demo tariff, for the tests of several modules.
import ./meter { Meter }
import ./suburbs { berlin_lines, every_5s }
import ./tariff { Tariff }
import ./testing/rides { started }

// The points are as for `every_5s`, on a road where Centre begins at 5050 and ends at 5350.
pub fn road_lines(points: [(Int, Int)]) -> List<Text> { berlin_lines(points, longitude: "13.4") }

pub fn drives_from(north: Int, seconds: Int) -> List<(Int, Int)> { every_5s(0, seconds, north, 10) }

pub fn riding(points: [(Int, Int)], prices: Tariff) -> Meter {
  var running = started(prices)
  for line in road_lines(points) { running.read_line(line) }
  running
}
