// Rides under the second demo tariff, for the tests of several modules.
import ./meter { Meter }
import ./printout { receipt_of }
import ./suburbs { every_5s, lines_for }
import ./tariff { Tariff }
import ./testing/tariffs { full_json, tariff_of }

// The points are as for `every_5s`, on a road where Centre begins at 5050 and ends at 5350.
pub fn road_lines(points: [(Int, Int)]) -> List<Text> { lines_for(points, longitude: "13.4") }

pub fn drives_from(north: Int, seconds: Int) -> List<(Int, Int)> { every_5s(0, seconds, north, 10) }

pub fn riding(points: [(Int, Int)], prices: Tariff = tariff_of(full_json)) -> Meter {
  var running = Meter.new(prices)
  running.start()
  for line in road_lines(points) { running.read_line(line) }
  running
}

// The table and any note directly under it, with no rule and one space between words.
pub fn table_in(lines: [Text]) -> List<Text> {
  lines
    .split_where(line => line.is_empty())
    .list()[1]
    .filter(line => not line.starts_with("-"))
    .map(line => line.words().list().join(" "))
}

pub fn table_for(points: [(Int, Int)], prices: Tariff = tariff_of(full_json)) -> List<Text> {
  var running = riding(points, prices)
  table_in(receipt_of(edit running))
}
