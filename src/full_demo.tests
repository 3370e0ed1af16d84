// Rides under the second demo tariff, for the tests of several modules.
import ./meter { Meter }
import ./printout { receipt_of }
import ./suburbs { every_5s, lines_for }
import ./tariff { Tariff }

pub const full_json: [u8] = embed "../demo/full_tariff.json"
pub const demo_ride: [u8] = embed "../demo/ride.csv"

// Each change is a piece of the tariff's text, and what replaces it.
pub fn full_tariff(changes: [(Str, Str)] = []) -> Tariff {
  var source = copy full_json
  for (piece, replacement) in changes { source = source.replace(piece, replacement) }
  tariff.parse(source) catch e { panic("{e.message}") }
}

// A tariff's text, with `round_to` added.
pub fn with_step(source: [u8], step: Str) -> List<u8> {
  source.replace(`"base_fare"`, "\"round_to\": {step}, \"base_fare\"")
}

pub fn rounding(source: [u8], step: Str) -> Tariff {
  tariff.parse(with_step(source, step)) catch e { panic("{e.message}") }
}

// The text of more extras, to go at the start of the tariff's list.
pub fn more_extras(count: Size, name: Str) -> Text {
  List
    .filled_by(count, index => "\{\"name\": \"{name} {index + 1}\", \"price\": 1, \"most\": 1}, ")
    .join("")
}

// The points are as for `every_5s`, on a road where Centre begins at 5050 and ends at 5350.
pub fn road_lines(points: [(Int, Int)]) -> List<Text> { lines_for(points, longitude: "13.4") }

pub fn drives_from(north: Int, seconds: Int) -> List<(Int, Int)> { every_5s(0, seconds, north, 10) }

pub fn riding(points: [(Int, Int)], prices: Tariff = full_tariff()) -> Meter {
  var running = Meter.new(prices)
  running.start()
  for line in road_lines(points) { running.read_line(line) }
  running
}

// The table and any note directly under it, with no rule and one space between words.
pub fn table_in(lines: [Text]) -> List<Text> {
  lines
    .split_where(line => line.is_empty())
    .list()[1]
    .filter(line => not line.starts_with("-"))
    .map(line => line.words().list().join(" "))
}

pub fn table_for(points: [(Int, Int)], prices: Tariff = full_tariff()) -> List<Text> {
  var running = riding(points, prices)
  table_in(receipt_of(edit running))
}
