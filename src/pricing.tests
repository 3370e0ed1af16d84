import ./reports { Report }
import ./testing/equator { spot }
import ./testing/logger { instant }
import ./testing/tariffs { tariff_of, town_json }

// A leg that begins this many seconds after 20:00, when the evening does.
fn leg(kind: motion.Kind, start: Int, seconds: Int, from_east: Int, to_east: Int) -> Leg {
  time = instant("2027-01-07T20:00:00Z") + start * 1000
  Leg {
    kind,
    from: Report { line: 1, time, place: spot(from_east) },
    to: Report { line: 2, time: time + seconds * 1000, place: spot(to_east) },
    distance: (to_east - from_east).abs() * 1000,
  }
}

// Each stretch's zone and price, and its meters or seconds to the nearest one.
fn charges(priced: Leg, stop: Int? = none) -> List<Text> {
  price(priced, stop, tariff_of(town_json))
    .map(part => "{part.item.zone} {part.item.price} x {(part.quantity() + 500) / 1000}")
}

test "travel changes price at the border, in either direction" {
  expect charges(leg(:travel, -100, 10, 1012, 1212)) == ["Country 1.00 x 100", "Town 2.00 x 100"]
  expect charges(leg(:travel, -100, 10, 1162, 1012)) == ["Town 2.00 x 50", "Country 1.00 x 100"]
}

test "a leg may pass right through a zone, as the evening begins" {
  expect charges(leg(:travel, -50, 100, 500, 2500))
    == ["Country 1.00 x 612", "Town 2.00 x 388", "Town 3.00 x 724", "Country 1.50 x 276"]
}

test "waiting changes price when the evening begins, and when it ends" {
  expect charges(leg(:waiting, -4, 10, 0, 0)) == ["Country 0.30 x 4", "Country 0.45 x 6"]
  expect charges(leg(:waiting, 35_997, 10, 0, 0)) == ["Country 0.45 x 3", "Country 0.30 x 7"]
  expect charges(leg(:waiting, -10, 10, 0, 0)) == ["Country 0.30 x 10"]
}

test "a requested stop renames waiting, and nothing else" {
  expect price(leg(:waiting, 0, 10, 0, 0), 2, tariff_of(town_json))[0].item.charge == :stop(2)
  expect charges(leg(:waiting, 0, 10, 0, 0), 2) == ["Country 0.45 x 10"]
  expect price(leg(:travel, 0, 10, 0, 100), 2, tariff_of(town_json))[0].item.charge == :travel
}

test "a gap gets the lowest price along it" {
  expect charges(leg(:gap, 10, 60, 1200, 2000)) == ["Town 3.00 x 800"]
  expect charges(leg(:gap, -10, 60, 1200, 2000)) == ["Town 2.00 x 800"]
  expect charges(leg(:gap, 10, 60, 1200, 2400)) == ["Country 1.50 x 1200"]
  expect charges(leg(:gap, 10, 86_400 * 365 * 7000, 1200, 2000)) == ["Town 2.00 x 800"]
}

fn cost(priced: Leg) -> Int {
  price(priced, none, tariff_of(town_json)).sum(part => part.millimeters * part.item.price.units)
}

test "a gap never costs more than driving straight" (start: i16, seconds: u16, from: i8, to: i8) {
  expect cost(leg(:gap, start, Int(seconds) + 1, Int(from) * 20, Int(to) * 20))
    <= cost(leg(:travel, start, Int(seconds) + 1, Int(from) * 20, Int(to) * 20))
}

fn grid_point(index: Int) -> geo.Point {
  geo.Point { latitude: index / 5 * 100_000, longitude: index % 5 * 100_000 }
}

test "a leg that meets a corner or runs along a border is in each stretch's zone throughout" {
  // Town has a notch in its north side, and its corners are on the same grid as the legs' ends.
  prices = tariff_of(
    town_json.replace(
      "[-0.01, 0.01], [0.01, 0.01], [0.01, 0.02], [-0.01, 0.02]",
      "[0.01, 0.01], [0.03, 0.01], [0.02, 0.02], [0.03, 0.03], [0.01, 0.03]",
    )
  )
  for ends in 0..25 * 25 {
    from = Report { line: 1, time: 0, place: grid_point(ends / 25) }
    to = Report { line: 2, time: 100_000, place: grid_point(ends % 25) }
    driven = Leg { kind: :travel, from, to }
    for stretch in price(driven, none, prices) {
      for step in [stretch.start + 2, (stretch.start * 2 + stretch.end) / 3, stretch.end - 2] {
        expect prices.area_at(course_of(driven).point_at(step)).name == stretch.item.zone
      }
    }
  }
}
