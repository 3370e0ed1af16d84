// Rides under tariffs that change one of the thresholds.
import ./testing/berlin { North, every_5s, stop_and_go }
import ./testing/logger { lines_for }
import ./testing/receipts { fare_of }
import ./testing/rides { checked_receipt }
import ./testing/tariffs { demo_json, tariff_of, with_field }

fn receipt_under(name: Str, value: Int, points: [North]) -> List<Text> {
  source = with_field(demo_json, "signal", "\{\"{name}\": {value}}")
  checked_receipt(lines_for(points), prices: tariff_of(source))
}

test "a slow logger's waiting is charged only if its interval isn't a gap" {
  points = stop_and_go(4000, [600, 700]).filter(point => point.second % 20 == 0)
  expect fare_of(receipt_under("gap_after_seconds", 20, points)) == [
    "Travel Suburbs day 6.671 km × 1.80/km 12.00",
    "Waiting Suburbs day 1 min 40 s × 0.40/min 0.66",
    "Total EUR 16.56",
  ]
  rows = fare_of(receipt_under("gap_after_seconds", 19, points))
  expect rows.filter(row => not row.starts_with("Estimated")) == ["Total EUR 15.60"]
}

test "a car that's over the tariff's top speed is never trusted" {
  points = every_5s(0, 300, 4000, 5)
  expect fare_of(receipt_under("top_speed_kmh", 41, points))
    == ["Travel Suburbs day 3.280 km × 1.80/km 5.90", "Total EUR 9.80"]
  lines = receipt_under("top_speed_kmh", 40, points)
  expect lines.has("No position was trusted during this ride.") and lines.has("Total EUR 3.90")
}

test "a car that's under the tariff's waiting speed is waiting" {
  expect fare_of(receipt_under("waiting_after_seconds", 4, every_5s(0, 300, 4000, 5)))
    == ["Waiting Suburbs day 4 min 55 s × 0.40/min 1.96", "Total EUR 5.86"]
}

test "a signal may wander as far as the tariff says" {
  points = every_5s(0, 95, 4500) + every_5s(100, 110, 4506) + every_5s(115, 300, 4500)
  expect fare_of(receipt_under("wander_meters", 70, points))
    == ["Waiting Suburbs day 4 min 50 s × 0.40/min 1.93", "Total EUR 5.83"]
}
