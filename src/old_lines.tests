// Rides in which a line is written again, or comes late, while the signal jumps.
import ./road { reported_during, road_receipt, stop_and_go }
import ./suburbs { fare_of }

test "a repeated old line doesn't get a jump of two reports believed" {
  parked = stop_and_go(4500, [0, 180])
  lines = road_receipt(parked[..61] + [(0, 4500), (61, 4700), (62, 4700)] + parked[120..])
  expect fare_of(lines) == [
    "Waiting Suburbs day 1 min 32 s × 0.40/min 0.61",
    "Estimated *1 Suburbs day 0.000 km × 1.80/km 0.00",
    "Total EUR 4.51",
  ]
  expect not lines.any(line => line.contains("clock"))
}

test "a moving car's clock that goes back by under 30 s is noted" {
  var points = stop_and_go(4000, [200])
  for edit point in points[61..] { point.0 -= 20 }
  lines = road_receipt(points)
  expect lines.has("The clock went back after 12:01:00. The repeated time isn't charged.")
  expect lines.has("Total EUR 7.30")
}
