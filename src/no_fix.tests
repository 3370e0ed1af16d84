// Rides with a logger that writes 0,0 when it has no fix.
import ./suburbs { every_5s, fare_of, lines_for, receipt_for_lines }

fn no_fix(start: Int, end: Int, zeros: Str = "0,0") -> List<Text> {
  lines_for(every_5s(start, end, 0)).map(line => "{line.cut(',').0},{zeros}")
}

test "a tunnel full of 0,0 is a gap, and not waiting" {
  lines = receipt_for_lines(
    lines_for(every_5s(0, 30, 0, 5)) + no_fix(35, 85) + lines_for(every_5s(90, 120, 90, 5))
  )
  expect fare_of(lines) == [
    "Travel Suburbs day 0.611 km × 1.80/km 1.09",
    "Estimated *1 Suburbs day 0.667 km × 1.80/km 1.20",
    "Total EUR 6.19",
  ]
  expect lines.has("Requested stops: 0. Positions used: 14, rejected: 11.")
  expect not lines.any(line => line.contains("jumped"))
}
