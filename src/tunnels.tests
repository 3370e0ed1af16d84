// Rides in which the few reports between two gaps contradict each other.
import ./full_demo { road_lines }
import ./road { estimates_on, reported_during, stop_and_go }
import ./suburbs { lines_for, receipt_for_lines }

// The signal is back from `first` to 182, and the lines for `astray` are 3.4 km to the east.
fn between_tunnels(first: Int, astray: [Int]) -> List<Text> {
  points = reported_during(stop_and_go(4000, [600]), [(0, 60), (first, 182), (420, 600)])
  receipt_for_lines(points.flat_map(point => {
    if astray.has(point.0) { lines_for([point], "13.45") } else { road_lines([point]) }
  }))
}

test "a jump between two tunnels isn't paid for" {
  lines = between_tunnels(180, [182])
  expect lines.has("Total EUR 15.78") and estimates_on(lines) == ["1.334", "2.657"]
  expect between_tunnels(181, [182]).has("Total EUR 15.80")
  expect between_tunnels(180, [180, 181]).has("Total EUR 15.80")
}
