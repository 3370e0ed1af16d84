// Rides in which the few reports between two gaps contradict each other.
import ./filter { Filter }
import ./full_demo { road_lines }
import ./reports { Report }
import ./road { reported_during, stop_and_go }
import ./samples { spot, steady, track }
import ./suburbs { lines_for }
import ./testing/receipts { estimates_on }
import ./testing/rides { receipt_for_lines }
import ./thresholds { Thresholds }

// The signal is back from `first` to 182, and the lines for `astray` are 3.4 km to the east.
fn between_tunnels(first: Int, astray: [Int]) -> List<Text> {
  points = reported_during(stop_and_go(4000, [600]), [(0, 60), (first, 182), (420, 600)])
  receipt_for_lines(points.flat_map(point => {
    if astray.has(point.0) { lines_for([point], "13.45") } else { road_lines([point]) }
  }))
}

test "a jump between two tunnels isn't paid for" {
  lines = between_tunnels(180, [182])
  expect lines.has("Total EUR 15.78") and estimates_on(lines) == ["1.334", "2.657"]
  expect between_tunnels(181, [182]).has("Total EUR 15.80")
  expect between_tunnels(180, [180, 181]).has("Total EUR 15.80")
}

// Meters east and north.
type Place = (Int, Int)

// The car is last seen at 0,0. Returns which of `between` are trusted, if there's a gap on each
// side of them, and the reports after that are at `later`, `interval` seconds apart.
fn kept_of(between: [Place], later: [Place], interval: Int = 1) -> List<Place> {
  var timed: List<(Int, Place)> = [(0, (0, 0)), (1, (0, 0)), (2, (0, 0))]
  for index, place in between { timed.push((600 + index, place)) }
  for index, place in later { timed.push((1200 + index * interval, place)) }

  var signal = Filter.new(Thresholds {}), kept = List<Place>()
  for line, (second, place) in timed {
    for verdict in signal.add(Report { line, time: second * 1000, place: spot(place.0, place.1) }) {
      if verdict is :trusted(report) and between.get(report.line - 3) is some(at) { kept.push(at) }
    }
  }

  kept
}

fn way_through(place: Place, exit: Place) -> F64 {
  F64(place.0).hypot(F64(place.1)) + F64(exit.0 - place.0).hypot(F64(exit.1 - place.1))
}

type Kilometers = Int where -6 <= it <= 6
type Corner = (Kilometers, Kilometers)

fn in_meters(corner: Corner) -> Place { (corner.0 * 1000, corner.1 * 1000) }

test "the side with the shorter way to the next gap's end is kept, or in a tie the later one" (
  one: Corner,
  other: Corner,
  gap_end: Corner,
  onward: Corner,
) {
  (a, b, exit, far) = (in_meters(one), in_meters(other), in_meters(gap_end), in_meters(onward))
  if a == b { return }
  between: List<Place> = each([a, b], [a, a, b], [a, b, b], [a, a, b, b], [b, a, b])
  is_b_stray = exit == a and between.count(place => place == b) == 1
  winner = if is_b_stray or way_through(a, exit) < way_through(b, exit) - 0.001 { a } else { b }
  expected = between.filter(place => place == winner)

  // On a round Earth, only a tie along the equator is sure to be one.
  is_close = (way_through(a, exit) - way_through(b, exit)).abs() < 1.0
  if is_close and [a, b, exit].any(place => place.1 != 0) { return }
  expect kept_of(between, [exit, exit, exit]) == expected
  expect kept_of(between, [exit, far, far], interval: 600) == expected
}

test "a tie goes to the later side, however its millimeters are rounded" {
  near = (each(1000..1020), 0)
  far = (3001, 0)
  exit = (5003, 0)
  expect kept_of([near, far], [exit, exit, exit]) == [far]
  expect kept_of([far, near], [exit, exit, exit]) == [near]
}

test "a parked car's stray isn't kept for making the way shorter" {
  good = (2020, 0)
  stray = (1500, 0)
  still_there = (2000, 0)
  between: List<Place> = each([good, stray], [stray, good], [good, stray, good])
  expect kept_of(between, [still_there; 3]) == between.filter(place => place == good)
}

test "a scattering jump doesn't become a side that the car drove to" {
  var points = steady(0, 2, 0, 0)
  for (east, count) in [(300, 1), (317, 3), (205, 8), (309, 3), (253, 3)] {
    points.append(steady(points.size, points.size + count - 1, east, 0))
  }

  var signal = Filter.new(Thresholds {})
  for report in track(points + [(each(21, 37), 309)]) { _ = signal.add(report) }
  expect signal.last_trusted()?.line == 3
}
