// Rides in which the few reports between two gaps contradict each other.
import ./filter { Filter }
import ./testing/berlin { stop_and_go, with_gap }
import ./testing/equator { East, steady, track }
import ./testing/receipts { estimates_on }
import ./testing/rides { receipt_for }
import ./thresholds { Thresholds }

// The signal is back from `first` to 182, and the lines for `astray` are 3.4 km to the east.
fn between_tunnels(first: Int, astray: [Int]) -> List<Text> {
  var points = with_gap(with_gap(stop_and_go(4000, [600]), 60, first), 182, 420)
  for edit point in points {
    if astray.has(point.second) { point.longitude = 13.45 }
  }

  receipt_for(points)
}

test "a jump between two tunnels isn't paid for" {
  lines = between_tunnels(180, [182])
  expect lines.has("Total EUR 15.78") and estimates_on(lines) == ["1.334", "2.657"]
  expect between_tunnels(181, [182]).has("Total EUR 15.80")
  expect between_tunnels(180, [180, 181]).has("Total EUR 15.80")
}

// In meters from the origin.
data Place { east: Int, north: Int = 0 }

// The car is last seen at 0,0. Returns which of `between` are trusted, if there's a gap on each
// side of them, and the reports after that are at `later`, `interval` seconds apart.
fn kept_of(between: [Place], later: [Place], interval: Int = 1) -> List<Place> {
  var points = steady(0, 2, 0, 0)
  for index, place in between { points.push(East(600 + index, place.east, place.north)) }
  for index, place in later {
    points.push(East(1200 + index * interval, place.east, place.north))
  }

  var signal = Filter.new(Thresholds {}), kept = List<Place>()
  for verdict in track(points).flat_map(report => signal.add(report)) {
    if verdict is :trusted(report) and between.get(report.line - 4) is some(at) { kept.push(at) }
  }

  kept
}

fn way_through(place: Place, exit: Place) -> F64 {
  F64(place.east).hypot(F64(place.north))
    + F64(exit.east - place.east).hypot(F64(exit.north - place.north))
}

type Kilometers = Int where -6 <= it <= 6
type Corner = (Kilometers, Kilometers)

fn in_meters(corner: Corner) -> Place { Place { east: corner.0 * 1000, north: corner.1 * 1000 } }

test "the side with the shorter way to the next gap's end is kept, or in a tie the later one" (
  one: Corner,
  other: Corner,
  gap_end: Corner,
  onward: Corner,
) {
  (a, b, exit, far) = (in_meters(one), in_meters(other), in_meters(gap_end), in_meters(onward))
  if a == b { return }
  between: List<Place> = each([a, b], [a, a, b], [a, b, b], [a, a, b, b], [b, a, b])
  is_b_stray = exit == a and between.count(place => place == b) == 1
  winner = if is_b_stray or way_through(a, exit) < way_through(b, exit) - 0.001 { a } else { b }
  expected = between.filter(place => place == winner)

  // On a round Earth, only a tie along the equator is sure to be one.
  is_close = (way_through(a, exit) - way_through(b, exit)).abs() < 1.0
  if is_close and [a, b, exit].any(place => place.north != 0) { return }
  expect kept_of(between, [exit, exit, exit]) == expected
  expect kept_of(between, [exit, far, far], interval: 600) == expected
}

test "a tie goes to the later side, however its millimeters are rounded" {
  near = Place { east: each(1000..1020) }
  far = Place { east: 3001 }
  exit = Place { east: 5003 }
  expect kept_of([near, far], [exit, exit, exit]) == [far]
  expect kept_of([far, near], [exit, exit, exit]) == [near]
}

test "a parked car's stray isn't kept for making the way shorter" {
  good = Place { east: 2020 }
  stray = Place { east: 1500 }
  still_there = Place { east: 2000 }
  between: List<Place> = each([good, stray], [stray, good], [good, stray, good])
  expect kept_of(between, [still_there; 3]) == between.filter(place => place == good)
}

test "a scattering jump doesn't become a side that the car drove to" {
  var points = steady(0, 2, 0, 0)
  for (east, count) in [(300, 1), (317, 3), (205, 8), (309, 3), (253, 3)] {
    points.append(steady(points.size, points.size + count - 1, east, 0))
  }

  var signal = Filter.new(Thresholds {})
  for report in track(points + [East(each(21, 37), 309)]) { _ = signal.add(report) }
  expect signal.last_trusted()?.line == 3
}
