// Rides in which a line is written again, or comes late, while the signal jumps.
import ./filter { Filter }
import ./testing/berlin { North, stop_and_go }
import ./testing/equator { East, second_of, steady, track }
import ./testing/receipts { fare_of }
import ./testing/rides { receipt_for }
import ./thresholds { Thresholds }

test "a repeated old line doesn't get a jump of two reports believed" {
  parked = stop_and_go(4500, [0, 180])
  lines =
    receipt_for(parked[..61] + [North(0, 4500), North(61, 4700), North(62, 4700)] + parked[120..])
  expect fare_of(lines) == [
    "Waiting Suburbs day 1 min 32 s × 0.40/min 0.61",
    "Estimated *1 Suburbs day 0.000 km × 1.80/km 0.00",
    "Total EUR 4.51",
  ]
  expect not lines.any(line => line.contains("clock"))
}

test "nor does a third report that follows a gap, and is then rejected" {
  parked = stop_and_go(4500, [0, 180])
  jump = [North(61, 4700), North(62, 4700), North(each(119, 3063), 4700)]
  expect receipt_for(parked[..61] + jump + parked[120..]).has("Total EUR 4.51")
}

test "a moving car's clock that goes back by under 30 s is noted" {
  var points = stop_and_go(4000, [200])
  for edit point in points[61..] { point.second -= 20 }
  lines = receipt_for(points)
  expect lines.has("The clock went back after 12:01:00. The repeated time isn't charged.")
  expect lines.has("Total EUR 7.30")
}

test "a clock that goes back twice before the ride moves on has one note" {
  parked = stop_and_go(4500, [0, 1060])
  lines = receipt_for(parked[1000..] + parked[500..561] + parked[..61])
  expect lines.has("Total EUR 4.20")
  expect lines.has("Requested stops: 0. Positions used: 61, rejected: 122.")
  expect lines.filter(line => line.contains("clock"))
    == ["The clock went back after 12:17:40. The repeated time isn't charged."]
}

// For each point, the seconds of the reports that it gets trusted.
fn trusted_by(points: [East]) -> List<List<Int>> {
  var signal = Filter.new(Thresholds {})
  track(points).map(report => signal.add(report).filter_map(verdict => {
    if verdict is :trusted(believed) { second_of(believed) } else { none }
  }))
}

test "a repeat of a line that was just rejected doesn't begin a run" {
  points = steady(0, 2, 0, 0) + [
    East(60, 0),
    East(61, 0),
    East(62, 900),
    East(120, 0),
    East(62, 900),
    East(121, 900),
    East(122, 900),
  ]
  expect trusted_by(points).join([]) == [0, 1, 2, 60, 61]
}

test "late lines among later reports in doubt don't add up to a clock that went back" {
  (parked, jump) = (steady(100, 102, 0, 0), steady(103, 104, 9000, 0))
  expect trusted_by(parked + jump + [East(0, 0), East(15, 0), East(30, 0)]).last() == [0, 15, 30]
  expect trusted_by(parked + [East(0, 0)] + jump + [East(15, 0), East(30, 0)]).join([])
    == [100, 101, 102]
}

type Delay = Int where 1 <= it <= 40
type Drift = Int where -60 <= it <= 60

table Whereabouts | east: Int {
  home            | 0
  nearby          | 300
  across_town     | 2200
  far_away        | 70_000
}

type Signal = List<(Delay, Whereabouts, Drift)> where it.size <= 12

// The line is a repeat of any earlier one, or is anywhere and no later than the last trusted one.
test "an old line changes nothing about which reports are trusted, or when" (
  steps: Signal,
  age: u16,
  whereabouts: Whereabouts,
) {
  var points = steady(-2, 0, 0, 0)
  for (delay, place, drift) in steps {
    points.push(East(points[points.size - 1].second + delay, place.east + drift))
  }

  expected = trusted_by(points)
  for index in 3..points.size {
    latest = expected[..index].join([]).max() else panic("the first three are trusted")
    for line in points[..index] + [East(latest - age, whereabouts.east)] {
      var found = trusted_by(points[..index] + [line] + points[index..])
      expect found.remove(index).is_empty() and found == expected
    }
  }
}
