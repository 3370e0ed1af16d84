// Rides in which one line has the wrong time.
import ./meter { Meter }
import ./testing/berlin { North, stop_and_go, with_gap }
import ./testing/equator { East }
import ./testing/logger { Pause }
import ./testing/receipts { estimates_on }
import ./testing/rides { drive, receipt_for, started, stretches_if_finished }
import ./testing/tariffs { tariff_of, town_json }

const day = 86_400

test "a misdated third line after a gap doesn't make the rest of the ride free" {
  var points = with_gap(stop_and_go(4000, [900]), 60, 120)
  points[63].second += each(day, 3000, 60)
  lines = receipt_for(points)
  expect lines.has("Total EUR 21.81") and estimates_on(lines) == ["0.667"]
}

test "a misdated third line of the file doesn't make the ride free" {
  var points = stop_and_go(4000, [900])
  points[2].second += each(day, 3000)
  expect receipt_for(points).has("Total EUR 21.81")
}

test "a parked car doesn't pay for the way to a misdated line" {
  var points = with_gap(stop_and_go(4500, [0, 300]), 60, 120)
  points[63] = North(122 + each(day, 3000), 6300)
  expect receipt_for(points).has("Total EUR 5.31")
  expect receipt_for(points[..64]).has("Total EUR 4.20")
}

test "a ride doesn't begin at last night's fix" {
  lines = receipt_for([North(-14 * 3600, 3600)] + stop_and_go(4500, [0, 300]))
  expect lines.has("Total EUR 5.80") and lines.has("First position 7 Jan 2027 12:00:00 CET")
}

test "a logger that reports every 20 s has its distance charged" {
  points = stop_and_go(4000, [600, 700]).filter(point => point.second % 20 == 0)
  expect receipt_for(points).has("Total EUR 15.60")
}

test "reports agree if each is within an hour of the next" {
  within = receipt_for(List.filled_by(5, index => North(index * 2400, index * 2400 - 10_000)))
  expect within.has("Total EUR 99.96") and estimates_on(within) == ["26.686", "26.686"]
  over = receipt_for(List.filled_by(5, index => North(index * 3601, index * 3601 - 10_000)))
  expect over.has("Total EUR 3.90") and over.has("No position was trusted during this ride.")
}

test "an old line doesn't make a stray of a good report, wherever it is" {
  (before, after) =
    (stop_and_go(4000, [60]), [North(120, 4120), North(140, 4130), North(141, 4130)])
  expect estimates_on(receipt_for(before + [North(-day, 4130)] + after)) == ["0.667"]
}

test "a misdated line isn't a jump back from the end of a gap" {
  points = stop_and_go(0, [0, 2])
    + [North(8000, 20_000), North(8020, 20_000), North(8040, 20_000), North(11_700, 0)]
  expect estimates_on(receipt_for(points)) == ["222.389"]
}

type MetersPerSecond = Int where -25 <= it <= 25
type Trip = List<(Pause, MetersPerSecond)> where it.size <= 10

fn points_of(trip: [(Pause, MetersPerSecond)]) -> List<East> {
  var second = 0, east = 0
  trip.map(((pause, speed)) => {
    (second, east) = (second + pause.seconds, east + pause.seconds * speed)
    East(second, east)
  })
}

// Whether the wrong line, put at `index`, makes the first report after a silence look like a parked
// car's stray. Rule 9 in NOTES.md then applies instead.
fn frames_stray(points: [East], index: Int, wrong: East) -> Bool {
  var distinct = copy points
  distinct.dedup()
  for at in 2..distinct.size {
    first = distinct[at - 2]
    if (at == 2 or first.second - distinct[at - 3].second > 3600)
        and wrong.second < first.second
        and not points[..index].has(first)
        and (first.meters - wrong.meters).abs() >= 50
        and distinct[at - 1..at + 1].all(next => (next.meters - wrong.meters).abs() <= 50) {
      return true
    }
  }

  false
}

// The line takes each place in the file, and the ride may finish anywhere after it.
test "a line that's over an hour from all the others changes no charge" (
  trip: Trip,
  start: u8,
  beside: u8,
  meters: i16,
) {
  points = points_of([(Pause.repeat, MetersPerSecond(0))] + trip)
  east = points[beside % points.size].meters + Int(meters) * each(0, 1, 300)
  times = (
    points.flat_map(point => [point.second - 3601, point.second + 3601]) + [-day, day]
  ).filter(wrong => points.all(point => (point.second - wrong).abs() > 3600))

  var clean = Meter.new(tariff_of(town_json)), misled = List<Meter>()
  for index in 0..=points.size {
    for wrong in times.filter(second => not frames_stray(points, index, East(second, east))) {
      misled.push(clean)
      drive(edit misled[misled.size - 1], [East(wrong, east)])
    }

    if index == start % points.size {
      clean.press(:start)
      for edit running in misled { running.press(:start) }
    }

    if clean.ride is not none {
      expected = stretches_if_finished(clean)
      for running in misled { expect stretches_if_finished(running) == expected }
    }

    point = points.get(index) else break
    drive(edit clean, [point])
    for edit running in misled { drive(edit running, [point]) }
  }
}

// The car never turns back, so no report is taken for a stray.
test "each gap is charged just when it has three reports after it" (trip: Trip) {
  pauses = [Pause.quick, :quick, :quick] + trip.map(step => step.0)
  points = points_of(
    pauses.filter(pause => 0 < pause.seconds <= 3600).map(pause => (pause, MetersPerSecond(10)))
  )

  var running = started()
  drive(edit running, points)
  stretches = stretches_if_finished(running)
  for index in 1..points.size {
    (from, to) = (points[index - 1].time(), points[index].time())
    expect stretches.any(part => part.item.charge == :estimate(from, to))
      == (to - from > 15_000 and points.size - index >= 3)
  }
}
