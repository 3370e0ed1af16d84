// Rides in which a report is far from where the car is.
import math { tau }
import ./meter { Meter }
import ./testing/berlin { North, every_5s }
import ./testing/equator { East }
import ./testing/logger { Pause }
import ./testing/receipts { fare_of }
import ./testing/rides { drive, receipt_for, stretches_if_finished }
import ./testing/tariffs { tariff_of, town_json }

test "a parked car's stray report after a gap is left out" {
  lines = receipt_for(every_5s(0, 55, 0) + [North(120, 20)] + every_5s(125, 175, 0))
  expect fare_of(lines) == [
    "Waiting Suburbs day 1 min 25 s × 0.40/min 0.56",
    "Estimated *1 Suburbs day 0.000 km × 1.80/km 0.00",
    "Total EUR 4.46",
  ]
  expect lines.has("*1 No signal from 12:00:55 to 12:02:05: no movement.")
}

fn wait_with_stray() -> List<North> { every_5s(0, 55, 0) + [North(60, 20)] + every_5s(65, 115, 0) }

test "a ride doesn't begin at a stray report" {
  lines = receipt_for(wait_with_stray(), start: 12)
  expect fare_of(lines) == ["Waiting Suburbs day 0 min 40 s × 0.40/min 0.26", "Total EUR 4.16"]
  expect lines.has("First position 7 Jan 2027 12:01:05 CET")
}

test "a stray report in the middle of a wait costs nothing" {
  expect fare_of(receipt_for(wait_with_stray()))
    == ["Waiting Suburbs day 1 min 45 s × 0.40/min 0.70", "Total EUR 4.60"]
}

test "a moving car's stray report after a gap adds no distance and no waiting" {
  expect fare_of(receipt_for(every_5s(0, 30, 0, 5) + [North(90, 110)] + every_5s(95, 120, 95, 5)))
    == [
      "Travel Suburbs day 0.555 km × 1.80/km 0.99",
      "Estimated *1 Suburbs day 0.722 km × 1.80/km 1.29",
      "Total EUR 6.18",
    ]
}

test "a good report after a gap is kept" {
  expect fare_of(receipt_for(every_5s(0, 30, 0, 5) + every_5s(90, 120, 90, 5))) == [
    "Travel Suburbs day 0.611 km × 1.80/km 1.09",
    "Estimated *1 Suburbs day 0.667 km × 1.80/km 1.20",
    "Total EUR 6.19",
  ]
}

test "a car that turns back after a gap loses only one report" {
  expect fare_of(receipt_for(every_5s(0, 30, 0, 5) + every_5s(90, 120, 90, -5))) == [
    "Travel Suburbs day 0.555 km × 1.80/km 0.99",
    "Estimated *1 Suburbs day 0.611 km × 1.80/km 1.09",
    "Total EUR 5.98",
  ]
}

test "with no earlier report, nothing is left out" {
  expect receipt_for([North(0, 20)] + every_5s(5, 20, 0))
    .has("First position 7 Jan 2027 12:00:00 CET")
}

test "with no next report, a ride's first is kept, but a gap isn't charged" {
  lines = receipt_for(every_5s(0, 10, 0) + every_5s(70, 75, 0) + [North(135, 20)])
  expect lines.has("Last position 7 Jan 2027 12:01:15 CET") and lines.has("Total EUR 3.90")
  expect receipt_for(every_5s(0, 10, 0) + [North(15, 20)], start: 3)
    .has("First position 7 Jan 2027 12:00:15 CET")
}

test "a ride's first report is judged from one that was still in doubt at the start key" {
  lines = receipt_for(
    every_5s(0, 10, 0) + [North(70, 90), North(75, 75)] + every_5s(80, 90, 90),
    start: 4,
  )
  expect lines.has("First position 7 Jan 2027 12:01:20 CET")
}

test "a parked car's good report isn't left out for a stray that follows it" {
  // The car comes 1 km without signal, and its second report there is 222 m short.
  points = every_5s(0, 10, 0) + [North(70, 90), North(75, 70)] + every_5s(80, 110, 90)
  expect fare_of(receipt_for(points, start: 3))
    == ["Waiting Suburbs day 0 min 30 s × 0.40/min 0.20", "Total EUR 4.10"]
  expect fare_of(receipt_for(points)) == [
    "Estimated *1 Suburbs day 1.000 km × 1.80/km 1.80",
    "Waiting Suburbs day 0 min 30 s × 0.40/min 0.20",
    "Total EUR 5.90",
  ]
}

test "a stray isn't charged for while the good reports after it are still in doubt" {
  // They bear the stray out, but follow a gap of their own.
  points = every_5s(0, 60, 0) + every_5s(120, 125, 0) + [North(240, 270)] + every_5s(300, 305, 0)
  expect fare_of(receipt_for(points)) == [
    "Waiting Suburbs day 0 min 50 s × 0.40/min 0.33",
    "Estimated *1 Suburbs day 0.000 km × 1.80/km 0.00",
    "Total EUR 4.23",
  ]
}

test "a stray isn't charged for if the clock goes back before the good reports are trusted" {
  points = every_5s(0, 10, 0) + [North(240, 270)] + every_5s(300, 305, 0) + every_5s(100, 140, 0)
  expect fare_of(receipt_for(points)) == ["Total EUR 3.90"]
}

test "a stray that's the third report since a gap gives way to the good ones after it" {
  points = every_5s(0, 60, 0) + every_5s(120, 125, 0) + [North(240, 270)] + every_5s(245, 270, 0)
  expect fare_of(receipt_for(points)) == [
    "Waiting Suburbs day 1 min 05 s × 0.40/min 0.43",
    "Estimated *1 Suburbs day 0.000 km × 1.80/km 0.00",
    "Estimated *2 Suburbs day 0.000 km × 1.80/km 0.00",
    "Total EUR 4.33",
  ]
}

test "a stray is left out though the only good report before it is over an hour old" {
  expect receipt_for([North(0, 0), North(4000, 20)] + every_5s(4060, 4070, 0)).has("Total EUR 3.90")
}

test "a stray is left out though only it is within an hour of the good reports after it" {
  points = [North(0, 0), North(15, 80), North(3615, 0), North(3631, 0), North(3647, 0)]
  expect receipt_for(points).has("Total EUR 3.90")

  // Here the car has just arrived, so the stray could pass for a jump back from a false place.
  var running = seen_arriving(561)
  running.press(:start)
  drive(edit running, [East(1, 0), East(6, 0), East(26, 15), East(31, -263)])
  drive(edit running, [East(3631, 0), East(3647, 0), East(3667, 0)])
  expect stretches_if_finished(running).sum(part => part.millimeters) == 0
}

test "a parked car's stray just before a gap isn't borne out by where the car went later" {
  points = every_5s(0, 60, 0) + [North(65, -22)] + every_5s(600, 660, 90)
  expect fare_of(receipt_for(points)) == [
    "Waiting Suburbs day 1 min 40 s × 0.40/min 0.66",
    "Estimated *1 Suburbs day 1.000 km × 1.80/km 1.80",
    "Total EUR 6.36",
  ]
}

// A line that repeats a time is rejected, so it can't be a good report on one side of a stray.
type Delay = Pause where it is not :repeat

// A parked car's good reports are under 50 m from each other, and a stray is further from them all.
type Wander = Int where -17 <= it <= 17
type StrayMeters = Int where 75 <= it <= 1000
type ApproachMeters = Int where 0 <= it <= 2000
type Bearing = Int where 0 <= it < 8
type GoodReports = List<(Delay, Wander, Wander)> where 2 <= it.size <= 8

// The stray takes each place between two good reports, and the ride starts at each line. It may
// finish at any line after the stray.
fn expect_no_distance(ready: Meter, good: GoodReports, stray: (Delay, Int, Int)) {
  for stray_index in 1..good.size {
    var steps = good.map(((pause, east, north)) => (pause, Int(east), Int(north))), second = 0
    steps.insert(stray_index, stray)
    lines = steps.map(((pause, east, north)) => {
      second += pause.seconds
      East(second, east, north).line()
    })

    for start in 0..lines.size {
      var running = copy ready
      for index, line in lines {
        if index == start { running.press(:start) }
        running.read_line(line)
        if index >= start and index > stray_index {
          expect stretches_if_finished(running).sum(part => part.millimeters) == 0
        }
      }
    }
  }
}

// A meter that last saw the car this far to the west, in time for it to arrive by second 0.
fn seen_arriving(meters: ApproachMeters) -> Meter {
  var running = Meter.new(tariff_of(town_json))
  for second in -2..=0 {
    drive(edit running, [East(second - meters.ceil_div(40), -meters, 0)])
  }

  running
}

// In meters east and north.
fn offset(meters: Int, bearing: Bearing) -> (Int, Int) {
  angle = tau * F64(bearing) / 8.0
  east = (F64(meters) * angle.cos()).round().to_int() else never
  north = (F64(meters) * angle.sin()).round().to_int() else never
  (east, north)
}

test "one stray between good reports never makes a parked car pay for distance" (
  approach: ApproachMeters,
  good: GoodReports,
  pause: Delay,
  meters: StrayMeters,
  bearing: Bearing,
) {
  (east, north) = offset(meters, bearing)
  expect_no_distance(Meter.new(tariff_of(town_json)), good, (pause, east, north))
  expect_no_distance(seen_arriving(approach), good, (pause, east, north))
}

test "a parked car's stray adds nothing to the way that it goes later without signal" (
  good: GoodReports,
  pause: Delay,
  stray: (StrayMeters, Bearing),
  trip: (ApproachMeters, Bearing),
) {
  (stray_east, stray_north) = offset(stray.0, stray.1)
  (far_east, far_north) = offset(trip.0, trip.1)
  var steps = good.map(((delay, east, north)) => (delay.seconds, Int(east), Int(north)))
  steps.insert(each(0..=good.size), (pause.seconds, stray_east, stray_north))

  // The signal is unbroken until the car leaves.
  var running = seen_arriving(0), second = 0
  running.press(:start)
  for (seconds, east, north) in steps {
    second += min(seconds, 15)
    drive(edit running, [East(second, east, north)])
  }

  for later in 600..640 {
    drive(edit running, [East(second + later, far_east, far_north)])
  }

  // The gap begins at a good report, which is under 25 m from the car.
  expect stretches_if_finished(running).sum(part => part.millimeters) <= (trip.0 + 25) * 1000
}
