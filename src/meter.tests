import ./bill { Charge }
import ./testing/equator { East, steady }
import ./testing/logger { instant }
import ./testing/rides { drive, started, stretches_if_finished }
import ./testing/tariffs { tariff_of, town_json }

fn ride_on(meter: Meter) -> Ride { meter.ride else panic("there's no ride") }

// Each stretch's charge, and its meters or seconds to the nearest one.
fn charges(meter: Meter) -> List<(Charge, Int)> {
  ride_on(meter).bill.stretches.map(part => (part.item.charge, (part.quantity() + 500) / 1000))
}

test "a ride through two zones is charged at the price of each" {
  var meter = started()
  drive(edit meter, steady(0, 101, 0, 20))
  statement = ride_on(meter).bill.statement()
  expect statement.lines.map(line => (line.units, line.amount)) == [(1111, 1.11), (868, 1.73)]
  expect statement.total == 5.84
}

// Each stretch of waiting, as its zone and its seconds.
fn waits(meter: Meter) -> List<Text> {
  ride_on(meter).bill.stretches
    .filter(part => part.item.charge is :waiting)
    .map(part => "{part.item.zone} {part.quantity() / 1000}")
}

test "a car that creeps over a border waits at the new zone's price" {
  var meter = started()
  drive(edit meter, steady(0, 100, 1000, 3))

  // It crosses after 37 s, and the place where it waits moves up 51 m at a time.
  expect waits(meter) == ["Country 34", "Town 52"]
}

test "a car that pulls up just past a border waits in that zone" {
  var meter = started()
  drive(edit meter, steady(0, 8, 896, 26) + steady(9, 68, 1122, 0))
  expect waits(meter) == ["Town 46"]
}

test "a gap doesn't let wander carry a waiting car over a border" {
  var meter = started()
  drive(edit meter, steady(0, 60, 1102, 0) + steady(90, 104, 1102, 0))
  drive(edit meter, [East(105, 1122)] + steady(106, 200, 1102, 0))
  expect waits(meter) == ["Country 46", "Country 96"]
}

test "jumps and damaged lines leave the fare as it would have been" {
  var meter = started()
  drive(edit meter, steady(0, 9, 0, 13) + [East(10, 70_000)])
  meter.read_line("$GPGGA,?")
  drive(edit meter, steady(11, 21, 143, 13))
  expect charges(meter) == [(:travel, 260)] and ride_on(meter).ignored_lines == 2
}

test "a signal that moves away for minutes and comes back adds no distance" {
  var meter = started()
  drive(edit meter, steady(0, 59, 0, 0) + steady(60, 300, 700, 0) + steady(301, 400, 0, 0))
  expect charges(meter).all(((charge, _)) => charge == :waiting)
  expect ride_on(meter).jumps.size == 2
}

test "a jump isn't paid for because other bad reports interrupt it" {
  interruption = each([East(41, 70_000), East(42, 70_000)], [East(41, 1060), East(42, 1030)])
  var meter = started()
  drive(edit meter, steady(0, 20, 0, 0) + steady(21, 40, 1000, 0))
  drive(edit meter, interruption)
  drive(edit meter, steady(43, 46, 1000, 0) + steady(47, 120, 0, 0))
  expect ride_on(meter).bill.stretches.sum(part => part.millimeters) == 0
}

test "a slow logger's lasting jump is free, though it outvotes the two reports before it" {
  // The car could have gone 2.9 km since the last report that was trusted.
  (speed, length) = (each(0, 5), each(3..8))
  var meter = started()
  for tick in 0..20 {
    drive(edit meter, [East(tick * 20, tick * 20 * speed + 2600 * Int(6 <= tick < 6 + length))])
    measured = stretches_if_finished(meter).sum(part => part.millimeters)
    expect measured / 1000 <= tick * 20 * speed
  }
}

test "the way to the passenger is free, even if it was driven without signal" {
  var meter = Meter.new(tariff_of(town_json))
  drive(edit meter, steady(0, 50, 0, 13) + steady(300, 301, 4000, 13))
  meter.press(:start)
  drive(edit meter, steady(302, 311, 4026, 13))
  expect charges(meter) == [(:travel, 104)]
  expect ride_on(meter).first?.time == instant("2027-01-07T19:05:02Z")
}

test "reports that are sent again aren't charged again" {
  var meter = started()
  drive(edit meter, steady(0, 60, 0, 13) + steady(0, 81, 0, 13))
  expect charges(meter) == [(:travel, 1040)]
}

test "an earlier trip that's sent again isn't charged to this ride" {
  var meter = Meter.new(tariff_of(town_json))
  drive(edit meter, steady(0, 60, 0, 13))
  meter.press(:start)
  drive(edit meter, steady(0, 60, 0, 13))
  expect charges(meter).is_empty()
}

test "a requested stop is the waiting between its two keys" {
  var meter = started()
  drive(edit meter, steady(0, 20, 0, 0))
  meter.press(meter.stop_key())
  drive(edit meter, steady(21, 25, 0, 0))
  meter.press(meter.stop_key())
  drive(edit meter, steady(26, 30, 0, 0))
  meter.press(meter.stop_key())
  drive(edit meter, steady(31, 100, 0, 0))
  expect charges(meter) == [(:waiting, 20), (:stop(1), 5), (:waiting, 5), (:stop(2), 56)]
}

test "a stop may be marked while rolling up, and ends when the car drives off" {
  var meter = started()
  meter.press(meter.stop_key())
  drive(edit meter, steady(0, 20, 0, 13) + steady(21, 80, 260, 0))
  expect ride_on(meter).stops.is_open()
  drive(edit meter, steady(81, 100, 273, 13) + steady(101, 130, 520, 0))
  expect not ride_on(meter).stops.is_open()
  expect charges(meter) == [(:travel, 260), (:stop(1), 49), (:travel, 260), (:waiting, 16)]
}

test "a requested stop without signal is free" {
  var meter = started()
  meter.press(meter.stop_key())
  drive(edit meter, steady(0, 5, 0, 0) + steady(900, 905, 20, 0))
  expect ride_on(meter).bill.statement().total == 3.00
}

test "a stop without signal ends when the car drives off" {
  var meter = started()
  meter.press(meter.stop_key())
  drive(edit meter, steady(0, 5, 0, 0) + steady(900, 920, 0, 13) + steady(921, 980, 260, 0))
  expect charges(meter)[1..] == [(:travel, 260), (:waiting, 46)]
}

type StopSeconds = Int where 60 <= it <= 200

test "whatever part of a stop has no signal, the next red light isn't part of it" (
  length: StopSeconds,
  silence: (u8, u8),
) {
  stop = steady(5, length, 52, 0).filter(point => not (silence.0 <= point.second <= silence.1))
  var meter = started()
  meter.press(meter.stop_key())
  drive(edit meter, steady(0, 4, 0, 13) + stop)
  expect ride_on(meter).stops.is_open()
  drive(
    edit meter,
    steady(length + 1, length + 20, 65, 13) + steady(length + 21, length + 80, 312, 0),
  )
  expect not ride_on(meter).stops.is_open() and charges(meter).last()?.0 == :waiting
}

test "starting again during a ride loses nothing, and the next ride starts afresh" {
  var meter = started()
  drive(edit meter, steady(0, 21, 0, 13))
  meter.press(:start)
  expect charges(meter) == [(:travel, 260)]
  expect meter.finish()?.end_line == 22 and meter.finish() is none
  meter.press(:start)
  expect charges(meter).is_empty()
}

type MetersPerSecond = Int where -40 <= it <= 40
type JumpMeters = Int where 700 <= it <= 5_000_000

// The car's speed for 5 s, and how far off each false report is that comes in that time.
type Burst = List<(JumpMeters, Bool)> where it.size <= 4

test "a burst of jumps between two good reports changes no charge" (
  steps: List<(MetersPerSecond, Burst)>,
) {
  var clean = started(), second = 2, east = 1000
  drive(edit clean, steady(0, second, east, 0))
  var noisy = copy clean
  for (speed, burst) in steps {
    for index, (meters, is_west) in burst {
      drive(edit noisy, [
        East(second + index + 1, if is_west { east - meters } else { east + meters }),
      ])
    }

    (second, east) = (second + 5, east + speed * 5)
    drive(edit clean, [East(second, east)])
    drive(edit noisy, [East(second, east)])
    expect ride_on(noisy).bill.stretches == ride_on(clean).bill.stretches
  }

  expect ride_on(noisy).ignored_lines == steps.sum(((_, burst)) => burst.size)
  expect ride_on(noisy).used_lines == 3 + steps.size
}

type NearJumpMeters = Int where 300 <= it <= 1500
type Scatter = Int where -100 <= it <= 100
type Repeats = Int where 1 <= it <= 9

// Where a false report is: around the place that the signal jumped to, or 100 km away or more.
type FalsePlace = around(Scatter) | far_away(u16)

test "a parked car pays nothing for a jump of under 30 s, however its signal scatters there" (
  meters: NearJumpMeters,
  steps: List<(FalsePlace, Repeats)>,
) {
  places = steps.flat_map(((place, repeats)) => List.filled(repeats, match place {
    :around(scatter) => meters + scatter
    :far_away(further) => 100_000 + Int(further)
  }))

  var points = steady(0, 2, 0, 0) + [East(3, Int(meters))], meter = started()
  for east in places.first_items(29) { points.push(East(points.size, east)) }
  for point in points + steady(points.size, points.size + 2, 0, 0) {
    drive(edit meter, [point])
    expect stretches_if_finished(meter).sum(part => part.millimeters) == 0
  }

  // The signal is trusted again when it comes back.
  expect ride_on(meter).used_lines == 6 and ride_on(meter).ignored_lines == points.size - 3
}
