// Rides in which a gap ends at a place where the car isn't, and the signal then jumps back.
import ./meter { Meter }
import ./testing/berlin { North, every_5s }
import ./testing/equator { East, steady }
import ./testing/receipts { fare_of }
import ./testing/rides { drive, receipt_for, started, stretches_if_finished }
import ./testing/tariffs { tariff_of, town_json }

// A parked car's signal comes back 20 km off after ten minutes, and stays there up to `last`.
fn parked_with_false_place(last: Int, end: Int) -> List<Text> {
  receipt_for(every_5s(0, 60, 0) + every_5s(660, last, 1800) + every_5s(last + 5, end, 0))
}

test "a parked car doesn't pay for the way to a false place" {
  lines = parked_with_false_place(670, 735)
  expect fare_of(lines) == [
    "Waiting Suburbs day 1 min 40 s × 0.40/min 0.66",
    "Estimated *1 Suburbs day 0.000 km × 1.80/km 0.00",
    "Total EUR 4.56",
  ]
  expect lines.has("*1 No signal from 12:01:00 to 12:11:15: no movement.")
  expect lines.has("Requested stops: 0. Positions used: 29, rejected: 0.")
}

test "a gap is free while the jump back is in doubt" {
  expect fare_of(parked_with_false_place(670, 685))
    == ["Waiting Suburbs day 0 min 50 s × 0.40/min 0.33", "Total EUR 4.23"]
}

test "a false place is believed once it has lasted 30 s" {
  expect parked_with_false_place(685, 735).has("Total EUR 4.46")
  expect parked_with_false_place(690, 735).has("Total EUR 40.58")
}

test "a moving car's gap runs on to where the signal landed" {
  lines =
    receipt_for(every_5s(0, 30, 0, 5) + every_5s(90, 100, 190, 5) + every_5s(105, 150, 105, 5))
  expect fare_of(lines) == [
    "Travel Suburbs day 0.778 km × 1.80/km 1.40",
    "Estimated *1 Suburbs day 0.833 km × 1.80/km 1.49",
    "Total EUR 6.79",
  ]
  expect lines.has("*1 No signal from 12:00:30 to 12:01:45: 0.833 km in a straight line.")
}

fn through_tunnel() -> List<North> { every_5s(0, 30, 0, 5) + every_5s(90, 100, 90, 5) }

test "a ride that finishes just after a tunnel pays for it, unless the signal jumps back" {
  // Neither a jump onward nor a late line from before the tunnel is a jump back.
  doubted: List<North> = each([], [North(105, 900)], [North(30, 30)])
  expect fare_of(receipt_for(through_tunnel() + doubted)) == [
    "Travel Suburbs day 0.389 km × 1.80/km 0.70",
    "Estimated *1 Suburbs day 0.667 km × 1.80/km 1.20",
    "Total EUR 5.80",
  ]
}

test "a jump back that's rejected changes nothing" {
  expect fare_of(receipt_for(through_tunnel() + [North(105, 0)] + every_5s(110, 150, 110, 5))) == [
    "Travel Suburbs day 0.945 km × 1.80/km 1.70",
    "Estimated *1 Suburbs day 0.667 km × 1.80/km 1.20",
    "Total EUR 6.80",
  ]
}

test "the rule for one stray doesn't cut a false place short" {
  // The first report is 222 m further out than the rest, and counts toward the 30 s.
  far = every_5s(0, 60, 0) + [North(660, 1820)]
  expect receipt_for(far + every_5s(665, 685, 1800) + every_5s(690, 735, 0)).has("Total EUR 4.46")
  expect receipt_for(far + every_5s(665, 690, 1800) + every_5s(695, 735, 0))
    .has("*1 No signal from 12:01:00 to 12:11:05: 20.015 km in a straight line.")
}

test "a false place doesn't make a stray of the good report before it" {
  points = every_5s(0, 60, 0) + [North(200, 270)] + every_5s(300, 320, 0) + every_5s(325, 360, 270)
  expect receipt_for(points).filter(line => line.starts_with("*")) == [
    "*1 No signal from 12:01:00 to 12:03:20: 3.002 km in a straight line.",
    "*2 No signal from 12:03:20 to 12:05:25: no movement.",
  ]
}

test "a stray on either side of a false place is left out too" {
  away =
    each([North(600, 1900)] + every_5s(660, 670, 1800), every_5s(660, 670, 1800) + [North(675, 20)])
  expect fare_of(receipt_for(every_5s(0, 60, 0) + away + every_5s(680, 740, 0)))
    == fare_of(parked_with_false_place(670, 735))
}

test "a jump back counts from a false place's last report, though that's still in doubt" {
  // From the second report, there was time to drive the 500 m back.
  points = every_5s(0, 60, 0)
    + [North(200, 45), North(201, 45), North(220, 45)]
    + every_5s(221, each(221, 281), 0)
  expect not fare_of(receipt_for(points)).any(line => line.contains("0.500 km"))
}

type MetersPerSecond = Int where -20 <= it <= 20
type GapSeconds = Int where 200 <= it <= 3000

// A delay of over 15 s is another gap.
type Delay = Int where 1 <= it <= 20

// Reports that last under 30 s from `start`.
fn brief_run(start: Int, east: Int, speed: MetersPerSecond, delays: [Delay]) -> List<East> {
  var points: List<East> = [East(start, east)], elapsed = 0
  for delay in delays {
    elapsed = min(elapsed + delay, 29)
    points.push_unique(East(start + elapsed, east + elapsed * speed))
  }

  points
}

test "from the jump back on, a false place costs the same as if the signal had stayed away" (
  speed: MetersPerSecond,
  gap: GapSeconds,
  drift: MetersPerSecond,
  delays: List<Delay>,
  jump_delay: Delay,
  starts_in_gap: Bool,
  stumbles: Bool,
) {
  var clean = Meter.new(tariff_of(town_json))
  if not starts_in_gap { clean.press(:start) }
  drive(edit clean, steady(-30, 0, -30 * speed, speed))
  clean.press(:start)
  before_gap = stretches_if_finished(clean)

  var misled = copy clean
  false_place = brief_run(gap, gap * 40, drift, delays)
  drive(edit misled, false_place)

  landed = false_place[false_place.size - 1].second + jump_delay
  var rest = steady(landed, landed + 40, landed * speed, speed)
  if stumbles { (rest[1].meters, rest[2].meters) = (900_000, -900_000) }
  for point in rest {
    drive(edit clean, [point])
    drive(edit misled, [point])
    due = if misled.filter.is_in_doubt() { before_gap } else { stretches_if_finished(clean) }
    expect stretches_if_finished(misled) == due
  }

  expect not misled.filter.is_in_doubt()
}

test "a tunnel is paid for, whatever jump back is rejected after it" (
  gap: GapSeconds,
  speed: MetersPerSecond,
  delays: List<Delay>,
) {
  var clean = started()
  after = brief_run(gap + 2, gap * 20, speed, delays.filter(delay => delay <= 15))
  drive(edit clean, steady(-2, 0, 0, 0) + steady(gap, gap + 1, gap * 20, 0) + after)
  expect stretches_if_finished(clean).first() is some(tunnel)
    and (tunnel.millimeters + 500) / 1000 == gap * 20

  var noisy = copy clean
  East { second, meters, .. } = after[after.size - 1]
  drive(edit noisy, steady(second + 1, second + each(1, 14), 0, 0))
  for point in steady(second + 15, second + 50, meters, speed) {
    drive(edit clean, [point])
    drive(edit noisy, [point])
    expect stretches_if_finished(noisy) == stretches_if_finished(clean)
  }
}
