// Rides with a requested stop that no key ends.
import ./bill { Charge }
import ./meter { Meter }
import ./tariff { Tariff }
import ./testing/berlin { North, berlin_start, stop_and_go, with_gap }
import ./testing/receipts { table_in }
import ./testing/rides { receipt_of, started, stretches_if_finished }
import ./testing/tariffs { demo_json, full_json, tariff_of }

fn with_stop_key(points: [North], key: Int, prices: Tariff = tariff_of(full_json)) -> Meter {
  var running = started(prices)
  for index, point in points {
    if index == key { running.press(running.stop_key()) }
    running.read_line(point.line())
  }

  running
}

// The rows for time, and the total.
fn time_rows(changes: [Int], key: Int) -> List<Text> {
  running = with_stop_key(stop_and_go(4600, changes), key)
  table_in(receipt_of(running)).filter(row => row.contains("/min") or row.starts_with("Total"))
}

test "a stop that's marked late in a wait ends when the car drives off" {
  (changes, key) = each(
    ([100, 220, 520, 820, 920], 211),
    ([100, 220, 520, 820, 920], 221),
    ([100, 220, 520, 820, 920], 230),
    ([100, 220, 240, 540, 920], 216),
  )
  expect time_rows(changes, key)
    == ["Waiting Suburbs day 6 min 40 s × 0.40/min 2.66", "Total EUR 12.00"]
}

test "a stop may be marked just before pulling up" {
  expect time_rows([100, 220, 520, 820, 920], 81) == [
    "Stop 1 Suburbs day 1 min 50 s × 0.40/min 0.73",
    "Waiting Suburbs day 4 min 50 s × 0.40/min 1.93",
    "Total EUR 12.73",
  ]
}

test "a stop that's too short to be a wait ends by itself" {
  expect time_rows([100, 110, 410, 710, 810], 101)
    == ["Waiting Suburbs day 4 min 50 s × 0.40/min 1.93", "Total EUR 12.00"]
}

// The first and last second of each stretch that has this charge.
fn spans_of(charge: Charge, running: Meter) -> List<(Int, Int)> {
  stretches_if_finished(running)
    .filter(part => part.item.charge == charge)
    .map(part => ((part.start - berlin_start) / 1000, (part.end - berlin_start) / 1000))
}

type DriveSeconds = Int where 10 <= it <= 70
type WaitSeconds = Int where 20 <= it <= 40

// Each drive may have a tunnel, and ends in a wait.
type Stages = List<(DriveSeconds, Bool, WaitSeconds)> where 1 <= it.size <= 3

test "a stop is the rest of the wait at its key, or else the next one if that's under 500 m on" (
  stages: Stages,
  keys: [u8; 6],
) {
  var changes = List<Int>(), tunnels = List<(Int, Int)>(), now = 0
  for (driving, has_tunnel, waiting) in stages {
    if has_tunnel and driving >= 35 { tunnels.push((now + 8, now + driving - 8)) }
    changes.extend([now + driving, now + driving + waiting])
    now += driving + waiting
  }

  route = stop_and_go(4000, changes)
  var points = copy route
  for (from, to) in tunnels { points = with_gap(points, from, to) }
  waits = spans_of(:waiting, with_stop_key(points, points.size))
  expect waits.size == stages.size

  for key in keys.map(drawn => 1 + Int(drawn) % (points.size - 1)) {
    North { second: pressed_at, steps: north, .. } = points[key - 1]

    // A step north is 11.1 m. The car has left a place after 5 steps, and gone 500 m after 45.
    steps_to = waits.map(((_, end)) => route[end].steps - north)
    next = steps_to.find_where(steps => steps > -5) else panic("the ride ends in a wait")
    (start, end) = (max(waits[next].0, pressed_at), waits[next].1)
    expected: List<(Int, Int)> = if steps_to[next] < 45 and start < end {
      [(start, end)]
    } else {
      []
    }

    expect spans_of(:stop(1), with_stop_key(points, key)) == expected
  }
}

test "the 500 m are measured from the key to where the car comes to rest" {
  arrival = each(100..105)
  expect time_rows([arrival, 220], arrival - 43)[0].starts_with("Stop 1")
  expect time_rows([arrival, 220], arrival - 44)[0].starts_with("Waiting")
}

test "the 500 m include a tunnel, and the few meters from the key to its mouth" {
  points = with_gap(stop_and_go(4600, [97, 160]), 55, 89)
  expect spans_of(:stop(1), with_stop_key(points, 53)).is_empty()
  expect spans_of(:stop(1), with_stop_key(points, 54)).size == 1
}

test "the 500 m leave out a jump" {
  var points = stop_and_go(4000, [100, 220])
  for edit point in points[90..] { point.steps += 200 }
  running = with_stop_key(points, 81, tariff_of(demo_json))
  lines = receipt_of(running)
  expect table_in(lines)[1..] == [
    "Travel Suburbs day 1.056 km × 1.80/km 1.90",
    "Stop 1 Suburbs day 1 min 46 s × 0.40/min 0.70",
    "Total EUR 6.50",
  ]
  expect lines.has("The signal jumped 2.235 km at 12:01:30. That's not charged.")
}
