// Whole rides, from the lines of a file to the printed receipt. The journeys are made up here, so
// what really happened is known, and the receipt is judged by that and by its own figures.
import random
import time
import ./bill { Item, Statement }
import ./geo
import ./meter { Meter }
import ./receipt
import ./reports
import ./testing/equator { East }
import ./testing/logger { stamp_of }
import ./testing/receipts { check_arithmetic, fare_rows, units_where }
import ./testing/rides { drive, receipt_of, started }
import ./testing/tariffs { tariff_of, town_json }

type Seconds = Int where 40 <= it <= 150
type MetersPerSecond = Int where 8 <= it <= 30
type Interval = Int where 1 <= it <= 5

type Episode = moving(Seconds, MetersPerSecond) | tunnel(Seconds, MetersPerSecond) | parked(Seconds)

// What really happened on a drive due east that begins at 19:57, and what the receiver said.
type Journey {
  second: Int = 3420,
  east: Int = 0,
  parked_seconds: Int = 0,
  tunnel_meters: Int = 0,
  reports: List<East> = [],
}

// The signal is off by up to 20 m while the car is parked, and now and then by 80 km or more.
fn Journey.live(edit self, episode: Episode, interval: Interval, edit rng: random.Rng) {
  (seconds, speed) = match episode {
    :moving(seconds, speed) | :tunnel(seconds, speed) => (seconds, Int(speed))
    :parked(seconds) => (seconds, 0)
  }

  for elapsed in 0..seconds {
    @second += 1
    @east += speed
    if speed == 0 { @parked_seconds += 1 }
    if episode is :tunnel(_, _) and 15 <= elapsed < seconds - 15 {
      @tunnel_meters += speed
    } else if @second % interval == 0 {
      wander = if speed == 0 { rng.below(41) - 20 } else { 0 }
      jump = if elapsed / interval == 6 and rng.below(2) == 0 {
        80_000 + rng.below(900_000)
      } else {
        0
      }

      @reports.push(East(@second, @east + wander + jump))
    }
  }
}

test "a receipt is close to what really happened" (
  episodes: List<Episode>,
  interval: Interval,
  seed: u64,
) {
  var journey = Journey {}, rng = random.new(seed), running = Meter.new(tariff_of(town_json))
  taken = episodes.first_items(6)
  for episode in taken { journey.live(episode, interval, edit rng) }
  running.press(:start)
  drive(edit running, journey.reports)
  lines = receipt_of(running)
  check_arithmetic(lines)

  // At each end of the ride, up to an interval goes unreported, and the last report, which may
  // follow a rejected one, is never confirmed. Before each stop or gap, up to 50 m isn't settled as
  // travel.
  var unmeasured = 4 * interval * 30 + 50 * (taken.size + 1)
  var tunnels = taken.count(episode => episode is :tunnel(seconds, _) and seconds > 45)
  if taken.last() is some(:tunnel(length, speed)) and lines.any(line => line.contains("in doubt")) {
    unmeasured += length * speed
    tunnels -= 1
  }

  // Travel to and from a stop is measured between reports that may each be 20 m out.
  stops = taken.count(episode => episode is :parked(_))
  mismeasured = 40 * stops
  meters = units_where(lines, ["km"])
  expect journey.east - unmeasured <= meters <= journey.east + mismeasured

  // Braking may count as waiting. Up to 15 s at each end of a stop may count as travel, or be
  // unsettled, and so may two reports more.
  waited = units_where(lines, ["Waiting"])
  expect journey.parked_seconds - (30 + 4 * interval) * stops
    <= waited
    <= journey.parked_seconds + 10 * stops

  // Town is 1,112 m across, and the evening begins after three minutes.
  expect units_where(lines, ["Town", "km"]) <= 1112 + mismeasured
  expect units_where(lines, ["Waiting", "day"]) <= 180
  expect units_where(lines, ["Waiting", "evening"]) <= max(journey.second - 3600, 0)

  expect fare_rows(lines).count(row => row.has("Estimated")) >= tunnels
  expect units_where(lines, ["Estimated"])
    <= journey.tunnel_meters + 450 * taken.count(episode => episode is :tunnel(_, _))
}

type Event =
  | reports(count: u8, seconds_apart: Interval, meters_apart: i8)
  | leap(seconds: i16, meters: i16)
  | lone_report(meters_off: i8)
  | false_place(meters_off: i8)
  | damaged_line
  | start_key
  | stop_key

fn estimates_in(statement: Statement) -> Set<Item> {
  Set.of(statement.lines.map(line => line.item).filter(item => item.charge is :estimate(_, _)))
}

test "whatever happens, the settled fare never falls, adds up, and can be worked out again" (
  events: List<Event>,
) {
  var running = Meter.new(tariff_of(town_json)), file = "", second = 3500, east = 1000, fare = 0
  var shown: Statement? = none, began_at: reports.Report? = none
  for event in events.first_items(20) {
    var lines = List<Text>()
    match event {
      :reports(count, seconds_apart, meters_apart) => for _ in 0..count % 40 {
        (second, east) = (second + seconds_apart, east + meters_apart)
        lines.push(East(second, east).line())
      }
      :leap(seconds, meters) => (second, east) = (second + seconds, east + meters)
      :lone_report(meters_off) => {
        second += 20
        lines.push(East(second, east + Int(meters_off) * 3).line())
      }
      :false_place(meters_off) => for delay in [300, 1, 1] {
        second += delay
        lines.push(East(second, east + Int(meters_off) * 100).line())
      }
      :damaged_line => lines.push("2027-01-")
      :start_key => running.press(:start)
      :stop_key => running.press(running.stop_key())
    }

    for line in lines {
      file.add("{line}\n")
      running.read_line(line)
    }

    if running.ride is some(ride) {
      expect ride.bill.statement().total.units >= fare
      fare = ride.bill.statement().total.units
    }

    // The fare on the display only falls when an estimate is taken back, or the false place that
    // the ride began at.
    now = running.ride_so_far()?.bill.statement()
    first = running.ride_so_far()?.first
    if (shown, now) is (some(earlier), some(later)) and later.total < earlier.total {
      expect not estimates_in(later).has_all(estimates_in(earlier)) or first != began_at
    }

    (shown, began_at) = (now, first)
  }

  running.press(:start)
  finished = running.finish() else panic("there's no ride")
  printed = receipt.write(finished, running.tariff)
  check_arithmetic(printed)
  again = meter.meter_again(file, finished.key_lines(), finished.ride.extras, running.tariff)
    else panic("it's the same file")
  expect receipt.write(again, running.tariff) == printed
}

test "reports from anywhere, at any date, make a receipt that adds up" (
  visits: List<(reports.Instant, geo.Point)>,
) {
  var running = started(tariff_of(town_json.replace("UTC", "Pacific/Kiritimati")))
  for (at, place) in visits.first_items(8) {
    for later in [0, 15_000, 30_000] {
      stamp = stamp_of(min(at + later, time.max_millis))
      running.read_line("{stamp},{F64(place.latitude) / 1e7},{F64(place.longitude) / 1e7}")
    }
  }

  check_arithmetic(receipt_of(running))
}
