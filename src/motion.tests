import ./testing/equator { East, second_of, spot, steady, track }

fn legs_of(reports: [Report]) -> List<Leg> {
  var motion = Motion.new(reports[0], Thresholds {})
  reports[1..].flat_map(report => motion.add(report))
}

// Each run of legs of one kind, as its first second, its last second and its meters.
fn summary(points: [East]) -> List<(Kind, Int, Int, Int)> {
  var runs = List<(Kind, Int, Int, Int)>()
  for leg in legs_of(track(points)) {
    if runs.last()?.0 != leg.kind { runs.push((leg.kind, second_of(leg.from), 0, 0)) }
    edit run = runs[runs.size - 1]
    run.2 = second_of(leg.to)
    run.3 += (leg.distance + 500) / 1000
  }

  runs
}

test "a steady drive is all travel" {
  expect summary(steady(0, 101, 0, 13)) == [(:travel, 0, 100, 1300)]
}

test "under 12 km/h is waiting, and over it is travel" {
  expect summary(steady(0, 105, 0, 3)) == [(:waiting, 0, 91, 0)]
  expect summary(steady(0, 105, 0, 4)) == [(:travel, 0, 104, 416)]
}

test "under 12 km/h is waiting with a report every 10 s, too" {
  expect summary(List.filled_by(11, index => East(index * 10, index * 26)))
    == [(:waiting, 0, 90, 0)]
}

type Delay = Int where 1 <= it <= 60
type MetersPerSecond = Int where 0 <= it <= 8

test "a steady speed is waiting or travel by the 12 km/h rule, whenever its reports come" (
  speed: MetersPerSecond,
  delays: List<Delay>,
) {
  seconds = List.filled_by(delays.size + 1, count => delays[..count].sum(delay => Int(delay)))
  reports = track(seconds.map(second => East(second, second * speed)))
  var motion = Motion.new(reports[0], Thresholds { gap_after_seconds: 60 })
  legs = reports[1..].flat_map(report => motion.add(report))
  expect legs.all(leg => leg.kind == if speed * 36 < 120 { Kind.waiting } else { Kind.travel })

  // Only the last report, and under 15 s before it, may be unsettled.
  settled = legs.sum(leg => leg.to.time - leg.from.time) / 1000
  expect settled > (seconds.get(seconds.size - 2) else 0) - 15
}

test "a red light is waiting, between two stretches of travel" {
  points = steady(0, 20, 0, 13) + steady(21, 80, 260, 0) + steady(81, 101, 273, 13)
  expect summary(points) == [(:travel, 0, 20, 260), (:waiting, 20, 69, 0), (:travel, 69, 100, 260)]
}

test "wander is never distance and never moves a waiting car, even across gaps" (
  steps: List<(u8, i8, i8)>,
) {
  var reports = track([East(0, 0)])
  for (delay, east, north) in steps {
    time = reports[reports.size - 1].time + 100 + Int(delay) * 100
    reports.push(Report { line: reports.size + 1, time, place: spot(east % 18, north % 18) })
  }

  legs = legs_of(reports)
  expect legs.all(leg => leg.distance == 0 and leg.kind is :waiting | :gap)
  waits = legs.filter(leg => leg.kind is :waiting)
  expect Set.of(waits.flat_map(leg => [leg.from.place, leg.to.place])).size <= 1
}

test "one stray report isn't a departure, though a car could have made the trip" {
  points = [
    East(0, 0),
    East(5, 0),
    East(10, 200),
    East(15, 0),
    East(20, 0),
    East(25, 0),
    East(30, 0),
  ]
  expect summary(points) == [(:waiting, 0, 20, 0)]
}

test "a stray report while driving is left out" {
  points = [East(0, 0), East(5, 60), East(10, 320), East(15, 180), East(20, 240)]
  expect summary(points) == [(:travel, 0, 15, 180)]
}

test "a car that has pulled up is waiting, even if its signal drifts back the way it came" {
  points = [
    East(0, 0),
    East(5, 120),
    East(10, 115),
    East(15, 110),
    East(20, 105),
    East(25, 100),
    East(30, 95),
  ]
  expect summary(points) == [(:travel, 0, 5, 120), (:waiting, 5, 20, 0)]
}

test "a waiting car stays in one place" {
  points = List.filled_by(100, second => East(second, second % 2 * 40))
  expect Set.of(legs_of(track(points)).flat_map(leg => [leg.from.place, leg.to.place])).size == 1
}

test "a gap is its straight distance, and never waiting" {
  points = steady(0, 8, 0, 13) + steady(600, 605, 1104, 13)
  expect summary(points) == [(:travel, 0, 8, 104), (:gap, 8, 600, 1000), (:travel, 600, 604, 52)]
}

test "15 seconds without a report isn't a gap, and 16 is" {
  expect summary([East(0, 0), East(15, 0)]) == [(:waiting, 0, 15, 0)]
  expect summary([East(0, 0), East(16, 0)]) == [(:gap, 0, 16, 0)]
}

test "a stray report just before a gap adds nothing to it" {
  expect summary([East(0, 0), East(5, 200), East(100, 0)]) == [(:gap, 5, 100, 0)]
}

test "a jump that the filter came to believe has no distance" {
  expect summary([East(0, 0), East(1, 9000), East(2, 9000)]) == [(:jump, 0, 1, 0)]
}

test "quick reports can't add up to an impossible speed" {
  reports =
    List.filled_by(20, index => Report { line: index, time: index * 100, place: spot(index * 40) })
  legs = legs_of(reports)
  expect legs.size == 9 and legs.all(leg => leg.kind is :jump and leg.distance == 0)
}

// A report every 100 ms, from these meters east of the origin.
fn quick_track(places: [Int]) -> List<Report> {
  List.filled_by(places.size, line => Report { line, time: line * 100, place: spot(places[line]) })
}

test "a parked car's signal that slides 90 m in 0.2 s isn't travel" {
  legs = legs_of(quick_track(List.filled(200, 0) + [45, 90, 90, 45, 0, 0]))
  expect legs.sum(leg => leg.distance) == 0
}

// In 100 ms, that's over the top speed and under wander.
type Slide = Int where 6 <= it <= 49

test "however long a car has stood, a signal that slides away too fast is no distance" (
  standing: u8,
  slides: List<Slide>,
) {
  var places = List.filled(Int(standing) + 1, 0)
  for meters in slides { places.push(places[places.size - 1] + meters) }
  places.grow_by(200, places[places.size - 1])
  expect legs_of(quick_track(places)).sum(leg => leg.distance) == 0
}
