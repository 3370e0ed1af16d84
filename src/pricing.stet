// Finds the prices that apply to a leg.
import ./bill { Charge, Item, Stretch, billed_as }
import ./geo { Course }
import ./motion { Kind, Leg, measured_as }
import ./reports { Instant }
import ./schedule { Period }
import ./tariff { Area, Band, Tariff }

// Whether the stretches are in order, don't overlap, and keep to the leg's time.
pub spec fn fit_within(stretches: [Stretch], leg: Leg) -> Bool {
  (every stretch in stretches {
    leg.from.time <= stretch.start and stretch.end <= leg.to.time
  }) and every later in 1..stretches.size { stretches[later - 1].end <= stretches[later].start }
}

// Whether the item has the area's name, and the price that the area lists for its period.
spec fn is_listed_in(area: Area, item: Item) -> Bool {
  rates = if item.period is :evening { area.evening } else { area.day }
  item.zone == area.name
    and item.price
      == if item.charge is :waiting | :stop(_) { rates.per_minute } else { rates.per_km }
}

// Whether all of the stretch is in its period, and it's priced by the zone that its middle is in.
spec fn has_own_rate(stretch: Stretch, leg: Leg, tariff: Tariff) -> Bool {
  leg.from.time <= stretch.start
    and stretch.end <= leg.to.time
    and tariff.schedule.is_all_in(stretch.item.period, stretch.start, stretch.end)
    and is_listed_in(tariff.area_at(middle_of(stretch, leg)), stretch.item)
}

spec fn middle_of(stretch: Stretch, leg: Leg) -> geo.Point {
  require leg.from.time <= stretch.start and stretch.end <= leg.to.time

  Course {
    from: leg.from.place,
    to: leg.to.place,
    steps: (leg.to.time - leg.from.time) * 2,
  }.point_at(stretch.start + stretch.end - 2 * leg.from.time)
}

// `stop` is the number of the requested stop that the leg is in, if any.
pub fn price(leg: Leg, stop: Int?, tariff: Tariff) -> List<Stretch> {
  claim fit_within(result, leg)
  claim if leg.kind is :jump { result.is_empty() }

  // Cutting a leg up neither adds distance or time nor loses any.
  claim if leg.kind is not :jump { result.sum(stretch => stretch.millimeters) == leg.distance }
  claim every kind: Kind {
    if kind is not :jump { billed_as(kind, result) == measured_as(kind, [leg]) }
  }

  // Only waiting is charged by time, and all of a gap is marked as an estimate.
  claim every stretch in result {
    (stretch.item.charge is :waiting | :stop(_)) == (leg.kind is :waiting)
      and (stretch.item.charge is :estimate(_, _)) == (leg.kind is :gap)
      and stretch.is_named_right()
  }

  claim if leg.kind is not :gap {
    every stretch in result { has_own_rate(stretch, leg, tariff) }
  }

  // A gap gets one of the prices along it, and none of them is lower.
  claim if leg.kind is :gap {
    result is [stretch]
      and (any band in bands_across(leg, tariff) { stretch.item.price == band.rates.per_km })
      and every band in bands_across(leg, tariff) { stretch.item.price <= band.rates.per_km }
  }

  match leg.kind {
    :travel => split(leg, :travel, tariff)
    :waiting => split(leg, if stop is some(number) { :stop(number) } else { :waiting }, tariff)
    :gap => [estimate(leg, bands_across(leg, tariff))]
    :jump => []
  }
}

// The leg as a straight line at a steady speed, with a step for each millisecond.
fn course_of(leg: Leg) -> Course {
  Course { from: leg.from.place, to: leg.to.place, steps: leg.to.time - leg.from.time }
}

fn item_in(band: Band, charge: Charge) -> Item {
  price = if charge.is_by_distance() { band.rates.per_km } else { band.rates.per_minute }
  Item { charge, zone: band.zone, period: band.period, price }
}

// Cuts the leg wherever it crosses a border or the period changes.
fn split(leg: Leg, charge: Charge, tariff: Tariff) -> List<Stretch> {
  claim fit_within(result, leg)
  claim result.sum(stretch => stretch.millimeters) == leg.distance
  claim result.sum(stretch => stretch.end - stretch.start) == leg.to.time - leg.from.time
  claim every stretch in result { stretch.item.charge == charge }
  claim every stretch in result { has_own_rate(stretch, leg, tariff) }

  var stretches = List<Stretch>(), start = leg.from.time
  instants = cuts(leg, tariff)
  for index, cut in instants {
    invariant every stretch in stretches { has_own_rate(stretch, leg, tariff) }
    invariant every done in 0..index { instants[done] <= start or instants[done] >= leg.to.time }
    invariant stretches.sum(stretch => stretch.millimeters) == covered_by(leg, start)
    invariant stretches.sum(stretch => stretch.end - stretch.start) == start - leg.from.time
    invariant fit_within(stretches, leg) and every stretch in stretches { stretch.end <= start }

    if start < cut < leg.to.time {
      proof is_one_period(tariff, start, cut)
      stretches.push(part_of(leg, start, cut, charge, tariff))
      start = cut
    }
  }

  proof is_one_period(tariff, start, leg.to.time)
  stretches.push(part_of(leg, start, leg.to.time, charge, tariff))
  stretches
}

spec fn changes_period(tariff: Tariff, at: Instant) -> Bool {
  opaque
  Instant.of(at - 1) is some(before)
    and tariff.schedule.period_at(before) != tariff.schedule.period_at(at)
}

// In order. They may repeat, or be at an end of the leg.
fn cuts(leg: Leg, tariff: Tariff) -> List<Int> {
  claim result.is_sorted()
  claim every at in leg.from.time + 1..leg.to.time {
    if changes_period(tariff, at) { result.has(at) }
  }

  var instants = tariff.border_crossings(course_of(leg)).map(step => leg.from.time + step)
  var since = leg.from.time
  while tariff.schedule.next_period_change(since, leg.to.time) is some(change) {
    invariant every at in leg.from.time + 1..=since {
      if changes_period(tariff, at) { instants.has(at) }
    }

    instants.push(change)
    since = change
  }

  instants.sorted()
}

fn part_of(leg: Leg, start: Instant, end: Instant, charge: Charge, tariff: Tariff) -> Stretch {
  require leg.from.time <= start < end <= leg.to.time
  proved require tariff.schedule.is_all_in(tariff.schedule.period_at(start), start, end)
  claim has_own_rate(result, leg, tariff)

  zone = area_between(course_of(leg), start - leg.from.time, end - leg.from.time, tariff)
  item = item_in(zone.band(tariff.schedule.period_at(start)), charge)
  Stretch { item, start, end, millimeters: covered_by(leg, end) - covered_by(leg, start) }
}

// The area that's halfway between two steps. Each step is halved, so that there's such a place
// even when they're next to each other.
fn area_between(course: Course, first: Int, last: Int, tariff: Tariff) -> Area {
  tariff.area_at(Course { ..course, steps: course.steps * 2 }.point_at(first + last))
}

fn covered_by(leg: Leg, at: Instant) -> Int {
  require leg.from.time <= at <= leg.to.time

  leg.distance.mul_div(at - leg.from.time, leg.to.time - leg.from.time, :floor) else never
}

// Each zone that the straight line passes through, in each period that the leg's time touches.
fn bands_across(leg: Leg, tariff: Tariff) -> List<Band> {
  var periods: List<Period> = [tariff.schedule.period_at(leg.from.time)]
  if tariff.schedule.next_period_change(leg.from.time, leg.to.time) is some(change) {
    periods.push(tariff.schedule.period_at(change))
  }

  course = course_of(leg)
  var steps = (tariff.border_crossings(course) + [0, course.steps]).sorted()
  steps.dedup()
  var bands = List<Band>()
  for index in 1..steps.size {
    area = area_between(course, steps[index - 1], steps[index], tariff)
    for period in periods { bands.push(area.band(period)) }
  }

  bands
}

// Nobody knows where or when the car moved during a gap, so the passenger gets the lowest price.
fn estimate(leg: Leg, bands: [Band]) -> Stretch {
  claim every band in bands { result.item.price <= band.rates.per_km }

  cheapest = bands.min_by(band => band.rates.per_km.units) else panic("a line is in some zone")
  Stretch {
    item: item_in(cheapest, :estimate(leg.from.time, leg.to.time)),
    start: leg.from.time,
    end: leg.to.time,
    millimeters: leg.distance,
  }
}

proof fn is_one_period(tariff: Tariff, start: Instant, end: Instant) {
  require every at in start + 1..end { not changes_period(tariff, at) }
  claim tariff.schedule.is_all_in(tariff.schedule.period_at(start), start, end)
  decreases end - start

  if start + 1 < end { is_one_period(tariff, start, end - 1) }
}
