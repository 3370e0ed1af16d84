// Finds the prices that apply to a leg.
import ./bill { Charge, Item, Stretch }
import ./geo { Course }
import ./motion { Leg }
import ./reports { Instant }
import ./tariff { Area, Band, Period, Tariff }

// Whether the stretches are in order, don't overlap, and keep to the leg's time.
pub spec fn fit_within(stretches: [Stretch], leg: Leg) -> Bool {
  (every stretch in stretches {
    leg.from.time <= stretch.start and stretch.end <= leg.to.time
  }) and every later in 1..stretches.size { stretches[later - 1].end <= stretches[later].start }
}

// `stop` is the number of the requested stop that the leg is in, if any.
pub fn price(leg: Leg, stop: Int?, tariff: Tariff) -> List<Stretch> {
  claim fit_within(result, leg)
  claim if leg.kind is :jump { result.is_empty() }

  // Cutting a leg up neither adds distance nor loses any.
  claim if leg.kind is not :jump { result.sum(stretch => stretch.millimeters) == leg.distance }

  // Only waiting is charged by time, and all of a gap is marked as an estimate.
  claim every stretch in result {
    (stretch.item.charge is :waiting | :stop(_)) == (leg.kind is :waiting)
      and (stretch.item.charge is :estimate(_, _)) == (leg.kind is :gap)
  }

  match leg.kind {
    :travel => split(leg, :travel, tariff)
    :waiting => split(leg, if stop is some(number) { :stop(number) } else { :waiting }, tariff)
    :gap => [estimate(leg, bands_across(leg, tariff))]
    :jump => []
  }
}

// The leg as a straight line at a steady speed, with a step for each millisecond.
fn course_of(leg: Leg) -> Course {
  Course { from: leg.from.place, to: leg.to.place, steps: leg.to.time - leg.from.time }
}

fn item_in(band: Band, charge: Charge) -> Item {
  price = if charge.is_by_distance() { band.rates.per_km } else { band.rates.per_minute }
  Item { charge, zone: band.zone, period: band.period, price }
}

// Cuts the leg wherever it crosses a border or the period changes.
fn split(leg: Leg, charge: Charge, tariff: Tariff) -> List<Stretch> {
  claim fit_within(result, leg)
  claim result.sum(stretch => stretch.millimeters) == leg.distance
  claim every stretch in result { stretch.item.charge == charge }

  var stretches = List<Stretch>(), start = leg.from.time
  for cut in cuts(leg, tariff) {
    invariant stretches.sum(stretch => stretch.millimeters) == covered_by(leg, start)

    if start < cut < leg.to.time {
      stretches.push(part_of(leg, start, cut, charge, tariff))
      start = cut
    }
  }

  stretches.push(part_of(leg, start, leg.to.time, charge, tariff))
  stretches
}

// In order. They may repeat, or be at an end of the leg.
fn cuts(leg: Leg, tariff: Tariff) -> List<Int> {
  var instants = tariff.border_crossings(course_of(leg)).map(step => leg.from.time + step)
  var since = leg.from.time
  while tariff.next_period_change(since, leg.to.time) is some(change) {
    instants.push(change)
    since = change
  }

  instants.sorted()
}

fn part_of(leg: Leg, start: Instant, end: Instant, charge: Charge, tariff: Tariff) -> Stretch {
  require leg.from.time <= start < end <= leg.to.time

  zone = area_between(course_of(leg), start - leg.from.time, end - leg.from.time, tariff)
  item = item_in(zone.band(tariff.period_at(start)), charge)
  Stretch { item, start, end, millimeters: covered_by(leg, end) - covered_by(leg, start) }
}

// The area that's halfway between two steps. Each step is halved, so that there's such a place
// even when they're next to each other.
fn area_between(course: Course, first: Int, last: Int, tariff: Tariff) -> Area {
  tariff.area_at(Course { ..course, steps: course.steps * 2 }.point_at(first + last))
}

fn covered_by(leg: Leg, at: Instant) -> Int {
  require leg.from.time <= at <= leg.to.time

  leg.distance.mul_div(at - leg.from.time, leg.to.time - leg.from.time, :floor) else never
}

// Each zone that the straight line passes through, in each period that the leg's time touches.
fn bands_across(leg: Leg, tariff: Tariff) -> List<Band> {
  var periods: List<Period> = [tariff.period_at(leg.from.time)]
  if tariff.next_period_change(leg.from.time, leg.to.time) is some(change) {
    periods.push(tariff.period_at(change))
  }

  course = course_of(leg)
  var steps = (tariff.border_crossings(course) + [0, course.steps]).sorted()
  steps.dedup()
  var bands = List<Band>()
  for index in 1..steps.size {
    area = area_between(course, steps[index - 1], steps[index], tariff)
    for period in periods { bands.push(area.band(period)) }
  }

  bands
}

// Nobody knows where or when the car moved during a gap, so the passenger gets the lowest price.
fn estimate(leg: Leg, bands: [Band]) -> Stretch {
  claim every band in bands { result.item.price <= band.rates.per_km }

  cheapest = bands.min_by(band => band.rates.per_km.units) else panic("a line is in some zone")
  Stretch {
    item: item_in(cheapest, :estimate(leg.from.time, leg.to.time)),
    start: leg.from.time,
    end: leg.to.time,
    millimeters: leg.distance,
  }
}
