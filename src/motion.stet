// Turns trusted reports into legs, each of which is one of travel, waiting, a gap or a jump.
//
// Time is settled up to an anchor. A car that gets further from the anchor than a signal can wander
// has traveled there. If it doesn't do so in time it was waiting, and the anchor moves up.
import ./geo { Millimeters, Point }
import ./reports { Report }
import ./thresholds { Thresholds }

pub type Kind = travel | waiting | gap | jump

// `distance` is what may be charged for.
pub data Leg { kind: Kind, from: Report, to: Report, distance: Millimeters = 0 }
  where from.time < to.time

pub type Motion {
  // The anchor, and then the reports since that stayed near it.
  nearby: List<Report>,
  // The latest report, if it left the anchor. It may be a stray, so it waits for the next one.
  departure: Report? = none,
  // Where the car is waiting. This holds still, so that wander can't carry it over a zone's border.
  resting_place: Point? = none,
} where nearby.size > 0

pub fn Motion.new(first: Report) -> Motion { Motion { nearby: [first] } }

fn Motion.anchor(self) -> Report { @nearby[0] }

fn Motion.last_nearby(self) -> Report { @nearby[@nearby.size - 1] }

pub fn Motion.latest(self) -> Report { @departure else @last_nearby() }

// Returns the legs that this report settles. What's still unsettled at a gap or a jump is in no
// leg, and so is free.
pub fn Motion.add(edit self, report: Report, limits: Thresholds) -> List<Leg> {
  require report.time > @latest().time

  previous = @latest()
  if not limits.can_follow(previous, report) {
    self = Motion.new(report)
    return [Leg { kind: :jump, from: previous, to: report }]
  }

  var legs = List<Leg>()
  if @settle_departure(report, limits) is some(leg) { legs.push(leg) }

  if limits.is_gap(previous, report) {
    legs.push(gap_leg(previous, @last_nearby(), report, limits))
    self = Motion.new(report)
  } else if limits.is_wander(geo.distance(@anchor().place, report.place)) {
    @nearby.push(report)
    while @settle_waiting(limits) is some(leg) { legs.push(leg) }
  } else {
    @departure = report
  }

  legs
}

// A departure was real if the next report is no nearer to the anchor.
fn Motion.settle_departure(edit self, next: Report, limits: Thresholds) -> Leg? {
  to = try @departure.take()
  from = @anchor()
  distance = geo.distance(from.place, to.place)
  if geo.distance(from.place, next.place) < distance { return none }

  self = Motion.new(to)
  if not limits.is_drivable(distance, from, to) { return Leg { kind: :jump, from, to } }
  Leg { kind: :travel, from, to, distance }
}

fn Motion.settle_waiting(edit self, limits: Thresholds) -> Leg? {
  from = @anchor()
  now = @last_nearby()
  if now.time - from.time < limits.waiting_after_seconds * 1000 { return none }

  place = match @resting_place {
    some(rest) if limits.is_wander(geo.distance(rest, now.place)) => rest
    else => now.place
  }

  @resting_place = place
  _ = @nearby.remove(0)
  Leg { kind: :waiting, from: Report { ..from, place }, to: Report { ..@anchor(), place } }
}

// `from` may have been a stray, so the gap is no longer than it is from `last_sure` either.
fn gap_leg(from: Report, last_sure: Report, to: Report, limits: Thresholds) -> Leg {
  straight = min(geo.distance(from.place, to.place), geo.distance(last_sure.place, to.place))
  Leg { kind: :gap, from, to, distance: if limits.is_wander(straight) { 0 } else { straight } }
}
