// Turns trusted reports into legs, each of which is one of travel, waiting, a gap or a jump.
//
// Time is settled up to an anchor. A car that gets further from the anchor than a signal can wander
// has traveled there. If it doesn't do so in time it was waiting, and the anchor moves up.
import ./geo { Millimeters, Point }
import ./reports { Report }
import ./thresholds { Thresholds }

pub type Kind = travel | waiting | gap | jump

// `distance` is what may be charged for.
pub data Leg { kind: Kind, from: Report, to: Report, distance: Millimeters = 0 }
  where from.time < to.time

pub type Motion {
  pub readonly limits: Thresholds,
  // The anchor, and then the reports since that stayed near it.
  nearby: List<Report>,
  // The latest report, if it left the anchor. It may be a stray, so it waits for the next one.
  departure: Report? = none,
  // Where the car is waiting. This holds still, so that wander can't carry it over a zone's border.
  resting_place: Point? = none,
  // Whether the latest leg had a distance.
  is_under_way: Bool = false,
  // Every report that it has been given, and every leg that it has returned.
  pub readonly track: ProofOnly<List<Report>>,
  pub readonly legs: ProofOnly<List<Leg>> = proof_only([]),
} where nearby.size > 0
  claim every later in 0..@nearby.size {
    every earlier in 0..later { @nearby[earlier].time < @nearby[later].time }
  }
  claim if @departure is some(away) {
    away.time > @nearby[@nearby.size - 1].time
      and not @limits.is_wander(geo.distance(@nearby[0].place, away.place))
  }
  claim every report in @nearby { @track.has(report) }
  claim if @departure is some(away) { @track.has(away) }
  claim every leg in @legs { is_fair_on(@track, leg, @limits) }

// Whether the legs are in order, don't overlap, and keep to the time from `start` to `end`.
pub spec fn are_in_order(legs: [Leg], start: Int, end: Int) -> Bool {
  start <= end
    and (every leg in legs { start <= leg.from.time and leg.to.time <= end })
    and every later in 1..legs.size { legs[later - 1].to.time <= legs[later].from.time }
}

// A leg that has a distance is travel or a gap. The distance is no more than the straight one, no
// less than a parked car's signal could explain, and possible at the top speed. Travel is at least
// as fast as the speed below which a car is waiting.
spec fn has_fair_distance(leg: Leg, limits: Thresholds) -> Bool {
  ms_per_hour = 3_600_000
  if leg.distance > 0 {
    (leg.kind is :travel | :gap)
      and limits.wander_meters * 1000 <= leg.distance <= geo.distance(leg.from.place, leg.to.place)
      and leg.distance * ms_per_hour
        <= limits.top_speed_kmh * 1_000_000 * (leg.to.time - leg.from.time)
      and if leg.kind is :travel {
        leg.distance * limits.waiting_after_seconds
          >= limits.wander_meters * (leg.to.time - leg.from.time)
      }
  }
}

spec fn is_fair_on(track: [Report], leg: Leg, limits: Thresholds) -> Bool {
  has_fair_distance(leg, limits)
    and if leg.distance > 0 { track.has(leg.from) and track.has(leg.to) }
}

// The milliseconds of the waiting legs, or the millimeters of those of another kind.
pub spec fn measured_as(kind: Kind, legs: [Leg]) -> Int {
  legs.sum(leg => if leg.kind == kind { leg.quantity() } else { 0 })
}

spec fn Leg.quantity(self) -> Int {
  if @kind is :waiting { @to.time - @from.time } else { @distance }
}

pub fn Motion.new(first: Report, limits: Thresholds) -> Motion {
  Motion { limits, nearby: [first], track: proof_only([first]) }
}

fn Motion.anchor_at(edit self, report: Report) {
  proved require @track.has(report)

  resting_place = @resting_place_near(report)
  self = Motion { limits: @limits, nearby: [report], resting_place, track: @track, legs: @legs }
}

fn Motion.resting_place_near(self, report: Report) -> Point? {
  rest = try @resting_place
  if @limits.is_wander(geo.distance(rest, report.place)) { rest } else { none }
}

pub fn Motion.anchor(self) -> Report { @nearby[0] }

fn Motion.last_nearby(self) -> Report { @nearby[@nearby.size - 1] }

pub fn Motion.latest(self) -> Report { @departure else @last_nearby() }

// Where the car is taken to be. A waiting one stays where it came to rest.
pub fn Motion.place(self) -> Point { @resting_place_near(@latest()) else @latest().place }

// Returns the legs that this report settles. What's still unsettled at a gap or a jump is in no
// leg, and so is free. If the report ends a gap, that's no longer than `gap_limit`.
pub fn Motion.add(edit self, report: Report, gap_limit: Millimeters? = none) -> List<Leg> {
  require report.time > @latest().time
  claim @latest() == report and @track == old @track + [report] and @limits == old @limits
  claim @legs == old @legs + result
  claim are_in_order(result, (old self).anchor().time, @anchor().time)
  claim every leg in result { has_fair_distance(leg, @limits) }

  // The time without signal is one gap or jump, and no other leg can take any of it, now or later.
  claim if report.time - (old self).latest().time > @limits.gap_after_seconds * 1000 {
    @anchor() == report
      and result.last() is some(last)
      and (last.kind is :gap | :jump)
      and last.from == (old self).latest()
      and last.to == report
  }

  @track = proof_only(@track + [report])
  previous = @latest()
  if not @limits.can_follow(previous, report) {
    jump = Leg { kind: :jump, from: previous, to: report }
    @anchor_at(report)
    @legs = proof_only(@legs + [jump])
    return [jump]
  }

  // A car can go anywhere in a gap, so the far side can't show that it had set off before it.
  if @limits.is_gap(previous, report) and not @is_under_way { @departure = none }

  var legs = List<Leg>()
  if @settle_departure(report) is some(leg) { legs.push(leg) }

  if @limits.is_gap(previous, report) {
    legs.push(gap_leg(previous, @last_nearby(), report, gap_limit, @limits))
    @anchor_at(report)
  } else {
    legs.append(@follow(report))
  }

  if legs.last() is some(last) { @is_under_way = last.distance > 0 }
  @legs = proof_only(@legs + legs)
  legs
}

// Settles all that was waiting, by a report with no gap before it. The report then is either near
// the anchor, or the departure.
fn Motion.follow(edit self, report: Report) -> List<Leg> {
  proved require @departure is none and report.time > @last_nearby().time and @track.has(report)
  claim @latest() == report and are_in_order(result, (old self).anchor().time, @anchor().time)
  claim every leg in result { leg.kind is :waiting and leg.distance == 0 }
  claim @track == old @track and @legs == old @legs and @limits == old @limits

  var legs = List<Leg>()
  loop {
    invariant every leg in legs { leg.kind is :waiting and leg.distance == 0 }
    invariant @track == old @track and @legs == old @legs and @limits == old @limits
    invariant @departure is none and (@last_nearby() == report or @last_nearby().time < report.time)
    invariant are_in_order(legs, (old self).anchor().time, @anchor().time)

    is_near = @limits.is_wander(geo.distance(@anchor().place, report.place))
    if is_near and @last_nearby() != report { @nearby.push(report) }
    legs.push(@settle_waiting(report) else break)
  }

  if @last_nearby() != report { @departure = report }
  legs
}

// A departure was real if the next report is away from the anchor too, and hasn't come further
// back toward it than a signal wanders.
fn Motion.settle_departure(edit self, next: Report) -> Leg? {
  claim if result is some(leg) { is_fair_on(@track, leg, @limits) }
  claim @track == old @track and @legs == old @legs and @limits == old @limits

  to = try @departure.take()
  from = @anchor()
  distance = geo.distance(from.place, to.place)
  if @limits.has_come_back(distance, geo.distance(from.place, next.place)) { return none }

  // Reports that are far apart in time can each be away from the last, even at a crawl.
  if @limits.is_waiting(from, to) {
    @nearby.push(to)
    return @settle_waiting(to)
  }

  // The anchor may be from long before the car left.
  is_possible = @nearby.all(report => @limits.can_follow(report, to))
  @anchor_at(to)
  if not is_possible { return Leg { kind: :jump, from, to } }
  Leg { kind: :travel, from, to, distance }
}

fn Motion.settle_waiting(edit self, latest: Report) -> Leg? {
  require @departure is none
  claim if result is some(leg) { leg.kind is :waiting and leg.distance == 0 }
  claim @track == old @track and @legs == old @legs and @limits == old @limits

  from = @anchor()
  now = @last_nearby()
  if @nearby.size < 2 or not @limits.is_waiting(from, latest) { return none }

  place = @resting_place_near(now) else now.place
  @resting_place = place
  _ = @nearby.remove(0)
  Leg { kind: :waiting, from: Report { ..from, place }, to: Report { ..@anchor(), place } }
}

// `from` may have been a stray, so the gap is no longer than it is from `last_sure` either.
fn gap_leg(
  from: Report,
  last_sure: Report,
  to: Report,
  most: Millimeters?,
  limits: Thresholds,
) -> Leg {
  across = min(geo.distance(from.place, to.place), geo.distance(last_sure.place, to.place))
  straight = min(across, most else across)
  Leg { kind: :gap, from, to, distance: if limits.is_wander(straight) { 0 } else { straight } }
}
