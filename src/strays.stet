// Leaves a stray report out of a ride, if it would end a gap or begin the ride.
//
// Motion measures from such a report at once, where any other has to be borne out by the next. A
// receiver's first report after a silence is often its worst, so it's held here until it's judged.
import ./geo
import ./reports { Report }
import ./thresholds { Thresholds }

// Trusted reports go in by `add`, and those to be metered come out by `next`.
pub type Sieve {
  limits: Thresholds,
  // The last report that came out, or at first the last trusted one before the ride.
  previous: Report?,
  has_begun: Bool = false,
  held: List<Report> = [],
}

pub fn Sieve.new(preceding: Report?, limits: Thresholds) -> Sieve {
  Sieve { limits, previous: preceding }
}

pub fn Sieve.latest(self) -> Report? { @held.last() else @previous }

pub fn Sieve.add(edit self, report: Report) { @held.push(report) }

// Returns none if nothing is held, or if it can't be judged yet. With `is_final`, no more reports
// will come, so it's judged by those that there are.
pub fn Sieve.next(edit self, is_final: Bool) -> Report? {
  report = try @held.first()
  if @previous is some(before) and (not @has_begun or @limits.is_gap(before, report)) {
    if @held.size < 2 and not is_final { return none }

    // The report after a stray comes out unjudged, so that only one is ever left out.
    if is_stray(before, @held, @limits) { _ = @held.remove(0) }
  }

  @has_begun = true
  @previous = @held.remove(0)
  @previous
}

// Whether the first of `held` is away from `before`, and the next one comes back.
fn is_stray(before: Report, held: [Report], limits: Thresholds) -> Bool {
  [report, next, ..] = held else return false
  distance = geo.distance(before.place, report.place)
  not limits.is_wander(distance)
    and limits.has_come_back(distance, geo.distance(before.place, next.place))
}
