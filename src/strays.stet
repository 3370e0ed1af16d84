// Leaves a stray report out of a ride, if it would end a gap or begin the ride.
//
// Motion measures from such a report at once, where any other has to be borne out by the next. A
// receiver's first report after a silence is often its worst, so it's held here until it's judged.
import ./geo
import ./reports { Report }
import ./thresholds { Thresholds }

// A report is judged by up to three that follow it.
const most_needed = 4

// Trusted reports go in by `add`, and those to be metered come out by `next`.
pub type Sieve {
  pub readonly limits: Thresholds,
  // The last report that came out, or at first the last trusted one before the ride.
  previous: Report?,
  has_begun: Bool = false,
  pub readonly held: List<Report> = [],
  // All that has gone in, and all that has come out.
  pub readonly given: ProofOnly<List<Report>> = proof_only([]),
  pub readonly kept: ProofOnly<List<Report>> = proof_only([]),
}
  // No report is made up, and the latest is never left out.
  claim every report in @kept + @held { @given.has(report) }
  claim (@kept + @held).last() == @given.last()

pub fn Sieve.new(preceding: Report?, limits: Thresholds) -> Sieve {
  Sieve { limits, previous: preceding }
}

pub fn Sieve.latest(self) -> Report? { @held.last() else @previous }

pub fn Sieve.add(edit self, report: Report) {
  claim @held == old @held + [report] and @given == old @given + [report] and @kept == old @kept

  @held.push(report)
  @given = proof_only(@given + [report])
}

// Returns none if nothing is held, or if it can't be judged yet. With `is_final`, no more reports
// will come, so it's judged by those that there are.
pub fn Sieve.next(edit self, is_final: Bool) -> Report? {
  claim @kept == if result is some(kept) { old @kept + [kept] } else { old @kept }
  claim if result is none {
    identical(self, old self) and @held.size <= if is_final { 0 } else { 3 }
  }

  // At most one report is left out. It ends a gap or begins the ride, and has one on each side.
  claim if result is some(kept) {
    @previous == kept
      and @has_begun
      and (old @held == [kept] + @held
        or (old @previous is some(before)
          and (old @held)[1..] == [kept] + @held
          and (not old @has_begun or @limits.is_gap(before, (old @held)[0]))))
  }

  report = try @held.first()
  if @previous is some(before) and (not @has_begun or @limits.is_gap(before, report)) {
    is_suspect = looks_stray(before, @held, @limits)
    if not is_final and @held.size < (if is_suspect { most_needed } else { 2 }) { return none }

    // The report after a stray comes out unjudged, so that only one is ever left out.
    if is_suspect and not is_parked_at_first(@held, @limits) { _ = @held.remove(0) }
  }

  @has_begun = true
  kept = @held.remove(0)
  @previous = kept
  @kept = proof_only(@kept + [kept])
  kept
}

// Whether the latest report ends a gap, and would be a stray if one of `doubted` came next.
pub fn Sieve.may_end_in_stray(self, doubted: [Report]) -> Bool {
  last = @held.last() else return false
  before = @held.get(@held.size - 2) else @previous else return false
  @limits.is_gap(before, last) and doubted.any(next => looks_stray(before, [last, next], @limits))
}

// Whether the first of `held` is away from `before`, and the next one comes back.
fn looks_stray(before: Report, held: [Report], limits: Thresholds) -> Bool {
  [report, next, ..] = held else return false
  distance = geo.distance(before.place, report.place)
  not limits.is_wander(distance)
    and limits.has_come_back(distance, geo.distance(before.place, next.place))
}

// Whether the car is parked at the first of `held`, so that it's the second that strayed. Leaving
// out the first would then charge for the way back from the second.
fn is_parked_at_first(held: [Report], limits: Thresholds) -> Bool {
  [first, second, third, ..] = held else return false
  if are_near(second, first, limits) or are_near(second, third, limits) { return false }
  if not are_near(first, third, limits) { return false }

  // A moving car may just be passing the first. Until a fourth report tells, the way back could
  // only be charged as a gap.
  fourth = held.get(3) else return limits.is_gap(second, third)
  are_near(first, fourth, limits) and are_near(third, fourth, limits)
}

fn are_near(a: Report, b: Report, limits: Thresholds) -> Bool {
  limits.is_wander(geo.distance(a.place, b.place))
}
