// Leaves a stray report out of a ride, if it would end a gap or begin the ride.
//
// Motion measures from such a report at once, where any other has to be borne out by the next. A
// receiver's first report after a silence is often its worst, so it's held here until it's judged.
//
// Several reports may agree on a false place too, so all those after a gap are first on trial for
// 30 s. They're left out if the signal jumps back from them.
import ./filter { Filter }
import ./geo
import ./reports { Report }
import ./strays { is_parked_at_first, looks_stray }
import ./thresholds { Thresholds }

// A report is judged by up to three that follow it.
const most_needed = 4

const trial_ms = 30_000

// Trusted reports go in by `add`, and those to be metered come out by `next`.
pub type Sieve {
  pub readonly limits: Thresholds,
  // The last report that came out, or at first the last trusted one before the ride.
  previous: Report?,
  has_begun: Bool = false,
  pub readonly held: List<Report> = [],
  // These come after `held`, and the first of them ends a gap.
  pub readonly on_trial: List<Report> = [],
  // The reports that bore out the latest one, and were left in doubt because they follow a gap.
  witnesses: List<Report> = [],
  // All that has gone in, and all that has come out.
  pub readonly given: ProofOnly<List<Report>> = proof_only([]),
  pub readonly kept: ProofOnly<List<Report>> = proof_only([]),
}
  // No report is made up, and the latest is never left out.
  claim every report in @kept + @held + @on_trial { @given.has(report) }
  claim (@kept + @held + @on_trial).last() == @given.last()

// Whether the reports on trial from `start` on come after a gap and last under 30 s, and the signal
// then jumps back.
spec fn Sieve.is_false_from(self, start: Int, landing: Report) -> Bool {
  require 0 <= start < @on_trial.size

  near = @report_at(start - 1) else return false
  (far, last) = (@on_trial[start], @on_trial[@on_trial.size - 1])
  wander = @limits.wander_meters * 1000
  away = geo.distance(near.place, far.place)
  remaining = geo.distance(near.place, landing.place)
  @limits.is_gap(near, far)
    and last.time - far.time < 30_000
    and last.time < landing.time
    and not @limits.can_follow(last, landing)
    and away >= wander
    and (remaining < wander or remaining <= away - wander)
}

// Whether no car could get to `landing` from `last`, or from an earlier report that bore that out.
spec fn Sieve.is_jump_after(self, last: Report, landing: Report) -> Bool {
  not @limits.can_follow(last, landing) or any seen in @witnesses {
    seen.time < landing.time and not @limits.can_follow(seen, landing)
  }
}

pub fn Sieve.new(preceding: Report?, limits: Thresholds) -> Sieve {
  Sieve { limits, previous: preceding }
}

pub fn Sieve.latest(self) -> Report? { @on_trial.last() else @held.last() else @previous }

// Witnesses stay in doubt for a ride even if the clock then goes back, and the filter drops them.
pub fn Sieve.is_in_doubt(self, signal: Filter) -> Bool {
  signal.is_in_doubt() or not @witnesses.is_empty()
}

pub fn Sieve.add(edit self, report: Report, witnesses: [Report] = []) {
  claim @latest() == report and @given == old @given + [report] and @kept == old @kept

  // All of a false place is left out, and nothing is unless the signal jumps.
  spec tried = old @on_trial
  claim every start in 0..tried.size {
    if (old self).is_false_from(start, report) {
      any count in 0..=start { @held + @on_trial == old @held + tried[..count] + [report] }
    }
  }

  claim if (old self).latest() is some(last) and not (old self).is_jump_after(last, report) {
    @held + @on_trial == old @held + tried + [report]
  }

  believed = @find_false_place(report) else @on_trial.size
  @on_trial.truncate(believed)
  @on_trial.push(report)
  @witnesses = witnesses
  @given = proof_only(@given + [report])
  @end_trial(@count_cleared())
}

// Ends the trial, since no more reports will come. Returns false if `held` then ends at a stray or
// at the start of a false place, going by the reports that are still in doubt.
pub fn Sieve.close(edit self, signal: Filter) -> Bool {
  false_place = signal.possible_landings().filter_map(landing => @find_false_place(landing)).min()
  @end_trial(if false_place is some(start) { start + 1 } else { @on_trial.size })
  false_place is none and not @may_end_in_stray(@witnesses + signal.possible_successors())
}

fn Sieve.end_trial(edit self, count: Int) {
  require 0 <= count <= @on_trial.size
  claim @held + @on_trial == old @held + old @on_trial

  @held.extend(@on_trial[..count])
  @on_trial.remove_range(0, count)
}

// How many of the reports on trial can no longer turn out to be a false place.
fn Sieve.count_cleared(self) -> Int {
  claim 0 <= result <= @on_trial.size
  claim every index in 0..result { not @ends_recent_gap(index) }

  for index in 0..@on_trial.size {
    if @ends_recent_gap(index) { return index }
  }

  @on_trial.size
}

// If the signal jumps to `landing`, the reports on trial are false from this index on.
fn Sieve.find_false_place(self, landing: Report) -> Int? {
  claim if result is some(found) {
    0 <= found < @on_trial.size and @is_jump_after(@on_trial[@on_trial.size - 1], landing)
  }

  claim every start in 0..@on_trial.size {
    if @is_false_from(start, landing) { result is some(found) and found <= start }
  }

  last = try @jumped_from(landing)
  for index, far in @on_trial {
    is_brief = @ends_recent_gap(index) and last.time - far.time < trial_ms
    if is_brief and @is_back_across(index, landing) { return index }
  }

  none
}

// The last report on trial, or else one of its witnesses, if it's a jump from there to `landing`.
fn Sieve.jumped_from(self, landing: Report) -> Report? {
  last = try @on_trial.last()
  if @limits.is_too_fast(last, landing) { return last }
  @witnesses.first_where(witness => @limits.is_too_fast(witness, landing))
}

// Counts from the first report on trial, so a negative index is one from before the trial.
fn Sieve.report_at(self, index: Int) -> Report? {
  if index == -1 - @held.size { return @previous }
  @on_trial.get(index) else @held.get(@held.size + index)
}

fn Sieve.ends_recent_gap(self, index: Int) -> Bool {
  far = @on_trial[index]
  @report_at(index - 1) is some(near)
    and @limits.is_gap(near, far)
    and @on_trial[@on_trial.size - 1].time - far.time < trial_ms
}

fn Sieve.is_back_across(self, index: Int, landing: Report) -> Bool {
  far = @on_trial[index]
  near = @report_at(index - 1) else return false
  if looks_stray(near, [far, landing], @limits) { return true }

  // If the near end is a stray in a longer silence, the gap would be charged from before that.
  @report_at(index - 2) is some(before)
    and @limits.is_gap(before, near)
    and looks_stray(before, [near, far], @limits)
    and looks_stray(before, [far, landing], @limits)
}

// Returns none if nothing is held, or if it can't be judged yet. With `is_final`, no more reports
// will come, so it's judged by those that there are.
pub fn Sieve.next(edit self, is_final: Bool) -> Report? {
  claim @kept == if result is some(kept) { old @kept + [kept] } else { old @kept }
  claim if result is none {
    identical(self, old self) and @held.size <= if is_final { 0 } else { 3 }
  }

  // At most one report is left out. It ends a gap or begins the ride, and has one on each side.
  claim if result is some(kept) {
    @previous == kept
      and @has_begun
      and (old @held == [kept] + @held
        or (old @previous is some(before)
          and (old @held)[1..] == [kept] + @held
          and (not old @has_begun or @limits.is_gap(before, (old @held)[0]))))
  }

  report = try @held.first()
  if @previous is some(before) and (not @has_begun or @limits.is_gap(before, report)) {
    is_suspect = looks_stray(before, @held, @limits)
    if not is_final and @held.size < (if is_suspect { most_needed } else { 2 }) { return none }

    // The report after a stray comes out unjudged, so that only one is ever left out.
    if is_suspect and not is_parked_at_first(@held, @limits) { _ = @held.remove(0) }
  }

  @has_begun = true
  kept = @held.remove(0)
  @previous = kept
  @kept = proof_only(@kept + [kept])
  kept
}

// Whether the latest report ends a gap, and would be a stray if one of `doubted` came next.
fn Sieve.may_end_in_stray(self, doubted: [Report]) -> Bool {
  last = @held.last() else return false
  before = @held.get(@held.size - 2) else @previous else return false
  @limits.is_gap(before, last) and doubted.any(next => looks_stray(before, [last, next], @limits))
}
