// Holds a ride's trusted reports back until they've been judged, and leaves out a stray that would
// end a gap or begin the ride.
//
// Motion measures from such a report at once, where any other has to be borne out by the next, and
// a receiver's first report after a silence is often its worst. Reports pass through a Trial first,
// so that a false place can't make a stray of a good one.
import ./false_places { Approach, Trial }
import ./filter { Filter }
import ./reports { Report }
import ./strays { is_parked_at_first, looks_stray }
import ./thresholds { Thresholds }

// A report is judged by up to three that follow it.
const most_needed = 4

// Whether a report is held until it has all the later ones that it's judged by, or is judged at
// once by those that there are.
pub type Judging = when_sure | at_once

// Trusted reports go in by `add`, and those to be metered come out by `next`.
pub type Sieve {
  pub readonly limits: Thresholds,
  // The last report that came out, or at first the last trusted one before the ride.
  previous: Report?,
  has_begun: Bool = false,
  pub readonly held: List<Report> = [],
  // Its reports come after `held`.
  pub readonly trial: Trial,
  // All that has gone in, and all that has come out.
  pub readonly given: ProofOnly<List<Report>> = proof_only([]),
  pub readonly kept: ProofOnly<List<Report>> = proof_only([]),
}
  // No report is made up, and the latest is never left out.
  claim every report in @kept + @held + @trial.reports { @given.has(report) }
  claim (@kept + @held + @trial.reports).last() == @given.last()
  claim @trial.limits == @limits

pub fn Sieve.new(preceding: Report?, limits: Thresholds) -> Sieve {
  Sieve { limits, previous: preceding, trial: Trial.new(limits) }
}

pub fn Sieve.latest(self) -> Report? { @trial.reports.last() else @held.last() else @previous }

// Witnesses stay in doubt for a ride even if the clock then goes back, and the filter drops them.
pub fn Sieve.is_in_doubt(self, signal: Filter) -> Bool {
  signal.is_in_doubt() or not @trial.witnesses.is_empty()
}

pub fn Sieve.add(edit self, report: Report, witnesses: [Report] = []) {
  claim @latest() == report and @given == old @given + [report] and @kept == old @kept

  // All of a false place is left out, and nothing is unless the signal jumps.
  spec tried = old @trial.reports
  claim every start in 0..tried.size {
    if (old @trial).is_false_from(start, (old @held).last() else old @previous, report) {
      any count in 0..=start {
        @held + @trial.reports == old @held + tried[..count] + [report]
      }
    }
  }

  claim if (old self).latest() is some(last) and not (old @trial).is_jump_after(last, report) {
    @held + @trial.reports == old @held + tried + [report]
  }

  approach = @approach()
  @trial.add(report, witnesses, approach)
  @trial.release(@trial.count_cleared(approach), edit @held)
  @given = proof_only(@given + [report])
}

// The last two reports before the trial.
fn Sieve.approach(self) -> Approach { Approach { last: @previous }.followed_by(@held) }

// Ends the trial, since no more reports will come, and returns how to judge those that are held.
// If the reports in doubt suggest that the last of them is a stray or begins a false place, it's
// left waiting for reports that never come. So it isn't metered, and nor is any that waits on it.
pub fn Sieve.close(edit self, signal: Filter) -> Judging {
  starts =
    signal.possible_landings().filter_map(landing => @trial.find_false_place(landing, @approach()))
  if starts.min() is some(false_place) {
    @trial.release(false_place + 1, edit @held)
    return :when_sure
  }

  @trial.release(@trial.reports.size, edit @held)
  doubted = @trial.witnesses + signal.possible_successors()
  if @may_end_in_stray(doubted) { :when_sure } else { :at_once }
}

// Returns none if nothing is held, or if it can't be judged yet.
pub fn Sieve.next(edit self, judging: Judging) -> Report? {
  claim @kept == if result is some(kept) { old @kept + [kept] } else { old @kept }
  claim if result is none {
    identical(self, old self) and @held.size <= if judging is :at_once { 0 } else { 3 }
  }

  // At most one report is left out. It ends a gap or begins the ride, and has one on each side.
  claim if result is some(kept) {
    @previous == kept
      and @has_begun
      and (old @held == [kept] + @held
        or (old @previous is some(before)
          and (old @held)[1..] == [kept] + @held
          and (not old @has_begun or @limits.is_gap(before, (old @held)[0]))))
  }

  report = try @held.first()
  if @previous is some(before) and (not @has_begun or @limits.is_gap(before, report)) {
    is_suspect = looks_stray(before, @held, @limits)
    if judging is :when_sure and @held.size < (if is_suspect { most_needed } else { 2 }) {
      return none
    }

    // The report after a stray comes out unjudged, so that only one is ever left out.
    if is_suspect and not is_parked_at_first(@held, @limits) { _ = @held.remove(0) }
  }

  @has_begun = true
  kept = @held.remove(0)
  @previous = kept
  @kept = proof_only(@kept + [kept])
  kept
}

// Whether the latest report ends a gap, and would be a stray if one of `doubted` came next.
fn Sieve.may_end_in_stray(self, doubted: [Report]) -> Bool {
  Approach { second_last: some(before), last: some(last) } = @approach() else return false
  @limits.is_gap(before, last) and doubted.any(next => looks_stray(before, [last, next], @limits))
}
