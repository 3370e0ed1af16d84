// How reports are judged from the last trusted one.
//
// A run is reports that agree: each could follow the one before, and is within an hour of it. These
// rules say which run a report may go on with, and when a run has enough reports to be trusted.
import ./geo
import ./reports { Report }
import ./thresholds { Thresholds }

// After a silence this long, the report's date may be what's wrong.
const long_gap_ms = 3_600_000

// `trusted` is the last trusted report, if there has been one.
pub data Baseline { limits: Thresholds, trusted: Report? = none }

// How a run begins, and so how much it takes to be believed.
pub table Opening | min_reports: Int | min_ms: Int {
  unbroken        | 1                | 0
  first           | 3                | 0
  gap             | 3                | 0
  long_gap        | 3                | 30_000
  jump            | 3                | 30_000
}

// Whether the clock didn't move on, or neither wander nor the top speed explains the move.
pub spec fn is_jump(from: Report, to: Report, limits: Thresholds) -> Bool {
  ms_per_hour = 3_600_000
  distance = geo.distance(from.place, to.place)
  to.time <= from.time
    or (distance >= limits.wander_meters * 1000
      and distance * ms_per_hour > limits.top_speed_kmh * 1_000_000 * (to.time - from.time))
}

// Whether each report could follow the one before, and is within an hour of it.
pub spec fn is_agreed(run: [Report], limits: Thresholds) -> Bool {
  every later in 1..run.size {
    not is_jump(run[later - 1], run[later], limits)
      and run[later].time - run[later - 1].time <= 3_600_000
  }
}

pub fn is_long_gap(a: Report, b: Report) -> Bool { (b.time - a.time).abs() > long_gap_ms }

pub fn Baseline.agree(self, earlier: Report, later: Report) -> Bool {
  @limits.can_follow(earlier, later) and not is_long_gap(earlier, later)
}

pub fn Baseline.is_old(self, report: Report) -> Bool {
  @trusted is some(trusted) and report.time <= trusted.time
}

pub fn Baseline.opening(self, first: Report) -> Opening {
  trusted = @trusted else return :first
  if not @limits.can_follow(trusted, first) { return :jump }
  if is_long_gap(trusted, first) { return :long_gap }
  if @limits.is_gap(trusted, first) { :gap } else { :unbroken }
}

pub fn Baseline.continues(self, run: [Report], report: Report) -> Bool {
  doubted = run.last() else return false
  if not @agree(doubted, report) { return false }
  trusted = @trusted else return true
  if @opening(run[0]) is not :jump or not @limits.can_follow(trusted, report) { return true }

  // Given time, the car could have reached any place that the signal jumped to. So a report that
  // fits both goes with the one that it's nearer to.
  doubted.time > trusted.time
    and geo.distance(doubted.place, report.place) < geo.distance(trusted.place, report.place)
}

// A report that the car could have driven to may still be part of a jump. This finds the nearest
// report that the signal jumped to, that it can follow, and that it's nearer to than to the track.
pub fn Baseline.find_landing(self, earlier: [Report], report: Report) -> Int? {
  claim if result is some(index) { 0 <= index < earlier.size and @agree(earlier[index], report) }

  trusted = try @trusted
  if not @limits.can_follow(trusted, report) { return none }

  var landing: Int? = none, nearest = geo.distance(trusted.place, report.place)
  for index, doubted in earlier {
    distance = geo.distance(doubted.place, report.place)
    has_jumped = @limits.is_too_fast(trusted, doubted)
    if distance < nearest and has_jumped and @agree(doubted, report) {
      (landing, nearest) = (index, distance)
    }
  }

  landing
}

// How many of the run's reports can be trusted.
pub fn Baseline.count_borne_out(self, run: [Report]) -> Int {
  proved require is_agreed(run, @limits)
  claim 0 <= result <= run.size
  claim if run is [report] and @trusted is some(last) {
    if not is_jump(last, report, @limits) and not @limits.is_gap(last, report) { result == 1 }
  }

  claim if result > 0 and run.size < 3 {
    @trusted is some(last)
      and not is_jump(last, run[0], @limits)
      and not @limits.is_gap(last, run[0])
  }

  claim if result > 0 and @trusted is some(last) and is_jump(last, run[0], @limits) {
    run[run.size - 1].time - run[0].time >= 30_000
  }

  claim every later in 1..result {
    if @limits.is_gap(run[later - 1], run[later]) { run.size - later >= 3 }
  }

  count = count_before_open_gap(run, @limits)
  first = run[0]
  opening = @opening(first)

  // A report that stays in doubt may yet be rejected, and then it wasn't one of a jump's own.
  evidence = if opening is :jump and not @is_old(first) { count } else { run.size }
  lasted = run[evidence - 1].time - first.time
  if evidence >= opening.min_reports and lasted >= opening.min_ms { count } else { 0 }
}

// An open gap is one inside the run that has too few reports after it.
fn count_before_open_gap(run: [Report], limits: Thresholds) -> Int {
  claim min(run.size, 1) <= result <= run.size

  for index in max(run.size - Opening.gap.min_reports + 1, 1)..run.size {
    if limits.is_gap(run[index - 1], run[index]) { return index }
  }

  run.size
}
