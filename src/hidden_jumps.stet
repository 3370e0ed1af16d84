// Keeps a slow logger's jump from being charged as part of a gap.
//
// Such a logger always has two reports in doubt, with a gap between them. If three later ones jump
// from both, the filter may trust those instead. The ride then sees only one long gap, which a car
// could have crossed. So that gap costs no more than the way to the second of the two.
import ./geo { Millimeters }
import ./reports { Report }
import ./thresholds { Thresholds }

pub type HiddenJumps {
  // The two that were in doubt after the latest trusted report, if they have a gap between them.
  pair: (Report, Report)? = none,
  // Where the car was last seen before each jump.
  last_seen: List<Report> = [],
}

pub fn HiddenJumps.new() -> HiddenJumps { HiddenJumps {} }

// Takes each trusted report in turn, with those that bore it out and are still in doubt.
pub fn HiddenJumps.watch(edit self, report: Report, witnesses: [Report], limits: Thresholds) {
  // One bad spell of signal doesn't explain both of the pair, so it's this report that jumped.
  if @pair is some((first, second))
      and limits.is_too_fast(first, report)
      and limits.is_too_fast(second, report) {
    @last_seen.push(second)
  }

  @pair = match witnesses {
    [first, second] if limits.is_gap(first, second) => (first, second)
    else => none
  }
}

// The most that may be charged between two reports, if that's a gap with a jump in it.
pub fn HiddenJumps.gap_limit(self, from: Report, to: Report, limits: Thresholds) -> Millimeters? {
  if not limits.is_gap(from, to) { return none }
  seen = try @last_seen.last_where(report => from.line < report.line < to.line)
  geo.distance(from.place, seen.place)
}
