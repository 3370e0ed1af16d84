// Chooses between the sides of a contradiction, when the report after a gap could follow from
// either. Nothing shows which is true, so the passenger gets the one that makes the way shortest.
import ./baseline { Baseline, is_agreed }
import ./geo
import ./reports { Report }
import ./strays
import ./thresholds { Thresholds }

// Where a run lies in a list of reports. It includes `start` and not `end`.
pub data Span { start: Size, end: Size }

// The report would go on from `run`. This finds the side in `others` that has the shortest way to
// it, if that's shorter than the run's.
pub fn find_shorter(others: [Report], run: [Report], report: Report, baseline: Baseline) -> Span? {
  claim if result is some(side) {
    side.start < side.end <= others.size
      and is_agreed(others[side.start..side.end], baseline.limits)
      and run.last() is some(before)
      and baseline.limits.is_gap(before, report)
      and baseline.agree(others[side.end - 1], report)
  }

  trusted = try baseline.trusted
  if not ends_gap(report, run, others, baseline.limits) { return none }

  var found: Span? = none, shortest = way_along([trusted] + run + [report]), start = 0
  while start < others.size {
    end = end_of_side(others, start, baseline)
    side = others[start..end]
    if baseline.continues(side, report) and is_rival(side, run, report, baseline.limits) {
      // Each hop is rounded down to a millimeter, and that mustn't break a tie.
      (way, hops) = (way_along([trusted] + side + [report]), side.size + 1)
      if way + hops <= shortest and not is_rest_of_jump(side, others + run, baseline) {
        found = Span { start, end }
        shortest = way
      }
    }

    start = end
  }

  found
}

// A run that goes back to a landing has a hole in it, though the signal may have gone on. That's
// not a gap.
fn ends_gap(report: Report, run: [Report], others: [Report], limits: Thresholds) -> Bool {
  before = run.last() else return false
  limits.is_gap(before, report)
    and not others.any(
      other => other.line > before.line
        and other.time < report.time
        and not limits.is_gap(other, report)
    )
}

// A side goes on for as long as its reports agree, even if they were set aside at different times.
fn end_of_side(others: [Report], start: Int, baseline: Baseline) -> Int {
  require 0 <= start < others.size
  claim start < result <= others.size and is_agreed(others[start..result], baseline.limits)

  for end in start + 1..others.size {
    next = others[end]
    if next.line < others[end - 1].line or not baseline.continues(others[start..end], next) {
      return end
    }
  }

  others.size
}

// Whether the side contradicts the run, and it's for this report to decide.
fn is_rival(side: [Report], run: [Report], report: Report, limits: Thresholds) -> Bool {
  for index in 1..run.size {
    // The side has lost already, at an earlier gap.
    if limits.is_gap(run[index - 1], run[index])
        and limits.is_gap(side[side.size - 1], run[index]) {
      return false
    }
  }

  not strays.is_stumble(side, run, report, limits)
    and side.any(a => run.any(b => not limits.can_follow(a, b) and not limits.can_follow(b, a)))
}

// Such a side only looks like driving because it lacks the report where the jump landed.
fn is_rest_of_jump(side: [Report], in_doubt: [Report], baseline: Baseline) -> Bool {
  baseline.find_landing(in_doubt, side[0]) is not none
}

fn way_along(path: [Report]) -> Int {
  var way = 0
  for index in 1..path.size {
    way += geo.distance(path[index - 1].place, path[index].place)
  }

  way
}
