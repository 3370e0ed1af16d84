// How to tell a stray: one report that's away from the good ones on each side of it.
//
// These rules keep a parked car from paying for one, which is rule 9 in NOTES.md.
import ./baseline { Baseline, is_long_gap }
import ./geo
import ./reports { Report }
import ./thresholds { Thresholds }

// Whether the first of `reports` is away from `before`, and the next one comes back.
pub fn looks_stray(before: Report, reports: [Report], limits: Thresholds) -> Bool {
  [report, next, ..] = reports else return false
  distance = geo.distance(before.place, report.place)
  not limits.is_wander(distance)
    and limits.has_come_back(distance, geo.distance(before.place, next.place))
}

// Whether the car is parked at the first of `reports`, so that it's the second that strayed.
// Leaving out the first would then charge for the way back from the second.
pub fn is_parked_at_first(reports: [Report], limits: Thresholds) -> Bool {
  [first, second, third, ..] = reports else return false
  if limits.are_near(second, first) or limits.are_near(second, third) { return false }
  if not limits.are_near(first, third) { return false }

  // A moving car may just be passing the first. Until a fourth report tells, the way back could
  // only be charged as a gap.
  fourth = reports.get(3) else return limits.is_gap(second, third)
  limits.are_near(first, fourth) and limits.are_near(third, fourth)
}

// Whether `side` is just one report, and `next` is back at the run and away from that one.
pub fn is_stumble(side: [Report], run: [Report], next: Report, limits: Thresholds) -> Bool {
  [stumble] = side else return false
  run.last() is some(last) and limits.are_near(last, next) and not limits.are_near(stumble, next)
}

// Whether the run's first report strayed from where one of `others` had the car parked, and where
// it still is over an hour later. That other report is never trusted, so a ride couldn't tell.
pub fn begins_with_stray(run: [Report], others: [Report], baseline: Baseline) -> Bool {
  [first, second, third] = run else return false
  limits = baseline.limits
  others.any(
    before => before.line < first.line
      and before.time < first.time
      and is_long_gap(before, second)
      and baseline.opening(before) is not :jump
      and not limits.are_near(before, first)
      and limits.are_near(before, second)
      and limits.are_near(before, third)
  )
}
