// Leaves out a false place that ends a gap, which is rule 10 in NOTES.md.
//
// Several reports may agree on such a place, and so be trusted. So all those after a gap are on
// trial for 30 s, and are left out if the signal jumps back from them.
import ./geo
import ./reports { Report }
import ./strays { looks_stray }
import ./thresholds { Thresholds }

const trial_ms = 30_000

// The last two reports before some other, as far as they're known.
pub data Approach { second_last: Report? = none, last: Report? }

pub fn Approach.followed_by(self, reports: [Report]) -> Approach {
  last = reports.last() else return self
  Approach { second_last: reports.get(reports.size - 2) else @last, last }
}

// Its methods take the approach to its first report.
pub type Trial {
  pub readonly limits: Thresholds,
  // The first of these ends a gap.
  pub readonly reports: List<Report> = [],
  // The reports that bore out the latest one, and were left in doubt because they follow a gap.
  pub readonly witnesses: List<Report> = [],
}

// Whether the reports from `start` on come after a gap and last under 30 s, and the signal then
// jumps back. `preceding` is the last report before the trial.
pub spec fn Trial.is_false_from(self, start: Int, preceding: Report?, landing: Report) -> Bool {
  require 0 <= start < @reports.size

  near = (@reports.get(start - 1) else preceding) else return false
  (far, last) = (@reports[start], @reports[@reports.size - 1])
  wander = @limits.wander_meters * 1000
  away = geo.distance(near.place, far.place)
  remaining = geo.distance(near.place, landing.place)
  @limits.is_gap(near, far)
    and last.time - far.time < 30_000
    and last.time < landing.time
    and not @limits.can_follow(last, landing)
    and away >= wander
    and (remaining < wander or remaining <= away - wander)
}

// Whether no car could get to `landing` from `last`, or from an earlier report that bore that out.
pub spec fn Trial.is_jump_after(self, last: Report, landing: Report) -> Bool {
  not @limits.can_follow(last, landing) or any seen in @witnesses {
    seen.time < landing.time and not @limits.can_follow(seen, landing)
  }
}

pub fn Trial.new(limits: Thresholds) -> Trial { Trial { limits } }

// Leaves out any false place that the report jumps back from.
pub fn Trial.add(edit self, report: Report, witnesses: [Report], approach: Approach) {
  if @find_false_place(report, approach) is some(start) { @reports.truncate(start) }
  @reports.push(report)
  @witnesses = witnesses
}

// How many of the reports can no longer turn out to be a false place.
pub fn Trial.count_cleared(self, approach: Approach) -> Int {
  claim 0 <= result <= @reports.size
  claim every index in 0..result { not @ends_recent_gap(index, approach) }

  for index in 0..@reports.size {
    if @ends_recent_gap(index, approach) { return index }
  }

  @reports.size
}

// Ends the trial of the first `count` reports, and moves them to the end of `cleared`.
pub fn Trial.release(edit self, count: Int, edit cleared: List<Report>) {
  require 0 <= count <= @reports.size
  claim cleared + @reports == old cleared + old @reports

  cleared.extend(@reports[..count])
  @reports.remove_range(0, count)
}

// If the signal jumps to `landing`, the reports are false from this index on.
pub fn Trial.find_false_place(self, landing: Report, approach: Approach) -> Int? {
  claim if result is some(found) {
    0 <= found < @reports.size and @is_jump_after(@reports[@reports.size - 1], landing)
  }

  claim every start in 0..@reports.size {
    if @is_false_from(start, approach.last, landing) { result is some(found) and found <= start }
  }

  last = try @jumped_from(landing)
  for index, far in @reports {
    is_brief = @ends_recent_gap(index, approach) and last.time - far.time < trial_ms
    if is_brief and is_back_across(approach.followed_by(@reports[..index]), far, landing, @limits) {
      return index
    }
  }

  none
}

// The last report, or else one of its witnesses, if it's a jump from there to `landing`.
fn Trial.jumped_from(self, landing: Report) -> Report? {
  last = try @reports.last()
  if @limits.is_too_fast(last, landing) { return last }
  @witnesses.first_where(witness => @limits.is_too_fast(witness, landing))
}

fn Trial.ends_recent_gap(self, index: Int, approach: Approach) -> Bool {
  near = @reports.get(index - 1) else approach.last else return false
  far = @reports[index]
  @limits.is_gap(near, far) and @reports[@reports.size - 1].time - far.time < trial_ms
}

// Whether `landing` is back across the gap that lies between the approach and `far`.
fn is_back_across(approach: Approach, far: Report, landing: Report, limits: Thresholds) -> Bool {
  near = approach.last else return false
  if looks_stray(near, [far, landing], limits) { return true }

  // If the near end is a stray in a longer silence, the gap would be charged from before that.
  approach.second_last is some(before)
    and limits.is_gap(before, near)
    and looks_stray(before, [near, far], limits)
    and looks_stray(before, [far, landing], limits)
}
