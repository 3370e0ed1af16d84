// The reports that are in doubt, sorted into runs that agree.
import ./baseline { Baseline, is_agreed, is_jump, is_long_gap }
import ./geo
import ./reports { Report }
import ./strays

// That's 30 s of reports at ten a second. It limits the work for each later one.
const most_set_aside = 300

pub type Runs {
  pub readonly baseline: Baseline,
  pub readonly doubtful: List<Report> = [],
  // The run that the latest report broke. It may go on with the next one, or else a receiver that
  // stumbled on every third report would never be believed.
  pub readonly interrupted: List<Report> = [],
  // The reports of earlier runs. They're kept until one is trusted, in case the signal returns to a
  // place that it jumped to, by when the car could have driven there.
  pub readonly set_aside: List<Report> = [],
  // Rejected reports that the track has yet to pass, so that a repeat of one isn't taken for new.
  pub readonly dismissed: List<Report> = [],
}
  claim is_agreed(@doubtful, @baseline.limits) and is_agreed(@interrupted, @baseline.limits)

pub fn Runs.new(baseline: Baseline) -> Runs { Runs { baseline } }

pub spec fn Runs.in_doubt(self) -> [Report] { @set_aside + @interrupted + @doubtful }

// Whether the only run in doubt jumped away from the track, and the report is nearer to that run.
pub spec fn Runs.stays_with_jump(self, report: Report) -> Bool {
  (some(last), some(doubted)) = (@baseline.trusted, @doubtful.last()) else return false
  @interrupted.is_empty()
    and last.time < doubted.time
    and is_jump(last, @doubtful[0], @baseline.limits)
    and is_agreed([doubted, report], @baseline.limits)
    and geo.distance(doubted.place, report.place) < geo.distance(last.place, report.place)
}

// Whether the report ends a gap, and `first` is on an earlier side than the doubtful run.
pub spec fn Runs.may_change_side(self, first: Report, report: Report) -> Bool {
  @set_aside.has(first)
    and @doubtful.last() is some(doubted)
    and @baseline.limits.is_gap(doubted, report)
}

pub fn Runs.reports(self) -> List<Report> { @beaten() + @doubtful }

// The reports that are rejected if the doubtful run is trusted.
pub fn Runs.beaten(self) -> List<Report> { @set_aside + @interrupted }

pub fn Runs.is_empty(self) -> Bool {
  @doubtful.is_empty() and @interrupted.is_empty() and @set_aside.is_empty()
}

// The runs that the next report could go on with, less any report that may have the wrong date.
pub fn Runs.candidates(self) -> List<Report> {
  trusted = @baseline.trusted else return []
  (@doubtful + @interrupted).filter(report => not is_long_gap(trusted, report))
}

// The reports in doubt that a trusted run may yet begin with.
pub fn Runs.landings(self) -> List<Report> {
  (@set_aside + @interrupted.first_items(1) + @doubtful.first_items(1)).filter(
    report => not @looks_misdated(report)
  )
}

// Whether the report is over an hour from the track, and from all the others in doubt.
fn Runs.looks_misdated(self, report: Report) -> Bool {
  if @baseline.trusted is some(trusted) and not is_long_gap(trusted, report) { return false }
  @reports().all(other => other == report or is_long_gap(other, report))
}

// Some receivers say everything twice, and that mustn't break a run.
pub fn Runs.is_repeat(self, report: Report) -> Bool {
  @baseline.trusted?.time == report.time
    or @doubtful.last()?.time == report.time
    or (@dismissed + @reports()).any(
      doubted => doubted.time == report.time and doubted.place == report.place
    )
}

pub fn Runs.add(edit self, report: Report) {
  claim is_permutation(@in_doubt(), (old self).in_doubt() + [report])
  claim every held in @in_doubt() { held == report or (old self).in_doubt().has(held) }
  claim @doubtful.last() == report and @baseline == old @baseline
  claim if every doubted in (old self).in_doubt() { is_jump(doubted, report, @baseline.limits) } {
    @doubtful == [report]
  }

  claim if (old self).stays_with_jump(report) and report.time - (old @doubtful)[0].time < 30_000 {
    @baseline.count_borne_out(@doubtful) == 0 or (old self).may_change_side(@doubtful[0], report)
  }

  @choose_run(report)
  @keep_shortest_side()
  @drop_stray()
}

pub fn Runs.interrupt(edit self) {
  @set_aside.append(replace(edit @interrupted, replace(edit @doubtful, [])))
}

// Trusts that many, and drops the other runs.
pub fn Runs.advance(edit self, count: Int) {
  require 1 <= count <= @doubtful.size

  (trusted, latest) = (@doubtful[count - 1], @doubtful[@doubtful.size - 1])
  @dismissed.append(replace(edit @set_aside, []) + replace(edit @interrupted, []))
  @dismissed.retain(report => trusted.time < report.time < latest.time)
  @doubtful.remove_range(0, count)
  @baseline.trusted = trusted
}

// Whether the doubtful run of `later` is a jump, and goes on unbroken from the last three of these.
// That's how a moving car looks if its clock goes back a little.
pub fn Runs.leads_into_jump(self, later: Runs) -> Bool {
  landing = later.doubtful.first() else return false
  if @is_empty() or @baseline.opening(landing) is not :jump { return false }

  [.., first, second, third] = @reports() else return false
  [(first, second), (second, third), (third, landing)].all(
    ((from, to)) => from.line < to.line
      and @baseline.agree(from, to)
      and not @baseline.limits.is_gap(from, to)
  )
}

pub fn Runs.take_excess(edit self) -> List<Report> {
  @set_aside.split_off(min(@set_aside.size, most_set_aside))
}

// Puts the report at the end of the run that it belongs to, which becomes the doubtful one.
fn Runs.choose_run(edit self, report: Report) {
  claim is_permutation(@in_doubt(), (old self).in_doubt() + [report])
  claim if (old self).stays_with_jump(report) {
    identical(self, Runs { ..old self, doubtful: @doubtful })
      and @doubtful == old @doubtful + [report]
  }

  if @baseline.continues(@doubtful, report) and not @undoes_stumble(report) {
    @set_aside.append(replace(edit @interrupted, []))
  } else if @baseline.continues(@interrupted, report) {
    @set_aside.append(replace(edit @doubtful, replace(edit @interrupted, [])))
  } else {
    earlier = @reports()
    landing = @baseline.find_landing(earlier, report)
    @interrupt()
    if landing is some(index) {
      // The new run begins at the landing, so the run that had it can't go on.
      if index >= @set_aside.size { @set_aside.append(replace(edit @interrupted, [])) }
      @doubtful.push(@set_aside.remove(index))
    }
  }

  @doubtful.push(report)
}

// After a gap, the latest report may follow from either side of a contradiction. Nothing shows
// which is true, so this moves it to the side that makes the way shortest.
fn Runs.keep_shortest_side(edit self) {
  claim is_permutation(@in_doubt(), (old self).in_doubt())
  claim @doubtful.last() == (old @doubtful).last() and @baseline == old @baseline
  claim identical(self, old self)
    or (old @doubtful is [.., before, report]
      and @baseline.limits.is_gap(before, report)
      and (old @set_aside + old @interrupted).has(@doubtful[0]))

  [.., before, report] = @doubtful else return
  if not @baseline.limits.is_gap(before, report) { return }

  // A run that goes back to a landing has a hole in it, though the signal may have gone on.
  others = @beaten()
  if others.any(
    other => other.line > before.line
      and other.time < report.time
      and not @baseline.limits.is_gap(other, report)
  ) {
    return
  }

  (start, end) = @find_shorter_side(others, report) else return
  set_aside = others[..start] + others[end..] + @doubtful[..@doubtful.size - 1]
  doubtful = others[start..end] + [report]
  self = Runs { ..self, doubtful, interrupted: [], set_aside }
}

// Returns where that side starts and ends in `others`.
fn Runs.find_shorter_side(self, others: [Report], report: Report) -> (Int, Int)? {
  claim if result is some((start, end)) {
    0 <= start < end <= others.size
      and is_agreed(others[start..end], @baseline.limits)
      and @baseline.agree(others[end - 1], report)
  }

  trusted = try @baseline.trusted
  var found: (Int, Int)? = none, shortest = way_along([trusted] + @doubtful), start = 0
  while start < others.size {
    end = @end_of_run(others, start)
    side = others[start..end]
    if @baseline.continues(side, report) and @is_rival(side) {
      // Each hop is rounded down to a millimeter, and that mustn't break a tie.
      (way, hops) = (way_along([trusted] + side + [report]), side.size + 1)
      if way + hops <= shortest and not @has_lost_landing(side) {
        found = (start, end)
        shortest = way
      }
    }

    start = end
  }

  found
}

fn Runs.end_of_run(self, others: [Report], start: Int) -> Int {
  require 0 <= start < others.size
  claim start < result <= others.size and is_agreed(others[start..result], @baseline.limits)

  for end in start + 1..others.size {
    next = others[end]
    if next.line < others[end - 1].line or not @baseline.continues(others[start..end], next) {
      return end
    }
  }

  others.size
}

// Whether the side contradicts the doubtful run, and it's for that run's last report to decide.
fn Runs.is_rival(self, side: [Report]) -> Bool {
  (run, report) = (@doubtful[..@doubtful.size - 1], @doubtful[@doubtful.size - 1])
  for index in 1..run.size {
    // The side has lost already, at an earlier gap.
    if @baseline.limits.is_gap(run[index - 1], run[index])
        and @baseline.limits.is_gap(side[side.size - 1], run[index]) {
      return false
    }
  }

  not strays.is_stumble(side, run, report, @baseline.limits)
    and side.any(
      a => run.any(
        b => not @baseline.limits.can_follow(a, b) and not @baseline.limits.can_follow(b, a)
      )
    )
}

// Whether the side is the rest of a jump, which only looks like driving without its first report.
fn Runs.has_lost_landing(self, side: [Report]) -> Bool {
  @baseline.find_landing(@reports(), side[0]) is not none
}

fn way_along(path: [Report]) -> Int {
  var way = 0
  for index in 1..path.size {
    way += geo.distance(path[index - 1].place, path[index].place)
  }

  way
}

// A report that comes late enough could follow from the stumble that broke a run, too.
fn Runs.undoes_stumble(self, report: Report) -> Bool {
  @baseline.continues(@interrupted, report)
    and strays.is_stumble(@doubtful, @interrupted, report, @baseline.limits)
}

fn Runs.drop_stray(edit self) {
  claim is_permutation(@in_doubt(), (old self).in_doubt())
  claim identical(self, old self) or @baseline.count_borne_out(@doubtful) == 0

  if strays.begins_with_stray(@doubtful, @set_aside, @baseline) {
    @set_aside.push(@doubtful.remove(0))
  }
}
