// The reports that are in doubt, sorted into runs that agree.
import ./baseline { Baseline, is_agreed, is_jump }
import ./geo
import ./reports { Report }
import ./sides
import ./strays
import ./thresholds { Thresholds }

// That's 30 s of reports at ten a second. It limits the work for each later one.
const most_set_aside = 300

pub type Runs {
  pub readonly doubtful: List<Report> = [],
  // The run that the latest report broke. It may go on with the next one, or else a receiver that
  // stumbled on every third report would never be believed.
  pub readonly interrupted: List<Report> = [],
  // The reports of earlier runs. They're kept until one is trusted, in case the signal returns to a
  // place that it jumped to, by when the car could have driven there.
  pub readonly set_aside: List<Report> = [],
}

pub fn Runs.new(run: [Report] = []) -> Runs { Runs { doubtful: run } }

pub spec fn Runs.are_agreed(self, limits: Thresholds) -> Bool {
  is_agreed(@doubtful, limits) and is_agreed(@interrupted, limits)
}

pub spec fn Runs.in_doubt(self) -> [Report] { @set_aside + @interrupted + @doubtful }

// Whether the only run in doubt jumped away from the track, and the report is nearer to that run.
pub spec fn Runs.stays_with_jump(self, report: Report, baseline: Baseline) -> Bool {
  (some(last), some(doubted)) = (baseline.trusted, @doubtful.last()) else return false
  @interrupted.is_empty()
    and last.time < doubted.time
    and is_jump(last, @doubtful[0], baseline.limits)
    and is_agreed([doubted, report], baseline.limits)
    and geo.distance(doubted.place, report.place) < geo.distance(last.place, report.place)
}

// Whether the report ends a gap, and `first` is on an earlier side than the doubtful run.
pub spec fn Runs.may_change_side(self, first: Report, report: Report, baseline: Baseline) -> Bool {
  @set_aside.has(first)
    and @doubtful.last() is some(doubted)
    and baseline.limits.is_gap(doubted, report)
}

pub fn Runs.reports(self) -> List<Report> { @beaten() + @doubtful }

// The reports that are rejected if the doubtful run is trusted.
pub fn Runs.beaten(self) -> List<Report> { @set_aside + @interrupted }

pub fn Runs.is_empty(self) -> Bool {
  @doubtful.is_empty() and @interrupted.is_empty() and @set_aside.is_empty()
}

pub fn Runs.add(edit self, report: Report, baseline: Baseline) {
  claim is_permutation(@in_doubt(), (old self).in_doubt() + [report])
  claim every held in @in_doubt() { held == report or (old self).in_doubt().has(held) }
  claim @doubtful.last() == report
  claim if every doubted in (old self).in_doubt() { is_jump(doubted, report, baseline.limits) } {
    @doubtful == [report]
  }

  claim if (old self).stays_with_jump(report, baseline)
      and report.time - (old @doubtful)[0].time < 30_000 {
    baseline.count_borne_out(@doubtful) == 0
      or (old self).may_change_side(@doubtful[0], report, baseline)
  }

  @choose_run(report, baseline)
  @keep_shortest_side(baseline)
  @drop_stray(baseline)
}

pub fn Runs.interrupt(edit self) {
  @set_aside.append(replace(edit @interrupted, replace(edit @doubtful, [])))
}

pub fn Runs.take_excess(edit self) -> List<Report> {
  @set_aside.split_off(min(@set_aside.size, most_set_aside))
}

// Puts the report at the end of the run that it belongs to, which becomes the doubtful one.
fn Runs.choose_run(edit self, report: Report, baseline: Baseline) {
  claim is_permutation(@in_doubt(), (old self).in_doubt() + [report])
  claim if (old self).stays_with_jump(report, baseline) {
    identical(self, Runs { ..old self, doubtful: @doubtful })
      and @doubtful == old @doubtful + [report]
  }

  if baseline.continues(@doubtful, report) and not @undoes_stumble(report, baseline) {
    @set_aside.append(replace(edit @interrupted, []))
  } else if baseline.continues(@interrupted, report) {
    @set_aside.append(replace(edit @doubtful, replace(edit @interrupted, [])))
  } else {
    earlier = @reports()
    landing = baseline.find_landing(earlier, report)
    @interrupt()
    if landing is some(index) {
      // The new run begins at the landing, so the run that had it can't go on.
      if index >= @set_aside.size { @set_aside.append(replace(edit @interrupted, [])) }
      @doubtful.push(@set_aside.remove(index))
    }
  }

  @doubtful.push(report)
}

// After a gap, the latest report may follow from either side of a contradiction. Nothing shows
// which is true, so this moves it to the side that makes the way shortest.
fn Runs.keep_shortest_side(edit self, baseline: Baseline) {
  claim is_permutation(@in_doubt(), (old self).in_doubt())
  claim @doubtful.last() == (old @doubtful).last()
  claim identical(self, old self)
    or (old @doubtful is [.., before, report]
      and baseline.limits.is_gap(before, report)
      and (old @set_aside + old @interrupted).has(@doubtful[0]))

  others = @beaten()
  sides.Span { start, end } = sides.find_shorter(others, @doubtful, baseline) else return
  report = @doubtful[@doubtful.size - 1]
  set_aside = others[..start] + others[end..] + @doubtful[..@doubtful.size - 1]
  doubtful = others[start..end] + [report]
  self = Runs { ..self, doubtful, interrupted: [], set_aside }
}

// A report that comes late enough could follow from the stumble that broke a run, too.
fn Runs.undoes_stumble(self, report: Report, baseline: Baseline) -> Bool {
  baseline.continues(@interrupted, report)
    and strays.is_stumble(@doubtful, @interrupted, report, baseline.limits)
}

fn Runs.drop_stray(edit self, baseline: Baseline) {
  claim is_permutation(@in_doubt(), (old self).in_doubt())
  claim identical(self, old self) or baseline.count_borne_out(@doubtful) == 0

  if strays.begins_with_stray(@doubtful, @set_aside, baseline) {
    @set_aside.push(@doubtful.remove(0))
  }
}
