// The reports that are in doubt, sorted into runs that agree.
import ./baseline { Baseline, is_agreed, is_jump, is_long_gap }
import ./geo
import ./reports { Report }
import ./sides
import ./strays

// That's 30 s of reports at ten a second. It limits the work for each later one.
const most_set_aside = 300

pub type Runs {
  pub readonly baseline: Baseline,
  pub readonly doubtful: List<Report> = [],
  // The run that the latest report broke. It may go on with the next one, or else a receiver that
  // stumbled on every third report would never be believed.
  pub readonly interrupted: List<Report> = [],
  // The reports of earlier runs. They're kept until one is trusted, in case the signal returns to a
  // place that it jumped to, by when the car could have driven there.
  pub readonly set_aside: List<Report> = [],
  // Rejected reports that the track has yet to pass, so that a repeat of one isn't taken for new.
  pub readonly dismissed: List<Report> = [],
}
  claim is_agreed(@doubtful, @baseline.limits) and is_agreed(@interrupted, @baseline.limits)

pub fn Runs.new(baseline: Baseline) -> Runs { Runs { baseline } }

pub spec fn Runs.in_doubt(self) -> [Report] { @set_aside + @interrupted + @doubtful }

// Whether the only run in doubt jumped away from the track, and the report is nearer to that run.
pub spec fn Runs.stays_with_jump(self, report: Report) -> Bool {
  (some(last), some(doubted)) = (@baseline.trusted, @doubtful.last()) else return false
  @interrupted.is_empty()
    and last.time < doubted.time
    and is_jump(last, @doubtful[0], @baseline.limits)
    and is_agreed([doubted, report], @baseline.limits)
    and geo.distance(doubted.place, report.place) < geo.distance(last.place, report.place)
}

// Whether the report ends a gap, and `first` is on an earlier side than the doubtful run.
pub spec fn Runs.may_change_side(self, first: Report, report: Report) -> Bool {
  @set_aside.has(first)
    and @doubtful.last() is some(doubted)
    and @baseline.limits.is_gap(doubted, report)
}

pub fn Runs.reports(self) -> List<Report> { @beaten() + @doubtful }

// The reports that are rejected if the doubtful run is trusted.
pub fn Runs.beaten(self) -> List<Report> { @set_aside + @interrupted }

pub fn Runs.is_empty(self) -> Bool {
  @doubtful.is_empty() and @interrupted.is_empty() and @set_aside.is_empty()
}

// The runs that the next report could go on with, less any report that may have the wrong date.
pub fn Runs.candidates(self) -> List<Report> {
  trusted = @baseline.trusted else return []
  (@doubtful + @interrupted).filter(report => not is_long_gap(trusted, report))
}

// The reports in doubt that a trusted run may yet begin with.
pub fn Runs.landings(self) -> List<Report> {
  (@set_aside + @interrupted.first_items(1) + @doubtful.first_items(1)).filter(
    report => not @looks_misdated(report)
  )
}

// Whether the report is over an hour from the track, and from all the others in doubt.
fn Runs.looks_misdated(self, report: Report) -> Bool {
  if @baseline.trusted is some(trusted) and not is_long_gap(trusted, report) { return false }
  @reports().all(other => other == report or is_long_gap(other, report))
}

// Some receivers say everything twice, and that mustn't break a run.
pub fn Runs.is_repeat(self, report: Report) -> Bool {
  @baseline.trusted?.time == report.time
    or @doubtful.last()?.time == report.time
    or (@dismissed + @reports()).any(
      doubted => doubted.time == report.time and doubted.place == report.place
    )
}

pub fn Runs.add(edit self, report: Report) {
  claim is_permutation(@in_doubt(), (old self).in_doubt() + [report])
  claim every held in @in_doubt() { held == report or (old self).in_doubt().has(held) }
  claim @doubtful.last() == report and @baseline == old @baseline
  claim if every doubted in (old self).in_doubt() { is_jump(doubted, report, @baseline.limits) } {
    @doubtful == [report]
  }

  claim if (old self).stays_with_jump(report) and report.time - (old @doubtful)[0].time < 30_000 {
    @baseline.count_borne_out(@doubtful) == 0 or (old self).may_change_side(@doubtful[0], report)
  }

  @choose_run(report)
  @keep_shortest_side()
  @drop_stray()
}

pub fn Runs.interrupt(edit self) {
  @set_aside.append(replace(edit @interrupted, replace(edit @doubtful, [])))
}

// Trusts that many, and drops the other runs.
pub fn Runs.advance(edit self, count: Int) {
  require 1 <= count <= @doubtful.size

  (trusted, latest) = (@doubtful[count - 1], @doubtful[@doubtful.size - 1])
  @dismissed.append(replace(edit @set_aside, []) + replace(edit @interrupted, []))
  @dismissed.retain(report => trusted.time < report.time < latest.time)
  @doubtful.remove_range(0, count)
  @baseline.trusted = trusted
}

// Whether the doubtful run of `later` is a jump, and goes on unbroken from the last three of these.
// That's how a moving car looks if its clock goes back a little.
pub fn Runs.leads_into_jump(self, later: Runs) -> Bool {
  landing = later.doubtful.first() else return false
  if @is_empty() or @baseline.opening(landing) is not :jump { return false }

  [.., first, second, third] = @reports() else return false
  [(first, second), (second, third), (third, landing)].all(
    ((from, to)) => from.line < to.line
      and @baseline.agree(from, to)
      and not @baseline.limits.is_gap(from, to)
  )
}

pub fn Runs.take_excess(edit self) -> List<Report> {
  @set_aside.split_off(min(@set_aside.size, most_set_aside))
}

// Puts the report at the end of the run that it belongs to, which becomes the doubtful one.
fn Runs.choose_run(edit self, report: Report) {
  claim is_permutation(@in_doubt(), (old self).in_doubt() + [report])
  claim if (old self).stays_with_jump(report) {
    identical(self, Runs { ..old self, doubtful: @doubtful })
      and @doubtful == old @doubtful + [report]
  }

  if @baseline.continues(@doubtful, report) and not @undoes_stumble(report) {
    @set_aside.append(replace(edit @interrupted, []))
  } else if @baseline.continues(@interrupted, report) {
    @set_aside.append(replace(edit @doubtful, replace(edit @interrupted, [])))
  } else {
    earlier = @reports()
    landing = @baseline.find_landing(earlier, report)
    @interrupt()
    if landing is some(index) {
      // The new run begins at the landing, so the run that had it can't go on.
      if index >= @set_aside.size { @set_aside.append(replace(edit @interrupted, [])) }
      @doubtful.push(@set_aside.remove(index))
    }
  }

  @doubtful.push(report)
}

// After a gap, the latest report may follow from either side of a contradiction. Nothing shows
// which is true, so this moves it to the side that makes the way shortest.
fn Runs.keep_shortest_side(edit self) {
  claim is_permutation(@in_doubt(), (old self).in_doubt())
  claim @doubtful.last() == (old @doubtful).last() and @baseline == old @baseline
  claim identical(self, old self)
    or (old @doubtful is [.., before, report]
      and @baseline.limits.is_gap(before, report)
      and (old @set_aside + old @interrupted).has(@doubtful[0]))

  others = @beaten()
  sides.Span { start, end } = sides.find_shorter(others, @doubtful, @baseline) else return
  report = @doubtful[@doubtful.size - 1]
  set_aside = others[..start] + others[end..] + @doubtful[..@doubtful.size - 1]
  doubtful = others[start..end] + [report]
  self = Runs { ..self, doubtful, interrupted: [], set_aside }
}

// A report that comes late enough could follow from the stumble that broke a run, too.
fn Runs.undoes_stumble(self, report: Report) -> Bool {
  @baseline.continues(@interrupted, report)
    and strays.is_stumble(@doubtful, @interrupted, report, @baseline.limits)
}

fn Runs.drop_stray(edit self) {
  claim is_permutation(@in_doubt(), (old self).in_doubt())
  claim identical(self, old self) or @baseline.count_borne_out(@doubtful) == 0

  if strays.begins_with_stray(@doubtful, @set_aside, @baseline) {
    @set_aside.push(@doubtful.remove(0))
  }
}
