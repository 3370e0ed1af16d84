// The reports that are in doubt, sorted into runs that agree.
import ./baseline { Baseline, is_agreed, is_jump }
import ./geo
import ./reports { Report }
import ./sides
import ./strays
import ./thresholds { Thresholds }

// That's 30 s of reports at ten a second. It limits the work for each later one.
const most_set_aside = 300

// A run is always a slice of `reports`. They're in three parts: those that are set aside, then the
// interrupted run, and last the current run.
pub type Runs { pub readonly reports: List<Report>, interrupted_size: Size = 0, current_size: Size }
  claim @interrupted_size + @current_size <= @reports.size

pub fn Runs.new(run: [Report] = []) -> Runs { Runs { reports: run, current_size: run.size } }

// The run that the latest report went to.
pub fn Runs.current(self) -> [Report] { @reports[@current_start()..] }

// The run that the latest report broke. It may go on with the next one, or else a receiver that
// stumbled on every third report would never be believed.
pub fn Runs.interrupted(self) -> [Report] { @reports[@interrupted_start()..@current_start()] }

// What's left of earlier runs. It's kept until a run is trusted, in case the signal returns to a
// place that it jumped to, or a gap makes one of them the shorter side.
pub fn Runs.set_aside(self) -> [Report] { @reports[..@interrupted_start()] }

pub fn Runs.all_but_current(self) -> [Report] { @reports[..@current_start()] }

fn Runs.current_start(self) -> Int { @reports.size - @current_size }

fn Runs.interrupted_start(self) -> Int { @current_start() - @interrupted_size }

pub spec fn Runs.are_agreed(self, limits: Thresholds) -> Bool {
  is_agreed(@current(), limits) and is_agreed(@interrupted(), limits)
}

// Whether the only run in doubt jumped away from the track, and the report is nearer to that run.
pub spec fn Runs.stays_with_jump(self, report: Report, baseline: Baseline) -> Bool {
  (some(last), some(doubted)) = (baseline.trusted, @current().last()) else return false
  @interrupted().is_empty()
    and last.time < doubted.time
    and is_jump(last, @current()[0], baseline.limits)
    and is_agreed([doubted, report], baseline.limits)
    and geo.distance(doubted.place, report.place) < geo.distance(last.place, report.place)
}

// Whether the report ends a gap, and `first` is on an earlier side than the current run.
pub spec fn Runs.may_change_side(self, first: Report, report: Report, limits: Thresholds) -> Bool {
  @set_aside().has(first) and @current().last() is some(doubted) and limits.is_gap(doubted, report)
}

pub fn Runs.add(edit self, report: Report, baseline: Baseline) {
  proved require @are_agreed(baseline.limits)
  claim is_permutation(@reports, old @reports + [report])
  claim every held in @reports { held == report or (old @reports).has(held) }
  claim @current().last() == report and @are_agreed(baseline.limits)
  claim if every doubted in old @reports { is_jump(doubted, report, baseline.limits) } {
    @current() == [report]
  }

  claim if (old self).stays_with_jump(report, baseline)
      and report.time - (old self).current()[0].time < 30_000 {
    baseline.count_borne_out(@current()) == 0
      or (old self).may_change_side(@current()[0], report, baseline.limits)
  }

  @choose_run(report, baseline)
  if sides.find_shorter(@all_but_current(), @current(), report, baseline) is some(side) {
    @resume(side.start, side.end)
  }

  @reports.push(report)
  @current_size += 1
  if strays.begins_with_stray(@current(), @set_aside(), baseline) {
    @resume(@current_start() + 1, @reports.size)
  }
}

// Makes current the run that the report belongs to, which may be a new one.
fn Runs.choose_run(edit self, report: Report, baseline: Baseline) {
  // A report that comes late enough could follow from the stumble that broke a run, too.
  may_resume = baseline.continues(@interrupted(), report)
  undoes_stumble =
    may_resume and strays.is_stumble(@current(), @interrupted(), report, baseline.limits)
  if baseline.continues(@current(), report) and not undoes_stumble {
    @interrupted_size = 0
  } else if may_resume {
    @resume(@interrupted_start(), @current_start())
  } else if baseline.find_landing(@reports, report) is some(landing) {
    // The new run begins at the landing. If that's taken from the current run, it can't go on.
    broken_size = if landing < @current_start() { @current_size } else { 0 }
    @resume(landing, landing + 1)
    @interrupted_size = broken_size
  } else {
    @interrupt()
  }
}

// Makes these reports the current run, and sets all the others aside.
fn Runs.resume(edit self, start: Int, end: Int) {
  require 0 <= start <= end <= @reports.size
  claim is_permutation(@reports, old @reports)
  claim @current() == (old @reports)[start..end] and @interrupted_size == 0
  claim @reports == (old @reports)[..start] + (old @reports)[end..] + @current()

  run = copy @reports[start..end]
  @reports.remove_range(start, end)
  @reports.extend(run)
  @interrupted_size = 0
  @current_size = end - start
}

// Begins an empty run, and sets aside the one that was already interrupted.
pub fn Runs.interrupt(edit self) { @interrupted_size = replace(edit @current_size, 0) }

pub fn Runs.take_excess(edit self) -> List<Report> {
  end = @interrupted_start()
  if end <= most_set_aside { return [] }

  excess = copy @reports[most_set_aside..end]
  @reports.remove_range(most_set_aside, end)
  excess
}
