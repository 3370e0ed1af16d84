// Decides which reports to believe.
//
// A report that follows closely from the last trusted one is trusted at once. Any other begins a
// doubtful run, which is trusted if later reports bear it out, and rejected if they don't. So one
// bad report can't become the point that all the good ones are judged from.
import ./geo
import ./reports { Report }
import ./thresholds { Thresholds }

// After a silence this long, the report's date may be what's wrong.
const long_gap_ms = 3_600_000

// How a run begins, and so how much it takes to be believed.
table Opening | min_reports: Int | min_ms: Int {
  unbroken    | 1                | 0
  first       | 3                | 0
  gap         | 3                | 0
  long_gap    | 3                | 30_000
  jump        | 3                | 30_000
}

pub table Reason | phrase: Str {
  jump           | "an impossible jump"
  out_of_order   | "repeated or out of order"
  unconfirmed    | "contradicted by later reports"
}

pub type Verdict = trusted(Report) | rejected(Report, Reason)

pub type Filter {
  pub readonly limits: Thresholds,
  pub readonly trusted: Report? = none,
  doubtful: List<Report> = [],
  // The run that the latest report broke. It may go on with the next one, or else a receiver that
  // stumbled on every third report would never be believed.
  interrupted: List<Report> = [],
}

pub fn Filter.new(limits: Thresholds) -> Filter { Filter { limits } }

pub fn Filter.is_in_doubt(self) -> Bool { not @doubtful.is_empty() }

// Returns the verdicts that this report settles. Every report gets one, sooner or later.
pub fn Filter.add(edit self, report: Report) -> List<Verdict> {
  // Some receivers say everything twice, and that mustn't break a run.
  if @trusted?.time == report.time or @doubtful.last()?.time == report.time {
    return [:rejected(report, :out_of_order)]
  }

  beaten = if @continues(@doubtful, report) and not @undoes_stumble(report) {
    replace(edit @interrupted, [])
  } else if @continues(@interrupted, report) {
    replace(edit @doubtful, replace(edit @interrupted, []))
  } else {
    replace(edit @interrupted, replace(edit @doubtful, []))
  }

  var verdicts = @rejections(beaten)

  @doubtful.push(report)
  first = @doubtful[0]
  opening = @opening(first)
  if @doubtful.size >= opening.min_reports and report.time - first.time >= opening.min_ms {
    verdicts.append(@rejections(@interrupted))
    for confirmed in @doubtful { verdicts.push(:trusted(confirmed)) }
    self = Filter { limits: @limits, trusted: report }
  }

  verdicts
}

fn Filter.opening(self, first: Report) -> Opening {
  trusted = @trusted else return :first
  if not @limits.can_follow(trusted, first) { return :jump }
  if first.time - trusted.time > long_gap_ms { return :long_gap }
  if @limits.is_gap(trusted, first) { :gap } else { :unbroken }
}

fn Filter.continues(self, run: [Report], report: Report) -> Bool {
  doubted = run.last() else return false
  if not @limits.can_follow(doubted, report) { return false }
  trusted = @trusted else return true
  if @opening(run[0]) is not :jump or not @limits.can_follow(trusted, report) { return true }

  // Given time, the car could have reached any place that the signal jumped to. So a report that
  // fits both goes with the one that it's nearer to.
  doubted.time > trusted.time
    and geo.distance(doubted.place, report.place) < geo.distance(trusted.place, report.place)
}

// Whether the report is back where the interrupted run was, and away from the one report that broke
// that run. If it comes late enough, it could follow from that one too.
fn Filter.undoes_stumble(self, report: Report) -> Bool {
  [stumble] = @doubtful else return false
  interrupted = @interrupted.last() else return false
  @continues(@interrupted, report)
    and @limits.is_wander(geo.distance(interrupted.place, report.place))
    and not @limits.is_wander(geo.distance(stumble.place, report.place))
}

fn Filter.rejections(self, run: [Report]) -> List<Verdict> {
  first = run.first() else return []
  reason: Reason = if @trusted is some(trusted) and first.time <= trusted.time {
    :out_of_order
  } else if @opening(first) is :jump {
    :jump
  } else {
    :unconfirmed
  }

  run.map(report => Verdict.rejected(report, reason))
}
