// Decides which reports to believe.
//
// A report that follows closely from the last trusted one is trusted at once. Any other begins a
// doubtful run, which is trusted if later reports bear it out, and rejected if they don't. So one
// bad report can't become the point that all the good ones are judged from.
import ./geo
import ./reports { Report }
import ./thresholds { Thresholds }

// After a silence this long, the report's date may be what's wrong.
const long_gap_ms = 3_600_000

// How a run begins, and so how much it takes to be believed.
table Opening | min_reports: Int | min_ms: Int {
  unbroken    | 1                | 0
  first       | 3                | 0
  gap         | 3                | 0
  long_gap    | 3                | 30_000
  jump        | 3                | 30_000
}

pub table Reason | phrase: Str {
  jump           | "an impossible jump"
  out_of_order   | "repeated or out of order"
  unconfirmed    | "contradicted by the next report"
}

pub type Verdict = trusted(Report) | rejected(Report, Reason)

pub type Filter { pub readonly trusted: Report? = none, doubtful: List<Report> = [] }

pub fn Filter.new() -> Filter { Filter {} }

pub fn Filter.is_in_doubt(self) -> Bool { not @doubtful.is_empty() }

// Returns the verdicts that this report settles. Every report gets one, sooner or later.
pub fn Filter.add(edit self, report: Report, limits: Thresholds) -> List<Verdict> {
  // Some receivers say everything twice, and that mustn't break a run.
  if @trusted?.time == report.time or @doubtful.last()?.time == report.time {
    return [:rejected(report, :out_of_order)]
  }

  var verdicts = List<Verdict>()
  if not @continues_run(report, limits) {
    for doubted in @doubtful { verdicts.push(:rejected(doubted, @reason(doubted, limits))) }
    @doubtful.clear()
  }

  @doubtful.push(report)
  first = @doubtful[0]
  opening = @opening(first, limits)
  if @doubtful.size >= opening.min_reports and report.time - first.time >= opening.min_ms {
    for confirmed in @doubtful { verdicts.push(:trusted(confirmed)) }
    @doubtful.clear()
    @trusted = report
  }

  verdicts
}

fn Filter.opening(self, first: Report, limits: Thresholds) -> Opening {
  trusted = @trusted else return :first
  if not limits.can_follow(trusted, first) { return :jump }
  if first.time - trusted.time > long_gap_ms { return :long_gap }
  if limits.is_gap(trusted, first) { :gap } else { :unbroken }
}

fn Filter.continues_run(self, report: Report, limits: Thresholds) -> Bool {
  doubted = @doubtful.last() else return false
  if not limits.can_follow(doubted, report) { return false }
  trusted = @trusted else return true
  if @opening(@doubtful[0], limits) is not :jump or not limits.can_follow(trusted, report) {
    return true
  }

  // Given time, the car could have reached any place that the signal jumped to. So a report that
  // fits both goes with the one that it's nearer to.
  doubted.time > trusted.time
    and geo.distance(doubted.place, report.place) < geo.distance(trusted.place, report.place)
}

fn Filter.reason(self, report: Report, limits: Thresholds) -> Reason {
  if @trusted is some(trusted) and report.time <= trusted.time { return :out_of_order }
  if @opening(@doubtful[0], limits) is :jump { :jump } else { :unconfirmed }
}
