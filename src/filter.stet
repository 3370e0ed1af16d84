// Decides which reports to believe.
//
// A report that follows closely from the last trusted one is trusted at once. Any other begins a
// doubtful run, which is trusted if later reports bear it out, and rejected if they don't. So one
// bad report can't become the point that all the good ones are judged from. The same goes for a
// report that ends a gap inside a run, so a run may be trusted only in part.
import ./baseline { Baseline, is_agreed, is_jump, is_long_gap }
import ./reports { Report }
import ./runs { Runs }
import ./thresholds { Thresholds }

pub table Reason | phrase: Str {
  jump           | "an impossible jump"
  out_of_order   | "repeated or out of order"
  // The report is old because the clock went back.
  set_back       | "repeated or out of order"
  unconfirmed    | "contradicted by later reports"
}

pub type Verdict = trusted(Report) | rejected(Report, Reason)

pub type Filter {
  pub readonly baseline: Baseline,
  // The reports in doubt that are later than the trusted one, and the old lines, which aren't.
  // They're kept apart so that an old line can neither count toward a later run nor break it.
  ahead: Runs = Runs.new(),
  behind: Runs = Runs.new(),
  // Rejected reports that the track has yet to pass, so that a repeat of one isn't taken for new.
  recently_rejected: List<Report> = [],
  // Every report that it has trusted.
  pub readonly track: ProofOnly<List<Report>> = proof_only([]),
}
  claim @ahead.are_agreed(@baseline.limits) and @behind.are_agreed(@baseline.limits)
  claim every report in @ahead.reports { not @baseline.is_old(report) }
  claim every report in @behind.reports { @baseline.is_old(report) }

pub spec fn trusted_in(verdicts: [Verdict]) -> [Report] {
  verdicts.filter(verdict => verdict is :trusted(_)).map(verdict => verdict.report())
}

pub spec fn Verdict.report(self) -> Report {
  match self {
    :trusted(report) | :rejected(report, _) => report
  }
}

pub spec fn Filter.in_doubt(self) -> [Report] { @behind.reports + @ahead.reports }

// Whether the report follows the last trusted one with neither a jump nor a gap.
spec fn Filter.is_on_track(self, report: Report) -> Bool {
  @baseline.trusted is some(last)
    and not is_jump(last, report, @baseline.limits)
    and report.time - last.time <= @baseline.limits.gap_after_seconds * 1000
}

pub fn Filter.new(limits: Thresholds) -> Filter { Filter { baseline: Baseline { limits } } }

pub fn Filter.last_trusted(self) -> Report? { @baseline.trusted }

pub fn Filter.is_in_doubt(self) -> Bool {
  not (@ahead.reports.is_empty() and @behind.reports.is_empty())
}

// Just after a report is trusted, these are the ones that bore it out, and that stay in doubt
// because they follow a gap.
pub fn Filter.witnesses(self) -> [Report] { @ahead.current() }

// The reports of the runs that could still go on, less any that may have the wrong date.
pub fn Filter.possible_successors(self) -> List<Report> {
  trusted = @baseline.trusted else return []
  (@ahead.interrupted() + @ahead.current()).filter(report => not is_long_gap(trusted, report))
}

// The reports in doubt that a trusted run may yet begin with.
pub fn Filter.possible_landings(self) -> List<Report> {
  firsts =
    @ahead.set_aside() + @ahead.interrupted().first_items(1) + @ahead.current().first_items(1)
  firsts.filter(report => not @looks_misdated(report))
}

// Whether the report is over an hour from the track, and from all the others in doubt.
fn Filter.looks_misdated(self, report: Report) -> Bool {
  if @baseline.trusted is some(trusted) and not is_long_gap(trusted, report) { return false }
  @ahead.reports.all(other => other == report or is_long_gap(other, report))
}

// Returns the verdicts that this report settles. Every report gets one, sooner or later.
pub fn Filter.add(edit self, report: Report) -> List<Verdict> {
  spec believed = trusted_in(result)
  claim @track == old @track + believed and @baseline.limits == old @baseline.limits
  claim @baseline.trusted == (believed.last() else old @baseline.trusted)

  // What's believed is the start of a run that agrees, and ends with this report.
  claim if not believed.is_empty() {
    is_agreed(believed + @ahead.current(), @baseline.limits)
      and (believed + @ahead.current()).last() == report
  }

  // It takes three reports to leave the track, and three again after each gap.
  claim if believed.first() is some(first) and not (old self).is_on_track(first) {
    believed.size + @ahead.current().size >= 3
  }

  claim every later in 1..believed.size {
    if believed[later].time - believed[later - 1].time > @baseline.limits.gap_after_seconds * 1000 {
      believed.size - later + @ahead.current().size >= 3
    }
  }

  // A jump, a clock that went back or an hour's silence takes 30 s too.
  claim if believed.first() is some(first) and old @baseline.trusted is some(last) {
    if is_jump(last, first, @baseline.limits) or first.time - last.time > 3_600_000 {
      report.time - first.time >= 30_000
    }
  }

  // A jump lasts that long itself, with three reports of its own.
  claim if believed.first() is some(first) and old @baseline.trusted is some(last) {
    if last.time < first.time and is_jump(last, first, @baseline.limits) {
      believed.size >= 3 and believed[believed.size - 1].time - first.time >= 30_000
    }
  }

  // An old line is never believed along with a later report. Until it's believed, it leaves the
  // later ones just as they were.
  claim if old @baseline.trusted is some(last) {
    (every held in believed { (held.time <= last.time) == (report.time <= last.time) })
      and if report.time <= last.time and believed.is_empty() { identical(@ahead, old @ahead) }
  }

  // A report that's on the track is trusted at once, unless it's a repeat or bears out a run that's
  // in doubt. All those in doubt are then rejected.
  claim if (old self).is_on_track(report)
      and (every gone in old @recently_rejected { gone.time != report.time })
      and every doubted in (old self).in_doubt() {
        doubted.time != report.time and is_jump(doubted, report, @baseline.limits)
      } {
    believed == [report] and @in_doubt().is_empty()
  }

  // A jump doesn't become true just by lasting until the car could have got there. After a gap, an
  // earlier side may be believed in its place.
  claim if (old @ahead).stays_with_jump(report, old @baseline)
      and report.time - (old @ahead).current()[0].time < 30_000 {
    believed.is_empty() or (old @ahead).may_change_side(believed[0], report, @baseline.limits)
  }

  // No report is lost, made up or judged twice.
  claim is_permutation(
    result.map(verdict => verdict.report()) + @in_doubt(),
    (old self).in_doubt() + [report],
  )

  claim every held in believed + @in_doubt() { held == report or (old self).in_doubt().has(held) }

  if @is_repeat(report) { return [:rejected(report, :out_of_order)] }
  if @baseline.is_old(report) {
    @behind.add(report, @baseline)
    @settle_behind(@baseline.count_borne_out(@behind.current()))
  } else {
    @ahead.add(report, @baseline)
    @settle_ahead(@baseline.count_borne_out(@ahead.current()))
  }
}

// Some receivers say everything twice, and that mustn't break a run.
fn Filter.is_repeat(self, report: Report) -> Bool {
  @baseline.trusted?.time == report.time
    or @ahead.current().last()?.time == report.time
    or @behind.current().last()?.time == report.time
    or has_copy(@ahead.reports, report)
    or has_copy(@behind.reports, report)
    or has_copy(@recently_rejected, report)
}

fn has_copy(reports: [Report], report: Report) -> Bool {
  reports.any(other => other.time == report.time and other.place == report.place)
}

// Whether the verdicts lose no report, and if they trust some of the run, leave just its rest in
// doubt.
spec fn Filter.has_settled(self, run: [Report], verdicts: [Verdict], before: Filter) -> Bool {
  believed = trusted_in(verdicts)
  is_permutation(verdicts.map(verdict => verdict.report()) + @in_doubt(), before.in_doubt())
    and (every held in believed + @in_doubt() { before.in_doubt().has(held) })
    and @track == before.track + believed
    and @baseline.limits == before.baseline.limits
    and @baseline.trusted == (believed.last() else before.baseline.trusted)
    and if not believed.is_empty() {
      believed + @ahead.current() == run and @in_doubt() == @ahead.current()
    }
}

// Gives the verdicts that are due after a later report, once that many of its run are borne out.
fn Filter.settle_ahead(edit self, borne_out: Int) -> List<Verdict> {
  proved require 0 <= borne_out <= @ahead.current().size
  spec run = (old @ahead).current()
  claim trusted_in(result) == run[..borne_out]
  claim @has_settled(run, result, old self)

  if borne_out == 0 {
    // A clock that has gone back writes nothing but old lines. So a later report breaks their run,
    // or a few late lines among good ones could add up to such a clock.
    @behind.interrupt()
    return rejections(@ahead.take_excess(), @baseline)
  }

  (winner, old_lines) = (replace(edit @ahead, Runs.new()), replace(edit @behind, Runs.new()))
  rejected = old_line_rejections(old_lines.reports, winner.current()[0], @baseline)
  rejected + @trust(winner, borne_out)
}

// The same, after an old line.
fn Filter.settle_behind(edit self, borne_out: Int) -> List<Verdict> {
  proved require 0 <= borne_out <= @behind.current().size
  spec run = (old @behind).current()
  claim trusted_in(result) == run[..borne_out]
  claim @has_settled(run, result, old self)
  claim if trusted_in(result).is_empty() { identical(@ahead, old @ahead) }

  if borne_out == 0 { return rejections(@behind.take_excess(), @baseline) }

  // The clock went back, so the track goes on from the old lines.
  (winner, later) = (replace(edit @behind, Runs.new()), replace(edit @ahead, Runs.new()))
  rejected = rejections(later.reports, @baseline)
  rejected + @trust(winner, borne_out)
}

// Trusts the first `count` reports of the winner's current run, and rejects its other runs. The
// rest of that run goes back in doubt.
fn Filter.trust(edit self, winner: Runs, count: Int) -> List<Verdict> {
  proved require 1 <= count <= winner.current().size and winner.are_agreed(@baseline.limits)
  proved require @in_doubt().is_empty()
  spec believed = trusted_in(result)
  claim is_permutation(result.map(verdict => verdict.report()) + @in_doubt(), winner.reports)
  claim every held in believed + @in_doubt() { winner.reports.has(held) }
  claim believed == winner.current()[..count] and believed + @ahead.current() == winner.current()
  claim @in_doubt() == @ahead.current() and @baseline.trusted == winner.current()[count - 1]
  claim @track == old @track + believed and @baseline.limits == old @baseline.limits

  (run, others) = (winner.current(), winner.all_but_current())
  (trusted, latest) = (run[count - 1], run[run.size - 1])
  verdicts = rejections(others, @baseline) + confirmations(run[..count])
  @recently_rejected.extend(others)
  @recently_rejected.retain(report => trusted.time < report.time < latest.time)
  @track = proof_only(@track + run[..count])
  @baseline.trusted = trusted
  @ahead = Runs.new(run[count..])
  verdicts
}

// Whether `landing` is a jump, and goes on unbroken from the last three old lines. That's how a
// moving car looks if its clock goes back a little.
fn leads_into_jump(old_lines: [Report], landing: Report, baseline: Baseline) -> Bool {
  [.., first, second, third] = old_lines else return false
  baseline.opening(landing) is :jump
    and [(first, second), (second, third), (third, landing)].all(
      ((from, to)) => from.line < to.line
        and baseline.agree(from, to)
        and not baseline.limits.is_gap(from, to)
    )
}

fn confirmations(run: [Report]) -> List<Verdict> {
  claim result.map(verdict => verdict.report()) == run and trusted_in(result) == run

  run.map(report => Verdict.trusted(report))
}

fn rejections(reports: [Report], baseline: Baseline) -> List<Verdict> {
  claim result.map(verdict => verdict.report()) == reports and trusted_in(result).is_empty()

  reports.map(report => Verdict.rejected(report, reason_against(report, baseline)))
}

// Rejects the old lines when a later run is trusted, which begins at `first`.
fn old_line_rejections(old_lines: [Report], first: Report, baseline: Baseline) -> List<Verdict> {
  claim result.map(verdict => verdict.report()) == old_lines and trusted_in(result).is_empty()

  reason: Reason = if leads_into_jump(old_lines, first, baseline) {
    :set_back
  } else {
    :out_of_order
  }

  old_lines.map(report => Verdict.rejected(report, reason))
}

fn reason_against(report: Report, baseline: Baseline) -> Reason {
  if baseline.is_old(report) { return :out_of_order }
  if baseline.opening(report) is :jump { :jump } else { :unconfirmed }
}
