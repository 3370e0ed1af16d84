// Decides which reports to believe.
//
// A report that follows closely from the last trusted one is trusted at once. Any other begins a
// doubtful run, which is trusted if later reports bear it out, and rejected if they don't. So one
// bad report can't become the point that all the good ones are judged from. The same goes for a
// report that ends a gap inside a run, so a run may be trusted only in part.
import ./baseline { Baseline, is_agreed, is_jump }
import ./reports { Report }
import ./runs { Runs }
import ./thresholds { Thresholds }

pub table Reason | phrase: Str {
  jump           | "an impossible jump"
  out_of_order   | "repeated or out of order"
  // The report is old because the clock went back.
  set_back       | "repeated or out of order"
  unconfirmed    | "contradicted by later reports"
}

pub type Verdict = trusted(Report) | rejected(Report, Reason)

pub type Filter {
  pub readonly limits: Thresholds,
  pub readonly trusted: Report? = none,
  // The reports in doubt that are later than the trusted one, and those that are earlier. They're
  // kept apart so that an old line can neither count toward a later run nor break it.
  pub readonly ahead: Runs,
  behind: Runs,
  // Every report that it has trusted.
  pub readonly track: ProofOnly<List<Report>> = proof_only([]),
}
  claim @ahead.baseline.limits == @limits and @ahead.baseline.trusted == @trusted
  claim @behind.baseline.limits == @limits and @behind.baseline.trusted == @trusted
  claim every report in @ahead.in_doubt() { not @ahead.baseline.is_old(report) }
  claim every report in @behind.in_doubt() { @behind.baseline.is_old(report) }

pub spec fn trusted_in(verdicts: [Verdict]) -> [Report] {
  verdicts.filter(verdict => verdict is :trusted(_)).map(verdict => verdict.report())
}

pub spec fn Verdict.report(self) -> Report {
  match self {
    :trusted(report) | :rejected(report, _) => report
  }
}

pub spec fn Filter.in_doubt(self) -> [Report] { @behind.in_doubt() + @ahead.in_doubt() }

// Whether the report follows the last trusted one with neither a jump nor a gap.
spec fn Filter.is_on_track(self, report: Report) -> Bool {
  @trusted is some(last)
    and not is_jump(last, report, @limits)
    and report.time - last.time <= @limits.gap_after_seconds * 1000
}

pub fn Filter.new(limits: Thresholds) -> Filter {
  Filter { limits, ahead: Runs.new(Baseline { limits }), behind: Runs.new(Baseline { limits }) }
}

pub fn Filter.is_in_doubt(self) -> Bool { not (@ahead.is_empty() and @behind.is_empty()) }

// Returns the verdicts that this report settles. Every report gets one, sooner or later.
pub fn Filter.add(edit self, report: Report) -> List<Verdict> {
  spec believed = trusted_in(result)
  claim @track == old @track + believed and @limits == old @limits
  claim @trusted == (believed.last() else old @trusted)

  // What's believed is the start of a run that agrees, and ends with this report.
  claim if not believed.is_empty() {
    is_agreed(believed + @ahead.doubtful, @limits) and (believed + @ahead.doubtful).last() == report
  }

  // It takes three reports to leave the track, and three again after each gap.
  claim if believed.first() is some(first) and not (old self).is_on_track(first) {
    believed.size + @ahead.doubtful.size >= 3
  }

  claim every later in 1..believed.size {
    if believed[later].time - believed[later - 1].time > @limits.gap_after_seconds * 1000 {
      believed.size - later + @ahead.doubtful.size >= 3
    }
  }

  // A jump, a clock that went back or an hour's silence takes 30 s too.
  claim if believed.first() is some(first) and old @trusted is some(last) {
    if is_jump(last, first, @limits) or first.time - last.time > 3_600_000 {
      report.time - first.time >= 30_000
    }
  }

  // A jump lasts that long itself, with three reports of its own.
  claim if believed.first() is some(first) and old @trusted is some(last) {
    if last.time < first.time and is_jump(last, first, @limits) {
      believed.size >= 3 and believed[believed.size - 1].time - first.time >= 30_000
    }
  }

  // An old line is never believed along with a later report. Until it's believed, it leaves the
  // later ones just as they were.
  claim if old @trusted is some(last) {
    (every held in believed { (held.time <= last.time) == (report.time <= last.time) })
      and if report.time <= last.time and believed.is_empty() { identical(@ahead, old @ahead) }
  }

  // A report that's on the track is trusted at once, unless it's a repeat or bears out a run that's
  // in doubt. All those in doubt are then rejected.
  claim if (old self).is_on_track(report)
      and (every gone in old @ahead.dismissed { gone.time != report.time })
      and every doubted in (old self).in_doubt() {
        doubted.time != report.time and is_jump(doubted, report, @limits)
      } {
    believed == [report] and @in_doubt().is_empty()
  }

  // A jump doesn't become true just by lasting until the car could have got there. After a gap, an
  // earlier side may be believed in its place.
  claim if (old @ahead).stays_with_jump(report)
      and report.time - (old @ahead.doubtful)[0].time < 30_000 {
    believed.is_empty() or (old @ahead).may_change_side(believed[0], report)
  }

  // No report is lost, made up or judged twice.
  claim is_permutation(
    result.map(verdict => verdict.report()) + @in_doubt(),
    (old self).in_doubt() + [report],
  )

  claim every held in believed + @in_doubt() { held == report or (old self).in_doubt().has(held) }

  is_old = @ahead.baseline.is_old(report)
  edit lane = if is_old { @behind } else { @ahead }
  if lane.is_repeat(report) { return [:rejected(report, :out_of_order)] }

  lane.add(report)
  count = lane.baseline.count_borne_out(lane.doubtful)
  prove is_permutation(@in_doubt(), (old self).in_doubt() + [report])
  prove every held in @in_doubt() { held == report or (old self).in_doubt().has(held) }
  prove if every doubted in (old self).in_doubt() { is_jump(doubted, report, @limits) } {
    @run(is_old) == [report]
  }

  if count > 0 { @trust(is_old, count) } else { @keep_doubting(is_old) }
}

fn Filter.keep_doubting(edit self, is_old: Bool) -> List<Verdict> {
  claim is_permutation(result.map(verdict => verdict.report()) + @in_doubt(), (old self).in_doubt())
  claim every held in @in_doubt() { (old self).in_doubt().has(held) }
  claim trusted_in(result).is_empty() and if is_old { identical(@ahead, old @ahead) }

  if is_old { return refusals(@behind.take_excess(), @behind) }
  @behind.interrupt()
  refusals(@ahead.take_excess(), @ahead)
}

spec fn Filter.run(self, is_old: Bool) -> [Report] {
  if is_old { @behind.doubtful } else { @ahead.doubtful }
}

// Trusts the start of one doubtful run, and rejects all the other runs.
fn Filter.trust(edit self, is_old: Bool, count: Int) -> List<Verdict> {
  proved require 1 <= count <= @run(is_old).size
  spec run = (old self).run(is_old)
  claim is_permutation(result.map(verdict => verdict.report()) + @in_doubt(), (old self).in_doubt())
  claim every held in trusted_in(result) + @in_doubt() { (old self).in_doubt().has(held) }
  claim trusted_in(result) == run[..count] and trusted_in(result) + @ahead.doubtful == run
  claim @in_doubt() == @ahead.doubtful and @trusted == run[count - 1]
  claim @track == old @track + run[..count] and @limits == old @limits

  // If the clock went back, the track goes on from the old lines.
  if is_old { swap(edit @ahead, edit @behind) }
  verdicts = losses(@behind, @ahead)
    + refusals(@ahead.beaten(), @ahead)
    + confirmations(@ahead.doubtful[..count])
  @track = proof_only(@track + @ahead.doubtful[..count])
  @ahead.advance(count)
  @trusted = @ahead.baseline.trusted
  @behind = Runs.new(@ahead.baseline)
  verdicts
}

fn confirmations(run: [Report]) -> List<Verdict> {
  claim result.map(verdict => verdict.report()) == run and trusted_in(result) == run

  run.map(report => Verdict.trusted(report))
}

fn losses(loser: Runs, winner: Runs) -> List<Verdict> {
  claim result.map(verdict => verdict.report()) == loser.in_doubt()
    and trusted_in(result).is_empty()

  if not loser.leads_into_jump(winner) { return refusals(loser.reports(), loser) }
  loser.reports().map(report => Verdict.rejected(report, :set_back))
}

fn refusals(beaten: [Report], lane: Runs) -> List<Verdict> {
  claim result.map(verdict => verdict.report()) == beaten and trusted_in(result).is_empty()

  beaten.map(report => Verdict.rejected(report, reason_against(report, lane)))
}

fn reason_against(report: Report, lane: Runs) -> Reason {
  if lane.baseline.is_old(report) { return :out_of_order }
  if lane.baseline.opening(report) is :jump { :jump } else { :unconfirmed }
}
