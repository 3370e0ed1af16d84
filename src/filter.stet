// Decides which reports to believe.
//
// A report that follows closely from the last trusted one is trusted at once. Any other begins a
// doubtful run, which is trusted if later reports bear it out, and rejected if they don't. So one
// bad report can't become the point that all the good ones are judged from. The same goes for a
// report that ends a gap inside a run, so a run may be trusted only in part.
import ./geo
import ./reports { Report }
import ./thresholds { Thresholds }

// After a silence this long, the report's date may be what's wrong.
const long_gap_ms = 3_600_000

// That's 30 s of reports at ten a second. It limits the work for each later one.
const most_set_aside = 300

// How a run begins, and so how much it takes to be believed.
table Opening | min_reports: Int | min_ms: Int {
  unbroken    | 1                | 0
  first       | 3                | 0
  gap         | 3                | 0
  long_gap    | 3                | 30_000
  jump        | 3                | 30_000
}

pub table Reason | phrase: Str {
  jump           | "an impossible jump"
  out_of_order   | "repeated or out of order"
  unconfirmed    | "contradicted by later reports"
}

pub type Verdict = trusted(Report) | rejected(Report, Reason)

pub type Filter {
  pub readonly limits: Thresholds,
  pub readonly trusted: Report? = none,
  pub readonly doubtful: List<Report> = [],
  // The run that the latest report broke. It may go on with the next one, or else a receiver that
  // stumbled on every third report would never be believed.
  interrupted: List<Report> = [],
  // The reports of earlier runs. They're kept until one is trusted, in case the signal returns to a
  // place that it jumped to, by when the car could have driven there.
  set_aside: List<Report> = [],
  // Every report that it has trusted.
  pub readonly track: ProofOnly<List<Report>> = proof_only([]),
}
  claim has_no_jump(@doubtful, @limits) and has_no_jump(@interrupted, @limits)
  claim if @doubtful.is_empty() { @interrupted.is_empty() and @set_aside.is_empty() }

// Whether the clock didn't move on, or neither wander nor the top speed explains the move.
spec fn is_jump(from: Report, to: Report, limits: Thresholds) -> Bool {
  ms_per_hour = 3_600_000
  distance = geo.distance(from.place, to.place)
  to.time <= from.time
    or (distance >= limits.wander_meters * 1000
      and distance * ms_per_hour > limits.top_speed_kmh * 1_000_000 * (to.time - from.time))
}

spec fn has_no_jump(run: [Report], limits: Thresholds) -> Bool {
  every later in 1..run.size { not is_jump(run[later - 1], run[later], limits) }
}

pub spec fn trusted_in(verdicts: [Verdict]) -> [Report] {
  verdicts.filter(verdict => verdict is :trusted(_)).map(verdict => verdict.report())
}

pub spec fn Verdict.report(self) -> Report {
  match self {
    :trusted(report) | :rejected(report, _) => report
  }
}

pub spec fn Filter.in_doubt(self) -> [Report] { @set_aside + @interrupted + @doubtful }

// Whether the report follows the last trusted one with neither a jump nor a gap.
spec fn Filter.is_on_track(self, report: Report) -> Bool {
  @trusted is some(last)
    and not is_jump(last, report, @limits)
    and report.time - last.time <= @limits.gap_after_seconds * 1000
}

// Whether the only run in doubt jumped away from the track, and the report is nearer to that run.
spec fn Filter.stays_with_jump(self, report: Report) -> Bool {
  (some(last), some(doubted)) = (@trusted, @doubtful.last()) else return false
  @interrupted.is_empty()
    and last.time < doubted.time
    and is_jump(last, @doubtful[0], @limits)
    and not is_jump(doubted, report, @limits)
    and geo.distance(doubted.place, report.place) < geo.distance(last.place, report.place)
}

pub fn Filter.new(limits: Thresholds) -> Filter { Filter { limits } }

pub fn Filter.is_in_doubt(self) -> Bool { not @doubtful.is_empty() }

// The runs that the next report could go on with, less any report that may have the wrong date.
pub fn Filter.candidates(self) -> List<Report> {
  trusted = @trusted else return []
  (@doubtful + @interrupted).filter(report => not is_long_gap(trusted, report))
}

// The reports in doubt that a trusted run may yet begin with.
pub fn Filter.landings(self) -> List<Report> {
  (@set_aside + @interrupted.first_items(1) + @doubtful.first_items(1)).filter(
    report => not @looks_misdated(report)
  )
}

// Whether the report is over an hour from the track, and from all the others in doubt.
fn Filter.looks_misdated(self, report: Report) -> Bool {
  if @trusted is some(trusted) and not is_long_gap(trusted, report) { return false }
  (@set_aside + @interrupted + @doubtful).all(
    other => other == report or is_long_gap(other, report)
  )
}

// Returns the verdicts that this report settles. Every report gets one, sooner or later.
pub fn Filter.add(edit self, report: Report) -> List<Verdict> {
  spec believed = trusted_in(result)
  claim @track == old @track + believed and @limits == old @limits
  claim has_no_jump(believed, @limits)
  claim if believed.is_empty() {
    @trusted == old @trusted
  } else {
    @trusted == report and believed.last() == report
  }

  // It takes three reports to leave the track. A jump or an hour's silence takes 30 s too.
  claim if believed.first() is some(first) and not (old self).is_on_track(first) {
    believed.size >= 3
  }

  claim if believed.first() is some(first) and old @trusted is some(last) {
    if is_jump(last, first, @limits) or first.time - last.time > 3_600_000 {
      report.time - first.time >= 30_000
    }
  }

  // A report that's on the track is trusted at once, unless it bears out a run that's in doubt. All
  // those in doubt are then rejected.
  claim if (old self).is_on_track(report) and every doubted in (old self).in_doubt() {
    doubted.time != report.time and is_jump(doubted, report, @limits)
  } {
    believed == [report] and @in_doubt().is_empty()
  }

  // A jump doesn't become true just by lasting until the car could have got there.
  claim if (old self).stays_with_jump(report) and report.time - (old @doubtful)[0].time < 30_000 {
    believed.is_empty()
  }

  // No report is lost, made up or judged twice.
  claim is_permutation(
    result.map(verdict => verdict.report()) + @in_doubt(),
    (old self).in_doubt() + [report],
  )

  claim every held in believed + @in_doubt() { held == report or (old self).in_doubt().has(held) }

  // Some receivers say everything twice, and that mustn't break a run.
  if @trusted?.time == report.time or @is_repeat(report) {
    return [:rejected(report, :out_of_order)]
  }

  @choose_run(report)
  if @begins_with_stray() { @set_aside.push(@doubtful.remove(0)) }
  count = @count_borne_out()
  if count == 0 { return @reject_excess() }

  verdicts = @rejections(@set_aside + @interrupted) + confirmations(@doubtful[..count])
  self = Filter {
    limits: @limits,
    trusted: @doubtful[count - 1],
    doubtful: copy @doubtful[count..],
    track: proof_only(@track + @doubtful[..count]),
  }

  verdicts
}

fn Filter.is_repeat(self, report: Report) -> Bool {
  @doubtful.last()?.time == report.time
    or (@set_aside + @interrupted + @doubtful).any(
      doubted => doubted.time == report.time and doubted.place == report.place
    )
}

// Whether the run's first report strayed from where the car was parked before a long silence, and
// still is. The report from before is never trusted, so a ride couldn't tell.
fn Filter.begins_with_stray(self) -> Bool {
  [first, second, third] = @doubtful else return false
  @set_aside.any(
    before => before.line < first.line
      and first.time - before.time > long_gap_ms
      and @opening(before) is not :jump
      and not @limits.are_near(before, first)
      and @limits.are_near(before, second)
      and @limits.are_near(before, third)
  )
}

// How many of the doubtful run's reports can be trusted.
fn Filter.count_borne_out(self) -> Int {
  (first, last) = (@doubtful[0], @doubtful[@doubtful.size - 1])
  opening = @opening(first)
  if @doubtful.size < opening.min_reports or last.time - first.time < opening.min_ms { return 0 }

  for index in 1..@doubtful.size {
    ends_gap = @limits.is_gap(@doubtful[index - 1], @doubtful[index])
    if ends_gap and @doubtful.size - index < Opening.gap.min_reports { return index }
  }

  @doubtful.size
}

fn is_long_gap(a: Report, b: Report) -> Bool { (b.time - a.time).abs() > long_gap_ms }

fn Filter.agree(self, earlier: Report, later: Report) -> Bool {
  @limits.can_follow(earlier, later) and not is_long_gap(earlier, later)
}

// Puts the report at the end of the run that it belongs to, which becomes the doubtful one.
fn Filter.choose_run(edit self, report: Report) {
  claim is_permutation(@in_doubt(), (old self).in_doubt() + [report])

  if @continues(@doubtful, report) and not @undoes_stumble(report) {
    @set_aside.append(replace(edit @interrupted, []))
  } else if @continues(@interrupted, report) {
    @set_aside.append(replace(edit @doubtful, replace(edit @interrupted, [])))
  } else {
    earlier = @set_aside + @interrupted + @doubtful
    landing = @find_landing(earlier, report)
    @set_aside.append(replace(edit @interrupted, replace(edit @doubtful, [])))
    if landing is some(index) {
      // The new run begins at the landing, so the run that had it can't go on.
      if index >= @set_aside.size { @set_aside.append(replace(edit @interrupted, [])) }
      @doubtful.push(@set_aside.remove(index))
    }
  }

  @doubtful.push(report)
}

// A report that the car could have driven to may still be part of a jump. This finds the nearest
// report that the signal jumped to, that it can follow, and that it's nearer to than to the track.
fn Filter.find_landing(self, earlier: [Report], report: Report) -> Int? {
  claim if result is some(index) { 0 <= index < earlier.size and @agree(earlier[index], report) }

  trusted = try @trusted
  if not @limits.can_follow(trusted, report) { return none }

  var landing: Int? = none, nearest = geo.distance(trusted.place, report.place)
  for index, doubted in earlier {
    distance = geo.distance(doubted.place, report.place)
    has_jumped = @limits.is_too_fast(trusted, doubted)
    if distance < nearest and has_jumped and @agree(doubted, report) {
      (landing, nearest) = (index, distance)
    }
  }

  landing
}

fn Filter.reject_excess(edit self) -> List<Verdict> {
  claim is_permutation(result.map(verdict => verdict.report()) + @in_doubt(), (old self).in_doubt())

  excess = @set_aside.split_off(min(@set_aside.size, most_set_aside))
  @rejections(excess)
}

fn Filter.opening(self, first: Report) -> Opening {
  trusted = @trusted else return :first
  if not @limits.can_follow(trusted, first) { return :jump }
  if is_long_gap(trusted, first) { return :long_gap }
  if @limits.is_gap(trusted, first) { :gap } else { :unbroken }
}

fn Filter.continues(self, run: [Report], report: Report) -> Bool {
  doubted = run.last() else return false
  if not @agree(doubted, report) { return false }
  trusted = @trusted else return true
  if @opening(run[0]) is not :jump or not @limits.can_follow(trusted, report) { return true }

  // Given time, the car could have reached any place that the signal jumped to. So a report that
  // fits both goes with the one that it's nearer to.
  doubted.time > trusted.time
    and geo.distance(doubted.place, report.place) < geo.distance(trusted.place, report.place)
}

// Whether the report is back where the interrupted run was, and away from the one report that broke
// that run. If it comes late enough, it could follow from that one too.
fn Filter.undoes_stumble(self, report: Report) -> Bool {
  [stumble] = @doubtful else return false
  interrupted = @interrupted.last() else return false
  @continues(@interrupted, report)
    and @limits.are_near(interrupted, report)
    and not @limits.are_near(stumble, report)
}

fn confirmations(run: [Report]) -> List<Verdict> {
  claim result.map(verdict => verdict.report()) == run and trusted_in(result) == run

  run.map(report => Verdict.trusted(report))
}

fn Filter.rejections(self, beaten: [Report]) -> List<Verdict> {
  claim result.map(verdict => verdict.report()) == beaten and trusted_in(result).is_empty()

  beaten.map(report => Verdict.rejected(report, @reason_against(report)))
}

fn Filter.reason_against(self, report: Report) -> Reason {
  if @trusted is some(trusted) and report.time <= trusted.time { return :out_of_order }
  if @opening(report) is :jump { :jump } else { :unconfirmed }
}
