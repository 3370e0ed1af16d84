// One ride, from the key that starts it.
//
// A key has no time of its own. It's placed by how many lines of the positions file had been read
// when it was pressed, so the file, the tariff and those numbers are all that a fare depends on.
import time
import ./basket { Basket }
import ./bill { Bill, billed_as, quantity_of }
import ./filter { Filter }
import ./geo
import ./hidden_jumps { HiddenJumps }
import ./motion { Kind, Leg, Motion, measured_as }
import ./pricing
import ./reports { Instant, Report }
import ./sieve { Judging, Sieve }
import ./stops { Stops }
import ./tariff { Cap, Tariff }

part ride_rules

pub type Ride {
  pub readonly start_line: Size,
  // The fields below leave out the reports that this still holds, which `so_far` meters too.
  pub readonly sieve: Sieve,
  pub readonly bill: Bill,
  pub readonly first: Report? = none,
  motion: Motion? = none,
  pub readonly last_leg: Leg? = none,
  pub readonly jumps: List<Leg> = [],
  hidden_jumps: HiddenJumps = HiddenJumps.new(),
  // The time of the latest report, each time that the clock went back from it.
  pub readonly setbacks: List<Instant> = [],
  pub stops: Stops = Stops.new(),
  pub extras: Basket = Basket.new(),
  pub readonly used_lines: Size = 0,
  pub readonly ignored_lines: Size = 0,
}
  // All that's charged comes after a report that was read once the ride had started, and lies in
  // time that's already settled.
  claim match (@first, @motion) {
    (some(first), some(moving)) => first.line > @start_line
      and first.time <= moving.anchor().time
      and @bill.lies_within(first.time, moving.anchor().time)
    (none, none) => @bill.stretches.is_empty()
    else => false
  }
  // The ride meters all that the sieve keeps, in order, and nothing else.
  claim match @motion {
    some(moving) => moving.track == @sieve.kept
      and @first == @sieve.kept.first()
      and moving.latest() == @sieve.kept.last()
    none => @sieve.kept.is_empty()
  }
  claim @used_lines == @sieve.given.size
  claim every report in @sieve.given { report.line > @start_line }
  claim if @motion is some(moving) { moving.limits == @sieve.limits }
  // The bill has exactly the travel, the waiting and the gaps' distance that were measured.
  claim if @motion is some(moving) {
    every kind: Kind {
      billed_as(kind, @bill.stretches) == measured_as(kind, moving.legs)
    }
  }
  // Each gap between the reports is free, or an estimate of no more than its straight distance.
  claim every later in 1..@sieve.kept.size {
    if ends_gap(@sieve, later) {
      @motion is some(moving)
        and @sieve.kept[later].time <= moving.anchor().time
        and @bill.at_most_estimates(@sieve.kept[later - 1], @sieve.kept[later])
    }
  }

pub fn Ride.new(start_line: Size, preceding: Report?, tariff: Tariff) -> Ride {
  Ride { start_line, sieve: Sieve.new(preceding, tariff.signal), bill: Bill.new(tariff.base_fare) }
}

// The ride as it would be if no more reports came. The way back from a stray or a false place may
// be in doubt for 30 s, since it's a jump, and the way there mustn't be charged meanwhile.
pub fn Ride.so_far(take self, signal: Filter, tariff: Tariff) -> Ride {
  // It meters no reports but those that are held. With none in doubt, it ends at the last of them.
  spec unmetered = old @sieve.held + old @sieve.trial.reports
  claim result.goes_on_from(old self)
  claim every report in result.sieve.kept { (old @sieve.kept + unmetered).has(report) }
  claim result.sieve.given == old @sieve.given
  claim result.sieve.is_in_doubt(signal) == (old @sieve).is_in_doubt(signal)
  claim if not (old @sieve).is_in_doubt(signal) { result.latest() == result.sieve.given.last() }
  claim if unmetered.is_empty() { identical(result, old self) }

  judging = @sieve.close(signal)
  while @move_to_next(tariff, judging) {
    invariant every report in @sieve.kept + @sieve.held {
      (old @sieve.kept + unmetered).has(report)
    }
  }

  self
}

pub fn Ride.latest(self) -> Report? { @motion?.latest() }

// The cap that applies if the ride ends here.
pub fn Ride.cap(self, tariff: Tariff) -> Cap? {
  tariff.cap_between(try @first?.place, try @motion?.place())
}

// Whether the display has a requested stop. A report that's still held may have ended it there.
pub fn Ride.shows_stop(self, signal: Filter, tariff: Tariff) -> Bool {
  @stops.is_open() and @so_far(signal, tariff).stops.is_open()
}

// Counts a line that was rejected or couldn't be read.
pub fn Ride.ignore(edit self, line: Int) {
  if line > @start_line { @ignored_lines += 1 }
}

// The filter may come to believe a clock that went back, but a ride only moves forward.
pub fn Ride.has_passed(self, report: Report) -> Bool {
  @sieve.latest() is some(latest) and report.time <= latest.time
}

// Records that the clock went back, by a trusted report that the ride has passed.
pub fn Ride.note_setback(edit self, report: Report) {
  require @has_passed(report)

  latest = @sieve.latest() else never
  if report.line > @start_line and @paused_until() is none { @setbacks.push(latest.time) }
}

// After the clock has gone back, nothing is charged until a report is later than this.
pub fn Ride.paused_until(self) -> Instant? {
  if @setbacks.last() == @sieve.latest()?.time { @setbacks.last() } else { none }
}

// Takes a trusted report, which the filter may have held since before the ride began. It trusts
// reports in the file's order, so such a one never comes after one of the ride's own.
pub fn Ride.add(edit self, report: Report, witnesses: [Report], tariff: Tariff) {
  require not @has_passed(report)
  require report.line > @start_line or @used_lines == 0
  claim @goes_on_from(old self) and @sieve.held.size <= 3
  claim @sieve.given
    == if report.line > @start_line { old @sieve.given + [report] } else { old @sieve.given }

  if report.line <= @start_line {
    @sieve = Sieve.new(report, @sieve.limits)
    return
  }

  @used_lines += 1
  @hidden_jumps.watch(report, witnesses, @sieve.limits)
  @sieve.add(report, witnesses)
  while @move_to_next(tariff, :when_sure) {}
}

// Meters the next report that the sieve keeps. Returns false if it has none ready.
fn Ride.move_to_next(edit self, tariff: Tariff, judging: Judging) -> Bool {
  claim @goes_on_from(old self) and @sieve.given == old @sieve.given
  claim every report in @sieve.kept + @sieve.held {
    (old @sieve.kept + old @sieve.held).has(report)
  }

  claim if result {
    not (old @sieve.held).is_empty()
  } else {
    identical(self, old self) and @sieve.held.size <= if judging is :at_once { 0 } else { 3 }
  }

  report = @sieve.next(judging) else return false
  edit moving = @motion else {
    @first = report
    @motion = Motion.new(report, @sieve.limits)
    return true
  }

  spec settled = moving.anchor().time
  @stops.locate_key(moving.latest(), report)
  legs = moving.add(report, @hidden_jumps.gap_limit(moving.latest(), report, @sieve.limits))
  for index, leg in legs {
    invariant every later in 1..@sieve.kept.size {
      if ends_gap(@sieve, later) and (later < @sieve.kept.size - 1 or index == legs.size) {
        @bill.at_most_estimates(@sieve.kept[later - 1], @sieve.kept[later])
      }
    }

    invariant every kind: Kind {
      billed_as(kind, @bill.stretches)
        == billed_as(kind, old @bill.stretches) + measured_as(kind, legs[..index])
    }

    invariant @first is some(first)
      and @bill.lies_within(first.time, if index == 0 { settled } else { legs[index - 1].to.time })

    charge(edit @bill, leg, @stops.follow(leg, tariff.signal), tariff)
    if leg.kind is :jump { @jumps.push(leg) }
    @last_leg = leg
  }

  true
}

fn charge(edit charged: Bill, leg: Leg, stop: Int?, tariff: Tariff) {
  proved require every stretch in charged.stretches { stretch.end <= leg.from.time }
  proved require if leg.kind is :jump { leg.distance == 0 }
  claim every since: Instant {
    if since <= leg.from.time and (old charged).lies_within(since, leg.from.time) {
      charged.lies_within(since, leg.to.time)
    }
  }

  // The bill grows by the leg's own distance or time, as its own kind, and at its own prices.
  claim every kind: Kind {
    billed_as(kind, charged.stretches)
      == billed_as(kind, old charged.stretches) + measured_as(kind, [leg])
  }

  claim every item: bill.Item {
    quantity_of(item, charged.stretches)
      == quantity_of(item, old charged.stretches)
        + quantity_of(item, pricing.price(leg, stop, tariff))
  }

  claim if leg.kind is :jump { identical(charged, old charged) }
  claim keeps_gaps_fair(old charged, charged, leg)
  claim charged.extends(old charged, leg.from.time)

  stretches = pricing.price(leg, stop, tariff)
  for index, stretch in stretches {
    invariant every since: Instant {
      if since <= leg.from.time and (old charged).lies_within(since, leg.from.time) {
        charged.lies_within(
          since,
          if index == 0 { leg.from.time } else { stretches[index - 1].end },
        )
      }
    }

    invariant every kind: Kind {
      billed_as(kind, charged.stretches)
        == billed_as(kind, old charged.stretches) + billed_as(kind, stretches[..index])
    }

    invariant every item: bill.Item {
      quantity_of(item, charged.stretches)
        == quantity_of(item, old charged.stretches) + quantity_of(item, stretches[..index])
    }

    invariant keeps_gaps_fair(old charged, charged, leg)
    invariant charged.extends(old charged, leg.from.time)

    charged.add(stretch)
  }
}
