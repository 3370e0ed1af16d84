// The meter: lines of a positions file go in, and a ride's bill grows.
import ./basket { Basket }
import ./filter { Filter, Reason }
import ./foot { KeyLines }
import ./keys { KeyQueue, RideKey }
import ./reports { Report }
import ./ride { Ride }
import ./tariff { Tariff }

pub data Rejection { line: Int, reason: Text }

// The filter runs between rides too, so that a ride begins with a signal that's already trusted.
pub type Meter {
  pub readonly tariff: Tariff,
  pub readonly filter: Filter,
  pub readonly lines_read: Size = 0,
  pub readonly last_rejection: Rejection? = none,
  // This leaves out any keys that are waiting, which `ride_so_far` takes in.
  pub readonly ride: Ride? = none,
  keys: KeyQueue = KeyQueue {},
}
  claim @filter.baseline.limits == @tariff.signal
  claim every report in @filter.track + @filter.in_doubt() { report.line <= @lines_read }
  claim if @ride is some(ride) {
    ride.sieve.limits == @tariff.signal and ride.bill.base_fare == @tariff.base_fare
  }
  // A ride gets no report but those that the filter trusted, and holds at most three as strays.
  claim if @ride is some(ride) {
    ride.sieve.held.size <= 3 and every report in ride.sieve.given { @filter.track.has(report) }
  }

pub type FinishedRide {
  pub readonly ride: Ride,
  pub readonly end_line: Size,
  pub readonly ended_in_doubt: Bool,
}

pub fn FinishedRide.key_lines(self) -> KeyLines {
  KeyLines { start: @ride.start_line, stops: @ride.stops.key_lines, finish: @end_line }
}

pub fn Meter.new(take tariff: Tariff) -> Meter {
  Meter { filter: Filter.new(tariff.signal), tariff }
}

pub fn Meter.read_line(edit self, bytes: [u8]) {
  @lines_read += 1
  match reports.parse_line(bytes, @lines_read) {
    :remark => {}
    :unreadable => @reject(@lines_read, "unreadable")
    :report(report) => {
      // A ride that's waiting to start refuses a clock that went back, as any ride does.
      is_refused = @keys.starts_ride() and @filter.baseline.is_old(report)
      for verdict in @filter.add(report) {
        match verdict {
          :trusted(trusted) if is_refused => @turn_down(trusted, :set_back)
          :trusted(trusted) => @charge_for(trusted)
          :rejected(rejected, reason) => @turn_down(rejected, reason)
        }
      }
    }
  }
}

fn Meter.charge_for(edit self, report: Report) {
  proved require @filter.track.has(report)
  claim if old @ride is some(ride)
      and report.line > ride.start_line
      and not ride.has_passed(report) {
    @ride is some(after) and after.sieve.given == ride.sieve.given + [report]
  }

  // A ride never refuses a trusted report without saying until when.
  claim if old @ride is some(ride) and report.line > ride.start_line and ride.has_passed(report) {
    @ride?.paused_until() == ride.sieve.latest()?.time
  }

  edit ride = @ride else return
  if not ride.has_passed(report) { return ride.add(report, @filter.witnesses(), @tariff) }
  @turn_down(report, :set_back)
}

fn Meter.turn_down(edit self, report: Report, reason: Reason) {
  if edit @ride is some(ride) and reason is :set_back and ride.has_passed(report) {
    ride.note_setback(report)
  }

  @reject(report.line, reason.phrase)
}

fn Meter.reject(edit self, line: Int, reason: Str) {
  @last_rejection = Rejection { line, reason }
  if edit @ride is some(ride) { ride.ignore(line) }
}

pub fn Meter.is_riding(self) -> Bool { @ride is not none or @keys.starts_ride() }

// The start key does nothing during a ride, and the others do nothing between rides.
pub fn Meter.press(edit self, key: RideKey) {
  if (key is :start) == @is_riding() { return }
  @keys.waiting.push(key)
  @release_keys()
}

// Says whether the positions file may have lines that couldn't be read yet.
pub fn Meter.set_backlog(edit self, has_backlog: Bool) {
  @keys.has_backlog = has_backlog
  @release_keys()
}

fn Meter.release_keys(edit self) {
  if @keys.must_wait() { return }
  current = @ride.take()
  @ride = @after_waiting_keys(current)
  @keys.waiting.clear()
}

fn Meter.after_waiting_keys(self, take current: Ride?) -> Ride? {
  // Keys may start a ride, but change nothing that it has metered.
  claim match old current {
    some(before) => result is some(after)
      and identical(after.sieve, before.sieve)
      and identical(after.bill, before.bill)
      and after.start_line == before.start_line
    none => if result is some(fresh) { fresh.sieve.given.is_empty() }
  }

  for key in @keys.waiting { current = @after_key(current, key) }
  current
}

// What a key makes of the ride, if it takes effect at the last line that was read.
fn Meter.after_key(self, take current: Ride?, key: RideKey) -> Ride {
  var ride = current else Ride.new(@lines_read, @filter.last_trusted(), @tariff)
  match key {
    :start => {}
    :begin_stop => {
      // A backlog may have reopened the last stop. That gets a key of its own, since each of the
      // numbers in the receipt's foot only begins or ends one.
      if ride.shows_stop(@filter, @tariff) { ride.stops.end(@lines_read) }
      ride.stops.begin(@lines_read)
    }
    :end_stop => ride.stops.end(@lines_read)
    :add_extra(place) => ride.extras.add(place, @tariff.extras)
    :take_back_extra => ride.extras.take_back()
  }

  ride
}

// What the stop key would do now, going by the display.
pub fn Meter.stop_key(self) -> RideKey {
  if @ride_so_far()?.stops.is_open() == true { :end_stop } else { :begin_stop }
}

// What the display shows.
pub fn Meter.ride_so_far(self) -> Ride? {
  ride = try @after_waiting_keys(@ride)
  ride.so_far(@filter, @tariff)
}

// The last few meters or seconds, which aren't yet settled as travel or waiting, are free.
pub fn Meter.finish(edit self) -> FinishedRide? {
  // Finishing adds nothing to the fare on the display, and nothing can be added later.
  claim @ride is none
  claim identical(result?.ride, (old self).ride_so_far())

  // All that's charged lies between two trusted reports that were read between the two keys.
  claim if result?.ride is some(ride) {
    ride.is_between_reports() and every report in ride.sieve.given {
      @filter.track.has(report) and ride.start_line < report.line <= @lines_read
    }
  }

  // With no report in doubt, it's metered right up to the last one.
  claim if result is some(finished) and not finished.ended_in_doubt {
    finished.ride.latest() == finished.ride.sieve.given.last()
  }

  shown = @ride_so_far()
  ended_in_doubt = shown?.sieve.is_in_doubt(@filter) == true
  @ride = none
  @keys.waiting.clear()
  FinishedRide { ride: try shown, end_line: @lines_read, ended_in_doubt }
}

// Meters a past ride again. Returns none if the file ends before the ride does.
pub fn meter_again(
  positions: [u8],
  pressed: KeyLines,
  extras: Basket,
  tariff: Tariff,
) -> FinishedRide? {
  lines = reports.lines_of(positions)
  if lines.size < pressed.finish { return none }

  var meter = Meter.new(tariff)
  meter.read_up_to(pressed.start, lines)
  meter.press(:start)
  for place in extras.added { meter.press(:add_extra(place)) }
  for line in pressed.stops {
    meter.read_up_to(line, lines)
    meter.press(meter.stop_key())
  }

  meter.read_up_to(pressed.finish, lines)
  meter.finish()
}

fn Meter.read_up_to(edit self, count: Size, lines: [[u8]]) {
  while @lines_read < count { @read_line(lines[@lines_read]) }
}
