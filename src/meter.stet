// The meter: lines of a positions file go in, and a ride's bill grows.
import ./basket { Basket }
import ./filter { Filter, Reason }
import ./foot { KeyLines }
import ./reports { Report }
import ./ride { Ride }
import ./tariff { Tariff }

pub data Rejection { line: Int, reason: Text }

// The filter runs between rides too, so that a ride begins with a signal that's already trusted.
pub type Meter {
  pub readonly tariff: Tariff,
  pub readonly filter: Filter,
  pub readonly lines_read: Size = 0,
  pub readonly last_rejection: Rejection? = none,
  pub readonly ride: Ride? = none,
}
  claim @filter.baseline.limits == @tariff.signal
  claim every report in @filter.track + @filter.in_doubt() { report.line <= @lines_read }
  claim if @ride is some(ride) {
    ride.sieve.limits == @tariff.signal and ride.bill.base_fare == @tariff.base_fare
  }
  // A ride gets no report but those that the filter trusted, and holds at most three as strays.
  claim if @ride is some(ride) {
    ride.sieve.held.size <= 3 and every report in ride.sieve.given { @filter.track.has(report) }
  }

pub type FinishedRide {
  pub readonly ride: Ride,
  pub readonly end_line: Size,
  pub readonly ended_in_doubt: Bool,
}

pub fn FinishedRide.key_lines(self) -> KeyLines {
  KeyLines { start: @ride.start_line, stops: @ride.stop_keys, finish: @end_line }
}

pub fn Meter.new(take tariff: Tariff) -> Meter {
  Meter { filter: Filter.new(tariff.signal), tariff }
}

pub fn Meter.read_line(edit self, bytes: [u8]) {
  @lines_read += 1
  match reports.parse_line(bytes, @lines_read) {
    :remark => {}
    :unreadable => @reject(@lines_read, "unreadable")
    :report(report) => for verdict in @filter.add(report) {
      match verdict {
        :trusted(trusted) => @charge_for(trusted)
        :rejected(rejected, reason) => @turn_down(rejected, reason)
      }
    }
  }
}

fn Meter.charge_for(edit self, report: Report) {
  proved require @filter.track.has(report)
  claim if old @ride is some(ride)
      and report.line > ride.start_line
      and not ride.has_passed(report) {
    @ride is some(after) and after.sieve.given == ride.sieve.given + [report]
  }

  // A ride never refuses a trusted report without saying until when.
  claim if old @ride is some(ride) and report.line > ride.start_line and ride.has_passed(report) {
    @ride?.paused_until() == ride.sieve.latest()?.time
  }

  edit ride = @ride else return
  if not ride.has_passed(report) { return ride.add(report, @filter.witnesses(), @tariff) }
  @turn_down(report, :set_back)
}

fn Meter.turn_down(edit self, report: Report, reason: Reason) {
  if edit @ride is some(ride) and reason is :set_back and ride.has_passed(report) {
    ride.note_setback(report)
  }

  @reject(report.line, reason.phrase)
}

fn Meter.reject(edit self, line: Int, reason: Str) {
  @last_rejection = Rejection { line, reason }
  if edit @ride is some(ride) { ride.ignore(line) }
}

// Does nothing during a ride.
pub fn Meter.start(edit self) {
  if @ride is none {
    @ride = Ride.new(@lines_read, @filter.last_trusted(), @tariff)
  }
}

// Moves the ride's keys up to the last line that was read. Does nothing between rides.
pub fn Meter.start_again(edit self) {
  abandoned = @ride.take() else return
  @start()
  for _ in abandoned.stop_keys { @toggle_stop() }
  if edit @ride is some(ride) { ride.extras = abandoned.extras }
}

pub fn Meter.toggle_stop(edit self) {
  // A report that's still held may have ended the stop on the display, and the key goes by that.
  begins_stop = @ride_so_far()?.is_at_stop() == false
  if edit @ride is some(ride) { ride.press_stop_key(@lines_read, begins_stop) }
}

// Ends any stop that's open by a key of its own, so that the receipt's foot has both.
pub fn Meter.begin_stop(edit self) {
  if @ride_so_far()?.is_at_stop() == true { @toggle_stop() }
  @toggle_stop()
}

pub fn Meter.add_extra(edit self, place: Size) {
  if edit @ride is some(ride) { ride.extras.add(place, @tariff.extras) }
}

pub fn Meter.take_back_extra(edit self) {
  if edit @ride is some(ride) { ride.extras.take_back() }
}

// What the display shows.
pub fn Meter.ride_so_far(self) -> Ride? {
  ride = try @ride
  ride.so_far(@filter, @tariff)
}

// The last few meters or seconds, which aren't yet settled as travel or waiting, are free.
pub fn Meter.finish(edit self) -> FinishedRide? {
  // Finishing adds nothing to the fare on the display, and nothing can be added later.
  claim @ride is none
  claim identical(result?.ride, (old self).ride_so_far())

  // All that's charged lies between two trusted reports that were read between the two keys.
  claim if result?.ride is some(ride) {
    ride.is_between_reports() and every report in ride.sieve.given {
      @filter.track.has(report) and ride.start_line < report.line <= @lines_read
    }
  }

  // With no report in doubt, it's metered right up to the last one.
  claim if result is some(finished) and not finished.ended_in_doubt {
    finished.ride.latest() == finished.ride.sieve.given.last()
  }

  shown = @ride_so_far()
  ended_in_doubt = @ride?.sieve.is_in_doubt(@filter) == true
  @ride = none
  FinishedRide { ride: try shown, end_line: @lines_read, ended_in_doubt }
}

// Meters a past ride again. Returns none if the file ends before the ride does.
pub fn meter_again(
  positions: [u8],
  pressed: KeyLines,
  extras: Basket,
  tariff: Tariff,
) -> FinishedRide? {
  lines = reports.lines_of(positions)
  if lines.size < pressed.finish { return none }

  var meter = Meter.new(tariff)
  meter.read_up_to(pressed.start, lines)
  meter.start()
  for place in extras.added { meter.add_extra(place) }
  for line in pressed.stops {
    meter.read_up_to(line, lines)
    meter.toggle_stop()
  }

  meter.read_up_to(pressed.finish, lines)
  meter.finish()
}

fn Meter.read_up_to(edit self, count: Size, lines: [[u8]]) {
  while @lines_read < count { @read_line(lines[@lines_read]) }
}
