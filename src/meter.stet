// The meter: lines of a positions file go in, and a ride's bill grows.
import ./filter { Filter }
import ./reports
import ./ride { Ride }
import ./tariff { Tariff }

pub data Rejection { line: Int, reason: Text }

// The filter runs between rides too, so that a ride begins with a signal that's already trusted.
pub type Meter {
  pub readonly tariff: Tariff,
  pub readonly filter: Filter = Filter.new(),
  pub readonly lines_read: Size = 0,
  pub readonly last_rejection: Rejection? = none,
  pub readonly ride: Ride? = none,
}

pub data FinishedRide { ride: Ride, end_line: Int }

pub fn Meter.new(take tariff: Tariff) -> Meter { Meter { tariff } }

pub fn Meter.read_line(edit self, bytes: [u8]) {
  @lines_read += 1
  match reports.parse_line(bytes, @lines_read) {
    :remark => {}
    :unreadable => @reject(@lines_read, "unreadable")
    :report(report) => for verdict in @filter.add(report, @tariff.signal) {
      match verdict {
        :trusted(trusted) => if edit @ride is some(ride) { ride.add(trusted, @tariff) }
        :rejected(rejected, reason) => @reject(rejected.line, reason.phrase)
      }
    }
  }
}

fn Meter.reject(edit self, line: Int, reason: Str) {
  @last_rejection = Rejection { line, reason }
  if edit @ride is some(ride) { ride.ignore(line) }
}

// Does nothing during a ride.
pub fn Meter.start(edit self) {
  if @ride is none {
    @ride = Ride.new(@lines_read, @filter.trusted?.time, @tariff)
  }
}

pub fn Meter.toggle_stop(edit self) {
  if edit @ride is some(ride) { ride.toggle_stop(@lines_read) }
}

// The last few meters or seconds, which aren't yet settled as travel or waiting, are free.
pub fn Meter.finish(edit self) -> FinishedRide? {
  // Finishing adds nothing to the fare on the display, and nothing can be added later.
  claim @ride is none
  claim identical(result?.ride, old @ride)

  FinishedRide { ride: try @ride.take(), end_line: @lines_read }
}
