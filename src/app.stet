// The state behind the screen. There are no ports here, so the caller says when time passes.
import ./meter { FinishedRide, Meter }
import ./receipt
import ./ride { Ride }

// Whether the positions file may have lines that couldn't be read yet.
type Backlog = empty | unread | from_before_ride

pub type App {
  pub readonly meter: Meter,
  // How long it's been since a position was trusted, or none if none has been since the program
  // started. This only informs the display, and never the fare.
  pub readonly silence: Duration? = none,
  pub readonly last_ride: FinishedRide? = none,
  pub readonly receipts: List<List<Text>> = [],
  backlog: Backlog = :empty,
  // Whether a stop has been marked during a backlog, and the meter has yet to be told.
  has_pending_stop: Bool = false,
  // What's the matter with the positions file, if anything.
  pub file_notice: Text = "",
  pub shows_tariff: Bool = false,
}

pub fn App.new(take meter: Meter) -> App { App { meter } }

pub fn App.is_riding(self) -> Bool { @meter.ride is not none }

// What the display shows.
pub fn App.ride_so_far(self) -> Ride? {
  if not @has_pending_stop { return @meter.ride_so_far() }

  var marked = copy @meter
  marked.begin_stop()
  marked.ride_so_far()
}

pub fn App.let_time_pass(edit self, time: Duration) {
  @silence = @silence.map(so_far => so_far + time)
}

pub fn App.read_line(edit self, line: [u8]) {
  trusted = @meter.filter.last_trusted()
  @meter.read_line(line)
  if @meter.filter.last_trusted() != trusted { @silence = 0s }
  if @backlog is :from_before_ride { @meter.start_again() }
}

pub fn App.fall_behind(edit self) {
  if @backlog is :empty { @backlog = :unread }
}

pub fn App.mark_caught_up(edit self) {
  @backlog = :empty
  @begin_pending_stop()
}

// Any line of a backlog may be older than the key, so the ride begins after all of them.
pub fn App.start(edit self) {
  if not @is_riding() and @backlog is :unread { @backlog = :from_before_ride }
  @meter.start()
  @shows_tariff = false
}

// A stop begins after all of a backlog too, but ends before it.
pub fn App.toggle_stop(edit self) {
  if @backlog is not :empty and @ride_so_far()?.is_at_stop() == false {
    @has_pending_stop = true
  } else {
    @begin_pending_stop()
    @meter.toggle_stop()
  }
}

fn App.begin_pending_stop(edit self) {
  if replace(edit @has_pending_stop, false) { @meter.begin_stop() }
}

pub fn App.add_extra(edit self, place: Size) { @meter.add_extra(place) }

pub fn App.take_back_extra(edit self) { @meter.take_back_extra() }

pub fn App.finish(edit self) {
  @begin_pending_stop()
  finished = @meter.finish() else return
  @receipts.push(receipt.write(finished, @meter.tariff))
  @last_ride = finished
  @shows_tariff = false
}
