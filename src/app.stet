// The state behind the screen. There are no ports here, so the caller says when time passes.
import ./keys { RideKey }
import ./meter { FinishedRide, Meter }
import ./receipt

pub type App {
  pub readonly meter: Meter,
  // How long it's been since a position was trusted, or none if none has been since the program
  // started. This only informs the display, and never the fare.
  pub readonly silence: Duration? = none,
  pub readonly last_ride: FinishedRide? = none,
  pub readonly receipts: List<List<Text>> = [],
  // What's the matter with the positions file, if anything.
  pub file_notice: Text = "",
  pub shows_tariff: Bool = false,
}

pub fn App.new(take meter: Meter) -> App { App { meter } }

pub fn App.is_riding(self) -> Bool { @meter.is_riding() }

pub fn App.let_time_pass(edit self, time: Duration) {
  @silence = @silence.map(so_far => so_far + time)
}

pub fn App.read_line(edit self, line: [u8]) {
  trusted = @meter.filter.last_trusted()
  @meter.read_line(line)
  if @meter.filter.last_trusted() != trusted { @silence = 0s }
}

pub fn App.fall_behind(edit self) { @meter.set_backlog(true) }

pub fn App.mark_caught_up(edit self) { @meter.set_backlog(false) }

pub fn App.press(edit self, key: RideKey) {
  @meter.press(key)
  if key is :start { @shows_tariff = false }
}

pub fn App.finish(edit self) {
  finished = @meter.finish() else return
  @receipts.push(receipt.write(finished, @meter.tariff))
  @last_ride = finished
  @shows_tariff = false
}
