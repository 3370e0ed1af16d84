// fare-meter TARIFF POSITIONS [--check KEYS]
//
// Runs the meter on the terminal, or prints a past ride's receipt again.
import cli
import io
import screen_io { ScreenIo }
import terminal
import extra/term_ui as ui
import ./keys { Keys }
import ./meter
import ./receipt
import ./tariff { Tariff }
import ./view

// A taxi meter that shows how every part of the price arose.
data Options {
  tariff: cli.File,     // the prices, as JSON
  positions: cli.File,  // a line for each report: time,latitude,longitude
  check: Keys?,         // work out a past ride's receipt again, from the numbers at its foot
}

Options is cli.Cli {
  tariff as "TARIFF", positions as "POSITIONS", check as "--check KEYS"
}

// How long the program has to finish after a signal such as SIGTERM.
const time_to_stop = 5s

type Failure { message: LogLine }

fn load_tariff(path: Path) -> Tariff {
  source = io.read(path) catch e { fail Failure { message: "can't read the tariff: {e}" } }
  tariff.parse(source) catch e {
    fail Failure { message: "the tariff isn't valid: {e.message}" }
  }
}

fn read_positions(path: Path) -> List<u8> {
  io.read(path) catch e { fail Failure { message: "can't read the positions: {e}" } }
}

fn check_ride(path: Path, pressed: Keys, prices: Tariff) {
  finished = meter.meter_again(read_positions(path), pressed, prices)
    else fail Failure { message: "the positions end before line {pressed.finish}" }
  Console.print(receipt.write(finished, prices).join("\n"))
}

// Takes over the terminal, runs the view until it ends, and then puts the terminal back.
fn run_on_screen(prices: Tariff) -> ui.Ending {
  (ending, received) = terminal.full_screen(time_to_stop, screen => with ScreenIo = screen.io() {
    ui.run_without_undo((edit provider) => with ui.View = edit provider { view.show(prices) })
  }) catch e {
    fail Failure { message: "can't use the terminal: {e}" }
  }

  // If a signal stopped the program, it exits by that signal once main has returned.
  if received is some(signal) { Signals.exit_with_signal(signal) }
  ending
}

fn run(options: Options) -> u8 {
  prices = load_tariff(options.tariff.path())
  if options.check is some(pressed) {
    check_ride(options.positions.path(), pressed, prices)
    return 0
  }

  match run_on_screen(prices) {
    :quit => 0
    :interrupted => 130  // as a shell reports Ctrl-C
  }
}

fn main() -> u8 {
  options = cli.read<Options>("fare-meter") catch e { return cli.report(e) }
  run(options) catch failure { io.report(1, "fare-meter: {failure.message}") }
}
