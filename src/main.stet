// fare-meter TARIFF
//
// Shows a tariff on the terminal until the user quits.
import cli
import io
import screen_io { ScreenIo }
import terminal
import extra/term_ui as ui
import ./tariff { Tariff }
import ./view

// A taxi meter that shows how every part of the price arose.
data Options {
  tariff: cli.File,  // the prices, as JSON
}

Options is cli.Cli { tariff as "TARIFF" }

// How long the program has to finish after a signal such as SIGTERM.
const time_to_stop = 5s

type Failure { message: LogLine }

fn load_tariff(path: Path) -> Tariff {
  source = io.read(path) catch e { fail Failure { message: "can't read the tariff: {e}" } }
  tariff.parse(source) catch e {
    fail Failure { message: "the tariff isn't valid: {e.message}" }
  }
}

// Takes over the terminal, runs the view until it ends, and then puts the terminal back.
fn run_on_screen(prices: Tariff) -> ui.Ending {
  (ending, received) = terminal.full_screen(time_to_stop, screen => with ScreenIo = screen.io() {
    ui.run_without_undo((edit provider) => with ui.View = edit provider { view.show(prices) })
  }) catch e {
    fail Failure { message: "can't use the terminal: {e}" }
  }

  // If a signal stopped the program, it exits by that signal once main has returned.
  if received is some(signal) { Signals.exit_with_signal(signal) }
  ending
}

fn run(options: Options) -> u8 {
  match run_on_screen(load_tariff(options.tariff.path())) {
    :quit => 0
    :interrupted => 130  // as a shell reports Ctrl-C
  }
}

fn main() -> u8 {
  options = cli.read<Options>("fare-meter") catch e { return cli.report(e) }
  run(options) catch failure { io.report(1, "fare-meter: {failure.message}") }
}
