// fare-meter TARIFF POSITIONS [--replay SPEED | --check KEYS [--extras COUNTS]]
//
// Runs the meter on the terminal, or prints a past ride's receipt again.
import cli
import io
import screen_io { ScreenIo }
import terminal
import extra/term_ui as ui
import ./app { App }
import ./basket { Basket }
import ./feed { Feed }
import ./foot { Counts, KeyLines }
import ./meter { Meter }
import ./receipt
import ./replay { Replay }
import ./tariff { Tariff }
import ./tariff_file
import ./view

// A taxi meter that shows how every part of the price arose.
data Options {
  tariff: cli.File,       // the prices, as JSON
  positions: cli.File,    // a line for each report: time,latitude,longitude
  replay: replay.Speed?,  // play a recorded file, at this many times its real speed
  check: KeyLines?,       // work out a past ride's receipt again, from the numbers at its foot
  extras: Counts?,        // with --check, how many the ride had of each of the tariff's extras
}
  where replay is none or check is none, "--replay and --check don't go together",
    extras is none or check is not none, "--extras needs --check"

Options is cli.Cli {
  tariff as "TARIFF",
  positions as "POSITIONS",
  replay as "--replay SPEED",
  check as "--check KEYS",
  extras as "--extras COUNTS"
}

// How long the program has to finish after a signal such as SIGTERM.
const time_to_stop = 5s

const poll_interval = 100ms

type Failure { message: LogLine }

type Source = live(Feed) | recording(Replay)

fn load_tariff(path: Path) -> Tariff {
  source = io.read(path) catch e { fail Failure { message: "can't read the tariff: {e}" } }
  tariff_file.parse(source) catch e {
    fail Failure { message: "the tariff isn't valid: {e.message}" }
  }
}

fn read_positions(path: Path) -> List<u8> {
  io.read(path) catch e { fail Failure { message: "can't read the positions: {e}" } }
}

fn check_ride(path: Path, pressed: KeyLines, extras: Basket, prices: Tariff) {
  finished = meter.meter_again(read_positions(path), pressed, extras, prices)
    else fail Failure { message: "the positions end before line {pressed.finish}" }
  Console.print(receipt.write(finished, prices).join("\n"))
}

fn refuse_extras(prices: Tariff) -> u8 {
  most = Counts { by_place: prices.extras.map(extra => Size(extra.most)) }
  message: LogLine = if prices.extras.is_empty() {
    "--extras needs a tariff that has extras"
  } else {
    "--extras needs a count for each of the tariff's extras, of at most {most}"
  }

  cli.report(cli.invalid("fare-meter", message))
}

// What's already in a live file is read before the screen opens, so that no ride can include it.
fn open_source(path: Path, speed: replay.Speed?, edit primed: Meter) -> Source {
  if speed is some(times) { return :recording(Replay.new(read_positions(path), times)) }

  var live = Feed.new(path)
  live.read_new_lines(line => primed.read_line(line)) catch e {
    fail Failure { message: "can't read the positions: {e}" }
  }

  :live(live)
}

fn catch_up(edit state: App, edit source: Source, time_passed: Duration) {
  match edit source {
    :live(live) => follow(edit state, edit live, time_passed)
    :recording(recording) => play(edit state, edit recording, time_passed * recording.speed)
  }
}

// A ride goes on while the file can't be read, and catches up when it can.
fn follow(edit state: App, edit live: Feed, time_passed: Duration) {
  state.let_time_pass(time_passed)
  state.file_notice.clear()
  live.read_new_lines(line => state.read_line(line)) catch e {
    state.file_notice = "Can't read the positions: {e}"
    return state.fall_behind()
  }

  state.mark_caught_up()
}

// A recording only plays during a ride, so that the first ride gets all of it.
fn play(edit state: App, edit recording: Replay, time_passed: Duration) {
  if state.is_riding() {
    state.let_time_pass(time_passed)
    recording.play(time_passed, line => state.read_line(line))
  }

  state.file_notice = if recording.has_ended() {
    "The recording has ended."
  } else if state.is_riding() {
    ""
  } else {
    "The recording plays while a ride is running."
  }
}

// Takes over the terminal, runs the view until it ends, and then puts the terminal back.
fn run_on_screen(edit state: App, edit source: Source) -> ui.Ending {
  var polled_at = 0s
  (ending, received) = terminal.full_screen(time_to_stop, screen => with ScreenIo = screen.io() {
    // With the mouse off, the receipt can be selected and copied.
    options = ui.Options { uses_mouse: false }
    ui.run_without_undo(options, (edit provider) => with ui.View = edit provider {
      // A key comes after all the lines that were written before it.
      ui.intercept_keys(_ => {
        catch_up(edit state, edit source, 0s)
        false
      })

      if ui.every("poll", poll_interval) {
        now = ui.elapsed()
        catch_up(edit state, edit source, now - replace(edit polled_at, now))
      }

      view.show(edit state)
    })
  }) catch e {
    fail Failure { message: "can't use the terminal: {e}" }
  }

  // If a signal stopped the program, it exits by that signal once main has returned.
  if received is some(signal) { Signals.exit_with_signal(signal) }
  ending
}

fn run(options: Options) -> u8 {
  prices = load_tariff(options.tariff.path())
  if options.check is some(pressed) {
    extras = match options.extras {
      some(counts) => Basket.from_counts(counts, prices.extras) else return refuse_extras(prices)
      none => Basket.new()
    }

    check_ride(options.positions.path(), pressed, extras, prices)
    return 0
  }

  var primed = Meter.new(prices)
  var source = open_source(options.positions.path(), options.replay, edit primed)
  var state = App.new(primed)
  ending = run_on_screen(edit state, edit source)

  // A ride that's cut short by Ctrl-C or a signal still gets its receipt.
  state.finish()
  for lines in state.receipts { Console.print(lines.join("\n") + "\n") }

  match ending {
    :quit => 0
    :interrupted => 130  // as a shell reports Ctrl-C
  }
}

fn main() -> u8 {
  options = cli.read<Options>("fare-meter") catch e { return cli.report(e) }
  run(options) catch failure { io.report(1, "fare-meter: {failure.message}") }
}
