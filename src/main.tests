// These tests run the real main on a simulated machine, where waiting takes no time.
import tasks
import extra/tui
import server/scenarios {
  HostProcess, becomes_true, main_host, run_command, start_command, write_file,
}
import ./digits
import ./testing/berlin { stop_and_go }
import ./testing/equator { steady }
import ./testing/logger { Fix, lines_for }
import ./testing/receipts { fare_rows, table_in, units_of }
import ./testing/tariffs { demo_json, full_json, town_json, with_step }

fn screen(meter: HostProcess) -> Text {
  var pane = tui.Pane.new(80, 24, 0)
  _ = pane.push(meter.terminal_output().bytes)
  pane.frame(0).text()
}

fn wait_for(meter: HostProcess, expected: Str) {
  _ = becomes_true(2s, () => screen(meter).contains(expected))
  expect screen(meter).contains(expected)
}

fn open_meter(prices: [u8], options: Str = "") -> HostProcess {
  write_file("tariff.json", prices)
  start_command("tariff.json gps.csv {options}", has_terminal: true)
}

fn open_on_empty_file(prices: [u8]) -> HostProcess {
  write_file("gps.csv", "")
  meter = open_meter(prices)
  wait_for(meter, "For hire")
  meter
}

fn begin_on_empty_file(prices: [u8]) -> HostProcess {
  meter = open_on_empty_file(prices)
  meter.type_text("s")
  wait_for(meter, "Base fare")
  meter
}

fn write_positions<T: Fix>(points: [T]) {
  write_file("gps.csv", lines_for(points).join("\n") + "\n")
}

fn remove_positions() {
  main_host().edit_disk(disk => { _ = disk.files.swap_remove("gps.csv") })
}

// Starts a ride after ten seconds of driving, and drives 260 meters more.
fn begin_ride() -> HostProcess {
  write_positions(steady(0, 4, 0, 13))
  meter = open_meter(town_json)
  wait_for(meter, "To play a recorded file, use --replay.")
  write_positions(steady(0, 9, 0, 13))
  meter.type_text("s")
  wait_for(meter, "Base fare")
  write_positions(steady(0, 31, 0, 13))
  wait_for(meter, "0.260 km")
  meter
}

// What the meter leaves on the terminal, once it has quit.
fn printout(meter: HostProcess) -> Text {
  expect meter.wait_for_exit(1s) == 0
  meter.terminal_output().replace("\r", "")
}

// Returns the receipt that --check gives for these numbers, which the meter has to have printed
// too.
fn matching_receipt(meter: HostProcess, numbers: Str) -> Text {
  printed = printout(meter)
  checked = run_command("tariff.json gps.csv --check {numbers}").stdout
  expect checked.ends_with("--check {numbers}\n") and printed.contains(checked)
  checked
}

fn numbers_at_foot(meter: HostProcess) -> Text {
  "{printout(meter).words().list().last() else panic("nothing was printed")}"
}

fn lines_in(text: Str) -> List<Text> { text.lines().map(row => "{row}") }

test "it shows the tariff until q or Ctrl-C" with scenarios {
  (key, exit_code) = each(("q", 0), ("\x03", 130))
  scenarios.run(main, autostart: false, () => {
    meter = open_on_empty_file(town_json)
    wait_for(meter, "Every ride begins at 3.00.")
    meter.type_text(key)
    expect meter.wait_for_exit(1s) == exit_code
  })
}

test "a live ride's receipt is left on the terminal, and --check gives the same one"
    with scenarios {
  scenarios.run(main, autostart: false, () => {
    meter = begin_ride()
    meter.type_text("fq")
    checked = matching_receipt(meter, "10,32")
    expect checked.contains("3.26")
  })
}

test "a second ride shows its own receipt, and both are left on the terminal" with scenarios {
  scenarios.run(main, autostart: false, () => {
    meter = begin_ride()
    meter.type_text("fsf")
    wait_for(meter, "--check 32,32")
    meter.type_text("q")
    first = matching_receipt(meter, "10,32")
    second = matching_receipt(meter, "32,32")
    expect printout(meter).contains("{first}\n{second}")
  })
}

test "a ride that's interrupted still gets its receipt" with scenarios {
  is_signal = each(false, true)
  scenarios.run(main, autostart: false, () => {
    meter = begin_ride()
    if is_signal { meter.signal(:term) } else { meter.type_text("\x03") }
    _ = meter.wait_for_exit(1s)
    wait_for(meter, "--check 10,32")
  })
}

test "a ride outlasts a file that goes missing, and time without signal" with scenarios {
  scenarios.run(main, autostart: false, () => {
    meter = begin_ride()
    remove_positions()
    wait_for(meter, "Can't read the positions")
    write_file("gps.csv", "")
    _ = tasks.sleep(15s)
    wait_for(meter, "No trusted position for 0 min 1")
    write_positions(steady(60, 62, 903, 0))
    wait_for(meter, "0.499 km")  // Seven decimal places put the two ends 499.999 m apart.
  })
}

test "a ride that starts while the file can't be read doesn't pay for the way to the passenger"
    with scenarios {
  scenarios.run(main, autostart: false, () => {
    meter = begin_ride()
    meter.type_text("f")
    wait_for(meter, "Receipt")
    remove_positions()
    meter.type_text("s")
    wait_for(meter, "Stretch by stretch")

    // The logger wrote all of these before the key was pressed.
    write_positions(steady(0, 80, 0, 13))
    wait_for(meter, "19:01:20")
    meter.type_text("f")
    wait_for(meter, "--check 81,81")
  })
}

// In each round the logger writes ten lines, and then the driver presses a key.
test "whenever the file is out of reach, a ride gets just the lines known to be between its keys"
    with scenarios {
  keys = ["t", "s", "r", "t", "f", "q"]
  outages = each(0..32)
  readable = List.filled_by(keys.size, round => round).filter(round => (outages >> round) % 2 == 0)
  scenarios.run(main, autostart: false, () => {
    meter = open_on_empty_file(town_json)
    for round, key in keys {
      write_positions(steady(0, round * 10 + 9, 0, 13))
      if not readable.has(round) { remove_positions() }
      meter.type_text(key)
      _ = tasks.sleep(300ms)
    }

    seen = readable.filter(round => 1 <= round <= 4)
    used = ((seen.last() else 0) - (seen.first() else 0)) * 10
    checked = matching_receipt(meter, numbers_at_foot(meter))
    expect checked.contains("Requested stops: 1. Positions used: {used},")
  })
}

test "a stop that's marked while the file can't be read doesn't take in an earlier traffic jam"
    with scenarios {
  (back_at, stop, total) =
    each((501, "1 min 50 s × 0.40/min 0.73", "12.73"), (561, "0 min 50 s × 0.40/min 0.33", "12.33"))
  points = stop_and_go(4600, [100, 400, 500, 620, 920])
  scenarios.run(main, autostart: false, () => {
    meter = begin_on_empty_file(full_json)
    write_positions(points[..91])
    wait_for(meter, "12:01:30")
    remove_positions()
    meter.type_text("r")
    wait_for(meter, "Requested stop 1")
    write_positions(points[..back_at])
    wait_for(meter, "Signal good")
    write_positions(points)
    meter.type_text("fq")

    checked = matching_receipt(meter, "0,{back_at},921")
    rows = table_in(lines_in(checked))
    expect rows.has("Stop 1 Suburbs day {stop}") and rows.has("Total EUR {total}")
  })
}

type Presses = Int where 0 <= it <= 3

// In each round a parked car's logger writes ten lines, the file is in or out of reach, and then
// the driver may press r.
type Rounds = List<(Bool, Presses)> where it.size <= 5

test "whenever the file is out of reach, a stop gets just the lines known to be between its keys" (
  rounds: Rounds,
) with scenarios {
  // The last three rounds end any stop, and let its waiting be settled.
  ending: List<(Bool, Presses)> = [
    (true, rounds.sum(round => Int(round.1)) % 2),
    (true, 0),
    (true, 0),
  ]
  played = rounds + ending
  var keys = List<Int>()
  for round, (_, presses) in played { keys.grow_by(presses, round) }

  scenarios.run(main, autostart: false, () => {
    meter = begin_on_empty_file(town_json)
    for round, (is_readable, presses) in played {
      write_positions(steady(0, round * 10 + 9, 0, 0))
      if not is_readable { remove_positions() }
      meter.type_text("r".repeat(presses))
      _ = tasks.sleep(300ms)
    }

    meter.type_text("fq")
    checked = matching_receipt(meter, numbers_at_foot(meter))
    expect checked.contains("Requested stops: {keys.size / 2}.")

    rows = fare_rows(lines_in(checked))
    for stop in 0..keys.size / 2 {
      during = played[keys[stop * 2]..keys[stop * 2 + 1] + 1]
      first_seen = during.find_where(round => round.0) else 0
      last_seen = during.find_last_where(round => round.0) else 0
      billed = rows.filter(row => row[0] == "Stop" and row[1] == "{stop + 1}")
      expect billed.sum(row => units_of(row)) == (last_seen - first_seen) * 10
    }
  })
}

test "a recording waits for the ride, and plays at the speed that's asked for" with scenarios {
  scenarios.run(main, autostart: false, () => {
    write_positions(steady(0, 61, 0, 13))
    meter = open_meter(town_json, "--replay 10")
    _ = tasks.sleep(20s)
    wait_for(meter, "The recording plays while")
    meter.type_text("s")
    _ = tasks.sleep(5s)
    expect not screen(meter).contains("ended")
    wait_for(meter, "The recording has ended.")
    meter.type_text("f")
    wait_for(meter, "--check 0,62")
    expect run_command("tariff.json gps.csv --replay 10 --check 0,62").exit_code == 2
  })
}

fn expect_refusal(arguments: Str, message: Str) {
  outcome = run_command(arguments)
  expect outcome.exit_code == 1 and outcome.stderr.contains(message)
}

test "it says why it can't start" with scenarios {
  scenarios.run(main, autostart: false, () => {
    expect_refusal("tariff.json gps.csv", "can't read the tariff")
    write_file("tariff.json", "[]")
    expect_refusal("tariff.json gps.csv", "the tariff isn't valid")
    write_file("tariff.json", town_json)
    expect_refusal("tariff.json gps.csv", "can't read the positions")
    write_file("gps.csv", "")
    expect_refusal("tariff.json gps.csv", "can't use the terminal")
  })
}

test "--check meters just the ride's lines" with scenarios {
  scenarios.run(main, autostart: false, () => {
    write_file("tariff.json", town_json)
    expect_refusal("tariff.json gps.csv --check 10,32", "can't read the positions")
    write_file("gps.csv", lines_for(steady(0, 49, 0, 13)).join("\n"))
    outcome = run_command("tariff.json gps.csv --check 10,32")
    expect outcome.exit_code == 0 and outcome.stdout.contains("0.260 km  × 1.00/km  0.26")
    expect run_command("tariff.json gps.csv --check 10,50").exit_code == 0
    expect_refusal("tariff.json gps.csv --check 10,51", "the positions end before line 51")
    expect run_command("tariff.json gps.csv --check 32,10").exit_code == 2
  })
}

const demo_ride: [u8] = embed "../demo/ride.csv"
const check_demo = "tariff.json gps.csv --check 0,130,205,272"

fn write_demo(prices: [u8]) {
  write_file("tariff.json", prices)
  write_file("gps.csv", demo_ride)
}

test "the demo ride is capped, with its stop on top and no extras in its foot" with scenarios {
  extras = each("", " --extras 0,0")
  scenarios.run(main, autostart: false, () => {
    write_demo(full_json)
    printed = run_command(check_demo + extras).stdout
    expect table_in(lines_in(printed))[9..] == [
      "Cap 12.00, Suburbs to Centre -2.96",
      "Total EUR 13.21",
      "Includes VAT at 7%: 0.86 in 13.21.",
    ]
    expect printed.ends_with("--check 0,130,205,272\n")
  })
}

test "the foot of a ride with extras works out the same receipt" with scenarios {
  scenarios.run(main, autostart: false, () => {
    meter = begin_on_empty_file(full_json)
    for (lines, keys) in [(130, "r2"), (205, "1r"), (272, "1fq")] {
      _ = tasks.sleep(300ms)
      write_file("gps.csv", demo_ride.utf8_lossy().lines()[..lines].join("\n") + "\n")
      meter.type_text(keys)
    }

    checked = matching_receipt(meter, "0,130,205,272 --extras 2,1")
    expect checked.contains("""
      Base fare                                                3.90
      Travel        Suburbs  day        1.444 km  × 1.80/km    2.59
      Waiting       Suburbs  day      0 min 38 s  × 0.40/min   0.25
      Travel        Centre   day        0.930 km  × 2.40/km    2.23
      Waiting       Centre   day      0 min 02 s  × 0.50/min   0.01
      Stop 1        Centre   day      1 min 52 s  × 0.50/min   0.93
      Stop 1        Centre   evening  0 min 28 s  × 0.60/min   0.28
      Travel        Centre   evening    1.334 km  × 2.90/km    3.86
      Estimated *1  Centre   evening    0.734 km  × 2.90/km    2.12
      Cap           12.00, Suburbs to Centre                  -2.96
      Extra         Luggage  2 × 1.00                          2.00
      Extra         Toll     1 × 2.50                          2.50
      -------------------------------------------------------------
      Total EUR                                               17.71
      Includes VAT at 7%: 1.00 in 15.21.
      """)
  })
}

test "the extras' keys work on the tariff screen" with scenarios {
  scenarios.run(main, autostart: false, () => {
    meter = begin_on_empty_file(full_json)
    meter.type_text("t21x")
    for row in digits.enlarge("9.50") { wait_for(meter, row) }
    expect screen(meter).contains("Every ride begins at 3.90.")
    meter.type_text("fq")
    checked = matching_receipt(meter, "0,0 --extras 0,1")
    expect checked.contains("Toll  1 × 2.50") and not checked.contains("Luggage")
  })
}

test "--extras is a wrong command line unless it fits --check and the tariff" with scenarios {
  scenarios.run(main, autostart: false, () => {
    write_demo(full_json)
    write_file("plain.json", town_json)
    misfits = ["2", "2,1,0", "5,0", "0,3", "-1,0", "1,", "1,x"].map(
      counts => "{check_demo} --extras {counts}"
    )
    for arguments in misfits
        + ["tariff.json gps.csv --extras 2,1", "plain.json gps.csv --check 0,9 --extras 0"] {
      outcome = run_command(arguments)
      expect outcome.exit_code == 2 and outcome.stdout == "" and outcome.stderr.contains("--extras")
    }

    expect run_command("{check_demo} --extras 4,2").exit_code == 0
  })
}

test "a tariff with a wrong cap or extra stops the program" with scenarios {
  (piece, replacement) =
    each(("12.00", "6.99"), (`"to": "Centre"`, `"to": "Airport"`), (`"most": 4`, `"most": 0`))
  scenarios.run(main, autostart: false, () => {
    write_demo(full_json.replace(piece, replacement))
    expect_refusal(check_demo, "the tariff isn't valid")
  })
}

test "a wrong step stops the program, as does a promised price that isn't a multiple of it"
    with scenarios {
  (source, step, reason) = each(
    (copy demo_json, "0", `"round_to": can't be zero`),
    (copy demo_json, "-0.10", `"round_to": must be 0 to 1000000`),
    (copy demo_json, "0.005", `"round_to": must have at most 2 digits`),
    (copy demo_json, "1000000.01", `"round_to": must be 0 to 1000000`),
    (copy full_json, "0.20", "the price of Toll, 2.50, isn't a multiple of round_to, 0.20"),
    (full_json.replace("7.00", "7.05"), "0.10", "the minimum fare, 7.05, isn't a multiple"),
    (full_json.replace("12.00", "12.05"), "0.10", "Suburbs to Centre, 12.05, isn't a multiple"),
  )
  scenarios.run(main, autostart: false, () => {
    write_demo(with_step(source, step))
    expect_refusal(check_demo, reason)
  })
}

fn demo_receipt(source: [u8], extras: Str = "") -> List<Text> {
  write_demo(source)
  lines_in(run_command(check_demo + extras).stdout)
}

test "a step adds one line to the demo ride's receipt, and changes only the total" with scenarios {
  (step, amount, total) =
    each(("0.10", " 0.03", "16.20"), ("0.05", "-0.02", "16.15"), ("1.00", "-0.17", "16.00"))
  scenarios.run(main, autostart: false, () => {
    var expected = demo_receipt(demo_json)
    expect demo_receipt(with_step(demo_json, "0.01")) == expected

    expected[15] = expected[15].replace("16.17", total)
    expected.insert(14, "Rounding      to {step}                                   {amount}")
    expect demo_receipt(with_step(demo_json, step)) == expected
  })
}

test "the rounding comes after the extras, and leaves the foot as it is" with scenarios {
  scenarios.run(main, autostart: false, () => {
    exact = demo_receipt(full_json, " --extras 2,1")
    rounded = demo_receipt(with_step(full_json, "0.10"), " --extras 2,1")
    expect rounded[..17] == exact[..17] and rounded[21..] == exact[20..]
    expect rounded[16..21].join("\n") == """
      Extra         Toll     1 × 2.50                          2.50
      Rounding      to 0.10                                   -0.01
      -------------------------------------------------------------
      Total EUR                                               17.70
      Includes VAT at 7%: 0.99 in 15.20.
      """
  })
}
