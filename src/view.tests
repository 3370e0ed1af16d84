// A Session runs the view with no terminal.
import ./meter { Meter }
import ./testing/berlin { drives_from, every_5s, stop_and_go }
import ./testing/equator { East, steady }
import ./testing/logger { Fix, lines_for }
import ./testing/receipts { single_spaced, table_in }
import ./testing/rides { receipt_for }
import ./testing/tariffs { demo_json, full_json, more_extras, tariff_of, town_json, with_step }

type Screen { state: App, session: ui.Session }

fn Screen.new(prices: Tariff = tariff_of(town_json)) -> Screen {
  Screen { state: App.new(Meter.new(prices)), session: ui.Session.new((80, 24)) }
}

// Returns the text on the screen after these keys.
fn Screen.press(edit self, keys: Str) -> Text {
  @session.send_keys(keys)
  @session.render((edit provider) => with ui.View = edit provider { show(edit @state) }).text()
}

fn Screen.drive<T: Fix>(edit self, points: [T]) -> Text {
  for line in lines_for(points) { @state.read_line(line) }
  @press("")
}

test "before a ride, the screen shows the tariff and the keys" {
  var screen = Screen.new()
  text = screen.press("rf")
  expect text.contains("For hire") and text.contains("s start a ride")
  expect text.contains("Every ride begins at 3.00.")
  expect text.contains("Evening is from 20:00 until 06:00.")
  expect text.contains("Country     1.00      0.30         1.50          0.45")
}

test "the keys start a ride, mark a stop and finish with a receipt" {
  var screen = Screen.new()
  expect screen.press("s").contains("Hired, with no position")
  moving = screen.drive(steady(0, 21, 0, 13))
  expect moving.contains("Traveling") and moving.contains("0.259 km  × 1.00/km  0.25")
  expect screen.drive(steady(22, 60, 273, 0)).contains("Waiting")
  expect screen.press("r").contains("Requested stop 1")
  expect screen.drive(steady(61, 100, 273, 0)).contains("Stop 1")
  expect not screen.press("r").contains("Requested stop 1")
  expect screen.press("f").contains("--check 0,61,101,101")
  expect screen.press("t").contains("Every ride begins at")
  expect not screen.press("s").contains("Stop 1")
}

test "q doesn't end a ride" {
  var screen = Screen.new()
  _ = screen.press("sq")
  expect not screen.session.has_quit()
  _ = screen.press("fq")
  expect screen.session.has_quit()
}

test "the screen says what's wrong with the signal" {
  var screen = Screen.new()
  expect screen.press("s").contains("No new position yet.")
  expect screen.drive(steady(0, 5, 0, 0) + [East(6, 9000)]).contains("Signal in doubt.")
  expect screen.drive([East(7, 0)])
    .contains("Signal good. Last rejected: line 7, an impossible jump.")
  screen.state.let_time_pass(75s)
  expect screen.press("").contains("No trusted position for 1 min 15 s.")
}

test "reports from before the ride's latest are said to be rejected" {
  var screen = Screen.new()
  _ = screen.press("s")
  _ = screen.drive(steady(100, 105, 0, 0))
  expect screen.drive(steady(0, 40, 0, 0)).contains("line 47, repeated or out of order.")
}

test "the screen and the receipt say that the clock went back" {
  points = every_5s(0, 30, 0, 5) + every_5s(3035, 3045, 35, 5) + every_5s(50, 300, 50, 5)
  var screen = Screen { ..Screen.new(), state: App.new(Meter.new(tariff_of(demo_json))) }
  _ = screen.press("s")
  for index, line in lines_for(points) {
    screen.state.read_line(line)
    text = screen.press("")
    is_behind = 80 <= points[index].second <= 300
    expect text.contains("The clock went back. Nothing is charged until 12:50:45.") == is_behind
    expect not (is_behind and text.contains("Signal good"))
  }

  expect not screen.press("f").contains("Nothing is charged until")
  for lines in [screen.state.receipts[0], receipt_for(points)] {
    expect lines.filter(line => line.contains("clock"))
      == ["The clock went back after 12:50:45. The repeated time isn't charged."]
  }

  expect receipt_for(points).has("Total EUR 4.69")
}

test "no other trouble hides the warning about the clock, but a new ride ends it" {
  var screen = Screen.new()
  _ = screen.press("s")
  expected = "The clock went back. Nothing is charged until 19:01:45."
  expect screen.drive(steady(100, 105, 0, 0) + steady(0, 40, 0, 0) + [East(41, 9000)])
    .contains(expected)
  screen.state.let_time_pass(75s)
  expect screen.press("").contains(expected)
  screen.state.file_notice = "The recording has ended."
  expect screen.press("").contains(expected)

  screen.state.file_notice = ""
  _ = screen.press("fs")
  text = screen.drive(steady(42, 63, 0, 13))
  expect text.contains("Signal good") and text.contains("0.259 km") and not text.contains("clock")
}

// The clock is set back by so many of its 5 s ticks, and then runs so many past where it was.
type Ticks = Int where 1 <= it <= 15
type Setbacks = List<(Ticks, Ticks)> where it.size <= 3

test "the screen warns just while a believed clock is behind, and the receipt notes each time" (
  setbacks: Setbacks,
  starts_late: Bool,
) {
  var screen = Screen.new(), latest = 100, notes = List<Text>()
  if not starts_late { _ = screen.press("s") }
  _ = screen.drive(steady(98, latest, 0, 0))
  _ = screen.press("s")
  for (behind, ahead) in setbacks {
    until = "19:{(latest / 60).zero_pad(2)}:{(latest % 60).zero_pad(2)}"
    for tick in 0..behind {
      text = screen.drive([East(latest - (behind - tick) * 5, 0)])
      expect not text.contains("Signal good")
      expect text.contains("Nothing is charged until {until}.") == (tick * 5 >= 30)
      if tick * 5 == 30 {
        notes.push("The clock went back after {until}. The repeated time isn't charged.")
      }
    }

    for _ in 0..ahead {
      latest += 5
      text = screen.drive([East(latest, 0)])
      expect text.contains("Signal good") and not text.contains("clock")
    }
  }

  _ = screen.press("f")
  expect screen.state.receipts[0].filter(line => line.contains("clock")) == notes
}

test "the fare is shown large, with the rates in force and each stretch" {
  var screen = Screen.new()
  _ = screen.press("s")
  text = screen.drive(steady(0, 101, 0, 20) + steady(161, 163, 2120, 0))
  expect text.contains("Total EUR") and text.contains("6.03")
  expect digits.enlarge("6.03").all(row => text.contains(row))
  expect text.contains("19:02:43  Town, day: 2.00/km or 0.60/min")
  expect text.contains("19:00:00 to 19:00:55  Travel       1.111 km  Country, day")
  expect text.contains("19:01:41 to 19:02:41  Estimated    0.099 km  Town, day")

  _ = screen.press("f")
  scrolled = screen.press("\x1b[F")
  expect digits.enlarge("6.03").all(row => scrolled.contains(row))
  expect scrolled.contains("19:01:41 to 19:02:41  Estimated")
}

test "a gap is on the display while its end could be a stray, and is taken back if it was" {
  var screen = Screen.new()
  _ = screen.press("s")
  text = screen.drive(
    steady(0, 2, 0, 0) + steady(60, 61, 0, 0) + [East(120, 205), East(140, 205), East(141, 205)]
  )
  expect digits.enlarge("3.20").all(row => text.contains(row))
  expect text.contains("19:01:01 to 19:02:00  Estimated    0.20")
  expect screen.drive(steady(142, 144, 0, 0))
    .contains("19:01:01 to 19:02:22  Estimated    0.000 km")
}

test "r begins a new stop once a gap has ended the last one on the display" {
  var screen = Screen.new()
  _ = screen.press("sr")
  text = screen.drive(steady(0, 20, 0, 0) + steady(60, 61, 0, 0) + steady(120, 122, 500, 0))
  expect text.contains("r requested stop")
  expect screen.press("r").contains("Requested stop 2")
  expect screen.drive(steady(123, 160, 500, 0)).contains("Stop 2")
}

test "a narrow screen hides no amount" {
  var screen = Screen.new()
  screen.session.resize((44, 40))
  _ = screen.press("s")
  _ = screen.drive(steady(0, 21, 0, 13))
  for keys in ["", "f"] {
    text = screen.press(keys)
    expect ["3.00", "0.25 ", "3.25"].all(amount => text.contains(amount))
  }
}

test "each screen can be drawn at any size" {
  var screen = Screen.new(each(tariff_of(town_json), tariff_of(full_json)))
  screen.session.resize(each((0, 0), (1, 1), (20, 5), (300, 100)))
  for keys in ["", "s", "r", "1", "t", "t", "f"] {
    _ = screen.press(keys)
    _ = screen.drive(steady(0, 21, 0, 13))
  }

  expect screen.state.receipts.size == 1
}

// Whether one row of the screen has these words, however they're spaced.
fn has_row(text: Str, words: Str) -> Bool {
  text.lines().any(row => single_spaced(row).contains(words))
}

fn shows_total(text: Str, total: Str) -> Bool {
  has_row(text, "Total EUR {total}") and digits.enlarge(total).all(row => text.contains(row))
}

test "the minimum is on the tariff screen, the display and the receipt" {
  var screen = Screen.new(tariff_of(full_json))
  expect screen.press("").contains("The minimum fare is 7.00.")
  expect has_row(screen.press("s"), "Minimum 7.00 3.10")
  for text in [screen.drive(drives_from(4505, 50)), screen.press("f")] {
    expect has_row(text, "Minimum 7.00 1.30") and shows_total(text, "7.00")
  }
}

test "the display has a cap once finishing would get it" {
  var screen = Screen.new(tariff_of(full_json))
  expect screen.press("").contains("12.00, Suburbs to Centre")
  _ = screen.press("s")
  outside = screen.drive(drives_from(4505, 270))
  expect shows_total(outside, "14.50") and not outside.contains("Cap")
  for text in [screen.drive(every_5s(275, 300, 5055, 10)), screen.press("f")] {
    expect has_row(text, "Cap 12.00, Suburbs to Centre -4.00") and shows_total(text, "12.00")
  }
}

test "keys add extras up to their most, and x takes back the latest that's charged" {
  var screen = Screen.new(tariff_of(full_json))
  expect screen.press("1").contains("1 Luggage: 1.00 each, at most 4")
  expect screen.press("s").contains("[1] Luggage  [2] Toll")
  _ = screen.drive(drives_from(4505, 50))
  expect shows_total(screen.press("1111213xx"), "10.00")
  finished = screen.press("f")
  expect table_in(screen.state.receipts[0])[2..] == [
    "Minimum 7.00 1.30",
    "Extra Luggage 3 × 1.00 3.00",
    "Total EUR 10.00",
    "Includes VAT at 7%: 0.65 in 10.00.",
  ]
  expect screen.press("1") == finished and screen.press("x") == finished
  expect screen.press("\x1b[F").contains("--check 0,11 --extras 3,0 ")
  expect shows_total(screen.press("s"), "7.00")
}

test "a ride that starts while the file can't be read keeps its extras" {
  var screen = Screen.new(tariff_of(full_json))
  screen.state.fall_behind()
  _ = screen.press("s21")
  expect shows_total(screen.drive(drives_from(4505, 300)), "10.50")
  expect shows_total(screen.press("x"), "9.50")
}

test "all nine extras' keys are on the screen, with the total and every warning" {
  name = each("Pet", "Surcharge for a pickup at the airport, terminal", "東京".repeat(100))
  list = `"extras": [`
  prices = tariff_of(full_json.replace(list, list + more_extras(7, name)))
  var screen = Screen.new(prices)
  _ = screen.press("s123456789")
  text = screen.drive(every_5s(100, 110, 4505) + every_5s(0, 40, 4505))

  // A long name wraps the table's rows, as a zone's does.
  expect text.contains("17.50") and digits.enlarge("17.50").all(row => text.contains(row))
  expect ["The clock went back", "Last rejected", "f finish", "x take back", "t tariff"].all(
    words => text.contains(words)
  )
  for shown in [text, screen.press("t")] {
    for place, extra in prices.extras {
      expect shown.contains("[{place + 1}] {unicode.truncate(extra.name, 70, "")}")
    }
  }

  emptied = screen.press("txxxxxxxxxx")
  expect shows_total(emptied, "7.00") and emptied.contains("Base fare")
}

test "the tariff screen gives the tax, and the extras that don't have it" {
  var screen = Screen.new(tariff_of(full_json))
  text = screen.press("")
  expect text.contains("Prices include VAT at 7%.") and text.count("not taxed") == 1
  expect text.contains("2 Toll: 2.50 each, at most 2, not taxed")
}

test "the tariff screen gives the step, if there is one" {
  var stepped = Screen.new(tariff_of(with_step(full_json, "0.1")))
  var exact = Screen.new(tariff_of(full_json))
  expect stepped.press("").contains("The total is rounded to 0.10.")
  expect not exact.press("").contains("rounded")
}

test "the display has the rounded total that finishing would give, with or without an extra" {
  var screen = Screen.new(tariff_of(with_step(full_json, "0.10")))
  expect not screen.press("s").contains("Rounding")
  _ = screen.drive(every_5s(0, 300, 5105, -10))
  for (keys, total) in [("", "16.10"), ("2", "18.60"), ("x", "16.10"), ("f", "16.10")] {
    text = screen.press(keys)
    expect has_row(text, "Rounding to 0.10 0.04") and shows_total(text, total)
  }
}

test "the screen shows a requested stop until the car drives off, or has gone 500 m" {
  (drives_off, key, shown, gone) = each((110, 100, 130, 200), (220, 215, 220, 230))
  points = stop_and_go(4600, [100, drives_off, 410])
  var screen = Screen.new(tariff_of(full_json))
  _ = screen.press("s")
  _ = screen.drive(points[..key + 1])
  _ = screen.press("r")
  expect screen.drive(points[key + 1..shown + 1]).contains("Requested stop 1")
  text = screen.drive(points[shown + 1..gone + 1])
  expect text.contains("Traveling") and text.contains("r requested stop")
}

test "a stop that's marked during a backlog is a new one, even if the backlog reopens the last" {
  // The signal goes to a false place, which ends the first stop until it's taken back.
  before = steady(0, 20, 0, 0) + steady(120, 122, 3000, 0)
  var screen = Screen.new()
  _ = screen.press("sr")
  expect screen.drive(before).contains("r requested stop")
  screen.state.fall_behind()
  expect screen.press("r").contains("Requested stop 2")
  _ = screen.drive(steady(123, 160, 0, 0))
  screen.state.mark_caught_up()
  expect screen.press("").contains("Requested stop 2")
  _ = screen.press("f")
  expect screen.state.receipts[0].has("fare-meter TARIFF POSITIONS --check 0,0,62,62,62")
}

test "a ride that starts during a backlog says that it refused a clock that went back in it" {
  var screen = Screen.new()
  screen.state.fall_behind()
  _ = screen.press("s")
  text = screen.drive(steady(100, 105, 0, 0) + steady(0, 40, 0, 0))
  expect text.contains("Signal good. Last rejected: line 37, repeated or out of order.")
}
