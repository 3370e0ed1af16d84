// What the screen shows, and what each key does.
import unicode
import extra/term_ui as ui
import extra/tui { Style }
import ./app { App }
import ./bill { Stretch }
import ./digits
import ./fare { Fare }
import ./receipt
import ./ride { Ride }
import ./tariff { Extra, Money, Tariff }

const warning = Style { color: :yellow, bold: true }

// This runs again after every key or timer, so it changes the state only inside a handler.
pub fn show(edit state: App) {
  tariff = state.meter.tariff
  current = state.meter.ride_so_far()
  header(state, current)
  if not state.shows_tariff and current is some(ride) {
    ride_panels(ride, tariff)
  } else if not state.shows_tariff and state.last_ride is some(finished) {
    receipt_panel(state.receipts[state.receipts.size - 1], finished.ride, tariff)
  } else {
    tariff_panel(tariff)
  }

  ui.column(padding: (1, 0), () => {
    signal_lines(state)
    if state.is_riding() { extra_key_help(tariff.extras) }
    ui.key_help()
  })

  handle_keys(edit state, current)
}

// There's no q during a ride, so that a slip of the finger can't end one.
fn handle_keys(edit state: App, current: Ride?) {
  if current?.stops.is_open() is some(is_at_stop) {
    stop_help = if is_at_stop { "end the stop" } else { "requested stop" }
    if ui.is_pressed(:char('r'), help: stop_help) { state.press(state.meter.stop_key()) }
    if ui.is_pressed(:char('f'), help: "finish") { state.finish() }
    handle_extra_keys(edit state)
  } else {
    if ui.is_pressed(:char('s'), help: "start a ride") { state.press(:start) }
    if ui.is_pressed(:char('q'), help: "quit") { ui.quit() }
  }

  if state.is_riding() or not state.receipts.is_empty() {
    tariff_help = if state.shows_tariff { "back" } else { "tariff" }
    if ui.is_pressed(:char('t'), help: tariff_help) { state.shows_tariff = not state.shows_tariff }
  }
}

fn extra_key(place: Size) -> Char { Char('1' + u8(place)) }

fn handle_extra_keys(edit state: App) {
  listed = state.meter.tariff.extras.size
  for place in 0..listed {
    if ui.is_pressed(:char(extra_key(place))) { state.press(:add_extra(place)) }
  }

  if listed > 0 and ui.is_pressed(:char('x'), help: "take back an extra") {
    state.press(:take_back_extra)
  }
}

// A name is only cut short if it needs more than a whole row.
fn extra_key_help(extras: [Extra]) {
  if extras.is_empty() { return }
  ui.with_size(height: :fit, (width, _) => ui.column(() => {
    var rows = List<Text>()
    for place, extra in extras {
      entry = "[{extra_key(place)}] {extra.name}"
      if edit rows.last() is some(row) and unicode.display_width("{row}  {entry}") <= width {
        row.add("  {entry}")
      } else {
        rows.push(entry)
      }
    }

    for row in rows { ui.label(row) }
  }))
}

fn header(state: App, current: Ride?) {
  tariff = state.meter.tariff
  ui.row(gap: 2, padding: (1, 0), () => {
    ui.column(width: :fill, () => {
      ui.label(tariff.name, style: Style { bold: true })
      (activity, style) = activity_of(state, current)
      ui.label(activity, style: style)
      ui.label(current_rates(state))
    })

    rows = digits.enlarge("{fare_to_show(state, current)}")
    ui.column(width: :fit, () => {
      for index, row in rows {
        currency = if index == rows.size - 1 { " {tariff.currency}" } else { "" }
        ui.label(row + currency, style: Style { color: :green, bold: true })
      }
    })
  })
}

fn fare_to_show(state: App, current: Ride?) -> Money {
  tariff = state.meter.tariff
  if current is some(ride) { return Fare.new(ride, tariff).total }
  if state.last_ride is some(finished) { return Fare.new(finished.ride, tariff).total }
  0
}

fn current_rates(state: App) -> Text {
  tariff = state.meter.tariff
  here = state.meter.filter.last_trusted() else return ""
  band = tariff.area_at(here.place).band(tariff.schedule.period_at(here.time))
  rates = "{band.rates.per_km}/km or {band.rates.per_minute}/min"
  "{receipt.clock_time(here.time, tariff)}  {band.zone}, {band.period.name}: {rates}"
}

fn activity_of(state: App, current: Ride?) -> (Text, Style) {
  ride = current
    else return (
      if state.last_ride is none { "For hire" } else { "Ride finished" },
      Style { bold: true },
    )

  if ride.stops.is_open() {
    return ("Requested stop {ride.stops.count()}", Style { color: :magenta, bold: true })
  }

  if ride.first is none or has_lost_signal(state) { return ("Hired, with no position", warning) }
  match ride.last_leg?.kind {
    some(:travel) => ("Traveling", Style { color: :green, bold: true })
    some(:waiting) => ("Waiting", Style { color: :cyan, bold: true })
    some(:gap | :jump) | none => ("Hired", Style { bold: true })
  }
}

fn has_lost_signal(state: App) -> Bool {
  state.silence is some(silence) and silence > 1s * state.meter.tariff.signal.gap_after_seconds
}

fn signal_lines(state: App) {
  paused_until = state.meter.ride?.paused_until()
  if paused_until is some(time) {
    until = receipt.clock_time(time, state.meter.tariff)
    ui.text("The clock went back. Nothing is charged until {until}.", style: warning)
  }

  if not state.file_notice.is_empty() { return ui.label(state.file_notice, style: warning) }
  silence = state.silence else {
    is_stale = state.meter.filter.last_trusted() is not none
    hint = if is_stale { " To play a recorded file, use --replay." } else { "" }
    return ui.label("No new position yet.{hint}", style: warning)
  }

  if has_lost_signal(state) {
    lost_for = receipt.minutes(silence.seconds())
    return ui.label(
      "No trusted position for {lost_for}. A gap costs only its straight distance.",
      style: warning,
    )
  }

  var sentences = List<Text>()
  if state.meter.filter.is_in_doubt() {
    sentences.push("Signal in doubt.")
  } else if paused_until is none {
    sentences.push("Signal good.")
  }

  if state.meter.last_rejection is some(rejection) {
    sentences.push("Last rejected: line {rejection.line}, {rejection.reason}.")
  }

  ui.label(sentences.join(" "), style: Style { dim: true })
}

// The fare takes the room that it needs, but leaves some for the latest stretches.
fn ride_panels(ride: Ride, tariff: Tariff) {
  rows = receipt.fare_table(Fare.new(ride, tariff), tariff)
  stretches = ride.bill.stretches
  ui.with_size((width, height) => ui.column(() => {
    // A row that's too long wraps, since its amount is at the end.
    inner_width = max(width - 4, 1)
    needed = rows.sum(row => tui.wrap([tui.Run { text: row }], inner_width).size) + 2
    ui.panel("Fare", height: :fixed(min(needed, height * 3 / 4)), padding: (1, 0), () => {
      ui.scroll_list("fare", rows.size, follows_end: true, index => {
        ui.text(rows[index], style: Style { bold: index == rows.size - 1 })
      })
    })

    ui.panel("Stretch by stretch", height: :fill, padding: (1, 0), () => {
      ui.scroll_list("stretches", stretches.size, follows_end: true, index => {
        stretch_row(stretches[index], tariff)
      })
    })
  }))
}

fn receipt_panel(lines: [Text], ride: Ride, tariff: Tariff) {
  stretches = ride.bill.stretches
  ui.panel("Receipt (↑ ↓ to scroll)", height: :fill, padding: (1, 0), () => {
    ui.scroll_list("receipt", lines.size + 1 + stretches.size, index => {
      if index < lines.size {
        ui.text(lines[index])
      } else if index == lines.size {
        ui.separator()
      } else {
        stretch_row(stretches[index - lines.size - 1], tariff)
      }
    })
  })
}

fn stretch_row(stretch: Stretch, tariff: Tariff) {
  item = stretch.item
  span = "{receipt.clock_time(stretch.start, tariff)} to {receipt.clock_time(stretch.end, tariff)}"
  name = receipt.charge_name(item.charge).pad_end(9)
  quantity = receipt.quantity(item.charge, stretch.quantity() / 1000).pad_start(11)
  style = if item.charge is :estimate(_, _) { warning } else { Style {} }
  ui.label("{span}  {name} {quantity}  {item.zone}, {item.period.name}", style: style)
}

fn tariff_panel(tariff: Tariff) {
  ui.panel("Tariff, in {tariff.currency}", height: :fill, padding: (1, 0), () => {
    ui.scroll("tariff", () => {
      ui.label("Every ride begins at {tariff.base_fare}.")
      if tariff.minimum_fare is some(minimum) { ui.label("The minimum fare is {minimum}.") }
      if tariff.tax is some(tax) { ui.text("Prices include {tax.in_words()}.") }
      if tariff.round_to is some(step) { ui.label("The total is rounded to {step}.") }
      ui.label("Evening is {tariff.schedule.evening.in_words()}.")
      ui.label("")
      for line in rate_table(tariff).lines() { ui.label(line) }
      tariff_section(
        "Caps, with requested stops and extras on top:",
        tariff.caps.map(cap => receipt.cap_in_words(cap)),
      )
      tariff_section("Extras:", extra_terms(tariff))
    })
  })
}

fn tariff_section(title: Str, lines: [Text]) {
  if lines.is_empty() { return }
  ui.label("")
  ui.text(title)
  for line in lines { ui.text(line) }
}

fn extra_terms(tariff: Tariff) -> List<Text> {
  List.filled_by(tariff.extras.size, place => {
    extra = tariff.extras[place]
    exemption = if extra.taxed { "" } else { ", not taxed" }
    "{extra_key(place)} {extra.name}: {extra.price} each, at most {extra.most}{exemption}"
  })
}

fn rate_table(tariff: Tariff) -> Text {
  var rows: List<List<Text>> = [["Zone", "Day /km", "Day /min", "Evening /km", "Evening /min"]]
  for area in tariff.zones.map(zone => zone.area) + [tariff.elsewhere] {
    prices = [area.day.per_km, area.day.per_minute, area.evening.per_km, area.evening.per_minute]
    rows.push([area.name] + prices.map(price => "{price}"))
  }

  unicode.format_table(rows, [:left, :right, :right, :right, :right])
}
