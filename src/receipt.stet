// The words and figures of a receipt. The running display uses the same ones.
import unicode
import ./bill { Bill, Charge, Line, Statement }
import ./columns { Row, cents_on }
import ./fare { Adjustment, Fare }
import ./geo
import ./meter { FinishedRide }
import ./reports { Instant }
import ./ride { Ride }
import ./tariff { Cap, Tariff }

pub fn kilometers(meters: Int) -> Text { "{meters / 1000}.{(meters % 1000).zero_pad(3)} km" }

pub fn minutes(seconds: Int) -> Text { "{seconds / 60} min {(seconds % 60).zero_pad(2)} s" }

pub fn clock_time(at: Instant, tariff: Tariff) -> Text {
  tariff.schedule.clock.format("%H:%M:%S", Moment.from_ms(at))
}

fn date_and_time(at: Instant, tariff: Tariff) -> Text {
  tariff.schedule.clock.format("%-d %b %Y %H:%M:%S %Z", Moment.from_ms(at))
}

pub fn charge_name(charge: Charge) -> Text {
  match charge {
    :travel => "Travel"
    :estimate(_, _) => "Estimated"
    :waiting => "Waiting"
    :stop(number) => "Stop {number}"
  }
}

pub fn cap_in_words(cap: Cap) -> Text { "{cap.price}, {cap.from} to {cap.to}" }

// `units` is in meters or seconds.
pub fn quantity(charge: Charge, units: Int) -> Text {
  if charge.is_by_distance() { kilometers(units) } else { minutes(units) }
}

// Whether the row has the line's own quantity, price and amount, and says if it's an estimate.
spec fn shows(row: Str, line: Line) -> Bool {
  row.contains(" " + quantity_text(line) + "  " + rate_text(line))
    and cents_on(row) == line.amount.units
    and if line.item.charge is :estimate(_, _) { row.starts_with("Estimated") }
}

spec fn quantity_text(line: Line) -> [u8] {
  if line.item.charge is :waiting | :stop(_) {
    decimal(line.units / 60) + " min " + zero_padded(line.units % 60, 2) + " s"
  } else {
    fixed_point_text(line.units, 3) + " km"
  }
}

spec fn rate_text(line: Line) -> [u8] {
  "× "
    + fixed_point_text(line.item.price.units, 2)
    + if line.item.charge is :waiting | :stop(_) { "/min" } else { "/km" }
}

// A row of text for the base fare, each metered line, each adjustment and the total.
pub fn fare_table(fare: Fare, tariff: Tariff) -> List<Text> {
  claim result.size == fare.metered.lines.size + fare.adjustments.size + 2
  claim cents_on(result[0]) == fare.metered.base_fare.units
  claim every index, line in fare.metered.lines { shows(result[index + 1], line) }
  claim every index, line in fare.adjustments {
    cents_on(result[fare.metered.lines.size + 1 + index]) == line.amount.units
  }

  claim cents_on(result[result.size - 1]) == fare.total.units

  // The amounts as they're printed add up to the total as it's printed.
  claim cents_on(result[result.size - 1])
    == result[..result.size - 1].sum(row => cents_on(row) else 0)

  name_width = widest_extra(fare)
  rows = metered_rows(fare.metered)
    + fare.adjustments.map(line => adjustment_row(line, name_width))
    + [Row { name: "Total {tariff.currency}", amount: fare.total }]
  printed = columns.line_up(rows)
  spec amounts = printed[..printed.size - 1].map(row => cents_on(row) else 0)
  prove amounts
    == [fare.metered.base_fare.units]
      + fare.metered.lines.map(line => line.amount.units)
      + fare.adjustments.map(line => line.amount.units)
  prove amounts.sum() == fare.total.units
  printed
}

fn metered_rows(statement: Statement) -> List<Row> {
  claim result.size == statement.lines.size + 1 and result[0].amount == statement.base_fare
  claim every index, line in statement.lines { is_row_for(line, result[index + 1]) }

  var rows: List<Row> = [Row { name: "Base fare", amount: statement.base_fare }]
  var estimates = 0
  for done, line in statement.lines {
    invariant rows.size == done + 1 and rows[0].amount == statement.base_fare

    if line.item.charge is :estimate(_, _) { estimates += 1 }
    rows.push(row_for(line, estimates))
  }

  rows
}

spec fn is_row_for(line: Line, row: Row) -> Bool {
  row.detail is none
    and row.quantity == quantity_text(line)
    and row.rate == rate_text(line)
    and row.amount == line.amount
    and if line.item.charge is :estimate(_, _) { row.name.starts_with("Estimated") }
}

// An estimate is marked with the number of its note.
fn row_for(line: Line, note: Int) -> Row {
  claim is_row_for(line, result)

  item = line.item
  mark = if item.charge is :estimate(_, _) { " *{note}" } else { "" }
  unit = if item.charge.is_by_distance() { "km" } else { "min" }
  Row {
    name: charge_name(item.charge) + mark,
    zone: item.zone,
    period: item.period.name,
    quantity: quantity(item.charge, line.units),
    rate: "× {item.price}/{unit}",
    amount: line.amount,
  }
}

fn widest_extra(fare: Fare) -> Int {
  var width = 0
  for line in fare.adjustments {
    if line.reason is :extra(extra, _) { width = max(width, unicode.display_width(extra.name)) }
  }

  width
}

// An extra's name is padded to `name_width`, so that the counts line up.
fn adjustment_row(line: Adjustment, name_width: Int) -> Row {
  claim result.amount == line.amount

  amount = line.amount
  match line.reason {
    :cap(cap) => Row { name: "Cap", detail: cap_in_words(cap), amount }
    :minimum(price) => Row { name: "Minimum", detail: "{price}", amount }
    :extra(extra, count) => Row {
      name: "Extra",
      detail: "{unicode.pad_end(extra.name, name_width)}  {count} × {extra.price}",
      amount,
    }
    :rounding(step) => Row { name: "Rounding", detail: "to {step}", amount }
  }
}

pub fn write(finished: FinishedRide, tariff: Tariff) -> List<Text> {
  // The receipt has the whole table of this ride's fare, with a rule above the total.
  spec rows = fare_table(Fare.new(finished.ride, tariff), tariff)
  claim any top in 0..result.size { has_table_at(result, top, rows) }

  ride = finished.ride
  fare = Fare.new(ride, tariff)
  var fares = fare_table(fare, tariff)
  fares.insert(fares.size - 1, "-".repeat(unicode.display_width(fares[0])))

  above = [tariff.name] + heading(ride, tariff) + [""]
  spec table_top = above.size
  notes = [
    estimate_notes(fare.metered, tariff),
    jump_notes(ride, tariff) + clock_notes(ride, tariff) + doubt_note(finished),
    small_print(finished, tariff),
  ]
  below = tax_note(fare, tariff) + [""] + notes.filter(section => not section.is_empty()).join([""])
  lines = above + fares + below
  prove has_table_at(lines, table_top, rows)
  lines
}

spec fn has_table_at(lines: [Text], top: Int, rows: [Text]) -> Bool {
  every index, row in rows { lines.get(top + index + Int(index == rows.size - 1)) == row }
}

fn heading(ride: Ride, tariff: Tariff) -> List<Text> {
  (some(first), some(last)) =
    (ride.first, ride.latest()) else return ["No position was trusted during this ride."]

  [
    "First position  {date_and_time(first.time, tariff)}",
    "Last position   {date_and_time(last.time, tariff)}",
    "Of {minutes((last.time - first.time) / 1000)} between them, "
      + "{minutes((last.time - first.time - charged_ms(ride.bill)) / 1000)} went uncharged.",
  ]
}

// A gap with no movement is on the bill, but it's free.
fn charged_ms(charged: Bill) -> Int {
  charged.stretches.sum(stretch => if stretch.quantity() > 0 {
    stretch.end - stretch.start
  } else {
    0
  })
}

fn tax_note(fare: Fare, tariff: Tariff) -> List<Text> {
  tax = tariff.tax else return []
  taxed = fare.taxed()
  ["Includes {tax.in_words()}: {tax.included_in(taxed)} in {taxed}."]
}

fn estimate_notes(statement: Statement, tariff: Tariff) -> List<Text> {
  var notes = List<Text>()
  for line in statement.lines {
    :estimate(start, end) = line.item.charge else continue
    span = "{clock_time(start, tariff)} to {clock_time(end, tariff)}"
    outcome = if line.units == 0 {
      "no movement"
    } else {
      "{kilometers(line.units)} in a straight line"
    }

    notes.push("*{notes.size + 1} No signal from {span}: {outcome}.")
  }

  if notes.is_empty() { return ["Nothing was estimated."] }
  notes + ["An estimate is at the lowest rate along its line, with no waiting time."]
}

fn jump_notes(ride: Ride, tariff: Tariff) -> List<Text> {
  ride.jumps.map(jump => {
    meters = geo.distance(jump.from.place, jump.to.place) / 1000
    "The signal jumped {kilometers(meters)} at {clock_time(jump.to.time, tariff)}. That's not charged."
  })
}

fn clock_notes(ride: Ride, tariff: Tariff) -> List<Text> {
  ride.setbacks.map(latest => {
    "The clock went back after {clock_time(latest, tariff)}. The repeated time isn't charged."
  })
}

fn doubt_note(finished: FinishedRide) -> List<Text> {
  if not finished.ended_in_doubt { return [] }
  ["The final reports were still in doubt, so the way to them isn't charged."]
}

fn small_print(finished: FinishedRide, tariff: Tariff) -> List<Text> {
  ride = finished.ride
  extras = if ride.extras.added.is_empty() {
    ""
  } else {
    " --extras {ride.extras.counts(tariff.extras)}"
  }

  [
    "Requested stops: {ride.stops.count()}. Positions used: {ride.used_lines}, rejected: {ride.ignored_lines}.",
    "Each line is rounded down. To work this receipt out again, run:",
    "fare-meter TARIFF POSITIONS --check {finished.key_lines()}{extras}",
  ]
}
