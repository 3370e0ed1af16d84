// Generated tariffs, rides and keys, whose printed receipts are compared with a plain model. The
// model takes the metered rows as they're printed, and works in whole cents.
import ./basket { Basket }
import ./foot as keys { Counts, KeyLines }
import ./meter
import ./receipt
import ./tariff { Cap, Extra, Money, Percent, Tariff, Tax }
import ./testing/berlin { North, every_5s }
import ./testing/logger { lines_for }
import ./testing/receipts { table_in }
import ./testing/rides { drive, receipt_of, riding }
import ./testing/tariffs { demo_json, full_json, tariff_of }

type Cents = Int where 0 <= it <= 1500
type Few = Int where 1 <= it <= 3
type DrawnExtras = List<(Cents, Few, Bool)> where it.size <= 9

type Coin = Int where 1 <= it <= 200

// Each cap is given by how far it's above the base fare and the minimum.
data Terms { minimum: Cents, caps: [Cents?; 4], extras: DrawnExtras, percent: Percent, coin: Coin? }

// Raises a price to a multiple of any coin, as a tariff has to.
fn Terms.price(self, cents: Int) -> Money { Money.units(cents.round_up(@coin else 1)) }

const routes: List<(Text, Text)> = [
  ("Suburbs", "Centre"),
  ("Centre", "Suburbs"),
  ("Centre", "Centre"),
  ("Suburbs", "Suburbs"),
]

fn Terms.tariff(self) -> Tariff {
  var caps = List<Cap>(), extras = List<Extra>()
  for index, (from, to) in routes {
    above = @caps[index] else continue
    caps.push(Cap { from, to, price: @price(max(@minimum, 390) + above) })
  }

  for place, (cents, most, taxed) in @extras {
    extras.push(Extra { name: "Thing{place}", price: @price(cents), most, taxed })
  }

  tax = Tax { name: "VAT", percent: @percent }
  round_to = if @coin is some(cents) { tariff.Step.of(Money.units(cents)) } else { none }
  Tariff { ..tariff_of(full_json), caps, minimum_fare: @price(@minimum), extras, tax, round_to }
}

type Hops = Int where -20 <= it <= 20
type Place = Int where 0 <= it <= 8
type Step = drive(Hops) | wait | stop_key | extra_key(Place) | take_back

fn cents_in(word: Str) -> Int { word.replace(".", "").to_int() else panic("{word}") }

fn sum_of(rows: [Text]) -> Int {
  rows.sum(row => cents_in(row.cut_last(' ').1 else panic("{row}")))
}

fn zone_at(north: Int) -> Text {
  if 5050 <= north < 5350 { "Centre" } else { "Suburbs" }
}

// The rows that follow the metered ones, up to the total.
fn model_rows(metered: [Text], route: (Text, Text), held: [Int], prices: Tariff) -> List<Text> {
  var rows = List<Text>()
  for cap in prices.caps {
    excess = sum_of(metered.filter(row => not row.starts_with("Stop"))) - cap.price.units
    if (cap.from, cap.to) == route and excess > 0 {
      rows.push("Cap {cap.price}, {route.0} to {route.1} -{Money.units(excess)}")
    }
  }

  minimum = prices.minimum_fare else panic("one was drawn")
  shortfall = minimum.units - sum_of(metered + rows)
  if shortfall > 0 { rows.push("Minimum {minimum} {Money.units(shortfall)}") }
  for place, extra in prices.extras {
    count = held.count(other => other == place)
    if count > 0 {
      rows.push("Extra {extra.name} {count} × {extra.price} {extra.price * count}")
    }
  }

  if prices.round_to is some(coin) {
    cap = prices.caps.first_where(listed => (listed.from, listed.to) == route)
    on_top = sum_of((metered + rows).filter(row => row.cut(' ').0 is "Stop" | "Extra"))
    exact = sum_of(metered + rows)
    paid = model_rounding(exact, coin.units, cap.map(listed => listed.price.units + on_top))
    if paid != exact { rows.push("Rounding to {coin} {Money.units(paid - exact)}") }
  }

  rows + ["Total EUR {Money.units(sum_of(metered + rows))}"]
}

// Of the multiples that aren't over `most`, the nearest, and the higher of two that are as near.
fn model_rounding(exact: Int, coin: Int, most: Int?) -> Int {
  List
      .filled_by(exact / coin + 2, count => count * coin)
      .filter(paid => paid <= (most else paid))
      .min_by(paid => ((paid - exact).abs(), -paid))
    else panic("zero is never too much")
}

fn receipt_from_foot(foot: Str, file: [Text], prices: Tariff) -> List<Text> {
  words = foot.words().list()
  pressed = KeyLines.read(words[4]) else panic("{foot}")
  var extras = Basket.new()
  if words.get(6) is some(word) {
    counts = Counts.read(word) else panic("{foot}")
    extras = Basket.from_counts(counts, prices.extras) else panic("{foot}")
  }

  again =
    meter.meter_again(file.join("\n"), pressed, extras, prices) else panic("it's the same file")
  receipt.write(again, prices)
}

test "the whole price is the model's, and the foot works it out again" (
  terms: Terms,
  start: Hops,
  steps: List<Step>,
) {
  prices = terms.tariff()
  var points = every_5s(0, 10, 5055 + start * 10), held = List<Int>()
  var meters = [riding(points, prices), riding(points, tariff_of(demo_json))]
  for step in steps.first_items(30) {
    North { second, steps: north, .. } = points[points.size - 1]
    var added = List<North>()
    match step {
      :drive(hops) => {
        pace = hops.sign() * 10
        added.extend(every_5s(second, second + hops.abs() * 5, north, pace)[1..])
      }
      :wait => added = every_5s(second + 5, second + 60, north)
      :stop_key => for edit running in meters { running.press(running.stop_key()) }
      :extra_key(place) => {
        for edit running in meters { running.press(:add_extra(place)) }
        if held.count(other => other == place) < (terms.extras.get(place)?.1 else 0) {
          held.push(place)
        }
      }
      :take_back => {
        for edit running in meters { running.press(:take_back_extra) }
        _ = held.pop()
      }
    }

    for edit running in meters { drive(edit running, added) }
    points.append(added)
  }

  // The metered rows come from a meter whose tariff has none of the five fields.
  plain = table_in(receipt_of(meters[1]))
  metered = plain[..plain.size - 1]
  printed = receipt_of(meters[0])
  var rows = table_in(printed)
  note = rows.pop() else panic("there's no table")
  route = (zone_at(points[0].steps), zone_at(points[points.size - 1].steps))
  expect rows == metered + model_rows(metered, route, held, prices)

  untaxed = held
    .map(place => prices.extras[place])
    .sum(extra => if extra.taxed { 0 } else { extra.price.units })
  gross = sum_of(rows.last_items(1)) - untaxed
  whole = 10_000 + terms.percent.units
  tax = (2 * gross * terms.percent.units + whole) / (2 * whole)
  expect note.ends_with("%: {Money.units(tax)} in {Money.units(gross)}.")
  expect receipt_from_foot(printed[printed.size - 1], lines_for(points), prices) == printed
}
