import ./tariff { Money }
import ./testing/tariffs { full_json, more_extras, tariff_of, town_json, with_step }

fn refusal(piece: Str, replacement: Str, source: [u8] = town_json) -> Text {
  _ = parse(source.replace(piece, replacement)) catch e { return "{e.message}" }
  "accepted"
}

test "a tariff is read exactly" {
  prices = tariff_of(town_json)
  expect prices.base_fare == 3.00
  expect prices.elsewhere.evening == Rates { per_km: 1.50, per_minute: 0.45 }
}

test "a tariff may change some thresholds, and keep the rest" {
  prices =
    tariff_of(town_json.replace(`"base_fare"`, `"signal": {"wander_meters": 30}, "base_fare"`))
  expect prices.signal == Thresholds { wander_meters: 30 }
}

test "a mistake in a tariff is refused, and named" {
  expect refusal("3.00", "-3.00").contains("base_fare")
  expect refusal("0.45", "0.455").contains("elsewhere.evening.per_minute")
  expect refusal("base_fare", "base_fair").contains("base_fair")
  expect refusal("UTC", "Mars/Olympus").contains("no time zone named")
  expect refusal("06:00", "20:00").contains("can't begin and end at the same time")
  expect refusal("Country", `\u001b[2J`).contains("control character")
  expect refusal("Country", "Town").contains("two zones are named Town")
  expect refusal("[0.01, 0.02]", "[91, 0.02]").contains("isn't on the globe")
  expect refusal(", [0.01, 0.02], [-0.01, 0.02]", "").contains("at least three corners")
}

test "a cap is refused if its zone is unknown, it's repeated or it's too low" {
  (piece, replacement, reason) = each(
    (`"to": "Centre"`, `"to": "Airport"`, "unknown zone, Airport"),
    (`"from": "Suburbs"`, `"from": "suburbs"`, "unknown zone, suburbs"),
    ("12.00 }", `12.00 }, {"from": "Suburbs", "to": "Centre", "price": 9}`, "two caps are from"),
    ("12.00 }", `12.00 }, {"from": "Centre", "to": "Suburbs", "price": 9}`, "accepted"),
    ("12.00", "6.99", "is under the minimum fare"),
    ("12.00", "7.00", "accepted"),
    ("3.90", "12.01", "is under the base fare"),
    ("3.90", "12.00", "accepted"),
    ("12.00", "1000000.01", "caps[0].price"),
  )
  expect refusal(piece, replacement, full_json).contains(reason)
}

test "extras are refused if there are over nine, two share a name or a most is out of range" {
  list = `"extras": [`
  expect refusal(list, list + more_extras(7, "Pet"), full_json) == "accepted"
  expect refusal(list, list + more_extras(8, "Pet"), full_json).contains("more than nine")
  (piece, replacement, reason) = each(
    ("Luggage", "Toll", "two extras are named Toll"),
    ("Luggage", " ", "can't be blank"),
    ("1.00", "-1.00", "extras[0].price"),
    (`"most": 4`, `"most": 0`, "must be 1 to 99"),
    (`"most": 4`, `"most": 99`, "accepted"),
    (`"most": 4`, `"most": 100`, "must be 1 to 99"),
  )
  expect refusal(piece, replacement, full_json).contains(reason)
}

test "a percent is from 0 to 100, with at most two decimals" {
  field = `"percent": `
  for percent in ["-0.01", "100.01", "7.125"] {
    expect refusal(field + "7", field + percent, full_json).contains("tax.percent")
  }

  expect refusal(field + "7", field + "99.99", full_json) == "accepted"
}

test "a step is a price above zero, and the base fare and the rates needn't be multiples of it" {
  expect tariff_of(town_json).round_to is none
  step = each("0.01", "0.07", "1000000.00")
  expect parse(with_step(town_json, step)).round_to == Money.read(step)
}

test "a zone that spans the 180th meridian is refused" {
  town = "[-0.01, 0.01], [0.01, 0.01], [0.01, 0.02], [-0.01, 0.02]"
  expect refusal(town, "[-17, 179.9], [-16, 179.9], [-16, -179.9], [-17, -179.9]")
    .contains(`"Town" crosses the 180th meridian`)
  expect refusal(town, "[-17, 179.9], [-16, 179.9], [-16, 180], [-17, 180]") == "accepted"
}
