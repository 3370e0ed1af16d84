import ./testing/equator { spot }
import ./testing/logger { instant }
import ./testing/tariffs { full_json, more_extras, tariff_of, town_json, with_step }

fn refusal(piece: Str, replacement: Str, source: [u8] = town_json) -> Text {
  _ = parse(source.replace(piece, replacement)) catch e { return "{e.message}" }
  "accepted"
}

test "a tariff is read exactly" {
  tariff = tariff_of(town_json)
  expect tariff.base_fare == 3.00
  expect tariff.elsewhere.evening == Rates { per_km: 1.50, per_minute: 0.45 }
}

test "a tariff may change some thresholds, and keep the rest" {
  tariff =
    tariff_of(town_json.replace(`"base_fare"`, `"signal": {"wander_meters": 30}, "base_fare"`))
  expect tariff.signal == Thresholds { wander_meters: 30 }
}

test "a mistake in a tariff is refused, and named" {
  expect refusal("3.00", "-3.00").contains("base_fare")
  expect refusal("0.45", "0.455").contains("elsewhere.evening.per_minute")
  expect refusal("base_fare", "base_fair").contains("base_fair")
  expect refusal("UTC", "Mars/Olympus").contains("no time zone named")
  expect refusal("06:00", "20:00").contains("can't begin and end at the same time")
  expect refusal("Country", `\u001b[2J`).contains("control character")
  expect refusal("Country", "Town").contains("two zones are named Town")
  expect refusal("[0.01, 0.02]", "[91, 0.02]").contains("isn't on the globe")
  expect refusal(", [0.01, 0.02], [-0.01, 0.02]", "").contains("at least three corners")
}

test "a cap is refused if its zone is unknown, it's repeated or it's too low" {
  (piece, replacement, reason) = each(
    (`"to": "Centre"`, `"to": "Airport"`, "unknown zone, Airport"),
    (`"from": "Suburbs"`, `"from": "suburbs"`, "unknown zone, suburbs"),
    ("12.00 }", `12.00 }, {"from": "Suburbs", "to": "Centre", "price": 9}`, "two caps are from"),
    ("12.00 }", `12.00 }, {"from": "Centre", "to": "Suburbs", "price": 9}`, "accepted"),
    ("12.00", "6.99", "is under the minimum fare"),
    ("12.00", "7.00", "accepted"),
    ("3.90", "12.01", "is under the base fare"),
    ("3.90", "12.00", "accepted"),
    ("12.00", "1000000.01", "caps[0].price"),
  )
  expect refusal(piece, replacement, full_json).contains(reason)
}

test "extras are refused if there are over nine, two share a name or a most is out of range" {
  list = `"extras": [`
  expect refusal(list, list + more_extras(7, "Pet"), full_json) == "accepted"
  expect refusal(list, list + more_extras(8, "Pet"), full_json).contains("more than nine")
  (piece, replacement, reason) = each(
    ("Luggage", "Toll", "two extras are named Toll"),
    ("Luggage", " ", "can't be blank"),
    ("1.00", "-1.00", "extras[0].price"),
    (`"most": 4`, `"most": 0`, "must be 1 to 99"),
    (`"most": 4`, `"most": 99`, "accepted"),
    (`"most": 4`, `"most": 100`, "must be 1 to 99"),
  )
  expect refusal(piece, replacement, full_json).contains(reason)
}

test "a percent is from 0 to 100, with at most two decimals" {
  field = `"percent": `
  for percent in ["-0.01", "100.01", "7.125"] {
    expect refusal(field + "7", field + percent, full_json).contains("tax.percent")
  }

  expect refusal(field + "7", field + "99.99", full_json) == "accepted"
}

test "a step is a price above zero, and the base fare and the rates needn't be multiples of it" {
  expect tariff_of(town_json).round_to is none
  step = each("0.01", "0.07", "1000000.00")
  expect parse(with_step(town_json, step)).round_to == Money.read(step)
}

test "the tax on the largest fare doesn't overflow" {
  expect Tax { name: "VAT", percent: 100 }.included_in(44_000_000_000_000_003)
    == 22_000_000_000_000_001.50
}

test "a zone that spans the 180th meridian is refused" {
  town = "[-0.01, 0.01], [0.01, 0.01], [0.01, 0.02], [-0.01, 0.02]"
  expect refusal(town, "[-17, 179.9], [-16, 179.9], [-16, -179.9], [-17, -179.9]")
    .contains(`"Town" crosses the 180th meridian`)
  expect refusal(town, "[-17, 179.9], [-16, 179.9], [-16, 180], [-17, 180]") == "accepted"
}

test "a place is in the first zone that holds it, or else elsewhere" {
  rates = `{"per_km": 1, "per_minute": 1}`
  border = "[[-0.01, 0.015], [0.01, 0.015], [0, 0.05]]"
  port = `{"name": "Port", ` + `"day": ` + rates + `, "evening": ` + rates + `, "border": ` + border
  tariff = tariff_of(town_json.replace("}],", "}, {port}}],"))
  names = [1111, 1113, 2000, 2300].map(east => "{tariff.area_at(spot(east)).name}")
  expect names == ["Country", "Town", "Town", "Port"]
}

test "evening includes its first instant and not its last" {
  tariff = tariff_of(town_json)
  expect tariff.period_at(instant("2027-01-07T19:59:59.999Z")) == :day
  expect tariff.period_at(instant("2027-01-07T20:00:00Z")) == :evening
  expect tariff.period_at(instant("2027-01-08T05:59:59.999Z")) == :evening
  expect tariff.period_at(instant("2027-01-08T06:00:00Z")) == :day
}

test "an evening may end before midnight" {
  tariff = tariff_of(town_json.replace("06:00", "23:00"))
  periods =
    ["19", "22", "23", "01"].map(hour => tariff.period_at(instant("2027-01-07T{hour}:00:00Z")))
  expect periods == [:day, :evening, :day, :day]
}

test "evening follows the tariff's own clocks, in winter and in summer" {
  berlin = tariff_of(town_json.replace("UTC", "Europe/Berlin"))
  (start, change) = each(
    ("2027-01-07T12:00:00Z", "2027-01-07T19:00:00Z"),
    ("2027-07-07T12:00:00Z", "2027-07-07T18:00:00Z"),
    ("2027-03-27T22:00:00Z", "2027-03-28T04:00:00Z"),
    ("2027-10-30T22:00:00Z", "2027-10-31T05:00:00Z"),
  )
  expect berlin.next_period_change(instant(start), time.max_millis) == instant(change)
  expect berlin.next_period_change(instant(start), instant(change)) is none
}

test "an evening whose end the clocks skip ends when they jump" {
  tariff = parse(town_json.replace("UTC", "Europe/Berlin").replace("06:00", "02:30"))
  expect tariff.next_period_change(instant("2027-03-27T22:00:00Z"), time.max_millis)
    == instant("2027-03-28T01:00:00Z")
}

test "the period changes where it's said to, in any year" (start: Instant) {
  tariff = tariff_of(town_json.replace("UTC", "Pacific/Auckland"))
  change = tariff.next_period_change(start, time.max_millis) else return
  expect start < change <= start + 15 * 3_600_000
  expect tariff.period_at(change - 1) == tariff.period_at(start)
  expect tariff.period_at(change) != tariff.period_at(start)
}
