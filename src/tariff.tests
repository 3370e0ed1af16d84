import ./testing/equator { spot }
import ./testing/logger { instant }
import ./testing/tariffs { tariff_of, town_json }

test "the tax on the largest fare doesn't overflow" {
  expect Tax { name: "VAT", percent: 100 }.included_in(44_000_000_000_000_003)
    == 22_000_000_000_000_001.50
}

test "a place is in the first zone that holds it, or else elsewhere" {
  rates = `{"per_km": 1, "per_minute": 1}`
  border = "[[-0.01, 0.015], [0.01, 0.015], [0, 0.05]]"
  port = `{"name": "Port", ` + `"day": ` + rates + `, "evening": ` + rates + `, "border": ` + border
  tariff = tariff_of(town_json.replace("}],", "}, {port}}],"))
  names = [1111, 1113, 2000, 2300].map(east => "{tariff.area_at(spot(east)).name}")
  expect names == ["Country", "Town", "Town", "Port"]
}

test "evening includes its first instant and not its last" {
  tariff = tariff_of(town_json)
  expect tariff.period_at(instant("2027-01-07T19:59:59.999Z")) == :day
  expect tariff.period_at(instant("2027-01-07T20:00:00Z")) == :evening
  expect tariff.period_at(instant("2027-01-08T05:59:59.999Z")) == :evening
  expect tariff.period_at(instant("2027-01-08T06:00:00Z")) == :day
}

test "an evening may end before midnight" {
  tariff = tariff_of(town_json.replace("06:00", "23:00"))
  periods =
    ["19", "22", "23", "01"].map(hour => tariff.period_at(instant("2027-01-07T{hour}:00:00Z")))
  expect periods == [:day, :evening, :day, :day]
}

test "evening follows the tariff's own clocks, in winter and in summer" {
  berlin = tariff_of(town_json.replace("UTC", "Europe/Berlin"))
  (start, change) = each(
    ("2027-01-07T12:00:00Z", "2027-01-07T19:00:00Z"),
    ("2027-07-07T12:00:00Z", "2027-07-07T18:00:00Z"),
    ("2027-03-27T22:00:00Z", "2027-03-28T04:00:00Z"),
    ("2027-10-30T22:00:00Z", "2027-10-31T05:00:00Z"),
  )
  expect berlin.next_period_change(instant(start), time.max_millis) == instant(change)
  expect berlin.next_period_change(instant(start), instant(change)) is none
}

test "an evening whose end the clocks skip ends when they jump" {
  tariff = tariff_of(town_json.replace("UTC", "Europe/Berlin").replace("06:00", "02:30"))
  expect tariff.next_period_change(instant("2027-03-27T22:00:00Z"), time.max_millis)
    == instant("2027-03-28T01:00:00Z")
}

test "the period changes where it's said to, in any year" (start: Instant) {
  tariff = tariff_of(town_json.replace("UTC", "Pacific/Auckland"))
  change = tariff.next_period_change(start, time.max_millis) else return
  expect start < change <= start + 15 * 3_600_000
  expect tariff.period_at(change - 1) == tariff.period_at(start)
  expect tariff.period_at(change) != tariff.period_at(start)
}
