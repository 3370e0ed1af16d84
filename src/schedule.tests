import ./testing/logger { instant }
import ./testing/tariffs { tariff_of, town_json }

test "evening includes its first instant and not its last" {
  schedule = tariff_of(town_json).schedule
  expect schedule.period_at(instant("2027-01-07T19:59:59.999Z")) == :day
  expect schedule.period_at(instant("2027-01-07T20:00:00Z")) == :evening
  expect schedule.period_at(instant("2027-01-08T05:59:59.999Z")) == :evening
  expect schedule.period_at(instant("2027-01-08T06:00:00Z")) == :day
}

test "an evening may end before midnight" {
  schedule = tariff_of(town_json.replace("06:00", "23:00")).schedule
  periods =
    ["19", "22", "23", "01"].map(hour => schedule.period_at(instant("2027-01-07T{hour}:00:00Z")))
  expect periods == [:day, :evening, :day, :day]
}

test "evening follows the tariff's own clocks, in winter and in summer" {
  berlin = tariff_of(town_json.replace("UTC", "Europe/Berlin")).schedule
  (start, change) = each(
    ("2027-01-07T12:00:00Z", "2027-01-07T19:00:00Z"),
    ("2027-07-07T12:00:00Z", "2027-07-07T18:00:00Z"),
    ("2027-03-27T22:00:00Z", "2027-03-28T04:00:00Z"),
    ("2027-10-30T22:00:00Z", "2027-10-31T05:00:00Z"),
  )
  expect berlin.next_period_change(instant(start), time.max_millis) == instant(change)
  expect berlin.next_period_change(instant(start), instant(change)) is none
}

test "an evening whose end the clocks skip ends when they jump" {
  schedule = tariff_of(town_json.replace("UTC", "Europe/Berlin").replace("06:00", "02:30")).schedule
  expect schedule.next_period_change(instant("2027-03-27T22:00:00Z"), time.max_millis)
    == instant("2027-03-28T01:00:00Z")
}

test "the period changes where it's said to, in any year" (start: Instant) {
  schedule = tariff_of(town_json.replace("UTC", "Pacific/Auckland")).schedule
  change = schedule.next_period_change(start, time.max_millis) else return
  expect start < change <= start + 15 * 3_600_000
  expect schedule.period_at(change - 1) == schedule.period_at(start)
  expect schedule.period_at(change) != schedule.period_at(start)
}
