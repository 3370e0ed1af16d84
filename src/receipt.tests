import ./testing/equator { East, steady }
import ./testing/logger { instant, stamp_of }
import ./testing/receipts { fare_of, single_spaced, units_where }
import ./testing/rides { checked_receipt, drive, receipt_of, started }

test "a receipt shows how every part of the price arose" {
  var running = started()
  drive(edit running, steady(3400, 3500, 0, 13) + steady(3501, 3560, 1300, 0))
  running.press(running.stop_key())
  drive(
    edit running,
    steady(3561, 3650, 1300, 0) + [East(3651, 50_000)] + steady(3652, 3660, 1300, 0),
  )
  running.press(running.stop_key())
  drive(edit running, steady(3720, 3730, 2100, 0) + steady(3731, 3770, 9000, 0))
  expect receipt_of(running).join("\n") == """
    Test Cabs
    First position  7 Jan 2027 19:56:40 UTC
    Last position   7 Jan 2027 20:02:50 UTC
    Of 6 min 10 s between them, 0 min 39 s went uncharged.

    Base fare                                               3.00
    Travel        Country  day        1.111 km  × 1.00/km   1.11
    Travel        Town     day        0.188 km  × 2.00/km   0.37
    Waiting       Town     day      1 min 00 s  × 0.60/min  0.60
    Stop 1        Town     day      0 min 40 s  × 0.60/min  0.40
    Stop 1        Town     evening  0 min 46 s  × 0.90/min  0.69
    Estimated *1  Town     evening    0.800 km  × 3.00/km   2.40
    Waiting       Country  evening  0 min 25 s  × 0.45/min  0.18
    ------------------------------------------------------------
    Total EUR                                               8.75

    *1 No signal from 20:01:00 to 20:02:00: 0.800 km in a straight line.
    An estimate is at the lowest rate along its line, with no waiting time.

    The signal jumped 6.899 km at 20:02:11. That's not charged.

    Requested stops: 1. Positions used: 311, rejected: 1.
    Each line is rounded down. To work this receipt out again, run:
    fare-meter TARIFF POSITIONS --check 0,161,261,312
    """
}

test "each estimate's row has the number of its own note" {
  var running = started()
  drive(edit running, steady(0, 2, 0, 0) + steady(60, 62, 0, 0) + steady(120, 122, 500, 0))
  lines = receipt_of(running).map(line => single_spaced(line))
  expect lines.filter(line => line.contains("*")) == [
    "Estimated *1 Country day 0.000 km × 1.00/km 0.00",
    "Estimated *2 Country day 0.499 km × 1.00/km 0.49",
    "*1 No signal from 19:00:02 to 19:01:00: no movement.",
    "*2 No signal from 19:01:02 to 19:02:00: 0.499 km in a straight line.",
  ]
}

test "a ride with no positions costs the base fare" {
  var running = started()
  text = receipt_of(running).join("\n")
  expect text.contains("No position was trusted") and text.contains("Nothing was estimated.")
  expect text.lines().any(line => line.words().list() == ["Total", "EUR", "3.00"])
}

test "a ride that ends before a gap's far side is confirmed says so" {
  var running = started()
  drive(edit running, steady(0, 5, 0, 0) + steady(100, 101, 900, 0))
  text = receipt_of(running).join("\n")
  expect text.contains("still in doubt") and not text.contains("Estimated")
}

test "a gap that's free counts as uncharged time" {
  var running = started()
  drive(edit running, steady(0, 5, 0, 0) + steady(900, 905, 0, 0))
  expect receipt_of(running).join("\n").contains("15 min 05 s went uncharged")
}

test "a ride's length is the time that passed, even as summer time begins" {
  lines = checked_receipt(List.filled_by(601, second => {
    stamp = stamp_of(instant("2027-03-28T00:55:00Z") + second * 1000)
    "{stamp},52.45,13.4"
  }))

  expect lines[1..4] == [
    "First position 28 Mar 2027 01:55:00 CET",
    "Last position 28 Mar 2027 03:05:00 CEST",
    "Of 10 min 00 s between them, 0 min 14 s went uncharged.",
  ]
  expect fare_of(lines) == ["Waiting Suburbs evening 9 min 46 s × 0.45/min 4.39", "Total EUR 8.29"]
}

type Delay = Int where 1 <= it <= 30

test "all of a parked car's time is either in the row for waiting or uncharged" (
  delays: List<Delay>,
) {
  var running = started(), second = 2
  drive(edit running, steady(0, second, 0, 0))
  for delay in delays + [1, 1] {
    second += delay
    drive(edit running, [East(second, 0)])
  }

  lines = receipt_of(running)
  uncharged = second - units_where(lines, ["Waiting"])
  expect lines.has("Of {minutes(second)} between them, {minutes(uncharged)} went uncharged.")
}
