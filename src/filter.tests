import ./testing/equator { East, steady, track }

fn verdicts_on(points: [East]) -> List<Verdict> {
  var filter = Filter.new(Thresholds {})
  track(points).flat_map(report => filter.add(report))
}

fn trusted_lines(points: [East]) -> List<Int> {
  verdicts_on(points).filter_map(v => if v is :trusted(report) { report.line } else { none })
}

fn rejected_lines(points: [East]) -> List<(Int, Reason)> {
  verdicts_on(points)
    .filter_map(v => if v is :rejected(report, why) { (report.line, why) } else { none })
}

test "a signal is believed once three reports agree" {
  expect trusted_lines(steady(0, 1, 0, 10)).is_empty()
  expect trusted_lines(steady(0, 3, 0, 10)) == [1, 2, 3, 4]
}

test "55 meters a second is possible, and 56 isn't" {
  expect trusted_lines(steady(0, 2, 0, 0) + [East(3, 55)]) == [1, 2, 3, 4]
  expect trusted_lines(steady(0, 2, 0, 0) + [East(3, 56)]) == [1, 2, 3]
}

test "a jump is rejected, and the track goes on" {
  points = steady(0, 2, 0, 10) + [East(3, 5000), East(4, 40)]
  expect rejected_lines(points) == [(4, :jump)] and trusted_lines(points) == [1, 2, 3, 5]
}

test "a bad first report doesn't shut out the good ones" {
  points = steady(0, 0, 900_000, 0) + steady(1, 3, 0, 10)
  expect rejected_lines(points) == [(1, :unconfirmed)] and trusted_lines(points) == [2, 3, 4]
}

test "a receiver that stumbles on every other report is still believed" {
  points = [
    East(0, 0),
    East(1, 70_000),
    East(2, 20),
    East(3, -50_000),
    East(4, 40),
    East(5, 90_000),
    East(6, 60),
  ]
  expect trusted_lines(points) == [1, 3, 5, 7]
}

test "a stray doesn't take a good report's place because the next one comes late" {
  // The third report could follow either of the first two, and is where the first is.
  expect trusted_lines([East(0, 0), East(1, 200), East(6, 0), East(7, 0), East(8, 0)])
    == [1, 3, 4, 5]
  expect rejected_lines(
    steady(0, 2, 0, 0) + [East(60, 900), East(61, 1100)] + steady(120, 122, 900, 0)
  ) == [(5, :unconfirmed)]
}

test "a report that broke a run is only rejected if the next is near the run and not near it" {
  east = each(40, 140)
  expect trusted_lines([East(0, 0), East(1, 80), East(6, east), East(7, east)]) == [2, 3, 4]
}

test "a stumble in the middle of a lasting jump doesn't make it true" {
  points = steady(0, 2, 0, 0) + steady(3, 9, 200, 0) + [East(10, 70_000)] + steady(11, 14, 200, 0)
  expect trusted_lines(points) == [1, 2, 3]
}

test "a bad report after a gap is rejected, though there was time to get there" {
  expect rejected_lines(steady(0, 2, 0, 0) + [East(100, 3000)] + steady(101, 103, 0, 0))
    == [(4, :unconfirmed)]
}

test "a jump doesn't become true by lasting until the car could have got there" {
  points = steady(0, 2, 0, 0) + steady(3, each(6, 25), 100, 0) + steady(26, 28, 0, 0)
  expect trusted_lines(points) == [1, 2, 3, points.size - 2, points.size - 1, points.size]
}

test "a signal that stays in its new place for 30 seconds is believed" {
  expect trusted_lines(steady(0, 2, 0, 0) + steady(3, 32, 9000, 0)).size == 3
  expect trusted_lines(steady(0, 2, 0, 0) + steady(3, 33, 9000, 0)).size == 34
}

test "dates far in the future don't shut out the present" {
  points = steady(0, 2, 0, 0) + steady(900_000_000, 900_000_009, 0, 0) + [East(13, 0)]
  expect trusted_lines(points) == [1, 2, 3, 14]
}

test "a car that was parked overnight is found again" {
  expect trusted_lines(steady(0, 2, 0, 0) + steady(40_000, 40_030, 0, 0)).size == 34
}

test "repeated and late reports are dropped without harm" {
  points = [East(0, 0), East(0, 0), East(1, 0), East(1, 0), East(3, 0), East(2, 5), East(4, 5)]
  expect trusted_lines(points) == [1, 3, 5, 7]
  expect rejected_lines(points) == [(2, :out_of_order), (4, :out_of_order), (6, :out_of_order)]
}

test "each report gets one verdict, or is still in doubt" (steps: List<(i8, u8)>) {
  var filter = Filter.new(Thresholds {}), lines = List<Int>(), second = 0
  points = steps.map(((delay, east)) => {
    second += delay
    East(second, Int(east) * 3)
  })

  for verdict in track(points).flat_map(report => filter.add(report)) {
    match verdict {
      :trusted(report) | :rejected(report, _) => lines.push(report.line)
    }
  }

  lines.extend((filter.ahead.reports + filter.behind.reports).map(report => report.line))
  expect lines.sorted() == List.filled_by(steps.size, index => index + 1)
}
