import ./samples { track }

// The first point is from before the ride.
fn lines_left_out(points: [(Int, Int)]) -> List<Int> {
  reports = track(points)
  var sieve = Sieve.new(reports[0], Thresholds {}), kept = List<Report>()
  for report in reports[1..] {
    sieve.add(report)
    while sieve.next(:when_sure) is some(next) { kept.push(next) }
  }

  judging = sieve.close(Filter.new(Thresholds {}))
  while sieve.next(judging) is some(next) { kept.push(next) }
  reports[1..].filter(report => not kept.has(report)).map(report => report.line)
}

test lines_left_out {
  // A stray is 50 m away, and the next report is under 50 m away or 50 m nearer.
  [(0, 0), (5, 49), (10, 0)]                              => []
  [(0, 0), (5, 51), (10, 49)]                             => [2]
  [(0, 0), (5, 60), (10, 51)]                             => []
  [(0, 0), (5, 300), (10, 251)]                           => []
  [(0, 0), (5, 300), (10, -249)]                          => [2]

  // After the ride's first report, only one that ends a gap is judged.
  [(0, 0), (5, 0), (20, 200), (25, 0)]                    => []
  [(0, 0), (5, 0), (21, 200), (25, 0)]                    => [3]

  // One report is left out of each gap, even if another silence follows it.
  [(0, 0), (60, 900), (120, 600), (180, 300), (185, 300)] => [2]
  [(0, 0), (60, 200), (120, 0), (180, 200), (240, 0)]     => [2, 4]

  // A report is kept if the car stays there, but not if it only passes or the signal only wandered.
  [(0, 0), (60, 900), (65, 840), (70, 900), (75, 900)]    => []
  [(0, 0), (60, 900), (65, 840), (70, 900), (75, 960)]    => [2]
  [(0, 0), (60, 900), (65, 840), (70, 870), (75, 930)]    => [2]
  [(0, 0), (60, 900), (65, 840), (70, 900)]               => [2]
  [(0, 0), (60, 900), (65, 840), (90, 900)]               => []
  [(0, 0), (60, 55), (65, 45), (70, 55), (75, 55)]        => [2]
}
