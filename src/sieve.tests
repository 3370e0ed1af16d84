import ./testing/equator { East, track }

// The first point is from before the ride.
fn lines_left_out(points: [East]) -> List<Int> {
  reports = track(points)
  var sieve = Sieve.new(reports[0], Thresholds {}), kept = List<Report>()
  for report in reports[1..] {
    sieve.add(report)
    while sieve.next(:when_sure) is some(next) { kept.push(next) }
  }

  judging = sieve.close(Filter.new(Thresholds {}))
  while sieve.next(judging) is some(next) { kept.push(next) }
  reports[1..].filter(report => not kept.has(report)).map(report => report.line)
}

test lines_left_out {
  // A stray is 50 m away, and the next report is under 50 m away or 50 m nearer.
  [East(0, 0), East(5, 49), East(10, 0)]                                      => []
  [East(0, 0), East(5, 51), East(10, 49)]                                     => [2]
  [East(0, 0), East(5, 60), East(10, 51)]                                     => []
  [East(0, 0), East(5, 300), East(10, 251)]                                   => []
  [East(0, 0), East(5, 300), East(10, -249)]                                  => [2]

  // After the ride's first report, only one that ends a gap is judged.
  [East(0, 0), East(5, 0), East(20, 200), East(25, 0)]                        => []
  [East(0, 0), East(5, 0), East(21, 200), East(25, 0)]                        => [3]

  // One report is left out of each gap, even if another silence follows it.
  [East(0, 0), East(60, 900), East(120, 600), East(180, 300), East(185, 300)] => [2]
  [East(0, 0), East(60, 200), East(120, 0), East(180, 200), East(240, 0)]     => [2, 4]

  // A report is kept if the car stays there, but not if it only passes or the signal only wandered.
  [East(0, 0), East(60, 900), East(65, 840), East(70, 900), East(75, 900)]    => []
  [East(0, 0), East(60, 900), East(65, 840), East(70, 900), East(75, 960)]    => [2]
  [East(0, 0), East(60, 900), East(65, 840), East(70, 870), East(75, 930)]    => [2]
  [East(0, 0), East(60, 900), East(65, 840), East(70, 900)]                   => [2]
  [East(0, 0), East(60, 900), East(65, 840), East(90, 900)]                   => []
  [East(0, 0), East(60, 55), East(65, 45), East(70, 55), East(75, 55)]        => [2]
}
