import ./testing/equator { East }
import ./testing/logger { lines_for }

// How many lines are played in each of the times.
fn paces(seconds: [Int], times: [Duration]) -> List<Int> {
  lines = lines_for(seconds.map(second => East(second, 0)))
  var replay = Replay.new(lines.join("\n"), 1)
  counts = times.map(time => {
    var count = 0
    replay.play(time, _ => count += 1)
    count
  })

  expect replay.has_ended()
  counts
}

test "lines are played as far apart as they were recorded" {
  expect paces([5, 6, 7, 67], [0s, 1500ms, 1s, 59s, 1s]) == [0, 2, 1, 0, 1]
}

test "a wrong date holds the replay up for two minutes at most" {
  expect paces([0, 900_000_000, 2, 3], [1s, 2m, 1s]) == [1, 2, 1]
}
