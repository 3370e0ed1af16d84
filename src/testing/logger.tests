// Writes the lines of a positions file. The fixes come from equator.tests and berlin.tests.
import time
import ../reports { Instant }

// Where a made-up car is at one moment.
pub trait Fix { line(self) -> Text }

pub fn instant(stamp: Str) -> Instant { (time.parse(stamp) else panic("that's a time")).ms() }

pub fn stamp_of(at: Instant) -> Text { time.format(Moment.from_ms(at)) }

pub fn lines_for<T: Fix>(points: [T]) -> List<Text> { points.map(point => point.line()) }

// The time from one line to the next, for generated rides.
pub table Pause  | seconds: Int {
  repeat         | 0
  quick          | 1
  usual          | 5
  nearly_a_gap   | 15
  shortest_gap   | 16
  slow_logger    | 20
  minute         | 60
  tunnel         | 120
  hour           | 3600
  over_an_hour   | 4000
  over_two_hours | 8000
}
