// Rides through the demo tariff's suburbs by day, for the tests of several modules.
import time
import ./testing/logger { instant }
import ./testing/rides { receipt_for_lines }

// A point every 5 s from `start` to `end`. Each has its seconds after 11:00, and its
// ten-thousandths of a degree north of 52°, which are 11.1 m each.
pub fn every_5s(start: Int, end: Int, north: Int, step: Int = 0) -> List<(Int, Int)> {
  List.filled_by((end - start) / 5 + 1, index => (start + index * 5, north + index * step))
}

pub fn berlin_lines(points: [(Int, Int)], longitude: Str = "13.0") -> List<Text> {
  points.map(((second, north)) => {
    stamp = time.format(Moment.from_ms(instant("2027-01-07T11:00:00Z") + second * 1000))
    "{stamp},{(52.0 + F64(north) / 10_000.0).to_fixed(4)},{longitude}"
  })
}

pub fn receipt_for(points: [(Int, Int)], start: Size = 0) -> List<Text> {
  receipt_for_lines(berlin_lines(points), start)
}
