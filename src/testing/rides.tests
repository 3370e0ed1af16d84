// Takes a meter through a ride, to its bill or its receipt.
import ../basket { Basket }
import ../bill { Stretch }
import ../foot { KeyLines }
import ../meter { FinishedRide, Meter }
import ../receipt
import ../tariff { Tariff }
import ./berlin { North }
import ./logger { Fix, lines_for }
import ./receipts { single_spaced }
import ./tariffs { demo_json, tariff_of, town_json }

pub fn started(prices: Tariff = tariff_of(town_json)) -> Meter {
  var running = Meter.new(prices)
  running.press(:start)
  running
}

pub fn drive<T: Fix>(edit running: Meter, points: [T]) {
  for point in points { running.read_line(point.line()) }
}

pub fn riding(points: [North], prices: Tariff) -> Meter {
  var running = started(prices)
  drive(edit running, points)
  running
}

fn finished(take running: Meter) -> FinishedRide { running.finish() else panic("there's no ride") }

pub fn stretches_if_finished(running: Meter) -> List<Stretch> {
  finished(running).ride.bill.stretches
}

pub fn receipt_of(running: Meter) -> List<Text> { receipt.write(finished(running), running.tariff) }

// The receipt that --check prints, with one space between words.
pub fn checked_receipt(
  lines: [Text],
  start: Size = 0,
  prices: Tariff = tariff_of(demo_json),
) -> List<Text> {
  pressed = KeyLines { start, stops: [], finish: lines.size }
  again = meter.meter_again(lines.join("\n"), pressed, Basket.new(), prices)
    else panic("it's the whole file")
  receipt.write(again, prices).map(line => single_spaced(line))
}

pub fn receipt_for(points: [North], start: Size = 0) -> List<Text> {
  checked_receipt(lines_for(points), start)
}
