// Rides with a requested stop that no key ends.
import ./full_demo { full_tariff, road_lines, table_in }
import ./meter { Meter }
import ./printout { receipt_of }
import ./road { stop_and_go }
import ./tariff { Tariff }

fn with_stop_key(lines: [Text], key: Int, prices: Tariff = full_tariff()) -> Meter {
  var running = Meter.new(prices)
  running.start()
  for index, line in lines {
    if index == key { running.toggle_stop() }
    running.read_line(line)
  }

  running
}

// The rows for time, and the total.
fn time_rows(changes: [Int], key: Int) -> List<Text> {
  var running = with_stop_key(road_lines(stop_and_go(4600, changes)), key)
  table_in(receipt_of(edit running)).filter(row => row.contains("/min") or row.starts_with("Total"))
}

test "a stop that's marked late in a wait ends when the car drives off" {
  (changes, key) = each(
    ([100, 220, 520, 820, 920], 211),
    ([100, 220, 520, 820, 920], 221),
    ([100, 220, 520, 820, 920], 230),
    ([100, 220, 240, 540, 920], 216),
  )
  expect time_rows(changes, key)
    == ["Waiting Suburbs day 6 min 40 s × 0.40/min 2.66", "Total EUR 12.00"]
}

test "a stop may be marked just before pulling up" {
  expect time_rows([100, 220, 520, 820, 920], 81) == [
    "Stop 1 Suburbs day 1 min 50 s × 0.40/min 0.73",
    "Waiting Suburbs day 4 min 50 s × 0.40/min 1.93",
    "Total EUR 12.73",
  ]
}

test "a stop that's too short to be a wait ends by itself" {
  expect time_rows([100, 110, 410, 710, 810], 101)
    == ["Waiting Suburbs day 4 min 50 s × 0.40/min 1.93", "Total EUR 12.00"]
}
