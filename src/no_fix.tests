// Rides with a logger that writes 0,0 when it has no fix.
import ./testing/berlin { every_5s }
import ./testing/logger { lines_for }
import ./testing/receipts { fare_of }
import ./testing/rides { checked_receipt }

fn no_fix(start: Int, end: Int, place: Str = "0,0") -> List<Text> {
  lines_for(every_5s(start, end, 0)).map(line => "{line.cut(',').0},{place}")
}

test "a tunnel full of 0,0 is a gap, and not waiting" {
  lines = checked_receipt(
    lines_for(every_5s(0, 30, 0, 5)) + no_fix(35, 85) + lines_for(every_5s(90, 120, 90, 5))
  )
  expect fare_of(lines) == [
    "Travel Suburbs day 0.611 km × 1.80/km 1.09",
    "Estimated *1 Suburbs day 0.667 km × 1.80/km 1.20",
    "Total EUR 6.19",
  ]
  expect lines.has("Requested stops: 0. Positions used: 14, rejected: 11.")
  expect not lines.any(line => line.contains("jumped"))
}

const zeros: List<Text> = ["0", "0.0", "-0", "+0", "-0.0000000", "000", "0e5", " 0.00 "]

type Spelling = Int where 0 <= it < 8
type Count = Int where 1 <= it <= 12
type Stride = Int where -20 <= it <= 20
type Spell = fix(Count, Stride) | lost(Count, Spelling, Spelling)

test "lines of 0,0 give the fare of no lines, and the receipt of unreadable ones" (
  spells: List<Spell>,
) {
  var written = List<Text>(), damaged = List<Text>(), second = 0, north = 0
  for spell in spells.first_items(12) {
    match spell {
      :fix(count, stride) => {
        lines = lines_for(every_5s(second + 5, second + count * 5, north + stride, stride))
        written.extend(lines)
        damaged.extend(lines)
        (second, north) = (second + count * 5, north + count * stride)
      }
      :lost(count, latitude, longitude) => {
        written.append(
          no_fix(second + 5, second + count * 5, "{zeros[latitude]},{zeros[longitude]}")
        )
        damaged.grow_by(count, "?")
        second += count * 5
      }
    }
  }

  printed = checked_receipt(written)
  expect fare_of(printed) == fare_of(checked_receipt(damaged.filter(line => line != "?")))
  expect printed == checked_receipt(damaged)
}
