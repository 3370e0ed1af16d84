// Rides in which a gap ends at a place where the car isn't, and the signal then jumps back.
import ./suburbs { every_5s, fare_of, receipt_for }

// A parked car's signal comes back 20 km off after ten minutes, and stays there up to `last`.
fn parked_with_false_place(last: Int, end: Int) -> List<Text> {
  receipt_for(every_5s(0, 60, 0) + every_5s(660, last, 1800) + every_5s(last + 5, end, 0))
}

test "a parked car doesn't pay for the way to a false place" {
  lines = parked_with_false_place(670, 735)
  expect fare_of(lines) == [
    "Waiting Suburbs day 1 min 40 s × 0.40/min 0.66",
    "Estimated *1 Suburbs day 0.000 km × 1.80/km 0.00",
    "Total EUR 4.56",
  ]
  expect lines.has("*1 No signal from 12:01:00 to 12:11:15: no movement.")
  expect lines.has("Requested stops: 0. Positions used: 29, rejected: 0.")
}

test "a gap is free while the jump back is in doubt" {
  expect fare_of(parked_with_false_place(670, 685))
    == ["Waiting Suburbs day 0 min 50 s × 0.40/min 0.33", "Total EUR 4.23"]
}

test "a false place is believed once it has lasted 30 s" {
  expect parked_with_false_place(685, 735).has("Total EUR 4.46")
  expect parked_with_false_place(690, 735).has("Total EUR 40.58")
}

test "a moving car's gap runs on to where the signal landed" {
  lines =
    receipt_for(every_5s(0, 30, 0, 5) + every_5s(90, 100, 190, 5) + every_5s(105, 150, 105, 5))
  expect fare_of(lines) == [
    "Travel Suburbs day 0.778 km × 1.80/km 1.40",
    "Estimated *1 Suburbs day 0.833 km × 1.80/km 1.49",
    "Total EUR 6.79",
  ]
  expect lines.has("*1 No signal from 12:00:30 to 12:01:45: 0.833 km in a straight line.")
}

fn through_tunnel() -> List<(Int, Int)> { every_5s(0, 30, 0, 5) + every_5s(90, 100, 90, 5) }

test "a ride that finishes just after a tunnel pays for it, unless the signal jumps back" {
  // Neither a jump onward nor a late line from before the tunnel is a jump back.
  doubted: List<(Int, Int)> = each([], [(105, 900)], [(30, 30)])
  expect fare_of(receipt_for(through_tunnel() + doubted)) == [
    "Travel Suburbs day 0.389 km × 1.80/km 0.70",
    "Estimated *1 Suburbs day 0.667 km × 1.80/km 1.20",
    "Total EUR 5.80",
  ]
}

test "a jump back that's rejected changes nothing" {
  expect fare_of(receipt_for(through_tunnel() + [(105, 0)] + every_5s(110, 150, 110, 5))) == [
    "Travel Suburbs day 0.945 km × 1.80/km 1.70",
    "Estimated *1 Suburbs day 0.667 km × 1.80/km 1.20",
    "Total EUR 6.80",
  ]
}
