// Rides in which one line has the wrong time.
import ./road { estimates_on, reported_during, road_receipt, stop_and_go }

const day = 86_400

test "a misdated third line after a gap doesn't make the rest of the ride free" {
  var points = reported_during(stop_and_go(4000, [900]), [(0, 60), (120, 900)])
  points[63].0 += each(day, 3000, 60)
  lines = road_receipt(points)
  expect lines.has("Total EUR 21.81") and estimates_on(lines) == ["0.667"]
}

test "a misdated third line of the file doesn't make the ride free" {
  var points = stop_and_go(4000, [900])
  points[2].0 += each(day, 3000)
  expect road_receipt(points).has("Total EUR 21.81")
}

test "a parked car doesn't pay for the way to a misdated line" {
  var points = reported_during(stop_and_go(4500, [0, 300]), [(0, 60), (120, 300)])
  points[63] = (122 + each(day, 3000), 6300)
  expect road_receipt(points).has("Total EUR 5.31")
  expect road_receipt(points[..64]).has("Total EUR 4.20")
}

test "a ride doesn't begin at last night's fix" {
  lines = road_receipt([(-14 * 3600, 3600)] + stop_and_go(4500, [0, 300]))
  expect lines.has("Total EUR 5.80") and lines.has("First position 7 Jan 2027 12:00:00 CET")
}

test "a logger that reports every 20 s has its distance charged" {
  points = stop_and_go(4000, [600, 700]).filter(((second, _)) => second % 20 == 0)
  expect road_receipt(points).has("Total EUR 15.60")
}
