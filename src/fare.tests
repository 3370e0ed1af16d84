import ./testing/berlin { North, drives_from, every_5s }
import ./testing/receipts { table_in }
import ./testing/rides { drive, receipt_of, riding }
import ./testing/tariffs { demo_json, full_json, tariff_of, with_step }

fn table_for(points: [North], source: [u8] = full_json) -> List<Text> {
  table_in(receipt_of(riding(points, tariff_of(source))))
}

test "a short ride is raised to the minimum" {
  expect table_for(drives_from(4505, 50)) == [
    "Base fare 3.90",
    "Travel Suburbs day 1.000 km × 1.80/km 1.80",
    "Minimum 7.00 1.30",
    "Total EUR 7.00",
    "Includes VAT at 7%: 0.46 in 7.00.",
  ]
}

test "a fare that just reaches the minimum has no line for it" {
  expect table_for(drives_from(4505, 50), full_json.replace("7.00", "5.71"))
    .has("Minimum 5.71 0.01")
  expect table_for(drives_from(4505, 50), full_json.replace("7.00", "5.70"))[2] == "Total EUR 5.70"
}

test "a ride with no position costs the minimum" {
  expect table_for([], full_json.replace("7.00", "7.05")) == [
    "Base fare 3.90",
    "Minimum 7.05 3.15",
    "Total EUR 7.05",
    "Includes VAT at 7%: 0.46 in 7.05.",
  ]
}

// The rows after the metered ones, up to the total.
fn ending(table: [Text]) -> List<Text> {
  table.filter(row => row.cut(' ').0 is "Cap" | "Minimum" | "Extra" | "Rounding" | "Total")
}

fn capped_by(amount: Str) -> List<Text> {
  ["Cap 12.00, Suburbs to Centre {amount}", "Total EUR 12.00"]
}

test "a cap applies in its own direction only" {
  expect ending(table_for(drives_from(4505, 300))) == capped_by("-4.00")
  expect ending(table_for(every_5s(0, 300, 5105, -10))) == ["Total EUR 16.06"]
}

test "a cap with nothing to take off has no line" {
  expect ending(table_for(drives_from(4905, 100))) == ["Total EUR 8.00"]
  expect ending(table_for(drives_from(4905, 100), full_json.replace("12.00", "8.00")))
    == ["Total EUR 8.00"]
}

test "a cap goes by a ride's ends, which may be in one zone, and not by the way between them" {
  through_centre = drives_from(5005, 200)
  expect ending(table_for(through_centre)) == ["Total EUR 13.70"]
  expect ending(table_for(through_centre, full_json.replace(`"to": "Centre"`, `"to": "Suburbs"`)))
    == ["Cap 12.00, Suburbs to Suburbs -1.70", "Total EUR 12.00"]
}

test "a ride ends in the zone of its last position, though nothing was charged there yet" {
  expect ending(table_for(drives_from(4505, 275))) == capped_by("-2.70")
}

test "a waiting car keeps its cap until it's 50 m from where it came to rest" {
  parked = drives_from(4501, 275) + every_5s(280, 340, 5051)
  expect ending(table_for(parked + every_5s(345, 350, 5049))) == capped_by("-3.44")
  expect table_for(parked + every_5s(500, 510, 5047)).has("Total EUR 12.00")
  expect ending(table_for(parked + every_5s(345, 350, 5046))).size == 1
}

test "wander doesn't carry a waiting car into a cap's zone" {
  parked = drives_from(4509, 265) + every_5s(270, 340, 5049)
  expect ending(table_for(parked + every_5s(345, 350, 5051))).size == 1
}

test "a cap covers an estimate, unless a jump back leaves the ride outside its zone" {
  points = drives_from(4505, 250) + every_5s(400, 410, 5200)
  lines = receipt_of(riding(points, tariff_of(full_json)))
  expect table_in(lines).has("Estimated *1 Suburbs day 2.168 km × 1.80/km 3.90")
  expect lines.has("*1 No signal from 12:04:10 to 12:06:40: 2.168 km in a straight line.")
  expect ending(table_in(lines)) == capped_by("-5.80")

  in_doubt = table_for(points + every_5s(415, 425, 5005))
  expect ending(in_doubt) == ["Total EUR 13.70"]
  expect not in_doubt.any(row => row.starts_with("Estimated"))
}

// A ride that ends with a requested stop.
fn ending_with_stop(north: Int, driven: Int, stopped: Int, source: [u8]) -> List<Text> {
  var running = riding(drives_from(north, driven), tariff_of(source))
  running.press(running.stop_key())
  drive(edit running, every_5s(driven + 5, driven + stopped, north + driven * 2))
  ending(table_in(receipt_of(running)))
}

test "a requested stop is paid on top of a cap, but counts toward the minimum" {
  (seconds, adjustment, total) = each(
    (300, "Cap 12.00, Suburbs to Centre -4.26", "Total EUR 12.50"),
    (50, "Minimum 7.00 0.71", "Total EUR 7.00"),
  )
  expect ending_with_stop(4505, seconds, 70, full_json) == [adjustment, total]
}

test "the tax is rounded to the nearest cent, halves up, and changes no amount" {
  (percent, tax) =
    each(("20", "1.18"), ("5.5", "0.37"), ("0", "0.00"), ("0.07", "0.00"), ("100", "3.53"))
  field = `"percent": ` + percent
  expect table_for([], full_json.replace("7.00", "7.05").replace(`"percent": 7`, field))[1..]
    == ["Minimum 7.05 3.15", "Total EUR 7.05", "Includes VAT at {percent}%: {tax} in 7.05."]
}

test "half a step is rounded up, and a total that's a multiple has no line" {
  short = drives_from(4505, 50)
  expect ending(table_for(short, with_step(demo_json, "0.20")))
    == ["Rounding to 0.20 0.10", "Total EUR 5.80"]
  expect ending(table_for(short, with_step(demo_json, "0.10"))) == ["Total EUR 5.70"]
  expect ending(table_for(short, with_step(full_json, "0.50")))
    == ["Minimum 7.00 1.30", "Total EUR 7.00"]
}

test "the tax goes by the rounded total" {
  (step, amount, total) = each(("0.10", "0.04", "16.10"), ("0.50", "-0.06", "16.00"))
  expect table_for(every_5s(0, 300, 5105, -10), with_step(full_json, step)).last_items(3)
    == ["Rounding to {step} {amount}", "Total EUR {total}", "Includes VAT at 7%: 1.05 in {total}."]
}

test "the base fare alone is rounded too, however large the step" {
  (step, amount, total) =
    each(("0.50", "0.10", "4.00"), ("7.80", "3.90", "7.80"), ("7.81", "-3.90", "0.00"))
  expect table_for([], with_step(demo_json, step))
    == ["Base fare 3.90", "Rounding to {step} {amount}", "Total EUR {total}"]
}

test "rounding never takes a ride over its cap and its stops" {
  // The stop costs 0.58, so the nearest multiple, 12.60, is 0.02 too much.
  expect ending_with_stop(4505, 300, 80, with_step(full_json, "0.10"))
    == ["Cap 12.00, Suburbs to Centre -4.26", "Rounding to 0.10 -0.08", "Total EUR 12.50"]
}

test "a ride that's just under its cap is rounded up only as far as the cap and its stops" {
  // The stop costs 0.58, and the other lines come to 8.26.
  (cap, step, amount, total) =
    each(("8.50", "0.50", "0.16", "9.00"), ("8.30", "0.10", "-0.04", "8.80"))
  source = with_step(full_json.replace("12.00", cap), step)
  expect ending_with_stop(4905, 100, 80, source)
    == ["Rounding to {step} {amount}", "Total EUR {total}"]
}
