import ./full_demo { drives_from, full_tariff, table_for }

test "a short ride is raised to the minimum" {
  expect table_for(drives_from(4505, 50)) == [
    "Base fare 3.90",
    "Travel Suburbs day 1.000 km × 1.80/km 1.80",
    "Minimum 7.00 1.30",
    "Total EUR 7.00",
  ]
}

test "a fare that just reaches the minimum has no line for it" {
  expect table_for(drives_from(4505, 50), full_tariff([("7.00", "5.71")])).has("Minimum 5.71 0.01")
  expect table_for(drives_from(4505, 50), full_tariff([("7.00", "5.70")]))[2] == "Total EUR 5.70"
}

test "a ride with no position costs the minimum" {
  expect table_for([], full_tariff([("7.00", "7.05")]))
    == ["Base fare 3.90", "Minimum 7.05 3.15", "Total EUR 7.05"]
}
