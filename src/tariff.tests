import ./samples { tariff_json, test_tariff }

fn refusal(piece: Str, replacement: Str) -> Text {
  _ = parse(tariff_json.replace(piece, replacement)) catch e { return "{e.message}" }
  "accepted"
}

test "a tariff is read exactly" {
  tariff = test_tariff()
  expect tariff.base_fare == 3.00
  expect tariff.elsewhere.evening == Rates { per_km: 1.50, per_minute: 0.45 }
}

test "a mistake in a tariff is refused, and named" {
  expect refusal("3.00", "-3.00").contains("base_fare")
  expect refusal("0.45", "0.455").contains("elsewhere.evening.per_minute")
  expect refusal("base_fare", "base_fair").contains("base_fair")
  expect refusal("UTC", "Mars/Olympus").contains("no time zone named")
  expect refusal("06:00", "20:00").contains("can't begin and end at the same time")
  expect refusal("Country", `\u001b[2J`).contains("control character")
}
