import ./testing/equator { spot }
import ./testing/tariffs { tariff_of, town_json }

test "the tax on the largest fare doesn't overflow" {
  expect Tax { name: "VAT", percent: 100 }.included_in(44_000_000_000_000_003)
    == 22_000_000_000_000_001.50
}

test "a place is in the first zone that holds it, or else elsewhere" {
  rates = `{"per_km": 1, "per_minute": 1}`
  border = "[[-0.01, 0.015], [0.01, 0.015], [0, 0.05]]"
  port = `{"name": "Port", ` + `"day": ` + rates + `, "evening": ` + rates + `, "border": ` + border
  tariff = tariff_of(town_json.replace("}],", "}, {port}}],"))
  names = [1111, 1113, 2000, 2300].map(east => "{tariff.area_at(spot(east)).name}")
  expect names == ["Country", "Town", "Town", "Port"]
}
