// The tariffs that tests use. To vary one, change its text and then read it.
import ../tariff { Tariff }
import ../tariff_file

// For rides on the equator. Town begins 1,112 m east of the origin, and ends at 2,224 m.
pub const town_json = """
  \{
    "name": "Test Cabs", "currency": "EUR", "time_zone": "UTC", "base_fare": 3.00,
    "evening": \{ "from": "20:00", "until": "06:00" },
    "zones": [\{
      "name": "Town",
      "day": \{ "per_km": 2.00, "per_minute": 0.60 },
      "evening": \{ "per_km": 3.00, "per_minute": 0.90 },
      "border": [[-0.01, 0.01], [0.01, 0.01], [0.01, 0.02], [-0.01, 0.02]]
    }],
    "elsewhere": \{
      "name": "Country",
      "day": \{ "per_km": 1.00, "per_minute": 0.30 },
      "evening": \{ "per_km": 1.50, "per_minute": 0.45 }
    }
  }
  """

// For rides in Berlin. The full one adds a cap, a minimum, extras and tax.
pub const demo_json: [u8] = embed "../../demo/tariff.json"
pub const full_json: [u8] = embed "../../demo/full_tariff.json"

pub fn tariff_of(source: [u8]) -> Tariff {
  tariff_file.parse(source) catch e { panic("{e.message}") }
}

pub fn with_field(source: [u8], name: Str, value: Str) -> List<u8> {
  source.replace(`"base_fare"`, "\"{name}\": {value}, \"base_fare\"")
}

pub fn with_step(source: [u8], step: Str) -> List<u8> { with_field(source, "round_to", step) }

// The text of more extras, to go at the start of the tariff's list.
pub fn more_extras(count: Size, name: Str) -> Text {
  List
    .filled_by(count, index => "\{\"name\": \"{name} {index + 1}\", \"price\": 1, \"most\": 1}, ")
    .join("")
}
