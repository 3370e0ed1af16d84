// What the tests of several modules share.
import ./tariff { Tariff }

pub const tariff_json = """
  \{
    "name": "Test Cabs", "currency": "EUR", "time_zone": "UTC", "base_fare": 3.00,
    "evening": \{ "from": "20:00", "until": "06:00" },
    "elsewhere": \{
      "name": "Country",
      "day": \{ "per_km": 1.00, "per_minute": 0.30 },
      "evening": \{ "per_km": 1.50, "per_minute": 0.45 }
    }
  }
  """

pub fn test_tariff() -> Tariff { tariff_with("", "") }

// Returns the test tariff with one piece of its text replaced.
pub fn tariff_with(piece: Str, replacement: Str) -> Tariff {
  source = if piece.is_empty() { tariff_json } else { tariff_json.replace(piece, replacement) }
  tariff.parse(source) catch e { panic("{e.message}") }
}
