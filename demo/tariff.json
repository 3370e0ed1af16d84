{
  "name": "Open Ride Cooperative",
  "currency": "EUR",
  "time_zone": "Europe/Berlin",
  "base_fare": 3.90,
  "evening": { "from": "20:00", "until": "06:00" },
  "elsewhere": {
    "name": "Suburbs",
    "day": { "per_km": 1.80, "per_minute": 0.40 },
    "evening": { "per_km": 2.20, "per_minute": 0.45 }
  }
}
