{
  "name": "Open Ride Cooperative",
  "currency": "EUR",
  "time_zone": "Europe/Berlin",
  "base_fare": 3.90,
  "evening": { "from": "20:00", "until": "06:00" },
  "zones": [
    {
      "name": "Centre",
      "day": { "per_km": 2.40, "per_minute": 0.50 },
      "evening": { "per_km": 2.90, "per_minute": 0.60 },
      "border": [[52.505, 13.37], [52.535, 13.37], [52.535, 13.42], [52.505, 13.42]]
    }
  ],
  "elsewhere": {
    "name": "Suburbs",
    "day": { "per_km": 1.80, "per_minute": 0.40 },
    "evening": { "per_km": 2.20, "per_minute": 0.45 }
  },
  "caps": [{ "from": "Suburbs", "to": "Centre", "price": 12.00 }],
  "minimum_fare": 7.00,
  "extras": [
    { "name": "Luggage", "price": 1.00, "most": 4 },
    { "name": "Toll", "price": 2.50, "most": 2, "taxed": false }
  ],
  "tax": { "name": "VAT", "percent": 7 }
}
