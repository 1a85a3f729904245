{
  "scale": {"bands": [{"above": 0, "percent": 10}], "minimum_saving": 5000},
  "teams": [{"name": "Day shift", "members": [{"name": "Ana", "shares": 2}, {"name": "Bert"}]}],
  "processes": [
    {
      "name": "6204 inner ring",
      "steps": [{"name": "grinding", "material_price": 1, "machine_hour_price": 100}],
      "baseline": {
        "from": "2025-01-01", "to": "2025-12-31", "good_pieces": 120000,
        "steps": {"grinding": {"scrapped": 0, "machine_hours": 1200}}
      },
      "ideas": [
        {
          "name": "Raise the feed", "team": "Day shift",
          "changes": {"grinding": {"time_cut_percent": 10}},
          "adopted": "2026-01-01", "forecast_pieces": 120000, "advance": 1200
        }
      ],
      "output": [
        {
          "from": "2026-01-01", "to": "2026-12-31", "good_pieces": 120000,
          "steps": {"grinding": {"scrapped": 0, "machine_hours": 1160}}
        }
      ]
    }
  ]
}
