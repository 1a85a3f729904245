{
  "scale": {"bands": [{"above": 0, "percent": 20}]},
  "teams": [{"name": "Day shift", "members": [{"name": "Ana"}, {"name": "Bert"}]}],
  "processes": [{
    "name": "Outer rings",
    "steps": [{"name": "grinding", "material_price": 2}],
    "baseline": {
      "from": "2024-01-01", "to": "2024-12-31", "good_pieces": 100000,
      "steps": {"grinding": {"scrapped": 4000, "machine_hours": 0}}
    },
    "output": [{
      "from": "2025-01-01", "to": "2025-12-31", "good_pieces": 75000,
      "steps": {"grinding": {"scrapped": 1500, "machine_hours": 0}}
    }],
    "ideas": [{
      "name": "Dress the wheel more often", "team": "Day shift",
      "changes": {"grinding": {"scrap_cut_percent": 50}},
      "adopted": "2025-01-01", "forecast_pieces": 100000, "advance": 400
    }]
  }]
}
