{
  "scale": {"bands": [{"above": 0, "percent": 10}]},
  "teams": [{"name": "Toolroom", "members": [{"name": "Femi"}, {"name": "Greta"}]}],
  "processes": [
    {
      "name": "6204 inner ring",
      "steps": [{"name": "grinding", "material_price": 1, "machine_hour_price": 100}],
      "baseline": {
        "from": "2025-01-01", "to": "2025-12-31", "good_pieces": 120000,
        "steps": {
          "grinding": {"scrapped": 0, "machine_hours": 960, "setups": 120, "setup_hours": 240}
        }
      },
      "ideas": [
        {
          "name": "Preset the wheel", "team": "Toolroom",
          "changes": {"grinding": {"setup_cut_percent": 60}},
          "adopted": "2026-01-01", "forecast_pieces": 120000, "advance": 1440
        }
      ],
      "output": [
        {
          "from": "2026-01-01", "to": "2026-12-31", "good_pieces": 84000,
          "steps": {
            "grinding": {"scrapped": 0, "machine_hours": 665, "setups": 100, "setup_hours": 90}
          }
        }
      ]
    }
  ]
}
