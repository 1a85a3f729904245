{
  "scale": {
    "bands": [{"above": 0, "percent": 20}, {"above": 10000, "percent": 10}],
    "cap": 15000
  },
  "teams": [
    {"name": "Day shift", "members": [{"name": "Ana", "shares": 2}, {"name": "Bert"}]},
    {"name": "Night shift", "members": [{"name": "Chen"}, {"name": "Dora"}, {"name": "Emre"}]},
    {"name": "Toolroom", "members": [{"name": "Femi"}, {"name": "Greta"}]}
  ],
  "processes": [
    {
      "name": "6204 outer ring",
      "steps": [
        {"name": "turning", "material_price": 0.80, "machine_hour_price": 45},
        {"name": "grinding", "material_price": 0.02, "machine_hour_price": 70}
      ],
      "baseline": {
        "from": "2024-01-01", "to": "2024-12-31", "good_pieces": 400000,
        "steps": {
          "turning": {"scrapped": 4000, "machine_hours": 4240},
          "grinding": {"scrapped": 20000, "machine_hours": 6300}
        }
      },
      "ideas": [
        {
          "name": "Dress the wheel more often", "team": "Day shift",
          "changes": {"grinding": {"scrap_cut_percent": 40}},
          "adopted": "2025-01-01", "forecast_pieces": 400000, "advance": 2000
        },
        {
          "name": "Filter the coolant", "team": "Night shift",
          "changes": {"grinding": {"scrap_cut_percent": 25}},
          "adopted": "2025-07-01", "forecast_pieces": 400000, "advance": 1100
        },
        {
          "name": "Quick-change jaws", "team": "Toolroom",
          "changes": {"turning": {"time_cut_percent": 20}},
          "adopted": "2025-07-01", "withdrawn": "2026-01-01",
          "forecast_pieces": 400000, "advance": 2500
        },
        {
          "name": "Shorter spark-out", "team": "Night shift",
          "changes": {"grinding": {"time_cut_percent": 5}},
          "adopted": "2026-04-01", "forecast_pieces": 320000, "advance": 1200
        }
      ],
      "output": [
        {
          "from": "2025-01-01", "to": "2025-03-31", "good_pieces": 100000,
          "steps": {
            "turning": {"scrapped": 1000, "machine_hours": 1050},
            "grinding": {"scrapped": 4000, "machine_hours": 1560}
          }
        },
        {
          "from": "2025-04-01", "to": "2025-06-30", "good_pieces": 90000,
          "steps": {
            "turning": {"scrapped": 900, "machine_hours": 940},
            "grinding": {"scrapped": 2700, "machine_hours": 1390}
          },
          "material_prices": {"turning": 0.88}
        },
        {
          "from": "2025-07-01", "to": "2025-09-30", "good_pieces": 70000,
          "steps": {
            "turning": {"scrapped": 700, "machine_hours": 600},
            "grinding": {"scrapped": 1300, "machine_hours": 1070}
          },
          "material_prices": {"turning": 0.92}
        },
        {
          "from": "2025-10-01", "to": "2025-12-31", "good_pieces": 60000,
          "steps": {
            "turning": {"scrapped": 620, "machine_hours": 515},
            "grinding": {"scrapped": 1100, "machine_hours": 915}
          },
          "material_prices": {"turning": 0.92}
        },
        {
          "from": "2026-01-01", "to": "2026-03-31", "good_pieces": 65000,
          "steps": {
            "turning": {"scrapped": 650, "machine_hours": 600},
            "grinding": {"scrapped": 1200, "machine_hours": 990}
          },
          "material_prices": {"turning": 0.90}
        },
        {
          "from": "2026-04-01", "to": "2026-06-30", "good_pieces": 80000,
          "steps": {
            "turning": {"scrapped": 790, "machine_hours": 735},
            "grinding": {"scrapped": 1450, "machine_hours": 1180}
          },
          "material_prices": {"turning": 0.90}
        }
      ]
    }
  ]
}
