import ./samples { record, rings }

test "volume, prices, ideas and other changes are told apart" {
  // Twice the baseline's pieces in half its days, with no scrap, slower turning and dearer steel.
  var output = record("2025-01-01", "2025-07-02", good: 2000, scrapped: 0, turning_pace: 1.5)
  output.material_prices["turning"] = 1.25
  expect reconcile(rings([output]), verified_saving: 800) == Reconciliation {
    baseline_cost: 2200,
    volume: 6600,
    material_prices: 500,
    ideas: -800,
    other: 1000,
    actual_cost: 9500,
  }
}

test "a short baseline is scaled up to the days of the output" {
  var process = rings([record("2025-01-01", "2025-01-20")])
  process.baseline = record("2024-12-22", "2024-12-31")
  expect reconcile(process, verified_saving: 0)?.baseline_cost == 8800
}

test "lots that were all scrapped still cost money" {
  ruined = record("2025-01-01", "2025-01-31", good: 0)
  expect reconcile(rings([ruined]), verified_saving: 0)?.other == 400
}

test "without output there's nothing to explain" { expect reconcile(rings(), 0) is none }
