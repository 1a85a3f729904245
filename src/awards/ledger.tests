import ./process { Forecast, Record }
import ./samples { idea, idle, record, rings }

// Returns each idea's savings, stretch by stretch.
fn credits(output: [Record], ideas: [Idea]) -> List<List<Money>> {
  Ledger(rings(output, ideas)).accounts.map(account => account.credits.map(credit => credit.saving))
}

test "an idea earns from the day of its adoption to the eve of its withdrawal" {
  // The step saves 40.00 on each of these ten days.
  output = [record("2025-01-01", "2025-01-10", scrapped: 0)]
  expect credits(output, [idea("a", "grinding", "2025-01-04", "2025-01-06")]) == [[80]]
  expect credits(output, [idea("a", "grinding", "2025-01-10")]) == [[40]]
  expect credits(output, [idea("a", "grinding", "2025-01-04", "2025-01-04")]) == [[]]
  expect credits(output, [idea("a", "grinding", "2025-01-11")]) == [[]]
  expect credits([], [idea("a", "grinding", "2025-01-11")]) == [[]]
}

test "adoption decides the order, however the ideas are listed" {
  output = [
    record("2025-02-01", "2025-02-28", scrapped: 0, turning_pace: 0.5),
    record("2025-01-01", "2025-01-31", scrapped: 0),
  ]

  ideas = [idea("insert", "turning", "2025-02-01"), idea("dresser", "grinding", "2025-01-01")]
  expect Ledger(rings(output, ideas)).accounts[0].idea.name == "dresser"
  expect Ledger(rings(output, ideas)).verified_saving == 1300
  expect credits(output, ideas) == [[400, 400], [500]]
}

test "of two ideas adopted on one day, the first that's listed gets up to its forecast" {
  output = [record("2025-01-01", "2025-01-31", scrapped: 20)]
  first = idea("a", "grinding", "2025-01-01", forecast: Forecast { scrap_cut_percent: 25 })
  expect credits(output, [first, idea("b", "grinding", "2025-01-01")]) == [[100], [220]]
}

test "good and bad months cancel out before ideas are separated" {
  output = [
    record("2025-01-01", "2025-01-31", scrapped: 30),
    record("2025-02-01", "2025-02-28", scrapped: 70),
  ]

  first = idea("a", "grinding", "2025-01-01", forecast: Forecast { scrap_cut_percent: 50 })
  expect credits(output, [first, idea("b", "grinding", "2025-01-01")]) == [[400], [0]]
}

test "idle days earn nothing" {
  expect credits([idle("2025-01-01", "2025-01-31")], [idea("a", "grinding", "2025-01-01")]) == [[]]
}

test "a record is split at an idea's anniversary" {
  output = [record("2025-01-01", "2026-12-31", scrapped: 0)]
  expect credits(output, [idea("a", "grinding", "2025-01-01")]) == [[200, 200]]
}
