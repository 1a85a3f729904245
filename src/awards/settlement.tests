import ./scale { Band }

const a_fifth = Scale { bands: [Band { above: 0, percent: 20 }] }
const all_year = Trial { days_in_use: 365, days_in_year: 365, ruined_a_lot: false }

// The advance is 100.00, on a forecast of 1,000 pieces.
fn settled(saving: Money, pieces: Count) -> Settlement {
  precise_saving = Millionths.units(saving.units * 10_000)
  settle(
    a_fifth,
    100,
    Performance { saving, precise_saving, pieces, forecast_pieces: 1000 },
    all_year,
  )
}

test "a team that earned more than its advance gets the balance, whatever the output" {
  expect settled(800, pieces: each(0, 500, 1000, 2000))
    == Settlement { earned: 160, protected: 0, final_award: 160, balance: 60 }
}

test "an idea that fell short at the forecast output gives back the difference" {
  expect settled(300, pieces: each(1000, 2000))
    == Settlement { earned: 60, protected: 0, final_award: 60, balance: -40 }
  expect settled(-300, pieces: each(500, 1000))
    == Settlement { earned: 0, protected: 0, final_award: 0, balance: -100 }
}

test "an advance is kept if only the output fell short" {
  expect settled(300, pieces: 500)
    == Settlement { earned: 60, protected: 40, final_award: 100, balance: 0 }
  expect settled(0, pieces: 0)
    == Settlement { earned: 0, protected: 100, final_award: 100, balance: 0 }
}

test "if both fell short, only the idea's own shortfall is reclaimed" {
  expect settled(150, pieces: 500)
    == Settlement { earned: 30, protected: 30, final_award: 60, balance: -40 }
}

test "a saving that was rounded down on a few pieces doesn't cost the advance" {
  // 1,000 pieces at 0.504 each would have earned 100.80.
  year = Performance { saving: 0.50, precise_saving: 0.504, pieces: 1, forecast_pieces: 1000 }
  expect settle(a_fifth, 100.80, year, all_year).balance == 0
}
