const scale = Scale {
  bands: [Band { above: 100, percent: 20 }, Band { above: 1000, percent: 7.5 }],
  cap: 500,
}

test "each band pays on its own part of the saving" {
  expect scale.award(-50) == 0
  expect scale.award(100) == 0
  expect scale.award(1000) == 180
  expect scale.award(2000) == 255
}

test "an award is rounded to the nearest cent" {
  expect scale.award(100.02) == 0
  expect scale.award(1000.20) == 180.02
}

test "only the cap limits an award" {
  largest = Money.units(Int.max_value())
  expect scale.award(largest) == 500
  expect Scale { bands: [Band { above: 0, percent: 100 }] }.award(largest) == largest
}

test "a saving below the minimum earns nothing, and one that reaches it has nothing deducted" {
  with_minimum = Scale { ..scale, minimum_saving: 1000 }
  expect with_minimum.award(each(-50, 0, 999.99)) == 0
  expect with_minimum.award(1000) == 180
  expect with_minimum.award(2000) == 255
}

test "a scale's bands have to rise" {
  bands = each("", `{"above": 5, "percent": 1}, {"above": 5, "percent": 2}`)
  expect json.decode<Scale>(`{"bands": [` + bands + "]}") fails json.Error { path: "bands", .. }
}
