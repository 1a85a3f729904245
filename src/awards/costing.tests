import ./money { Money }
import ./process { Count }
import ./samples { date, idle, record, rings }

fn between(first: Str, last: Str) -> Days {
  Days { first: date(first).day_number(), last: date(last).day_number() }
}

fn cost_of(records: [Record], days: Days) -> Money? {
  steps = rings().steps
  period = Period(records, days)
  cost(steps, try period.rates(steps), period.good_pieces()).to_money()
}

test "the cost at a record's own rates is what it spent" {
  january = record("2025-01-01", "2025-01-31")
  expect cost_of([january], january.days()) == 4400
}

test "a scrapped piece costs only the steps that it went through" {
  var january = record("2025-01-01", "2025-01-31")
  january.steps["turning"] = Usage { scrapped: 50, machine_hours: 11.5 }
  expect cost_of([january], january.days()) == 4500
}

test "a record that's partly in a period counts by its days" {
  records = [record("2025-01-01", "2025-01-10"), record("2025-01-11", "2025-01-13", scrapped: 0)]
  days = between("2025-01-06", "2025-01-11")
  expect Period(records, days).good_pieces().compare(Fraction(2500, 3)) == 0
  expect cost_of(records, days) == 3533.33
}

test "there are no rates without a good piece, but a ruined lot counts beside good ones" {
  ruined = record("2025-01-01", "2025-01-10", good: 0)
  records = [ruined, idle("2025-01-11", "2025-01-20"), record("2025-01-21", "2025-01-31")]
  expect cost_of(records, between("2025-01-01", "2025-01-20")) is none
  expect cost_of(records, between("2025-01-01", "2025-01-31")) == 4800
}

test "volume doesn't change the cost of a piece" (tens: u32) {
  steps = rings().steps
  good: Count = 10 * (Int(tens) + 1)
  january = record("2025-01-01", "2025-01-31", good, good / 10)
  rates = Period([january], january.days()).rates(steps) else panic("it has good pieces")
  expect cost(steps, rates, Fraction(1000)).to_money() == 4400
}
