// What a team keeps of its advance when no good piece was made while its idea was in use.
import ./money { Amount, Money }
import ./plain_award { Span, final_award }
import ./plant { true_up }
import ./process { Count, Forecast, Idea, Record, Usage }
import ./samples { date, day, idea, idle, plant_with, record, rings }

// It names grinding, and is adopted on the first day of 2025.
fn dresser(withdrawn: Str? = none) -> Idea {
  Idea {
    ..idea("dresser", "grinding", "2025-01-01", withdrawn),
    forecast_pieces: 12_000,
    advance: 500,
  }
}

// Returns the idea's final award and its balance.
fn outcome(
  idea: Idea,
  output: [Record],
  cap: Amount? = none,
  minimum: Amount = 0,
) -> (Money, Money) {
  var plant = plant_with(rings(output, [idea]))
  plant.scale.cap = cap
  plant.scale.minimum_saving = minimum
  team = true_up(plant).teams[0]
  (Money(team.final_award), team.balance)
}

fn scrapped_at_turning(from: Str, to: Str) -> Record {
  var lot = record(from, to, good: 0, scrapped: 0)
  lot.steps["turning"] = Usage { scrapped: 1000, machine_hours: 10 }
  lot
}

fn rest_of_the_year() -> Record { record("2025-02-01", "2025-12-31", 11_000, 1100) }

test "an idea that ruined every piece keeps nothing, just as with one good piece" {
  good: Count = each(0, 1)
  cap: Amount? = each(none, 100)
  output = [record("2025-01-01", "2025-01-31", good, 1000), rest_of_the_year()]
  expect outcome(dresser("2025-02-01"), output, cap) == (0, -500)
}

test "an idea that's withdrawn after an idle month keeps that month's share" {
  output = [idle("2025-01-01", "2025-01-31"), rest_of_the_year()]
  expect outcome(dresser("2025-02-01"), output) == (42.47, -457.53)
}

test "a lot that was ruined at a step which the idea doesn't name counts as idle" {
  output = [scrapped_at_turning("2025-01-01", "2025-01-31"), rest_of_the_year()]
  expect outcome(dresser("2025-02-01"), output) == (42.47, -457.53)
}

test "an idea that stays in use through an idle year keeps its whole advance, up to the cap" {
  output = [idle("2025-01-01", "2025-12-31")]
  expect outcome(dresser(), output) == (500, 0)
  expect outcome(dresser(), output, cap: 100) == (100, -400)
}

test "a share of exactly half a cent is rounded up" {
  // It's in use for 183 of the 366 days from 1 March 2027.
  half_year = Idea {
    ..dresser(),
    adopted: date("2027-03-01"),
    withdrawn: date("2027-08-31"),
    advance: 100.01,
  }

  expect outcome(half_year, [idle("2027-03-01", "2028-02-29")]) == (50.01, -50)
}

test "the cap limits the days' share, and isn't shared out itself" {
  output = [idle("2025-01-01", "2025-12-31")]
  expect outcome(dresser("2025-02-01"), output, cap: 100) == (42.47, -457.53)
  expect outcome(dresser("2025-02-01"), output, cap: 40) == (40, -460)
}

test "a ruined lot counts only if its record covers a day of the award year that's in use" {
  january = idle("2025-01-01", "2025-01-31")
  ruined_later = record("2025-02-01", "2025-12-31", good: 0)
  expect outcome(dresser("2025-02-01"), [january, ruined_later]) == (42.47, -457.53)
  expect outcome(dresser("2025-02-02"), [january, ruined_later]) == (0, -500)

  next_year = record("2026-01-01", "2026-01-31", good: 0)
  expect outcome(dresser(), [idle("2025-01-01", "2025-12-31"), next_year]) == (500, 0)
}

test "what's earned on less than a whole piece is kept, even beside a ruined lot" {
  // Half of the only good piece falls on a day in use, and saves 1.20 as grinding takes no time.
  output = [
    record("2025-01-01", "2025-01-02", good: 1, scrapped: 0, grinding_pace: 0),
    record("2025-01-03", "2025-12-31", good: 0, scrapped: 1, grinding_pace: 0),
  ]

  var process = rings(output, [Idea { ..dresser(), adopted: date("2025-01-02") }])
  process.output.push(idle("2026-01-01", "2026-01-01"))
  process.ideas.push(idea("sets the lot apart", "turning", "2025-01-03"))
  shown = true_up(plant_with(process)).processes[0].ideas[0]
  expect shown.award_year.pieces == 0
  expect shown.settlement?.final_award == 0.24
}

// The rest draws a plant that stands idle but for a few lots. Each record has ten days, and the
// idea's award year takes in 29 February 2028 if it's adopted on day 8, 1 March, or later.
type RecordNumber = Int where 0 <= it <= 39
type Adoption = Int where 0 <= it <= 25
type DaysInUse = Int where 0 <= it <= 370
type Cents = Int where 0 <= it <= 100_000
type Lot = good | set_up_only | ruined_at_turning | ruined_at_grinding
type Named = turning | grinding | both

const start = "2027-02-21"

// A good lot is made at the baseline's rates, so no idea saves anything on it.
fn lot_record(lot: Lot?, first_day: Int) -> Record {
  (from, to) = ("{day(start, first_day)}", "{day(start, first_day + 9)}")
  match lot {
    none => idle(from, to)
    some(:good) => record(from, to)
    some(:ruined_at_turning) => scrapped_at_turning(from, to)
    some(:ruined_at_grinding) => record(from, to, good: 0)
    some(:set_up_only) => {
      var set_up = record(from, to, good: 0, scrapped: 0)
      set_up.steps["grinding"].machine_hours = 3
      set_up
    }
  }
}

test "wherever the idle days and ruined lots fall, the award is the plain rule's" (
  lots: [(RecordNumber, Lot)?; 3],
  named: Named,
  adopted: Adoption,
  withdrawn_after: DaysInUse?,
  advance: Cents,
  cap: Cents?,
  minimum: Cents,
) {
  calendar = Map.of_pairs(lots.filter_map(lot => lot))
  year_days = if adopted >= 8 { 366 } else { 365 }
  days_in_use = min(withdrawn_after else year_days, year_days)
  var output = List<Record>(), spans = List<Span>()
  for at in 0..40 {
    lot = calendar.get(at)
    output.push(lot_record(lot, 10 * at))
    days = F64(min(10 * at + 10, adopted + days_in_use) - max(10 * at, adopted))
    if days <= 0.0 { continue }
    spans.push(Span {
      days,
      pieces: if lot is some(:good) { 100.0 * days } else { 0.0 },
      saving: 0.0,
      is_ruined: (lot is some(:ruined_at_turning) and named is not :grinding)
        or (lot is some(:ruined_at_grinding) and named is not :turning),
    })
  }

  steps: List<Text> = if named is :both { ["turning", "grinding"] } else { [named.name] }
  tried = Idea {
    ..dresser(),
    changes: Map.of(steps, step => (step, Forecast {})),
    adopted: day(start, adopted),
    withdrawn: withdrawn_after.map(days => day(start, adopted + days)),
    forecast_pieces: 1000 * year_days,
    advance: Money.units(advance),
  }

  (award, _) =
    outcome(tried, output, cap.map(cents => Amount(Money.units(cents))), Money.units(minimum))
  cents = final_award(spans, F64(1000 * days_in_use), F64(advance), F64(year_days), F64(minimum))
  expect award.units == min(cents.round().to_int() else panic("it's small"), cap else advance)
}
