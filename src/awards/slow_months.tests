// What a team keeps of its advance when the plant made less than forecast in some of its months.
import ./money { Amount, Money }
import ./no_scrap_samples { ground, process_with, statement_of }
import ./plain_award { Span, final_award }
import ./plant { true_up }
import ./process { Count, Forecast, Hours, Idea, Millionths, Record }
import ./samples { day, idea, idle, plant_with, record, rings, settled, with_setups }
import ./settlement { Settlement }
import ./statement { IdeaStatement }

fn first_half(pieces: Count = 181_000, hours: Hours = 1719.5) -> Record {
  ground("2025-01-01", "2025-06-30", pieces, hours)
}

fn second_half(pieces: Count, hours: Hours) -> Record {
  ground("2025-07-01", "2025-12-31", pieces, hours)
}

fn faster(adopted: Str = "2025-01-01", withdrawn: Str? = none, advance: Amount = 3600) -> Idea {
  Idea {
    ..idea("from {adopted}", "grinding", adopted, withdrawn, Forecast { time_cut_percent: 10 }),
    forecast_pieces: 365_000,
    advance,
  }
}

// Returns each idea's saving in its year, its final award and its balance. At the baseline, a piece
// takes 1.00 of machine time, and the scale pays a tenth.
fn outcomes(output: [Record], ideas: [Idea] = [faster()]) -> List<(Money, Money, Money)> {
  baseline = ground("2024-01-01", "2024-12-31", 100_000, 1000)
  statement_of(process_with(baseline, output, ideas)).ideas.map(idea => {
    settlement = settled(idea)
    (idea.award_year.saving, Money(settlement.final_award), settlement.balance)
  })
}

test "at the forecast, an idea that beds in is due a balance" {
  expect outcomes([first_half(), second_half(184_000, 1564)]) == [(36_650, 3665, 65)]
}

test "it keeps its advance if the months in which it did best were slow" {
  expect outcomes([first_half(), second_half(46_000, 391)]) == [(15_950, 3600, 0)]
}

test "of too large an advance, it gives back just what it would at the forecast" {
  expect outcomes([first_half(), second_half(46_000, 391)], [faster(advance: 4000)])
    == [(15_950, 3665, -335)]
}

test "busy months make up for some of the missing pieces" {
  expect outcomes([first_half(250_000, 2375), second_half(46_000, 391)]) == [(19_400, 2975, -625)]
}

test "an idea that fades keeps what the year's average gives it" {
  expect outcomes([first_half(181_000, 1538.5), second_half(46_000, 437)], [faster(advance: 4000)])
    == [(29_450, 4000, 0)]
}

test "no piece is missing from the days after a withdrawal" {
  output = [
    first_half(),
    ground("2025-07-01", "2025-09-30", 23_000, 195.5),
    ground("2025-10-01", "2025-12-31", 92_000, 920),
  ]

  expect outcomes(output, [faster(withdrawn: "2025-10-01")]) == [(12_500, 2285, -1315)]
}

test "an idle record's missing pieces count for the year's average" {
  output = [
    first_half(),
    ground("2025-07-01", "2025-09-30", 23_000, 195.5),
    idle("2025-10-01", "2025-12-31"),
  ]

  expect outcomes(output) == [(12_500, 2848.73, -751.27)]
}

test "a later idea's missing pieces count for its own part of the saving" {
  output = [
    first_half(),
    second_half(184_000, 1656),
    ground("2026-01-01", "2026-06-30", 45_250, 362),
  ]

  expect outcomes(output, [faster(), faster("2025-07-01")])
    == [(18_250, 1825, -1775), (15_987.50, 3600, 0)]
}

test "a record is measured by itself, even if the slow months hide a later idea's saving" {
  // The first idea keeps up to 0.05 a piece. The step saves 0.02, and then 0.20 on a few pieces, so
  // the second is credited with nothing. Its 90,000 missing pieces count for 0.15 each.
  output = [
    first_half(),
    second_half(184_000, 1803.2),
    ground("2026-01-01", "2026-03-31", 90_000, 882),
    ground("2026-04-01", "2026-06-30", 1000, 8),
  ]

  expect outcomes(output, [faster(), faster("2025-07-01")])[1] == (0, 1350, -2250)
}

test "the order of the records doesn't matter, and nor does splitting an even one" {
  output = [
    ground("2025-10-01", "2025-12-31", 23_000, 195.5),
    first_half(250_000, 2375),
    ground("2025-07-01", "2025-09-30", 23_000, 195.5),
  ]

  expect outcomes(output) == [(19_400, 2975, -625)]
}

test "with no piece missing, slow months change nothing" {
  expect outcomes([first_half(319_000, 3030.5), second_half(46_000, 391)])
    == [(22_850, 2285, -1315)]
}

test "a forecast that's short only by rounding has a record to be missing from" {
  // It's in use for two days, whose forecast is 5.48 pieces, and 5.5 are made.
  brief = Idea { ..faster(withdrawn: "2025-01-03"), forecast_pieces: 1000 }
  output = [ground("2025-01-01", "2025-01-04", 11, 0), idle("2025-01-05", "2025-12-31")]
  expect outcomes(output, [brief]) == [(5.50, 0.66, -3599.34)]
}

// These two show limits that RULES.md gives.
test "slow months count for less in the cut that an idea keeps once a later one shares its step" {
  ideas = [faster(), faster("2025-07-01")]
  first_quarter = ground("2025-01-01", "2025-03-31", 90_000, 855)
  rest: List<Record> = [first_quarter, second_half(184_000, 1472), idle("2026-01-01", "2026-06-30")]
  expect outcomes(rest + [ground("2025-04-01", "2025-06-30", 91_000, 773.5)], ideas)[0]
    == (36_600.83, 3660.08, 60.08)
  expect outcomes(rest + [ground("2025-04-01", "2025-06-30", 22_750, 193.375)], ideas)[0]
    == (20_825.14, 3106.26, -493.74)
}

test "where ideas share a step, a slow good month makes up less for a bad one" {
  // The first idea keeps up to 0.05 a piece. The step saves nothing, and then 0.10.
  ideas = [faster(advance: 1825), faster("2025-07-01")]
  third_quarter = ground("2025-07-01", "2025-09-30", 92_000, 920)
  rest: List<Record> = [first_half(), third_quarter, idle("2026-01-01", "2026-06-30")]
  expect outcomes(rest + [ground("2025-10-01", "2025-12-31", 92_000, 828)], ideas)[0]
    == (18_250, 1825, 0)
  expect outcomes(rest + [ground("2025-10-01", "2025-12-31", 23_000, 207)], ideas)[0]
    == (11_350, 1480, -345)
}

// The rest draw years of the sample process, in which an idea at the grinding step does better and
// worse from month to month, and may do harm. Its forecast is 400 pieces a day.
type Small = Int where 0 <= it <= 3
type Day = Int where 0 <= it <= 419
type Adoption = Int where 0 <= it <= 55
type Thousands = Int where 0 <= it <= 70

// These are for each hundred pieces. A month is a record of 30 days.
data Month { scrap_in_fives: Small, grinding_pace: Small }

// Another idea, at the turning step, may be adopted on any day.
data Year {
  months: [Month; 14],
  adopted: Adoption,
  withdrawn_after: Day?,
  advance: Thousands,
  other_adopted: Day?,
}

// The plant's output in a month, in hundreds of pieces a day.
type UpToForecast = Int where 1 <= it <= 4
type AnyVolume = Int where 0 <= it <= 6

const start = "2025-01-01"

// A month's setups at the grinding step, and the hours for each. They took 20 at the baseline.
data Setups { count: Int, hours_each: Int }

fn Year.settlement(self, volumes: [Int], setups: [Setups] = [], minimum: Amount = 0) -> Settlement {
  settled(@statement(volumes, setups, minimum))
}

fn Year.statement(self, volumes: [Int], setups: [Setups], minimum: Amount = 0) -> IdeaStatement {
  output = List.filled_by(
    @months.size,
    at => record(
      "{day(start, 30 * at)}",
      "{day(start, 30 * at + 29)}",
      good: 3000 * volumes[at],
      scrapped: 150 * volumes[at] * @months[at].scrap_in_fives,
      grinding_pace: Millionths(@months[at].grinding_pace),
    ),
  )

  var ideas: List<Idea> = [
    Idea {
      ..idea("dresser", "grinding", "{day(start, @adopted)}"),
      withdrawn: @withdrawn_after.map(days => day(start, @adopted + days)),
      forecast_pieces: 400 * 365,
      advance: Money(1000 * @advance),
    },
  ]

  if @other_adopted is some(other) { ideas.push(idea("insert", "turning", "{day(start, other)}")) }
  var process = rings(output, ideas)
  if not setups.is_empty() {
    process.baseline = with_setups(process.baseline, "grinding", 1, 20)
  }

  for at, month in setups {
    hours = Millionths(month.count * month.hours_each)
    process.output[at] = with_setups(process.output[at], "grinding", month.count, hours)
  }

  var plant = plant_with(process)
  plant.scale.minimum_saving = minimum
  statement = true_up(plant).processes[0]
  statement.ideas.first_where(idea => idea.name == "dresser") else panic("every idea is shown")
}

test "whichever months were slow, no more is reclaimed than at the forecast" (
  year: Year,
  volumes: [UpToForecast; 14],
) {
  at_forecast = year.settlement([4; 14])
  slow = year.settlement(volumes.map(volume => Int(volume)))
  expect slow.balance >= min(at_forecast.balance, 0)
  expect slow.balance <= 0 or slow.final_award == slow.earned
}

test "a minimum that's just reached at the forecast costs a slow year nothing, and a higher one all" (
  year: Year,
  volumes: [UpToForecast; 14],
) {
  slow = volumes.map(volume => Int(volume))
  minimum = max(year.statement([4; 14], []).award_year.saving, 0)
  expect year.settlement(slow, minimum: minimum).balance >= min(year.settlement([4; 14]).balance, 0)

  // If every month is as slow as the first, the missing pieces are valued exactly.
  expect year.settlement([slow[0]; 14], minimum: minimum + 0.01).final_award == 0
}

type SetupHours = Int where 0 <= it <= 40

test "nor is more reclaimed for making fewer lots, or smaller ones" (
  year: Year,
  volumes: [UpToForecast; 14],
  hours: [SetupHours; 14],
  are_smaller: Bool,
) {
  planned = List.filled_by(14, at => Setups { count: 4, hours_each: hours[at] })
  fewer = List.filled_by(14, at => Setups { count: volumes[at], hours_each: hours[at] })

  // Credits that were rounded up at the forecast may earn a cent more, as RULES.md says.
  busy = year.statement([4; 14], planned)
  rounded_once = Money.units((busy.award_year.precise_saving.units + 5000) / 10_000)
  saving = max(min(busy.award_year.saving, rounded_once), 0)
  at_forecast = plant_with(rings()).scale.award(saving)
  setups = if are_smaller { planned } else { fewer }
  for minimum in [0, saving] {
    slow = year.settlement(volumes.map(volume => Int(volume)), setups, minimum)
    expect slow.final_award >= min(at_forecast, busy.advance)
    expect slow.balance <= 0 or slow.final_award == slow.earned
  }
}

// RULES.md gives this as a limit.
test "credits that were rounded up at the forecast can earn a cent more than low output keeps" {
  // At the forecast, each of its two days saves 1,213.333, and is credited with 1,213.34.
  months = [Month { scrap_in_fives: 0, grinding_pace: 0 }; 14]
  year = Year { months, adopted: 2, withdrawn_after: 2, advance: 1, other_adopted: 3 }
  expect year.settlement([4; 14], [Setups { count: 4, hours_each: 1 }]).final_award == 485.34
  expect year.settlement([1; 14], [Setups { count: 1, hours_each: 1 }]).final_award == 485.33

  // That cent decides the whole award if it's the one that reaches the minimum.
  expect year.settlement([4; 14], [Setups { count: 4, hours_each: 1 }], 2426.68).earned == 485.34
  expect year.settlement([1; 14], [Setups { count: 1, hours_each: 1 }], 2426.68).final_award == 0
}

test "with idle, slow and busy months, the award is the plain rule's" (
  year: Year,
  volumes: [AnyVolume; 14],
  thousands: Thousands,
) {
  days_in_use = min(year.withdrawn_after else 365, 365)
  var spans = List<Span>()
  for at, month in year.months {
    days = min(30 * at + 30, year.adopted + days_in_use) - max(30 * at, year.adopted)
    if days <= 0 { continue }
    pieces = F64(100 * volumes[at] * days)
    piece_cost = F64(2 + month.grinding_pace) * (1.0 + 0.05 * F64(month.scrap_in_fives))
    spans.push(Span { days: F64(days), pieces, saving: pieces * (4.4 - piece_cost) })
  }

  (forecast, advance) = (F64(400 * days_in_use), F64(1000 * year.advance))
  for minimum in [0, 3000 * thousands] {
    expected = final_award(spans, forecast, advance, year_days: 365.0, minimum: F64(minimum))
    award = year.settlement(volumes.map(volume => Int(volume)), [], Money(minimum)).final_award
    expect (F64(award) - expected).abs() <= 0.0051
  }
}
