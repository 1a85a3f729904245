// An idea that's joined at its step before it has been measured there. Each month from January 2026
// is one record. A busy one makes 10,000 pieces, and grinding saves 1,000.00 on them.
import ./checks { Problem }
import ./money { Amount, Money }
import ./no_scrap_samples {
  baseline_year, credits_and_awards, dates_of_months, final_awards, grinding, naming,
  process_that_ran, process_with, timed, turning,
}
import ./process { Forecast, Hours, Idea, Percent, Record }
import ./samples { day, idle, with_setups }

fn month(at: Int, thousands: Int) -> Record {
  (from, to) = dates_of_months(at, 1)
  if thousands == 0 { return idle(from, to) }
  hours = [(Text("turning"), Hours(10 * thousands)), ("grinding", Hours(9 * thousands))]
  timed(from, to, 1000 * thousands, hours)
}

// The first few months are idle, and the rest are busy until the end of January 2027.
fn months(idle_months: Int) -> List<Record> {
  List.filled_by(13, at => month(at, if at < idle_months { 0 } else { 10 }))
}

fn a(
  adopted: Str = "2026-01-01",
  forecast: Forecast = Forecast {},
  advance: Amount = 1200,
) -> Idea {
  naming("A", ["grinding"], adopted, forecast: forecast, advance: advance)
}

fn b(adopted: Str = "2026-02-01", step: Str = "grinding", withdrawn: Str? = none) -> Idea {
  naming("B", [step], adopted, withdrawn)
}

fn awards(output: [Record], ideas: [Idea]) -> List<Money?> {
  final_awards(process_with(baseline_year(["turning", "grinding"]), output, ideas))
}

const a_at_grinding = `process "rings", idea "A", step "grinding"`

test "a forecast is needed if the plant stood idle until a later idea joined the step" {
  expect awards(months(1), [a(), b()]) fails Problem { place: a_at_grinding, .. }
}

test "with a forecast, or a busy first month, the idea keeps its advance" {
  expect awards(months(1), [a(forecast: Forecast { time_cut_percent: 10 }), b()]) == [1200, 0]
  expect awards(months(0), [a(), b()]) == [1200, 0]
}

test "a forecast is needed if the idea never had a whole record to itself" {
  expect awards(months(0), [a("2026-01-02"), b()]) fails Problem { place: a_at_grinding, .. }
  expect awards(months(0), [a(), b("2026-01-01")]) fails Problem { place: a_at_grinding, .. }
}

test "none is needed without an advance, or if the later idea is at another step" {
  expect awards(months(1), [a(advance: 0), b()]) == [0, 1200]
  expect awards(months(1), [a(), b(step: "turning")]) == [1200, 0]
}

test "any cut above 0 will do, of any kind and at any step" {
  var first = a()
  first.changes[each("turning", "grinding")] = each(
    Forecast { scrap_cut_percent: 0.01 },
    Forecast { time_cut_percent: 0.01 },
    Forecast { setup_cut_percent: 0.01 },
  )

  expect awards(months(1), [first, b()]) succeeds
}

test "none is needed if no good piece is made while the step is shared in the award year" {
  expect awards(months(2), [a(), b(withdrawn: "2026-03-01")])[0] == 1200
  expect awards(months(1), [a(), b(withdrawn: "2026-02-01")])[0] == 1200
  expect awards(months(12), [a(), b()])[0] == 1200
  expect awards(months(11), [a(), b()]) fails Problem { place: a_at_grinding, .. }
}

test "being measured after the later idea has gone is too late" {
  expect awards(months(1), [a(), b(withdrawn: "2026-02-02")]) fails Problem {
    place: a_at_grinding,
    ..,
  }
}

test "only the first idea that needs a forecast is named, with its step that's furthest upstream" {
  (time_cut_percent, refused): (Percent, Text) = each((0, "A"), (10, "B"))
  ideas = [
    naming("A", ["grinding", "turning"], "2026-01-01", forecast: Forecast { time_cut_percent }),
    naming("B", ["turning", "grinding"], "2026-01-01"),
    naming("C", ["turning", "grinding"], "2026-01-01"),
  ]

  process = process_that_ran([turning([1200]), grinding([1080])], ideas, months: 12)
  place = "process \"rings\", idea \"{refused}\", step \"turning\""
  expect final_awards(process) fails Problem { place, reason: :forecast_needed }
}

// RULES.md gives each of these as a limit.
test "an idea that was measured on pieces but on no setup isn't asked for a forecast" {
  line = [turning([600, 600, 600]), grinding([600, 600, 600])]
  var process = process_that_ran(line, [a(), b("2026-07-01")], months: 6)
  process.baseline = with_setups(process.baseline, "grinding", 120, 240)
  for at in 1..3 {
    process.output[at] = with_setups(process.output[at], "grinding", 60, 60)
  }

  expect credits_and_awards(process) == [([0, 0, 0], 0), ([6000, 6000], 1200)]
}

test "a wrong forecast can cost either idea its advance" {
  // The saving is A's in the first of these, and B's in the second.
  expect awards(months(1), [a(forecast: Forecast { time_cut_percent: 1 }), b()]) == [120, 1080]
  expect awards(months(1), [a(forecast: Forecast { time_cut_percent: 50 }), b()]) == [1200, 0]
}

type Thousands = Int where 0 <= it <= 10
type Day = Int where 0 <= it <= 380

const start = "2026-01-01"

test "however slow the months, and whenever it's joined, a steady idea never loses its advance" (
  output: [Thousands; 13],
  joined: Day,
  left_after: Day?,
  has_forecast: Bool,
) {
  first = a(forecast: Forecast { time_cut_percent: if has_forecast { 10 } else { 0 } })
  var second = b("{day(start, joined)}")
  second.withdrawn = left_after.map(days => day(start, joined + days))
  records = List.filled_by(13, at => month(at, output[at]))

  // If the records can't show what it saved, the plant may be asked for its forecast.
  awarded = awards(records, [first, second]) catch Problem(problem) {
    expect not has_forecast and problem.place == a_at_grinding
    return
  }

  expect awarded[0] == 1200
}
