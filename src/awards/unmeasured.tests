// An idea that's joined at its step before it has been measured there. Each month from January 2026
// is one record. A busy one makes 10,000 pieces, and grinding saves 1,000.00 on them.
import ./checks { Problem }
import ./money { Amount, Money }
import ./no_scrap_samples {
  baseline_year, dates_of_months, final_awards, naming, process_with, timed,
}
import ./process { Forecast, Hours, Idea, Record }
import ./samples { day, idle }

fn month(at: Int, thousands: Int) -> Record {
  (from, to) = dates_of_months(at, 1)
  if thousands == 0 { return idle(from, to) }
  (turning, grinding) = (Hours(10 * thousands), Hours(9 * thousands))
  timed(from, to, 1000 * thousands, [("turning", turning), ("grinding", grinding)])
}

// The first few months are idle, and the rest are busy until the end of January 2027.
fn months(idle_months: Int) -> List<Record> {
  List.filled_by(13, at => month(at, if at < idle_months { 0 } else { 10 }))
}

fn a(
  adopted: Str = "2026-01-01",
  forecast: Forecast = Forecast {},
  advance: Amount = 1200,
) -> Idea {
  naming("A", ["grinding"], adopted, forecast: forecast, advance: advance)
}

fn b(adopted: Str = "2026-02-01", step: Str = "grinding", withdrawn: Str? = none) -> Idea {
  naming("B", [step], adopted, withdrawn)
}

fn awards(output: [Record], ideas: [Idea]) -> List<Money?> {
  final_awards(process_with(baseline_year(["turning", "grinding"]), output, ideas))
}

const a_at_grinding = `process "rings", idea "A", step "grinding"`

test "a forecast is needed if the plant stood idle until a later idea joined the step" {
  expect awards(months(1), [a(), b()]) fails Problem { place: a_at_grinding, .. }
}

test "with a forecast, or a busy first month, the idea keeps its advance" {
  expect awards(months(1), [a(forecast: Forecast { time_cut_percent: 10 }), b()]) == [1200, 0]
  expect awards(months(0), [a(), b()]) == [1200, 0]
}

test "a forecast is needed if the idea never had a whole record to itself" {
  expect awards(months(0), [a("2026-01-02"), b()]) fails Problem { place: a_at_grinding, .. }
  expect awards(months(0), [a(), b("2026-01-01")]) fails Problem { place: a_at_grinding, .. }
}

test "none is needed without an advance, or if the later idea is at another step" {
  expect awards(months(1), [a(advance: 0), b()]) == [0, 1200]
  expect awards(months(1), [a(), b(step: "turning")]) == [1200, 0]
}

test "any cut above 0 will do, of any kind and at any step" {
  var first = a()
  first.changes[each("turning", "grinding")] = each(
    Forecast { scrap_cut_percent: 0.01 },
    Forecast { time_cut_percent: 0.01 },
    Forecast { setup_cut_percent: 0.01 },
  )

  expect awards(months(1), [first, b()]) succeeds
}

test "none is needed if no good piece is made while the step is shared in the award year" {
  expect awards(months(2), [a(), b(withdrawn: "2026-03-01")])[0] == 1200
  expect awards(months(1), [a(), b(withdrawn: "2026-02-01")])[0] == 1200
  expect awards(months(12), [a(), b()])[0] == 1200
  expect awards(months(11), [a(), b()]) fails Problem { place: a_at_grinding, .. }
}

test "being measured after the later idea has gone is too late" {
  expect awards(months(1), [a(), b(withdrawn: "2026-02-02")]) fails Problem {
    place: a_at_grinding,
    ..,
  }
}

// README.md gives this as a limit.
test "a wrong forecast can cost either idea its advance" {
  // The saving is A's in the first of these, and B's in the second.
  expect awards(months(1), [a(forecast: Forecast { time_cut_percent: 1 }), b()]) == [120, 1080]
  expect awards(months(1), [a(forecast: Forecast { time_cut_percent: 50 }), b()]) == [1200, 0]
}

type Thousands = Int where 0 <= it <= 10
type Day = Int where 0 <= it <= 380

const start = "2026-01-01"

test "however slow the months, and whenever it's joined, a steady idea never loses its advance" (
  output: [Thousands; 13],
  joined: Day,
  left_after: Day?,
  has_forecast: Bool,
) {
  first = a(forecast: Forecast { time_cut_percent: if has_forecast { 10 } else { 0 } })
  var second = b("{day(start, joined)}")
  second.withdrawn = left_after.map(days => day(start, joined + days))
  records = List.filled_by(13, at => month(at, output[at]))

  // If the records can't show what it saved, the plant may be asked for its forecast.
  awarded = awards(records, [first, second]) catch Problem(problem) {
    expect not has_forecast and problem.place == a_at_grinding
    return
  }

  expect awarded[0] == 1200
}
