// Processes for the tests that scrap nothing, so that a saving is just hours. A machine hour costs
// 100.00 at every step, and the scale pays a tenth.
import time { Date }
import ./money { Amount, Money }
import ./plant { Plant, true_up }
import ./process { Count, Forecast, Hours, Idea, Price, Process, Record, Step, Usage }
import ./samples { date, day, idea, plant_with, with_setups }
import ./scale { Band, Scale }
import ./statement { ProcessStatement }

// Returns a record with these machine hours at each step.
pub fn timed(from: Str, to: Str, good_pieces: Count, hours: [(Text, Hours)]) -> Record {
  steps = Map.of(hours, ((step, machine_hours)) => (step, Usage { scrapped: 0, machine_hours }))
  Record { from: date(from), to: date(to), good_pieces, steps }
}

// Returns a record of a process whose only step is grinding.
pub fn ground(
  from: Str,
  to: Str,
  good_pieces: Count,
  machine_hours: Hours,
  setups: Count? = none,
  setup_hours: Hours? = none,
) -> Record {
  record = timed(from, to, good_pieces, [("grinding", machine_hours)])
  with_setups(record, "grinding", setups, setup_hours)
}

// Its steps are those of the baseline.
pub fn process_with(
  baseline: Record,
  output: [Record],
  ideas: [Idea],
  material_price: Price = 0,
) -> Process {
  Process {
    name: "rings",
    steps: baseline.steps.keys()
      .map(name => Step { name, material_price, machine_hour_price: 100 }),
    baseline,
    output: copy output,
    ideas: copy ideas,
  }
}

// Returns an idea that's forecast to make 120,000 pieces, and has this forecast at each step.
pub fn naming(
  name: Str,
  steps: [Str],
  adopted: Str,
  withdrawn: Str? = none,
  forecast: Forecast = Forecast {},
  advance: Amount = 1200,
) -> Idea {
  Idea {
    ..idea(name, steps[0], adopted, withdrawn),
    changes: Map.of(steps, step => (Text(step), forecast)),
    forecast_pieces: 120_000,
    advance,
  }
}

pub fn paying_a_tenth(process: Process, minimum_saving: Amount = 0) -> Plant {
  scale = Scale { bands: [Band { above: 0, percent: 10 }], minimum_saving }
  Plant { ..plant_with(process), scale }
}

pub fn statement_of(process: Process) -> ProcessStatement {
  true_up(paying_a_tenth(process)).processes[0]
}

// Returns each idea's savings, stretch by stretch.
pub fn credits(process: Process) -> List<List<Money>> {
  statement_of(process).ideas.map(shown => shown.credits.map(credit => credit.saving))
}

// Returns each idea's final award, if it's settled.
pub fn final_awards(process: Process) -> List<Money?> {
  statement_of(process).ideas.map(shown => {
    shown.settlement.map(settlement => Money(settlement.final_award))
  })
}

// Returns each idea's credits with its final award.
pub fn credits_and_awards(process: Process) -> List<(List<Money>, Money?)> {
  (savings, awards) = (credits(process), final_awards(process))
  List.filled_by(savings.size, at => (savings[at], awards[at]))
}

// The rest is for a line that makes 10,000 pieces a month, in 100 hours at each step at the
// baseline. That's all of 2025, and its output begins in January 2026, which is month 0.
pub fn baseline_year(steps: [Text]) -> Record {
  timed("2025-01-01", "2025-12-31", 120_000, steps.map(step => (step, Hours(1200))))
}

// Returns the first and the last day of this many months.
pub fn dates_of_months(first: Int, count: Int) -> (Text, Text) {
  ("{start_of_month(first)}", "{day("{start_of_month(first + count)}", -1)}")
}

fn start_of_month(month: Int) -> Date {
  date("2026-01-01").plus_months(month) else panic("it's near 2026")
}

// A step, and its machine hours in each output record.
pub data Ran { step: Text, hours: List<Hours> }

pub fn turning(hours: [Hours]) -> Ran { Ran { step: "turning", hours: copy hours } }

pub fn grinding(hours: [Hours]) -> Ran { Ran { step: "grinding", hours: copy hours } }

pub fn honing(hours: [Hours]) -> Ran { Ran { step: "honing", hours: copy hours } }

// Each output record covers this many months.
pub fn process_that_ran(line: [Ran], ideas: [Idea], months: Int) -> Process {
  output = List.filled_by(line[0].hours.size, at => {
    (from, to) = dates_of_months(at * months, months)
    timed(from, to, 10_000 * months, line.map(ran => (ran.step, ran.hours[at])))
  })

  process_with(baseline_year(line.map(ran => ran.step)), output, ideas)
}
