// Tests the library against an imaginary plant, where we know what each idea really does. The plant
// writes ordinary records, and the library has to find each idea's true saving from those alone.
// Nothing here calls the library's arithmetic.
import time { Date }
import ./line { Line, steps }
import ./money { Money }
import ./plain_award { Span, final_award, total }
import ./plant { true_up }
import ./process { Forecast, Idea, Millionths, Percent, Process, Record }
import ./samples { date, plant_with, settled }
import ./statement { ProcessStatement }

type StepNumber = Int where 0 <= it <= 2
type Small = Int where 0 <= it <= 2
type Quarters = Int where 1 <= it <= 8
type Volume = Int where 1 <= it <= 9

// An idea as it really works. It may speed up or slow down the next step too, but saves on balance.
data Truth {
  step: StepNumber,
  scrap_cut: Small,
  time_cut: Small,
  side_effect: Small?,
  withdrawn_after: Quarters?,
  forecast: Percent,
}

data Quarter { millions: Volume, steel_price: Small }

// The idea at position n, if there is one, is adopted at the start of quarter n.
data World { ideas: [Truth?; 6], quarters: [Quarter; 10] }

fn Line.improve(edit self, idea: Truth) {
  @scrap[idea.step] -= idea.scrap_cut
  @time[idea.step] -= 5 + idea.time_cut
  if idea.side_effect is some(effect) { @time[(idea.step + 1) % 3] += 2 * (effect - 1) }
}

fn start_of(quarter: Int) -> Date {
  date("2025-01-01").plus_months(3 * quarter) else panic("it's near 2025")
}

fn Line.record(self, at: Int, millions: Int) -> Record {
  to = start_of(at + 1).plus_days(-1) else panic("it's near 2025")
  Record { from: start_of(at), to, good_pieces: millions * 1_000_000, steps: @usage(millions) }
}

fn Truth.is_in_use(self, adopted: Int, quarter: Int) -> Bool {
  adopted <= quarter < adopted + (@withdrawn_after else 99)
}

fn Truth.as_reported(self, adopted: Int) -> Idea {
  forecast = Forecast { scrap_cut_percent: @forecast, time_cut_percent: @forecast }
  var changes = Map.of_pairs([("{@step}", forecast)])
  if @side_effect is not none { changes["{(@step + 1) % 3}"] = Forecast {} }
  Idea {
    name: "{adopted}",
    team: "days",
    changes,
    adopted: start_of(adopted),
    withdrawn: @withdrawn_after.map(quarters => start_of(adopted + quarters)),
    forecast_pieces: 20_000_000,
    advance: 100_000,
  }
}

// Returns the process as the plant would report it, newest first to show that order doesn't matter.
fn World.process(self) -> Process {
  var ideas = List<Idea>(), output = List<Record>()
  for adopted, idea in reverse @ideas {
    if idea is some(truth) { ideas.push(truth.as_reported(adopted)) }
  }

  for at, quarter in reverse @quarters {
    var line = Line {}
    for adopted, idea in @ideas {
      if idea is some(truth) and truth.is_in_use(adopted, at) { line.improve(truth) }
    }

    var record = line.record(at, quarter.millions)
    record.material_prices["0"] = Millionths(quarter.steel_price)
    output.push(record)
  }

  Process { name: "rings", steps: steps(), baseline: Line {}.record(-1, 1), output, ideas }
}

// Returns what an idea took off each quarter's cost, given only the ideas adopted before it.
fn World.true_savings(self, adopted: Int) -> List<F64> {
  List.filled_by(@quarters.size, at => {
    var line = Line {}, saving = 0.0
    for earlier in 0..=adopted {
      before = line.cost(@quarters[at].millions)
      if @ideas[earlier] is some(truth) and truth.is_in_use(earlier, at) { line.improve(truth) }
      saving = before - line.cost(@quarters[at].millions)
    }

    saving
  })
}

fn statement_of(process: Process) -> ProcessStatement { true_up(plant_with(process)).processes[0] }

// Each quarter's credit may be rounded by up to a cent.
fn is_close(money: Money, quarterly: [F64]) -> Bool {
  (F64(money) - total(quarterly)).abs() <= 0.01 * F64(quarterly.size)
}

test "each idea is credited with what it really saved" (world: World) {
  ideas = statement_of(world.process()).ideas
  expect ideas.size == world.ideas.count(idea => idea is not none)
  for idea in ideas {
    adopted = idea.name.to_int() else panic("an idea is named for its quarter")
    truth = world.true_savings(adopted)
    expect is_close(idea.verified_saving, truth)
    expect is_close(idea.award_year.saving, truth[adopted..adopted + 4])
  }
}

test "an advance is reclaimed only if the idea wouldn't have earned it at the forecast" (
  world: World,
  millions: Volume,
) {
  at_forecast = World { ..world, quarters: [Quarter { millions: 5, steel_price: 1 }; 10] }
  actual = World { ..world, quarters: [Quarter { millions, steel_price: 2 }; 10] }
  for idea in statement_of(actual.process()).ideas {
    // A withdrawn idea's forecast goes by its days, and quarters aren't all equally long.
    if idea.withdrawn is not none { continue }

    adopted = idea.name.to_int() else panic("an idea is named for its quarter")
    earned = actual.true_savings(adopted)[adopted..adopted + 4].map(saving => saving / 5.0)
    evenly = at_forecast.true_savings(adopted)[adopted..adopted + 4].map(saving => saving / 5.0)

    // The forecast is due by days. Equal quarters are what the year's average gives.
    by_days = List.filled_by(4, at => {
      evenly[at] * 4.0 * days_in(adopted + at, quarters: 1) / days_in(adopted, quarters: 4)
    })

    earnable = if total(by_days) > total(evenly) { by_days } else { evenly }
    award = settled(idea).final_award
    if millions >= 5 or total(earned) >= 100_000.0 {
      expect is_close(award, earned)
    } else if total(earnable) >= 100_000.01 {
      expect award == 100_000
    } else {
      expect is_close(award, earnable)
    }
  }
}

test "each missing piece counts for what the idea really saved in its quarter" (world: World) {
  for idea in statement_of(world.process()).ideas {
    adopted = idea.name.to_int() else panic("an idea is named for its quarter")
    truth = world.ideas[adopted] else panic("the idea is the world's")
    savings = world.true_savings(adopted)
    in_use = min(truth.withdrawn_after else 4, 4)
    spans = List.filled_by(in_use, at => Span {
      days: days_in(adopted + at, quarters: 1),
      pieces: F64(world.quarters[adopted + at].millions) * 1e6,
      saving: savings[adopted + at],
    })

    forecast = (20e6 * days_in(adopted, in_use) / days_in(adopted, quarters: 4)).ceil()
    award = settled(idea).final_award
    expected = final_award(spans, forecast, 100_000.0, year_days: days_in(adopted, quarters: 4))
    expect (F64(award) - expected).abs() <= 0.02
  }
}

fn days_in(first: Int, quarters: Int) -> F64 {
  F64(start_of(first + quarters).day_number() - start_of(first).day_number())
}
