// Ideas that come and go on any day, and whose effects vary. Where records can show the truth, the
// library has to find it. Elsewhere it has to agree with the plain rules.
import ./checks { Problem }
import ./daily_plant { Batches, Cut, Millions, StepNumber, Truth, World, all_days, month_days }
import ./money { Amount, Money }
import ./plain_award { final_award_for, total }
import ./plain_credits { anniversary, days_in_use, forecasts_needed, plain_accounts }
import ./plant { true_up }
import ./process { Forecast, Process }
import ./samples { plant_with }
import ./statement { IdeaStatement, ProcessStatement }

fn statement_of(process: Process, position: Int) -> IdeaStatement {
  true_up(plant_with(process)).processes[0].ideas.first_where(idea => idea.name == "{position}")
    else panic("every idea is shown")
}

fn with_minimum(process: Process, minimum: Amount) -> ProcessStatement {
  var plant = plant_with(process)
  plant.scale.minimum_saving = minimum
  true_up(plant).processes[0]
}

// Each credit may be rounded by up to a cent.
fn rounding(idea: IdeaStatement) -> F64 { 0.01 * F64(idea.credits.size) }

fn Cut.harmless(self) -> Cut {
  Cut { scrap: @scrap.abs(), time: @time.abs(), setup: @setup.abs() }
}

// Gives these first months some output, and some setups if the plant records them.
fn World.keep_busy(edit self, months: Int) {
  for month in 0..months {
    @output[month] = max(@output[month], 1)
    if edit @batches is some(batches) { batches[month] = max(batches[month], 1) }
  }
}

// Setups on days with no good piece may be left out, so what was saved on them can't be found.
fn World.drop_idle_setups(edit self) {
  for month in 0..14 {
    if @output[month] == 0 and edit @batches is some(batches) { batches[month] = 0 }
  }
}

// The same idea, but it keeps to its own step, and does no harm there.
fn Truth.harmless(self) -> Truth {
  var idea = Truth { ..self, at_next_step: none }
  for edit cut in idea.monthly { cut = cut.harmless() }
  idea
}

// Keeps only what can be told from records.
fn World.measurable(self) -> World {
  var world = self

  // Each idea has a day with some output before the next is adopted.
  world.keep_busy(14)
  for at, edit idea in world.ideas {
    idea = Truth { ..idea.harmless(), adopted: min(idea.adopted, 395) / 5 * 5 + at }
  }

  all_ideas = copy world.ideas
  for edit idea in world.ideas {
    // A step's records don't show which of two ideas varied, so only the last one there does.
    if all_ideas.any(other => other.step == idea.step and other.adopted > idea.adopted) {
      idea.monthly = [idea.monthly[0]; 14]
    }

    // Scrap that varies changes how the earlier steps' months are weighed, as RULES.md says.
    scrap = idea.monthly[0].scrap
    for edit cut in idea.monthly {
      if idea.step > 0 { cut.scrap = scrap }
    }
  }

  world
}

test "if records are split at the ideas' dates, each gets what it really saved" (drawn: World) {
  world = drawn.measurable()
  for idea in true_up(plant_with(world.process(splits_records: true))).processes[0].ideas {
    position = idea.name.to_int() else panic("an idea is named for its position")
    truth = world.true_savings(position)
    expect (F64(idea.verified_saving) - total(truth)).abs() <= rounding(idea)

    year_days = idea.award_year_ends.day_number() - idea.adopted.day_number() + 1
    in_year = truth.first_items(world.ideas[position].adopted + year_days)
    expect (F64(idea.award_year.saving) - total(in_year)).abs() <= rounding(idea)
  }
}

// Ideas are steady and do no harm at one step. At the others, their time cuts vary, and any of
// their cuts may be harm.
fn World.calm_at(self, step: StepNumber) -> World {
  var world = self
  world.keep_busy(14)
  for at, edit idea in world.ideas {
    first = idea.monthly[0]
    idea.adopted = min(idea.adopted, 395) / 5 * 5 + at
    for edit cut in idea.monthly { cut.scrap = first.scrap }
    if idea.step == step { idea.monthly = [first.harmless(); 14] }
    if (idea.step + 1) % 3 == step {
      idea.at_next_step = idea.at_next_step.map(cut => cut.harmless())
    }
  }

  world
}

test "the newest idea gets what it really saved, whatever happens at steps that it doesn't name" (
  earlier: [Truth; 4],
  newest: Truth,
  output: [Millions; 14],
  batches: [Batches; 14]?,
) {
  // The others come in the first 105 days, and stay.
  var ideas =
    earlier.map(idea => Truth { ..idea, adopted: idea.adopted / 4, withdrawn_after: none })
  ideas.push(Truth { ..newest, at_next_step: none, adopted: 120, withdrawn_after: none })
  world = World { ideas, output, batches }.calm_at(newest.step)
  idea = statement_of(world.process(splits_records: true), 4)
  expect (F64(idea.verified_saving) - total(world.true_savings(4))).abs() <= rounding(idea)
}

test "an idea that comes or goes inside a record gets its days' share of what it saved there" (
  drawn: Truth,
  output: [Millions; 14],
  batches: [Batches; 14]?,
) {
  truth = Truth { ..drawn, at_next_step: none }
  var world = World { ideas: [truth], output, batches }
  world.drop_idle_setups()
  savings = world.true_savings(0)
  shares = List.filled_by(all_days, today => {
    first = today - today % month_days
    if truth.is_in_use(today) {
      total(savings[first..first + month_days]) / F64(month_days)
    } else {
      0.0
    }
  })

  idea = statement_of(world.process(), 0)
  expect (F64(idea.verified_saving) - total(shares)).abs() <= rounding(idea)
}

test "later ideas that do no harm never take a steady idea's saving, whenever they come" (
  drawn: World,
  first: Truth,
) {
  // The first idea has the first month to itself, so that it's measured.
  var world = World {
    ..drawn,
    ideas: [Truth { ..first.harmless(), adopted: 0, withdrawn_after: none }],
  }

  world.ideas[0].monthly = [world.ideas[0].monthly[0]; 14]
  world.keep_busy(1)
  world.drop_idle_setups()
  for later in drawn.ideas.first_items(4) {
    world.ideas.push(Truth { ..later.harmless(), adopted: max(later.adopted, month_days) })
  }

  idea = statement_of(world.process(), 0)
  expect F64(idea.verified_saving) >= total(world.true_savings(0)) - rounding(idea)
}

fn Truth.names(self, step: Int) -> Bool {
  step == @step or (@at_next_step is not none and step == (@step + 1) % 3)
}

// The same idea, but any harm that it does is at steps which the other doesn't name.
fn Truth.sparing(self, other: Truth) -> Truth {
  var idea = if other.names(@step) { @harmless() } else { self }
  idea.at_next_step =
    @at_next_step.map(cut => if other.names((@step + 1) % 3) { cut.harmless() } else { cut })
  idea
}

test "a steady idea gets what it really saved, whatever harm later ideas do at other steps" (
  first: Truth,
  later: [Truth; 3],
  output: [Millions; 14],
  batches: [Batches; 14]?,
) {
  // The first idea has the first month to itself, so that it's measured.
  steady = Truth {
    ..first,
    monthly: [first.monthly[0].harmless(); 14],
    at_next_step: first.at_next_step.map(cut => cut.harmless()),
    adopted: 0,
    withdrawn_after: none,
  }

  var world = World { ideas: [steady], output, batches }
  world.keep_busy(1)
  world.drop_idle_setups()
  for other in later {
    world.ideas.push(Truth { ..other.sparing(steady), adopted: max(other.adopted, month_days) })
  }

  idea = statement_of(world.process(splits_records: true), 0)
  expect (F64(idea.verified_saving) - total(world.true_savings(0))).abs() <= rounding(idea)
}

test "a later idea that does no harm is never charged with a steady idea's" (
  first: Truth,
  later: [Truth; 2],
  output: [Millions; 14],
  batches: [Batches; 14]?,
) {
  // The first idea has the first month to itself, so that it's measured.
  steady = Truth { ..first, monthly: [first.monthly[0]; 14], adopted: 0, withdrawn_after: none }
  var world = World { ideas: [steady], output, batches }
  world.keep_busy(14)

  // One later idea joins each of its steps, and saves only machine time.
  for at, other in later {
    var idea = Truth { ..other.harmless(), step: (first.step + at) % 3 }
    idea.adopted = max(idea.adopted, month_days)
    for edit cut in idea.monthly { (cut.scrap, cut.setup) = (0, 0) }
    world.ideas.push(idea)
  }

  for idea in true_up(plant_with(world.process(splits_records: true))).processes[0].ideas[1..] {
    expect idea.credits.all(credit => credit.saving >= -0.01)
  }
}

test "every credit is the plain rules', whatever the ideas do" (world: World) {
  process = world.process()
  accounts = plain_accounts(process)
  ideas = true_up(plant_with(process)).processes[0].ideas
  expect ideas.map(idea => idea.name) == accounts.map(account => Text(account.idea.name))
  for position, account in accounts {
    credits = ideas[position].credits
    expect credits.size == account.credits.size
    for at, expected in account.credits {
      expect credits[at].from.day_number() == expected.days.first
      expect credits[at].to.day_number() == expected.days.end - 1
      expect (F64(credits[at].saving) - expected.saving).abs() <= 0.0101
    }
  }
}

test "every award year and final award is the plain rules' too" (
  world: World,
  millions: Millions?,
) {
  process = world.process()

  // The model doesn't round credits, so the minimum is kept off the round sums that ideas save.
  minimum: Amount = millions.map(count => Money(10_000_000 * count) + 0.37) else 0
  ideas = with_minimum(process, minimum).ideas
  for position, account in plain_accounts(process) {
    idea = ideas[position]
    end = anniversary(account.idea)
    credits = account.credits.filter(credit => credit.days.end <= end)
    saving = total(credits.map(credit => credit.saving))
    expect (F64(idea.award_year.precise_saving) - saving).abs() <= 0.0001
    on_setups = total(credits.map(credit => credit.on_setups))
    expect (F64(idea.award_year.setup_saving) - on_setups).abs() <= 0.0051
    expect F64(idea.award_year.pieces) == total(credits.map(credit => credit.pieces))

    settlement = idea.settlement else continue
    used = days_in_use(account.idea)
    share = F64(account.idea.forecast_pieces * (min(used.end, end) - used.first))
    year_days = F64(end - used.first)
    forecast = (share / year_days).ceil()
    award = final_award_for(
      saving,
      on_setups,
      account.records,
      forecast,
      F64(idea.advance),
      year_days,
      F64(minimum),
    )

    // The scale pays a fifth of the credits, and rounds that to a cent.
    expect (F64(settlement.final_award) - award).abs() <= rounding(idea) / 5.0 + 0.0071
  }
}

test "a plant is refused for want of a forecast just when the plain rule says so" (
  world: World,
  keeps_forecast: [Bool; 5],
) {
  var process = world.as_reported()
  for at, edit idea in process.ideas {
    if keeps_forecast[at] { continue }
    idea.changes = Map.of(idea.changes.keys(), step => (step, Forecast {}))
  }

  problems = forecasts_needed(process).map(((idea, step)) => Problem {
    place: "process \"rings\", idea \"{idea}\", step \"{step}\"",
    reason: :forecast_needed,
  })

  _ = true_up(plant_with(process)) catch Problem(problem) {
    expect problems.has(problem)
    return
  }

  expect problems.is_empty()
}

fn ProcessStatement.without_settlements(self) -> ProcessStatement {
  ProcessStatement { ..self, ideas: @ideas.map(idea => IdeaStatement { ..idea, settlement: none }) }
}

test "a rising minimum changes no saving, spares the ideas that reach it, and raises no award" (
  world: World,
) {
  process = world.process()
  without = with_minimum(process, 0)

  // Each idea just reaches one of these, and just misses another.
  savings = without.ideas.map(idea => max(idea.award_year.saving, 0))
  minimums = savings + savings.map(saving => saving + 0.01)
  var lower = without
  for minimum in minimums.sorted() {
    higher = with_minimum(process, minimum)
    expect higher.without_settlements() == without.without_settlements()
    for at, idea in higher.ideas {
      if idea.award_year.saving >= minimum { expect idea == without.ideas[at] }
      expect (idea.settlement?.final_award else 0)
        <= (lower.ideas[at].settlement?.final_award else 0)
    }

    lower = higher
  }
}
