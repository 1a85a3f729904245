// Setups, at a grinding step that's easy to follow by hand. At the baseline, a piece takes 1.00 of
// material and 0.80 of machine time, and each lot of 1,000 takes a setup that costs 200.00.
import ./money { Amount, Money }
import ./no_scrap_samples { credits, ground, naming, process_with, statement_of }
import ./process { Count, Forecast, Hours, Idea, Process, Record, Step, Usage }
import ./reconciliation { Reconciliation }
import ./samples { idea, record, rings, settled, with_setups }

fn year(good_pieces: Count, machine_hours: Hours, setups: Count, setup_hours: Hours) -> Record {
  ground("2026-01-01", "2026-12-31", good_pieces, machine_hours, setups, setup_hours)
}

fn adopted(on: Str = "2026-01-01", advance: Amount = 1200) -> Idea {
  naming("from {on}", ["grinding"], on, advance: advance)
}

fn grinding(output: [Record], ideas: [Idea] = [adopted()]) -> Process {
  baseline = ground("2025-01-01", "2025-12-31", 120_000, 960, 120, 240)
  process_with(baseline, output, ideas, material_price: 1)
}

// Returns the first idea's saving in its year, what that earns, its final award and its balance.
fn outcome(process: Process) -> (Money, Money, Money, Money) {
  first = statement_of(process).ideas[0]
  settlement = settled(first)
  (
    first.award_year.saving,
    Money(settlement.earned),
    Money(settlement.final_award),
    settlement.balance,
  )
}

// The idea stops the scrap at grinding. Only turning has setups, and they take longer than before.
fn two_steps() -> Process {
  baseline = record("2025-01-01", "2025-12-31", 100_000, 10_000, grinding_pace: 1)
  output = record("2026-01-01", "2026-12-31", 100_000, 0, grinding_pace: 1)
  Process {
    ..rings([with_setups(output, "turning", 100, 300)], [adopted()]),
    baseline: with_setups(baseline, "turning", 100, 200),
  }
}

test "an idea that halves the time for a setup is paid for it" {
  expect outcome(grinding([year(120_000, 960, 120, 120)])) == (12_000, 1200, 1200, 0)
}

test "smaller lots don't look like a slower machine" {
  expect outcome(grinding([year(84_000, 588, 120, 240)])) == (8400, 840, 1200, 0)
}

test "making fewer setups saves nothing, and making more loses nothing" {
  setups: Count = each(0, 1, 60, 500)
  expect credits(grinding([year(120_000, 960, setups, Hours(2 * setups))])) == [[0]]
}

test "a scrapped piece takes no setup with it, and setups count only at an idea's steps" {
  var process = two_steps()
  expect outcome(process) == (30_000, 3000, 3000, 1800)

  process.ideas[0].changes["turning"] = Forecast {}
  expect credits(process) == [[20_000]]
}

test "setups are shared over a record's days" {
  // Half a setup falls on each of these days, and saves 50.00.
  output = [ground("2026-01-01", "2026-01-10", 1000, 8, 5, 5)]
  expect credits(grinding(output, [adopted("2026-01-08")])) == [[150]]
}

test "setups with no good piece count beside good ones, but not on days that are left out" {
  output = [
    ground("2026-01-01", "2026-01-31", 10_000, 80, 10, 10),
    ground("2026-02-01", "2026-02-28", 0, 0, 1, 5),
  ]

  expect credits(grinding(output)) == [[700]]
  expect credits(grinding(output, [adopted(), adopted("2026-02-01")])) == [[1000], []]
}

fn january(setups: Count, setup_hours: Hours, machine_hours: Hours = 80) -> Record {
  ground("2026-01-01", "2026-01-31", 10_000, machine_hours, setups, setup_hours)
}

fn february(setups: Count, setup_hours: Hours, machine_hours: Hours = 80) -> Record {
  ground("2026-02-01", "2026-02-28", 10_000, machine_hours, setups, setup_hours)
}

fn march(setups: Count, setup_hours: Hours, machine_hours: Hours = 80) -> Record {
  ground("2026-03-01", "2026-03-31", 10_000, machine_hours, setups, setup_hours)
}

// The second idea is adopted in March, and the first has this forecast.
fn two_ideas(forecast: Forecast = Forecast {}) -> List<Idea> {
  var first = adopted()
  first.changes["grinding"] = forecast
  [first, adopted("2026-03-01")]
}

test "an earlier idea keeps its average cut for each setup, as far as the step still shows it" {
  // Its cut is 0.8 hours a setup. In the last of these, the machine time makes up for the setups.
  (setup_hours, machine_hours, first, second): (Hours, Hours, Money, Money) =
    each((20, 80, 1600, 400), (30, 80, 1000, 0), (40, 60, 1600, 400), (50, 80, 0, -1000))
  output = [january(10, 15), february(30, 33), march(20, setup_hours, machine_hours)]
  ideas = two_ideas(Forecast { setup_cut_percent: each(0, 90) })
  expect credits(grinding(output, ideas)) == [[3200, first], [second]]
}

test "a cut is averaged by setups from one stretch to the next, and one with none leaves it alone" {
  (setups, hours, first): (Count, Hours, Money) = each((30, 33, 1600), (0, 0, 1000))
  var process = grinding([january(10, 15), february(setups, hours), march(20, 20)], two_ideas())

  // An idea at another step begins a stretch in February.
  process.steps.push(Step { name: "packing" })
  unused = Usage { scrapped: 0, machine_hours: 0 }
  process.baseline.steps["packing"] = unused
  for edit month in process.output { month.steps["packing"] = unused }
  process.ideas.push(idea("elsewhere", "packing", "2026-02-01"))
  expect credits(process)[0][2] == first
}

test "until an idea has been measured on a setup, its forecast stands in for that part alone" {
  output = [january(0, 0), february(0, 0), march(20, 20)]
  forecast = Forecast { setup_cut_percent: 20, time_cut_percent: each(0, 50) }
  expect credits(grinding(output, two_ideas(forecast))) == [[0, 800], [1200]]
}

test "setups in a record that mixes two ideas aren't evidence for the earlier one" {
  output = [january(10, 15), february(30, 3), march(20, 20)]
  expect credits(grinding(output, [adopted(), adopted("2026-02-15")]))[0][1] == 1750
}

test "the cost table tells lot sizes from volume" {
  expect statement_of(grinding([year(84_000, 588, 120, 240)])).reconciliation == Reconciliation {
    baseline_cost: 240_000,
    volume: -72_000,
    lot_sizes: 7200,
    material_prices: 0,
    ideas: -8400,
    other: 0,
    actual_cost: 166_800,
  }
}

test "larger lots lower the cost by the baseline's hours, however long a setup now takes" {
  costs = statement_of(grinding([year(120_000, 960, 40, 40)])).reconciliation
  expect costs?.lot_sizes == -16_000 and costs?.ideas == -4000 and costs?.other == 0
}

test "slower setups at a step that no idea names are among the other changes" {
  expect statement_of(two_steps()).reconciliation == Reconciliation {
    baseline_cost: 350_000,
    volume: 0,
    lot_sizes: 0,
    material_prices: 0,
    ideas: -30_000,
    other: 10_000,
    actual_cost: 330_000,
  }
}

fn on_setups(process: Process) -> List<Money> {
  statement_of(process).ideas.map(idea => idea.award_year.setup_saving)
}

test "an award year shows how much of its saving is on setups" {
  expect on_setups(grinding([year(120_000, 960, 120, 120)])) == [12_000]
  expect on_setups(grinding([year(84_000, 588, 120, 240)])) == [0]
  expect on_setups(grinding([year(60_000, 480, 60, 75)])) == [4500]
  expect on_setups(grinding([year(60_000, 360, 120, 300)])) == [-6000]
  expect on_setups(two_steps()) == [0]
}

test "that leaves out the setups after the award year, and is rounded to the nearest cent" {
  two_years = ground("2026-01-01", "2027-12-31", 240_000, 1920, 1, 1.00011)
  expect on_setups(grinding([two_years])) == [49.99]
  expect on_setups(grinding([year(120_000, 960, 1, 1.00004)])) == [100]
}

test "where machine time makes up for the setups, the earlier idea keeps its cut on setups" {
  output = [january(10, 15), february(30, 33), march(20, 40, machine_hours: 60)]
  expect on_setups(grinding(output, two_ideas())) == [4800, -1600]
}

test "at low output, a saving on setups counts for the missing pieces too" {
  expect outcome(grinding([year(60_000, 480, 60, 75)])) == (4500, 450, 900, -300)
}

test "a loss on setups counts in the real saving, but not for the missing pieces" {
  expect outcome(grinding([year(60_000, 360, 120, 300)], [adopted(advance: 2000)]))
    == (6000, 600, 1800, -200)
}

test "that holds even if the loss on setups was more than the few pieces saved" {
  expect outcome(grinding([year(10_000, 60, 120, 300)], [adopted(advance: 2000)]))
    == (-4000, 0, 1800, -200)
}

test "a loss on setups that's less than a cent isn't scaled up either" {
  // The one piece saves 0.20, and its setup loses 0.004.
  expect outcome(grinding([year(1, 0.006, 1, 2.00004)], [adopted(advance: 3000)]))
    == (0.20, 0.02, 2400, -600)
}

test "the missing pieces count as their own record's did, with its setups or without them" {
  // The first half makes its share at the baseline. The second makes 30,000 of its 60,000 pieces,
  // and saves 6,000.00 on them, and 3,000.00 more or less on its setups.
  (setup_hours, saving, award): (Hours, Money, Money) = each((90, 9000, 1800), (150, 3000, 900))
  output = [
    ground("2028-01-01", "2028-07-01", 60_000, 480, 60, 120),
    ground("2028-07-02", "2028-12-31", 30_000, 180, 60, setup_hours),
  ]

  (real, _, final_award, _) = outcome(grinding(output, [adopted("2028-01-01", advance: 2000)]))
  expect real == saving and final_award == award
}

test "with no good piece, setups change nothing that's kept" {
  expect outcome(grinding([year(0, 0, 10, each(0, 20, 90))])) == (0, 0, 1200, 0)
}

// RULES.md gives each of these as a limit.
test "larger lots leave an idea fewer setups to save on, whatever the output" {
  expect outcome(grinding([year(120_000, 960, 60, 60)])) == (6000, 600, 600, -600)
  expect outcome(grinding([year(60_000, 480, 30, 30)])) == (3000, 300, 600, -600)
}

test "the missing pieces count for a saving on setups, even if they would have needed none" {
  ideas = [adopted(advance: 3000)]
  expect outcome(grinding([year(120_000, 960, 120, 120)], ideas)) == (12_000, 1200, 1200, -1800)
  expect outcome(grinding([year(60_000, 480, 120, 120)], ideas)) == (12_000, 1200, 2400, -600)
}

test "in smaller lots, a later idea's slower setups can hide what an earlier one saves" {
  // The first idea saves 0.10 a piece. From February, the second loses 6,000.00 on setups.
  (pieces, hours, award): (Count, Hours, Money) = each((110_000, 770, 600), (55_000, 385, 184.62))
  output = [january(10, 20, 70), ground("2026-02-01", "2026-12-31", pieces, hours, 110, 280)]
  expect outcome(grinding(output, [adopted(advance: 600), adopted("2026-02-01")])).2 == award
}
