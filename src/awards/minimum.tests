// The minimum saving for an award, at a grinding step where a piece took 1.00 of machine time at
// the baseline. The scale pays a tenth, and its minimum is 5,000.00 unless a test changes it.
import ./money { Amount, Money, TooLarge }
import ./no_scrap_samples { baseline_year, ground, naming, paying_a_tenth, process_with }
import ./plant { Plant, true_up }
import ./process { Count, Hours, Idea, Process, Record }
import ./samples { idle, settled }
import ./settlement { Settlement }
import ./statement { IdeaStatement }

fn year(machine_hours: Hours, good_pieces: Count = 120_000) -> Record {
  ground("2026-01-01", "2026-12-31", good_pieces, machine_hours)
}

fn first_half(machine_hours: Hours, good_pieces: Count = 60_000) -> Record {
  ground("2026-01-01", "2026-06-30", good_pieces, machine_hours)
}

fn second_half(machine_hours: Hours, good_pieces: Count = 60_000) -> Record {
  ground("2026-07-01", "2026-12-31", good_pieces, machine_hours)
}

// Its one idea is forecast to make 120,000 pieces, and has an advance of 1,200.00.
fn grinding(output: [Record], minimum_saving: Amount = 5000, withdrawn: Str? = none) -> Plant {
  ideas = [naming("A", ["grinding"], "2026-01-01", withdrawn)]
  process = process_with(baseline_year(["grinding"]), output, ideas, material_price: 1)
  paying_a_tenth(process, minimum_saving)
}

fn shown(plant: Plant) -> IdeaStatement { true_up(plant).processes[0].ideas[0] }

fn settlement_of(plant: Plant) -> Settlement { settled(shown(plant)) }

// Returns the idea's saving in its year, how far that's short of the minimum, and its final award.
fn outcome(plant: Plant) -> (Money, Money, Money) {
  settlement = settlement_of(plant)
  (
    shown(plant).award_year.saving,
    Money(settlement.short_of_minimum),
    Money(settlement.final_award),
  )
}

test "an idea that's below the minimum earns nothing, and its advance is reclaimed" {
  expect outcome(grinding([year(1160)])) == (4000, 1000, 0)
  expect settlement_of(grinding([year(1160)])) == Settlement {
    short_of_minimum: 1000,
    earned: 0,
    protected: 0,
    final_award: 0,
    balance: -1200,
  }

  expect outcome(grinding([year(1160)], minimum_saving: 0)) == (4000, 0, 400)
}

test "the minimum itself is enough, and a cent less isn't" {
  expect outcome(grinding([year(1150)])) == (5000, 0, 500)
  expect outcome(grinding([year(1150.0001)])) == (4999.99, 0.01, 0)
}

test "nothing is deducted from a larger award, and the cap still applies" {
  var plant = grinding([year(1040)], minimum_saving: each(0, 5000))
  expect outcome(plant) == (16_000, 0, 1600)

  plant.scale.cap = 1500
  expect outcome(plant) == (16_000, 0, 1500)
}

test "a loss is below any minimum, but isn't short where there's none" {
  expect outcome(grinding([year(1210)])) == (-1000, 6000, 0)
  expect outcome(grinding([year(1210)], minimum_saving: 0)) == (-1000, 0, 0)
}

test "a shortfall that doesn't fit is refused" {
  largest = Money.units(Int.max_value())
  expect outcome(grinding([year(1200)], largest)) == (0, largest, 0)
  expect true_up(grinding([year(1210)], largest)) fails TooLarge {}
}

test "a team's ideas don't reach the minimum together" {
  var plant = grinding([year(1170)])
  first = plant.processes[0]
  plant.processes.push(Process {
    ..first,
    name: "cages",
    ideas: [Idea { ..first.ideas[0], name: "B" }],
  })

  statement = true_up(plant)
  expect statement.processes.map(process => process.ideas[0].award_year.saving) == [3000, 3000]
  expect statement.processes.all(process => process.ideas[0].settlement?.short_of_minimum == 2000)

  team = statement.teams[0]
  expect team.verified_saving == 6000 and team.final_award == 0
  expect team.members.map(portion => portion.balance) == [-1600, -800]
}

test "the minimum isn't scaled down for a withdrawn idea" {
  plant = grinding([first_half(560), second_half(600)], withdrawn: "2026-07-01")
  expect outcome(plant) == (4000, 1000, 0)
}

test "an idea isn't judged until it's settled" {
  expect shown(grinding([first_half(560)])).settlement is none
}

test "what's saved after the award year doesn't count toward the minimum" {
  plant = grinding([year(1160), ground("2027-01-01", "2027-12-31", 120_000, 1160)])
  expect shown(plant).verified_saving == 8000
  expect outcome(plant) == (4000, 1000, 0)
}

test "an idea that's short only for low output keeps what it would have earned at the forecast" {
  expect outcome(grinding([year(1120)])) == (8000, 0, 800)
  expect settlement_of(grinding([year(560, 60_000)])) == Settlement {
    short_of_minimum: 1000,
    earned: 0,
    protected: 800,
    final_award: 800,
    balance: -400,
  }
}

test "it keeps no more than its advance, even if it would have earned more with no minimum" {
  var plant = grinding([year(560, 60_000)])
  plant.processes[0].ideas[0].advance = 300
  expect settlement_of(plant) == Settlement {
    short_of_minimum: 1000,
    earned: 0,
    protected: 300,
    final_award: 300,
    balance: 0,
  }
}

test "an idea that would have been short at the forecast too keeps nothing" {
  expect outcome(grinding([year(575, 60_000)])) == (2500, 2500, 500)
  expect outcome(grinding([year(575.00005, 60_000)])) == (2499.99, 2500.01, 0)
  expect outcome(grinding([year(580, 60_000)])) == (2000, 3000, 0)
}

test "the missing pieces count toward the minimum as their own record's did" {
  // The year's average would come to 3,200.00 at the forecast, which earns more than the advance
  // with no minimum. The slow half's own pieces bring it to 7,809.08.
  var plant = grinding([first_half(595.07, 59_507), second_half(134.93, 15_493)])
  plant.processes[0].ideas[0].advance = 300
  expect outcome(plant) == (2000, 3000, 300)
}

test "a withdrawn idea's missing pieces are only those of its days in use" {
  // Of 59,507 pieces it makes 30,000, and saves 0.08 or 0.09 on each.
  (hours, saving, award): (Hours, Money, Money) = each((276, 2400, 0), (273, 2700, 535.56))
  plant = grinding([first_half(hours, 30_000), second_half(600)], withdrawn: "2026-07-01")
  expect outcome(plant) == (saving, 5000 - saving, award)
}

test "with no good piece, an idea keeps its days' share whatever the minimum" {
  output = [idle("2026-01-01", "2026-12-31")]
  expect outcome(grinding(output)) == (0, 5000, 1200)
  expect outcome(grinding(output, withdrawn: "2026-07-01")) == (0, 5000, 595.07)
}
