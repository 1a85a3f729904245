import ./money { Amount }
import ./process { Count, Idea, Process, Record }
import ./samples { idea, idle, plant_with, record, rings }
import ./settlement { Settlement }
import ./team { Portion }

// It's adopted on the first day of 2025, on a forecast of 1,000 pieces.
fn dresser(advance: Amount, withdrawn: Str? = none) -> Idea {
  Idea { ..idea("dresser", "grinding", "2025-01-01", withdrawn), advance }
}

fn settlement_of(idea: Idea, output: [Record]) -> Settlement? {
  true_up(plant_with(rings(output, [idea]))).processes[0].ideas[0].settlement
}

test "each team gets its savings, its final award and its members' portions" {
  insert = Idea { ..idea("insert", "turning", "2025-01-01"), team: "nights", advance: 120 }
  output = [record("2025-01-01", "2025-12-31", scrapped: 0, turning_pace: 0.5)]
  [days, nights] = true_up(plant_with(rings(output, [dresser(50), insert]))).teams
    else panic("there are two teams")

  expect days == TeamStatement {
    name: "days",
    verified_saving: 400,
    advance: 50,
    final_award: 80,
    balance: 30,
    members: [
      Portion { member: "Ann", final_award: 53.33, balance: 20 },
      Portion { member: "Bo", final_award: 26.67, balance: 10 },
    ],
    open_ideas: [],
  }

  expect nights.verified_saving == 500
  expect nights.members == [Portion { member: "Cy", final_award: 100, balance: -20 }]
}

test "a team's balance nets its settled ideas on every process" {
  output = [record("2025-01-01", "2025-12-31", scrapped: 0)]
  var plant = plant_with(rings(output, [dresser(50)]))
  others = [Idea { ..dresser(120), name: "coolant" }, idea("insert", "turning", "2025-07-01")]
  plant.processes.push(Process { ..rings(output, others), name: "cages" })
  team = true_up(plant).teams[0]
  expect (team.verified_saving, team.advance, team.final_award, team.balance)
    == (800, 170, 160, -10)
  expect team.open_ideas == ["insert"]
}

test "nothing is paid or reclaimed until the records reach the end of the award year" {
  output = [record("2025-01-01", "2025-12-30", scrapped: 0)]
  team = true_up(plant_with(rings(output, [dresser(50)]))).teams[0]
  expect team.open_ideas == ["dresser"]
  expect team.verified_saving == 400
  expect team.final_award == 0 and team.balance == 0

  expect settlement_of(dresser(50), []) is none
  expect settlement_of(dresser(50), output + [idle("2025-12-31", "2025-12-31")])?.balance == 30
}

test "only the first year's saving earns an award" {
  output = [record("2025-01-01", "2026-12-31", good: 2000, scrapped: 0)]
  team = true_up(plant_with(rings(output, [dresser(50)]))).teams[0]
  expect team.verified_saving == 800
  expect team.final_award == 80
}

test "an idea that works keeps its whole advance at any lower output" {
  // At the forecast output, it earns exactly its advance. Its adoption splits the record.
  good: Count = each(0..=2000)
  output = [record("2024-12-31", "2026-12-30", good, scrapped: 0)]
  var process = rings(output, [dresser(80)])
  process.baseline = record("2023-01-01", "2023-12-31")
  expect true_up(plant_with(process)).teams[0].balance == 0
}

test "a saving that has to be scaled up a long way is rounded in the team's favor" {
  // The record saves 1.00 on three pieces. The idea is in use for one, of a forecast 3,000,000.
  var first_days = record("2025-01-01", "2025-01-03", good: 3, scrapped: 0)
  first_days.steps["grinding"].machine_hours = 0.062
  brief = Idea { ..dresser(200_000, "2025-01-02"), forecast_pieces: 365 * 3_000_000 }
  output = [first_days, idle("2025-01-04", "2025-12-31")]
  shown = true_up(plant_with(rings(output, [brief]))).processes[0].ideas[0]
  expect shown.award_year.precise_saving == 0.333334
  expect shown.settlement?.balance == 0
}

test "an idea that saves nothing keeps not a cent, however little the plant made" {
  good: Count = each(10, 500, 1000)
  expect settlement_of(dresser(80), [record("2025-01-01", "2025-12-31", good, good / 10)])?.balance
    == -80
}

test "a withdrawal isn't mistaken for low output" {
  // It's in use for a fifth of the year.
  withdrawn = dresser(80, "2025-03-15")
  expect settlement_of(withdrawn, [record("2025-01-01", "2025-12-31", scrapped: 0)])
    == Settlement { earned: 16, protected: 0, final_award: 16, balance: -64 }
  expect settlement_of(withdrawn, [record("2025-01-01", "2025-12-31", good: 500, scrapped: 0)])
    == Settlement { earned: 8, protected: 8, final_award: 16, balance: -64 }
  expect settlement_of(dresser(80, "2025-01-01"), [idle("2025-01-01", "2025-12-31")])?.balance
    == -80
}

test "the award year of a leap day ends on the 27th of February" {
  plant = plant_with(rings([], [idea("dresser", "grinding", "2028-02-29")]))
  expect "{true_up(plant).processes[0].ideas[0].award_year_ends}" == "2029-02-27"
}

test "nobody is listed twice, and every idea has a team" {
  plant = plant_with(rings([], [dresser(0)]))
  expect true_up(Plant { ..plant, teams: [] }) fails Problem { reason: :unknown_team, .. }

  var repeated = copy plant
  match each(0..5) {
    0 => repeated.teams[1].name = "Days "
    1 => repeated.teams[0].members[1].name = "ann"
    2 => repeated.processes.push(rings())
    3 => repeated.processes.push(Process { ..plant.processes[0], name: "cages" })
    else => repeated.processes[0].ideas.push(dresser(0))
  }

  expect true_up(repeated) fails Problem { reason: :repeated_name, .. }
}

test "figures that don't fit are refused" {
  output = [record("2025-01-01", "2025-12-31", good: 1_000_000_000)]
  var process = rings(output, [dresser(0)])
  process.steps[0].material_price = 1_000_000_000
  expect true_up(plant_with(process)) fails TooLarge {}
}
