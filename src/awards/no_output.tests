// What a team keeps of its advance when no good piece was made while its idea was in use.
import ./money { Amount, Money }
import ./plant { true_up }
import ./process { Count, Idea, Record, Usage }
import ./samples { idea, idle, plant_with, record, rings }

// It names grinding, and is adopted on the first day of 2025.
fn dresser(withdrawn: Str? = none) -> Idea {
  Idea {
    ..idea("dresser", "grinding", "2025-01-01", withdrawn),
    forecast_pieces: 12_000,
    advance: 500,
  }
}

// Returns the idea's final award and its balance.
fn outcome(idea: Idea, output: [Record], cap: Amount? = none) -> (Money, Money) {
  var plant = plant_with(rings(output, [idea]))
  plant.scale.cap = cap
  team = true_up(plant).teams[0]
  (Money(team.final_award), team.balance)
}

fn scrapped_at_turning(from: Str, to: Str) -> Record {
  var lot = record(from, to, good: 0, scrapped: 0)
  lot.steps["turning"] = Usage { scrapped: 1000, machine_hours: 10 }
  lot
}

fn rest_of_the_year() -> Record { record("2025-02-01", "2025-12-31", 11_000, 1100) }

test "an idea that ruined every piece keeps nothing, just as with one good piece" {
  good: Count = each(0, 1)
  cap: Amount? = each(none, 100)
  output = [record("2025-01-01", "2025-01-31", good, 1000), rest_of_the_year()]
  expect outcome(dresser("2025-02-01"), output, cap) == (0, -500)
}

test "an idea that's withdrawn after an idle month keeps that month's share" {
  output = [idle("2025-01-01", "2025-01-31"), rest_of_the_year()]
  expect outcome(dresser("2025-02-01"), output) == (42.47, -457.53)
}

test "a lot that was ruined at a step which the idea doesn't name counts as idle" {
  output = [scrapped_at_turning("2025-01-01", "2025-01-31"), rest_of_the_year()]
  expect outcome(dresser("2025-02-01"), output) == (42.47, -457.53)
}

test "an idea that stays in use through an idle year keeps its whole advance, up to the cap" {
  output = [idle("2025-01-01", "2025-12-31")]
  expect outcome(dresser(), output) == (500, 0)
  expect outcome(dresser(), output, cap: 100) == (100, -400)
}
