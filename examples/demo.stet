// Calls the library directly, for one idea that halved the scrap at one step.
import time { Date }
import /src/awards/plant { Plant, true_up }
import /src/awards/process { Count, Forecast, Idea, Process, Record, Step, Usage }
import /src/awards/scale { Band, Scale }
import /src/awards/team { Member, Team }

fn year_of_grinding(year: Int, good_pieces: Count, scrapped: Count) -> Record {
  Record {
    from: Date { year, month: 1, day: 1 },
    to: Date { year, month: 12, day: 31 },
    good_pieces,
    steps: Map.of_pairs([("grinding", Usage { scrapped, machine_hours: 0 })]),
  }
}

fn main() {
  dresser = Idea {
    name: "Dress the wheel more often",
    team: "Day shift",
    changes: Map.of_pairs([("grinding", Forecast { scrap_cut_percent: 50 })]),
    adopted: Date { year: 2025, month: 1, day: 1 },
    forecast_pieces: 100_000,
    advance: 400,
  }

  rings = Process {
    name: "Outer rings",
    steps: [Step { name: "grinding", material_price: 2 }],
    baseline: year_of_grinding(2024, good_pieces: 100_000, scrapped: 4000),
    output: [year_of_grinding(2025, good_pieces: 75_000, scrapped: 1500)],
    ideas: [dresser],
  }

  statement = true_up(Plant {
    scale: Scale { bands: [Band { above: 0, percent: 20 }] },
    teams: [Team { name: "Day shift", members: [Member { name: "Ana" }, Member { name: "Bert" }] }],
    processes: [rings],
  })

  for portion in statement.teams[0].members {
    Console.print("{portion.member}: award {portion.final_award}, balance {portion.balance}")
  }
}
