// A small process for the tests, with figures that are easy to follow by hand. A piece takes 1.00
// of steel, 1.00 of turning and 2.00 of grinding, and grinding scraps one piece for every ten good
// ones. So at the baseline, a good piece costs 4.40.
import time { Date }
import ./plant { Plant }
import ./process { Count, Forecast, Hours, Idea, Process, Record, Step, Usage }
import ./scale { Band, Scale }
import ./settlement { Settlement }
import ./statement { IdeaStatement }
import ./team { Member, Team }

pub fn date(text: Str) -> Date { Date.read(text) else panic("{text} isn't a date") }

// Returns the date that's this many days after the start, which is day 0.
pub fn day(start: Str, number: Int) -> Date {
  date(start).plus_days(number) else panic("it's near {start}")
}

pub fn settled(idea: IdeaStatement) -> Settlement {
  idea.settlement else panic("the records cover its year")
}

// Its scale pays a fifth of every saving.
pub fn plant_with(process: Process) -> Plant {
  Plant {
    scale: Scale { bands: [Band { above: 0, percent: 20 }] },
    teams: [
      Team { name: "days", members: [Member { name: "Ann", shares: 2 }, Member { name: "Bo" }] },
      Team { name: "nights", members: [Member { name: "Cy" }] },
    ],
    processes: [process],
  }
}

pub fn rings(output: [Record] = [], ideas: [Idea] = []) -> Process {
  Process {
    name: "rings",
    steps: [
      Step { name: "turning", material_price: 1, machine_hour_price: 100 },
      Step { name: "grinding", machine_hour_price: 100 },
    ],
    baseline: record("2024-01-01", "2024-12-31"),
    output: copy output,
    ideas: copy ideas,
  }
}

// The paces are in hours for each hundred pieces that enter a step. The defaults are the baseline.
pub fn record(
  from: Str,
  to: Str,
  good: Count = 1000,
  scrapped: Count = 100,
  turning_pace: Hours = 1,
  grinding_pace: Hours = 2,
) -> Record {
  pieces = good + scrapped
  Record {
    from: date(from),
    to: date(to),
    good_pieces: good,
    steps: Map.of_pairs([
      ("turning", Usage { scrapped: 0, machine_hours: (turning_pace * pieces).div(100, :down) }),
      ("grinding", Usage { scrapped, machine_hours: (grinding_pace * pieces).div(100, :down) }),
    ]),
  }
}

pub fn with_setups(take record: Record, step: Str, setups: Count?, setup_hours: Hours?) -> Record {
  record.steps[step] = Usage { ..record.steps[step], setups, setup_hours }
  record
}

pub fn idle(from: Str, to: Str) -> Record {
  Record { from: date(from), to: date(to), good_pieces: 0 }
}

pub fn idea(
  name: Str,
  step: Str,
  adopted: Str,
  withdrawn: Str? = none,
  forecast: Forecast = Forecast {},
) -> Idea {
  Idea {
    name,
    team: "days",
    changes: Map.of_pairs([(Text(step), forecast)]),
    adopted: date(adopted),
    withdrawn: withdrawn.map(text => date(text)),
    forecast_pieces: 1000,
    advance: 0,
  }
}
