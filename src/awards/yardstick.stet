// Measures a process's records against its baseline.
import ./costing { Period, Rates }
import ./fraction { Fraction }
import ./overlap { Comparison, Cut, Effect, Turn }
import ./process { Process, Step }

// Its lists go by the steps' positions.
pub type Yardstick {
  pub readonly steps: List<Step>,
  pub readonly baseline: List<Rates>,
  change_days: List<List<Int>>,  // on which an idea came or went at the step
}

// The cut that the idea with this turn made at one step, and how much work that rests on.
pub data Measurement { turn: Int, step: Int, cut: Cut, good_pieces: Fraction, setups: Fraction }

// The process has to have passed its checks.
pub fn Yardstick.new(process: Process) -> Yardstick {
  Yardstick {
    steps: process.steps,
    baseline: Period([process.baseline], process.baseline.days()).rates(process.steps)
      else panic("a checked baseline has good pieces"),
    change_days: process.steps.map(step => process.change_days(step)),
  }
}

// Returns none if the period has no good piece, since there's then nothing to compare.
pub fn Yardstick.compare(self, period: Period) -> Comparison? {
  Comparison {
    steps: @steps,
    baseline: @baseline,
    actual: try period.rates(@steps),
    good_pieces: period.good_pieces(),
    setups: @steps.map(step => period.setups(step)),
  }
}

// Separates the ideas on just this period. Returns none if it has no good piece.
pub fn Yardstick.turns_in(self, period: Period, ideas: [Effect]) -> List<Turn>? {
  comparison = try @compare(period)
  comparison.separate(ideas).turns
}

// Measures the newest idea at each step, given the ideas' turns in the whole period. A record in
// which the step's ideas changed mixes their effects, so it isn't evidence for either.
pub fn Yardstick.measure_newest(
  self,
  period: Period,
  ideas: [Effect],
  turns: [Turn],
) -> List<Measurement> {
  var measurements = List<Measurement>()
  for step in 0..@steps.size {
    turn = ideas.find_last_where(idea => idea.cuts.has(step)) else continue
    unmixed = period.without_records_split_by(@change_days[step])
    after = unmixed.rates_at(@steps, step) else continue

    // What the earlier ideas keep goes by the records too, so it has to be for the same ones.
    before = if unmixed.record_count() == period.record_count() {
      turns[turn].before[step]
    } else {
      unmixed_turns = @turns_in(unmixed, ideas) else panic("it has good pieces")
      unmixed_turns[turn].before[step]
    }

    measurements.push(Measurement {
      turn,
      step,
      cut: Cut {
        scrap: before.scrap.minus(after.scrap),
        hours: before.hours.minus(after.hours),
        setup_hours: before.setup_hours.minus(after.setup_hours),
      },
      good_pieces: unmixed.good_pieces(),
      setups: unmixed.setups(@steps[step]),
    })
  }

  measurements
}
