// What's known about how far an idea cuts the rates of the steps that it changed.
import ./costing { Rates }
import ./fraction { Fraction }
import ./overlap { Cut, Effect }
import ./process { Idea, Percent, Step }

pub type Evidence {
  pub readonly effect: Effect,
  measured_pieces: Map<Int, Fraction> = Map(),  // how many good pieces each step's cut rests on
  measured_setups: Map<Int, Fraction> = Map(),  // and how many setups its setup part does
}

// At first, there's only the idea's forecast to go by.
pub fn Evidence.new(idea: Idea, steps: [Step], baseline: [Rates]) -> Evidence {
  var cuts = Map<Int, Cut>()
  for at, step in steps {
    forecast = idea.changes.get(step.name) else continue
    cuts[at] = Cut {
      scrap: percent_of(baseline[at].scrap, forecast.scrap_cut_percent),
      hours: percent_of(baseline[at].hours, forecast.time_cut_percent),
      setup_hours: percent_of(baseline[at].setup_hours, forecast.setup_cut_percent),
    }
  }

  Evidence { effect: Effect { cuts } }
}

// Returns true once the idea's cut in scrap and machine time has been measured at this step.
pub fn Evidence.is_measured_at(self, step: Int) -> Bool { @measured_pieces.has(step) }

// Adds a measurement of the idea's cut at one of its steps. The first replaces the forecast, and
// later ones are averaged with it by their pieces. The setup part goes by setups instead, so
// without one it stays as it was.
pub fn Evidence.observe(
  edit self,
  step: Int,
  before: Rates,
  after: Rates,
  pieces: Fraction,
  setups: Fraction,
) {
  edit cut = @effect.cuts.get(step) else panic("the idea changed this step")
  weight = add_weight(edit @measured_pieces, step, pieces)
  cut.scrap = cut.scrap.moved_toward(before.scrap.minus(after.scrap), weight)
  cut.hours = cut.hours.moved_toward(before.hours.minus(after.hours), weight)
  if setups.is_zero() { return }

  setup_weight = add_weight(edit @measured_setups, step, setups)
  cut.setup_hours =
    cut.setup_hours.moved_toward(before.setup_hours.minus(after.setup_hours), setup_weight)
}

// Adds to a step's count, and returns what part of the new count that is.
fn add_weight(edit counts: Map<Int, Fraction>, step: Int, more: Fraction) -> Fraction {
  edit count = counts.get_or_insert(step, Fraction(0))
  count = count.plus(more)
  more.over(count)
}

fn percent_of(rate: Fraction, percent: Percent) -> Fraction {
  rate.times(Fraction(percent.units, 100_00))
}
