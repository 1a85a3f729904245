// What's known about how far an idea cuts the rates of the steps that it changed.
import ./fraction { Fraction }
import ./overlap { Cut, Effect }
import ./process { Idea, Percent }
import ./yardstick { Measurement, Yardstick }

pub type Evidence {
  pub readonly effect: Effect,
  measured_pieces: Map<Int, Fraction> = Map(),  // how many good pieces each step's cut rests on
  measured_setups: Map<Int, Fraction> = Map(),  // and how many setups its setup part does
}

// At first, there's only the idea's forecast to go by.
pub fn Evidence.new(idea: Idea, yardstick: Yardstick) -> Evidence {
  var cuts = Map<Int, Cut>()
  for at, step in yardstick.steps {
    forecast = idea.changes.get(step.name) else continue
    baseline = yardstick.baseline[at]
    cuts[at] = Cut {
      scrap: percent_of(baseline.scrap, forecast.scrap_cut_percent),
      hours: percent_of(baseline.hours, forecast.time_cut_percent),
      setup_hours: percent_of(baseline.setup_hours, forecast.setup_cut_percent),
    }
  }

  Evidence { effect: Effect { cuts } }
}

// Returns true once the idea's cut in scrap and machine time has been measured at this step.
pub fn Evidence.is_measured_at(self, step: Int) -> Bool { @measured_pieces.has(step) }

// Adds a measurement of the idea's cut at one of its steps. The first replaces the forecast, and
// later ones are averaged with it by their pieces. The setup part goes by setups instead, so
// without one it stays as it was.
pub fn Evidence.observe(edit self, measured: Measurement) {
  edit cut = @effect.cuts.get(measured.step) else panic("the idea changed this step")
  weight = add_weight(edit @measured_pieces, measured.step, measured.good_pieces)
  cut.scrap = cut.scrap.moved_toward(measured.cut.scrap, weight)
  cut.hours = cut.hours.moved_toward(measured.cut.hours, weight)
  if measured.setups.is_zero() { return }

  setup_weight = add_weight(edit @measured_setups, measured.step, measured.setups)
  cut.setup_hours = cut.setup_hours.moved_toward(measured.cut.setup_hours, setup_weight)
}

// Adds to a step's count, and returns what part of the new count that is.
fn add_weight(edit counts: Map<Int, Fraction>, step: Int, more: Fraction) -> Fraction {
  edit count = counts.get_or_insert(step, Fraction(0))
  count = count.plus(more)
  more.over(count)
}

fn percent_of(rate: Fraction, percent: Percent) -> Fraction {
  rate.times(Fraction(percent.units, 100_00))
}
