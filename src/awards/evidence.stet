// What's known about how far an idea cuts the rates of the steps that it changed.
import ./costing { Rates }
import ./fraction { Fraction }
import ./overlap { Cut, Effect }
import ./process { Idea, Percent, Step }

pub type Evidence {
  pub readonly effect: Effect,
  measured_pieces: Map<Int, Fraction> = Map(),  // how many good pieces each step's cut rests on
}

// At first, there's only the idea's forecast to go by.
pub fn Evidence.new(idea: Idea, steps: [Step], baseline: [Rates]) -> Evidence {
  var cuts = Map<Int, Cut>()
  for at, step in steps {
    forecast = idea.changes.get(step.name) else continue
    cuts[at] = Cut {
      scrap: percent_of(baseline[at].scrap, forecast.scrap_cut_percent),
      hours: percent_of(baseline[at].hours, forecast.time_cut_percent),
    }
  }

  Evidence { effect: Effect { cuts } }
}

// Adds a measurement of the idea's cut at one of its steps. The first replaces the forecast, and
// later ones are averaged with it by their pieces.
pub fn Evidence.observe(edit self, step: Int, before: Rates, after: Rates, pieces: Fraction) {
  edit cut = @effect.cuts.get(step) else panic("the idea changed this step")
  edit measured = @measured_pieces.get_or_insert(step, Fraction(0))
  measured = measured.plus(pieces)
  weight = pieces.over(measured)
  cut.scrap = cut.scrap.moved_toward(before.scrap.minus(after.scrap), weight)
  cut.hours = cut.hours.moved_toward(before.hours.minus(after.hours), weight)
}

fn percent_of(rate: Fraction, percent: Percent) -> Fraction {
  rate.times(Fraction(percent.units, 100_00))
}
