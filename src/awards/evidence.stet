// What's known about how far an idea cuts the rates of the steps that it changed.
import ./costing { Rates }
import ./fraction { Fraction }
import ./overlap { Cut, Effect }
import ./process { Idea, Percent, Step }

pub type Evidence { pub readonly effect: Effect }

// At first, there's only the idea's forecast to go by.
pub fn Evidence.new(idea: Idea, steps: [Step], baseline: [Rates]) -> Evidence {
  var cuts = Map<Int, Cut>()
  for at, step in steps {
    forecast = idea.changes.get(step.name) else continue
    cuts[at] = Cut {
      scrap: percent_of(baseline[at].scrap, forecast.scrap_cut_percent),
      hours: percent_of(baseline[at].hours, forecast.time_cut_percent),
    }
  }

  Evidence { effect: Effect { cuts } }
}

fn percent_of(rate: Fraction, percent: Percent) -> Fraction {
  rate.times(Fraction(percent.units, 100_00))
}
