// Explains why a process's actual cost differs from its baseline's, so that people can see what was
// left out of the verified saving. No award depends on it.
import json { Json }
import ./costing { Period }
import ./fraction { Fraction }
import ./money { Money }
import ./process { Process }

// The first five add up to the last. Each change is positive if it raised the cost.
pub data Reconciliation is Json {
  baseline_cost: Money,  // for as many days as the output records cover
  volume: Money,
  material_prices: Money,
  ideas: Money,
  other: Money,  // at steps or on days that no idea covers, and any cents left by rounding
  actual_cost: Money,
}

// Returns none if the process has no output records. It has to have passed its checks.
pub fn reconcile(process: Process, verified_saving: Money) -> Reconciliation? {
  claim if succeeds and result is some(it) {
    it.baseline_cost + it.volume + it.material_prices + it.ideas + it.other == it.actual_cost
      and it.ideas == -verified_saving
  }

  days = try process.recorded_days()
  output = Period(process.output, days)
  baseline = Period([process.baseline], process.baseline.days())
  baseline_spending = baseline.spending(process.steps, :baseline)

  // Each of these costs differs from the one before in one respect.
  for_same_days =
    baseline_spending.times(Fraction(days.count(), process.baseline.days().count())).to_money()
  for_same_pieces =
    baseline_spending.times(output.good_pieces()).over(baseline.good_pieces()).to_money()
  with_ideas = money.subtract(for_same_pieces, verified_saving)
  at_baseline_prices = output.spending(process.steps, :baseline).to_money()
  actual_cost = output.spending(process.steps, :actual).to_money()

  Reconciliation {
    baseline_cost: for_same_days,
    volume: money.subtract(for_same_pieces, for_same_days),
    ideas: money.subtract(with_ideas, for_same_pieces),
    other: money.subtract(at_baseline_prices, with_ideas),
    material_prices: money.subtract(actual_cost, at_baseline_prices),
    actual_cost,
  }
}
