// Explains why a process's actual cost differs from its baseline's, so that people can see what was
// left out of the verified saving. No award depends on it.
import json { Json }
import ./costing { Period, setup_cost }
import ./fraction { Fraction }
import ./money { Money }
import ./process { Process }

// The first six add up to the last. Each change is positive if it raised the cost.
pub data Reconciliation is Json {
  baseline_cost: Money,  // for as many days as the output records cover
  volume: Money,         // with the baseline's setups for each good piece
  lot_sizes: Money = 0,  // the setups beyond that number, or short of it, at the baseline's hours
  material_prices: Money,
  ideas: Money,
  other: Money,  // at steps or on days that no idea covers, and any cents left by rounding
  actual_cost: Money,
}

// Returns none if the process has no output records. It has to have passed its checks.
pub fn reconcile(process: Process, verified_saving: Money) -> Reconciliation? {
  claim if succeeds and result is some(it) {
    it.baseline_cost + it.volume + it.lot_sizes + it.material_prices + it.ideas + it.other
        == it.actual_cost
      and it.ideas == -verified_saving
  }

  days = try process.recorded_days()
  output = Period(process.output, days)
  baseline = Period([process.baseline], process.baseline.days())
  baseline_spending = baseline.spending(process.steps, :baseline)
  baseline_rates = baseline.rates(process.steps) else panic("a checked baseline has good pieces")
  growth = output.good_pieces().over(baseline.good_pieces())
  extra_setups =
    process.steps.map(step => output.setups(step).minus(baseline.setups(step).times(growth)))

  // Each of these costs differs from the one before in one respect.
  for_same_days =
    baseline_spending.times(Fraction(days.count(), process.baseline.days().count())).to_money()
  scaled_up = baseline_spending.times(growth)
  for_same_pieces = scaled_up.to_money()
  for_same_setups =
    scaled_up.plus(setup_cost(process.steps, baseline_rates, extra_setups)).to_money()
  with_ideas = money.subtract(for_same_setups, verified_saving)
  at_baseline_prices = output.spending(process.steps, :baseline).to_money()
  actual_cost = output.spending(process.steps, :actual).to_money()

  Reconciliation {
    baseline_cost: for_same_days,
    volume: money.subtract(for_same_pieces, for_same_days),
    lot_sizes: money.subtract(for_same_setups, for_same_pieces),
    ideas: money.subtract(with_ideas, for_same_setups),
    other: money.subtract(at_baseline_prices, with_ideas),
    material_prices: money.subtract(actual_cost, at_baseline_prices),
    actual_cost,
  }
}
