// Separates the savings of ideas that were in use at the same time.
//
// The process starts at its baseline rates. In order of adoption, each idea moves the rates of the
// steps that it changed, and is credited with what that takes off the cost. So a later idea is
// measured against a process that the earlier ones have already improved.
part fair_share

import ./costing { Rates }
import ./fraction { Fraction, rounded_difference }
import ./money { Money }
import ./process { Step }
import ./saving { PreciseSaving }

// One period's actual rates beside the baseline's.
pub data Comparison {
  steps: [Step],
  baseline: [Rates],
  actual: List<Rates>,
  good_pieces: Fraction,
  setups: List<Fraction>,  // how many were made at each step
} where baseline.size == steps.size and actual.size == steps.size and setups.size == steps.size

// How far an idea is known to lower a step's rates. It's negative if the idea raises them.
pub data Cut { scrap: Fraction, hours: Fraction, setup_hours: Fraction = Fraction(0) }

// An idea's cut at each step that it changed, by the step's position.
pub data Effect { cuts: Map<Int, Cut> }

// What one idea saved, and the rates that the ideas before it had reached.
pub data Turn { saving: Money, precise: PreciseSaving, before: List<Rates> }

pub data Separation { verified_saving: Money, turns: List<Turn> }

pub fn is_changed(step: Int, ideas: [Effect]) -> Bool { ideas.any(idea => idea.cuts.has(step)) }

// Returns the actual rates at the steps that these ideas changed, and the baseline's elsewhere. The
// ideas' order and their cuts play no part.
fn Comparison.verified_rates(self, ideas: [Effect]) -> List<Rates> {
  List.filled_by(@steps.size, at => if is_changed(at, ideas) { @actual[at] } else { @baseline[at] })
}

// Gives each idea its turn. They have to be in order of adoption.
pub fn Comparison.separate(self, ideas: [Effect]) -> Separation {
  claim if succeeds { result.turns.size == ideas.size }
  claim if succeeds {
    result.turns.sum(turn => turn.saving) == result.verified_saving
  }

  claim if succeeds {
    every turn in result.turns { turn.precise.in_all.is_within_a_cent_of(turn.saving) }
  }

  baseline_cost = @cost(@baseline)
  verified_saving = saving_between(baseline_cost, @cost(@verified_rates(ideas)))

  var turns = List<Turn>(), rates = copy @baseline, cost = copy baseline_cost
  for at, idea in ideas {
    invariant turns.size == at and rates.size == @steps.size
    invariant cost == @cost(rates)
    invariant turns.sum(turn => turn.saving) == baseline_cost.to_money() - cost.to_money()
    invariant every step in 0..@steps.size {
      if not is_changed(step, ideas) {
        rates[step] == @baseline[step]
      } else if not is_changed(step, ideas[at..]) {
        rates[step] == @actual[step]
      }
    }

    later = ideas[at + 1..]
    rates_after = @apply(idea, @fair_share(idea, rates, cost, later), rates, later)
    cost_after = @cost(rates_after)
    turns.push(Turn {
      saving: saving_between(cost, cost_after),
      precise: PreciseSaving {
        in_all: precise_saving_between(cost, cost_after),
        on_setups: @setup_cost(rates).minus(@setup_cost(rates_after)).shortened(),
      },
      before: rates,
    })

    rates = rates_after
    cost = cost_after
  }

  prove rates == @verified_rates(ideas)
  Separation { verified_saving, turns }
}

// Returns the rates after an idea's turn, given its share of the steps that later ideas changed.
// The newest idea at a step takes it to its actual rates.
fn Comparison.apply(
  self,
  idea: Effect,
  share: [Rates],
  before: [Rates],
  later: [Effect],
) -> List<Rates> {
  require before.size == @steps.size

  claim result.size == @steps.size
  claim every step in 0..@steps.size {
    if not is_changed(step, later) {
      result[step] == if idea.cuts.has(step) { @actual[step] } else { before[step] }
    }
  }

  List.filled_by(@steps.size, step => {
    if is_changed(step, later) { return share[step] }
    if idea.cuts.has(step) { @actual[step] } else { before[step] }
  })
}

// The costs are rounded, and not their difference, so that a chain of savings adds up to the cent.
fn saving_between(cost_before: Fraction, cost_after: Fraction) -> Money {
  money.subtract(cost_before.to_money(), cost_after.to_money())
}

fn precise_saving_between(cost_before: Fraction, cost_after: Fraction) -> Fraction {
  claim if saving_between(cost_before, cost_after) returns saving {
    result.is_within_a_cent_of(saving)
  } by {
    if cost_before.to_money() returns before and cost_after.to_money() returns after {
      rounded_difference(
        cost_before,
        cost_after,
        cost_before.minus(cost_after),
        result,
        before.units,
        after.units,
      )
    }
  }

  cost_before.minus(cost_after).shortened()
}

fn Comparison.cost(self, rates: [Rates]) -> Fraction {
  on_pieces = costing.cost(@steps, rates, @good_pieces)
  on_setups = @setup_cost(rates)
  if on_setups.is_zero() { on_pieces } else { on_pieces.plus(on_setups) }
}

fn Comparison.setup_cost(self, rates: [Rates]) -> Fraction {
  costing.setup_cost(@steps, rates, @setups)
}
