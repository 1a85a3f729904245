// Separates the savings of ideas that were in use at the same time.
//
// The process starts at its baseline rates. In order of adoption, each idea moves the rates of the
// steps that it changed, and is credited with what that takes off the cost. So a later idea is
// measured against a process that the earlier ones have already improved.
import ./costing { Period, Rates }
import ./fraction { Fraction, rounded_difference }
import ./money { Money }
import ./process { Step }

// One period's actual rates beside the baseline's.
pub data Comparison {
  steps: [Step],
  baseline: [Rates],
  actual: List<Rates>,
  good_pieces: Fraction,
  setups: List<Fraction>,  // how many were made at each step
} where baseline.size == steps.size and actual.size == steps.size and setups.size == steps.size

// How far an idea is known to lower a step's rates. It's negative if the idea raises them.
pub data Cut { scrap: Fraction, hours: Fraction, setup_hours: Fraction = Fraction(0) }

// An idea's cut at each step that it changed, by the step's position.
pub data Effect { cuts: Map<Int, Cut> }

// What one idea saved, and the rates that the ideas before it had reached.
pub data Turn {
  saving: Money,
  unrounded_saving: Fraction,
  setup_saving: Fraction,  // the part of that which is on setups
  before: List<Rates>,
}

pub data Separation { verified_saving: Money, turns: List<Turn> }

// Returns none if the period has no good piece, since there's then nothing to compare.
pub fn compare(steps: [Step], baseline: [Rates], period: Period) -> Comparison? {
  Comparison {
    steps,
    baseline,
    actual: try period.rates(steps),
    good_pieces: period.good_pieces(),
    setups: steps.map(step => period.setups(step)),
  }
}

fn is_changed(step: Int, ideas: [Effect]) -> Bool { ideas.any(idea => idea.cuts.has(step)) }

// Returns the actual rates at the steps that these ideas changed, and the baseline's elsewhere. The
// ideas' order and their cuts play no part.
fn Comparison.verified_rates(self, ideas: [Effect]) -> List<Rates> {
  List.filled_by(@steps.size, at => if is_changed(at, ideas) { @actual[at] } else { @baseline[at] })
}

// Gives each idea its turn. They have to be in order of adoption.
pub fn Comparison.separate(self, ideas: [Effect]) -> Separation {
  claim if succeeds { result.turns.size == ideas.size }
  claim if succeeds {
    result.turns.sum(turn => turn.saving) == result.verified_saving
  }

  claim if succeeds {
    every turn in result.turns { turn.unrounded_saving.is_within_a_cent_of(turn.saving) }
  }

  baseline_cost = @cost(@baseline)
  verified_saving = saving_between(baseline_cost, @cost(@verified_rates(ideas)))

  var turns = List<Turn>(), rates = copy @baseline, cost = copy baseline_cost
  for at, idea in ideas {
    invariant turns.size == at and rates.size == @steps.size
    invariant cost == @cost(rates)
    invariant turns.sum(turn => turn.saving) == baseline_cost.to_money() - cost.to_money()
    invariant every step in 0..@steps.size {
      if not is_changed(step, ideas) {
        rates[step] == @baseline[step]
      } else if not is_changed(step, ideas[at..]) {
        rates[step] == @actual[step]
      }
    }

    later = ideas[at + 1..]
    rates_after = @apply(idea, @fair_share(idea, rates, later), rates, later)
    cost_after = @cost(rates_after)
    turns.push(Turn {
      saving: saving_between(cost, cost_after),
      unrounded_saving: unrounded_saving_between(cost, cost_after),
      setup_saving: @setup_cost(rates).minus(@setup_cost(rates_after)).shortened(),
      before: rates,
    })

    rates = rates_after
    cost = cost_after
  }

  prove rates == @verified_rates(ideas)
  Separation { verified_saving, turns }
}

// What an idea keeps at the steps that later ideas changed too.
type Share = nothing | own_cut | all_that_is_left(linked_steps: Set<Int>) | partway(List<Rates>)

// An idea keeps its own cut, as far as the linked steps bear it out between them. So it gets no
// more than they saved, and no loss but its own. That's the middle one, by cost, of its three
// choices. But it never keeps less than its own steps still show, each judged by itself.
fn Comparison.fair_share(self, idea: Effect, before: [Rates], later: [Effect]) -> Share {
  if not idea.cuts.any((step, _) => is_changed(step, later)) { return :nothing }

  linked = linked_steps(idea, later)
  choices: List<Share> = [:nothing, :own_cut, :all_that_is_left(linked)]
  var costs = choices.map(share => (share, @cost(@apply(idea, share, before, later))))
  own_cost = copy costs[1].1

  // Harm that paid for a saving at another step stays with the idea, whoever mends it later.
  if @is_a_saving(@cost(before), costs[0].1) and costs[0].1.is_below(own_cost) { return :own_cut }

  costs.sort_with((a, b) => a.1.is_below(b.1))
  (share, fair_cost) = costs[1]
  shared = linked.keys().filter(step => is_changed(step, later)).sorted()
  if share is :own_cut or shared.size == 1 { return share }

  // With several steps, that only settles the amount. The idea starts from its own cut, and gives
  // up saving only where its step doesn't show it, or harm only where it did harm. Otherwise a
  // later idea would gain or lose by a step that it doesn't name.
  own_steps = shared.filter(step => idea.cuts.has(step))
  own_cut = @apply(idea, :own_cut, before, later)
  if fair_cost.is_below(own_cost) {
    nothing = @apply(idea, :nothing, before, later)
    return :partway(@rates_costing(fair_cost, own_cut, nothing, own_steps))
  }

  kept = @give_up_saving(fair_cost, own_cut, before, own_steps)
  if own_steps.all(step => @setups[step].is_zero()) { return :partway(kept) }

  // That weighs a step's pieces against its setups with the idea's cut in scrap downstream. If it
  // then gives that cut up, it may be left with less than its steps still show.
  shown = @cuts_still_shown(@apply(idea, :nothing, before, later), own_cut, own_steps)
  if not @is_a_saving(@cost(kept), @cost(shown)) { return :partway(kept) }
  if @cost(shown).is_below(own_cost) { :own_cut } else { :partway(shown) }
}

// Starts from nothing, and gives an idea what each of its steps shows, up to its cut there. It goes
// upstream first, so what it gets at one step isn't changed by the next.
fn Comparison.cuts_still_shown(
  self,
  nothing: [Rates],
  own_cut: [Rates],
  own_steps: [Int],
) -> List<Rates> {
  var rates = copy nothing
  for step in own_steps {
    as_it_ran = with_step(rates, step, @actual[step])
    if @cost(as_it_ran).is_below(@cost(rates)) { rates = as_it_ran }
    with_its_cut = with_step(rates, step, own_cut[step])
    if not @cost(with_its_cut).is_below(@cost(rates)) { rates = with_its_cut }
  }

  rates
}

// Moves an idea's steps from its own cut toward their actual rates, upstream first. It stops short
// of the fair cost rather than give up a saving that a step still shows, or bear a later idea's
// harm.
fn Comparison.give_up_saving(
  self,
  fair_cost: Fraction,
  own_cut: [Rates],
  before: [Rates],
  own_steps: [Int],
) -> List<Rates> {
  var rates = copy own_cut
  for step in own_steps {
    as_the_step_ran = @cost(with_step(rates, step, @actual[step]))
    without_its_cut = @cost(with_step(rates, step, before[step]))
    limit = fair_cost.at_most(as_the_step_ran).at_most(without_its_cut)
    if @cost(rates).is_below(limit) { rates = @rates_costing(limit, rates, @actual, [step]) }
  }

  rates
}

// Cuts are shortened, so a step that didn't change can seem to have, by far less than this a piece.
const least_saving = Fraction(1, 1_000_000_000)

fn Comparison.is_a_saving(self, cost_before: Fraction, cost_after: Fraction) -> Bool {
  least_saving.times(@good_pieces).is_below(cost_before.minus(cost_after))
}

// Moves these steps from one set of rates to another until the cost reaches the target, which they
// have to be able to do. They have to be upstream first, since a step's cost depends on what the
// earlier ones spend. A step that leads away waits until no other leads toward the target. It can
// still be needed, because scrap downstream changes what its pieces cost, but not its setups.
fn Comparison.rates_costing(
  self,
  target: Fraction,
  from: [Rates],
  to: [Rates],
  order: [Int],
) -> List<Rates> {
  var rates = copy from, cost = @cost(from), left = copy order
  direction = target.compare(cost)
  if direction == 0 { return rates }

  while not left.is_empty() {
    costs = left.map(step => @cost(with_step(rates, step, to[step])))
    next = costs.find_where(moved_cost => moved_cost.compare(cost) == direction) else 0
    step = left.remove(next)
    moved = with_step(rates, step, to[step])
    moved_cost = costs[next]
    if target.compare(moved_cost) == 0 { return moved }
    if target.compare(moved_cost) != direction {
      part = target.minus(cost).abs().over(moved_cost.minus(cost).abs())
      return with_step(rates, step, rates[step].blended(to[step], part))
    }

    rates = moved
    cost = moved_cost
  }

  panic("these steps can reach the target")
}

fn with_step(rates: [Rates], step: Int, changed: Rates) -> List<Rates> {
  List.filled_by(rates.size, at => if at == step { changed } else { rates[at] })
}

// Returns an idea's steps, and those that later ideas tie to them. They're judged together, or a
// later idea could move cost onto the earlier one's step, and be credited for the step it relieved.
fn linked_steps(idea: Effect, later: [Effect]) -> Set<Int> {
  var steps = Set.of(idea.cuts.keys())
  loop {
    known = steps.size
    for other in later {
      if other.cuts.any((step, _) => steps.has(step)) { steps.extend(other.cuts.keys()) }
    }

    if steps.size == known { return steps }
  }
}

// Returns the rates after an idea's turn. The newest idea at a step takes it to its actual rates.
fn Comparison.apply(
  self,
  idea: Effect,
  share: Share,
  before: [Rates],
  later: [Effect],
) -> List<Rates> {
  require before.size == @steps.size

  claim result.size == @steps.size
  claim every step in 0..@steps.size {
    if not is_changed(step, later) {
      result[step] == if idea.cuts.has(step) { @actual[step] } else { before[step] }
    }
  }

  List.filled_by(@steps.size, step => {
    if not is_changed(step, later) {
      return if idea.cuts.has(step) { @actual[step] } else { before[step] }
    }

    match share {
      :own_cut if idea.cuts.get(step) is some(cut) => Rates {
        scrap: lowered(before[step].scrap, cut.scrap),
        hours: lowered(before[step].hours, cut.hours),
        // Without a cut this isn't rounded, so that the number of setups can't tip a tie.
        setup_hours: if cut.setup_hours.is_zero() {
          before[step].setup_hours
        } else {
          lowered(before[step].setup_hours, cut.setup_hours)
        },
      }
      :all_that_is_left(linked) if linked.has(step) => @actual[step]
      :partway(rates) => rates[step]
      else => before[step]
    }
  })
}

// Earlier ideas may have left less to cut than this one was expected to.
fn lowered(rate: Fraction, cut: Fraction) -> Fraction {
  if rate.is_below(cut) { Fraction(0) } else { rate.minus(cut).shortened() }
}

// The costs are rounded, and not their difference, so that a chain of savings adds up to the cent.
fn saving_between(cost_before: Fraction, cost_after: Fraction) -> Money {
  money.subtract(cost_before.to_money(), cost_after.to_money())
}

fn unrounded_saving_between(cost_before: Fraction, cost_after: Fraction) -> Fraction {
  claim if saving_between(cost_before, cost_after) returns saving {
    result.is_within_a_cent_of(saving)
  } by {
    if cost_before.to_money() returns before and cost_after.to_money() returns after {
      rounded_difference(
        cost_before,
        cost_after,
        cost_before.minus(cost_after),
        result,
        before.units,
        after.units,
      )
    }
  }

  cost_before.minus(cost_after).shortened()
}

fn Comparison.cost(self, rates: [Rates]) -> Fraction {
  on_pieces = costing.cost(@steps, rates, @good_pieces)
  on_setups = @setup_cost(rates)
  if on_setups.is_zero() { on_pieces } else { on_pieces.plus(on_setups) }
}

fn Comparison.setup_cost(self, rates: [Rates]) -> Fraction {
  costing.setup_cost(@steps, rates, @setups)
}
