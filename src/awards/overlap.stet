// Separates the savings of ideas that were in use at the same time.
//
// The process starts at its baseline rates. In order of adoption, each idea moves the rates of the
// steps that it changed, and is credited with what that takes off the cost. So a later idea is
// measured against a process that the earlier ones have already improved.
import ./costing { Period, Rates }
import ./fraction { Fraction, rounded_difference }
import ./money { Money }
import ./process { Step }

// One period's actual rates beside the baseline's.
pub data Comparison {
  steps: [Step],
  baseline: [Rates],
  actual: List<Rates>,
  good_pieces: Fraction,
  setups: List<Fraction>,  // how many were made at each step
} where baseline.size == steps.size and actual.size == steps.size and setups.size == steps.size

// How far an idea is known to lower a step's rates. It's negative if the idea raises them.
pub data Cut { scrap: Fraction, hours: Fraction, setup_hours: Fraction = Fraction(0) }

fn Cut.raises_a_rate(self) -> Bool {
  [@scrap, @hours, @setup_hours].any(part => part.is_below(Fraction(0)))
}

// An idea's cut at each step that it changed, by the step's position.
pub data Effect { cuts: Map<Int, Cut> }

// What one idea saved, and the rates that the ideas before it had reached.
pub data Turn {
  saving: Money,
  unrounded_saving: Fraction,
  setup_saving: Fraction,  // the part of that which is on setups
  before: List<Rates>,
}

pub data Separation { verified_saving: Money, turns: List<Turn> }

// Returns none if the period has no good piece, since there's then nothing to compare.
pub fn compare(steps: [Step], baseline: [Rates], period: Period) -> Comparison? {
  Comparison {
    steps,
    baseline,
    actual: try period.rates(steps),
    good_pieces: period.good_pieces(),
    setups: steps.map(step => period.setups(step)),
  }
}

pub fn is_changed(step: Int, ideas: [Effect]) -> Bool { ideas.any(idea => idea.cuts.has(step)) }

fn have_the_same_ideas(steps: [Int], ideas: [Effect]) -> Bool {
  ideas.all(idea => steps.all(step => idea.cuts.has(step) == idea.cuts.has(steps[0])))
}

// Returns the actual rates at the steps that these ideas changed, and the baseline's elsewhere. The
// ideas' order and their cuts play no part.
fn Comparison.verified_rates(self, ideas: [Effect]) -> List<Rates> {
  List.filled_by(@steps.size, at => if is_changed(at, ideas) { @actual[at] } else { @baseline[at] })
}

// Gives each idea its turn. They have to be in order of adoption.
pub fn Comparison.separate(self, ideas: [Effect]) -> Separation {
  claim if succeeds { result.turns.size == ideas.size }
  claim if succeeds {
    result.turns.sum(turn => turn.saving) == result.verified_saving
  }

  claim if succeeds {
    every turn in result.turns { turn.unrounded_saving.is_within_a_cent_of(turn.saving) }
  }

  baseline_cost = @cost(@baseline)
  verified_saving = saving_between(baseline_cost, @cost(@verified_rates(ideas)))

  var turns = List<Turn>(), rates = copy @baseline, cost = copy baseline_cost
  for at, idea in ideas {
    invariant turns.size == at and rates.size == @steps.size
    invariant cost == @cost(rates)
    invariant turns.sum(turn => turn.saving) == baseline_cost.to_money() - cost.to_money()
    invariant every step in 0..@steps.size {
      if not is_changed(step, ideas) {
        rates[step] == @baseline[step]
      } else if not is_changed(step, ideas[at..]) {
        rates[step] == @actual[step]
      }
    }

    later = ideas[at + 1..]
    rates_after = @apply(idea, @fair_share(idea, rates, cost, later), rates, later)
    cost_after = @cost(rates_after)
    turns.push(Turn {
      saving: saving_between(cost, cost_after),
      unrounded_saving: unrounded_saving_between(cost, cost_after),
      setup_saving: @setup_cost(rates).minus(@setup_cost(rates_after)).shortened(),
      before: rates,
    })

    rates = rates_after
    cost = cost_after
  }

  prove rates == @verified_rates(ideas)
  Separation { verified_saving, turns }
}

// Returns the rates at which an idea leaves the steps that later ideas changed too. It bears the
// harm that they still show, keeps the savings that the figures bear out, and then pays for its
// mended harm out of whatever it has left.
fn Comparison.fair_share(
  self,
  idea: Effect,
  before: [Rates],
  cost_before: Fraction,
  later: [Effect],
) -> List<Rates> {
  own_steps = idea.cuts.keys().filter(step => is_changed(step, later)).sorted()
  if own_steps.is_empty() { return copy before }

  nothing = @apply(idea, before, before, later)
  own_cut = @apply(idea, with_cuts(before, idea), before, later)

  // With only one step to go by, it keeps just what that shows.
  linked = linked_steps(idea, later).keys()
  if linked.count(step => is_changed(step, later)) == 1 {
    (shown, harmed) = @judge_each_step(nothing, own_cut, own_steps)
    return @bear_up_to(cost_before, shown, own_cut, harmed)
  }

  // Judging is slow, so it stops at the last step where there could be harm.
  last = own_steps.find_last_where(step => idea.cuts[step].raises_a_rate()) else -1
  (shown, harmed) = @judge_each_step(nothing, own_cut, own_steps[..last + 1])
  with_savings = @keep_savings(
    with_steps(nothing, harmed, shown),
    with_steps(own_cut, harmed, shown),
    linked,
    own_steps.filter(step => not harmed.has(step)),
  )

  // Ideas that name all of its steps could mend its harm just by giving back its saving, and would
  // take that saving if they were paid for it. So they're paid only for what's above its whole cut.
  limit = if not harmed.is_empty() and have_the_same_ideas(own_steps, later) {
    cost_before.at_most(@cost(own_cut))
  } else {
    cost_before
  }

  kept = @bear_up_to(limit, with_savings, own_cut, harmed)
  if harmed.is_empty() and own_steps.all(step => @setups[step].is_zero()) { return kept }
  @within_bounds(kept, nothing, own_cut, cost_before, own_steps)
}

// Scrap makes one step's worth depend on the others, which may have moved since it was judged. This
// sees that an idea isn't left with a saving above its whole cut, or with less than its steps show.
fn Comparison.within_bounds(
  self,
  take kept: List<Rates>,
  nothing: [Rates],
  own_cut: [Rates],
  cost_before: Fraction,
  own_steps: [Int],
) -> List<Rates> {
  if kept == own_cut { return kept }

  (kept_cost, own_cost) = (@cost(kept), @cost(own_cut))
  if not @is_a_saving(kept_cost, own_cost) {
    return @bear_up_to(own_cost.at_most(cost_before), kept, own_cut, own_steps)
  }

  least = @least_kept(nothing, own_cut, own_steps)
  least_cost = @cost(least)
  if not @is_a_saving(kept_cost, least_cost) { return kept }
  if least_cost.is_below(own_cost) { copy own_cut } else { least }
}

// Starts from nothing, and gives an idea as much of its cut as each of these steps shows by itself,
// whether that's a saving or harm. That's the middle one, by cost, of its three choices there. Also
// returns the steps at which its cut is harm.
fn Comparison.judge_each_step(
  self,
  nothing: [Rates],
  own_cut: [Rates],
  own_steps: [Int],
) -> (List<Rates>, List<Int>) {
  last = own_steps.last() else return (copy nothing, [])

  // Costing the whole line for each choice would be slow, so this counts only what the step
  // changes.
  var leaving = List.filled(@steps.size, @good_pieces)
  for at in reverse own_steps[0] + 1..@steps.size {
    leaving[at - 1] = leaving[at].times(nothing[at].scrap.plus(Fraction(1))).shortened()
  }

  var rates = copy nothing, harmed = List<Int>(), so_far = Fraction(0)
  for at, step in @steps[..last + 1] {
    if own_steps.has(at) {
      var choices = [nothing[at], own_cut[at], @actual[at]].map(choice => {
        on_setups = costing.setup_cost([step], [choice], [@setups[at]])
        (choice, choice.piece_cost(step, so_far).times(leaving[at]).plus(on_setups))
      })

      if @is_a_saving(choices[1].1, choices[0].1) { harmed.push(at) }
      choices.sort_with((a, b) => a.1.is_below(b.1))
      rates[at] = choices[1].0
    }

    so_far = rates[at].piece_cost(step, so_far).shortened()
  }

  (rates, harmed)
}

// An idea keeps its savings at these steps as far as the linked steps bear them out between them.
// It bears the same harm with those savings as without, so nothing here can move that.
fn Comparison.keep_savings(
  self,
  without_savings: [Rates],
  with_savings: [Rates],
  linked: [Int],
  steps: [Int],
) -> List<Rates> {
  if steps.is_empty() { return copy without_savings }

  fair_cost = @cost(with_steps(without_savings, linked, @actual)).at_most(@cost(without_savings))
  if not @cost(with_savings).is_below(fair_cost) { return copy with_savings }

  // That only settles the amount. The idea gives up saving only where its step doesn't show it.
  // Otherwise a later idea would gain or lose by a step that it doesn't name.
  @give_up_saving(fair_cost, with_savings, without_savings, steps)
}

// Moves these steps back to an idea's own cut, upstream first, until the cost has risen to the
// limit. What the idea bears in this way is a saving for the later ideas there.
fn Comparison.bear_up_to(
  self,
  limit: Fraction,
  kept: [Rates],
  own_cut: [Rates],
  steps: [Int],
) -> List<Rates> {
  var rates = copy kept
  mended = steps.filter(step => kept[step] != own_cut[step])
  if mended.is_empty() or not @is_a_saving(limit, @cost(kept)) { return rates }

  for step in mended {
    moved = with_step(rates, step, own_cut[step])
    if limit.is_below(@cost(moved)) { return @rates_costing(limit, rates, own_cut[step], step) }
    rates = moved
  }

  rates
}

// Starts from nothing, and gives an idea all of its harm, and the saving that each of its steps
// shows, up to its cut there. It goes upstream first, so what it gets at one step isn't changed by
// the next.
fn Comparison.least_kept(
  self,
  nothing: [Rates],
  own_cut: [Rates],
  own_steps: [Int],
) -> List<Rates> {
  var rates = copy nothing, cost = @cost(nothing)
  for step in own_steps {
    as_it_ran = @cost(with_step(rates, step, @actual[step]))
    with_its_cut = @cost(with_step(rates, step, own_cut[step]))
    if as_it_ran.is_below(cost) { (rates[step], cost) = (@actual[step], as_it_ran) }
    if not with_its_cut.is_below(cost) { (rates[step], cost) = (own_cut[step], with_its_cut) }
  }

  rates
}

// Moves an idea's steps from its own cut toward their actual rates, upstream first. It stops short
// of the fair cost rather than give up a saving that a step still shows, or bear a later idea's
// harm.
fn Comparison.give_up_saving(
  self,
  fair_cost: Fraction,
  own_cut: [Rates],
  before: [Rates],
  own_steps: [Int],
) -> List<Rates> {
  var rates = copy own_cut
  for step in own_steps {
    as_the_step_ran = @cost(with_step(rates, step, @actual[step]))
    without_its_cut = @cost(with_step(rates, step, before[step]))
    limit = fair_cost.at_most(as_the_step_ran).at_most(without_its_cut)
    if @cost(rates).is_below(limit) { rates = @rates_costing(limit, rates, @actual[step], step) }
  }

  rates
}

// Cuts are shortened, so a step that didn't change can seem to have, by far less than this a piece.
const least_saving = Fraction(1, 1_000_000_000)

fn Comparison.is_a_saving(self, cost_before: Fraction, cost_after: Fraction) -> Bool {
  least_saving.times(@good_pieces).is_below(cost_before.minus(cost_after))
}

// Moves one step toward other rates until the cost has risen to the target, which they have to
// reach.
fn Comparison.rates_costing(
  self,
  target: Fraction,
  from: [Rates],
  to: Rates,
  step: Int,
) -> List<Rates> {
  moved = with_step(from, step, to)
  (cost, moved_cost) = (@cost(from), @cost(moved))
  if target.compare(moved_cost) == 0 { return moved }
  with_step(from, step, from[step].blended(to, target.minus(cost).over(moved_cost.minus(cost))))
}

fn with_step(rates: [Rates], step: Int, changed: Rates) -> List<Rates> {
  List.filled_by(rates.size, at => if at == step { changed } else { rates[at] })
}

fn with_steps(rates: [Rates], steps: [Int], changed: [Rates]) -> List<Rates> {
  List.filled_by(rates.size, at => if steps.has(at) { changed[at] } else { rates[at] })
}

// Returns an idea's steps, and those that later ideas tie to them. They're judged together, or a
// later idea could move cost onto the earlier one's step, and be credited for the step it relieved.
fn linked_steps(idea: Effect, later: [Effect]) -> Set<Int> {
  var steps = Set.of(idea.cuts.keys())
  loop {
    known = steps.size
    for other in later {
      if other.cuts.any((step, _) => steps.has(step)) { steps.extend(other.cuts.keys()) }
    }

    if steps.size == known { return steps }
  }
}

// Returns the rates after an idea's turn, given its share of the steps that later ideas changed.
// The newest idea at a step takes it to its actual rates.
fn Comparison.apply(
  self,
  idea: Effect,
  share: [Rates],
  before: [Rates],
  later: [Effect],
) -> List<Rates> {
  require before.size == @steps.size

  claim result.size == @steps.size
  claim every step in 0..@steps.size {
    if not is_changed(step, later) {
      result[step] == if idea.cuts.has(step) { @actual[step] } else { before[step] }
    }
  }

  List.filled_by(@steps.size, step => {
    if is_changed(step, later) { return share[step] }
    if idea.cuts.has(step) { @actual[step] } else { before[step] }
  })
}

// Returns the rates if the idea makes just its own cut at each of its steps.
fn with_cuts(before: [Rates], idea: Effect) -> List<Rates> {
  List.filled_by(before.size, step => {
    cut = idea.cuts.get(step) else return before[step]
    Rates {
      scrap: lowered(before[step].scrap, cut.scrap),
      hours: lowered(before[step].hours, cut.hours),
      // Without a cut this isn't rounded, so that the number of setups can't tip a tie.
      setup_hours: if cut.setup_hours.is_zero() {
        before[step].setup_hours
      } else {
        lowered(before[step].setup_hours, cut.setup_hours)
      },
    }
  })
}

// Earlier ideas may have left less to cut than this one was expected to.
fn lowered(rate: Fraction, cut: Fraction) -> Fraction {
  if rate.is_below(cut) { Fraction(0) } else { rate.minus(cut).shortened() }
}

// The costs are rounded, and not their difference, so that a chain of savings adds up to the cent.
fn saving_between(cost_before: Fraction, cost_after: Fraction) -> Money {
  money.subtract(cost_before.to_money(), cost_after.to_money())
}

fn unrounded_saving_between(cost_before: Fraction, cost_after: Fraction) -> Fraction {
  claim if saving_between(cost_before, cost_after) returns saving {
    result.is_within_a_cent_of(saving)
  } by {
    if cost_before.to_money() returns before and cost_after.to_money() returns after {
      rounded_difference(
        cost_before,
        cost_after,
        cost_before.minus(cost_after),
        result,
        before.units,
        after.units,
      )
    }
  }

  cost_before.minus(cost_after).shortened()
}

fn Comparison.cost(self, rates: [Rates]) -> Fraction {
  on_pieces = costing.cost(@steps, rates, @good_pieces)
  on_setups = @setup_cost(rates)
  if on_setups.is_zero() { on_pieces } else { on_pieces.plus(on_setups) }
}

fn Comparison.setup_cost(self, rates: [Rates]) -> Fraction {
  costing.setup_cost(@steps, rates, @setups)
}
