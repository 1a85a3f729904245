// What an idea keeps at the steps that it shares with later ideas. The numbers are those of
// "Sharing a step" in NOTES.md. Whatever is marked "For speed" follows no rule, and only skips some
// work.
part of overlap

// One idea's turn, at steps that later ideas changed too. Its lists of steps are upstream first.
type Sharing {
  line: read Comparison,
  idea: read Effect,
  later: [Effect],
  cost_before: read Fraction,
  shared_steps: List<Int>,
  tied_steps: List<Int>,   // those that are judged together with its own
  no_cut: List<Rates>,     // the line after its turn, if it keeps nothing at the shared steps
  whole_cut: List<Rates>,  // and if it keeps all of its cut there
}

// The line with as much of an idea's cut as each judged step shows, and where that cut is harm.
data Judged { rates: List<Rates>, harmed: List<Int> }

// Returns the rates at which an idea leaves the steps that later ideas changed too.
fn Comparison.fair_share(
  self,
  idea: Effect,
  before: [Rates],
  cost_before: Fraction,
  later: [Effect],
) -> List<Rates> {
  sharing = Sharing(self, idea, before, cost_before, later) else return copy before
  shown = sharing.bear_shown_harm()
  with_savings = sharing.keep_savings(shown)
  kept = sharing.pay_for_mended_harm(with_savings, shown.harmed)
  sharing.stay_between_bounds(kept, shown.harmed)
}

// Returns none if the idea shares no step.
fn Sharing.new(
  line: Comparison,
  idea: Effect,
  before: [Rates],
  cost_before: Fraction,
  later: [Effect],
) -> Sharing? {
  shared_steps = idea.cuts.keys().filter(step => is_changed(step, later)).sorted()
  if shared_steps.is_empty() { return none }

  Sharing {
    line,
    idea,
    later,
    cost_before,
    shared_steps,
    tied_steps: tied_steps(idea, later),
    no_cut: line.apply(idea, before, before, later),
    whole_cut: line.apply(idea, with_cuts(before, idea), before, later),
  }
}

// Returns the steps that later ideas tie to an idea's own, and those of its own that they name.
// They are judged together, or a later idea could move cost onto the earlier one's step, and be
// credited for the step it relieved.
fn tied_steps(idea: Effect, later: [Effect]) -> List<Int> {
  var steps = Set.of(idea.cuts.keys())
  loop {
    known = steps.size
    for other in later {
      if other.cuts.any((step, _) => steps.has(step)) { steps.extend(other.cuts.keys()) }
    }

    if steps.size == known {
      return steps.keys().filter(step => is_changed(step, later)).sorted()
    }
  }
}

fn Sharing.has_one_step_to_go_by(self) -> Bool { @tied_steps.size == 1 }

// 1. It bears the harm that each step still shows.
fn Sharing.bear_shown_harm(self) -> Judged {
  var harmed = List<Int>()
  rates = @judge_each_step(@steps_worth_judging(), :shortened, (step, choices) => {
    if @line.is_a_saving(choices.whole_cut.cost, choices.no_cut.cost) { harmed.push(step) }
    choices.cut_as_far_as_shown()
  })

  Judged { rates, harmed }
}

// For speed, judging stops at the last step where there could be harm. Rule 2 only needs to know
// what saving a step shows if that's the one step to go by.
fn Sharing.steps_worth_judging(self) -> [Int] {
  if @has_one_step_to_go_by() { return @shared_steps }
  last = @shared_steps.find_last_where(step => @idea.cuts[step].raises_a_rate()) else -1
  @shared_steps[..last + 1]
}

fn Cut.raises_a_rate(self) -> Bool {
  [@scrap, @hours, @setup_hours].any(part => part.is_below(Fraction(0)))
}

// 2. It keeps the savings that the figures bear out. It bears the same harm with those savings as
// without, so nothing here can move that.
fn Sharing.keep_savings(self, shown: Judged) -> List<Rates> {
  if @has_one_step_to_go_by() { return copy shown.rates }

  with_savings = with_steps(@whole_cut, shown.harmed, shown.rates)
  saving_steps = @shared_steps.filter(step => not shown.harmed.has(step))
  if saving_steps.is_empty() { return with_savings }  // For speed.

  without_savings = with_steps(@no_cut, shown.harmed, shown.rates)
  as_they_ran = with_steps(without_savings, @tied_steps, @line.actual)
  fair_cost = @line.cost(as_they_ran).at_most(@line.cost(without_savings))
  @give_up_savings(with_savings, saving_steps, fair_cost)
}

// Moves these steps toward their actual rates until the cost has risen to the fair cost. It stops
// short of that rather than give up a saving that a step still shows, or bear a later idea's harm.
// Otherwise a later idea would gain or lose by a step that it doesn't name.
fn Sharing.give_up_savings(
  self,
  take kept: List<Rates>,
  steps: [Int],
  fair_cost: Fraction,
) -> List<Rates> {
  if not @line.cost(kept).is_below(fair_cost) { return kept }  // For speed.

  var rates = kept
  for step in steps {
    actual = @line.actual[step]
    as_it_ran = @line.cost(with_step(rates, step, actual))
    without_its_cut = @line.cost(with_step(rates, step, @no_cut[step]))
    limit = fair_cost.at_most(as_it_ran).at_most(without_its_cut)
    if @line.cost(rates).is_below(limit) { rates = @line.rates_costing(limit, rates, actual, step) }
  }

  rates
}

// 3. It pays for its mended harm out of any saving that it has left.
fn Sharing.pay_for_mended_harm(self, take kept: List<Rates>, harmed: [Int]) -> List<Rates> {
  if harmed.is_empty() { return kept }  // For speed.

  if @may_only_have_moved_cost() {
    @bear_up_to(@cost_before.at_most(@line.cost(@whole_cut)), kept, harmed)
  } else {
    @bear_up_to(@cost_before, kept, harmed)
  }
}

// Later ideas that name all of its shared steps could mend its harm just by giving back its saving,
// and would take that saving if they were paid for it.
fn Sharing.may_only_have_moved_cost(self) -> Bool {
  not @has_one_step_to_go_by() and @later.all(other => {
    @shared_steps.all(step => other.cuts.has(step) == other.cuts.has(@shared_steps[0]))
  })
}

// Moves these steps back to the idea's whole cut until the cost has risen to the limit. What the
// idea bears in this way is a saving for the later ideas there.
fn Sharing.bear_up_to(self, limit: Fraction, take kept: List<Rates>, steps: [Int]) -> List<Rates> {
  movable = steps.filter(step => kept[step] != @whole_cut[step])
  if movable.is_empty() { return kept }  // For speed.
  if not @line.is_a_saving(limit, @line.cost(kept)) { return kept }

  var rates = kept
  for step in movable {
    moved = with_step(rates, step, @whole_cut[step])
    if limit.is_below(@line.cost(moved)) {
      return @line.rates_costing(limit, rates, @whole_cut[step], step)
    }

    rates = moved
  }

  rates
}

// 4. Its share stays between two bounds. The rules above don't see to that by themselves, because
// scrap makes one step's worth depend on the others, which may have moved since it was judged.
fn Sharing.stay_between_bounds(self, take kept: List<Rates>, harmed: [Int]) -> List<Rates> {
  if @is_surely_between_bounds(kept, harmed) { return kept }

  // It has no saving beyond its whole cut.
  (kept_cost, whole_cut_cost) = (@line.cost(kept), @line.cost(@whole_cut))
  if not @line.is_a_saving(kept_cost, whole_cut_cost) {
    return @bear_up_to(whole_cut_cost.at_most(@cost_before), kept, @shared_steps)
  }

  // Up to that, it keeps at least the savings that its steps show, less all of its harm.
  least =
    @judge_each_step(@shared_steps, :exact, (_, choices) => choices.shown_saving_or_all_harm())
  least_cost = @line.cost(least)
  if not @line.is_a_saving(kept_cost, least_cost) { return kept }
  if least_cost.is_below(whole_cut_cost) { copy @whole_cut } else { least }
}

// For speed. It takes several steps, and either harm or setups, to push a share out of its bounds.
fn Sharing.is_surely_between_bounds(self, kept: [Rates], harmed: [Int]) -> Bool {
  @has_one_step_to_go_by()
    or (harmed.is_empty() and @shared_steps.all(step => @line.setups[step].is_zero()))
    or kept == @whole_cut
}

// Rules 1 and 4 both judge each step by itself. They differ in what they choose where the cut is
// harm: the first bears what the step still shows, and the other bears it all.
data Choices { no_cut: Choice, whole_cut: Choice, as_it_ran: Choice }

// The cost leaves out what's the same for all of a step's choices, so it's only for comparing them.
data Choice { rates: Rates, cost: Fraction }

// That's the middle one by cost, whether the cut is a saving or harm.
fn Choices.cut_as_far_as_shown(self) -> Rates {
  var by_cost = [@no_cut, @whole_cut, @as_it_ran]
  by_cost.sort_with((a, b) => a.cost.is_below(b.cost))
  [_, middle, _] = by_cost
  middle.rates
}

fn Choices.shown_saving_or_all_harm(self) -> Rates {
  shown = if @as_it_ran.cost.is_below(@no_cut.cost) { @as_it_ran } else { @no_cut }
  if @whole_cut.cost.is_below(shown.cost) { shown.rates } else { @whole_cut.rates }
}

// Starts from no cut, and chooses the rates of each of these steps in turn. So a step is judged
// with those before it as the idea leaves them, and those after it as the idea found them.
fn Sharing.judge_each_step(
  self,
  steps: [Int],
  arithmetic: Arithmetic,
  choose: fn(Int, Choices) -> Rates,
) -> List<Rates> {
  last = steps.last() else return copy @no_cut

  // These are how many good pieces leave each step, and what one has cost on entering it.
  var leaving = List.filled(@line.steps.size, @line.good_pieces), so_far = Fraction(0)
  for at in reverse steps[0] + 1..@line.steps.size {
    leaving[at - 1] = arithmetic.carried(leaving[at].times(@no_cut[at].scrap.plus(Fraction(1))))
  }

  var rates = copy @no_cut
  for at, step in @line.steps[..last + 1] {
    if steps.has(at) {
      rates[at] = choose(at, Choices {
        no_cut: @line.choice(at, @no_cut[at], so_far, leaving[at]),
        whole_cut: @line.choice(at, @whole_cut[at], so_far, leaving[at]),
        as_it_ran: @line.choice(at, @line.actual[at], so_far, leaving[at]),
      })
    }

    so_far = arithmetic.carried(rates[at].piece_cost(step, so_far))
  }

  rates
}

// Shortened figures are quicker on a long line. They can tip an exact tie between two choices, so
// changing which kind a rule uses could move a credit.
type Arithmetic = exact | shortened

fn Arithmetic.carried(self, take figure: Fraction) -> Fraction {
  match self {
    :exact => figure
    :shortened => figure.shortened()
  }
}

fn Comparison.choice(self, at: Int, rates: Rates, so_far: Fraction, leaving: Fraction) -> Choice {
  on_pieces = rates.piece_cost(@steps[at], so_far).times(leaving)
  Choice { rates, cost: on_pieces.plus(costing.setup_cost([@steps[at]], [rates], [@setups[at]])) }
}

// Cuts are shortened, so a step that didn't change can seem to have, by far less than this a piece.
const least_saving = Fraction(1, 1_000_000_000)

fn Comparison.is_a_saving(self, cost_before: Fraction, cost_after: Fraction) -> Bool {
  least_saving.times(@good_pieces).is_below(cost_before.minus(cost_after))
}

// Moves one step toward other rates until the cost has risen to the target, which they have to
// reach.
fn Comparison.rates_costing(
  self,
  target: Fraction,
  from: [Rates],
  to: Rates,
  step: Int,
) -> List<Rates> {
  moved = with_step(from, step, to)
  (cost, moved_cost) = (@cost(from), @cost(moved))
  if target.compare(moved_cost) == 0 { return moved }
  with_step(from, step, from[step].blended(to, target.minus(cost).over(moved_cost.minus(cost))))
}

fn with_step(rates: [Rates], step: Int, changed: Rates) -> List<Rates> {
  List.filled_by(rates.size, at => if at == step { changed } else { rates[at] })
}

fn with_steps(rates: [Rates], steps: [Int], changed: [Rates]) -> List<Rates> {
  List.filled_by(rates.size, at => if steps.has(at) { changed[at] } else { rates[at] })
}

// Returns the rates if the idea makes just its own cut at each of its steps.
fn with_cuts(before: [Rates], idea: Effect) -> List<Rates> {
  List.filled_by(before.size, step => {
    cut = idea.cuts.get(step) else return before[step]
    Rates {
      scrap: lowered(before[step].scrap, cut.scrap),
      hours: lowered(before[step].hours, cut.hours),
      // Without a cut this isn't rounded, so that the number of setups can't tip a tie.
      setup_hours: if cut.setup_hours.is_zero() {
        before[step].setup_hours
      } else {
        lowered(before[step].setup_hours, cut.setup_hours)
      },
    }
  })
}

// Earlier ideas may have left less to cut than this one was expected to.
fn lowered(rate: Fraction, cut: Fraction) -> Fraction {
  if rate.is_below(cut) { Fraction(0) } else { rate.minus(cut).shortened() }
}
