// Separates ideas on drawn lines of three steps that scrap nothing, so each step's cost is its own.
import ./costing { Rates }
import ./fraction { Fraction }
import ./money { Money }
import ./overlap { Comparison, Cut, Effect }
import ./overlap_samples { savings, three_steps }

// A step takes 100 hours a piece at the baseline, and these are the hours that are taken off that.
type HoursSaved = Int where -4 <= it <= 6

const timed_baseline: List<Rates> = List.filled(3, timed(0))

fn timed(saved: Int) -> Rates {
  Rates { scrap: Fraction(0), hours: Fraction(100 - saved), setup_hours: Fraction(0) }
}

fn hours_saved(rates: Rates) -> Int { 100 - rates.hours.to_int(:half_up) }

fn timed_effect(cuts: [HoursSaved?]) -> Effect {
  var effect = Effect { cuts: Map() }
  for step, cut in cuts {
    effect.cuts[step] = Cut { scrap: Fraction(0), hours: Fraction(cut else continue) }
  }

  effect
}

// Each idea's cut at the steps that it names, and what each step really saved.
data Timed { ideas: [[HoursSaved?; 3]; 4], saved: [HoursSaved; 3] }

fn Timed.comparison(self) -> Comparison {
  Comparison {
    steps: three_steps,
    baseline: timed_baseline,
    actual: @saved.map(hours => timed(hours)),
    good_pieces: Fraction(1),
    setups: List.filled(3, Fraction(0)),
  }
}

fn Timed.effects(self) -> List<Effect> { @ideas.map(cuts => timed_effect(cuts)) }

fn Timed.savings(self) -> List<Money> { savings(@comparison(), @effects()) }

// These are in hours. `shown` is what the step saves beyond where the earlier ideas left it.
data SharedStep { cut: Int, shown: Int, kept: Int, is_tied: Bool }

// Returns the steps of the idea at this position, and those that later ideas tie to them.
fn Timed.tied_steps(self, at: Int) -> List<Int> {
  named = @ideas.map(cuts => [0, 1, 2].filter(step => cuts[step] is not none))
  var tied = copy named[at]
  for _ in 0..2 {
    for later in named[at + 1..] {
      if later.any(step => tied.has(step)) { tied += later }
    }
  }

  tied
}

// Returns how the idea at this position fares at each step that a later one names.
fn Timed.shared_steps(self, at: Int) -> List<SharedStep> {
  turns = @comparison().separate(@effects()).turns
  [0, 1, 2].filter(step => @ideas[at + 1..].any(later => later[step] is not none)).map(step => {
    before = hours_saved(turns[at].before[step])
    SharedStep {
      cut: @ideas[at][step] else 0,
      shown: @saved[step] - before,
      kept: hours_saved(turns[at + 1].before[step]) - before,
      is_tied: @tied_steps(at).has(step),
    }
  })
}

test "at each shared step, an idea keeps what the step still shows, and bears only its own harm" (
  line: Timed,
) {
  for at in 0..3 {
    for SharedStep { cut, shown, kept, .. } in line.shared_steps(at) {
      expect min(cut, max(shown, 0)) <= kept <= max(cut, 0)
    }
  }
}

test "harm that a step still shows stays with the idea that was measured to do it" (line: Timed) {
  for at in 0..3 {
    for SharedStep { cut, shown, kept, .. } in line.shared_steps(at) {
      if cut < 0 { expect kept <= max(cut, min(shown, 0)) }
    }
  }
}

test "mended harm puts no idea at a loss, and a lapsed saving is kept only if others cover it" (
  line: Timed,
) {
  for at, saving in line.savings()[..3] {
    shared_steps = line.shared_steps(at)
    if saving < 0 {
      expect shared_steps.all(step => step.kept >= min(step.shown, 0))
    }

    if shared_steps.any(step => step.kept > max(step.shown, 0)) {
      tied = shared_steps.filter(step => step.is_tied)
      expect tied.sum(step => step.kept) <= tied.sum(step => step.shown)
    }
  }
}

test "no idea is credited with a saving while no step does better than its baseline" (
  drawn: Timed,
) {
  var line = drawn
  for edit hours in line.saved { hours = min(hours, 0) }
  expect line.savings().all(saving => saving <= 0)
}

test "an idea that only moves cost between an earlier one's steps takes none of its saving" (
  cuts: [HoursSaved; 3],
  saved: [HoursSaved; 3],
) {
  ideas = [timed_effect(cuts.map(cut => some(cut))), timed_effect([0, 0, 0])]
  first = savings(Timed { ideas: [[none; 3]; 4], saved }.comparison(), ideas)[0]
  (measured, shown) = (cuts.sum(cut => Int(cut)), saved.sum(hours => Int(hours)))
  if 0 < measured <= shown { expect first == Money(measured) }
}

test "a small change at one step makes only a small change in every credit" (line: Timed) {
  before = line.savings()
  for step in 0..3 {
    // This is worth 0.01. Each earlier idea's turn can pass it on to a later one more than once.
    var nudged = line.comparison()
    nudged.actual[step].hours = nudged.actual[step].hours.minus(Fraction(1, 100))
    for at, saving in savings(nudged, line.effects()) {
      expect (saving - before[at]).units.abs() <= 8
    }
  }
}
