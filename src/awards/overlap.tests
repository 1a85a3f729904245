import ./costing { Period }
import ./process { Count, Hours, Record }
import ./samples { record, rings }

const turning = 0
const grinding = 1

fn rates_of(record: Record) -> List<Rates> {
  Period([record], record.days()).rates(rings().steps) else panic("it has good pieces")
}

const steps: List<Step> = rings().steps
const baseline: List<Rates> = rates_of(rings().baseline)

fn month(scrapped: Count = 100, turning_pace: Hours = 1, grinding_pace: Hours = 2) -> Comparison {
  Comparison {
    steps,
    baseline,
    actual: rates_of(
      record("2025-01-01", "2025-01-31", 1000, scrapped, turning_pace, grinding_pace)
    ),
    good_pieces: Fraction(1000),
    setups: [Fraction(0), Fraction(0)],
  }
}

// A cut of this many scrapped pieces for every thousand good ones.
fn scrap_cut(scrapped: Int) -> Cut { Cut { scrap: Fraction(scrapped, 1000), hours: Fraction(0) } }

fn cutting(step: Int, scrapped: Int = 0) -> Effect {
  Effect { cuts: Map.of_pairs([(step, scrap_cut(scrapped))]) }
}

fn savings(comparison: Comparison, ideas: [Effect]) -> List<Money> {
  comparison.separate(ideas).turns.map(turn => turn.saving)
}

test "an idea by itself gets what was measured, whatever was expected" {
  expect savings(month(scrapped: 40), [cutting(grinding, 10)]) == [240]
  expect savings(month(scrapped: 110), [cutting(grinding, 10)]) == [-40]
}

test "time that's bought with scrap isn't a saving" {
  expect savings(month(scrapped: 200, grinding_pace: 1.8), [cutting(grinding)]) == [-160]
}

test "a change at a step that no idea names is nobody's" {
  expect savings(month(scrapped: 40, turning_pace: 0.5), [cutting(grinding)]) == [240]
  expect month(scrapped: 40).separate([]).verified_saving == 0
}

test "at different steps, the overlap goes to the earlier idea" {
  both = month(scrapped: 0, turning_pace: 0.5)
  expect both.separate([cutting(turning), cutting(grinding)]).verified_saving == 900
  expect savings(both, [cutting(turning), cutting(grinding)]) == [550, 350]
  expect savings(both, [cutting(grinding), cutting(turning)]) == [400, 500]
}

test "at one step, the earlier idea keeps its cut as far as the step bears it out" {
  ideas = [cutting(grinding, 30), cutting(grinding, 99)]
  expect savings(month(scrapped: 20), ideas) == [120, 200]
  expect savings(month(scrapped: 90), ideas) == [40, 0]
  expect savings(month(scrapped: 150), ideas) == [0, -200]
}

test "an idea that did harm keeps its own loss, and undoing that is no saving" {
  ideas = [cutting(grinding, -30), cutting(grinding)]
  expect savings(month(scrapped: 150), ideas) == [-120, -80]
  expect savings(month(scrapped: 110), ideas) == [-40, 0]
  expect savings(month(scrapped: 90), ideas) == [0, 40]
}

test "an idea can't keep more scrap than was left to cut" {
  ideas = [cutting(grinding, 80), cutting(grinding, 80), cutting(grinding)]
  expect savings(month(scrapped: 0, grinding_pace: 1), ideas) == [320, 80, 1000]
}

test "nor can it keep more machine time than was left" {
  // The first two each expect to cut 80% of the grinding time, and then the step takes none.
  faster = Effect {
    cuts: Map.of_pairs([(grinding, Cut { scrap: Fraction(0), hours: Fraction(16, 1000) })]),
  }

  expect savings(month(scrapped: 0, grinding_pace: 0), [faster, faster, cutting(grinding)])
    == [1760, 440, 200]
}

test "a later idea that moves cost onto an earlier one's step doesn't take its saving" {
  // Turning faster saves time, but brings back some of the scrap that the first idea had cut.
  faster = Effect { cuts: Map.of_pairs([(turning, scrap_cut(0)), (grinding, scrap_cut(0))]) }
  expect savings(month(scrapped: 50, turning_pace: 0.8), [cutting(grinding, 100), faster])
    == [400, 10]
  expect savings(month(scrapped: 80, turning_pace: 0.8), [cutting(grinding, 100), faster])
    == [296, 0]
}

test "an idea that bought its saving with scrap goes on paying for it" {
  faster = Effect { cuts: Map.of_pairs([(turning, scrap_cut(0)), (grinding, scrap_cut(-50))]) }
  expect savings(month(scrapped: 0, turning_pace: 0.8), [faster, cutting(grinding)]) == [30, 570]
}

test "an idea gives up no more at a step than the step lost, scrap and time together" {
  // Grinding's scrap is back, but it runs faster, so it's only 70.00 worse. Turning is 550.00
  // worse.
  both = Effect { cuts: Map.of_pairs([(turning, scrap_cut(0)), (grinding, scrap_cut(0))]) }
  ideas = [cutting(grinding, 100), both, cutting(grinding)]
  expect savings(month(turning_pace: 1.5, grinding_pace: 1.7), ideas) == [330, -550, 0]
}

fn cutting_both(turning_cut: Cut, grinding_cut: Cut) -> Effect {
  Effect { cuts: Map.of_pairs([(turning, turning_cut), (grinding, grinding_cut)]) }
}

// A cut of this many hours for every thousand pieces that enter.
fn time_cut(hours: Int) -> Cut { Cut { scrap: Fraction(0), hours: Fraction(hours, 1000) } }

test "an idea that lost its cut at both steps leaves the harm at the one that did it" {
  // The first idea saved 110.00 at each step. Grinding is back at its baseline.
  ideas = [cutting_both(time_cut(1), time_cut(1)), cutting(turning), cutting(grinding)]
  expect savings(month(turning_pace: 1.3), ideas) == [0, -330, 0]
}

test "a cut in scrap that's lost to slower running doesn't swell a later saving upstream" {
  // Nothing is scrapped, but grinding is 600.00 worse than at its baseline.
  ideas = [cutting_both(time_cut(0), scrap_cut(100)), cutting(turning), cutting(grinding)]
  expect savings(month(scrapped: 0, turning_pace: 0.5, grinding_pace: 3), ideas) == [0, 500, -600]
}

test "an idea that keeps its cut at one step goes on bearing its own harm at the other" {
  // The first idea lost 110.00 at turning, to save 440.00 at grinding.
  ideas = [cutting_both(time_cut(-1), time_cut(4)), cutting(turning), cutting(grinding)]
  expect savings(month(turning_pace: 1.6, grinding_pace: 1.6), ideas) == [330, -550, 0]
  expect savings(month(turning_pace: 1.6, grinding_pace: 1.8), ideas) == [110, -550, 0]
  expect savings(month(turning_pace: 1, grinding_pace: 1.6), ideas) == [330, 110, 0]
}

// Each step makes one setup, which takes 20 hours at the baseline. These are the hours taken off.
fn with_setups(take month: Comparison, turning_saved: Int, grinding_saved: Int) -> Comparison {
  month.actual[turning].setup_hours = Fraction(20 - turning_saved)
  month.actual[grinding].setup_hours = Fraction(20 - grinding_saved)
  Comparison { ..month, baseline: baseline_with_setups, setups: [Fraction(1), Fraction(1)] }
}

const baseline_with_setups: List<Rates> =
  baseline.map(rates => Rates { ..rates, setup_hours: Fraction(20) })

fn Cut.and_setups(self, hours: Fraction) -> Cut { Cut { ..self, setup_hours: hours } }

test "an idea gives up its cut in setup time only at the step that lost it" {
  // The first idea saved 300.00 at each step.
  cut = time_cut(0).and_setups(Fraction(3))
  ideas = [cutting_both(cut, cut), cutting(turning), cutting(grinding)]
  expect savings(with_setups(month(), 3, 1), ideas) == [400, 0, 0]
  expect savings(with_setups(month(), -5, 3), ideas) == [300, -500, 0]

  // As with machine time, the steps that it ties together make up for one another.
  expect savings(with_setups(month(), 4, 1), ideas) == [500, 100, -100]
}

test "undoing an idea's harm isn't a saving, even if no one step seems to have done it" {
  // Beside its own scrap, the idea's faster turning seems to pay for its slower setups there. In
  // the second of these, its faster setups at grinding seem to pay for that scrap too.
  at_turning = time_cut(5).and_setups(Fraction(-7))
  at_grinding = scrap_cut(-400).and_setups(Fraction(each(0, 145), 10))
  ideas = [cutting_both(at_turning, at_grinding), cutting(turning), cutting(grinding)]
  expect savings(with_setups(month(), 0, 0), ideas) == [0, 0, 0]
}

test "harm that swamps a cut in setup time doesn't cost an idea what its next step still shows" {
  // Turning is 1,100.00 slower, and the scrap is back. Only grinding's setups still save 300.00.
  first = cutting_both(time_cut(0).and_setups(Fraction(5)), scrap_cut(100).and_setups(Fraction(3)))
  ideas = [first, cutting(turning), cutting(grinding)]
  expect savings(with_setups(month(turning_pace: 2), 5, 3), ideas) == [300, -600, 0]
}

// If they grew with each idea, a process with hundreds of ideas would take minutes.
test "the rates that ideas hand on stay short, however many there are" {
  cut = Cut { scrap: Fraction(1, 7000).shortened(), hours: Fraction(1, 70_000).shortened() }
  ideas = List.filled(200, Effect { cuts: Map.of_pairs([(grinding, cut)]) })
  for turn in month(scrapped: 0, grinding_pace: 1).separate(ideas).turns[1..] {
    Rates { scrap, hours, .. } = turn.before[grinding]
    expect scrap == scrap.shortened() and hours == hours.shortened()
  }
}

// The rest draw a line of three steps that scraps nothing, so that each step's cost is its own. A
// step takes 100 hours a piece at the baseline, and these are the hours that are taken off that.
type HoursSaved = Int where -4 <= it <= 6

const timed_steps: List<Step> =
  List.filled_by(3, at => Step { name: "{at}", machine_hour_price: 1 })

const timed_baseline: List<Rates> = List.filled(3, timed(0))

fn timed(saved: Int) -> Rates {
  Rates { scrap: Fraction(0), hours: Fraction(100 - saved), setup_hours: Fraction(0) }
}

fn hours_saved(rates: Rates) -> Int { 100 - rates.hours.to_int(:half_up) }

fn timed_effect(cuts: [HoursSaved?]) -> Effect {
  var effect = Effect { cuts: Map() }
  for step, cut in cuts {
    effect.cuts[step] = Cut { scrap: Fraction(0), hours: Fraction(cut else continue) }
  }

  effect
}

// Each idea's cut at the steps that it names, and what each step really saved.
data Timed { ideas: [[HoursSaved?; 3]; 4], saved: [HoursSaved; 3] }

fn Timed.comparison(self) -> Comparison {
  Comparison {
    steps: timed_steps,
    baseline: timed_baseline,
    actual: @saved.map(hours => timed(hours)),
    good_pieces: Fraction(1),
    setups: List.filled(3, Fraction(0)),
  }
}

fn Timed.effects(self) -> List<Effect> { @ideas.map(cuts => timed_effect(cuts)) }

fn Timed.savings(self) -> List<Money> { savings(@comparison(), @effects()) }

// These are in hours. `shown` is what the step saves beyond where the earlier ideas left it.
data SharedStep { cut: Int, shown: Int, kept: Int, is_tied: Bool }

// Returns the steps of the idea at this position, and those that later ideas tie to them.
fn Timed.tied_steps(self, at: Int) -> List<Int> {
  named = @ideas.map(cuts => [0, 1, 2].filter(step => cuts[step] is not none))
  var tied = copy named[at]
  for _ in 0..2 {
    for later in named[at + 1..] {
      if later.any(step => tied.has(step)) { tied += later }
    }
  }

  tied
}

// Returns how the idea at this position fares at each step that a later one names.
fn Timed.shared_steps(self, at: Int) -> List<SharedStep> {
  turns = @comparison().separate(@effects()).turns
  [0, 1, 2].filter(step => @ideas[at + 1..].any(later => later[step] is not none)).map(step => {
    before = hours_saved(turns[at].before[step])
    SharedStep {
      cut: @ideas[at][step] else 0,
      shown: @saved[step] - before,
      kept: hours_saved(turns[at + 1].before[step]) - before,
      is_tied: @tied_steps(at).has(step),
    }
  })
}

test "at each shared step, an idea keeps what the step still shows, and bears only its own harm" (
  line: Timed,
) {
  for at in 0..3 {
    for SharedStep { cut, shown, kept, .. } in line.shared_steps(at) {
      expect min(cut, max(shown, 0)) <= kept <= max(cut, 0)
    }
  }
}

test "harm that a step still shows stays with the idea that was measured to do it" (line: Timed) {
  for at in 0..3 {
    for SharedStep { cut, shown, kept, .. } in line.shared_steps(at) {
      if cut < 0 { expect kept <= max(cut, min(shown, 0)) }
    }
  }
}

test "mended harm puts no idea at a loss, and a lapsed saving is kept only if others cover it" (
  line: Timed,
) {
  for at, saving in line.savings()[..3] {
    shared_steps = line.shared_steps(at)
    if saving < 0 {
      expect shared_steps.all(step => step.kept >= min(step.shown, 0))
    }

    if shared_steps.any(step => step.kept > max(step.shown, 0)) {
      tied = shared_steps.filter(step => step.is_tied)
      expect tied.sum(step => step.kept) <= tied.sum(step => step.shown)
    }
  }
}

test "no idea is credited with a saving while no step does better than its baseline" (
  drawn: Timed,
) {
  var line = drawn
  for edit hours in line.saved { hours = min(hours, 0) }
  expect line.savings().all(saving => saving <= 0)
}

test "an idea that only moves cost between an earlier one's steps takes none of its saving" (
  cuts: [HoursSaved; 3],
  saved: [HoursSaved; 3],
) {
  ideas = [timed_effect(cuts.map(cut => some(cut))), timed_effect([0, 0, 0])]
  first = savings(Timed { ideas: [[none; 3]; 4], saved }.comparison(), ideas)[0]
  (measured, shown) = (cuts.sum(cut => Int(cut)), saved.sum(hours => Int(hours)))
  if 0 < measured <= shown { expect first == Money(measured) }
}

test "a small change at one step makes only a small change in every credit" (line: Timed) {
  before = line.savings()
  for step in 0..3 {
    // This is worth 0.01. Each earlier idea's turn can pass it on to a later one more than once.
    var nudged = line.comparison()
    nudged.actual[step].hours = nudged.actual[step].hours.minus(Fraction(1, 100))
    for at, saving in savings(nudged, line.effects()) {
      expect (saving - before[at]).units.abs() <= 8
    }
  }
}

// These draw a line of three steps that has scrap and setups too. At the baseline, a step scraps
// half a piece for each good one, and takes 10 hours for each that enters and 40 for its one setup.
data Parts { scrap: PartSaved, hours: PartSaved, setup_hours: PartSaved }

// This is in tenths of a piece for scrap, in hours for a piece, and in fours of hours for a setup.
type PartSaved = Int where -5 <= it <= 5

const unimproved = Parts { scrap: 0, hours: 0, setup_hours: 0 }
const full_baseline: List<Rates> = List.filled(3, unimproved.rates())

fn Parts.cut(self) -> Cut {
  Cut {
    scrap: Fraction(@scrap, 10),
    hours: Fraction(@hours),
    setup_hours: Fraction(4 * @setup_hours),
  }
}

fn Parts.rates(self) -> Rates {
  Rates {
    scrap: Fraction(5 - @scrap, 10),
    hours: Fraction(10 - @hours),
    setup_hours: Fraction(40 - 4 * @setup_hours),
  }
}

// Returns what a good piece has cost after this step, given what it had cost before.
fn Parts.piece_cost(self, so_far: F64) -> F64 {
  (so_far + F64(10 - @hours)) * (1.5 - F64(@scrap) / 10.0)
}

// Returns what the step saves by itself, with the later ones at their baseline.
fn Parts.saving(self, step: Int, so_far: F64) -> F64 {
  on_a_piece = unimproved.piece_cost(so_far) - @piece_cost(so_far)
  on_a_piece * F64(1.5).powi(2 - step) + F64(4 * @setup_hours)
}

fn full_line(actual: [Parts]) -> Comparison {
  Comparison {
    steps: timed_steps,
    baseline: full_baseline,
    actual: actual.map(parts => parts.rates()),
    good_pieces: Fraction(1),
    setups: List.filled(3, Fraction(1)),
  }
}

test "with scrap and setups, the first idea keeps the sum of what its steps still show" (
  cuts: [Parts; 3],
  actual: [Parts; 3],
  later: [[Parts?; 3]; 2],
) {
  var ideas: List<Effect> = [Effect { cuts: Map() }, Effect { cuts: Map() }, Effect { cuts: Map() }]
  var least = 0.0, whole_cut = 0.0, so_far = 0.0, with_whole_cut = 0.0
  for step, cut in cuts {
    ideas[0].cuts[step] = cut.cut()
    ideas[1].cuts[step] = (later[0][step] else unimproved).cut()
    if later[1][step] is some(other) { ideas[2].cuts[step] = other.cut() }

    shown = if actual[step].saving(step, so_far) > 0.0 { actual[step] } else { unimproved }
    kept = if cut.saving(step, so_far) <= shown.saving(step, so_far) { cut } else { shown }
    least += kept.saving(step, so_far)
    so_far = kept.piece_cost(so_far)
    whole_cut += cut.saving(step, with_whole_cut)
    with_whole_cut = cut.piece_cost(with_whole_cut)
  }

  saving = F64(savings(full_line(actual), ideas)[0])
  expect min(least, whole_cut) - 0.0101 <= saving <= max(whole_cut, 0.0) + 0.0101
}

fn less(scrap: PartSaved, hours: PartSaved, setup_hours: PartSaved) -> Parts {
  Parts { scrap, hours, setup_hours }
}

// Returns the savings of an idea with these cuts, and of a later one at each step by itself.
fn followed_at_each_step(line: Comparison, cuts: [Parts]) -> List<Money> {
  var ideas: List<Effect> = [Effect { cuts: Map() }]
  for step, cut in cuts {
    ideas[0].cuts[step] = cut.cut()
    ideas.push(cutting(step))
  }

  savings(line, ideas)
}

test "bearing mended harm in scrap doesn't cost an idea what its other steps still show" {
  cuts = [less(0, 1, 0), less(1, 0, -1), less(0, 0, 1)]
  line = full_line([less(0, 0, -1), unimproved, less(0, 0, 1)])
  expect followed_at_each_step(line, cuts)[0] == 3.75
}

test "an idea whose whole cut is a loss has no saving, however its steps weigh on one another" {
  cuts = [less(3, 2, 1), less(5, -5, -4), less(2, 3, -5)]
  line = full_line([less(1, -2, 4), unimproved, less(-5, -1, 3)])
  expect followed_at_each_step(line, cuts)[0] == 0
}

test "with no setups, a line at its baseline credits nobody, whatever scrap was traded for time" (
  cuts: [Parts; 3],
) {
  line = Comparison { ..full_line([unimproved; 3]), setups: List.filled(3, Fraction(0)) }
  expect followed_at_each_step(line, cuts) == [0, 0, 0, 0]
}

// README.md gives this as a limit.
test "setups that were weighed with a cut in scrap that has lapsed can leave a small credit" {
  // With its cut at the last step, the idea's first step loses 0.10. By itself, that step saves
  // 0.50.
  cuts = [less(2, 0, -1), unimproved, less(2, 0, 0)]
  expect followed_at_each_step(full_line([unimproved; 3]), cuts) == [0.50, -0.50, 0, 0]
}
