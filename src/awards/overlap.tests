// Separates ideas on the sample process's two steps, in cases that are worked out by hand.
import ./costing { Period }
import ./overlap_samples { savings }
import ./process { Count, Hours, Record }
import ./samples { record, rings }

const turning = 0
const grinding = 1

fn rates_of(record: Record) -> List<Rates> {
  Period([record], record.days()).rates(rings().steps) else panic("it has good pieces")
}

const steps: List<Step> = rings().steps
const baseline: List<Rates> = rates_of(rings().baseline)

fn month(scrapped: Count = 100, turning_pace: Hours = 1, grinding_pace: Hours = 2) -> Comparison {
  Comparison {
    steps,
    baseline,
    actual: rates_of(
      record("2025-01-01", "2025-01-31", 1000, scrapped, turning_pace, grinding_pace)
    ),
    good_pieces: Fraction(1000),
    setups: [Fraction(0), Fraction(0)],
  }
}

// A cut of this many scrapped pieces for every thousand good ones.
fn scrap_cut(scrapped: Int) -> Cut { Cut { scrap: Fraction(scrapped, 1000), hours: Fraction(0) } }

fn cutting(step: Int, scrapped: Int = 0) -> Effect {
  Effect { cuts: Map.of_pairs([(step, scrap_cut(scrapped))]) }
}

test "an idea by itself gets what was measured, whatever was expected" {
  expect savings(month(scrapped: 40), [cutting(grinding, 10)]) == [240]
  expect savings(month(scrapped: 110), [cutting(grinding, 10)]) == [-40]
}

test "time that's bought with scrap isn't a saving" {
  expect savings(month(scrapped: 200, grinding_pace: 1.8), [cutting(grinding)]) == [-160]
}

test "a change at a step that no idea names is nobody's" {
  expect savings(month(scrapped: 40, turning_pace: 0.5), [cutting(grinding)]) == [240]
  expect month(scrapped: 40).separate([]).verified_saving == 0
}

test "at different steps, the overlap goes to the earlier idea" {
  both = month(scrapped: 0, turning_pace: 0.5)
  expect both.separate([cutting(turning), cutting(grinding)]).verified_saving == 900
  expect savings(both, [cutting(turning), cutting(grinding)]) == [550, 350]
  expect savings(both, [cutting(grinding), cutting(turning)]) == [400, 500]
}

test "at one step, the earlier idea keeps its cut as far as the step bears it out" {
  ideas = [cutting(grinding, 30), cutting(grinding, 99)]
  expect savings(month(scrapped: 20), ideas) == [120, 200]
  expect savings(month(scrapped: 90), ideas) == [40, 0]
  expect savings(month(scrapped: 150), ideas) == [0, -200]
}

test "an idea that did harm keeps its own loss, and undoing that is no saving" {
  ideas = [cutting(grinding, -30), cutting(grinding)]
  expect savings(month(scrapped: 150), ideas) == [-120, -80]
  expect savings(month(scrapped: 110), ideas) == [-40, 0]
  expect savings(month(scrapped: 90), ideas) == [0, 40]
}

test "an idea can't keep more scrap than was left to cut" {
  ideas = [cutting(grinding, 80), cutting(grinding, 80), cutting(grinding)]
  expect savings(month(scrapped: 0, grinding_pace: 1), ideas) == [320, 80, 1000]
}

test "nor can it keep more machine time than was left" {
  // The first two each expect to cut 80% of the grinding time, and then the step takes none.
  faster = Effect {
    cuts: Map.of_pairs([(grinding, Cut { scrap: Fraction(0), hours: Fraction(16, 1000) })]),
  }

  expect savings(month(scrapped: 0, grinding_pace: 0), [faster, faster, cutting(grinding)])
    == [1760, 440, 200]
}

test "a later idea that moves cost onto an earlier one's step doesn't take its saving" {
  // Turning faster saves time, but brings back some of the scrap that the first idea had cut.
  faster = Effect { cuts: Map.of_pairs([(turning, scrap_cut(0)), (grinding, scrap_cut(0))]) }
  expect savings(month(scrapped: 50, turning_pace: 0.8), [cutting(grinding, 100), faster])
    == [400, 10]
  expect savings(month(scrapped: 80, turning_pace: 0.8), [cutting(grinding, 100), faster])
    == [296, 0]
}

test "an idea that bought its saving with scrap goes on paying for it" {
  faster = Effect { cuts: Map.of_pairs([(turning, scrap_cut(0)), (grinding, scrap_cut(-50))]) }
  expect savings(month(scrapped: 0, turning_pace: 0.8), [faster, cutting(grinding)]) == [30, 570]
}

test "an idea gives up no more at a step than the step lost, scrap and time together" {
  // Grinding's scrap is back, but it runs faster, so it's only 70.00 worse. Turning is 550.00
  // worse.
  both = Effect { cuts: Map.of_pairs([(turning, scrap_cut(0)), (grinding, scrap_cut(0))]) }
  ideas = [cutting(grinding, 100), both, cutting(grinding)]
  expect savings(month(turning_pace: 1.5, grinding_pace: 1.7), ideas) == [330, -550, 0]
}

fn cutting_both(turning_cut: Cut, grinding_cut: Cut) -> Effect {
  Effect { cuts: Map.of_pairs([(turning, turning_cut), (grinding, grinding_cut)]) }
}

// A cut of this many hours for every thousand pieces that enter.
fn time_cut(hours: Int) -> Cut { Cut { scrap: Fraction(0), hours: Fraction(hours, 1000) } }

test "an idea that lost its cut at both steps leaves the harm at the one that did it" {
  // The first idea saved 110.00 at each step. Grinding is back at its baseline.
  ideas = [cutting_both(time_cut(1), time_cut(1)), cutting(turning), cutting(grinding)]
  expect savings(month(turning_pace: 1.3), ideas) == [0, -330, 0]
}

test "a cut in scrap that's lost to slower running doesn't swell a later saving upstream" {
  // Nothing is scrapped, but grinding is 600.00 worse than at its baseline.
  ideas = [cutting_both(time_cut(0), scrap_cut(100)), cutting(turning), cutting(grinding)]
  expect savings(month(scrapped: 0, turning_pace: 0.5, grinding_pace: 3), ideas) == [0, 500, -600]
}

test "an idea that keeps its cut at one step goes on bearing its own harm at the other" {
  // The first idea lost 110.00 at turning, to save 440.00 at grinding.
  ideas = [cutting_both(time_cut(-1), time_cut(4)), cutting(turning), cutting(grinding)]
  expect savings(month(turning_pace: 1.6, grinding_pace: 1.6), ideas) == [330, -550, 0]
  expect savings(month(turning_pace: 1.6, grinding_pace: 1.8), ideas) == [110, -550, 0]
  expect savings(month(turning_pace: 1, grinding_pace: 1.6), ideas) == [330, 110, 0]
}

// Each step makes one setup, which takes 20 hours at the baseline. These are the hours taken off.
fn with_setups(take month: Comparison, turning_saved: Int, grinding_saved: Int) -> Comparison {
  month.actual[turning].setup_hours = Fraction(20 - turning_saved)
  month.actual[grinding].setup_hours = Fraction(20 - grinding_saved)
  Comparison { ..month, baseline: baseline_with_setups, setups: [Fraction(1), Fraction(1)] }
}

const baseline_with_setups: List<Rates> =
  baseline.map(rates => Rates { ..rates, setup_hours: Fraction(20) })

fn Cut.and_setups(self, hours: Fraction) -> Cut { Cut { ..self, setup_hours: hours } }

test "an idea gives up its cut in setup time only at the step that lost it" {
  // The first idea saved 300.00 at each step.
  cut = time_cut(0).and_setups(Fraction(3))
  ideas = [cutting_both(cut, cut), cutting(turning), cutting(grinding)]
  expect savings(with_setups(month(), 3, 1), ideas) == [400, 0, 0]
  expect savings(with_setups(month(), -5, 3), ideas) == [300, -500, 0]

  // As with machine time, the steps that it ties together make up for one another.
  expect savings(with_setups(month(), 4, 1), ideas) == [500, 100, -100]
}

test "undoing an idea's harm isn't a saving, even if no one step seems to have done it" {
  // Beside its own scrap, the idea's faster turning seems to pay for its slower setups there. In
  // the second of these, its faster setups at grinding seem to pay for that scrap too.
  at_turning = time_cut(5).and_setups(Fraction(-7))
  at_grinding = scrap_cut(-400).and_setups(Fraction(each(0, 145), 10))
  ideas = [cutting_both(at_turning, at_grinding), cutting(turning), cutting(grinding)]
  expect savings(with_setups(month(), 0, 0), ideas) == [0, 0, 0]
}

test "harm that swamps a cut in setup time doesn't cost an idea what its next step still shows" {
  // Turning is 1,100.00 slower, and the scrap is back. Only grinding's setups still save 300.00.
  first = cutting_both(time_cut(0).and_setups(Fraction(5)), scrap_cut(100).and_setups(Fraction(3)))
  ideas = [first, cutting(turning), cutting(grinding)]
  expect savings(with_setups(month(turning_pace: 2), 5, 3), ideas) == [300, -600, 0]
}

// If they grew with each idea, a process with hundreds of ideas would take minutes.
test "the rates that ideas hand on stay short, however many there are" {
  cut = Cut { scrap: Fraction(1, 7000).shortened(), hours: Fraction(1, 70_000).shortened() }
  ideas = List.filled(200, Effect { cuts: Map.of_pairs([(grinding, cut)]) })
  for turn in month(scrapped: 0, grinding_pace: 1).separate(ideas).turns[1..] {
    Rates { scrap, hours, .. } = turn.before[grinding]
    expect scrap == scrap.shortened() and hours == hours.shortened()
  }
}
