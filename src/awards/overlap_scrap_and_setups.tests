// Separates ideas on lines of three steps that have scrap and setups as well as machine time.
import ./costing { Rates }
import ./fraction { Fraction }
import ./money { Money }
import ./overlap { Comparison, Cut, Effect }
import ./overlap_samples { savings, three_steps }

// At the baseline, a step scraps half a piece for each good one, and takes 10 hours for each that
// enters and 40 for its one setup.
data Parts { scrap: PartSaved, hours: PartSaved, setup_hours: PartSaved }

// This is in tenths of a piece for scrap, in hours for a piece, and in fours of hours for a setup.
type PartSaved = Int where -5 <= it <= 5

const unimproved = Parts { scrap: 0, hours: 0, setup_hours: 0 }
const full_baseline: List<Rates> = List.filled(3, unimproved.rates())

fn Parts.cut(self) -> Cut {
  Cut {
    scrap: Fraction(@scrap, 10),
    hours: Fraction(@hours),
    setup_hours: Fraction(4 * @setup_hours),
  }
}

fn Parts.rates(self) -> Rates {
  Rates {
    scrap: Fraction(5 - @scrap, 10),
    hours: Fraction(10 - @hours),
    setup_hours: Fraction(40 - 4 * @setup_hours),
  }
}

// Returns what a good piece has cost after this step, given what it had cost before.
fn Parts.piece_cost(self, so_far: F64) -> F64 {
  (so_far + F64(10 - @hours)) * (1.5 - F64(@scrap) / 10.0)
}

// Returns what the step saves by itself, with the later ones at their baseline.
fn Parts.saving(self, step: Int, so_far: F64) -> F64 {
  on_a_piece = unimproved.piece_cost(so_far) - @piece_cost(so_far)
  on_a_piece * F64(1.5).powi(2 - step) + F64(4 * @setup_hours)
}

fn full_line(actual: [Parts]) -> Comparison {
  Comparison {
    steps: three_steps,
    baseline: full_baseline,
    actual: actual.map(parts => parts.rates()),
    good_pieces: Fraction(1),
    setups: List.filled(3, Fraction(1)),
  }
}

test "with scrap and setups, the first idea keeps the sum of what its steps still show" (
  cuts: [Parts; 3],
  actual: [Parts; 3],
  later: [[Parts?; 3]; 2],
) {
  var ideas: List<Effect> = [Effect { cuts: Map() }, Effect { cuts: Map() }, Effect { cuts: Map() }]
  var least = 0.0, whole_cut = 0.0, so_far = 0.0, with_whole_cut = 0.0
  for step, cut in cuts {
    ideas[0].cuts[step] = cut.cut()
    ideas[1].cuts[step] = (later[0][step] else unimproved).cut()
    if later[1][step] is some(other) { ideas[2].cuts[step] = other.cut() }

    shown = if actual[step].saving(step, so_far) > 0.0 { actual[step] } else { unimproved }
    kept = if cut.saving(step, so_far) <= shown.saving(step, so_far) { cut } else { shown }
    least += kept.saving(step, so_far)
    so_far = kept.piece_cost(so_far)
    whole_cut += cut.saving(step, with_whole_cut)
    with_whole_cut = cut.piece_cost(with_whole_cut)
  }

  saving = F64(savings(full_line(actual), ideas)[0])
  expect min(least, whole_cut) - 0.0101 <= saving <= max(whole_cut, 0.0) + 0.0101
}

fn less(scrap: PartSaved, hours: PartSaved, setup_hours: PartSaved) -> Parts {
  Parts { scrap, hours, setup_hours }
}

// Returns the savings of an idea with these cuts, and of a later one at each step by itself.
fn followed_at_each_step(line: Comparison, cuts: [Parts]) -> List<Money> {
  var ideas: List<Effect> = [Effect { cuts: Map() }]
  for step, cut in cuts {
    ideas[0].cuts[step] = cut.cut()
    ideas.push(Effect { cuts: Map.of_pairs([(step, unimproved.cut())]) })
  }

  savings(line, ideas)
}

test "bearing mended harm in scrap doesn't cost an idea what its other steps still show" {
  cuts = [less(0, 1, 0), less(1, 0, -1), less(0, 0, 1)]
  line = full_line([less(0, 0, -1), unimproved, less(0, 0, 1)])
  expect followed_at_each_step(line, cuts)[0] == 3.75
}

test "an idea whose whole cut is a loss has no saving, however its steps weigh on one another" {
  cuts = [less(3, 2, 1), less(5, -5, -4), less(2, 3, -5)]
  line = full_line([less(1, -2, 4), unimproved, less(-5, -1, 3)])
  expect followed_at_each_step(line, cuts)[0] == 0
}

test "with no setups, a line at its baseline credits nobody, whatever scrap was traded for time" (
  cuts: [Parts; 3],
) {
  line = Comparison { ..full_line([unimproved; 3]), setups: List.filled(3, Fraction(0)) }
  expect followed_at_each_step(line, cuts) == [0, 0, 0, 0]
}

// RULES.md gives this as a limit.
test "setups that were weighed with a cut in scrap that has lapsed can leave a small credit" {
  // With its cut at the last step, the idea's first step loses 0.10. By itself, that step saves
  // 0.50.
  cuts = [less(2, 0, -1), unimproved, less(2, 0, 0)]
  expect followed_at_each_step(full_line([unimproved; 3]), cuts) == [0.50, -0.50, 0, 0]
}
