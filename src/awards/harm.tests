// An earlier idea's own harm, on a line that's easy to follow by hand. Each half year makes 60,000
// pieces, which take 600 hours at each step at the baseline. An hour costs 100.00.
import ./money { Money }
import ./no_scrap_samples {
  Ran, credits_and_awards, grinding, honing, naming, process_that_ran, turning,
}
import ./process { Hours, Idea }

fn a(steps: [Str] = ["turning", "grinding"]) -> Idea { naming("A", steps, "2026-01-01") }

fn b(steps: [Str] = ["turning"]) -> Idea { naming("B", steps, "2026-07-01") }

fn c() -> Idea { naming("C", ["grinding"], "2026-07-01") }

fn outcomes(line: [Ran], ideas: [Idea] = [a(), b(), c()]) -> List<(List<Money>, Money?)> {
  credits_and_awards(process_that_ran(line, ideas, months: 6))
}

test "an idea whose saving has lapsed doesn't pass its harm to a later idea at that step" {
  expect outcomes([turning([640, 640, 640]), grinding([500, 600, 440])])
    == [([6000, -4000, 6000], 200), ([0, 0], 0), ([0, 6000], 600)]
}

test "nor does a saving at a step that it has to itself let it keep the one that lapsed" {
  line = [turning([660, 660]), grinding([550, 600]), honing([560, 560])]
  expect outcomes(line, [a(["turning", "grinding", "honing"]), b(), c()])
    == [([3000, -2000], 100), ([0], none), ([0], none)]
}

test "harm that ends at one step stays at the other, whichever is listed first" {
  var line: List<Ran> = [turning([700, 700, 700]), grinding([700, 600, 600])]
  if each(false, true) { line.reverse() }
  expect outcomes(line) == [([-20_000, -10_000, -10_000], 0), ([0, 0], 0), ([0, 0], 0)]
}

test "a real saving at that other step goes to the idea there" {
  var line: List<Ran> = [turning([700, 700, 540]), grinding([700, 600, 600])]
  if each(false, true) { line.reverse() }
  expect outcomes(line) == [([-20_000, -10_000, 0], 0), ([0, 6000], 600), ([0, 0], 0)]
}

test "naming a step where an earlier idea does harm doesn't cost an idea its saving elsewhere" {
  line = [turning([700, 700, 700]), grinding([600, 500, 500])]
  expect outcomes(line, [a(["turning"]), each(b(["grinding"]), b(["turning", "grinding"]))])
    == [([-10_000, -10_000, -10_000], 0), ([10_000, 10_000], 2000)]
}

test "a saving of 1.00 makes only 1.00 of mended harm count" {
  mended = turning([700, 600, 600])
  expect outcomes([mended, grinding([599.99, 599.99, 599.99])], [a(), b()])
    == [([-9999, 0, 0], 0), ([1, 1], 0.20)]
  expect outcomes([mended, grinding([600, 600, 600])], [a(), b()])
    == [([-10_000, 0, 0], 0), ([0, 0], 0)]
}

test "a later idea's harm at another step doesn't make mended harm count" {
  expect outcomes([turning([700, 600, 600]), grinding([600, 700, 700])])
    == [([-10_000, 0, 0], 0), ([0, 0], 0), ([-10_000, -10_000], 0)]
}

test "mended harm counts up to the earlier idea's saving, whoever shares the step that makes it" {
  line = [turning([750, 670, 600]), grinding([500, 500, 500])]
  expect outcomes(line, [a(), b()]) == [([-5000, 0, 0], 0), ([3000, 10_000], 1300)]
  expect outcomes(line) == [([-5000, 0, 0], 0), ([3000, 10_000], 1300), ([0, 0], 0)]
}

test "all of the mended harm counts if the earlier idea saves more than that" {
  expect outcomes([turning([640, 600, 600]), grinding([500, 500, 500])], [a(), b()])
    == [([6000, 6000, 6000], 1200), ([4000, 4000], 800)]
}

test "a later idea that mends harm by giving back the saving doesn't take the earlier one's" {
  // A saves 6,000.00 on balance. B moves hours from turning to grinding, and saves the rest.
  (turning_hours, grinding_hours, first, second): (Hours, Hours, Money, Money) =
    each((600, 540, 6000, 0), (600, 520, 6000, 2000), (620, 550, 3000, 0))
  line = [turning([640, turning_hours]), grinding([500, grinding_hours])]
  expect outcomes(line, [a(), b(["turning", "grinding"])]).map(outcome => outcome.0)
    == [[6000, first], [second]]
}

// RULES.md gives this as a limit.
test "such mending is paid for if the two steps have different later ideas" {
  line = [turning([640, 600]), grinding([500, 540])]
  second = Idea { ..each(b(), b(["turning", "grinding"])), advance: 0 }
  expect outcomes(line, [a(), second, c()]).map(outcome => outcome.0) == [[6000, 2000], [4000], [0]]
}
