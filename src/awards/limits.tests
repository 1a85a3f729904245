// Limits of the credits that RULES.md gives, on a line of turning and grinding. A month makes
// 10,000 pieces, which take 100 hours at each step at the baseline. An hour costs 100.00.
import ./no_scrap_samples {
  credits, credits_and_awards, final_awards, grinding, naming, process_that_ran, statement_of,
  turning,
}
import ./process { Forecast, Hours, Idea, Process, Step }
import ./samples { settled }

fn a(withdrawn: Str? = none, forecast: Forecast = Forecast {}) -> Idea {
  naming("A", ["grinding"], "2026-01-01", withdrawn, forecast)
}

fn b(adopted: Str = "2026-07-01") -> Idea { naming("B", ["grinding"], adopted) }

// Each record covers this many months, and turning runs at its baseline.
fn with_grinding(hours: [Hours], ideas: [Idea], months: Int) -> Process {
  line = [turning(hours.map(_ => Hours(100 * months))), grinding(hours)]
  process_that_ran(line, ideas, months)
}

test "cuts are kept as amounts, so an idea that joins at a withdrawal takes the difference" {
  // A halves the time for grinding, and B halves it again.
  ideas: List<Idea> = [a(withdrawn: "2027-01-01"), b()]
  c = naming("C", ["grinding"], "2027-01-01")
  expect credits(with_grinding([300, 150, 300], ideas + [c], months: 6))
    == [[30_000, 30_000], [15_000, 15_000], [15_000]]
  expect credits(with_grinding([300, 150, 300], ideas, months: 6))[1] == [15_000, 30_000]
}

test "a real saving vanishes into an earlier idea's harm, unless that idea is withdrawn" {
  expect credits(with_grinding([700, 620, 620], [a(), b()], months: 6))
    == [[-10_000, -2000, -2000], [0, 0]]

  ideas = [a(withdrawn: "2026-07-01"), b()]
  expect credits_and_awards(with_grinding([700, 520, 520], ideas, months: 6))[1] == ([16_000], 1600)
}

test "after one bad first month, a newcomer that does nothing gets the earlier idea's saving" {
  var line = [turning(List.filled(13, Hours(100))), grinding(List.filled(13, Hours(90)))]
  line[0].hours[0] = 130
  first = naming("A", ["turning", "grinding"], "2026-01-01")
  newcomer = naming("B", ["turning"], "2026-02-01")
  expect credits_and_awards(process_that_ran(line, [first, newcomer], months: 1))
    == [([-2000, 0, 0], 0), ([11_000, 1000], 1200)]
  expect final_awards(process_that_ran(line, [first], months: 1)) == [900]
}

test "an idea that's entered again under another name earns a second award" {
  ideas = [a(withdrawn: "2027-01-01"), b("2027-01-01")]
  expect credits_and_awards(with_grinding([1080, 1080], ideas, months: 12))
    == [([12_000], 1200), ([12_000], 1200)]
}

test "a missing price or missing hours aren't noticed" {
  ideas = [a(forecast: Forecast { time_cut_percent: 10 })]
  var unpriced = with_grinding([1080], ideas, months: 12)
  unpriced.steps[1] = Step { name: "grinding" }
  shown = statement_of(unpriced).ideas[0]
  expect shown.verified_saving == 0 and settled(shown).balance == -1200

  expect credits_and_awards(with_grinding([0], ideas, months: 12)) == [([120_000], 12_000)]
}
