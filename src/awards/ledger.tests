import ./process { Count, Forecast, Hours, Idea, Record }
import ./samples { idea, idle, record, rings }

// Returns each idea's savings, stretch by stretch.
fn credits(output: [Record], ideas: [Idea]) -> List<List<Money>> {
  Ledger(rings(output, ideas)).accounts.map(account => account.credits.map(credit => credit.saving))
}

test "an idea earns from the day of its adoption to the eve of its withdrawal" {
  // The step saves 40.00 on each of these ten days.
  output = [record("2025-01-01", "2025-01-10", scrapped: 0)]
  expect credits(output, [idea("a", "grinding", "2025-01-04", "2025-01-06")]) == [[80]]
  expect credits(output, [idea("a", "grinding", "2025-01-10")]) == [[40]]
  expect credits(output, [idea("a", "grinding", "2025-01-04", "2025-01-04")]) == [[]]
  expect credits(output, [idea("a", "grinding", "2025-01-11")]) == [[]]
  expect credits([], [idea("a", "grinding", "2025-01-11")]) == [[]]
}

test "adoption decides the order, however the ideas are listed" {
  output = [
    record("2025-02-01", "2025-02-28", scrapped: 0, turning_pace: 0.5),
    record("2025-01-01", "2025-01-31", scrapped: 0),
  ]

  ideas = [idea("insert", "turning", "2025-02-01"), idea("dresser", "grinding", "2025-01-01")]
  expect Ledger(rings(output, ideas)).accounts[0].idea.name == "dresser"
  expect Ledger(rings(output, ideas)).verified_saving == 1300
  expect credits(output, ideas) == [[400, 400], [500]]
}

test "of two ideas adopted on one day, the first that's listed gets up to its forecast" {
  output = [record("2025-01-01", "2025-01-31", scrapped: 20)]
  first = idea("a", "grinding", "2025-01-01", forecast: Forecast { scrap_cut_percent: 25 })
  expect credits(output, [first, idea("b", "grinding", "2025-01-01")]) == [[100], [220]]
}

test "a forecast cut in time is a part of its own step's time" {
  output = [record("2025-01-01", "2025-01-31", grinding_pace: 1)]
  first = idea("a", "grinding", "2025-01-01", forecast: Forecast { time_cut_percent: 10 })
  expect credits(output, [first, idea("b", "grinding", "2025-01-01")]) == [[220], [880]]
}

test "good and bad months cancel out before ideas are separated" {
  output = [
    record("2025-01-01", "2025-01-31", scrapped: 30),
    record("2025-02-01", "2025-02-28", scrapped: 70),
  ]

  first = idea("a", "grinding", "2025-01-01", forecast: Forecast { scrap_cut_percent: 50 })
  expect credits(output, [first, idea("b", "grinding", "2025-01-01")]) == [[400], [0]]
}

// RULES.md gives this as a limit.
test "good and bad months don't cancel out across another idea's adoption" {
  // The first idea is measured to save 200.00 a month. The step then saves 280.00 and 120.00.
  output = [
    record("2025-01-01", "2025-01-31", scrapped: 50),
    record("2025-02-01", "2025-02-28", scrapped: 30),
    record("2025-03-01", "2025-03-31", scrapped: 70),
  ]

  ideas: List<Idea> = [idea("a", "grinding", "2025-01-01"), idea("b", "grinding", "2025-02-01")]
  expect credits(output, ideas) == [[200, 400], [0]]
  expect credits(output, ideas + [idea("elsewhere", "turning", "2025-03-01")])
    == [[200, 200, 120], [80, 0], [0]]
}

test "idle days earn nothing" {
  expect credits([idle("2025-01-01", "2025-01-31")], [idea("a", "grinding", "2025-01-01")]) == [[]]
}

test "a record is split at an idea's anniversary" {
  output = [record("2025-01-01", "2026-12-31", scrapped: 0)]
  expect credits(output, [idea("a", "grinding", "2025-01-01")]) == [[200, 200]]
}

test "an earlier idea keeps what it was measured to save, whatever it forecast" {
  output = [
    record("2025-01-01", "2025-01-31", scrapped: 70),
    record("2025-02-01", "2025-02-28", good: 2000, scrapped: 40),
  ]

  forecast = Forecast { scrap_cut_percent: each(0, 100) }
  ideas = [
    idea("a", "grinding", "2025-01-01", forecast: forecast),
    idea("b", "grinding", "2025-02-01"),
  ]
  expect credits(output, ideas) == [[120, 240], [400]]
}

test "a cut is averaged over all the pieces that it was measured on" {
  output = [
    record("2025-01-01", "2025-01-31", good: 3000, scrapped: 240),
    record("2025-02-01", "2025-02-28", scrapped: 40),
    record("2025-03-01", "2025-03-31", scrapped: 0),
  ]

  ideas = [
    idea("a", "grinding", "2025-01-01"),
    idea("elsewhere", "turning", "2025-02-01"),
    idea("b", "grinding", "2025-03-01"),
  ]

  expect credits(output, ideas) == [[240, 240, 120], [0, 0], [280]]
}

test "a record that mixes two ideas isn't evidence for the earlier one" {
  output = [
    record("2025-01-01", "2025-01-31", scrapped: 80),
    record("2025-02-01", "2025-02-28", scrapped: 50),
    record("2025-03-01", "2025-03-31", scrapped: 20),
  ]

  ideas = [idea("a", "grinding", "2025-01-01"), idea("b", "grinding", "2025-02-15")]
  expect credits(output, ideas)[0][1] == 120  // That's January's cut, on 1,500 pieces.
}

test "an idea that was never in use doesn't spoil a record as evidence" {
  output = [
    record("2025-01-01", "2025-01-31", scrapped: 70),
    record("2025-02-01", "2025-02-28", scrapped: 70),
  ]

  ideas = [
    idea("a", "grinding", "2025-01-01"),
    idea("called off", "grinding", "2025-01-16", "2025-01-16"),
    idea("saves nothing", "grinding", "2025-02-01"),
  ]

  expect credits(output, ideas) == [[120, 120], [], [0]]
}

test "when the first idea is withdrawn, the second doesn't take the third's saving" {
  output = [
    record("2025-01-01", "2025-01-31", scrapped: 70),
    record("2025-02-01", "2025-02-28", scrapped: 50),
    record("2025-03-01", "2025-03-31", scrapped: 10),
    record("2025-04-01", "2025-04-30", scrapped: 40),
  ]

  ideas = [
    idea("a", "grinding", "2025-01-01", "2025-04-01"),
    idea("b", "grinding", "2025-02-01"),
    idea("c", "grinding", "2025-03-01"),
  ]

  expect credits(output, ideas) == [[120, 120, 120], [80, 80, 80], [160, 160]]
}

test "an idea's saving doesn't pass to another when its award year ends" {
  output = [
    record("2025-01-01", "2025-12-31", scrapped: 50),
    record("2026-01-01", "2026-12-31", scrapped: 40),
  ]
  ideas = [idea("a", "grinding", "2025-01-01"), idea("b", "grinding", "2026-01-01")]
  expect credits(output, ideas) == [[200, 200], [40]]
}

fn at_both_steps(name: Str, adopted: Str) -> Idea {
  changes = Map.of_pairs([(Text("turning"), Forecast {}), ("grinding", Forecast {})])
  Idea { ..idea(name, "grinding", adopted), changes }
}

test "an idea that saves nothing isn't handed an earlier one's cut when another step does worse" {
  // Grinding keeps all of the first idea's cut, and in March turning slows down.
  output = [
    record("2025-01-01", "2025-01-31", scrapped: 0),
    record("2025-02-01", "2025-02-28", scrapped: 0),
    record("2025-03-01", "2025-03-31", scrapped: 0, turning_pace: 1.5),
  ]

  ideas = [
    idea("a", "grinding", "2025-01-01"),
    at_both_steps("b", "2025-02-01"),
    idea("saves nothing", "grinding", "2025-03-01"),
  ]

  expect credits(output, ideas) == [[400, 400, 400], [0, -500], [0]]
}

test "an idea doesn't lose its saving because a step that it doesn't name slipped back" {
  // The last idea halves the time for turning, in a month when grinding slows down.
  (grinding_pace, first_keeps, second_loses): (Hours, Money, Money) =
    each((2.4, 400, 400), (2.6, 300, 500), (3, 0, 600))
  output = [
    record("2025-01-01", "2025-01-31", scrapped: 0),
    record("2025-02-01", "2025-02-28", scrapped: 0),
    record("2025-03-01", "2025-03-31", 1000, 0, turning_pace: 0.5, grinding_pace),
  ]

  ideas = [
    idea("a", "grinding", "2025-01-01"),
    at_both_steps("b", "2025-02-01"),
    idea("insert", "turning", "2025-03-01"),
  ]

  expect credits(output, ideas) == [[400, 400, first_keeps], [0, -second_loses], [500]]
}

test "undoing an idea's harm isn't a saving, however an earlier idea's cut was rounded" {
  // The second idea slows turning down and does nothing for grinding. The third puts turning right.
  scrapped: Count = each(280..=299)
  output = [
    record("2025-01-01", "2025-01-31", 3000, scrapped),
    record("2025-02-01", "2025-02-28", 3000, scrapped, turning_pace: 2),
    record("2025-03-01", "2025-03-31", 3000, scrapped),
  ]

  ideas = [
    idea("a", "grinding", "2025-01-01"),
    at_both_steps("b", "2025-02-01"),
    idea("undoes b", "turning", "2025-03-01"),
  ]

  expect credits(output, ideas)[2] == [0]
}

test "a record in which an earlier idea was withdrawn isn't evidence for a later one" {
  // The first idea stops all scrap until the middle of March, and the second does nothing.
  output = [
    record("2025-01-01", "2025-01-31", scrapped: 0),
    record("2025-02-01", "2025-02-28", scrapped: 0),
    record("2025-03-01", "2025-03-30", scrapped: 50),
    record("2025-03-31", "2025-04-30", scrapped: 50),
  ]

  ideas = [
    idea("a", "grinding", "2025-01-01", "2025-03-16"),
    idea("saves nothing", "grinding", "2025-02-01"),
    idea("halves the scrap", "grinding", "2025-03-31"),
  ]

  expect credits(output, ideas)[2] == [200]
}

test "an idea that isn't in use moves no credit from one idea to another" {
  // The first idea is measured to save 200.00 a month. The step then saves 280.00 and 120.00.
  output = [
    idle("2025-01-01", "2025-12-31"),
    record("2026-01-01", "2026-01-31", scrapped: 50),
    record("2026-02-01", "2026-02-28", scrapped: 30),
    record("2026-03-01", "2026-03-31", scrapped: 70),
  ]

  ideas: List<Idea> = [idea("a", "grinding", "2026-01-01"), idea("b", "grinding", "2026-02-01")]
  called_off = idea("called off", "turning", "2026-03-01", "2026-03-01")
  expect credits(output, ideas + [called_off]) == [[200, 400], [0], []]

  long_gone = idea("withdrawn last year", "turning", "2025-03-01", "2025-04-01")
  expect credits(output, ideas + [long_gone]) == [[], [200, 400], [0]]
}

test "an idea that was called off doesn't make a ruined lot nobody's loss" {
  output = [record("2025-01-01", "2025-01-31", scrapped: 0), record("2025-02-01", "2025-02-28", 0)]
  called_off = idea("called off", "turning", "2025-02-01", "2025-02-01")
  expect credits(output, [idea("a", "grinding", "2025-01-01"), called_off]) == [[0], []]
}

test "an earlier idea keeps the cut that its step still shows, and a later one bears its own harm" {
  // In the last of these, judging the steps together lets the first idea keep more than that.
  (scrapped, turning_pace, first_gets, second_gets): (Count, Hours, Money, Money) =
    each((0, 1.5, 400, -500), (50, 1.5, 200, -525), (50, 0.8, 400, 10))
  output = [
    record("2025-01-01", "2025-01-31", scrapped: 0),
    record("2025-02-01", "2025-02-28", 1000, scrapped, turning_pace),
  ]

  ideas = [idea("a", "grinding", "2025-01-01"), at_both_steps("b", "2025-02-01")]
  expect credits(output, ideas) == [[400, first_gets], [second_gets]]
  expect Ledger(rings(output, ideas)).verified_saving == 400 + first_gets + second_gets
}

test "harm at another step costs an earlier idea nothing, whether or not its own step is named" {
  output = [
    record("2025-01-01", "2025-01-31", scrapped: 0),
    record("2025-02-01", "2025-02-28", scrapped: 0, turning_pace: 1.5),
  ]

  second = each(at_both_steps("b", "2025-02-01"), idea("b", "turning", "2025-02-01"))
  expect credits(output, [idea("a", "grinding", "2025-01-01"), second]) == [[400, 400], [-500]]
}

test "harm at one of an idea's steps doesn't cost it the cut at another" {
  output = [
    record("2025-01-01", "2025-01-31", scrapped: 0),
    record("2025-02-01", "2025-02-28", scrapped: 0),
    record("2025-03-01", "2025-03-31", scrapped: 0, turning_pace: 1.5),
  ]

  ideas = [
    at_both_steps("a", "2025-01-01"),
    idea("b", "turning", "2025-02-01"),
    idea("c", "grinding", "2025-03-01"),
  ]

  expect credits(output, ideas) == [[400, 400, 400], [0, -500], [0]]
}

// RULES.md gives each of these as a limit.
test "a ruined lot is nobody's loss if another idea's dates set it apart" {
  output = [
    record("2025-01-01", "2025-01-31", scrapped: 0),
    record("2025-02-01", "2025-02-28", good: 0),
    record("2025-03-01", "2025-03-31", scrapped: 0),
  ]

  first = idea("a", "grinding", "2025-01-01")
  expect credits(output, [first]) == [[400]]
  expect credits(output, [first, idea("elsewhere", "turning", "2025-02-01", "2025-03-01")])
    == [[400, 400], []]
}

test "an idea that's withdrawn inside a record leaves some of its saving to a later one" {
  // The first idea stops all scrap until the middle of February.
  output = [
    record("2025-01-01", "2025-01-31", scrapped: 0),
    record("2025-02-01", "2025-02-28", scrapped: 50),
  ]

  ideas = [
    idea("a", "grinding", "2025-01-01", "2025-02-15"),
    idea("saves nothing", "grinding", "2025-02-01"),
  ]

  expect credits(output, ideas) == [[400, 100], [0, 100]]
}

test "an idea that took time to bed in keeps only its average cut" {
  output = [
    record("2025-01-01", "2025-01-31"),
    record("2025-02-01", "2025-02-28", scrapped: 0),
    record("2025-03-01", "2025-03-31", scrapped: 0),
  ]

  ideas = [idea("a", "grinding", "2025-01-01"), idea("saves nothing", "grinding", "2025-03-01")]
  expect credits(output, ideas) == [[400, 200], [200]]
}
