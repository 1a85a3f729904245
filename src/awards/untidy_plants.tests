// Tries the rules on untidy plants: idle and ruined months, ideas that do harm, ties, and dates in
// the middle of a record.
import ./plain_credits { without_refused_advances }
import ./plant { true_up }
import ./process { Forecast, Idea, Millionths, Percent, Record }
import ./samples { day, idea, plant_with, record, rings, with_setups }
import ./statement { CreditLine, IdeaStatement, ProcessStatement }

type Small = Int where 0 <= it <= 4
type Day = Int where 0 <= it <= 450
type Where = turning | grinding | both

data Run { hundreds: Small, scrapped: u8, turning_pace: Small, grinding_pace: Small }
data Proposal { steps: Where, adopted: Day, withdrawn_after: Day?, forecast: Percent }

// Each run is one record of 50 days.
type Runs = [Run; 12]
type Proposals = List<Proposal> where it.size <= 6

const start = "2025-01-01"

fn records(runs: Runs) -> List<Record> {
  List.filled_by(
    runs.size,
    at => record(
      "{day(start, 50 * at)}",
      "{day(start, 50 * at + 49)}",
      good: 100 * runs[at].hundreds,
      scrapped: runs[at].scrapped,
      turning_pace: Millionths(runs[at].turning_pace),
      grinding_pace: Millionths(runs[at].grinding_pace),
    ),
  )
}

fn ideas(proposals: Proposals) -> List<Idea> {
  List.filled_by(proposals.size, at => {
    Proposal { steps, adopted, withdrawn_after, forecast } = proposals[at]
    cuts = Forecast { scrap_cut_percent: forecast, time_cut_percent: forecast }
    names: List<Text> = if steps is :both { ["turning", "grinding"] } else { [steps.name] }
    Idea {
      ..idea("{at}", "turning", "{day(start, adopted)}"),
      changes: Map.of(names, name => (name, cuts)),
      withdrawn: withdrawn_after.map(days => day(start, adopted + days)),
      advance: 50,
    }
  })
}

fn statement_of(output: [Record], proposals: Proposals) -> ProcessStatement {
  true_up(plant_with(without_refused_advances(rings(output, ideas(proposals))))).processes[0]
}

test "volume alone is never a saving or a loss" (runs: Runs, proposals: Proposals) {
  var unimproved = runs
  for edit run in unimproved {
    run = Run { ..run, scrapped: u8(10 * run.hundreds), turning_pace: 1, grinding_pace: 2 }
  }

  for each_idea in statement_of(records(unimproved), proposals).ideas {
    expect each_idea.credits.all(credit => credit.saving == 0)
  }
}

test "material prices change no saving and no award" (runs: Runs, proposals: Proposals, price: u8) {
  var repriced = records(runs)
  for edit each_record in repriced { each_record.material_prices["turning"] = Millionths(price) }
  expect statement_of(repriced, proposals).ideas == statement_of(records(runs), proposals).ideas
}

test "the number of setups changes nothing, if each takes the baseline's time" (
  runs: Runs,
  proposals: Proposals,
  threes: [[u8; 2]; 12],
) {
  // A setup takes a third of an hour, which no decimal gives exactly.
  var process = without_refused_advances(rings(records(runs), ideas(proposals)))
  for step_at, step in rings().steps {
    process.baseline = with_setups(process.baseline, step.name, 3, 1)
    for at, edit each_record in process.output {
      hours = Int(threes[at][step_at])
      each_record = with_setups(each_record, step.name, 3 * hours, Millionths(hours))
    }
  }

  without = statement_of(records(runs), proposals).ideas
  for at, shown in true_up(plant_with(process)).processes[0].ideas {
    expect shown.award_year.precise_saving == without[at].award_year.precise_saving
    expect shown.award_year.setup_saving == 0

    // Each credit may be rounded the other way, and the scale pays a fifth of that.
    expect shown.credits.size == without[at].credits.size
    for line_at, line in shown.credits {
      expect (line.saving - without[at].credits[line_at].saving).units.abs() <= 1
    }

    awards = [shown, without[at]].map(each_idea => each_idea.settlement?.final_award.units else 0)
    expect (awards[0] - awards[1]).abs() <= shown.credits.size.ceil_div(5)
  }
}

test "later records change no settled award, and nothing of a withdrawn idea" (
  runs: Runs,
  proposals: Proposals,
) {
  finally = statement_of(records(runs), proposals).ideas
  for at, so_far in statement_of(records(runs)[..9], proposals).ideas {
    if so_far.settlement is not none { expect finally[at].settlement == so_far.settlement }
    if so_far.withdrawn is some(withdrawn) and withdrawn <= day(start, 450) {
      expect finally[at].credits == so_far.credits
    }
  }
}

test "ideas that cover the whole process are credited with the whole fall in its cost" (
  runs: Runs,
  proposals: Proposals,
) {
  var busy = runs, saving = 0
  for edit run in busy {
    if run.hundreds == 0 { run.hundreds = 1 }
    pieces = 100 * run.hundreds + run.scrapped
    saving += 440 * run.hundreds - pieces * (1 + run.turning_pace + run.grinding_pace)
  }

  first = Proposal { steps: :both, adopted: 0, withdrawn_after: none, forecast: 0 }
  all_ideas: List<Proposal> = [first]
  statement = statement_of(records(busy), all_ideas + proposals.first_items(5))

  // Each stretch may be rounded by up to a cent.
  stretches = statement.ideas[0].credits.size
  expect (statement.verified_saving.units - 100 * saving).abs() <= stretches
}

type Scrapped = Int where 0 <= it <= 99
type Good = Int where 1000 <= it <= 9999

test "undoing harm that bought nothing is never a saving, whatever the other step's rates" (
  good: Good,
  scrapped: Scrapped,
  harm: Small,
  grinding_pace: Small,
) {
  // Grinding is steady. The second idea names it, but only slows turning, which the third undoes.
  output = List.filled_by(
    3,
    at => record(
      "{day(start, 50 * at)}",
      "{day(start, 50 * at + 49)}",
      good,
      scrapped,
      turning_pace: Millionths(if at == 1 { 2 + harm } else { 1 }),
      grinding_pace: Millionths(grinding_pace),
    ),
  )

  first = Proposal { steps: :grinding, adopted: 0, withdrawn_after: none, forecast: 0 }
  harms = Proposal { ..first, steps: :both, adopted: 50 }
  undoes = Proposal { ..first, steps: :turning, adopted: 100 }
  expect statement_of(output, [first, harms, undoes]).ideas[2].verified_saving == 0
}

test "a record in which an idea came or went changes no credit for other days" (
  runs: Runs,
  other_runs: Runs,
  drawn: Proposals,
) {
  proposals = drawn.map(proposal => Proposal { ..proposal, steps: :grinding })
  changes = proposals.flat_map(proposal => proposal.change_days())
  var altered = runs, mixed = List<Record>()
  for at, record in records(runs) {
    if changes.any(change => change / 50 == at and change % 50 != 0) {
      altered[at] = other_runs[at]
      mixed.push(record)
    }
  }

  with_other_figures = statement_of(records(altered), proposals).ideas
  for at, each_idea in statement_of(records(runs), proposals).ideas {
    expect credits_outside(each_idea, mixed) == credits_outside(with_other_figures[at], mixed)
  }
}

fn Proposal.change_days(self) -> List<Int> {
  match @withdrawn_after {
    none => [@adopted]
    some(0) => []
    some(days) => [@adopted, @adopted + days]
  }
}

fn credits_outside(idea: IdeaStatement, output: [Record]) -> List<CreditLine> {
  idea.credits.filter(line => output.all(record => line.to < record.from or record.to < line.from))
}

test "an idea that's never in use beside the others changes nothing for them" (
  runs: Runs,
  proposals: Proposals,
  drawn: Proposal,
  is_called_off: Bool,
) {
  // The others come after the first record, by when this one is gone, unless it never came.
  others =
    proposals.first_items(5).map(other => Proposal { ..other, adopted: max(other.adopted, 50) })
  absent = if is_called_off {
    Proposal { ..drawn, withdrawn_after: 0 }
  } else {
    Proposal { ..drawn, adopted: drawn.adopted % 50, withdrawn_after: 50 - drawn.adopted % 50 }
  }

  with_it = statement_of(records(runs), others + [absent]).ideas
  expect with_it.filter(each_idea => each_idea.name != "{others.size}")
    == statement_of(records(runs), others).ideas
}
