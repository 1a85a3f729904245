// The rules for crediting ideas, as RULES.md and NOTES.md give them, worked out plainly in floats.
// It reads only the process's input, and calls nothing in the library.
import ./plain_award { Span, total }
import ./process { Idea, Process, Record, Step }

// The days from `first` up to `end`, which isn't one of them.
pub data Run { first: Int, end: Int }

pub data PlainCredit { days: Run, pieces: F64, saving: F64, on_setups: F64 }

// `records` has the award year's records, each measured by itself.
pub data PlainAccount { idea: Idea, credits: List<PlainCredit> = [], records: List<Span> = [] }

// Scrap for each piece that leaves a step good, hours for each that enters it, and hours for each
// setup.
data Rates { scrap: F64, hours: F64, setup: F64 }

// The steps, and the setups that were made at each of them for one good piece.
data Work { steps: List<Step>, setups: List<F64> }

// An idea's cut at each of its steps, by the step's position.
type Cuts = Map<Int, Rates>

// An idea's cuts at one step, each times the good pieces or the setups that it was measured on.
data Measured {
  scrap: F64 = 0.0,
  hours: F64 = 0.0,
  pieces: F64 = 0.0,
  setup: F64 = 0.0,
  setups: F64 = 0.0,
}

pub fn anniversary(idea: Idea) -> Int {
  (idea.adopted.plus_months(12) else panic("it's near 2027")).day_number()
}

pub fn days_in_use(idea: Idea) -> Run {
  Run { first: idea.adopted.day_number(), end: idea.withdrawn?.day_number() else Int.max_value() }
}

fn days_of(record: Record) -> Run {
  Run { first: record.from.day_number(), end: record.to.day_number() + 1 }
}

fn Run.within(self, other: Run) -> Run {
  Run { first: max(@first, other.first), end: min(@end, other.end) }
}

fn Run.count(self) -> F64 { F64(max(@end - @first, 0)) }

// Each record is shared out evenly over its days.
fn added_up(records: [Record], days: Run, figure: fn(Record) -> F64) -> F64 {
  total(records.map(record => {
    figure(record) * days_of(record).within(days).count() / days_of(record).count()
  }))
}

fn good_pieces(records: [Record], days: Run) -> F64 {
  added_up(records, days, record => F64(record.good_pieces))
}

fn setups_made(records: [Record], days: Run, step: Step) -> F64 {
  added_up(records, days, record => F64(record.steps[step.name].setups else 0))
}

fn work_done(process: Process, records: [Record], days: Run) -> Work {
  pieces = good_pieces(records, days)
  setups = process.steps.map(step => setups_made(records, days, step) / pieces)
  Work { steps: process.steps, setups }
}

fn rates(process: Process, records: [Record], days: Run) -> List<Rates> {
  var leaving = good_pieces(records, days), all = List<Rates>()
  for step in reverse process.steps {
    scrapped = added_up(records, days, record => F64(record.steps[step.name].scrapped))
    hours = added_up(records, days, record => F64(record.steps[step.name].machine_hours))
    setups = setups_made(records, days, step)
    setup_hours = added_up(records, days, record => F64(record.steps[step.name].setup_hours else 0))
    all.insert(0, Rates {
      scrap: scrapped / leaving,
      hours: hours / (leaving + scrapped),
      setup: if setups == 0.0 { 0.0 } else { setup_hours / setups },
    })

    leaving += scrapped
  }

  all
}

fn baseline(process: Process) -> List<Rates> {
  rates(process, [process.baseline], days_of(process.baseline))
}

fn setup_cost(work: Work, line: [Rates]) -> F64 {
  total(
    List.filled_by(
      line.size,
      at => work.setups[at] * line[at].setup * F64(work.steps[at].machine_hour_price),
    )
  )
}

// Returns what a good piece costs, with its share of the setups.
fn piece_cost(work: Work, line: [Rates]) -> F64 {
  var pieces = 1.0, cost = setup_cost(work, line)
  for at, step in reverse work.steps {
    pieces += pieces * line[at].scrap
    cost += pieces * (F64(step.material_price) + line[at].hours * F64(step.machine_hour_price))
  }

  cost
}

// Returns the line as an idea leaves it, given the ideas that come after it.
fn after_turn(
  work: Work,
  before: [Rates],
  actual: [Rates],
  own: Cuts,
  later: [Cuts],
) -> List<Rates> {
  // The steps that are judged together with its own.
  var linked = Set.of(own.keys())
  for _ in work.steps {
    for other in later {
      if other.keys().any(step => linked.has(step)) { linked.extend(other.keys()) }
    }
  }

  // At the steps that it shares, it may keep nothing, its own cut, or all that the figures show.
  var nothing = copy before, own_cut = copy before, everything = copy before
  for step in linked { everything[step] = actual[step] }
  for step, cut in own {
    if later.any(other => other.has(step)) {
      own_cut[step] = Rates {
        scrap: max(before[step].scrap - cut.scrap, 0.0),
        hours: max(before[step].hours - cut.hours, 0.0),
        setup: max(before[step].setup - cut.setup, 0.0),
      }
    } else {
      (nothing[step], own_cut[step]) = (actual[step], actual[step])
    }
  }

  // Each shared step is judged by itself, upstream first. The margin is for the floats' rounding.
  own_steps = own.keys().filter(step => later.any(other => other.has(step))).sorted()
  var shown = copy nothing, harmed = List<Int>()
  for step in own_steps {
    var with_cut = copy shown, as_it_ran = copy shown
    (with_cut[step], as_it_ran[step]) = (own_cut[step], actual[step])
    if piece_cost(work, with_cut) > piece_cost(work, shown) + 1e-9 { harmed.push(step) }
    choices: List<List<Rates>> = [shown, with_cut, as_it_ran]
    shown = choices.sorted_by(line => piece_cost(work, line))[1]
  }

  // It bears the harm that's still shown, whatever it keeps of its savings.
  var line = copy own_cut, harm_alone = copy nothing
  for step in harmed { (line[step], harm_alone[step]) = (shown[step], shown[step]) }
  if linked.count(step => later.any(other => other.has(step))) <= 1 {
    line = shown
  } else {
    fair = min(piece_cost(work, harm_alone), piece_cost(work, everything))
    saving_steps = own_steps.filter(step => not harmed.has(step))
    line = give_up_savings(work, line, before, actual, saving_steps, fair)
  }

  // It bears the rest of its harm as far as it would otherwise have a saving, or just one beyond
  // its whole cut if the same later ideas name all of its shared steps. It never has a saving
  // beyond that.
  (no_saving, whole_cut) = (piece_cost(work, before), piece_cost(work, own_cut))
  at_some_only = later.any(other => 0 < own_steps.count(step => other.has(step)) < own_steps.size)
  if at_some_only { line = moved_in_turn(work, line, harmed, own_cut, no_saving) }
  line = moved_in_turn(work, line, harmed, own_cut, min(no_saving, whole_cut))
  line = moved_in_turn(work, line, own_steps, own_cut, min(no_saving, whole_cut))

  // That's never less than the steps show with all of its harm, or else its whole cut.
  var least = copy nothing
  for step in own_steps {
    var with_cut = copy least, as_it_ran = copy least
    (with_cut[step], as_it_ran[step]) = (own_cut[step], actual[step])
    better = if piece_cost(work, as_it_ran) < piece_cost(work, least) { as_it_ran } else { least }
    least = if piece_cost(work, with_cut) < piece_cost(work, better) { better } else { with_cut }
  }

  if piece_cost(work, line) <= max(piece_cost(work, least), whole_cut) + 1e-9 { return line }
  if piece_cost(work, least) < whole_cut { own_cut } else { least }
}

// Takes each of these steps to its limit, until the cost has risen to the target.
fn moved_in_turn(
  work: Work,
  start: [Rates],
  steps: [Int],
  limit: [Rates],
  target: F64,
) -> List<Rates> {
  var line = copy start
  for step in steps {
    if piece_cost(work, line) > target - 1e-9 { break }

    var moved = copy line
    moved[step] = limit[step]
    line = if piece_cost(work, moved) <= target {
      moved
    } else {
      moved_up_to(work, line, step, limit[step], target)
    }
  }

  line
}

// Raises the cost to the target, upstream first, but leaves each step what it shows of its saving,
// judged as if it were the only one.
fn give_up_savings(
  work: Work,
  start: [Rates],
  before: [Rates],
  actual: [Rates],
  steps: [Int],
  target: F64,
) -> List<Rates> {
  var line = copy start
  for step in steps {
    var without = copy line
    without[step] = before[step]
    line = moved_up_to(work, line, step, actual[step], min(target, piece_cost(work, without)))
  }

  line
}

// Moves one step toward other rates, if that raises the cost, and stops if it reaches the target.
fn moved_up_to(work: Work, start: [Rates], step: Int, limit: Rates, target: F64) -> List<Rates> {
  var line = copy start
  line[step] = limit
  needed = target - piece_cost(work, start)
  offered = piece_cost(work, line) - piece_cost(work, start)
  if min(needed, offered) < 1e-12 { return copy start }

  // These are the pieces that enter the step at each of the rates, for one that leaves it good.
  part = min(needed / offered, 1.0)
  at_start = (1.0 - part) * (1.0 + start[step].scrap)
  at_limit = part * (1.0 + limit.scrap)
  line[step] = Rates {
    scrap: at_start + at_limit - 1.0,
    hours: (at_start * start[step].hours + at_limit * limit.hours) / (at_start + at_limit),
    setup: (1.0 - part) * start[step].setup + part * limit.setup,
  }

  line
}

// Returns the line before each idea's turn, and after the last.
fn turns(process: Process, records: [Record], days: Run, cuts: [Cuts]) -> List<List<Rates>> {
  actual = rates(process, records, days)
  work = work_done(process, records, days)
  var lines: List<List<Rates>> = [baseline(process)]
  for at, own in cuts {
    lines.push(after_turn(work, lines[at], actual, own, cuts[at + 1..]))
  }

  lines
}

// Returns each idea's saving, and the part of it that's on setups.
fn savings(process: Process, days: Run, cuts: [Cuts]) -> List<(F64, F64)> {
  pieces = good_pieces(process.output, days)
  if pieces == 0.0 { return List.filled(cuts.size, (0.0, 0.0)) }

  work = work_done(process, process.output, days)
  lines = turns(process, process.output, days, cuts)
  costs = lines.map(line => pieces * piece_cost(work, line))
  on_setups = lines.map(line => pieces * setup_cost(work, line))
  List.filled_by(cuts.size, at => (costs[at] - costs[at + 1], on_setups[at] - on_setups[at + 1]))
}

// An idea goes by its forecast at a step until it has been measured there.
fn known_cuts(process: Process, idea: Idea, measured: [Measured]) -> Cuts {
  var cuts = Map<Int, Rates>()
  for step, start in baseline(process) {
    forecast = idea.changes.get(process.steps[step].name) else continue
    sums = measured[step]
    setup = if sums.setups > 0.0 {
      sums.setup / sums.setups
    } else {
      start.setup * F64(forecast.setup_cut_percent) / 100.0
    }

    cuts[step] = if sums.pieces > 0.0 {
      Rates { scrap: sums.scrap / sums.pieces, hours: sums.hours / sums.pieces, setup }
    } else {
      Rates {
        scrap: start.scrap * F64(forecast.scrap_cut_percent) / 100.0,
        hours: start.hours * F64(forecast.time_cut_percent) / 100.0,
        setup,
      }
    }
  }

  cuts
}

// Returns the records in which no idea came or went at this step.
fn unmixed_records(process: Process, step: Str) -> List<Record> {
  process.output.filter(record => {
    Run { first, end } = days_of(record)
    not process.ideas.any(idea => {
      used = days_in_use(idea)
      came_or_went = first < used.first < end or first < used.end < end
      idea.changes.has(step) and used.first < used.end and came_or_went
    })
  })
}

// Returns the runs of recorded days between adoptions, withdrawals and anniversaries in use.
fn stretches(process: Process) -> List<Run> {
  first = days_of(process.output[0]).first
  end = days_of(process.output[process.output.size - 1]).end
  var edges = Set.of([first, end])
  for idea in process.ideas {
    used = days_in_use(idea)
    if used.first < used.end {
      edges.extend([used.first, used.end, min(anniversary(idea), used.end)])
    }
  }

  days = edges.keys().filter(day => day <= end).sorted()
  List.filled_by(days.size - 1, at => Run { first: days[at], end: days[at + 1] })
}

// Returns the ideas' accounts in order of adoption. The process's records have to be in order.
pub fn plain_accounts(process: Process) -> List<PlainAccount> {
  ideas = process.ideas.sorted_by(idea => idea.adopted)
  var accounts = ideas.map(idea => PlainAccount { idea })
  var measured = ideas.map(_ => process.steps.map(_ => Measured {}))
  for days in stretches(process) {
    in_use =
      List.filled_by(ideas.size, at => at).filter(at => days_in_use(ideas[at]).within(days) == days)
    cuts = in_use.map(at => known_cuts(process, ideas[at], measured[at]))
    for record in process.output {
      part = days_of(record).within(days)
      if part.count() == 0.0 { continue }
      for turn, (saving, on_setups) in savings(process, part, cuts) {
        if days.end > anniversary(ideas[in_use[turn]]) { continue }
        pieces = good_pieces([record], part)
        is_ruined = record.good_pieces == 0
          and ideas[in_use[turn]].changes.keys().any(step => record.steps[step].scrapped > 0)
        accounts[in_use[turn]].records.push(Span {
          days: part.count(),
          pieces,
          saving,
          on_setups,
          is_ruined,
        })
      }
    }

    pieces = good_pieces(process.output, days)
    if pieces == 0.0 { continue }
    for turn, (saving, on_setups) in savings(process, days, cuts) {
      accounts[in_use[turn]].credits.push(PlainCredit { days, pieces, saving, on_setups })
    }

    // The newest idea at each step is measured.
    for at, step in process.steps {
      newest = cuts.find_last_where(own => own.has(at)) else continue
      unmixed = unmixed_records(process, step.name)
      weight = good_pieces(unmixed, days)
      if weight == 0.0 { continue }
      before = turns(process, unmixed, days, cuts)[newest][at]
      after = rates(process, unmixed, days)[at]
      edit sums = measured[in_use[newest]][at]
      sums.scrap += weight * (before.scrap - after.scrap)
      sums.hours += weight * (before.hours - after.hours)
      sums.pieces += weight
      setups = setups_made(unmixed, days, step)
      sums.setup += setups * (before.setup - after.setup)
      sums.setups += setups
    }
  }

  accounts
}

// Returns each idea that needs a forecast cut, by name, with a step where it does.
pub fn forecasts_needed(process: Process) -> List<(Text, Text)> {
  ideas = process.ideas.sorted_by(idea => idea.adopted)
  var needed = List<(Text, Text)>()
  for step in process.steps {
    var measured = Set<Text>()
    for days in stretches(process) {
      here = ideas.filter(idea => {
        idea.changes.has(step.name) and days_in_use(idea).within(days) == days
      })

      if here.is_empty() or good_pieces(process.output, days) == 0.0 { continue }
      for idea in here[..here.size - 1] {
        cuts = idea.changes.map((_, cut) => {
          cut.scrap_cut_percent.units + cut.time_cut_percent.units + cut.setup_cut_percent.units
        })

        if idea.advance > 0
            and cuts.sum() == 0
            and days.end <= anniversary(idea)
            and not measured.has(idea.name) {
          needed.push((idea.name, step.name))
        }
      }

      if good_pieces(unmixed_records(process, step.name), days) > 0.0 {
        measured.add(here[here.size - 1].name)
      }
    }
  }

  needed
}

// Takes the advance from just the ideas that would have the process refused. No credit changes.
pub fn without_refused_advances(take process: Process) -> Process {
  needed = forecasts_needed(process)
  for edit idea in process.ideas {
    if needed.any(((name, _)) => name == idea.name) { idea.advance = 0 }
  }

  process
}
