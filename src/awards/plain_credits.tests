// The rules for crediting ideas, as README.md and NOTES.md give them, worked out plainly in floats.
// It reads only the process's input, and calls nothing in the library.
import ./plain_award { Span, total }
import ./process { Idea, Process, Record }

// The days from `first` up to `end`, which isn't one of them.
pub data Run { first: Int, end: Int }

pub data PlainCredit { days: Run, pieces: F64, saving: F64 }

// `records` has the award year's records, each measured by itself.
pub data PlainAccount { idea: Idea, credits: List<PlainCredit> = [], records: List<Span> = [] }

// Scrap for each piece that leaves a step good, and hours for each that enters it.
data Rates { scrap: F64, hours: F64 }

// An idea's cut at each of its steps, by the step's position.
type Cuts = Map<Int, Rates>

// An idea's cuts at one step, each times the good pieces that it was measured on.
data Measured { scrap: F64 = 0.0, hours: F64 = 0.0, pieces: F64 = 0.0 }

pub fn anniversary(idea: Idea) -> Int {
  (idea.adopted.plus_months(12) else panic("it's near 2027")).day_number()
}

pub fn days_in_use(idea: Idea) -> Run {
  Run { first: idea.adopted.day_number(), end: idea.withdrawn?.day_number() else Int.max_value() }
}

fn days_of(record: Record) -> Run {
  Run { first: record.from.day_number(), end: record.to.day_number() + 1 }
}

fn Run.within(self, other: Run) -> Run {
  Run { first: max(@first, other.first), end: min(@end, other.end) }
}

fn Run.count(self) -> F64 { F64(max(@end - @first, 0)) }

// Each record is shared out evenly over its days.
fn added_up(records: [Record], days: Run, figure: fn(Record) -> F64) -> F64 {
  total(records.map(record => {
    figure(record) * days_of(record).within(days).count() / days_of(record).count()
  }))
}

fn good_pieces(records: [Record], days: Run) -> F64 {
  added_up(records, days, record => F64(record.good_pieces))
}

fn rates(process: Process, records: [Record], days: Run) -> List<Rates> {
  var leaving = good_pieces(records, days), all = List<Rates>()
  for step in reverse process.steps {
    scrapped = added_up(records, days, record => F64(record.steps[step.name].scrapped))
    hours = added_up(records, days, record => F64(record.steps[step.name].machine_hours))
    all.insert(0, Rates { scrap: scrapped / leaving, hours: hours / (leaving + scrapped) })
    leaving += scrapped
  }

  all
}

fn baseline(process: Process) -> List<Rates> {
  rates(process, [process.baseline], days_of(process.baseline))
}

fn piece_cost(process: Process, line: [Rates]) -> F64 {
  var pieces = 1.0, cost = 0.0
  for at, step in reverse process.steps {
    pieces += pieces * line[at].scrap
    cost += pieces * (F64(step.material_price) + line[at].hours * F64(step.machine_hour_price))
  }

  cost
}

// Returns the line as an idea leaves it, given the ideas that come after it.
fn after_turn(
  process: Process,
  before: [Rates],
  actual: [Rates],
  own: Cuts,
  later: [Cuts],
) -> List<Rates> {
  // The steps that are judged together with its own.
  var linked = Set.of(own.keys())
  for _ in process.steps {
    for other in later {
      if other.keys().any(step => linked.has(step)) { linked.extend(other.keys()) }
    }
  }

  // At the steps that it shares, it may keep nothing, its own cut, or all that the figures show.
  var nothing = copy before, own_cut = copy before, everything = copy before
  for step in linked { everything[step] = actual[step] }
  for step, cut in own {
    if later.any(other => other.has(step)) {
      own_cut[step] = Rates {
        scrap: max(before[step].scrap - cut.scrap, 0.0),
        hours: max(before[step].hours - cut.hours, 0.0),
      }
    } else {
      (nothing[step], own_cut[step]) = (actual[step], actual[step])
    }
  }

  // The margin is for the floats' rounding. Harm that bought a saving stays with the idea.
  bought_a_saving = piece_cost(process, nothing) < piece_cost(process, before) - 1e-12
  does_harm = piece_cost(process, own_cut) > piece_cost(process, nothing)
  if bought_a_saving and does_harm { return own_cut }

  choices: List<List<Rates>> = [nothing, own_cut, everything]
  fair = choices.sorted_by(line => piece_cost(process, line))[1]
  shared = linked.keys().filter(step => later.any(other => other.has(step))).sorted()
  if shared.size <= 1 { return fair }

  // It gets that amount by giving up some of its own harm, or else some of its own saving.
  target = piece_cost(process, fair)
  own_steps = shared.filter(step => own.has(step))
  if target < piece_cost(process, own_cut) {
    return give_up(process, own_cut, nothing, own_steps, target)
  }

  // It keeps at least what each step shows of that saving, judged as if it were the only one.
  var least = copy own_cut
  for step in own_steps {
    var without = copy least, as_it_ran = copy least
    (without[step], as_it_ran[step]) = (before[step], actual[step])
    if piece_cost(process, least) < piece_cost(process, without) {
      alone: List<List<Rates>> = [without, least, as_it_ran]
      middle = alone.map(line => piece_cost(process, line)).sorted_by(cost => cost)[1]
      least = give_up(process, least, actual, [step], middle)
    }
  }

  give_up(process, own_cut, least, own_steps, min(target, piece_cost(process, least)))
}

// Each step that brings the cost nearer to the target moves to its limit. One that would pass the
// target goes only part of the way.
fn give_up(
  process: Process,
  start: [Rates],
  limit: [Rates],
  steps: [Int],
  target: F64,
) -> List<Rates> {
  sign = if piece_cost(process, start) < target { 1.0 } else { -1.0 }
  var line = copy start
  for step in steps {
    var moved = copy line
    moved[step] = limit[step]
    offered = sign * (piece_cost(process, moved) - piece_cost(process, line))
    needed = sign * (target - piece_cost(process, line))
    if offered < 1e-12 or needed < 1e-12 { continue }

    // These are the pieces that enter the step at each of the rates, for one that leaves it good.
    part = min(needed / offered, 1.0)
    at_start = (1.0 - part) * (1.0 + line[step].scrap)
    at_limit = part * (1.0 + limit[step].scrap)
    line[step] = Rates {
      scrap: at_start + at_limit - 1.0,
      hours: (at_start * line[step].hours + at_limit * limit[step].hours) / (at_start + at_limit),
    }
  }

  line
}

// Returns the line before each idea's turn, and after the last.
fn turns(process: Process, records: [Record], days: Run, cuts: [Cuts]) -> List<List<Rates>> {
  actual = rates(process, records, days)
  var lines: List<List<Rates>> = [baseline(process)]
  for at, own in cuts {
    lines.push(after_turn(process, lines[at], actual, own, cuts[at + 1..]))
  }

  lines
}

fn savings(process: Process, days: Run, cuts: [Cuts]) -> List<F64> {
  pieces = good_pieces(process.output, days)
  if pieces == 0.0 { return List.filled(cuts.size, 0.0) }

  costs = turns(process, process.output, days, cuts).map(line => pieces * piece_cost(process, line))
  List.filled_by(cuts.size, at => costs[at] - costs[at + 1])
}

// An idea goes by its forecast at a step until it has been measured there.
fn known_cuts(process: Process, idea: Idea, measured: [Measured]) -> Cuts {
  var cuts = Map<Int, Rates>()
  for step, start in baseline(process) {
    forecast = idea.changes.get(process.steps[step].name) else continue
    Measured { scrap, hours, pieces } = measured[step]
    cuts[step] = if pieces > 0.0 {
      Rates { scrap: scrap / pieces, hours: hours / pieces }
    } else {
      Rates {
        scrap: start.scrap * F64(forecast.scrap_cut_percent) / 100.0,
        hours: start.hours * F64(forecast.time_cut_percent) / 100.0,
      }
    }
  }

  cuts
}

// Returns the records in which no idea came or went at this step.
fn unmixed_records(process: Process, step: Str) -> List<Record> {
  process.output.filter(record => {
    Run { first, end } = days_of(record)
    not process.ideas.any(idea => {
      used = days_in_use(idea)
      came_or_went = first < used.first < end or first < used.end < end
      idea.changes.has(step) and used.first < used.end and came_or_went
    })
  })
}

// Returns the runs of recorded days between adoptions, withdrawals and anniversaries in use.
fn stretches(process: Process) -> List<Run> {
  first = days_of(process.output[0]).first
  end = days_of(process.output[process.output.size - 1]).end
  var edges = Set.of([first, end])
  for idea in process.ideas {
    used = days_in_use(idea)
    if used.first < used.end {
      edges.extend([used.first, used.end, min(anniversary(idea), used.end)])
    }
  }

  days = edges.keys().filter(day => day <= end).sorted()
  List.filled_by(days.size - 1, at => Run { first: days[at], end: days[at + 1] })
}

// Returns the ideas' accounts in order of adoption. The process's records have to be in order.
pub fn plain_accounts(process: Process) -> List<PlainAccount> {
  ideas = process.ideas.sorted_by(idea => idea.adopted)
  var accounts = ideas.map(idea => PlainAccount { idea })
  var measured = ideas.map(_ => process.steps.map(_ => Measured {}))
  for days in stretches(process) {
    in_use =
      List.filled_by(ideas.size, at => at).filter(at => days_in_use(ideas[at]).within(days) == days)
    cuts = in_use.map(at => known_cuts(process, ideas[at], measured[at]))
    for record in process.output {
      part = days_of(record).within(days)
      if part.count() == 0.0 { continue }
      for turn, saving in savings(process, part, cuts) {
        if days.end > anniversary(ideas[in_use[turn]]) { continue }
        pieces = good_pieces([record], part)
        is_ruined = record.good_pieces == 0
          and ideas[in_use[turn]].changes.keys().any(step => record.steps[step].scrapped > 0)
        accounts[in_use[turn]].records.push(Span { days: part.count(), pieces, saving, is_ruined })
      }
    }

    pieces = good_pieces(process.output, days)
    if pieces == 0.0 { continue }
    for turn, saving in savings(process, days, cuts) {
      accounts[in_use[turn]].credits.push(PlainCredit { days, pieces, saving })
    }

    // The newest idea at each step is measured.
    for at, step in process.steps {
      newest = cuts.find_last_where(own => own.has(at)) else continue
      unmixed = unmixed_records(process, step.name)
      weight = good_pieces(unmixed, days)
      if weight == 0.0 { continue }
      before = turns(process, unmixed, days, cuts)[newest][at]
      after = rates(process, unmixed, days)[at]
      edit sums = measured[in_use[newest]][at]
      sums.scrap += weight * (before.scrap - after.scrap)
      sums.hours += weight * (before.hours - after.hours)
      sums.pieces += weight
    }
  }

  accounts
}
