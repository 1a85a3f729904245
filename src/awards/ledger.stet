// Credits one process's savings to its ideas, over all of its records.
//
// The recorded days are split into stretches in which the same ideas were in use. Each stretch is
// measured as a whole, so that good and bad weeks cancel out before the ideas are separated.
import ./checks { forecast_needed }
import ./costing { Period, Rates }
import ./days { Days }
import ./evidence { Evidence }
import ./fraction { Fraction }
import ./money { Money }
import ./overlap { Effect, Turn, compare, is_changed }
import ./process { Idea, Process, Step }
import ./saving { PreciseSaving }

// What an idea saved in one stretch. It's negative for a loss.
pub data Credit { days: Days, good_pieces: Fraction, saving: Money, precise: PreciseSaving }

pub type Account {
  pub readonly idea: Idea,
  pub readonly credits: List<Credit> = [],
  pub readonly saving: Money = 0,
}
  // An idea has no saving but its credits, and no credit before adoption or after withdrawal.
  claim @saving == @credits.sum(credit => credit.saving)
  claim every credit in @credits { @idea.adopted.day_number() <= credit.days.first }
  claim if @idea.withdrawn is some(withdrawn) {
    every credit in @credits { credit.days.last < withdrawn.day_number() }
  }
  claim every credit in @credits { credit.precise.in_all.is_within_a_cent_of(credit.saving) }
  // No day is credited twice, and each credit is either in the award year or after it.
  claim every at in 1..@credits.size { @credits[at - 1].days.last < @credits[at].days.first }
  claim every credit in @credits { not spans_anniversary(credit.days, @idea) }

// The idea is in use on these days, and only some of them are in its award year.
spec fn spans_anniversary(days: Days, idea: Idea) -> Bool {
  idea.is_in_use(days) and days.first < idea.anniversary() <= days.last
}

// Returns true if all of the account's credits are for days before this one.
spec fn Account.ends_before(self, day: Int) -> Bool {
  every credit in @credits { credit.days.last < day }
}

// The accounts that were in use on some days, by position, and what was known of each one's effect.
pub type Stretch { pub readonly days: Days, pub readonly in_use: List<Int>, effects: List<Effect> }

// The accounts are in order of adoption. Ideas that were adopted on one day are in the order given.
pub type Ledger {
  pub readonly accounts: List<Account>,
  pub readonly verified_saving: Money,
  pub readonly stretches: List<Stretch>,
  baseline: List<Rates>,
}
  claim @accounts.sum(account => account.saving) == @verified_saving

// The process has to have passed its checks. It's still refused if an idea needs a forecast cut.
pub fn Ledger.new(process: Process) -> Ledger {
  claim if succeeds {
    identical(result.accounts.map(account => account.idea), process.ideas_by_adoption())
  }

  steps = process.steps
  baseline = Period([process.baseline], process.baseline.days()).rates(steps)
    else panic("a checked baseline has good pieces")
  ideas = process.ideas_by_adoption()
  change_days = steps.map(step => process.change_days(step))

  var evidence = ideas.map(idea => Evidence(idea, steps, baseline))
  var accounts = ideas.map(idea => Account { idea }), verified_saving: Money = 0
  var stretches = List<Stretch>()
  runs = stretch_days(process)
  for done, days in runs {
    invariant every account in accounts {
      if done < runs.size { account.ends_before(runs[done].first) }
    }

    in_use = positions_in_use(accounts, days)
    effects = in_use.map(at => evidence[at].effect)
    stretch = Stretch { days, in_use, effects }
    stretches.push(stretch)

    period = Period(process.output, days)
    comparison = compare(steps, baseline, period) else continue
    check_forecasts(process, ideas, evidence, stretch)
    separation = comparison.separate(effects)

    learn(edit evidence, stretch, separation.turns, period, steps, baseline, change_days)
    post(edit accounts, in_use, separation.turns, days, comparison.good_pieces)
    verified_saving = money.add(verified_saving, separation.verified_saving)
  }

  Ledger { accounts, verified_saving, stretches, baseline }
}

// Measures a part of a stretch by itself. Returns what each account in use saved on a good piece
// there, by its position, or none if the part has no good piece.
pub fn Ledger.savings_per_piece(
  self,
  steps: [Step],
  stretch: Stretch,
  part: Period,
) -> Map<Int, PreciseSaving>? {
  turns = try stretch.turns_in(part, steps, @baseline)
  good_pieces = part.good_pieces()
  var savings = Map<Int, PreciseSaving>()
  for at, turn in turns { savings[stretch.in_use[at]] = turn.precise.over(good_pieces) }
  savings
}

// Separates the ideas on just a part of the stretch. Returns none if the part has no good piece.
fn Stretch.turns_in(self, part: Period, steps: [Step], baseline: [Rates]) -> List<Turn>? {
  comparison = try compare(steps, baseline, part)
  comparison.separate(@effects).turns
}

fn stretch_days(process: Process) -> List<Days> {
  claim every at in 1..result.size { result[at].first == result[at - 1].last + 1 }
  claim every days in result {
    every idea in process.ideas { not spans_anniversary(days, idea) }
  }

  recorded = process.recorded_days() else return []
  starts = process.ideas.flat_map(stretch_starts)
  prove every idea in process.ideas {
    if not idea.is_withdrawn_by(idea.anniversary()) { starts.has(idea.anniversary()) }
  }

  recorded.split(starts)
}

// An anniversary begins a stretch too, so that a credit is either in an award year or outside it.
// One that comes after a withdrawal would only stop the other ideas' months from cancelling out.
fn stretch_starts(idea: Idea) -> List<Int> {
  claim if not idea.is_withdrawn_by(idea.anniversary()) { result.has(idea.anniversary()) }

  anniversary = idea.award_year().last + 1
  var starts = idea.change_days()
  if not idea.is_withdrawn_by(anniversary) { starts.push(anniversary) }
  starts
}

fn positions_in_use(accounts: [Account], days: Days) -> List<Int> {
  claim every at in result {
    0 <= at < accounts.size and accounts[at].idea.is_in_use(days)
  }

  claim every at in 1..result.size { result[at - 1] < result[at] }

  var positions = List<Int>()
  for at, account in accounts {
    if account.idea.is_in_use(days) { positions.push(at) }
  }

  positions
}

// With neither a measurement nor a forecast, an idea's saving at a step would all go to a later
// idea there, and its advance would be reclaimed. The stretch has to have some good pieces.
fn check_forecasts(process: Process, ideas: [Idea], evidence: [Evidence], stretch: Stretch) {
  for turn, at in stretch.in_use {
    idea = ideas[at]
    if idea.advance == 0 or idea.forecasts_a_cut() { continue }
    if idea.award_year().last < stretch.days.first { continue }

    for step, _ in stretch.effects[turn].cuts {
      if is_changed(step, stretch.effects[turn + 1..]) and not evidence[at].is_measured_at(step) {
        fail forecast_needed(process, idea, process.steps[step])
      }
    }
  }
}

// Measures the newest idea at each step, so that it can keep its cut once another is adopted there.
// A record in which the step's ideas changed mixes their effects, so it isn't evidence for either.
fn learn(
  edit evidence: List<Evidence>,
  stretch: Stretch,
  turns: [Turn],
  period: Period,
  steps: [Step],
  baseline: [Rates],
  change_days: [List<Int>],
) {
  in_use = stretch.in_use
  for step in 0..steps.size {
    newest = in_use.find_last_where(at => evidence[at].effect.cuts.has(step)) else continue
    unmixed = period.without_records_split_by(change_days[step])
    after = unmixed.rates_at(steps, step) else continue

    // What the earlier ideas keep goes by the records too, so it has to be for the same ones.
    before = if unmixed.record_count() == period.record_count() {
      turns[newest].before[step]
    } else {
      unmixed_turns = stretch.turns_in(unmixed, steps, baseline) else panic("it has good pieces")
      unmixed_turns[newest].before[step]
    }

    setups = unmixed.setups(steps[step])
    evidence[in_use[newest]].observe(step, before, after, unmixed.good_pieces(), setups)
  }
}

fn post(
  edit accounts: List<Account>,
  in_use: [Int],
  turns: [Turn],
  days: Days,
  good_pieces: Fraction,
) {
  proved require turns.size == in_use.size
  proved require every turn in turns { turn.precise.in_all.is_within_a_cent_of(turn.saving) }
  proved require every at in in_use {
    0 <= at < accounts.size and accounts[at].idea.is_in_use(days)
  }

  proved require every at in 1..in_use.size { in_use[at - 1] < in_use[at] }
  proved require every account in accounts {
    account.ends_before(days.first) and not spans_anniversary(days, account.idea)
  }

  claim accounts.size == (old accounts).size
  claim every at, account in accounts {
    identical(account.idea, (old accounts)[at].idea) and account.ends_before(days.last + 1)
  }

  claim if succeeds {
    accounts.sum(account => account.saving)
      == (old accounts).sum(account => account.saving) + turns.sum(turn => turn.saving)
  }

  for at, turn in turns {
    invariant every position, account in accounts {
      identical(account.idea, (old accounts)[position].idea)
        and account.ends_before(days.last + 1)
        and if at < in_use.size and in_use[at] <= position { account.ends_before(days.first) }
    }

    Turn { saving, precise, .. } = turn
    accounts[in_use[at]].add(Credit { days, good_pieces, saving, precise })
  }
}

fn Account.add(edit self, take credit: Credit) {
  proved require @idea.is_in_use(credit.days) and not spans_anniversary(credit.days, @idea)
  proved require @ends_before(credit.days.first)
  proved require credit.precise.in_all.is_within_a_cent_of(credit.saving)

  @saving = money.add(@saving, credit.saving)
  @credits.push(credit)
}
