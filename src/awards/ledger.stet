// Credits one process's savings to its ideas, over all of its records.
//
// The recorded days are split into stretches in which the same ideas were in use. Each stretch is
// measured as a whole, so that good and bad weeks cancel out before the ideas are separated.
import ./costing { Period }
import ./days { Days }
import ./evidence { Evidence }
import ./fraction { Fraction }
import ./money { Money }
import ./overlap { Comparison, Turn }
import ./process { Idea, Process, Step }

// What an idea saved in one stretch. It's negative for a loss.
pub data Credit { days: Days, good_pieces: Fraction, saving: Money, unrounded_saving: Fraction }

pub type Account {
  pub readonly idea: Idea,
  pub readonly credits: List<Credit> = [],
  pub readonly saving: Money = 0,
}
  // An idea has no saving but its credits, and no credit before adoption or after withdrawal.
  claim @saving == @credits.sum(credit => credit.saving)
  claim every credit in @credits { @idea.adopted.day_number() <= credit.days.first }
  claim if @idea.withdrawn is some(withdrawn) {
    every credit in @credits { credit.days.last < withdrawn.day_number() }
  }

// The accounts are in order of adoption. Ideas that were adopted on one day are in the order given.
pub type Ledger { pub readonly accounts: List<Account>, pub readonly verified_saving: Money }
  claim @accounts.sum(account => account.saving) == @verified_saving

// The process has to have passed its checks.
pub fn Ledger.new(process: Process) -> Ledger {
  claim if succeeds { result.accounts.size == process.ideas.size }
  claim if succeeds {
    every account in result.accounts { process.ideas.has(account.idea) }
  }

  steps = process.steps
  baseline = Period([process.baseline], process.baseline.days()).rates(steps)
    else panic("a checked baseline has good pieces")
  ideas = process.ideas.sorted_by(idea => idea.adopted)
  change_days = steps.map(step => process.change_days(step))

  var evidence = ideas.map(idea => Evidence(idea, steps, baseline))
  var accounts = ideas.map(idea => Account { idea }), verified_saving: Money = 0
  for days in stretches(process) {
    period = Period(process.output, days)
    actual = period.rates(steps) else continue  // Without a good piece, there's nothing to compare.
    good_pieces = period.good_pieces()
    in_use = positions_in_use(accounts, days)
    separation = Comparison { steps, baseline, actual, good_pieces }.separate(
      in_use.map(at => evidence[at].effect)
    )

    learn(edit evidence, in_use, separation.turns, period, steps, change_days)
    post(edit accounts, in_use, separation.turns, days, good_pieces)
    verified_saving = money.add(verified_saving, separation.verified_saving)
  }

  Ledger { accounts, verified_saving }
}

// An anniversary begins a stretch too, so that a credit is either in an award year or outside it.
fn stretches(process: Process) -> List<Days> {
  recorded = process.recorded_days() else return []
  recorded.split(process.ideas.flat_map(idea => idea.change_days() + [idea.award_year().last + 1]))
}

fn positions_in_use(accounts: [Account], days: Days) -> List<Int> {
  claim every at in result {
    0 <= at < accounts.size and accounts[at].idea.is_in_use(days)
  }

  var positions = List<Int>()
  for at, account in accounts {
    if account.idea.is_in_use(days) { positions.push(at) }
  }

  positions
}

// Measures the newest idea at each step, so that it can keep its cut once another is adopted there.
// A record in which the step's ideas changed mixes their effects, so it isn't evidence for either.
fn learn(
  edit evidence: List<Evidence>,
  in_use: [Int],
  turns: [Turn],
  period: Period,
  steps: [Step],
  change_days: [List<Int>],
) {
  for step in 0..steps.size {
    newest = in_use.find_last_where(at => evidence[at].effect.cuts.has(step)) else continue
    unmixed = period.without_records_split_by(change_days[step])
    after = unmixed.rates_at(steps, step) else continue
    evidence[in_use[newest]].observe(step, turns[newest].before[step], after, unmixed.good_pieces())
  }
}

fn post(
  edit accounts: List<Account>,
  in_use: [Int],
  turns: [Turn],
  days: Days,
  good_pieces: Fraction,
) {
  proved require turns.size == in_use.size
  proved require every at in in_use {
    0 <= at < accounts.size and accounts[at].idea.is_in_use(days)
  }

  claim if succeeds {
    accounts.sum(account => account.saving)
      == (old accounts).sum(account => account.saving) + turns.sum(turn => turn.saving)
  }

  for at, turn in turns {
    Turn { saving, unrounded_saving, .. } = turn
    accounts[in_use[at]].add(Credit { days, good_pieces, saving, unrounded_saving })
  }
}

fn Account.add(edit self, take credit: Credit) {
  proved require @idea.is_in_use(credit.days)

  @saving = money.add(@saving, credit.saving)
  @credits.push(credit)
}
