// Credits one process's savings to its ideas, over all of its records.
//
// Each stretch is measured as a whole, so that good and bad weeks cancel out before the ideas are
// separated. A `position` is an account's in the ledger, and a `turn` counts only the accounts that
// are in use in a stretch.
import ./account { Account, Credit, spans_anniversary }
import ./checks { check_forecasts }
import ./costing { Period }
import ./fraction { Fraction }
import ./money { Money }
import ./overlap { Turn }
import ./process { Process }
import ./saving { PreciseSaving }
import ./stretch { Stretch, stretch_days }
import ./yardstick { Measurement, Yardstick }

// The accounts are in order of adoption. Ideas that were adopted on one day are in the order given.
pub type Ledger {
  pub readonly accounts: List<Account>,
  pub readonly verified_saving: Money,
  pub readonly stretches: List<Stretch>,
  yardstick: Yardstick,
}
  claim @accounts.sum(account => account.saving) == @verified_saving

// The process has to have passed its checks. It's still refused if an idea needs a forecast cut.
pub fn Ledger.new(process: Process) -> Ledger {
  claim if succeeds {
    identical(result.accounts.map(account => account.idea), process.ideas_by_adoption())
  }

  yardstick = Yardstick(process)
  var accounts = process.ideas_by_adoption().map(idea => Account(idea, yardstick))
  var stretches = List<Stretch>(), verified_saving: Money = 0
  runs = stretch_days(process)
  for done, days in runs {
    invariant every account in accounts {
      if done < runs.size { account.ends_before(runs[done].first) }
    }

    stretch = Stretch(accounts, days)
    stretches.push(stretch)

    period = Period(process.output, days)
    comparison = yardstick.compare(period) else continue
    check_forecasts(process, accounts, stretch)
    separation = comparison.separate(stretch.effects)

    post(edit accounts, stretch, separation.turns, comparison.good_pieces)
    verified_saving = money.add(verified_saving, separation.verified_saving)
    measurements = yardstick.measure_newest(period, stretch.effects, separation.turns)
    learn(edit accounts, stretch, measurements)
  }

  Ledger { accounts, verified_saving, stretches, yardstick }
}

// Measures a part of a stretch by itself. Returns what each account in use saved on a good piece
// there, by its position, or none if the part has no good piece.
pub fn Ledger.savings_per_piece(self, stretch: Stretch, part: Period) -> Map<Int, PreciseSaving>? {
  turns = try @yardstick.turns_in(part, stretch.effects)
  good_pieces = part.good_pieces()
  var savings = Map<Int, PreciseSaving>()
  for turn, position in stretch.in_use { savings[position] = turns[turn].precise.over(good_pieces) }
  savings
}

fn post(edit accounts: List<Account>, stretch: Stretch, turns: [Turn], good_pieces: Fraction) {
  proved require turns.size == stretch.in_use.size
  proved require every turn in turns { turn.precise.in_all.is_within_a_cent_of(turn.saving) }
  proved require every position in stretch.in_use {
    0 <= position < accounts.size and accounts[position].idea.is_in_use(stretch.days)
  }

  proved require every turn in 1..turns.size { stretch.in_use[turn - 1] < stretch.in_use[turn] }
  proved require every account in accounts {
    account.ends_before(stretch.days.first) and not spans_anniversary(stretch.days, account.idea)
  }

  claim accounts.size == (old accounts).size
  claim every position, account in accounts {
    identical(account.idea, (old accounts)[position].idea)
      and account.ends_before(stretch.days.last + 1)
  }

  claim if succeeds {
    accounts.sum(account => account.saving)
      == (old accounts).sum(account => account.saving) + turns.sum(turn => turn.saving)
  }

  Stretch { days, in_use, .. } = stretch
  for turn, Turn { saving, precise, .. } in turns {
    invariant every position, account in accounts {
      identical(account.idea, (old accounts)[position].idea)
        and account.ends_before(days.last + 1)
        and if turn < in_use.size and in_use[turn] <= position { account.ends_before(days.first) }
    }

    accounts[in_use[turn]].add(Credit { days, good_pieces, saving, precise })
  }
}

// An idea keeps the cut that it was measured to make, once another is adopted at its step.
fn learn(edit accounts: List<Account>, stretch: Stretch, measurements: [Measurement]) {
  for measured in measurements { accounts[stretch.in_use[measured.turn]].learn(measured) }
}
