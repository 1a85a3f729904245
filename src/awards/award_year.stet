// Works out what an idea is settled on: how it did in its award year, and whether that's over.
import ./account { Account }
import ./days { Days }
import ./fraction { Fraction, short_units_in_a_cent, short_units_in_one }
import ./money { TooLarge }
import ./process { Count, Idea, Millionths, Process }
import ./saving { PreciseSaving }
import ./settlement { Performance, Trial }

// Adds up the credits of an award year. What `settle` scales by is rounded in the team's favor.
pub fn performance(account: Account) -> Performance {
  spec last_day = account.idea.anniversary() - 1

  claim if succeeds {
    result.saving
      == account.credits.sum(credit => if credit.days.last <= last_day { credit.saving } else { 0 })
  }

  claim if succeeds { result.is_precise_within(account.credits.size) }
  claim if succeeds { result.is_precise_on_setups() }
  claim if succeeds { is_forecast_for(result.forecast_pieces, account.idea) }

  idea = account.idea
  year = idea.award_year()
  credits = account.credits.filter(credit => credit.days.last <= year.last)
  var pieces = Fraction(0), precise = PreciseSaving {}
  for at, credit in credits {
    invariant if at == 0 {
      precise.in_all.top() == 0 and precise.in_all.bottom() == 1
    } else {
      precise.in_all.bottom() == short_units_in_one
    }

    invariant (
      precise.in_all.top() - credits[..at].sum(done => done.saving.units) * short_units_in_a_cent
    ).abs() <= at * short_units_in_a_cent

    pieces = pieces.plus(credit.good_pieces)
    spec so_far = precise.in_all.top()
    precise.add(credit.precise)

    // Each credit adds at most a cent to the gap. These steps make the proof quick.
    prove precise.in_all.top() == so_far + credit.precise.in_all.top()
    prove credit.precise.in_all.is_within_a_cent_of(credit.saving)
  }

  // Rounding the setups down favors the team when they're left out of the missing pieces' saving.
  setup_saving = precise.on_setups.to_money()
  precise_setup_saving = to_millionths(precise.on_setups, :floor)
  spec bottom = precise.on_setups.bottom()
  spec gap = precise_setup_saving.units - setup_saving.units * 10_000
  prove -5_001 * bottom < gap * bottom <= 5_000 * bottom
  Performance {
    saving: money.total(credits.map(credit => credit.saving)),
    precise_saving: to_millionths(precise.in_all, :ceiling),
    setup_saving,
    precise_setup_saving,
    pieces: pieces.to_int(:floor),
    // The plant isn't short of its forecast just because the idea was withdrawn early.
    forecast_pieces: idea.forecast_pieces.mul_div(idea.award_days_in_use(), year.count(), :ceiling)
      else fail TooLarge {},
  }
}

fn to_millionths(amount: Fraction, rounding: Round) -> Millionths {
  Millionths.units(amount.times(Fraction(1_000_000)).to_int(rounding))
}

// Returns true once the records reach the end of the award year.
pub fn is_due(idea: Idea, recorded: Days?) -> Bool {
  recorded is some(days) and days.last >= idea.award_year().last
}

// The idea has to have passed its checks.
pub fn trial_of(idea: Idea, process: Process) -> Trial {
  claim result == given_trial(idea, process)

  year = idea.award_year()
  days_in_use = idea.award_days_in_use()
  ruined_a_lot = days_in_use > 0 and process.output.any(record => {
    record.is_ruined_at_steps_of(idea)
      and record.days().shared_with(Days { first: year.first, last: year.first + days_in_use - 1 })
        > 0
  })

  Trial { days_in_use, days_in_year: year.count(), ruined_a_lot }
}

// The year's forecast is the idea's own, scaled down to the days it was in use, and rounded up.
pub spec fn is_forecast_for(pieces: Count, idea: Idea) -> Bool {
  opaque
  (pieces - 1) * days_in_year(idea)
    < idea.forecast_pieces * days_in_use(idea)
    <= pieces * days_in_year(idea)
}

// An idea's trial, as its dates and the process's records give it.
pub spec fn given_trial(idea: Idea, process: Process) -> Trial {
  opaque
  Trial {
    days_in_use: max(days_in_use(idea), 0),  // An idea for which it would be less is refused.
    days_in_year: days_in_year(idea),
    ruined_a_lot: ruined_a_lot(idea, process),
  }
}

spec fn days_in_year(idea: Idea) -> Int { idea.anniversary() - idea.adopted.day_number() }

spec fn days_in_use(idea: Idea) -> Int {
  min(idea.withdrawn?.day_number() else idea.anniversary(), idea.anniversary())
    - idea.adopted.day_number()
}

// A record that covers one of those days has no good piece, and scrap at a step that it names.
spec fn ruined_a_lot(idea: Idea, process: Process) -> Bool {
  first = idea.adopted.day_number()
  any record in process.output {
    max(record.from.day_number(), first)
        < min(record.to.day_number() + 1, first + days_in_use(idea))
      and record.good_pieces == 0
      and any step, usage in record.steps { usage.scrapped > 0 and idea.changes.has(step) }
  }
}
