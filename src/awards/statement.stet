// What the library gives back, and how each part is drawn up from a ledger.
part promises, proofs/totals

import json { Json }
import time { Date }
import ./account { Account }
import ./checks { gives_each_idea_one_team }
import ./days { Days }
import ./fraction { Fraction, short_units_in_a_cent, short_units_in_one }
import ./ledger { Ledger }
import ./money { Money, TooLarge }
import ./process { Count, Idea, Millionths, Process }
import ./reconciliation { Reconciliation, reconcile }
import ./saving { PreciseSaving }
import ./scale { Scale }
import ./settlement { Performance, Settlement, Trial, may_keep_more, settle }
import ./shortfall { savings_with_missing_pieces }
import ./team { Portion, Team }

pub data Statement is Json { processes: List<ProcessStatement>, teams: List<TeamStatement> }

pub data ProcessStatement {
  name: Text,
  verified_saving: Money,
  reconciliation: Reconciliation?,  // none if there are no output records
  ideas: List<IdeaStatement>,       // in order of adoption
}

pub data IdeaStatement {
  name: Text,
  team: Text,
  adopted: Date,
  withdrawn: Date?,
  credits: List<CreditLine>,
  verified_saving: Money,  // the sum of its credits, including any after its award year
  award_year_ends: Date,
  award_year: Performance,  // as far as the records go
  advance: Money,
  settlement: Settlement?,  // none until the records reach the end of the award year
}

pub data CreditLine { from: Date, to: Date, saving: Money }

// The advance, the final award and the balance cover only the ideas that are settled.
pub data TeamStatement {
  name: Text,
  verified_saving: Money,
  advance: Money,
  final_award: Money,
  balance: Money,
  members: List<Portion>,
  open_ideas: List<Text>,
}

// The process has to have passed its checks.
pub fn ProcessStatement.new(process: Process, scale: Scale) -> ProcessStatement {
  claim if succeeds { result.is_sound() }
  claim if succeeds { result.is_about(process) }
  claim if succeeds { result.has_savings_of(Ledger(process)) }
  claim if succeeds {
    every idea in result.ideas { idea.is_settled_when_due(process) }
  }

  claim if succeeds {
    result.follows_the_rule(process, scale, value_missing_pieces(process, Ledger(process), scale))
  }

  claim if succeeds {
    every idea in result.ideas {
      idea.is_not_overpaid(scale)
        and idea.is_within_the_cap(scale)
        and idea.gains_nothing_below_the_minimum(scale)
    }
  }

  claim if succeeds {
    every at, idea in process.ideas_by_adoption() {
      result.ideas[at].loses_nothing_to_low_output(scale, given_trial(idea, process))
        and result.ideas[at].gains_nothing_by_no_output(given_trial(idea, process))
    }
  }

  ledger = Ledger(process)
  recorded = process.recorded_days()
  with_missing_pieces = value_missing_pieces(process, ledger, scale)
  var ideas = List<IdeaStatement>()
  for at, account in ledger.accounts {
    trial = trial_of(account.idea, process)
    ideas.push(IdeaStatement(account, scale, recorded, trial, with_missing_pieces.get(at)))
  }

  ProcessStatement {
    name: process.name,
    verified_saving: ledger.verified_saving,
    reconciliation: reconcile(process, ledger.verified_saving),
    ideas,
  }
}

// Returns the savings of award years with their missing pieces, by the account's position. That
// means measuring records one by one, which is slow, so it's only done where it could change a
// settlement.
pub fn value_missing_pieces(process: Process, ledger: Ledger, scale: Scale) -> Map<Int, Money> {
  claim if succeeds {
    every at, account in ledger.accounts {
      if is_due(account.idea, process.recorded_days()) and performance(account) returns year {
        if year.is_at_stake(scale, account.idea.advance) { result.has(at) }
      }
    }
  }

  recorded = process.recorded_days()
  var years = Map<Int, Performance>()
  for at, account in ledger.accounts {
    invariant every earlier, other in ledger.accounts[..at] {
      if is_due(other.idea, recorded) and performance(other) returns its_year {
        if its_year.is_at_stake(scale, other.idea.advance) { years.has(earlier) }
      }
    }

    year = performance(account)
    if is_due(account.idea, recorded) and may_keep_more(scale, account.idea.advance, year) {
      years[at] = year
    }
  }

  savings_with_missing_pieces(process, ledger, years)
}

fn is_due(idea: Idea, recorded: Days?) -> Bool {
  recorded is some(days) and days.last >= idea.award_year().last
}

// The idea has to have passed its checks.
fn trial_of(idea: Idea, process: Process) -> Trial {
  claim result == given_trial(idea, process)

  year = idea.award_year()
  days_in_use = idea.award_days_in_use()
  ruined_a_lot = days_in_use > 0 and process.output.any(record => {
    record.is_ruined_at_steps_of(idea)
      and record.days().shared_with(Days { first: year.first, last: year.first + days_in_use - 1 })
        > 0
  })

  Trial { days_in_use, days_in_year: year.count(), ruined_a_lot }
}

fn IdeaStatement.new(
  account: Account,
  scale: Scale,
  recorded: Days?,
  trial: Trial,
  with_missing_pieces: Money?,
) -> IdeaStatement {
  claim if succeeds {
    result.is_sound() and result.verified_saving == account.saving
  }

  claim if succeeds {
    result.is_about(account.idea) and result.is_not_overpaid(scale)
  }

  claim if succeeds { result.is_within_the_cap(scale) }
  claim if succeeds { result.gains_nothing_below_the_minimum(scale) }
  claim if succeeds { result.loses_nothing_to_low_output(scale, trial) }
  claim if succeeds { result.gains_nothing_by_no_output(trial) }
  claim if succeeds { result.award_year == performance(account) }
  claim if succeeds {
    (result.settlement is not none) == is_due(account.idea, recorded)
  }

  claim if succeeds and result.settlement is some(settlement) {
    settlement.follows_the_rule(
      scale, result.advance, result.award_year, trial, with_missing_pieces,
    )
  }

  idea = account.idea
  award_year = performance(account)
  IdeaStatement {
    name: idea.name,
    team: idea.team,
    adopted: idea.adopted,
    withdrawn: idea.withdrawn,
    credits: account.credits.map(credit => CreditLine {
      from: credit.days.first_date(),
      to: credit.days.last_date(),
      saving: credit.saving,
    }),
    verified_saving: account.saving,
    award_year_ends: idea.award_year().last_date(),
    award_year,
    advance: idea.advance,
    settlement: if is_due(idea, recorded) {
      settle(scale, idea.advance, award_year, trial, with_missing_pieces)
    } else {
      none
    },
  }
}

// Adds up the credits of an award year. What `settle` scales by is rounded in the team's favor.
fn performance(account: Account) -> Performance {
  spec last_day = account.idea.anniversary() - 1

  claim if succeeds {
    result.saving
      == account.credits.sum(credit => if credit.days.last <= last_day { credit.saving } else { 0 })
  }

  claim if succeeds { result.is_precise_within(account.credits.size) }
  claim if succeeds { result.is_precise_on_setups() }
  claim if succeeds { is_forecast_for(result.forecast_pieces, account.idea) }

  idea = account.idea
  year = idea.award_year()
  credits = account.credits.filter(credit => credit.days.last <= year.last)
  var pieces = Fraction(0), precise = PreciseSaving {}
  for at, credit in credits {
    invariant if at == 0 {
      precise.in_all.top() == 0 and precise.in_all.bottom() == 1
    } else {
      precise.in_all.bottom() == short_units_in_one
    }

    invariant (
      precise.in_all.top() - credits[..at].sum(done => done.saving.units) * short_units_in_a_cent
    ).abs() <= at * short_units_in_a_cent

    pieces = pieces.plus(credit.good_pieces)
    spec so_far = precise.in_all.top()
    precise.add(credit.precise)

    // Each credit adds at most a cent to the gap. These steps make the proof quick.
    prove precise.in_all.top() == so_far + credit.precise.in_all.top()
    prove credit.precise.in_all.is_within_a_cent_of(credit.saving)
  }

  // Rounding the setups down favors the team when they're left out of the missing pieces' saving.
  setup_saving = precise.on_setups.to_money()
  precise_setup_saving = to_millionths(precise.on_setups, :floor)
  spec bottom = precise.on_setups.bottom()
  spec gap = precise_setup_saving.units - setup_saving.units * 10_000
  prove -5_001 * bottom < gap * bottom <= 5_000 * bottom
  Performance {
    saving: money.total(credits.map(credit => credit.saving)),
    precise_saving: to_millionths(precise.in_all, :ceiling),
    setup_saving,
    precise_setup_saving,
    pieces: pieces.to_int(:floor),
    // The plant isn't short of its forecast just because the idea was withdrawn early.
    forecast_pieces: idea.forecast_pieces.mul_div(idea.award_days_in_use(), year.count(), :ceiling)
      else fail TooLarge {},
  }
}

fn to_millionths(amount: Fraction, rounding: Round) -> Millionths {
  Millionths.units(amount.times(Fraction(1_000_000)).to_int(rounding))
}

pub fn TeamStatement.new(team: Team, processes: [ProcessStatement]) -> TeamStatement {
  claim if succeeds { result.is_sound() }
  claim if succeeds { result.is_about(team, processes) }

  var verified_saving: Money = 0, advance: Money = 0, final_award: Money = 0
  var open_ideas = List<Text>()
  ideas = processes.flat_map(process => process.ideas.filter(idea => idea.team == team.name))
  for idea in ideas {
    verified_saving = money.add(verified_saving, idea.verified_saving)
    if idea.settlement is some(settlement) {
      advance = money.add(advance, idea.advance)
      final_award = money.add(final_award, settlement.final_award)
    } else {
      open_ideas.push(idea.name)
    }
  }

  balance = money.subtract(final_award, advance)
  members = team.portions(final_award, balance)
  TeamStatement {
    name: team.name,
    verified_saving,
    advance,
    final_award,
    balance,
    members,
    open_ideas,
  }
}
