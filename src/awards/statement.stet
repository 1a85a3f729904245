// What the library gives back, and then how each part is filled in. Performance and Settlement are
// in settlement.stet, Reconciliation in reconciliation.stet, and Portion in team.stet.
part promises, proofs/totals

import json { Json }
import time { Date }
import ./account { Account }
import ./award_year { given_trial, is_due, is_forecast_for, performance, trial_of }
import ./checks { gives_each_idea_one_team }
import ./days { Days }
import ./ledger { Ledger }
import ./money { Money }
import ./process { Idea, Process }
import ./reconciliation { Reconciliation, reconcile }
import ./scale { Scale }
import ./settlement { Performance, Settlement, Trial, settle }
import ./shortfall { value_missing_pieces }
import ./team { Portion, Team }

pub data Statement is Json { processes: List<ProcessStatement>, teams: List<TeamStatement> }

pub data ProcessStatement {
  name: Text,
  verified_saving: Money,
  reconciliation: Reconciliation?,  // none if there are no output records
  ideas: List<IdeaStatement>,       // in order of adoption
}

pub data IdeaStatement {
  name: Text,
  team: Text,
  adopted: Date,
  withdrawn: Date?,
  credits: List<CreditLine>,
  verified_saving: Money,  // the sum of its credits, including any after its award year
  award_year_ends: Date,
  award_year: Performance,  // as far as the records go
  advance: Money,
  settlement: Settlement?,  // none until the records reach the end of the award year
}

pub data CreditLine { from: Date, to: Date, saving: Money }

// The advance, the final award and the balance cover only the ideas that are settled.
pub data TeamStatement {
  name: Text,
  verified_saving: Money,
  advance: Money,
  final_award: Money,
  balance: Money,
  members: List<Portion>,
  open_ideas: List<Text>,
}

// The process has to have passed its checks.
pub fn ProcessStatement.new(process: Process, scale: Scale) -> ProcessStatement {
  claim if succeeds { result.is_sound() }
  claim if succeeds { result.is_about(process) }
  claim if succeeds { result.has_savings_of(Ledger(process)) }
  claim if succeeds {
    every idea in result.ideas { idea.is_settled_when_due(process) }
  }

  claim if succeeds {
    result.follows_the_rule(process, scale, value_missing_pieces(process, Ledger(process), scale))
  }

  claim if succeeds {
    every idea in result.ideas {
      idea.is_not_overpaid(scale)
        and idea.is_within_the_cap(scale)
        and idea.gains_nothing_below_the_minimum(scale)
    }
  }

  claim if succeeds {
    every at, idea in process.ideas_by_adoption() {
      result.ideas[at].loses_nothing_to_low_output(scale, given_trial(idea, process))
        and result.ideas[at].gains_nothing_by_no_output(given_trial(idea, process))
    }
  }

  ledger = Ledger(process)
  recorded = process.recorded_days()
  with_missing_pieces = value_missing_pieces(process, ledger, scale)
  var ideas = List<IdeaStatement>()
  for at, account in ledger.accounts {
    trial = trial_of(account.idea, process)
    ideas.push(IdeaStatement(account, scale, recorded, trial, with_missing_pieces.get(at)))
  }

  ProcessStatement {
    name: process.name,
    verified_saving: ledger.verified_saving,
    reconciliation: reconcile(process, ledger.verified_saving),
    ideas,
  }
}

fn IdeaStatement.new(
  account: Account,
  scale: Scale,
  recorded: Days?,
  trial: Trial,
  with_missing_pieces: Money?,
) -> IdeaStatement {
  claim if succeeds {
    result.is_sound() and result.verified_saving == account.saving
  }

  claim if succeeds {
    result.is_about(account.idea) and result.is_not_overpaid(scale)
  }

  claim if succeeds { result.is_within_the_cap(scale) }
  claim if succeeds { result.gains_nothing_below_the_minimum(scale) }
  claim if succeeds { result.loses_nothing_to_low_output(scale, trial) }
  claim if succeeds { result.gains_nothing_by_no_output(trial) }
  claim if succeeds { result.award_year == performance(account) }
  claim if succeeds {
    (result.settlement is not none) == is_due(account.idea, recorded)
  }

  claim if succeeds and result.settlement is some(settlement) {
    settlement.follows_the_rule(
      scale, result.advance, result.award_year, trial, with_missing_pieces,
    )
  }

  idea = account.idea
  award_year = performance(account)
  IdeaStatement {
    name: idea.name,
    team: idea.team,
    adopted: idea.adopted,
    withdrawn: idea.withdrawn,
    credits: account.credits.map(credit => CreditLine {
      from: credit.days.first_date(),
      to: credit.days.last_date(),
      saving: credit.saving,
    }),
    verified_saving: account.saving,
    award_year_ends: idea.award_year().last_date(),
    award_year,
    advance: idea.advance,
    settlement: if is_due(idea, recorded) {
      settle(scale, idea.advance, award_year, trial, with_missing_pieces)
    } else {
      none
    },
  }
}

pub fn TeamStatement.new(team: Team, processes: [ProcessStatement]) -> TeamStatement {
  claim if succeeds { result.is_sound() }
  claim if succeeds { result.is_about(team, processes) }

  var verified_saving: Money = 0, advance: Money = 0, final_award: Money = 0
  var open_ideas = List<Text>()
  ideas = processes.flat_map(process => process.ideas.filter(idea => idea.team == team.name))
  for idea in ideas {
    verified_saving = money.add(verified_saving, idea.verified_saving)
    if idea.settlement is some(settlement) {
      advance = money.add(advance, idea.advance)
      final_award = money.add(final_award, settlement.final_award)
    } else {
      open_ideas.push(idea.name)
    }
  }

  balance = money.subtract(final_award, advance)
  members = team.portions(final_award, balance)
  TeamStatement {
    name: team.name,
    verified_saving,
    advance,
    final_award,
    balance,
    members,
    open_ideas,
  }
}
