// Splits a process's recorded days into stretches in which the same ideas were in use.
import ./account { Account, spans_anniversary }
import ./days { Days }
import ./overlap { Effect }
import ./process { Idea, Process }

// Both lists go by the ideas' turns, which are in order of adoption.
pub type Stretch {
  pub readonly days: Days,
  pub readonly in_use: List<Int>,      // the position of each one's account in the ledger
  pub readonly effects: List<Effect>,  // what was known of each one's effect on the first day
}

pub fn Stretch.new(accounts: [Account], days: Days) -> Stretch {
  claim result.days == days and result.effects.size == result.in_use.size
  claim every position in result.in_use {
    0 <= position < accounts.size and accounts[position].idea.is_in_use(days)
  }

  claim every turn in 1..result.in_use.size { result.in_use[turn - 1] < result.in_use[turn] }

  var in_use = List<Int>()
  for position, account in accounts {
    if account.idea.is_in_use(days) { in_use.push(position) }
  }

  Stretch { days, in_use, effects: in_use.map(position => accounts[position].evidence.effect) }
}

pub fn stretch_days(process: Process) -> List<Days> {
  claim every at in 1..result.size { result[at].first == result[at - 1].last + 1 }
  claim every days in result {
    every idea in process.ideas { not spans_anniversary(days, idea) }
  }

  recorded = process.recorded_days() else return []
  starts = process.ideas.flat_map(stretch_starts)
  prove every idea in process.ideas {
    if not idea.is_withdrawn_by(idea.anniversary()) { starts.has(idea.anniversary()) }
  }

  recorded.split(starts)
}

// An anniversary begins a stretch too, so that a credit is either in an award year or outside it.
// One that comes after a withdrawal would only stop the other ideas' months from cancelling out.
fn stretch_starts(idea: Idea) -> List<Int> {
  claim if not idea.is_withdrawn_by(idea.anniversary()) { result.has(idea.anniversary()) }

  anniversary = idea.award_year().last + 1
  var starts = idea.change_days()
  if not idea.is_withdrawn_by(anniversary) { starts.push(anniversary) }
  starts
}
