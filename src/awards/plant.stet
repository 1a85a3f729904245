// The library's entry point: describe a Plant, and pass it to `true_up`.
import json { Json }
import ./award_year { given_trial }
import ./checks { Problem, check_plant, records_each_day_once }
import ./ledger { Ledger }
import ./money { Amount, TooLarge }
import ./process { Process }
import ./scale { Scale }
import ./shortfall { value_missing_pieces }
import ./statement { ProcessStatement, Statement, TeamStatement, all_is_handed_out }
import ./team { Team }

pub data Plant is Json { scale: Scale, teams: List<Team>, processes: List<Process> }

// Works out every idea's verified saving, every team's final award and every member's portion.
pub fn true_up(plant: Plant) -> Statement fails Problem | TooLarge {
  // The terms of these claims are in promises.stet. Each process and idea is shown just as given.
  claim if succeeds { result.processes.size == plant.processes.size }
  claim if succeeds {
    every at, process in plant.processes { result.processes[at].is_about(process) }
  }

  // The savings add up, and are credited only for days in use, none of which is counted twice.
  claim if succeeds {
    every process in result.processes { process.is_sound() }
  }

  claim if succeeds {
    every process in plant.processes { records_each_day_once(process) }
  }

  // An idea is settled once its year is over, by the rule. What its missing pieces would have saved
  // is only tested.
  claim if succeeds {
    every at, process in plant.processes {
      every idea in result.processes[at].ideas { idea.is_settled_when_due(process) }
    }
  }

  claim if succeeds {
    every at, process in plant.processes {
      with_missing_pieces = value_missing_pieces(process, Ledger(process), plant.scale)
      result.processes[at].follows_the_rule(process, plant.scale, with_missing_pieces)
    }
  }

  // No award is above the cap, and low output never lifts one above its advance.
  claim if succeeds {
    every process in result.processes {
      every idea in process.ideas {
        idea.is_not_overpaid(plant.scale) and idea.is_within_the_cap(plant.scale)
      }
    }
  }

  // The scale has no part in a saving, and an idea that's below its minimum earns nothing.
  claim if succeeds {
    every at, process in plant.processes { result.processes[at].has_savings_of(Ledger(process)) }
  }

  claim if succeeds {
    every process in result.processes {
      every idea in process.ideas { idea.gains_nothing_below_the_minimum(plant.scale) }
    }
  }

  // However the missing pieces are valued, low output doesn't cost a team its advance, and with no
  // output it keeps no more than its days are worth. The year's count of pieces is only tested.
  claim if succeeds {
    every at, process in plant.processes {
      every position, idea in process.ideas_by_adoption() {
        shown = result.processes[at].ideas[position]
        shown.loses_nothing_to_low_output(plant.scale, given_trial(idea, process))
          and shown.gains_nothing_by_no_output(given_trial(idea, process))
      }
    }
  }

  // Each team gets what its own ideas come to, and its members get all of that.
  claim if succeeds { result.teams.size == plant.teams.size }
  claim if succeeds {
    every at, team in plant.teams { result.teams[at].is_about(team, result.processes) }
  }

  claim if succeeds {
    every team in result.teams { team.is_sound() }
  }

  // Nothing is lost between the ideas and the teams, and nothing is paid twice.
  claim if succeeds { result.is_all_handed_out() } by {
    if succeeds { all_is_handed_out(result, plant.teams, plant.processes) }
  }

  check_plant(plant.teams, plant.processes)
  processes = plant.processes.map(process => ProcessStatement(process, plant.scale))
  teams = plant.teams.map(team => TeamStatement(team, processes))
  Statement { processes, teams }
}

// Takes an idea from the statements of two plants, with the same scale, advance and forecast. One
// plant made the forecast, and the other made less, while the idea saved no less on its average
// piece, or the same on setups and otherwise no less. No more is reclaimed in the second. If that
// made no piece at all, the idea has to have been in use all year, and to have ruined no lot.
pub fn a_slow_plant_reclaims_no_more(
  busy: Plant,
  slow: Plant,
  process_at: Int,
  idea_at: Int,
) -> ProofOnly<Bool> {
  proved require busy.scale == slow.scale

  claim if succeeds { result }

  as_forecast = true_up(busy).processes[process_at].ideas[idea_at]
  low = true_up(slow).processes[process_at].ideas[idea_at]
  spec process = slow.processes[process_at]
  spec trial = given_trial(process.ideas_by_adoption()[idea_at], process)
  proof_only(
    if as_forecast.settlement is some(due)
        and low.settlement is some(settled)
        and as_forecast.advance == low.advance
        and as_forecast.award_year.pieces == as_forecast.award_year.forecast_pieces
        and low.award_year.pieces < low.award_year.forecast_pieces == as_forecast.award_year.pieces
        and (low.award_year.pieces > 0 or trial.is_full_and_clean())
        and low.award_year.is_no_worse_than(as_forecast.award_year.saving) {
      settled.balance >= min(due.balance, 0)
    } else {
      true
    }
  )
}

// Takes an idea from the statements of a plant, and of the same plant with another minimum.
pub fn a_minimum_changes_no_saving(
  plant: Plant,
  minimum_saving: Amount,
  process_at: Int,
  idea_at: Int,
) -> ProofOnly<Bool> {
  claim if succeeds { result }

  changed = Plant { ..plant, scale: Scale { ..plant.scale, minimum_saving } }
  before = true_up(plant).processes[process_at]
  after = true_up(changed).processes[process_at]
  (idea_before, idea_after) = (before.ideas[idea_at], after.ideas[idea_at])
  proof_only(
    after.verified_saving == before.verified_saving
      and idea_after.verified_saving == idea_before.verified_saving
      and idea_after.award_year == idea_before.award_year
  )
}
