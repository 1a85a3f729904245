// The library's entry point: describe a Plant, and pass it to `true_up`.
import json { Json }
import ./checks { Problem, check_plant }
import ./ledger { Ledger }
import ./money { TooLarge }
import ./process { Process }
import ./scale { Scale }
import ./statement { ProcessStatement, Statement, TeamStatement, value_missing_pieces }
import ./team { Team }

pub data Plant is Json { scale: Scale, teams: List<Team>, processes: List<Process> }

// Works out every idea's verified saving, every team's final award and every member's portion.
pub fn true_up(plant: Plant) -> Statement fails Problem | TooLarge {
  claim if succeeds { result.processes.size == plant.processes.size }
  claim if succeeds {
    every at, process in plant.processes { result.processes[at].is_about(process) }
  }

  claim if succeeds { result.teams.size == plant.teams.size }
  claim if succeeds {
    every process in result.processes { process.is_sound() }
  }

  claim if succeeds {
    every process in result.processes {
      every idea in process.ideas { idea.is_not_overpaid(plant.scale) }
    }
  }

  claim if succeeds {
    every at, process in plant.processes {
      every idea in result.processes[at].ideas { idea.is_settled_when_due(process) }
    }
  }

  claim if succeeds {
    every at, process in plant.processes {
      with_missing_pieces = value_missing_pieces(process, Ledger(process), plant.scale)
      result.processes[at].follows_the_rule(plant.scale, with_missing_pieces)
    }
  }

  claim if succeeds {
    every team in result.teams { team.is_sound() }
  }

  check_plant(plant.teams, plant.processes)
  processes = plant.processes.map(process => ProcessStatement(process, plant.scale))
  teams = plant.teams.map(team => TeamStatement(team, processes))
  Statement { processes, teams }
}
