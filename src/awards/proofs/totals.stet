// Why the teams' totals add up to the plant's: each idea is counted for just one team.
part of statement

pub proof fn all_is_handed_out(statement: Statement, teams: [Team], processes: [Process]) {
  require gives_each_idea_one_team(teams, processes)
  require statement.processes.size == processes.size and statement.teams.size == teams.size
  require every at, process in statement.processes {
    process.is_about(processes[at]) and process.is_sound()
  }

  require every at, team in statement.teams { team.is_about(teams[at], statement.processes) }

  claim statement.is_all_handed_out()

  prove every at in 0..processes.size {
    has_one_team_each(statement.processes[at].ideas, teams)
  } by {
    shown_ideas_have_one_team(statement.processes[at], processes[at], teams)
  }

  plant_total(teams, statement.processes, idea => idea.verified_saving.units)
  plant_total(teams, statement.processes, idea => idea.final_award())
  plant_total(teams, statement.processes, idea => idea.settled_advance())
}

spec fn has_one_team_each(ideas: [IdeaStatement], teams: [Team]) -> Bool {
  every idea in ideas { teams.count(team => team.name == idea.team) == 1 }
}

proof fn shown_ideas_have_one_team(shown: ProcessStatement, process: Process, teams: [Team]) {
  require shown.is_about(process)
  require every idea in process.ideas { teams.count(team => team.name == idea.team) == 1 }

  claim has_one_team_each(shown.ideas, teams)
}

proof fn plant_total(
  teams: [Team],
  processes: [ProcessStatement],
  figure: fn(IdeaStatement) -> Int,
) {
  require every process in processes { has_one_team_each(process.ideas, teams) }

  claim teams.sum(team => ideas_of(team, processes).sum(figure))
    == processes.sum(process => process.ideas.sum(figure))

  if processes.last() is some(last) {
    earlier = processes[..processes.size - 1]
    plant_total(teams, earlier, figure)
    process_total(teams, last.ideas, figure)
    prove every team in teams {
      ideas_of(team, processes).sum(figure)
        == ideas_of(team, earlier).sum(figure)
          + last.ideas.sum(idea => if idea.team == team.name { figure(idea) } else { 0 })
    }
  }
}

proof fn process_total(teams: [Team], ideas: [IdeaStatement], figure: fn(IdeaStatement) -> Int) {
  require has_one_team_each(ideas, teams)

  claim teams.sum(team => ideas.sum(idea => if idea.team == team.name { figure(idea) } else { 0 }))
    == ideas.sum(figure)

  prove every idea in ideas {
    teams.sum(team => if idea.team == team.name { figure(idea) } else { 0 }) == figure(idea)
  } by {
    once_for_each_match(teams, idea.team, figure(idea))
  }

  sum_by_rows_or_columns(
    teams,
    ideas,
    (team, idea) => if idea.team == team.name { figure(idea) } else { 0 },
    team => ideas.sum(idea => if idea.team == team.name { figure(idea) } else { 0 }),
    figure,
  )
}

proof fn once_for_each_match(teams: [Team], name: Str, amount: Int) {
  claim teams.sum(team => if name == team.name { amount } else { 0 })
    == amount * teams.count(team => team.name == name)
}
