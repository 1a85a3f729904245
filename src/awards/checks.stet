// Refuses input that would give a wrong award. The other modules rely on these checks.
import unicode
import ./account { Account }
import ./overlap { is_changed }
import ./process { Idea, Process, Record, Usage }
import ./stretch { Stretch }
import ./team { Team }

pub data Problem { place: Text, reason: Reason }

pub table Reason      | message: Str {
  repeated_name       | "that name is used twice"
  no_steps            | "it names no step"
  unknown_team        | "its team isn't listed"
  unknown_step        | "the process has no such step"
  missing_step        | "its figures are missing"
  unpaired_setups     | "it has only one of `setups` and `setup_hours`"
  hours_without_setup | "it has setup hours, but no setup"
  no_baseline_setup   | "it has a setup, but the baseline has none there to compare with"
  empty_baseline      | "it has no good pieces to compare with"
  priced_baseline     | "its material prices belong in the process's steps"
  overlap             | "it begins before the baseline or the previous record has ended"
  gap                 | "the days before it have no record; give idle days one with 0 good pieces"
  adopted_too_early   | "it was adopted before the output records begin, or the baseline ended"
  adopted_too_late    | "its award year would end after the year 9999"
  withdrawn_too_early | "it was withdrawn before it was adopted"
  forecast_needed     | "a later idea shares the step before it's measured; a forecast cut is needed"
}

Problem is Shown {
  fn text(self) -> Text { "{@place}: {@reason.message}" }
}

// Each idea belongs to one team, and only one.
pub spec fn gives_each_idea_one_team(teams: [Team], processes: [Process]) -> Bool {
  every process in processes {
    every idea in process.ideas { teams.count(team => team.name == idea.team) == 1 }
  }
}

// From an idea's adoption to the last day with a record, each day is in one record, and only one.
pub spec fn records_each_day_once(process: Process) -> Bool {
  every day: Int {
    if (any idea in process.ideas { idea.adopted.day_number() <= day })
        and any record in process.output { day <= record.to.day_number() } {
      process.output.count(record => covers(record, day)) == 1
    }
  }
}

spec fn covers(record: Record, day: Int) -> Bool {
  record.from.day_number() <= day <= record.to.day_number()
}

pub fn check_plant(teams: [Team], processes: [Process]) {
  claim if succeeds { gives_each_idea_one_team(teams, processes) }
  claim if succeeds {
    every process in processes { records_each_day_once(process) }
  }

  check_distinct("team", teams.map(team => Text(team.name)))
  for team in teams {
    place = named("team", team.name)
    check_distinct("{place}, member", team.members.map(member => Text(member.name)))
  }

  check_distinct("process", processes.map(process => Text(process.name)))
  for process in processes { check_process(process) }

  ideas = processes.flat_map(process => process.ideas)
  check_distinct("idea", ideas.map(idea => Text(idea.name)))
  for idea in ideas {
    if not teams.any(team => team.name == idea.team) {
      fail Problem { place: named("idea", idea.name), reason: :unknown_team }
    }
  }
}

fn check_process(process: Process) {
  claim if succeeds { records_each_day_once(process) }

  place = named("process", process.name)
  if process.steps.is_empty() { fail Problem { place, reason: :no_steps } }
  check_distinct("{place}, step", process.steps.map(step => Text(step.name)))
  check_baseline("{place}, baseline", process)
  check_output(place, process)
  for idea in process.ideas { check_idea(named("{place}, idea", idea.name), process, idea) }
}

fn check_baseline(place: Str, process: Process) {
  baseline = process.baseline
  if baseline.good_pieces == 0 { fail Problem { place, reason: :empty_baseline } }
  if not baseline.material_prices.is_empty() { fail Problem { place, reason: :priced_baseline } }
  check_record(place, process, baseline)
}

// A day that was recorded twice would be paid twice, and one that was left out could hide a loss.
fn check_output(process_place: Str, process: Process) {
  claim every day: Int {
    if succeeds
        and (any record in process.output { record.from.day_number() <= day })
        and any record in process.output { day <= record.to.day_number() } {
      process.output.count(record => covers(record, day)) == 1
    }
  }

  records = process.output_by_date()
  var last_day = process.baseline.days().last
  for at, record in records {
    invariant every earlier in records[..at] {
      records[0].from.day_number() <= earlier.from.day_number()
        and earlier.to.day_number() <= last_day
    }

    invariant every day: Int {
      records[..at].count(earlier => covers(earlier, day))
        == if at > 0 and records[0].from.day_number() <= day <= last_day { 1 } else { 0 }
    }

    place = "{process_place}, output from {record.from}"
    days = record.days()
    if days.first <= last_day { fail Problem { place, reason: :overlap } }
    if at > 0 and days.first > last_day + 1 { fail Problem { place, reason: :gap } }
    check_record(place, process, record)
    last_day = days.last
  }
}

fn check_record(place: Str, process: Process, record: Record) {
  check_steps_exist(place, process, record.steps.keys() + record.material_prices.keys())
  if record.stood_still() { return }

  // A step that was left out would look as if it had cost nothing.
  if process.steps.first_where(step => not record.steps.has(step.name)) is some(missing) {
    fail Problem { place: named("{place}, step", missing.name), reason: :missing_step }
  }

  for step, usage in record.steps {
    baseline = process.baseline.steps.get(step) else panic("the baseline is checked first")
    if setup_problem(usage, baseline) is some(reason) {
      fail Problem { place: named("{place}, step", step), reason }
    }
  }
}

fn setup_problem(usage: Usage, baseline: Usage) -> Reason? {
  if (usage.setups is none) != (usage.setup_hours is none) { return :unpaired_setups }
  if usage.setup_hours is some(hours) and hours > 0 and not usage.has_setups() {
    return :hours_without_setup
  }

  if usage.has_setups() and not baseline.has_setups() { return :no_baseline_setup }
  none
}

fn check_idea(place: Str, process: Process, idea: Idea) {
  claim if succeeds and process.output.size > 0 {
    any record in process.output { record.from.day_number() <= idea.adopted.day_number() }
  }

  if idea.changes.is_empty() { fail Problem { place, reason: :no_steps } }
  check_steps_exist(place, process, idea.changes.keys())

  if idea.adopted <= process.baseline.to
      or (process.output.size > 0 and process.output.all(record => idea.adopted < record.from)) {
    fail Problem { place, reason: :adopted_too_early }
  }

  if idea.adopted.plus_months(12) is none { fail Problem { place, reason: :adopted_too_late } }
  if idea.withdrawn is some(withdrawn) and withdrawn < idea.adopted {
    fail Problem { place, reason: :withdrawn_too_early }
  }
}

// With neither a measurement nor a forecast, an idea's saving at a step would all go to a later
// idea there, and its advance would be reclaimed. Whether it was measured in time only shows as the
// ledger is drawn up, so the ledger calls this, for each stretch that has some good pieces.
pub fn check_forecasts(process: Process, accounts: [Account], stretch: Stretch) {
  for turn, position in stretch.in_use {
    Account { idea, evidence, .. } = accounts[position]
    if idea.advance == 0 or idea.forecasts_a_cut() { continue }
    if idea.award_year().last < stretch.days.first { continue }

    for step, _ in stretch.effects[turn].cuts {
      if is_changed(step, stretch.effects[turn + 1..]) and not evidence.is_measured_at(step) {
        idea_place = named("{named("process", process.name)}, idea", idea.name)
        place = named("{idea_place}, step", process.steps[step].name)
        fail Problem { place, reason: :forecast_needed }
      }
    }
  }
}

fn check_steps_exist(place: Str, process: Process, names: [Text]) {
  for name in names {
    if not process.steps.any(step => step.name == name) {
      fail Problem { place: named("{place}, step", name), reason: :unknown_step }
    }
  }
}

fn check_distinct(kind: Str, names: [Text]) {
  claim if succeeds {
    every j in 0..names.size {
      every i in 0..j { names[i] != names[j] }
    }
  }

  var seen = Set<Text>()
  for name in names {
    if not seen.add(unicode.name_key(name)) {
      fail Problem { place: named(kind, name), reason: :repeated_name }
    }
  }
}

fn named(kind: Str, name: Str) -> Text { "{kind} \"{name}\"" }
