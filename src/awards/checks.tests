import ./process { Count, Hours }
import ./samples { date, idea, idle, record, rings, with_setups }

fn refusal(process: Process) -> Reason? {
  check_process(process) catch problem { return problem.reason }
  none
}

test "records may come in any order, and may begin some time after the baseline" {
  output = [idle("2025-04-01", "2025-04-30"), record("2025-03-01", "2025-03-31")]
  expect refusal(rings(output, [idea("dresser", "grinding", "2025-03-01")])) is none
}

test "each day has exactly one record" {
  january = record("2025-01-01", "2025-01-31")
  expect refusal(rings([january, january])) == :overlap
  expect refusal(rings([january, record("2025-01-31", "2025-02-28")])) == :overlap
  expect refusal(rings([record("2024-12-31", "2025-01-31")])) == :overlap
  expect refusal(rings([january, record("2025-02-02", "2025-02-28")])) == :gap
}

test "a record has figures for every step, and for no other" {
  var january = record("2025-01-01", "2025-01-31")
  _ = january.steps.swap_remove("grinding")
  expect check_process(rings([january])) fails Problem {
    place: `process "rings", output from 2025-01-01, step "grinding"`,
    reason: :missing_step,
  }

  january.material_prices["honing"] = 1
  expect refusal(rings([january])) == :unknown_step
  expect refusal(rings([Record { ..idle("2025-01-01", "2025-01-31"), good_pieces: 1 }]))
    == :missing_step
}

test "a record can't have figures for a step that the process doesn't have" {
  var january = record("2025-01-01", "2025-01-31")
  january.steps["honing"] = january.steps["grinding"]
  expect refusal(rings([january])) == :unknown_step
}

test "a process has distinct steps and a baseline to compare with" {
  expect refusal(Process { ..rings(), steps: [] }) == :no_steps
  expect refusal(Process { ..rings(), steps: rings().steps + rings().steps }) == :repeated_name
  expect refusal(Process { ..rings(), baseline: idle("2024-01-01", "2024-12-31") })
    == :empty_baseline

  var process = rings()
  process.baseline.material_prices["turning"] = 2
  expect refusal(process) == :priced_baseline
}

test "an idea changes steps that exist, on dates that can be measured" {
  dresser = idea("dresser", "grinding", "2025-01-31")
  expect refusal(rings([], [dresser])) is none
  expect refusal(rings([record("2025-02-01", "2025-02-28")], [dresser])) == :adopted_too_early
  expect refusal(rings([], [Idea { ..dresser, adopted: date("2024-12-31") }])) == :adopted_too_early
  expect refusal(rings([], [Idea { ..dresser, adopted: date("9999-01-01") }])) == :adopted_too_late
  expect refusal(rings([], [Idea { ..dresser, withdrawn: date("2025-01-30") }]))
    == :withdrawn_too_early
  expect refusal(rings([], [Idea { ..dresser, changes: Map() }])) == :no_steps
  expect refusal(rings([], [idea("stone", "honing", "2025-01-31")])) == :unknown_step
}

test "a step gives both figures for its setups or neither, and no hours without a setup" {
  (setups, hours, reason): (Count?, Hours?, Reason?) = each(
    (none, none, none),
    (0, 0, none),
    (120, 0, none),
    (120, 120, none),
    (120, none, :unpaired_setups),
    (0, none, :unpaired_setups),
    (none, 120, :unpaired_setups),
    (none, 0, :unpaired_setups),
    (0, 120, :hours_without_setup),
    (0, 0.000001, :hours_without_setup),
  )

  var process = rings([with_setups(record("2025-01-01", "2025-12-31"), "grinding", setups, hours)])
  process.baseline = with_setups(process.baseline, "grinding", 120, 240)
  in_baseline = Process {
    ..rings(),
    baseline: with_setups(rings().baseline, "grinding", setups, hours),
  }

  if reason is some(why) {
    expect check_process(process) fails Problem {
      place: `process "rings", output from 2025-01-01, step "grinding"`,
      reason: why,
    }

    expect check_process(in_baseline) fails Problem {
      place: `process "rings", baseline, step "grinding"`,
      reason: why,
    }
  } else {
    expect refusal(process) is none and refusal(in_baseline) is none
  }
}

test "a setup needs one at its own step in the baseline" {
  var process = rings([with_setups(record("2025-01-01", "2025-12-31"), "grinding", 1, 2)])
  process.baseline = with_setups(process.baseline, "turning", 100, 200)
  if each(true, false) {
    process.baseline = with_setups(process.baseline, "grinding", 0, 0)
  }

  expect check_process(process) fails Problem {
    place: `process "rings", output from 2025-01-01, step "grinding"`,
    reason: :no_baseline_setup,
  }

  process.output[0] = with_setups(process.output[0], "grinding", 0, 0)
  expect refusal(process) is none
}
