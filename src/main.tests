// These tests run the real main on a simulated machine.
import server/scenarios { CommandResult, run_command, start_command }
import ./awards/process { Forecast, Idea, Process }
import ./awards/samples { with_setups }
import ./awards/statement { Statement }

const example_bytes: [u8] = embed "../examples/bearings.json"
const report_bytes: [u8] = embed "../examples/bearings.txt"
const setups_bytes: [u8] = embed "../examples/setups.json"
const setups_report_bytes: [u8] = embed "../examples/setups.txt"
const minimum_bytes: [u8] = embed "../examples/minimum.json"
const minimum_report_bytes: [u8] = embed "../examples/minimum.txt"
const rings_bytes: [u8] = embed "../examples/rings.json"
const rings_report_bytes: [u8] = embed "../examples/rings.txt"
const demo_bytes: [u8] = embed "../examples/demo.stet"
const readme_bytes: [u8] = embed "../README.md"

fn example() -> Text { example_bytes.utf8_lossy() }

fn with_tool(scene: fn()) {
  scenarios.run(main, autostart: false, files: [("plant.json", example())], scene)
}

// Runs the command on the example, with one thing changed.
fn run_with(original: Str, changed: Str) -> CommandResult {
  run_command("", input: example().replace(original, changed))
}

fn refused(message: Str) -> CommandResult {
  CommandResult { exit_code: 1, stderr: "awards: {message}\n" }
}

test "the command prints the library's statement, from a file or standard input" with scenarios {
  with_tool(() => {
    result = run_command("plant.json --json")
    expect result.exit_code == 0
    expect json.decode<Statement>(result.stdout) == true_up(json.decode<Plant>(example()))
    expect run_command("--json", input: example()) == result
  })
}

test "the README shows its examples as they are, and the report that's printed" with scenarios {
  expect [rings_bytes, rings_report_bytes, demo_bytes].all(file => readme_bytes.contains(file))
  with_tool(() => {
    expect run_command("", input: rings_bytes.utf8_lossy())
      == CommandResult { stdout: rings_report_bytes.utf8_lossy() }
  })
}

test "the example's report" with scenarios {
  with_tool(() => {
    expect run_command("plant.json") == CommandResult { stdout: report_bytes.utf8_lossy() }
  })
}

test "the report of the example with setups" with scenarios {
  with_tool(() => {
    expect run_command("", input: setups_bytes.utf8_lossy())
      == CommandResult { stdout: setups_report_bytes.utf8_lossy() }
  })
}

test "a process shows its setups if its baseline has one, even if they come to 0" with scenarios {
  var plant = json.decode<Plant>(setups_bytes)
  var without = json.decode<Plant>(example()).processes[0]
  without.ideas.retain(idea => idea.team == "Toolroom")
  without.baseline = with_setups(without.baseline, "turning", 0, 0)
  plant.processes.insert(0, without)
  edit output = plant.processes[1].output[0]
  output = with_setups(output, "grinding", 84, 168)
  with_tool(() => {
    lines = run_command("", input: json.encode(plant)).stdout.lines().map(line => Text(line))
    shown = lines.filter(line => ["PROCESS", "lot sizes", "setups"].any(it => line.contains(it)))
    expect shown.map(line => line.words().list().join(" "))[1..] == [
      "PROCESS 6204 inner ring: verified saving 700.00",
      "Change in lot sizes 0.00",
      "Of that year, on setups 0.00",
    ]
  })
}

test "the JSON always has the two figures for setups, and no other" with scenarios {
  with_tool(() => {
    (input, lot_sizes, on_setups) =
      each((example(), "0.00", "0.00"), (setups_bytes.utf8_lossy(), "3200.00", "11000.00"))
    output = run_command("--json", input: input).stdout
    process = json.parse(output).at("processes").item(0)
    year = process.at("ideas").item(0).at("award_year")
    expect process.at("reconciliation").at("lot_sizes").json() == lot_sizes
    expect year.at("setup_saving").json() == on_setups
    expect output.count("setup") == output.count(`"setup_saving"`)
  })
}

test "the report of the example with a minimum" with scenarios {
  with_tool(() => {
    expect run_command("", input: minimum_bytes.utf8_lossy())
      == CommandResult { stdout: minimum_report_bytes.utf8_lossy() }
  })
}

test "the JSON always says how short a settled idea is, and the report only if it is"
    with scenarios {
  (minimum, hours, short) = each(
    (`, "minimum_saving": 5000`, "1160", "1000.00"),
    (`, "minimum_saving": 5000`, "1150", "0.00"),
    (`, "minimum_saving": 5000`, "1150.0001", "0.01"),
    (`, "minimum_saving": 5000`, "1210", "6000.00"),
    (`, "minimum_saving": 0`, "1210", "0.00"),
    ("", "1160", "0.00"),
    ("", "1210", "0.00"),
  )

  input =
    minimum_bytes.utf8_lossy().replace(`, "minimum_saving": 5000`, minimum).replace("1160", hours)
  with_tool(() => {
    output = run_command("--json", input: input).stdout
    idea = json.parse(output).at("processes").item(0).at("ideas").item(0)
    expect idea.at("settlement").at("short_of_minimum").json() == short

    report = run_command("", input: input).stdout
    expect report.contains("Short of the minimum by") == (short != "0.00")
  })
}

test "an idea that isn't settled isn't shown as short" with scenarios {
  with_tool(() => {
    input = minimum_bytes.utf8_lossy().replace("2026-12-31", "2026-06-30")
    report = run_command("", input: input).stdout
    expect report.contains("Advance, not settled yet") and not report.contains("minimum")
  })
}

test "a balance that's taken back is named as such" with scenarios {
  with_tool(() => {
    report = run_with(`"advance": 2000`, `"advance": 5000`).stdout
    expect report.lines().has("  Balance to reclaim                                 -2,606.10")
  })
}

test "the report has every process" with scenarios {
  var plant = json.decode<Plant>(example())
  plant.processes.push(Process { ..plant.processes[0], name: "cages", ideas: [] })
  with_tool(() => {
    report = run_command("", input: json.encode(plant)).stdout
    expect report.lines().filter(line => line.starts_with("PROCESS")) == [
      "PROCESS 6204 outer ring: verified saving 39,979.59",
      "PROCESS cages: verified saving 0.00",
    ]
  })
}

test "a name can't forge a line of the report" with scenarios {
  with_tool(() => {
    output = run_with(each("Toolroom", "Femi", "spark-out", "outer"), `x\nTEAM forged`).stdout
    expect output.contains("TEAM forged") and not output.contains("\nTEAM forged")
  })
}

test "a mistake in the plant is named, and nothing is printed" with scenarios {
  with_tool(() => {
    expect run_with("withdrawn", "withdrwan") == refused(
      `"processes[0].ideas[2]": line 39: withdrwan isn't allowed here. Did you mean withdrawn?`
    )
    expect run_with("2500", "-2500")
      == refused(`"processes[0].ideas[2].advance": must be at least 0`)
    expect run_with("2025-03-31", "2024-03-31")
      == refused("\"processes[0].output[0]\": `to` is before `from`")
    expect run_with(`"team": "Toolroom"`, `"team": "Tools"`)
      == refused(`idea "Quick-change jaws": its team isn't listed`)
    expect run_with("100000", "9000000000000000000")
      == refused("the figures are too large to add up")
  })
}

test "a figure that's out of range, or a blank name, is refused" with scenarios {
  with_tool(() => {
    expect run_with(`"percent": 20`, `"percent": 100.01`)
      == refused(`"scale.bands[0].percent": must be 0 to 100`)
    expect run_with(`0.80`, `-0.80`)
      == refused(`"processes[0].steps[0].material_price": must be at least 0`)
    expect run_with(`1050`, `-1050`)
      == refused(`"processes[0].output[0].steps.*.machine_hours, line 52": must be at least 0`)
    expect run_with(`"Bert"`, `" "`) == refused(`"teams[0].members[1].name": can't be blank`)
  })
}

test "a minimum that's negative, or finer than a cent, is refused as a cap is" with scenarios {
  field = each("cap", "minimum_saving")
  with_tool(() => {
    expect run_with(`"cap": 15000`, "\"{field}\": -1")
      == refused("\"scale.{field}\": must be at least 0")
    expect run_with(`"cap": 15000`, "\"{field}\": 0.001")
      == refused("\"scale.{field}\": must have at most 2 digits after the point")
  })
}

test "setups that can't be measured are refused, naming their place" with scenarios {
  (figures, why) = each(
    (`"setups": 0, "setup_hours": 120`, "it has setup hours, but no setup"),
    (`"setups": 120`, "it has only one of `setups` and `setup_hours`"),
    (
      `"setups": 1, "setup_hours": 2`,
      "it has a setup, but the baseline has none there to compare with",
    ),
  )

  place = `process "6204 outer ring", output from 2025-01-01, step "grinding"`
  with_tool(() => {
    expect run_with("1560", "1560, {figures}") == refused("{place}: {why}")
  })
}

test "an idea that needs a forecast cut is named, with its step" with scenarios {
  var plant = json.decode<Plant>(minimum_bytes)
  edit ideas = plant.processes[0].ideas
  ideas[0].changes["grinding"] = Forecast {}
  ideas.push(Idea { ..ideas[0], name: "Later" })
  with_tool(() => {
    expect run_command("", input: json.encode(plant)) == refused(
      `process "6204 inner ring", idea "Raise the feed", step "grinding": `
        + "a later idea shares the step before it's measured; a forecast cut is needed"
    )
  })
}

test "a negative figure for setups is refused" with scenarios {
  with_tool(() => {
    expect run_with(`1050`, `1050, "setups": -1, "setup_hours": 1`)
      == refused(`"processes[0].output[0].steps.*.setups, line 52": must be at least 0`)
    expect run_with(`1050`, `1050, "setups": 1, "setup_hours": -1`)
      == refused(`"processes[0].output[0].steps.*.setup_hours, line 52": must be at least 0`)
  })
}

test "a missing file and a request for help" with scenarios {
  with_tool(() => {
    expect run_command("x")
      == CommandResult { exit_code: 2, stderr: "awards: \"x\": no such file or folder\n" }
    expect run_command("--help").stdout.contains("usage")
  })
}

test "a reader that goes away ends the tool with 141" with scenarios {
  with_tool(() => {
    process = start_command("plant.json")
    process.close_output()
    expect process.wait_for_exit(1m) == 141
  })
}
