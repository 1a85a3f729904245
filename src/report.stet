// Lays a statement out for people to read.
import printf
import unicode { Align }
import ./awards/money { Money }
import ./awards/plant { Plant }
import ./awards/reconciliation { Reconciliation }
import ./awards/statement { IdeaStatement, ProcessStatement, Statement, TeamStatement }

// The statement has to be this plant's.
pub fn render(plant: Plant, statement: Statement) -> Text {
  var sections = List<Text>()
  for at, process in statement.processes {
    sections += process_sections(process, plant.processes[at].baseline.has_setups())
  }

  sections += statement.teams.map(team_section)
  sections.join("\n")
}

fn process_sections(process: ProcessStatement, shows_setups: Bool) -> List<Text> {
  var sections: List<Text> = [
    line("PROCESS {process.name}: verified saving {amount(process.verified_saving)}"),
  ]
  if process.reconciliation is some(costs) { sections.push(cost_table(costs, shows_setups)) }
  sections + process.ideas.map(idea => idea_section(idea, shows_setups))
}

fn cost_table(costs: Reconciliation, shows_setups: Bool) -> Text {
  var rows: List<List<Text>> = [
    ["Baseline cost for the same days", amount(costs.baseline_cost)],
    ["Change in volume", amount(costs.volume)],
  ]
  if shows_setups { rows.push(["Change in lot sizes", amount(costs.lot_sizes)]) }
  figures(
    rows + [
      ["Change in material prices", amount(costs.material_prices)],
      ["Ideas", amount(costs.ideas)],
      ["Other changes", amount(costs.other)],
      ["Actual cost", amount(costs.actual_cost)],
    ]
  )
}

fn idea_section(idea: IdeaStatement, shows_setups: Bool) -> Text {
  var heading = "IDEA {idea.name} ({idea.team}), adopted {idea.adopted}"
  if idea.withdrawn is some(date) { heading += ", withdrawn {date}" }

  var rows = List<List<Text>>()
  for credit in idea.credits {
    rows.push(["Saved {credit.from} to {credit.to}", amount(credit.saving)])
  }

  year = idea.award_year
  rows.push(["Verified saving", amount(idea.verified_saving)])
  rows.push(["Of that, by {idea.award_year_ends}", amount(year.saving)])
  if shows_setups {
    rows.push(["Of that year, on setups", amount(year.setup_saving)])
  }

  if idea.settlement is some(settlement) {
    if settlement.short_of_minimum > 0 {
      rows.push(["Short of the minimum by", amount(settlement.short_of_minimum)])
    }

    rows.push(["Earned on the scale", amount(settlement.earned)])
    if settlement.protected > 0 {
      output = "{year.pieces.with_commas()} of {year.forecast_pieces.with_commas()} pieces"
      rows.push(["Kept, as the plant made {output}", amount(settlement.protected)])
    }

    rows.push(["Final award", amount(settlement.final_award)])
    rows.push(["Advance", amount(idea.advance)])
    rows.push([
      if settlement.balance < 0 { "Balance to reclaim" } else { "Balance due" },
      amount(settlement.balance),
    ])
  } else {
    rows.push(["Advance, not settled yet", amount(idea.advance)])
  }

  line(heading) + figures(rows)
}

fn team_section(team: TeamStatement) -> Text {
  var rows: List<List<Text>> = [["", "Final award", "Balance"]]
  for portion in team.members {
    rows.push([portion.member, amount(portion.final_award), amount(portion.balance)])
  }

  rows.push(["Total", amount(team.final_award), amount(team.balance)])
  line("TEAM {team.name}: verified saving {amount(team.verified_saving)}")
    + figures(rows)
    + team.open_ideas.map(name => line("  Not settled yet: {name}")).join("")
}

// Lines up rows of a label and amounts. The empty first column indents them.
fn figures(rows: [List<Text>]) -> Text {
  indent: List<Text> = [""]
  alignments: List<Align> = [:left, :left, :right, :right]
  unicode.format_table(rows.map(row => indent + row), alignments)
}

// A name could otherwise hold a line break, and forge a line of the report.
fn line(text: Str) -> Text { printf.replace_control_chars(text) + "\n" }

fn amount(money: Money) -> Text { money.text().with_commas() }
