// Puts a plan into words and tables.
import unicode
import ./hex { Cell }
import ./plan { Plan }
import ./scenario { Channel }

// How one cell fared. Everything that's printed about a cell comes from this.
data Outcome { cell: Cell, demand: Int, channels: List<Channel>, unmet: Int }

fn outcome_of(plan: Plan, cell: Cell) -> Outcome {
  require plan.scenario.needs.has(cell)
  claim result.cell == cell and result.demand == plan.scenario.needs[cell].demand
  claim is_permutation(result.channels, plan.channels(cell))
  claim result.unmet >= 0 and result.channels.size + result.unmet == result.demand

  Outcome {
    cell,
    demand: plan.scenario.needs[cell].demand,
    channels: plan.channels(cell).sorted(),
    unmet: plan.unmet(cell),
  }
}

fn labels(plan: Plan, outcome: Outcome) -> List<Text> {
  outcome.channels.map(channel => {
    if plan.pinned.has((outcome.cell, channel)) { "{channel}*" } else { "{channel}" }
  })
}

fn summary(plan: Plan, outcomes: [Outcome]) -> Text {
  scenario = plan.scenario
  demand = outcomes.sum(outcome => outcome.demand).with_commas()
  assigned = outcomes.sum(outcome => outcome.channels.size).with_commas()
  unmet = outcomes.sum(outcome => outcome.unmet).with_commas()
  "{outcomes.size.with_noun("cell")}, {scenario.channel_count.with_noun("channel")}, "
    + "reuse distance {scenario.reuse}\n"
    + "Demand {demand} = {assigned} assigned + {unmet} unmet\n"
}

fn cell_table(plan: Plan, outcomes: [Outcome]) -> Text {
  var rows: List<List<Text>> = [["cell", "demand", "assigned", "unmet", "channels"]]
  for outcome in outcomes {
    rows.push([
      "{outcome.cell}",
      "{outcome.demand}",
      "{outcome.channels.size}",
      "{outcome.unmet}",
      if outcome.channels.is_empty() { "-" } else { labels(plan, outcome).join(" ") },
    ])
  }

  unicode.format_table(rows, [:left, :right, :right, :right])
}

fn unmet_section(plan: Plan, outcomes: [Outcome]) -> Text {
  short = outcomes.filter(outcome => outcome.unmet > 0)
  if short.is_empty() { "Unmet demand: none\n" } else { "Unmet demand\n{cell_table(plan, short)}" }
}

pub fn report(plan: Plan) -> Text {
  outcomes = plan.scenario.needs.keys().sorted().map(cell => outcome_of(plan, cell))
  sections: List<Text> = [
    summary(plan, outcomes),
    "Map (* pinned)\n{cell_table(plan, outcomes)}",
    unmet_section(plan, outcomes),
  ]

  sections.join("\n")
}
