// Puts a plan into words and tables.
import unicode
import ./changes { changes }
import ./channels { Channel }
import ./closest { closest_reuse }
import ./hex { Cell }
import ./honeycomb { Label }
import ./pattern { Pattern }
import ./plan { Plan }
import ./planner { Solution }

// How one cell fared. Everything that's printed about a cell comes from this.
data Outcome { cell: Cell, demand: Int, channels: List<Channel>, unmet: Int }

fn outcome_of(plan: Plan, cell: Cell) -> Outcome {
  require plan.scenario.needs.has(cell)
  claim result.cell == cell and result.demand == plan.scenario.needs[cell].demand
  claim is_permutation(result.channels, plan.channels(cell))
  claim result.unmet >= 0 and result.channels.size + result.unmet == result.demand

  Outcome {
    cell,
    demand: plan.scenario.needs[cell].demand,
    channels: plan.channels(cell).sorted(),
    unmet: plan.unmet(cell),
  }
}

fn mark(solution: Solution, cell: Cell, channel: Channel) -> Str {
  if solution.plan.pinned.has((cell, channel)) { return "*" }
  is_usual = if solution.is_replan {
    solution.plan.air.has((cell, channel))
  } else {
    solution.pattern.gives(cell, channel)
  }

  if is_usual { "" } else { "+" }
}

fn marked_channels(solution: Solution, outcome: Outcome) -> List<Text> {
  outcome.channels.map(channel => "{channel}{mark(solution, outcome.cell, channel)}")
}

fn spaced(words: [Text]) -> Text {
  if words.is_empty() { "-" } else { words.join(" ") }
}

fn summary(plan: Plan, outcomes: [Outcome]) -> Text {
  scenario = plan.scenario
  demand = outcomes.sum(outcome => outcome.demand).with_commas()
  assigned = outcomes.sum(outcome => outcome.channels.size).with_commas()
  unmet = outcomes.sum(outcome => outcome.unmet).with_commas()
  "{outcomes.size.with_noun("cell")}, {scenario.channel_count.with_noun("channel")}, "
    + "reuse distance {scenario.reuse}\n"
    + "Demand {demand} = {assigned} assigned + {unmet} unmet\n"
}

fn pattern_section(pattern: Pattern) -> Text {
  lattice = pattern.lattice
  var rows: List<List<Text>> = [["group of", "cells", "channels"]]
  for _, group in pattern.groups {
    channels = group.channels.sorted().map(channel => "{channel}")
    rows.push(["{group.cells[0]}", "{group.cells.size}", spaced(channels)])
  }

  "Pattern: repeats along {lattice.u} and {lattice.v} in {lattice.group_count().with_noun("group")}\n"
    + unicode.format_table(rows, [:left, :right])
}

fn changes_section(plan: Plan) -> Text {
  listed = changes(plan)
  if listed.is_empty() { return "Changes: none\n" }

  var rows: List<List<Text>> = [["cell", "channel", "change"]]
  for change in listed {
    rows.push(["{change.cell}", "{change.channel}", change.kind.label()])
  }

  added = listed.count(change => change.kind is :added)
  dropped = listed.size - added
  cells = Set.of(listed.map(change => change.cell)).size.with_noun("cell")
  "Changes: {dropped.with_commas()} dropped, {added.with_commas()} added, in {cells}\n"
    + unicode.format_table(rows, [:left, :right])
}

fn cell_table(solution: Solution, outcomes: [Outcome]) -> Text {
  var rows: List<List<Text>> = [["cell", "demand", "assigned", "unmet", "channels"]]
  for outcome in outcomes {
    rows.push([
      "{outcome.cell}",
      "{outcome.demand}",
      "{outcome.channels.size}",
      "{outcome.unmet}",
      spaced(marked_channels(solution, outcome)),
    ])
  }

  unicode.format_table(rows, [:left, :right, :right, :right])
}

fn label_of(solution: Solution, outcome: Outcome) -> Label {
  shortfall: List<Text> = if outcome.unmet > 0 { ["!{outcome.unmet}"] } else { [] }
  Label {
    cell: outcome.cell,
    words: marked_channels(solution, outcome) + shortfall,
    brief: ["({outcome.channels.size})"] + shortfall,
  }
}

// How to show the map: as hexagons, or as a table with a line for each cell.
pub type Layout = drawing(page_width: Int) | list

fn map_section(solution: Solution, outcomes: [Outcome], layout: Layout) -> Text {
  marks = if solution.is_replan { "* pinned, + new" } else { "* pinned, + patched in" }
  :drawing(page_width) = layout else return "Map ({marks})\n{cell_table(solution, outcomes)}"

  labels = outcomes.map(outcome => label_of(solution, outcome))
  var text = "Map ({marks}, !N unmet)\n{honeycomb.draw(labels, page_width)}"
  crowded = outcomes.filter(outcome => not label_of(solution, outcome).fits())
  if not crowded.is_empty() {
    text.add("\nCells with too many channels to draw\n{cell_table(solution, crowded)}")
  }

  text
}

fn reuse_section(plan: Plan) -> Text {
  channels = plan.channels_in_use()
  var rows: List<List<Text>> = [["channel", "cells", "steps", "between"]]
  for channel in channels {
    var row: List<Text> = ["{channel}", "{plan.users_of(channel).size}"]
    if closest_reuse(plan, channel) is some(pair) {
      row.extend(["{pair.distance()}", "{pair.first} and {pair.second}"])
    } else {
      row.extend(["-", "not reused"])
    }

    rows.push(row)
  }

  unused = unused_ranges(channels, plan.scenario.channel_count)
  "Closest reuse\n{unicode.format_table(rows, [:right, :right, :right])}"
    + if unused.is_empty() { "" } else { "Unused channels: {unused.join(" ")}\n" }
}

// Returns the gaps between the channels in use, which are in order, as in "3" or "5-9".
fn unused_ranges(in_use: [Channel], channel_count: Int) -> List<Text> {
  var ranges = List<Text>(), first = 1
  for end in in_use.map(channel => Int(channel)) + [channel_count + 1] {
    if first < end {
      ranges.push(if first == end - 1 { "{first}" } else { "{first}-{end - 1}" })
    }

    first = end + 1
  }

  ranges
}

expect unused_ranges([2, 3, 7], 9) == ["1", "4-6", "8-9"]
expect unused_ranges([1, 2], 2).is_empty() and unused_ranges([], 2) == ["1-2"]

fn unmet_section(solution: Solution, outcomes: [Outcome]) -> Text {
  short = outcomes.filter(outcome => outcome.unmet > 0)
  if short.is_empty() {
    "Unmet demand: none\n"
  } else {
    "Unmet demand\n{cell_table(solution, short)}"
  }
}

pub fn report(solution: Solution, layout: Layout) -> Text {
  plan = solution.plan
  outcomes = plan.scenario.needs.keys().sorted().map(cell => outcome_of(plan, cell))
  sections: List<Text> = [
    summary(plan, outcomes),
    if solution.is_replan { changes_section(plan) } else { pattern_section(solution.pattern) },
    map_section(solution, outcomes, layout),
    reuse_section(plan),
    unmet_section(solution, outcomes),
  ]

  sections.join("\n")
}

// Returns the plan as --save writes it, with a line such as "0,1 3 4" for each cell that has any.
pub fn saved_text(plan: Plan) -> Text {
  var text = ""
  for cell in plan.scenario.needs.keys().sorted() {
    channels = plan.channels(cell).sorted().map(channel => "{channel}")
    if not channels.is_empty() { text.add("{cell} {channels.join(" ")}\n") }
  }

  text
}
