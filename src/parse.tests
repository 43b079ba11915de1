import ./channels { ChannelSet }
import ./drawn { Shape, Statement }

const start = "channels 9\nreuse 3\ndemand 1 at 0,0 radius 1\n"

fn complaint(text: Str) -> Text {
  _ = parse(text) catch mistake { return mistake.describe() }
  "none"
}

test "reads every kind of line, in any order" {
  scenario = parse("""
    forbid 2 5-7 at 1,0 radius 1  # This comes before its cells.
    pin 4 9 at -1,0
    hold 1,0 to 5,5

    demand 2 at 1,0 to -1,0
    demand 0 at +1,0
    reuse 3
    channels 9
    """)
  var forbidden = ChannelSet()
  forbidden.add_all([Span { first: 2, last: 2 }, Span { first: 5, last: 7 }])
  left = Cell { q: -1, r: 0 }
  expect scenario == Scenario {
    channel_count: 9,
    reuse: 3,
    needs: Map.of_pairs([
      (left, Need { demand: 2 }),
      (Cell { q: 0, r: 0 }, Need { demand: 2, forbidden }),
      (Cell { q: 1, r: 0 }, Need { demand: 0, forbidden }),
    ]),
    pins: [
      Pin { cell: left, channel: 4, line_number: 2 },
      Pin { cell: left, channel: 9, line_number: 2 },
    ],
    held: Set.of([Cell { q: 1, r: 0 }]),
  }
}

// Returns what the statements ask of a cell: its demand, and the channels that it forbids.
fn asked_of(cell: Cell, statements: [Statement]) -> (Int, Set<Int>)? {
  var demand: Int? = none, forbidden = Set<Int>()
  for statement in statements {
    if statement is :demand(count, shape) and shape.covers(cell) { demand = count }
    if statement is :forbid(runs, shape) and shape.covers(cell) {
      for run in runs {
        forbidden.extend(List.filled_by(run.more + 1, index => run.first + index))
      }
    }
  }

  (try demand, forbidden)
}

test "a drawn scenario is read as it was meant" (drawn: List<Statement>) {
  // These are all the cells and channels that a statement can name.
  grid = List.filled_by(17 * 17, index => Cell { q: index / 17 - 8, r: index % 17 - 8 })
  channels = List.filled_by(16, index => index + 1)
  map = grid.filter(cell => asked_of(cell, drawn) is not none)

  var text = "", pins = List<Pin>(), lattice: Lattice? = none, line_number = 0
  for statement in drawn {
    // Lines that would be refused are left out.
    match statement {
      :demand(_, _) => {}
      :forbid(_, shape) | :hold(shape) => if not map.any(cell => shape.covers(cell)) { continue }
      :pin(pinned, spot) => for channel in pinned {
        pins.push(Pin { cell: spot.cell(), channel, line_number: line_number + 1 })
      }
      :lattice(u, v) => {
        if lattice is not none or u.q * v.r == u.r * v.q { continue }
        lattice = Lattice { u: u.cell(), v: v.cell() }
      }
    }

    text += statement.line()
    line_number += 1
  }

  text += "channels 16\nreuse 1"
  if map.is_empty() {
    expect complaint(text) == "the scenario needs a 'demand' line"
    return
  }

  scenario = parse(text)
  expect scenario.pins == pins and scenario.lattice == lattice
  expect scenario.needs.keys().sorted() == map
  expect scenario.held.keys().sorted()
    == map.filter(cell => drawn.any(line => line is :hold(shape) and shape.covers(cell)))
  for cell, need in scenario.needs {
    forbidden = Set.of(channels.filter(channel => need.forbidden.has(channel)))
    expect asked_of(cell, drawn) == (need.demand, forbidden)
  }
}

test "a ban covers just the cells of its area, however large that is" {
  radius = each(0, 1, 2, 3, 5, 1_000_000)
  scenario = parse("{start}demand 1 at 0,0 radius 3\nforbid 4 at 3,0 radius {radius}")
  expect scenario.needs.size == 37
  for cell, need in scenario.needs {
    distance = ((cell.q - 3).abs() + cell.r.abs() + (cell.q - 3 + cell.r).abs()) / 2
    expect need.forbidden.has(4) == (distance <= radius)
    expect not need.forbidden.has(3) and not need.forbidden.has(5)
  }
}

test "a hold of any size adds no cells" {
  area = each("0,0 radius 1000000000", "1000000000,-1000000000 to -1000000000,1000000000")
  scenario = parse("hold {area}\n{start}hold 0,0")
  expect scenario.needs == parse(start).needs and scenario.held == Set.of(scenario.needs.keys())
}

test "an area of any size is refused at once if it's too large for a map" {
  area = each(
    "0,0 radius 816",
    "0,0 radius 10000",
    "0,0 radius 1000000000",
    "0,0 to 2000000,0",
    "1000000000,-1000000000 to -1000000000,1000000000",
  )
  expect complaint("{start}demand {each(0, 1)} at {area}\ndemand 1 at 0,0 radius 10000")
    == "line 4: the map would have more than 2,000,000 cells"
}

test "a map may have as many cells as the limit, and no more" (earlier: List<Shape>, last: Shape) {
  grid = List.filled_by(17 * 17, index => Cell { q: index / 17 - 8, r: index % 17 - 8 })
  size = grid.count(cell => last.covers(cell) or earlier.any(shape => shape.covers(cell)))
  limit = size + each(-1, 0, 1)

  var draft = Draft {}
  fits = (earlier + [last]).all(shape => {
    words = shape.words()
    var line = Line { number: 1, words: words.words().list() }
    draft.set_demand(line.area(), 0, limit)
  })

  expect fits == (size <= limit) and draft.needs.size <= limit
}

test "says which line is missing" {
  expect complaint("") == "the scenario needs a 'channels' line"
  expect complaint("channels 1") == "the scenario needs a 'reuse' line"
  expect complaint("channels 1\r\nreuse 1\r\n") == "the scenario needs a 'demand' line"
}

test "says what's wrong with a line" {
  cell = "a cell such as 2,-1, with neither number beyond 1000000000"
  for (line, message) in [
    (
      "cell 0,0",
      "expected channels, reuse, lattice, demand, forbid, pin or hold, but found 'cell'",
    ),
    ("channels 4", "there's already a 'channels' line"),
    ("reuse 3", "there's already a 'reuse' line"),
    ("lattice 3,0 -6,0", "these vectors lie on one line"),
    ("lattice 0,0 3,0", "these vectors lie on one line"),
    ("lattice 9,1 10,2", "this lattice repeats after 2 steps, but the reuse distance is 3"),
    ("demand -1 at 0,0", "expected a number from 0 to 1000000000, but found '-1'"),
    ("demand 1 0,0", "expected 'at', but found '0,0'"),
    ("demand 1 at", "expected {cell}, but the line ends"),
    ("demand 1 at 0, 0", "expected {cell}, but found '0,'"),
    ("demand 1 at 0,1000000001", "expected {cell}, but found '0,1000000001'"),
    ("demand 1 at 0,-1000000000 radius 1", "this area reaches a coordinate beyond 1000000000"),
    ("forbid at 0,0", "expected a channel or a range such as 3-5, but found 'at'"),
    ("forbid 5-3 at 0,0", "expected a channel or a range such as 3-5, but found '5-3'"),
    ("forbid 8-10 at 0,0", "there's no channel 10: the last one is 9"),
    ("forbid 1 at 5,5 radius 1", "no cell there is on the map"),
    ("pin 0 at 0,0", "expected a channel, but found '0'"),
    ("pin 1 0,0", "expected 'at' or a channel, but found '0,0'"),
    ("pin 1 at 0,0 radius 1", "expected the end of the line, but found 'radius'"),
    ("hold", "expected {cell}, but the line ends"),
    ("hold 1 at 0,0", "expected {cell}, but found '1'"),
    ("hold 0,0 1,0", "expected the end of the line, but found '1,0'"),
    ("hold 5,5 radius 1", "no cell there is on the map"),
  ] {
    expect complaint(start + line) == "line 4: {message}"
  }
}

expect complaint("lattice 1,0 0,1\nlattice 1,0 0,1") == "line 2: there's already a 'lattice' line"
expect complaint("reuse 0") == "line 1: expected a number from 1 to 1000000000, but found '0'"

test "a comment doesn't hide the ban that follows a CR" {
  expect complaint(start + "# the observatory\rforbid 1 at 0,0\n")
    == "line 4: this has a line break that isn't LF or CR LF"
}

expect complaint(start + "\u{c}\n# A page break, or a spare CR, hides nothing.\r\r\n") == "none"

// These are all the ways that Unicode has to end a line.
table LineBreak | text: Str {
  lf            | "\n"
  cr_lf         | "\r\n"
  cr            | "\r"
  vertical      | "\u{b}"
  form_feed     | "\u{c}"
  next_line     | "\u{85}"
  line          | "\u{2028}"
  paragraph     | "\u{2029}"
}

test "however the lines end, each is read or the scenario is refused" (
  drawn: List<(Statement, Bool, LineBreak)>,
) {
  var plain = "channels 16\nreuse 1\ndemand 1 at -4,-4 to 4,4\n", text = copy plain
  for (statement, has_comment, ending) in drawn {
    if complaint(plain + statement.line()) != "none" { continue }
    plain += statement.line()
    text += "{statement.line().trim()}{if has_comment { " # café" } else { "" }}{ending.text}"
  }

  scenario = parse(text) catch _ {
    expect drawn.any(((_, _, ending)) => ending is not :lf | :cr_lf)
    return
  }

  expect scenario == parse(plain)
}

test "damaged text is read or refused, with no panic" (position: u16, new_byte: u8?) {
  var input = copy "{start}forbid 2 5-7 at 1,0 to 2,-1\npin 4 9 at -1,0 # note\n".bytes
  index = Int(position) % input.size
  if new_byte is some(byte) { input[index] = byte } else { input.truncate(index) }
  _ = complaint(input.utf8_lossy())
}

fn air_of(file: [u8]) -> Text {
  air = parse_air(file) catch mistake { return mistake.describe() }
  air.keys().sorted().map(((cell, channel)) => "{cell}:{channel}").join(" ")
}

test "reads a plan on the air, in any order and with any repeats" {
  lines = ["# last week", "2,-1 7 +3 7", "", "9,9", "\t0,0  1000000000 # 5", "2,-1 3 4"]
  text = each("", "\u{feff}") + lines.join(each("\n", "\r\n"))
  expect air_of(text) == "0,0:1000000000 2,-1:3 2,-1:4 2,-1:7"
  expect air_of("") == ""
}

test "a bad line on the air is refused by its number" {
  word = each("0", "-1", "1000000001", "2-3", "4+", "1,1")
  expect air_of("0,0 1\n1,0 2 {word}")
    == "line 2: expected a channel from 1 to 1000000000, but found '{word}'"
  expect air_of("\n\n{each("7", "0,1000000001", "channels")} 1")
    .starts_with("line 3: expected a cell")
  expect air_of("0,0 1 # old\r1,0 2") == "line 1: this has a line break that isn't LF or CR LF"
  expect air_of(concat(["0,0 1\n# ", [0xff]])) == "line 2: this isn't UTF-8 text"
}
