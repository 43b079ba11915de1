// Reads a scenario, or a plan that's on the air, from its text. README.md describes the formats,
// and NOTES.md has their finer points.
import ./channels { Channel, Span, is_in }
import ./hex { Area, Cell, Coordinate, Count, Positive, max_number }
import ./lattice { Lattice, of_vectors }
import ./scenario { Air, Mistake, Need, Pin, Scenario }

const max_cells = 2_000_000

// The words of one line, which are read from left to right.
type Line { number: Int, words: List<Str>, position: Size = 0 }

fn Line.mistake(self, message: Str) -> Mistake { Mistake { line_number: @number, message } }

fn Line.expected(self, what: Str) -> Mistake {
  found = if @is_done() { "the line ends" } else { "found '{@words[@position]}'" }
  @mistake("expected {what}, but {found}")
}

fn Line.is_done(self) -> Bool { @position == @words.size }

// Moves past the next word if it's this keyword.
fn Line.accept(edit self, keyword: Str) -> Bool {
  if @words.get(@position) != keyword { return false }
  @position += 1
  true
}

fn Line.next<T: Plain>(edit self, what: Str, convert: fn(Str) -> T?) -> T {
  word = @words.get(@position) else fail @expected(what)
  value = convert(word) else fail @expected(what)
  @position += 1
  value
}

fn to_positive(word: Str) -> Positive? { Positive.of(try word.to_int()) }

fn to_cell(word: Str) -> Cell? {
  (q, r) = word.cut(',')
  Cell { q: try Coordinate.of(try q.to_int()), r: try Coordinate.of(try (try r).to_int()) }
}

fn to_span(word: Str) -> Span? {
  (start, end) = word.cut('-')
  first = try to_positive(start)
  last = try to_positive(end else start)
  if first <= last { Span { first, last } } else { none }
}

fn Line.positive(edit self) -> Positive {
  @next("a number from 1 to {max_number}", word => to_positive(word))
}

fn Line.count(edit self) -> Count {
  @next("a number from 0 to {max_number}", word => Count.of(try word.to_int()))
}

fn Line.cell(edit self) -> Cell {
  @next("a cell such as 2,-1, with neither number beyond {max_number}", word => to_cell(word))
}

fn Line.area(edit self) -> Area {
  cell = @cell()
  if @accept("to") {
    other = @cell()
    low = Cell { q: min(cell.q, other.q), r: min(cell.r, other.r) }
    return :between(low, Cell { q: max(cell.q, other.q), r: max(cell.r, other.r) })
  }

  radius: Count = if @accept("radius") { @count() } else { 0 }
  if max(cell.q.abs(), cell.r.abs()) + radius > max_number {
    fail @mistake("this area reaches a coordinate beyond {max_number}")
  }

  :around(cell, radius)
}

// Reads one or more items, and the word `at` that follows them.
fn Line.list_before_at<T: Plain>(edit self, what: Str, convert: fn(Str) -> T?) -> List<T> {
  var items: List<T> = [@next(what, convert)]
  while not @accept("at") { items.push(@next("'at' or {what}", convert)) }
  items
}

type Ban { spans: List<Span>, area: Area, line_number: Int }

type Hold { area: Area, line_number: Int }

type GivenLattice { lattice: Lattice, line_number: Int }

// What the lines so far have said. Bans, holds and the lattice are checked once the rest is known.
type Draft {
  channel_count: Positive? = none,
  reuse: Positive? = none,
  needs: Map<Cell, Need> = Map(),
  bans: List<Ban> = [],
  pins: List<Pin> = [],
  holds: List<Hold> = [],
  given: GivenLattice? = none,
}
  claim every _, need in @needs { need.forbidden.spans.is_empty() }
  claim @needs.size <= max_cells

// Returns how many cells a map would have with these added, if they're all different.
spec fn size_with(needs: Map<Cell, Need>, cells: [Cell]) -> Int {
  needs.size + cells.count(cell => not needs.has(cell))
}

// Returns false, with the work half done, if the map would have more than `limit` cells. Neither
// the map nor the list of the area's cells ever gets longer than that.
fn Draft.set_demand(edit self, area: Area, demand: Count, limit: Size) -> Bool {
  proved require @needs.size <= limit <= max_cells and area.has_corners_in_order()
  claim @needs.size <= limit

  // An area that's too large by itself can't be listed, but `Area.cells` proves its count right.
  claim result == (area.cell_count() <= limit and size_with(old @needs, area.cells()) <= limit)
  claim if result {
    every cell: Cell {
      @needs.get(cell) == if area.has(cell) { Need { demand } } else { (old @needs).get(cell) }
    }
  }

  if area.cell_count() > limit { return false }
  cells = area.cells()
  for done, cell in cells {
    invariant @needs.size == size_with(old @needs, cells[..done]) <= limit
    invariant every other: Cell {
      @needs.get(other)
        == if cells[..done].has(other) { Need { demand } } else { (old @needs).get(other) }
    }

    if @needs.size == limit and not @needs.has(cell) { return false }
    @needs[cell] = Need { demand }
  }

  true
}

fn Draft.add(edit self, edit line: Line) {
  if line.accept("channels") {
    if @channel_count is not none { fail line.mistake("there's already a 'channels' line") }
    @channel_count = line.positive()
  } else if line.accept("reuse") {
    if @reuse is not none { fail line.mistake("there's already a 'reuse' line") }
    @reuse = line.positive()
  } else if line.accept("lattice") {
    if @given is not none { fail line.mistake("there's already a 'lattice' line") }
    u = line.cell()
    lattice = of_vectors(u, line.cell()) else fail line.mistake("these vectors lie on one line")
    @given = GivenLattice { lattice, line_number: line.number }
  } else if line.accept("demand") {
    demand = line.count()
    if not line.accept("at") { fail line.expected("'at'") }
    if not @set_demand(line.area(), demand, max_cells) {
      fail line.mistake("the map would have more than {max_cells.with_commas()} cells")
    }
  } else if line.accept("forbid") {
    spans = line.list_before_at("a channel or a range such as 3-5", word => to_span(word))
    @bans.push(Ban { spans, area: line.area(), line_number: line.number })
  } else if line.accept("pin") {
    channels = line.list_before_at("a channel", word => to_positive(word))
    cell = line.cell()
    for channel in channels { @pins.push(Pin { cell, channel, line_number: line.number }) }
  } else if line.accept("hold") {
    @holds.push(Hold { area: line.area(), line_number: line.number })
  } else {
    fail line.expected("channels, reuse, lattice, demand, forbid, pin or hold")
  }

  if not line.is_done() { fail line.expected("the end of the line") }
}

spec fn have_same_demand(a: Map<Cell, Need>, b: Map<Cell, Need>) -> Bool {
  every cell: Cell { a.get(cell)?.demand == b.get(cell)?.demand }
}

spec fn is_forbidden(needs: Map<Cell, Need>, cell: Cell, channel: Int) -> Bool {
  needs.get(cell) is some(need) and is_in(channel, need.forbidden.spans)
}

spec fn is_on_map(area: Area, needs: Map<Cell, Need>) -> Bool {
  any cell: Cell { needs.has(cell) and area.has(cell) }
}

// Returns the map's cells in a line's area. It's a mistake if there are none.
fn map_cells_in(area: Area, needs: Map<Cell, Need>, line_number: Int) -> List<Cell> {
  claim succeeds == is_on_map(area, needs)
  claim if succeeds {
    every cell: Cell { result.has(cell) == (needs.has(cell) and area.has(cell)) }
  }

  // The area may be far larger than the map, so look through whichever has fewer cells.
  cells = if area.cell_count() < needs.size {
    area.cells().filter(cell => needs.has(cell))
  } else {
    needs.keys().filter(cell => area.has(cell))
  }

  if cells.is_empty() {
    fail Mistake { line_number, message: "no cell there is on the map" }
  }

  cells
}

spec fn Ban.covers(self, cell: Cell, channel: Int) -> Bool {
  @area.has(cell) and is_in(channel, @spans)
}

spec fn Ban.is_valid(self, channel_count: Int, needs: Map<Cell, Need>) -> Bool {
  (every span in @spans { span.last <= channel_count }) and is_on_map(@area, needs)
}

fn apply_ban(edit scenario: Scenario, ban: Ban) {
  claim succeeds == ban.is_valid(scenario.channel_count, old scenario.needs)
  claim have_same_demand(scenario.needs, old scenario.needs)
  claim if succeeds {
    every cell: Cell, channel: Int {
      is_forbidden(scenario.needs, cell, channel)
        == (is_forbidden(old scenario.needs, cell, channel)
          or (scenario.needs.has(cell) and ban.covers(cell, channel)))
    }
  }

  line_number = ban.line_number
  if ban.spans.first_where(span => span.last > scenario.channel_count) is some(span) {
    message = "there's no channel {span.last}: the last one is {scenario.channel_count}"
    fail Mistake { line_number, message }
  }

  cells = map_cells_in(ban.area, scenario.needs, line_number)
  for done, cell in cells {
    invariant have_same_demand(scenario.needs, old scenario.needs)
    invariant every other: Cell, channel: Int {
      is_forbidden(scenario.needs, other, channel)
        == (is_forbidden(old scenario.needs, other, channel)
          or (cells[..done].has(other) and is_in(channel, ban.spans)))
    }

    scenario.needs[cell].forbidden.add_all(ban.spans)
  }
}

fn held_cells(holds: [Hold], needs: Map<Cell, Need>) -> Set<Cell> {
  claim succeeds == every hold in holds { is_on_map(hold.area, needs) }
  claim if succeeds {
    every cell: Cell {
      result.has(cell) == (needs.has(cell) and any hold in holds { hold.area.has(cell) })
    }
  }

  var held = Set<Cell>()
  for hold in holds {
    held.extend(map_cells_in(hold.area, needs, hold.line_number))
  }

  held
}

fn apply_lattice(edit scenario: Scenario, given: GivenLattice) {
  spacing = given.lattice.spacing()
  if spacing < scenario.reuse {
    message = "this lattice repeats after {spacing.with_noun("step")}, "
      + "but the reuse distance is {scenario.reuse}"
    fail Mistake { line_number: given.line_number, message }
  }

  scenario.lattice = given.lattice
}

fn missing(keyword: Str) -> Mistake {
  Mistake { line_number: none, message: "the scenario needs a '{keyword}' line" }
}

spec fn Draft.is_valid(self) -> Bool {
  @channel_count is some(channel_count)
    and @reuse is some(reuse)
    and not @needs.is_empty()
    and (every ban in @bans { ban.is_valid(channel_count, @needs) })
    and (every hold in @holds { is_on_map(hold.area, @needs) })
    and if @given is some(given) { given.lattice.spacing() >= reuse }
}

// Makes the scenario that the lines describe. Every ban and hold applies, wherever its line came.
fn Draft.finish(take self) -> Scenario {
  claim succeeds == (old self).is_valid()
  claim if succeeds {
    result.channel_count == old @channel_count
      and result.reuse == old @reuse
      and result.pins == old @pins
      and result.lattice == (old @given)?.lattice
      and have_same_demand(result.needs, old @needs)
  }

  claim if succeeds {
    every cell: Cell, channel: Int {
      is_forbidden(result.needs, cell, channel)
        == (result.needs.has(cell) and any ban in old @bans { ban.covers(cell, channel) })
    }
  }

  claim if succeeds {
    every cell: Cell {
      result.held.has(cell)
        == (result.needs.has(cell) and any hold in old @holds { hold.area.has(cell) })
    }
  }

  Draft { channel_count, reuse, needs, bans, pins, holds, given } = take self
  var scenario = Scenario {
    channel_count: channel_count else fail missing("channels"),
    reuse: reuse else fail missing("reuse"),
    needs,
    pins,
  }

  if scenario.needs.is_empty() { fail missing("demand") }
  for done, ban in bans {
    invariant have_same_demand(scenario.needs, old @needs)
    invariant every earlier in bans[..done] { earlier.is_valid(scenario.channel_count, old @needs) }
    invariant every cell: Cell, channel: Int {
      is_forbidden(scenario.needs, cell, channel)
        == (scenario.needs.has(cell)
          and any earlier in bans[..done] { earlier.covers(cell, channel) })
    }

    apply_ban(edit scenario, ban)
  }

  scenario.held = held_cells(holds, scenario.needs)

  if given is some(lattice) { apply_lattice(edit scenario, lattice) }
  scenario
}

// An editor may or may not start a new line at one of these, so it isn't safe to read it either
// way: a comment could hide a line, or a line that was commented out could count.
fn is_odd_line_break(char: Char) -> Bool {
  char is '\r' | '\u{b}' | '\u{c}' | '\u{85}' | '\u{2028}' | '\u{2029}'
}

fn line_of(number: Int, source: Str) -> Line {
  (content, _) = source.cut('#')
  line = Line { number, words: content.words().list() }
  if source.trim().chars.any(char => is_odd_line_break(char)) {
    fail line.mistake("this has a line break that isn't LF or CR LF")
  }

  line
}

pub fn parse(text: Str) -> Scenario {
  var draft = Draft {}
  for index, source in text.lines() {
    var line = line_of(index + 1, source)
    if not line.is_done() { draft.add(edit line) }
  }

  draft.finish()
}

// Reads a saved plan, and returns each cell with each of its channels. It takes bytes, so that it
// can name a line that isn't text.
pub fn parse_air(file: [u8]) -> Air {
  var air = Set<(Cell, Channel)>()
  for index, bytes in (file.strip_prefix("\u{feff}") else file).lines() {
    line_number = index + 1
    source = bytes.utf8() else fail Mistake { line_number, message: "this isn't UTF-8 text" }
    var line = line_of(line_number, source)
    if line.is_done() { continue }

    cell = line.cell()
    while not line.is_done() {
      air.add((cell, line.next("a channel from 1 to {max_number}", word => to_positive(word))))
    }
  }

  air
}
