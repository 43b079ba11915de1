// Scenarios for tests to draw, as statements that can be written out as lines.
import ./hex { Cell }
import ./parse { parse }
import ./plan { Plan }

type Small = Int where -4 <= it <= 4
pub type Few = Int where 0 <= it <= 4
pub type SmallChannel = Int where 1 <= it <= 12
pub type SmallReuse = Int where 1 <= it <= 5
type Several<T> = List<T> where 1 <= it.size <= 3

// There are so few of these that drawn pins, bans and on-air channels often clash.
pub type LowChannel = Int where 1 <= it <= 5

pub data Spot { q: Small, r: Small }

pub fn Spot.cell(self) -> Cell { Cell { q: @q, r: @r } }

pub fn distance(a: Cell, b: Cell) -> Int {
  ((a.q - b.q).abs() + (a.r - b.r).abs() + (a.q + a.r - b.q - b.r).abs()) / 2
}

pub type Shape = single(Spot) | disc(Spot, radius: Few) | block(Spot, Spot)

pub fn Shape.words(self) -> Text {
  match self {
    :single(spot) => "{spot.cell()}"
    :disc(center, radius) => "{center.cell()} radius {radius}"
    :block(a, b) => "{a.cell()} to {b.cell()}"
  }
}

// This follows README.md, and shares no code with hex.Area.
pub fn Shape.covers(self, cell: Cell) -> Bool {
  match self {
    :single(spot) => cell == spot.cell()
    :disc(center, radius) => distance(center.cell(), cell) <= radius
    :block(a, b) => (cell.q - a.q) * (cell.q - b.q) <= 0 and (cell.r - a.r) * (cell.r - b.r) <= 0
  }
}

// A channel, and this many more after it.
pub data Run { first: SmallChannel, more: Few }

fn Run.word(self) -> Text {
  if @more == 0 { "{@first}" } else { "{@first}-{@first + @more}" }
}

pub type Statement =
  | demand(Few, Shape)
  | forbid(Several<Run>, Shape)
  | pin(Several<SmallChannel>, Spot)
  | hold(Shape)
  | lattice(Spot, Spot)

pub fn Statement.line(self) -> Text {
  match self {
    :demand(demand, shape) => "demand {demand} at {shape.words()}\n"
    :forbid(runs, shape) => "forbid {runs.map(run => run.word()).join(" ")} at {shape.words()}\n"
    :pin(channels, spot) =>
      "pin {channels.map(channel => "{channel}").join(" ")} at {spot.cell()}\n"
    :hold(shape) => "hold {shape.words()}\n"
    :lattice(u, v) => "lattice {u.cell()} {v.cell()}\n"
  }
}

// Returns a scenario's text with each line added in turn, unless the scenario would then be
// refused.
pub fn with_valid_lines(start: Str, lines: [Text]) -> Text {
  var text: Text = start
  for line in lines {
    _ = Plan(parse(text + line)) catch _ { continue }
    text += line
  }

  text
}
