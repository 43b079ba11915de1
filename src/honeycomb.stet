// Draws cells as hexagons of plain text.
//
//    _____
//   / 0,0 \          The top edge sets a hexagon's width. It holds the cell's
//  /  1 8+ \_____    coordinates, and two lines of words.
//  \   !2  / 1,0 \
//   \_____/   3   \
import ./hex { Cell }

// What to write in a cell, in ASCII. The brief words are used if the others don't fit.
pub data Label { cell: Cell, words: List<Text>, brief: List<Text> }

const narrowest = 5
const widest = 15

// Returns the words on two lines of this width, if they fit.
fn wrap(words: [Text], width: Int) -> (Text, Text)? {
  var count = 0, used = -1
  while count < words.size and used + 1 + words[count].size <= width {
    used += 1 + words[count].size
    count += 1
  }

  second = words[count..].join(" ")
  if second.size <= width { (words[..count].join(" "), second) } else { none }
}

pub fn Label.fits(self) -> Bool { wrap(@words, widest) is not none }

fn Label.lines(self, width: Int) -> (Text, Text)? {
  wrap(if @fits() { @words[..] } else { @brief[..] }, width)
}

// Returns the least width that suits every label. It's odd, so that one digit sits in the middle.
fn width_for(labels: [Label]) -> Int {
  var width = narrowest
  for label in labels {
    while "{label.cell}".size > width or label.lines(width) is none { width += 2 }
  }

  width
}

// Only the lines that have something on them are kept, since cells may be very far apart.
type Canvas { lines: Map<Int, List<u8>> = Map() }

fn Canvas.write(edit self, x: Int, y: Int, text: Str) {
  edit line = @lines.get_or_insert(y, [])
  if line.size < x + text.size { line.grow_to(x + text.size, ' ') }
  for offset, byte in text.bytes { line[x + offset] = byte }
}

fn centered(text: Str, width: Int) -> Text {
  text.pad_start((width + text.size + 1) / 2).pad_end(width)
}

fn Canvas.draw(edit self, label: Label, column: Int, width: Int) {
  x = column * (width + 2)
  y = 4 * label.cell.r + 2 * label.cell.q
  (first, second) = label.lines(width) else panic("the width suits every label")
  edge = "_".repeat(width)
  @write(x + 2, y, edge)
  @write(x + 1, y + 1, "/{centered("{label.cell}", width)}\\")
  @write(x, y + 2, "/ {centered(first, width)} \\")
  @write(x, y + 3, "\\ {centered(second, width)} /")
  @write(x + 1, y + 4, "\\{edge}/")
}

// A colon stands for any number of empty lines.
fn Canvas.text(self) -> Text {
  var text = ""
  rows = @lines.keys().sorted()
  for index, y in rows {
    if index > 0 and y > rows[index - 1] + 1 { text.add("  :\n") }
    text.add("{@lines[y].utf8() else panic("labels are ASCII")}\n")
  }

  text
}

// The most empty columns that are drawn side by side, since cells may be very far apart.
const widest_gap = 100

// Returns the labels that go in one strip with the first.
fn first_strip(labels: [Label], column_count: Int) -> [Label] {
  for index in 1..labels.size {
    q = labels[index].cell.q
    gap = q - labels[index - 1].cell.q - 1
    if q - labels[0].cell.q >= column_count or gap > widest_gap { return labels[..index] }
  }

  labels
}

// Draws labels that are in order of q. A map that's wider than the page is cut into strips.
pub fn draw(labels: [Label], page_width: Int) -> Text {
  width = width_for(labels)
  column_count = max((page_width - 2) / (width + 2), 1)
  var text = "", start = 0
  while start < labels.size {
    left = labels[start].cell.q
    strip = first_strip(labels[start..], column_count)
    if strip.size < labels.size {
      text.add("\nq from {left} to {strip[strip.size - 1].cell.q}\n")
    }

    var canvas = Canvas {}
    for label in strip { canvas.draw(label, label.cell.q - left, width) }
    text.add(canvas.text())
    start += strip.size
  }

  text
}
