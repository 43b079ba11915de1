import ./hex { Coordinate }

fn label(q: Coordinate, r: Coordinate, words: Str) -> Label {
  Label { cell: Cell { q, r }, words: words.words().map(word => "{word}"), brief: ["many"] }
}

test "neighbors share their edges" {
  labels = [label(0, 0, "1 8+ !2"), label(0, 1, "2"), label(1, -1, "4*"), label(1, 0, "3")]
  expect draw(labels, 80).lines() == [
    `         _____`,
    `        / 1,-1\`,
    `  _____/   4*  \`,
    ` / 0,0 \       /`,
    `/  1 8+ \_____/`,
    `\   !2  / 1,0 \`,
    ` \_____/   3   \`,
    ` / 0,1 \       /`,
    `/   2   \_____/`,
    `\       /`,
    ` \_____/`,
  ]
}

test "the space between distant cells is left out" {
  far = 1_000_000_000
  lines = draw([label(0, 0, "1"), label(0, far, "2"), label(far, 0, "3")], 80)
    .lines()
    .map(line => "{line}")
  expect lines.size == 20 and lines[7] == "  :"
  expect lines[1] == "q from 0 to 0" and lines[14] == "q from {far} to {far}"
}

test "the space between distant columns is left out, however wide the page is" {
  labels = [label(0, 0, "1"), label(100_000, 0, "2")]
  expect draw(labels, Int.max_value()).size == draw(labels, 80).size
}

test "a gap of 100 columns is drawn, and a wider one starts a new strip" {
  (q, strips) = each((101, 0), (102, 2))
  expect draw([label(0, 0, "1"), label(q, 0, "2")], 10_000).count("q from") == strips
}

test "a label that's too long is drawn briefly" {
  crowded = label(0, 0, "10 11 12 13 14 15 16 17 18 19 20")
  expect not crowded.fits() and label(0, 0, "10 11 12 13 14 15 16 17 18 19").fits()
  expect draw([crowded], 80).lines()[2] == `/  many \`
}

type Small = Int where -12 <= it <= 12
type PageWidth = Int where 11 <= it <= 100

test "every cell is drawn once, within the page" (places: List<(Small, Small)>, width: PageWidth) {
  labels = Set.of(places).keys().sorted().map(((q, r)) => label(q, r, "x"))
  text = draw(labels, width)
  expect text.count("x") == labels.size
  expect text.lines().all(line => line.starts_with("q from") or line.size <= width)
  words = text.replace("/", " ").replace("\\", " ").words().map(word => "{word}")
  expect labels.all(each_label => words.count(word => word == "{each_label.cell}") == 1)
}

type Spread = Int where 1 <= it <= 10_000
type AnyWidth = Int where it >= 1

test "a drawing is only as wide as its cells call for, on any page" (
  places: List<(Small, Small)>,
  spread: Spread,
  width: AnyWidth,
) {
  labels = Set.of(places).keys().sorted().map(((q, r)) => label(q * spread, r * spread, "x"))
  columns = Set.of(labels.map(each_label => each_label.cell.q))
  text = draw(labels, width)
  expect text.count("x") == labels.size

  // A column is under 20 characters wide, and may have 100 empty ones beside it.
  expect text.lines().all(line => line.size <= columns.size * 101 * 20)
}
