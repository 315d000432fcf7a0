import ./board
import ./faults

// The copper after the best track between the legs that are drawn as A. Both drawings are given
// from above, with slashes between their rows. Any other leg is an unused pin.
fn with_track(parts: Str, copper: Str) -> Text {
  legs = List.filled_by(parts.count("A"), leg => "a{leg}").join(" ")
  others = List.filled_by(parts.count("x"), leg => "x: x{leg}").join("/")
  var rows = copper.split('/').map(row => row.char_list())
  below = rows.map(row => Text.from_chars(row.reversed())).join("/")
  hole = "@".pad_start(rows[0].size)
  file = "[parts]/{parts}//@/[copper]/{below}//{hole}/[key]/A: {legs}/{others}/[nets]/N: {legs}"
  drawn = board.read(file.replace("/", "\n"))
  for patch in best(Layout(drawn, faults.find(drawn.circuit)), 0) else [] {
    rows[patch.at.row][patch.at.column] = patch.shape.symbol
  }

  rows.map(row => Text.from_chars(row)).join("/")
}

test "of three pieces, the nearest two are joined first" {
  expect with_track("A...A..A", "o...o..o") == "o...o--o"
}

test "of the shortest tracks, the one with the fewest turns is laid" {
  expect with_track("A.../..../x..A", "o.../..../o..o") == "o--+/...|/o..o"
}

test "a track passes under no leg, even one with no copper" {
  expect with_track("A.x.A/.....", "o...o/.....") == "o...o/+---+"
}

test "a track runs beside another signal's pad, but doesn't turn there" {
  expect with_track("A...A/..x..", "o...o/..o..") == "o---o/..o.."
  expect with_track("A.x/x../xAx", "o.o/o../ooo") == "o.o/o../ooo"
}

test "a track doesn't pass the end of another signal's track" {
  expect with_track("A...A/...../..x..", "o...o/..|../..o..") == "o...o/..|../..o.."
}

test "a track doesn't lay a cell twice, to turn off the side of another" {
  expect with_track("xxx/A../xAx", ".../|.#/.o.") == ".../|.#/.o."
  expect with_track("xxx/A../x../xAx", ".../|.#/.../.o.") == ".../|-#/.++/.o."
}

test "a cell that a search went back through is still used by the best track" {
  expect with_track("xAxxxxxxx/A.......A", ".o......./|..|....o") == ".o......./|--|----o"
}
