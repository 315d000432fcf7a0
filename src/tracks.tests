import ./board
import ./faults
import ./sketch { lettered, overdrawn }

// The copper after the best track between the legs that are drawn as A. The drawings are as
// `lettered` takes them, and get a hole so far below that its screw is out of the way.
fn with_track(parts: Str, copper: Str) -> Text {
  drawn = board.read(lettered("{parts}//@", "{copper}//@"))
  track = best(Layout(drawn, faults.find(drawn.circuit)), 0) else []
  overdrawn(copper, track.map(patch => (patch.at.row, patch.at.column, patch.shape.symbol)))
}

test "of three pieces, the nearest two are joined first" {
  expect with_track("A...A..A", "o...o..o") == "o...o--o"
}

test "of the shortest tracks, the one with the fewest turns is laid" {
  expect with_track("A.../..../x..A", "o.../..../o..o") == "o--+/...|/o..o"
}

test "a track passes under no leg, even one with no copper" {
  expect with_track("A.x.A/.....", "o...o/.....") == "o...o/+---+"
}

test "a track runs beside another signal's pad, but doesn't turn there" {
  expect with_track("A...A/..x..", "o...o/..o..") == "o---o/..o.."
  expect with_track("A.x/x../xAx", "o.o/o../ooo") == "o.o/o../ooo"
}

test "a track doesn't pass the end of another signal's track" {
  expect with_track("A...A/...../..x..", "o...o/..|../..o..") == "o...o/..|../..o.."
}

test "a track doesn't lay a cell twice, to turn off the side of another" {
  expect with_track("xxx/A../xAx", ".../|.#/.o.") == ".../|.#/.o."
  expect with_track("xxx/A../x../xAx", ".../|.#/.../.o.") == ".../|-#/.++/.o."
}

test "a cell that a search went back through is still used by the best track" {
  expect with_track("xAxxxxxxx/A.......A", ".o......./|..|....o") == ".o......./|--|----o"
}
