import ./drawing

// Lines are separated by slashes.
fn lines_of(text: Str) -> List<Line> {
  rows = text.split('/').list()
  List.filled_by(rows.size, row => Line { number: row + 1, text: rows[row] })
}

fn parts_of(rows: Str, key: Str) -> Parts { read(drawing.read(lines_of(rows)), lines_of(key)) }

fn refusal(rows: Str, key: Str) -> Text {
  _ = parts_of(rows, key) catch mistake { return mistake.text() }
  "accepted"
}

test "a letter's legs are named in reading order, over one line of the key or several" {
  legs = parts_of("U.U/U.U", each("U: d c a b", "U: d c/U: a b")).legs
  expect legs.map(leg => "{leg.name}{leg.at.row}{leg.at.column}") == ["d00", "c02", "a10", "b12"]
}

test "a wire is its two ends, and the line between them is only a picture" {
  parts = parts_of("@.Ω-Ω", "Ω: wire")
  ends = [Point { row: 0, column: 2 }, Point { row: 0, column: 4 }]
  expect parts.wires == [Wire { symbol: 'Ω', ends }]
  expect parts.bodies.keys() == [Point { row: 0, column: 3 }]
}

test "a cell is crowded by a leg, a wire's end or a picture, and not by a hole" {
  crowding = parts_of("@.R=11", "R: a/1: wire").crowding()
  expect List.filled_by(6, column => crowding.get(Point { row: 0, column }) else :clear)
    == [:clear, :clear, :soldered, :under_a_part, :soldered, :soldered]
}

test "the key has to match the drawing" {
  expect refusal("../.R", "") == "line 2, column 2: R isn't in [key]"
  expect refusal("RR", "R: a") == "line 1: [key] names 1 pin, but R is drawn 2 times in [parts]"
  expect refusal("", "R: a b") == "line 1: [key] names 2 pins, but R is drawn 0 times in [parts]"
  expect refusal("1", "1: wire") == "line 1: a wire has 2 ends, but 1 is drawn 1 time in [parts]"
  expect refusal("11", "1: a wire") == "line 1: a wire needs a letter or digit to itself"
  expect refusal("RS", "R: a/S: a") == "line 2: two legs are named a"
  expect refusal("R", "R1: a") == "line 1: R1 isn't a single letter or digit"
  expect refusal("*", "*: a") == "line 1: * isn't a single letter or digit"
}
