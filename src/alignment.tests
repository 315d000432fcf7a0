import ./drawing
import ./source { Line }

// Rows are separated by slashes.
fn holes(rows: Str) -> List<Point> {
  drawing.read(rows.split('/').map(text => Line { number: 1, text })).holes()
}

fn refusal(parts: Str, copper: Str) -> Text {
  _ = align(holes(parts), holes(copper)) catch mistake { return mistake.message }
  "they line up"
}

test "the drawings may have different margins" {
  alignment = align(holes("@..@/@..."), holes("//  @..@/  ...@"))
  expect alignment.from_above(Point { row: 3, column: 5 }) == Point { row: 1, column: 0 }
  expect alignment.from_above(Point { row: 2, column: 3 }) == Point { row: 0, column: 2 }
}

test "any holes line up with their mirror image" (spots: List<(u8, u8)>, down: u8, across: u8) {
  above = (spots + [(0, 0)]).map(((row, column)) => Point { row, column })
  below = above.map(hole => Point { row: hole.row + down, column: across - hole.column })
  expect align(above, below.reversed()) == Alignment { row_shift: -Int(down), column_sum: across }
}

test "holes that don't line up are refused, with the likely reason" {
  expect refusal("..", "..").starts_with("draw the mounting holes")
  expect refusal("@.", "@@") == "[parts] has 1 mounting hole, but [copper] has 2"
  expect refusal("@..@/@...", "@..@/@...").contains("drawn from above")
  expect refusal("@..@/@...", "@.../@..@").contains("top to bottom")
  expect refusal("@..@/@...", "@.@/..@").contains("their spacing")
}

test "symmetric holes can't tell one side from the other" {
  expect is_symmetric(holes("@..@/@..@")) and is_symmetric(holes("@"))
  expect not is_symmetric(holes("@..@/@..."))
}

test "holes in one row may have been turned over from top to bottom" {
  expect refusal("@@.@/....", "..../@@.@").contains("top to bottom")
}
