import ./drawing
import ./source { Line }

// Rows are separated by slashes.
fn holes(rows: Str) -> List<Point> {
  drawing.read(rows.split('/').map(text => Line { number: 1, text })).holes()
}

fn refusal(parts: Str, copper: Str) -> Text {
  _ = align(holes(parts), holes(copper)) catch mistake { return mistake.message }
  "they line up"
}

test "the drawings may have different margins" {
  alignment = align(holes("@..@/@..."), holes("//  @..@/  ...@"))
  expect alignment.from_above(Point { row: 3, column: 5 }) == Point { row: 1, column: 0 }
  expect alignment.from_above(Point { row: 2, column: 3 }) == Point { row: 0, column: 2 }
}

test "any holes line up with their mirror image" (spots: List<(u8, u8)>, down: u8, across: u8) {
  above = (spots + [(0, 0)]).map(((row, column)) => Point { row, column })
  below = above.map(hole => Point { row: hole.row + down, column: across - hole.column })
  expect align(above, below.reversed()) == Alignment { row_shift: -Int(down), column_sum: across }
}

test "holes that don't line up are refused, with the likely reason" {
  expect refusal("..", "..").starts_with("draw the mounting holes")
  expect refusal("@.", "@@") == "[parts] has 1 mounting hole, but [copper] has 2"
  expect refusal("@..@/@...", "@..@/@...").contains("drawn from above")
  expect refusal("@..@/@...", "@.../@..@").contains("top to bottom")
  expect refusal("@..@/@...", "@.@/..@").contains("their spacing")
}

test "symmetric holes can't tell one side from the other" {
  expect is_symmetric(holes("@..@/@..@")) and is_symmetric(holes("@"))
  expect not is_symmetric(holes("@..@/@..."))
}

test "holes in one row may have been turned over from top to bottom" {
  expect refusal("@@.@/....", "..../@@.@").contains("top to bottom")
}

// The holes of a 3 by 4 board, which has one wherever `pattern` has a bit set, as they'd be drawn.
fn drawn(pattern: Int, flips_rows: Bool, flips_columns: Bool) -> Text {
  var rows = List.filled_by(3, row => {
    List.filled_by(4, column => if (pattern >> (4 * row + column)) & 1 == 1 { "@" } else { "." })
  })

  if flips_rows { rows.reverse() }
  rows.map(row => if flips_columns { row.reversed().join("") } else { row.join("") }).join("/")
}

test "any holes either catch and name each wrong way to draw the copper, or count as symmetric" {
  for pattern in 1..1 << 12 {
    parts = drawn(pattern, false, false)
    var misses_one = false
    for (copper, hint) in [
      (drawn(pattern, false, false), "drawn from above"),
      (drawn(pattern, true, false), "top to bottom"),
      (drawn(pattern, true, true), "upside down"),
    ] {
      message = refusal(parts, copper)
      if message == "they line up" { misses_one = true } else { expect message.contains(hint) }
    }

    expect is_symmetric(holes(parts)) == misses_one
  }
}
