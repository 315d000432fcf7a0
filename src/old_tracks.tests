import ./sketch { overdrawn }

// Rows are separated by slashes.
fn cells_of(picture: Str) -> Map<Point, Shape> {
  var cells = Map<Point, Shape>()
  for row, line in picture.split('/').list() {
    for column, symbol in line.char_list() {
      if Shape.all.first_where(shape => shape.symbol == symbol) is some(shape) {
        cells[Point { row, column }] = shape
      }
    }
  }

  cells
}

// The picture, with a * for each cell that follows the one at a row and a column.
fn followed(picture: Str, row: Int, column: Int) -> Text {
  cells = arms(cells_of(picture), Point { row, column }).flat_map(found => found)
  overdrawn(picture, cells.map(at => (at.row, at.column, '*')))
}

test followed {
  // It stops before bare board, a pad, a solid area or the side of a track.
  "-.---o-", 0, 3           => "-.*-*o-"
  "-#---|-", 0, 3           => "-#*-*|-"
  "|/-/|/|/|/#", 3, 0       => "|/-/*/|/*/#"

  // It goes through a + that joins two cells, even in a straight line, but not one, three or four.
  "o--+/...|/.o-+", 0, 1    => "o-**/...*/.o**"
  "--+--+", 0, 0            => "-****+"
  "--+--/..|..", 0, 0       => "-*+--/..|.."
  "..|../--+--/..|..", 1, 0 => "..|../-*+--/..|.."
  "o++./..+o", 0, 2         => "o*+./..*o"

  // Copper beside a + only counts if it's joined.
  "--+|/..|.", 0, 0         => "-**|/..*."
  "--+o/..|.", 0, 0         => "-*+o/..|."

  // It passes a branch that ends on its side, and doesn't turn into it.
  ".|./---/.|.", 1, 0       => ".|./-**/.|."
  ".|./---/.|.", 1, 1       => ".|./*-*/.|."

  // Other copper has no track.
  "-o-", 0, 1               => "-o-"
  "-#-", 0, 1               => "-#-"
  "-+-/.|.", 0, 1           => "-+-/.|."
  "--+", 0, 2               => "--+"
}

test "a ring is followed once round, each way" {
  found = arms(cells_of("+-+/+-+"), Point { row: 0, column: 1 })
  expect found[0].map(at => (at.row, at.column)) == [(0, 2), (1, 2), (1, 1), (1, 0), (0, 0)]
  expect found[1] == found[0].reversed()
}
