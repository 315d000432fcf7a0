// A grid of characters, just as it was drawn.
import unicode
import ./source { Line, Mistake }

pub data Point { row: Int, column: Int }

pub fn Point.moved(self, down: Int, right: Int) -> Point {
  Point { row: @row + down, column: @column + right }
}

pub data Drawing {
  cells: Map<Point, Char>,  // all but the spaces, in reading order, from row 0 and column 0
  line_numbers: List<Int>,  // the line of the file that each row is on
}

pub const hole: Char = '@'
pub const bare: Char = '.'

pub fn read(lines: [Line]) -> Drawing {
  var drawing = Drawing { cells: Map(), line_numbers: lines.map(line => line.number) }
  for row, line in lines {
    for column, symbol in line.text.char_list() {
      point = Point { row, column }

      // Otherwise the columns that the user sees wouldn't be the ones that are checked.
      if symbol.is_unsafe_to_print() or symbol == '\t' or unicode.char_width(symbol) != 1 {
        name = if symbol == '\t' { "a tab" } else { "U+{Int(symbol).hex(4).upper_ascii()}" }
        fail drawing.mistake_at(point, "{name} isn't one column wide")
      }

      if symbol != ' ' { drawing.cells[point] = symbol }
    }
  }

  drawing
}

pub fn Drawing.holes(self) -> List<Point> {
  @cells.filter_map((point, symbol) => if symbol == hole { point } else { none })
}

pub fn Drawing.mistake_at(self, point: Point, message: Str) -> Mistake {
  Mistake { message, line: @line_numbers[point.row], column: point.column + 1 }
}
