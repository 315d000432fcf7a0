// A grid of characters, just as it was drawn.
import unicode
import ./source { Line, Mistake }

pub data Point { row: Int, column: Int }

pub fn Point.moved(self, down: Int, right: Int) -> Point {
  Point { row: @row + down, column: @column + right }
}

// In rows plus columns.
pub fn Point.distance(self, other: Point) -> Int {
  (@row - other.row).abs() + (@column - other.column).abs()
}

pub type Drawing {
  pub readonly cells: Map<Point, Char>,  // all but the spaces, in reading order, from (0, 0)
  pub readonly line_numbers: List<Int>,  // the line of the file that each row is on
}
  claim every point, _ in @cells { 0 <= point.row < @line_numbers.size and point.column >= 0 }

pub const hole: Char = '@'
pub const bare: Char = '.'

// What's written at a point of the lines. A space is nothing.
pub spec fn symbol_at(lines: [Line], point: Point) -> Char? {
  symbol = try (try lines.get(point.row)).text.chars.remaining().get(point.column)
  if symbol == ' ' { none } else { symbol }
}

pub spec fn Drawing.is_read_from(self, lines: [Line]) -> Bool {
  @line_numbers == lines.map(line => line.number)
    and every point: Point { @cells.get(point) == symbol_at(lines, point) }
}

pub fn read(lines: [Line]) -> Drawing {
  claim if succeeds { result.is_read_from(lines) }

  var drawing = Drawing { cells: Map(), line_numbers: lines.map(line => line.number) }
  for row, line in lines {
    for column, symbol in line.text.char_list() {
      invariant every at: Point {
        is_done = at.row < row or (at.row == row and at.column < column)
        drawing.cells.get(at) == if is_done { symbol_at(lines, at) } else { none }
      }

      point = Point { row, column }

      // Otherwise the columns that the user sees wouldn't be the ones that are checked.
      if symbol.is_unsafe_to_print() or symbol == '\t' or unicode.char_width(symbol) != 1 {
        name = if symbol == '\t' { "a tab" } else { "U+{Int(symbol).hex(4).upper_ascii()}" }
        fail drawing.mistake_at(point, "{name} isn't one column wide")
      }

      if symbol != ' ' { drawing.cells[point] = symbol }
    }
  }

  drawing
}

pub fn Drawing.holes(self) -> List<Point> {
  claim every point: Point { result.has(point) == (@cells.get(point) == hole) }

  @cells.filter_map((point, symbol) => if symbol == hole { point } else { none })
}

// The cells that aren't white space of any kind. Only these give new things room, since a row with
// nothing else may have an indented comment beside it, which would be refused if anything were
// drawn there.
pub fn Drawing.visible(self) -> List<Point> {
  @cells.filter_map((point, symbol) => if symbol.is_space() { none } else { point })
}

pub fn Drawing.mistake_at(self, point: Point, message: Str) -> Mistake {
  Mistake { message, line: @line_numbers[point.row], column: point.column + 1 }
}
