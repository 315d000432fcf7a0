// Draws the parts and the copper over each other. Each cell takes two characters: the first is
// what's there, and the second carries copper on to the next cell.
import ./board { Board }
import ./copper
import ./drawing { Point, bare, hole }
import ./view { Frame, Side }

const body: Char = ':'

pub fn draw(board: Board, frame: Frame, side: Side) -> Text {
  symbols = symbols_of(board)
  margin = "{frame.height}".size
  var lines: List<Text> = [side.title, ""]
  for digits in ruler(frame, side) { lines.push("{" ".repeat(margin)}  {digits}") }

  for down in 0..frame.height {
    var line = "{"{frame.row_number(frame.shown_at(side, down, 0))}".pad_start(margin)}  "
    for right in 0..frame.width {
      point = frame.shown_at(side, down, right)
      line.push_char(symbols.get(point) else bare)
      line.push_char(copper_between(board, point, frame.shown_at(side, down, right + 1)))
    }

    lines.push(line)
  }

  lines.map(line => line.trim_end()).join("\n")
}

// Each layer hides those before it.
fn symbols_of(board: Board) -> Map<Point, Char> {
  var symbols = Map<Point, Char>()
  for point in board.parts.bodies { symbols[point] = body }
  for point, shape in board.copper { symbols[point] = shape.symbol }
  for point in board.above.holes() { symbols[point] = hole }
  for leg in board.parts.legs { symbols[leg.at] = leg.symbol }
  for wire in board.parts.wires {
    for end in wire.ends { symbols[end] = wire.symbol }
  }

  symbols
}

fn copper_between(board: Board, point: Point, next: Point) -> Char {
  a = board.copper.get(point) else return ' '
  b = board.copper.get(next) else return ' '
  if not copper.touches(a, b, :horizontal) {
    ' '
  } else if a == :area and b == :area {
    '#'
  } else {
    '-'
  }
}

// The columns' numbers, written downward with a line for each digit.
fn ruler(frame: Frame, side: Side) -> List<Text> {
  digits = "{frame.width}".size
  numbers = List.filled_by(frame.width, right => {
    "{frame.column_number(frame.shown_at(side, 0, right))}".pad_start(digits)
  })

  List.filled_by(digits, digit => numbers.map(number => number[digit..digit + 1]).join(" "))
}
