// Draws the parts and the copper over each other. Each cell takes two characters: the first is
// what's there, and the second is its mark, or else carries copper on to the next cell.
import ./board { Board }
import ./copper
import ./drawing { Point, bare, hole }
import ./marks { Mark, Sign }
import ./view { Frame, Side }

const body: Char = ':'

pub fn draw(board: Board, frame: Frame, side: Side, marks: [Mark]) -> Text {
  symbols = symbols_of(board)
  signs = Map.of(marks.sorted_by(mark => Int(mark.sign)), mark => (mark.at, mark.sign))
  marks_by_row = marks.group_by(mark => mark.at.row)
  margin = "{frame.height}".size
  var lines: List<Text> = [side.title, ""]
  for digits in ruler(frame, side) { lines.push("{" ".repeat(margin)}  {digits}") }

  for down in 0..frame.height {
    first = frame.shown_at(side, down, 0)
    var line = "{frame.row_number(first)}".pad_start(margin) + "  "
    for right in 0..frame.width {
      point = frame.shown_at(side, down, right)
      line.push_char(symbols.get(point) else bare)
      next = frame.shown_at(side, down, right + 1)
      line.push_char(signs.get(point)?.symbol else copper_between(board, point, next))
    }

    if marks_by_row.get(first.row) is some(in_row) { line.add("  <- {topics(in_row)}") }
    lines.push(line)
  }

  used = Sign.all.filter(sign => signs.any((_, shown) => shown == sign))
  if not used.is_empty() { lines.push("") }
  for sign in used {
    lines.push("{" ".repeat(margin)}  {sign.symbol} follows {sign.meaning}")
  }

  lines.map(line => line.trim_end()).join("\n")
}

// Names the shorts and breaks that the marks belong to, in case one sign hides another.
fn topics(marks: [Mark]) -> Text {
  Set.of(marks.map(mark => "{mark.sign.topic} {mark.number}")).keys().join(", ")
}

// Each layer hides those before it.
fn symbols_of(board: Board) -> Map<Point, Char> {
  var symbols = Map<Point, Char>()
  for point in board.parts.bodies { symbols[point] = body }
  for point, shape in board.copper { symbols[point] = shape.symbol }
  for point in board.above.holes() { symbols[point] = hole }
  for leg in board.parts.legs { symbols[leg.at] = leg.symbol }
  for wire in board.parts.wires {
    for end in wire.ends { symbols[end] = wire.symbol }
  }

  symbols
}

fn copper_between(board: Board, point: Point, next: Point) -> Char {
  a = board.copper.get(point) else return ' '
  b = board.copper.get(next) else return ' '
  if not copper.touches(a, b, :horizontal) {
    ' '
  } else if a == :area and b == :area {
    '#'
  } else {
    '-'
  }
}

// The columns' numbers, written downward with a line for each digit.
fn ruler(frame: Frame, side: Side) -> List<Text> {
  digits = "{frame.width}".size
  numbers = List.filled_by(frame.width, right => {
    "{frame.column_number(frame.shown_at(side, 0, right))}".pad_start(digits)
  })

  List.filled_by(digits, digit => numbers.map(number => number[digit..digit + 1]).join(" "))
}
