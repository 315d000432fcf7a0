// Draws the parts and the copper over each other. Each cell takes two characters: the first is
// what's there, and the second is its mark, or else carries copper on to the next cell.
part proofs/picture

import ./board { Board }
import ./copper
import ./copper { Shape }
import ./drawing { Point, bare, hole }
import ./marks { Mark, Sign }
import ./parts
import ./view { Frame, Side }

const body: Char = ':'

// Whether `symbol` is what belongs at a point: a hole, a leg or a wire end as it's drawn, or else
// the copper there, or else nothing that looks like either.
pub spec fn is_shown(board: Board, point: Point, symbol: Char) -> Bool {
  if board.parts.is_soldered_at(point) or board.above.cells.get(point) == hole {
    return board.above.cells.get(point) == symbol
  }

  if board.copper.get(point) is some(shape) {
    symbol == shape.symbol
  } else {
    symbol == bare or symbol == body
  }
}

// Whether every other character of `row` is the cell that belongs there, as seen from `side`.
pub spec fn is_row(row: Str, board: Board, frame: Frame, side: Side, down: Int) -> Bool {
  every right in 0..frame.bounds.width {
    every point: Point {
      if frame.puts(side, down, right, point) {
        row.chars.remaining().get(2 * right) is some(symbol) and is_shown(board, point, symbol)
      }
    }
  }
}

pub fn draw(board: Board, frame: Frame, side: Side, marks: [Mark]) -> Text {
  // This only ties the output to lines_of, whose claims say what's in it.
  claim result == "{side.title}\n\n{trimmed(lines_of(board, frame, side, marks))}"

  "{side.title}\n\n{trimmed(lines_of(board, frame, side, marks))}"
}

fn trimmed(lines: [Text]) -> Text { lines.map(line => line.trim_end()).join("\n") }

// The ruler, then each row after its number, and then what the signs mean.
fn lines_of(board: Board, frame: Frame, side: Side, marks: [Mark]) -> List<Text> {
  spec top = "{frame.bounds.width}".size
  claim result.size >= top + frame.bounds.height
  claim every down in 0..frame.bounds.height {
    number = "{down + 1}".pad_start("{frame.bounds.height}".size)
    row = row_of(board, symbols_of(board), signs_of(marks), frame, side, down)
    result[top + down].starts_with("{number}  {row}") and is_row(row, board, frame, side, down)
  }

  symbols = symbols_of(board)
  signs = signs_of(marks)
  marks_by_row = marks.group_by(mark => mark.at.row)
  margin = "{frame.bounds.height}".size
  var lines = List<Text>()
  for digits in ruler(frame, side) { lines.push("{" ".repeat(margin)}  {digits}") }

  for down in 0..frame.bounds.height {
    first = frame.shown_at(side, down, 0)
    var line = "{frame.row_number(first)}".pad_start(margin) + "  "
    line.add(row_of(board, symbols, signs, frame, side, down))
    if marks_by_row.get(first.row) is some(in_row) { line.add("  <- {topics(in_row)}") }
    lines.push(line)
  }

  used = Sign.all.filter(sign => signs.any((_, shown) => shown == sign))
  if not used.is_empty() { lines.push("") }
  for sign in used {
    lines.push("{" ".repeat(margin)}  {sign.symbol} follows {sign.meaning}")
  }

  lines
}

fn row_of(
  board: Board,
  symbols: Map<Point, Char>,
  signs: Map<Point, Sign>,
  frame: Frame,
  side: Side,
  down: Int,
) -> Text {
  claim if every point: Point { is_shown(board, point, symbols.get(point) else bare) } {
    is_row(result, board, frame, side, down)
  }

  var row = ""
  for right in 0..frame.bounds.width {
    invariant row.chars.remaining().size == 2 * right
    invariant every done in 0..right {
      every at: Point {
        if frame.puts(side, down, done, at) {
          row.chars.remaining()[2 * done] == (symbols.get(at) else bare)
        }
      }
    }

    point = frame.shown_at(side, down, right)
    row.push_char(symbols.get(point) else bare)
    next = frame.shown_at(side, down, right + 1)
    row.push_char(signs.get(point)?.symbol else copper_between(board, point, next))
  }

  row
}

fn signs_of(marks: [Mark]) -> Map<Point, Sign> {
  Map.of(marks.sorted_by(mark => Int(mark.sign)), mark => (mark.at, mark.sign))
}

// Names the shorts and breaks that the marks belong to, in case one sign hides another.
fn topics(marks: [Mark]) -> Text {
  Set.of(marks.map(mark => "{mark.sign.topic} {mark.number}")).keys().join(", ")
}

// Each layer hides those before it.
fn symbols_of(board: Board) -> Map<Point, Char> {
  claim every point: Point { is_shown(board, point, result.get(point) else bare) }

  var symbols = Map<Point, Char>()
  for point in board.parts.bodies {
    invariant every _, symbol in symbols { symbol == body }

    symbols[point] = body
  }

  for point, shape in board.copper {
    invariant every at, symbol in symbols { symbol == body or board.copper.has(at) }
    invariant every at, done in board.copper { _rest.has(at) or symbols.get(at) == done.symbol }

    symbols[point] = shape.symbol
  }

  holes = board.above.holes()
  for index, point in holes {
    invariant every at: Point { is_layered(board, at, symbols.get(at)) }
    invariant every at in holes[..index] { symbols.get(at) == board.above.cells.get(at) }

    symbols[point] = hole
  }

  for index, leg in board.parts.legs {
    invariant every at: Point { is_layered(board, at, symbols.get(at)) }
    invariant every at in holes { symbols.get(at) == board.above.cells.get(at) }
    invariant every done in board.parts.legs[..index] {
      symbols.get(done.at) == board.above.cells.get(done.at)
    }

    symbols[leg.at] = leg.symbol
  }

  for index, wire in board.parts.wires {
    invariant every at: Point { is_layered(board, at, symbols.get(at)) }
    invariant every at in holes { symbols.get(at) == board.above.cells.get(at) }
    invariant every done in board.parts.legs {
      symbols.get(done.at) == board.above.cells.get(done.at)
    }

    invariant every done in board.parts.wires[..index] {
      symbols.get(done.ends[0]) == board.above.cells.get(done.ends[0])
        and symbols.get(done.ends[1]) == board.above.cells.get(done.ends[1])
    }

    for end in wire.ends { symbols[end] = wire.symbol }
  }

  symbols
}

fn copper_between(board: Board, point: Point, next: Point) -> Char {
  a = board.copper.get(point) else return ' '
  b = board.copper.get(next) else return ' '
  if not copper.touches(a, b, :horizontal) {
    ' '
  } else if a == :area and b == :area {
    '#'
  } else {
    '-'
  }
}

// The columns' numbers, written downward with a line for each digit.
fn ruler(frame: Frame, side: Side) -> List<Text> {
  claim result.size == "{frame.bounds.width}".size

  digits = "{frame.bounds.width}".size
  numbers = List.filled_by(frame.bounds.width, right => {
    "{frame.column_number(frame.shown_at(side, 0, right))}".pad_start(digits)
  })

  List.filled_by(digits, digit => numbers.map(number => number[digit..digit + 1]).join(" "))
}
