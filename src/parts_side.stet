// The parts drawing while wires are added to it: where their ends may be written, and in which
// letters.
import ./board { Board }
import ./drawing { Point }
import ./parts { Crowding, Wire }
import ./rectangle { Rectangle }
import ./source

const wire_symbols = "123456789ABCDEFGHIJKLMNOPQRSTUVWXYZabcdefghijklmnopqrstuvwxyz"

pub type PartsSide {
  bounds: Rectangle,  // that new wire ends stay within
  cells: Map<Point, Char>,
  crowded: Map<Point, Crowding>,
  unused_symbols: Deque<Char>,
}

pub fn PartsSide.new(board: Board) -> PartsSide {
  in_key = board.parts.legs.map(leg => leg.symbol) + board.parts.wires.map(wire => wire.symbol)
  PartsSide {
    bounds: Rectangle.around(board.above.visible()),
    cells: board.above.cells,
    crowded: board.parts.crowding(),
    unused_symbols: Deque.of(wire_symbols.char_list().filter(symbol => not in_key.has(symbol))),
  }
}

// How crowded a new wire's end would be in a cell. It's none if the end can't be written there,
// since the cell is outside the drawing, or already has a leg or an end.
pub fn PartsSide.room_at(self, at: Point) -> Crowding? {
  if @bounds.position(at) is none { return none }
  crowding = @crowded.get(at) else :clear
  if crowding == :soldered { none } else { crowding }
}

pub fn PartsSide.has_a_symbol_left(self) -> Bool { not @unused_symbols.is_empty() }

// There has to be room at both ends.
pub fn PartsSide.allows_wire(self, ends: [Point; 2]) -> Bool {
  symbol = @unused_symbols.first() else return false
  ends[0] != ends[1] and not ends.any(end => @would_be_a_heading(end.row, ends, symbol))
}

// A wire's letter could complete a row such as "[ke.]", which would then begin a section.
fn PartsSide.would_be_a_heading(self, row: Int, ends: [Point; 2], symbol: Char) -> Bool {
  written = List.filled_by(@bounds.width, right => {
    at = Point { row, column: @bounds.corner.column + right }
    if ends.has(at) { symbol } else { @cells.get(at) else ' ' }
  })

  source.headings.has(Text.from_chars(written).trim())
}

pub fn PartsSide.add_wire(edit self, ends: [Point; 2]) -> Wire {
  symbol = @unused_symbols.pop_front() else panic("the wire was allowed")
  for at in ends {
    @cells[at] = symbol
    @crowded[at] = :soldered
  }

  Wire { symbol, ends }
}
