// What a row of the picture has, said of the two drawings as the user wrote them.
part of picture

// From above, it has the legs, the wire ends and the holes just where [parts] has them.
pub proof fn above_is_as_drawn(row: Str, board: Board, frame: Frame, down: Int, point: Point) {
  spec right = point.column - frame.bounds.corner.column

  require is_row(row, board, frame, :above, down)
  require point.row == frame.bounds.corner.row + down, 0 <= right < frame.bounds.width

  claim if board.above.cells.get(point) is some(symbol) {
    if symbol == hole or parts.is_letter_or_digit(symbol) {
      row.chars.remaining().get(2 * right) == symbol
    }
  }
}

// From below, it has the copper just where [copper] has it, unless a leg or a wire end is there.
// `drawn` is the cell of [copper] on the other face of `point`, and the picture begins at the
// column `first` of that drawing.
pub proof fn below_is_as_drawn(
  row: Str,
  board: Board,
  frame: Frame,
  down: Int,
  drawn: Point,
  point: Point,
) {
  spec first = board.alignment.column_sum - (frame.bounds.corner.column + frame.bounds.width - 1)
  spec right = drawn.column - first

  require is_row(row, board, frame, :below, down), board.alignment.pairs(drawn, point)
  require point.row == frame.bounds.corner.row + down, 0 <= right < frame.bounds.width

  claim if not board.parts.is_soldered_at(point) {
    every shape: Shape {
      (row.chars.remaining().get(2 * right) == shape.symbol)
        == (board.below.cells.get(drawn) == shape.symbol)
    }
  }
}

// Whether a point has its finished symbol, or is one that a later layer will cover.
spec fn is_layered(board: Board, point: Point, symbol: Char?) -> Bool {
  if is_shown(board, point, symbol else bare) { return true }
  board.parts.is_soldered_at(point) or board.above.cells.get(point) == hole
}
