// Which point of the board goes where in the picture.
import ./alignment { Alignment }
import ./board { Board }
import ./drawing { Point }

pub table Side | title: Str {
  above        | "Seen from ABOVE, the parts side, with the copper showing through."
  below        | "Seen from BELOW, the copper side, with the legs showing through."
}

claim Side.above.title.starts_with("Seen from ABOVE"),
  Side.below.title.starts_with("Seen from BELOW")

// The smallest rectangle that holds both drawings.
pub data Frame { corner: Point, height: Int, width: Int }

pub spec fn Frame.has(self, point: Point) -> Bool {
  0 <= point.row - @corner.row < @height and 0 <= point.column - @corner.column < @width
}

pub fn Frame.around(board: Board) -> Frame {
  claim every point, _ in board.above.cells { result.has(point) }
  claim every drawn, _ in board.below.cells { result.has(board.alignment.from_above(drawn)) }

  points = board.above.cells.keys()
    + board.below.cells.map((drawn, _) => board.alignment.from_above(drawn))
  var first = points[0], last = points[0]  // There's always a mounting hole.
  for at, point in points {
    invariant every seen in points[..at] {
      first.row <= seen.row <= last.row and first.column <= seen.column <= last.column
    }

    first = Point { row: min(first.row, point.row), column: min(first.column, point.column) }
    last = Point { row: max(last.row, point.row), column: max(last.column, point.column) }
  }

  Frame { corner: first, height: last.row - first.row + 1, width: last.column - first.column + 1 }
}

// Whether the picture has `point` that many rows and cells from its top left corner.
pub spec fn Frame.puts(self, side: Side, down: Int, right: Int, point: Point) -> Bool {
  from_left = point.column - @corner.column
  point.row - @corner.row == down
    and right == if side == :above { from_left } else { @width - 1 - from_left }
}

// The point that's shown `down` rows and `right` cells from the picture's top left corner.
pub fn Frame.shown_at(self, side: Side, down: Int, right: Int) -> Point {
  claim @puts(side, down, right, result)

  match side {
    :above => @corner.moved(down, right)
    :below => @corner.moved(down, @width - 1 - right)
  }
}

// Rows and columns are counted from 1, as seen from above, so a point has one name on both sides.
pub fn Frame.row_number(self, point: Point) -> Int { point.row - @corner.row + 1 }
pub fn Frame.column_number(self, point: Point) -> Int { point.column - @corner.column + 1 }

pub fn Frame.place(self, point: Point) -> Text {
  // The picture from above has the point in that row and that column, counting from 1.
  spec down = point.row - @corner.row
  spec right = point.column - @corner.column
  claim @puts(:above, down, right, point) and result == "row {down + 1}, column {right + 1}"

  "row {@row_number(point)}, column {@column_number(point)}"
}

// From above, the picture is laid out as the parts were drawn, and from below as the copper was.
pub proof fn each_side_looks_as_drawn(frame: Frame, alignment: Alignment, down: Int, right: Int) {
  claim frame.shown_at(:above, down, right) == frame.shown_at(:above, 0, 0).moved(down, right)
  claim alignment.as_drawn(frame.shown_at(:below, down, right))
    == alignment.as_drawn(frame.shown_at(:below, 0, 0)).moved(down, right)
}
