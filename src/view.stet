// Which point of the board goes where in the picture.
import ./alignment { Alignment }
import ./board { Board }
import ./drawing { Point }
import ./rectangle { Rectangle }

pub table Side | title: Str {
  above        | "Seen from ABOVE, the parts side, with the copper showing through."
  below        | "Seen from BELOW, the copper side, with the legs showing through."
}

claim Side.above.title.starts_with("Seen from ABOVE"),
  Side.below.title.starts_with("Seen from BELOW")

// The part of the board that's shown, from whose corner rows and columns are counted.
pub data Frame { bounds: Rectangle }

// It takes in every cell of both drawings, even one with only a no-break space.
pub fn Frame.around(board: Board) -> Frame {
  claim every point, _ in board.above.cells { result.bounds.has(point) }
  claim every drawn, _ in board.below.cells { result.bounds.has(board.alignment.from_above(drawn)) }

  points = board.above.cells.keys()
    + board.below.cells.map((drawn, _) => board.alignment.from_above(drawn))
  Frame { bounds: Rectangle.around(points) }  // There's always a mounting hole.
}

// Whether the picture has `point` that many rows and cells from its top left corner.
pub spec fn Frame.puts(self, side: Side, down: Int, right: Int, point: Point) -> Bool {
  from_left = point.column - @bounds.corner.column
  point.row - @bounds.corner.row == down
    and right == if side == :above { from_left } else { @bounds.width - 1 - from_left }
}

// The point that's shown `down` rows and `right` cells from the picture's top left corner.
pub fn Frame.shown_at(self, side: Side, down: Int, right: Int) -> Point {
  claim @puts(side, down, right, result)

  match side {
    :above => @bounds.corner.moved(down, right)
    :below => @bounds.corner.moved(down, @bounds.width - 1 - right)
  }
}

// Rows and columns are counted from 1, as seen from above, so a point has one name on both sides.
pub fn Frame.row_number(self, point: Point) -> Int { point.row - @bounds.corner.row + 1 }
pub fn Frame.column_number(self, point: Point) -> Int { point.column - @bounds.corner.column + 1 }

pub fn Frame.place(self, point: Point) -> Text {
  // The picture from above has the point in that row and that column, counting from 1.
  spec down = point.row - @bounds.corner.row
  spec right = point.column - @bounds.corner.column
  claim @puts(:above, down, right, point) and result == "row {down + 1}, column {right + 1}"

  "row {@row_number(point)}, column {@column_number(point)}"
}

// From above, the picture is laid out as the parts were drawn, and from below as the copper was.
pub proof fn each_side_looks_as_drawn(frame: Frame, alignment: Alignment, down: Int, right: Int) {
  claim frame.shown_at(:above, down, right) == frame.shown_at(:above, 0, 0).moved(down, right)
  claim alignment.as_drawn(frame.shown_at(:below, down, right))
    == alignment.as_drawn(frame.shown_at(:below, 0, 0)).moved(down, right)
}
