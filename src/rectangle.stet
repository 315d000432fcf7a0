// A rectangle of cells.
import ./drawing { Point }

// `corner` is the top left cell.
pub data Rectangle { corner: Point, height: Int, width: Int }

// The smallest that holds all of the points. There has to be at least one.
pub fn Rectangle.around(points: [Point]) -> Rectangle {
  claim every point in points { result.has(point) }

  var first = points[0], last = points[0]
  for point in points {
    first = Point { row: min(first.row, point.row), column: min(first.column, point.column) }
    last = Point { row: max(last.row, point.row), column: max(last.column, point.column) }
  }

  Rectangle {
    corner: first,
    height: last.row - first.row + 1,
    width: last.column - first.column + 1,
  }
}

pub spec fn Rectangle.has(self, point: Point) -> Bool {
  0 <= point.row - @corner.row < @height and 0 <= point.column - @corner.column < @width
}

pub fn Rectangle.area(self) -> Size { @height * @width }

// The position of a point among the rectangle's cells, in reading order.
pub fn Rectangle.position(self, at: Point) -> Size? {
  down = at.row - @corner.row
  right = at.column - @corner.column
  if 0 <= down < @height and 0 <= right < @width { down * @width + right } else { none }
}
