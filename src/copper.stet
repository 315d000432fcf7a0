// What the copper drawing shows, and which of its cells touch.
import ./alignment { Alignment }
import ./drawing { Drawing, Point, bare, hole }

pub table Shape | symbol: Char {
  pad           | 'o'
  horizontal    | '-'
  vertical      | '|'
  junction      | '+'
  area          | '#'
}

// A new cell of copper.
pub data Patch { at: Point, shape: Shape }

// Returns the copper as it lies on the board, seen from above. Nothing else mirrors it.
pub fn read(below: Drawing, alignment: Alignment) -> Map<Point, Shape> {
  // Each cell of copper that was drawn is on the board, at its mirrored place.
  claim if succeeds {
    every drawn, symbol in below.cells {
      if shape_of(symbol) is some(shape) { result.get(alignment.from_above(drawn)) == shape }
    }
  }

  // The board has no other copper.
  claim if succeeds {
    every point, shape in result {
      below.cells.get(alignment.as_drawn(point)) is some(symbol) and shape_of(symbol) == shape
    }
  }

  var copper = Map<Point, Shape>()
  for drawn, symbol in below.cells {
    invariant every point, shape in copper {
      below.cells.get(alignment.as_drawn(point)) is some(seen) and shape_of(seen) == shape
    }

    if shape_of(symbol) is some(shape) {
      copper[alignment.from_above(drawn)] = shape
    } else if symbol != bare and symbol != hole {
      fail below.mistake_at(drawn, "copper is drawn with o - | + and #, and not with {symbol}")
    }
  }

  copper
}

fn shape_of(symbol: Char) -> Shape? { Shape.all.first_where(shape => shape.symbol == symbol) }

// Whether two cells of copper are joined, by the table in README.md.
pub spec fn are_joined(a: Point, a_shape: Shape, b: Point, b_shape: Shape) -> Bool {
  in_row = a.row == b.row and (a.column == b.column + 1 or b.column == a.column + 1)
  in_column = a.column == b.column and (a.row == b.row + 1 or b.row == a.row + 1)
  (in_row or in_column) and (reaches(a_shape, b_shape, in_row) or reaches(b_shape, a_shape, in_row))
}

spec fn reaches(shape: Shape, neighbor: Shape, in_row: Bool) -> Bool {
  is_side_of_track = if in_row { neighbor == :vertical } else { neighbor == :horizontal }
  match shape {
    :horizontal => in_row
    :vertical => not in_row
    :junction | :area => not is_side_of_track
    :pad => not is_side_of_track and neighbor != :pad
  }
}

// Whether two cells that share an edge are joined. `along` is the track that would run from one to
// the other. A track joins whatever its ends meet, and nothing by its sides.
pub fn touches(a: Shape, b: Shape, along: Shape) -> Bool {
  if a == along or b == along { return true }
  if a is :horizontal | :vertical or b is :horizontal | :vertical { return false }

  // A chip's pads stand side by side without touching.
  a != :pad or b != :pad
}
