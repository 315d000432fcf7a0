// Lines the copper drawing up with the parts drawing. Everything else works with points as they are
// in the parts drawing, seen from above.
import ./drawing { Point }
import ./source { Mistake }

// The board is turned over from left to right, so rows keep their order and columns are reversed.
pub data Alignment { row_shift: Int, column_sum: Int }

// Whether a point of the copper drawing and a point of the board are the two faces of one cell.
pub spec fn Alignment.pairs(self, drawn: Point, point: Point) -> Bool {
  point.row - drawn.row == @row_shift and point.column + drawn.column == @column_sum
}

// Where a point of the copper drawing lies, seen from above.
pub fn Alignment.from_above(self, drawn: Point) -> Point {
  claim @pairs(drawn, result)

  Point { row: drawn.row + @row_shift, column: @column_sum - drawn.column }
}

// Where a point of the board is in the copper drawing.
pub fn Alignment.as_drawn(self, point: Point) -> Point {
  claim @from_above(result) == point, @pairs(result, point)

  Point { row: point.row - @row_shift, column: @column_sum - point.column }
}

// Left and right change places, and up and down don't. No distance changes.
pub proof fn mirrors_once(alignment: Alignment, a: Point, b: Point) {
  claim alignment.from_above(b).column - alignment.from_above(a).column == a.column - b.column
  claim alignment.from_above(b).row - alignment.from_above(a).row == b.row - a.row
}

pub fn align(parts_holes: [Point], copper_holes: [Point]) -> Alignment {
  claim if succeeds { holes_meet(result, parts_holes, copper_holes) }
  claim if succeeds { not parts_holes.is_empty() }

  if fit(parts_holes, copper_holes) is some(alignment) { return alignment }
  fail Mistake { message: why_no_fit(parts_holes, copper_holes) }
}

// The wrong ways to draw the copper.
table Slip    | looks: Str {
  unturned    | "[copper] is drawn from above, and it has to be drawn from below"
  tumbled     | "the board was turned over from top to bottom, and not from left to right"
  upside_down | "the rows of [copper] are upside down"
}

// Makes the slip in a drawing that was right, or undoes it.
fn Slip.applied_to(self, holes: [Point]) -> List<Point> {
  holes.map(hole => match self {
    :unturned => Point { row: hole.row, column: -hole.column }
    :tumbled => Point { row: -hole.row, column: -hole.column }
    :upside_down => Point { row: -hole.row, column: hole.column }
  })
}

// Whether the holes would also line up if the copper had been drawn in one of the wrong ways.
pub fn is_symmetric(holes: [Point]) -> Bool {
  from_below = Slip.unturned.applied_to(holes)
  not slips_that_fit(holes, from_below).is_empty()
}

fn slips_that_fit(parts_holes: [Point], copper_holes: [Point]) -> List<Slip> {
  Slip.all.filter(slip => fit(parts_holes, slip.applied_to(copper_holes)) is not none)
}

spec fn holes_meet(alignment: Alignment, parts_holes: [Point], copper_holes: [Point]) -> Bool {
  (every hole in copper_holes { parts_holes.has(alignment.from_above(hole)) })
    and (every hole in parts_holes { copper_holes.has(alignment.as_drawn(hole)) })
}

// Only one alignment can fit: the first hole of the top row has to meet the last of the other's.
fn fit(parts_holes: [Point], copper_holes: [Point]) -> Alignment? {
  claim if result is some(alignment) { holes_meet(alignment, parts_holes, copper_holes) }

  above = try parts_holes.min_by(hole => (hole.row, hole.column))
  below = try copper_holes.min_by(hole => (hole.row, -hole.column))
  alignment = Alignment {
    row_shift: above.row - below.row,
    column_sum: above.column + below.column,
  }

  in_parts = Set.of(parts_holes)
  in_copper = Set.of(copper_holes)
  if not copper_holes.all(hole => in_parts.has(alignment.from_above(hole))) { return none }
  if not parts_holes.all(hole => in_copper.has(alignment.as_drawn(hole))) { return none }
  alignment
}

fn why_no_fit(parts_holes: [Point], copper_holes: [Point]) -> Text {
  if parts_holes.is_empty() and copper_holes.is_empty() {
    return "draw the mounting holes as @ in [parts] and in [copper], to line the two up"
  }

  if parts_holes.size != copper_holes.size {
    holes = parts_holes.size.with_noun("mounting hole", "mounting holes")
    return "[parts] has {holes}, but [copper] has {copper_holes.size}"
  }

  slips = slips_that_fit(parts_holes, copper_holes)
  hint = if slips.is_empty() {
    "their spacing in [copper] has to be the mirror image of that in [parts]"
  } else {
    "it looks as if {slips.map(slip => slip.looks).join(". Or else ")}"
  }

  "the mounting holes don't line up: {hint}"
}
