// Follows a track that's already on the board.
import ./copper
import ./copper { Shape }
import ./direction { Direction }
import ./drawing { Point }

// Whether a cell is a `-`, a `|`, or a `+` that joins exactly two cells of copper.
pub spec fn is_track(cells: Map<Point, Shape>, at: Point) -> Bool {
  joined = contact(cells, at, -1, 0)
    + contact(cells, at, 1, 0)
    + contact(cells, at, 0, -1)
    + contact(cells, at, 0, 1)
  cells.get(at) is some(shape)
    and (shape is :horizontal | :vertical or (shape == :junction and joined == 2))
}

// 1 if a `+` would join the cell that's so far from it, and otherwise 0.
spec fn contact(cells: Map<Point, Shape>, at: Point, down: Int, right: Int) -> Int {
  is_joined = any next, shape in cells {
    next.row == at.row + down
      and next.column == at.column + right
      and copper.are_joined(at, :junction, next, shape)
  }

  if is_joined { 1 } else { 0 }
}

// The cells that follow `start` on its track, in order, with a list for each way that it leads.
// Both go all the way round a ring. There are no lists if `start` isn't a cell of track.
pub fn arms(cells: Map<Point, Shape>, start: Point) -> List<List<Point>> {
  claim result.is_empty() != is_track(cells, start)
  claim every found in result {
    every at in found { is_track(cells, at) }
  }

  ways_along(cells, start).map(direction => arm(cells, start, direction))
}

fn arm(cells: Map<Point, Shape>, start: Point, first: Direction) -> List<Point> {
  claim every cell in result { is_track(cells, cell) }

  var found = List<Point>(), at = start, direction = first
  loop {
    at = direction.from(at)
    back = direction.reversed()
    ways = ways_along(cells, at)
    if at == start or not ways.has(back) { return found }
    found.push(at)
    direction = if ways[0] == back { ways[1] } else { ways[0] }
  }
}

// The two ways that a track leads out of a `-`, a `|` or a bend. Any other cell has none.
fn ways_along(cells: Map<Point, Shape>, at: Point) -> List<Direction> {
  claim result.size == if is_track(cells, at) { 2 } else { 0 }

  shape = cells.get(at) else return []
  match shape {
    :horizontal => [:east, :west]
    :vertical => [:north, :south]
    :junction => {
      joined = Direction.all.filter(direction => {
        cells.get(direction.from(at)) is some(beside)
          and copper.touches(shape, beside, direction.track)
      })

      if joined.size == 2 { joined } else { [] }
    }
    :pad | :area => []
  }
}
