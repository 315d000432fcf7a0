// Follows a track that's already on the board.
import ./copper
import ./copper { Shape }
import ./drawing { Point }
import ./layout { Heading }

// The cells that follow `start` on its track, in order, with a list for each way that it leads.
// Both go all the way round a ring. There are no lists if `start` isn't a cell of track.
pub fn arms(cells: Map<Point, Shape>, start: Point) -> List<List<Point>> {
  ways_along(cells, start).map(heading => arm(cells, start, heading))
}

fn arm(cells: Map<Point, Shape>, start: Point, first: Heading) -> List<Point> {
  var found = List<Point>(), at = start, heading = first
  loop {
    at = heading.from(at)
    back = heading.reversed()
    ways = ways_along(cells, at)
    if at == start or not ways.has(back) { return found }
    found.push(at)
    heading = if ways[0] == back { ways[1] } else { ways[0] }
  }
}

// The two ways that a track leads out of a `-`, a `|` or a bend. Any other cell has none.
fn ways_along(cells: Map<Point, Shape>, at: Point) -> List<Heading> {
  shape = cells.get(at) else return []
  match shape {
    :horizontal => [:east, :west]
    :vertical => [:north, :south]
    :junction => {
      joined = Heading.all.filter(heading => {
        cells.get(heading.from(at)) is some(beside) and copper.touches(shape, beside, heading.track)
      })

      if joined.size == 2 { joined } else { [] }
    }
    :pad | :area => []
  }
}
