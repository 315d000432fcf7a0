// The four ways from a cell to its neighbors, as seen from above.
import ./copper { Shape }
import ./drawing { Point }

// `track` is the one that runs that way.
pub table Direction | down: Int | right: Int | track: Shape {
  north             | -1        | 0          | :vertical
  east              | 0         | 1          | :horizontal
  south             | 1         | 0          | :vertical
  west              | 0         | -1         | :horizontal
}

pub fn Direction.from(self, at: Point) -> Point { at.moved(@down, @right) }
pub fn Direction.turned(self) -> Direction { Direction.all[(Int(self) + 1) % 4] }
pub fn Direction.reversed(self) -> Direction { Direction.all[(Int(self) + 2) % 4] }
