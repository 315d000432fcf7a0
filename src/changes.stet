// What mending does to a board.
import ./drawing { Point }
import ./parts { Wire }

// Points are as seen from above.
pub type Change = cut(Point) | wire_out(Wire)
