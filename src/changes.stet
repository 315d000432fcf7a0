// What mending does to a board.
import ./copper { Patch }
import ./drawing { Point }
import ./parts { Wire }

// Points are as seen from above. `pieces` has the signals of each piece that a cut leaves.
pub type Change =
  | cut(at: Point, pieces: List<List<Size>>)
  | rub_out(List<Point>)  // the track of the cut before it, from one end to the other
  | wire_out(wire: Wire, pieces: List<List<Size>>)
  | pad(signal: Size, at: Point)
  | track(signal: Size, patches: List<Patch>)
  | stub(signal: Size, patch: Patch)  // a cell of track for a wire to end on
  | wire(signal: Size, wire: Wire)
