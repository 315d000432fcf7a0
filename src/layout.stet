// A board while more is added to it, and the rules for where new copper may go.
import ./board { Board }
import ./copper { Patch }
import ./direction { Direction }
import ./drawing { Point }
import ./faults { Faults }
import ./groups { Groups }
import ./parts { Wire }
import ./parts_side { PartsSide }

pub type Layout {
  pub readonly groups: Groups,
  pub readonly parts: PartsSide,
  pub readonly breaks: Map<Size, List<Point>>,  // the legs of each broken net, in order of [nets]
  open: List<Bool>,  // whether a new track may lie in each cell of the copper's bounds
}

pub fn Layout.new(board: Board, found: Faults) -> Layout {
  by_screws = board.above.holes().flat_map(under_a_screw)
  groups = Groups(board, found, by_screws)
  in_order_of_nets = found.breaks.keys().sorted()  // That's how signals are numbered.
  var layout = Layout {
    open: List.filled(groups.bounds.area(), true),
    groups,
    parts: PartsSide(board),
    breaks: Map.of(in_order_of_nets, signal => (signal, List<Point>())),
  }

  for index, pin in board.circuit.pins {
    if edit layout.breaks.get(pin.signal) is some(legs) { legs.push(board.parts.legs[index].at) }
  }

  for at, _ in board.copper { layout.close(at) }
  for at in board.parts.soldered() { layout.close(at) }
  for at in by_screws { layout.close(at) }
  layout
}

// A mounting hole, and the eight cells round it.
fn under_a_screw(hole: Point) -> List<Point> {
  [-1, 0, 1].flat_map(down => [-1, 0, 1].map(right => hole.moved(down, right)))
}

// Whether a broken net has its turn to be joined before another does.
pub fn Layout.comes_before(self, signal: Size, other: Size) -> Bool { @turn(signal) < @turn(other) }

fn Layout.turn(self, signal: Size) -> Size {
  @breaks.position(signal) else panic("the net is broken")
}

// The groups of a broken net that can be joined: those that have copper, and aren't in a short.
pub fn Layout.pieces(self, signal: Size) -> List<Size> {
  under_legs = Set.of(@breaks[signal].filter_map(leg => @groups.at(leg)))
  under_legs.keys().filter(group => @groups.all[group].owner != :short)
}

// Whether a new track may lie in a cell. That has to be bare board within the copper's drawing, and
// not under a leg, a wire's end or a screw.
pub fn Layout.is_open(self, at: Point) -> Bool {
  @groups.bounds.position(at) is some(cell) and @open[cell]
}

// Whether a patch would join no other signal and no short. Only a pad may join a screw's copper.
pub fn Layout.keeps_apart(self, signal: Size, patch: Patch) -> Bool {
  Direction.all.all(edge => {
    group = @groups.touched(patch, edge) else return true
    match @groups.all[group].owner {
      :stray => true
      :screw => patch.shape == :pad
      :signal(owner) => owner == signal
      :short => false
    }
  })
}

// `leg` is where one of the signal's legs is.
pub fn Layout.allows_pad(self, signal: Size, leg: Point) -> Bool {
  @groups.bounds.position(leg) is not none
    and @groups.at(leg) is none
    and @keeps_apart(signal, Patch { at: leg, shape: :pad })
}

pub fn Layout.lay(edit self, signal: Size, patch: Patch) {
  @groups.lay(signal, patch)
  @close(patch.at)
}

// There has to be copper under both ends.
pub fn Layout.add_wire(edit self, signal: Size, ends: [Point; 2]) -> Wire {
  @groups.join_by_wire(signal, ends)
  @parts.add_wire(ends)
}

fn Layout.close(edit self, at: Point) {
  if @groups.bounds.position(at) is some(cell) { @open[cell] = false }
}
