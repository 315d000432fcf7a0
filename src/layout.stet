// The board's copper while more is added to it, and the rules for where that may go.
import ./board { Board }
import ./copper
import ./copper { Shape }
import ./direction { Direction }
import ./drawing { Point }
import ./faults { Faults }
import ./parts { Wire }
import ./parts_side { PartsSide }
import ./rectangle { Rectangle }

// A new cell of copper.
pub data Patch { at: Point, shape: Shape }

// Whose pins some copper reaches. If it reaches none, it's stray, or else a screw may touch it.
pub type Owner = stray | screw | signal(Size) | short

// Cells of copper that are joined.
pub data Group { owner: Owner, cells: List<Point> }

pub data Copper { shape: Shape, group: Size }

data Cell {
  copper: Copper? = none,
  allows_track: Bool = true,  // It doesn't under a leg or a wire end, or where a screw sits.
}

pub type Layout {
  bounds: Rectangle,  // of the copper drawing, seen from above
  cells: List<Cell>,
  pub readonly parts: PartsSide,
  pub readonly groups: List<Group>,  // One that's been joined to another is left with no cells.
  pub readonly broken: Map<Size, List<Point>>,  // the legs of each broken net, in order of [nets]
}

pub fn Layout.new(board: Board, found: Faults) -> Layout {
  bounds = Rectangle.around(board.below.visible().map(drawn => board.alignment.from_above(drawn)))
  var layout = Layout {
    bounds,
    cells: List.filled(bounds.area(), Cell {}),
    parts: PartsSide(board),
    groups: List.filled(board.circuit.node_count, Group { owner: :stray, cells: [] }),
    broken: Map.of(found.breaks.keys().sorted(), signal => (signal, List<Point>())),
  }

  for node in 0..board.copper.size {
    layout.put(
      Patch { at: board.copper.key_at(node), shape: board.copper.value_at(node) },
      found.groups[node],
    )
  }

  for index, pin in board.circuit.pins {
    group = found.groups[pin.node]
    layout.groups[group].owner = if found.shorts.has(group) { :short } else { :signal(pin.signal) }
    if edit layout.broken.get(pin.signal) is some(legs) { legs.push(board.parts.legs[index].at) }
  }

  for at in board.parts.soldered() { layout.bar_tracks(at) }
  for hole in board.above.holes() {
    for down in -1..=1 {
      for right in -1..=1 { layout.leave_to_screw(hole.moved(down, right)) }
    }
  }

  layout
}

fn Layout.leave_to_screw(edit self, at: Point) {
  @bar_tracks(at)
  if @copper_at(at) is some(under) and @groups[under.group].owner == :stray {
    @groups[under.group].owner = :screw
  }
}

fn Layout.bar_tracks(edit self, at: Point) {
  if @bounds.position(at) is some(cell) { @cells[cell].allows_track = false }
}

// The groups of a broken net that can be joined: those that have copper, and aren't in a short.
pub fn Layout.pieces(self, signal: Size) -> List<Size> {
  groups = Set.of(@broken[signal].filter_map(leg => @copper_at(leg)?.group))
  groups.keys().filter(group => @groups[group].owner != :short)
}

// Whether a new track may lie in a cell.
pub fn Layout.is_open(self, at: Point) -> Bool {
  @bounds.position(at) is some(cell) and @cells[cell].copper is none and @cells[cell].allows_track
}

pub fn Layout.copper_at(self, at: Point) -> Copper? { @cells[try @bounds.position(at)].copper }

// The group that a patch would join by one of its edges.
pub fn Layout.touched(self, patch: Patch, edge: Direction) -> Size? {
  beside = try @copper_at(edge.from(patch.at))
  if copper.touches(patch.shape, beside.shape, edge.track) { beside.group } else { none }
}

// Whether a patch would join no other signal and no short. Only a pad may join a screw's copper.
pub fn Layout.keeps_apart(self, signal: Size, patch: Patch) -> Bool {
  Direction.all.all(edge => {
    group = @touched(patch, edge) else return true
    match @groups[group].owner {
      :stray => true
      :screw => patch.shape == :pad
      :signal(owner) => owner == signal
      :short => false
    }
  })
}

// `leg` is where one of the signal's legs is.
pub fn Layout.allows_pad(self, signal: Size, leg: Point) -> Bool {
  @bounds.position(leg) is some(cell)
    and @cells[cell].copper is none
    and @keeps_apart(signal, Patch { at: leg, shape: :pad })
}

// There has to be copper in both cells.
pub fn Layout.are_joined(self, a: Point, b: Point) -> Bool {
  @copper_in(a).group == @copper_in(b).group
}

// There has to be copper under both ends.
pub fn Layout.add_wire(edit self, signal: Size, ends: [Point; 2]) -> Wire {
  for at in ends { @bar_tracks(at) }
  _ = @join(signal, @copper_in(ends[0]).group, @copper_in(ends[1]).group)
  @parts.add_wire(ends)
}

fn Layout.copper_in(self, at: Point) -> Copper { @copper_at(at) else panic("the cell has copper") }

pub fn Layout.lay(edit self, signal: Size, patch: Patch) {
  @groups.push(Group { owner: :signal(signal), cells: [] })
  var group: Size = @groups.size - 1
  @put(patch, group)
  for edge in Direction.all {
    if @touched(patch, edge) is some(other) { group = @join(signal, group, other) }
  }
}

fn Layout.put(edit self, patch: Patch, group: Size) {
  @cells[@position(patch.at)].copper = Copper { shape: patch.shape, group }
  @groups[group].cells.push(patch.at)
}

// Moves the cells of the smaller group into the larger, and returns that.
fn Layout.join(edit self, signal: Size, a: Size, b: Size) -> Size {
  if a == b { return a }
  (smaller, larger) = if @groups[a].cells.size < @groups[b].cells.size { (a, b) } else { (b, a) }
  for at in replace(edit @groups[smaller].cells, []) {
    @put(Patch { at, shape: @copper_in(at).shape }, larger)
  }

  @groups[larger].owner = :signal(signal)
  larger
}

pub fn Layout.area(self) -> Size { @cells.size }

// Numbers the cells that copper may be in, from 0 up to the area.
pub fn Layout.position(self, at: Point) -> Size {
  @bounds.position(at) else panic("copper stays within its drawing")
}
