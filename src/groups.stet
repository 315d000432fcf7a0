// The board's copper, as groups of joined cells that are kept up to date while more is added.
import ./board { Board }
import ./copper
import ./copper { Patch, Shape }
import ./direction { Direction }
import ./drawing { Point }
import ./faults { Faults }
import ./rectangle { Rectangle }

// Whose pins some copper reaches. If it reaches none, it's stray, or else a screw may touch it.
pub type Owner = stray | screw | signal(Size) | short

// Cells of copper that are joined.
pub data Group { owner: Owner, cells: List<Point> }

data Cell { shape: Shape, group: Size }

pub type Groups {
  pub readonly bounds: Rectangle,  // that all copper stays within, seen from above
  pub readonly all: List<Group>,   // One that's been joined to another is left with no cells.
  cells: List<Cell?>,              // by their positions in the bounds
}

// `by_screws` are the cells that a screw may touch.
pub fn Groups.new(board: Board, found: Faults, by_screws: [Point]) -> Groups {
  bounds = Rectangle.around(board.below.visible().map(drawn => board.alignment.from_above(drawn)))
  var groups = Groups {
    bounds,
    all: List.filled(board.circuit.node_count, Group { owner: :stray, cells: [] }),
    cells: List.filled(bounds.area(), none),
  }

  for node in 0..board.copper.size {
    patch = Patch { at: board.copper.key_at(node), shape: board.copper.value_at(node) }
    groups.put(patch, found.groups[node])
  }

  for pin in board.circuit.pins {
    group = found.groups[pin.node]
    groups.all[group].owner = if found.shorts.has(group) { :short } else { :signal(pin.signal) }
  }

  for at in by_screws {
    if groups.at(at) is some(group) and groups.all[group].owner == :stray {
      groups.all[group].owner = :screw
    }
  }

  groups
}

// The group of the copper in a cell, if it has any.
pub fn Groups.at(self, point: Point) -> Size? { @cell_at(point)?.group }

// The group that a patch would join by one of its edges.
pub fn Groups.touched(self, patch: Patch, edge: Direction) -> Size? {
  beside = try @cell_at(edge.from(patch.at))
  if copper.touches(patch.shape, beside.shape, edge.track) { beside.group } else { none }
}

// There has to be copper in both cells.
pub fn Groups.are_joined(self, a: Point, b: Point) -> Bool {
  @copper_in(a).group == @copper_in(b).group
}

// Numbers the cells that copper may be in, from 0 up to the area of the bounds.
pub fn Groups.position(self, at: Point) -> Size {
  @bounds.position(at) else panic("copper stays within its drawing")
}

pub fn Groups.lay(edit self, signal: Size, patch: Patch) {
  @all.push(Group { owner: :signal(signal), cells: [] })
  var group: Size = @all.size - 1
  @put(patch, group)
  for edge in Direction.all {
    if @touched(patch, edge) is some(other) { group = @join(signal, group, other) }
  }
}

// There has to be copper under both ends.
pub fn Groups.join_by_wire(edit self, signal: Size, ends: [Point; 2]) {
  _ = @join(signal, @copper_in(ends[0]).group, @copper_in(ends[1]).group)
}

// Moves the cells of the smaller group into the larger, and returns that.
fn Groups.join(edit self, signal: Size, a: Size, b: Size) -> Size {
  if a == b { return a }
  (smaller, larger) = if @all[a].cells.size < @all[b].cells.size { (a, b) } else { (b, a) }
  for at in replace(edit @all[smaller].cells, []) {
    @put(Patch { at, shape: @copper_in(at).shape }, larger)
  }

  @all[larger].owner = :signal(signal)
  larger
}

fn Groups.put(edit self, patch: Patch, group: Size) {
  @cells[@position(patch.at)] = Cell { shape: patch.shape, group }
  @all[group].cells.push(patch.at)
}

fn Groups.cell_at(self, at: Point) -> Cell? { @cells[try @bounds.position(at)] }
fn Groups.copper_in(self, at: Point) -> Cell { @cell_at(at) else panic("the cell has copper") }
