// Decides what to add to a board, to join its broken nets.
import ./board { Board }
import ./changes { Change }
import ./faults
import ./layout { End, Layout, Patch }
import ./tracks
import ./wires

// Draws the pads, and then gives each broken net one turn.
pub fn plan(board: Board) -> List<Change> {
  found = faults.find(board.circuit)
  if found.breaks.is_empty() { return [] }

  var planner = Planner { layout: Layout(board, found) }
  broken = planner.layout.broken.keys()
  for signal in broken { planner.draw_pads(signal) }
  for signal in broken {
    while tracks.best(planner.layout, signal) is some(track) { planner.lay(signal, track) }
    while wires.best(planner.layout, signal) is some(ends) { planner.add_wire(signal, ends) }
  }

  planner.changes
}

type Planner { layout: Layout, changes: List<Change> = [] }

fn Planner.draw_pads(edit self, signal: Size) {
  for at in copy @layout.broken[signal] {
    if not @layout.allows_pad(signal, at) { continue }
    @layout.lay(signal, Patch { at, shape: :pad })
    @changes.push(:pad(signal, at))
  }
}

fn Planner.lay(edit self, signal: Size, track: [Patch]) {
  for patch in track { @layout.lay(signal, patch) }
  @changes.push(:track(signal, track))
}

fn Planner.add_wire(edit self, signal: Size, ends: [End; 2]) {
  for stub in ends.filter_map(end => end.patch()) {
    @layout.lay(signal, stub)
    @changes.push(:stub(signal, stub))
  }

  @changes.push(:wire(signal, @layout.add_wire(signal, [ends[0].at, ends[1].at])))
}
