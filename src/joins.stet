// Decides what to add to a board, to join its broken nets.
import ./board { Board }
import ./changes { Change }
import ./copper { Patch }
import ./ends { Pair }
import ./faults
import ./layout { Layout }
import ./tracks
import ./wire_places { stub_of }
import ./wires

// Draws the pads, and then gives each broken net one turn.
pub fn plan(board: Board) -> List<Change> {
  found = faults.find(board.circuit)
  if found.breaks.is_empty() { return [] }

  var planner = Planner { layout: Layout(board, found) }
  signals = planner.layout.breaks.keys()
  for signal in signals { planner.draw_pads(signal) }
  for signal in signals {
    planner.lay_tracks(signal)
    while wires.best(planner.layout, signal) is some(pair) { planner.join_ends(signal, pair) }
  }

  planner.changes
}

type Planner { layout: Layout, changes: List<Change> = [] }

fn Planner.draw_pads(edit self, signal: Size) {
  for at in copy @layout.breaks[signal] {
    if not @layout.allows_pad(signal, at) { continue }
    @layout.lay(signal, Patch { at, shape: :pad })
    @changes.push(:pad(signal, at))
  }
}

fn Planner.lay_tracks(edit self, signal: Size) {
  while tracks.best(@layout, signal) is some(track) {
    for patch in track { @layout.lay(signal, patch) }
    @changes.push(:track(signal, track))
  }
}

// The stubs may join the two pieces by themselves. They're then a track, which may lead to more.
fn Planner.join_ends(edit self, signal: Size, pair: Pair) {
  stubs = [pair.from, pair.to].filter_map(stub_of)
  for stub in stubs { @layout.lay(signal, stub) }
  if @layout.groups.are_joined(pair.from.at, pair.to.at) {
    @changes.push(:track(signal, stubs))
    @lay_tracks(signal)
    return
  }

  for stub in stubs { @changes.push(:stub(signal, stub)) }
  @changes.push(:wire(signal, @layout.add_wire(signal, [pair.from.at, pair.to.at])))
}
