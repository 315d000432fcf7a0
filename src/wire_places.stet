// Where a wire that mending adds could end, on a piece of a net.
import ./copper { Patch }
import ./direction { Direction }
import ./ends { End }
import ./layout { Layout }

// The piece's own cells that could take a wire's end, or else the stubs that it could get for one.
pub fn of_piece(layout: Layout, signal: Size, piece: Size) -> List<End> {
  own = layout.groups.all[piece].cells.filter_map(at => End {
    at,
    crowding: try layout.parts.room_at(at),
  })

  if not own.is_empty() { return own }

  stubs(layout, signal, piece).filter_map(stub => {
    End { at: stub.at, crowding: try layout.parts.room_at(stub.at), stub: stub.shape }
  })
}

// The cell of track that an end needs.
pub fn stub_of(end: End) -> Patch? { Patch { at: end.at, shape: try end.stub } }

// Those that lead straight out of the piece come first, and then those across the end of a track.
fn stubs(layout: Layout, signal: Size, piece: Size) -> List<Patch> {
  var found = Set<Patch>()
  for is_across in [false, true] {
    for from in layout.groups.all[piece].cells {
      for direction in Direction.all {
        shape = if is_across { direction.turned().track } else { direction.track }
        stub = Patch { at: direction.from(from), shape }
        if layout.is_open(stub.at)
            and layout.groups.touched(stub, direction.reversed()) == piece
            and layout.keeps_apart(signal, stub) {
          found.add(stub)
        }
      }
    }
  }

  found.keys()
}
