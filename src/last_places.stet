// Keeps a place for a wire's end for each piece of the nets that are still to be joined. A piece's
// own copper can't be taken from it, so this is only about those that would need a stub.
import ./copper
import ./copper { Patch, Shape }
import ./direction { Direction }
import ./layout { Layout }
import ./wire_places
import ./wire_places { stub_of }

// What a net's new copper may not do.
pub data Bans {
  patches: Set<Patch> = Set(),  // to lay
  groups: Set<Size> = Set(),    // to join
}

pub fn Bans.plus(self, more: Bans) -> Bans {
  Bans { patches: @patches.union(more.patches), groups: @groups.union(more.groups) }
}

pub fn Bans.rule_out(self, layout: Layout, patch: Patch) -> Bool {
  @patches.has(patch) or Direction.all.any(edge => {
    layout.groups.touched(patch, edge) is some(group) and @groups.has(group)
  })
}

// For each of those pieces, the stubs that it could get.
pub type LastPlaces { stubs: List<List<Patch>> }

// What the net `signal` has to leave for the others.
pub fn LastPlaces.new(layout: Layout, signal: Size) -> LastPlaces {
  var stubs = List<List<Patch>>()
  for other, _ in layout.breaks {
    pieces = layout.pieces(other)
    if other == signal or pieces.size < 2 { continue }
    placed = pieces
      .map(piece => wire_places.of_piece(layout, other, piece))
      .filter(ends => not ends.is_empty())

    // A later net is yet to have its turn, so its places are kept whatever may come of that. An
    // earlier one has had its turn and is still in pieces. It may only have been held back, and
    // then be joined on the next pass, so its places are kept for as long as a wire could join it.
    could_be_wired = placed.size >= 2 and layout.parts.has_a_symbol_left()
    if not could_be_wired and layout.comes_before(other, signal) { continue }
    for ends in placed {
      if ends[0].stub is not none { stubs.push(ends.filter_map(stub_of)) }
    }
  }

  LastPlaces { stubs }
}

// Keeps the place of each piece that has only one.
pub fn LastPlaces.certain_bans(self, layout: Layout) -> Bans {
  var bans = Bans {}
  for stubs in @stubs {
    if stubs is [only] { bans.keep(layout, only) }
  }

  bans
}

// If new copper would take all of some piece's places, returns the bans that would keep each one.
pub fn LastPlaces.taken_by(self, layout: Layout, patches: [Patch]) -> List<Bans>? {
  laid = Set.of(patches)
  joined = Set.of(patches.flat_map(patch => strays_joined(layout, patch)))
  taken = try @stubs.first_where(stubs => stubs.all(stub => {
    clashes(stub).any(patch => laid.has(patch))
      or strays_joined(layout, stub).any(group => joined.has(group))
  }))

  taken.map(stub => {
    var bans = Bans {}
    bans.keep(layout, stub)
    bans
  })
}

fn Bans.keep(edit self, layout: Layout, stub: Patch) {
  @patches.extend(clashes(stub))
  @groups.extend(strays_joined(layout, stub))
}

// The patches that would lie in a stub's cell, or join it.
fn clashes(stub: Patch) -> List<Patch> {
  var patches = Shape.all.map(shape => Patch { at: stub.at, shape })
  for edge in Direction.all {
    for shape in Shape.all {
      if copper.touches(stub.shape, shape, edge.track) {
        patches.push(Patch { at: edge.from(stub.at), shape })
      }
    }
  }

  patches
}

fn strays_joined(layout: Layout, patch: Patch) -> List<Size> {
  joined = Direction.all.filter_map(edge => layout.groups.touched(patch, edge))
  joined.filter(group => layout.groups.all[group].owner == :stray)
}
