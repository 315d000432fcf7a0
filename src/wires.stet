// Finds the best wire between any two of a net's pieces. ends.stet says how that differs from
// suggesting a bridge.
import ./copper { Patch }
import ./ends
import ./ends { End, InRows, Pair }
import ./last_places { LastPlaces }
import ./layout { Layout }
import ./wire_places
import ./wire_places { stub_of }

// Some places for a wire's end, of one piece and equally crowded.
data Places { piece: Size, under_parts: Int, in_rows: InRows }

data Choice { under_parts: Int, length: Int, pair: Pair }

// Returns the ends of the wire that has the fewest under parts, and then is the shortest. A tie
// goes to the first that's found.
pub fn best(layout: Layout, signal: Size) -> Pair? {
  pieces = layout.pieces(signal)
  if pieces.size < 2 or not layout.parts.has_a_symbol_left() { return none }

  all = pieces.flat_map(piece => places_of(layout, signal, piece))
  var rules = Rules { layout, last_places: LastPlaces(layout, signal) }, chosen: Choice? = none
  for index, goals in all {
    for starts in all[..index] {
      if starts.piece == goals.piece { continue }
      under_parts = starts.under_parts + goals.under_parts
      fewest = chosen?.under_parts else under_parts
      if under_parts > fewest { continue }

      // With fewer ends under parts, a wire of any length is better.
      limit = if under_parts == fewest { chosen?.length } else { none }
      pair = ends.nearest(
        starts.in_rows.ends,
        goals.in_rows,
        limit,
        (from, to) => rules.allow(from, to),
      ) else continue
      chosen = Choice { under_parts, length: pair.length(), pair }
    }
  }

  chosen?.pair
}

fn places_of(layout: Layout, signal: Size, piece: Size) -> List<Places> {
  sorted = wire_places.of_piece(layout, signal, piece).sorted_by(end => end.at.row)
  sorted.group_by(end => end.crowding).map((crowding, alike) => {
    Places {
      piece,
      under_parts: if crowding == :clear { 0 } else { 1 },
      in_rows: InRows { ends: alike },
    }
  })
}

type Rules {
  layout: read Layout,
  last_places: LastPlaces,
  takes_a_place: Map<List<Patch>, Bool> = Map(),  // A stub may be tried with each cell of a plane.
}

fn Rules.allow(edit self, from: End, to: End) -> Bool {
  stubs = [from, to].filter_map(stub_of)
  if not @takes_a_place.has(stubs) {
    @takes_a_place[stubs] = @last_places.taken_by(@layout, stubs) is not none
  }

  not @takes_a_place[stubs] and @layout.parts.allows_wire([from.at, to.at])
}
