// Finds the best wire between any two of a net's pieces.
import ./ends { End }
import ./last_places { LastPlaces }
import ./layout { Layout, Patch, stub_of }

// Some places for a wire's end, of one piece and equally crowded, in order of rows.
data Places { piece: Size, under_parts: Int, ends: List<End> }

data Choice { under_parts: Int, length: Int, ends: [End; 2] }

// Returns the ends of the wire that has the fewest under parts, and then is the shortest.
pub fn best(layout: Layout, signal: Size) -> [End; 2]? {
  pieces = layout.pieces(signal)
  if pieces.size < 2 or layout.next_symbol() is none { return none }

  all = pieces.flat_map(piece => places_of(layout, signal, piece))
  var search = Search { layout, last_places: LastPlaces(layout, signal) }
  for index, goals in all {
    for starts in all[..index] {
      if starts.piece != goals.piece { search.try_pairs(starts, goals) }
    }
  }

  search.best?.ends
}

fn places_of(layout: Layout, signal: Size, piece: Size) -> List<Places> {
  ends = layout.wire_ends(signal, piece).sorted_by(end => end.at.row)
  ends.group_by(end => end.crowding).map((crowding, alike) => {
    Places { piece, under_parts: if crowding == :clear { 0 } else { 1 }, ends: alike }
  })
}

type Search {
  layout: read Layout,
  last_places: LastPlaces,
  takes_a_place: Map<List<Patch>, Bool> = Map(),  // A stub may be tried with each cell of a plane.
  best: Choice? = none,
}

fn Search.would_improve(self, under_parts: Int, length: Int) -> Bool {
  best = @best else return true
  (under_parts, length) < (best.under_parts, best.length)
}

fn Search.allows(edit self, from: End, to: End) -> Bool {
  stubs = [from, to].filter_map(stub_of)
  if not @takes_a_place.has(stubs) {
    @takes_a_place[stubs] = @last_places.taken_by(@layout, stubs) is not none
  }

  not @takes_a_place[stubs] and @layout.allows_wire([from.at, to.at])
}

// Only the rows that could beat the best so far are tried.
fn Search.try_pairs(edit self, starts: Places, goals: Places) {
  under_parts = starts.under_parts + goals.under_parts
  for from in starts.ends {
    first = goals.ends.partition_point(to => {
      to.at.row < from.at.row and not @would_improve(under_parts, from.at.row - to.at.row)
    })

    for to in goals.ends[first..] {
      if not @would_improve(under_parts, to.at.row - from.at.row) { break }
      length = from.at.distance(to.at)
      if @would_improve(under_parts, length) and @allows(from, to) {
        @best = Choice { under_parts, length, ends: [from, to] }
      }
    }
  }
}
