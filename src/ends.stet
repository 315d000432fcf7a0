// The ends of a new wire, and the search for the nearest two. The report's bridges and the wires
// that mending adds both use these, but they're meant to differ in what they search:
//
// - Which cells. A bridge is soldered by hand to the copper that's there, so it may end in any cell
//   of that, and even share a hole. A wire is drawn in the file, so it needs a free cell within
//   both drawings, and may get a stub for one.
// - Which pieces. The report bridges a net's smallest piece to its nearest neighbor, between the
//   least crowded cells of each. Mending takes the best wire between any two pieces.
// - Which pairs. The report allows any. Mending refuses one that takes another net's last place, or
//   that can't be written in [parts].
import ./copper { Shape }
import ./drawing { Point }
import ./parts { Crowding }

// `stub` is the cell of track that the end needs, if there's no copper yet.
pub data End { at: Point, crowding: Crowding, stub: Shape? = none }

// The order is a type, and not a `require` of the search, so that it's checked just once for a
// large piece that's searched against each of many others.
pub data InRows { ends: List<End> } where ends.map(end => end.at.row).is_sorted()

pub data Pair { from: End, to: End }

// In rows plus columns, as a wire that's bent once would run.
pub fn Pair.length(self) -> Int { @from.at.distance(@to.at) }

pub spec fn distance(a: End, b: End) -> Int {
  (a.at.row - b.at.row).abs() + (a.at.column - b.at.column).abs()
}

spec fn are_within(a: End, b: End, limit: Int?) -> Bool {
  if limit is some(bound) { distance(a, b) < bound } else { true }
}

fn is_under(length: Int, limit: Int?) -> Bool {
  if limit is some(bound) { length < bound } else { true }
}

// The nearest pair that's allowed, and is shorter than `limit` if there is one. A tie goes to the
// first of `starts`, and then to the first of `goals`. Those are in order of rows, so only the rows
// that could beat the best so far are tried. It's inline because mending calls it for each two of a
// net's pieces, which may be just a cell each.
pub inline fn nearest(
  starts: [End],
  goals: InRows,
  limit: Int?,
  allows: fn(End, End) -> Bool,
) -> Pair? {
  claim if result is some(pair) { starts.has(pair.from) and goals.ends.has(pair.to) }

  // This covers only an `allows` that edits nothing, so it's of bridges and not of mending's wires.
  claim every from in starts {
    every to in goals.ends {
      if allows(from, to) and are_within(from, to, limit) {
        result is some(pair) and distance(pair.from, pair.to) <= distance(from, to)
      }
    }
  }

  var best: Pair? = none, to_beat = limit
  for index, from in starts {
    invariant if best is some(pair) {
      to_beat == distance(pair.from, pair.to)
    } else {
      to_beat == limit
    }

    invariant every done in starts[..index] {
      every to in goals.ends { not (allows(done, to) and are_within(done, to, to_beat)) }
    }

    first = goals.ends.partition_point(to => not is_under(from.at.row - to.at.row, to_beat))
    for at in first..goals.ends.size {
      invariant if best is some(pair) {
        to_beat == distance(pair.from, pair.to)
      } else {
        to_beat == limit
      }

      invariant every done in starts[..index] {
        every to in goals.ends { not (allows(done, to) and are_within(done, to, to_beat)) }
      }

      invariant every to in goals.ends[..at] {
        not (allows(from, to) and are_within(from, to, to_beat))
      }

      to = goals.ends[at]
      if not is_under(to.at.row - from.at.row, to_beat) { break }
      length = from.at.distance(to.at)
      if is_under(length, to_beat) and allows(from, to) {
        best = Pair { from, to }
        to_beat = length
      }
    }
  }

  best
}
