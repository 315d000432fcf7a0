// Decides how much copper goes with each of a report's cuts.
import graph
import ./board { Board }
import ./circuit { Node }
import ./drawing { Point }
import ./faults { keys_that_disagree }
import ./old_tracks
import ./old_tracks { is_track }
import ./solder { Solder }

// Returns the cells that go, from one end to the other, for each cut that takes more than its own.
// A track with several cuts goes with the first. The cuts have to keep every correct join.
pub fn plan(board: Board, cuts: [Node]) -> Map<Node, List<Point>> {
  // No pad, solid area or other `+` is rubbed out, and a cut in one takes nothing more.
  claim every cut, track in result {
    cut < board.copper.size
      and track.has(board.copper.key_at(cut))
      and every at in track { is_track(board.copper, at) }
  }

  var eraser = Eraser {
    board,
    neighbors: board.circuit.neighbors(),
    signals: Map.of(board.circuit.pins, pin => (pin.node, pin.signal)),
    solder: Solder(board),
    gone: Set.of(cuts),
  }

  var tracks = Map<Node, List<Point>>()
  for cut in cuts {
    :copper(at) = board.metal(cut) else continue
    if eraser.rubbed.has(at) { continue }
    track = eraser.rub_track(at)
    if track.size > 1 { tracks[cut] = track }
  }

  tracks
}

// The board stays as it was before the cuts, since one of them could make a bend of a junction.
type Eraser {
  board: read Board,
  neighbors: graph.Graph,
  signals: Map<Node, Size>,  // of the pin on each node that has one
  solder: Solder,
  gone: Set<Node>,             // all the cuts, and what's been rubbed out
  rubbed: Set<Point> = Set(),  // the cells of the arms that have gone
}

fn Eraser.rub_track(edit self, cut: Point) -> List<Point> {
  claim identical(@board, old @board) and result.has(cut)
  claim result.size == 1 or every at in result { is_track(@board.copper, at) }

  [one, other] = old_tracks.arms(@board.copper, cut) else return [cut]
  track = @rub_arm(one).reversed() + [cut] + @rub_arm(other)
  (first, last) = (track[0], track[track.size - 1])
  if (first.row, first.column) < (last.row, last.column) { track } else { track.reversed() }
}

// Rubs outward from a cut, and stops before the first cell that solder holds, or that a correct
// join needs.
fn Eraser.rub_arm(edit self, arm: [Point]) -> List<Point> {
  claim identical(@board, old @board) and every at in result { arm.has(at) }

  reach = arm.find_where(at => @solder.holds(@node_at(at), @gone)) else arm.size

  // The first arm of a ring may have taken all of the second.
  cells = arm[..reach].filter(at => not @rubbed.has(at))
  nodes = cells.map(at => @node_at(at))

  count = @spare_count(nodes)
  @gone.extend(nodes[..count])
  @rubbed.extend(cells[..count])
  cells[..count]
}

fn Eraser.node_at(self, at: Point) -> Node {
  @board.copper.position(at) else panic("a track is copper")
}

// How many of an arm's cells can go. One with no branch is a dead end once the one before it has
// gone, so most arms need no search, and most of the rest need one.
fn Eraser.spare_count(self, arm: [Node]) -> Size {
  forks = List.filled_by(arm.size, index => index).filter(index => @is_fork(arm[index]))
  if forks.is_empty() or not @is_needed(arm) { return arm.size }
  forks[forks.partition_point(index => not @is_needed(arm[..index + 1]))]
}

fn Eraser.is_fork(self, node: Node) -> Bool { @neighbors.successors(node).size > 2 }

// Whether pins of one signal would come apart without a stretch of track. It searches only the
// copper that's joined to the stretch, since a large board may have thousands of cuts.
fn Eraser.is_needed(self, stretch: [Node]) -> Bool {
  // Each node's piece is named by its first node.
  var pieces = Map.of(stretch, node => (node, node))
  for start in stretch.flat_map(node => @neighbors_left(node)) {
    var pending: List<Node> = [start]
    while pending.pop() is some(node) {
      if pieces.has(node) { continue }
      pieces[node] = start
      pending.append(@neighbors_left(node))
    }
  }

  pins: List<(Size, Size)> = pieces.filter_map((node, piece) => (try @signals.get(node), piece))
  not keys_that_disagree(pins).is_empty()
}

fn Eraser.neighbors_left(self, node: Node) -> List<Node> {
  @neighbors.successors(node)
    .filter_map(next => if @gone.has(Int(next)) { none } else { Int(next) })
}
