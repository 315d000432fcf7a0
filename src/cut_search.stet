// Looks for one node that holds signals together, and that no signal needs. Such a node is an
// articulation point, so one depth-first search finds them all.
import graph
import ./circuit { Node }
import ./solder { Solder }

// A safe cut, and the pieces that it leaves. A piece lists indexes into the signals.
pub data Split { node: Node, pieces: List<List<Size>> }

// What a cut goes through, from the easiest to the hardest.
pub type Effort = wire | track | other_copper

// Stray copper is on no route between two pins of one signal.
pub type Priority = most_pieces | stray_copper

// The first and last of some positions in the order of the search.
data Span { first: Size, last: Size }

fn Span.cover(self, other: Span) -> Span {
  Span { first: min(@first, other.first), last: max(@last, other.last) }
}

fn Span.has(self, other: Span) -> Bool { @first <= other.first and other.last <= @last }

// A node, and what's known of its subtree. Nodes are named by their position in the search.
data Visit {
  parent: Size,
  subtree: Span,
  earliest_neighbor: Size,
  pins: Span? = none,  // all the pins, in the subtree or not, of the signals that it has a pin of
}

// `signals` has the pins of each signal in one group, once the nodes in `gone` are cut. A node
// can't be cut if its `effort` is none, or if `solder` still holds it. Of the safe cuts, it returns
// the one that `priority` puts first, then leaves the most pieces, and then takes the least effort.
pub fn best(
  neighbors: graph.Graph,
  gone: Set<Node>,
  signals: [List<Node>],
  effort: [Effort?],
  solder: Solder,
  priority: Priority,
) -> Split? {
  var visits = search(neighbors, gone, signals[0][0])
  spans = signals.map(pins => span_of(visits, pins))
  var ruled_out = Set<Size>()
  for signal, pins in signals {
    for pin in pins {
      visits[pin].pins = spans[signal]
      ruled_out.add(position(visits, pin))
    }
  }

  // The subtrees with pins that would fall off if their parent were cut.
  var branches = Map<Size, List<Span>>()
  for at in reverse 1..visits.size {
    child = visits.value_at(at)
    if child.earliest_neighbor >= child.parent and child.pins is some(pins) {
      branches.get_or_insert(child.parent, []).push(child.subtree)
      if not child.subtree.has(pins) { ruled_out.add(child.parent) }
    }

    visits.value_at(child.parent).take_in(child)
  }

  spared = if priority == :stray_copper { own_routes(visits) } else { Set<Size>() }
  choices = branches.filter_map((at, falling) => {
    if ruled_out.has(at) { return none }
    node = visits.key_at(at)
    if solder.holds(node, gone) { return none }
    (spared.has(at), -falling.size, Int(try effort[node]), node)
  })

  (_, _, _, node) = try choices.min()
  falling = branches[position(visits, node)]
  indexes: List<Size> = List.filled_by(signals.size, signal => signal)
  pieces = indexes.group_by(signal => falling.find_where(branch => branch.has(spans[signal])))
  Split { node, pieces: pieces.values() }
}

// The positions that are on some route between two pins of one signal.
fn own_routes(visits: Map<Node, Visit>) -> Set<Size> {
  // The links from each position to its parent form blocks. Links on one loop share a block.
  var blocks: List<Size> = [0], crossed = Set<Size>()
  for at in 1..visits.size {
    visit = visits.value_at(at)
    blocks.push(if visit.earliest_neighbor >= visit.parent { at } else { blocks[visit.parent] })
    if visit.pins is some(pins) and not visit.subtree.has(pins) { crossed.add(blocks[at]) }
  }

  // A signal that crosses a block can take a route through any part of it.
  var routes = Set<Size>()
  for at in 1..visits.size {
    if crossed.has(blocks[at]) { routes.extend([at, visits.value_at(at).parent]) }
  }

  routes
}

fn Visit.take_in(edit self, child: Visit) {
  @subtree = @subtree.cover(child.subtree)
  @earliest_neighbor = min(@earliest_neighbor, child.earliest_neighbor)
  if child.pins is some(more) {
    @pins = if @pins is some(own) { own.cover(more) } else { more }
  }
}

// Visits the group depth first. It keeps its own stack, since a track may be very long.
fn search(neighbors: graph.Graph, gone: Set<Node>, start: Node) -> Map<Node, Visit> {
  var visits = Map<Node, Visit>(), stack: List<(Node, Size)> = [(start, 0)]
  while stack.pop() is some((node, parent)) {
    if visits.has(node) { continue }
    at = visits.size
    var earliest_neighbor = at
    for next in neighbors.successors(node) {
      if visits.position(Int(next)) is some(seen) {
        earliest_neighbor = min(earliest_neighbor, seen)
      } else if not gone.has(Int(next)) {
        stack.push((Int(next), at))
      }
    }

    visits[node] = Visit { parent, subtree: Span { first: at, last: at }, earliest_neighbor }
  }

  visits
}

fn position(visits: Map<Node, Visit>, node: Node) -> Size {
  visits.position(node) else panic("the signals are all in one group")
}

fn span_of(visits: Map<Node, Visit>, pins: [Node]) -> Span {
  positions = pins.map(pin => position(visits, pin)).sorted()
  Span { first: positions[0], last: positions[positions.size - 1] }
}
