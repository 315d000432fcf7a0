// Finds where a short is. Its group may cover half of the board, so marking all of that wouldn't
// help.
import graph
import ./circuit { Circuit, Node }
import ./faults { Short }

// The way from a node back to its nearest pin. `signal` is an index into the short's lists of pins.
data Trail { signal: Size, distance: Size, previous: Node? }

// Returns, for each short, the nodes of the shortest paths that are enough to join its signals.
pub fn find(circuit: Circuit, shorts: [Short]) -> List<Set<Node>> {
  neighbors = circuit.neighbors()
  shorts.map(short => paths_between_signals(neighbors, trails_to_pins(circuit, neighbors, short)))
}

// Searches breadth first from all of the short's pins at once. The map is also the search's queue.
fn trails_to_pins(circuit: Circuit, neighbors: graph.Graph, short: Short) -> Map<Node, Trail> {
  var trails = Map<Node, Trail>()
  for signal, pins in short.pins {
    for pin in pins {
      trails[circuit.pins[pin].node] = Trail { signal, distance: 0, previous: none }
    }
  }

  var visited = 0
  while visited < trails.size {
    node = trails.key_at(visited)
    trail = trails.value_at(visited)
    onward = Trail { signal: trail.signal, distance: trail.distance + 1, previous: node }
    for next in neighbors.successors(node) { _ = trails.get_or_insert(Int(next), onward) }
    visited += 1
  }

  trails
}

// A path runs wherever the trails of two signals meet. The shortest are taken first.
fn paths_between_signals(neighbors: graph.Graph, trails: Map<Node, Trail>) -> Set<Node> {
  var meetings = List<(Node, Node)>()
  for node, trail in trails {
    for next in neighbors.successors(node) {
      if trail.signal < trails[Int(next)].signal { meetings.push((node, Int(next))) }
    }
  }

  var joined = graph.UnionFind.new(), nodes = Set<Node>()
  for (a, b) in meetings.sorted_by(((a, b)) => trails[a].distance + trails[b].distance) {
    if not joined.union(trails[a].signal, trails[b].signal) { continue }
    for end in [a, b] {
      var next: Node? = end
      while next is some(node) and not nodes.has(node) {
        nodes.add(node)
        next = trails[node].previous
      }
    }
  }

  nodes
}
