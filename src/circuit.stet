// A board with its geometry left out: numbered pieces of metal, the links between them, and the
// pins that stand on them.
part proofs/circuit

import graph

// A cell of copper, a leg or a wire bridge.
pub type Node = Int where 0 <= it < 1 << 32

// Two nodes that touch. It conducts both ways.
pub data Link { from: Node, to: Node }

// A leg of a part. Pins are meant to be joined exactly if they have the same signal.
pub data Pin { node: Node, signal: Size }

pub data Circuit { node_count: Node, links: List<Link>, pins: List<Pin> }
  where pins.all(pin => pin.node < node_count)

// Whether current can get from `a` to `b`, once the nodes in `cuts` are gone. It can if it doesn't
// need the last link, or if it gets to one end of that link and goes on from the other.
pub spec fn is_joined(links: [Link], cuts: [Node], a: Int, b: Int) -> Bool {
  last = links.last() else return a == b
  rest = links[..links.size - 1]
  if is_joined(rest, cuts, a, b) { return true }
  if cuts.has(last.from) or cuts.has(last.to) { return false }

  (is_joined(rest, cuts, a, last.from) and is_joined(rest, cuts, last.to, b))
    or (is_joined(rest, cuts, a, last.to) and is_joined(rest, cuts, last.from, b))
}

// Returns a group number for each node, as the circuit would be after `cuts`.
pub fn Circuit.trace(self, cuts: [Node]) -> List<Size> {
  claim result.size == @node_count
  claim every a in 0..@node_count {
    every b in 0..@node_count { (result[a] == result[b]) == is_joined(@links, cuts, a, b) }
  }

  gone = Set.of(cuts)
  var groups = graph.UnionFind.new()
  for at, link in @links {
    invariant every a: Node {
      every b: Node {
        (groups.smallest_in_set(a) == groups.smallest_in_set(b))
          == is_joined(@links[..at], cuts, a, b)
      }
    }

    if not gone.has(link.from) and not gone.has(link.to) { _ = groups.union(link.from, link.to) }
  }

  groups.labels(@node_count)
}

// The links as a graph, with an edge each way.
pub fn Circuit.neighbors(self) -> graph.Graph {
  var edges = List<(Int, Int)>()
  for link in @links { edges.extend([(link.from, link.to), (link.to, link.from)]) }
  graph.Graph.from_edges(@node_count, edges)
    else panic("a link leaves the circuit, or it's too large")
}
