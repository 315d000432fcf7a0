import ./circuit { Link, Pin }
import ./faults

fn circuit_of(node_count: Node, links: [(Int, Int)], pins: [(Int, Int)]) -> Circuit {
  Circuit {
    node_count,
    links: links.map(((from, to)) => Link { from, to }),
    pins: pins.map(((node, signal)) => Pin { node, signal }),
  }
}

fn no_solder(circuit: Circuit) -> Solder {
  Solder { holders: List.filled(circuit.node_count, none) }
}

// Every node is as easy to cut as any other.
fn plan_for(circuit: Circuit) -> Plan {
  effort: List<Effort?> = List.filled(circuit.node_count, Effort.track)
  suggest(circuit, faults.find(circuit).list_shorts(circuit), effort, no_solder(circuit))
}

test "the cut is on the stray copper, and not on a track that a signal needs" {
  // 0-1-2 is one signal, and 1-3-4 leads to another.
  circuit = circuit_of(5, [(0, 1), (1, 2), (1, 3), (3, 4)], [(0, 7), (2, 7), (4, 8)])
  expect plan_for(circuit) == Plan { cuts: [Cut { short: 0, node: 3, pieces: [[7], [8]] }] }
  expect is_safe(circuit, [3]) and not is_safe(circuit, [1]) and not is_safe(circuit, [3, 1])
}

test "one cut that frees three signals is better than two" {
  circuit = circuit_of(5, [(0, 1), (1, 2), (2, 3), (2, 4)], [(0, 7), (3, 8), (4, 9)])
  expect plan_for(circuit).cuts == [Cut { short: 0, node: 2, pieces: [[7], [8], [9]] }]
}

test "signals that are joined twice get no cut" {
  circuit = circuit_of(4, [(0, 1), (1, 2), (2, 3), (3, 0)], [(0, 7), (2, 8)])
  expect plan_for(circuit) == Plan { tangles: [Tangle { short: 0, signals: [7, 8] }] }
}

test "two cuts that are safe alone aren't both made if together they open a ring" {
  links = [(0, 1), (1, 2), (2, 3), (3, 0), (1, 4), (3, 5)]
  circuit = circuit_of(6, links, [(0, 7), (2, 7), (4, 8), (5, 9)])
  expect is_safe(circuit, [1]) and is_safe(circuit, [3])
  expect plan_for(circuit).nodes() == [1]
  expect plan_for(circuit).tangles == [Tangle { short: 0, signals: [7, 9] }]
}

type Spot = Int where 0 <= it < 10
type Few = Int where 0 <= it < 3

// How many pairs of pins are wrongly joined after the cuts.
fn wrong_joins(circuit: Circuit, cuts: [Node]) -> Int {
  groups = circuit.trace(cuts)
  circuit.pins.sum(
    a => circuit.pins.count(b => a.signal != b.signal and groups[a.node] == groups[b.node])
  )
}

test "each cut helps, and trying every node finds no safe cut that's left" (
  tree: [Spot; 10],
  more: List<(Spot, Spot)>,
  signals: [Few; 4],
) {
  links = List.filled_by(10, node => (node, tree[node] % (node + 1)))
    + more.first_items(3).map(((a, b)) => (Int(a), Int(b)))
  circuit = circuit_of(10, links, List.filled_by(4, pin => (3 * pin, Int(signals[pin]))))
  cuts = plan_for(circuit).nodes()
  for made in 0..cuts.size {
    expect wrong_joins(circuit, cuts[..made + 1]) < wrong_joins(circuit, cuts[..made])
  }

  for node in [1, 2, 4, 5, 7, 8] {
    tried = cuts + [node]
    expect not is_safe(circuit, tried) or wrong_joins(circuit, tried) == wrong_joins(circuit, cuts)
  }
}

type OnRing = Int where 0 <= it < 6

test "signals that hang from another's ring are all freed, if any set of safe cuts would do it" (
  roots: [OnRing; 3],
  ring_efforts: [Effort; 6],
  stub_efforts: [Effort?; 3],
) {
  // Nodes 0 to 5 are the ring, 6 to 8 are the stubs, and 9 to 11 are the pins at their ends.
  links = List.filled_by(6, node => (node, (node + 1) % 6))
    + [0, 1, 2].flat_map(stub => [(Int(roots[stub]), 6 + stub), (6 + stub, 9 + stub)])
  circuit = circuit_of(12, links, [(0, 0), (3, 0), (9, 1), (10, 2), (11, 3)])
  var effort: List<Effort?> = List.filled(12, none)
  for node in [1, 2, 4, 5] { effort[node] = ring_efforts[node] }
  for stub in 0..3 { effort[6 + stub] = stub_efforts[stub] }

  var sets: List<List<Node>> = [[]]
  for node in 0..12 {
    if effort[node] is not none { sets.append(sets.map(cuts => cuts + [node])) }
  }

  plan = suggest(circuit, faults.find(circuit).list_shorts(circuit), effort, no_solder(circuit))
  expect plan.tangles.is_empty()
    == sets.any(cuts => is_safe(circuit, cuts) and wrong_joins(circuit, cuts) == 0)
}
