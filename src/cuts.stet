// Suggests cuts for shorts.
import graph
import ./circuit { Circuit, Node, is_joined }
import ./cut_search
import ./cut_search { Effort }
import ./faults { Short, keys_that_disagree }
import ./solder { Solder }

// `short` is an index into the shorts, and `pieces` has the signals that end up in each piece.
pub data Cut { short: Size, node: Node, pieces: List<List<Size>> }

// Signals that are still joined after all the cuts, and that no single safe cut separates.
pub data Tangle { short: Size, signals: List<Size> }

pub data Plan { cuts: List<Cut> = [], tangles: List<Tangle> = [] }

pub fn Plan.nodes(self) -> List<Node> {
  // The check and its claim both go by this list, so no cut may be missing from it.
  claim every cut in @cuts { result.has(cut.node) }

  @cuts.map(cut => cut.node)
}

// Pins that were correctly joined still are, after the cuts.
pub spec fn keeps_joins(circuit: Circuit, cuts: [Node]) -> Bool {
  every a in circuit.pins {
    every b in circuit.pins {
      if a.signal == b.signal and is_joined(circuit.links, [], a.node, b.node) {
        is_joined(circuit.links, cuts, a.node, b.node)
      }
    }
  }
}

// `effort` says how hard a node is to cut, and is none if it can't be.
pub fn suggest(circuit: Circuit, shorts: [Short], effort: [Effort?], solder: Solder) -> Plan {
  claim keeps_joins(circuit, result.nodes())

  plan = propose(circuit, shorts, effort, solder)
  if not is_safe(circuit, plan.nodes()) { panic("a cut would have separated pins of one signal") }
  plan
}

fn is_safe(circuit: Circuit, cuts: [Node]) -> Bool {
  claim result == keeps_joins(circuit, cuts)

  before = circuit.trace([])
  after = circuit.trace(cuts)
  keys_that_disagree(circuit.pins.map(pin => ((pin.signal, before[pin.node]), after[pin.node])))
    .is_empty()
}

// Opening a signal's ring can make a later cut enough, but it can also make one unsafe. So if the
// first plan for a short leaves signals joined, it's compared with one that opens rings last.
fn propose(circuit: Circuit, shorts: [Short], effort: [Effort?], solder: Solder) -> Plan {
  planner = Planner { circuit, neighbors: circuit.neighbors(), shorts, effort, solder }
  var plan = Plan {}
  for short in 0..shorts.size {
    var best = planner.plan(short, :most_pieces)
    if not best.tangles.is_empty() {
      other = planner.plan(short, :stray_copper)
      if other.joins_left() < best.joins_left() { best = other }
    }

    plan.cuts.append(best.cuts)
    plan.tangles.append(best.tangles)
  }

  plan
}

// How many more times a signal would have to be parted from the others.
fn Plan.joins_left(self) -> Int { @tangles.sum(tangle => tangle.signals.size - 1) }

type Planner {
  circuit: read Circuit,
  neighbors: graph.Graph,
  shorts: [Short],
  effort: [Effort?],
  solder: read Solder,
}

// Each cut is chosen with the earlier ones made, since two that are safe alone could open a ring.
fn Planner.plan(self, short: Size, priority: cut_search.Priority) -> Plan {
  var plan = Plan {}, gone = Set<Node>()
  var pending = Deque.of([copy @shorts[short].pins])
  while pending.pop_front() is some(piece) {
    signals = piece.map(pins => @circuit.pins[pins[0]].signal)
    nodes = piece.map(pins => pins.map(pin => @circuit.pins[pin].node))
    split = cut_search.best(@neighbors, gone, nodes, @effort, @solder, priority) else {
      plan.tangles.push(Tangle { short, signals })
      continue
    }

    gone.add(split.node)
    pieces = split.pieces.map(indexes => indexes.map(index => signals[index]))
    plan.cuts.push(Cut { short, node: split.node, pieces })
    for indexes in split.pieces {
      if indexes.size > 1 { pending.push_back(indexes.map(index => piece[index])) }
    }
  }

  plan
}
