// Suggests wire bridges for breaks. ends.stet says how that differs from adding a wire with --mend.
import ./board { Board }
import ./circuit { Circuit, Link, Node, is_joined }
import ./ends
import ./ends { End, InRows, Pair }
import ./faults { Break, Faults, keys_that_disagree }

// A bridge is printed by its ends, and checked by its link.
pub data Bridge { break_index: Size, from: End, to: End, link: Link }

// Why a piece of a net gets no bridge.
pub type Obstacle = shorted | no_copper

pub data Stranded { break_index: Size, pins: List<Size>, obstacle: Obstacle }

pub data Plan { bridges: List<Bridge> = [], stranded: List<Stranded> = [] }

pub fn Plan.links(self) -> List<Link> {
  // The check and its claim both go by this list, so no bridge may be missing from it.
  claim every bridge in @bridges { result.has(bridge.link) }

  @bridges.map(bridge => bridge.link)
}

// With all the bridges added and nothing cut, the pins that a bridge reaches are of one signal. So
// no bridge touches a short, where it could undo the cut that mends it.
pub spec fn each_carries_one_signal(circuit: Circuit, bridges: [Link]) -> Bool {
  links = circuit.links + bridges
  every bridge in bridges {
    every a in circuit.pins {
      every b in circuit.pins {
        if is_joined(links, [], a.node, bridge.from) and is_joined(links, [], b.node, bridge.from) {
          a.signal == b.signal
        }
      }
    }
  }
}

// Each bridge is printed and checked with the same two cells of copper.
pub spec fn Plan.ends_are_on_copper(self, board: Board) -> Bool {
  every bridge in @bridges {
    board.copper.position(bridge.from.at) == bridge.link.from
      and board.copper.position(bridge.to.at) == bridge.link.to
  }
}

pub fn suggest(board: Board, found: Faults, breaks: [Break]) -> Plan {
  claim each_carries_one_signal(board.circuit, result.links())
  claim result.ends_are_on_copper(board)

  plan = propose(board, found, breaks)
  if not is_safe(board.circuit, plan.links()) { panic("a bridge would have joined two signals") }
  plan
}

fn is_safe(circuit: Circuit, bridges: [Link]) -> Bool {
  claim result == each_carries_one_signal(circuit, bridges)

  groups = Circuit { ..circuit, links: circuit.links + bridges }.trace([])
  shorted = keys_that_disagree(circuit.pins.map(pin => (groups[pin.node], pin.signal)))
  bridges.all(bridge => not shorted.has(groups[bridge.from]))
}

// A shorted piece gets no bridge, even if a cut would mend it, since the user may not make that
// cut.
fn propose(board: Board, found: Faults, breaks: [Break]) -> Plan {
  claim result.ends_are_on_copper(board)

  by_group = possible_ends(board, found)
  var plan = Plan {}
  for break_index, fault in breaks {
    var pieces = List<List<End>>()
    for pins in fault.pins {
      group = found.groups[board.circuit.pins[pins[0]].node]
      if found.shorts.has(group) {
        plan.stranded.push(Stranded { break_index, pins, obstacle: :shorted })
      } else if by_group.get(group) is some(piece) {
        pieces.push(piece)
      } else {
        plan.stranded.push(Stranded { break_index, pins, obstacle: :no_copper })
      }
    }

    for pair in join_all(pieces) {
      link = Link { from: node_under(board, pair.from), to: node_under(board, pair.to) }
      plan.bridges.push(Bridge { break_index, from: pair.from, to: pair.to, link })
    }
  }

  plan
}

fn node_under(board: Board, end: End) -> Node {
  board.copper.position(end.at) else panic("a bridge would have ended off the copper")
}

// Every cell of each group of copper, in order of rows.
fn possible_ends(board: Board, found: Faults) -> Map<Size, List<End>> {
  crowded = board.parts.crowding()
  nodes = List.filled_by(board.copper.size, node => node)
  var groups = Map<Size, List<End>>()
  for node in nodes.sorted_by(node => board.copper.key_at(node).row) {
    at = board.copper.key_at(node)
    end = End { at, crowding: crowded.get(at) else :clear }
    groups.get_or_insert(found.groups[node], []).push(end)
  }

  groups
}

// Bridges the smallest piece to its nearest neighbor, until there's only one.
fn join_all(take pieces: List<List<End>>) -> List<Pair> {
  var bridges = List<Pair>()
  while pieces.size > 1 {
    smallest = pieces.remove(pieces.find_min_by(piece => piece.size) else panic("there are pieces"))
    starts = least_crowded(smallest)
    choices = pieces.map(piece => shortest_bridge(starts, InRows { ends: least_crowded(piece) }))
    nearest = choices.find_min_by(bridge => bridge.length()) else panic("there's another piece")
    bridge = choices[nearest]
    bridges.push(bridge)

    edit joined = pieces[nearest]
    joined.append(smallest)
    joined.sort_by(end => end.at.row)
    for edit end in joined {
      if end.at == bridge.from.at or end.at == bridge.to.at { end.crowding = :soldered }
    }
  }

  bridges
}

fn least_crowded(piece: [End]) -> List<End> {
  best = piece.min_by(end => Int(end.crowding)) else panic("a piece has copper")
  piece.filter(end => end.crowding == best.crowding)
}

fn shortest_bridge(starts: [End], goals: InRows) -> Pair {
  claim starts.has(result.from) and goals.ends.has(result.to)
  claim every from in starts {
    every to in goals.ends { result.length() <= ends.distance(from, to) }
  }

  ends.nearest(starts, goals, none, (_, _) => true) else panic("a piece has copper")
}
