// Suggests wire bridges for breaks.
import ./board { Board }
import ./circuit { Circuit, Link, Node, is_joined }
import ./drawing { Point }
import ./faults { Break, Faults, keys_that_disagree }

// What's on the parts side of a cell, from the best place for a wire's end to the worst.
pub type Crowding = clear | under_a_part | soldered

pub data End { node: Node, at: Point, crowding: Crowding }

// `gap` is an index into the breaks.
pub data Bridge { gap: Size, from: End, to: End }

// Why a piece of a net gets no bridge.
pub type Obstacle = shorted | no_copper

pub data Stranded { gap: Size, pins: List<Size>, obstacle: Obstacle }

pub data Plan { bridges: List<Bridge> = [], stranded: List<Stranded> = [] }

pub fn Plan.links(self) -> List<Link> {
  // The check and its claim both go by this list, so no bridge may be missing from it.
  claim every bridge in @bridges {
    result.has(Link { from: bridge.from.node, to: bridge.to.node })
  }

  @bridges.map(bridge => Link { from: bridge.from.node, to: bridge.to.node })
}

// With all the bridges added and nothing cut, the pins that a bridge reaches are of one signal. So
// no bridge touches a short, where it could undo the cut that mends it.
pub spec fn each_carries_one_signal(circuit: Circuit, bridges: [Link]) -> Bool {
  links = circuit.links + bridges
  every bridge in bridges {
    every a in circuit.pins {
      every b in circuit.pins {
        if is_joined(links, [], a.node, bridge.from) and is_joined(links, [], b.node, bridge.from) {
          a.signal == b.signal
        }
      }
    }
  }
}

// Each end is printed by its point and checked by its node, so those have to be the same copper.
pub spec fn Plan.ends_are_on_copper(self, board: Board) -> Bool {
  every bridge in @bridges {
    board.copper.position(bridge.from.at) == bridge.from.node
      and board.copper.position(bridge.to.at) == bridge.to.node
  }
}

pub fn suggest(board: Board, found: Faults, breaks: [Break]) -> Plan {
  claim each_carries_one_signal(board.circuit, result.links())
  claim result.ends_are_on_copper(board)

  plan = propose(board, found, breaks)
  if not plan.bridges.all(bridge => bridge.from.is_on(board) and bridge.to.is_on(board)) {
    panic("a bridge would have ended in the wrong place")
  }

  if not is_safe(board.circuit, plan.links()) { panic("a bridge would have joined two signals") }
  plan
}

fn End.is_on(self, board: Board) -> Bool { board.copper.position(@at) == @node }

fn is_safe(circuit: Circuit, bridges: [Link]) -> Bool {
  claim result == each_carries_one_signal(circuit, bridges)

  groups = Circuit { ..circuit, links: circuit.links + bridges }.trace([])
  shorted = keys_that_disagree(circuit.pins.map(pin => (groups[pin.node], pin.signal)))
  bridges.all(bridge => not shorted.has(groups[bridge.from]))
}

// A shorted piece gets no bridge, even if a cut would mend it, since the user may not make that
// cut.
fn propose(board: Board, found: Faults, breaks: [Break]) -> Plan {
  ends = possible_ends(board).group_by(end => found.groups[end.node])
  var plan = Plan {}
  for gap, broken in breaks {
    var pieces = List<List<End>>()
    for pins in broken.pins {
      group = found.groups[board.circuit.pins[pins[0]].node]
      if found.shorts.has(group) {
        plan.stranded.push(Stranded { gap, pins, obstacle: :shorted })
      } else if ends.get(group) is some(piece) {
        pieces.push(piece)
      } else {
        plan.stranded.push(Stranded { gap, pins, obstacle: :no_copper })
      }
    }

    plan.bridges.append(join_all(gap, pieces))
  }

  plan
}

// Every cell of copper, in order of rows.
fn possible_ends(board: Board) -> List<End> {
  soldered = board.parts.soldered()
  ends = List.filled_by(board.copper.size, node => {
    at = board.copper.key_at(node)
    crowding: Crowding = if soldered.has(at) {
      :soldered
    } else if board.parts.bodies.has(at) {
      :under_a_part
    } else {
      :clear
    }

    End { node, at, crowding }
  })

  ends.sorted_by(end => end.at.row)
}

// Bridges the smallest piece to its nearest neighbor, until there's only one.
fn join_all(gap: Size, take pieces: List<List<End>>) -> List<Bridge> {
  var bridges = List<Bridge>()
  while pieces.size > 1 {
    smallest = pieces.remove(pieces.find_min_by(piece => piece.size) else panic("there are pieces"))
    starts = least_crowded(smallest)
    choices = pieces.map(piece => shortest_bridge(gap, starts, least_crowded(piece)))
    nearest = choices.find_min_by(bridge => bridge.length()) else panic("there's another piece")
    bridge = choices[nearest]
    bridges.push(bridge)

    edit joined = pieces[nearest]
    joined.append(smallest)
    joined.sort_by(end => end.at.row)
    for edit end in joined {
      if end.node == bridge.from.node or end.node == bridge.to.node { end.crowding = :soldered }
    }
  }

  bridges
}

fn least_crowded(piece: [End]) -> List<End> {
  best = piece.min_by(end => Int(end.crowding)) else panic("a piece has copper")
  piece.filter(end => end.crowding == best.crowding)
}

// `goals` are in order of rows, so only the rows that could beat the best so far are tried.
fn shortest_bridge(gap: Size, starts: [End], goals: [End]) -> Bridge {
  require goals.map(to => to.at.row).is_sorted()
  claim starts.has(result.from) and goals.has(result.to)
  claim every from in starts {
    every to in goals { result.length() <= distance(from.at, to.at) }
  }

  var best = Bridge { gap, from: starts[0], to: goals[0] }
  for index, from in starts {
    invariant every done in starts[..index] {
      every to in goals {
        distance(best.from.at, best.to.at) <= distance(done.at, to.at)
      }
    }

    first = goals.partition_point(to => from.at.row - to.at.row >= best.length())
    for at in first..goals.size {
      invariant every done in starts[..index] {
        every to in goals {
          distance(best.from.at, best.to.at) <= distance(done.at, to.at)
        }
      }

      invariant every to in goals[..at] {
        distance(best.from.at, best.to.at) <= distance(from.at, to.at)
      }

      to = goals[at]
      if to.at.row - from.at.row >= best.length() { break }
      bridge = Bridge { gap, from, to }
      if bridge.length() < best.length() { best = bridge }
    }
  }

  best
}

// In rows and columns, as a wire that's bent once would run.
fn Bridge.length(self) -> Int {
  (@from.at.row - @to.at.row).abs() + (@from.at.column - @to.at.column).abs()
}

spec fn distance(a: Point, b: Point) -> Int { (a.row - b.row).abs() + (a.column - b.column).abs() }
