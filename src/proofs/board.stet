// What the circuit joins, said of places on the board and not of links.
part of board

// Draw any border that parts no copper that touches, and that has both ends of each wire on the
// same side. No leg is joined to one across that border, whatever wires and parts pass over it.
pub proof fn only_ends_connect(board: Board, inside: Set<Point>) {
  require is_border(board, inside)
  claim every a, a_leg in board.parts.legs {
    every b, b_leg in board.parts.legs {
      if is_joined(
        board.circuit.links,
        [],
        board.circuit.pins[a].node,
        board.circuit.pins[b].node,
      ) {
        inside.has(a_leg.at) == inside.has(b_leg.at)
      }
    }
  }

  joins_stay_inside(board, inside, board.circuit.links)
}

pub spec fn is_border(board: Board, inside: Set<Point>) -> Bool {
  (every wire in board.parts.wires { inside.has(wire.ends[0]) == inside.has(wire.ends[1]) })
    and every a, a_shape in board.copper {
      every b, b_shape in board.copper {
        if copper.are_joined(a, a_shape, b, b_shape) { inside.has(a) == inside.has(b) }
      }
    }
}

spec fn is_inside(board: Board, inside: Set<Point>, node: Int) -> Bool {
  if 0 <= node < board.copper.size { return inside.has(board.copper.key_at(node)) }
  wire = node - board.copper.size
  if board.parts.wires.get(wire) is some(found) { return inside.has(found.ends[0]) }
  board.parts.legs.get(wire - board.parts.wires.size) is some(leg) and inside.has(leg.at)
}

proof fn joins_stay_inside(board: Board, inside: Set<Point>, links: [Link]) {
  require every link in links {
    is_inside(board, inside, link.from) == is_inside(board, inside, link.to)
  }

  claim every a: Node {
    every b: Node {
      if is_joined(links, [], a, b) { is_inside(board, inside, a) == is_inside(board, inside, b) }
    }
  }

  if links.size > 0 { joins_stay_inside(board, inside, links[..links.size - 1]) }
}

// Cells of copper that touch are joined.
pub proof fn copper_connects(board: Board, a: Point, b: Point) {
  require board.copper.has(a), board.copper.has(b)
  require copper.are_joined(a, board.copper[a], b, board.copper[b])
  claim board.copper.position(a) is some(from)
    and board.copper.position(b) is some(to)
    and is_joined(board.circuit.links, [], from, to)

  contact_joins(board, board.copper.position(a) else 0, board.copper.position(b) else 0)
}

// The copper under one end of a wire is joined to the copper under the other.
pub proof fn ends_connect(board: Board, index: Size) {
  require index < board.parts.wires.size

  spec ends = board.parts.wires[index].ends
  claim if board.copper.position(ends[0]) is some(from)
      and board.copper.position(ends[1]) is some(to) {
    is_joined(board.circuit.links, [], from, to)
  }

  wire = board.copper.size + index
  if board.copper.position(ends[0]) is some(to) { contact_joins(board, wire, to) }

  // The wire's node is joined to the other end too, and joins chain.
  if board.copper.position(ends[1]) is some(to) { contact_joins(board, wire, to) }
  joins_both_ways(board.circuit.links, [])
  joins_chain(board.circuit.links, [])
}

proof fn contact_joins(board: Board, from: Node, to: Node) {
  require is_contact(board.copper, board.parts.wires, from, to)
  claim is_joined(board.circuit.links, [], from, to)

  links = board.circuit.links
  joins_both_ways(links, [])
  if links.has(Link { from, to }) {
    link_joins_its_ends(links, [], Link { from, to })
  } else {
    link_joins_its_ends(links, [], Link { from: to, to: from })
  }
}
