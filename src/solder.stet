// What's soldered into a cell of copper holds that cell, so that it's neither cut nor rubbed out. A
// leg holds its cell for good, and a wire's end holds its cell until the wire is out.
import ./board { Board }
import ./circuit { Node }

pub type Holder = leg | wire(Node)

// `holders` has an item for each node.
pub data Solder { holders: List<Holder?> }

pub fn Solder.new(board: Board) -> Solder {
  var holders: List<Holder?> = List.filled(board.circuit.node_count, none)
  for leg in board.parts.legs {
    if board.copper.position(leg.at) is some(cell) { holders[cell] = :leg }
  }

  for index, wire in board.parts.wires {
    for end in wire.ends {
      if board.copper.position(end) is some(cell) { holders[cell] = :wire(board.wire_node(index)) }
    }
  }

  Solder { holders }
}

// Whether a cell is still held, once the nodes in `gone` have been cut or taken out.
pub fn Solder.holds(self, cell: Node, gone: Set<Node>) -> Bool {
  holder = @holders[cell] else return false
  match holder {
    :leg => true
    :wire(wire) => not gone.has(wire)
  }
}
