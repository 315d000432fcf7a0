// Both drawings laid over each other, and the circuit that they make.
part proofs/board

import ./alignment
import ./alignment { Alignment }
import ./circuit {
  Circuit, Link, Node, Pin, is_joined, joins_both_ways, joins_chain, link_joins_its_ends,
}
import ./copper
import ./copper { Shape }
import ./drawing
import ./drawing { Drawing, Point, hole }
import ./nets
import ./nets { Signal }
import ./parts
import ./parts { Leg, Parts, Wire }
import ./source

// The circuit's nodes are the cells of copper, then the wires, and then one for each leg, which it
// uses if it has no copper under it. Its pins are in the order of the legs.
pub type Board {
  pub readonly above: Drawing,
  pub readonly below: Drawing,
  pub readonly alignment: Alignment,
  pub readonly copper: Map<Point, Shape>,
  pub readonly parts: Parts,
  pub readonly signals: List<Signal>,
  pub readonly circuit: Circuit,
}
  claim is_mirrored_once(@above, @below, @alignment, @copper)
  claim @parts.are_drawn_in(@above)
  claim is_circuit_of(@circuit, @copper, @parts)

// Each cell has a hole in both drawings or in neither, and has just the copper that's drawn on its
// other face. There's a hole, so that no other alignment would do.
pub spec fn is_mirrored_once(
  above: Drawing,
  below: Drawing,
  lined_up: Alignment,
  cells: Map<Point, Shape>,
) -> Bool {
  (any _, symbol in above.cells { symbol == hole }) and every drawn: Point {
    every point: Point {
      if lined_up.pairs(drawn, point) {
        (above.cells.get(point) == hole) == (below.cells.get(drawn) == hole)
          and every shape: Shape {
            (cells.get(point) == shape) == (below.cells.get(drawn) == shape.symbol)
          }
      }
    }
  }
}

// Whether node `from` touches the cell of copper `to`. A wire only does at its ends.
pub spec fn is_contact(cells: Map<Point, Shape>, wires: [Wire], from: Int, to: Int) -> Bool {
  if from < 0 or not 0 <= to < cells.size { return false }
  if from < cells.size {
    return copper.are_joined(
      cells.key_at(from),
      cells.value_at(from),
      cells.key_at(to),
      cells.value_at(to),
    )
  }

  wires.get(from - cells.size) is some(wire)
    and (wire.ends[0] == cells.key_at(to) or wire.ends[1] == cells.key_at(to))
}

spec fn has_link(links: [Link], from: Int, to: Int) -> Bool {
  any link in links { link.from == from and link.to == to }
}

// There's a link for each contact and for nothing else, and each pin is on the copper under its
// leg, or else on a node of its own.
pub spec fn is_circuit_of(circuit: Circuit, cells: Map<Point, Shape>, placed: Parts) -> Bool {
  first_leg = cells.size + placed.wires.size
  circuit.node_count == first_leg + placed.legs.size
    and circuit.pins.size == placed.legs.size
    and (every link in circuit.links { is_contact(cells, placed.wires, link.from, link.to) })
    and (every a in 0..first_leg {
      every b in 0..cells.size {
        if is_contact(cells, placed.wires, a, b) {
          has_link(circuit.links, a, b) or has_link(circuit.links, b, a)
        }
      }
    })
    and (every index, leg in placed.legs {
      circuit.pins[index].node == (cells.position(leg.at) else (first_leg + index))
    })
}

// What a node stands for.
pub type Metal = copper(Point) | wire(Wire) | loose_leg(Leg)

pub fn read(file: [u8]) -> Board {
  claim if succeeds {
    source.split(file) returns written
      and result.above.is_read_from(written.parts)
      and result.below.is_read_from(written.copper)
  }

  // Two pins have one signal just if [nets] lists them together.
  claim if succeeds {
    source.split(file) returns written
      and nets.entries(written.nets) returns listed
      and every a, a_leg in result.parts.legs {
        every b, b_leg in result.parts.legs {
          (result.circuit.pins[a].signal == result.circuit.pins[b].signal)
            == (a_leg.name == b_leg.name or nets.share_a_net(listed, a_leg.name, b_leg.name))
        }
      }
  }

  sections = source.split(file)
  above = drawing.read(sections.parts)
  below = drawing.read(sections.copper)
  lined_up = alignment.align(above.holes(), below.holes())
  cells = copper.read(below, lined_up)
  placed = parts.read(above, sections.key)
  intended = nets.read(sections.nets, placed.legs)
  Board {
    above,
    below,
    alignment: lined_up,
    copper: cells,
    parts: placed,
    signals: intended.signals,
    circuit: circuit_of(cells, placed, intended.leg_signals),
  }
}

pub fn Board.metal(self, node: Node) -> Metal {
  claim match result {
    :copper(at) => @copper.position(at) == node
    :wire(wire) => @parts.wires.get(node - @copper.size) == wire
    :loose_leg(leg) => @parts.legs.get(node - @copper.size - @parts.wires.size) == leg
  }

  if node < @copper.size { return :copper(@copper.key_at(node)) }
  wire = node - @copper.size
  if wire < @parts.wires.size { return :wire(@parts.wires[wire]) }
  :loose_leg(@parts.legs[wire - @parts.wires.size])
}

// The node of one of the parts' wires.
pub fn Board.wire_node(self, index: Size) -> Node {
  claim if index < @parts.wires.size { @metal(result) == :wire(@parts.wires[index]) }

  @copper.size + index
}

fn circuit_of(cells: Map<Point, Shape>, placed: Parts, leg_signals: [Size]) -> Circuit {
  claim is_circuit_of(result, cells, placed)
  claim every index in 0..placed.legs.size { result.pins[index].signal == leg_signals[index] }

  var links = copper_links(cells)
  for index, wire in placed.wires {
    // Nothing is linked but the contacts.
    invariant every link in links { is_contact(cells, placed.wires, link.from, link.to) }

    // The contacts of all the copper, and of the wires so far, have their links.
    invariant every a in 0..cells.size + index {
      every b in 0..cells.size {
        if is_contact(cells, placed.wires, a, b) { has_link(links, a, b) or has_link(links, b, a) }
      }
    }

    for end in wire.ends {
      if cells.position(end) is some(to) { links.push(Link { from: cells.size + index, to }) }
    }
  }

  first_leg = cells.size + placed.wires.size
  pins = List.filled_by(placed.legs.size, index => Pin {
    node: cells.position(placed.legs[index].at) else (first_leg + index),
    signal: leg_signals[index],
  })

  Circuit { node_count: first_leg + placed.legs.size, links, pins }
}

fn copper_links(cells: Map<Point, Shape>) -> List<Link> {
  claim every link in result {
    link.from < cells.size and is_contact(cells, [], link.from, link.to)
  }

  claim every a in 0..cells.size {
    every b in 0..cells.size {
      if is_contact(cells, [], a, b) { has_link(result, a, b) or has_link(result, b, a) }
    }
  }

  var links = List<Link>()
  for from in 0..cells.size {
    invariant every a in 0..from {
      every b in 0..cells.size {
        if is_contact(cells, [], a, b)
            and cells.key_at(a).row <= cells.key_at(b).row
            and cells.key_at(a).column <= cells.key_at(b).column {
          has_link(links, a, b)
        }
      }
    }

    point = cells.key_at(from)
    for (next, along) in [
      (point.moved(0, 1), Shape.horizontal),
      (point.moved(1, 0), Shape.vertical),
    ] {
      if cells.position(next) is some(to)
          and copper.touches(cells.value_at(from), cells.value_at(to), along) {
        links.push(Link { from, to })
      }
    }
  }

  links
}
