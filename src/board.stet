// Both drawings laid over each other, and the circuit that they make.
import ./alignment
import ./alignment { Alignment }
import ./circuit { Circuit, Link, Node, Pin }
import ./copper
import ./copper { Shape }
import ./drawing
import ./drawing { Drawing, Point }
import ./nets
import ./nets { Signal }
import ./parts
import ./parts { Leg, Parts, Wire }
import ./source

// The circuit's nodes are the cells of copper, then the wires, and then one for each leg, which it
// uses if it has no copper under it. Its pins are in the order of the legs.
pub data Board {
  above: Drawing,
  below: Drawing,
  alignment: Alignment,
  copper: Map<Point, Shape>,
  parts: Parts,
  signals: List<Signal>,
  circuit: Circuit,
}

// What a node stands for.
pub type Metal = copper(Point) | wire(Wire) | loose_leg(Leg)

pub fn read(file: [u8]) -> Board {
  sections = source.split(file)
  above = drawing.read(sections.parts)
  below = drawing.read(sections.copper)
  lined_up = alignment.align(above.holes(), below.holes())
  cells = copper.read(below, lined_up)
  placed = parts.read(above, sections.key)
  intended = nets.read(sections.nets, placed.legs)
  Board {
    above,
    below,
    alignment: lined_up,
    copper: cells,
    parts: placed,
    signals: intended.signals,
    circuit: circuit_of(cells, placed, intended.leg_signals),
  }
}

pub fn Board.metal(self, node: Node) -> Metal {
  if node < @copper.size { return :copper(@copper.key_at(node)) }
  wire = node - @copper.size
  if wire < @parts.wires.size { return :wire(@parts.wires[wire]) }
  :loose_leg(@parts.legs[wire - @parts.wires.size])
}

fn circuit_of(cells: Map<Point, Shape>, placed: Parts, leg_signals: [Size]) -> Circuit {
  var links = copper_links(cells)
  for index, wire in placed.wires {
    for end in wire.ends {
      if cells.position(end) is some(to) { links.push(Link { from: cells.size + index, to }) }
    }
  }

  first_leg = cells.size + placed.wires.size
  pins = List.filled_by(placed.legs.size, index => Pin {
    node: cells.position(placed.legs[index].at) else (first_leg + index),
    signal: leg_signals[index],
  })

  Circuit { node_count: first_leg + placed.legs.size, links, pins }
}

fn copper_links(cells: Map<Point, Shape>) -> List<Link> {
  var links = List<Link>()
  for from in 0..cells.size {
    point = cells.key_at(from)
    for (next, along) in [
      (point.moved(0, 1), Shape.horizontal),
      (point.moved(1, 0), Shape.vertical),
    ] {
      if cells.position(next) is some(to)
          and copper.touches(cells.value_at(from), cells.value_at(to), along) {
        links.push(Link { from, to })
      }
    }
  }

  links
}
