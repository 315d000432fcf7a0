import random
import ./board
import ./faults
import ./sketch { sketch }
import ./drawing { Point }

fn plan_for(above: Str, below: Str, key: Str, nets: Str) -> Plan {
  drawn = board.read(sketch(above, below, key, nets))
  found = faults.find(drawn.circuit)
  suggest(drawn, found, found.list_breaks(drawn.circuit))
}

// The columns of each bridge's ends, from above and counting from 0.
fn columns(plan: Plan) -> List<(Int, Int)> {
  plan.bridges.map(bridge => (bridge.from.at.column, bridge.to.at.column))
}

test "a bridge takes the shortest way, over another signal's track" {
  plan = plan_for("A...B....A", "o---.|.--o", "A: a b/B: c", "A: a b")
  expect columns(plan) == [(2, 6)]
}

test "a bridge ends clear of parts and legs, if there's such a place" {
  expect columns(plan_for("A.=..A.", "-o.---o", "A: a b", "A: a b")) == [(6, 3)]
  expect columns(plan_for(".=A.A..", "--o.o--", "A: a b", "A: a b")) == [(0, 5)]
  expect columns(plan_for("A.A", "o.o", "A: a b", "A: a b")) == [(0, 2)]
}

test "three pieces take two bridges, which don't share an end if they needn't" {
  plan = plan_for("A...A....A", "o-.--o..-o", "A: a b c", "A: a b c")
  expect columns(plan) == [(1, 5), (8, 6)]
}

test "a shorted piece gets no bridge, but the clean pieces are joined" {
  plan = plan_for("A.A.A.B", "o-o.o.o", "A: a b c/B: d", "A: a b c")
  expect columns(plan) == [(0, 2)]
  expect plan.stranded == [Stranded { break_index: 0, pins: [2], obstacle: :shorted }]
}

test "a leg with no copper gets no bridge" {
  expect plan_for("A.A", "..o", "A: a b", "A: a b")
    == Plan { stranded: [Stranded { break_index: 0, pins: [1], obstacle: :no_copper }] }
}

test "the check refuses a bridge to another signal, to a short, or by way of spare copper" {
  circuit = board.read(sketch("AAB.AB..", "o.##.ooo", "A: a b c/B: d e", "A: a b c/B: d e")).circuit
  [a, b, d, c, _] = circuit.pins.map(pin => pin.node) else panic("there are five legs")
  spare = 0
  expect is_safe(circuit, [Link { from: a, to: spare }, Link { from: spare, to: b }])
  expect not is_safe(circuit, [Link { from: a, to: spare }, Link { from: spare, to: d }])
  expect not is_safe(circuit, [Link { from: a, to: d }])
  expect not is_safe(circuit, [Link { from: a, to: c }])
}

test "the check refuses a bridge between signals that are already shorted" {
  circuit = board.read(sketch("A..B", "o--o", "A: a/B: b", "VCC: a/GND: b")).circuit
  [vcc, gnd] = circuit.pins.map(pin => pin.node) else panic("there are two legs")
  expect is_safe(circuit, [])
  expect not is_safe(circuit, [Link { from: vcc, to: gnd }])
}

test "the check refuses a bridge from a short to spare copper, which could get round a cut" {
  circuit = board.read(sketch("A..B..", "o.o--o", "A: a/B: b", "VCC: a/GND: b")).circuit
  spare = 0
  expect not is_safe(circuit, [Link { from: spare, to: circuit.pins[0].node }])
}

test "each bridge is the shortest between its pieces, however those have grown" (seed: u64) {
  var rng = random.new(seed)
  var cells = List.filled_by(30 * 6, cell => Point { row: cell / 6, column: cell % 6 })
  rng.shuffle(edit cells)
  ends = cells[..24].map(at => End { at, crowding: :clear })

  var pieces = ends.chunks(4).map(piece => piece.sorted_by(end => end.at.row))
  bridges = join_all(pieces)
  expect bridges.size == 5
  for bridge in bridges {
    [starts, goals] = [bridge.from, bridge.to].map(end => {
      pieces.remove(pieces.find_where(piece => piece.has(end)) else panic("the end isn't free"))
    }) else panic("a bridge has two ends")

    expect starts.all(from => goals.all(to => from.at.distance(to.at) >= bridge.length()))
    pieces.push((starts + goals).filter(end => end != bridge.from and end != bridge.to))
  }
}
