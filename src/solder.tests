import ./board
import ./drawing { Point }
import ./sketch { sketch }

// A # for each cell of a strip that's held once some of its wires are out.
fn held(wires_out: [Size]) -> Text {
  drawn = board.read(sketch("P.1212", "------", "P: a/1: wire/2: wire"))
  gone = Set.of(wires_out.map(wire => drawn.wire_node(wire)))
  Text.from_chars(List.filled_by(6, column => {
    cell = drawn.copper.position(Point { row: 1, column }) else panic("the strip is copper")
    if Solder(drawn).holds(cell, gone) { '#' } else { '.' }
  }))
}

test held {
  []     => "#.####"
  [0]    => "#..#.#"
  [0, 1] => "#....."
}
