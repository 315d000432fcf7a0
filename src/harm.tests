import ./board
import ./sketch { sketch }

// From below, the pins are d, c, b and a.
fn circuit(copper: Str, nets: Str = "X: a b/Y: c d") -> Circuit {
  board.read(sketch("P.P.P.P", copper, "P: a b c d", nets)).circuit
}

// Whether the change loses a join, and whether it joins signals.
fn harm(before: Str, after: Str) -> (Bool, Bool) {
  (loses_a_join(circuit(before), circuit(after)), joins_signals(circuit(before), circuit(after)))
}

test harm {
  "o.o.o.o", "o-o.o-o" => (false, false)
  "o-o-o-o", "o-o.o-o" => (false, false)
  "o.o-o.o", "o.o-o.o" => (false, false)
  "o-o.o-o", "o.o.o-o" => (true, false)
  "o-o-o-o", "o-o-o.o" => (true, false)
  "o.o.o.o", "o.o-o.o" => (false, true)
  "o.o-o.o", "o-o-o.o" => (false, true)
}

test "a board whose pins have other signals fails both checks" {
  other = circuit("o.o.o.o", "X: a c/Y: b d")
  expect loses_a_join(circuit("o.o.o.o"), other) and joins_signals(circuit("o.o.o.o"), other)
}

fn bared(before: Str, after: Str) -> Bool {
  boards = [before, after].map(copper => board.read(sketch("P.P", copper, "P: a b")))
  bares_a_leg(boards[0], boards[1])
}

test bared {
  "o-o", "o.o" => false
  "..-", "o.-" => false
  "o--", "o.." => true
}
