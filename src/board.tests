import ./sketch { sketch }
import ./source { Mistake }

// Whether the legs drawn as A and B are in one group.
fn joins(above: Str, below: Str, wires: Str = "") -> Bool {
  board = read(sketch(above, below, "A: a/B: b/{wires}"))
  groups = board.circuit.trace([])
  groups[board.circuit.pins[0].node] == groups[board.circuit.pins[1].node]
}

test "the copper is mirrored, and only once" {
  expect joins("A.B..", "..o-o")
  expect not joins("A.B..", "o-o..")
}

test "a track joins what its ends meet, and nothing by its sides" {
  expect joins("AB", each("--", "-o", "o-", "-|", "|-", "-#", "+-"))
  expect not joins("AB", each("||", "|o", "o|", "|+", "#|"))
  expect joins("A/B", each("|/|", "|/o", "o/|", "|/-", "-/|", "|/#", "+/|"))
  expect not joins("A/B", each("-/-", "-/o", "o/-", "-/+", "#/-"))
}

test "junctions and areas join pads and each other, but two pads don't join" {
  expect joins("AB", each("++", "##", "+#", "o+", "#o"))
  expect not joins("AB", "oo") and not joins("A/B", "o/o")
}

test "nothing joins at a corner, across bare board or through a part" {
  expect not joins("A./.B", ".#/#.")
  expect not joins("A.B", "#.#")
  expect not joins("A=B", "o.o")
}

test "a wire joins the copper under its ends" {
  expect joins("A1-1B", "o-.-o", "1: wire")
  expect joins("A1.../...1B", "...-o/o-...", "1: wire")
}

test "a wire doesn't touch a track, a leg or a wire that it passes" {
  expect not joins("A1---1/...B..", "o.|.-o/..o...", "1: wire")
  expect not joins("A1-B-1", "o.o.-o", "1: wire")
  expect not joins("..2../A1+1./..2B.", "..o../.o.-o/.o-..", "1: wire/2: wire")
}

test "a leg or a wire end with no copper under it joins nothing" {
  expect not joins("A.B", "o-.") and not joins("A.B", "...")
  expect not joins("A11B", "o.-o", "1: wire")
}

test "a character that isn't copper is refused where it was drawn" {
  expect read(sketch("...", "o=.", "")) fails Mistake { line: 6, column: 2, .. }
}
