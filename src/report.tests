import ./board
import ./faults
import ./sketch { sketch }

fn report_on(above: Str, below: Str, key: Str, nets: Str) -> Text {
  drawn = board.read(sketch(above, below, key, nets))
  write(drawn, faults.find(drawn.circuit), :above)
}

test "a short names each signal and its pins, and an unused pin by itself" {
  expect report_on("PPPP", "####", "P: a b c d", "VCC: a c/GND: b")
    .contains("Short 1: VCC (a c), GND (b) and unused pin d are joined.\n")
}

test "a break names the pins of each piece" {
  expect report_on("PP.P", "o.##", "P: a b c", "VCC: a b c")
    .contains("Break 1: VCC is in 2 pieces, (a b) and (c).\n")
}

test "the last line counts the faults" {
  expect report_on("PP.P.P", "o.o.##", "P: a b c d", "VCC: a c/GND: b d")
    .ends_with("\n1 short and 2 breaks. Don't etch yet.\n")
}
