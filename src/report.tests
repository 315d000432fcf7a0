import ./board
import ./faults
import ./sketch { sketch }

fn report_on(above: Str, below: Str, key: Str, nets: Str) -> Text {
  drawn = board.read(sketch(above, below, key, nets))
  write(drawn, faults.find(drawn.circuit), :above)
}

test "a short names each signal and its pins, and an unused pin by itself" {
  expect report_on("PPPP", "####", "P: a b c d", "VCC: a c/GND: b")
    .contains("Short 1: VCC (a c), GND (b) and unused pin d are joined.\n")
}

test "a break names the pins of each piece" {
  expect report_on("PP.P", "o.##", "P: a b c", "VCC: a b c")
    .contains("Break 1: VCC is in 2 pieces, (a b) and (c).\n")
}

test "the last line counts the faults" {
  expect report_on("PP.P.P", "o.o.##", "P: a b c d", "VCC: a c/GND: b d")
    .ends_with("\n1 short and 2 breaks. Don't etch yet.\n")
}

test "a cut is given by its place on the board, and in the mirrored drawing" {
  report = report_on("P.P../P.P..", "..o-o/..|.|", "P: a b c d", "VCC: a c/GND: b d")
  expect report.contains("2  P!-%P!. .")
  expect report.contains("""
      Cut the copper at row 2, column 2 (file line 7, column 4),
        to separate VCC from GND.
    """)
}

test "a wire that makes a short is taken out" {
  report = report_on("P.1.1P", "o-.--o", "P: a b/1: wire", "VCC: a/GND: b")
  expect report.contains("2  P!-!1%. 1%P!")
  expect report.contains("  Take out wire 1,\n    to separate VCC from GND.")
}

test "copper with a wire's end in it isn't cut while that wire is in" {
  expect report_on("P1P.1", "o.o-o", "P: a b/1: wire", "VCC: a/GND: b")
    .contains("joined.\n  No single safe cut separates VCC and GND. Redraw the copper there.\n")
}

test "a cut may free several signals, or one of many" {
  expect report_on("P.P/.P.", "o+o/.o.", "P: a b c", "A: a/B: b/C: c")
    .contains("to separate [A], [B] and [C] from each other.")
  expect report_on("PPPP.P", "o-####", "P: a b c d e", "")
    .contains("to separate unused pin e from 4 other signals.")
}

test "a ring isn't opened where a stub could be cut, if its other side has to be cut" {
  above = "..P../...../P...P/...../...../..P.."
  below = "..o../+-+-+/o...o/+---+/..|../..o.."
  report = report_on(above, below, "P: a b c d", "IN: a/GND: b c/OUT: d")
  expect report.count("Cut the copper") == 2 and not report.contains("Redraw")
}

test "if only one side of a ring can be cut, the report doesn't say that the other never could" {
  above = "..P../...../P...P/...../..P.."
  below = "..o../+-+-+/o...o/+-+-+/..o.."
  expect report_on(above, below, "P: a b c d", "IN: a/GND: b c/OUT: d")
    .contains("from GND and OUT.\n  No single safe cut separates GND and OUT after that. Redraw")
}

test "a bridge is given by its places on the board, and in the parts drawing" {
  report = report_on("P....P", "o...-o", "P: a b", "VCC: a b")
  expect report.contains("2  P?-*. . . P*  <- break 1\n")
  expect report.contains("""
      Add a wire bridge from row 2, column 6 (sharing that hole)
        to row 2, column 2 (file line 3, column 2).
    """)
}

test "a piece that can't be bridged says why" {
  report = report_on("P.PP.P", "..##.o", "P: a b c d", "VCC: a b d")
  expect report.contains("\n  (b) is in a short. Mend that first, and check again.\n")
  expect report.contains("\n  (d) has no copper under it. Draw a pad there, and check again.\n")
  expect not report.contains("bridge")
}

test "a place outside the parts drawing has no line or column in the file" {
  drawn = board.read("[parts]\n@P.P\n[copper]\no.o@\n|\n[key]\nP: a b\n[nets]\nVCC: a b")
  expect write(drawn, faults.find(drawn.circuit), :above).contains("to row 2, column 4.\n")
  to_the_left = board.read("[parts]\nP.P@\n[copper]\n@o.o-\n[key]\nP: a b\n[nets]\nVCC: a b")
  expect write(to_the_left, faults.find(to_the_left.circuit), :above)
    .contains("to row 1, column 1.\n")
}

test "a leg or a wire end that misses the copper gets a warning, unless the leg is unused" {
  report = report_on("PP11", "o...", "P: a b/1: wire", "VCC: b")
  expect report.contains("""
    Warning: b has no copper under it, at row 2, column 2.
    Warning: wire 1 has no copper under its end at row 2, column 3.
    """)
  expect report.count("no copper") == 2
  expect report.ends_with("The board matches its nets.\n")
}

test "symmetric holes get a warning" {
  expect report_on("..", "..", "", "").contains("the mounting holes are symmetric")
  expect not report_on("@@", "@@", "", "").contains("Warning")
}

test "holes in two opposite corners get a warning, since they fit either way of turning over" {
  expect report_on("P.P/..@", "o-o/@..", "P: a b", "GND: a b").contains("Warning: the mounting")
}
