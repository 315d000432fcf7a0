// The pads and tracks that --mend adds, and how they keep clear of screws.
import server/scenarios { CommandResult }
import ./mend_command { expect_copper, mended, passes, symmetric }
import ./sketch { file_of, sketch }

test "a broken net's pin gets a pad, but a net of one pin and an unused pin don't" with scenarios {
  expect mended(sketch("P.P.P.P", ".....-o", "P: a b c d", "X: a b/Y: c")) == CommandResult {
    exit_code: 0,
    stdout: sketch("P.P.P.P", "....o-o", "P: a b c d", "X: a b/Y: c"),
    stderr: "Drew a pad for X at row 2, column 3.\n"
      + "Warning: c has no copper under it, at row 2, column 5.\n{symmetric}{passes}",
  }
}

test "no pad is drawn outside the copper's drawing, or where it would join another signal"
    with scenarios {
  file = each(
    "[parts]\n@P.P\n[copper]\n -o@\n[key]\nP: a b\n[nets]\nX: a b",
    sketch("P.P.P", "o-.-o", "P: a b c", "X: a b"),
    sketch("P.PPP", "##.-o", "P: a b c d", "X: a b c"),
  )

  run = mended(file)
  expect run.exit_code == 1 and run.stdout == file
}

test "of two pads that would join the same stray copper, the first net's is drawn" with scenarios {
  expect mended(sketch("P.P/P.P", ".-./o.o", "P: a b c d", "X: b d/Y: a c")).stdout
    == sketch("P.P/P.P", "o-./o.o", "P: a b c d", "X: b d/Y: a c")
}

test "a crossing is cut, and a track goes round another signal to the side of a track"
    with scenarios {
  _ = expect_copper(
    "@@........./.........../.......B.../...A.....A./.........../.......B.../@..........",
    ".........@@/.........../...o......./.o.|---o.../...|......./...o......./..........@",
    ".........@@/.+-----+.../.|.o...|.../.o.|...o.../...|......./...o......./..........@",
    "A: R1.1 R2.1/B: R1.2 R2.2",
    "IN: R1.1 R2.1/OUT: R1.2 R2.2",
  )
}

test "a piece that's in a short is left alone, and the other nets are joined" with scenarios {
  parts = "@@........./...AB..A.../.........../@..C...C..."
  key = "A: R1.1 R2.1/B: R1.2/C: D.a D.k"
  nets = "IN: R1.1 R2.1/OUT: R1.2/LED: D.a D.k"
  run = mended(file_of(parts, ".........@@/...o..o#.../.........../...o..-o..@", key, nets))
  expect run.stdout == file_of(parts, ".........@@/...o..o#.../.........../...o---o..@", key, nets)
  expect run.exit_code == 1 and run.stderr.ends_with("\n1 short and 1 break. Don't etch yet.\n")
}

test "a track keeps clear of a screw, and uses stray copper" with scenarios {
  said = expect_copper(
    "@@.........../............./......@....../.A.........A./............./.............",
    "...........@@/............./......@....../.o--....+.-o./............./.............",
    "...........@@/............./......@....../.o--+...+--o./....+---+..../.............",
    "A: J.1 K.1",
    "SIG: J.1 K.1",
  )

  expect said
    == "Laid a track for SIG at row 4, column 4, and from row 5, column 5 "
      + "to row 5, column 9 to row 4, column 9.\n{passes}"
}

test "a track goes round the copper by a screw, and not through it" with scenarios {
  _ = expect_copper(
    "........./A...@...A/........./........./........./@.......@",
    "...###.../o..#@#..o/...###.../........./........./@.......@",
    "...###.../o..#@#..o/|..###..|/+-------+/........./@.......@",
    "A: a b",
    "VCC: a b",
  )
}

test "all that's joined to the copper by a screw is out of bounds, unless it reaches a pin"
    with scenarios {
  _ = expect_copper(
    "@........../.........../.........../A...A....../.........../.........../B.........@/.........../........B..",
    ".........#@/........###/........|../......o.#.o/.........../##........./@#..-----.o/##........./.+o........",
    ".........#@/........###/........|../......o.#.o/......+---+/##........./@#--------o/##........./.+o........",
    "A: a b/B: c d",
    "VCC: a b/GND: c d",
  )
}

test "copper by a screw is out of bounds once a cut frees it, and so is what a wire joins to it"
    with scenarios {
  (parts, copper, key) = each(
    ("...@.../......./A.....A/..P.P..", "...@.../...#.../o..#..o/..o+o..", "P: c d"),
    ("..1@.../......./A..1..A", "...@#../......./o..#..o", "1: wire"),
  )

  run = mended(file_of(parts, copper, "A: a b/{key}", "N: a b"))
  expect run.exit_code == 0 and run.stdout.contains("\no-.#.-o\n")
}

test "no cell is laid for a wire's end where it would join the copper by a screw" with scenarios {
  file = file_of("A..@..A", "o-.@#.o", "A: a b", "N: a b")
  expect mended(file).stdout == file
}

test "a pad may join the copper by a screw, which then reaches a pin like any other"
    with scenarios {
  _ = expect_copper("@.A...A", "o..#.#@", "o--#o#@", "A: a b", "N: a b")
}

test "a pad that makes a screw live gets no warning" with scenarios {
  said = expect_copper(
    "......./.@.A..A/......./@.....@",
    "....###/o...#@#/....###/@.....@",
    "....###/o--o#@#/....###/@.....@",
    "A: a b",
    "GND: a b",
  )

  expect said.starts_with("Drew a pad for GND at row 2, column 4.\n")
    and not said.contains("Warning")
}
