// These tests run the real main with --mend, on a simulated machine.
import server/scenarios { CommandResult, start_command }
import ./main
import ./mend_command { expect_copper, mended, passes, symmetric }
import ./sketch { file_of, lettered, sketch }

test "a board that passes comes back unchanged, whatever the side" with scenarios {
  file = "; a good board\n[nets]\nSIG:  J.1   J.2  \n\n[key]\nA: J.1 J.2 ; a socket\n"
    + "[copper]\n      @@   \n  o--o @\n[parts]\n@@\n@ A==A   ; no newline at the end"
  expect mended(file, "--side below")
    == CommandResult { exit_code: 0, stdout: file, stderr: passes }
}

test "bad input is refused as it is without --mend" with scenarios {
  expect mended(sketch("P.Q", "o-o", "P: a"))
    == CommandResult { exit_code: 2, stderr: "boardcheck: line 3, column 3: Q isn't in [key]\n" }
}

test "a reader that goes away ends the mending with 141" with scenarios {
  scenarios.run(main.main, autostart: false, files: [("board", sketch("P", "o", "P: a"))], () => {
    process = start_command("--mend board")
    process.close_output()
    expect process.wait_for_exit(1m) == 141
  })
}

test "a broken net's pin gets a pad, but a net of one pin and an unused pin don't" with scenarios {
  expect mended(sketch("P.P.P.P", ".....-o", "P: a b c d", "X: a b/Y: c")) == CommandResult {
    exit_code: 0,
    stdout: sketch("P.P.P.P", "....o-o", "P: a b c d", "X: a b/Y: c"),
    stderr: "Drew a pad for X at row 2, column 3.\n"
      + "Warning: c has no copper under it, at row 2, column 5.\n{symmetric}{passes}",
  }
}

test "no pad is drawn outside the copper's drawing, or where it would join another signal"
    with scenarios {
  file = each(
    "[parts]\n@P.P\n[copper]\n -o@\n[key]\nP: a b\n[nets]\nX: a b",
    sketch("P.P.P", "o-.-o", "P: a b c", "X: a b"),
    sketch("P.PPP", "##.-o", "P: a b c d", "X: a b c"),
  )

  run = mended(file)
  expect run.exit_code == 1 and run.stdout == file
}

test "of two pads that would join the same stray copper, the first net's is drawn" with scenarios {
  expect mended(sketch("P.P/P.P", ".-./o.o", "P: a b c d", "X: b d/Y: a c")).stdout
    == sketch("P.P/P.P", "o-./o.o", "P: a b c d", "X: b d/Y: a c")
}

const nightlight: [u8] = embed "../examples/nightlight.txt"
const nightlight_mended: [u8] = embed "../examples/nightlight-mended.txt"

test "the README's example gets a cut and a track" with scenarios {
  expect mended(nightlight.utf8_lossy()) == CommandResult {
    exit_code: 0,
    stdout: nightlight_mended.utf8_lossy(),
    stderr: "Cut the copper at row 3, column 6, to separate VCC from SENSE.\n"
      + "Laid a track for CATHODE from row 6, column 12 to row 7, column 12.\n{passes}",
  }
}

test "a crossing is cut, and a track goes round another signal to the side of a track"
    with scenarios {
  _ = expect_copper(
    "@@........./.........../.......B.../...A.....A./.........../.......B.../@..........",
    ".........@@/.........../...o......./.o.|---o.../...|......./...o......./..........@",
    ".........@@/.+-----+.../.|.o...|.../.o.|...o.../...|......./...o......./..........@",
    "A: R1.1 R2.1/B: R1.2 R2.2",
    "IN: R1.1 R2.1/OUT: R1.2 R2.2",
  )
}

test "a track keeps clear of a screw, and uses stray copper" with scenarios {
  said = expect_copper(
    "@@.........../............./......@....../.A.........A./............./.............",
    "...........@@/............./......@....../.o--....+.-o./............./.............",
    "...........@@/............./......@....../.o--+...+--o./....+---+..../.............",
    "A: J.1 K.1",
    "SIG: J.1 K.1",
  )

  expect said
    == "Laid a track for SIG at row 4, column 4, and from row 5, column 5 "
      + "to row 5, column 9 to row 4, column 9.\n{passes}"
}

test "a piece that's in a short is left alone, and the other nets are joined" with scenarios {
  parts = "@@........./...AB..A.../.........../@..C...C..."
  key = "A: R1.1 R2.1/B: R1.2/C: D.a D.k"
  nets = "IN: R1.1 R2.1/OUT: R1.2/LED: D.a D.k"
  run = mended(file_of(parts, ".........@@/...o..o#.../.........../...o..-o..@", key, nets))
  expect run.stdout == file_of(parts, ".........@@/...o..o#.../.........../...o---o..@", key, nets)
  expect run.exit_code == 1 and run.stderr.ends_with("\n1 short and 1 break. Don't etch yet.\n")
}

test "line endings are kept, and a comment moves out of the way of a pad and a track"
    with scenarios {
  parts = "@@/@  A 1 A/     :/   B 1   B//   C   C"
  copper = "        @@/  o-o-o  @//o---o-o//  o ; C.1 has no pad"
  key = "A: A.1 A.2/1: wire ; a slip/B: B.1 B.2/C: C.1 C.2"
  file = file_of(parts, copper, key, "X: A.1 A.2/Y: B.1 B.2/Z: C.1 C.2").replace("\n", "\r\n")
  run = mended(file)
  expect run.exit_code == 0 and run.stderr.ends_with(passes)
  expect run.stdout
    == file.replace(" 1 ", " . ").replace("1: wire ; a slip\r\n", "").replace("o ;", "o---o ;")
}

test "a net that no track can join gets a wire, on a cell of track from each pad" with scenarios {
  key = "1: R1.1 R1.2  ; not a wire/A: J.1 J.2"
  nets = "DOWN: R1.1 R1.2/ACROSS: J.1 J.2"
  run = mended(
    file_of(
      "@@...1.../........./..A.....A/........./@....1...",
      "...o...@@/........./o.....o../........./...o....@",
      "{key}/; the end of the key/",
      nets,
    )
  )

  expect run.exit_code == 0
  expect run.stdout == file_of(
    "@@...1.../........./..A2...2A/........./@....1...",
    "...o...@@/...|...../o-.|.-o../...|...../...o....@",
    "{key}/2: wire/; the end of the key/",
    nets,
  )

  expect run.stderr.lines() == [
    "Laid a track for DOWN from row 2, column 6 to row 4, column 6.",
    "Laid a cell of track for ACROSS at row 3, column 4, for a wire to end on.",
    "Laid a cell of track for ACROSS at row 3, column 8, for a wire to end on.",
    "Added wire 2 for ACROSS, from row 3, column 4 to row 3, column 8.",
    passes.trim_end(),
  ]
}

// The row of [parts] after mending a board of one row, where x is an unused pin.
fn wired(parts: Str, copper: Str) -> Text {
  mended(sketch(parts, copper, "A: a b/x: c", "N: a b")).stdout.lines()[2]
}

test "a wire's ends are clear of parts if they can be, and then as near as they can be"
    with scenarios {
  expect wired("A...x...A", "o--.o.--o") == "A.1.x.1.A"
  expect wired("A.=.x...A", "o--.o.--o") == "A1=.x.1.A"
  expect wired("A==.x...A", "o--.o.--o") == "A=1.x.1.A"
}

test "a wire whose pieces have room for its ends is the only change" with scenarios {
  expect mended(sketch("A.=.x...A", "o--.o.--o", "A: a b/x: c", "N: a b")) == CommandResult {
    exit_code: 0,
    stdout: sketch("A1=.x.1.A", "o--.o.--o", "A: a b/x: c/1: wire", "N: a b"),
    stderr: "Added wire 1 for N, from row 2, column 2 to row 2, column 7.\n{symmetric}{passes}",
  }
}

test "a wire's end stays within the parts' drawing, which white space doesn't widen"
    with scenarios {
  parts = "\u{a0}/ ; an indented comment/  A.x.A/@....."
  run = mended(file_of(parts, "|.|.|../o.o.o../..|...@", "A: a b/x: c", "N: a b"))
  expect run.stdout.starts_with("[parts]\n\u{a0}\n ; an indented comment\n  A.x.A\n@.1...1\n")
}

// The letters and digits before `symbol` are taken by unused pins, in the top row of [parts]. Below
// that is a row of legs, which no track can pass.
fn with_key_up_to(symbol: Str, parts: Str, copper: Str, more_key: Str) -> Text {
  used = "123456789ABCDEFGHIJKLMNOPQRSTUVWXYZabcdefghijklmnopqrstuvwxyz!".cut_text(symbol).0
  key = used.char_list().map(letter => "{letter}: {letter}").join("/")
  file_of(
    "@{used}/ΣΣΣΣΣ/{parts}",
    "    @//{copper}",
    "{key}/Ω: Ω1 Ω2/Σ: Σ1 Σ2 Σ3 Σ4 Σ5/{more_key}",
    "N: Ω1 Ω2",
  )
}

test "wires are named by the first letter or digit that's free, until none is" with scenarios {
  (symbol, row) =
    each(("9", "Ω9Σ9Ω"), ("A", "ΩAΣAΩ"), ("a", "ΩaΣaΩ"), ("z", "ΩzΣzΩ"), ("!", "Ω.Σ.Ω"))
  run = mended(with_key_up_to(symbol, "Ω.Σ.Ω", "o#.#o", "Σ: Σ6"))
  expect run.stdout.lines()[3] == row
}

test "a wire's end doesn't turn a row into a heading" with scenarios {
  file = with_key_up_to(
    "y",
    "[ke.]/ΩΣΣΩΣ/.ΣΣΣΣ",
    ".|.../.o..o/....|",
    "k: k2/e: e2/Σ: Σ6 Σ7 Σ8 Σ9 Σa Σb Σc",
  )
  expect mended(file).stdout == file
  expect mended(file.replace("[ke.]", "(ke.)")).stdout.contains("(key)")
}

test "a track doesn't take the last place for a later net's wire" with scenarios {
  key = "x: U.1 U.2 U.3 U.4/A: J.1 J.2/B: K.1 K.2"
  nets = "FIRST: J.1 J.2/SECOND: K.1 K.2"
  run = mended(
    file_of(
      "@@..xBx..../....A.A..../....x.x..../@....B.....",
      "....ooo..@@/....o.o..../....o.o..../.....o....@",
      key,
      nets,
    )
  )

  expect run.exit_code == 0 and run.stderr.ends_with(passes)
  expect run.stdout == file_of(
    "@@..xBx..../...1A.A1.../....x.x..../@....B.....",
    "....ooo..@@/...-o|o-.../....o|o..../.....o....@",
    "{key}/1: wire",
    nets,
  )
}

// Each letter of `parts` is a leg on a pad. A and B are nets, in the order given, and x is unused.
fn pads_only(parts: Str, order: Str) -> Text {
  lettered(parts, parts.replace("A", "o").replace("B", "o").replace("x", "o"), nets: order)
}

// The nets that were given something, in order.
fn nets_mended(parts: Str, order: Str) -> Text {
  var names = mended(pads_only(parts, order)).stderr
    .lines()
    .filter_map(line => { (try line.cut_text(" for ").1).first_bytes(1) })

  names.dedup()
  names.join("")
}

test "two nets that each need the other's last place both stay faults" with scenarios {
  file = pads_only("@.xAx/.xB.B/..xAx", each("AB", "BA"))
  expect mended(file) == CommandResult {
    exit_code: 1,
    stdout: file,
    stderr: "{symmetric}0 shorts and 2 breaks. Don't etch yet.\n",
  }
}

test "a net whose turn has passed keeps its last place only if a wire could join it"
    with scenarios {
  expect nets_mended("@.xAx.x/.xB.BxA/..x.xxx/...x...", "AB") == "B"
  expect nets_mended("@.xAx.x/.xB.BxA/..x.xxx/...x...", "BA") == ""
}

test "a net that was held back gets another turn, once the other is joined" with scenarios {
  said = expect_copper(
    "@//P....P./P....../.PPP.P.",
    "      @//.o....-/..-#.../.|.ooo|",
    "      @//.o-+---/..-#.+o/.|.ooo|",
    "P: a b c d e f g",
    "FIRST: a b f/SECOND: c d",
  )

  expect said.lines()[2..4] == [
    "Laid a track for SECOND at row 4, column 2.",
    "Laid a track for FIRST from row 3, column 2 to row 3, column 3.",
  ]
}

test "a track goes round the copper by a screw, and not through it" with scenarios {
  _ = expect_copper(
    "........./A...@...A/........./........./........./@.......@",
    "...###.../o..#@#..o/...###.../........./........./@.......@",
    "...###.../o..#@#..o/|..###..|/+-------+/........./@.......@",
    "A: a b",
    "VCC: a b",
  )
}

test "all that's joined to the copper by a screw is out of bounds, unless it reaches a pin"
    with scenarios {
  _ = expect_copper(
    "@........../.........../.........../A...A....../.........../.........../B.........@/.........../........B..",
    ".........#@/........###/........|../......o.#.o/.........../##........./@#..-----.o/##........./.+o........",
    ".........#@/........###/........|../......o.#.o/......+---+/##........./@#--------o/##........./.+o........",
    "A: a b/B: c d",
    "VCC: a b/GND: c d",
  )
}

test "no cell is laid for a wire's end where it would join the copper by a screw" with scenarios {
  file = file_of("A..@..A", "o-.@#.o", "A: a b", "N: a b")
  expect mended(file).stdout == file
}

test "a pad may join the copper by a screw, which then reaches a pin like any other"
    with scenarios {
  _ = expect_copper("@.A...A", "o..#.#@", "o--#o#@", "A: a b", "N: a b")
}

test "a pad that makes a screw live gets no warning" with scenarios {
  said = expect_copper(
    "......./.@.A..A/......./@.....@",
    "....###/o...#@#/....###/@.....@",
    "....###/o--o#@#/....###/@.....@",
    "A: a b",
    "GND: a b",
  )

  expect said.starts_with("Drew a pad for GND at row 2, column 4.\n")
    and not said.contains("Warning")
}

test "copper by a screw is out of bounds once a cut frees it, and so is what a wire joins to it"
    with scenarios {
  (parts, copper, key) = each(
    ("...@.../......./A.....A/..P.P..", "...@.../...#.../o..#..o/..o+o..", "P: c d"),
    ("..1@.../......./A..1..A", "...@#../......./o..#..o", "1: wire"),
  )

  run = mended(file_of(parts, copper, "A: a b/{key}", "N: a b"))
  expect run.exit_code == 0 and run.stdout.contains("\no-.#.-o\n")
}

test "cells that were laid for a wire's ends, and join by themselves, are a track with no wire"
    with scenarios {
  said = expect_copper("@..P/..P./P..P", "o..@/.o../o..o", "o..@/.o../o|-o", "P: a b c d", "N: b c")
  expect said == "Laid a track for N from row 3, column 3 to row 3, column 2.\n{symmetric}{passes}"
}

test "a track may lead on from such cells, in place of another wire" with scenarios {
  _ = expect_copper(
    "@.xxx/A.A../....x/.xxA.",
    "ooo.@/..o.o/o..../.ooo.",
    "ooo.@/.-o.o/o|--+/.ooo.",
    "A: a b c/x: 1 2 3 4 5 6",
    "N: a b c",
  )
}

test "a wire stays if it's only the cell for a later wire that joins its ends" with scenarios {
  key = "A: a b c/x: 1 2 3 4 5"
  expect mended(file_of("@..Ax/xAxAx/....x", "oo..@/ooooo/o....", key, "N: a b c")).stdout
    == file_of("@.2Ax/xAxAx/.121x", "oo-.@/ooooo/o|-|.", "{key}/1: wire/2: wire", "N: a b c")
}
