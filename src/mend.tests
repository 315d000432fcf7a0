// These tests run the real main with --mend, on a simulated machine.
import server/scenarios { CommandResult, read_file, run_command, start_command }
import ./main
import ./sketch { file_of, lettered, sketch }

const passes = "No shorts and no breaks. The board matches its nets.\n"

// Also expects that mending the result changes nothing, and that its report has the same verdict.
fn mended(file: Str, options: Str = "") -> CommandResult {
  var run = CommandResult { exit_code: 0 }
  scenarios.run(main.main, autostart: false, files: [("board", "{file}")], () => {
    run = run_command("--mend {options} board")
    expect read_file("board") == file
    if run.exit_code > 1 { return }

    again = run_command("--mend", input: run.stdout)
    expect again.stdout == run.stdout and run.stderr.ends_with(again.stderr)
    checked = run_command("", input: run.stdout)
    expect checked.exit_code == run.exit_code
    expect checked.stdout.replace("\n\n", "\n").ends_with(again.stderr)
  })

  run
}

const symmetric = "Warning: the mounting holes are symmetric, so they can't confirm that [copper] is drawn from below,\n  with the board turned over from left to right.\n"

test "a board that passes comes back unchanged, whatever the side" with scenarios {
  file = "; a good board\n[nets]\nSIG:  J.1   J.2  \n\n[key]\nA: J.1 J.2 ; a socket\n"
    + "[copper]\n      @@   \n  o--o @\n[parts]\n@@\n@ A==A   ; no newline at the end"
  expect mended(file, "--side below")
    == CommandResult { exit_code: 0, stdout: file, stderr: passes }
}

test "the report's cuts are made and listed, before the warnings and the verdict" with scenarios {
  expect mended(sketch("P.P1.1P", "o-.-o-o", "P: a b c/1: wire")) == CommandResult {
    exit_code: 0,
    stdout: sketch("P.P...P", "o-.-o.o", "P: a b c"),
    stderr: "Took out wire 1, from row 2, column 4 to row 2, column 6, "
      + "to separate unused pin c from unused pin a and unused pin b.\n"
      + "Cut the copper at row 2, column 2, to separate unused pin a from unused pin b.\n"
      + "{symmetric}{passes}",
  }
}

test "a short that no single cut mends stays a fault" with scenarios {
  file = sketch("PP", "##", "P: a b")
  expect mended(file) == CommandResult {
    exit_code: 1,
    stdout: file,
    stderr: "{symmetric}1 short and 0 breaks. Don't etch yet.\n",
  }
}

test "bad input is refused as it is without --mend" with scenarios {
  expect mended(sketch("P.Q", "o-o", "P: a"))
    == CommandResult { exit_code: 2, stderr: "boardcheck: line 3, column 3: Q isn't in [key]\n" }
}

test "a reader that goes away ends the mending with 141" with scenarios {
  scenarios.run(main.main, autostart: false, files: [("board", sketch("P", "o", "P: a"))], () => {
    process = start_command("--mend board")
    process.close_output()
    expect process.wait_for_exit(1m) == 141
  })
}

test "a broken net's pin gets a pad, but a net of one pin and an unused pin don't" with scenarios {
  expect mended(sketch("P.P.P.P", ".....-o", "P: a b c d", "X: a b/Y: c")) == CommandResult {
    exit_code: 0,
    stdout: sketch("P.P.P.P", "....o-o", "P: a b c d", "X: a b/Y: c"),
    stderr: "Drew a pad for X at row 2, column 3.\n"
      + "Warning: c has no copper under it, at row 2, column 5.\n{symmetric}{passes}",
  }
}

test "no pad is drawn outside the copper's drawing, or where it would join another signal"
    with scenarios {
  file = each(
    "[parts]\n@P.P\n[copper]\n -o@\n[key]\nP: a b\n[nets]\nX: a b",
    sketch("P.P.P", "o-.-o", "P: a b c", "X: a b"),
    sketch("P.PPP", "##.-o", "P: a b c d", "X: a b c"),
  )

  run = mended(file)
  expect run.exit_code == 1 and run.stdout == file
}

test "of two pads that would join the same stray copper, the first net's is drawn" with scenarios {
  expect mended(sketch("P.P/P.P", ".-./o.o", "P: a b c d", "X: b d/Y: a c")).stdout
    == sketch("P.P/P.P", "o-./o.o", "P: a b c d", "X: b d/Y: a c")
}

const nightlight: [u8] = embed "../examples/nightlight.txt"
const nightlight_mended: [u8] = embed "../examples/nightlight-mended.txt"

test "the README's example gets a cut and a track" with scenarios {
  expect mended(nightlight.utf8_lossy()) == CommandResult {
    exit_code: 0,
    stdout: nightlight_mended.utf8_lossy(),
    stderr: "Cut the copper at row 3, column 6, to separate VCC from SENSE.\n"
      + "Laid a track for CATHODE from row 6, column 12 to row 7, column 12.\n{passes}",
  }
}

// Expects that the board passes once its copper is `after`, and returns what was said.
fn expect_copper(parts: Str, before: Str, after: Str, key: Str, nets: Str) -> Text {
  run = mended(file_of(parts, before, key, nets))
  expect run.stdout == file_of(parts, after, key, nets) and run.exit_code == 0
  run.stderr
}

test "a crossing is cut, and a track goes round another signal to the side of a track"
    with scenarios {
  _ = expect_copper(
    "@@........./.........../.......B.../...A.....A./.........../.......B.../@..........",
    ".........@@/.........../...o......./.o.|---o.../...|......./...o......./..........@",
    ".........@@/.+-----+.../.|.o...|.../.o.|...o.../...|......./...o......./..........@",
    "A: R1.1 R2.1/B: R1.2 R2.2",
    "IN: R1.1 R2.1/OUT: R1.2 R2.2",
  )
}

test "a track keeps clear of a screw, and uses stray copper" with scenarios {
  said = expect_copper(
    "@@.........../............./......@....../.A.........A./............./.............",
    "...........@@/............./......@....../.o--....+.-o./............./.............",
    "...........@@/............./......@....../.o--+...+--o./....+---+..../.............",
    "A: J.1 K.1",
    "SIG: J.1 K.1",
  )

  expect said
    == "Laid a track for SIG at row 4, column 4, and from row 5, column 5 "
      + "to row 5, column 9 to row 4, column 9.\n{passes}"
}

test "a piece that's in a short is left alone, and the other nets are joined" with scenarios {
  parts = "@@........./...AB..A.../.........../@..C...C..."
  key = "A: R1.1 R2.1/B: R1.2/C: D.a D.k"
  nets = "IN: R1.1 R2.1/OUT: R1.2/LED: D.a D.k"
  run = mended(file_of(parts, ".........@@/...o..o#.../.........../...o..-o..@", key, nets))
  expect run.stdout == file_of(parts, ".........@@/...o..o#.../.........../...o---o..@", key, nets)
  expect run.exit_code == 1 and run.stderr.ends_with("\n1 short and 1 break. Don't etch yet.\n")
}

test "line endings are kept, and a comment moves out of the way of a pad and a track"
    with scenarios {
  parts = "@@/@  A 1 A/     :/   B 1   B//   C   C"
  copper = "        @@/  o-o-o  @//o---o-o//  o ; C.1 has no pad"
  key = "A: A.1 A.2/1: wire ; a slip/B: B.1 B.2/C: C.1 C.2"
  file = file_of(parts, copper, key, "X: A.1 A.2/Y: B.1 B.2/Z: C.1 C.2").replace("\n", "\r\n")
  run = mended(file)
  expect run.exit_code == 0 and run.stderr.ends_with(passes)
  expect run.stdout
    == file.replace(" 1 ", " . ").replace("1: wire ; a slip\r\n", "").replace("o ;", "o---o ;")
}

test "a net that no track can join gets a wire, on a cell of track from each pad" with scenarios {
  key = "1: R1.1 R1.2  ; not a wire/A: J.1 J.2"
  nets = "DOWN: R1.1 R1.2/ACROSS: J.1 J.2"
  run = mended(
    file_of(
      "@@...1.../........./..A.....A/........./@....1...",
      "...o...@@/........./o.....o../........./...o....@",
      "{key}/; the end of the key/",
      nets,
    )
  )

  expect run.exit_code == 0
  expect run.stdout == file_of(
    "@@...1.../........./..A2...2A/........./@....1...",
    "...o...@@/...|...../o-.|.-o../...|...../...o....@",
    "{key}/2: wire/; the end of the key/",
    nets,
  )

  expect run.stderr.lines() == [
    "Laid a track for DOWN from row 2, column 6 to row 4, column 6.",
    "Laid a cell of track for ACROSS at row 3, column 4, for a wire to end on.",
    "Laid a cell of track for ACROSS at row 3, column 8, for a wire to end on.",
    "Added wire 2 for ACROSS, from row 3, column 4 to row 3, column 8.",
    passes.trim_end(),
  ]
}

// The row of [parts] after mending a board of one row, where x is an unused pin.
fn wired(parts: Str, copper: Str) -> Text {
  mended(sketch(parts, copper, "A: a b/x: c", "N: a b")).stdout.lines()[2]
}

test "a wire's ends are clear of parts if they can be, and then as near as they can be"
    with scenarios {
  expect wired("A...x...A", "o--.o.--o") == "A.1.x.1.A"
  expect wired("A.=.x...A", "o--.o.--o") == "A1=.x.1.A"
  expect wired("A==.x...A", "o--.o.--o") == "A=1.x.1.A"
}

test "a wire whose pieces have room for its ends is the only change" with scenarios {
  expect mended(sketch("A.=.x...A", "o--.o.--o", "A: a b/x: c", "N: a b")) == CommandResult {
    exit_code: 0,
    stdout: sketch("A1=.x.1.A", "o--.o.--o", "A: a b/x: c/1: wire", "N: a b"),
    stderr: "Added wire 1 for N, from row 2, column 2 to row 2, column 7.\n{symmetric}{passes}",
  }
}

test "a wire's end stays within the parts' drawing, which white space doesn't widen"
    with scenarios {
  parts = "\u{a0}/ ; an indented comment/  A.x.A/@....."
  run = mended(file_of(parts, "|.|.|../o.o.o../..|...@", "A: a b/x: c", "N: a b"))
  expect run.stdout.starts_with("[parts]\n\u{a0}\n ; an indented comment\n  A.x.A\n@.1...1\n")
}

// The letters and digits before `symbol` are taken by unused pins, in the top row of [parts]. Below
// that is a row of legs, which no track can pass.
fn with_key_up_to(symbol: Str, parts: Str, copper: Str, more_key: Str) -> Text {
  used = "123456789ABCDEFGHIJKLMNOPQRSTUVWXYZabcdefghijklmnopqrstuvwxyz!".cut_text(symbol).0
  key = used.char_list().map(letter => "{letter}: {letter}").join("/")
  file_of(
    "@{used}/ΣΣΣΣΣ/{parts}",
    "    @//{copper}",
    "{key}/Ω: Ω1 Ω2/Σ: Σ1 Σ2 Σ3 Σ4 Σ5/{more_key}",
    "N: Ω1 Ω2",
  )
}

test "wires are named by the first letter or digit that's free, until none is" with scenarios {
  (symbol, row) =
    each(("9", "Ω9Σ9Ω"), ("A", "ΩAΣAΩ"), ("a", "ΩaΣaΩ"), ("z", "ΩzΣzΩ"), ("!", "Ω.Σ.Ω"))
  run = mended(with_key_up_to(symbol, "Ω.Σ.Ω", "o#.#o", "Σ: Σ6"))
  expect run.stdout.lines()[3] == row
}

test "a wire's end doesn't turn a row into a heading" with scenarios {
  file = with_key_up_to(
    "y",
    "[ke.]/ΩΣΣΩΣ/.ΣΣΣΣ",
    ".|.../.o..o/....|",
    "k: k2/e: e2/Σ: Σ6 Σ7 Σ8 Σ9 Σa Σb Σc",
  )
  expect mended(file).stdout == file
  expect mended(file.replace("[ke.]", "(ke.)")).stdout.contains("(key)")
}

test "a track doesn't take the last place for a later net's wire" with scenarios {
  key = "x: U.1 U.2 U.3 U.4/A: J.1 J.2/B: K.1 K.2"
  nets = "FIRST: J.1 J.2/SECOND: K.1 K.2"
  run = mended(
    file_of(
      "@@..xBx..../....A.A..../....x.x..../@....B.....",
      "....ooo..@@/....o.o..../....o.o..../.....o....@",
      key,
      nets,
    )
  )

  expect run.exit_code == 0 and run.stderr.ends_with(passes)
  expect run.stdout == file_of(
    "@@..xBx..../...1A.A1.../....x.x..../@....B.....",
    "....ooo..@@/...-o|o-.../....o|o..../.....o....@",
    "{key}/1: wire",
    nets,
  )
}

// Each letter of `parts` is a leg on a pad. A and B are nets, in the order given, and x is unused.
fn pads_only(parts: Str, order: Str) -> Text {
  lettered(parts, parts.replace("A", "o").replace("B", "o").replace("x", "o"), nets: order)
}

// The nets that were given something, in order.
fn nets_mended(parts: Str, order: Str) -> Text {
  var names = mended(pads_only(parts, order)).stderr
    .lines()
    .filter_map(line => { (try line.cut_text(" for ").1).first_bytes(1) })

  names.dedup()
  names.join("")
}

test "two nets that each need the other's last place both stay faults" with scenarios {
  file = pads_only("@.xAx/.xB.B/..xAx", each("AB", "BA"))
  expect mended(file) == CommandResult {
    exit_code: 1,
    stdout: file,
    stderr: "{symmetric}0 shorts and 2 breaks. Don't etch yet.\n",
  }
}

test "a net whose turn has passed keeps its last place only if a wire could join it"
    with scenarios {
  expect nets_mended("@.xAx.x/.xB.BxA/..x.xxx/...x...", "AB") == "B"
  expect nets_mended("@.xAx.x/.xB.BxA/..x.xxx/...x...", "BA") == ""
}

test "a net that was held back gets another turn, once the other is joined" with scenarios {
  said = expect_copper(
    "@//P....P./P....../.PPP.P.",
    "      @//.o....-/..-#.../.|.ooo|",
    "      @//.o-+---/..-#.+o/.|.ooo|",
    "P: a b c d e f g",
    "FIRST: a b f/SECOND: c d",
  )

  expect said.lines()[2..4] == [
    "Laid a track for SECOND at row 4, column 2.",
    "Laid a track for FIRST from row 3, column 2 to row 3, column 3.",
  ]
}

test "a track too many is rubbed out from pad to pad" with scenarios {
  good = nightlight_mended.utf8_lossy().replace("a short and a break", "a track too many")
  var lines = good.lines().map(line => "{line}")
  for line in 19..24 { lines[line] = "{lines[line][..15]}|." }
  expect mended(lines.join("\n") + "\n") == CommandResult {
    exit_code: 0,
    stdout: good,
    stderr: "Cut the copper at row 4, column 2, to separate VCC from GND.\n"
      + "Rubbed out the track from row 4, column 2 to row 8, column 2.\n{passes}",
  }
}

const two_rails = "@@........../............/..A.......A./............/............/............/..B.......B./@..........."
const rails_key = "A: R1.1 R2.1/B: R1.2 R2.2"
const rails_nets = "IN: R1.1 R2.1/OUT: R1.2 R2.2"
const bent_short = "..........@@/............/.o---+---o../.....|....../.....+---+../.........|../.o-------o../...........@"

test "a track is rubbed out round its bends, and listed by its ends and corners" with scenarios {
  said = expect_copper(
    two_rails,
    bent_short,
    "..........@@/............/.o---+---o../............/............/............/.o-------o../...........@",
    rails_key,
    rails_nets,
  )

  expect said
    == "Cut the copper at row 4, column 7, to separate IN from OUT.\n"
      + "Rubbed out the track from row 4, column 7 "
      + "to row 5, column 7 to row 5, column 3 to row 6, column 3.\n{passes}"
}

test "without --mend, the report still suggests a single cut" with scenarios {
  file = file_of(two_rails, bent_short, rails_key, rails_nets)
  scenarios.run(main.main, autostart: false, files: [("board", file)], () => {
    run = run_command("board")
    expect run.exit_code == 1 and run.stderr == ""
    expect run.stdout == """
      Seen from ABOVE, the parts side, with the copper showing through.

                           1 1 1
         1 2 3 4 5 6 7 8 9 0 1 2
      1  @ @ . . . . . . . . . .
      2  . . . . . . . . . . . .
      3  . . A!-!-!-!+!------A .   <- short 1
      4  . . . . . . |%. . . . .   <- short 1
      5  . . +!-!-!-!+!. . . . .   <- short 1
      6  . . |!. . . . . . . . .   <- short 1
      7  . . B!--------------B .   <- short 1
      8  @ . . . . . . . . . . .

         ! follows the path of a short
         % follows a place to cut

      Short 1: IN (R1.1 R2.1) and OUT (R1.2 R2.2) are joined.
        Cut the copper at row 4, column 7 (file line 14, column 6),
          to separate IN from OUT.

      1 short and 0 breaks. Don't etch yet.

      """
  })
}

test "rubbing out stops at a solid area and a track's side, and spares another loose end"
    with scenarios {
  said = expect_copper(
    two_rails,
    "..........@@/.########.../.########o../....|......./....|..|..../....|..|..../.o-------o../...........@",
    "..........@@/.########.../.########o../............/.......|..../.......|..../.o-------o../...........@",
    rails_key,
    rails_nets,
  )

  expect said.lines()[1] == "Rubbed out the track from row 4, column 8 to row 6, column 8."
}

test "rubbing out stops at a pad with no leg, and what's beyond it stays" with scenarios {
  said = expect_copper(
    "@@............/............../..A.........B./............../..A.........B./@.............",
    "............@@/............../.o----o----o../.|.........|../.o.........o../.............@",
    "............@@/............../.o....o----o../.|.........|../.o.........o../.............@",
    rails_key,
    rails_nets,
  )

  expect said.lines()[1] == "Rubbed out the track from row 3, column 9 to row 3, column 12."
}

test "a new track uses the room that a rubbed one leaves" with scenarios {
  said = expect_copper(
    "@@..C..../........./A.......B/........./@...C....",
    "....o..@@/........./o-------o/........./....o...@",
    "....o..@@/....|..../o...|...o/....|..../....o...@",
    "A: R1.1/B: R1.2/C: J1.1 J1.2",
    "IN: R1.1/OUT: R1.2/GND: J1.1 J1.2",
  )

  expect said.lines()[2] == "Laid a track for GND from row 2, column 5 to row 4, column 5."
}

test "a cut in a bend takes its track, and one in a solid area takes only that cell"
    with scenarios {
  said = expect_copper(
    "@@........../............/..A.B..C..../............/.........D../@...........",
    "..........@@/............/...+o..o#o../..++......../..o........./...........@",
    "..........@@/............/....o..o.o../............/..o........./...........@",
    "A: P.1/B: P.2/C: P.3/D: P.4",
    "N1: P.1/N2: P.2/N3: P.3/N4: P.4",
  )

  expect said.lines() == [
    "Cut the copper at row 3, column 4, to separate N1 from N2.",
    "Cut the copper at row 3, column 9, to separate N3 from N4.",
    "Rubbed out the track from row 3, column 9 to row 4, column 9 to row 4, column 10.",
    passes.trim_end(),
  ]
}

test "a wrong track that runs on from a right one is rubbed out only as far as the leg"
    with scenarios {
  expect mended(sketch("P.P...P", "o-----o", "P: a b c", "X: a b")) == CommandResult {
    exit_code: 0,
    stdout: sketch("P.P...P", "o...--o", "P: a b c", "X: a b"),
    stderr: "Cut the copper at row 2, column 6, to separate X from unused pin c.\n"
      + "Rubbed out the track from row 2, column 4 to row 2, column 6.\n{symmetric}{passes}",
  }
}

test "a leg that no correct join needs keeps its copper too" with scenarios {
  expect mended(sketch("P.P.P", "o---o", "P: a b c", "X: b")) == CommandResult {
    exit_code: 0,
    stdout: sketch("P.P.P", "o.-.o", "P: a b c", "X: b"),
    stderr: "Cut the copper at row 2, column 4, to separate unused pin c from unused pin a and X.\n"
      + "Cut the copper at row 2, column 2, to separate unused pin a from X.\n{symmetric}{passes}",
  }
}

test "taking out a wire takes no copper" with scenarios {
  expect mended(sketch("P.1.1.P", "o--.--o", "P: a b/1: wire")).stdout
    == sketch("P.....P", "o--.--o", "P: a b")
}

test "a track goes round the copper by a screw, and not through it" with scenarios {
  _ = expect_copper(
    "........./A...@...A/........./........./........./@.......@",
    "...###.../o..#@#..o/...###.../........./........./@.......@",
    "...###.../o..#@#..o/|..###..|/+-------+/........./@.......@",
    "A: a b",
    "VCC: a b",
  )
}

test "all that's joined to the copper by a screw is out of bounds, unless it reaches a pin"
    with scenarios {
  _ = expect_copper(
    "@........../.........../.........../A...A....../.........../.........../B.........@/.........../........B..",
    ".........#@/........###/........|../......o.#.o/.........../##........./@#..-----.o/##........./.+o........",
    ".........#@/........###/........|../......o.#.o/......+---+/##........./@#--------o/##........./.+o........",
    "A: a b/B: c d",
    "VCC: a b/GND: c d",
  )
}

test "no cell is laid for a wire's end where it would join the copper by a screw" with scenarios {
  file = file_of("A..@..A", "o-.@#.o", "A: a b", "N: a b")
  expect mended(file).stdout == file
}

test "a pad may join the copper by a screw, which then reaches a pin like any other"
    with scenarios {
  _ = expect_copper("@.A...A", "o..#.#@", "o--#o#@", "A: a b", "N: a b")
}

test "a pad that makes a screw live gets no warning" with scenarios {
  said = expect_copper(
    "......./.@.A..A/......./@.....@",
    "....###/o...#@#/....###/@.....@",
    "....###/o--o#@#/....###/@.....@",
    "A: a b",
    "GND: a b",
  )

  expect said.starts_with("Drew a pad for GND at row 2, column 4.\n")
    and not said.contains("Warning")
}

test "copper by a screw is out of bounds once a cut frees it, and so is what a wire joins to it"
    with scenarios {
  (parts, copper, key) = each(
    ("...@.../......./A.....A/..P.P..", "...@.../...#.../o..#..o/..o+o..", "P: c d"),
    ("..1@.../......./A..1..A", "...@#../......./o..#..o", "1: wire"),
  )

  run = mended(file_of(parts, copper, "A: a b/{key}", "N: a b"))
  expect run.exit_code == 0 and run.stdout.contains("\no-.#.-o\n")
}

const nightlight_fixed: [u8] = embed "../examples/nightlight-fixed.txt"

test "a cut names the pin that was left out of its net" with scenarios {
  file = nightlight_fixed.utf8_lossy().replace("VCC: BAT.+ R1.1 R2.1", "VCC: BAT.+ R1.1")
  expect mended(file) == CommandResult {
    exit_code: 0,
    stdout: file.replace("...o-------o---+.", "...o.......o---+."),
    stderr: "Cut the copper at row 2, column 13, to separate VCC from unused pin R2.1.\n"
      + "Rubbed out the track from row 2, column 7 to row 2, column 13.\n{passes}",
  }
}

test "a wire that's taken out says what that separates" with scenarios {
  said = mended(sketch("P.1.1.P", "o--.--o", "P: a b/1: wire", "A: a/B: b")).stderr
  expect said.lines()[0]
    == "Took out wire 1, from row 2, column 3 to row 2, column 5, to separate A from B."
}

test "rubbing out leaves each leg on a strip its copper, even an unused one" with scenarios {
  said = expect_copper(
    "@@......./........./.P.P.P.P./@........",
    ".......@@/........./.-------./........@",
    ".......@@/........./.-.-.---./........@",
    "P: a b c nc",
    "A: a b/B: c",
  )

  expect not said.contains("Warning")
}

test "a leg where no pad would fit keeps its copper, so a track can join it" with scenarios {
  said = expect_copper(
    "@@......./......P../..P.P..../........./@.....P..",
    ".......@@/..###..../....--o../........./..o.....@",
    ".......@@/..###..../....-.o../....|..../..o-+...@",
    "P: g a b d",
    "A: a/B: b d/GND: g",
  )

  expect said.contains("Laid a track for B")
}

test "rubbing out leaves the end of a wire its copper" with scenarios {
  _ = expect_copper(
    "@@...../A.1...B/......./@.1....",
    ".....@@/o-----o/......./....o.@",
    ".....@@/o...--o/......./....o.@",
    "A: a/B: b/1: wire",
    "A: a/B: b",
  )
}

fn wire_on_a_track() -> Text {
  file_of(
    "@@...../.P1P.../......./@.1..P.",
    ".....@@/...o-o./......./.o--o.@",
    "P: a b c/1: wire",
    "A: a/B: b/C: c",
  )
}

test "the report cuts under the end of a wire that it has taken out" with scenarios {
  scenarios.run(main.main, autostart: false, files: [("board", wire_on_a_track())], () => {
    run = run_command("board")
    expect run.exit_code == 1 and run.stderr == ""
    expect run.stdout == """
      Seen from ABOVE, the parts side, with the copper showing through.

         1 2 3 4 5 6 7
      1  @ @ . . . . .
      2  . P!1%P!. . .   <- short 1
      3  . . . . . . .
      4  @ . 1%-!-!P!.   <- short 1

         ! follows the path of a short
         % follows a place to cut

      Short 1: A (a), B (b) and C (c) are joined.
        Take out wire 1,
          to separate C from A and B.
        Cut the copper at row 2, column 3 (file line 8, column 5),
          to separate A from B.

      1 short and 0 breaks. Don't etch yet.

      """
  })
}

test "a wire is taken out, and then the cell under its end is cut" with scenarios {
  expect mended(wire_on_a_track()) == CommandResult {
    exit_code: 0,
    stdout: file_of(
      "@@...../.P.P.../......./@....P.",
      ".....@@/...o.o./......./.o--o.@",
      "P: a b c",
      "A: a/B: b/C: c",
    ),
    stderr: "Took out wire 1, from row 2, column 3 to row 4, column 3, to separate C from A and B.\n"
      + "Cut the copper at row 2, column 3, to separate A from B.\n{passes}",
  }
}

test "cells that were laid for a wire's ends, and join by themselves, are a track with no wire"
    with scenarios {
  said = expect_copper("@..P/..P./P..P", "o..@/.o../o..o", "o..@/.o../o|-o", "P: a b c d", "N: b c")
  expect said == "Laid a track for N from row 3, column 3 to row 3, column 2.\n{symmetric}{passes}"
}

test "a track may lead on from such cells, in place of another wire" with scenarios {
  _ = expect_copper(
    "@.xxx/A.A../....x/.xxA.",
    "ooo.@/..o.o/o..../.ooo.",
    "ooo.@/.-o.o/o|--+/.ooo.",
    "A: a b c/x: 1 2 3 4 5 6",
    "N: a b c",
  )
}

test "a wire stays if it's only the cell for a later wire that joins its ends" with scenarios {
  key = "A: a b c/x: 1 2 3 4 5"
  expect mended(file_of("@..Ax/xAxAx/....x", "oo..@/ooooo/o....", key, "N: a b c")).stdout
    == file_of("@.2Ax/xAxAx/.121x", "oo-.@/ooooo/o|-|.", "{key}/1: wire/2: wire", "N: a b c")
}
