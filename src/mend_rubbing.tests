// How --mend rubs out the track that a cut is in.
import server/scenarios { CommandResult, run_command }
import ./main
import ./mend_command { expect_copper, mended, passes, symmetric }
import ./sketch { file_of, sketch }

const nightlight_mended: [u8] = embed "../examples/nightlight-mended.txt"

const two_rails = "@@........../............/..A.......A./............/............/............/..B.......B./@..........."
const rails_key = "A: R1.1 R2.1/B: R1.2 R2.2"
const rails_nets = "IN: R1.1 R2.1/OUT: R1.2 R2.2"
const bent_short = "..........@@/............/.o---+---o../.....|....../.....+---+../.........|../.o-------o../...........@"

test "a track too many is rubbed out from pad to pad" with scenarios {
  good = nightlight_mended.utf8_lossy().replace("a short and a break", "a track too many")
  var lines = good.lines().map(line => "{line}")
  for line in 19..24 { lines[line] = "{lines[line][..15]}|." }
  expect mended(lines.join("\n") + "\n") == CommandResult {
    exit_code: 0,
    stdout: good,
    stderr: "Cut the copper at row 4, column 2, to separate VCC from GND.\n"
      + "Rubbed out the track from row 4, column 2 to row 8, column 2.\n{passes}",
  }
}

test "a track is rubbed out round its bends, and listed by its ends and corners" with scenarios {
  said = expect_copper(
    two_rails,
    bent_short,
    "..........@@/............/.o---+---o../............/............/............/.o-------o../...........@",
    rails_key,
    rails_nets,
  )

  expect said
    == "Cut the copper at row 4, column 7, to separate IN from OUT.\n"
      + "Rubbed out the track from row 4, column 7 "
      + "to row 5, column 7 to row 5, column 3 to row 6, column 3.\n{passes}"
}

test "without --mend, the report still suggests a single cut" with scenarios {
  file = file_of(two_rails, bent_short, rails_key, rails_nets)
  scenarios.run(main.main, autostart: false, files: [("board", file)], () => {
    run = run_command("board")
    expect run.exit_code == 1 and run.stderr == ""
    expect run.stdout == """
      Seen from ABOVE, the parts side, with the copper showing through.

                           1 1 1
         1 2 3 4 5 6 7 8 9 0 1 2
      1  @ @ . . . . . . . . . .
      2  . . . . . . . . . . . .
      3  . . A!-!-!-!+!------A .   <- short 1
      4  . . . . . . |%. . . . .   <- short 1
      5  . . +!-!-!-!+!. . . . .   <- short 1
      6  . . |!. . . . . . . . .   <- short 1
      7  . . B!--------------B .   <- short 1
      8  @ . . . . . . . . . . .

         ! follows the path of a short
         % follows a place to cut

      Short 1: IN (R1.1 R2.1) and OUT (R1.2 R2.2) are joined.
        Cut the copper at row 4, column 7 (file line 14, column 6),
          to separate IN from OUT.

      1 short and 0 breaks. Don't etch yet.

      """
  })
}

test "a cut in a bend takes its track, and one in a solid area takes only that cell"
    with scenarios {
  said = expect_copper(
    "@@........../............/..A.B..C..../............/.........D../@...........",
    "..........@@/............/...+o..o#o../..++......../..o........./...........@",
    "..........@@/............/....o..o.o../............/..o........./...........@",
    "A: P.1/B: P.2/C: P.3/D: P.4",
    "N1: P.1/N2: P.2/N3: P.3/N4: P.4",
  )

  expect said.lines() == [
    "Cut the copper at row 3, column 4, to separate N1 from N2.",
    "Cut the copper at row 3, column 9, to separate N3 from N4.",
    "Rubbed out the track from row 3, column 9 to row 4, column 9 to row 4, column 10.",
    passes.trim_end(),
  ]
}

test "a new track uses the room that a rubbed one leaves" with scenarios {
  said = expect_copper(
    "@@..C..../........./A.......B/........./@...C....",
    "....o..@@/........./o-------o/........./....o...@",
    "....o..@@/....|..../o...|...o/....|..../....o...@",
    "A: R1.1/B: R1.2/C: J1.1 J1.2",
    "IN: R1.1/OUT: R1.2/GND: J1.1 J1.2",
  )

  expect said.lines()[2] == "Laid a track for GND from row 2, column 5 to row 4, column 5."
}

test "rubbing out stops at a solid area and a track's side, and spares another loose end"
    with scenarios {
  said = expect_copper(
    two_rails,
    "..........@@/.########.../.########o../....|......./....|..|..../....|..|..../.o-------o../...........@",
    "..........@@/.########.../.########o../............/.......|..../.......|..../.o-------o../...........@",
    rails_key,
    rails_nets,
  )

  expect said.lines()[1] == "Rubbed out the track from row 4, column 8 to row 6, column 8."
}

test "rubbing out stops at a pad with no leg, and what's beyond it stays" with scenarios {
  said = expect_copper(
    "@@............/............../..A.........B./............../..A.........B./@.............",
    "............@@/............../.o----o----o../.|.........|../.o.........o../.............@",
    "............@@/............../.o....o----o../.|.........|../.o.........o../.............@",
    rails_key,
    rails_nets,
  )

  expect said.lines()[1] == "Rubbed out the track from row 3, column 9 to row 3, column 12."
}

test "a wrong track that runs on from a right one is rubbed out only as far as the leg"
    with scenarios {
  expect mended(sketch("P.P...P", "o-----o", "P: a b c", "X: a b")) == CommandResult {
    exit_code: 0,
    stdout: sketch("P.P...P", "o...--o", "P: a b c", "X: a b"),
    stderr: "Cut the copper at row 2, column 6, to separate X from unused pin c.\n"
      + "Rubbed out the track from row 2, column 4 to row 2, column 6.\n{symmetric}{passes}",
  }
}

test "a leg that no correct join needs keeps its copper too" with scenarios {
  expect mended(sketch("P.P.P", "o---o", "P: a b c", "X: b")) == CommandResult {
    exit_code: 0,
    stdout: sketch("P.P.P", "o.-.o", "P: a b c", "X: b"),
    stderr: "Cut the copper at row 2, column 4, to separate unused pin c from unused pin a and X.\n"
      + "Cut the copper at row 2, column 2, to separate unused pin a from X.\n{symmetric}{passes}",
  }
}

test "rubbing out leaves each leg on a strip its copper, even an unused one" with scenarios {
  said = expect_copper(
    "@@......./........./.P.P.P.P./@........",
    ".......@@/........./.-------./........@",
    ".......@@/........./.-.-.---./........@",
    "P: a b c nc",
    "A: a b/B: c",
  )

  expect not said.contains("Warning")
}

test "a leg where no pad would fit keeps its copper, so a track can join it" with scenarios {
  said = expect_copper(
    "@@......./......P../..P.P..../........./@.....P..",
    ".......@@/..###..../....--o../........./..o.....@",
    ".......@@/..###..../....-.o../....|..../..o-+...@",
    "P: g a b d",
    "A: a/B: b d/GND: g",
  )

  expect said.contains("Laid a track for B")
}

test "rubbing out leaves the end of a wire its copper" with scenarios {
  _ = expect_copper(
    "@@...../A.1...B/......./@.1....",
    ".....@@/o-----o/......./....o.@",
    ".....@@/o...--o/......./....o.@",
    "A: a/B: b/1: wire",
    "A: a/B: b",
  )
}
