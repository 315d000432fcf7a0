// The cuts that --mend makes, and the wires that it takes out.
import server/scenarios { CommandResult, run_command }
import ./main
import ./mend_command { mended, passes, symmetric }
import ./sketch { file_of, sketch }

const nightlight_fixed: [u8] = embed "../examples/nightlight-fixed.txt"

fn wire_on_a_track() -> Text {
  file_of(
    "@@...../.P1P.../......./@.1..P.",
    ".....@@/...o-o./......./.o--o.@",
    "P: a b c/1: wire",
    "A: a/B: b/C: c",
  )
}

test "the report's cuts are made and listed, before the warnings and the verdict" with scenarios {
  expect mended(sketch("P.P1.1P", "o-.-o-o", "P: a b c/1: wire")) == CommandResult {
    exit_code: 0,
    stdout: sketch("P.P...P", "o-.-o.o", "P: a b c"),
    stderr: "Took out wire 1, from row 2, column 4 to row 2, column 6, "
      + "to separate unused pin c from unused pin a and unused pin b.\n"
      + "Cut the copper at row 2, column 2, to separate unused pin a from unused pin b.\n"
      + "{symmetric}{passes}",
  }
}

test "a short that no single cut mends stays a fault" with scenarios {
  file = sketch("PP", "##", "P: a b")
  expect mended(file) == CommandResult {
    exit_code: 1,
    stdout: file,
    stderr: "{symmetric}1 short and 0 breaks. Don't etch yet.\n",
  }
}

test "a cut names the pin that was left out of its net" with scenarios {
  file = nightlight_fixed.utf8_lossy().replace("VCC: BAT.+ R1.1 R2.1", "VCC: BAT.+ R1.1")
  expect mended(file) == CommandResult {
    exit_code: 0,
    stdout: file.replace("...o-------o---+.", "...o.......o---+."),
    stderr: "Cut the copper at row 2, column 13, to separate VCC from unused pin R2.1.\n"
      + "Rubbed out the track from row 2, column 7 to row 2, column 13.\n{passes}",
  }
}

test "taking out a wire takes no copper" with scenarios {
  expect mended(sketch("P.1.1.P", "o--.--o", "P: a b/1: wire")).stdout
    == sketch("P.....P", "o--.--o", "P: a b")
}

test "a wire that's taken out says what that separates" with scenarios {
  said = mended(sketch("P.1.1.P", "o--.--o", "P: a b/1: wire", "A: a/B: b")).stderr
  expect said.lines()[0]
    == "Took out wire 1, from row 2, column 3 to row 2, column 5, to separate A from B."
}

test "the report cuts under the end of a wire that it has taken out" with scenarios {
  scenarios.run(main.main, autostart: false, files: [("board", wire_on_a_track())], () => {
    run = run_command("board")
    expect run.exit_code == 1 and run.stderr == ""
    expect run.stdout == """
      Seen from ABOVE, the parts side, with the copper showing through.

         1 2 3 4 5 6 7
      1  @ @ . . . . .
      2  . P!1%P!. . .   <- short 1
      3  . . . . . . .
      4  @ . 1%-!-!P!.   <- short 1

         ! follows the path of a short
         % follows a place to cut

      Short 1: A (a), B (b) and C (c) are joined.
        Take out wire 1,
          to separate C from A and B.
        Cut the copper at row 2, column 3 (file line 8, column 5),
          to separate A from B.

      1 short and 0 breaks. Don't etch yet.

      """
  })
}

test "a wire is taken out, and then the cell under its end is cut" with scenarios {
  expect mended(wire_on_a_track()) == CommandResult {
    exit_code: 0,
    stdout: file_of(
      "@@...../.P.P.../......./@....P.",
      ".....@@/...o.o./......./.o--o.@",
      "P: a b c",
      "A: a/B: b/C: c",
    ),
    stderr: "Took out wire 1, from row 2, column 3 to row 4, column 3, to separate C from A and B.\n"
      + "Cut the copper at row 2, column 3, to separate A from B.\n{passes}",
  }
}
