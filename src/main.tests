// These tests run the real main on a simulated machine.
import server/scenarios { CommandResult, run_command, start_command }
import ./sketch { file_of, sketch }

fn good_board() -> Text { sketch("P.P.", ".o-o", "P: a b", "GND: a b") }

fn with_tool(scene: fn()) {
  scenarios.run(main, autostart: false, files: [("good", good_board())], scene)
}

const nightlight: [u8] = embed "../examples/nightlight.txt"
const nightlight_report: [u8] = embed "../examples/nightlight.out"
const nightlight_fixed: [u8] = embed "../examples/nightlight-fixed.txt"

test "the README's example, before and after its suggested changes" with scenarios {
  with_tool(() => {
    expect run_command("", input: nightlight)
      == CommandResult { exit_code: 1, stdout: nightlight_report.utf8_lossy() }
    expect run_command("", input: nightlight_fixed).exit_code == 0
  })
}

test "a good board exits with 0, from a file or from standard input" with scenarios {
  with_tool(() => {
    from_file = run_command("good")
    expect from_file.exit_code == 0 and from_file.stderr == ""
    expect from_file.stdout.ends_with("No shorts and no breaks. The board matches its nets.\n")
    expect run_command("", input: good_board()) == from_file
    expect run_command("-", input: good_board()) == from_file
  })
}

test "the report begins with the side that it shows" with scenarios {
  with_tool(() => {
    expect run_command("good").stdout.starts_with("Seen from ABOVE")
    expect run_command("good --side below").stdout.starts_with("Seen from BELOW")
    expect run_command("good --side left").exit_code == 2
  })
}

// K's track runs between J's two pins.
fn crossed(parts_row: Str, key: Str) -> Text {
  parts = "@@...../.A.B.A./{parts_row}/@..B..."
  file_of(parts, ".....@@/.o.o.o./.|.|.|./...o..@", key, "SIG: J.1 J.2/GND: K.1 K.2")
}

const crossed_key = "A: J.1 J.2/B: K.1 K.2"

test "from below, a bridge has the same row and column numbers as from above" with scenarios {
  with_tool(() => {
    run = run_command("--side below", input: crossed(".......", crossed_key))
    expect run.exit_code == 1 and run.stderr == ""
    expect run.stdout == """
      Seen from BELOW, the copper side, with the legs showing through.

         7 6 5 4 3 2 1
      1  . . . . . @ @
      2  . A?. B . A?.   <- break 1
      3  . |*. | . |*.   <- break 1
      4  . . . B . . @

         ? follows a pin of a broken net
         * follows an end of a new bridge

      Break 1: SIG is in 2 pieces, (J.1) and (J.2).
        Add a wire bridge from row 3, column 2 (file line 4, column 2)
          to row 3, column 6 (file line 4, column 6).

      0 shorts and 1 break. Don't etch yet.

      """
  })
}

test "a board passes once that bridge is drawn, across another net's track" with scenarios {
  with_tool(() => {
    expect run_command("-", input: crossed(".1---1.", "{crossed_key}/1: wire")) == pass([
      "   1 2 3 4 5 6 7",
      "1  @ @ . . . . .",
      "2  . A . B . A .",
      "3  . 1 : | : 1 .",
      "4  @ . . B . . .",
    ])
  })
}

test "a report with nothing to suggest says why, for each fault" with scenarios {
  file =
    file_of("@@....../.P.PP.P./@.......", "......@@/...##.o./.......@", "P: a b c d", "VCC: a b d")
  with_tool(() => {
    run = run_command("", input: file)
    expect run.exit_code == 1 and run.stderr == ""
    expect run.stdout == """
      Seen from ABOVE, the parts side, with the copper showing through.

         1 2 3 4 5 6 7 8
      1  @ @ . . . . . .
      2  . P?. P!P!. P?.   <- short 1, break 1
      3  @ . . . . . . .

         ? follows a pin of a broken net
         ! follows the path of a short

      Short 1: VCC (b) and unused pin c are joined.
        No single safe cut separates VCC and unused pin c. Redraw the copper there.

      Break 1: VCC is in 3 pieces, (a), (b) and (d).
        (b) is in a short. Mend that first, and check again.
        (d) has no copper under it. Draw a pad there, and check again.

      Warning: d has no copper under it, at row 2, column 7.

      1 short and 1 break. Don't etch yet.

      """
  })
}

test "copper that's drawn from above is refused" with scenarios {
  file = crossed(".......", crossed_key).replace(".....@@", "@@.....").replace("...o..@", "@..o...")
  with_tool(() => {
    expect run_command("", input: file) == refusal(
      "the mounting holes don't line up: it looks as if [copper] is drawn from above, "
        + "and it has to be drawn from below"
    )
  })
}

test "a key that names too many pins is refused, with or without --mend" with scenarios {
  with_tool(() => {
    expect run_command(each("", "--mend"), input: crossed(".......", "A: J.1 J.2 J.3/B: K.1 K.2"))
      == refusal("line 12: [key] names 3 pins, but A is drawn 2 times in [parts]")
  })
}

test "a short or a break exits with 1" with scenarios {
  with_tool(() => {
    expect run_command("", input: sketch("P.P", "o-o", "P: a b")).exit_code == 1
    expect run_command("", input: sketch("P.P", "o.o", "P: a b", "GND: a b")).exit_code == 1
  })
}

test "a board that can't be checked exits with 2, and gets no report" with scenarios {
  with_tool(() => {
    expect run_command("x")
      == CommandResult { exit_code: 2, stderr: "boardcheck: \"x\": no such file or folder\n" }
    expect run_command("", input: sketch("P.Q", "o-o", "P: a"))
      == CommandResult { exit_code: 2, stderr: "boardcheck: line 3, column 3: Q isn't in [key]\n" }
  })
}

test "a reader that goes away ends the tool with 141" with scenarios {
  with_tool(() => {
    process = start_command("good")
    process.close_output()
    expect process.wait_for_exit(1m) == 141
  })
}

test "a net is still broken if one of its lines has a no-break space" with scenarios {
  with_tool(() => {
    file = sketch("P.PP.P", "o-oo-o", "P: a b c d", "GND : a b/GND\u{a0}: c d")
    expect run_command("", input: file).exit_code == 1
  })
}

// A track with a gap of one row, which is drawn as `gap` on both sides.
fn board_with_gap(gap: Str, nets: Str) -> Text {
  file_of("@@../@.A./..|./{gap}/..|./..A.", "..@@/.o.@/.|../{gap}/.|../.o..", "A: P.1 P.2", nets)
}

fn refusal(message: Str) -> CommandResult {
  CommandResult { exit_code: 2, stderr: "boardcheck: {message}\n" }
}

const row_or_comment =
  "is this a row or a comment? Give a bare row a dot, or start the comment in column 1"

test "a row of spaces with a comment is refused, and its gap isn't closed" with scenarios {
  with_tool(() => {
    file = board_with_gap("      ; the track is still to be drawn", "SIG: P.1 P.2")
    expect run_command("", input: file) == refusal("line 5: {row_or_comment}")
  })
}

// The report of a good board, around the lines of its picture.
fn pass(picture: [Str]) -> CommandResult {
  heading = "Seen from ABOVE, the parts side, with the copper showing through."
  verdict = "No shorts and no breaks. The board matches its nets."
  CommandResult { exit_code: 0, stdout: "{heading}\n\n{picture.join("\n")}\n\n{verdict}\n" }
}

test "a bare row with a dot and a comment keeps its gap" with scenarios {
  with_tool(() => {
    file = board_with_gap(".     ; this gap is meant", "IN: P.1/OUT: P.2")
    expect run_command("", input: file) == pass([
      "   1 2 3 4",
      "1  @ @ . .",
      "2  @ . A .",
      "3  . . | .",
      "4  . . . .",
      "5  . . | .",
      "6  . . A .",
    ])
  })
}

test "an indented comment is refused after a blank line and another comment" with scenarios {
  with_tool(() => {
    parts = "[parts]\n@@..\n@.A.\n....\n....\n..A.\n"
    comments = "\n; one comment in column 1\n ; and one that isn't\n"
    file =
      "{parts}[copper]\n..@@\n.o.@\n.|..\n{comments}.o..\n[key]\nA: P.1 P.2\n[nets]\nSIG: P.1 P.2\n"
    expect run_command("", input: file) == refusal("line 13: {row_or_comment}")
  })
}

test "every other kind of comment is accepted, and takes up no row" with scenarios {
  file = """
      ; before any section
    [parts]
       ; before the first drawn line
    @@..
    @.A.  ; after something drawn
    ; in column 1, so not a row
    ..|.
    ..A.
       ; after the last drawn line

    [copper]

       ; before the first drawn line
    ..@@
    .o.@
    .|..
    ; in column 1, so not a row
    .o..
       ; after the last drawn line
    [key]
    A: P.1
       ; in a list
    A: P.2
    [nets]
    SIG: P.1
       ; in a list
    SIG: P.2

    """
  with_tool(() => {
    expect run_command("", input: file)
      == pass(["   1 2 3 4", "1  @ @ . .", "2  @ . A .", "3  . . | .", "4  . . A ."])
  })
}

// Two parts, whose pins are J.1, J.2, K.1 and K.2. [nets] is on line 10.
fn two_parts(copper: Str, nets: Str) -> Text {
  file_of("@@......./@A.A.B.B.", ".......@@/{copper}", "A: J.1 J.2/B: K.1 K.2", nets)
}

const spell_alike = "Spell them alike, or rename one"

test "GND and Gnd are refused, whether they're apart or joined" with scenarios {
  file = two_parts(each(".o-o.o-o@", ".o-o-o-o@"), "GND: J.1 J.2/Gnd: K.1 K.2")
  with_tool(() => {
    expect run_command("", input: file)
      == refusal("line 12: Gnd differs only in case from GND on line 11. {spell_alike}")
  })
}

test "a slip of case is refused in an accented name, some lines later" with scenarios {
  file = two_parts(".o-o.o-o@", "ENTRÉE: J.1/ENTRÉE: J.2/OUT: K.1/entrée: K.2")
  with_tool(() => {
    expect run_command("", input: file)
      == refusal("line 14: entrée differs only in case from ENTRÉE on line 11. {spell_alike}")
  })
}

test "an accent tells two nets apart, and case tells pins and the key's letters apart"
    with scenarios {
  drawings = "[parts]\n@@.......\n@A.A.a.a.\n[copper]\n.......@@\n.o-o.o-o@\n"
  lists = "[key]\nA: Q.b Q.c\na: Q.B Q.C\n[nets]\nENTREE: Q.b Q.c\nENTRÉE: Q.B\nENTRÉE: Q.C\n"
  with_tool(() => {
    expect run_command("", input: drawings + lists)
      == pass(["   1 2 3 4 5 6 7 8 9", "1  @ @ . . . . . . .", "2  @ A---A . a---a ."])
  })
}
