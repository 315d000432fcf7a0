// --mend as a whole. The tests of each kind of change are in mend_cuts.tests, mend_rubbing.tests,
// mend_copper.tests and mend_wires.tests, and those on random boards are in mend_model.tests.
import server/scenarios { CommandResult, start_command }
import ./main
import ./mend_command { mended, passes }
import ./sketch { file_of, sketch }

const nightlight: [u8] = embed "../examples/nightlight.txt"
const nightlight_mended: [u8] = embed "../examples/nightlight-mended.txt"

test "the README's example gets a cut and a track" with scenarios {
  expect mended(nightlight.utf8_lossy()) == CommandResult {
    exit_code: 0,
    stdout: nightlight_mended.utf8_lossy(),
    stderr: "Cut the copper at row 3, column 6, to separate VCC from SENSE.\n"
      + "Laid a track for CATHODE from row 6, column 12 to row 7, column 12.\n{passes}",
  }
}

test "a board that passes comes back unchanged, whatever the side" with scenarios {
  file = "; a good board\n[nets]\nSIG:  J.1   J.2  \n\n[key]\nA: J.1 J.2 ; a socket\n"
    + "[copper]\n      @@   \n  o--o @\n[parts]\n@@\n@ A==A   ; no newline at the end"
  expect mended(file, "--side below")
    == CommandResult { exit_code: 0, stdout: file, stderr: passes }
}

test "line endings are kept, and a comment moves out of the way of a pad and a track"
    with scenarios {
  parts = "@@/@  A 1 A/     :/   B 1   B//   C   C"
  copper = "        @@/  o-o-o  @//o---o-o//  o ; C.1 has no pad"
  key = "A: A.1 A.2/1: wire ; a slip/B: B.1 B.2/C: C.1 C.2"
  file = file_of(parts, copper, key, "X: A.1 A.2/Y: B.1 B.2/Z: C.1 C.2").replace("\n", "\r\n")
  run = mended(file)
  expect run.exit_code == 0 and run.stderr.ends_with(passes)
  expect run.stdout
    == file.replace(" 1 ", " . ").replace("1: wire ; a slip\r\n", "").replace("o ;", "o---o ;")
}

test "bad input is refused as it is without --mend" with scenarios {
  expect mended(sketch("P.Q", "o-o", "P: a"))
    == CommandResult { exit_code: 2, stderr: "boardcheck: line 3, column 3: Q isn't in [key]\n" }
}

test "a reader that goes away ends the mending with 141" with scenarios {
  scenarios.run(main.main, autostart: false, files: [("board", sketch("P", "o", "P: a"))], () => {
    process = start_command("--mend board")
    process.close_output()
    expect process.wait_for_exit(1m) == 141
  })
}
