// Runs the real main with --mend, on a simulated machine, for mend.tests and its neighbors.
import server/scenarios { CommandResult, read_file, run_command }
import ./main
import ./sketch { file_of }

pub const passes = "No shorts and no breaks. The board matches its nets.\n"

pub const symmetric = "Warning: the mounting holes are symmetric, so they can't confirm that [copper] is drawn from below,\n  with the board turned over from left to right.\n"

// Also expects that mending the result changes nothing, and that its report has the same verdict.
pub fn mended(file: Str, options: Str = "") -> CommandResult {
  var run = CommandResult { exit_code: 0 }
  scenarios.run(main.main, autostart: false, files: [("board", "{file}")], () => {
    run = run_command("--mend {options} board")
    expect read_file("board") == file
    if run.exit_code > 1 { return }

    again = run_command("--mend", input: run.stdout)
    expect again.stdout == run.stdout and run.stderr.ends_with(again.stderr)
    checked = run_command("", input: run.stdout)
    expect checked.exit_code == run.exit_code
    expect checked.stdout.replace("\n\n", "\n").ends_with(again.stderr)
  })

  run
}

// Expects that the board passes once its copper is `after`, and returns what was said.
pub fn expect_copper(parts: Str, before: Str, after: Str, key: Str, nets: Str) -> Text {
  run = mended(file_of(parts, before, key, nets))
  expect run.stdout == file_of(parts, after, key, nets) and run.exit_code == 0
  run.stderr
}
