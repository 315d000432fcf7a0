// The examples in README.md run as they're shown.
import server/scenarios { run_command }
import ./main

const readme: [u8] = embed "../README.md"
const nightlight: [u8] = embed "../examples/nightlight.txt"

// Whether README.md has the text as an indented block.
fn is_shown(text: Str) -> Bool {
  block = text.lines().map(line => "    {line}".trim_end() + "\n").join("")
  readme.contains("\n\n{block}\n")
}

test "README.md shows the example board, its report and its mending as they are" with scenarios {
  file = nightlight.utf8_lossy()
  expect is_shown(file)
  scenarios.run(main.main, autostart: false, files: [("board", file)], () => {
    expect is_shown("$ tmp/main examples/nightlight.txt\n{run_command("board").stdout}")
    said = run_command("--mend board").stderr
    expect is_shown("$ tmp/main --mend examples/nightlight.txt > mended.txt\n{said}")
  })
}
