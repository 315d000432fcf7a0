// The wires that --mend adds, and the last places that it keeps for them.
import server/scenarios { CommandResult }
import ./mend_command { expect_copper, mended, passes, symmetric }
import ./sketch { file_of, lettered, sketch }

// The row of [parts] after mending a board of one row, where x is an unused pin.
fn wired(parts: Str, copper: Str) -> Text {
  mended(sketch(parts, copper, "A: a b/x: c", "N: a b")).stdout.lines()[2]
}

// The letters and digits before `symbol` are taken by unused pins, in the top row of [parts]. Below
// that is a row of legs, which no track can pass.
fn with_key_up_to(symbol: Str, parts: Str, copper: Str, more_key: Str) -> Text {
  used = "123456789ABCDEFGHIJKLMNOPQRSTUVWXYZabcdefghijklmnopqrstuvwxyz!".cut_text(symbol).0
  key = used.char_list().map(letter => "{letter}: {letter}").join("/")
  file_of(
    "@{used}/ΣΣΣΣΣ/{parts}",
    "    @//{copper}",
    "{key}/Ω: Ω1 Ω2/Σ: Σ1 Σ2 Σ3 Σ4 Σ5/{more_key}",
    "N: Ω1 Ω2",
  )
}

// Each letter of `parts` is a leg on a pad. A and B are nets, in the order given, and x is unused.
fn pads_only(parts: Str, order: Str) -> Text {
  lettered(parts, parts.replace("A", "o").replace("B", "o").replace("x", "o"), nets: order)
}

// The nets that were given something, in order.
fn nets_mended(parts: Str, order: Str) -> Text {
  var names = mended(pads_only(parts, order)).stderr
    .lines()
    .filter_map(line => { (try line.cut_text(" for ").1).first_bytes(1) })

  names.dedup()
  names.join("")
}

test "a net that no track can join gets a wire, on a cell of track from each pad" with scenarios {
  key = "1: R1.1 R1.2  ; not a wire/A: J.1 J.2"
  nets = "DOWN: R1.1 R1.2/ACROSS: J.1 J.2"
  run = mended(
    file_of(
      "@@...1.../........./..A.....A/........./@....1...",
      "...o...@@/........./o.....o../........./...o....@",
      "{key}/; the end of the key/",
      nets,
    )
  )

  expect run.exit_code == 0
  expect run.stdout == file_of(
    "@@...1.../........./..A2...2A/........./@....1...",
    "...o...@@/...|...../o-.|.-o../...|...../...o....@",
    "{key}/2: wire/; the end of the key/",
    nets,
  )

  expect run.stderr.lines() == [
    "Laid a track for DOWN from row 2, column 6 to row 4, column 6.",
    "Laid a cell of track for ACROSS at row 3, column 4, for a wire to end on.",
    "Laid a cell of track for ACROSS at row 3, column 8, for a wire to end on.",
    "Added wire 2 for ACROSS, from row 3, column 4 to row 3, column 8.",
    passes.trim_end(),
  ]
}

test "a wire whose pieces have room for its ends is the only change" with scenarios {
  expect mended(sketch("A.=.x...A", "o--.o.--o", "A: a b/x: c", "N: a b")) == CommandResult {
    exit_code: 0,
    stdout: sketch("A1=.x.1.A", "o--.o.--o", "A: a b/x: c/1: wire", "N: a b"),
    stderr: "Added wire 1 for N, from row 2, column 2 to row 2, column 7.\n{symmetric}{passes}",
  }
}

test "a wire's ends are clear of parts if they can be, and then as near as they can be"
    with scenarios {
  expect wired("A...x...A", "o--.o.--o") == "A.1.x.1.A"
  expect wired("A.=.x...A", "o--.o.--o") == "A1=.x.1.A"
  expect wired("A==.x...A", "o--.o.--o") == "A=1.x.1.A"
}

test "a wire's end stays within the parts' drawing, which white space doesn't widen"
    with scenarios {
  parts = "\u{a0}/ ; an indented comment/  A.x.A/@....."
  run = mended(file_of(parts, "|.|.|../o.o.o../..|...@", "A: a b/x: c", "N: a b"))
  expect run.stdout.starts_with("[parts]\n\u{a0}\n ; an indented comment\n  A.x.A\n@.1...1\n")
}

test "wires are named by the first letter or digit that's free, until none is" with scenarios {
  (symbol, row) =
    each(("9", "Ω9Σ9Ω"), ("A", "ΩAΣAΩ"), ("a", "ΩaΣaΩ"), ("z", "ΩzΣzΩ"), ("!", "Ω.Σ.Ω"))
  run = mended(with_key_up_to(symbol, "Ω.Σ.Ω", "o#.#o", "Σ: Σ6"))
  expect run.stdout.lines()[3] == row
}

test "a wire's end doesn't turn a row into a heading" with scenarios {
  file = with_key_up_to(
    "y",
    "[ke.]/ΩΣΣΩΣ/.ΣΣΣΣ",
    ".|.../.o..o/....|",
    "k: k2/e: e2/Σ: Σ6 Σ7 Σ8 Σ9 Σa Σb Σc",
  )
  expect mended(file).stdout == file
  expect mended(file.replace("[ke.]", "(ke.)")).stdout.contains("(key)")
}

test "cells that were laid for a wire's ends, and join by themselves, are a track with no wire"
    with scenarios {
  said = expect_copper("@..P/..P./P..P", "o..@/.o../o..o", "o..@/.o../o|-o", "P: a b c d", "N: b c")
  expect said == "Laid a track for N from row 3, column 3 to row 3, column 2.\n{symmetric}{passes}"
}

test "a track may lead on from such cells, in place of another wire" with scenarios {
  _ = expect_copper(
    "@.xxx/A.A../....x/.xxA.",
    "ooo.@/..o.o/o..../.ooo.",
    "ooo.@/.-o.o/o|--+/.ooo.",
    "A: a b c/x: 1 2 3 4 5 6",
    "N: a b c",
  )
}

test "a wire stays if it's only the cell for a later wire that joins its ends" with scenarios {
  key = "A: a b c/x: 1 2 3 4 5"
  expect mended(file_of("@..Ax/xAxAx/....x", "oo..@/ooooo/o....", key, "N: a b c")).stdout
    == file_of("@.2Ax/xAxAx/.121x", "oo-.@/ooooo/o|-|.", "{key}/1: wire/2: wire", "N: a b c")
}

test "a track doesn't take the last place for a later net's wire" with scenarios {
  key = "x: U.1 U.2 U.3 U.4/A: J.1 J.2/B: K.1 K.2"
  nets = "FIRST: J.1 J.2/SECOND: K.1 K.2"
  run = mended(
    file_of(
      "@@..xBx..../....A.A..../....x.x..../@....B.....",
      "....ooo..@@/....o.o..../....o.o..../.....o....@",
      key,
      nets,
    )
  )

  expect run.exit_code == 0 and run.stderr.ends_with(passes)
  expect run.stdout == file_of(
    "@@..xBx..../...1A.A1.../....x.x..../@....B.....",
    "....ooo..@@/...-o|o-.../....o|o..../.....o....@",
    "{key}/1: wire",
    nets,
  )
}

test "two nets that each need the other's last place both stay faults" with scenarios {
  file = pads_only("@.xAx/.xB.B/..xAx", each("AB", "BA"))
  expect mended(file) == CommandResult {
    exit_code: 1,
    stdout: file,
    stderr: "{symmetric}0 shorts and 2 breaks. Don't etch yet.\n",
  }
}

test "a net whose turn has passed keeps its last place only if a wire could join it"
    with scenarios {
  expect nets_mended("@.xAx.x/.xB.BxA/..x.xxx/...x...", "AB") == "B"
  expect nets_mended("@.xAx.x/.xB.BxA/..x.xxx/...x...", "BA") == ""
}

test "a net that was held back gets another turn, once the other is joined" with scenarios {
  said = expect_copper(
    "@//P....P./P....../.PPP.P.",
    "      @//.o....-/..-#.../.|.ooo|",
    "      @//.o-+---/..-#.+o/.|.ooo|",
    "P: a b c d e f g",
    "FIRST: a b f/SECOND: c d",
  )

  expect said.lines()[2..4] == [
    "Laid a track for SECOND at row 4, column 2.",
    "Laid a track for FIRST from row 3, column 2 to row 3, column 3.",
  ]
}
