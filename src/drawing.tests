fn drawing_of(text: Str) -> Drawing { read([Line { number: 7, text }]) }

test "a column is a character, and a space is no cell" {
  expect drawing_of("é @.").cells.size == 3
  expect drawing_of("é @.").holes() == [Point { row: 0, column: 2 }]
}

test "a no-break space is a cell, but not a visible one" {
  drawing = drawing_of("\u{a0}.")
  expect drawing.cells.size == 2 and drawing.visible() == [Point { row: 0, column: 1 }]
}

test "characters that would shift the columns are refused" {
  expect drawing_of("@\t@") fails Mistake {
    message: "a tab isn't one column wide",
    line: 7,
    column: 2,
  }

  expect drawing_of("@板") fails Mistake { message: "U+677F isn't one column wide", .. }
  expect drawing_of("e\u{301}") fails Mistake { message: "U+0301 isn't one column wide", .. }
  expect drawing_of("\u{1b}") fails Mistake { message: "U+001B isn't one column wide", .. }
}
