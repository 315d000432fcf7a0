fn mistake_in(file: [u8]) -> Text {
  _ = split(file) catch mistake { return mistake.text() }
  "no mistake"
}

test "sections come in any order, and keep their line numbers, blank lines and indents" {
  sections = split("[nets]\nA: x\n[key]\n[copper]\n @\n\no\n [parts] \n@")
  expect sections.nets == [Line { number: 2, text: "A: x" }]
  expect sections.key.is_empty()
  expect sections.copper.map(line => line.text) == [" @", "", "o"]
  expect sections.parts == [Line { number: 9, text: "@" }]
}

test "a comment isn't part of a drawing, and takes up no row" {
  sections = split("; title\n[parts] ; above\n@. ; a hole\n; aside\n..\n[copper]\n[key]\n[nets]")
  expect sections.parts == [Line { number: 3, text: "@." }, Line { number: 5, text: ".." }]
}

test "any white space indents a comment, and none is something drawn" {
  space = each("\t", "\u{a0}", "\u{3000}", "\u{200b}")
  lists = "[copper]\r\n[key]\r\n[nets]"
  expect mistake_in("[parts]\r\n@\r\n{space};\r\n.\r\n{lists}").starts_with("line 3: is this a row")
  expect mistake_in("[parts]\r\n@\r\n ;\r\n{space}\r\n{lists}") == "no mistake"
}

table Kind     | text: Str {
  drawn        | " ."
  remarked     | ".  ; aside"
  blank        | "  "
  in_column_1  | "; aside"
  indented     | " ; aside"
  next_drawing | "[parts]"
}

// Every list of that many kinds of line.
fn every_order(size: Int) -> List<List<Kind>> {
  if size == 0 { return [[]] }
  every_order(size - 1).flat_map(kinds => Kind.all.map(kind => kinds + [kind]))
}

// Whether the lines have something drawn before they reach another drawing.
fn reaches_something_drawn(kinds: [Kind]) -> Bool {
  kinds.first_where(kind => kind is :drawn | :remarked | :next_drawing) is some(:drawn | :remarked)
}

test "in every two small drawings, a row is kept or the first comment in doubt is refused" {
  for kinds in every_order(each(1..=7)) {
    if kinds.count(kind => kind == :next_drawing) != 1 { continue }
    file = "[copper]\n{kinds.map(kind => kind.text).join("\n")}\n[key]\n[nets]"
    places = List.filled_by(kinds.size, at => at)
    in_doubt = places.first_where(at => {
      kinds[at] == :indented
        and reaches_something_drawn(kinds[..at].reversed())
        and reaches_something_drawn(kinds[at..])
    })

    if in_doubt is some(at) {
      expect mistake_in(file).starts_with("line {at + 2}: is this a row or a comment?")
    } else {
      sections = split(file)
      expect (sections.copper + sections.parts).map(row => row.number - 2)
        == places.filter(at => kinds[at] is :drawn | :remarked | :blank)
    }
  }
}

test "a file from Windows reads the same" {
  expect split("\u{feff}[parts]\r\n@\r\n[copper]\r\n[key]\r\n[nets]\r\n")
    == split("[parts]\n@\n[copper]\n[key]\n[nets]\n")
}

test "mistakes in the sections" {
  expect mistake_in("") == "there's no [parts] section"
  expect mistake_in("[parts]\n[coper]\n[key]\n[nets]") == "there's no [copper] section"
  expect mistake_in("\n@..@\n[parts]") == "line 2: expected a heading, such as [parts]"
  expect mistake_in("[key]\n[key]") == "line 2: there's already a [key] section"
  expect mistake_in([0xff]) == "the file isn't UTF-8 text"
}

fn entries_in(text: Str) -> List<Entry> { entries([Line { number: 3, text }], "A: b") }

test "an entry is a name, a colon and some words" {
  expect entries_in(" +5V :a\tb ") == [Entry { line: 3, name: "+5V", words: ["a", "b"] }]
  expect entries_in("").is_empty()
  expect entries_in(each("A b", "A:", ": b", "A B: c")) fails Mistake {
    message: "expected a line such as \"A: b\"",
    line: 3,
    ..,
  }

  expect entries_in("A: \u{1b}[2J") fails Mistake {
    message: "a name has a control character in it",
    ..,
  }
}
