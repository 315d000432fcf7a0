// Splits a board file into its sections, and reads the lines of the two that are lists.

// Something in the file that keeps the board from being checked.
pub data Mistake { message: Text, line: Int? = none, column: Int? = none }

Mistake is Shown {
  fn text(self) -> Text {
    line = @line else return @message
    column = @column else return "line {line}: {@message}"
    "line {line}, column {column}: {@message}"
  }
}

// A line of the file without its comment. The first is number 1.
pub data Line { number: Int, text: Text }

pub data Sections { parts: List<Line>, copper: List<Line>, key: List<Line>, nets: List<Line> }

pub const headings: List<Text> = ["[parts]", "[copper]", "[key]", "[nets]"]

// Whether the line of the text that has this one's number begins with it, so that their columns
// agree.
pub spec fn Line.is_in(self, text: Str) -> Bool {
  text.lines().get(@number - 1) is some(whole) and whole.starts_with(@text)
}

// From the first row that has something drawn to the last, each line of the text is a row, in the
// same order, unless it's a comment in column 1. So no gap that was drawn is closed.
spec fn loses_no_row(rows: [Line], text: Str) -> Bool {
  are_in_order(rows) and every above in rows {
    every below in rows {
      if not above.text.is_blank() and not below.text.is_blank() {
        every number in above.number..below.number {
          (any row in rows { row.number == number })
            or (text.lines().get(number - 1) is some(whole) and whole.starts_with(";"))
        }
      }
    }
  }
}

spec fn are_in_order(lines: [Line]) -> Bool {
  every j in 0..lines.size {
    every i in 0..j { lines[i].number < lines[j].number }
  }
}

pub fn split(file: [u8]) -> Sections {
  claim if succeeds {
    file.utf8() is some(all)
      and every line in result.parts + result.copper { line.is_in(all.trim_prefix("\u{feff}")) }
  }

  claim if succeeds {
    file.utf8() is some(all)
      and loses_no_row(result.parts, all.trim_prefix("\u{feff}"))
      and loses_no_row(result.copper, all.trim_prefix("\u{feff}"))
  }

  marked = file.utf8() else fail Mistake { message: "the file isn't UTF-8 text" }
  text = marked.trim_prefix("\u{feff}")
  listed = lines_without_comments(text)
  var sections = Map<Text, List<Line>>()
  for at, line in listed {
    invariant every _, lines in sections {
      every kept in lines { kept.is_in(text) }
    }

    invariant every _, lines in sections { are_in_order(lines) and skip_only_comments(lines, text) }
    invariant if not sections.is_empty()
        and sections.value_at(sections.size - 1).last() is some(last) {
      at > 0 and last.number == listed[at - 1].number
    }

    content = line.text.trim()
    if headings.has(content) {
      if sections.has(content) {
        fail Mistake { message: "there's already a {content} section", line: line.number }
      }

      sections[content] = []
    } else if not sections.is_empty() {
      sections.value_at(sections.size - 1).push(line)
    } else if not content.is_empty() {
      fail Mistake { message: "expected a heading, such as [parts]", line: line.number }
    }
  }

  if headings.first_where(heading => not sections.has(heading)) is some(missing) {
    fail Mistake { message: "there's no {missing} section" }
  }

  parts = sections["[parts]"]
  copper = sections["[copper]"]
  doubts = [doubtful_comment(parts, text), doubtful_comment(copper, text)]
  if doubts.filter_map(line => line).min() is some(line) {
    advice = "Give a bare row a dot, or start the comment in column 1"
    fail Mistake { message: "is this a row or a comment? {advice}", line }
  }

  Sections { parts, copper, key: sections["[key]"], nets: sections["[nets]"] }
}

fn is_only_a_comment(whole: Str) -> Bool {
  (content, comment) = whole.cut(';')
  comment is not none and content.is_blank()
}

// Each line of the text that lies between two of these is one of them, or holds only a comment.
spec fn skip_only_comments(lines: [Line], text: Str) -> Bool {
  every above in lines {
    every below in lines {
      every number in above.number..below.number {
        (any line in lines { line.number == number })
          or (text.lines().get(number - 1) is some(whole) and is_only_a_comment(whole))
      }
    }
  }
}

// A line that holds only a comment is left out, so that it doesn't become a row of a drawing.
fn lines_without_comments(text: Str) -> List<Line> {
  claim every line in result { line.is_in(text) }
  claim are_in_order(result) and skip_only_comments(result, text)

  var lines = List<Line>()
  for index, whole in text.lines() {
    if is_only_a_comment(whole) { continue }
    lines.push(Line { number: index + 1, text: whole.cut(';').0.trim_end() })
  }

  lines
}

// The line of the first indented comment that has something drawn both above and below it. It may
// be meant as a bare row, and then leaving it out would close a gap.
fn doubtful_comment(rows: [Line], text: Str) -> Int? {
  proved require are_in_order(rows) and skip_only_comments(rows, text)
  claim if result is none { loses_no_row(rows, text) }

  top = try rows.find_where(row => not row.text.is_blank())
  bottom = try rows.find_last_where(row => not row.text.is_blank())
  lines = text.lines()
  for number in rows[top].number..rows[bottom].number {
    whole = lines[number - 1]
    if is_only_a_comment(whole) and not whole.starts_with(";") { return number }
  }

  none
}

// A line of [key] or [nets], such as "GND: J1.2 D1.k".
pub data Entry { line: Int, name: Text, words: List<Text> }

pub fn Entry.mistake(self, message: Str) -> Mistake { Mistake { message, line: @line } }

// `example` is shown for a line that isn't an entry.
pub fn entries(lines: [Line], example: Str) -> List<Entry> {
  lines.filter(line => not line.text.is_blank()).map(line => {
    if line.text.char_list().any(symbol => symbol != '\t' and symbol.is_unsafe_to_print()) {
      fail Mistake { message: "a name has a control character in it", line: line.number }
    }

    (name, rest) = line.text.cut(':')
    words = (rest else "").words().map(word => "{word}")
    if name.words().count() != 1 or words.is_empty() {
      fail Mistake { message: "expected a line such as \"{example}\"", line: line.number }
    }

    Entry { line: line.number, name: name.trim(), words }
  })
}
