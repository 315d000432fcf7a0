// Makes changes in a board's file, and leaves the rest of it byte for byte.
import ./board { Board }
import ./changes { Change }
import ./copper { Shape }
import ./drawing { Drawing, Point, bare }
import ./parts
import ./source
import ./source { Entry }

// `board` is what was read from the file.
pub fn apply(file: [u8], board: Board, changes: [Change]) -> Text {
  text = file.utf8() else panic("a file that was read is UTF-8")
  var edits = Edits { key: parts.key_entries(source.split(file).key) }
  for change in changes { edits.add(board, change) }

  written = text.split_inclusive('\n')
  var lines = written.map(line => "{line}")
  for number, cells in edits.cells { lines[number - 1] = redrawn(lines[number - 1], cells) }
  for number in edits.dropped { lines[number - 1] = "" }
  if not edits.entries.is_empty() {
    last = edits.key[edits.key.size - 1].line - 1
    lines[last] = followed_by(lines[last], edits.entries, ending_near(written, last))
  }

  lines.join("")
}

// Lines go by their numbers in the file, and columns count from 0.
type Edits {
  key: List<Entry>,  // the entries that are left
  cells: Map<Int, Map<Int, Char>> = Map(),
  dropped: List<Int> = [],
  entries: List<Text> = [],  // to add to [key]
}

fn Edits.add(edit self, board: Board, change: Change) {
  match change {
    :cut(at, _) => @draw_below(board, at, bare)
    :rub_out(cells) => for at in cells { @draw_below(board, at, bare) }
    :wire_out(wire, _) => {
      for end in wire.ends { @draw(board.above, end, bare) }
      entry =
        @key.find_where(entry => entry.name == "{wire.symbol}") else panic("a wire is in [key]")
      @dropped.push(@key.remove(entry).line)
    }
    :pad(_, at) => @draw_below(board, at, Shape.pad.symbol)
    :track(_, patches) => for patch in patches { @draw_below(board, patch.at, patch.shape.symbol) }
    :stub(_, patch) => @draw_below(board, patch.at, patch.shape.symbol)
    :wire(_, wire) => {
      for end in wire.ends { @draw(board.above, end, wire.symbol) }
      @entries.push("{wire.symbol}: wire")
    }
  }
}

fn Edits.draw_below(edit self, board: Board, at: Point, symbol: Char) {
  @draw(board.below, board.alignment.as_drawn(at), symbol)
}

fn Edits.draw(edit self, drawing: Drawing, point: Point, symbol: Char) {
  @cells.get_or_insert(drawing.line_numbers[point.row], Map())[point.column] = symbol
}

// A row that grows uses up the white space after it, and then pushes its comment along.
fn redrawn(line: Str, cells: Map<Int, Char>) -> Text {
  ending = ending_of(line)
  content = line[..line.size - ending.size]
  before_comment = content.cut(';').0
  drawn = before_comment.trim_end()
  padding = before_comment[drawn.size..]
  comment = content[before_comment.size..]

  var row = drawn.char_list()
  for column, symbol in cells {
    row.grow_to(column + 1, ' ')
    row[column] = symbol
  }

  growth = row.size - drawn.char_count()
  space = if growth <= padding.size {
    padding[growth..]
  } else if comment.is_empty() {
    ""
  } else {
    " "
  }

  "{Text.from_chars(row)}{space}{comment}{ending}"
}

// If the file ended at `line` with no line ending, it still ends with none.
fn followed_by(line: Str, more: [Text], ending: Str) -> Text {
  added = more.join(ending)
  if ending_of(line).is_empty() { "{line}{ending}{added}" } else { "{line}{added}{ending}" }
}

// How an entry's line ends. If it's the file's last and has no ending, the line above stands in for
// it, and there's always one, since a heading comes first. The lines have to be as the user wrote
// them, since one that's been dropped has no ending either.
fn ending_near(written: [Str], entry: Int) -> Str {
  own = ending_of(written[entry])
  if own.is_empty() { ending_of(written[entry - 1]) } else { own }
}

fn ending_of(line: Str) -> Str {
  if line.ends_with("\r\n") { "\r\n" } else if line.ends_with("\n") { "\n" } else { "" }
}
