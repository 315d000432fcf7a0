// Puts together the files of small boards for tests. The lines of each section are written on one
// line, with slashes between them.

// Each section is given as it's written, so `copper` is seen from below, and both drawings have
// their own mounting holes.
pub fn file_of(parts: Str, copper: Str, key: Str, nets: Str) -> Text {
  "[parts]/{parts}/[copper]/{copper}/[key]/{key}/[nets]/{nets}/".replace("/", "\n")
}

// Each drawing gets a mounting hole in a row of its own above the rest, so the rows have to be
// equally long. The file has no line ending after its nets.
pub fn sketch(parts: Str, copper: Str, key: Str, nets: Str = "") -> Text {
  margin = ".".repeat(parts.cut('/').0.size - 1)
  file_of("@{margin}/{parts}", "{margin}@/{copper}", key, nets).trim_suffix("\n")
}

// Both drawings are seen from above here, holes and all, and [key] and [nets] are worked out from
// `parts`. Each digit is a wire's end. Each letter of `nets` is a leg of the net of that name, and
// they're listed in that order. Each x is an unused pin.
pub fn lettered(parts: Str, copper: Str, nets: Str = "ABCD") -> Text {
  in_nets = nets.char_list().filter_map(letter => legs_entry(parts, letter))
  unused = legs_entry(parts, 'x') else ""
  wires =
    Set.of(parts.char_list().filter(symbol => symbol.is_digit())).map(digit => "{digit}: wire")
  file_of(parts, mirrored(copper), (in_nets + [unused] + wires).join("/"), in_nets.join("/"))
}

// Such as "A: A0 A1", which serves for both [key] and [nets].
fn legs_entry(parts: Str, letter: Char) -> Text? {
  legs = List.filled_by(parts.count("{letter}"), leg => "{letter}{leg}")
  if legs.is_empty() { none } else { "{letter}: {legs.join(" ")}" }
}

fn mirrored(drawing: Str) -> Text {
  rows = drawing.split('/').list()
  width = rows.map(row => row.char_count()).max() else panic("there's always a row")
  rows.map(row => Text.from_chars(row.pad_end(width).char_list().reversed())).join("/")
}

// A drawing, with other characters in some cells. Each of those is given by its row and its column.
pub fn overdrawn(drawing: Str, cells: [(Int, Int, Char)]) -> Text {
  var rows = drawing.split('/').map(row => row.char_list())
  for (row, column, symbol) in cells { rows[row][column] = symbol }
  rows.map(symbols => Text.from_chars(symbols)).join("/")
}
