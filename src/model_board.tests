// A small board as the models see it, and the file that a user might draw it in. It shares no code
// with the program.

pub const height = 5
pub const width = 6
pub const cell_count = height * width

// A row and a column as seen from above. The board begins at (0, 0), and margins lie around it.
pub type Spot = (Int, Int)

pub fn spot_of(cell: Int) -> Spot { (cell / width, cell % width) }

pub fn cell_of(spot: Spot) -> Int? {
  (row, column) = spot
  if 0 <= row < height and 0 <= column < width { row * width + column } else { none }
}

// Between two cells, in rows plus columns.
pub fn distance(a: Int, b: Int) -> Int {
  (a / width - b / width).abs() + (a % width - b % width).abs()
}

// Every spot of a run that's given by its ends and corners.
pub fn through(corners: [Spot]) -> List<Spot> {
  var at = corners[0], spots: List<Spot> = [at]
  for corner in corners {
    while at != corner {
      at = (at.0 + (corner.0 - at.0).sign(), at.1 + (corner.1 - at.1).sign())
      spots.push(at)
    }
  }

  spots
}

// Every pair of characters that join, from left to right and from top to bottom.
const pairs_across = "-- -o o- -+ +- -# #- -| |- ++ ## +# #+ o+ +o o# #o"
const pairs_down = "|| |o o| |+ +| |# #| |- -| ++ ## +# #+ o+ +o o# #o"

pub fn joins_across(left: Char, right: Char) -> Bool { pairs_across.contains("{left}{right}") }
pub fn joins_down(upper: Char, lower: Char) -> Bool { pairs_down.contains("{upper}{lower}") }

// How one side is drawn. A margin of -1 leaves a row or a column out, so that the other drawing
// reaches beyond this one.
pub data Sheet {
  is_from_below: Bool,
  top: Int,
  bottom: Int,
  left: Int,
  margin: Char,
  bare: Char,
  remark_row: Int,  // has a comment after it, and a line of comment above it
}

// Cells are numbered in reading order, as seen from above.
pub data Model {
  copper: List<Char>,
  holes: List<Int>,
  legs: List<Int>,      // their cells, in order
  letters: List<Char>,  // the letter of each leg
  nets: List<Int>,      // the net of each leg. Those from 3 up are unused pins.
  wires: List<(Int, Int)>,
  bodies: Map<Int, Char>,  // the pictures of parts and wires
  parts_sheet: Sheet,
  copper_sheet: Sheet,
  headings: List<Text>,
}

// The spots of each line of the drawing, in the order that they're written.
fn Sheet.rows(self) -> List<List<Spot>> {
  List.filled_by(@top + height + @bottom, down => {
    List.filled_by(@left + width, right => {
      (down - @top, if @is_from_below { @left + width - 1 - right } else { right - @left })
    })
  })
}

pub fn Sheet.has(self, cell: Int) -> Bool { @rows().any(row => row.has(spot_of(cell))) }

pub fn Model.is_soldered(self, cell: Int) -> Bool {
  @legs.has(cell) or @wires.any(((a, b)) => a == cell or b == cell)
}

// The letter or digit of the leg or the wire end in a cell.
pub fn Model.label(self, cell: Int) -> Char? {
  if @legs.find(cell) is some(leg) { return @letters[leg] }
  "01".char_list()[try @wires.find_where(((a, b)) => a == cell or b == cell)]
}

fn Model.symbol(self, sheet: Sheet, spot: Spot) -> Char {
  cell = cell_of(spot) else return sheet.margin
  if @holes.has(cell) { return '@' }
  if not sheet.is_from_below { return @label(cell) else @bodies.get(cell) else sheet.bare }
  if @copper[cell] == '.' { sheet.bare } else { @copper[cell] }
}

// The file's line and column for each spot of each drawing are noted as it's written.
pub data File {
  lines: List<Text> = [],
  in_parts: Map<Spot, (Int, Int)> = Map(),
  in_copper: Map<Spot, (Int, Int)> = Map(),
  inked: List<Spot> = [],  // where either drawing has anything but a space
}

pub fn Model.file(self) -> File {
  var file = File {}
  for heading in @headings {
    file.lines.push(heading)
    match heading {
      "[parts]" => file.draw(self, @parts_sheet)
      "[copper]" => file.draw(self, @copper_sheet)
      "[key]" => {
        for leg, letter in @letters { file.lines.push("{letter}: p{leg}") }
        for wire in 0..@wires.size { file.lines.push("{wire}: wire") }
      }
      else => for leg, net in @nets {
        if net < 3 { file.lines.push("N{net}: p{leg}") }
      }
    }
  }

  file
}

fn File.draw(edit self, model: Model, sheet: Sheet) {
  rows = sheet.rows()
  are_drawn = rows.map(spots => spots.any(spot => model.symbol(sheet, spot) != ' '))
  for down, spots in rows {
    has_remark = spots[0].0 == sheet.remark_row
    is_inside = are_drawn[..down].has(true) and are_drawn[down..].has(true)
    if has_remark {
      @lines.push(if is_inside { "; o-@-o" } else { "  ; o-@-o" })
    }

    var line = ""
    for right, spot in spots {
      symbol = model.symbol(sheet, spot)
      line.push_char(symbol)
      if symbol != ' ' { @inked.push(spot) }
      edit places = if sheet.is_from_below { @in_copper } else { @in_parts }
      places[spot] = (@lines.size + 1, right + 1)
    }

    @lines.push(if has_remark and not line.is_blank() { "{line}; o-@-o" } else { line })
  }
}

pub fn File.text(self) -> Text { @lines.join("\n") + "\n" }

// The spot that a report calls row 1, column 1.
pub fn File.corner(self) -> Spot {
  (@inked.map(spot => spot.0).sorted()[0], @inked.map(spot => spot.1).sorted()[0])
}

// The spots that some words of either output name as "row R, column C".
pub fn File.spots_named(self, words: Str) -> List<Spot> {
  (top, left) = @corner()
  words.split_text(" row ").list()[1..].map(place => {
    (before, after) = place.cut_text(", column ")
    row = before.to_int() else panic("a place has a row")
    column = leading_number(after else "") else panic("a place has a column")
    (top + row - 1, left + column - 1)
  })
}

// The number that some text begins with.
pub fn leading_number(text: Str) -> Int? { text[..text.skip(0, digits)].to_int() }

const digits = ascii_set("0123456789")

// The file, with one byte changed or taken out.
pub fn File.damaged(self, position: u16, byte: u8?) -> List<u8> {
  var bytes = @text().into_bytes()
  index = Int(position) % bytes.size
  if byte is some(new_byte) { bytes[index] = new_byte } else { bytes.remove(index) }
  bytes
}
