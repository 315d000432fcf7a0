// Random boards, and the files that a user might draw them in. It shares no code with the program.
import random

pub const height = 5
pub const width = 6
pub const cell_count = height * width

// A row and a column as seen from above. The board begins at (0, 0), and margins lie around it.
pub type Spot = (Int, Int)

pub fn spot_of(cell: Int) -> Spot { (cell / width, cell % width) }

pub fn cell_of(spot: Spot) -> Int? {
  (row, column) = spot
  if 0 <= row < height and 0 <= column < width { row * width + column } else { none }
}

// How one side is drawn. A margin of -1 leaves a row or a column out, so that the other drawing
// reaches beyond this one.
pub data Sheet {
  is_from_below: Bool,
  top: Int,
  bottom: Int,
  left: Int,
  margin: Char,
  bare: Char,
  remark_row: Int,  // has a comment after it, and a line of comment above it
}

// Cells are numbered in reading order, as seen from above.
pub data Model {
  copper: List<Char>,
  holes: List<Int>,
  legs: List<Int>,      // their cells, in order
  letters: List<Char>,  // the letter of each leg
  nets: List<Int>,      // the net of each leg. Those from 3 up are unused pins.
  wires: List<(Int, Int)>,
  bodies: Map<Int, Char>,  // the pictures of parts and wires
  parts_sheet: Sheet,
  copper_sheet: Sheet,
  headings: List<Text>,
}

pub fn random_model(seed: u64) -> Model {
  var rng = random.new(seed)
  parts_sheet = random_sheet(edit rng, is_from_below: false)
  copper_sheet = random_sheet(edit rng, is_from_below: true)
  var cells = List.filled_by(cell_count, cell => cell).filter(cell => parts_sheet.has(cell))
  rng.shuffle(edit cells)
  holes = copy cells.filter(cell => copper_sheet.has(cell))[..1 + rng.below(3)]
  cells.retain(cell => not holes.has(cell))
  wires = List.filled_by(rng.below(3), wire => (cells[2 * wire], cells[2 * wire + 1]))
  legs = cells[4..6 + rng.below(5)].sorted()

  shapes = ("#+o--||" + ".".repeat(1 + rng.below(6))).char_list()
  copper = List.filled_by(cell_count, cell => {
    if holes.has(cell) or not copper_sheet.has(cell) { return '.' }
    if legs.has(cell) and rng.below(3) > 0 { 'o' } else { shapes[rng.below(shapes.size)] }
  })

  var bodies = Map<Int, Char>()
  for (a, b) in wires + [(legs[0], legs[1])] {
    line = one_of(edit rng, "-|+#=─")
    for cell in cells {
      if is_between(cell, a, b) and not legs.has(cell) { bodies[cell] = line }
    }
  }

  bodies.retain((cell, _) => not wires.any(((a, b)) => a == cell or b == cell))
  var headings: List<Text> = ["[parts]", "[copper]", "[key]", "[nets]"]
  rng.shuffle(edit headings)
  letters = legs.map(_ => one_of(edit rng, "PQΩ"))
  nets = List.filled_by(legs.size, leg => if rng.below(6) == 0 { 3 + leg } else { rng.below(3) })
  Model { copper, holes, legs, letters, nets, wires, bodies, parts_sheet, copper_sheet, headings }
}

fn random_sheet(edit rng: random.Rng, is_from_below: Bool) -> Sheet {
  Sheet {
    is_from_below,
    top: rng.below(5) - 1,
    bottom: rng.below(4) - 1,
    left: rng.below(6) - 1,
    margin: one_of(edit rng, ". "),
    bare: one_of(edit rng, ". "),
    remark_row: rng.below(height),
  }
}

fn one_of(edit rng: random.Rng, symbols: Str) -> Char {
  symbols.char_list()[rng.below(symbols.char_count())]
}

// Whether the cell is on a line that runs along the row of `a`, and then along the column of `b`.
fn is_between(cell: Int, a: Int, b: Int) -> Bool {
  (row, column) = spot_of(cell)
  (a_row, a_column) = spot_of(a)
  (b_row, b_column) = spot_of(b)
  (row == a_row and (column - a_column) * (column - b_column) <= 0)
    or (column == b_column and (row - a_row) * (row - b_row) <= 0)
}

// The spots of each line of the drawing, in the order that they're written.
fn Sheet.rows(self) -> List<List<Spot>> {
  List.filled_by(@top + height + @bottom, down => {
    List.filled_by(@left + width, right => {
      (down - @top, if @is_from_below { @left + width - 1 - right } else { right - @left })
    })
  })
}

fn Sheet.has(self, cell: Int) -> Bool { @rows().any(row => row.has(spot_of(cell))) }

pub fn Model.is_soldered(self, cell: Int) -> Bool {
  @legs.has(cell) or @wires.any(((a, b)) => a == cell or b == cell)
}

// The letter or digit of the leg or the wire end in a cell.
pub fn Model.label(self, cell: Int) -> Char? {
  if @legs.find(cell) is some(leg) { return @letters[leg] }
  "01".char_list()[try @wires.find_where(((a, b)) => a == cell or b == cell)]
}

fn Model.symbol(self, sheet: Sheet, spot: Spot) -> Char {
  cell = cell_of(spot) else return sheet.margin
  if @holes.has(cell) { return '@' }
  if not sheet.is_from_below { return @label(cell) else @bodies.get(cell) else sheet.bare }
  if @copper[cell] == '.' { sheet.bare } else { @copper[cell] }
}

// The file's line and column for each spot of each drawing are noted as it's written.
pub data File {
  lines: List<Text> = [],
  in_parts: Map<Spot, (Int, Int)> = Map(),
  in_copper: Map<Spot, (Int, Int)> = Map(),
  inked: List<Spot> = [],  // where either drawing has anything but a space
}

pub fn Model.file(self) -> File {
  var file = File {}
  for heading in @headings {
    file.lines.push(heading)
    match heading {
      "[parts]" => file.draw(self, @parts_sheet)
      "[copper]" => file.draw(self, @copper_sheet)
      "[key]" => {
        for leg, letter in @letters { file.lines.push("{letter}: p{leg}") }
        for wire in 0..@wires.size { file.lines.push("{wire}: wire") }
      }
      else => for leg, net in @nets {
        if net < 3 { file.lines.push("N{net}: p{leg}") }
      }
    }
  }

  file
}

fn File.draw(edit self, model: Model, sheet: Sheet) {
  rows = sheet.rows()
  are_drawn = rows.map(spots => spots.any(spot => model.symbol(sheet, spot) != ' '))
  for down, spots in rows {
    has_remark = spots[0].0 == sheet.remark_row
    is_inside = are_drawn[..down].has(true) and are_drawn[down..].has(true)
    if has_remark {
      @lines.push(if is_inside { "; o-@-o" } else { "  ; o-@-o" })
    }

    var line = ""
    for right, spot in spots {
      symbol = model.symbol(sheet, spot)
      line.push_char(symbol)
      if symbol != ' ' { @inked.push(spot) }
      edit places = if sheet.is_from_below { @in_copper } else { @in_parts }
      places[spot] = (@lines.size + 1, right + 1)
    }

    @lines.push(if has_remark and not line.is_blank() { "{line}; o-@-o" } else { line })
  }
}

pub fn File.text(self) -> Text { @lines.join("\n") + "\n" }

// The spot that a report calls row 1, column 1.
pub fn File.corner(self) -> Spot {
  (@inked.map(spot => spot.0).sorted()[0], @inked.map(spot => spot.1).sorted()[0])
}
