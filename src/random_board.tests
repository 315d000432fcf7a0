// Each kind of random board that the models are tried on. It shares no code with the program.
import random
import ./model_board { Model, Sheet, cell_count, cell_of, distance, height, spot_of, through }
import ./slow_board { Slow }

// The plain kind, which the others start from.
pub fn random_model(seed: u64) -> Model {
  var rng = random.new(seed)
  parts_sheet = random_sheet(edit rng, is_from_below: false)
  copper_sheet = random_sheet(edit rng, is_from_below: true)
  var cells = List.filled_by(cell_count, cell => cell).filter(cell => parts_sheet.has(cell))
  rng.shuffle(edit cells)
  holes = copy cells.filter(cell => copper_sheet.has(cell))[..1 + rng.below(3)]
  cells.retain(cell => not holes.has(cell))
  wires = List.filled_by(rng.below(3), wire => (cells[2 * wire], cells[2 * wire + 1]))
  legs = cells[4..6 + rng.below(5)].sorted()

  shapes = ("#+o--||" + ".".repeat(1 + rng.below(6))).char_list()
  copper = List.filled_by(cell_count, cell => {
    if holes.has(cell) or not copper_sheet.has(cell) { return '.' }
    if legs.has(cell) and rng.below(3) > 0 { 'o' } else { shapes[rng.below(shapes.size)] }
  })

  var bodies = Map<Int, Char>()
  for (a, b) in wires + [(legs[0], legs[1])] {
    line = one_of(edit rng, "-|+#=─")
    for cell in cells {
      if is_between(cell, a, b) and not legs.has(cell) { bodies[cell] = line }
    }
  }

  bodies.retain((cell, _) => not wires.any(((a, b)) => a == cell or b == cell))
  var headings: List<Text> = ["[parts]", "[copper]", "[key]", "[nets]"]
  rng.shuffle(edit headings)
  letters = legs.map(_ => one_of(edit rng, "PQΩ"))
  nets = List.filled_by(legs.size, leg => if rng.below(6) == 0 { 3 + leg } else { rng.below(3) })
  Model { copper, holes, legs, letters, nets, wires, bodies, parts_sheet, copper_sheet, headings }
}

// Random copper seldom needs a cut where a wire ended. Here two wires end among the legs, and
// little else holds those together.
pub fn wired_model(seed: u64) -> Model {
  var model = random_model(seed), rng = random.new(seed +% 1)
  file = model.file()
  cells = List.filled_by(cell_count, cell => cell).filter(cell => {
    file.in_parts.has(spot_of(cell))
      and file.in_copper.has(spot_of(cell))
      and not model.holes.has(cell)
  })

  ends = cells
    .filter(cell => not model.legs.has(cell))
    .sorted_by(cell => -model.legs.count(leg => distance(cell, leg) == 1))
  model.wires = [(ends[0], ends[2]), (ends[1], ends[3])]
  for leg, edit net in model.nets {
    if rng.below(2) == 0 { net = 3 + leg }
  }

  for cell in cells {
    if model.is_soldered(cell) {
      model.copper[cell] = if model.legs.has(cell) { 'o' } else { '+' }
    } else if rng.below(6) > 0 {
      model.copper[cell] = '.'
    }
  }

  model
}

// Most random boards are too full for a track, so some of their copper is taken away. The nets are
// renumbered in the order that [nets] has them.
pub fn sparse_model(seed: u64) -> Model {
  var model = random_model(seed), rng = random.new(seed +% 1), order = List<Int>()
  kept = rng.below(5)
  for edit symbol in model.copper {
    if rng.below(4) >= kept { symbol = '.' }
  }

  for edit net in model.nets {
    if net >= 3 { continue }
    order.push_unique(net)
    net = order.find(net) else panic("it was just added")
  }

  model
}

// Random copper seldom makes a long track, so most of it gives way to tracks between legs. They run
// under other legs and wire ends, and across each other.
pub fn tracked_model(seed: u64) -> Model {
  var model = sparse_model(seed), rng = random.new(seed +% 2)
  for edit symbol in model.copper {
    if rng.below(3) > 0 { symbol = '.' }
  }

  drawable = model.file().in_copper
  for _ in 0..2 + rng.below(3) {
    start = spot_of(model.legs[rng.below(model.legs.size)])
    end = spot_of(model.legs[rng.below(model.legs.size)])
    path = through([start, (start.0, end.1), end])
    for at, spot in path {
      cell = cell_of(spot) else panic("the path is on the board")
      if not drawable.has(spot) or model.holes.has(cell) { continue }
      if path.get(at - 1) is some(from) and path.get(at + 1) is some(to) {
        model.copper[cell] = if from.0 == to.0 { '-' } else if from.1 == to.1 { '|' } else { '+' }
      } else if model.copper[cell] == '.' {
        model.copper[cell] = 'o'
      }
    }
  }

  model
}

// One track runs along the middle row, and each leg that's above or below it has a branch to it.
pub fn branched_model(seed: u64) -> Model {
  var model = sparse_model(seed)
  drawable = model.file().in_copper
  for cell, edit symbol in model.copper {
    (row, column) = spot_of(cell)
    if not drawable.has((row, column)) or model.holes.has(cell) { continue }
    is_on_a_branch =
      model.legs.map(spot_of).any(leg => through([leg, (2, leg.1)]).has((row, column)))
    symbol = if row == 2 { '-' } else if is_on_a_branch { '|' } else { '.' }
  }

  model
}

// Solid copper lies round the screws, where a track would be glad of it.
pub fn ringed_model(seed: u64) -> Model {
  var model = sparse_model(seed), rng = random.new(seed +% 3)
  slow = Slow(model, model.file())
  for cell, edit symbol in model.copper {
    spot = spot_of(cell)
    is_free = slow.in_copper.has(spot) and not model.holes.has(cell) and not model.legs.has(cell)
    if is_free and slow.is_by_a_screw(spot) and rng.below(3) > 0 { symbol = '#' }
  }

  model
}

// One net's pads stand among many unused ones, so a track can seldom turn, and wires need cells.
pub fn crowded_model(seed: u64) -> Model {
  model = random_model(seed)
  file = model.file()
  var rng = random.new(seed +% 4)
  legs = List.filled_by(cell_count, cell => cell).filter(cell => {
    is_drawn = file.in_parts.has(spot_of(cell)) and file.in_copper.has(spot_of(cell))
    is_drawn and not model.holes.has(cell) and rng.below(2) == 0
  })

  Model {
    ..model,
    copper: List.filled_by(cell_count, cell => if legs.has(cell) { 'o' } else { '.' }),
    legs,
    letters: legs.map(_ => 'P'),
    nets: legs.map(cell => if rng.below(3) == 0 { 0 } else { 3 + cell }),
    wires: [],
  }
}

fn random_sheet(edit rng: random.Rng, is_from_below: Bool) -> Sheet {
  Sheet {
    is_from_below,
    top: rng.below(5) - 1,
    bottom: rng.below(4) - 1,
    left: rng.below(6) - 1,
    margin: one_of(edit rng, ". "),
    bare: one_of(edit rng, ". "),
    remark_row: rng.below(height),
  }
}

fn one_of(edit rng: random.Rng, symbols: Str) -> Char {
  symbols.char_list()[rng.below(symbols.char_count())]
}

// Whether the cell is on a line that runs along the row of `a`, and then along the column of `b`.
fn is_between(cell: Int, a: Int, b: Int) -> Bool {
  (row, column) = spot_of(cell)
  (a_row, a_column) = spot_of(a)
  (b_row, b_column) = spot_of(b)
  (row == a_row and (column - a_column) * (column - b_column) <= 0)
    or (column == b_column and (row - a_row) * (row - b_row) <= 0)
}
