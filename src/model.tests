// Checks the whole report on random boards, against a slow model that shares no code with the
// program. The model follows the suggestions just as they're printed.
import random
import ./board
import ./faults
import ./report

const height = 4
const width = 6
const cell_count = height * width

// Cells are numbered in reading order, as seen from above.
data Model {
  copper: List<Char>,
  legs: List<Int>,  // their cells, in order
  nets: List<Int>,  // the net of each leg. Those from 3 up are unused pins.
  wires: List<(Int, Int)>,
  indent: Int,  // of the copper drawing
}

fn random_model(seed: u64) -> Model {
  var rng = random.new(seed), cells = List.filled_by(cell_count, cell => cell)
  shapes = ("#+o--||" + ".".repeat(1 + rng.below(6))).char_list()
  rng.shuffle(edit cells)
  legs = cells[4..6 + rng.below(5)].sorted()
  var copper = List.filled_by(cell_count, _ => shapes[rng.below(shapes.size)])
  for cell in legs {
    if rng.below(3) > 0 { copper[cell] = 'o' }
  }

  nets = List.filled_by(legs.size, leg => if rng.below(6) == 0 { 3 + leg } else { rng.below(3) })
  wires = List.filled_by(rng.below(3), wire => (cells[2 * wire], cells[2 * wire + 1]))
  Model { copper, legs, nets, wires, indent: rng.below(3) }
}

// The holes are in a row below the rest. The parts begin on line 2, and the copper on line 8.
fn Model.file(self) -> Text {
  var above: List<Char> = List.filled(cell_count, '.'), key = "", nets = ""
  for leg, cell in @legs {
    above[cell] = 'P'
    key.add("P: p{leg}\n")
    if @nets[leg] < 3 { nets.add("N{@nets[leg]}: p{leg}\n") }
  }

  for wire, (a, b) in @wires {
    above[a] = "01".char_list()[wire]
    above[b] = above[a]
    key.add("{wire}: wire\n")
  }

  var parts = "", copper = ""
  for row in 0..height {
    copper.add(" ".repeat(@indent))
    for column in 0..width {
      parts.push_char(above[row * width + column])
      copper.push_char(@copper[row * width + width - 1 - column])
    }

    parts.add("\n")
    copper.add("\n")
  }

  "[parts]\n{parts}@@.@..\n[copper]\n{copper}{" ".repeat(@indent)}..@.@@\n[key]\n{key}[nets]\n{nets}"
}

// Every pair of characters that join, from left to right and from top to bottom.
const across = "-- -o o- -+ +- -# #- -| |- ++ ## +# #+ o+ +o o# #o"
const down = "|| |o o| |+ +| |# #| |- -| ++ ## +# #+ o+ +o o# #o"

// Returns the lowest cell that each leg is joined to.
fn Model.groups(self) -> List<Int> {
  var joins = @wires.filter(((a, b)) => @copper[a] != '.' and @copper[b] != '.')
  for a in 0..cell_count {
    if a % width < width - 1 and across.contains("{@copper[a]}{@copper[a + 1]}") {
      joins.push((a, a + 1))
    }

    if a + width < cell_count and down.contains("{@copper[a]}{@copper[a + width]}") {
      joins.push((a, a + width))
    }
  }

  var lowest = List.filled_by(cell_count, cell => cell)
  while joins.first_where(((a, b)) => lowest[a] != lowest[b]) is some((a, b)) {
    lowest[a] = min(lowest[a], lowest[b])
    lowest[b] = lowest[a]
  }

  @legs.map(cell => lowest[cell])
}

// The pairs of legs that are joined, and that either share a net or don't.
fn Model.joins(self, rightly: Bool) -> Set<(Int, Int)> {
  groups = @groups()
  var pairs = Set<(Int, Int)>()
  for a in 0..@legs.size {
    for b in 0..a {
      if groups[a] == groups[b] and (@nets[a] == @nets[b]) == rightly { pairs.add((a, b)) }
    }
  }

  pairs
}

// For each key that has legs with different values, those legs.
fn mixed(keys: [Int], values: [Int]) -> Set<List<Int>> {
  legs = List.filled_by(keys.size, leg => leg)
  Set.of(keys
    .map(key => legs.filter(leg => keys[leg] == key))
    .filter(some_legs => { some_legs.any(leg => values[leg] != values[some_legs[0]]) }))
}

fn report_on(model: Model) -> Text {
  drawn = board.read(model.file())
  report.write(drawn, faults.find(drawn.circuit), :below).replace("\n    to", " to")
}

// The numbers that follow `prefix` in a line.
fn numbers_after(line: Str, prefix: Str) -> List<Int> {
  line.split_text(prefix).list()[1..].filter_map(rest => rest[..rest.skip(0, digits)].to_int())
}

const digits = ascii_set("0123456789")

fn legs_named(text: Str, heading: Str) -> Set<List<Int>> {
  lines = text.lines().filter(line => line.starts_with(heading))
  Set.of(lines.map(line => numbers_after(line, "p").sorted()))
}

// The cells that a line names as "row R, column C".
fn cells_named(line: Str) -> List<Int> {
  line.split_text(" row ").list()[1..].map(place => {
    row = place.cut(',').0.to_int() else panic("a row has a number")
    (row - 1) * width + numbers_after(place, "column ")[0] - 1
  })
}

// Makes the change that a line of the report suggests, if it suggests one.
fn Model.follow(edit self, line: Str, original: Model) {
  if line.contains("Cut the copper") {
    cell = cells_named(line)[0]
    column = @indent + width - cell % width
    expect line.contains("(file line {8 + cell / width}, column {column})")
    expect @copper[cell] != '.' and not original.is_soldered(cell)
    @copper[cell] = '.'
  } else if line.contains("Take out wire") {
    wire = original.wires[numbers_after(line, "wire ")[0]]
    @wires.remove(@wires.find(wire) else panic("the wire was taken out twice"))
  } else if line.contains("Add a wire bridge") {
    ends = cells_named(line)
    for end in ends {
      free = "(file line {2 + end / width}, column {1 + end % width})"
      expect not (line.contains(free) and original.is_soldered(end))
    }

    @wires.push((ends[0], ends[1]))
  }
}

fn Model.is_soldered(self, cell: Int) -> Bool {
  @legs.has(cell) or @wires.any(((a, b)) => a == cell or b == cell)
}

fn is_suggestion(line: Str) -> Bool {
  line.starts_with("  Cut") or line.starts_with("  Take") or line.starts_with("  Add")
}

test "the shorts and breaks are the model's" (seed: u64) {
  model = random_model(seed)
  text = report_on(model)
  shorts = mixed(model.groups(), model.nets)
  breaks = mixed(model.nets, model.groups())
  expect legs_named(text, "Short ") == shorts and legs_named(text, "Break ") == breaks
  expect text.contains("matches its nets") == (shorts.is_empty() and breaks.is_empty())
}

test "any choice among the printed suggestions does no harm" (seed: u64, skipped: u8) {
  model = random_model(seed)
  text = report_on(model)
  var changed = copy model, only_cut = copy model
  for index, line in text.lines().filter(is_suggestion) {
    if (skipped >> (index % 8)) & 1 == 1 { continue }
    changed.follow(line, model)
    if not line.starts_with("  Add") { only_cut.follow(line, model) }
  }

  expect changed.joins(false) == only_cut.joins(false)
  expect changed.joins(true).has_all(model.joins(true))
  expect model.joins(false).has_all(changed.joins(false))
}

test "each suggestion helps, and together they leave nothing that one more would mend" (seed: u64) {
  model = random_model(seed)
  text = report_on(model)
  var changed = copy model
  for line in text.lines().filter(is_suggestion) {
    score = changed.joins(true).size - changed.joins(false).size
    changed.follow(line, model)
    expect changed.joins(true).size - changed.joins(false).size > score
  }

  right = changed.joins(true)
  wrong = changed.joins(false)
  expect text.contains("No single safe cut") == not wrong.is_empty()
  for cell in 0..cell_count {
    if model.is_soldered(cell) { continue }
    var tried = copy changed
    tried.copper[cell] = '.'
    expect tried.joins(false) == wrong or tried.joins(true) != right
  }

  for wire in 0..changed.wires.size {
    var tried = copy changed
    tried.wires.remove(wire)
    expect tried.joins(false) == wrong or tried.joins(true) != right
  }

  shorted = model.joins(false)
  is_clean = List.filled_by(model.legs.size, leg => {
    model.copper[model.legs[leg]] != '.' and not shorted.any(((a, b)) => a == leg or b == leg)
  })

  for a in 0..model.legs.size {
    for b in 0..a {
      if is_clean[a] and is_clean[b] and model.nets[a] == model.nets[b] { expect right.has((a, b)) }
    }
  }
}

test "the random boards call for every kind of advice" {
  reports = List.filled_by(300, seed => report_on(random_model(u64(seed))))
  advice =
    each("Cut the", "Take out", "No single", "Add a", "is in a short", "Draw a pad", "matches its")
  expect reports.count(text => text.contains(advice)) >= 5
}

test "a damaged file gets a report or a mistake, and no panic" (
  seed: u64,
  position: u16,
  byte: u8?,
) {
  var file = random_model(seed).file().into_bytes()
  index = Int(position) % file.size
  if byte is some(new_byte) { file[index] = new_byte } else { file.remove(index) }
  drawn = board.read(file) catch _ { return }
  expect report.write(drawn, faults.find(drawn.circuit), :above).starts_with("Seen from ABOVE")
}
