// Checks the whole report on random boards, against a slow model that shares no code with the
// program. The model follows the suggestions just as they're printed.
import server/scenarios { run_command }
import ./board
import ./faults
import ./main
import ./model_board {
  Model, Spot, cell_count, cell_of, distance, joins_across, joins_down, leading_number, spot_of,
  width,
}
import ./random_board { random_model, wired_model }
import ./report
import ./report_lines { report_on, unwrapped }
import ./view { Side }

// Returns the lowest cell that each cell is joined to.
fn Model.cell_groups(self) -> List<Int> {
  var joins = @wires.filter(((a, b)) => @copper[a] != '.' and @copper[b] != '.')
  for a in 0..cell_count {
    if a % width < width - 1 and joins_across(@copper[a], @copper[a + 1]) { joins.push((a, a + 1)) }

    if a + width < cell_count and joins_down(@copper[a], @copper[a + width]) {
      joins.push((a, a + width))
    }
  }

  var lowest = List.filled_by(cell_count, cell => cell)
  while joins.first_where(((a, b)) => lowest[a] != lowest[b]) is some((a, b)) {
    lowest[a] = min(lowest[a], lowest[b])
    lowest[b] = lowest[a]
  }

  lowest
}

// The same for each leg.
fn Model.groups(self) -> List<Int> {
  lowest = @cell_groups()
  @legs.map(cell => lowest[cell])
}

// The pairs of legs that are joined, and that either share a net or don't.
fn Model.joins(self, rightly: Bool) -> Set<(Int, Int)> {
  groups = @groups()
  var pairs = Set<(Int, Int)>()
  for a in 0..@legs.size {
    for b in 0..a {
      if groups[a] == groups[b] and (@nets[a] == @nets[b]) == rightly { pairs.add((a, b)) }
    }
  }

  pairs
}

// For each key that has legs with different values, those legs.
fn mixed(keys: [Int], values: [Int]) -> Set<List<Int>> {
  legs = List.filled_by(keys.size, leg => leg)
  Set.of(keys
    .map(key => legs.filter(leg => keys[leg] == key))
    .filter(some_legs => { some_legs.any(leg => values[leg] != values[some_legs[0]]) }))
}

fn Model.report(self, side: Side = :below) -> Text { report_on(@file().text(), side) }

// The numbers that follow `prefix` in a line.
fn numbers_after(line: Str, prefix: Str) -> List<Int> {
  line.split_text(prefix).list()[1..].filter_map(leading_number)
}

fn legs_named(text: Str, heading: Str) -> Set<List<Int>> {
  lines = text.lines().filter(line => line.starts_with(heading))
  Set.of(lines.map(line => numbers_after(line, "p").sorted()))
}

// The cells that a line names as "row R, column C".
fn Model.cells_named(self, line: Str) -> List<Int> {
  @file().spots_named(line).map(spot => cell_of(spot) else panic("the place is off the board"))
}

// What a report calls a cell, and where that's drawn, if it's among the `drawn` spots.
fn Model.place(self, cell: Int, drawn: Map<Spot, (Int, Int)> = Map()) -> Text {
  (top, left) = @file().corner()
  (row, column) = spot_of(cell)
  name = "row {row - top + 1}, column {column - left + 1}"
  (line, file_column) = drawn.get(spot_of(cell)) else return name
  "{name} (file line {line}, column {file_column})"
}

// Makes the change that a line of the report suggests, if it suggests one.
fn Model.follow(edit self, line: Str, original: Model) {
  if line.contains("Cut the copper") {
    cell = original.cells_named(line)[0]
    expect @copper[cell] != '.' and not @legs.has(cell)
    @copper[cell] = '.'
  } else if line.contains("Take out wire") {
    wire = original.wires[numbers_after(line, "wire ")[0]]
    @wires.remove(@wires.find(wire) else panic("the wire was taken out twice"))
  } else if line.contains("Add a wire bridge") {
    ends = original.cells_named(line)
    @wires.push((ends[0], ends[1]))
  }
}

fn is_suggestion(line: Str) -> Bool {
  line.starts_with("  Cut") or line.starts_with("  Take") or line.starts_with("  Add")
}

test "the shorts and breaks are the model's" (seed: u64) {
  model = random_model(seed)
  text = model.report()
  shorts = mixed(model.groups(), model.nets)
  breaks = mixed(model.nets, model.groups())
  expect legs_named(text, "Short ") == shorts and legs_named(text, "Break ") == breaks
  expect text.contains("matches its nets") == (shorts.is_empty() and breaks.is_empty())
}

test "any choice among the printed suggestions does no harm" (seed: u64, skipped: u8) {
  model = each(random_model(seed), wired_model(seed))
  text = model.report()
  var changed = copy model, only_cut = copy model
  for index, line in text.lines().filter(is_suggestion) {
    if (skipped >> (index % 8)) & 1 == 1 { continue }
    changed.follow(line, model)
    if not line.starts_with("  Add") { only_cut.follow(line, model) }
  }

  expect changed.joins(false) == only_cut.joins(false)
  expect changed.joins(true).has_all(model.joins(true))
  expect model.joins(false).has_all(changed.joins(false))
}

test "each suggestion helps, and together they leave nothing that one more would mend" (seed: u64) {
  model = each(random_model(seed), wired_model(seed))
  text = model.report()
  var changed = copy model
  for line in text.lines().filter(is_suggestion) {
    if line.starts_with("  Cut") { expect not changed.is_soldered(model.cells_named(line)[0]) }
    score = changed.joins(true).size - changed.joins(false).size
    changed.follow(line, model)
    expect changed.joins(true).size - changed.joins(false).size > score
  }

  right = changed.joins(true)
  wrong = changed.joins(false)
  expect text.contains("No single safe cut") == not wrong.is_empty()
  for cell in 0..cell_count {
    if changed.is_soldered(cell) { continue }
    var tried = copy changed
    tried.copper[cell] = '.'
    expect tried.joins(false) == wrong or tried.joins(true) != right
  }

  for wire in 0..changed.wires.size {
    var tried = copy changed
    tried.wires.remove(wire)
    expect tried.joins(false) == wrong or tried.joins(true) != right
  }

  shorted = model.joins(false)
  is_clean = List.filled_by(model.legs.size, leg => {
    model.copper[model.legs[leg]] != '.' and not shorted.any(((a, b)) => a == leg or b == leg)
  })

  for a in 0..model.legs.size {
    for b in 0..a {
      if is_clean[a] and is_clean[b] and model.nets[a] == model.nets[b] { expect right.has((a, b)) }
    }
  }
}

test "where a short has cuts, it's only after those that no safe cut is said to be left" (
  seed: u64,
) {
  for paragraph in random_model(seed).report().split_text("\n\n") {
    for line in paragraph.lines().filter(line => line.starts_with("  No single")) {
      expect line.contains(" after that.") == paragraph.lines().any(is_suggestion)
    }
  }
}

// How many groups the legs are in.
fn Model.piece_count(self) -> Int { Set.of(@groups()).size }

fn Model.signal_name(self, leg: Int) -> Text {
  if @nets[leg] < 3 { "N{@nets[leg]}" } else { "p{leg}" }
}

// The signals that some words of a report name.
fn signals_named(words: Str) -> Set<Text> {
  Set.of(
    numbers_after(words, "N").map(net => "N{net}") + numbers_after(words, "p").map(leg => "p{leg}")
  )
}

test "each cut says just what it separates" (seed: u64) {
  model = each(random_model(seed), wired_model(seed))
  var changed = copy model
  for line in model.report().lines().filter(is_suggestion) {
    (_, some(words)) = line.cut_text(" to separate ") else continue
    before = changed.groups()
    changed.follow(line, model)
    after = changed.groups()
    pieces = mixed(before, after)
      .keys()[0]
      .group_by(leg => after[leg])
      .values()
      .map(piece => Set.of(piece.map(leg => model.signal_name(leg))))
    named = if words.starts_with("[") {
      words.split('[').list()[1..].map(signals_named)
    } else {
      words.split_text(" from ").map(signals_named)
    }

    expect named.size == pieces.size
    for piece in pieces {
      expect named.has(piece) or words.contains("{piece.size} other signals")
    }
  }
}

// The boards that one more safe cut in a group of `original` could leave, if that cut has to leave
// the most pieces, and then be the easiest to make.
fn Model.best_cuts(self, original: Model, group: Int) -> List<Model> {
  groups = original.cell_groups()
  var choices = List<(Model, Int)>()
  for wire, (a, b) in @wires {
    if groups[a] != group or groups[b] != group { continue }
    choices.push((copy self, 0))
    choices[choices.size - 1].0.wires.remove(wire)
  }

  for cell in 0..cell_count {
    if groups[cell] != group or @is_soldered(cell) { continue }
    choices.push((copy self, if @copper[cell] is '-' | '|' { 1 } else { 2 }))
    choices[choices.size - 1].0.copper[cell] = '.'
  }

  choices.retain(((tried, _)) => {
    tried.joins(true) == @joins(true) and tried.piece_count() > @piece_count()
  })

  best = choices.map(((tried, effort)) => (-tried.piece_count(), effort)).min()
  choices
    .filter(((tried, effort)) => (-tried.piece_count(), effort) == best)
    .map(choice => choice.0)
}

// The fewest pieces that a run of such cuts can end with.
fn Model.pieces_by_best_cuts(self, original: Model, group: Int) -> Int {
  @best_cuts(original, group).map(next => next.pieces_by_best_cuts(original, group)).min()
    else @piece_count()
}

test "a short's first cut is one of the best, unless the best would leave more joined" (seed: u64) {
  model = each(random_model(seed), wired_model(seed))
  for paragraph in model.report().split_text("\n\n") {
    lines = paragraph.lines()
    if not paragraph.starts_with("Short ") or not is_suggestion(lines[1]) { continue }
    group = model.groups()[numbers_after(lines[0], "p")[0]]
    var changed = copy model
    changed.follow(lines[1], model)
    is_best = model.best_cuts(model, group).has(changed)
    for line in lines[2..] { changed.follow(line, model) }
    expect is_best or changed.piece_count() > model.pieces_by_best_cuts(model, group)
  }
}

// Lower is a better place for a bridge to end.
fn Model.crowding(self, cell: Int) -> Int {
  if @is_soldered(cell) { 2 } else if @bodies.has(cell) { 1 } else { 0 }
}

test "each bridge is the shortest between the clearest cells of its pieces" (seed: u64) {
  model = random_model(seed)
  var changed = copy model
  for line in model.report().lines().filter(line => line.starts_with("  Add")) {
    groups = changed.cell_groups()
    ends = model.cells_named(line)
    clearest = ends.map(end => {
      piece = counting(0, cell_count - 1).filter(cell => groups[cell] == groups[end])
      expect piece.all(cell => changed.crowding(cell) >= changed.crowding(end))
      piece.filter(cell => changed.crowding(cell) == changed.crowding(end))
    })

    expect clearest[0].all(a => clearest[1].all(b => distance(a, b) >= distance(ends[0], ends[1])))
    changed.follow(line, model)
  }
}

test "each fault names its own signals, and lists just what its advice leaves undone" (seed: u64) {
  model = random_model(seed)
  text = model.report()
  var changed = copy model
  for line in text.lines() { changed.follow(line, model) }
  groups = model.groups()
  shorts = mixed(groups, model.nets)
  for paragraph in text.split_text("\n\n") {
    lines = paragraph.lines()
    legs = numbers_after(lines[0], "p")
    if paragraph.starts_with("Short ") {
      expect signals_named(lines[0])
        == Set.of(legs.flat_map(leg => [model.signal_name(leg), "p{leg}"]))
      tangles = mixed(changed.groups(), model.nets).keys().filter(left => legs.has(left[0]))
      printed = lines.filter(line => line.starts_with("  No single")).map(signals_named)
      expect printed.size == tangles.size
      expect tangles.all(left => printed.has(Set.of(left.map(leg => model.signal_name(leg)))))
    } else if paragraph.starts_with("Break ") {
      pieces = legs.group_by(leg => groups[leg]).values()
      expect lines[0].contains(": {model.signal_name(legs[0])} is in {pieces.size} pieces, ")
      var stranded = List<Text>()
      for piece in pieces {
        pins = "({piece.map(leg => "p{leg}").join(" ")})"
        expect lines[0].contains(pins)
        if shorts.any(short => short.has(piece[0])) {
          stranded.push("  {pins} is in a short")
        } else if model.copper[model.legs[piece[0]]] == '.' {
          stranded.push("  {pins} has no copper under it")
        }
      }

      expect lines.filter(line => line.starts_with("  (")).map(line => "{line.cut('.').0}")
        == stranded
    }
  }

  breaks = mixed(model.nets, groups).size.with_noun("break", "breaks")
  verdict = "\n{shorts.size.with_noun("short", "shorts")} and {breaks}. Don't etch yet.\n"
  expect text.ends_with(verdict) == not text.contains("matches its nets")
}

test "each cut and bridge is given by just the place in the file where its cell is drawn" (
  seed: u64,
) {
  model = random_model(seed)
  file = model.file()
  var bridged = List<Int>()
  for line in model.report().lines().filter(is_suggestion) {
    cells = model.cells_named(line)
    if line.starts_with("  Cut") {
      expect line.starts_with("  Cut the copper at {model.place(cells[0], file.in_copper)}, to ")
    } else if line.starts_with("  Add") {
      ends = cells.map(cell => if model.is_soldered(cell) or bridged.has(cell) {
        "{model.place(cell)} (sharing that hole)"
      } else {
        model.place(cell, file.in_parts)
      })

      expect line == "  Add a wire bridge from {ends[0]} to {ends[1]}."
      bridged.append(cells)
    }
  }
}

test "the warnings name each leg and wire end that misses the copper, and its place" (seed: u64) {
  model = random_model(seed)
  var warnings = List<Text>()
  for leg, cell in model.legs {
    if model.copper[cell] != '.' or model.nets[leg] >= 3 { continue }
    warnings.push("Warning: p{leg} has no copper under it, at {model.place(cell)}.")
  }

  for wire, (a, b) in model.wires {
    for end in [a, b].filter(cell => model.copper[cell] == '.') {
      warnings.push("Warning: wire {wire} has no copper under its end at {model.place(end)}.")
    }
  }

  printed = model.report().lines().filter(line => line.starts_with("Warning")).map(line => "{line}")
  expect printed.filter(line => not line.contains("symmetric")).sorted() == warnings.sorted()
}

// Where the holes are from the first of them, once their rows and columns are multiplied by these.
fn Model.hole_pattern(self, row_sign: Int, column_sign: Int) -> List<Spot> {
  spots = @holes.map(cell => (row_sign * spot_of(cell).0, column_sign * spot_of(cell).1)).sorted()
  spots.map(((row, column)) => (row - spots[0].0, column - spots[0].1))
}

test "there's a warning just if the holes look the same after a flip or a half turn" (seed: u64) {
  model = random_model(seed)
  turned = [model.hole_pattern(1, -1), model.hole_pattern(-1, 1), model.hole_pattern(-1, -1)]
  expect model.report().contains("Warning: the mounting holes are symmetric")
    == turned.has(model.hole_pattern(1, 1))
}

// What the picture should show at a spot.
fn Model.shown(self, spot: Spot) -> Char {
  cell = cell_of(spot) else return '.'
  if @holes.has(cell) { return '@' }
  @label(cell) else if @copper[cell] == '.' and @bodies.has(cell) { ':' } else { @copper[cell] }
}

// What it should show between a spot and the one on its right, as seen from above.
fn Model.shown_between(self, spot: Spot) -> Char {
  a = cell_of(spot) else return ' '
  b = cell_of((spot.0, spot.1 + 1)) else return ' '
  if @copper[a] == '#' and @copper[b] == '#' { return '#' }
  if joins_across(@copper[a], @copper[b]) { '-' } else { ' ' }
}

// A printed picture, read by the numbers along its top and its left edge.
data Picture {
  heading: Text,
  rows: List<Int>,     // as spots have them, from top to bottom
  columns: List<Int>,  // from left to right
  cells: Map<Spot, (Char, Char)>,
  notes: Map<Int, Set<Text>>,  // what follows the arrow in each row
}

fn Model.read_picture(self, text: Str) -> Picture {
  (top, left) = @file().corner()
  [heading, body, ..] = text.split_text("\n\n").list() else panic("there's no picture")
  lines = body.lines()
  first_row = lines.find_where(line => line.starts_with("1  ") or line.starts_with(" 1  "))
    else panic("there's no row 1")
  margin = "{lines.size - first_row}".size + 2
  columns = List.filled_by((lines[first_row - 1].size - margin + 1) / 2, right => {
    at = margin + 2 * right
    left
      - 1
      + number_in(lines[..first_row].map(line => "{line.pad_end(at + 1)[at..at + 1]}").join(""))
  })

  var picture = Picture { heading, rows: [], columns, cells: Map(), notes: Map() }
  for line in lines[first_row..] {
    row = top - 1 + number_in(line[..margin])
    (drawn, note) = line[margin..].cut_text("  <- ")
    symbols = drawn.pad_end(2 * columns.size).char_list()
    expect symbols.size == 2 * columns.size
    picture.rows.push(row)
    for right, column in columns {
      picture.cells[(row, column)] = (symbols[2 * right], symbols[2 * right + 1])
    }

    if note is some(topics) {
      picture.notes[row] = Set.of(topics.split_text(", ").map(topic => "{topic}"))
    }
  }

  picture
}

fn number_in(text: Str) -> Int { text.trim().to_int() else panic("there's no number") }

// The cells that are followed by one of the signs.
fn Picture.marked(self, signs: Str) -> Set<Int> {
  Set.of(@cells.filter_map((spot, shown) => {
    if not signs.char_list().has(shown.1) { return none }
    cell_of(spot) else panic("a mark is off the board")
  }))
}

test "the picture says which side it shows, and has each cell where that side has it" (
  seed: u64,
  side: Side,
) {
  model = random_model(seed)
  picture = model.read_picture(model.report(side))
  rows = model.file().inked.map(spot => spot.0).sorted()
  columns = model.file().inked.map(spot => spot.1).sorted()
  expect picture.rows == counting(rows[0], rows[rows.size - 1])
  from_above = counting(columns[0], columns[columns.size - 1])
  if side == :above {
    expect picture.heading.starts_with("Seen from ABOVE, the parts side")
    expect picture.columns == from_above
  } else {
    expect picture.heading.starts_with("Seen from BELOW, the copper side")
    expect picture.columns == from_above.reversed()
  }

  for (row, column), (symbol, next) in picture.cells {
    expect symbol == model.shown((row, column))
    between = model.shown_between((row, if side == :above { column } else { column - 1 }))
    expect next == between or "?!%*".char_list().has(next)
  }
}

fn counting(first: Int, last: Int) -> List<Int> { List.filled_by(last - first + 1, n => first + n) }

test "the marks are where the advice says, and the margin names their faults" (
  seed: u64,
  side: Side,
) {
  model = random_model(seed)
  text = model.report(side)
  picture = model.read_picture(text)
  groups = model.cell_groups()
  on_a_path = picture.marked("!%")
  var cuts = Set<Int>(), ends = Set<Int>(), broken = Set<Int>()
  var notes = Map<Int, Set<Text>>(), topic = ""
  for line in text.lines() {
    var cells = List<Int>()
    if line.starts_with("Short ") or line.starts_with("Break ") {
      topic = line.cut(':').0.lower_ascii()
      cells = numbers_after(line, "p").map(leg => model.legs[leg])
      if line.starts_with("Break ") {
        broken.extend(cells)
      } else {
        group = groups[cells[0]]
        cells = on_a_path.keys().filter(cell => groups[cell] == group)
      }
    } else if line.starts_with("  Cut") {
      cuts.extend(model.cells_named(line))
    } else if line.starts_with("  Take") {
      (a, b) = model.wires[numbers_after(line, "wire ")[0]]
      cuts.extend([a, b])
    } else if line.starts_with("  Add") {
      cells = model.cells_named(line)
      ends.extend(cells)
    }

    for cell in cells { notes.get_or_insert(spot_of(cell).0, Set()).add(topic) }
  }

  expect picture.marked("%") == cuts and picture.marked("*") == ends
  expect picture.marked("?") == broken.difference(on_a_path).difference(ends)
  expect picture.notes == notes
}

test "the marked paths alone short every signal of each short, and lead nowhere else" (seed: u64) {
  model = random_model(seed)
  picture = model.read_picture(model.report())
  on_a_path = picture.marked("!%")
  paths = Model {
    ..model,
    copper: List.filled_by(cell_count, cell => if on_a_path.has(cell) {
      model.copper[cell]
    } else {
      '.'
    }),
  }

  groups = model.groups()
  path_groups = paths.cell_groups()
  shorted = mixed(paths.groups(), model.nets).keys().flat_map(legs => legs)

  // A later cut may be on a longer way round, which isn't marked, so this leaves the cuts out.
  for cell in picture.marked("!") {
    expect shorted.any(leg => path_groups[model.legs[leg]] == path_groups[cell])
  }

  for leg in mixed(groups, model.nets).keys().flat_map(legs => legs) {
    expect shorted.any(
      other => groups[other] == groups[leg] and model.nets[other] == model.nets[leg]
    )
  }
}

test "the command prints that report, and exits with 0 only for a board that the model passes" (
  seed: u64,
  side: Side,
) with scenarios {
  model = random_model(seed)
  passes =
    mixed(model.groups(), model.nets).is_empty() and mixed(model.nets, model.groups()).is_empty()
  scenarios.run(main.main, autostart: false, () => {
    run = run_command("--side {side}", input: model.file().text())
    expect run.exit_code == (if passes { 0 } else { 1 }) and run.stderr == ""
    expect unwrapped(run.stdout) == model.report(side)
  })
}

test "the random boards are laid out in every way that moves a printed place" {
  models = List.filled_by(300, seed => random_model(u64(seed)))
  with_cuts = models.filter(model => model.report().contains("Cut the"))
  expect with_cuts.count(model => model.parts_sheet.top > model.copper_sheet.top) >= 5
  expect with_cuts.count(model => model.parts_sheet.top < model.copper_sheet.top) >= 5
  expect with_cuts.count(model => model.file().corner().0 != -model.parts_sheet.top) >= 5
  expect with_cuts.count(model => model.file().corner().1 != -model.parts_sheet.left) >= 5
  expect models.count(model => {
    model.bodies.any((cell, _) => model.copper[cell] != '.') and not model.wires.is_empty()
  }) >= 50
}

test "the random boards call for every kind of advice" {
  reports = List.filled_by(300, seed => random_model(u64(seed)).report())
  advice =
    each("Cut the", "Take out", "No single", "Add a", "is in a short", "Draw a pad", "matches its")
  expect reports.count(text => text.contains(advice)) >= 5
}

test "many of the wired boards call for a cut under the end of a wire" {
  count = List.filled_by(300, seed => wired_model(u64(seed))).count(model => {
    cuts = model.report().lines().filter(line => line.starts_with("  Cut"))
    cuts.any(line => model.is_soldered(model.cells_named(line)[0]))
  })

  expect count >= 15
}

test "a damaged file gets a report or a mistake, and no panic" (
  seed: u64,
  position: u16,
  byte: u8?,
) {
  file = random_model(seed).file().damaged(position, byte)
  drawn = board.read(file) catch _ { return }
  expect report.write(drawn, faults.find(drawn.circuit), :above).starts_with("Seen from ABOVE")
}
