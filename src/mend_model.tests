// Mends random boards, and follows what's listed on the slow model, one change at a time.
import ./board
import ./change_list
import ./faults
import ./mend
import ./model_board { File, Model, Spot, through }
import ./random_board {
  branched_model, crowded_model, random_model, ringed_model, sparse_model, tracked_model,
}
import ./report_lines { report_on }
import ./rewrite
import ./slow_board { Place, Slow, around }

// The model tries every track of up to this many cells.
const longest_tried = 6

data Outcome { file: Text, said: List<Text> }

fn mended(file: Str) -> Outcome {
  done = mend.mend(file, board.read(file))
  said = change_list.write(done.changes, done.board, faults.find(done.board.circuit))
  Outcome { file: done.file.utf8_lossy(), said: said.lines().map(line => "{line}") }
}

// The board and its file, with the changes so far.
type Replay {
  slow: Slow,
  file: File,
  printed: List<Text>,
  stubs: List<(Spot, Char)> = [],
  wired: Set<Int> = Set(),  // the nets that have been given a wire
}

fn Replay.spots_along(self, run: Str) -> List<Spot> { through(@file.spots_named(run)) }

// A comment is never in the way, since the rows of these files are written out in full.
fn Replay.write(edit self, place: (Int, Int), symbol: Char) {
  var row = @file.lines[place.0 - 1].char_list()
  row[place.1 - 1] = symbol
  @file.lines[place.0 - 1] = Text.from_chars(row)
}

// What the printed file has in [copper] at a spot.
fn Replay.printed_at(self, spot: Spot) -> Char {
  (line, column) = @file.in_copper[spot]
  heading = @file.lines.find("[copper]") else panic("there's a heading")
  moved = (@printed.find("[copper]") else panic("it's kept")) - heading
  @printed[line - 1 + moved].char_list()[column - 1]
}

fn Replay.lay(edit self, cells: [(Spot, Char)]) {
  dead = @slow.dead_by_screws()
  @slow = @slow.plus(cells)
  for (spot, symbol) in cells { @write(@file.in_copper[spot], symbol) }

  // Only a pad may bring a signal to a screw.
  expect @slow.dead_by_screws() == dead or cells is [(_, 'o')]
}

fn Replay.cut(edit self, spot: Spot) {
  expect @slow.copper.swap_remove(spot) is not none and not @slow.is_soldered(spot)
  @write(@file.in_copper[spot], '.')
}

const dropped = "(dropped)"

fn Replay.take_out(edit self, name: Str, ends: [Spot]) {
  @slow.wires.retain(((a, b)) => [a, b].sorted() != ends)
  for end in ends { @write(@file.in_parts[end], '.') }
  @file.lines[@file.lines.find("{name}: wire") else panic("there's no such wire")] = dropped
}

fn Replay.text(self) -> Text { @file.text().replace("{dropped}\n", "") }

// Follows the lines for one report's cuts, and returns false if it has none.
fn Replay.follow_report(edit self, edit said: Deque<Text>) -> Bool {
  suggested = cuts_in(report_on(@text()))
  before = copy @slow
  var tracks = Map<Spot, List<Spot>>()
  for cut in suggested {
    line = said.pop_front() else panic("a cut isn't listed")
    expect cuts_in(line) == [cut]
    spots = @file.spots_named(line)
    if line.starts_with("Took out") {
      @take_out(line.split_in(ascii_set(" ,")).list()[3], spots)
      continue
    }

    @cut(spots[0])
    tracks[spots[0]] = spots
    if said[0].starts_with("Rubbed out the track from ") {
      tracks[spots[0]] = @spots_along(said[0])
      expect tracks[spots[0]].size > 1
      _ = said.pop_front()
    }
  }

  var rubbed = Set<Spot>()
  for cut, track in tracks {
    expect track.has(cut) and Set.of(track).size == track.size
    if rubbed.has(cut) { expect track == [cut] } else { @rub_out(track, before) }
    rubbed.extend(track)
  }

  not suggested.is_empty()
}

fn Replay.rub_out(edit self, track: [Spot], before: Slow) {
  for at in 1..track.size { expect before.along_track(track[at - 1]).has(track[at]) }
  expect not track.any(spot => @slow.is_soldered(spot))
  @slow = @slow.minus(track)
  for spot in track { @write(@file.in_copper[spot], '.') }

  // It goes as far as it can without losing a correct join, or reaching a leg or a wire's end.
  expect @slow.keeps_joins_of(before)
  for next in track.flat_map(spot => before.along_track(spot)) {
    expect track.has(next)
      or @slow.is_soldered(next)
      or not @slow.minus([next]).keeps_joins_of(before)
  }
}

fn cost(track: [(Spot, Char)]) -> (Int, Int) { (track.size, track.count(cell => cell.1 == '+')) }

fn Replay.track(edit self, net: Int, line: Str) {
  spots = line.split_text(", and").list().flat_map(run => @spots_along(run))
  cells = spots.map(spot => (spot, @printed_at(spot)))
  if not @next_wires(net).any(((a, b)) => (a.stub + b.stub).sorted() == cells.sorted()) {
    possible = @slow.tracks(net, min(cells.size, longest_tried))
    expect cells.size > longest_tried or possible.any(track => track.sorted() == cells.sorted())
    expect possible.all(track => cost(track) >= cost(cells) or not @slow.spares_places(net, track))
  }

  expect @slow.spares_places(net, cells)
  piece_count = @slow.pieces(net).size
  @lay(cells)
  expect @slow.pieces(net).size < piece_count and @slow.is_only(net, cells[0].0)
}

fn Replay.wire_cost(self, a: Spot, b: Spot) -> (Int, Int) {
  ([a, b].count(end => @slow.bodies.has(end)), (a.0 - b.0).abs() + (a.1 - b.1).abs())
}

// The best wires that the net may have. It gets none while there's a track to lay first.
fn Replay.next_wires(self, net: Int) -> List<(Place, Place)> {
  if not @wired.has(net) and @has_track(net) { return [] }
  allowed = @slow.possible_wires(net).filter(((a, b)) => @slow.spares_places(net, a.stub + b.stub))
  least = allowed.map(((a, b)) => @wire_cost(a.spot, b.spot)).min()
  allowed.filter(((a, b)) => @wire_cost(a.spot, b.spot) == least)
}

fn Replay.wire(edit self, net: Int, name: Str, ends: [Spot]) {
  stubs = replace(edit @stubs, [])
  expect @next_wires(net).any(((a, b)) => {
    [a.spot, b.spot].sorted() == ends.sorted() and (a.stub + b.stub).sorted() == stubs.sorted()
  })

  expect "123456789".char_list().first_where(digit => not @file.text().contains("{digit}: wire"))
    == name.char_list()[0]

  @lay(stubs)
  expect not @slow.piece(ends[0]).has(ends[1])
  @wired.add(net)
  @slow.wires.push((ends[0], ends[1]))
  for end in ends { @write(@file.in_parts[end], name.char_list()[0]) }
  last_entry = @file.lines.find_last_where(
    line => line.contains(": ") and not line.starts_with("N")
  ) else panic("[key] has an entry")
  @file.lines[last_entry] += "\n{name}: wire"
}

fn Replay.has_track(self, net: Int) -> Bool {
  @slow.tracks(net, longest_tried).any(track => @slow.spares_places(net, track))
}

test "each listed change is the best that the rules allow, and they're all that changes" (
  seed: u64,
) {
  set_time_limit(120s)
  model = each(
    sparse_model(seed),
    tracked_model(seed),
    branched_model(seed),
    ringed_model(seed),
    crowded_model(seed),
  )
  file = model.file()
  outcome = mended(file.text())
  printed = outcome.file.lines().map(line => "{line}")
  var replay = Replay { slow: Slow(model, file), file, printed }
  var said = Deque.of(outcome.said)
  while replay.follow_report(edit said) {}
  for line in said {
    spots = replay.file.spots_named(line)
    word = line.split_in(ascii_set(" ,")).list()
    net = (line.cut_text(" for N").1 else "").first_bytes(1).to_int()
    match (word[..2].join(" "), net) {
      ("Drew a", some(owner)) => {
        expect replay.slow.allows_pad(spots[0]) and replay.slow.legs[spots[0]] == owner
        replay.lay([(spots[0], 'o')])
      }
      ("Laid a", some(owner)) if word[2] == "track" => replay.track(owner, line)
      ("Laid a", _) => replay.stubs.push((spots[0], replay.printed_at(spots[0])))
      ("Added wire", some(owner)) => replay.wire(owner, word[2], spots)
      else => expect report_on(outcome.file).contains(line)
    }
  }

  expect outcome.file == replay.text() and replay.stubs.is_empty()

  // Nothing is left that the rules could mend.
  slow = replay.slow
  expect not slow.legs.keys().any(leg => slow.allows_pad(leg))
  for net in 0..3 {
    expect not replay.has_track(net)
    expect not slow.possible_wires(net).any(((a, b)) => slow.spares_places(net, a.stub + b.stub))
  }

  passes = slow.legs.all((leg, net) => slow.is_only(net, leg) and not slow.is_broken(net))
  expect outcome.said[outcome.said.size - 1].ends_with("matches its nets.") == passes
}

// What each cut of a report or of --mend removes, and what it's said to separate.
fn cuts_in(text: Str) -> List<(Text, Text)> {
  lines = text.lines().map(line => line.trim().replace("Took", "Take"))
  lines.filter(line => line.starts_with("Cut the") or line.starts_with("Take out")).map(line => {
    (action, separated) = line.cut_text(", to separate ")
    ("{action.cut_text(" (file").0.cut_text(", from").0}", "{separated else "nothing"}")
  })
}

test "the cuts are the report's until it has none, and mending again changes nothing" (seed: u64) {
  file = each(random_model(seed), sparse_model(seed), tracked_model(seed)).file().text()
  outcome = mended(file)
  suggested = cuts_in(report_on(file))
  expect cuts_in(outcome.said.join("\n")).first_items(suggested.size) == suggested
  expect cuts_in(report_on(outcome.file)).is_empty()
  expect mended(outcome.file).file == outcome.file
}

test "the random boards call for every kind of change" {
  said = List.filled_by(1000, seed => mended(sparse_model(u64(seed)).file().text()).said.join("\n"))
  for words in [
    "Cut the", "Rubbed out", "Took out", "Drew a", "Laid a track", ", and ", "Laid a cell",
    "Added wire", "Don't etch",
  ] {
    expect said.count(text => text.contains(words)) >= 3
  }
}

// What the first track that's rubbed out of a board runs into.
fn hazards(model: Model) -> List<Text> {
  file = model.file()
  slow = Slow(model, file)
  said = mended(file.text()).said
  line = said.first_where(line => line.starts_with("Rubbed out")) else return []
  replay = Replay { slow, file, printed: [] }
  track = replay.spots_along(line)
  cuts =
    said.filter(cut => cut.starts_with("Cut the")).flat_map(cut => replay.file.spots_named(cut))
  stops = track.flat_map(spot => slow.along_track(spot)).filter(next => not track.has(next))
  found: List<(Text, Bool)> = [
    ("a corner", replay.file.spots_named(line).size > 2),
    ("a leg", stops.any(spot => slow.legs.has(spot))),
    ("a wire's end", stops.any(spot => slow.is_soldered(spot) and not slow.legs.has(spot))),
    ("a branch", track.any(spot => around(spot).count(next => slow.touch(spot, next)) > 2)),
    ("another cut", cuts.count(cut => track.has(cut)) > 1),
    ("a correct join", stops.any(spot => not slow.is_soldered(spot))),
  ]

  found.filter_map(((name, is_met)) => if is_met { name } else { none })
}

test "the random tracks run into everything that makes rubbing out hard" {
  set_time_limit(120s)
  met = List.filled_by(1000, seed => hazards(tracked_model(u64(seed))))
    + List.filled_by(2000, seed => hazards(branched_model(u64(seed))))
  for hazard in ["a corner", "a leg", "a wire's end", "a branch", "another cut", "a correct join"] {
    expect met.count(found => found.has(hazard)) >= 10
  }
}

test "each wire joins something that's apart without it, when it's added" (seed: u64) {
  file = each(sparse_model(seed), crowded_model(seed)).file().text()
  drawn = board.read(file)
  made = mend.mend(file, drawn).changes
  for index, change in made {
    :wire(_, wire) = change else continue
    so_far = board.read(rewrite.apply(file, drawn, made[..index]))
    groups = so_far.circuit.trace([])
    nodes = wire.ends.map(end => so_far.copper.position(end) else panic("an end is on copper"))
    expect groups[nodes[0]] != groups[nodes[1]]
  }
}

test "a damaged file is mended or refused, with no panic" (seed: u64, position: u16, byte: u8?) {
  file = sparse_model(seed).file().damaged(position, byte)
  drawn = board.read(file) catch _ { return }
  done = mend.mend(file, drawn)
  expect mend.mend(done.file, done.board).file == done.file
}
