// A slow, plain model of a board that's being mended, by the rules in README.md and NOTES.md. It
// shares no code with the program.
import ./model_board { File, Model, Spot, cell_count, joins_across, joins_down, spot_of }

// Spots are as seen from above. Nets from 3 up are unused pins.
pub data Slow {
  copper: Map<Spot, Char>,
  legs: Map<Spot, Int>,  // the net of each
  wires: List<(Spot, Spot)>,
  bodies: Set<Spot>,
  holes: List<Spot>,
  in_parts: Set<Spot>,  // the rectangles that new things stay within
  in_copper: Set<Spot>,
}

pub fn Slow.new(model: Model, file: File) -> Slow {
  cells = List.filled_by(cell_count, cell => cell).filter(cell => model.copper[cell] != '.')
  Slow {
    copper: Map.of(cells, cell => (spot_of(cell), model.copper[cell])),
    legs: Map.of_pairs(
      List.filled_by(model.legs.size, leg => (spot_of(model.legs[leg]), model.nets[leg]))
    ),
    wires: model.wires.map(((a, b)) => (spot_of(a), spot_of(b))),
    bodies: Set.of(model.bodies.keys().map(spot_of)),
    holes: model.holes.map(spot_of),
    in_parts: rectangle(file, file.in_parts),
    in_copper: rectangle(file, file.in_copper),
  }
}

fn rectangle(file: File, places: Map<Spot, (Int, Int)>) -> Set<Spot> {
  inked = places.keys().filter(spot => {
    (line, column) = places[spot]
    file.lines[line - 1].char_list()[column - 1] != ' '
  })

  Set.of(places.keys().filter(((row, column)) => {
    inked.any(spot => spot.0 <= row)
      and inked.any(spot => spot.0 >= row)
      and inked.any(spot => spot.1 <= column)
      and inked.any(spot => spot.1 >= column)
  }))
}

pub fn around(spot: Spot) -> List<Spot> {
  (row, column) = spot
  [(row - 1, column), (row + 1, column), (row, column - 1), (row, column + 1)]
}

// The spots are side by side.
pub fn Slow.touch(self, a: Spot, b: Spot) -> Bool {
  first = @copper.get(if a < b { a } else { b }) else return false
  second = @copper.get(if a < b { b } else { a }) else return false
  if a.0 == b.0 { joins_across(first, second) } else { joins_down(first, second) }
}

// All that's joined to a spot.
pub fn Slow.piece(self, start: Spot) -> Set<Spot> {
  var piece = Set.of([start]), pending: List<Spot> = [start]
  while pending.pop() is some(spot) {
    var linked = around(spot).filter(next => @touch(spot, next))
    for (a, b) in @wires {
      if (a == spot or b == spot) and @copper.has(a) and @copper.has(b) { linked.extend([a, b]) }
    }

    pending.extend(linked.filter(next => not piece.has(next)))
    piece.extend(linked)
  }

  piece
}

pub fn Slow.nets_in(self, piece: Set<Spot>) -> Set<Int> {
  Set.of(@legs.filter_map((leg, net) => if piece.has(leg) { net } else { none }))
}

// Whether what's at the spot reaches no pins but the net's.
pub fn Slow.is_only(self, net: Int, spot: Spot) -> Bool {
  @nets_in(@piece(spot)).keys().all(reached => reached == net)
}

pub fn Slow.legs_of(self, net: Int) -> List<Spot> { @legs.keys().filter(leg => @legs[leg] == net) }

pub fn Slow.is_broken(self, net: Int) -> Bool {
  legs = @legs_of(net)
  legs.any(leg => not @piece(legs[0]).has(leg))
}

// The net's pieces that have copper, and aren't in a short.
pub fn Slow.pieces(self, net: Int) -> List<Set<Spot>> {
  var pieces = List<Set<Spot>>()
  for leg in @legs_of(net) {
    if @copper.has(leg) and @is_only(net, leg) { pieces.push_unique(@piece(leg)) }
  }

  pieces
}

pub fn Slow.plus(self, cells: [(Spot, Char)]) -> Slow {
  var more = copy self
  for (spot, symbol) in cells { more.copper[spot] = symbol }
  more
}

pub fn Slow.minus(self, spots: [Spot]) -> Slow {
  var less = copy self
  less.copper.retain((spot, _) => not spots.has(spot))
  less
}

pub fn Slow.keeps_joins_of(self, before: Slow) -> Bool {
  @legs.all((leg, net) => {
    @legs_of(net).all(other => @piece(leg).has(other) or not before.piece(leg).has(other))
  })
}

// Whether a track is followed out of a spot toward the one beside it.
fn Slow.leads(self, from: Spot, to: Spot) -> Bool {
  match @copper.get(from) else '.' {
    '-' => from.0 == to.0
    '|' => from.1 == to.1
    '+' => @touch(from, to) and around(from).count(next => @touch(from, next)) == 2
    else => false
  }
}

// The spots beside this one that are on the same track.
pub fn Slow.along_track(self, spot: Spot) -> List<Spot> {
  around(spot).filter(next => @leads(spot, next) and @leads(next, spot))
}

pub fn Slow.is_soldered(self, spot: Spot) -> Bool {
  @legs.has(spot) or @wires.any(((a, b)) => a == spot or b == spot)
}

pub fn Slow.allows_pad(self, leg: Spot) -> Bool {
  @is_broken(@legs[leg])
    and not @copper.has(leg)
    and @in_copper.has(leg)
    and @plus([(leg, 'o')]).is_only(@legs[leg], leg)
}

pub fn Slow.is_by_a_screw(self, spot: Spot) -> Bool {
  @holes.any(hole => (hole.0 - spot.0).abs() <= 1 and (hole.1 - spot.1).abs() <= 1)
}

// The cells of copper round the screws that reach no pin.
pub fn Slow.dead_by_screws(self) -> Set<Spot> {
  Set.of(@copper.keys().filter(spot => @is_by_a_screw(spot) and @nets_in(@piece(spot)).is_empty()))
}

// Whether a new cell of track reaches no other net, and none of the `dead` copper.
fn Slow.is_harmless(self, net: Int, spot: Spot, dead: Set<Spot>) -> Bool {
  @is_only(net, spot) and not @piece(spot).has_any(dead)
}

fn Slow.allows_track(self, spot: Spot) -> Bool {
  @in_copper.has(spot)
    and not @copper.has(spot)
    and not @is_soldered(spot)
    and not @is_by_a_screw(spot)
}

// A place for a wire's end, and the cell of track that it needs.
pub data Place { spot: Spot, stub: List<(Spot, Char)> }

pub fn Slow.places(self, net: Int, piece: Set<Spot>) -> List<Place> {
  own = piece.keys().filter(spot => @in_parts.has(spot) and not @is_soldered(spot))
  if not own.is_empty() { return own.map(spot => Place { spot, stub: [] }) }

  dead = @dead_by_screws()
  var places = List<Place>()
  for spot in piece.keys()
      .flat_map(around)
      .filter(spot => @in_parts.has(spot) and @allows_track(spot)) {
    for symbol in "-|".char_list() {
      tried = @plus([(spot, symbol)])
      if tried.is_harmless(net, spot, dead) and tried.piece(spot).has_any(piece) {
        places.push(Place { spot, stub: [(spot, symbol)] })
      }
    }
  }

  places
}

// Whether new copper leaves a place to each piece of the other nets that are still to be joined.
pub fn Slow.spares_places(self, net: Int, cells: [(Spot, Char)]) -> Bool {
  after = @plus(cells)
  [0, 1, 2].all(other => {
    pieces = @pieces(other)
    placed = pieces.filter(piece => not @places(other, piece).is_empty())
    is_waiting = (other > net and pieces.size > 1) or (other < net and placed.size > 1)
    not is_waiting or placed.all(piece => not after.places(other, piece).is_empty())
  })
}

// Every track of at most `most` new cells between two of the net's pieces.
pub fn Slow.tracks(self, net: Int, most: Int) -> List<List<(Spot, Char)>> {
  pieces = @pieces(net)
  if pieces.size < 2 { return [] }
  dead = @dead_by_screws()
  pieces[1..].flat_map(piece => {
    @tracks_out_of(piece, Walk { net, most, dead, laid: [], used: piece })
  })
}

data Walk { net: Int, most: Int, dead: Set<Spot>, laid: List<(Spot, Char)>, used: Set<Spot> }

fn Slow.tracks_out_of(self, piece: Set<Spot>, walk: Walk) -> List<List<(Spot, Char)>> {
  piece.keys().flat_map(from => around(from).flat_map(spot => @tracks_through(from, spot, walk)))
}

fn Slow.tracks_through(self, from: Spot, spot: Spot, walk: Walk) -> List<List<(Spot, Char)>> {
  if walk.laid.size == walk.most or not @allows_track(spot) or walk.used.has(spot) { return [] }

  var found = List<List<(Spot, Char)>>()
  for to in around(spot).filter(to => to != from and not walk.used.has(to)) {
    symbol: Char = if from.0 == to.0 { '-' } else if from.1 == to.1 { '|' } else { '+' }
    onward = Walk {
      ..walk,
      laid: walk.laid + [(spot, symbol)],
      used: walk.used.union(Set.of([spot])),
    }

    tried = @plus(onward.laid)
    if not tried.touch(from, spot) or not tried.is_harmless(walk.net, spot, walk.dead) { continue }
    if not @copper.has(to) {
      found.append(@tracks_through(spot, to, onward))
    } else if tried.touch(spot, to) {
      reached = @piece(to)
      if @nets_in(reached).is_empty() {
        found.append(@tracks_out_of(reached, Walk { ..onward, used: onward.used.union(reached) }))
      } else {
        found.push(onward.laid)
      }
    }
  }

  found
}

// Every wire between two of the net's pieces.
pub fn Slow.possible_wires(self, net: Int) -> List<(Place, Place)> {
  places = @pieces(net).map(piece => @places(net, piece))
  var wires = List<(Place, Place)>()
  for index, piece in places {
    for a in piece {
      for b in places[..index].flat_map(earlier => earlier) {
        if a.spot != b.spot { wires.push((a, b)) }
      }
    }
  }

  wires
}
