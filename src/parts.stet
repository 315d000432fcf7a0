// What the parts drawing shows, given its key.
import unicode
import ./drawing { Drawing, Point, bare, hole }
import ./source
import ./source { Entry, Line }

pub data Leg { name: Text, symbol: Char, at: Point }

// A wire bridge has no points but its ends, so it can't touch anything on its way.
pub data Wire { symbol: Char, ends: [Point; 2] }

pub data Parts {
  legs: List<Leg> = [],
  wires: List<Wire> = [],
  bodies: Set<Point> = Set(),  // the rest of the picture, which conducts nothing
}

// Where the legs and the wire ends go through the board.
pub fn Parts.soldered(self) -> Set<Point> {
  var points = Set.of(@legs.map(leg => leg.at))
  for wire in @wires { points.extend(wire.ends) }
  points
}

// What's on the parts side of a cell, from the best place for a wire's end to the worst.
pub type Crowding = clear | under_a_part | soldered

// Has the cells that aren't clear.
pub fn Parts.crowding(self) -> Map<Point, Crowding> {
  var cells = Map<Point, Crowding>()
  for at in @bodies { cells[at] = :under_a_part }
  for at in @soldered() { cells[at] = :soldered }
  cells
}

const wire_word = "wire"

// A wire's ends are the two cells that have its letter or digit, and no other cell has that.
pub spec fn Wire.is_drawn_in(self, above: Drawing) -> Bool {
  above.cells.get(@ends[0]) == @symbol
    and above.cells.get(@ends[1]) == @symbol
    and every point, symbol in above.cells {
      if symbol == @symbol { point == @ends[0] or point == @ends[1] }
    }
}

// Whether a leg or a wire end goes through the board at the point.
pub spec fn Parts.is_soldered_at(self, point: Point) -> Bool {
  (any leg in @legs { leg.at == point })
    or any wire in @wires { wire.ends[0] == point or wire.ends[1] == point }
}

// The legs and the wire ends are just the letters and digits of the drawing.
pub spec fn Parts.are_drawn_in(self, above: Drawing) -> Bool {
  (every leg in @legs {
    above.cells.get(leg.at) == leg.symbol and is_letter_or_digit(leg.symbol)
  })
    and (every wire in @wires { wire.is_drawn_in(above) and is_letter_or_digit(wire.symbol) })
    and every point, symbol in above.cells {
      if is_letter_or_digit(symbol) { @is_soldered_at(point) }
    }
}

pub fn read(above: Drawing, key_lines: [Line]) -> Parts {
  claim if succeeds { result.are_drawn_in(above) }

  key = read_key(key_lines)
  var parts = Parts {}, places = Map<Char, List<Point>>()
  for point, symbol in above.cells {
    invariant parts.legs.is_empty() and parts.wires.is_empty()
    invariant every seen, points in places {
      every at in points { above.cells.get(at) == seen }
    }

    invariant every done, seen in above.cells {
      if not _rest.has(done) and is_letter_or_digit(seen) {
        key.has(seen) and places.get(seen) is some(points) and points.has(done)
      }
    }

    if key.has(symbol) {
      places.get_or_insert(symbol, []).push(point)
    } else if is_letter_or_digit(symbol) {
      fail above.mistake_at(point, "{symbol} isn't in [key]")
    } else if symbol != bare and symbol != hole {
      parts.bodies.add(point)
    }
  }

  for symbol, entry in key {
    invariant every seen, points in places {
      every at in points { above.cells.get(at) == seen }
    }

    invariant every done, seen in above.cells {
      if is_letter_or_digit(seen) {
        key.has(seen) and places.get(seen) is some(points) and points.has(done)
      }
    }

    invariant every leg in parts.legs {
      above.cells.get(leg.at) == leg.symbol and is_letter_or_digit(leg.symbol)
    }

    invariant every wire in parts.wires {
      wire.is_drawn_in(above) and is_letter_or_digit(wire.symbol)
    }

    invariant every point, seen in above.cells {
      if is_letter_or_digit(seen) and not _rest.has(seen) { parts.is_soldered_at(point) }
    }

    parts.add(symbol, entry, places.get_or_insert(symbol, []))
  }

  parts
}

// `points` are where the symbol is drawn, in reading order.
fn Parts.add(edit self, symbol: Char, entry: Entry, points: [Point]) {
  claim if succeeds {
    if entry.words.has(wire_word) {
      points.size == 2
        and @legs == old @legs
        and @wires == old @wires + [Wire { symbol, ends: [points[0], points[1]] }]
    } else {
      entry.words.size == points.size
        and @wires == old @wires
        and @legs.size == (old @legs).size + points.size
        and @legs[..(old @legs).size] == old @legs
        and every index, at in points {
          @legs[(old @legs).size + index] == Leg { name: entry.words[index], symbol, at }
        }
    }
  }

  drawn = "{symbol} is drawn {points.size.with_noun("time", "times")} in [parts]"
  if entry.words.has(wire_word) {
    if entry.words.size > 1 {
      fail entry.mistake("a wire needs a letter or digit to itself")
    }

    [first, second] = points else fail entry.mistake("a wire has 2 ends, but {drawn}")
    @wires.push(Wire { symbol, ends: [first, second] })
    return
  }

  if entry.words.size != points.size {
    fail entry.mistake("[key] names {entry.words.size.with_noun("pin", "pins")}, but {drawn}")
  }

  for index, name in entry.words { @legs.push(Leg { name, symbol, at: points[index] }) }
}

// An entry for each line of [key], as it's written.
pub fn key_entries(lines: [Line]) -> List<Entry> { source.entries(lines, example: "R: R1.1 R1.2") }

// Lines for the same symbol are put together, so that each row of a chip's pins can have its own.
fn read_key(lines: [Line]) -> Map<Char, Entry> {
  claim if succeeds {
    every symbol, _ in result { is_letter_or_digit(symbol) }
  }

  var key = Map<Char, Entry>(), pin_names = Set<Text>()
  for entry in key_entries(lines) {
    symbols = entry.name.char_list()
    if symbols.size != 1 or not is_letter_or_digit(symbols[0]) {
      fail entry.mistake("{entry.name} isn't a single letter or digit")
    }

    for name in entry.words {
      if name == wire_word { continue }
      if pin_names.has(name) { fail entry.mistake("two legs are named {name}") }
      pin_names.add(name)
    }

    key.get_or_insert(symbols[0], Entry { ..entry, words: [] }).words.extend(entry.words)
  }

  key
}

pub fn is_letter_or_digit(symbol: Char) -> Bool { unicode.is_letter(symbol) or symbol.is_digit() }
