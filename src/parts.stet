// What the parts drawing shows, given its key.
import unicode
import ./drawing { Drawing, Point, bare, hole }
import ./source
import ./source { Entry, Line }

pub data Leg { name: Text, symbol: Char, at: Point }

// A wire bridge has no points but its ends, so it can't touch anything on its way.
pub data Wire { symbol: Char, ends: [Point; 2] }

pub data Parts {
  legs: List<Leg> = [],
  wires: List<Wire> = [],
  bodies: Set<Point> = Set(),  // the rest of the picture, which conducts nothing
}

// Where the legs and the wire ends go through the board.
pub fn Parts.soldered(self) -> Set<Point> {
  var points = Set.of(@legs.map(leg => leg.at))
  for wire in @wires { points.extend(wire.ends) }
  points
}

const wire_word = "wire"

pub fn read(above: Drawing, key_lines: [Line]) -> Parts {
  key = read_key(key_lines)
  var parts = Parts {}, places = Map<Char, List<Point>>()
  for point, symbol in above.cells {
    if key.has(symbol) {
      places.get_or_insert(symbol, []).push(point)
    } else if is_letter_or_digit(symbol) {
      fail above.mistake_at(point, "{symbol} isn't in [key]")
    } else if symbol != bare and symbol != hole {
      parts.bodies.add(point)
    }
  }

  for symbol, entry in key { parts.add(symbol, entry, places.get_or_insert(symbol, [])) }
  parts
}

// `points` are where the symbol is drawn, in reading order.
fn Parts.add(edit self, symbol: Char, entry: Entry, points: [Point]) {
  drawn = "{symbol} is drawn {points.size.with_noun("time", "times")} in [parts]"
  if entry.words.has(wire_word) {
    if entry.words.size > 1 {
      fail entry.mistake("a wire needs a letter or digit to itself")
    }

    [first, second] = points else fail entry.mistake("a wire has 2 ends, but {drawn}")
    @wires.push(Wire { symbol, ends: [first, second] })
    return
  }

  if entry.words.size != points.size {
    fail entry.mistake("[key] names {entry.words.size.with_noun("pin", "pins")}, but {drawn}")
  }

  for index, name in entry.words { @legs.push(Leg { name, symbol, at: points[index] }) }
}

// Lines for the same symbol are put together, so that each row of a chip's pins can have its own.
fn read_key(lines: [Line]) -> Map<Char, Entry> {
  var key = Map<Char, Entry>(), pin_names = Set<Text>()
  for entry in source.entries(lines, "R: R1.1 R1.2") {
    symbols = entry.name.char_list()
    if symbols.size != 1 or not is_letter_or_digit(symbols[0]) {
      fail entry.mistake("{entry.name} isn't a single letter or digit")
    }

    for name in entry.words {
      if name == wire_word { continue }
      if pin_names.has(name) { fail entry.mistake("two legs are named {name}") }
      pin_names.add(name)
    }

    key.get_or_insert(symbols[0], Entry { ..entry, words: [] }).words.extend(entry.words)
  }

  key
}

fn is_letter_or_digit(symbol: Char) -> Bool { unicode.is_letter(symbol) or symbol.is_digit() }
