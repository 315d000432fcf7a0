// Puts what was found into words.
import ./alignment
import ./board { Board }
import ./cuts { Cut }
import ./drawing { Drawing, Point }
import ./ends { End }
import ./faults { Break, Faults, Short }
import ./fixes
import ./fixes { Fixes }
import ./marks
import ./nets { Signal }
import ./picture
import ./view { Frame, Side }

// A cut's line counts the signals of its largest piece, if there are more than this.
const most_signals_named = 3

type Writer { board: read Board, frame: Frame, fixes: Fixes }
  claim @fixes.are_safe_on(@board)

pub fn write(board: Board, found: Faults, side: Side) -> Text {
  claim result.starts_with(side.title)
  claim any picture.draw(_, frame, shown, _) returned text {
    (any Frame.around(_) returned around { frame == around })
      and shown == side
      and result.starts_with(text)
  }

  // Places are counted from the corner of the picture that's shown.
  claim before Frame.place(counted_in, _) {
    any picture.draw(_, frame, _, _) returned _ { frame == counted_in }
  }

  claim if found.is_empty() {
    result.ends_with("The board matches its nets.\n")
  } else {
    result.ends_with("Don't etch yet.\n")
  }

  shorts = found.list_shorts(board.circuit)
  breaks = found.list_breaks(board.circuit)
  writer = Writer {
    board,
    frame: Frame.around(board),
    fixes: fixes.suggest(board, found, shorts, breaks),
  }

  marked = marks.of_shorts(board, shorts)
    + marks.of_breaks(board, breaks)
    + marks.of_fixes(board, writer.fixes)

  overlay = picture.draw(board, writer.frame, side, marked)
  var paragraphs = List<Text>()
  for index, short in shorts { paragraphs.push(writer.short(index, short)) }
  for index, gap in breaks { paragraphs.push(writer.gap(index, gap)) }
  slips = warnings(board, writer.frame)
  if not slips.is_empty() { paragraphs.push(slips.join("\n")) }
  paragraphs.push(verdict(found))
  "{overlay}\n\n{paragraphs.join("\n\n")}\n"
}

fn Writer.short(self, index: Size, short: Short) -> Text {
  signals = short.pins.map(pins => {
    signal = @board.circuit.pins[pins[0]].signal
    name = signal_name(@board.signals[signal])
    if @board.signals[signal].is_unused { name } else { "{name} {@pin_names(pins)}" }
  })

  var text = "Short {index + 1}: {listed(signals)} are joined."
  cuts = @fixes.cuts.cuts.filter(cut => cut.short == index)
  for cut in cuts {
    text.add("\n  {@action(cut)},\n    to separate {separated(cut.pieces, @board.signals)}.")
  }

  // A cut that was safe on the board as it's drawn may not be once these are made.
  when = if cuts.is_empty() { "" } else { " after that" }
  for tangle in @fixes.cuts.tangles {
    if tangle.short != index { continue }
    names = signal_names(tangle.signals, @board.signals)
    text.add("\n  No single safe cut separates {names}{when}. Redraw the copper there.")
  }

  text
}

fn Writer.action(self, cut: Cut) -> Text {
  // The place in the file is where that very cell of copper was drawn, from below.
  claim if cut.node < @board.copper.size {
    at = @board.copper.key_at(cut.node)
    drawn = @board.alignment.as_drawn(at)
    @board.below.cells.get(drawn) == @board.copper[at].symbol
      and result
        == "Cut the copper at {@frame.place(at)} (file line {@board.below.line_numbers[drawn.row]}, column {drawn.column + 1})"
  }

  claim if @board.parts.wires.get(cut.node - @board.copper.size) is some(wire) {
    result == "Take out wire {wire.symbol}"
  }

  match @board.metal(cut.node) {
    :copper(at) =>
      "Cut the copper at {@frame.place(at)}{in_file(@board.below, @board.alignment.as_drawn(at))}"
    :wire(wire) => "Take out wire {wire.symbol}"
    :loose_leg(_) => panic("a leg is never cut")
  }
}

// What a cut separates, such as "A from B and C". Each piece that it leaves lists its signals.
pub fn separated(left: [List<Size>], signals: [Signal]) -> Text {
  pieces = left.sorted_by(piece => piece.size)
  var names = pieces[..pieces.size - 1].map(piece => signal_names(piece, signals))
  largest = pieces[pieces.size - 1]
  names.push(
    if largest.size > most_signals_named {
      "{largest.size} other signals"
    } else {
      signal_names(largest, signals)
    }
  )
  if names.size == 2 {
    names.join(" from ")
  } else {
    "{listed(names.map(name => "[{name}]"))} from each other"
  }
}

fn Writer.gap(self, index: Size, gap: Break) -> Text {
  pieces = gap.pins.map(pins => @pin_names(pins))
  name = signal_name(@board.signals[gap.signal])
  var text = "Break {index + 1}: {name} is in {pieces.size} pieces, {listed(pieces)}."
  for bridge in @fixes.bridges.bridges {
    if bridge.gap != index { continue }
    text.add("\n  Add a wire bridge from {@end(bridge.from)}\n    to {@end(bridge.to)}.")
  }

  for piece in @fixes.bridges.stranded {
    if piece.gap != index { continue }
    reason = match piece.obstacle {
      :shorted => "is in a short. Mend that first, and check again"
      :no_copper => "has no copper under it. Draw a pad there, and check again"
    }

    text.add("\n  {@pin_names(piece.pins)} {reason}.")
  }

  text
}

fn Writer.end(self, end: End) -> Text {
  claim result.starts_with(@frame.place(end.at))
  claim if end.crowding != :soldered
      and end.at.column >= 0
      and @board.above.line_numbers.get(end.at.row) is some(line) {
    result == "{@frame.place(end.at)} (file line {line}, column {end.at.column + 1})"
  }

  detail = if end.crowding == :soldered {
    " (sharing that hole)"
  } else {
    in_file(@board.above, end.at)
  }

  "{@frame.place(end.at)}{detail}"
}

// Likely slips that aren't a short or a break in themselves.
pub fn warnings(board: Board, frame: Frame) -> List<Text> {
  var lines = List<Text>()
  for pin, leg in board.parts.legs {
    if board.copper.has(leg.at) or board.signals[board.circuit.pins[pin].signal].is_unused {
      continue
    }

    lines.push("Warning: {leg.name} has no copper under it, at {frame.place(leg.at)}.")
  }

  for wire in board.parts.wires {
    for end in wire.ends {
      if board.copper.has(end) { continue }
      lines.push("Warning: wire {wire.symbol} has no copper under its end at {frame.place(end)}.")
    }
  }

  if alignment.is_symmetric(board.above.holes()) {
    lines.push(
      "Warning: the mounting holes are symmetric, so they can't confirm that [copper] is drawn from below,\n"
        + "  with the board turned over from left to right."
    )
  }

  lines
}

pub fn verdict(found: Faults) -> Text {
  if found.is_empty() {
    return "No shorts and no breaks. The board matches its nets."
  }

  shorts = found.shorts.size.with_noun("short", "shorts")
  breaks = found.breaks.size.with_noun("break", "breaks")
  "{shorts} and {breaks}. Don't etch yet."
}

// Says where to edit a drawing, unless that's outside it.
fn in_file(drawing: Drawing, point: Point) -> Text {
  line = drawing.line_numbers.get(point.row) else return ""
  if point.column < 0 { "" } else { " (file line {line}, column {point.column + 1})" }
}

fn signal_name(signal: Signal) -> Text {
  if signal.is_unused { "unused pin {signal.name}" } else { signal.name }
}

fn signal_names(numbers: [Size], signals: [Signal]) -> Text {
  listed(numbers.map(number => signal_name(signals[number])))
}

fn Writer.pin_names(self, pins: [Size]) -> Text {
  "({pins.map(pin => @board.parts.legs[pin].name).join(" ")})"
}

// "a", "a and b" or "a, b and c".
fn listed(items: [Text]) -> Text {
  if items.size <= 1 { return items.join("") }
  "{items[..items.size - 1].join(", ")} and {items[items.size - 1]}"
}
