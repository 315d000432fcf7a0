// Puts what was found into words.
import ./board { Board }
import ./cuts { Cut }
import ./drawing { Drawing, Point }
import ./ends { End }
import ./faults { Break, Faults, Short }
import ./fixes
import ./fixes { Fixes }
import ./marks
import ./picture
import ./view { Frame, Side }
import ./wording { listed, separated, signal_name, signal_names, verdict, warnings }

type Writer { board: read Board, frame: Frame, fixes: Fixes }
  claim @fixes.are_safe_on(@board)

pub fn write(board: Board, found: Faults, side: Side) -> Text {
  claim result.starts_with(side.title)
  claim any picture.draw(_, frame, shown, _) returned text {
    (any Frame.around(_) returned around { frame == around })
      and shown == side
      and result.starts_with(text)
  }

  // Places are counted from the corner of the picture that's shown.
  claim before Frame.place(counted_in, _) {
    any picture.draw(_, frame, _, _) returned _ { frame == counted_in }
  }

  claim if found.is_empty() {
    result.ends_with("The board matches its nets.\n")
  } else {
    result.ends_with("Don't etch yet.\n")
  }

  shorts = found.list_shorts(board.circuit)
  breaks = found.list_breaks(board.circuit)
  writer = Writer {
    board,
    frame: Frame.around(board),
    fixes: fixes.suggest(board, found, shorts, breaks),
  }

  marked = marks.of_shorts(board, shorts)
    + marks.of_breaks(board, breaks)
    + marks.of_fixes(board, writer.fixes)

  overlay = picture.draw(board, writer.frame, side, marked)
  var paragraphs = List<Text>()
  for index, short in shorts { paragraphs.push(writer.short_paragraph(index, short)) }
  for index, fault in breaks { paragraphs.push(writer.break_paragraph(index, fault)) }
  slips = warnings(board, writer.frame)
  if not slips.is_empty() { paragraphs.push(slips.join("\n")) }
  paragraphs.push(verdict(found))
  "{overlay}\n\n{paragraphs.join("\n\n")}\n"
}

fn Writer.short_paragraph(self, index: Size, short: Short) -> Text {
  signals = short.pins.map(pins => {
    signal = @board.circuit.pins[pins[0]].signal
    name = signal_name(@board.signals[signal])
    if @board.signals[signal].is_unused { name } else { "{name} {@pin_names(pins)}" }
  })

  var text = "Short {index + 1}: {listed(signals)} are joined."
  cuts = @fixes.cuts.cuts.filter(cut => cut.short == index)
  for cut in cuts {
    text.add("\n  {@action(cut)},\n    to separate {separated(cut.pieces, @board.signals)}.")
  }

  // A cut that was safe on the board as it's drawn may not be once these are made.
  when = if cuts.is_empty() { "" } else { " after that" }
  for tangle in @fixes.cuts.tangles {
    if tangle.short != index { continue }
    names = signal_names(tangle.signals, @board.signals)
    text.add("\n  No single safe cut separates {names}{when}. Redraw the copper there.")
  }

  text
}

fn Writer.action(self, cut: Cut) -> Text {
  // The place in the file is where that very cell of copper was drawn, from below.
  claim if cut.node < @board.copper.size {
    at = @board.copper.key_at(cut.node)
    drawn = @board.alignment.as_drawn(at)
    @board.below.cells.get(drawn) == @board.copper[at].symbol
      and result
        == "Cut the copper at {@frame.place(at)} (file line {@board.below.line_numbers[drawn.row]}, column {drawn.column + 1})"
  }

  claim if @board.parts.wires.get(cut.node - @board.copper.size) is some(wire) {
    result == "Take out wire {wire.symbol}"
  }

  match @board.metal(cut.node) {
    :copper(at) =>
      "Cut the copper at {@frame.place(at)}{in_file(@board.below, @board.alignment.as_drawn(at))}"
    :wire(wire) => "Take out wire {wire.symbol}"
    :loose_leg(_) => panic("a leg is never cut")
  }
}

fn Writer.break_paragraph(self, index: Size, fault: Break) -> Text {
  pieces = fault.pins.map(pins => @pin_names(pins))
  name = signal_name(@board.signals[fault.signal])
  var text = "Break {index + 1}: {name} is in {pieces.size} pieces, {listed(pieces)}."
  for bridge in @fixes.bridges.bridges {
    if bridge.break_index != index { continue }
    text.add("\n  Add a wire bridge from {@end(bridge.from)}\n    to {@end(bridge.to)}.")
  }

  for piece in @fixes.bridges.stranded {
    if piece.break_index != index { continue }
    reason = match piece.obstacle {
      :shorted => "is in a short. Mend that first, and check again"
      :no_copper => "has no copper under it. Draw a pad there, and check again"
    }

    text.add("\n  {@pin_names(piece.pins)} {reason}.")
  }

  text
}

fn Writer.end(self, end: End) -> Text {
  claim result.starts_with(@frame.place(end.at))
  claim if end.crowding != :soldered
      and end.at.column >= 0
      and @board.above.line_numbers.get(end.at.row) is some(line) {
    result == "{@frame.place(end.at)} (file line {line}, column {end.at.column + 1})"
  }

  detail = if end.crowding == :soldered {
    " (sharing that hole)"
  } else {
    in_file(@board.above, end.at)
  }

  "{@frame.place(end.at)}{detail}"
}

// Says where to edit a drawing, unless that's outside it.
fn in_file(drawing: Drawing, point: Point) -> Text {
  line = drawing.line_numbers.get(point.row) else return ""
  if point.column < 0 { "" } else { " (file line {line}, column {point.column + 1})" }
}

fn Writer.pin_names(self, pins: [Size]) -> Text {
  "({pins.map(pin => @board.parts.legs[pin].name).join(" ")})"
}
