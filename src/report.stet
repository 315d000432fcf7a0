// Puts what was found into words.
import ./board { Board }
import ./faults { Break, Faults, Short }
import ./marks
import ./picture
import ./view { Frame, Side }

pub fn write(board: Board, found: Faults, side: Side) -> Text {
  shorts = found.list_shorts(board.circuit)
  breaks = found.list_breaks(board.circuit)

  marked = marks.of_shorts(board, shorts) + marks.of_breaks(board, breaks)
  var paragraphs: List<Text> = [picture.draw(board, Frame.around(board), side, marked)]
  for index, short in shorts {
    paragraphs.push("Short {index + 1}: {describe_short(board, short)}")
  }

  for index, gap in breaks {
    paragraphs.push("Break {index + 1}: {describe_break(board, gap)}")
  }

  paragraphs.push(verdict(found))
  paragraphs.join("\n\n") + "\n"
}

fn describe_short(board: Board, short: Short) -> Text {
  signals = short.pins.map(pins => {
    signal = board.circuit.pins[pins[0]].signal
    name = signal_name(board, signal)
    if board.signals[signal].is_unused { name } else { "{name} {pin_names(board, pins)}" }
  })

  "{listed(signals)} are joined."
}

fn describe_break(board: Board, gap: Break) -> Text {
  pieces = gap.pins.map(pins => pin_names(board, pins))
  "{signal_name(board, gap.signal)} is in {pieces.size} pieces, {listed(pieces)}."
}

fn verdict(found: Faults) -> Text {
  if found.is_empty() {
    return "No shorts and no breaks. The board matches its nets."
  }

  shorts = found.shorts.size.with_noun("short", "shorts")
  breaks = found.breaks.size.with_noun("break", "breaks")
  "{shorts} and {breaks}. Don't etch yet."
}

fn signal_name(board: Board, number: Size) -> Text {
  signal = board.signals[number]
  if signal.is_unused { "unused pin {signal.name}" } else { signal.name }
}

fn pin_names(board: Board, pins: [Size]) -> Text {
  "({pins.map(pin => board.parts.legs[pin].name).join(" ")})"
}

// "a", "a and b" or "a, b and c".
fn listed(items: [Text]) -> Text {
  if items.size <= 1 { return items.join("") }
  "{items[..items.size - 1].join(", ")} and {items[items.size - 1]}"
}
