// The words that the report and the list of mending's changes have in common.
import ./alignment
import ./board { Board }
import ./faults { Faults }
import ./nets { Signal }
import ./view { Frame }

// A cut's line counts the signals of its largest piece, if there are more than this.
const most_signals_named = 3

// What a cut separates, such as "A from B and C". Each piece that it leaves lists its signals.
pub fn separated(left: [List<Size>], signals: [Signal]) -> Text {
  pieces = left.sorted_by(piece => piece.size)
  var names = pieces[..pieces.size - 1].map(piece => signal_names(piece, signals))
  largest = pieces[pieces.size - 1]
  names.push(
    if largest.size > most_signals_named {
      "{largest.size} other signals"
    } else {
      signal_names(largest, signals)
    }
  )
  if names.size == 2 {
    names.join(" from ")
  } else {
    "{listed(names.map(name => "[{name}]"))} from each other"
  }
}

// Likely slips that aren't a short or a break in themselves.
pub fn warnings(board: Board, frame: Frame) -> List<Text> {
  var lines = List<Text>()
  for pin, leg in board.parts.legs {
    if board.copper.has(leg.at) or board.signals[board.circuit.pins[pin].signal].is_unused {
      continue
    }

    lines.push("Warning: {leg.name} has no copper under it, at {frame.place(leg.at)}.")
  }

  for wire in board.parts.wires {
    for end in wire.ends {
      if board.copper.has(end) { continue }
      lines.push("Warning: wire {wire.symbol} has no copper under its end at {frame.place(end)}.")
    }
  }

  if alignment.is_symmetric(board.above.holes()) {
    lines.push(
      "Warning: the mounting holes are symmetric, so they can't confirm that [copper] is drawn from below,\n"
        + "  with the board turned over from left to right."
    )
  }

  lines
}

pub fn verdict(found: Faults) -> Text {
  if found.is_empty() {
    return "No shorts and no breaks. The board matches its nets."
  }

  shorts = found.shorts.size.with_noun("short", "shorts")
  breaks = found.breaks.size.with_noun("break", "breaks")
  "{shorts} and {breaks}. Don't etch yet."
}

pub fn signal_name(signal: Signal) -> Text {
  if signal.is_unused { "unused pin {signal.name}" } else { signal.name }
}

pub fn signal_names(numbers: [Size], signals: [Signal]) -> Text {
  listed(numbers.map(number => signal_name(signals[number])))
}

// "a", "a and b" or "a, b and c".
pub fn listed(items: [Text]) -> Text {
  if items.size <= 1 { return items.join("") }
  "{items[..items.size - 1].join(", ")} and {items[items.size - 1]}"
}
