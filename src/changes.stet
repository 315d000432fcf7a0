// What mending does to a board, and how that's put into words.
import ./board { Board }
import ./drawing { Point }
import ./faults { Faults }
import ./nets { Signal }
import ./parts { Wire }
import ./report
import ./view { Frame }

// Points are as seen from above.
pub type Change = cut(Point) | wire_out(Wire) | pad(signal: Size, at: Point)

// A line for each change, and then the warnings and the last line of the mended board's report.
pub fn describe(changes: [Change], mended: Board, found: Faults) -> Text {
  frame = Frame.around(mended)
  lines =
    changes.map(change => change.words(mended.signals, frame)) + report.warnings(mended, frame)
  (lines + [report.verdict(found)]).join("\n")
}

fn Change.words(self, signals: [Signal], frame: Frame) -> Text {
  match self {
    :cut(at) => "Cut the copper at {frame.place(at)}."
    :wire_out(wire) => "Took out wire {wire.symbol}, {route(wire.ends, frame)}."
    :pad(signal, at) => "Drew a pad for {signals[signal].name} at {frame.place(at)}."
  }
}

fn route(points: [Point], frame: Frame) -> Text {
  "from {points.map(point => frame.place(point)).join(" to ")}"
}
