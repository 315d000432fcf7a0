// Puts what mending did into words.
import ./board { Board }
import ./changes { Change }
import ./drawing { Point }
import ./faults { Faults }
import ./nets { Signal }
import ./view { Frame }
import ./wording { separated, verdict, warnings }

// A line for each change, and then the warnings and the last line of the mended board's report.
pub fn write(changes: [Change], mended: Board, found: Faults) -> Text {
  frame = Frame.around(mended)
  lines = changes.map(change => words(change, mended.signals, frame)) + warnings(mended, frame)
  (lines + [verdict(found)]).join("\n")
}

fn words(change: Change, signals: [Signal], frame: Frame) -> Text {
  match change {
    :cut(at, pieces) =>
      "Cut the copper at {frame.place(at)}, to separate {separated(pieces, signals)}."
    :rub_out(cells) => "Rubbed out the track {course(cells, frame)}."
    :wire_out(wire, pieces) => "Took out wire {wire.symbol}, {route(wire.ends, frame)}, "
      + "to separate {separated(pieces, signals)}."
    :pad(signal, at) => "Drew a pad for {signals[signal].name} at {frame.place(at)}."
    :track(signal, patches) =>
      "Laid a track for {signals[signal].name} {course(patches.map(patch => patch.at), frame)}."
    :stub(signal, patch) => "Laid a cell of track for {signals[signal].name} at {frame.place(patch.at)}, for a wire to end on."
    :wire(signal, wire) =>
      "Added wire {wire.symbol} for {signals[signal].name}, {route(wire.ends, frame)}."
  }
}

// A track's ends and corners.
fn course(cells: [Point], frame: Frame) -> Text {
  corners_of_runs(cells).map(run => route(run, frame)).join(", and ")
}

// A track has several runs of new cells if it goes by way of stray copper.
fn corners_of_runs(cells: [Point]) -> List<List<Point>> {
  var runs = List<List<Point>>()
  for index, at in cells {
    if index == 0 or at.distance(cells[index - 1]) > 1 { runs.push([]) }
    edit run = runs[runs.size - 1]
    if run is [.., start, _] and (start.row == at.row or start.column == at.column) { run.pop() }
    run.push(at)
  }

  runs
}

fn route(points: [Point], frame: Frame) -> Text {
  if points is [only] { return "at {frame.place(only)}" }
  "from {points.map(point => frame.place(point)).join(" to ")}"
}
